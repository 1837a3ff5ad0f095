// When each policy's money arrives in one future.
import ./rows { bit, each_bit }

// This many policies are followed side by side, so that a u64 can hold a set of them.
pub const batch_size = 64

// A policy's position in its batch.
pub type Slot = u8 where it < batch_size

pub data Payment { slot: Slot, amount: i32 }

// Lists that are stored end to end, to be read in order.
pub type Runs<T: Plain> { items: List<T> = [], bounds: List<Size> = [0] }

fn Runs.end_run(edit self) { @bounds.push(@items.size) }
pub inline fn Runs.run(self, at: Size) -> [T] { @runs(at, at + 1) }

pub inline fn Runs.runs(self, start: Size, end: Size) -> [T] {
  @items[@bounds[start]..@bounds[end]]
}

// Up to now, this policy has paid just what its parent has.
pub data Fork { slot: Slot, parent: Slot }

// Policies give the same lives until their payments differ, so only the first is followed from the
// start. Each of the others forks off in the month in which it has to, and is paid from then on.
pub data Schedule {
  size: Size,
  forks: Runs<Fork>,        // Each month has a run of these,
  payments: Runs<Payment>,  // and of these.
  twins: List<Fork>,        // These never have to fork.
}

// `arrivals` has each policy's money by month.
pub simd fn Schedule.new(arrivals: [List<Size>], months: Size) -> Schedule {
  var paid_slots = List.filled(months, u64(0))
  for slot, amounts in arrivals { mark_paid(edit paid_slots, amounts, bit(slot)) }

  var forks = Runs<Fork> {}, payments = Runs<Payment> {}
  var parents = [Slot(0); batch_size], unforked = rows.first_bits(arrivals.size) & ~bit(0)
  for month, paid in paid_slots {
    first_fork = forks.items.size
    each_bit(if paid == 0 { 0 } else { unforked }, slot => {
      (amount, parent) = (arrivals[slot][month], parents[slot])
      if amount == arrivals[parent][month] { return }

      sibling = forks.items[first_fork..].find_where(
        fork => fork.parent == parent and amount == arrivals[fork.slot][month]
      )
      if sibling is some(at) {
        parents[slot] = forks.items[first_fork + at].slot
      } else {
        forks.items.push(Fork { slot: u8(slot), parent })
        unforked &= ~bit(slot)
      }
    })

    each_bit(paid & ~unforked, slot => {
      payments.items.push(Payment { slot: u8(slot), amount: i32(arrivals[slot][month]) })
    })

    forks.end_run()
    payments.end_run()
  }

  var twins = List<Fork>()
  each_bit(unforked, slot => twins.push(Fork { slot: u8(slot), parent: parents[slot] }))
  Schedule { size: arrivals.size, forks, payments, twins }
}

inline fn mark_paid(edit paid_slots: [u64], amounts: [Size], slot_bit: u64) {
  require amounts.size == paid_slots.size

  for month in 0..amounts.size {
    paid_slots[month] |= if amounts[month] > 0 { slot_bit } else { 0 }
  }
}
