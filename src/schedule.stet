// When each policy's money arrives in one future.
import ./rows { bit, each_bit }

// This many policies are followed side by side, so that a u64 can hold a set of them.
pub const batch_size = 64

// A policy's position in its batch.
pub type Slot = u8 where it < batch_size

pub data Payment { slot: Slot, amount: i32 }

// Lists that are stored end to end, to be read in order.
pub type Runs<T: Plain> { items: List<T> = [], bounds: List<Size> = [0] }

fn Runs.end_run(edit self) { @bounds.push(@items.size) }
pub inline fn Runs.run(self, at: Size) -> [T] { @items[@bounds[at]..@bounds[at + 1]] }

// Up to now, this policy has paid just what its parent has.
pub data Fork { slot: Slot, parent: Slot }

// Policies give the same lives until their payments differ, so only the first is followed from the
// start. Each of the others forks off in the season in which it has to, and is paid from then on.
pub data Schedule {
  size: Size,
  forks: Runs<Fork>,  // Each season has a run, and a last one has the policies that never differ.
  by_month: Runs<Payment>,
}

// `arrivals` has each policy's money by month, and `bounds` has the months between the seasons.
pub fn Schedule.new(arrivals: [List<Size>], bounds: [Size]) -> Schedule {
  var forks = Runs<Fork> {}, by_month = Runs<Payment> {}
  var parents = [Slot(0); batch_size], followed = bit(0)
  for season in 0..bounds.size - 1 {
    (start, end) = (bounds[season], bounds[season + 1])
    first_fork = forks.items.size
    each_bit(rows.first_bits(arrivals.size) & ~followed, slot => {
      (paid, parent) = (arrivals[slot][start..end], parents[slot])
      if paid == arrivals[parent][start..end] { return }

      sibling = forks.items[first_fork..].find_where(
        fork => fork.parent == parent and paid == arrivals[fork.slot][start..end]
      )
      if sibling is some(at) {
        parents[slot] = forks.items[first_fork + at].slot
      } else {
        forks.items.push(Fork { slot: u8(slot), parent })
        followed |= bit(slot)
      }
    })

    forks.end_run()
    for month in start..end {
      each_bit(followed, slot => add_payment(edit by_month, slot, arrivals[slot][month]))
      by_month.end_run()
    }
  }

  each_bit(rows.first_bits(arrivals.size) & ~followed, slot => {
    forks.items.push(Fork { slot: u8(slot), parent: parents[slot] })
  })

  forks.end_run()
  Schedule { size: arrivals.size, forks, by_month }
}

inline fn add_payment(edit payments: Runs<Payment>, slot: Size, amount: Size) {
  if amount > 0 {
    payments.items.push(Payment { slot: u8(slot), amount: i32(amount) })
  }
}
