// When each policy's money arrives in one future.
part proofs/schedule

import ./dues
import ./pricing { Policy }
import ./rows { bit, bits }
import ./truth { World }

// This many policies are followed side by side, so that a u64 can hold a set of them.
pub const batch_size = 64

// A policy's position in its batch.
pub type Slot = u8 where it < batch_size

// The amount is the most that any household gets.
pub data Payment { slot: Slot, amount: i32 }

// Lists that are stored end to end, to be read in order.
pub type Runs<T: Plain> {
  items: List<T> = [],
  bounds: List<Size> = [0],
  pub readonly ended: ProofOnly<List<List<T>>> = proof_only([]),
}
  claim @bounds.size == @ended.size + 1 and every bound in @bounds { bound <= @items.size }
  claim every at, run in @ended {
    @bounds[at] <= @bounds[at + 1] and run == @items[@bounds[at]..@bounds[at + 1]]
  }

// The items since the last run ended.
inline fn Runs.open(self) -> [T] { @items[@bounds[@bounds.size - 1]..] }

inline fn Runs.push(edit self, item: T) {
  claim @ended == old @ended and @open() == (old self).open() + [item]

  @items.push(item)
}

fn Runs.end_run(edit self) {
  claim @ended == old @ended + [(old self).open()] and @open().size == 0

  @ended = proof_only(@ended + [@open()])
  @bounds.push(@items.size)
}

pub inline fn Runs.run(self, at: Size) -> [T] {
  claim at < @ended.size and result == @ended[at]

  @items[@bounds[at]..@bounds[at + 1]]
}

// Up to now, this policy has paid just what its parent has.
pub data Fork { slot: Slot, parent: Slot }

// Policies give the same lives until their payments differ, so only the first is followed from the
// start. Each of the others forks off in the month in which it has to, and is paid from then on.
pub type Schedule {
  pub readonly tree: ProofOnly<Tree>,
  pub readonly size: Size,
  pub readonly uneven: u64,              // These policies don't pay every household alike.
  pub readonly forks: Runs<Fork>,        // Each month has a run of these,
  pub readonly payments: Runs<Payment>,  // and of these.
  pub readonly twins: List<Fork>,        // These never have to fork.
}
  claim @size == @tree.size() and @uneven == @tree.uneven and @tree.is_sound(@forks.ended.size)
  claim every slot in 0..@size { @tree.month(slot) <= @forks.ended.size }
  claim @tree.has_runs(@forks.ended, @payments.ended) and @tree.has_forks(@twins, @forks.ended.size)

// `arrivals` has the most that each policy pays a household, by month. `uneven` has a bit for each
// policy that doesn't pay them all alike.
pub simd fn Schedule.new(arrivals: [List<Size>], months: Size, uneven: u64) -> Schedule {
  require 1 <= arrivals.size <= batch_size

  claim result.tree.paid == arrivals
    and result.uneven == uneven
    and result.forks.ended.size == months

  paid_slots = find_paid(arrivals, months)
  var forks = Runs<Fork> {}, payments = Runs<Payment> {}
  var lineage = Lineage {
    unforked: rows.first_bits(arrivals.size) & ~bit(0),
    uneven,
    months: proof_only(range_list(0, batch_size).map(slot => if slot == 0 { -1 } else { months })),
  }

  for month, paid in paid_slots {
    invariant lineage.is_at(arrivals, month, months) and lineage.uneven == uneven

    spec earlier = lineage.tree(arrivals)
    lineage.fork(arrivals, month, paid != 0, edit forks, proof_only(months))
    spec tree = lineage.tree(arrivals)
    proof tree.keeps_runs(earlier, forks.ended, payments.ended)
    list_payments(arrivals, month, paid & ~lineage.unforked, edit payments, proof_only(tree))
    forks.end_run()
    payments.end_run()
  }

  tree: ProofOnly<Tree> = proof_only(lineage.tree(arrivals))
  Schedule {
    tree,
    size: arrivals.size,
    uneven,
    forks,
    payments,
    twins: lineage.twins(tree, proof_only(months)),
  }
}

// For each month, the set of policies that are paid in it.
inline fn find_paid(arrivals: [List<Size>], months: Size) -> List<u64> {
  proved require arrivals.size <= batch_size
  claim result.size == months and every month, paid in result {
    every slot in 0..batch_size {
      has_bit(paid, slot) == (slot < arrivals.size and truth.amount(arrivals[slot], month) > 0)
    }
  }

  var paid_slots = List.filled(months, u64(0))
  for done, amounts in arrivals { mark_paid(edit paid_slots, amounts, bit(done)) }

  paid_slots
}

inline fn mark_paid(edit paid_slots: [u64], amounts: [Size], slot_bit: u64) {
  require amounts.size == paid_slots.size

  claim every month, paid in paid_slots {
    paid == (old paid_slots)[month] | (if amounts[month] > 0 { slot_bit } else { 0 })
  }

  for month in 0..amounts.size {
    paid_slots[month] |= if amounts[month] > 0 { slot_bit } else { 0 }
  }
}

// The policy that each has forked from, or that it still follows.
data Lineage {
  parents: [Slot; batch_size] = [0; batch_size],
  unforked: u64,
  uneven: u64,
  months: ProofOnly<List<Int>>,
}

// Two policies with the same mark pay each household the same in this month. A payment that isn't
// the same for every household is taken to be like no other.
inline fn Lineage.mark(self, arrivals: [List<Size>], slot: Slot, month: Size) -> Int {
  claim result == @tree(arrivals).mark(slot, month)

  amount = arrivals[slot][month]
  if amount > 0 and rows.has(@uneven, slot) { -1 - Int(slot) } else { amount }
}

// Forks each policy whose payment in this month differs from its parent's, unless it can follow a
// sibling that has just forked.
inline fn Lineage.fork(
  edit self,
  arrivals: [List<Size>],
  month: Size,
  is_any_paid: Bool,
  edit forks: Runs<Fork>,
  end: ProofOnly<Int>,
) {
  spec before = (old self).tree(arrivals)
  proved require month < end and @is_at(arrivals, month, end) and forks.open().size == 0
  proved require is_any_paid or every slot in 0..arrivals.size { before.amount(slot, month) == 0 }
  claim @is_at(arrivals, month + 1, end) and @tree(arrivals).extends(before, month)
  claim @uneven == old @uneven
  claim forks.ended == (old forks).ended and @tree(arrivals).has_forks(forks.open(), month)

  if not is_any_paid { return }

  spec waiting = @unforked
  for slot in bits(@unforked) {
    spec tree = @tree(arrivals)

    invariant _rest.all == waiting
      and forks.ended == (old forks).ended
      and @months.size == batch_size
    invariant every other in 0..batch_size {
      if other < _rest.from and has_bit(waiting, other) {
        tree.follows(other, month + 1)
          and tree.month(other) == if has_bit(@unforked, other) { end } else { month }
      } else {
        tree.month(other) == before.month(other)
          and tree.parent(other) == before.parent(other)
          and has_bit(@unforked, other) == has_bit(waiting, other)
      }
    }

    invariant tree.has_forks(forks.open(), month)
      and every fork in forks.open() { fork.slot < _rest.from }

    spec was = @tree(arrivals)
    (mark, parent) = (@mark(arrivals, u8(slot), month), @parents[slot])
    prove before.follows(slot, month) and was.follows(slot, month) and was.month(slot) == end
    if mark == @mark(arrivals, parent, month) {
      prove was.follows(slot, month + 1)
      continue
    }

    sibling = forks.open()
      .find_where(fork => fork.parent == parent and mark == @mark(arrivals, fork.slot, month))
    if sibling is some(at) {
      spec twin = forks.open()[at].slot
      prove twin < slot
        and was.forks_in(twin, month)
        and was.parent(twin) == parent
        and was.follows(twin, month + 1)
      @parents[slot] = forks.open()[at].slot
      prove @tree(arrivals).follows(slot, month + 1)
      prove @tree(arrivals).has_forks(forks.open(), month)
    } else {
      spec listed = forks.open()
      forks.push(Fork { slot: u8(slot), parent })
      @unforked &= ~bit(slot)
      @months = proof_only(@months.with_item_at(slot, month))
      prove @tree(arrivals).follows(slot, month + 1)
      proof @tree(arrivals).adds_fork(was, listed, Fork { slot: u8(slot), parent }, month)
    }
  }
}

inline fn list_payments(
  arrivals: [List<Size>],
  month: Size,
  due: u64,
  edit payments: Runs<Payment>,
  tree: ProofOnly<Tree>,
) {
  proved require tree.paid == arrivals and payments.open().size == 0
  proved require every slot in 0..batch_size { has_bit(due, slot) == tree.is_due(slot, month) }
  claim payments.ended == (old payments).ended and tree.has_payments(payments.open(), month)

  for slot in bits(due) {
    invariant tree.has_payments_up_to(payments.open(), month, _rest.from)

    payments.push(Payment { slot: u8(slot), amount: i32(arrivals[slot][month]) })
  }
}

inline fn Lineage.twins(self, tree: ProofOnly<Tree>, end: ProofOnly<Int>) -> List<Fork> {
  proved require tree.parents == @parents
  proved require every slot in 0..batch_size {
    has_bit(@unforked, slot) == tree.forks_in(slot, end)
  }

  claim tree.has_forks(result, end)

  var twins = List<Fork>()
  for slot in bits(@unforked) {
    invariant _rest.all == @unforked and tree.has_forks_up_to(twins, end, _rest.from)

    twins.push(Fork { slot: u8(slot), parent: @parents[slot] })
  }

  twins
}
