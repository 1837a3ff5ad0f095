// Why a policy can go unfollowed until it forks.
part of schedule

// Each policy's largest payments, the policy that it forks from, and the month in which it does.
// The first policy's month is -1, and a twin's is the number of months.
pub spec data Tree { paid: List<List<Int>>, uneven: u64, parents: List<Int>, months: List<Int> }

pub spec fn Tree.size(self) -> Int { @paid.size }
pub spec fn Tree.payments(self, slot: Int) -> [Int] { @paid.get(slot) else [] }
pub spec fn Tree.amount(self, slot: Int, month: Int) -> Int { truth.amount(@payments(slot), month) }
pub spec fn Tree.parent(self, slot: Int) -> Int { @parents.get(slot) else 0 }
pub spec fn Tree.month(self, slot: Int) -> Int { @months.get(slot) else -1 }

pub spec fn Tree.mark(self, slot: Int, month: Int) -> Int {
  amount = @amount(slot, month)
  if amount > 0 and 0 <= slot < batch_size and has_bit(@uneven, slot) { -1 - slot } else { amount }
}

pub spec fn Tree.are_alike(self, slot: Int, other: Int, months: Int) -> Bool {
  every month in 0..months { @mark(slot, month) == @mark(other, month) }
}

// Whether these are the policies' payments, and no household's are too much for an i32.
pub spec fn Tree.is_for(self, world: World, policies: [Policy]) -> Bool {
  opaque

  @size() == policies.size <= batch_size and every slot, policy in policies {
    dues.are_largest(@payments(slot), world, policy)
      and dues.is_modest(world, policy)
      and has_bit(@uneven, slot) == not policy.cover.is_even()
  }
}

// What one household is paid under the policy in a slot.
pub spec fn paid_under(world: World, policies: [Policy], slot: Int, household: Int) -> [Int] {
  if policies.get(slot) is some(policy) { world.paid(policy, household) } else { [] }
}

pub proof fn Tree.bounds(
  self,
  world: World,
  policies: [Policy],
  slot: Int,
  household: Int,
  month: Int,
) {
  require @is_for(world, policies), 0 <= slot < @size()

  spec own = truth.amount(paid_under(world, policies, slot, household), month)
  claim slot < batch_size and own <= @amount(slot, month)
  claim own == @amount(slot, month) or has_bit(@uneven, slot)

  dues.largest_bounds(@payments(slot), world, policies[slot], household, month)
}

pub proof fn Tree.pay_alike(
  self,
  world: World,
  policies: [Policy],
  slot: Int,
  other: Int,
  household: Int,
  months: Int,
) {
  require @is_for(world, policies), 0 <= slot < @size(), 0 <= other < @size()
  require @are_alike(slot, other, months)

  spec (own, others) =
    (paid_under(world, policies, slot, household), paid_under(world, policies, other, household))
  claim truth.are_alike(own, others, months)

  prove every month in 0..months { truth.amount(own, month) == truth.amount(others, month) } by {
    @bounds(world, policies, slot, household, month)
    @bounds(world, policies, other, household, month)
  }
}

// Whether the policy has forked before this month.
pub spec fn Tree.has(self, slot: Int, month: Int) -> Bool {
  0 <= slot < @size() and @month(slot) < month
}

// Whether the policy has been paid just what its parent has, up to its fork or to this month.
pub spec fn Tree.follows(self, slot: Int, month: Int) -> Bool {
  @has(@parent(slot), min(@month(slot), month))
    and @month(slot) >= 0
    and @are_alike(slot, @parent(slot), min(@month(slot), month))
}

pub spec fn Tree.is_sound(self, month: Int) -> Bool {
  1 <= @size() <= batch_size
    and @parents.size == batch_size
    and @months.size == batch_size
    and @month(0) == -1
    and every slot in 1..@size() { @follows(slot, month) }
}

// The slot after the last of a list's first items.
pub spec fn after_forks(forks: [Fork], count: Int) -> Int {
  if forks.get(count - 1) is some(fork) { fork.slot + 1 } else { 0 }
}

pub spec fn after_payments(payments: [Payment], count: Int) -> Int {
  if payments.get(count - 1) is some(payment) { payment.slot + 1 } else { 0 }
}

pub spec fn Tree.forks_in(self, slot: Int, month: Int) -> Bool {
  0 <= slot < @size() and @month(slot) == month
}

// Whether these are a month's forks, in order of slot.
pub spec fn Tree.has_forks(self, forks: [Fork], month: Int) -> Bool {
  opaque

  @has_forks_up_to(forks, month, batch_size)
}

spec fn Tree.has_forks_up_to(self, forks: [Fork], month: Int, end: Int) -> Bool {
  (every at, fork in forks {
    @forks_in(fork.slot, month)
      and fork.parent == @parent(fork.slot)
      and after_forks(forks, at) <= fork.slot < end
      and every slot in after_forks(forks, at)..fork.slot { not @forks_in(slot, month) }
  }) and every slot in after_forks(forks, forks.size)..end { not @forks_in(slot, month) }
}

proof fn Tree.adds_fork(self, earlier: Tree, forks: [Fork], fork: Fork, month: Int) {
  require earlier.has_forks(forks, month), after_forks(forks, forks.size) <= fork.slot
  require @parents == earlier.parents, fork.parent == @parent(fork.slot)
  require every slot in 0..batch_size {
    @forks_in(slot, month) == (slot == fork.slot or earlier.forks_in(slot, month))
  }

  claim @has_forks(forks + [fork], month)
}

pub spec fn Tree.is_due(self, slot: Int, month: Int) -> Bool {
  @has(slot, month + 1) and @amount(slot, month) > 0
}

// Whether these are a month's payments to the policies that have forked by then, in order of slot.
pub spec fn Tree.has_payments(self, payments: [Payment], month: Int) -> Bool {
  opaque

  @has_payments_up_to(payments, month, batch_size)
}

spec fn Tree.has_payments_up_to(self, payments: [Payment], month: Int, end: Int) -> Bool {
  (every at, payment in payments {
    @is_due(payment.slot, month)
      and payment.amount == @amount(payment.slot, month)
      and after_payments(payments, at) <= payment.slot < end
      and every slot in after_payments(payments, at)..payment.slot { not @is_due(slot, month) }
  }) and every slot in after_payments(payments, payments.size)..end { not @is_due(slot, month) }
}

pub spec fn Tree.has_runs(self, forks: [List<Fork>], payments: [List<Payment>]) -> Bool {
  forks.size == payments.size
    and (every month, run in forks { @has_forks(run, month) })
    and every month, run in payments { @has_payments(run, month) }
}

// Whether the two agree on every fork before this month.
spec fn Tree.extends(self, earlier: Tree, month: Int) -> Bool {
  @paid == earlier.paid and every slot in 0..@size() {
    if earlier.month(slot) < month {
      @month(slot) == earlier.month(slot) and @parent(slot) == earlier.parent(slot)
    } else {
      @month(slot) >= month
    }
  }
}

proof fn Tree.keeps_runs(self, earlier: Tree, forks: [List<Fork>], payments: [List<Payment>]) {
  require @extends(earlier, forks.size), earlier.has_runs(forks, payments)

  claim @has_runs(forks, payments)
}

spec fn Lineage.tree(self, arrivals: [List<Size>]) -> Tree {
  Tree { paid: arrivals, uneven: @uneven, parents: @parents, months: @months }
}

// Whether the policies that haven't forked before this month are the unforked ones.
spec fn Lineage.is_at(self, arrivals: [List<Size>], month: Int, end: Int) -> Bool {
  @tree(arrivals).is_sound(month) and every slot in 0..batch_size {
    has_bit(@unforked, slot) == (slot < arrivals.size and @tree(arrivals).month(slot) >= month)
      and (not has_bit(@unforked, slot) or @tree(arrivals).month(slot) == end)
  }
}

// The followed policy that stands for this one at the start of a month.
pub spec fn Tree.leader(self, slot: Int, month: Int) -> Int {
  opaque

  decreases max(@month(slot) + 1, 0)

  parent = @parent(slot)
  if @month(slot) < month or @month(slot) < 0 or @month(parent) >= @month(slot) {
    slot
  } else {
    @leader(parent, month)
  }
}

pub proof fn Tree.leader_stands_for(self, slot: Int, month: Int, end: Int) {
  require @is_sound(end), 0 <= slot < @size(), 0 <= month <= end
  decreases max(@month(slot) + 1, 0)

  spec leader = @leader(slot, month)
  spec next = @leader(slot, month + 1)
  claim @has(leader, month) and @are_alike(slot, leader, month)
  claim @has(next, month + 1)
  claim next == leader or (@forks_in(next, month) and @parent(next) == leader)
  claim if @month(slot) < month { leader == slot }

  if @month(slot) >= month { @leader_stands_for(@parent(slot), month, end) }
}
