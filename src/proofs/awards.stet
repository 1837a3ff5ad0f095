// Why each award is paid once, or is still due.
part of truth

spec fn World.due_in(self, policy: Policy, household: Int, seasons: Int, month: Int) -> Int {
  range_list(0, seasons)
    .sum(at => if @due(policy, at) == month { @own_award(policy, household, at) } else { 0 })
}

spec fn World.due_from(self, policy: Policy, household: Int, seasons: Int, month: Int) -> Int {
  range_list(0, seasons)
    .sum(at => if @due(policy, at) >= month { @own_award(policy, household, at) } else { 0 })
}

proof fn World.paid_or_still_due(self, policy: Policy, household: Int, month: Int) {
  require every draw in @future { draw.season < @district.history.size }
  require 0 <= month <= @start(@future.size)
  decreases month

  claim @awarded(policy, household)
    == paid_before(@paid(policy, household), month)
      + @due_from(policy, household, @future.size, month)

  if month > 0 {
    last = month - 1
    @paid_or_still_due(policy, household, last)
    @paid_when_due(policy, household, last)
  }
}

proof fn World.paid_when_due(self, policy: Policy, household: Int, month: Int) {
  require every draw in @future { draw.season < @district.history.size }
  require 0 <= month < @start(@future.size)

  claim amount(@paid(policy, household), month) == @due_in(policy, household, @future.size, month)

  prove every seasons in 0..@future.size + 1 {
    @start(seasons) == futures.months_in(@district.history, @future[..seasons])
  }
}
