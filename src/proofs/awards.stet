// Why each award is paid once, or is still due.
part of truth

spec fn World.due_in(self, policy: Policy, seasons: Int, month: Int) -> Int {
  range_list(0, seasons)
    .sum(at => if @due(policy, at) == month { @award(policy, at).amount } else { 0 })
}

spec fn World.due_from(self, policy: Policy, seasons: Int, month: Int) -> Int {
  range_list(0, seasons)
    .sum(at => if @due(policy, at) >= month { @award(policy, at).amount } else { 0 })
}

proof fn World.paid_or_still_due(self, policy: Policy, month: Int) {
  require every draw in @future { draw.season < @district.history.size }
  require 0 <= month <= @start(@future.size)
  decreases month

  claim @awarded(policy)
    == paid_before(@paid(policy), month) + @due_from(policy, @future.size, month)

  if month > 0 {
    last = month - 1
    @paid_or_still_due(policy, last)
    @paid_when_due(policy, last)
  }
}

proof fn World.paid_when_due(self, policy: Policy, month: Int) {
  require every draw in @future { draw.season < @district.history.size }
  require 0 <= month < @start(@future.size)

  claim amount(@paid(policy), month) == @due_in(policy, @future.size, month)

  prove every seasons in 0..@future.size + 1 {
    @start(seasons) == futures.months_in(@district.history, @future[..seasons])
  }
}
