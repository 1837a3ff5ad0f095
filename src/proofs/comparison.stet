// How the futures' outcomes add up.
part of comparison

spec data Run { district: District, policies: List<Policy>, sampling: Sampling, engine: Engine }

// Whether these are each policy's figures for the futures from `first` up to `end`.
spec fn Run.adds_up(self, found: [Outcome], first: Int, end: Int) -> Bool {
  found.size == @policies.size and every at, outcome in found {
    every figure: Figure {
      if is_kept(figure, @engine) {
        figure_of(outcome, figure)
          == total(@district, @sampling, @policies[at], end, figure)
            - total(@district, @sampling, @policies[at], first, figure)
      }
    }
  }
}

spec fn is_sum(sum: Outcome, a: Outcome, b: Outcome) -> Bool {
  every figure: Figure {
    figure_of(sum, figure) == figure_of(a, figure) + figure_of(b, figure)
  }
}

proof fn Run.future_adds_up(self, found: [Outcome], number: Size, future: [Draw]) {
  require future == @sampling.draws(@district.history, number)
  require World { district: @district, future }.are_right(
    @policies,
    found,
    @engine is not :counting,
  )

  claim @adds_up(found, number, number + 1)
}
