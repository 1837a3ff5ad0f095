// What became of the herds under one policy, summed over households and futures.
import ./books { Books }
import ./truth { Figure, figure_of }

pub data Outcome {
  herds: Size = 0,
  stayed_viable: Size = 0,  // These herds were large enough before every season's restocking,
  ended_viable: Size = 0,   // and these after the last one's.
  bad_seasons: Size = 0,    // Each household counts its own.
  bad_unpaid: Size = 0,
  bad_paid_late: Size = 0,  // These paid, but only after they were over.

  // A run that only counts doesn't keep these, and the pointer spares it their room.
  books: Frozen<Books>? = none,
}

pub fn Outcome.plus(self, other: Outcome) -> Outcome {
  claim (result.books is none) == (@books is none and other.books is none)
  claim every figure: Figure {
    figure_of(result, figure) == figure_of(self, figure) + figure_of(other, figure)
  }

  Outcome {
    herds: @herds + other.herds,
    stayed_viable: @stayed_viable + other.stayed_viable,
    ended_viable: @ended_viable + other.ended_viable,
    bad_seasons: @bad_seasons + other.bad_seasons,
    bad_unpaid: @bad_unpaid + other.bad_unpaid,
    bad_paid_late: @bad_paid_late + other.bad_paid_late,
    books: if @books is some(own) and other.books is some(more) {
      Frozen.of(own.plus(more))
    } else {
      @books else other.books
    },
  }
}

// Takes out an outcome that's part of this one.
pub fn Outcome.minus(self, part: Outcome) -> Outcome {
  require (@books is none) == (part.books is none)

  claim (result.books is none) == (@books is none)
  claim every figure: Figure {
    figure_of(result, figure) == figure_of(self, figure) - figure_of(part, figure)
  }

  Outcome {
    herds: @herds - part.herds,
    stayed_viable: @stayed_viable - part.stayed_viable,
    ended_viable: @ended_viable - part.ended_viable,
    bad_seasons: @bad_seasons - part.bad_seasons,
    bad_unpaid: @bad_unpaid - part.bad_unpaid,
    bad_paid_late: @bad_paid_late - part.bad_paid_late,
    books: if @books is some(own) and part.books is some(less) {
      Frozen.of(own.minus(less))
    } else {
      none
    },
  }
}
