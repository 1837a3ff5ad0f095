// A candidate payout rule: what it pays for an insured animal, when, and to whom.
import csv
import ./cover { Cover, MaxInsured }
import ./history { Season, max_season_months }
import ./names { Name }
import ./units { Animals, Pasture, Price, Shillings, max_animals }

pub type WatchMonths = Int where 1 <= it <= max_season_months
pub type DelayMonths = Int where 0 <= it <= 1000
pub type DeadlineMonths = Int where 1 <= it <= max_season_months
pub type Loading = Int where 0 <= it <= 1000

pub data Contract {
  name: Name,                 // Each contract has its own.
  trigger: Pasture,           // Payouts start below this index,
  exit: Pasture,              // and rise in a straight line to the sum insured at this one.
  watch_months: WatchMonths,  // The index is the mean of this many months, from a season's start.
  delay_months: DelayMonths,  // The money takes this long to arrive after that.
  sum_insured: Price,         // This is the most that one animal is paid in a season.
  loading: Loading,           // The insurer adds this percentage to the mean payout.

  // The money is hurried, if need be, so that this many months of its season are still ahead.
  deadline_months: DeadlineMonths? = none,

  // These choose who is covered, as in a Cover.
  min_herd: Animals? = none,
  max_herd: Animals? = none,
  max_insured: MaxInsured? = none,
}
  where exit < trigger, "exit has to be below trigger",
    (min_herd else 0) <= (max_herd else max_animals), "min_herd can't be above max_herd"

Contract is csv.Csv

pub fn Contract.sets_cover(self) -> Bool {
  @min_herd is not none or @max_herd is not none or @max_insured is not none
}

pub fn Contract.cover(self) -> Cover {
  // A column that isn't set leaves nobody out, and both ends of the range are in it.
  claim result.max_insured == @max_insured and every herd: Animals {
    is_outside =
      (@min_herd is some(low) and herd < low) or (@max_herd is some(high) and herd > high)
    result.shares(herd)
      == if is_outside { 0 } else if @max_insured is some(cap) { min(herd, cap) } else { 1 }
  }

  Cover {
    min_herd: @min_herd else 0,
    max_herd: @max_herd else max_animals,
    max_insured: @max_insured,
  }
}

fn Contract.months_watched(self, season: Season) -> WatchMonths {
  min(@watch_months, season.months.size)
}

// The mean of the watched months' readings, rounded down.
pub fn Contract.index(self, season: Season) -> Int {
  spec count = min(@watch_months, season.months.size)
  claim result * count <= season.months[..count].sum(month => month.pasture) < (result + 1) * count

  watched = season.months[..@months_watched(season)]
  watched.sum(month => month.pasture) / watched.size
}

pub fn Contract.payout_at(self, index: Int) -> Shillings {
  claim result <= @sum_insured
  claim if index >= @trigger { result == 0 }
  claim if index <= @exit { result == @sum_insured }

  // Between the two, it's less than a shilling below the straight line.
  spec span = @trigger - @exit
  claim if @exit < index < @trigger {
    result * span <= @sum_insured * (@trigger - index) < (result + 1) * span
  }

  if index >= @trigger { return 0 }
  if index <= @exit { return @sum_insured }
  @sum_insured * (@trigger - index) / (@trigger - @exit)
}

pub fn Contract.payout(self, season: Season) -> Shillings { @payout_at(@index(season)) }

// The month at whose start the payout arrives, counting the season's first as 0. It may be past the
// season's end.
pub fn Contract.arrival_month(self, season: Season) -> Size {
  spec measured = min(@watch_months, season.months.size)
  spec unhurried = measured + @delay_months

  // It never comes before the months that it measures are over, or later than with no deadline.
  claim measured <= result <= unhurried
  claim if @deadline_months is none { result == unhurried }

  // One that's in time isn't moved. Any other just meets its deadline, or comes as soon as it can.
  claim if @deadline_months is some(ahead) {
    if season.months.size - unhurried >= ahead {
      result == unhurried
    } else if season.months.size - measured >= ahead {
      season.months.size - result == ahead
    } else {
      result == measured
    }
  }

  watched = @months_watched(season)
  months_ahead = @deadline_months else return watched + @delay_months
  (season.months.size - months_ahead).clamp(watched, watched + @delay_months)
}

// Whether the deadline falls before this season's watched months are over.
pub fn Contract.misses_deadline(self, season: Season) -> Bool {
  months_ahead = @deadline_months else return false
  season.months.size - months_ahead < @months_watched(season)
}

// Two seasons with the same readings up to the payout's arrival pay the same. So prices don't
// matter, and nor does any month that's still to come.
pub proof fn only_past_pasture_counts(contract: Contract, a: Season, b: Season) {
  require a.months.size == b.months.size
  require every month in 0..min(contract.arrival_month(a), a.months.size) {
    a.months[month].pasture == b.months[month].pasture
  }

  claim contract.payout(a) == contract.payout(b)
}

pub proof fn worse_pasture_never_pays_less(contract: Contract, worse: Season, better: Season) {
  require worse.months.size == better.months.size
  require every month in 0..worse.months.size {
    worse.months[month].pasture <= better.months[month].pasture
  }

  claim contract.payout(worse) >= contract.payout(better)
}
