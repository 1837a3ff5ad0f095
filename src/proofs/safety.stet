// Why a family that's above the line stays viable.
part of safety

spec fn is_above(means: Means, herd: Int, savings: Int) -> Bool {
  means.herd > herd or (means.herd == herd and means.savings >= savings)
}

// A point in a household's month. `grown` is after a season's births, and before its restocking.
spec type Phase = starting | fed | grown

spec data Point { world: World, household: Int, season: Int, month: Int, phase: Phase }

spec fn Point.conditions(self) -> Conditions { @world.conditions(@household, @season, @month) }

spec fn Point.means(self, policy: Policy) -> Means {
  paid = @world.paid(policy, @household)
  means = @world.life_at(paid, @household, @season, @month).means
  match @phase {
    :starting => means
    :fed =>
      means.paid(truth.amount(paid, @world.start(@season) + @month)).after_drought(@conditions())
    :grown => Means { ..means, herd: means.grown(@world.ending(@household, @season)) }
  }
}

// Whether, under any policy, a family that's above this line is viable from then on.
spec fn Point.is_line(self, herd: Int, savings: Int) -> Bool {
  opaque

  every policy: Policy {
    if is_above(@means(policy), herd, savings) {
      stays_after(@world, @world.paid(policy, @household), @household, @season)
    }
  }
}

spec fn Point.is_month(self) -> Bool { 0 <= @season and 0 <= @month < @world.months(@season) }

spec fn point(place: Place, k: Int, month: Int, phase: Phase) -> Point {
  require 0 <= k < width

  Point { world: place.world, household: place.households[k], season: place.season, month, phase }
}

spec fn Line.fits(self, k: Int, world: World) -> Bool {
  require 0 <= k < width

  0 <= @herd[k].wide() <= world.herd_limit() + 1
    and 0 <= @savings[k].wide() <= T.max_money - world.rules().living_cost
}

spec fn Line.holds(self, k: Int, place: Place, month: Int, phase: Phase) -> Bool {
  require 0 <= k < width

  @fits(k, place.world)
    and point(place, k, month, phase).is_line(@herd[k].wide(), @savings[k].wide())
}

// Whether it's a line for the start of a season, or for the end of the future.
pub spec fn Line.is_for(self, world: World, households: Households, season: Int) -> Bool {
  every k in 0..width { @holds(k, Place { world, households, season }, 0, :starting) }
}

proof fn enough_are_born(herd: Int, chance: Int, roll: Int, newborn: Int, parent: Int) {
  require herd >= 0, 0 <= chance <= certain, 0 <= roll < certain
  require newborn == certain * chance / (certain + chance)
  require parent == (certain * certain - 1) / (certain + chance)

  spec born = model.struck(herd, newborn, roll * parent / certain)
  claim 0 <= newborn <= certain / 2
    and 0 <= parent < certain
    and 0 <= roll * parent / certain < certain
  claim 0 <= born <= herd and model.struck(herd - born, chance, roll) >= born

  (whole, part) = (certain + chance, roll * parent / certain)
  prove newborn * whole <= certain * chance and parent * whole <= certain * certain
  scaling_keeps_order(part * certain, roll * parent, whole)
  scaling_keeps_order(born * certain, herd * newborn + part, whole)
}

// Restocking only adds animals, and leaves the savings alone.
proof fn line_before_restocking(at: Point, herd: Int, savings: Int) {
  spec next = Point { ..at, season: at.season + 1, month: 0, phase: :starting }
  spec viable = at.world.rules().viable_herd

  require at.phase is :grown, at.season >= 0, at.month == at.world.months(at.season)
  require next.is_line(herd, savings)

  spec (least, saved) = (max(herd, viable), if herd < viable { 0 } else { savings })
  claim at.is_line(least, saved)

  prove every policy: Policy {
    if is_above(at.means(policy), least, saved) {
      is_above(next.means(policy), herd, savings)
        and at.world.stays_in(at.world.paid(policy, at.household), at.household, at.season)
    }
  } by {
    at.world.season_ends(at.world.paid(policy, at.household), at.household, at.season)
  }
}

proof fn line_before_births(at: Point, herd: Int, savings: Int, born: Int) {
  spec end = at.world.ending(at.household, at.season)

  require at.phase is :grown, at.is_line(herd, savings), 0 <= born <= herd
  require born == 0
    or (herd < end.largest_herd and model.struck(herd - born, end.birth_chance, end.roll) >= born)

  spec before = Point { ..at, phase: :starting }
  claim before.is_line(herd - born, savings)

  prove every policy: Policy {
    if is_above(before.means(policy), herd - born, savings) {
      is_above(at.means(policy), herd, savings)
    }
  }
}

proof fn living_keeps_above(means: Means, month: Conditions, herd: Int, savings: Int, sold: Int) {
  spec price = month.sale_price
  spec left = savings + max(month.living_cost - herd * month.milk, 0) - sold * price

  require herd >= 0, savings >= 0, sold >= 0, 0 <= left < price, is_above(means, herd + sold, left)

  claim is_above(means.after_living(month), herd, savings)
}

proof fn line_before_living(at: Point, herd: Int, savings: Int, sold: Int, left: Int) {
  spec month = at.conditions()
  spec after = Point { ..at, month: at.month + 1, phase: :starting }

  require at.phase is :fed,
    at.is_month(),
    after.is_line(herd, savings),
    herd >= 0,
    savings >= 0,
    sold >= 0
  require herd + sold > at.world.herd_limit()
    or (0 <= left < month.sale_price
      and left == savings + max(month.living_cost - herd * month.milk, 0) - sold * month.sale_price)

  claim at.is_line(herd + sold, left)

  prove every policy: Policy {
    if is_above(at.means(policy), herd + sold, left) {
      is_above(after.means(policy), herd, savings)
    }
  } by {
    at.world.life_is_bounded(at.world.paid(policy, at.household), at.household, at.season, at.month)
    living_keeps_above(at.means(policy), month, herd, savings, sold)
  }
}

// `odds` is at least `risk / (1 - risk)`.
proof fn odds_are_enough(points: Int, per_point: Int, bearable: Int, odds_per_point: Int) {
  require 0 <= points <= bearable, per_point >= 0, bearable * per_point <= certain / 3
  require odds_per_point >= 0, bearable * odds_per_point <= 40_000
  require odds_per_point * (certain - bearable * per_point) >= per_point * certain

  spec risk = points * per_point
  spec rough = points * odds_per_point
  spec odds = risk + risk * rough / certain + min(points, 1)
  claim 0 <= risk <= certain / 3 and 0 <= rough <= 40_000 and risk <= odds <= certain * 3 / 4
  claim odds * (certain - risk) >= risk * certain

  scaling_keeps_order(points, bearable, per_point)
  scaling_keeps_order(points, bearable, odds_per_point)
  scaling_keeps_order(rough, 40_000, risk)
  scaling_keeps_order(certain - bearable * per_point, certain - risk, odds_per_point)
  scaling_keeps_order(per_point * certain, odds_per_point * (certain - risk), points)
  prove odds * certain >= risk * certain + risk * rough
}

proof fn odds_cover_less_risk(odds: Int, risk: Int, less: Int) {
  require odds >= 0, odds * (certain - risk) >= risk * certain

  claim if less <= risk { odds * (certain - less) >= less * certain }
}

proof fn drought_keeps_above(means: Means, month: Conditions, herd: Int, savings: Int, odds: Int) {
  spec spare = model.struck(herd + 1, odds, month.roll)

  require herd >= 0, 0 <= odds <= certain, month.risk < certain
  require odds * (certain - month.risk) >= month.risk * certain
  require is_above(means, herd + spare, savings)

  claim is_above(means.after_drought(month), herd, savings)

  (risk, roll, alive) = (month.risk, month.roll, certain - month.risk)
  scaling_keeps_order((herd + 1) * odds + roll, (spare + 1) * certain, alive)
  scaling_keeps_order(risk * certain, odds * alive, herd + 1)
}

proof fn line_before_deaths(at: Point, herd: Int, savings: Int, odds: Int, before: Int) {
  spec month = at.conditions()

  require at.phase is :fed, at.is_month(), at.is_line(herd, savings), herd >= 0
  require before > at.world.herd_limit()
    or (0 <= odds <= certain
      and month.risk < certain
      and odds * (certain - month.risk) >= month.risk * certain
      and before == herd + model.struck(herd + 1, odds, month.roll))

  spec start = Point { ..at, phase: :starting }
  claim start.is_line(before, savings)

  prove every policy: Policy {
    if is_above(start.means(policy), before, savings) { is_above(at.means(policy), herd, savings) }
  } by {
    at.world.life_is_bounded(at.world.paid(policy, at.household), at.household, at.season, at.month)
    amount = truth.amount(at.world.paid(policy, at.household), at.world.start(at.season) + at.month)
    drought_keeps_above(start.means(policy).paid(amount), month, herd, savings, odds)
  }
}

proof fn Line.needs_no_deaths(self, place: Place, month: Int) {
  require place.season >= 0, 0 <= month < place.world.months(place.season)
  require every k in 0..width { @holds(k, place, month, :fed) }
  require every k in 0..width { place.conditions(k, month).risk == 0 }

  claim every k in 0..width { @holds(k, place, month, :starting) } by {
    herd = @herd[k].wide()
    line_before_deaths(point(place, k, month, :fed), herd, @savings[k].wide(), 0, herd)
  }
}
