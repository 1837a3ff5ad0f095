// Follows 16 households through a future at once, one in each 32-bit lane. It gives the same
// outcomes as plain.stet, and herding.stet explains each step.
//
// The arithmetic uses wrapping operators because they need no overflow test. Nothing does wrap,
// since `fits_in_lanes` sends any future whose numbers are too large to the plain version.
import ./books { Books, Flows, Holdings }
import ./futures { Draw }
import ./herding { Herding, chance_of }
import ./history { Month }
import ./luck { certain }
import ./outcomes { Outcome }
import ./plain { District }
import ./pricing { Policy }
import ./rows { Lane, WideDivisor, max_herd, max_total }
import ./units { Animals }

const width = 16

// One number for each household of a group.
type Row = [i32; width]

const zeros: Row = [0; width]

// Returns an outcome for each policy.
pub fn run_future(district: District, policies: [Policy], future: [Draw]) -> List<Outcome> {
  require every draw in future { draw.season < district.history.size }
  require every policy in policies { policy.awards.size == district.history.size }

  tested claim same as plain.run_future

  arrivals = policies.map(policy => futures.arrivals(policy, district.history, future))
  if not fits_in_lanes(district, future, arrivals) {
    return plain.run_future(district, policies, future)
  }

  plan = Plan(district, policies, future, arrivals)
  var totals = List.filled(policies.size, Outcome {}), groups = List<Group>()
  for first in 0..district.herds.size by width {
    herds = district.herds[first..].first_items(width)
    var start = Group {}
    for lane, herd in herds { start.herd[lane] = i32(herd) }
    groups.clear()
    groups.grow_by(policies.size, start)

    follow_groups(plan, u32.wrap(first), edit groups)
    for at, group in groups {
      totals[at] = totals[at].plus(group.outcome(herds, district.herding))
    }
  }

  totals
}

fn fits_in_lanes(district: District, future: [Draw], arrivals: [List<Size>]) -> Bool {
  rules = district.herding
  largest = max(rules.largest_herd, district.herds.max() else 0)
  months = future.sum(draw => district.history[draw.season].months.size)
  largest <= max_herd
    and largest * rules.milk_value <= max_total
    and largest * future.size <= max_total
    and rules.living_cost * months <= max_total
    and arrivals.all(amounts => amounts.sum() <= max_total)
}

data MonthPlan {
  pasture: i32,
  feeding_risk: i32,  // Feed is worth buying from this risk up.
  fodder: WideDivisor,
  sale: WideDivisor,
}

fn MonthPlan.new(month: Month, rules: Herding) -> MonthPlan {
  break_even = (month.fodder_cost * certain).ceil_div(rules.restock_price)
  MonthPlan {
    pasture: i32(month.pasture),
    feeding_risk: i32(min(break_even, certain + 1)),  // No risk is above `certain`.
    fodder: i32.divisor(month.fodder_cost),
    sale: i32.divisor(month.sale_price),
  }
}

// Each of these is 1 or 0.
data Timing { is_unpaid: i32, is_late: i32 }

// All that the households of a future have in common, in the order that it's read.
data Plan {
  rules: Herding,
  seasons: List<(u32, Size)> = [],  // Each has its key and its number of months.
  months: List<MonthPlan> = [],
  timings: List<Timing> = [],  // Each season has one for each policy,
  arrivals: List<i32> = [],    // and so does each month.
}

fn Plan.new(
  district: District,
  policies: [Policy],
  future: [Draw],
  arrivals: [List<Size>],
) -> Plan {
  var plan = Plan { rules: district.herding }
  for draw in future {
    months = district.history[draw.season].months
    plan.seasons.push((draw.key, months.size))
    for policy in policies {
      award = policy.awards[draw.season]
      is_late = award.amount > 0 and award.arrival_month >= months.size
      plan.timings.push(Timing { is_unpaid: i32(award.amount == 0), is_late: i32(is_late) })
    }

    for month in months {
      for amounts in arrivals { plan.arrivals.push(i32(amounts[plan.months.size])) }
      plan.months.push(MonthPlan(month, district.herding))
    }
  }

  plan
}

// The holdings and running totals of a group of households, under one policy.
data Group {
  herd: Row = zeros,
  fund: Row = zeros,
  savings: Row = zeros,
  born: Row = zeros,
  bought: Row = zeros,
  died: Row = zeros,
  sold: Row = zeros,
  sales: Row = zeros,
  feed: Row = zeros,
  food: Row = zeros,
  restocking: Row = zeros,
  payouts: Row = zeros,
  fell_short: Row = zeros,
  bad_seasons: Row = zeros,
  bad_unpaid: Row = zeros,
  bad_paid_late: Row = zeros,
}

// Takes one group of households through the future under every policy. Their grazing and luck are
// worked out once, and the policies' steps are independent, so the processor overlaps them.
simd fn follow_groups(plan: Plan, first_household: u32, edit groups: [Group]) {
  rules = plan.rules
  hunger_line = i32(rules.hunger_line)
  risk_per_point = i32(rules.risk_per_point())
  milk_value = u32(rules.milk_value)
  living_cost = i32(rules.living_cost)
  bad_risk = i32(chance_of(rules.bad_season_percent))
  birth_chance = i32(chance_of(rules.birth_percent))
  largest_herd = i32(rules.largest_herd)
  viable_herd = i32(rules.viable_herd)
  restock = i32.divisor(rules.restock_price)

  var month_number = 0
  for season_number, (season_key, month_count) in plan.seasons {
    var keys = [u32(0); width], offsets = zeros, season_risk = zeros
    for k in 0..width {
      keys[k] = luck.household_key(season_key, first_household +% u32(k))
      offsets[k] = luck.pasture_offset(keys[k], rules.local_spread)
    }

    for at in 0..month_count {
      month = plan.months[month_number]
      arrivals = plan.arrivals[month_number * groups.size..][..groups.size]
      month_number += 1

      var risk = zeros, milk = zeros, any_risk: i32 = 0
      for k in 0..width {
        pasture = max(month.pasture +% offsets[k], 0)
        risk[k] = max(hunger_line -% pasture, 0) *% risk_per_point
        milk[k] = i32.wrap(milk_value *% u32.wrap(min(pasture, 100)) / 100)
        season_risk[k] = season_risk[k] +% risk[k]
        any_risk |= risk[k]
      }

      for policy, edit group in groups {
        if arrivals[policy] != 0 { group.receive(arrivals[policy]) }
      }

      // In most months no household's animals are hungry.
      if any_risk != 0 {
        var rolls = zeros
        for k in 0..width { rolls[k] = luck.death_roll(keys[k], at) }
        for edit group in groups { group.face_drought(month, risk, rolls) }
      }

      for edit group in groups { group.pay_for_living(living_cost, milk, month.sale) }
    }

    var is_bad = zeros, chances = zeros, rolls = zeros
    for k in 0..width {
      is_bad[k] = if season_risk[k] >= bad_risk { 1 } else { 0 }
      chances[k] = if season_risk[k] >= bad_risk { 0 } else { birth_chance }
      rolls[k] = luck.birth_roll(keys[k])
    }

    timings = plan.timings[season_number * groups.size..][..groups.size]
    for policy, edit group in groups {
      group.grow(chances, rolls, largest_herd, restock)
      group.count_season(is_bad, timings[policy], viable_herd)
    }
  }
}

inline fn Group.receive(edit self, amount: i32) {
  for k in 0..width {
    @fund[k] = @fund[k] +% amount
    @payouts[k] = @payouts[k] +% amount
  }
}

inline fn Group.face_drought(edit self, month: MonthPlan, risk: Row, rolls: Row) {
  for k in 0..width {
    herd = @herd[k]
    (fed, cost) =
      @fund[k].afford(month.fodder, if risk[k] >= month.feeding_risk { herd } else { 0 })
    died = ((herd -% fed) *% risk[k] +% rolls[k]) >> 16
    @herd[k] = herd -% died
    @fund[k] = @fund[k] -% cost
    @died[k] = @died[k] +% died
    @feed[k] = @feed[k] +% cost
  }
}

inline fn Group.pay_for_living(edit self, living_cost: i32, milk: Row, sale: WideDivisor) {
  for k in 0..width {
    (herd, fund, savings) = (@herd[k], @fund[k], @savings[k])
    need = max(living_cost -% herd *% milk[k], 0)
    after_savings = max(need -% savings, 0)
    from_fund = min(after_savings, fund)
    (sold, sales) = from_fund.raise_to(after_savings, sale, herd)
    from_savings = min(need -% from_fund, savings +% sales)
    @herd[k] = herd -% sold
    @fund[k] = fund -% from_fund
    @savings[k] = savings +% sales -% from_savings
    @sold[k] = @sold[k] +% sold
    @sales[k] = @sales[k] +% sales
    @food[k] = @food[k] +% from_fund +% from_savings
  }
}

inline fn Group.grow(edit self, chances: Row, rolls: Row, largest_herd: i32, restock: WideDivisor) {
  for k in 0..width {
    herd = @herd[k]
    room = max(largest_herd -% herd, 0)
    born = min((herd *% chances[k] +% rolls[k]) >> 16, room)
    (bought, cost) = @fund[k].afford(restock, room -% born)
    @herd[k] = herd +% born +% bought
    @fund[k] = @fund[k] -% cost
    @born[k] = @born[k] +% born
    @bought[k] = @bought[k] +% bought
    @restocking[k] = @restocking[k] +% cost
  }
}

inline fn Group.count_season(edit self, is_bad: Row, timing: Timing, viable_herd: i32) {
  for k in 0..width {
    @fell_short[k] |= if @herd[k] < viable_herd { 1 } else { 0 }
    @bad_seasons[k] = @bad_seasons[k] +% is_bad[k]
    @bad_unpaid[k] = @bad_unpaid[k] +% (is_bad[k] & timing.is_unpaid)
    @bad_paid_late[k] = @bad_paid_late[k] +% (is_bad[k] & timing.is_late)
  }
}

// Adds up the lanes that hold a household. The last group may have fewer than it has lanes.
fn Group.outcome(self, herds: [Animals], rules: Herding) -> Outcome {
  used = herds.size
  Outcome {
    herds: used,
    stayed_viable: used - total(@fell_short, used),
    ended_viable: @herd[..used].count(herd => herd >= rules.viable_herd),
    bad_seasons: total(@bad_seasons, used),
    bad_unpaid: total(@bad_unpaid, used),
    bad_paid_late: total(@bad_paid_late, used),
    books: Books {
      opening: Holdings { herd: herds.sum() },
      flows: Flows {
        born: total(@born, used),
        bought: total(@bought, used),
        died: total(@died, used),
        sold: total(@sold, used),
        payouts: total(@payouts, used),
        sales: total(@sales, used),
        feed: total(@feed, used),
        food: total(@food, used),
        restocking: total(@restocking, used),
      },
      closing: Holdings {
        herd: total(@herd, used),
        fund: total(@fund, used),
        savings: total(@savings, used),
      },
    },
  }
}

fn total(row: Row, used: Size) -> Size { row[..used].sum(value => Int(value)) }
