// One family's season, in exact arithmetic. This is only for claims, and is never built. It shares
// no code with the versions that are proved against it.
import ./books { Flows, Holdings }
import ./herding { Herding }
import ./history { Month, Season }
import ./luck { Chance, Luck, Offset, Roll, certain }
import ./units { Animals, Price, Shillings }

// What a family owns.
pub spec data Means { herd: Int, fund: Int = 0, savings: Int = 0 }
  where herd >= 0 and fund >= 0 and savings >= 0

pub spec fn means_of(holdings: Holdings) -> Means {
  Means { herd: holdings.herd, fund: holdings.fund, savings: holdings.savings }
}

// What one month brings to one family.
pub spec data Conditions {
  risk: Chance,
  roll: Roll,
  is_worth_feeding: Bool,
  fodder_cost: Price,
  living_cost: Shillings,
  milk: Shillings,
  sale_price: Price,
}

// What the end of a season brings.
pub spec data Ending { birth_chance: Chance, roll: Roll, largest_herd: Animals, price: Price }

pub spec fn hunger(rules: Herding, month: Month, offset: Offset) -> Int {
  max(rules.hunger_line - max(month.pasture + offset, 0), 0)
}

// An unfed animal's monthly risk is exactly this many percent, over the hunger line.
pub spec fn exact_risk(rules: Herding, month: Month, offset: Offset) -> Int {
  claim 0 <= result <= 100 * rules.hunger_line

  hunger(rules, month, offset) * rules.bare_death_percent
}

// Only the deaths need it as a chance, which is off by less than one in `certain`.
pub spec fn risk(rules: Herding, month: Month, offset: Offset) -> Chance {
  spec whole = 100 * rules.hunger_line
  claim (result - 1) * whole < exact_risk(rules, month, offset) * certain < (result + 1) * whole

  (hunger(rules, month, offset) * (rules.bare_death_percent * certain / 100)).ceil_div(
    rules.hunger_line
  )
}

pub spec fn milk(rules: Herding, month: Month, offset: Offset) -> Shillings {
  claim result <= rules.milk_value

  rules.milk_value * min(max(month.pasture + offset, 0), 100) / 100
}

pub spec fn conditions(rules: Herding, month: Month, offset: Offset, roll: Roll) -> Conditions {
  Conditions {
    risk: risk(rules, month, offset),
    roll,
    is_worth_feeding: exact_risk(rules, month, offset) * rules.restock_price
      >= month.fodder_cost * 100 * rules.hunger_line,
    fodder_cost: month.fodder_cost,
    living_cost: rules.living_cost,
    milk: milk(rules, month, offset),
    sale_price: month.sale_price,
  }
}

// A season is bad for a family if its monthly risks add up to the scheme's share of a herd.
pub spec fn is_bad(rules: Herding, season: Season, offset: Offset) -> Bool {
  season.months.sum(month => exact_risk(rules, month, offset))
    >= rules.bad_season_percent * rules.hunger_line
}

pub spec fn ending(rules: Herding, was_bad: Bool, roll: Roll) -> Ending {
  Ending {
    birth_chance: if was_bad { 0 } else { rules.birth_percent * certain / 100 },
    roll,
    largest_herd: rules.largest_herd,
    price: rules.restock_price,
  }
}

pub spec fn struck(animals: Int, chance: Int, roll: Int) -> Int {
  claim if animals >= 0 and 0 <= chance <= certain and 0 <= roll < certain {
    0 <= result <= animals
  }

  (animals * chance + roll) / certain
}

// How many this money pays for, up to `most`.
pub spec fn affordable(money: Int, price: Price, most: Int) -> Int {
  claim if money >= 0 and most >= 0 { 0 <= result <= most and 0 <= result * price <= money }
  claim if money >= 0 and result < most { money < result * price + price }

  min(money / price, most)
}

pub spec fn Means.paid(self, amount: Int) -> Means {
  Means { ..self, fund: @fund + max(amount, 0) }
}

pub spec fn Means.fed(self, month: Conditions) -> Int {
  if month.is_worth_feeding { affordable(@fund, month.fodder_cost, @herd) } else { 0 }
}

pub spec fn Means.after_drought(self, month: Conditions) -> Means {
  opaque

  claim result.herd <= @herd and result.fund <= @fund and result.savings == @savings

  Means {
    herd: @herd - struck(@herd - @fed(month), month.risk, month.roll),
    fund: @fund - @fed(month) * month.fodder_cost,
    savings: @savings,
  }
}

// The family sells as few animals as will meet its need, or all that it has.
pub spec fn Means.after_living(self, month: Conditions) -> Means {
  opaque

  claim result.herd <= @herd and result.fund <= @fund
  claim result.savings <= @savings or (result.savings < month.sale_price and result.fund == 0)

  need = max(month.living_cost - @herd * month.milk, 0)
  if need <= @savings { return Means { ..self, savings: @savings - need } }

  short = need - @savings - @fund
  if short <= 0 { return Means { herd: @herd, fund: -short } }

  sold = affordable(short + month.sale_price - 1, month.sale_price, @herd)
  Means { herd: @herd - sold, savings: max(sold * month.sale_price - short, 0) }
}

pub spec fn Means.born(self, end: Ending) -> Int {
  claim result >= 0

  min(struck(@herd, end.birth_chance, end.roll), max(end.largest_herd - @herd, 0))
}

// The herd after the births, and before any animals are bought.
pub spec fn Means.grown(self, end: Ending) -> Int { @herd + @born(end) }

pub spec fn Means.after_ending(self, end: Ending) -> Means {
  opaque

  claim @grown(end) <= result.herd <= max(@herd, end.largest_herd)
  claim result.fund <= @fund and result.savings == @savings
  claim result.herd >= end.largest_herd or result.fund < end.price

  grown = @grown(end)
  bought = affordable(@fund, end.price, max(end.largest_herd - grown, 0))
  Means { herd: grown + bought, fund: @fund - bought * end.price, savings: @savings }
}

// What a family owns, and all that has come and gone.
pub spec data Life {
  means: Means,
  born: Int = 0,
  bought: Int = 0,
  died: Int = 0,
  sold: Int = 0,
  payouts: Int = 0,
  sales: Int = 0,
  feed: Int = 0,
  food: Int = 0,
  restocking: Int = 0,
}

pub spec fn Life.paid(self, amount: Int) -> Life {
  Life { ..self, means: @means.paid(amount), payouts: @payouts + max(amount, 0) }
}

pub spec fn Life.after_drought(self, month: Conditions) -> Life {
  means = @means.after_drought(month)
  Life {
    ..self,
    means,
    died: @died + @means.herd - means.herd,
    feed: @feed + @means.fund - means.fund,
  }
}

pub spec fn Life.after_living(self, month: Conditions) -> Life {
  claim @food <= result.food <= @food + month.living_cost and result.sales >= @sales

  means = @means.after_living(month)
  sold = @means.herd - means.herd
  sales = sold * month.sale_price
  food = @means.fund + @means.savings + sales - means.fund - means.savings
  Life { ..self, means, sold: @sold + sold, sales: @sales + sales, food: @food + food }
}

pub spec fn Life.after_ending(self, end: Ending) -> Life {
  (means, born) = (@means.after_ending(end), @means.born(end))
  Life {
    ..self,
    means,
    born: @born + born,
    bought: @bought + means.herd - @means.herd - born,
    restocking: @restocking + @means.fund - means.fund,
  }
}

pub spec fn Life.after_month(self, amount: Int, month: Conditions) -> Life {
  @paid(amount).after_drought(month).after_living(month)
}

// Whether every animal and shilling is accounted for, and feed and animals were bought only with
// payouts.
pub spec fn Life.balances(self, opening_herd: Int) -> Bool {
  opening_herd + @born + @bought == @means.herd + @died + @sold
    and @payouts + @sales == @means.fund + @means.savings + @feed + @food + @restocking
    and @means.fund + @feed + @restocking <= @payouts
    and min(min(@born, @bought), min(@died, @sold)) >= 0
    and min(min(@sales, @feed), min(@food, @restocking)) >= 0
}

// This life, and then a later part of it.
pub spec fn Life.then(self, later: Life) -> Life {
  Life {
    means: later.means,
    born: @born + later.born,
    bought: @bought + later.bought,
    died: @died + later.died,
    sold: @sold + later.sold,
    payouts: @payouts + later.payouts,
    sales: @sales + later.sales,
    feed: @feed + later.feed,
    food: @food + later.food,
    restocking: @restocking + later.restocking,
  }
}

pub spec fn life_of(flows: Flows, closing: Holdings) -> Life {
  Life {
    means: means_of(closing),
    born: flows.born,
    bought: flows.bought,
    died: flows.died,
    sold: flows.sold,
    payouts: flows.payouts,
    sales: flows.sales,
    feed: flows.feed,
    food: flows.food,
    restocking: flows.restocking,
  }
}

// The first months of a season. `arrivals` has the payout money for each.
pub spec fn first_months(
  rules: Herding,
  opening: Means,
  season: Season,
  arrivals: [Int],
  own_luck: Luck,
  count: Int,
) -> Life {
  at = count - 1
  if not (0 <= at < season.months.size) { return Life { means: opening } }

  month = conditions(rules, season.months[at], own_luck.pasture_offset, own_luck.death_rolls[at])
  first_months(rules, opening, season, arrivals, own_luck, at)
    .after_month(arrivals.get(at) else 0, month)
}

pub spec fn whole_season(
  rules: Herding,
  opening: Means,
  season: Season,
  arrivals: [Int],
  own_luck: Luck,
) -> Life {
  opaque

  end = ending(rules, is_bad(rules, season, own_luck.pasture_offset), own_luck.birth_roll)
  first_months(rules, opening, season, arrivals, own_luck, season.months.size).after_ending(end)
}
