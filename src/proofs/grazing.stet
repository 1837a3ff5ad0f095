// What each lane's grazing stands for.
part of grazing

pub spec fn Place.offset(self, k: Int) -> luck.Offset {
  require 0 <= k < width

  @world.offset(@households[k], @season)
}

pub spec fn Place.hunger(self, k: Int, month: Month) -> Int {
  require 0 <= k < width

  model.hunger(@world.rules(), month, @offset(k))
}

pub spec fn Grazing.goes_with(self, rules: Rules<T>, month: MonthTerms<T>) -> Bool {
  rules.are_for(@place.world.district) and month.are_for(@place.world.rules())
}

spec fn Place.hunger_before(self, k: Int, month: Int) -> Int {
  require 0 <= k < width, 0 <= month <= max_season_months

  terms.hunger_before(@world, @households[k], @season, month)
}

pub spec fn Place.conditions(self, k: Int, month: Int) -> model.Conditions {
  require 0 <= k < width

  @world.conditions(@households[k], @season, month)
}

pub spec fn Place.ending(self, k: Int) -> model.Ending {
  require 0 <= k < width

  @world.ending(@households[k], @season)
}

pub spec fn Place.has_month(self, month: Int) -> Bool {
  0 <= @season < @world.future.size and 0 <= month < @world.months(@season)
}

pub spec fn Place.has_births<T: Lane>(self, chances: Row<T>, rolls: Row<T>) -> Bool {
  every k in 0..width {
    @ending(k).birth_chance == chances[k].wide() and @ending(k).roll == rolls[k].wide()
  }
}

pub spec fn Place.has_living<T: Lane>(self, month: Int, milk: Row<T>, sale: T.Divisor) -> Bool {
  rules = @world.rules()
  rules.living_cost + T.price_of(sale) <= T.max_money and every k in 0..width {
    own = @conditions(k, month)
    own.living_cost == rules.living_cost
      and own.milk == milk[k].wide()
      and own.milk <= rules.milk_value
      and own.sale_price == T.price_of(sale)
  }
}

pub spec fn Place.has_hunger<T: Lane>(self, month: Int, hunger: Row<T>, rolls: Row<T>) -> Bool {
  every k in 0..width {
    hunger[k].wide() >= 0
      and @conditions(k, month).risk <= hunger[k].wide() * terms.risk_per_point(@world.rules())
      and @conditions(k, month).roll == rolls[k].wide()
  }
}

// Each lane's conditions follow from the month's terms and its own luck.
pub proof fn Place.meets<T: Lane>(self, at: Int, month: MonthTerms<T>) {
  spec rules = @world.rules()

  require @has_month(at), month.source == @world.month(@season, at), month.are_for(rules)

  claim rules.living_cost + T.price_of(month.sale) <= T.max_money
  claim every k in 0..width {
    own = @conditions(k, at)
    own.risk == model.risk(rules, month.source, @offset(k))
      and own.risk <= @hunger(k, month.source) * terms.risk_per_point(rules)
      and own.roll == @world.luck(@households[k], @season).death_rolls[at]
      and own.is_worth_feeding == (@hunger(k, month.source) >= month.feeding_points.wide())
      and own.fodder_cost == T.price_of(month.fodder)
      and own.living_cost == rules.living_cost
      and own.milk == model.milk(rules, month.source, @offset(k))
      and own.sale_price == T.price_of(month.sale)
      and (month.is_lean or (own.risk == 0 and not own.is_worth_feeding))
  } by {
    terms.risk_is_exact(rules, @hunger(k, month.source))
    month.find_worth_feeding(rules, @hunger(k, month.source))
  }
}
