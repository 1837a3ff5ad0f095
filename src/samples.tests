// Small values and generators that several modules' tests share.
import sim
import ./books { Total }
import ./comparison { Candidate }
import ./contracts { Contract }
import ./cover { Cover }
import ./futures { Draw }
import ./herding { Herding }
import ./history { Month, Season }
import ./outcomes { Outcome }
import ./plain { District }
import ./pricing { Award, Coverage, Policy }
import ./rows { max_herd, max_narrow, max_total }
import ./terms
import ./units { Animals, Pasture }

pub fn season_of(readings: [Pasture]) -> Season {
  months = readings.map(pasture => Month { pasture, fodder_cost: 100, sale_price: 2000 })
  Season { name: "season", months }
}

pub fn early_contract() -> Contract {
  Contract {
    name: "early",
    trigger: 80,
    exit: 40,
    watch_months: 2,
    delay_months: 0,
    sum_insured: 1000,
    loading: 0,
  }
}

// On pasture of 32, a quarter of the unfed animals die each month. A herd of 100 lives on its milk.
pub fn goats() -> Herding {
  Herding {
    viable_herd: 100,
    largest_herd: 400,
    living_cost: 1000,
    milk_value: 10,
    restock_price: 4000,
    birth_percent: 25,
    hunger_line: 64,
    bare_death_percent: 50,
    bad_season_percent: 25,
    local_spread: 0,
  }
}

pub fn policy_of(take awards: List<Award>, cover: Cover = Cover {}) -> Policy {
  Policy { name: "policy", premium: 1, awards, cover }
}

// One that pays a share these amounts for the past seasons, always in the same month.
pub fn policy_paying(amounts: [Size], arrival_month: Size, cover: Cover = Cover {}) -> Policy {
  policy_of(amounts.map(amount => Award { amount, arrival_month }), cover)
}

pub fn candidate_of(name: Str, premium: Int, awarded: Total, take outcome: Outcome) -> Candidate {
  Candidate { name, premium, awarded, outcome, coverage: Coverage {}, misses_deadline: false }
}

// A number in the range, of any magnitude, and often at one of its ends.
pub fn any_between(low: Int, high: Int) -> Int {
  match Sim.below(8) {
    0 => low
    1 => high
    2 | 3 | 4 => low + Sim.below(high - low + 1)
    else => low + Sim.below(min(high - low + 1, 1 << Sim.below(24)))
  }
}

pub fn any_district(most_animals: Int, most_money: Int) -> District {
  history = List.filled_by(1 + Sim.below(3), _ => {
    months = List.filled_by(any_between(1, 12), _ => Month {
      pasture: any_between(0, sim.one_of([100, 1000])),
      fodder_cost: any_between(1, most_money),
      sale_price: any_between(1, most_money),
    })

    Season { name: "season", months }
  })

  largest_herd = any_between(0, most_animals)
  rules = Herding {
    viable_herd: any_between(0, largest_herd),
    largest_herd,
    living_cost: any_between(0, most_money),
    milk_value: any_between(0, min(most_money, max_total / most_animals)),
    restock_price: any_between(1, most_money),
    birth_percent: any_between(0, 100),
    hunger_line: any_between(1, 100),
    bare_death_percent: any_between(0, 100),
    bad_season_percent: any_between(1, 100),
    local_spread: any_between(0, sim.one_of([40, 1000])),
  }

  herds = List.filled_by(any_between(1, 33), _ => Animals(any_between(0, most_animals)))
  District { history, herds, herding: rules }
}

// One in which everything but the payouts fits a u16, often with nothing to spare.
pub fn any_narrow_district() -> District {
  var district = any_district(sim.one_of([5, 400, max_herd]), max_narrow / 2)
  rules = district.herding
  district.herding = Herding {
    ..rules,
    milk_value: any_between(0, max_narrow / (terms.herd_limit(district) + 1)),
    birth_percent: min(rules.birth_percent, 99),
    bare_death_percent: min(rules.bare_death_percent, 99),
  }

  district
}

// One in which families live near the edge, so that a payout or an animal can decide their fate.
pub fn any_marginal_district() -> District {
  price = sim.one_of([3, 40, 4000, 200_000])
  history = List.filled_by(1 + Sim.below(4), _ => {
    level = sim.one_of([35, 60, 90, 120])
    months = List.filled_by(any_between(1, 7), _ => Month {
      pasture: level + Sim.below(20),
      fodder_cost: 1 + Sim.below(price / 20 + 1),
      sale_price: 1 + price / 4 + Sim.below(price),
    })

    Season { name: "season", months }
  })

  viable_herd = any_between(1, 60)
  living_cost = Sim.below(2 * price)
  rules = Herding {
    viable_herd,
    largest_herd: viable_herd + any_between(0, 200),
    living_cost,
    milk_value: Sim.below(living_cost / viable_herd + 2),
    restock_price: 1 + price / 2 + Sim.below(price),
    birth_percent: any_between(0, 60),
    hunger_line: 65,
    bare_death_percent: any_between(0, 40),
    bad_season_percent: any_between(1, 40),
    local_spread: any_between(0, 30),
  }

  herds = List.filled_by(any_between(1, 140), _ => Animals(Sim.below(3 * viable_herd)))
  District { history, herds, herding: rules }
}

pub fn any_future(district: District, seasons: Size) -> List<Draw> {
  List.filled_by(seasons, _ => Draw {
    season: Sim.below(district.history.size),
    key: u32(Sim.below(1 << 32)),
  })
}

pub fn any_policy(district: District, most_money: Int) -> Policy {
  awards = district.history.map(_ => Award {
    amount: any_between(0, 20 * most_money),
    arrival_month: Sim.below(14),
  })

  policy_of(awards)
}

// Its ends and its cap are often at or beside some household's herd.
pub fn any_cover(herds: [Animals]) -> Cover {
  marks = List.filled_by(3, _ => (sim.one_of(herds) + Sim.below(3) - 1).clamp(0, 1_000_000))
  var cover = Cover {}
  if Sim.below(3) == 0 { cover.min_herd = min(marks[0], marks[1]) }
  if Sim.below(3) == 0 { cover.max_herd = max(marks[0], marks[1]) }
  if Sim.below(2) == 0 { cover.max_insured = max(marks[2], 1) }
  cover
}

// One that may leave households out, or pay by the animal. None gets more than under `any_policy`.
pub fn any_policy_with_cover(district: District, most_money: Int) -> Policy {
  var policy = Policy { ..any_policy(district, most_money), cover: any_cover(district.herds) }
  if policy.cover.max_insured is none { return policy }

  most_shares = max(district.herds.map(herd => policy.cover.shares(herd)).max() else 0, 1)
  for edit award in policy.awards {
    rate = i128(award.amount) * pricing.shilling / most_shares
    (award.amount, award.fraction) = (Size(rate / pricing.shilling), Int(rate % pricing.shilling))
  }

  policy
}
