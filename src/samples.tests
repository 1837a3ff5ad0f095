// Small values that several modules' tests share.
import ./contracts { Contract }
import ./herding { Herding }
import ./history { Month, Season }
import ./units { Pasture }

pub fn season_of(readings: [Pasture]) -> Season {
  months = readings.map(pasture => Month { pasture, fodder_cost: 100, sale_price: 2000 })
  Season { name: "season", months }
}

pub fn early_contract() -> Contract {
  Contract {
    name: "early",
    trigger: 80,
    exit: 40,
    watch_months: 2,
    delay_months: 0,
    sum_insured: 1000,
    loading: 0,
  }
}

// On pasture of 32, a quarter of the unfed animals die each month. A herd of 100 lives on its milk.
pub fn goats() -> Herding {
  Herding {
    viable_herd: 100,
    largest_herd: 400,
    living_cost: 1000,
    milk_value: 10,
    restock_price: 4000,
    birth_percent: 25,
    hunger_line: 64,
    bare_death_percent: 50,
    bad_season_percent: 25,
    local_spread: 0,
  }
}
