// Small values that several modules' tests share.
import ./contracts { Contract }
import ./herding { Herding }
import ./history { Month, Season }
import ./inputs { Input }
import ./units { Pasture }

pub fn season_of(readings: [Pasture]) -> Season {
  months = readings.map(pasture => Month { pasture, fodder_cost: 100, sale_price: 2000 })
  Season { name: "season", months }
}

pub fn early_contract() -> Contract {
  Contract {
    name: "early",
    trigger: 80,
    exit: 40,
    watch_months: 2,
    delay_months: 0,
    sum_insured: 1000,
    loading: 0,
  }
}

// On pasture of 32, a quarter of the unfed animals die each month. A herd of 100 lives on its milk.
pub fn goats() -> Herding {
  Herding {
    viable_herd: 100,
    largest_herd: 400,
    living_cost: 1000,
    milk_value: 10,
    restock_price: 4000,
    birth_percent: 25,
    hunger_line: 64,
    bare_death_percent: 50,
    bad_season_percent: 25,
    local_spread: 0,
  }
}

// The files of a study with one good season and one drought, and goats whose families need no
// money.
pub fn small_file(input: Input) -> Text {
  match input {
    :pasture => """
      season,pasture,fodder_cost,sale_price
      good,100,100,2000
      good,110,100,2000
      dry,60,100,2000
      dry,32,100,2000
      dry,32,100,2000
      """
    :herds => "household,animals\nGalgallo,160\nHalake,40\n"
    :contracts => """
      name,trigger,exit,watch_months,delay_months,sum_insured,loading
      prompt,80,40,1,0,1000,0
      slow,80,40,3,0,400,25
      """
    :scheme => """
      \{"budget": 16000, "premium_limit": 250, "herding": \{
        "viable_herd": 100, "largest_herd": 400, "living_cost": 0, "milk_value": 10,
        "restock_price": 4000, "birth_percent": 25, "hunger_line": 64, "bare_death_percent": 50,
        "bad_season_percent": 25, "local_spread": 0
      }}
      """
  }
}
