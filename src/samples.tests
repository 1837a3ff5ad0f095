// Small values that several modules' tests share.
import ./contracts { Contract }
import ./history { Month, Season }
import ./units { Pasture }

pub fn season_of(readings: [Pasture]) -> Season {
  months = readings.map(pasture => Month { pasture, fodder_cost: 100, sale_price: 2000 })
  Season { name: "season", months }
}

pub fn early_contract() -> Contract {
  Contract {
    name: "early",
    trigger: 80,
    exit: 40,
    watch_months: 2,
    delay_months: 0,
    sum_insured: 1000,
    loading: 0,
  }
}
