// What the satellite and the markets recorded in past seasons.
import ./units { Pasture, Price }

pub const max_season_months = 12

pub data Month {
  pasture: Pasture,
  fodder_cost: Price,  // This feeds one animal for the month.
  sale_price: Price,   // This is what a family gets for an animal that it has to sell.
}

pub type Months = List<Month> where 1 <= it.size <= max_season_months
pub data Season { name: Text, months: Months }

// The seasons, oldest first.
pub type History = List<Season> where it.size > 0
