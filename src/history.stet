// What the satellite and the markets recorded in past seasons.
import ./units { Pasture, Price }

pub const max_season_months = 12

pub data Month {
  pasture: Pasture,
  fodder_cost: Price,  // This feeds one animal for the month.
  sale_price: Price,   // This is what a family gets for an animal that it has to sell.
}

pub type Months = List<Month> where 1 <= it.size <= max_season_months
pub data Season { name: Text, months: Months }

// The seasons, oldest first.
pub type History = List<Season> where it.size > 0

// The names of the seasons that last this many months.
pub data Length { months: Int, names: List<Text> }

// Each length of season that occurs, shortest first.
pub fn lengths(past: History) -> List<Length> {
  claim every at in 1..result.size { result[at - 1].months < result[at].months }
  claim every length in result {
    seasons = past.filter(season => season.months.size == length.months)
    seasons.size > 0 and length.names == seasons.map(season => season.name)
  }

  // They account for every season and every month.
  claim result.sum(length => length.names.size) == past.size
  claim result.sum(length => length.months * length.names.size)
    == past.sum(season => season.months.size)

  var found = List<Length>()
  for months in 1..max_season_months + 1 {
    invariant found.sum(length => length.names.size)
      == past.count(season => season.months.size < months)
    invariant found.sum(length => length.months * length.names.size) == months_below(past, months)

    proof one_more_length(past, months)
    names = past.filter(season => season.months.size == months).map(season => season.name)
    if not names.is_empty() { found.push(Length { months, names }) }
  }

  found
}

// The months of the seasons that are shorter than this.
spec fn months_below(seasons: [Season], limit: Int) -> Int {
  seasons.sum(season => if season.months.size < limit { season.months.size } else { 0 })
}

proof fn one_more_length(seasons: [Season], months: Int) {
  spec added = seasons.count(season => season.months.size == months)
  claim seasons.count(season => season.months.size < months + 1)
    == seasons.count(season => season.months.size < months) + added
  claim months_below(seasons, months + 1) == months_below(seasons, months) + months * added
}
