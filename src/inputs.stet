// Turns the text of a designer's four files into a study.
import csv
import json { Json }
import unicode
import ./comparison { Study }
import ./contracts { Contract }
import ./herding { Herding }
import ./history { History, Month, Months, Season, max_season_months }
import ./names { Name }
import ./plain { District }
import ./pricing { uninsured_name }
import ./units { Animals, Pasture, Price, Shillings }

pub table Input | file_name: Str {
  pasture       | "pasture.csv"
  herds         | "herds.csv"
  contracts     | "contracts.csv"
  scheme        | "scheme.json"
}

pub data Invalid { input: Input, message: Text }

data MonthRow {
  season: Name,
  month: Text = "",  // This is only for checking the rows' order.
  pasture: Pasture,
  fodder_cost: Price,
  sale_price: Price,
}

data HerdRow { animals: Animals }
data Scheme { budget: Price, premium_limit: Shillings, herding: Herding }

MonthRow is csv.Csv
HerdRow is csv.Csv
Scheme is Json

pub fn read_study<E>(read: fn(Input) -> Text fails E) -> Study {
  history = parse_history(read(:pasture))
  herds = parse_rows<HerdRow>(:herds, read(:herds)).map(row => row.animals)
  candidates = parse_contracts(read(:contracts))
  Scheme { budget, premium_limit, herding } = parse_scheme(read(:scheme))
  district = District { history, herds, herding }
  Study { district, contracts: candidates, budget, premium_limit }
}

fn parse_rows<T: csv.Csv + Owned>(
  input: Input,
  text: Str,
  optional_columns: [Str] = [],
) -> List<T> {
  header = csv.named_reader(text, ',') catch e { fail Invalid { input, message: "{e}" } }
  for heading in header.names {
    check_heading(input, heading.trim_chars(padding), optional_columns)
  }

  options = csv.RecordOptions { allow_missing: optional_columns, trim_cells: true }
  rows = csv.decode<T>(text, ',', options) catch e { fail Invalid { input, message: "{e}" } }

  if rows.is_empty() { fail Invalid { input, message: "it has no rows" } }
  rows
}

// This is what `trim_cells` ignores around a heading.
const padding = ascii_set(" \t")

// A column that may be missing would be lost without a word if its heading were slightly off.
fn check_heading(input: Input, heading: Str, optional_columns: [Str]) {
  for column in optional_columns {
    (found, wanted) = (heading_key(heading), heading_key(column))
    if heading != column and (found == wanted or found == "{wanted}s" or "{found}s" == wanted) {
      fail Invalid { input, message: "the heading \"{heading}\" has to be spelled \"{column}\"" }
    }
  }
}

// A heading in lower case, less its spaces, hyphens and underscores.
fn heading_key(heading: Str) -> Text {
  var key = ""
  for c in heading.chars {
    if c.is_space() or c is '_' | '-' | '\u{2010}' | '\u{2011}' { continue }
    key.push_char(c.lower_ascii())
  }

  key
}

// Each row is a month, and a run of rows with the same name is a season.
fn parse_history(text: Str) -> History {
  rows = parse_rows<MonthRow>(:pasture, text, ["month"])
  var seasons = List<Season>(), names_by_key = Map<Text, Text>()
  for run in rows.chunks_by(row => row.season) {
    name = run[0].season
    key = names.key_of(name)
    if names_by_key.get(key) is some(earlier) {
      message = if earlier == name {
        "the months of season \"{name}\" aren't together"
      } else {
        "seasons \"{earlier}\" and \"{name}\" have the same name"
      }

      fail Invalid { input: :pasture, message }
    }

    names_by_key[key] = name
    months = Months.of(run.map(row => Month {
      pasture: row.pasture,
      fodder_cost: row.fodder_cost,
      sale_price: row.sale_price,
    }))
      else fail Invalid {
        input: :pasture,
        message: "season \"{name}\" has more than {max_season_months} months",
      }

    check_month_order(run)
    seasons.push(Season { name, months })
  }

  seasons
}

const month_names: List<Text> = [
  "january", "february", "march", "april", "may", "june", "july", "august", "september", "october",
  "november", "december",
]

// The month that a cell names, from 1 to 12, if it's a known one.
fn month_number(cell: Str) -> Int? {
  key = unicode.name_key(cell)
  if month_names.find_where(name => key == name or key == name[..3]) is some(at) { return at + 1 }

  number = try key.parse_digits(10)
  if 1 <= number <= 12 { Int(number) } else { none }
}

fn check_month_order(season: [MonthRow]) {
  for at in 1..season.size {
    (before, row) = (season[at - 1], season[at])
    earlier = month_number(before.month) else continue
    later = month_number(row.month) else continue
    if later != earlier % 12 + 1 {
      message = "in season \"{row.season}\", {row.month} isn't the month after {before.month}"
      fail Invalid { input: :pasture, message }
    }
  }
}

fn parse_contracts(text: Str) -> List<Contract> {
  optional_columns = ["deadline_months", "min_herd", "max_herd", "max_insured"]
  candidates = parse_rows<Contract>(:contracts, text, optional_columns)
  var keys = Set<Text>()
  for contract in candidates {
    // A reader has to be able to tell the report's rows apart.
    key = names.key_of(contract.name)
    if key == uninsured_name {
      fail Invalid { input: :contracts, message: "a contract can't be named \"{uninsured_name}\"" }
    }

    if not keys.add(key) {
      fail Invalid { input: :contracts, message: "two contracts are named \"{contract.name}\"" }
    }
  }

  candidates
}

fn parse_scheme(text: Str) -> Scheme {
  json.decode_strict<Scheme>(text) catch e { fail Invalid { input: :scheme, message: "{e}" } }
}
