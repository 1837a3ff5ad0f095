import sim
import ./cover { Cover }
import ./futures { Sampling }
import ./samples { goats }
import ./studies { contracts_csv, small_study }

fn small_file(input: Input) -> Text { small_study().text(input) }

// Makes one change to one file of the small study, and returns the complaint.
fn complaint(input: Input, from: Str, to: Str) -> Text {
  _ = small_study().changed(input, from, to).parse() catch e {
    return "{e.input.file_name}: {e.message}"
  }

  "none"
}

test "the four files make a study" {
  study = small_study().parse()
  seasons = study.district.history
  expect seasons.map(season => season.name) == ["good", "dry"]
  expect seasons[0].months[1] == Month { pasture: 110, fodder_cost: 100, sale_price: 2000 }
  expect seasons[1].months.map(month => month.pasture) == [60, 32, 32]
  expect study.district.herds == [160, 40]
  expect study.district.herding == Herding { ..goats(), living_cost: 0 }
  expect (study.budget, study.premium_limit) == (16_000, 250)
  expect study.contracts[1] == Contract {
    name: "slow",
    trigger: 80,
    exit: 40,
    watch_months: 3,
    delay_months: 0,
    sum_insured: 400,
    loading: 25,
  }
}

test "a spreadsheet's line endings, spaces and byte-order mark are accepted" {
  expect complaint(:pasture, "\n", "\r\n") == "none"
  expect complaint(:contracts, ",", ", ") == "none"
  expect complaint(:pasture, "season,", "\u{feff}season,") == "none"
}

test "a mistake in the pasture is refused" {
  expect complaint(:pasture, "110", "0.45")
    == "pasture.csv: pasture: must be a whole number, on line 3"
  expect complaint(:pasture, "60,100", "60,0")
    == "pasture.csv: fodder_cost: must be 1 to 10000000, on line 4"
  expect complaint(:pasture, "good,110", "dry,110,1,1\ngood,110")
    == `pasture.csv: the months of season "good" aren't together`
  expect complaint(:pasture, "dry,60", "dry,1,1,1\n".repeat(9) + "dry,60") == "none"
  expect complaint(:pasture, "dry,60", "dry,1,1,1\n".repeat(10) + "dry,60")
    == `pasture.csv: season "dry" has more than 12 months`
}

// Each list has some ways to spell one name. An accent or a mark that shows makes another name.
const spellings: List<List<Text>> = [
  ["2009 long", "2009 Long", "2009 LONG", "2009 long\u{a0}", "\u{3000}2009 long"],
  ["caf\u{e9}", "cafe\u{301}", "CAF\u{c9}"],
  ["cafe", "Cafe"],
  ["dry\u{1b}", "dry\u{7}", "Dry\u{200e}"],
  ["dry"],
  ["no insurance", "No insurance"],
]

fn are_one_name(a: Str, b: Str) -> Bool { spellings.any(ways => ways.has(a) and ways.has(b)) }

// Returns the first two spellings of the first name that comes back.
fn first_repeat(names: [Text]) -> (Text, Text)? {
  for at, name in names {
    if names[..at].first_where(other => are_one_name(other, name)) is some(earlier) {
      return (earlier, name)
    }
  }

  none
}

test "seasons are read as they're written, unless two have one name, however it's spelled" (
  count: u8,
) {
  months = List.filled_by(1 + count % 6, _ => sim.one_of(sim.one_of(spellings)))
  rows = months.map(name => "{sim.one_of(["", " "])}{name}{sim.one_of(["", " "])},100,1,1\n")
  text = "season,pasture,fodder_cost,sale_price\n" + rows.join("")

  names = months.chunks_by(name => name).map(run => run[0])
  (first, second) = first_repeat(names) else {
    expect parse_history(text).map(season => season.name) == names
    return
  }

  message = complaint(:pasture, small_file(:pasture), text)
  expect message.starts_with("pasture.csv: ")
  expect message.contains("\"{first}\"") and message.contains("\"{second}\"")
}

const calendar: List<Text> = [
  "January", "February", "March", "April", "May", "June", "July", "August", "September", "October",
  "November", "December",
]

// One of the ways to write a month, counting January as 0.
fn any_spelling(month: Size) -> Text {
  (name, number) = (calendar[month], month + 1)
  cell = sim.one_of([name, Text(name[..3]), "{number}", number.zero_pad(2)])
  sim.one_of([cell, cell.lower_ascii(), cell.upper_ascii(), " {cell} "])
}

const unknown_months: List<Text> = ["", "Mei", "Sept", "Ja", "0", "13", "-1", "3.5", "2009-03"]

test "a pasture.csv is read as written just if no season has a known month out of turn" (
  _run: u32,
) {
  var text = "season,month,pasture,fodder_cost,sale_price\n"
  var lengths = List<Int>(), jumbled = List<Text>()
  for season in 0..1 + Sim.below(3) {
    // A season may start in any month, and now and then a row has a month that's drawn afresh.
    (start, length) = (Sim.below(12), 1 + Sim.below(12))
    var previous: Int? = none
    for at in 0..length {
      month = if Sim.below(12) == 0 { Sim.below(12) } else { (start + at) % 12 }
      is_known = Sim.below(5) > 0
      cell = if is_known { any_spelling(month) } else { sim.one_of(unknown_months) }
      text.add("year {season},{cell},100,1,1\n")
      if is_known and previous is some(earlier) and month - earlier is not (1 | -11) {
        jumbled.push("year {season}")
      }

      previous = if is_known { month } else { none }
    }

    lengths.push(length)
  }

  if jumbled.first() is some(name) {
    expect complaint(:pasture, small_file(:pasture), text)
      .starts_with("pasture.csv: in season \"{name}\", ")
  } else {
    expect parse_history(text).map(season => season.months.size) == lengths
  }
}

test "a month with no season isn't taken for a season of its own" {
  expect complaint(:pasture, "good,110", ",110") == "pasture.csv: season: can't be blank, on line 3"
}

test "no cell that's read can be left blank" {
  input = each(Input.pasture, Input.herds, Input.contracts)
  var rows = small_file(input).lines().map(line => line.split(',').map(cell => Text(cell)))
  (row, column) = (each(1..rows.size), each(0..rows[0].size))
  rows[row][column] = each("", " ", "\u{a0}")

  blanked = rows.map(cells => cells.join(",")).join("\n")
  message = complaint(input, small_file(input), blanked)
  if rows[0][column] == "household" {
    expect message == "none"
  } else {
    expect message.starts_with("{input.file_name}: {rows[0][column]}: ")
  }
}

test "a mistake in the herds is refused" {
  expect complaint(:herds, "40", "-1") == "herds.csv: animals: must be 0 to 1000000, on line 3"
  expect complaint(:herds, "animals", "goats").starts_with("herds.csv: animals: there's no column")
  expect complaint(:herds, "Galgallo,160\nHalake,40\n", "") == "herds.csv: it has no rows"
}

test "a mistake in the contracts is refused" {
  expect complaint(:contracts, "slow,80", "slow,40")
    == "contracts.csv: exit has to be below trigger, on line 3"
  expect complaint(:contracts, "slow", "prompt")
    == `contracts.csv: two contracts are named "prompt"`
  expect complaint(:contracts, "slow", " ") == "contracts.csv: name: can't be blank, on line 3"
}

// A contracts.csv with one contract, which has these columns too.
fn with_columns(headings: Str, cells: Str) -> Text {
  contracts_csv(["some,80,40,1,0,1000,0,{cells}"], headings)
}

fn cover_in(headings: Str, cells: Str) -> Cover {
  parse_contracts(with_columns(headings, cells))[0].cover()
}

test "a column of cover that's missing or blank sets nothing" {
  all = "min_herd,max_herd,max_insured"
  expect cover_in(all, "20,24,5") == Cover { min_herd: 20, max_herd: 24, max_insured: 5 }
  expect cover_in(all, "0,0,1") == Cover { max_herd: 0, max_insured: 1 }
  expect cover_in(all, ", ,") == Cover {}
  expect cover_in("min_herd", "1000000") == Cover { min_herd: 1_000_000 }
  expect cover_in("max_insured, max_herd", "1000000, 7")
    == Cover { max_herd: 7, max_insured: 1_000_000 }
}

test "a cell of cover that's out of range is refused, and so is a range that's backward" {
  column = each("min_herd", "max_herd", "max_insured")
  too_low = if column == "max_insured" { "0" } else { "-1" }
  text = with_columns(column, each(too_low, "1000001", "2.5", "all", "-"))
  expect complaint(:contracts, small_file(:contracts), text)
    .starts_with("contracts.csv: {column}: must be ")
  expect complaint(:contracts, small_file(:contracts), with_columns("min_herd,max_herd", "25,24"))
    == "contracts.csv: min_herd can't be above max_herd, on line 2"
}

fn deadline_in(headings: Str, cells: Str) -> contracts.DeadlineMonths? {
  parse_contracts(with_columns(headings, cells))[0].deadline_months
}

test "a deadline that's missing, blank or under some other heading sets none" {
  expect deadline_in("deadline_months", "1") == 1
  expect deadline_in("deadline_months,max_herd", " 12 ,5") == 12
  expect deadline_in("deadline_months", each("", " ")) is none
  expect deadline_in(each("max_herd", "deadline"), "2") is none
}

test "a deadline that isn't a whole number from 1 to 12 is refused" {
  text = with_columns("deadline_months", each("0", "13", "-1", "1.5", "none", "-"))
  expect complaint(:contracts, small_file(:contracts), text)
    .starts_with("contracts.csv: deadline_months: must be ")
}

const optional: List<(Input, Text)> = [
  (:pasture, "month"),
  (:contracts, "deadline_months"),
  (:contracts, "min_herd"),
  (:contracts, "max_herd"),
  (:contracts, "max_insured"),
]

// Adds a blank column to one file of the small study, and returns the complaint.
fn complaint_of_heading(input: Input, heading: Str) -> Text {
  text = small_file(input)
  lines = text.lines()
  rows = lines[1..].map(row => "{row},\n")
  complaint(input, text, "{lines[0]},{heading}\n" + rows.join(""))
}

// The column's name, perhaps with other capitals, other marks between its letters, or its last "s"
// added or dropped.
fn any_variant(column: Str) -> Text {
  letters = sim.one_of([Text(column), "{column}s", Text(column.trim_suffix("s"))])
  var variant = ""
  for letter in letters.chars {
    if Sim.below(12) == 0 {
      variant.add(sim.one_of([" ", "-", "_", "\u{a0}", "\u{2011}"]))
    }

    if letter == '_' and Sim.below(2) == 0 { continue }
    variant.add(if Sim.below(8) == 0 { "{letter}".upper_ascii() } else { "{letter}" })
  }

  variant + sim.one_of(["", "", " ", "_", "\u{a0}"])
}

test "an optional column's heading is exact, or is refused with both spellings" (_run: u32) {
  for (input, column) in optional {
    heading = any_variant(column)
    expect complaint_of_heading(input, heading)
      == if heading.trim() == column {
        "none"
      } else {
        "{input.file_name}: the heading \"{heading.trim()}\" has to be spelled \"{column}\""
      }

    // It means nothing in any other file.
    for other in [Input.pasture, Input.herds, Input.contracts] {
      if other != input { expect complaint_of_heading(other, heading) == "none" }
    }
  }
}

test "a heading that isn't near an optional column's is ignored" {
  heading =
    each("", "s", "deadline notes", "max.herd", "max_herdss", "maxs_herd", "monthly", "Name")
  expect complaint_of_heading(each(Input.pasture, Input.contracts), heading) == "none"
}

test "a mistake in the scheme is refused" {
  expect complaint(:scheme, "16000", "0") == `scheme.json: "budget": must be 1 to 10000000`
  expect complaint(:scheme, "400,", "99,")
    == `scheme.json: "herding": viable_herd can't be above largest_herd`
  expect complaint(:scheme, "milk_value", "milk").ends_with("Did you mean milk_value?")
}

test "a damaged file is refused or compared, and never crashes" (
  damaged: Input,
  position: u16,
  byte: u8?,
) {
  var bytes = small_file(damaged).into_bytes()
  at = Int(position) % bytes.size
  if byte is some(new_byte) { bytes[at] = new_byte } else { bytes.truncate(at) }
  study = read_study(input => if input == damaged {
    bytes.utf8_lossy()
  } else {
    small_file(input)
  }) catch _ {
    return
  }

  _ = comparison.compare(
    study,
    Sampling { futures: 1, seasons: 3, block: 1, seed: 1 },
    :bookkeeping,
  )
}
