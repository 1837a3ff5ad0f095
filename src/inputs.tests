import ./futures { Sampling }
import ./samples { goats, small_file }

// Makes one change to one file of the small study, and returns the complaint.
fn complaint(changed: Input, from: Str, to: Str) -> Text {
  _ = read_study(input => {
    if input == changed { small_file(input).replace(from, to) } else { small_file(input) }
  }) catch e {
    return "{e.input.file_name}: {e.message}"
  }

  "none"
}

test "the four files make a study" {
  study = read_study(input => small_file(input))
  seasons = study.district.history
  expect seasons.map(season => season.name) == ["good", "dry"]
  expect seasons[0].months[1] == Month { pasture: 110, fodder_cost: 100, sale_price: 2000 }
  expect seasons[1].months.map(month => month.pasture) == [60, 32, 32]
  expect study.district.herds == [160, 40]
  expect study.district.herding == Herding { ..goats(), living_cost: 0 }
  expect (study.budget, study.premium_limit) == (16_000, 250)
  expect study.contracts[1] == Contract {
    name: "slow",
    trigger: 80,
    exit: 40,
    watch_months: 3,
    delay_months: 0,
    sum_insured: 400,
    loading: 25,
  }
}

test "a spreadsheet's line endings, spaces and byte-order mark are accepted" {
  expect complaint(:pasture, "\n", "\r\n") == "none"
  expect complaint(:contracts, ",", ", ") == "none"
  expect complaint(:pasture, "season,", "\u{feff}season,") == "none"
}

test "a mistake in the pasture is refused" {
  expect complaint(:pasture, "110", "0.45")
    == "pasture.csv: pasture: must be a whole number, on line 3"
  expect complaint(:pasture, "60,100", "60,0")
    == "pasture.csv: fodder_cost: must be 1 to 10000000, on line 4"
  expect complaint(:pasture, "good,110", "dry,110,1,1\ngood,110")
    == `pasture.csv: the months of season "good" aren't together`
  expect complaint(:pasture, "dry,60", "dry,1,1,1\n".repeat(9) + "dry,60") == "none"
  expect complaint(:pasture, "dry,60", "dry,1,1,1\n".repeat(10) + "dry,60")
    == `pasture.csv: season "dry" has more than 12 months`
}

test "a month with no season isn't taken for a season of its own" {
  expect complaint(:pasture, "good,110", ",110") == "pasture.csv: season: can't be blank, on line 3"
}

test "no cell that's read can be left blank" {
  input = each(Input.pasture, Input.herds, Input.contracts)
  var rows = small_file(input).lines().map(line => line.split(',').map(cell => Text(cell)))
  (row, column) = (each(1..rows.size), each(0..rows[0].size))
  rows[row][column] = each("", " ", "\u{a0}")

  blanked = rows.map(cells => cells.join(",")).join("\n")
  message = complaint(input, small_file(input), blanked)
  if rows[0][column] == "household" {
    expect message == "none"
  } else {
    expect message.starts_with("{input.file_name}: {rows[0][column]}: ")
  }
}

test "a mistake in the herds is refused" {
  expect complaint(:herds, "40", "-1") == "herds.csv: animals: must be 0 to 1000000, on line 3"
  expect complaint(:herds, "animals", "goats").starts_with("herds.csv: animals: there's no column")
  expect complaint(:herds, "Galgallo,160\nHalake,40\n", "") == "herds.csv: it has no rows"
}

test "a mistake in the contracts is refused" {
  expect complaint(:contracts, "slow,80", "slow,40")
    == "contracts.csv: exit has to be below trigger, on line 3"
  expect complaint(:contracts, "slow", "prompt")
    == `contracts.csv: two contracts are named "prompt"`
  expect complaint(:contracts, "slow", " ") == "contracts.csv: name: can't be blank, on line 3"
}

test "a mistake in the scheme is refused" {
  expect complaint(:scheme, "16000", "0") == `scheme.json: "budget": must be 1 to 10000000`
  expect complaint(:scheme, "400,", "99,")
    == `scheme.json: "herding": viable_herd can't be above largest_herd`
  expect complaint(:scheme, "milk_value", "milk").ends_with("Did you mean milk_value?")
}

test "a damaged file is refused or compared, and never crashes" (
  damaged: Input,
  position: u16,
  byte: u8?,
) {
  var bytes = small_file(damaged).into_bytes()
  at = Int(position) % bytes.size
  if byte is some(new_byte) { bytes[at] = new_byte } else { bytes.truncate(at) }
  study = read_study(input => if input == damaged {
    bytes.utf8_lossy()
  } else {
    small_file(input)
  }) catch _ {
    return
  }

  _ = comparison.compare(study, Sampling { futures: 1, seasons: 3, block: 1, seed: 1 })
}
