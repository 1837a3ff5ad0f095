// A study's four files, for the tests that read them or run the command on them.
import ./comparison { Study }
import ./herding { Herding }
import ./inputs { Input }
import ./samples { goats }

pub data StudyFiles { pasture: Text, herds: Text, contracts: Text, scheme: Text }

pub fn StudyFiles.text(self, input: Input) -> Text {
  match input {
    :pasture => @pasture
    :herds => @herds
    :contracts => @contracts
    :scheme => @scheme
  }
}

// The same study, with some text replaced in one file.
pub fn StudyFiles.changed(self, input: Input, from: Str, to: Str) -> StudyFiles {
  text = @text(input).replace(from, to)
  match input {
    :pasture => StudyFiles { ..self, pasture: text }
    :herds => StudyFiles { ..self, herds: text }
    :contracts => StudyFiles { ..self, contracts: text }
    :scheme => StudyFiles { ..self, scheme: text }
  }
}

pub fn StudyFiles.parse(self) -> Study { inputs.read_study(input => @text(input)) }

pub data PastSeason { name: Text, readings: List<Int>, months: List<Text> }

// `months` has a cell for each reading, with commas between them.
pub fn season(name: Str, readings: [Int], months: Str = "") -> PastSeason {
  PastSeason { name, readings, months: months.split(',').map(cell => Text(cell)) }
}

// It has a column of months if the seasons were given them.
pub fn pasture_csv(seasons: [PastSeason], fodder_cost: Int = 100, sale_price: Int = 2000) -> Text {
  has_months = seasons.any(past => past.months != [""])
  var text = "season,{if has_months { "month," } else { "" }}pasture,fodder_cost,sale_price\n"
  for past in seasons {
    for at, reading in past.readings {
      month = if has_months { "{past.months[at]}," } else { "" }
      text.add("{past.name},{month}{reading},{fodder_cost},{sale_price}\n")
    }
  }

  text
}

pub fn herds_csv(herds: [Int]) -> Text { "animals\n" + herds.map(herd => "{herd}\n").join("") }

// `columns` are the headings after those that every contract has.
pub fn contracts_csv(rows: [Str], columns: Str = "") -> Text {
  headings = "name,trigger,exit,watch_months,delay_months,sum_insured,loading"
  "{headings}{if columns.is_empty() { "" } else { "," }}{columns}\n{rows.join("\n")}\n"
}

pub fn scheme_json(budget: Int, premium_limit: Int, herding: Herding) -> Text {
  """
    \{"budget": {budget}, "premium_limit": {premium_limit}, "herding": \{
      "viable_herd": {herding.viable_herd},
      "largest_herd": {herding.largest_herd},
      "living_cost": {herding.living_cost},
      "milk_value": {herding.milk_value},
      "restock_price": {herding.restock_price},
      "birth_percent": {herding.birth_percent},
      "hunger_line": {herding.hunger_line},
      "bare_death_percent": {herding.bare_death_percent},
      "bad_season_percent": {herding.bad_season_percent},
      "local_spread": {herding.local_spread}
    }}
    """
}

// One good season and one drought, and goats whose families need no money. In the drought, only the
// prompt payout comes in time to keep the larger herd above 100. Tests of mistakes edit this text.
pub fn small_study() -> StudyFiles {
  StudyFiles {
    pasture: """
      season,pasture,fodder_cost,sale_price
      good,100,100,2000
      good,110,100,2000
      dry,60,100,2000
      dry,32,100,2000
      dry,32,100,2000
      """,
    herds: "household,animals\nGalgallo,160\nHalake,40\n",
    contracts: """
      name,trigger,exit,watch_months,delay_months,sum_insured,loading
      prompt,80,40,1,0,1000,0
      slow,80,40,3,0,400,25
      """,
    scheme: scheme_json(budget: 16_000, premium_limit: 250, herding: Herding {
      ..goats(),
      living_cost: 0,
    }),
  }
}

// Families that need no money, and whose herds have no births. On pasture of 30, a quarter of the
// unfed animals die each month.
pub fn frail_scheme() -> Text {
  herding = Herding {
    viable_herd: 80,
    largest_herd: 200,
    living_cost: 0,
    milk_value: 0,
    restock_price: 4000,
    birth_percent: 0,
    hunger_line: 60,
    bare_death_percent: 50,
    bad_season_percent: 20,
    local_spread: 0,
  }

  scheme_json(budget: 12_000, premium_limit: 400, herding: herding)
}

// Families that need no money, and whose herds have no births and no luck in their grazing. On no
// pasture, a quarter of the unfed animals die each month.
pub fn cattle() -> Herding {
  Herding {
    viable_herd: 50,
    largest_herd: 400,
    living_cost: 0,
    milk_value: 70,
    restock_price: 5000,
    birth_percent: 0,
    hunger_line: 50,
    bare_death_percent: 25,
    bad_season_percent: 15,
    local_spread: 0,
  }
}
