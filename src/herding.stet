// One family's season, written plainly. It's proved against model.stet, so a change to the model
// starts there. It also has to be made here and in bookkeeping.stet and cohort.stet, and must keep
// the bounds in safety.stet, hope.stet and reach.stet true. `stet prove` fails until all agree.
import ./books { Flows, Holdings, reconciles }
import ./history { Month, Season }
import ./luck { Chance, Luck, Offset, Roll, certain, count_struck }
import ./model { Life, life_of, means_of }
import ./units { Animals, Pasture, Percent, Price, Shillings }

pub type HungerLine = Int where 1 <= it <= 100
pub type BadPercent = Int where 1 <= it <= 100

pub data Herding {
  viable_herd: Animals,            // A family can live on this many animals.
  largest_herd: Animals,           // Births and restocking stop here.
  living_cost: Shillings,          // A family needs this much each month.
  milk_value: Shillings,           // An animal covers this much of that, on normal pasture.
  restock_price: Price,            // An animal costs this much at a season's end.
  birth_percent: Percent,          // A herd grows this much in a season that isn't bad.
  hunger_line: HungerLine,         // Unfed animals start to die below this pasture,
  bare_death_percent: Percent,     // and this many die each month when there's none.
  bad_season_percent: BadPercent,  // A season is bad if its monthly risks add up to this.
  local_spread: Pasture,           // A family's grazing is within this of the satellite's reading.
} where viable_herd <= largest_herd, "viable_herd can't be above largest_herd"

pub fn chance_of(percent: Percent) -> Chance { percent * certain / 100 }

fn own_pasture(month: Month, offset: Offset) -> Size { max(month.pasture + offset, 0) }

// How many points the pasture is below the hunger line.
fn Herding.hunger(self, pasture: Size) -> Percent { max(@hunger_line - pasture, 0) }

// An unfed animal's monthly risk is `hunger * bare_death_percent / hunger_line` percent. Only this
// rounds it. The two decisions below are exact, since round rates often tie.
fn Herding.death_risk(self, hunger: Percent) -> Chance {
  (hunger * chance_of(@bare_death_percent)).ceil_div(@hunger_line)
}

fn Herding.is_bad(self, season: Season, offset: Offset) -> Bool {
  claim result == model.is_bad(self, season, offset)

  season.months.sum(month => @hunger(own_pasture(month, offset)) * @bare_death_percent)
    >= @bad_season_percent * @hunger_line
}

// A family feeds its animals only if that costs no more than replacing those that would die.
fn Herding.is_worth_feeding(self, hunger: Percent, fodder_cost: Price) -> Bool {
  hunger * @bare_death_percent * @restock_price >= fodder_cost * 100 * @hunger_line
}

// One month of a family's books.
pub data Entry { flows: Flows, closing: Holdings }

// One season of them. The births and the restocking are in its last month.
pub data Ledger {
  opening: Holdings,
  months: List<Entry>,
  total: Flows,
  closing: Holdings,
  is_bad: Bool,
}

fn Herding.live_month(
  self,
  opening: Holdings,
  month: Month,
  arrived: Size,
  offset: Offset,
  roll: Roll,
) -> Entry {
  claim reconciles(opening, result.flows, result.closing)
  claim result.flows.payouts == arrived
  claim result.closing.fund + result.flows.feed <= opening.fund + arrived

  spec conditions = model.conditions(self, month, offset, roll)
  claim life_of(result.flows, result.closing)
    == Life { means: means_of(opening) }.after_month(arrived, conditions)

  pasture = own_pasture(month, offset)
  hunger = @hunger(pasture)
  var herd = opening.herd, fund = opening.fund + arrived, savings = opening.savings

  // Fed animals are safe for the month.
  to_feed = if @is_worth_feeding(hunger, month.fodder_cost) { herd } else { 0 }
  fed = min(to_feed, fund / month.fodder_cost)
  feed = fed * month.fodder_cost
  fund -= feed
  died = count_struck(herd - fed, @death_risk(hunger), roll)
  herd -= died
  spec fed_and_hungry = means_of(opening).paid(arrived).after_drought(conditions)
  prove fed_and_hungry == model.Means { herd, fund, savings }

  // What milk doesn't cover comes from savings, then from the fund, and last from selling animals.
  need = max(@living_cost - herd * (@milk_value * min(pasture, 100) / 100), 0)
  sold = min(max(need - savings - fund, 0).ceil_div(month.sale_price), herd)
  sales = sold * month.sale_price
  herd -= sold
  from_fund = min(max(need - savings, 0), fund)
  from_savings = min(need - from_fund, savings + sales)
  fund -= from_fund
  savings += sales - from_savings
  prove fed_and_hungry.after_living(conditions) == model.Means { herd, fund, savings }

  Entry {
    flows: Flows { died, sold, payouts: arrived, sales, feed, food: from_fund + from_savings },
    closing: Holdings { herd, fund, savings },
  }
}

// Adds the births to a season's last month, and spends what's left of the fund on animals.
fn Herding.close_season(self, last: Entry, is_bad: Bool, roll: Roll) -> Entry {
  claim life_of(result.flows, result.closing)
    == life_of(last.flows, last.closing).after_ending(model.ending(self, is_bad, roll))

  Holdings { herd, fund, savings } = last.closing
  room = max(@largest_herd - herd, 0)
  birth_chance = if is_bad { 0 } else { chance_of(@birth_percent) }
  born = min(count_struck(herd, birth_chance, roll), room)
  bought = min(fund / @restock_price, room - born)
  restocking = bought * @restock_price

  Entry {
    flows: last.flows.plus(Flows { born, bought, restocking }),
    closing: Holdings { herd: herd + born + bought, fund: fund - restocking, savings },
  }
}

// `arrivals` has the payout money that reaches the family at the start of each month.
pub fn Herding.live_season(
  self,
  opening: Holdings,
  season: Season,
  arrivals: [Size],
  own_luck: Luck,
) -> Ledger {
  require arrivals.size == season.months.size

  claim result.opening == opening and result.months.size == arrivals.size
  claim reconciles(opening, result.total, result.closing)
  claim every at, month in result.months { month.flows.payouts == arrivals[at] }
  claim result.total.payouts == arrivals.sum()

  // By the end of any month, feed has cost no more than the payouts that have arrived.
  claim every end in 0..=arrivals.size {
    result.months[..end].sum(month => month.flows.feed) <= opening.fund + arrivals[..end].sum()
  }

  claim result.closing.fund + result.total.feed <= opening.fund + arrivals.sum()

  claim result.is_bad == model.is_bad(self, season, own_luck.pasture_offset)
  claim life_of(result.total, result.closing)
    == model.whole_season(self, means_of(opening), season, arrivals, own_luck)

  is_bad = @is_bad(season, own_luck.pasture_offset)
  var months = List<Entry>(), total = Flows {}, holdings = opening
  for at, month in season.months {
    invariant total.feed == months.sum(done => done.flows.feed)
    invariant holdings.fund + total.feed <= opening.fund + arrivals[..at].sum()
    invariant life_of(total, holdings)
      == if at < season.months.size {
        model.first_months(self, means_of(opening), season, arrivals, own_luck, at)
      } else {
        model.whole_season(self, means_of(opening), season, arrivals, own_luck)
      }

    var entry =
      @live_month(holdings, month, arrivals[at], own_luck.pasture_offset, own_luck.death_rolls[at])
    if at == season.months.size - 1 { entry = @close_season(entry, is_bad, own_luck.birth_roll) }
    holdings = entry.closing
    total = total.plus(entry.flows)
    months.push(entry)
  }

  Ledger { opening, months, total, closing: holdings, is_bad }
}
