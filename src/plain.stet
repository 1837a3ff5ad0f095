// Follows the households through a future, one at a time.
import ./books { Holdings, reconciles }
import ./futures { Draw }
import ./herding { Herding, Ledger }
import ./history { History }
import ./luck
import ./outcomes { Outcome }
import ./pricing { Policy }
import ./units { Animals }

// The households that share one satellite reading.
pub data District { history: History, herds: List<Animals>, herding: Herding }

// Returns a household's books for each season of the future.
pub fn follow(
  district: District,
  household: Size,
  future: [Draw],
  arrivals: [Size],
) -> List<Ledger> {
  claim result.size == future.size
  claim every ledger in result { reconciles(ledger.opening, ledger.total, ledger.closing) }
  claim every at, ledger in result {
    ledger.opening
      == if at == 0 { Holdings { herd: district.herds[household] } } else { result[at - 1].closing }
  }

  var ledgers = List<Ledger>(), holdings = Holdings { herd: district.herds[household] }, start = 0
  for draw in future {
    season = district.history[draw.season]
    end = start + season.months.size
    own_luck = luck.draw(draw.key, household, district.herding.local_spread)
    ledger = district.herding.live_season(holdings, season, arrivals[start..end], own_luck)
    (holdings, start) = (ledger.closing, end)
    ledgers.push(ledger)
  }

  ledgers
}

fn household_outcome(
  district: District,
  policy: Policy,
  future: [Draw],
  household: Size,
  arrivals: [Size],
) -> Outcome {
  viable_herd = district.herding.viable_herd
  opening = Holdings { herd: district.herds[household] }
  var outcome = Outcome { herds: 1, stayed_viable: 1, opening, closing: opening }
  for at, ledger in follow(district, household, future, arrivals) {
    outcome.flows = outcome.flows.plus(ledger.total)
    outcome.closing = ledger.closing
    if ledger.closing.herd < viable_herd { outcome.stayed_viable = 0 }
    if not ledger.is_bad { continue }

    award = policy.awards[future[at].season]
    outcome.bad_seasons += 1
    if award.amount == 0 {
      outcome.bad_unpaid += 1
    } else if award.arrival_month >= ledger.months.size {
      outcome.bad_paid_late += 1
    }
  }

  outcome.ended_viable = if outcome.closing.herd >= viable_herd { 1 } else { 0 }
  outcome
}

// Returns an outcome for each policy.
pub fn run_future(district: District, policies: [Policy], future: [Draw]) -> List<Outcome> {
  require every draw in future { draw.season < district.history.size }
  require every policy in policies { policy.awards.size == district.history.size }

  policies.map(policy => {
    arrivals = futures.arrivals(policy, district.history, future)
    var total = Outcome {}
    for household in 0..district.herds.size {
      total = total.plus(household_outcome(district, policy, future, household, arrivals))
    }

    total
  })
}
