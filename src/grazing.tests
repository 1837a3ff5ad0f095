import sim
import ./futures { Draw }
import ./books { Holdings }
import ./plain { District }
import ./samples { any_district }

fn check_season<T: Lane>(district: District) {
  herding = district.herding
  season = district.history[0]
  key = u32(Sim.below(1 << 32))
  own_terms = Terms<T>.new(district, [Draw { season: 0, key }])
  (rules, months) = (own_terms.rules, own_terms.months_of(0))
  var households = [u32(0); width]
  for edit household in households { household = u32(Sim.below(1 << 32)) }
  grazing = Grazing<T>.new(own_terms, 0, households)

  for k, household in households {
    own = luck.draw(key, household, herding.local_spread)
    ledger = herding.live_season(Holdings {}, season, List.filled(months.size, Size(0)), own)
    expect (grazing.total_hunger(rules, months)[k] >= rules.bad_points) == ledger.is_bad
    expect grazing.birth_rolls()[k].wide() == own.birth_roll
    for at, month in months {
      pasture = max(season.months[at].pasture + own.pasture_offset, 0)
      expect grazing.hunger(rules, month)[k].wide() == max(herding.hunger_line - pasture, 0)
      expect grazing.milk(rules, month)[k].wide() == herding.milk_value * min(pasture, 100) / 100
      expect grazing.death_rolls(at)[k].wide() == own.death_rolls[at]
    }
  }
}

test "each lane meets its own household's luck" (is_rich: Bool) {
  district = if is_rich { any_district(100, 10_000_000) } else { any_district(5, 5000) }
  check_season<i32>(district)
  if terms.fits_narrow(district, [Draw { season: 0, key: 0 }]) { check_season<u16>(district) }
}
