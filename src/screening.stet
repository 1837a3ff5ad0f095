// Picks out the households that may fall short under some policy, and puts them in groups.
import masks
import ./grazing { Households }
import ./rows { Lane, Row, each_bit, width }
import ./safety
import ./terms { Terms }
import ./units { Animals }

// Up to 64 households. Any other lanes are left over from an earlier group, and aren't counted.
pub data Group<T: Lane> {
  households: Households,
  used: u64,
  herds: Row<T>,             // These are the herds at the future's start.
  safe_herds: List<Row<T>>,  // Each season has those that are safe at its end.
}

// The households are screened a block at a time, so that their safe herds take only this many rows.
// It also keeps a position in a block within 16 bits.
const max_rows = 1024

pub fn block_size(seasons: Size) -> Size { width * max(max_rows / seasons, 1) }

pub type Block<T: Lane> {
  first: Size,
  safe_herds: List<Row<T>>,  // These are those of each 64 households in turn, as a group has them.

  // Each has a household's rank above its position in the block. They're sorted, so that a group's
  // households are alike, and their fates are settled at about the same time.
  at_risk: List<u32>,
}

// Also adds to each season's count of the households for which it's bad. `first` is the number of
// the first herd, and `least_herd` the smallest that has any hope.
pub simd fn screen<T: Lane>(
  herds: [Animals],
  first: Size,
  terms: Terms<T>,
  least_herd: T,
  edit bad_seasons: [Size],
) -> Block<T> {
  (seasons, viable) = (terms.keys.size, [terms.rules.viable_herd; width])
  var safe_herds = List.filled(herds.size.ceil_div(width) * seasons, viable), at_risk = List<u32>()
  rules = copy terms.rules
  at_risk.reserve(herds.size)
  for start in 0..herds.size by width {
    own_herds = herds[start..].first_items(width)
    used = rows.first_bits(own_herds.size)
    var households = [u32(0); width]
    var starting = rows.filled<T>(0)
    var safe_at_start = rows.filled<T>(0)
    for k in 0..width { households[k] = u32.wrap(first + start) +% u32(k) }
    for k, herd in own_herds { starting[k] = T.from_int(herd) }

    edit lines = safe_herds[start / width * seasons..]
    var line = safety.Line<T>.new(terms, proof_only(households))
    for season in reverse 0..seasons {
      is_bad = line.undo_season(terms, rules, season, households)
      bad_seasons[season] += (is_bad & used).count_ones()
      safe = line.safe_herds(proof_only(grazing.Place { world: terms.world, households, season }))
      if season == 0 { safe_at_start = safe } else { lines[season - 1] = safe }
    }

    // The rank is how far a herd is on the way from hope to safety, in 256ths.
    ranks = rows.filled_by<i32>(k => {
      way = F32(max(safe_at_start[k].excess_over(least_herd).wide(), 1))
      i32((256.0 * F32(starting[k].excess_over(least_herd).wide()) / way).to_int_clamped(0, 255))
    })

    is_short = masks.bitmask_x64(k => starting[k] < safe_at_start[k])
    each_bit(is_short & used, k => at_risk.push((u32(ranks[k]) << 16) | u32(start + k)))
  }

  at_risk.sort_by_int(entry => entry >> 16)
  Block { first, safe_herds, at_risk }
}

pub fn Block.count_at_risk(self) -> Size { @at_risk.size }

// `herds` are those that were screened.
pub inline fn Block.each_group(self, herds: [Animals], seasons: Size, visit: fn(Group<T>)) {
  zeros = rows.filled<T>(0)
  var group = Group {
    households: [0; width],
    used: 0,
    herds: zeros,
    safe_herds: List.filled(seasons, zeros),
  }

  // The group that isn't full gets the lowest ranks, which are the soonest settled.
  for done in 0..@at_risk.size by width {
    entries = @at_risk[..@at_risk.size - done].last_items(width)
    group.used = rows.first_bits(entries.size)
    for k, entry in entries {
      at = Int(entry & 0xffff)
      group.households[k] = u32.wrap(@first + at)
      group.herds[k] = T.from_int(herds[at])
      lines = @safe_herds[at / width * seasons..][..seasons]
      for season, edit line in group.safe_herds { line[k] = lines[season][at % width] }
    }

    visit(group)
  }
}
