// Picks out the households that may fall short under some policy, and puts them in groups.
part proofs/screening

import masks
import ./grazing { Households, Place }
import ./pricing { Policy }
import ./rows { Lane, Row, width }
import ./safety { Line }
import ./terms { Terms }
import ./truth { Figure, World }
import ./units { Animals }

// This keeps a household's number within 32 bits, and leaves numbers over that are nobody's.
pub const max_households = 1 << 31

// Up to 64 households. Any other lanes are left over from an earlier group, and aren't counted.
pub data Group<T: Lane> {
  households: Households,
  size: ProofOnly<Int>,
  used: u64,
  herds: Row<T>,             // These are the herds at the future's start.
  safe_herds: List<Row<T>>,  // Each season has those that are safe at its end.
}

pub inline fn Group.new(own_terms: Terms<T>) -> Group<T> {
  proved require own_terms.world.district.herds.size <= max_households
  claim result.is_for(own_terms.world)

  zeros = rows.filled<T>(0)
  Group {
    households: [u32.max_value(); width],
    size: proof_only(0),
    used: 0,
    herds: zeros,
    safe_herds: List.filled(own_terms.keys.size, zeros),
  }
}

// The households are screened a block at a time, so that their safe herds take only this many rows.
// It also keeps a position in a block within 16 bits.
const max_rows = 1024

pub fn block_size(seasons: Size) -> Size {
  claim 0 < result <= 1 << 16

  width * max(max_rows / seasons, 1)
}

pub type Block<T: Lane> {
  pub readonly world: ProofOnly<World>,
  pub readonly first: Size,
  pub readonly size: ProofOnly<Size>,
  safe_herds: List<Row<T>>,  // These are those of each 64 households in turn, as a group has them.

  // Each has a household's rank above its position in the block. They're sorted, so that a group's
  // households are alike, and their fates are settled at about the same time.
  at_risk: List<u32>,
}
  claim @first + @size <= @world.district.herds.size <= max_households
  claim has_safe_rows(@safe_herds, @world, @first, @size.ceil_div(width))
  claim are_all_at_risk(@world, @first, @size, @at_risk)

// Also adds to each season's count of the households for which it's bad. `first` is the number of
// the first herd, and `least_herd` the smallest that has any hope.
pub simd fn screen<T: Lane>(
  herds: [Animals],
  first: Size,
  own_terms: Terms<T>,
  least_herd: T,
  edit bad_seasons: [Size],
) -> Block<T> {
  spec world = own_terms.world
  proved require first + herds.size <= world.district.herds.size <= max_households
  proved require herds.size <= 1 << 16 and herds == world.district.herds[first..first + herds.size]
  proved require world.future.size > 0 and are_bad_seasons(bad_seasons, world, first)
  claim result.world == world and result.first == first and result.size == herds.size
  claim are_bad_seasons(bad_seasons, world, first + herds.size)

  (seasons, groups) = (own_terms.keys.size, herds.size.ceil_div(width))
  var safe_herds = List<Row<T>>(), at_risk = List<u32>()
  safe_herds.reserve(groups * seasons)
  at_risk.reserve(herds.size)
  for group in 0..groups {
    spec done = min(group * width, herds.size)

    invariant safe_herds.size == group * seasons and has_safe_rows(safe_herds, world, first, group)
    invariant are_bad_seasons(bad_seasons, world, first + done)

    start = group * width
    own_herds = herds[start..].first_items(width)
    safe_herds.grow_by(seasons, [own_terms.rules.viable_herd; width])
    edit lines = safe_herds[group * seasons..]
    safe_at_start =
      trace_back(own_terms, first + start, own_herds.size, edit lines, edit bad_seasons)

    pick_out(
      own_herds,
      start,
      safe_at_start,
      least_herd,
      edit at_risk,
      own_terms.world,
      proof_only(first),
    )
  }

  spec unsorted = at_risk
  at_risk.sort_by_int(entry => entry >> 16)
  proof order_is_ignored(world, first, herds.size, unsorted, at_risk)
  Block { world: own_terms.world, first, size: proof_only(herds.size), safe_herds, at_risk }
}

// Finds the safe herds of the households from `first` on, and returns those for the future's start.
// `lines` gets those for each season's end, and begins with the last season's.
inline fn trace_back<T: Lane>(
  own_terms: Terms<T>,
  first: Size,
  count: Size,
  edit lines: [Row<T>],
  edit bad_seasons: [Size],
) -> Row<T> {
  spec world = own_terms.world
  proved require first <= max_households and count <= width and lines.size == world.future.size > 0
  proved require every herd in lines[lines.size - 1] { herd.wide() == world.rules().viable_herd }
  proved require are_bad_seasons(bad_seasons, world, first)
  claim are_bad_seasons(bad_seasons, world, first + count)
  claim every season, line in lines { is_safe_row(line, world, first, season) }
  claim is_safe_row(result, world, first, -1)

  (rules, used) = (copy own_terms.rules, rows.first_bits(count))
  var households = [u32(0); width], safe_at_start = rows.filled<T>(0)
  for k in 0..width { households[k] = u32.wrap(first) +% u32(k) }
  prove every k in 0..width { households[k] == first + k }

  var line = Line<T>.new(own_terms, proof_only(households))
  for season in reverse 0..lines.size {
    invariant every at, bad in bad_seasons {
      bad == bad_for(world, if at < season { first } else { first + count }, at)
    }

    invariant every at in max(season - 1, 0)..lines.size {
      is_safe_row(lines[at], world, first, at)
    }

    is_bad = line.undo_season(own_terms, rules, season, households) & used
    proof bad_lanes_add_up(is_bad, world, first, count, season)
    bad_seasons[season] += is_bad.count_ones()
    safe = line.safe_herds(proof_only(Place { world, households, season }))
    prove is_safe_row(safe, world, first, season - 1)
    if season == 0 { safe_at_start = safe } else { lines[season - 1] = safe }
  }

  safe_at_start
}

// Lists the herds that start below their safe size. `start` is the first one's place in the block.
inline fn pick_out<T: Lane>(
  herds: [Animals],
  start: Size,
  safe: Row<T>,
  least_herd: T,
  edit at_risk: List<u32>,
  world: ProofOnly<World>,
  first: ProofOnly<Size>,
) {
  proved require herds.size <= width and start + herds.size <= 1 << 16
  proved require every k, herd in herds { world.district.herds.get(first + start + k) == herd }
  proved require is_safe_row(safe, world, first + start, -1)
  proved require are_all_at_risk(world, first, start, at_risk)
  claim are_all_at_risk(world, first, start + herds.size, at_risk)

  var starting = rows.filled<T>(0)
  for k, herd in herds { starting[k] = T.from_int(herd) }

  // The rank is how far a herd is on the way from hope to safety, in 256ths.
  ranks = rows.filled_by<i32>(k => {
    way = F32(max(safe[k].excess_over(least_herd).wide(), 1))
    i32((256.0 * F32(starting[k].excess_over(least_herd).wide()) / way).to_int_clamped(0, 255))
  })

  is_short = masks.bitmask_x64(k => starting[k] < safe[k]) & rows.first_bits(herds.size)
  prove every k in 0..herds.size {
    has_bit(is_short, k) or starts_safe(world, first + start + k)
  } by {
    is_safe_from_the_start(world, first + start + k, safe[k].wide())
  }

  spec var done = 0
  for k in rows.bits(is_short) {
    invariant _rest.all == is_short and _rest.from == done and done <= herds.size

    entry = (u32(ranks[k]) << 16) | u32(start + k)
    prove k < herds.size and position(entry) == start + k

    proof {
      skip_safe(world, first, start + done, start + k, at_risk)
      add_at_risk(world, first, at_risk, entry)
    }

    at_risk.push(entry)
    spec done = k + 1
  }

  prove every household in first + start + done..first + start + herds.size {
    starts_safe(world, household)
  }
}

pub fn Block.count_at_risk(self) -> Size { @at_risk.size }

// Fills the group with the households at risk that come after the first `done`. The group that
// isn't full gets the lowest ranks, which are the soonest settled. `herds` are those that were
// screened.
pub inline fn Block.fill(self, edit group: Group<T>, done: Size, herds: [Animals]) {
  proved require group.is_for(@world) and herds == @world.district.herds[@first..@first + @size]
  claim group.is_for(@world)
  claim every policy: Policy {
    every figure: Figure {
      @contribution_left(done, policy, figure)
        == @contribution_left(done + width, policy, figure)
          + group.contribution(@world, policy, figure)
    }
  }

  seasons = group.safe_herds.size
  entries = @at_risk[..@at_risk.size - done].last_items(width)
  spec start = @at_risk.size - done - entries.size
  (group.size, group.used) = (proof_only(entries.size), rows.first_bits(entries.size))
  for k, entry in entries {
    at = Int(entry & 0xffff)
    group.households[k] = u32.wrap(@first + at)
    group.herds[k] = T.from_int(herds[at])
    lines = @safe_herds[at / width * seasons..][..seasons]
    prove every season, line in lines {
      is_safe_row(line, @world, @first + at / width * width, season)
    }

    prove every season, line in lines {
      safety.is_safe(@world, @first + at, season + 1, line[at % width].wide())
    }

    for season, edit line in group.safe_herds { line[k] = lines[season][at % width] }
  }

  prove every policy: Policy {
    every figure: Figure {
      @contribution_left(done, policy, figure)
        == @contribution_left(done + width, policy, figure)
          + group.contribution(@world, policy, figure)
    }
  } by {
    group.takes_contributions(@world, @first, @at_risk, start, policy, figure)
  }
}
