// The default engine. It counts the herds that stay viable and the bad seasons, and keeps no books.
//
// Only a herd whose fate is in doubt needs to be followed. safety.stet says which herds will stay
// viable whatever they're paid, and hope.stet which can't recover. cohort.stet follows the rest.
part proofs/counting

import masks
import ./cohort { Cohort, Herds, Scene, Stayed, are_forked, are_herds }
import ./dues { Dues }
import ./futures { Draw }
import ./grazing { Households, Place }
import ./hope
import ./misses { Misses }
import ./outcomes { Outcome }
import ./plain { District }
import ./pricing { Policy }
import ./rows { Lane, Row, bits, width }
import ./safety
import ./schedule { Fork, Schedule, Tree, batch_size }
import ./screening { Block, Group }
import ./terms { Terms }
import ./truth { Figure, World, figure_of }
import ./units { Animals }

// Whether the lanes have room for everything but the payouts.
pub spec fn has_room(world: World) -> Bool {
  terms.rules_fit<i32>(world.district)
    and world.district.herds.size <= screening.max_households
    and world.future.size > 0
}

// Returns an outcome for each policy. `arrivals` has the most that each pays a household, by month.
pub fn run_future(
  district: District,
  policies: [Policy],
  future: [Draw],
  arrivals: [List<Size>],
) -> List<Outcome> {
  spec world = World { district, future }
  proved require every draw in future { draw.season < district.history.size }
  proved require has_room(world) and dues.are_paid(arrivals, world, policies)
  claim world.are_right(policies, result, false)

  counts = if terms.fits_narrow(district, future) {
    count<u16>(district, future, arrivals, policies)
  } else {
    count<i32>(district, future, arrivals, policies)
  }

  prove every policy in policies {
    world.total(policy, district.herds.size, :herds) == district.herds.size
  }

  List.filled_by(policies.size, at => {
    outcome_of(district.herds.size, counts.survivors[at], counts.misses[at])
  })
}

fn outcome_of(herds: Size, survivors: Survivors, missed: Misses) -> Outcome {
  Outcome {
    herds,
    stayed_viable: survivors.stayed,
    ended_viable: survivors.ended,
    bad_seasons: missed.bad,
    bad_unpaid: missed.unpaid,
    bad_paid_late: missed.late,
  }
}

data Survivors { stayed: Size = 0, ended: Size = 0 }

inline fn Survivors.add(edit self, stayed: Size, ended: Size) {
  @stayed += stayed
  @ended += ended
}

// Each policy has one of each.
data Counts { survivors: List<Survivors>, misses: List<Misses> }

// Up to 64 policies.
data Batch<T: Lane> {
  policies: ProofOnly<List<Policy>>,
  plan: Schedule,
  dues: List<Dues>,
  least_herds: List<[T; batch_size]>,
}

fn make_batches<T: Lane>(
  district: District,
  future: [Draw],
  own_terms: Terms<T>,
  arrivals: [List<Size>],
  policies: [Policy],
) -> List<Batch<T>> {
  spec world = World { district, future }
  proved require own_terms.world == world and dues.are_paid(arrivals, world, policies)
  claim are_batches(result, world, policies)

  var batches = List<Batch<T>>()
  for number in 0..arrivals.size.ceil_div(batch_size) {
    invariant batches.size == number

    first = number * batch_size
    end = min(first + batch_size, arrivals.size)
    own_dues = policies[first..end].map(policy => Dues(district, policy, future))
    plan = Schedule(arrivals[first..end], own_terms.months.size, find_uneven(own_dues))
    proof dues.paid_are_modest(plan.tree.paid, world, policies[first..end])
    prove plan.tree.is_for(world, policies[first..end])
    least_herds = hope.least_herds(district, future, own_terms, plan)
    batch = Batch { policies: proof_only(policies[first..end]), plan, dues: own_dues, least_herds }
    batches.push(batch)
  }

  batches
}

fn find_uneven(all_dues: [Dues]) -> u64 {
  require all_dues.size <= batch_size

  claim every slot, own in all_dues { has_bit(result, slot) == not own.is_even }

  var uneven: u64 = 0
  for slot, own in all_dues { uneven |= rows.bit_if(not own.is_even, slot) }

  uneven
}

simd fn count<T: Lane>(
  district: District,
  future: [Draw],
  arrivals: [List<Size>],
  policies: [Policy],
) -> Counts {
  spec world = World { district, future }
  spec households = district.herds.size
  proved require terms.fits<T>(world) and terms.fits<i32>(world)
  proved require future.size > 0 and households <= screening.max_households
  proved require dues.are_paid(arrivals, world, policies)
  claim are_survivors(result.survivors, world, policies, households)
  claim result.misses.size == policies.size
  claim every at, own in result.misses { own.are_for(world, policies[at]) }

  (own_terms, wide_terms) = (Terms<T>.new(district, future), Terms<i32>.new(district, future))
  batches = make_batches(district, future, own_terms, arrivals, policies)
  var bad_seasons = List.filled(future.size, Size(0))
  var survivors = List.filled(arrivals.size, Survivors {})
  var cohort = Cohort<T>.new(), group = Group(own_terms)
  least_herd = batches.map(batch => batch.least_herds[0][0]).min() else T.from_int(0)
  var first: Size = 0
  while first < district.herds.size {
    // The earlier blocks' households have all been counted.
    invariant are_survivors(survivors, world, policies, first)

    // So have their bad seasons, which are the same under every policy.
    invariant screening.are_bad_seasons(bad_seasons, world, first)

    herds = district.herds[first..].first_items(screening.block_size(future.size))
    block = screening.screen(herds, first, own_terms, least_herd, edit bad_seasons)
    count_block(
      own_terms,
      wide_terms,
      batches,
      block,
      herds,
      edit group,
      edit cohort,
      edit survivors,
      proof_only(policies),
    )
    first += herds.size
  }

  Counts { survivors, misses: misses.count(district, future, own_terms, policies, bad_seasons) }
}

// Adds a block's survivors: all of those that are safe, and those at risk that get through.
inline fn count_block<T: Lane>(
  own_terms: Terms<T>,
  wide_terms: Terms<i32>,
  batches: [Batch<T>],
  block: Block<T>,
  herds: [Animals],
  edit group: Group<T>,
  edit cohort: Cohort<T>,
  edit survivors: [Survivors],
  policies: ProofOnly<List<Policy>>,
) {
  spec world = own_terms.world
  spec end = block.first + block.size
  proved require wide_terms.world == world and block.world == world and world.future.size > 0
  proved require herds == world.district.herds[block.first..end]
  proved require are_batches(batches, world, policies) and group.is_for(world)
  proved require are_survivors(survivors, world, policies, block.first)
  claim are_survivors(survivors, world, policies, end) and group.is_for(world)

  safe = herds.size - block.count_at_risk()
  for edit each_one in survivors { each_one.add(safe, safe) }
  prove every at, own in survivors { own.lacks(block, 0, policies[at]) } by {
    block.rest_are_safe(policies[at], :stayed_viable)
    block.rest_are_safe(policies[at], :ended_viable)
  }

  for number in 0..block.count_at_risk().ceil_div(width) {
    invariant group.is_for(world)
    invariant every at, own in survivors { own.lacks(block, number * width, policies[at]) }

    block.fill(edit group, number * width, herds)
    follow_all(own_terms, wide_terms, batches, group, edit cohort, edit survivors, policies)
  }
}

inline fn follow_all<T: Lane>(
  own_terms: Terms<T>,
  wide_terms: Terms<i32>,
  batches: [Batch<T>],
  group: Group<T>,
  edit cohort: Cohort<T>,
  edit survivors: [Survivors],
  policies: ProofOnly<List<Policy>>,
) {
  spec world = own_terms.world
  proved require wide_terms.world == world and world.future.size > 0 and group.is_for(world)
  proved require are_batches(batches, world, policies)
  claim has_added(survivors, old survivors, group, world, policies, policies.size)

  for at, batch in batches {
    invariant has_added(survivors, old survivors, group, world, policies, at * batch_size)

    follow(own_terms, wide_terms, batch, group, edit cohort, edit survivors[at * batch_size..])
  }
}

// The lanes that have been viable so far under a policy, and those that were safe when it was
// dropped.
data Fate { stayed: u64, safe: u64 = 0 }

type Fates = [Fate; batch_size]

// Takes the group through the future under a batch of policies. It drops a policy as soon as every
// household's fate under it is settled. That's by the last season's end, where both bounds are the
// viable herd.
simd fn follow<T: Lane>(
  own_terms: Terms<T>,
  wide_terms: Terms<i32>,
  batch: Batch<T>,
  group: Group<T>,
  edit cohort: Cohort<T>,
  edit survivors: [Survivors],
) {
  spec world = own_terms.world
  proved require wide_terms.world == world and world.future.size > 0
  proved require batch.is_for(world) and group.is_for(world)
  claim has_added(survivors, old survivors, group, world, batch.policies, batch_size)

  spec tree = batch.plan.tree
  spec trial = Trial {
    world,
    tree,
    policies: batch.policies,
    households: group.households,
    size: group.size,
  }

  spec end = world.start(world.future.size)
  prove batch.plan.forks.ended.size == end
    and tree.is_for(world, batch.policies)
    and dues.are_all_for(batch.dues, world, batch.policies)

  var opening: Herds = [0; width]
  for k in 0..width { opening[k] = u16.wrap(group.herds[k].wide()) }
  prove trial.scene(0).starts_with(opening)

  var fates: Fates = [Fate { stayed: group.used }; batch_size]
  cohort.start(group.herds, own_terms.rules.living_cost, proof_only(trial.scene(0)))
  proof trial.starts(fates, group.used, end)
  for season in 0..own_terms.keys.size {
    invariant trial.knows_all(season, world.start(season), cohort.slots, fates)

    // The policies that are still followed have the model's holdings.
    invariant cohort.slots == 0 or cohort.is_at(trial.scene(season), :starting)
    invariant season < world.future.size or cohort.slots == 0

    inherit_all(edit fates, batch.plan, own_terms.bounds[season], own_terms.bounds[season + 1])
    if cohort.slots == 0 {
      proof trial.stays_settled(season, world.start(season + 1), fates)
      continue
    }

    stayed = cohort.live_season(
      own_terms, wide_terms, batch.plan, batch.dues, season, group.households, opening,
      batch.policies,
    )
    settled = settle(edit fates, cohort, stayed, batch, group, season, proof_only(trial))
    cohort.drop(settled, proof_only(trial.scene(season + 1)))
  }

  inherit(edit fates, batch.plan.twins, batch.plan.tree, proof_only(end), proof_only(end))
  prove every slot in 0..batch.plan.size {
    trial.knows(slot, world.future.size, false, fates[slot])
  } by {
    prove tree.leader(slot, end + 1) == slot
  }

  for slot in 0..batch.plan.size {
    Fate { stayed, safe } = fates[slot]
    proof trial.masks_count(slot, batch.policies[slot], fates[slot], group)
    survivors[slot].add((stayed & safe).count_ones(), safe.count_ones())
  }
}

// Gives each policy that forks in these months its parent's fate.
inline fn inherit_all(edit fates: Fates, plan: Schedule, first: Size, end: Size) {
  proved require first <= end <= plan.forks.ended.size
  claim have_the_same(fates, end, old fates, first, plan.tree)

  for month in first..end {
    inherit(
      edit fates,
      plan.forks.run(month),
      plan.tree,
      proof_only(month),
      proof_only(plan.forks.ended.size),
    )
  }
}

inline fn inherit(
  edit fates: Fates,
  forks: [Fork],
  tree: ProofOnly<Tree>,
  month: ProofOnly<Int>,
  end: ProofOnly<Int>,
) {
  proved require tree.is_sound(end) and 0 <= month <= end and tree.has_forks(forks, month)
  claim have_the_same(fates, month + 1, old fates, month, tree)

  for done, fork in forks {
    invariant inherits(fates, old fates, tree, month, schedule.after_forks(forks, done))

    fates[fork.slot] = fates[fork.parent]
  }

  proof forks_have_the_same(fates, old fates, tree, month, end)
}

// Notes who has stayed viable in a season. Returns the policies under which every household is now
// either safe or without hope.
inline fn settle<T: Lane>(
  edit fates: Fates,
  cohort: Cohort<T>,
  stayed: Stayed,
  batch: Batch<T>,
  group: Group<T>,
  season: Size,
  trial: ProofOnly<Trial>,
) -> u64 {
  spec world = trial.world
  spec month = world.start(season + 1)
  proved require trial == Trial {
    world,
    tree: batch.plan.tree,
    policies: batch.policies,
    households: group.households,
    size: group.size,
  }

  proved require season < world.future.size and batch.is_for(world) and group.is_for(world)
  proved require cohort.has_herds(trial.scene(season + 1))
    and are_forked(cohort.slots, trial.tree, month)
  proved require every slot in 0..batch_size {
    if has_bit(cohort.slots, slot) { trial.scene(season).are_staying(stayed[slot], slot) }
  }

  proved require trial.knows_all(season, month, cohort.slots, fates)
  claim trial.knows_all(season + 1, month, cohort.slots & ~result, fates)
  claim season + 1 < world.future.size or cohort.slots & ~result == 0

  line = copy group.safe_herds[season]
  least_herds = batch.least_herds[season + 1]
  var settled: u64 = 0
  for slot in bits(cohort.slots) {
    invariant every other in 0..batch_size {
      if other < _rest.from and has_bit(cohort.slots, other) {
        fates[other].stayed == (old fates)[other].stayed & stayed[other]
          and has_bit(settled, other)
            == is_decided(cohort.herds(other), least_herds[other], line, group.used)
      } else {
        fates[other] == (old fates)[other] and not has_bit(settled, other)
      }
    }

    (herds, least) = (cohort.herds(slot), least_herds[slot])
    fates[slot].stayed &= stayed[slot]
    is_open = masks.bitmask_x64(k => (least <= herds[k]) & (herds[k] < line[k]))

    // With no lane open, each herd is either safe or too small to recover.
    prove (is_open & group.used == 0) == is_decided(herds, least, line, group.used)
    settled |= rows.bit_if(is_open & group.used == 0, slot)
  }

  spec judged = fates
  for slot in bits(settled) {
    invariant every other in 0..batch_size {
      if other < _rest.from and has_bit(settled, other) {
        fates[other].stayed == judged[other].stayed
          and are_safe(fates[other].safe, cohort.herds(other), line, group.used)
      } else {
        fates[other] == judged[other]
      }
    }

    herds = cohort.herds(slot)
    fates[slot].safe = masks.bitmask_x64(k => herds[k] >= line[k]) & group.used
  }

  prove batch.plan.forks.ended.size == world.start(world.future.size)
    and trial.tree.is_for(world, batch.policies)
  prove hope.are_least(least_herds, world, trial.tree, season + 1)

  // A herd that has reached the line stays viable whatever it's paid.
  prove every k, herd in line {
    k >= group.size or safety.is_safe(world, group.households[k], season + 1, herd.wide())
  }

  prove every slot in 0..trial.tree.size() {
    leader = trial.tree.leader(slot, month)
    trial.knows(slot, season + 1, has_bit(cohort.slots & ~settled, leader), fate_of(fates, leader))
      and (season + 1 < world.future.size or not has_bit(cohort.slots & ~settled, leader))
  } by {
    own = trial.tree.leader(slot, month)

    // A contract that hasn't forked yet has paid just as its leader has.
    trial.tree.leader_stands_for(slot, month, batch.plan.forks.ended.size)
    if has_bit(cohort.slots, own) {
      trial.leader_has_the_herds(slot, season + 1, cohort.herds(own), batch.plan.forks.ended.size)
      trial.leader_stays_alike(slot, season, stayed[own], batch.plan.forks.ended.size)
      trial.judges_rightly(
        slot,
        batch.policies[slot],
        season + 1,
        fates[own],
        has_bit(settled, own),
        (old fates)[own],
        cohort.herds(own),
        stayed[own],
        least_herds[own],
        line,
        group.used,
      )
    } else {
      prove trial.knows(slot, season, false, fates[own])
    }
  }

  prove every slot in 0..batch_size {
    not has_bit(cohort.slots, slot) or trial.tree.leader(slot, month) == slot
  }

  prove every slot in 0..batch_size {
    season + 1 < world.future.size or not has_bit(cohort.slots & ~settled, slot)
  }

  settled
}
