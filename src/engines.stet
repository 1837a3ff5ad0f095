// Chooses how each future is run. Every way gives the same counts, so this only affects speed.
//
// First, a `largest_herd` that's too high for the lanes is lowered to fit them, in any future where
// no herd can reach it. Then `route` says whether the future runs in lanes or gets the plain
// version. Nothing else falls back to that.
import ./bookkeeping
import ./counting
import ./dues
import ./futures { Draw }
import ./outcomes { Outcome }
import ./plain { District }
import ./pricing { Policy }
import ./reach
import ./rows { max_total }
import ./screening
import ./terms
import ./truth { World }
import ./windfall

// Counting is the fastest by far. It and bookkeeping use SIMD lanes, and plain checks them both.
pub table Engine | keeps_books: Bool {
  counting       | false
  bookkeeping    | true
  plain          | true
}

type LaneEngine = Engine where it is not :plain

// An engine that's ready for one district's futures.
pub type Runner {
  pub readonly engine: Engine,
  pub readonly district: read District,
  lowered: District?,  // This is a copy, so it's made once for many futures.
}
  claim if @lowered is some(other) { truth.has_higher_limit(@district, other) }

pub fn Runner.new(engine: Engine, district: District) -> Runner {
  claim result.engine == engine and result.district == district

  Runner { engine, district, lowered: reach.lowered(district) }
}

// Returns an outcome for each policy.
pub fn Runner.run_future(self, policies: [Policy], future: [Draw]) -> List<Outcome> {
  require every draw in future { draw.season < @district.history.size }
  require every policy in policies { policy.awards.size == @district.history.size }

  spec world = World { district: @district, future }
  claim world.are_right(policies, result, @engine.keeps_books)

  // The plain engine keeps the real limit, so that it checks the lowering too.
  if @engine is :plain { return plain.run_future(@district, policies, future) }

  if @lowered is some(lowered) and reach.is_unreached(lowered, policies, future) {
    found = run_by_route(@engine, lowered, policies, future)
    proof limit_changes_nothing(world, lowered, policies, found, @engine.keeps_books)
    return found
  }

  run_by_route(@engine, @district, policies, future)
}

// Outcomes that are right for a lower limit, which no herd reached, are right for the real one.
proof fn limit_changes_nothing(
  real: World,
  lowered: District,
  policies: [Policy],
  found: [Outcome],
  with_books: Bool,
) {
  spec world = World { district: lowered, future: real.future }

  require world.are_right(policies, found, with_books)
  require truth.has_higher_limit(real.district, lowered)
  require every policy in policies { world.is_limit_unreached(policy) }

  claim real.are_right(policies, found, with_books)

  prove every at, outcome in found { real.is_right(policies[at], outcome, with_books) } by {
    world.unreached_limit_changes_nothing(real, policies[at])
  }
}

type Route =
  | lanes      // Every number fits in a 32-bit lane.
  | windfalls  // All do but what some policies pay to those they cover, who are followed plainly.
  | plain      // Every household is followed plainly.

// `arrivals` has the most that each policy pays a household, by month.
fn route(
  engine: LaneEngine,
  district: District,
  policies: [Policy],
  future: [Draw],
  arrivals: [List<Size>],
) -> Route {
  require every draw in future { draw.season < district.history.size }

  claim if result is not :plain { has_room(engine, World { district, future }) }
  claim if result is :lanes {
    every amounts in arrivals { amounts.sum() <= max_total }
  }

  suits_engine = if engine.keeps_books {
    suits_bookkeeping(district, future)
  } else {
    suits_counting(district, future)
  }

  if not terms.fits_wide(district) or not suits_engine { return :plain }
  if arrivals.all(amounts => dues.fit(amounts)) { return :lanes }
  if windfall.is_needed(policies, arrivals) { :windfalls } else { :plain }
}

// Counting keeps a household's number in a lane, and works back from the future's last season.
fn suits_counting(district: District, future: [Draw]) -> Bool {
  district.herds.size <= screening.max_households and not future.is_empty()
}

// Bookkeeping keeps a household's totals of seasons, animals and food in lanes, for a whole future.
fn suits_bookkeeping(district: District, future: [Draw]) -> Bool {
  proved require every draw in future { draw.season < district.history.size }
  claim if result { bookkeeping.totals_fit(World { district, future }) }

  months = future.sum(draw => district.history[draw.season].months.size)
  proof World { district, future }.months_add_up(future.size)
  future.size <= max_total
    and terms.herd_limit(district) * future.size <= max_total
    and district.herding.living_cost * months <= max_total
}

// Whether the engine's lanes have room for everything but the payouts.
spec fn has_room(engine: LaneEngine, world: World) -> Bool {
  if engine.keeps_books { bookkeeping.has_room(world) } else { counting.has_room(world) }
}

fn run_by_route(
  engine: LaneEngine,
  district: District,
  policies: [Policy],
  future: [Draw],
) -> List<Outcome> {
  require every draw in future { draw.season < district.history.size }
  require every policy in policies { policy.awards.size == district.history.size }

  spec world = World { district, future }
  claim world.are_right(policies, result, engine.keeps_books)
  claim if run_plainly(engine, district, policies, future) returns expected {
    result == expected
  } by {
    plainly = run_plainly(engine, district, policies, future)
    world.only_one_is_right(policies, result, plainly, engine.keeps_books)
  }

  // This adds that it returns whenever the plain version does.
  tested claim same as run_plainly

  arrivals = policies.map(policy => dues.largest(district, policy, future))
  match route(engine, district, policies, future, arrivals) {
    :lanes => run_in_lanes(engine, district, policies, future, arrivals)
    :windfalls => run_with_stand_ins(engine, district, policies, future, arrivals)
    :plain => run_plainly(engine, district, policies, future)
  }
}

fn run_plainly(
  engine: LaneEngine,
  district: District,
  policies: [Policy],
  future: [Draw],
) -> List<Outcome> {
  require every draw in future { draw.season < district.history.size }
  require every policy in policies { policy.awards.size == district.history.size }

  claim World { district, future }.are_right(policies, result, engine.keeps_books)

  if engine.keeps_books {
    plain.run_future(district, policies, future)
  } else {
    plain.count_future(district, policies, future)
  }
}

fn run_in_lanes(
  engine: LaneEngine,
  district: District,
  policies: [Policy],
  future: [Draw],
  arrivals: [List<Size>],
) -> List<Outcome> {
  spec world = World { district, future }
  proved require every draw in future { draw.season < district.history.size }
  proved require has_room(engine, world)
  proved require dues.are_paid(arrivals, world, policies)
  claim world.are_right(policies, result, engine.keeps_books)

  if engine.keeps_books {
    bookkeeping.run_future(district, policies, future, arrivals)
  } else {
    counting.run_future(district, policies, future, arrivals)
  }
}

// The lanes follow no insurance in place of each policy that pays too much for them, and then the
// households that it covers are put right.
fn run_with_stand_ins(
  engine: LaneEngine,
  district: District,
  policies: [Policy],
  future: [Draw],
  arrivals: [List<Size>],
) -> List<Outcome> {
  spec world = World { district, future }
  proved require every draw in future { draw.season < district.history.size }
  proved require has_room(engine, world)
  proved require dues.are_all_largest(arrivals, world, policies)
  claim world.are_right(policies, result, engine.keeps_books)

  followed = windfall.stand_ins(district, policies, arrivals)
  their_arrivals = windfall.stand_in_arrivals(
    arrivals,
    proof_only(world),
    proof_only(policies),
    proof_only(followed),
  )
  found = run_in_lanes(engine, district, followed, future, their_arrivals)
  windfall.put_right(
    district,
    policies,
    future,
    arrivals,
    found,
    engine.keeps_books,
    proof_only(followed),
  )
}
