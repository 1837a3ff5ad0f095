import ./pricing { Award }
import ./samples { policy_of, season_of }

type Few = Int where 1 <= it <= 9

fn history_of(size: Few) -> History { List.filled(size, season_of([100])) }

test "a round has every past season once at every position" (
  size: Few,
  block: Few,
  round: u8,
  seed: Int,
) {
  sampling = Sampling { futures: 1, seasons: 12, block, seed }
  drawn = List.filled_by(size, at => sampling.future(history_of(size), round * size + at))
  for position in 0..12 {
    expect drawn.map(future => future[position].season).sorted() == List.filled_by(size, at => at)
  }
}

test "the seasons of a block follow each other as they did in history" (number: u8, seed: Int) {
  future = Sampling { futures: 1, seasons: 12, block: 3, seed }.future(history_of(7), number)
  for at in 0..12 {
    if at % 3 != 0 { expect future[at].season == (future[at - 1].season + 1) % 7 }
  }
}

test "another round or seed gives another order, and each future has its own luck" {
  sampling = Sampling { futures: 1, seasons: 12, block: 1, seed: 1 }
  past = history_of(7)
  order = sampling.future(past, 0).map(draw => draw.season)
  expect order != sampling.future(past, 7).map(draw => draw.season)
  expect order != Sampling { ..sampling, seed: 2 }.future(past, 0).map(draw => draw.season)
  expect sampling.future(past, 0)[0].key != sampling.future(past, 1)[0].key
}

test "no two seasons of any two futures have the same luck" {
  sampling = Sampling { futures: 1, seasons: 12, block: 4, seed: 1 }
  keys = List
    .filled_by(21, number => sampling.future(history_of(7), number))
    .flat_map(future => future.map(draw => draw.key))
  expect Set.of(keys).size == 21 * 12
}

test "the number of futures is rounded up to whole rounds" {
  expect Sampling { futures: 15, seasons: 1, block: 1, seed: 1 }.future_count(history_of(7)) == 21
}

test "awards arrive in later seasons, add up in one month, and can miss the end" {
  past: History = [season_of([50, 50, 50]), season_of([50, 50])]
  awards = [Award { amount: 700, arrival_month: 4 }, Award { amount: 20, arrival_month: 1 }]
  future = [0, 1, 1, 0].map(season => Draw { season, key: 0 })
  expect arrivals(policy_of(awards), past, future, shares: 1) == [0, 0, 0, 0, 720, 0, 20, 0, 0, 0]
}
