const herds: List<Animals> = [0, 19, 20, 24, 25, 1_000_000]

fn all_shares(cover: Cover) -> List<Animals> { herds.map(herd => cover.shares(herd)) }

test "a household in the range has one share, and both ends are in it" {
  expect all_shares(Cover {}) == [1, 1, 1, 1, 1, 1]
  expect all_shares(Cover { min_herd: 20, max_herd: 24 }) == [0, 0, 1, 1, 0, 0]
  expect all_shares(Cover { max_herd: 0 }) == [1, 0, 0, 0, 0, 0]
}

test "with max_insured, a household in the range has a share for each animal up to the cap" {
  expect all_shares(Cover { max_insured: 20 }) == [0, 19, 20, 20, 20, 20]
  expect all_shares(Cover { min_herd: 20, max_herd: 25, max_insured: 24 }) == [0, 0, 20, 24, 24, 0]
}
