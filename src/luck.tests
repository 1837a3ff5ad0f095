test "over all rolls, a chance falls on exactly its share of the animals" {
  var struck = 0
  for roll in 0..certain { struck += count_struck(7, 5000, roll) }
  expect struck == 7 * 5000
}

test "offsets reach both ends of the spread, and center on the satellite's reading" {
  offsets = List.filled_by(4000, household => Int(draw(1, household, 10).pasture_offset))
  expect offsets.min() == -10
  expect offsets.max() == 10
  expect offsets.sum().abs() < 800  // This is three standard deviations.
}

test "with no spread, the satellite is always right" (season_key: u32, household: u16) {
  expect draw(season_key, household, 0).pasture_offset == 0
}

test "a household's rolls are unrelated to each other" {
  var by_halves = [0; 8]
  for household in 0..4000 {
    luck = draw(2, household, 0)
    rolls = [luck.birth_roll, luck.death_rolls[0], luck.death_rolls[1]]
    by_halves[(rolls[0] >> 15) * 4 + (rolls[1] >> 15) * 2 + (rolls[2] >> 15)] += 1
  }

  expect by_halves.all(count => 430 <= count <= 570)
}
