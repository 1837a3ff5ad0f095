// A household's luck in one season. It's a hash of the season's key and the household's number, so
// every contract meets the same luck, in whatever order the households are followed.
import ./history { max_season_months }
import ./units { Pasture }

// Chances are whole numbers, out of this many.
pub const certain = 1 << 16

pub type Chance = Int where 0 <= it <= certain
pub type Roll = Int where 0 <= it < certain
pub type Offset = Int where -1000 <= it <= 1000

pub data Luck {
  // The family's own grazing is this far above the satellite's reading.
  pasture_offset: Offset = 0,
  birth_roll: Roll = 0,
  death_rolls: [Roll; max_season_months] = [0; max_season_months],
}

// This is the finalizer of MurmurHash3.
inline fn mix(seed: u32) -> u32 {
  a = (seed ^ (seed >> 16)) *% 0x85eb_ca6b
  b = (a ^ (a >> 13)) *% 0xc2b2_ae35
  b ^ (b >> 16)
}

pub inline fn household_key(season_key: u32, household: u32) -> u32 {
  mix(season_key +% household *% 0x9e37_79b9)
}

// The sum of two dice, so that it's within `spread` of 0, and more often near it.
pub inline fn pasture_offset(key: u32, spread: Pasture) -> i32 {
  claim -spread <= result <= spread

  dice = i32(key >> 16) + i32(key & 0xffff) + 1
  ((dice * i32(2 * spread + 1)) >> 17) - i32(spread)
}

pub inline fn birth_roll(key: u32) -> i32 { i32(mix(key +% 0x7f4a_7c15) >> 16) }

pub inline fn death_roll(key: u32, month: Size) -> i32 {
  i32(mix(key +% u32.wrap(month + 2) *% 0x7f4a_7c15) >> 16)
}

// Whether these are the rolls of a household with this key.
pub spec fn is_from(luck: Luck, key: u32) -> Bool {
  luck.birth_roll == birth_roll(key)
    and every month, roll in luck.death_rolls { roll == death_roll(key, month) }
}

pub fn draw(season_key: u32, household: Size, spread: Pasture) -> Luck {
  spec own_key = household_key(season_key, u32.wrap(household))
  claim is_from(result, own_key) and result.pasture_offset == pasture_offset(own_key, spread)

  key = household_key(season_key, u32.wrap(household))
  var luck = Luck { pasture_offset: pasture_offset(key, spread), birth_roll: birth_roll(key) }
  for month in 0..max_season_months { luck.death_rolls[month] = death_roll(key, month) }
  luck
}

// How many of the animals a chance falls on. The roll rounds that up or down, so that the mean is
// exact even for a small herd.
pub fn count_struck(animals: Size, chance: Chance, roll: Roll) -> Size {
  claim result <= animals
  claim if chance == 0 { result == 0 }

  (animals * chance + roll) / certain
}
