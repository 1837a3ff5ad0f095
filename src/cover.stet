// Which households a contract covers, and how many shares of its money each has.
import ./units { Animals, max_animals }

pub type MaxInsured = Int where 1 <= it <= max_animals

pub data Cover {
  min_herd: Animals = 0,
  max_herd: Animals = max_animals,
  max_insured: MaxInsured? = none,  // With this, each animal up to it has a share.
}

// The shares of a household that has this many animals in herds.csv.
pub inline fn Cover.shares(self, herd: Animals) -> Animals {
  claim if herd < @min_herd or herd > @max_herd { result == 0 }
  claim if @min_herd <= herd <= @max_herd {
    result == if @max_insured is some(cap) { min(herd, cap) } else { 1 }
  }

  shares = if @max_insured is some(cap) { min(herd, cap) } else { 1 }
  if (@min_herd <= herd) & (herd <= @max_herd) { shares } else { 0 }
}

// The most that any of these households has.
pub fn Cover.most_shares(self, herds: [Animals]) -> Animals {
  claim every herd in herds { @shares(herd) <= result }
  claim result == 0 or any herd in herds { @shares(herd) == result }

  var most: Animals = 0
  for herd in herds { most = max(most, @shares(herd)) }
  most
}

// Whether any household has one share, whatever its herd.
pub fn Cover.is_even(self) -> Bool {
  claim every herd: Animals {
    if result { @shares(herd) == 1 }
  }

  @min_herd == 0 and @max_herd == max_animals and @max_insured is none
}
