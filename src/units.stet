// The numbers that a designer supplies. Their ranges are far beyond any real scheme's, and are
// there to keep products and totals inside 64 bits.

pub const max_animals = 1_000_000

pub type Animals = Int where 0 <= it <= max_animals
pub type Shillings = Int where 0 <= it <= 10_000_000
pub type Price = Int where 1 <= it <= 10_000_000
pub type Percent = Int where 0 <= it <= 100

// The satellite's measure, as a percentage of what's normal for the time of year.
pub type Pasture = Int where 0 <= it <= 1000
