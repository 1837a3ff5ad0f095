// When each policy's money arrives in one future.

// This many policies are followed side by side, so that a u64 can hold a set of them.
pub const batch_size = 64

// A policy's position in its batch.
pub type Slot = u8 where it < batch_size

pub data Payment { slot: Slot, amount: i32 }

// Lists that are stored end to end, to be read in order.
pub type Runs<T: Plain> { items: List<T> = [], bounds: List<Size> = [0] }

fn Runs.end_run(edit self) { @bounds.push(@items.size) }
pub inline fn Runs.run(self, at: Size) -> [T] { @items[@bounds[at]..@bounds[at + 1]] }

pub data Schedule {
  size: Size,
  by_month: Runs<Payment>,
  by_season: Runs<Payment>,  // These are each policy's totals.
}

// `arrivals` has each policy's money by month, and `bounds` has the months between the seasons.
pub fn Schedule.new(arrivals: [List<Size>], bounds: [Size]) -> Schedule {
  var by_month = Runs<Payment> {}, by_season = Runs<Payment> {}
  for season in 0..bounds.size - 1 {
    (start, end) = (bounds[season], bounds[season + 1])
    for month in start..end {
      for slot, amounts in arrivals { add_payment(edit by_month, slot, amounts[month]) }
      by_month.end_run()
    }

    for slot, amounts in arrivals { add_payment(edit by_season, slot, amounts[start..end].sum()) }
    by_season.end_run()
  }

  Schedule { size: arrivals.size, by_month, by_season }
}

inline fn add_payment(edit payments: Runs<Payment>, slot: Size, amount: Size) {
  if amount > 0 {
    payments.items.push(Payment { slot: u8(slot), amount: i32(amount) })
  }
}
