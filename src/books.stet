// What a family owns, and each way in which that can change.

pub data Holdings {
  herd: Size = 0,
  fund: Size = 0,     // This is unspent payout money, the only kind that buys feed.
  savings: Size = 0,  // This is the change from forced sales.
}

pub data Flows {
  // These count animals.
  born: Size = 0,
  bought: Size = 0,
  died: Size = 0,
  sold: Size = 0,

  // These are shillings that came in,
  payouts: Size = 0,
  sales: Size = 0,

  // and these are shillings that were spent.
  feed: Size = 0,
  food: Size = 0,
  restocking: Size = 0,
}

pub fn Flows.plus(self, other: Flows) -> Flows {
  Flows {
    born: @born + other.born,
    bought: @bought + other.bought,
    died: @died + other.died,
    sold: @sold + other.sold,
    payouts: @payouts + other.payouts,
    sales: @sales + other.sales,
    feed: @feed + other.feed,
    food: @food + other.food,
    restocking: @restocking + other.restocking,
  }
}

// A sum over households and futures. One family's numbers fit in a Size, but a study's may not.
pub type Total = i128 where it >= 0

// What some families started with, all that came and went, and what they ended with.
pub data Books {
  opening_herd: Total = 0,
  opening_fund: Total = 0,
  opening_savings: Total = 0,
  born: Total = 0,
  bought: Total = 0,
  died: Total = 0,
  sold: Total = 0,
  payouts: Total = 0,
  sales: Total = 0,
  feed: Total = 0,
  food: Total = 0,
  restocking: Total = 0,
  closing_herd: Total = 0,
  closing_fund: Total = 0,
  closing_savings: Total = 0,
}

pub fn Books.new(opening: Holdings, flows: Flows, closing: Holdings) -> Books {
  Books {
    opening_herd: opening.herd,
    opening_fund: opening.fund,
    opening_savings: opening.savings,
    born: flows.born,
    bought: flows.bought,
    died: flows.died,
    sold: flows.sold,
    payouts: flows.payouts,
    sales: flows.sales,
    feed: flows.feed,
    food: flows.food,
    restocking: flows.restocking,
    closing_herd: closing.herd,
    closing_fund: closing.fund,
    closing_savings: closing.savings,
  }
}

pub fn Books.plus(self, other: Books) -> Books {
  Books {
    opening_herd: @opening_herd + other.opening_herd,
    opening_fund: @opening_fund + other.opening_fund,
    opening_savings: @opening_savings + other.opening_savings,
    born: @born + other.born,
    bought: @bought + other.bought,
    died: @died + other.died,
    sold: @sold + other.sold,
    payouts: @payouts + other.payouts,
    sales: @sales + other.sales,
    feed: @feed + other.feed,
    food: @food + other.food,
    restocking: @restocking + other.restocking,
    closing_herd: @closing_herd + other.closing_herd,
    closing_fund: @closing_fund + other.closing_fund,
    closing_savings: @closing_savings + other.closing_savings,
  }
}

pub fn Books.minus(self, other: Books) -> Books {
  Books {
    opening_herd: @opening_herd - other.opening_herd,
    opening_fund: @opening_fund - other.opening_fund,
    opening_savings: @opening_savings - other.opening_savings,
    born: @born - other.born,
    bought: @bought - other.bought,
    died: @died - other.died,
    sold: @sold - other.sold,
    payouts: @payouts - other.payouts,
    sales: @sales - other.sales,
    feed: @feed - other.feed,
    food: @food - other.food,
    restocking: @restocking - other.restocking,
    closing_herd: @closing_herd - other.closing_herd,
    closing_fund: @closing_fund - other.closing_fund,
    closing_savings: @closing_savings - other.closing_savings,
  }
}

// Whether the flows account for every animal and every shilling.
pub fn Books.reconcile(self) -> Bool {
  @opening_herd + @born + @bought == @closing_herd + @died + @sold
    and @opening_fund + @opening_savings + @payouts + @sales
      == @closing_fund + @closing_savings + @feed + @food + @restocking
}

// The same, for one family.
pub fn reconciles(opening: Holdings, flows: Flows, closing: Holdings) -> Bool {
  Books(opening, flows, closing).reconcile()
}

test "a missing animal or shilling doesn't reconcile" {
  opening = Holdings { herd: 10, fund: 5 }
  flows = Flows { sold: 1, sales: 70, food: 50 }
  expect reconciles(opening, flows, Holdings { herd: 9, savings: 25 })
  expect not reconciles(opening, flows, Holdings { herd: 8, savings: 25 })
  expect not reconciles(opening, flows, Holdings { herd: 9, savings: 26 })
}
