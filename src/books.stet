// What a family owns, and each way in which that can change.

pub data Holdings {
  herd: Size = 0,
  fund: Size = 0,     // This is unspent payout money, the only kind that buys feed.
  savings: Size = 0,  // This is the change from forced sales.
}

pub data Flows {
  // These count animals.
  born: Size = 0,
  bought: Size = 0,
  died: Size = 0,
  sold: Size = 0,

  // These are shillings that came in,
  payouts: Size = 0,
  sales: Size = 0,

  // and these are shillings that were spent.
  feed: Size = 0,
  food: Size = 0,
  restocking: Size = 0,
}

pub fn Holdings.plus(self, other: Holdings) -> Holdings {
  Holdings { herd: @herd + other.herd, fund: @fund + other.fund, savings: @savings + other.savings }
}

pub fn Flows.plus(self, other: Flows) -> Flows {
  Flows {
    born: @born + other.born,
    bought: @bought + other.bought,
    died: @died + other.died,
    sold: @sold + other.sold,
    payouts: @payouts + other.payouts,
    sales: @sales + other.sales,
    feed: @feed + other.feed,
    food: @food + other.food,
    restocking: @restocking + other.restocking,
  }
}

// What some families started with, all that came and went, and what they ended with.
pub data Books { opening: Holdings, flows: Flows, closing: Holdings }

pub fn Books.plus(self, other: Books) -> Books {
  Books {
    opening: @opening.plus(other.opening),
    flows: @flows.plus(other.flows),
    closing: @closing.plus(other.closing),
  }
}

// Whether the flows account for every animal and every shilling.
pub fn reconciles(opening: Holdings, flows: Flows, closing: Holdings) -> Bool {
  opening.herd + flows.born + flows.bought == closing.herd + flows.died + flows.sold
    and opening.fund + opening.savings + flows.payouts + flows.sales
      == closing.fund + closing.savings + flows.feed + flows.food + flows.restocking
}

test "a missing animal or shilling doesn't reconcile" {
  opening = Holdings { herd: 10, fund: 5 }
  flows = Flows { sold: 1, sales: 70, food: 50 }
  expect reconciles(opening, flows, Holdings { herd: 9, savings: 25 })
  expect not reconciles(opening, flows, Holdings { herd: 8, savings: 25 })
  expect not reconciles(opening, flows, Holdings { herd: 9, savings: 26 })
}
