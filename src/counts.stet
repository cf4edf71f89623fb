// The rules for how an order changes the counts of its items.
part proofs/counts

import json { Json }
import sql { Row }
import ./pieces { Contents, ItemId, Stock }

pub type Status = open | shipped | canceled
pub Status is Json, Row

// As much of an order as these rules need. `pieces` is for the whole order, and not for one unit.
pub data PlacedOrder { status: Status, pieces: Stock }

// What's on the shelf, and what open orders need.
pub data Counts { on_hand: Stock, ordered: Stock }

// What's left for listings.
spec fn Counts.available(self, item: ItemId) -> Int { @on_hand.count(item) - @ordered.count(item) }

pub type Refusal = already_shipped | already_canceled | not_on_hand(ItemId)

// How many units of a new order can't be made from what's available. Ask before placing it.
pub fn Counts.unfillable(self, contents: Contents, quantity: Size) -> Size {
  claim result <= quantity

  // The other units can be made, and one more couldn't.
  claim result == quantity
    or every item, pieces in contents { (quantity - result) * pieces <= @available(item) }

  claim result == 0
    or any item, pieces in contents { (quantity - result + 1) * pieces > @available(item) }

  var available = copy @on_hand
  available.remove(@ordered)
  quantity - available.units_of(contents, quantity)
}

// `contents` is the listing's, as it is now.
pub fn Counts.place(edit self, contents: Contents, quantity: Size) -> PlacedOrder {
  claim result.status == :open and identical(@on_hand, old @on_hand)
  claim every item: ItemId {
    result.pieces.count(item) == quantity * (contents.get(item) else 0)
  }

  claim every item: ItemId {
    @available(item) == (old self).available(item) - result.pieces.count(item)
  }

  var pieces = Stock { counts: Map() }
  for item, in_one_unit in contents { pieces.counts[item] = quantity * in_one_unit }
  @ordered.add(pieces)
  PlacedOrder { status: :open, pieces }
}

// An order is closed once. Closing it again in the same way changes nothing, so a retry is safe.
pub fn Counts.cancel(edit self, edit order: PlacedOrder) {
  claim fails == (old order.status == :shipped)
  claim order.status == if fails { old order.status } else { :canceled }
  claim identical(order.pieces, old order.pieces) and identical(@on_hand, old @on_hand)

  // It frees exactly the order's pieces, and only if the order was open.
  claim every item: ItemId {
    @available(item) - (old self).available(item)
      == if old order.status == :open { order.pieces.count(item) } else { 0 }
  }

  match order.status {
    :open => @ordered.remove(order.pieces)
    :canceled => {}
    :shipped => fail Refusal.already_shipped
  }

  order.status = :canceled
}

pub fn Counts.ship(edit self, edit order: PlacedOrder) {
  claim succeeds == match old order.status {
    :open => every item, pieces in order.pieces.counts { pieces <= (old @on_hand).count(item) }
    :shipped => true
    :canceled => false
  }

  claim order.status == if fails { old order.status } else { :shipped }
  claim identical(order.pieces, old order.pieces)

  // All of its pieces leave the shelf, once, or none do.
  claim every item: ItemId {
    (old @on_hand).count(item) - @on_hand.count(item)
      == if succeeds and old order.status == :open { order.pieces.count(item) } else { 0 }
  }

  // No listing gains or loses stock by it.
  claim every item: ItemId { @available(item) == (old self).available(item) }

  match order.status {
    :open => {}
    :shipped => return
    :canceled => fail Refusal.already_canceled
  }

  for item, pieces in order.pieces.counts {
    if pieces > @on_hand.count(item) { fail Refusal.not_on_hand(item) }
  }

  @on_hand.remove(order.pieces)
  @ordered.remove(order.pieces)
  order.status = :shipped
}
