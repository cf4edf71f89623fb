// Breaks a listing's units down into pieces of items.
import json { Json }
import sql { Row }

pub type ItemId = Int
pub type Pieces = Int where 1 <= it <= 1_000

// One unit of a listing has `pieces` of this item.
pub data Part is Json, Row { item_id: ItemId, pieces: Pieces }

// The pieces of each item in one unit of a listing.
pub type Contents = Map<ItemId, Pieces>

// A count of each item, which is negative if more has been promised than there is.
pub data Stock { counts: Map<ItemId, Int> }

pub fn Stock.count(self, item: ItemId) -> Int { @counts.get(item) else 0 }

// How many whole units can be made, up to `most`.
pub fn Stock.units_of(self, contents: Contents, most: Int) -> Size {
  claim result <= max(most, 0)
  claim every item, pieces in contents { result == 0 or result * pieces <= @count(item) }
  claim result >= most or any item, pieces in contents { (result + 1) * pieces > @count(item) }

  var units = most
  for item, pieces in contents { units = min(units, @count(item) / pieces) }
  max(units, 0)
}

pub fn Stock.set_aside(edit self, contents: Contents, units: Int) {
  claim every item: ItemId {
    @count(item) == (old self).count(item) - units * (contents.get(item) else 0)
  }

  for item, pieces in contents { @counts[item] = @count(item) - units * pieces }
}

pub fn Stock.add(edit self, more: Stock) {
  claim every item: ItemId { @count(item) == (old self).count(item) + more.count(item) }

  for item, pieces in more.counts { @counts[item] = @count(item) + pieces }
}

pub fn Stock.remove(edit self, part: Stock) {
  claim every item: ItemId { @count(item) == (old self).count(item) - part.count(item) }

  for item, pieces in part.counts { @counts[item] = @count(item) - pieces }
}
