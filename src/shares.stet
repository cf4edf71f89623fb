// Divides stock among listings, and proves that their shares fit in it and use it up.
part proofs/shares

import ./levels { Demand }
import ./pieces { ItemId, Stock }

// The pieces of an item that the demands take, if each has its `units`.
pub spec fn pieces_for(demands: [Demand], units: [Int], item: ItemId) -> Int {
  range_list(0, demands.size)
    .sum(at => (units.get(at) else 0) * (demands[at].contents.get(item) else 0))
}

// Returns each demand's units, which are those that levels.fill works out. That isn't proved, so
// the claims rest on the two loops here: neither gives what isn't there, and the second would hand
// out anything that was missed.
pub fn divide(stock: Stock, demands: [Demand]) -> List<Int> {
  claim result.size == demands.size
  claim every at, units in result { 0 <= units <= max(demands[at].most, 0) }
  claim every item: ItemId {
    pieces_for(demands, result, item) <= max(stock.count(item), 0)
  }

  // No demand that's below its `most` could be given another unit.
  claim every at, demand in demands {
    result[at] >= demand.most or any item, pieces in demand.contents {
      stock.count(item) - pieces_for(demands, result, item) < pieces
    }
  }

  var handout = Handout { left: stock, units: List.filled(demands.size, 0) }
  for at, share in levels.fill(stock, demands) {
    invariant handout.adds_up(stock, demands)

    handout.give(demands, at, share.units)
  }

  for at, demand in demands {
    invariant handout.adds_up(stock, demands)
    invariant every done in 0..at { handout.is_done(demands, done) }

    handout.give(demands, at, max(demand.most, 0))
  }

  handout.units
}

// A running count of each demand's units, and of the stock that's left.
type Handout { left: Stock, units: List<Int> }

// What's given and what's left make up the stock, and nothing was given that wasn't there.
spec fn Handout.adds_up(self, stock: Stock, demands: [Demand]) -> Bool {
  @units.size == demands.size
    and every at, units in @units { 0 <= units <= max(demands[at].most, 0) }
    and every item: ItemId {
      @left.count(item) == stock.count(item) - pieces_for(demands, @units, item)
        and @left.count(item) >= min(stock.count(item), 0)
    }
}

// The demand has all that it wants, or one of its items has run out.
spec fn Handout.is_done(self, demands: [Demand], at: Int) -> Bool {
  0 <= at < min(demands.size, @units.size)
    and (@units[at] >= demands[at].most
      or any item, pieces in demands[at].contents { @left.count(item) < pieces })
}

// How many of `units` more a demand can be given.
fn Handout.room(self, demands: [Demand], at: Int, units: Int) -> Int {
  @left.units_of(demands[at].contents, min(units, demands[at].most - @units[at]))
}

fn Handout.give(edit self, demands: [Demand], at: Int, units: Int) {
  claim every stock: Stock {
    if (old self).adds_up(stock, demands) { @adds_up(stock, demands) }
  }

  claim every other: Int {
    if (old self).is_done(demands, other) { @is_done(demands, other) }
  }

  given = @room(demands, at, units)
  @left.set_aside(demands[at].contents, given)
  spec before = @units
  @units[at] += given
  prove every item: ItemId {
    pieces_for(demands, @units, item)
      == pieces_for(demands, before, item) + given * (demands[at].contents.get(item) else 0)
  } by {
    pieces_after_giving(demands, before, @units, at, given, item)
  }
}
