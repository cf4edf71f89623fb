// Divides the whole shelf. It works out each listing's share, and moves its offer toward that.
part proofs/division

import ./levels { Demand }
import ./offers { Offer }
import ./pieces { Contents, ItemId, Stock }
import ./settings { Settings }
import ./shares
import ./top_ups

// As much of a listing as a division needs. `sales` is the units that it has recently sold.
pub data Listing {
  id: Int,
  contents: Contents,
  sales: Size,
  is_paused: Bool,
  offer: Offer,
  settings: Settings = Settings {},
  is_mid_top_up: Bool = false,
}

fn Listing.phase(self) -> top_ups.Phase { top_ups.phase(@settings, @offer.offered, @is_mid_top_up) }

// The listing stops here as stock is divided. That's all it takes to keep its offer at 0 while it's
// paused, within its maximum, and from rising between top-ups.
fn Listing.most(self) -> Int {
  // The claims about shares call this function, so only its own claim would catch a slip here.
  claim result
    == if @is_paused {
      0
    } else if is_between_top_ups(self) {
      min(@offer.offered, @settings.max_offer else @offer.offered)
    } else {
      @settings.max_offer else Int.max_value()
    }

  if @is_paused { return 0 }
  if @phase().allows_raises() { return @settings.most() }
  min(@offer.offered, @settings.most())
}

// Returns the listings with their new offers. `available` is the stock on the shelf that no open
// order needs. The shares and the raises both come from shares.divide, which never gives more than
// there is, so nothing here has to test them against the stock.
pub fn revise(listings: [Listing], available: Stock) -> List<Listing> {
  claim terminates
  claim result.size == listings.size
  claim every at in 0..listings.size { follows(listings[at], result[at]) }
  claim every listing in result {
    if listing.is_paused { listing.offer.offered == 0 }
  }

  claim every listing in result {
    if listing.settings.max_offer is some(most) { listing.offer.offered <= most }
  }

  claim every at, listing in listings {
    if is_between_top_ups(listing) { result[at].offer.offered <= listing.offer.offered }
  }

  claim every at, share in fair_shares(listings, available) {
    tracks_top_up(listings[at], result[at], share)
  }

  // What's newly held, and so what's newly offered, fits in the stock that was free.
  claim every item: ItemId {
    held_pieces(result, item) - held_pieces(listings, item)
      <= max(available.count(item) - held_pieces(listings, item), 0)
  }

  // If every storefront sold all that it's offered, each of those orders could be filled.
  claim every item: ItemId {
    offered_pieces(result, item) <= max(available.count(item), 0)
  }

  // No offer is above its fair share, or is cut below it.
  claim every at, share in fair_shares(listings, available) {
    min(listings[at].offer.offered, share) <= result[at].offer.offered <= share
  }

  // An offer reaches its share, unless it awaits confirmation or one of its items has too few free.
  claim every at, share in fair_shares(listings, available) {
    result[at].offer.offered == share
      or listings[at].offer.held > listings[at].offer.offered
      or any item, pieces in listings[at].contents {
        available.count(item) - held_pieces(result, item) < pieces
      }
  }

  // No stock is stuck. Unless a cut awaits confirmation, no listing on sale could have another
  // unit that it wants.
  claim if every listing in result { listing.offer.held == listing.offer.offered } {
    every listing in result {
      has_enough(listing) or any item, pieces in listing.contents {
        available.count(item) - offered_pieces(result, item) < pieces
      }
    }
  }

  fair = fair_shares(listings, available)
  raises = raises_toward(listings, fair, free_stock(listings, available))
  revised = List.filled_by(listings.size, at => listings[at].revised(fair[at], raises[at]))

  proof pieces_add_up(listings, revised, fair, raises)
  proof nothing_is_stuck(listings, revised, available, fair)
  revised
}

// An offer above its share is cut to it, and one below is given its raise.
fn Listing.revised(self, share: Int, raise: Int) -> Listing {
  offer = @offer.changed_to(min(share, @offer.offered + raise))
  Listing { ..self, offer, is_mid_top_up: @phase().goes_on_after_division(offer.offered, share) }
}

// What's left of `available` after the stock that listings hold.
fn free_stock(listings: [Listing], available: Stock) -> Stock {
  claim every item: ItemId {
    result.count(item) == available.count(item) - held_pieces(listings, item)
  }

  var free = copy available
  for listing in listings { free.set_aside(listing.contents, listing.offer.held) }

  free
}

// What each listing would be offered if no storefront had to confirm anything.
fn fair_shares(listings: [Listing], available: Stock) -> List<Int> {
  claim uses_up(listings, available, result)

  most = listings.map(listing => listing.most())
  divide_among(listings, available, List.filled(listings.size, 0), most)
}

// Listings below their share divide what's free, which may not be enough until other storefronts
// confirm their cuts. So those with the fewest for their sales go first.
fn raises_toward(listings: [Listing], fair: [Int], free: Stock) -> List<Int> {
  has = listings.map(listing => listing.offer.offered)
  divide_among(listings, free, has, List.filled_by(listings.size, at => {
    offer = listings[at].offer
    if offer.may_rise() { max(fair[at] - offer.offered, 0) } else { 0 }
  }))
}

// Gives each listing up to its `most`, on top of what it `has`.
fn divide_among(listings: [Listing], stock: Stock, has: [Size], most: [Int]) -> List<Int> {
  require has.size == listings.size, most.size == listings.size
  claim result.size == listings.size
  claim every at, units in result { 0 <= units <= max(most[at], 0) }
  claim every item: ItemId {
    pieces_for(listings, result, item) <= max(stock.count(item), 0)
  }

  claim every at, listing in listings {
    result[at] >= most[at] or any item, pieces in listing.contents {
      stock.count(item) - pieces_for(listings, result, item) < pieces
    }
  }

  demands = List.filled_by(listings.size, at => listings[at].demand(has[at], most[at]))
  units = shares.divide(stock, demands)
  prove every item: ItemId {
    shares.pieces_for(demands, units, item) == pieces_for(listings, units, item)
  }

  units
}

pub fn Listing.demand(self, has: Size, most: Int) -> Demand {
  Demand { contents: @contents, sales: @sales, has, most }
}

// ## The terms that the claims use

spec fn pieces_in(listing: Listing, item: ItemId) -> Int { listing.contents.get(item) else 0 }

spec fn held_pieces(listings: [Listing], item: ItemId) -> Int {
  listings.sum(listing => listing.offer.held * pieces_in(listing, item))
}

spec fn offered_pieces(listings: [Listing], item: ItemId) -> Int {
  listings.sum(listing => listing.offer.offered * pieces_in(listing, item))
}

// Only the offer and its top-up differ. No held stock is let go, and each newly offered unit is
// newly held, under a new revision.
spec fn follows(before: Listing, after: Listing) -> Bool {
  raised_by = max(after.offer.offered - before.offer.offered, 0)
  identical(after, Listing { ..before, offer: after.offer, is_mid_top_up: after.is_mid_top_up })
    and after.offer.held == before.offer.held + raised_by
    and after.offer.revision == before.offer.revision + min(raised_by, 1)
}

spec fn is_between_top_ups(listing: Listing) -> Bool {
  listing.settings.top_up_at is some(low)
    and listing.offer.offered > low
    and not listing.is_mid_top_up
}

// A top-up goes on exactly as long as the offer is short of its share.
spec fn tracks_top_up(before: Listing, after: Listing, share: Int) -> Bool {
  after.is_mid_top_up
    == (before.settings.top_up_at is not none
      and not is_between_top_ups(before)
      and after.offer.offered < share)
}

spec fn has_enough(listing: Listing) -> Bool {
  listing.is_paused
    or is_between_top_ups(listing)
    or listing.settings.max_offer is some(most) and listing.offer.offered == most
}

// The pieces of an item that the listings take, if each has its `units`.
spec fn pieces_for(listings: [Listing], units: [Int], item: ItemId) -> Int {
  range_list(0, listings.size).sum(at => (units.get(at) else 0) * pieces_in(listings[at], item))
}

// The shares fit in the stock, and leave too little for any listing to have another unit, unless it
// has stopped at its most.
spec fn uses_up(listings: [Listing], available: Stock, fair: [Int]) -> Bool {
  fair.size == listings.size
    and every item: ItemId {
      pieces_for(listings, fair, item) <= max(available.count(item), 0)
    }
    and every at, listing in listings {
      0 <= fair[at] <= listing.most()
        and (fair[at] == listing.most() or any item, pieces in listing.contents {
          available.count(item) - pieces_for(listings, fair, item) < pieces
        })
    }
}
