// The rules for what a listing may advertise, and for how much stock is held for it.
import json { Json }
import sql { Row }
import ./pieces { Contents, ItemId, Stock }
import ./shares { Demand }

// All in units of the listing.
// - `offered` is what the storefront should display.
// - `held` is the most that it may be displaying, and has stock set aside for it. It stays above a
//   lowered offer until the storefront confirms.
// - `revision` counts the times that the offer was raised.
pub data Offer { offered: Size = 0, held: Size = 0, revision: Size = 0 } where offered <= held
pub Offer is Json, Row

// An offer isn't raised while a lower number awaits confirmation. That keeps its revision still, so
// a slow storefront's confirmation isn't stale every time.
fn Offer.may_rise(self) -> Bool { @held == @offered }

fn Offer.changed_to(self, offered: Size) -> Offer {
  if offered <= @offered { return Offer { ..self, offered } }
  Offer { offered, held: @held + (offered - @offered), revision: @revision + 1 }
}

// Returns the offer after an order, and how many of the order's units had no stock held for them.
pub fn Offer.sold(self, quantity: Size) -> (Offer, Size) {
  // An order lets go of no more held stock than it takes for itself.
  claim (@held - result.0.held) + result.1 == quantity
  claim result.1 == 0 or result.0.held == 0
  claim result.0.offered == max(@offered - quantity, 0) and result.0.revision == @revision

  covered = min(quantity, @held)
  (
    Offer { ..self, offered: max(@offered - quantity, 0), held: @held - covered },
    quantity - covered,
  )
}

// The storefront may go on displaying the old offer, so pausing lets go of nothing.
pub fn Offer.paused(self) -> Offer {
  claim result.offered == 0 and result.held == @held and result.revision == @revision

  @changed_to(0)
}

pub type Refusal = wrong_revision | more_than_held

// The storefront has applied `revision`, and is displaying `displayed`. An earlier revision frees
// nothing, since the storefront may have gone on to display a raise that came after it.
pub fn Offer.confirmed(self, revision: Int, displayed: Size) -> Offer {
  claim succeeds == (revision == @revision and displayed <= @held)
  claim if succeeds { result == Offer { ..self, held: max(displayed, @offered) } }

  // Whatever is still on sale keeps its stock, and a confirmation can't be used to get more.
  claim if succeeds { displayed <= result.held <= @held }

  if revision != @revision { fail Refusal.wrong_revision }
  if displayed > @held { fail Refusal.more_than_held }
  Offer { ..self, held: max(displayed, @offered) }
}

pub data Listing { id: Int, contents: Contents, sales: Size, is_paused: Bool, offer: Offer }

spec fn pieces_in(listing: Listing, item: ItemId) -> Int { listing.contents.get(item) else 0 }

spec fn held_pieces(listings: [Listing], item: ItemId) -> Int {
  listings.sum(listing => listing.offer.held * pieces_in(listing, item))
}

spec fn offered_pieces(listings: [Listing], item: ItemId) -> Int {
  listings.sum(listing => listing.offer.offered * pieces_in(listing, item))
}

// Only the offer differs. No held stock is let go, and each newly offered unit is newly held, under
// a new revision.
spec fn follows(before: Listing, after: Listing) -> Bool {
  raised_by = max(after.offer.offered - before.offer.offered, 0)
  identical(after, Listing { ..before, offer: after.offer })
    and after.offer.held == before.offer.held + raised_by
    and after.offer.revision == before.offer.revision + min(raised_by, 1)
}

// Returns the listings with their new offers. `available` is the stock on the shelf that no open
// order needs. `wanted_units` only proposes, so the claims hold however it divides the stock.
pub fn revise(listings: [Listing], available: Stock) -> List<Listing> {
  claim result.size == listings.size
  claim every at in 0..listings.size { follows(listings[at], result[at]) }
  claim every listing in result {
    if listing.is_paused { listing.offer.offered == 0 }
  }

  // What's newly held, and so what's newly offered, fits in the stock that was free.
  claim every item: ItemId {
    held_pieces(result, item) - held_pieces(listings, item)
      <= max(available.count(item) - held_pieces(listings, item), 0)
  }

  // If every storefront sold all that it's offered, each of those orders could be filled.
  claim every item: ItemId {
    offered_pieces(result, item) <= max(available.count(item), 0)
  }

  var free = free_stock(listings, available), unoffered = copy available
  wanted = wanted_units(listings, available, free)
  var revised = List<Listing>()
  for at, listing in listings {
    invariant revised.size == at
    invariant every done in 0..at { follows(listings[done], revised[done]) }
    invariant every done in revised {
      if done.is_paused { done.offer.offered == 0 }
    }

    invariant every item: ItemId {
      was_free = available.count(item) - held_pieces(listings, item)
      free.count(item)
          == was_free - (held_pieces(revised, item) - held_pieces(listings[..at], item))
        and free.count(item) >= min(was_free, 0)
    }

    invariant every item: ItemId {
      unoffered.count(item) == available.count(item) - offered_pieces(revised, item)
        and unoffered.count(item) >= min(available.count(item), 0)
    }

    units = unoffered.units_of(listing.contents, if listing.is_paused { 0 } else { wanted[at] })
    raised_by = free.units_of(listing.contents, units - listing.offer.offered)
    offer = listing.offer.changed_to(min(units, listing.offer.offered + raised_by))
    prove every item: ItemId {
      offer.held * pieces_in(listing, item)
        == listing.offer.held * pieces_in(listing, item) + raised_by * pieces_in(listing, item)
    }

    free.set_aside(listing.contents, raised_by)
    unoffered.set_aside(listing.contents, offer.offered)
    revised.push(Listing { ..listing, offer })
  }

  revised
}

// What's left of `available` after the stock that listings hold.
fn free_stock(listings: [Listing], available: Stock) -> Stock {
  claim every item: ItemId {
    result.count(item) == available.count(item) - held_pieces(listings, item)
  }

  var free = copy available
  for listing in listings { free.set_aside(listing.contents, listing.offer.held) }

  free
}

// A listing above its fair share is cut to it. Those below theirs divide what's free, which may not
// be enough until other storefronts confirm their cuts.
fn wanted_units(listings: [Listing], available: Stock, free: Stock) -> List<Int> {
  fair = shares.divide(
    available,
    listings.map(listing => listing.demand(if listing.is_paused { 0 } else { Int.max_value() })),
  )
  raises = shares.divide(free, List.filled_by(listings.size, at => {
    offer = listings[at].offer
    listings[at].demand(if offer.may_rise() { max(fair[at] - offer.offered, 0) } else { 0 })
  }))

  List.filled_by(listings.size, at => min(fair[at], listings[at].offer.offered + raises[at]))
}

pub fn Listing.demand(self, most: Int) -> Demand {
  Demand { contents: @contents, sales: @sales, most }
}
