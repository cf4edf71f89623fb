// Lemmas for the claims that `revise` hands the stock out.
part of division

proof fn one_more(listings: [Listing], units: [Int], at: Int, item: ItemId) {
  require units.size == listings.size, 0 <= at < listings.size, every each in units { each >= 0 }
  claim pieces_for(listings, units, at + 1, item)
    == pieces_for(listings, units, at, item) + units[at] * pieces_in(listings[at], item)
  claim pieces_for(listings, units, at, item) >= 0
  claim pieces_for(listings, units, at + 1, item)
    <= pieces_for(listings, units, listings.size, item)
}

// If all of the `units` fit in `stock`, a listing's own fit in what the earlier ones have `left`.
proof fn next_one_fits(listings: [Listing], units: [Int], at: Int, stock: Stock, left: Stock) {
  require units.size == listings.size, 0 <= at < listings.size, every each in units { each >= 0 }
  require every item: ItemId {
    pieces_for(listings, units, listings.size, item) <= max(stock.count(item), 0)
      and left.count(item) >= stock.count(item) - pieces_for(listings, units, at, item)
  }

  claim every item: ItemId {
    pieces_for(listings, units, at + 1, item)
      == pieces_for(listings, units, at, item) + units[at] * pieces_in(listings[at], item)
  } by {
    one_more(listings, units, at, item)
  }

  claim every item, pieces in listings[at].contents {
    units[at] == 0 or units[at] * pieces <= left.count(item)
  } by {
    one_more(listings, units, at, item)
  }
}

// If no offer is above its share, the offers leave at least the pieces that any one of them lacks.
proof fn unmet_share_is_left(
  listings: [Listing],
  revised: [Listing],
  fair: [Int],
  at: Int,
  item: ItemId,
) {
  require revised.size == listings.size, fair.size == listings.size, 0 <= at < listings.size
  require every each in 0..listings.size {
    identical(revised[each].contents, listings[each].contents)
      and revised[each].offer.offered <= fair[each]
  }

  claim offered_pieces(revised, item)
      + (fair[at] - revised[at].offer.offered) * pieces_in(listings[at], item)
    <= pieces_for(listings, fair, listings.size, item)
}

proof fn nothing_is_stuck(listings: [Listing], revised: [Listing], available: Stock, fair: [Int]) {
  require revised.size == listings.size, uses_up(listings, available, fair)
  require every at in 0..listings.size {
    follows(listings[at], revised[at])
      and tracks_top_up(listings[at], revised[at], fair[at])
      and revised[at].offer.offered <= fair[at]
  }

  require every at in 0..listings.size {
    revised[at].offer.offered == fair[at]
      or listings[at].offer.held > listings[at].offer.offered
      or any item, pieces in listings[at].contents {
        available.count(item) - held_pieces(revised, item) < pieces
      }
  }

  claim if every listing in revised { listing.offer.held == listing.offer.offered } {
    every listing in revised {
      has_enough(listing) or any item, pieces in listing.contents {
        available.count(item) - offered_pieces(revised, item) < pieces
      }
    }
  }

  if every listing in revised { listing.offer.held == listing.offer.offered } {
    prove every item: ItemId { offered_pieces(revised, item) >= 0 }
    prove every at in 0..listings.size { revised[at].offer.offered == fair[at] } by {
      prove every item, pieces in listings[at].contents {
        revised[at].offer.offered == fair[at]
          or available.count(item) - offered_pieces(revised, item) >= pieces
      } by {
        unmet_share_is_left(listings, revised, fair, at, item)
      }
    }

    prove every item: ItemId {
      offered_pieces(revised, item) == pieces_for(listings, fair, listings.size, item)
    }
  }
}
