// Lemmas for the claims of `revise`.
part of division

// The new offers take no more pieces than the shares do, and what's newly held is just the raises.
proof fn pieces_add_up(listings: [Listing], revised: [Listing], fair: [Int], raises: [Int]) {
  require revised.size == listings.size, fair.size == listings.size, raises.size == listings.size
  require every at in 0..listings.size {
    identical(revised[at].contents, listings[at].contents)
      and revised[at].offer.offered <= fair[at]
      and revised[at].offer.held == listings[at].offer.held + raises[at]
  }

  claim every item: ItemId {
    offered_pieces(revised, item) <= pieces_for(listings, fair, item)
  }

  claim every item: ItemId {
    held_pieces(revised, item) - held_pieces(listings, item) == pieces_for(listings, raises, item)
  }
}

// If no offer is above its share, the offers leave at least the pieces that any one of them lacks.
proof fn unmet_share_is_left(
  listings: [Listing],
  revised: [Listing],
  fair: [Int],
  at: Int,
  item: ItemId,
) {
  require revised.size == listings.size, fair.size == listings.size, 0 <= at < listings.size
  require every each in 0..listings.size {
    identical(revised[each].contents, listings[each].contents)
      and revised[each].offer.offered <= fair[each]
  }

  claim offered_pieces(revised, item)
      + (fair[at] - revised[at].offer.offered) * pieces_in(listings[at], item)
    <= pieces_for(listings, fair, item)
}

proof fn nothing_is_stuck(listings: [Listing], revised: [Listing], available: Stock, fair: [Int]) {
  require revised.size == listings.size, uses_up(listings, available, fair)
  require every at in 0..listings.size {
    follows(listings[at], revised[at])
      and tracks_top_up(listings[at], revised[at], fair[at])
      and revised[at].offer.offered <= fair[at]
  }

  require every at in 0..listings.size {
    revised[at].offer.offered == fair[at]
      or listings[at].offer.held > listings[at].offer.offered
      or any item, pieces in listings[at].contents {
        available.count(item) - held_pieces(revised, item) < pieces
      }
  }

  claim if every listing in revised { listing.offer.held == listing.offer.offered } {
    every listing in revised {
      has_enough(listing) or any item, pieces in listing.contents {
        available.count(item) - offered_pieces(revised, item) < pieces
      }
    }
  }

  if every listing in revised { listing.offer.held == listing.offer.offered } {
    prove every item: ItemId { offered_pieces(revised, item) >= 0 }
    prove every at in 0..listings.size { revised[at].offer.offered == fair[at] } by {
      prove every item, pieces in listings[at].contents {
        revised[at].offer.offered == fair[at]
          or available.count(item) - offered_pieces(revised, item) >= pieces
      } by {
        unmet_share_is_left(listings, revised, fair, at, item)
      }
    }

    prove every item: ItemId {
      offered_pieces(revised, item) == pieces_for(listings, fair, item)
    }
  }
}
