// Saves the offers that a division has worked out, all in one statement.
import server/db { Tx }
import ./access { Turn }
import ./division { Listing }

// `revised` has the same listings as `loaded`, in the same order.
pub fn save_changes(edit tx: Tx, turn: Turn, loaded: [Listing], take revised: List<Listing>) {
  var changed = List<Listing>()
  for at, listing in take revised {
    before = loaded[at]
    if listing.offer != before.offer or listing.is_mid_top_up != before.is_mid_top_up {
      changed.push(listing)
    }
  }

  save_offers(edit tx, turn, changed)
}

fn save_offers(edit tx: Tx, turn: Turn, changed: [Listing]) {
  if changed.is_empty() { return }

  Columns { ids, offered, held, revisions, mid_top_up } = columns_of(changed)
  tx.execute("""
    update {access.all_listings(turn)} set (offered, held, revision, is_mid_top_up) = (
      select ({offered}::bigint[])[place], ({held}::bigint[])[place], ({revisions}::bigint[])[place],
        ({mid_top_up}::boolean[])[place]
      from (select width_bucket(listing.id, {ids}::bigint[]) as place) found)
    where id = any({ids})
    """)
}

data Columns {
  ids: List<Int>,
  offered: List<Size>,
  held: List<Size>,
  revisions: List<Size>,
  mid_top_up: List<Bool>,
}

spec fn Columns.has_at(self, at: Int, listing: Listing) -> Bool {
  @ids.get(at) == some(listing.id)
    and @offered.get(at) == some(listing.offer.offered)
    and @held.get(at) == some(listing.offer.held)
    and @revisions.get(at) == some(listing.offer.revision)
    and @mid_top_up.get(at) == some(listing.is_mid_top_up)
}

fn columns_of(listings: [Listing]) -> Columns {
  // width_bucket finds a row's place in `ids` by binary search.
  claim result.ids.is_sorted() and result.ids.size == listings.size
  claim every listing in listings {
    any at in 0..listings.size { result.has_at(at, listing) }
  }

  rows = listings
    .map(listing => (listing.id, listing.offer, listing.is_mid_top_up))
    .sorted_by(((id, _, _)) => id)
  Columns {
    ids: rows.map(((id, _, _)) => id),
    offered: rows.map(((_, offer, _)) => offer.offered),
    held: rows.map(((_, offer, _)) => offer.held),
    revisions: rows.map(((_, offer, _)) => offer.revision),
    mid_top_up: rows.map(((_, _, is_mid_top_up)) => is_mid_top_up),
  }
}
