// Divides the stock again after a change, and saves the new offers.
//
// A division reads the whole shelf, so most changes only ask for one, and a job then makes it for
// all of them together. Until then the old offers still fit. A change that leaves too little stock
// for them doesn't wait for the job.
import tasks
import server/db { Tx }
import server/jobs_sql
import ./access { Turn }
import ./offers { Listing }
import ./pieces { ItemId }
import ./shelf { Shelf }

// Without a pause, divisions of a large and busy shelf would hold its lock nearly all the time.
const gathering_time = 500ms

// Sales stop being recent even when nothing else changes.
pub fn request_hourly() {
  jobs_sql.every("ask for a division", 1h, tx => {
    turn = access.take_turn(edit tx)
    request(edit tx, turn)
  })
}

pub fn run_when_requested() { access.division_times().when_due(divide_as_requested) }

fn divide_as_requested(_: Text, edit tx: Tx, _key: Str) {
  turn = access.take_turn(edit tx)
  divide(edit tx, turn)
  tx.execute("update {access.division(turn)} set due_at = null")
}

// The job locks this row before it takes its turn. The condition keeps a request from waiting for
// that lock, which would be a deadlock.
pub fn request(edit tx: Tx, turn: Turn) {
  tx.execute("""
    update {access.division(turn)} set due_at = clock_timestamp() + {gathering_time}
    where due_at is null
    """)
}

// A division can be left far in the future if the database's clock is set back, or by an older
// build, which goes by its own. No request would move it, and there may be no further request.
pub fn watch_for_stalls() {
  loop {
    moved = db.execute("""
      update {access.distant_division(gathering_time)} set due_at = clock_timestamp()
      """)
    if moved > 0 {
      Log.line("a wrong clock had put off the next division, so it's now due")
    }

    if tasks.sleep(1s) != :woke { return }
  }
}

// Call this after a change that leaves less of these items available.
pub fn after_loss(edit tx: Tx, turn: Turn, item_ids: [ItemId]) {
  short = tx.one<ItemId>("""
    select id from {access.stock(turn)}
    where id = any({item_ids}) and greatest(on_hand - ordered, 0) < (
      select sum(listing.offered * listing_part.pieces)
      from {access.all_parts(turn)} join {access.all_listings(turn)}
        on listing.id = listing_part.listing_id
      where listing_part.item_id = item.id)
    limit 1
    """)
  if short is none { request(edit tx, turn) } else { divide(edit tx, turn) }
}

fn divide(edit tx: Tx, turn: Turn) {
  Shelf { listings, available } = shelf.load(edit tx, turn.survey())
  var changed = List<Listing>()
  for at, listing in offers.revise(listings, available) {
    before = listings[at]
    if listing.offer != before.offer or listing.is_mid_top_up != before.is_mid_top_up {
      changed.push(listing)
    }
  }

  save_offers(edit tx, turn, changed)
}

fn save_offers(edit tx: Tx, turn: Turn, changed: [Listing]) {
  if changed.is_empty() { return }

  Columns { ids, offered, held, revisions, mid_top_up } = columns_of(changed)
  tx.execute("""
    update {access.all_listings(turn)} set (offered, held, revision, is_mid_top_up) = (
      select ({offered}::bigint[])[place], ({held}::bigint[])[place], ({revisions}::bigint[])[place],
        ({mid_top_up}::boolean[])[place]
      from (select width_bucket(listing.id, {ids}::bigint[]) as place) found)
    where id = any({ids})
    """)
}

data Columns {
  ids: List<Int>,
  offered: List<Size>,
  held: List<Size>,
  revisions: List<Size>,
  mid_top_up: List<Bool>,
}

spec fn Columns.has_at(self, at: Int, listing: Listing) -> Bool {
  @ids.get(at) == some(listing.id)
    and @offered.get(at) == some(listing.offer.offered)
    and @held.get(at) == some(listing.offer.held)
    and @revisions.get(at) == some(listing.offer.revision)
    and @mid_top_up.get(at) == some(listing.is_mid_top_up)
}

fn columns_of(listings: [Listing]) -> Columns {
  // width_bucket finds a row's place in `ids` by binary search.
  claim result.ids.is_sorted() and result.ids.size == listings.size
  claim every listing in listings {
    any at in 0..listings.size { result.has_at(at, listing) }
  }

  rows = listings
    .map(listing => (listing.id, listing.offer, listing.is_mid_top_up))
    .sorted_by(((id, _, _)) => id)
  Columns {
    ids: rows.map(((id, _, _)) => id),
    offered: rows.map(((_, offer, _)) => offer.offered),
    held: rows.map(((_, offer, _)) => offer.held),
    revisions: rows.map(((_, offer, _)) => offer.revision),
    mid_top_up: rows.map(((_, _, is_mid_top_up)) => is_mid_top_up),
  }
}
