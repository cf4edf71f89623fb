// Decides when the stock is divided again.
//
// A division reads the whole shelf, so most changes only ask for one, and a job then makes it for
// all of them together. Until then the old offers still fit. A change that leaves too little stock
// for them doesn't wait for the job.
import tasks
import server/db { Tx }
import server/http
import server/jobs_sql
import ./access { Turn }
import ./division
import ./offer_rows
import ./pieces { ItemId }
import ./shelf { Shelf }

// Without a pause, divisions of a large and busy shelf would hold its lock nearly all the time.
const gathering_time = 500ms

fn divide(edit tx: Tx, turn: Turn) {
  Shelf { listings, available } = shelf.load(edit tx, turn.survey())
  offer_rows.save_changes(edit tx, turn, listings, division.revise(listings, available))
}

// ## After a change

// The job locks this row before it takes its turn. The condition keeps a request from waiting for
// that lock, which would be a deadlock.
pub fn request_division(edit tx: Tx, turn: Turn) {
  tx.execute("""
    update {access.schedule(turn)} set due_at = clock_timestamp() + {gathering_time}
    where due_at is null
    """)
}

// Call this after a change that leaves less of these items available.
pub fn after_loss(edit tx: Tx, turn: Turn, item_ids: [ItemId]) {
  short = tx.one<ItemId>("""
    select id from {access.stock(turn)}
    where id = any({item_ids}) and greatest(on_hand - ordered, 0) < (
      select sum(listing.offered * listing_part.pieces)
      from {access.all_parts(turn)} join {access.all_listings(turn)}
        on listing.id = listing_part.listing_id
      where listing_part.item_id = item.id)
    limit 1
    """)
  if short is none { request_division(edit tx, turn) } else { divide(edit tx, turn) }
}

// ## In the background

pub fn add_background_work(edit router: http.Router<Text>) {
  router.background(run_when_requested)
  router.background(request_hourly)
  router.background(watch_for_stalls)
}

fn run_when_requested() { access.schedule_times().when_due(divide_as_requested) }

fn divide_as_requested(_: Text, edit tx: Tx, _key: Str) {
  turn = access.take_turn(edit tx)
  divide(edit tx, turn)
  tx.execute("update {access.schedule(turn)} set due_at = null")
}

// Sales stop being recent even when nothing else changes.
fn request_hourly() {
  jobs_sql.every("ask for a division", 1h, tx => {
    turn = access.take_turn(edit tx)
    request_division(edit tx, turn)
  })
}

// A division can be left far in the future if the database's clock is set back, or by an older
// build, which goes by its own. No request would move it, and there may be no further request.
fn watch_for_stalls() {
  loop {
    moved = db.execute("""
      update {access.schedule_beyond(gathering_time)} set due_at = clock_timestamp()
      """)
    if moved > 0 {
      Log.line("a wrong clock had put off the next division, so it's now due")
    }

    if tasks.sleep(1s) != :woke { return }
  }
}
