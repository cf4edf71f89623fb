// What each storefront sells. A single, a two-for-one and a gift bundle differ only in their
// contents.
import error
import format { Flat }
import json { Json }
import sql { Row }
import server/db { Page, Tx }
import server/http { Created }
import server/row
import server/row_ids { Id }
import server/verbs { Verbs }
import ./access { Caller, Listings, Seller, Storefront, Turn }
import ./fields { Code, Name, Paging }
import ./offers { Offer }
import ./pieces { Part }
import ./schedule
import ./settings { Settings }
import ./top_ups

pub fn add_routes(edit router: http.Router<Text>) {
  router.change("POST /listings", add_listing)
  router.query("GET /listings", list_listings)
  router.query("GET /listings/:id", show_listing)
  router.change("PATCH /listings/:id", change_listing)
  router.change("PUT /listings/:id/contents", replace_contents)
  router.change("POST /listings/:id/confirmations", confirm)
}

// A listing's contents, as a request gives them.
type PartList = List<Part>
  where 1 <= it.size <= 20 and Set.of(it.map(part => part.item_id)).size == it.size,
    "must have 1 to 20 items, each named once"

// A division reads every listing that wants stock or holds some, so their number sets its cost.
const max_listings_in_play = 20_000

// Call this after a change that may have brought a listing into play.
fn check_quota(edit tx: Tx, turn: Turn) {
  count = row.required(tx.one<Int>("select count(*) from {turn.survey().listings_in_play()}"))
  if count > max_listings_in_play {
    fail error.conflict(
      "At most {max_listings_in_play} listings can be on sale. Pause one first.",
      code: "too_many_listings",
    )
  }
}

fn check_storefront(edit tx: Tx, seller: Seller, id: Int) {
  is_storefront =
    tx.one<Bool>("select role = 'storefront' from {access.accounts(seller)} where id = {id}")
  if is_storefront != some(true) {
    fail error.bad_request("No storefront has that id.", code: "unknown_storefront")
  }
}

fn code_taken() -> error.Error {
  error.conflict("That storefront already has that code.", code: "code_taken")
}

fn still_on_sale() -> error.Error {
  error.conflict(
    "Pause the listing, and wait for its storefront to confirm 0.",
    code: "still_on_sale",
  )
}

// ## Reading

data Listing is Json, Row {
  id: Id<Listings>,
  storefront_id: Int,
  code: Text,
  title: Text,
  contents: json.AsText<List<Part>>,
  is_paused: Bool,
  settings: Flat<Settings>,
  offer: Offer,
  last_displayed: Int?,
  confirmed_at: Moment?,
}

fn with_contents(listings: sql.Rows<Listings>) -> sql.Rows<Listing> {
  """
    select listing.*, coalesce((
      select jsonb_agg(jsonb_build_object('item_id', item_id, 'pieces', pieces) order by item_id)
      from {access.parts_of(listings)} where listing_id = listing.id), '[]') as contents
    from {listings}
    """
}

data Filter is http.Query { storefront_id: Int? = none, awaits_confirmation: Bool? = none }

fn list_listings(caller: Caller, edit tx: Tx, filter: Filter, paging: Paging) -> Page<Listing> {
  var rows = access.visible_listings(caller)
  if filter.storefront_id is some(id) { rows = rows.where("storefront_id = {id}") }
  if filter.awaits_confirmation is some(awaits) { rows = rows.where("(held > offered) = {awaits}") }
  tx.page<Listing>(with_contents(rows), "id", paging.page())
}

fn show_listing(caller: Caller, edit tx: Tx, id: Int) -> Listing {
  error.found(tx.find<Listing>(with_contents(access.visible_listings(caller)), id))
}

// ## Adding

data NewListing is Json {
  storefront_id: Int,
  code: Code,
  title: Name,
  contents: PartList,
  settings: Flat<Settings>,
}

fn add_listing(seller: Seller, edit tx: Tx, new: NewListing) -> Created<Listing> {
  turn = access.take_turn(edit tx)
  check_storefront(edit tx, seller, new.storefront_id)

  settings = new.settings.value
  added = tx.execute_one<Int>("""
    insert into {access.all_listings(turn)} (storefront_id, code, title, max_offer, top_up_at)
    values ({new.storefront_id}, {new.code}, {new.title}, {settings.max_offer}, {settings.top_up_at})
    on conflict (storefront_id, code) do nothing returning id
    """)
  id = added else fail code_taken()
  check_quota(edit tx, turn)
  add_parts(edit tx, turn, id, new.contents)
  schedule.request_division(edit tx, turn)
  Created(show_listing(http.caller_of_staff(seller), edit tx, id))
}

data ListingPart is Row { listing_id: Int, part: Part }

fn add_parts(edit tx: Tx, turn: Turn, listing_id: Int, contents: PartList) {
  item_ids = contents.map(part => part.item_id)
  known = tx.all<Int>("select id from {access.stock(turn)} where id = any({item_ids})")
  if item_ids.first_where(id => not known.has(id)) is some(id) {
    fail error.bad_request("No item has the id {id}.", code: "unknown_item")
  }

  _ = tx.insert_all(access.all_parts(turn), contents.map(part => ListingPart { listing_id, part }))
}

// ## Changing

// What the seller may change by a PATCH.
data Editable is Json, Row {
  storefront_id: Int,
  code: Code,
  title: Name,
  is_paused: Bool,
  settings: Flat<Settings>,
}

// All of a listing's row that such a change can affect.
data Saved is Row {
  id: Int,
  editable: Editable,
  offer: Offer,
  is_mid_top_up: Bool,
  last_displayed: Int?,
  confirmed_at: Moment?,
}

fn change_listing(seller: Seller, edit tx: Tx, id: Int, patch: http.Patch<Editable>) -> Listing {
  turn = access.take_turn(edit tx)
  listings = access.all_listings(turn)
  saved = error.found(tx.one<Saved>("select * from {listings} where id = {id}"))
  wanted = patch.applied_to(saved.editable)
  check_storefront_and_code(edit tx, seller, turn, saved, wanted)

  tx.save(listings, saved, saved.changed_to(wanted))
  if saved.is_resumed_by(wanted) { check_quota(edit tx, turn) }
  if saved.needs_division_for(wanted) { schedule.request_division(edit tx, turn) }
  show_listing(http.caller_of_staff(seller), edit tx, id)
}

fn check_storefront_and_code(
  edit tx: Tx,
  seller: Seller,
  turn: Turn,
  saved: Saved,
  wanted: Editable,
) {
  is_move = saved.is_moved_by(wanted)
  if is_move { check_storefront(edit tx, seller, wanted.storefront_id) }
  if is_move or wanted.code != saved.editable.code {
    holder = tx.one<Int>("""
      select id from {access.all_listings(turn)}
      where storefront_id = {wanted.storefront_id} and code = {wanted.code}
      """)
    if holder is not none { fail code_taken() }
  }

  // The old storefront may be selling whatever is held, and after a move it couldn't confirm a
  // lower number or report those sales.
  if is_move and saved.offer.held > 0 { fail still_on_sale() }
}

// A cut is made at once. Only a division raises an offer.
fn Saved.changed_to(self, wanted: Editable) -> Saved {
  settings = wanted.settings.value
  offer = if wanted.is_paused { @offer.paused() } else { @offer.within(settings) }
  phase = top_ups.phase(@editable.settings.value, @offer.offered, @is_mid_top_up)
  is_mid_top_up = phase.goes_on_after_change(offer.offered, settings)
  changed = Saved { ..self, editable: wanted, offer, is_mid_top_up }
  if not @is_moved_by(wanted) { return changed }

  // The last confirmation was the old storefront's.
  Saved { ..changed, last_displayed: none, confirmed_at: none }
}

fn Saved.is_moved_by(self, wanted: Editable) -> Bool {
  wanted.storefront_id != @editable.storefront_id
}

fn Saved.is_resumed_by(self, wanted: Editable) -> Bool {
  @editable.is_paused and not wanted.is_paused
}

fn Saved.needs_division_for(self, wanted: Editable) -> Bool {
  wanted.is_paused != @editable.is_paused or wanted.settings.value != @editable.settings.value
}

// ## Replacing the contents

data NewContents is Json { contents: PartList }

// While any units may be on sale, the pieces that are held for them have to stay the same.
fn replace_contents(seller: Seller, edit tx: Tx, id: Int, new: NewContents) -> Listing {
  turn = access.take_turn(edit tx)
  held = error.found(tx.one<Int>("select held from {access.all_listings(turn)} where id = {id}"))
  if held > 0 { fail still_on_sale() }

  tx.execute("delete from {access.all_parts(turn)} where listing_id = {id}")
  add_parts(edit tx, turn, id, new.contents)
  schedule.request_division(edit tx, turn)
  show_listing(http.caller_of_staff(seller), edit tx, id)
}

// ## Confirming

data Confirmation is Json { revision: Int, displayed: Size }

fn confirm(storefront: Storefront, edit tx: Tx, id: Int, sent: Confirmation) -> Listing {
  turn = access.take_turn(edit tx)
  listings = access.own_listings(storefront, turn)
  before = error.found(tx.one<Offer>("select * from {listings} where id = {id}"))
  after = before.confirmed(sent.revision, sent.displayed) catch refusal {
    fail match refusal {
      :wrong_revision => error.conflict(
        "The offer is at revision {before.revision}. Apply that first.",
        code: "wrong_revision",
      )
      :more_than_held => error.conflict(
        "That's more than is held. Display {before.offered}.",
        code: "more_than_held",
      )
    }
  }

  tx.must_change("""
    update {listings}
    set held = {after.held}, last_displayed = {sent.displayed}, confirmed_at = now()
    where id = {id}
    """)
  if after.held < before.held { schedule.request_division(edit tx, turn) }
  show_listing(storefront.caller, edit tx, id)
}
