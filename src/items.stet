// The goods on the shelf, which are counted in pieces, and their receipts and breakage.
import error
import json { Json }
import sql { Row }
import server/db { Page, Tx }
import server/http { Created }
import server/row_ids { Id }
import server/verbs { Verbs }
import ./access { Items, Seller, Warehouse }
import ./fields { Code, Name, Paging }
import ./schedule
import ./shelf

pub fn add_routes(edit router: http.Router<Text>) {
  router.change("POST /items", add_item)
  router.read("GET /items", list_items)
  router.query("GET /items/:id", show_item)
  router.change("POST /items/:id/receipts", record_receipt)
  router.with(shelf.route_options, group => {
    group.change("POST /items/:id/breakage", record_breakage)
  })

  router.query("GET /items/:id/movements", list_movements)
}

const max_on_hand = 1_000_000_000

data NewItem is Json { sku: Code, name: Name }

// Of the pieces on hand, `ordered` are for open orders, `held` are set aside for listings, and the
// rest are `free`. That's negative while more is ordered or on display than there is.
data Item is Json, Row {
  id: Id<Items>,
  sku: Text,
  name: Text,
  on_hand: Int,
  ordered: Int,
  held: Int,
  free: Int,
}

fn counted_items(staff: Warehouse) -> sql.Rows<Item> {
  listings = access.visible_listings(staff.caller)
  """
    select item.*, total.held, on_hand - ordered - total.held as free
    from {access.items(staff)}, lateral (
      select coalesce(sum(listing.held * pieces), 0)::bigint as held
      from {access.parts_of(listings)} join {listings} on listing.id = listing_id
      where item_id = item.id) total
    """
}

fn add_item(_: Seller, edit tx: Tx, new: NewItem) -> Created<Item> {
  turn = access.take_turn(edit tx)
  added = tx.execute_one<Item>("""
    insert into {access.stock(turn)} (sku, name) values ({new.sku}, {new.name})
    on conflict (sku) do nothing returning *, 0 as held, 0 as free
    """)
  Created(added else fail error.conflict("Another item has that SKU.", code: "sku_taken"))
}

fn list_items(staff: Warehouse, paging: Paging) -> Page<Item> {
  db.page<Item>(counted_items(staff), "id", paging.page())
}

fn show_item(staff: Warehouse, edit tx: Tx, id: Int) -> Item {
  error.found(tx.find<Item>(counted_items(staff), id))
}

type Kind = receipt | breakage
Kind is Json, Row

type PiecesMoved = Int where 1 <= it <= max_on_hand
data NewMovement is Json { pieces: PiecesMoved, note: Name? = none }

fn record_receipt(staff: Warehouse, edit tx: Tx, id: Int, new: NewMovement) -> Item {
  record(staff, edit tx, id, :receipt, new)
}

fn record_breakage(staff: Warehouse, edit tx: Tx, id: Int, new: NewMovement) -> Item {
  record(staff, edit tx, id, :breakage, new)
}

fn record(staff: Warehouse, edit tx: Tx, id: Int, kind: Kind, new: NewMovement) -> Item {
  turn = access.take_turn(edit tx)
  item = show_item(staff, edit tx, id)
  on_hand = match kind {
    :receipt => item.on_hand + new.pieces
    :breakage => item.on_hand - new.pieces
  }

  if on_hand < 0 {
    fail error.conflict("Only {item.on_hand} are on the shelf.", code: "not_on_hand")
  }

  if on_hand > max_on_hand {
    fail error.conflict(
      "The shelf holds at most {max_on_hand} of an item.",
      code: "too_many_pieces",
    )
  }

  tx.must_change("update {access.stock(turn)} set on_hand = {on_hand} where id = {id}")
  tx.execute("""
    insert into {access.movements(staff)} (item_id, kind, pieces, note, recorded_by)
    values ({id}, {kind}, {new.pieces}, {new.note}, {access.account_id(staff.caller)})
    """)

  match kind {
    :receipt => schedule.request_division(edit tx, turn)
    :breakage => schedule.after_loss(edit tx, turn, [id])
  }

  show_item(staff, edit tx, id)
}

data Movement is Json, Row {
  id: Int,
  kind: Kind,
  pieces: Int,
  note: Text?,
  recorded_by: Int,
  recorded_at: Moment,
}

fn list_movements(staff: Warehouse, edit tx: Tx, id: Int, paging: Paging) -> Page<Movement> {
  _ = error.found(tx.one<Int>("select id from {access.items(staff)} where id = {id}"))
  tx.page<Movement>(access.movements(staff).where("item_id = {id}"), "id", paging.page())
}
