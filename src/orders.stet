// Orders, as storefronts report them. Each is for one listing, and keeps its own copy of the pieces
// that it needs, since the listing's contents may change later.
import error
import json { Json }
import sql { Row }
import server/db { Page, Tx }
import server/http
import server/row
import server/row_ids { Id }
import server/verbs { Verbs }
import ./access { Caller, Orders, SalesDesk, Storefront, Warehouse }
import ./division
import ./fields { Code, Paging }
import ./offers { Offer }
import ./pieces { ItemId }

pub fn add_routes(edit router: http.Router<Text>) {
  // An order's reference does the job of an idempotency key, and never expires.
  router.with(division.route_options, group => {
    group.change("POST /orders", report_order, key: :ignored)
  })

  router.query("GET /orders", list_orders)
  router.query("GET /orders/:id", show_order)
  router.change("POST /orders/:id/cancel", cancel)
  router.change("POST /orders/:id/ship", ship)
}

// ## Reading

type Status = open | shipped | canceled
Status is Json, Row

// `pieces` is for the whole order, and not for one unit.
data Part is Json, Row { item_id: ItemId, pieces: Int }

data Order is Json, Row {
  id: Id<Orders>,
  storefront_id: Int,
  reference: Text,
  listing_id: Int,
  quantity: Int,
  oversold: Int,
  status: Status,
  pieces: json.AsText<List<Part>>,
  reported_at: Moment,
}

fn with_pieces(orders: sql.Rows<Orders>) -> sql.Rows<Order> {
  """
    select orders.*, coalesce((
      select jsonb_agg(jsonb_build_object('item_id', item_id, 'pieces', pieces) order by item_id)
      from {access.order_parts_of(orders)} where order_id = orders.id), '[]') as pieces
    from {orders}
    """
}

data Filter is http.Query { status: Status? = none, reference: Code? = none }

fn list_orders(caller: Caller, edit tx: Tx, filter: Filter, paging: Paging) -> Page<Order> {
  var rows = access.visible_orders(caller)
  if filter.status is some(status) { rows = rows.where("status = {status}") }
  if filter.reference is some(reference) { rows = rows.where("reference = {reference}") }
  tx.page<Order>(with_pieces(rows), "id", paging.page())
}

fn show_order(caller: Caller, edit tx: Tx, id: Int) -> Order {
  error.found(tx.find<Order>(with_pieces(access.visible_orders(caller)), id))
}

// ## Reporting

type Quantity = Int where 1 <= it <= 100_000
data NewOrder is Json { reference: Code, listing_id: Int, quantity: Quantity }

fn report_order(storefront: Storefront, edit tx: Tx, new: NewOrder) -> http.Response {
  turn = access.take_turn(edit tx)
  reported = with_pieces(access.visible_orders(storefront.caller))
  if tx.one<Order>("select * from {reported} where reference = {new.reference}") is some(earlier) {
    if earlier.listing_id != new.listing_id or earlier.quantity != new.quantity {
      fail error.conflict("A different order has that reference.", code: "reference_taken")
    }

    return http.json(200, json.encode(earlier))
  }

  listings = access.own_listings(storefront, turn)
  offer = error.found(tx.one<Offer>("select * from {listings} where id = {new.listing_id}"))
  (after, oversold) = offer.sold(new.quantity)
  tx.must_change(
    "update {listings} set offered = {after.offered}, held = {after.held} where id = {new.listing_id}"
  )

  id = row.required(tx.execute_one<Int>("""
    insert into {access.all_orders(turn)} (storefront_id, reference, listing_id, quantity, oversold)
    values (
      {access.account_id(storefront.caller)}, {new.reference}, {new.listing_id}, {new.quantity},
      {oversold})
    returning id
    """))
  parts = tx.all<Part>("""
    select item_id, pieces * {new.quantity} as pieces from {access.all_parts(turn)}
    where listing_id = {new.listing_id}
    """)
  for part in parts {
    tx.execute("""
      insert into {access.all_order_parts(turn)} (order_id, item_id, pieces)
      values ({id}, {part.item_id}, {part.pieces})
      """)
    tx.must_change(
      "update {access.stock(turn)} set ordered = ordered + {part.pieces} where id = {part.item_id}"
    )
  }

  // An order within its offer takes the same pieces from the offers as from the stock, so they
  // still fit.
  if new.quantity <= offer.offered {
    division.request(edit tx, turn)
  } else {
    division.after_loss(edit tx, turn, parts.map(part => part.item_id))
  }

  http.json(201, json.encode(show_order(storefront.caller, edit tx, id)))
}

// ## Closing
// An order is closed once. Closing it again in the same way changes nothing, so a retry is safe.

// The pieces become free, and don't go back to the listing, whose contents may have changed.
fn cancel(desk: SalesDesk, edit tx: Tx, id: Int) -> Order {
  turn = access.take_turn(edit tx)
  order = show_order(desk.caller, edit tx, id)
  match order.status {
    :open => {}
    :canceled => return order
    :shipped => fail error.conflict(
      "It has been shipped. Record a return as a receipt.",
      code: "already_shipped",
    )
  }

  for part in order.pieces.value {
    tx.must_change(
      "update {access.stock(turn)} set ordered = ordered - {part.pieces} where id = {part.item_id}"
    )
  }

  tx.must_change("update {access.all_orders(turn)} set status = 'canceled' where id = {id}")
  division.request(edit tx, turn)
  Order { ..order, status: :canceled }
}

// The pieces were already out of the available stock, so no offer changes.
fn ship(staff: Warehouse, edit tx: Tx, id: Int) -> Order {
  turn = access.take_turn(edit tx)
  order = show_order(staff.caller, edit tx, id)
  match order.status {
    :open => {}
    :shipped => return order
    :canceled => fail error.conflict("It has been canceled.", code: "already_canceled")
  }

  for part in order.pieces.value {
    changed = tx.execute_and_count("""
      update {access.stock(turn)}
      set on_hand = on_hand - {part.pieces}, ordered = ordered - {part.pieces}
      where id = {part.item_id} and on_hand >= {part.pieces}
      """)
    if changed == 0 {
      fail error.conflict("Too few of item {part.item_id} are on the shelf.", code: "not_on_hand")
    }
  }

  tx.must_change("update {access.all_orders(turn)} set status = 'shipped' where id = {id}")
  Order { ..order, status: :shipped }
}
