// Orders, as storefronts report them. Each is for one listing, and keeps its own copy of the pieces
// that it needs, since the listing's contents may change later.
import error
import json { Json }
import sql { Row }
import server/db { Page, Tx }
import server/http
import server/row
import server/row_ids { Id }
import server/verbs { Verbs }
import ./access { Caller, Orders, SalesDesk, Storefront, Turn, Warehouse }
import ./counts { Counts, PlacedOrder, Refusal, Status }
import ./fields { Code, Paging }
import ./offers { Offer }
import ./pieces { Contents, ItemId, Part, Stock }
import ./schedule
import ./shelf

pub fn add_routes(edit router: http.Router<Text>) {
  // An order's reference does the job of an idempotency key, and never expires.
  router.with(shelf.route_options, group => {
    group.change("POST /orders", report_order, key: :ignored)
  })

  router.query("GET /orders", list_orders)
  router.query("GET /orders/:id", show_order)
  router.change("POST /orders/:id/cancel", cancel)
  router.change("POST /orders/:id/ship", ship)
}

// ## Reading

// The pieces of one item in a whole order.
data ItemTotal is Json, Row { item_id: ItemId, pieces: Int }

// `oversold` is the units that weren't held for its listing, and `unfillable` is those that the
// available stock couldn't make. That's none if an older build recorded the order.
data Order is Row {
  id: Id<Orders>,
  storefront_id: Int,
  reference: Text,
  listing_id: Int,
  quantity: Int,
  oversold: Int,
  unfillable: Int?,
  status: Status,
  pieces: json.AsText<List<ItemTotal>>,
  reported_at: Moment,
}

Order is Json { writes_null = true }

fn with_pieces(orders: sql.Rows<Orders>) -> sql.Rows<Order> {
  """
    select orders.*, coalesce((
      select jsonb_agg(jsonb_build_object('item_id', item_id, 'pieces', pieces) order by item_id)
      from {access.order_parts_of(orders)} where order_id = orders.id), '[]') as pieces
    from {orders}
    """
}

data Filter is http.Query {
  storefront_id: Int? = none,
  status: Status? = none,
  reference: Code? = none,
}

fn list_orders(caller: Caller, edit tx: Tx, filter: Filter, paging: Paging) -> Page<Order> {
  var rows = access.visible_orders(caller)
  if filter.storefront_id is some(id) { rows = rows.where("storefront_id = {id}") }
  if filter.status is some(status) { rows = rows.where("status = {status}") }
  if filter.reference is some(reference) { rows = rows.where("reference = {reference}") }
  tx.page<Order>(with_pieces(rows), "id", paging.page())
}

fn show_order(caller: Caller, edit tx: Tx, id: Int) -> Order {
  error.found(tx.find<Order>(with_pieces(access.visible_orders(caller)), id))
}

// ## The counts of an order's items

data CountRow is Row { id: ItemId, on_hand: Int, ordered: Int }

fn load_counts(edit tx: Tx, turn: Turn, item_ids: [ItemId]) -> Counts {
  rows = tx.all<CountRow>(
    "select id, on_hand, ordered from {access.stock(turn)} where id = any({item_ids})"
  )
  Counts {
    on_hand: Stock { counts: Map.of(rows, item => (item.id, item.on_hand)) },
    ordered: Stock { counts: Map.of(rows, item => (item.id, item.ordered)) },
  }
}

fn save_counts(edit tx: Tx, turn: Turn, changed: Counts) {
  ids = changed.ordered.counts.keys()
  (on_hand, ordered) =
    (ids.map(id => changed.on_hand.count(id)), ids.map(id => changed.ordered.count(id)))
  tx.execute("""
    update {access.stock(turn)} set (on_hand, ordered) = (
      select given.on_hand, given.ordered
      from unnest({ids}::bigint[], {on_hand}::bigint[], {ordered}::bigint[]) given (id, on_hand, ordered)
      where given.id = item.id)
    where id = any({ids})
    """)
}

// ## Reporting

type Quantity = Int where 1 <= it <= 100_000
data NewOrder is Json { reference: Code, listing_id: Int, quantity: Quantity }

fn report_order(storefront: Storefront, edit tx: Tx, new: NewOrder) -> http.Response {
  turn = access.take_turn(edit tx)
  if earlier_report(storefront, edit tx, new) is some(order) {
    return http.json(200, json.encode(order))
  }

  (oversold, is_within_offer) = take_from_offer(storefront, edit tx, turn, new)
  contents = load_contents(edit tx, turn, new.listing_id)
  (placed, unfillable) = set_pieces_aside(edit tx, turn, contents, new.quantity)
  id = insert_order(storefront, edit tx, turn, new, oversold, unfillable)
  insert_pieces(edit tx, turn, id, placed)

  // An order within its offer takes the same pieces from the offers as from the stock, so they
  // still fit.
  if is_within_offer {
    schedule.request_division(edit tx, turn)
  } else {
    schedule.after_loss(edit tx, turn, contents.keys())
  }

  http.json(201, json.encode(show_order(storefront.caller, edit tx, id)))
}

// Returns the order if it has been reported before, and fails if another has its reference.
fn earlier_report(storefront: Storefront, edit tx: Tx, new: NewOrder) -> Order? {
  reported = with_pieces(access.visible_orders(storefront.caller))
  earlier = try tx.one<Order>("select * from {reported} where reference = {new.reference}")
  if earlier.listing_id != new.listing_id or earlier.quantity != new.quantity {
    fail error.conflict("A different order has that reference.", code: "reference_taken")
  }

  earlier
}

// Returns the units that were oversold, and whether the whole order was on offer.
fn take_from_offer(storefront: Storefront, edit tx: Tx, turn: Turn, new: NewOrder) -> (Size, Bool) {
  listings = access.own_listings(storefront, turn)
  before = error.found(tx.one<Offer>("select * from {listings} where id = {new.listing_id}"))
  (after, oversold) = before.sold(new.quantity)
  tx.must_change(
    "update {listings} set offered = {after.offered}, held = {after.held} where id = {new.listing_id}"
  )
  (oversold, new.quantity <= before.offered)
}

fn load_contents(edit tx: Tx, turn: Turn, listing_id: Int) -> Contents {
  parts = tx.all<Part>(
    "select item_id, pieces from {access.all_parts(turn)} where listing_id = {listing_id}"
  )
  Map.of(parts, part => (part.item_id, part.pieces))
}

// Also returns the units that are unfillable.
fn set_pieces_aside(
  edit tx: Tx,
  turn: Turn,
  contents: Contents,
  quantity: Size,
) -> (PlacedOrder, Size) {
  var counts = load_counts(edit tx, turn, contents.keys())
  unfillable = counts.unfillable(contents, quantity)
  placed = counts.place(contents, quantity)
  save_counts(edit tx, turn, counts)
  (placed, unfillable)
}

// Returns its id.
fn insert_order(
  storefront: Storefront,
  edit tx: Tx,
  turn: Turn,
  new: NewOrder,
  oversold: Size,
  unfillable: Size,
) -> Int {
  row.required(tx.execute_one<Int>("""
    insert into {access.all_orders(turn)}
      (storefront_id, reference, listing_id, quantity, oversold, unfillable)
    values (
      {access.account_id(storefront.caller)}, {new.reference}, {new.listing_id}, {new.quantity},
      {oversold}, {unfillable})
    returning id
    """))
}

data OrderPart is Row { order_id: Int, item_id: ItemId, pieces: Int }

fn insert_pieces(edit tx: Tx, turn: Turn, order_id: Int, placed: PlacedOrder) {
  rows = placed.pieces.counts.map((item_id, pieces) => OrderPart { order_id, item_id, pieces })
  _ = tx.insert_all(access.all_order_parts(turn), rows)
}

// ## Closing

data NoFields is Json {}

// Any body but an empty object gets a 400, since it may be asking for part of the order.
//
// A handler takes its body twice for this. No body at all is fine too, but that isn't JSON, so the
// bytes show whether there is one. If so, reading `fields` refuses it as any other route would.
fn check_whole_order(body: http.Body, fields: http.Later<NoFields>) {
  if not body.bytes.is_empty() { _ = fields.read() }
}

// The pieces become free, and don't go back to the listing, whose contents may have changed.
fn cancel(
  desk: SalesDesk,
  edit tx: Tx,
  id: Int,
  body: http.Body,
  fields: http.Later<NoFields>,
) -> Order {
  check_whole_order(body, fields)
  close(desk.caller, edit tx, id, Counts.cancel)
}

fn ship(
  staff: Warehouse,
  edit tx: Tx,
  id: Int,
  body: http.Body,
  fields: http.Later<NoFields>,
) -> Order {
  check_whole_order(body, fields)
  close(staff.caller, edit tx, id, Counts.ship)
}

fn close(
  caller: Caller,
  edit tx: Tx,
  id: Int,
  rule: fn(edit Counts, edit PlacedOrder) fails Refusal,
) -> Order {
  turn = access.take_turn(edit tx)
  before = show_order(caller, edit tx, id)
  var order = PlacedOrder {
    status: before.status,
    pieces: Stock { counts: Map.of(before.pieces.value, total => (total.item_id, total.pieces)) },
  }

  var counts = load_counts(edit tx, turn, order.pieces.counts.keys())
  rule(edit counts, edit order) catch refusal { fail conflict_for(refusal) }
  if order.status == before.status { return before }

  save_counts(edit tx, turn, counts)
  tx.must_change("update {access.all_orders(turn)} set status = {order.status} where id = {id}")

  // Shipped pieces were already out of the available stock, so no offer changes.
  if order.status == :canceled { schedule.request_division(edit tx, turn) }
  Order { ..before, status: order.status }
}

fn conflict_for(refusal: Refusal) -> error.Error {
  match refusal {
    :already_shipped =>
      error.conflict("It has been shipped. Record a return as a receipt.", code: "already_shipped")
    :already_canceled => error.conflict("It has been canceled.", code: "already_canceled")
    :not_on_hand(item) =>
      error.conflict("Too few of item {item} are on the shelf.", code: "not_on_hand")
  }
}
