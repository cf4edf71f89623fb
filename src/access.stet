// Who is calling, and which rows they may reach. A statement takes each table from one of these
// functions, so a handler can't forget the rule.

import error
import json { Json }
import keys
import sql { Row }
import server/auth
import server/db { Tx }
import server/http
import server/jobs_sql
import server/row
import server/row_ids
import server/tables
import server/verbs

// ## Callers

// In order of rank, since the library knows a role by its number.
pub type Role = storefront | warehouse | seller
pub Role is Json
pub Role is Row

pub type Caller = http.SignedIn<Text>
pub type Seller = http.Staff<Text>

// Warehouse staff, or the seller.
pub type Warehouse = verbs.HasRole<Text, 1>

// A storefront's own account. The seller can't act as one, since only a storefront knows what it
// has sold and what it's displaying.
pub check Storefront { pub readonly caller: Caller }

pub Storefront is verbs.Caller<Text> {
  checks = ["storefront"]
  fn admit(take by: Caller, _given: (), edit _tx: verbs.NoDatabase) -> Storefront {
    if by.role != Int(Role.storefront) { fail error.forbidden() }
    Storefront { caller: by }
  }
}

// A storefront or the seller, but not the warehouse.
pub check SalesDesk { pub readonly caller: Caller }

pub SalesDesk is verbs.Caller<Text> {
  checks = ["storefront or seller"]

  fn admit(take by: Caller, _given: (), edit _tx: verbs.NoDatabase) -> SalesDesk {
    if by.role == Int(Role.warehouse) { fail error.forbidden() }
    SalesDesk { caller: by }
  }
}

// The first migration adds this account, which is the seller's.
pub const admin_id = 1

data TokenOwner is Row { id: Int, role: Role }

// The admin's token is a setting. Every other is stored, as its hash.
pub fn sign_in(request: http.SignInRequest, admin_token: keys.Key) -> auth.SignIn<Text> {
  proof = auth.verify_key("ADMIN_TOKEN", request.bearer(), admin_token) catch e {
    return auth.key_unavailable(e)
  }

  if proof is not none {
    return auth.by_proof_lookup(proof, _ => :found("{admin_id}", Int(Role.seller)))
  }

  auth.by_hash(request.bearer(), hash => {
    owner = Accounts.whole().find_by_token<TokenOwner>("token_hash", hash) else return :unknown
    :found("{owner.id}", Int(owner.role))
  })
}

pub fn account_id(caller: Caller) -> Int {
  caller.id.to_int() else panic("sign_in only returns the ids of accounts")
}

// A storefront sees only its own listings and orders.
fn sees_every_storefront(caller: Caller) -> Bool { caller.role >= Int(Role.warehouse) }

// ## Taking turns

type Shelf {}
Shelf is tables.Shared { name = "shelf" }

// Shows that a transaction holds the shelf's lock. Bundles tie items together, so one lock covers
// all of the stock. Only a Turn gives rows in which a quantity can be changed.
pub check Turn {}

// Call this before reading anything that the change depends on.
pub fn take_turn(edit tx: Tx) -> Turn {
  _ = row.required(tx.one<Int>("select id from {Shelf.rows()} for update"))
  Turn {}
}

// ## Accounts

pub type Accounts {}

Accounts is tables.Shared {
  name = "account"
  fixed = ["role"]
}

pub fn accounts(_: Seller) -> sql.Writable<Accounts, sql.Everyone> { Accounts.rows() }

// ## Items

pub type Items {}

// Only the database writes the tally, which it checks the server's counts against.
Items is tables.Shared {
  name = "item"
  fixed = ["tallied_on_hand", "tallied_ordered", "tallied_offered", "tallied_held"]
}

pub Items is row_ids.Table {
  Key = Int
  fn column() -> row_ids.Column { Items.whole().ids_in("id") }
}

pub fn items(_: Warehouse) -> sql.Rows<Items> { Items.rows().read_only() }
pub fn stock(_: Turn) -> sql.Writable<Items, sql.Everyone> { Items.rows() }

pub type Movements {}
Movements is tables.Shared { name = "movement" }

pub fn movements(_: Warehouse) -> sql.Writable<Movements, sql.Everyone> { Movements.rows() }

// ## Listings

pub type Listings {}
Listings is tables.Shared { name = "listing" }

pub Listings is row_ids.Table {
  Key = Int
  fn column() -> row_ids.Column { Listings.whole().ids_in("id") }
}

pub fn visible_listings(caller: Caller) -> sql.Rows<Listings> {
  if sees_every_storefront(caller) { return Listings.rows().read_only() }
  Listings.rows().where("storefront_id = {account_id(caller)}").read_only()
}

// A write to these can't move a listing to another storefront.
pub fn own_listings(storefront: Storefront, _: Turn) -> sql.Writable<Listings, sql.Everyone> {
  Listings.rows().restrict_to("storefront_id = {account_id(storefront.caller)}")
}

pub fn all_listings(_: Turn) -> sql.Writable<Listings, sql.Everyone> { Listings.rows() }

pub type ListingParts {}
ListingParts is tables.Shared { name = "listing_part" }

pub fn parts_of(listings: sql.Rows<Listings>) -> sql.Rows<ListingParts> {
  ListingParts.rows().where("listing_id in (select id from {listings})").read_only()
}

pub fn all_parts(_: Turn) -> sql.Writable<ListingParts, sql.Everyone> { ListingParts.rows() }

// ## Orders

pub type Orders {}

Orders is tables.Shared {
  name = "orders"
  fixed = ["storefront_id", "reference", "listing_id", "quantity", "unfillable"]
}

pub Orders is row_ids.Table {
  Key = Int
  fn column() -> row_ids.Column { Orders.whole().ids_in("id") }
}

pub fn visible_orders(caller: Caller) -> sql.Rows<Orders> {
  if sees_every_storefront(caller) { return Orders.rows().read_only() }
  Orders.rows().where("storefront_id = {account_id(caller)}").read_only()
}

pub fn all_orders(_: Turn) -> sql.Writable<Orders, sql.Everyone> { Orders.rows() }

pub type OrderParts {}
OrderParts is tables.Shared { name = "order_part" }

pub fn order_parts_of(orders: sql.Rows<Orders>) -> sql.Rows<OrderParts> {
  OrderParts.rows().where("order_id in (select id from {orders})").read_only()
}

pub fn all_order_parts(_: Turn) -> sql.Writable<OrderParts, sql.Everyone> { OrderParts.rows() }

// ## Dividing the stock

// Has one row, which says when the next division is due.
pub type Schedule {}
Schedule is tables.Shared { name = "division" }

pub fn schedule(_: Turn) -> sql.Writable<Schedule, sql.Everyone> { Schedule.rows() }

// The row, but only if the next division is more than `time` away, so that one which a wrong clock
// has put off can be brought forward. No division is under way then, so this needs no Turn.
pub fn schedule_beyond(time: Duration) -> sql.Writable<Schedule, sql.Everyone> {
  Schedule.rows().where("due_at > clock_timestamp() + {time}")
}

pub fn schedule_times() -> jobs_sql.Times<Schedule, tables.Nobody> {
  jobs_sql.times(Schedule.whole(), "due_at", key: "id")
}

// The right to read every storefront's rows, as a division does.
pub check Survey {}

pub fn Turn.survey(self) -> Survey { Survey {} }
pub fn survey_for(_: Seller) -> Survey { Survey {} }

pub fn Survey.items(self) -> sql.Rows<Items> { Items.rows().read_only() }
pub fn Survey.orders(self) -> sql.Rows<Orders> { Orders.rows().read_only() }
pub fn Survey.parts(self) -> sql.Rows<ListingParts> { ListingParts.rows().read_only() }

// Those that want stock, or still hold some.
pub fn Survey.listings_in_play(self) -> sql.Rows<Listings> {
  Listings.rows().where("not is_paused or held > 0").read_only()
}
