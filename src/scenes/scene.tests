// Helpers for tests that run the real server beside an empty database, on a simulated network and
// clock.
import json
import keys { FakeKeys }
import sql
import server/db
import server/scenarios { Reply, TestClient, as_user, wait }
import server/test_db
import /src/database
import /src/main

// ## The server and its database

const admin_token: Str = "the admin's token for tests"

// The test database accepts any client, so its password is empty.
pub fn test_keys() -> FakeKeys {
  FakeKeys.with_keys([("DATABASE_URL", "".bytes), ("ADMIN_TOKEN", admin_token.bytes)])
}

pub fn with_server(steps: fn()) { test_db.run(main.main, database.Migrations.steps, steps) }

// Sends the statements straight to the scene's database, in one transaction. Returns how many rows
// each of them changed.
pub fn execute(statements: [sql.Statement]) -> List<Int> {
  with db.Pool = db.new_pool(), db.Db = test_db.of_scene() {
    db.transaction(tx => statements.map(statement => tx.execute_and_count(statement)))
  }
}

// A refused request's status and code, such as "409 code_taken".
pub fn refusal(reply: Reply) -> Text { "{reply.status()} {reply.text_at("code")}" }

// ## Accounts

pub fn with_token(name: Str, token: Str) -> TestClient {
  as_user(name).with_header("authorization", "Bearer {token}")
}

pub fn seller() -> TestClient { with_token("seller", admin_token) }

pub data Account { id: Int, client: TestClient }

// Gives an account that's already there a new token.
pub fn sign_in(name: Str, id: Int) -> Account {
  token = seller().post("/accounts/{id}/token", "").text_at("token")
  Account { id, client: with_token(name, token) }
}

pub fn add_account(name: Str, role: Str) -> Account {
  body = json.object().put("name", name).put("role", role).finish()
  sign_in(name, seller().post("/accounts", body).int_at("id"))
}

pub fn add_storefronts() -> (Account, Account) {
  (add_account("Naver", "storefront"), add_account("Coupang", "storefront"))
}

// ## Items

// `kind` is "receipts" or "breakage".
pub fn record(item: Int, kind: Str, pieces: Int) -> Reply {
  seller().post("/items/{item}/{kind}", json.object().put("pieces", pieces).finish())
}

pub fn record_and_wait(item: Int, kind: Str, pieces: Int) {
  expect record(item, kind, pieces).status() == 200
  wait_for_division()
}

pub fn add_item(sku: Str, pieces: Int) -> Int {
  body = json.object().put("sku", sku).put("name", sku).finish()
  id = seller().post("/items", body).int_at("id")
  if pieces > 0 { expect record(id, "receipts", pieces).status() == 200 }
  id
}

pub fn item_count(item: Int, name: Str) -> Int { seller().get("/items/{item}").int_at(name) }

// Each shortfall's item, and what's needed, available and short of it.
pub fn shortfalls(query: Str = "") -> List<List<Int>> {
  page = seller().get("/shortfalls{query}")
  List.filled_by(page.int_at("items.size"), at => {
    ["item_id", "needed", "available", "short"].map(name => page.int_at("items.{at}.{name}"))
  })
}

// ## Listings

// `contents` has each item's id, and its pieces in one unit.
pub fn contents_json(contents: [(Int, Int)]) -> Text {
  parts = contents.map(((item, pieces)) => {
    json.object().put("item_id", item).put("pieces", pieces).finish()
  })

  "[{parts.join(",")}]"
}

// `settings` has more of the body's members, such as `"max_offer":5`.
pub fn post_listing(shop: Account, code: Str, contents: [(Int, Int)], settings: Str = "") -> Reply {
  more = if settings.is_empty() { "" } else { ",{settings}" }
  seller().post(
    "/listings",
    """
      \{"storefront_id":{shop.id},"code":"{code}","title":"{code}","contents":{contents_json(contents)}{more}}
      """,
  )
}

pub fn add_listing(shop: Account, code: Str, contents: [(Int, Int)], settings: Str = "") -> Int {
  post_listing(shop, code, contents, settings).int_at("id")
}

// Adds a listing, and waits for its first offer.
pub fn open_listing(shop: Account, code: Str, contents: [(Int, Int)], settings: Str = "") -> Int {
  id = add_listing(shop, code, contents, settings)
  wait_for_division()
  id
}

// Naver's single and Coupang's, of one soap that has 20 on hand. Each is offered 10.
// Returns the ids of the soap and the two listings.
pub fn open_singles(naver: Account, coupang: Account) -> (Int, Int, Int) {
  soap = add_item("SOAP", 0)
  (a, b) = (add_listing(naver, "A", [(soap, 1)]), add_listing(coupang, "B", [(soap, 1)]))
  record_and_wait(soap, "receipts", 20)
  (soap, a, b)
}

pub fn change(listing: Int, settings: Str) -> Reply {
  seller().patch("/listings/{listing}", "\{{settings}}")
}

pub fn move_to(shop: Account, listing: Int, settings: Str = "") -> Reply {
  more = if settings.is_empty() { "" } else { ",{settings}" }
  change(listing, "\"storefront_id\":{shop.id}{more}")
}

pub fn set_paused(listing: Int, is_paused: Bool) -> Reply {
  seller().patch("/listings/{listing}", json.object().put("is_paused", is_paused).finish())
}

pub fn put_contents(listing: Int, contents: [(Int, Int)]) -> Reply {
  seller().put("/listings/{listing}/contents", "\{\"contents\":{contents_json(contents)}}")
}

// ## Offers

// Gives the server time to make a division that a change has asked for.
pub fn wait_for_division() { wait(2s) }

// The offer in a reply that shows one listing.
pub fn offered_and_held(listing: Reply) -> (Int, Int) {
  (listing.int_at("offer.offered"), listing.int_at("offer.held"))
}

fn offer_field(listings: [Int], name: Str) -> List<Int> {
  listings.map(id => seller().get("/listings/{id}").int_at("offer.{name}"))
}

// These read each listing's offer as it is now.
pub fn offered(listings: [Int]) -> List<Int> { offer_field(listings, "offered") }
pub fn held(listings: [Int]) -> List<Int> { offer_field(listings, "held") }
pub fn revisions(listings: [Int]) -> List<Int> { offer_field(listings, "revision") }

pub fn confirm_at(shop: Account, listing: Int, revision: Int, displayed: Int) -> Reply {
  body = json.object().put("revision", revision).put("displayed", displayed).finish()
  shop.client.post("/listings/{listing}/confirmations", body)
}

// Confirms `displayed` for the listing's current revision.
pub fn confirm(shop: Account, listing: Int, displayed: Int) -> Reply {
  revision = shop.client.get("/listings/{listing}").int_at("offer.revision")
  confirm_at(shop, listing, revision, displayed)
}

// ## Orders

pub fn report(shop: Account, reference: Str, listing: Int, quantity: Int) -> Reply {
  body =
    json.object().put("reference", reference).put("listing_id", listing).put("quantity", quantity)
  shop.client.post("/orders", body.finish())
}

// Returns a new order's `oversold` and `unfillable`, once the offers have followed it.
pub fn warnings(order: Reply) -> (Int, Int) {
  expect order.status() == 201
  wait_for_division()
  (order.int_at("oversold"), order.int_at("unfillable"))
}

// `how` is "cancel" or "ship".
pub fn close(client: TestClient, order: Int, how: Str) -> Reply {
  client.post("/orders/{order}/{how}", "")
}
