// Scenes, which run the whole server. scene.tests has their helpers.
import json
import tasks
import server/access_test { Customer }
import server/request_search
import server/scenarios { TestClient, anonymous }
import server/test_db
import server/two_worlds
import ./scenes/market
import ./scenes/scene {
  add_account, add_item, add_listing, add_storefronts, close, confirm, confirm_at, offered,
  open_listing, put_contents, record, report, seller, wait_for_division, with_server,
}

with scenarios
with Keys, KeyChecks = scene.test_keys()

// ## Accounts and items

test "only the seller hands out tokens, and a new token ends the last one" {
  with_server(() => {
    staff = add_account("민준", "warehouse")
    path = "/accounts/{staff.id}/token"
    expect seller().get("/accounts").text_at("items.1.name") == "민준"
    expect anonymous().post(path, "").status() == 401
    expect staff.client.post(path, "").status() == 403
    expect seller().post(path, "").status() == 201
    expect staff.client.post(path, "").status() == 401
  })
}

test "the first account gets no token, since one couldn't end ADMIN_TOKEN" {
  with_server(() => {
    refusal = seller().post("/accounts/1/token", "")
    expect refusal.status() == 409 and refusal.text_at("code") == "token_is_a_setting"
    expect seller().get("/accounts").status() == 200
  })
}

type AccountAt = Int where 0 <= it <= 3

test "however tokens are replaced, each account has just one that works" (
  replaced: [AccountAt; 5],
) {
  with_server(() => {
    var accounts = [scene.Account { id: 1, client: seller() }]
      + Role.all.map(role => add_account(role.name, role.name))
    var ended = List<TestClient>()
    for at in replaced {
      reply = accounts[0].client.post("/accounts/{accounts[at].id}/token", "")
      expect reply.status() == 201 or at == 0
      if reply.status() == 201 {
        client = scene.with_token("holder {ended.size}", reply.text_at("token"))
        ended.push(replace(edit accounts[at].client, client))
      }
    }

    for account in accounts { expect account.client.get("/listings").status() == 200 }
    for client in ended { expect client.get("/listings").status() == 401 }
  })
}

test "an item has a SKU of its own, and a name in any language" {
  with_server(() => {
    body = `{"sku":"SOAP-1","name":"쌀겨 비누"}`
    expect add_account("민준", "warehouse").client.post("/items", body).status() == 403
    expect seller().post("/items", body).text_at("name") == "쌀겨 비누"
    expect seller().post("/items", body).status() == 409
    expect seller().post("/items", `{"sku":"비누","name":"비누"}`).status() == 400
    expect seller().post("/items", `{"sku":"NUL","name":"a\u0000"}`).status() == 400
  })
}

// ## Receipts and breakage

test "warehouse staff record receipts and breakage, and each leaves a record" {
  with_server(() => {
    (staff, soap) = (add_account("민준", "warehouse"), add_item("SOAP", 0))
    expect staff.client.post("/items/{soap}/receipts", `{"pieces":10}`).int_at("on_hand") == 10

    broken = staff.client.post("/items/{soap}/breakage", `{"pieces":3,"note":"파손"}`)
    expect broken.int_at("on_hand") == 7

    movements = staff.client.get("/items/{soap}/movements")
    expect movements.int_at("items.size") == 2
    expect movements.text_at("items.1.kind") == "breakage"
    expect movements.text_at("items.1.note") == "파손"
    expect movements.int_at("items.1.recorded_by") == staff.id

    shop = add_account("Naver", "storefront").client
    expect shop.post("/items/{soap}/receipts", `{"pieces":10}`).status() == 403
    expect shop.get("/items").status() == 403
  })
}

test "the count on the shelf stays in range" {
  with_server(() => {
    soap = add_item("SOAP", 5)
    expect record(soap, "breakage", 6).status() == 409
    expect record(soap, "breakage", 0).status() == 400
    expect record(soap, "receipts", -1).status() == 400
    expect record(soap, "receipts", 999_999_996).status() == 409
    expect record(soap, "receipts", 999_999_995).int_at("on_hand") == 1_000_000_000
    expect record(soap, "breakage", 1_000_000_000).int_at("on_hand") == 0
    expect record(soap + 1, "receipts", 1).status() == 404
  })
}

test "when several people record breakage at once, no piece breaks twice" {
  with_server(() => {
    soap = add_item("SOAP", 5)
    statuses = tasks.map_index(4, _ => record(soap, "breakage", 2).status())
    expect statuses.sorted() == [200, 200, 409, 409]
    expect seller().get("/items").int_at("items.0.on_hand") == 1
  })
}

test "a receipt that's retried under its key counts once, even if a reply is lost" {
  with_server(() => {
    (client, soap) = (seller().with_header("idempotency-key", "k"), add_item("SOAP", 0))
    _ = simulate(only: [:lost_reply], () => client.post("/items/{soap}/receipts", `{"pieces":4}`))
    expect client.post("/items/{soap}/receipts", `{"pieces":4}`).status() == 200
    expect seller().get("/items/{soap}").int_at("on_hand") == 4
  })
}

// ## Bottlenecks

test "the seller sees which shared item limits the most listings" {
  with_server(() => {
    (naver, coupang) = add_storefronts()
    (soap, box) = (add_item("SOAP", 300), add_item("BOX", 4))
    _ = add_listing(naver, "SINGLE", [(soap, 1)])
    gifts = [naver, coupang].map(shop => add_listing(shop, "GIFT", [(soap, 3), (box, 1)]))
    expect seller().get("/bottlenecks").json_at("items.0")
      == json.object()
        .put("item_id", box)
        .put("sku", "BOX")
        .put("name", "BOX")
        .put("available", 4)
        .put("listings_using", 2)
        .put("listings_limited", 2)
        .put("limited_listing_ids", gifts)
        .finish()

    _ = record(box, "receipts", 500)
    after = seller().get("/bottlenecks")
    expect after.int_at("items.size") == 1 and after.text_at("items.0.sku") == "SOAP"
    expect after.int_at("items.0.listings_limited") == 3
    expect naver.client.get("/bottlenecks").status() == 403
  })
}

test "gifts that have no box are limited by it, even if a best seller is short of their soap" {
  with_server(() => {
    naver = add_account("Naver", "storefront")
    (soap, box) = (add_item("SOAP", 0), add_item("BOX", 1))
    single = add_listing(naver, "SINGLE", [(soap, 1)])
    gifts = ["A", "B", "C"].map(code => add_listing(naver, code, [(soap, 1), (box, 1)]))
    _ = report(naver, "N-1", single, 600)
    _ = record(soap, "receipts", 700)
    wait_for_division()
    expect offered([single] + gifts) == [99, 1, 0, 0]

    worst = seller().get("/bottlenecks")
    expect worst.text_at("items.0.sku") == "BOX" and worst.int_at("items.0.listings_limited") == 3
  })
}

// ## The whole service

test "slow storefronts never have more on display or unreported than is held for them" {
  set_time_limit(5m)
  seed = u64(each(1, 2, 3, 4))
  with_server(() => {
    var played = market.open(seed)
    for _ in 0..6 {
      for _ in 0..70 { played.step() }
      played.settle()
      played.restock()
    }

    expect played.reached == Set.of(market.Rarity.all)
  })
}

test "slow storefronts are as safe while the seller keeps changing max_offer and top_up_at" {
  set_time_limit(5m)
  seed = u64(each(5, 6))
  with_server(() => {
    var played = market.open(seed)
    for _ in 0..6 {
      for _ in 0..7 {
        played.change_limits()
        for _ in 0..10 { played.step() }
      }

      played.settle()
      played.restock()
    }
  })
}

test "a move never leaves a slow storefront with units on display or sales that it can't report" {
  set_time_limit(5m)
  seed = u64(each(7, 8))
  with_server(() => {
    var played = market.open(seed), outcomes = Set<market.MoveOutcome>()
    for _ in 0..5 {
      for _ in 0..10 {
        for _ in 0..6 { played.step() }
        outcomes.add(played.try_move())
      }

      played.settle()
      played.restock()
    }

    expect outcomes == Set.of(market.MoveOutcome.all)
  })
}

fn set_up_storefront(name: Str) -> Customer {
  (shop, item) = (add_account(name, "storefront"), add_item(name, 10))
  for code in ["{name}-1", "{name}-2"] {
    listing = open_listing(shop, code, [(item, 1)])
    _ = report(shop, code, listing, 1)
    _ = confirm(shop, listing, 0)
  }

  // There's none of this item, so the listing holds nothing, and its contents may change.
  sold_out = add_item("{name}-0", 0)
  empty = add_listing(shop, "{name}-0", [(sold_out, 1)])
  expect put_contents(empty, [(sold_out, 2)]).status() == 200

  for path in ["/listings", "/orders"] {
    _ = shop.client.get("{path}?after={shop.client.get("{path}?limit=1").text_at("next")}")
  }

  warehouse = add_account("{name}-staff", "warehouse").client
  Customer {
    people: [shop.client],
    staff: [seller(), warehouse],
    refused: [
      (warehouse, "GET /accounts /bottlenecks /shortfalls"),
      (
        warehouse,
        "POST PUT PATCH DELETE /* except /items/:id/receipts /items/:id/breakage /orders/:id/ship",
      ),
    ],

    // The database lets go of held stock for a confirmation or an order, whoever records it.
    never_changes: [
      (
        [seller(), warehouse],
        "select id, last_displayed, confirmed_at from listing where confirmed_at is not null",
      ),
      ([seller(), warehouse], "select id from orders"),
    ],
    staff_only: [
      "/accounts/*",
      "/items/*",
      "/bottlenecks",
      "/shortfalls",
      "POST /listings",
      "PATCH /listings/:id",
      "PUT /listings/:id/contents",
      "POST /orders/:id/ship",
    ],
  }
}

// This finds each route by itself, including any that's added later.
test "each route keeps storefronts apart" {
  set_time_limit(10m)
  access_test.run(with_server, set_up_storefront, read_rows: test_db.rows)
}

// A route that breaks one of the database's rules gets a 500, which this looks for. It has
// 128 seeds, so each is kept short.
test "no run of requests breaks a rule" (seed: request_search.Seed) {
  set_time_limit(10m)
  request_search.run(with_server, seed, set_up_storefront, requests: 60)
}

// Shared stock shows that others are selling, but not what they call a listing or an order.
test "a storefront can't tell another's codes, titles or references" {
  set_time_limit(10m)
  two_worlds.run(with_server, worlds => {
    (naver, coupang) = add_storefronts()
    soap = add_item("SOAP", 20)
    own = open_listing(coupang, "OWN", [(soap, 1)])
    _ = worlds.secretly_either(
      owner: naver.client,
      outsiders: [coupang.client, anonymous()],
      () => report(naver, "SECRET-1", add_listing(naver, "SECRET-1", [(soap, 1)]), 1),
      () => report(naver, "SECRET-2", add_listing(naver, "SECRET-2", [(soap, 1)]), 1),
    )
    wait_for_division()

    // These guess the reference, and name Naver's listing and order.
    _ = report(coupang, "SECRET-1", own, 2)
    _ = report(coupang, "SECRET-2", own + 1, 1)
    _ = confirm_at(coupang, own + 1, 0, 0)
    _ = close(coupang.client, 1, "cancel")
    worlds.also_get([
      "/orders?reference=SECRET-2",
      "/orders?storefront_id={naver.id}",
      "/listings?storefront_id={naver.id}",
    ])
  })
}
