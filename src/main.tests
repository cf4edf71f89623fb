// Tests that search all of the routes. The folder scenes/ has those about each subject.
import server/access_test { Customer }
import server/request_search
import server/scenarios { anonymous }
import server/test_db
import server/two_worlds
import ./scenes/scene {
  add_account, add_item, add_listing, add_storefronts, close, confirm, confirm_at, open_listing,
  put_contents, report, seller, wait_for_division, with_server,
}

with scenarios
with Keys, KeyChecks = scene.test_keys()

fn set_up_storefront(name: Str) -> Customer {
  (shop, item) = (add_account(name, "storefront"), add_item(name, 10))
  for code in ["{name}-1", "{name}-2"] {
    listing = open_listing(shop, code, [(item, 1)])
    _ = report(shop, code, listing, 1)
    _ = confirm(shop, listing, 0)
  }

  // There's none of this item, so the listing holds nothing, and its contents may change.
  sold_out = add_item("{name}-0", 0)
  empty = add_listing(shop, "{name}-0", [(sold_out, 1)])
  expect put_contents(empty, [(sold_out, 2)]).status() == 200

  for path in ["/listings", "/orders"] {
    _ = shop.client.get("{path}?after={shop.client.get("{path}?limit=1").text_at("next")}")
  }

  warehouse = add_account("{name}-staff", "warehouse").client
  Customer {
    people: [shop.client],
    staff: [seller(), warehouse],
    refused: [
      (warehouse, "GET /accounts /bottlenecks /shortfalls"),
      (
        warehouse,
        "POST PUT PATCH DELETE /* except /items/:id/receipts /items/:id/breakage /orders/:id/ship",
      ),
    ],

    // The database lets go of held stock for a confirmation or an order, whoever records it.
    never_changes: [
      (
        [seller(), warehouse],
        "select id, last_displayed, confirmed_at from listing where confirmed_at is not null",
      ),
      ([seller(), warehouse], "select id from orders"),
    ],
    staff_only: [
      "/accounts/*",
      "/items/*",
      "/bottlenecks",
      "/shortfalls",
      "POST /listings",
      "PATCH /listings/:id",
      "PUT /listings/:id/contents",
      "POST /orders/:id/ship",
    ],
  }
}

// This finds each route by itself, including any that's added later.
test "each route keeps storefronts apart" {
  set_time_limit(10m)
  access_test.run(with_server, set_up_storefront, read_rows: test_db.rows)
}

// A route that breaks one of the database's rules gets a 500, which this looks for. It has
// 128 seeds, so each is kept short.
test "no run of requests breaks a rule" (seed: request_search.Seed) {
  set_time_limit(10m)
  request_search.run(with_server, seed, set_up_storefront, requests: 60)
}

// Shared stock shows that others are selling, but not what they call a listing or an order.
test "a storefront can't tell another's codes, titles or references" {
  set_time_limit(10m)
  two_worlds.run(with_server, worlds => {
    (naver, coupang) = add_storefronts()
    soap = add_item("SOAP", 20)
    own = open_listing(coupang, "OWN", [(soap, 1)])
    _ = worlds.secretly_either(
      owner: naver.client,
      outsiders: [coupang.client, anonymous()],
      () => report(naver, "SECRET-1", add_listing(naver, "SECRET-1", [(soap, 1)]), 1),
      () => report(naver, "SECRET-2", add_listing(naver, "SECRET-2", [(soap, 1)]), 1),
    )
    wait_for_division()

    // These guess the reference, and name Naver's listing and order.
    _ = report(coupang, "SECRET-1", own, 2)
    _ = report(coupang, "SECRET-2", own + 1, 1)
    _ = confirm_at(coupang, own + 1, 0, 0)
    _ = close(coupang.client, 1, "cancel")
    worlds.also_get([
      "/orders?reference=SECRET-2",
      "/orders?storefront_id={naver.id}",
      "/listings?storefront_id={naver.id}",
    ])
  })
}
