// Scenes about which shared item is limiting the most listings.
import json
import keys
import server/scenarios
import ./scene {
  add_account, add_item, add_listing, add_storefronts, offered, record, report, seller,
  wait_for_division, with_server,
}

with scenarios
with keys.Keys, keys.KeyChecks = scene.test_keys()

test "the seller sees which shared item limits the most listings" {
  with_server(() => {
    (naver, coupang) = add_storefronts()
    (soap, box) = (add_item("SOAP", 300), add_item("BOX", 4))
    _ = add_listing(naver, "SINGLE", [(soap, 1)])
    gifts = [naver, coupang].map(shop => add_listing(shop, "GIFT", [(soap, 3), (box, 1)]))
    expect seller().get("/bottlenecks").json_at("items.0")
      == json.object()
        .put("item_id", box)
        .put("sku", "BOX")
        .put("name", "BOX")
        .put("available", 4)
        .put("listings_using", 2)
        .put("listings_limited", 2)
        .put("limited_listing_ids", gifts)
        .finish()

    _ = record(box, "receipts", 500)
    after = seller().get("/bottlenecks")
    expect after.int_at("items.size") == 1 and after.text_at("items.0.sku") == "SOAP"
    expect after.int_at("items.0.listings_limited") == 3
    expect naver.client.get("/bottlenecks").status() == 403
  })
}

test "gifts that have no box are limited by it, even if a best seller is short of their soap" {
  with_server(() => {
    naver = add_account("Naver", "storefront")
    (soap, box) = (add_item("SOAP", 0), add_item("BOX", 1))
    single = add_listing(naver, "SINGLE", [(soap, 1)])
    gifts = ["A", "B", "C"].map(code => add_listing(naver, code, [(soap, 1), (box, 1)]))
    _ = report(naver, "N-1", single, 600)
    _ = record(soap, "receipts", 700)
    wait_for_division()
    expect offered([single] + gifts) == [99, 1, 0, 0]

    worst = seller().get("/bottlenecks")
    expect worst.text_at("items.0.sku") == "BOX" and worst.int_at("items.0.listings_limited") == 3
  })
}
