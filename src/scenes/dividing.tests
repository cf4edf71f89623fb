// Scenes about how the stock is divided, and when.
import keys
import server/scenarios { becomes_true, day, kill, start, wait }
import ./scene {
  add_account, add_item, add_listing, add_storefronts, close, confirm, item_count, offered,
  put_contents, record, report, seller, wait_for_division, with_server,
}

with scenarios
with keys.Keys, keys.KeyChecks = scene.test_keys()

test "singles, two-for-ones and bundles share a receipt" {
  with_server(() => {
    (naver, coupang) = add_storefronts()
    (soap, box) = (add_item("SOAP", 0), add_item("BOX", 5))
    listings = [
      add_listing(naver, "SINGLE", [(soap, 1)]),
      add_listing(coupang, "1+1", [(soap, 2)]),
      add_listing(coupang, "GIFT", [(soap, 3), (box, 1)]),
    ]
    wait_for_division()
    expect offered(listings) == [0, 0, 0]

    _ = record(soap, "receipts", 105)
    wait_for_division()
    expect offered(listings) == [30, 30, 5]
    expect item_count(soap, "held") == 105 and item_count(soap, "free") == 0
  })
}

test "the last piece goes to the oldest listing, even if it was changed last" {
  with_server(() => {
    (naver, soap) = (add_account("Naver", "storefront"), add_item("SOAP", 0))
    listings = ["A", "B", "C"].map(code => add_listing(naver, code, [(soap, 1)]))
    expect seller().patch("/listings/{listings[0]}", `{"title":"비누"}`).status() == 200
    expect put_contents(listings[0], [(soap, 1)]).status() == 200
    _ = record(soap, "receipts", 1)
    wait_for_division()
    expect offered(listings) == [1, 0, 0]
  })
}

test "breakage cuts the offers at once, and the shortage shows until they're confirmed" {
  with_server(() => {
    (naver, coupang) = add_storefronts()
    soap = add_item("SOAP", 0)
    listings = [add_listing(naver, "SINGLE", [(soap, 1)]), add_listing(coupang, "1+1", [(soap, 2)])]
    _ = record(soap, "receipts", 30)
    wait_for_division()

    expect record(soap, "breakage", 12).int_at("free") == -12
    expect offered(listings) == [6, 6]
  })
}

test "a division that was asked for outlasts a kill" {
  with_server(() => {
    soap = add_item("SOAP", 0)
    single = add_listing(add_account("Naver", "storefront"), "SINGLE", [(soap, 1)])
    _ = record(soap, "receipts", 7)
    kill()
    start([])
    wait_for_division()
    expect offered([single]) == [7]
  })
}

// ## Recent sales

// Time passes quickest while the server is off.
fn skip(time: Duration) {
  kill()
  wait(time)
  start([])
}

test "stock is taken back from a slow listing, until the other's sales are 14 days old" {
  with_server(() => {
    (naver, coupang) = add_storefronts()
    soap = add_item("SOAP", 0)
    (fast, slow) = (add_listing(naver, "A", [(soap, 1)]), add_listing(coupang, "A", [(soap, 1)]))
    _ = record(soap, "receipts", 110)
    wait_for_division()

    _ = report(naver, "N-1", fast, 8)
    wait_for_division()
    expect offered([fast, slow]) == [47, 11]

    _ = confirm(coupang, slow, 11)
    wait_for_division()
    expect offered([fast, slow]) == [91, 11]

    skip(day * 14 - 10m)
    wait(1m)
    expect offered([fast, slow]) == [91, 11]
    expect becomes_true(61m, () => offered([fast, slow]) == [51, 11])
  })
}

test "a shipped order counts as a sale, and a canceled one doesn't" {
  with_server(() => {
    (naver, coupang) = add_storefronts()
    soap = add_item("SOAP", 0)
    (fast, slow) = (add_listing(naver, "A", [(soap, 1)]), add_listing(coupang, "A", [(soap, 1)]))
    _ = close(seller(), report(coupang, "C-1", slow, 50).int_at("id"), "cancel")
    order = report(naver, "N-1", fast, 8).int_at("id")
    _ = record(soap, "receipts", 110)
    _ = close(seller(), order, "ship")
    wait_for_division()
    expect offered([fast, slow]) == [91, 11]
  })
}
