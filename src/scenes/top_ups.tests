// Scenes about when a top-up begins, and when it ends.
import keys
import server/scenarios { kill, start }
import ./scene {
  add_account, add_item, change, confirm, item_count, offered, offered_and_held, open_listing,
  record, report, revisions, seller, wait_for_division, with_server,
}

with scenarios
with keys.Keys, keys.KeyChecks = scene.test_keys()

test "with plenty of stock, only a listing that runs low is raised" {
  with_server(() => {
    (naver, soap) = (add_account("Naver", "storefront"), add_item("SOAP", 1_000))
    [a, b] = ["A", "B"].map(
      code => open_listing(naver, code, [(soap, 1)], `"max_offer":50,"top_up_at":10`)
    ) else panic("two codes")
    expect offered([a, b]) == [50, 50] and item_count(soap, "free") == 900

    listings = [a, b, open_listing(naver, "C", [(soap, 2)], `"max_offer":30`)]
    expect offered(listings) == [50, 50, 30] and item_count(soap, "free") == 840
    for path in ["/bottlenecks", "/shortfalls"] {
      expect seller().get(path).int_at("items.size") == 0
    }

    _ = report(naver, "N-1", a, 39)
    wait_for_division()
    expect offered(listings) == [11, 50, 30] and revisions(listings) == [1, 1, 1]

    _ = report(naver, "N-2", a, 1)
    wait_for_division()
    expect offered(listings) == [50, 50, 30] and revisions(listings) == [2, 1, 1]
    expect item_count(soap, "free") == 800

    expect change(b, `"max_offer":10`).status() == 400
    expect offered_and_held(change(b, `"max_offer":20`)) == (20, 50)
    wait_for_division()
    expect item_count(soap, "free") == 800

    _ = confirm(naver, b, 20)
    wait_for_division()
    expect item_count(soap, "free") == 830

    _ = change(b, `"max_offer":50`)
    wait_for_division()
    expect offered([b]) == [20]

    _ = change(b, `"top_up_at":null`)
    wait_for_division()
    expect offered([b]) == [50]
  })
}

// Single A has had the first raise of a top-up to 40, and waits for B to confirm its cut.
fn with_top_up_under_way(steps: fn(scene.Account, Int, Int)) {
  with_server(() => {
    (naver, soap) = (add_account("Naver", "storefront"), add_item("SOAP", 0))
    a = open_listing(naver, "A", [(soap, 1)], `"max_offer":40,"top_up_at":10`)
    b = open_listing(naver, "B", [(soap, 1)])
    _ = record(soap, "receipts", 100)
    wait_for_division()
    expect offered([a, b]) == [40, 60]

    bottlenecks = seller().get("/bottlenecks")
    expect bottlenecks.int_at("items.0.listings_using") == 2
    expect bottlenecks.json_at("items.0.limited_listing_ids") == "[{b}]"

    _ = report(naver, "N-1", a, 25)
    wait_for_division()
    expect offered([a, b]) == [15, 60]

    _ = report(naver, "N-2", a, 5)
    wait_for_division()
    expect offered([a]) == [10] and offered_and_held(seller().get("/listings/{b}")) == (30, 60)

    _ = confirm(naver, b, 55)
    wait_for_division()
    expect offered([a, b]) == [15, 30]
    steps(naver, a, b)
  })
}

test "a top-up takes several raises, outlasts a restart, and ends at the share" {
  with_top_up_under_way((naver, a, b) => {
    kill()
    start([])
    _ = confirm(naver, b, 30)
    wait_for_division()
    expect offered([a, b]) == [40, 30]

    _ = report(naver, "N-3", a, 1)
    wait_for_division()
    expect offered([a, b]) == [39, 30]
  })
}

test "a top-up outlasts new settings, unless they clear top_up_at or put the offer at its maximum" {
  cases: List<(List<Text>, Int)> = [
    ([`"title":"비누"`], 40),
    ([`"top_up_at":0`], 40),
    ([`"max_offer":16`, `"max_offer":45`], 45),
    ([`"max_offer":15`, `"max_offer":45`], 15),
    ([`"top_up_at":null`, `"top_up_at":10`], 15),
  ]
  (changes, expected) = cases[each(0..cases.size)]
  with_top_up_under_way((naver, a, b) => {
    for settings in changes { expect change(a, settings).status() == 200 }
    wait_for_division()
    _ = confirm(naver, b, 0)
    wait_for_division()
    expect offered([a]) == [expected]
  })
}

test "a top-up begins however the offer comes to be low, even if a change follows at once" {
  with_server(() => {
    (naver, soap) = (add_account("Naver", "storefront"), add_item("SOAP", 1_000))
    id = open_listing(naver, "A", [(soap, 1)], `"max_offer":50,"top_up_at":10`)
    _ = report(naver, "N-1", id, 40)
    expect change(id, `"top_up_at":5`).int_at("offer.offered") == 10
    wait_for_division()
    expect offered([id]) == [50]

    _ = report(naver, "N-2", id, 20)
    _ = change(id, `"top_up_at":30`)
    wait_for_division()
    expect offered([id]) == [50]

    _ = change(id, `"is_paused":true`)
    _ = change(id, `"is_paused":false`)
    wait_for_division()
    expect offered([id]) == [0]

    _ = confirm(naver, id, 0)
    wait_for_division()
    expect offered([id]) == [50]
  })
}

test "a top-up ends when the share falls to the offer, though the offer doesn't change" {
  with_top_up_under_way((naver, a, b) => {
    _ = record(1, "breakage", 54)
    wait_for_division()
    expect offered([a, b]) == [15, 1]

    _ = confirm(naver, b, 1)
    _ = record(1, "receipts", 100)
    wait_for_division()
    expect offered([a, b]) == [15, 101]
  })
}
