// Scenes about a listing's max_offer and top_up_at.
import keys
import tasks
import server/scenarios { kill, start }
import ./scene {
  add_account, add_item, add_listing, change, confirm, item_count, offered, offered_and_held,
  open_listing, post_listing, record, report, revisions, seller, wait_for_division, with_server,
}

with scenarios
with keys.Keys, keys.KeyChecks = scene.test_keys()

// ## The maximum

test "a maximum is null unless it's given, and a change keeps it or clears it" {
  with_server(() => {
    (naver, soap) = (add_account("Naver", "storefront"), add_item("SOAP", 0))
    plain = post_listing(naver, "A", [(soap, 1)])
    expect plain.json_at("max_offer") == "null" and not plain.contains("last_displayed")
    expect post_listing(naver, "B", [(soap, 1)], `"max_offer":null`).json_at("max_offer") == "null"

    id = add_listing(naver, "C", [(soap, 1)], `"max_offer":1000000`)
    expect change(id, `"title":"비누"`).int_at("max_offer") == 1_000_000
    expect change(id, `"max_offer":1`).int_at("max_offer") == 1
    expect naver.client.patch("/listings/{id}", `{"max_offer":2}`).status() == 403
    expect naver.client.get("/listings").int_at("items.2.max_offer") == 1
    expect change(id, `"max_offer":null`).json_at("max_offer") == "null"
  })
}

test "a maximum that's out of range is refused, and changes nothing" {
  with_server(() => {
    (naver, soap) = (add_account("Naver", "storefront"), add_item("SOAP", 10))
    id = open_listing(naver, "A", [(soap, 1)], `"max_offer":5`)
    before = seller().get("/listings").body
    for value in ["0", "-1", "1000001", "1.5", `"5"`, "99999999999999999999"] {
      expect post_listing(naver, "B", [(soap, 1)], "\"max_offer\":{value}").status() == 400
      expect change(id, "\"is_paused\":true,\"max_offer\":{value}").status() == 400
    }

    expect change(id, `"max_ofer":3`).status() == 400
    expect post_listing(naver, "B", [(soap, 1)], `"max_ofer":3`).status() == 400
    expect seller().get("/listings").body == before
  })
}

test "a lower maximum cuts the offer at once, and frees stock as the storefront confirms" {
  with_server(() => {
    (naver, soap) = (add_account("Naver", "storefront"), add_item("SOAP", 100))
    first = open_listing(naver, "A", [(soap, 1)], `"max_offer":40`)
    expect offered([first]) == [40] and item_count(soap, "free") == 60

    second = open_listing(naver, "B", [(soap, 2)])
    expect offered([first, second]) == [34, 30]
    expect offered_and_held(change(first, `"max_offer":10`)) == (10, 40)

    // It isn't raised again while that cut awaits confirmation.
    _ = change(first, `"max_offer":20`)
    wait_for_division()
    expect offered([first, second]) == [10, 30]

    _ = confirm(naver, first, 10)
    wait_for_division()
    expect offered([first, second]) == [20, 40]
  })
}

// ## Topping up

test "top_up_at is in range and below the maximum, however the two come to be set" {
  with_server(() => {
    (naver, soap) = (add_account("Naver", "storefront"), add_item("SOAP", 100))
    expect post_listing(naver, "A", [(soap, 1)]).json_at("top_up_at") == "null"
    id = open_listing(naver, "B", [(soap, 1)], `"max_offer":20,"top_up_at":10`)
    before = seller().get("/listings").body
    for settings in [
      `"top_up_at":-1`,
      `"max_offer":null,"top_up_at":1000000`,
      `"max_offer":5,"top_up_at":5`,
    ] {
      expect post_listing(naver, "C", [(soap, 1)], settings).status() == 400
      expect change(id, settings).status() == 400
    }

    expect change(id, `"top_up_at":20`).status() == 400
    expect change(id, `"max_offer":10`).contains("top_up_at must be below max_offer")
    expect seller().get("/listings").body == before

    expect change(id, `"max_offer":1,"top_up_at":0`).int_at("top_up_at") == 0
    expect change(id, `"max_offer":null,"top_up_at":999999`).status() == 200
    expect change(id, `"max_offer":1000000`).int_at("top_up_at") == 999_999
    expect change(id, `"max_offer":3,"top_up_at":null`).json_at("top_up_at") == "null"
  })
}

test "of two changes at once that can't both hold, one is refused" {
  with_server(() => {
    (naver, soap) = (add_account("Naver", "storefront"), add_item("SOAP", 100))
    id = open_listing(naver, "A", [(soap, 1)], `"max_offer":50,"top_up_at":10`)
    statuses =
      tasks.map_index(2, at => change(id, [`"max_offer":20`, `"top_up_at":30`][at]).status())
    expect statuses.sorted() == [200, 400]
    expect offered([id]) == if statuses[0] == 200 { [20] } else { [50] }
  })
}

test "with plenty of stock, only a listing that runs low is raised" {
  with_server(() => {
    (naver, soap) = (add_account("Naver", "storefront"), add_item("SOAP", 1_000))
    [a, b] = ["A", "B"].map(
      code => open_listing(naver, code, [(soap, 1)], `"max_offer":50,"top_up_at":10`)
    ) else panic("two codes")
    expect offered([a, b]) == [50, 50] and item_count(soap, "free") == 900

    listings = [a, b, open_listing(naver, "C", [(soap, 2)], `"max_offer":30`)]
    expect offered(listings) == [50, 50, 30] and item_count(soap, "free") == 840
    for path in ["/bottlenecks", "/shortfalls"] {
      expect seller().get(path).int_at("items.size") == 0
    }

    _ = report(naver, "N-1", a, 39)
    wait_for_division()
    expect offered(listings) == [11, 50, 30] and revisions(listings) == [1, 1, 1]

    _ = report(naver, "N-2", a, 1)
    wait_for_division()
    expect offered(listings) == [50, 50, 30] and revisions(listings) == [2, 1, 1]
    expect item_count(soap, "free") == 800

    expect change(b, `"max_offer":10`).status() == 400
    expect offered_and_held(change(b, `"max_offer":20`)) == (20, 50)
    wait_for_division()
    expect item_count(soap, "free") == 800

    _ = confirm(naver, b, 20)
    wait_for_division()
    expect item_count(soap, "free") == 830

    _ = change(b, `"max_offer":50`)
    wait_for_division()
    expect offered([b]) == [20]

    _ = change(b, `"top_up_at":null`)
    wait_for_division()
    expect offered([b]) == [50]
  })
}

// Single A has had the first raise of a top-up to 40, and waits for B to confirm its cut.
fn with_top_up_under_way(steps: fn(scene.Account, Int, Int)) {
  with_server(() => {
    (naver, soap) = (add_account("Naver", "storefront"), add_item("SOAP", 0))
    a = open_listing(naver, "A", [(soap, 1)], `"max_offer":40,"top_up_at":10`)
    b = open_listing(naver, "B", [(soap, 1)])
    _ = record(soap, "receipts", 100)
    wait_for_division()
    expect offered([a, b]) == [40, 60]

    bottlenecks = seller().get("/bottlenecks")
    expect bottlenecks.int_at("items.0.listings_using") == 2
    expect bottlenecks.json_at("items.0.limited_listing_ids") == "[{b}]"

    _ = report(naver, "N-1", a, 25)
    wait_for_division()
    expect offered([a, b]) == [15, 60]

    _ = report(naver, "N-2", a, 5)
    wait_for_division()
    expect offered([a]) == [10] and offered_and_held(seller().get("/listings/{b}")) == (30, 60)

    _ = confirm(naver, b, 55)
    wait_for_division()
    expect offered([a, b]) == [15, 30]
    steps(naver, a, b)
  })
}

test "a top-up takes several raises, outlasts a restart, and ends at the share" {
  with_top_up_under_way((naver, a, b) => {
    kill()
    start([])
    _ = confirm(naver, b, 30)
    wait_for_division()
    expect offered([a, b]) == [40, 30]

    _ = report(naver, "N-3", a, 1)
    wait_for_division()
    expect offered([a, b]) == [39, 30]
  })
}

test "a top-up outlasts new settings, unless they clear top_up_at or put the offer at its maximum" {
  cases: List<(List<Text>, Int)> = [
    ([`"title":"비누"`], 40),
    ([`"top_up_at":0`], 40),
    ([`"max_offer":16`, `"max_offer":45`], 45),
    ([`"max_offer":15`, `"max_offer":45`], 15),
    ([`"top_up_at":null`, `"top_up_at":10`], 15),
  ]
  (changes, expected) = cases[each(0..cases.size)]
  with_top_up_under_way((naver, a, b) => {
    for settings in changes { expect change(a, settings).status() == 200 }
    wait_for_division()
    _ = confirm(naver, b, 0)
    wait_for_division()
    expect offered([a]) == [expected]
  })
}

test "a top-up begins however the offer comes to be low, even if a change follows at once" {
  with_server(() => {
    (naver, soap) = (add_account("Naver", "storefront"), add_item("SOAP", 1_000))
    id = open_listing(naver, "A", [(soap, 1)], `"max_offer":50,"top_up_at":10`)
    _ = report(naver, "N-1", id, 40)
    expect change(id, `"top_up_at":5`).int_at("offer.offered") == 10
    wait_for_division()
    expect offered([id]) == [50]

    _ = report(naver, "N-2", id, 20)
    _ = change(id, `"top_up_at":30`)
    wait_for_division()
    expect offered([id]) == [50]

    _ = change(id, `"is_paused":true`)
    _ = change(id, `"is_paused":false`)
    wait_for_division()
    expect offered([id]) == [0]

    _ = confirm(naver, id, 0)
    wait_for_division()
    expect offered([id]) == [50]
  })
}

test "a top-up ends when the share falls to the offer, though the offer doesn't change" {
  with_top_up_under_way((naver, a, b) => {
    _ = record(1, "breakage", 54)
    wait_for_division()
    expect offered([a, b]) == [15, 1]

    _ = confirm(naver, b, 1)
    _ = record(1, "receipts", 100)
    wait_for_division()
    expect offered([a, b]) == [15, 101]
  })
}
