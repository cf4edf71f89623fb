// Scenes about confirming what a storefront displays, and the stock that this frees.
import keys
import server/scenarios
import ./scene {
  add_item, add_listing, add_storefronts, confirm, confirm_at, held, item_count, offered,
  open_listing, open_singles, record, record_and_wait, report, seller, set_paused,
  wait_for_division, warnings, with_server,
}

with scenarios
with keys.Keys, keys.KeyChecks = scene.test_keys()

test "stock moves to another listing only as far as its storefront has confirmed" {
  with_server(() => {
    (naver, coupang) = add_storefronts()
    soap = add_item("SOAP", 20)
    first = open_listing(naver, "SINGLE", [(soap, 1)])
    second = open_listing(coupang, "SINGLE", [(soap, 1)])
    expect offered([first, second]) == [10, 0]
    expect seller().get("/listings?awaits_confirmation=true").int_at("items.size") == 1

    for (displayed, moved) in [(20, 0), (16, 4), (10, 10), (3, 10)] {
      expect confirm(naver, first, displayed).int_at("last_displayed") == displayed
      wait_for_division()
      expect offered([first, second]) == [10, moved]
    }

    expect seller().get("/listings?awaits_confirmation=true").int_at("items.size") == 0
  })
}

test "a confirmation frees nothing if it's late, too high, or someone else's" {
  with_server(() => {
    (naver, coupang) = add_storefronts()
    soap = add_item("SOAP", 4)
    first = open_listing(naver, "SINGLE", [(soap, 1)])
    _ = record(soap, "receipts", 16)
    wait_for_division()
    second = open_listing(coupang, "SINGLE", [(soap, 1)])

    // Naver displayed 4 at revision 1, but may have displayed revision 2's 20 since.
    expect confirm_at(naver, first, 1, 4).contains("wrong_revision")
    expect confirm_at(naver, first, 3, 4).contains("wrong_revision")
    expect confirm_at(naver, first, 2, 21).contains("more_than_held")
    expect confirm_at(naver, first, 2, -1).status() == 400
    expect confirm_at(coupang, first, 2, 10).status() == 404
    expect confirm_at(scene.Account { id: 1, client: seller() }, first, 2, 10).status() == 403

    wait_for_division()
    expect offered([first, second]) == [10, 0] and item_count(soap, "held") == 20
  })
}

test "a sale that's counted in a confirmation keeps its stock until it's reported" {
  with_server(() => {
    (naver, coupang) = add_storefronts()
    soap = add_item("SOAP", 20)
    first = open_listing(naver, "SINGLE", [(soap, 1)])
    second = open_listing(coupang, "SINGLE", [(soap, 1)])

    // Naver has sold 14 of its 20 when it sees the cut to 10, so it displays none.
    expect confirm(naver, first, 14).int_at("offer.held") == 14
    wait_for_division()
    expect offered([first, second]) == [10, 6]
    expect report(naver, "N-1", first, 14).int_at("oversold") == 0
    expect report(coupang, "C-1", second, 6).int_at("oversold") == 0
    expect item_count(soap, "free") == 0
  })
}

test "while most of the stock awaits confirmation, a listing with none is served first" {
  with_server(() => {
    (naver, coupang) = add_storefronts()
    soap = add_item("SOAP", 0)
    (slow, best) = (add_listing(naver, "A", [(soap, 1)]), add_listing(coupang, "A", [(soap, 1)]))
    _ = record(soap, "receipts", 100)
    wait_for_division()
    _ = report(coupang, "C-1", best, 9)
    new = open_listing(coupang, "B", [(soap, 1)])
    expect offered([slow, best, new]) == [8, 41, 0]

    _ = record(soap, "receipts", 1)
    wait_for_division()
    expect offered([slow, best, new]) == [8, 41, 1]
  })
}

test "breakage doesn't cut an offer to fit beside a cut that isn't confirmed" {
  with_server(() => {
    (naver, coupang) = add_storefronts()
    (soap, a, b) = open_singles(naver, coupang)
    _ = set_paused(a, true)
    wait_for_division()
    record_and_wait(soap, "breakage", 10)
    expect offered([a, b]) == [0, 10] and held([a]) == [10] and item_count(soap, "free") == -10

    expect warnings(report(naver, "N-1", a, 10)) == (0, 0)
    expect offered([b]) == [0] and held([b]) == [10]
    expect warnings(report(coupang, "C-1", b, 10)) == (0, 10)
  })
}

test "a listing's share of a receipt stays free until it confirms its cut" {
  with_server(() => {
    (naver, coupang) = add_storefronts()
    (soap, a, b) = open_singles(naver, coupang)
    record_and_wait(soap, "breakage", 2)
    _ = confirm(coupang, b, 9)
    wait_for_division()
    record_and_wait(soap, "receipts", 1_000)
    expect offered([a, b]) == [9, 509] and held([a]) == [10] and item_count(soap, "free") == 499
    for (awaits, listing) in [(true, a), (false, b)] {
      found = seller().get("/listings?awaits_confirmation={awaits}")
      expect found.int_at("items.size") == 1 and found.int_at("items.0.id") == listing
    }

    _ = confirm(naver, a, 9)
    wait_for_division()
    expect offered([a, b]) == [509, 509] and item_count(soap, "free") == 0
  })
}
