// Scenes about what the seller is told to reorder.
import keys
import server/scenarios { anonymous }
import ./scene {
  add_account, add_item, add_listing, held, offered, open_listing, record, report, seller,
  set_paused, shortfalls, wait_for_division, with_server,
}

with scenarios
with keys.Keys, keys.KeyChecks = scene.test_keys()

// Each bottleneck's SKU, and the listings that it limits.
fn bottlenecks() -> List<Text> {
  report = seller().get("/bottlenecks")
  List.filled_by(report.int_at("items.size"), at => {
    "{report.text_at("items.{at}.sku")} {report.json_at("items.{at}.limited_listing_ids")}"
  })
}

test "gifts that are between top-ups still show that their box is short" {
  with_server(() => {
    naver = add_account("Naver", "storefront")
    (soap, box) = (add_item("SOAP", 0), add_item("BOX", 0))
    gifts = ["G", "H"].map(
      code => open_listing(naver, code, [(soap, 3), (box, 1)], `"max_offer":20,"top_up_at":5`)
    )
    _ = record(soap, "receipts", 1_000)
    _ = record(box, "receipts", 30)
    wait_for_division()
    expect offered(gifts) == [15, 15]

    _ = report(naver, "N-1", gifts[0], 4)
    wait_for_division()
    expect offered(gifts) == [11, 15] and scene.item_count(box, "held") == 26
    expect bottlenecks() == ["BOX [2]"]
    expect seller().get("/shortfalls").json_at("items")
      == `[{"item_id":2,"sku":"BOX","name":"BOX","needed":40,"available":26,"short":14}]`

    _ = record(box, "breakage", 10)
    expect offered(gifts) == [11, 5]
    expect held([gifts[1]]) == [15]
    expect bottlenecks() == ["BOX [1,2]"]
    expect shortfalls() == [[box, 40, 16, 24]]
  })
}

test "an oversold item is short even if no listing wants it, and only the seller is told" {
  with_server(() => {
    (naver, towel) = (add_account("Naver", "storefront"), add_item("TOWEL", 3))
    single = open_listing(naver, "SINGLE", [(towel, 1)])
    expect shortfalls() == []

    _ = report(naver, "N-1", single, 5)
    expect shortfalls() == [[towel, 1, -2, 3]]

    _ = set_paused(single, true)
    expect shortfalls() == [[towel, 0, -2, 2]]

    expect naver.client.get("/shortfalls").status() == 403
    expect add_account("민준", "warehouse").client.get("/shortfalls").status() == 403
    expect anonymous().get("/shortfalls").status() == 401
  })
}

test "just enough isn't short, and a paused listing needs nothing though it holds stock" {
  with_server(() => {
    (naver, soap) = (add_account("Naver", "storefront"), add_item("SOAP", 32))
    pair = open_listing(naver, "PAIR", [(soap, 2)], `"top_up_at":7`)
    pack = open_listing(naver, "PACK", [(soap, 3)], `"max_offer":10`)
    expect shortfalls() == []

    large = open_listing(naver, "LARGE", [(soap, 1_000)], `"max_offer":1000000`)
    expect shortfalls() == [[soap, 1_000_000_032, 32, 1_000_000_000]]

    _ = set_paused(large, true)
    _ = scene.confirm(naver, pair, 0)
    _ = record(soap, "breakage", 1)
    wait_for_division()
    expect shortfalls() == [[soap, 32, 31, 1]]
    expect set_paused(pack, true).int_at("offer.held") > 0 and shortfalls() == []
  })
}

test "the shortfalls come in pages, in order of item" {
  with_server(() => {
    on_hand = [0, 9, 2, 1, 0]
    ids = List.filled_by(on_hand.size, at => add_item("SKU-{at}", on_hand[at]))
    _ = add_listing(
      add_account("Naver", "storefront"),
      "GIFT",
      ids[..4].reversed().map(id => (id, 3)),
    )
    expect shortfalls("?limit=2") == [[1, 3, 0, 3], [3, 3, 2, 1]]

    next = seller().get("/shortfalls?limit=2").text_at("next")
    expect shortfalls("?limit=2&after={next}") == [[4, 3, 1, 2]]
  })
}
