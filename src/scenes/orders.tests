// Scenes about reporting, canceling, shipping and listing orders.
import json
import keys
import tasks
import server/scenarios { BodyType, TestClient }
import ./scene {
  add_account, add_item, add_listing, add_storefronts, close, confirm, contents_json, held,
  item_count, offered, open_listing, open_singles, put_contents, record, record_and_wait, report,
  seller, set_paused, wait_for_division, warnings, with_server,
}

with scenarios
with keys.Keys, keys.KeyChecks = scene.test_keys()

// ## Reporting

test "an order takes its pieces from its listing's hold, and counts once" {
  with_server(() => {
    (naver, coupang) = add_storefronts()
    (soap, box) = (add_item("SOAP", 30), add_item("BOX", 5))
    gift = open_listing(naver, "GIFT", [(soap, 3), (box, 1)])

    order = report(naver, "N-1", gift, 2)
    expect order.status() == 201 and order.int_at("oversold") == 0
    expect order.json_at("pieces") == contents_json([(soap, 6), (box, 2)])

    repeat = report(naver, "N-1", gift, 2)
    expect repeat.status() == 200 and repeat.body == order.body
    expect report(naver, "N-1", gift, 1).status() == 409
    expect report(naver, "N-2", gift, 0).status() == 400
    expect report(coupang, "C-1", gift, 1).status() == 404

    expect offered([gift]) == [3]
    expect ["on_hand", "ordered", "held", "free"].map(name => item_count(soap, name))
      == [30, 6, 9, 15]
    expect naver.client.get("/orders?reference=N-1").int_at("items.size") == 1
    expect coupang.client.get("/orders?reference=N-1").int_at("items.size") == 0
    expect coupang.client.get("/orders/{order.int_at("id")}").status() == 404
  })
}

test "two storefronts may use the same reference" {
  with_server(() => {
    (naver, coupang) = add_storefronts()
    soap = add_item("SOAP", 30)
    for shop in [naver, coupang] {
      expect report(shop, "1", add_listing(shop, "SINGLE", [(soap, 1)]), 1).status() == 201
    }
  })
}

test "an oversold order is recorded, and cuts the other offers at once" {
  with_server(() => {
    (naver, coupang) = add_storefronts()
    soap = add_item("SOAP", 0)
    listings = [naver, coupang].map(shop => add_listing(shop, "SINGLE", [(soap, 1)]))
    _ = record(soap, "receipts", 20)
    wait_for_division()

    expect report(naver, "N-1", listings[0], 19).int_at("oversold") == 9
    expect offered(listings).sum() <= 1
    expect report(naver, "N-2", listings[0], 5).int_at("oversold") == 5
    expect offered(listings) == [0, 0]
  })
}

// ## Canceling and shipping

test "a canceled bundle frees the pieces that it was ordered with, once" {
  with_server(() => {
    (naver, coupang) = add_storefronts()
    items = [add_item("SOAP", 30), add_item("BOX", 5), add_item("TOWEL", 9)]
    [soap, box, towel] = items
    gift = open_listing(naver, "GIFT", [(soap, 3), (box, 1)])
    old_order = report(naver, "N-1", gift, 2).int_at("id")

    _ = set_paused(gift, true)
    _ = confirm(naver, gift, 0)
    expect put_contents(gift, [(soap, 1), (towel, 2)]).status() == 200
    _ = report(naver, "N-2", gift, 1)
    expect items.map(item => item_count(item, "free")) == [23, 3, 7]

    expect close(coupang.client, old_order, "cancel").status() == 404
    expect close(add_account("민준", "warehouse").client, old_order, "cancel").status() == 403
    for client in [naver.client, seller()] {
      expect close(client, old_order, "cancel").text_at("status") == "canceled"
      expect items.map(item => item_count(item, "free")) == [29, 5, 7]
    }

    expect report(naver, "N-1", gift, 2).text_at("status") == "canceled"
    expect close(seller(), old_order, "ship").contains("already_canceled")
  })
}

test "a canceled order's pieces are offered again" {
  with_server(() => {
    (naver, soap) = (add_account("Naver", "storefront"), add_item("SOAP", 10))
    pair = open_listing(naver, "1+1", [(soap, 2)])
    order = report(naver, "N-1", pair, 2).int_at("id")
    wait_for_division()
    _ = close(naver.client, order, "cancel")
    wait_for_division()
    expect offered([pair]) == [5]
  })
}

test "an offer that a mistaken order has cut stays cut until it's confirmed" {
  with_server(() => {
    (naver, coupang) = add_storefronts()
    (_, a, b) = open_singles(naver, coupang)
    expect report(naver, "N-1", a, 100_001).status() == 400

    order = report(naver, "N-1", a, 100_000)
    expect warnings(order) == (99_990, 99_980)
    expect offered([a, b]) == [0, 0] and held([b]) == [10]

    _ = close(naver.client, order.int_at("id"), "cancel")
    wait_for_division()
    expect offered([a, b]) == [10, 0]

    _ = confirm(coupang, b, 0)
    wait_for_division()
    expect offered([a, b]) == [10, 10]
  })
}

test "an order that replaces a larger one counts as a new sale" {
  with_server(() => {
    (naver, coupang) = add_storefronts()
    (soap, a, b) = open_singles(naver, coupang)
    first = report(naver, "N-1", a, 10)
    expect warnings(first) == (0, 0)
    expect warnings(report(naver, "N-2", a, 9)) == (9, 0)

    _ = close(naver.client, first.int_at("id"), "cancel")
    wait_for_division()
    expect item_count(soap, "ordered") == 9 and offered([a, b]) == [1, 0] and held([b]) == [10]

    _ = confirm(coupang, b, 0)
    wait_for_division()
    expect offered([a, b]) == [10, 1]
  })
}

test "an order ships whole or not at all, and once" {
  with_server(() => {
    (naver, staff) = (add_account("Naver", "storefront"), add_account("민준", "warehouse").client)
    (soap, box) = (add_item("SOAP", 30), add_item("BOX", 2))
    order = report(naver, "N-1", open_listing(naver, "GIFT", [(soap, 3), (box, 1)]), 2).int_at("id")
    expect close(naver.client, order, "ship").status() == 403

    _ = record(box, "breakage", 1)
    expect close(staff, order, "ship").contains("not_on_hand")
    expect item_count(soap, "on_hand") == 30
    expect staff.get("/orders?status=open").int_at("items.size") == 1

    _ = record(box, "receipts", 1)
    for _ in 0..2 {
      expect close(staff, order, "ship").text_at("status") == "shipped"
      expect item_count(soap, "on_hand") == 24 and item_count(soap, "ordered") == 0
    }

    expect close(naver.client, order, "cancel").contains("already_shipped")
    expect staff.get("/orders?status=open").int_at("items.size") == 0
  })
}

test "when an order is canceled and shipped at once, only one happens" {
  with_server(() => {
    (naver, soap) = (add_account("Naver", "storefront"), add_item("SOAP", 10))
    order = report(naver, "N-1", open_listing(naver, "1+1", [(soap, 2)]), 2).int_at("id")
    statuses = tasks.map_index(2, at => close(seller(), order, ["cancel", "ship"][at]).status())
    expect statuses.sorted() == [200, 409]
    expect item_count(soap, "on_hand") == if statuses[0] == 200 { 10 } else { 6 }
    expect item_count(soap, "ordered") == 0
  })
}

// ## Closing an order whole

test "asking to cancel or ship part of an order is refused, and leaves it open" {
  with_server(() => {
    (naver, soap) = (add_account("Naver", "storefront"), add_item("SOAP", 20))
    a = open_listing(naver, "A", [(soap, 1)])
    first = report(naver, "N-1", a, 5).int_at("id")
    for body in [`{"quantity":1}`, "[]", "junk"] {
      expect naver.client.post("/orders/{first}/cancel", body).status() == 400
      expect seller().post("/orders/{first}/ship", body).status() == 400
    }

    wait_for_division()
    expect naver.client.get("/orders/{first}").text_at("status") == "open"
    expect item_count(soap, "on_hand") == 20 and item_count(soap, "ordered") == 5
    expect offered([a]) == [15]

    expect naver.client.post("/orders/{first}/cancel", "\{}").status() == 200
    wait_for_division()
    expect offered([a]) == [20]

    expect close(seller(), report(naver, "N-2", a, 5).int_at("id"), "ship").status() == 200
    expect item_count(soap, "on_hand") == 15
  })
}

// Every string of up to three of these, which makes JSON of each kind, and much that isn't JSON.
const body_parts: List<Text> = ["", "\{", "}", "[]", " \n", "null", `"quantity":5`, "quantity=1"]

fn all_bodies() -> Set<Text> {
  Set.of(body_parts.flat_map(a => body_parts.flat_map(b => body_parts.map(c => a + b + c))))
}

test "only no body or an empty object closes an order, whatever type the body is said to have" {
  set_time_limit(2m)
  (how, body_type) = (each("cancel", "ship"), each(BodyType.json, BodyType.form, BodyType.text))
  with_server(() => {
    (naver, soap) = (add_account("Naver", "storefront"), add_item("SOAP", 100))
    a = open_listing(naver, "A", [(soap, 1)])
    var order = report(naver, "0", a, 5)
    for body in all_bodies() {
      id = order.int_at("id")
      reply = seller().post("/orders/{id}/{how}", body, body_type)
      if body.is_empty() or body.replace(" \n", "") == "\{}" {
        expect reply.status() == 200 and reply.text_at("status") != "open"
        order = report(naver, "{id}", a, 5)
      } else {
        expect reply.status() == 400
        expect seller().get("/orders/{id}").body == order.body
      }
    }
  })
}

test "a body is refused before the order is looked for" {
  with_server(() => {
    (naver, coupang) = add_storefronts()
    (_, a, _) = open_singles(naver, coupang)
    order = report(naver, "N-1", a, 5).int_at("id")
    expect close(seller(), order, "ship").status() == 200
    for (shop, id, status) in [(naver, order, 409), (coupang, order, 404), (naver, 999, 404)] {
      expect close(shop.client, id, "cancel").status() == status
      expect shop.client.post("/orders/{id}/cancel", `{"quantity":1}`).status() == 400
    }
  })
}

test "a query name that a route doesn't list is ignored, even a quantity to cancel" {
  with_server(() => {
    (naver, coupang) = add_storefronts()
    (soap, a, _) = open_singles(naver, coupang)
    order = report(naver, "N-1", a, 5).int_at("id")
    expect seller().get("/orders?stauts=shipped").text_at("items.0.status") == "open"
    expect seller().get("/items?sku=NONE").int_at("items.0.id") == soap

    canceled = naver.client.post("/orders/{order}/cancel?quantity=1", "")
    expect canceled.status() == 200 and canceled.text_at("status") == "canceled"
    expect item_count(soap, "ordered") == 0
  })
}

// ## Orders that can't be filled

test "an order within its hold shows what the shelf couldn't fill, and always will" {
  with_server(() => {
    (naver, coupang) = add_storefronts()
    (soap, a, b) = open_singles(naver, coupang)
    record_and_wait(soap, "receipts", 1_000)
    record_and_wait(soap, "breakage", 900)
    expect offered([a, b]) == [60, 60] and held([a, b]) == [510, 510]

    order = report(naver, "N-1", a, 300)
    expect warnings(order) == (0, 180) and held([a]) == [210]
    other = report(coupang, "C-1", b, 5)
    expect warnings(other) == (0, 5)

    record_and_wait(soap, "receipts", 1_000)
    id = order.int_at("id")
    expect seller().get("/orders/{id}").int_at("unfillable") == 180
    expect naver.client.get("/orders").int_at("items.0.unfillable") == 180
    expect report(naver, "N-1", a, 300).int_at("unfillable") == 180
    expect close(seller(), id, "ship").int_at("unfillable") == 180
    expect close(coupang.client, other.int_at("id"), "cancel").int_at("unfillable") == 5
  })
}

test "a bundle is filled in whole units, as far as its scarcest item goes" {
  with_server(() => {
    naver = add_account("Naver", "storefront")
    (soap, towel) = (add_item("SOAP", 10), add_item("TOWEL", 10))
    gift = open_listing(naver, "GIFT", [(soap, 2), (towel, 1)])
    record_and_wait(soap, "breakage", 3)
    expect offered([gift]) == [3] and held([gift]) == [5]

    expect warnings(report(naver, "N-1", gift, 2)) == (0, 0)
    expect warnings(report(naver, "N-2", gift, 4)) == (1, 3)
  })
}

test "an oversold order may be fillable, and leave too little for one that was held" {
  with_server(() => {
    (naver, coupang) = add_storefronts()
    (_, a, b) = open_singles(naver, coupang)
    expect warnings(report(naver, "N-1", a, 13)) == (3, 0) and held([b]) == [10]
    expect warnings(report(coupang, "C-1", b, 10)) == (0, 3)
  })
}

test "orders that are reported at once don't count the same pieces as available" {
  with_server(() => {
    (naver, coupang) = add_storefronts()
    (_, a, b) = open_singles(naver, coupang)
    unfillable = tasks.map_index(6, at => {
      report([naver, coupang][at % 2], "{at}", [a, b][at % 2], 6).int_at("unfillable")
    })

    expect unfillable.sorted() == [0, 0, 0, 4, 6, 6]
  })
}

// ## Filters

// The references on each page of a list of orders.
fn pages(client: TestClient, query: Str) -> List<List<Text>> {
  var found = List<List<Text>>(), page = client.get("/orders?{query}")
  loop {
    found.push(
      List.filled_by(page.int_at("items.size"), at => page.text_at("items.{at}.reference"))
    )
    next = json.parse(page.body).at("next").opt_text() else return found
    page = client.get("/orders?{query}&after={next}")
  }
}

test "a storefront's id picks the orders that it reported, even after their listing has moved" {
  with_server(() => {
    ((naver, coupang), soap) = (add_storefronts(), add_item("SOAP", 3))
    a = open_listing(naver, "A", [(soap, 1)])
    _ = report(naver, "N-1", a, 2)
    second = report(naver, "N-2", a, 1).int_at("id")
    expect scene.move_to(coupang, a).status() == 200
    record_and_wait(soap, "receipts", 5)
    _ = report(coupang, "C-1", a, 1)
    expect close(naver.client, second, "cancel").status() == 200

    (navers, coupangs) = ("storefront_id={naver.id}", "storefront_id={coupang.id}")
    for client in [seller(), add_account("민준", "warehouse").client] {
      expect pages(client, navers) == [["N-1", "N-2"]]
      expect pages(client, coupangs) == [["C-1"]]
      expect pages(client, "{navers}&status=open") == [["N-1"]]
      expect pages(client, "{navers}&limit=1") == [["N-1"], ["N-2"]]
      expect pages(client, "storefront_id=999") == [[]]
      expect client.get("/orders?storefront_id=abc").status() == 400
    }

    expect pages(naver.client, coupangs) == [[]]
    expect pages(naver.client, navers) == [["N-1", "N-2"]]
  })
}

data Reported { shop: Int, reference: Text, status: Text }

test "any mix of filters gives a caller just the matching orders that it may see, page by page" {
  set_time_limit(2m)
  with_server(() => {
    ((naver, coupang), soap) = (add_storefronts(), add_item("SOAP", 100))
    var reported = List<Reported>()
    listings = [naver, coupang].map(shop => add_listing(shop, "A", [(soap, 1)]))
    for at in 0..10 {
      (shop, reference) = ([naver, coupang][at % 2], "R{at / 2}")
      var order = report(shop, reference, listings[at % 2], 1)
      if at % 3 > 0 {
        order = close(seller(), order.int_at("id"), ["cancel", "ship"][at % 3 - 1])
      }

      reported.push(Reported { shop: shop.id, reference, status: order.text_at("status") })
    }

    navers = reported.filter(order => order.shop == naver.id)

    // An empty value filters nothing.
    for (client, visible) in [(seller(), reported), (naver.client, navers)] {
      for shop in ["", "{naver.id}", "{coupang.id}", "1", "-1", "{Int.max_value()}"] {
        for status in ["", "open", "canceled", "shipped"] {
          for reference in ["", "R1"] {
            matching = visible.filter(
              order => (shop == "" or shop == "{order.shop}")
                and (status == "" or status == order.status)
                and (reference == "" or reference == order.reference)
            )
            query = "storefront_id={shop}&status={status}&reference={reference}&limit=2"
            expect pages(client, query).flat_map(page => page)
              == matching.map(order => order.reference)
          }
        }
      }
    }
  })
}
