// Scenes about moving a listing to another storefront.
import keys
import tasks
import server/scenarios
import ./scene {
  add_account, add_item, add_listing, add_storefronts, change, close, confirm, confirm_at, held,
  item_count, move_to, offered, open_listing, open_singles, post_listing, record, refusal, report,
  seller, set_paused, wait_for_division, with_server,
}

with scenarios
with keys.Keys, keys.KeyChecks = scene.test_keys()

test "a moved listing is the new storefront's alone, and naming that again isn't a move" {
  with_server(() => {
    ((naver, coupang), soap) = (add_storefronts(), add_item("SOAP", 0))
    a = open_listing(naver, "N1", [(soap, 1)], `"max_offer":50,"top_up_at":10`)
    moved = move_to(coupang, a, `"code":"C1"`)
    expect ["id", "max_offer", "top_up_at", "storefront_id"].map(name => moved.int_at(name))
      == [a, 50, 10, coupang.id]
    expect moved.text_at("code") == "C1" and moved.text_at("title") == "N1"
    expect moved.json_at("contents") == scene.contents_json([(soap, 1)])

    _ = record(soap, "receipts", 100)
    wait_for_division()
    offer = coupang.client.get("/listings/{a}")
    revision = offer.int_at("offer.revision")
    expect offer.int_at("offer.offered") == 50
    expect coupang.client.get("/listings").int_at("items.0.id") == a
    expect naver.client.get("/listings").int_at("items.size") == 0
    expect naver.client.get("/listings/{a}").status() == 404
    expect confirm_at(naver, a, revision, 50).status() == 404
    expect report(naver, "N-1", a, 1).status() == 404

    expect confirm(coupang, a, 50).status() == 200
    renamed = move_to(coupang, a, `"code":"C2"`)
    expect renamed.text_at("code") == "C2"
    expect ["offer.offered", "offer.revision", "last_displayed"].map(name => renamed.int_at(name))
      == [50, revision, 50]
    expect post_listing(naver, "N1", [(soap, 1)]).status() == 201
    expect post_listing(coupang, "C1", [(soap, 1)]).status() == 201
  })
}

test "a move is for the seller, and needs a storefront on which the code is free" {
  with_server(() => {
    ((naver, coupang), staff) = (add_storefronts(), add_account("민준", "warehouse"))
    soap = add_item("SOAP", 0)
    (a, b) = (add_listing(naver, "S1", [(soap, 1)]), add_listing(coupang, "S1", [(soap, 1)]))
    before = seller().get("/listings").body
    expect refusal(move_to(coupang, a, `"title":"비누"`)) == "409 code_taken"
    for id in [staff.id, 1, 0, -1, Int.max_value()] {
      expect refusal(change(a, "\"storefront_id\":{id}")) == "400 unknown_storefront"
    }

    for settings in [`"storefront_id":null`, `"storefront_id":"3"`, `"code":null`, `"code":"S 2"`] {
      expect change(a, settings).status() == 400
    }

    expect move_to(coupang, a, `"code":"S2","max_offer":0`).status() == 400
    expect move_to(coupang, b + 1).status() == 404

    body = "\{\"storefront_id\":{coupang.id},\"code\":\"S2\"}"
    for asker in [naver, coupang, staff] {
      expect asker.client.patch("/listings/{a}", body).status() == 403
    }

    expect seller().get("/listings").body == before
    expect seller().patch("/listings/{a}", body).status() == 200
    expect refusal(change(b, `"code":"S2"`)) == "409 code_taken"
  })
}

test "earlier orders stay with the old storefront, and still count as the listing's sales" {
  with_server(() => {
    ((naver, coupang), staff) = (add_storefronts(), add_account("민준", "warehouse"))
    soap = add_item("SOAP", 0)
    a = add_listing(naver, "A", [(soap, 1)])
    _ = record(soap, "receipts", 3)
    wait_for_division()
    expect confirm(naver, a, 3).contains("confirmed_at")
    (first, second) = (report(naver, "N-1", a, 2), report(naver, "N-2", a, 1))
    wait_for_division()

    orders = naver.client.get("/orders")
    moved = move_to(coupang, a)
    expect moved.text_at("code") == "A"
    expect not moved.contains("last_displayed") and not moved.contains("confirmed_at")
    expect coupang.client.get("/orders").int_at("items.size") == 0
    expect coupang.client.get("/orders/{first.int_at("id")}").status() == 404
    expect close(coupang.client, first.int_at("id"), "cancel").status() == 404
    expect orders.int_at("items.size") == 2 and naver.client.get("/orders").body == orders.body
    expect naver.client.get("/orders/{first.int_at("id")}").body == first.body

    repeat = report(naver, "N-1", a, 2)
    expect repeat.status() == 200 and repeat.body == first.body
    expect item_count(soap, "on_hand") == 3 and item_count(soap, "ordered") == 3

    b = open_listing(naver, "B", [(soap, 1)])
    _ = record(soap, "receipts", 50)
    wait_for_division()
    expect offered([a, b]) == [40, 10]

    expect close(naver.client, second.int_at("id"), "cancel").status() == 200
    wait_for_division()
    expect offered([a, b]) == [38, 11]
    expect coupang.client.get("/listings/{a}").int_at("offer.held") == 40

    expect confirm(coupang, a, 38).int_at("last_displayed") == 38
    wait_for_division()
    expect offered([a, b]) == [38, 13]

    expect close(staff.client, first.int_at("id"), "ship").status() == 200
    expect item_count(soap, "on_hand") == 51 and item_count(soap, "ordered") == 0

    new = report(coupang, "N-1", a, 1)
    expect new.status() == 201 and new.int_at("id") > second.int_at("id")
  })
}

test "a listing doesn't move while its old storefront may be selling any of it" {
  with_server(() => {
    ((naver, coupang), soap) = (add_storefronts(), add_item("SOAP", 10))
    a = open_listing(naver, "A", [(soap, 1)])
    _ = set_paused(open_listing(coupang, "B", [(soap, 1)]), true)
    before = seller().get("/listings").body
    for settings in ["", `"is_paused":true`, `"code":"C","title":"비누"`] {
      expect refusal(move_to(coupang, a, settings)) == "409 still_on_sale"
    }

    expect refusal(move_to(coupang, a, `"code":"B"`)) == "409 code_taken"
    expect seller().get("/listings").body == before

    _ = set_paused(a, true)
    expect refusal(move_to(coupang, a)) == "409 still_on_sale"

    // Naver has taken it down, but has one sale still to report.
    _ = confirm(naver, a, 1)
    expect refusal(move_to(coupang, a)) == "409 still_on_sale"
    expect report(naver, "N-1", a, 1).int_at("oversold") == 0

    expect move_to(coupang, a).json_at("is_paused") == "true"
    wait_for_division()
    expect offered([a]) == [0]

    expect move_to(naver, a, `"is_paused":false`).int_at("offer.revision") == 1
    wait_for_division()
    expect offered([a]) == [9]

    // A confirmation from its first time on Naver arrives late.
    expect refusal(confirm_at(naver, a, 1, 0)) == "409 wrong_revision"
  })
}

test "a move to no storefront is refused for that, even while the listing holds stock" {
  with_server(() => {
    (naver, coupang) = add_storefronts()
    (_, a, _) = open_singles(naver, coupang)
    expect close(seller(), report(naver, "N-1", a, 5).int_at("id"), "ship").status() == 200
    wait_for_division()
    expect held([a]) == [5]
    expect refusal(change(a, `"storefront_id":999`)) == "400 unknown_storefront"
  })
}

// ## At the same time

test "of several requests at once for one code on one storefront, one succeeds" {
  with_server(() => {
    ((naver, coupang), soap) = (add_storefronts(), add_item("SOAP", 0))
    (a, b) = (add_listing(naver, "S", [(soap, 1)]), add_listing(coupang, "B", [(soap, 1)]))
    replies = tasks.map_index(3, at => match at {
      0 => move_to(coupang, a)
      1 => change(b, `"code":"S"`)
      else => post_listing(coupang, "S", [(soap, 1)])
    })

    expect replies.filter(reply => reply.status() >= 300).map(reply => refusal(reply))
      == ["409 code_taken", "409 code_taken"]
    expect coupang.client.get("/listings").body.count(`"code":"S"`) == 1
  })
}

test "an order and a confirmation that race a move come before it, or get a 404" {
  mover = each(0..3)
  with_server(() => {
    ((naver, coupang), soap) = (add_storefronts(), add_item("SOAP", 0))
    a = open_listing(naver, "A", [(soap, 1)])
    statuses = tasks.map_index(3, at => match (at + 3 - mover) % 3 {
      0 => move_to(coupang, a).status()
      1 => report(naver, "N-1", a, 1).status()
      else => confirm_at(naver, a, 0, 0).status()
    })

    (ordered, confirmed) = (statuses[(mover + 1) % 3], statuses[(mover + 2) % 3])
    expect statuses[mover] == 200 and ordered is 201 | 404 and confirmed is 200 | 404

    orders = if ordered == 201 { 1 } else { 0 }
    expect item_count(soap, "ordered") == orders
    expect naver.client.get("/orders").int_at("items.size") == orders
    expect coupang.client.get("/orders").int_at("items.size") == 0
    expect not coupang.client.get("/listings/{a}").contains("last_displayed")
  })
}

test "a confirmation that's retried under its key after a move shows and changes nothing new" {
  with_server(() => {
    ((naver, coupang), soap) = (add_storefronts(), add_item("SOAP", 0))
    a = open_listing(naver, "A", [(soap, 1)])
    keyed = scene.Account { id: naver.id, client: naver.client.with_header("idempotency-key", "k") }
    first = confirm_at(keyed, a, 0, 0)
    moved = move_to(coupang, a, `"code":"C"`)
    expect first.status() == 200 and confirm_at(keyed, a, 0, 0).body == first.body
    expect coupang.client.get("/listings/{a}").body == moved.body
  })
}
