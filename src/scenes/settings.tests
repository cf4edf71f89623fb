// Scenes about a listing's max_offer and top_up_at. top_ups.tests has what top_up_at does.
import keys
import tasks
import server/scenarios
import ./scene {
  add_account, add_item, add_listing, change, confirm, item_count, offered, offered_and_held,
  open_listing, post_listing, seller, wait_for_division, with_server,
}

with scenarios
with keys.Keys, keys.KeyChecks = scene.test_keys()

// ## The maximum

test "a maximum is null unless it's given, and a change keeps it or clears it" {
  with_server(() => {
    (naver, soap) = (add_account("Naver", "storefront"), add_item("SOAP", 0))
    plain = post_listing(naver, "A", [(soap, 1)])
    expect plain.json_at("max_offer") == "null" and not plain.contains("last_displayed")
    expect post_listing(naver, "B", [(soap, 1)], `"max_offer":null`).json_at("max_offer") == "null"

    id = add_listing(naver, "C", [(soap, 1)], `"max_offer":1000000`)
    expect change(id, `"title":"비누"`).int_at("max_offer") == 1_000_000
    expect change(id, `"max_offer":1`).int_at("max_offer") == 1
    expect naver.client.patch("/listings/{id}", `{"max_offer":2}`).status() == 403
    expect naver.client.get("/listings").int_at("items.2.max_offer") == 1
    expect change(id, `"max_offer":null`).json_at("max_offer") == "null"
  })
}

test "a maximum that's out of range is refused, and changes nothing" {
  with_server(() => {
    (naver, soap) = (add_account("Naver", "storefront"), add_item("SOAP", 10))
    id = open_listing(naver, "A", [(soap, 1)], `"max_offer":5`)
    before = seller().get("/listings").body
    for value in ["0", "-1", "1000001", "1.5", `"5"`, "99999999999999999999"] {
      expect post_listing(naver, "B", [(soap, 1)], "\"max_offer\":{value}").status() == 400
      expect change(id, "\"is_paused\":true,\"max_offer\":{value}").status() == 400
    }

    expect change(id, `"max_ofer":3`).status() == 400
    expect post_listing(naver, "B", [(soap, 1)], `"max_ofer":3`).status() == 400
    expect seller().get("/listings").body == before
  })
}

test "a lower maximum cuts the offer at once, and frees stock as the storefront confirms" {
  with_server(() => {
    (naver, soap) = (add_account("Naver", "storefront"), add_item("SOAP", 100))
    first = open_listing(naver, "A", [(soap, 1)], `"max_offer":40`)
    expect offered([first]) == [40] and item_count(soap, "free") == 60

    second = open_listing(naver, "B", [(soap, 2)])
    expect offered([first, second]) == [34, 30]
    expect offered_and_held(change(first, `"max_offer":10`)) == (10, 40)

    // It isn't raised again while that cut awaits confirmation.
    _ = change(first, `"max_offer":20`)
    wait_for_division()
    expect offered([first, second]) == [10, 30]

    _ = confirm(naver, first, 10)
    wait_for_division()
    expect offered([first, second]) == [20, 40]
  })
}

// ## Setting top_up_at

test "top_up_at is in range and below the maximum, however the two come to be set" {
  with_server(() => {
    (naver, soap) = (add_account("Naver", "storefront"), add_item("SOAP", 100))
    expect post_listing(naver, "A", [(soap, 1)]).json_at("top_up_at") == "null"
    id = open_listing(naver, "B", [(soap, 1)], `"max_offer":20,"top_up_at":10`)
    before = seller().get("/listings").body
    for settings in [
      `"top_up_at":-1`,
      `"max_offer":null,"top_up_at":1000000`,
      `"max_offer":5,"top_up_at":5`,
    ] {
      expect post_listing(naver, "C", [(soap, 1)], settings).status() == 400
      expect change(id, settings).status() == 400
    }

    expect change(id, `"top_up_at":20`).status() == 400
    expect change(id, `"max_offer":10`).contains("top_up_at must be below max_offer")
    expect seller().get("/listings").body == before

    expect change(id, `"max_offer":1,"top_up_at":0`).int_at("top_up_at") == 0
    expect change(id, `"max_offer":null,"top_up_at":999999`).status() == 200
    expect change(id, `"max_offer":1000000`).int_at("top_up_at") == 999_999
    expect change(id, `"max_offer":3,"top_up_at":null`).json_at("top_up_at") == "null"
  })
}

test "of two changes at once that can't both hold, one is refused" {
  with_server(() => {
    (naver, soap) = (add_account("Naver", "storefront"), add_item("SOAP", 100))
    id = open_listing(naver, "A", [(soap, 1)], `"max_offer":50,"top_up_at":10`)
    statuses =
      tasks.map_index(2, at => change(id, [`"max_offer":20`, `"top_up_at":30`][at]).status())
    expect statuses.sorted() == [200, 400]
    expect offered([id]) == if statuses[0] == 200 { [20] } else { [50] }
  })
}
