// Scenes about adding, reading and changing listings.
import keys
import server/scenarios
import ./scene {
  add_account, add_item, add_listing, add_storefronts, change, confirm, contents_json, item_count,
  offered, open_listing, post_listing, put_contents, refusal, seller, set_paused, wait_for_division,
  with_server,
}

with scenarios
with keys.Keys, keys.KeyChecks = scene.test_keys()

// ## Adding and reading

test "a storefront sees its own listings, and the seller sees them all" {
  with_server(() => {
    (naver, coupang) = add_storefronts()
    (soap, towel) = (add_item("SOAP", 0), add_item("TOWEL", 0))
    gift = add_listing(naver, "GIFT", [(towel, 1), (soap, 2)])
    _ = add_listing(coupang, "GIFT", [(soap, 1)])

    shown = naver.client.get("/listings")
    expect shown.int_at("items.size") == 1
    expect shown.json_at("items.0.contents") == contents_json([(soap, 2), (towel, 1)])
    expect coupang.client.get("/listings/{gift}").status() == 404
    expect coupang.client.get("/listings?storefront_id={naver.id}").int_at("items.size") == 0
    expect seller().get("/listings").int_at("items.size") == 2
    expect seller().get("/listings?storefront_id={naver.id}").int_at("items.size") == 1
  })
}

test "a listing needs a storefront, a code of its own, and real items that are named once" {
  with_server(() => {
    (naver, soap) = (add_account("Naver", "storefront"), add_item("SOAP", 0))
    expect post_listing(add_account("민준", "warehouse"), "A", [(soap, 1)]).status() == 400
    expect post_listing(naver, "A", []).status() == 400
    expect post_listing(naver, "A", [(soap, 0)]).status() == 400
    expect post_listing(naver, "A", [(soap, 1), (soap, 2)]).status() == 400
    expect post_listing(naver, "A", [(soap, 1), (soap + 1, 1)]).status() == 400
    expect post_listing(naver, "A", [(soap, 1)]).status() == 201
    expect post_listing(naver, "A", [(soap, 2)]).status() == 409
  })
}

// ## Pausing, and new contents

test "a paused listing is offered nothing at once, and gives up its stock when it confirms" {
  with_server(() => {
    (naver, coupang) = add_storefronts()
    soap = add_item("SOAP", 20)
    first = open_listing(naver, "SINGLE", [(soap, 1)])
    second = open_listing(coupang, "SINGLE", [(soap, 1)])
    expect seller().patch("/listings/{first}", `{"title":"비누"}`).int_at("offer.offered") == 10

    paused = set_paused(first, true)
    expect paused.int_at("offer.offered") == 0 and paused.text_at("title") == "비누"
    wait_for_division()
    expect offered([first, second]) == [0, 0]

    _ = confirm(naver, first, 0)
    wait_for_division()
    expect offered([first, second]) == [0, 20]

    _ = set_paused(first, false)
    wait_for_division()
    expect offered([first, second]) == [0, 10]
  })
}

test "a bundle's contents change only when none of it can be on sale" {
  with_server(() => {
    naver = add_account("Naver", "storefront")
    (soap, towel) = (add_item("SOAP", 20), add_item("TOWEL", 3))
    gift = open_listing(naver, "GIFT", [(soap, 2)])
    _ = set_paused(gift, true)
    expect put_contents(gift, [(soap, 1), (towel, 1)]).contains("still_on_sale")

    _ = confirm(naver, gift, 0)
    expect put_contents(gift, [(towel + 1, 1)]).status() == 400
    expect put_contents(gift, [(soap, 1), (towel, 1)]).int_at("contents.size") == 2

    _ = set_paused(gift, false)
    wait_for_division()
    expect offered([gift]) == [3] and item_count(soap, "free") == 17
  })
}

// ## A new code

test "a new code changes nothing else, and the old one can be used again" {
  with_server(() => {
    ((naver, _), soap) = (add_storefronts(), add_item("SOAP", 100))
    id = open_listing(naver, "N1", [(soap, 1)], `"max_offer":50,"top_up_at":10`)
    expected = confirm(naver, id, 50).body.replace(`"code":"N1"`, `"code":"N2"`)
    expect change(id, `"code":"N2"`).body == expected
    wait_for_division()
    expect naver.client.get("/listings/{id}").body == expected
    expect post_listing(naver, "N1", [(soap, 1)]).status() == 201
  })
}

test "a code has to be well formed, and not another listing's on that storefront" {
  with_server(() => {
    ((naver, coupang), soap) = (add_storefronts(), add_item("SOAP", 0))
    (a, b) = (add_listing(naver, "A", [(soap, 1)]), add_listing(naver, "B", [(soap, 1)]))
    _ = add_listing(coupang, "C", [(soap, 1)])
    _ = change(b, `"is_paused":true`)
    before = seller().get("/listings").body
    for code in ["null", `""`, `"S 2"`, `"비누"`, "7", "\"{"X".repeat(101)}\""] {
      expect change(a, "\"title\":\"비누\",\"code\":{code}").status() == 400
    }

    expect refusal(change(a, `"title":"비누","code":"B"`)) == "409 code_taken"
    expect seller().get("/listings").body == before

    for code in ["A", "b", "C", "X".repeat(100)] {
      expect change(a, "\"code\":\"{code}\"").text_at("code") == code
    }
  })
}
