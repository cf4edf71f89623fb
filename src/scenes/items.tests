// Scenes about items, and their receipts and breakage.
import keys
import tasks
import server/scenarios
import ./scene { add_account, add_item, record, seller, with_server }

with scenarios
with keys.Keys, keys.KeyChecks = scene.test_keys()

test "an item has a SKU of its own, and a name in any language" {
  with_server(() => {
    body = `{"sku":"SOAP-1","name":"쌀겨 비누"}`
    expect add_account("민준", "warehouse").client.post("/items", body).status() == 403
    expect seller().post("/items", body).text_at("name") == "쌀겨 비누"
    expect seller().post("/items", body).status() == 409
    expect seller().post("/items", `{"sku":"비누","name":"비누"}`).status() == 400
    expect seller().post("/items", `{"sku":"NUL","name":"a\u0000"}`).status() == 400
  })
}

// ## Receipts and breakage

test "warehouse staff record receipts and breakage, and each leaves a record" {
  with_server(() => {
    (staff, soap) = (add_account("민준", "warehouse"), add_item("SOAP", 0))
    expect staff.client.post("/items/{soap}/receipts", `{"pieces":10}`).int_at("on_hand") == 10

    broken = staff.client.post("/items/{soap}/breakage", `{"pieces":3,"note":"파손"}`)
    expect broken.int_at("on_hand") == 7

    movements = staff.client.get("/items/{soap}/movements")
    expect movements.int_at("items.size") == 2
    expect movements.text_at("items.1.kind") == "breakage"
    expect movements.text_at("items.1.note") == "파손"
    expect movements.int_at("items.1.recorded_by") == staff.id

    shop = add_account("Naver", "storefront").client
    expect shop.post("/items/{soap}/receipts", `{"pieces":10}`).status() == 403
    expect shop.get("/items").status() == 403
  })
}

test "the count on the shelf stays in range" {
  with_server(() => {
    soap = add_item("SOAP", 5)
    expect record(soap, "breakage", 6).status() == 409
    expect record(soap, "breakage", 0).status() == 400
    expect record(soap, "receipts", -1).status() == 400
    expect record(soap, "receipts", 999_999_996).status() == 409
    expect record(soap, "receipts", 999_999_995).int_at("on_hand") == 1_000_000_000
    expect record(soap, "breakage", 1_000_000_000).int_at("on_hand") == 0
    expect record(soap + 1, "receipts", 1).status() == 404
  })
}

test "when several people record breakage at once, no piece breaks twice" {
  with_server(() => {
    soap = add_item("SOAP", 5)
    statuses = tasks.map_index(4, _ => record(soap, "breakage", 2).status())
    expect statuses.sorted() == [200, 200, 409, 409]
    expect seller().get("/items").int_at("items.0.on_hand") == 1
  })
}

test "a receipt that's retried under its key counts once, even if a reply is lost" {
  with_server(() => {
    (client, soap) = (seller().with_header("idempotency-key", "k"), add_item("SOAP", 0))
    _ = simulate(only: [:lost_reply], () => client.post("/items/{soap}/receipts", `{"pieces":4}`))
    expect client.post("/items/{soap}/receipts", `{"pieces":4}`).status() == 200
    expect seller().get("/items/{soap}").int_at("on_hand") == 4
  })
}
