// Scenes about what an order's routes accept and show.
import keys
import server/scenarios { BodyType }
import server/test_db
import ./database
import ./main
import ./scene {
  add_account, add_item, close, item_count, offered, open_listing, report, seller,
  wait_for_division,
}

with scenarios
with keys.Keys, keys.KeyChecks = scene.test_keys()

fn with_server(steps: fn()) { test_db.run(main.main, database.Migrations.steps, steps) }

// ## Closing an order whole

test "asking to cancel or ship part of an order is refused, and leaves it open" {
  with_server(() => {
    (naver, soap) = (add_account("Naver", "storefront"), add_item("SOAP", 20))
    a = open_listing(naver, "A", [(soap, 1)])
    first = report(naver, "N-1", a, 5).int_at("id")
    for body in [`{"quantity":1}`, "[]", "junk"] {
      expect naver.client.post("/orders/{first}/cancel", body).status() == 400
      expect seller().post("/orders/{first}/ship", body).status() == 400
    }

    wait_for_division()
    expect naver.client.get("/orders/{first}").text_at("status") == "open"
    expect item_count(soap, "on_hand") == 20 and item_count(soap, "ordered") == 5
    expect offered([a]) == [15]

    expect naver.client.post("/orders/{first}/cancel", "\{}").status() == 200
    wait_for_division()
    expect offered([a]) == [20]

    expect close(seller(), report(naver, "N-2", a, 5).int_at("id"), "ship").status() == 200
    expect item_count(soap, "on_hand") == 15
  })
}

// Every string of up to three of these, which makes JSON of each kind, and much that isn't JSON.
const body_parts: List<Text> = ["", "\{", "}", "[]", " \n", "null", `"quantity":5`, "quantity=1"]

fn all_bodies() -> Set<Text> {
  Set.of(body_parts.flat_map(a => body_parts.flat_map(b => body_parts.map(c => a + b + c))))
}

test "only no body or an empty object closes an order, whatever type the body is said to have" {
  set_time_limit(2m)
  (how, body_type) = (each("cancel", "ship"), each(BodyType.json, BodyType.form, BodyType.text))
  with_server(() => {
    (naver, soap) = (add_account("Naver", "storefront"), add_item("SOAP", 100))
    a = open_listing(naver, "A", [(soap, 1)])
    var order = report(naver, "0", a, 5)
    for body in all_bodies() {
      id = order.int_at("id")
      reply = seller().post("/orders/{id}/{how}", body, body_type)
      if body.is_empty() or body.replace(" \n", "") == "\{}" {
        expect reply.status() == 200 and reply.text_at("status") != "open"
        order = report(naver, "{id}", a, 5)
      } else {
        expect reply.status() == 400
        expect seller().get("/orders/{id}").body == order.body
      }
    }
  })
}
