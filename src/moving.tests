// Scenes about changing a listing's code, and moving it to another storefront.
import keys
import tasks
import server/scenarios
import server/test_db
import ./database
import ./main
import ./scene {
  add_item, add_listing, add_storefronts, change, confirm, open_listing, post_listing, seller,
  wait_for_division,
}

with scenarios
with keys.Keys, keys.KeyChecks = scene.test_keys()

fn with_server(steps: fn()) { test_db.run(main.main, database.Migrations.steps, steps) }

// ## A new code

test "a new code changes nothing else, and the old one can be used again" {
  with_server(() => {
    ((naver, _), soap) = (add_storefronts(), add_item("SOAP", 100))
    id = open_listing(naver, "N1", [(soap, 1)], `"max_offer":50,"top_up_at":10`)
    expected = confirm(naver, id, 50).body.replace(`"code":"N1"`, `"code":"N2"`)
    expect change(id, `"code":"N2"`).body == expected
    wait_for_division()
    expect naver.client.get("/listings/{id}").body == expected
    expect post_listing(naver, "N1", [(soap, 1)]).status() == 201
  })
}

test "a code has to be well formed, and not another listing's on that storefront" {
  with_server(() => {
    ((naver, coupang), soap) = (add_storefronts(), add_item("SOAP", 0))
    (a, b) = (add_listing(naver, "A", [(soap, 1)]), add_listing(naver, "B", [(soap, 1)]))
    _ = add_listing(coupang, "C", [(soap, 1)])
    _ = change(b, `"is_paused":true`)
    before = seller().get("/listings").body
    for code in ["null", `""`, `"S 2"`, `"비누"`, "7", "\"{"X".repeat(101)}\""] {
      expect change(a, "\"title\":\"비누\",\"code\":{code}").status() == 400
    }

    taken = change(a, `"title":"비누","code":"B"`)
    expect taken.status() == 409 and taken.text_at("code") == "code_taken"
    expect seller().get("/listings").body == before

    for code in ["A", "b", "C", "X".repeat(100)] {
      expect change(a, "\"code\":\"{code}\"").text_at("code") == code
    }
  })
}
