// Scenes, which run the whole server. scene.tests has their helpers.
import server/db { Schema }
import server/scenarios { anonymous }
import server/test_db
import ./scene { add_account, seller }

with scenarios
with Keys, KeyChecks = scene.test_keys()

fn with_server(steps: fn()) { test_db.run(main, database.Migrations.steps, steps) }

// ## Accounts and items

test "only the seller hands out tokens, and a new token ends the last one" {
  with_server(() => {
    staff = add_account("민준", "warehouse")
    path = "/accounts/{staff.id}/token"
    expect anonymous().post(path, "").status() == 401
    expect staff.client.post(path, "").status() == 403
    expect seller().post(path, "").status() == 201
    expect staff.client.post(path, "").status() == 401
  })
}

test "an item has a SKU of its own, and a name in any language" {
  with_server(() => {
    body = `{"sku":"SOAP-1","name":"쌀겨 비누"}`
    expect add_account("민준", "warehouse").client.post("/items", body).status() == 403
    expect seller().post("/items", body).text_at("name") == "쌀겨 비누"
    expect seller().post("/items", body).status() == 409
    expect seller().post("/items", `{"sku":"비누","name":"비누"}`).status() == 400
    expect seller().post("/items", `{"sku":"NUL","name":"a\u0000"}`).status() == 400
  })
}
