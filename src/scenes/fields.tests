// Scenes about the names and codes that several routes read.
import json
import keys
import server/scenarios
import ./scene {
  add_item, add_storefronts, change, open_singles, refusal, report, seller, with_server,
}

with scenarios
with keys.Keys, keys.KeyChecks = scene.test_keys()

test "a name, a title or a note has 1 to 200 characters" {
  with_server(() => {
    (naver, coupang) = add_storefronts()
    (soap, a, _) = open_singles(naver, coupang)
    for (size, is_accepted) in [(200, true), (201, false), (0, false)] {
      text = "가".repeat(size)
      item = json.object().put("sku", "SKU-{size}").put("name", text).finish()
      receipt = json.object().put("pieces", 1).put("note", text).finish()
      statuses = [
        seller().post("/items", item).status(),
        change(a, "\"title\":\"{text}\"").status(),
        seller().post("/items/{soap}/receipts", receipt).status(),
      ]
      expect statuses == if is_accepted { [201, 200, 200] } else { [400, 400, 400] }
    }
  })
}

test "case matters in a SKU and in a reference" {
  with_server(() => {
    (naver, coupang) = add_storefronts()
    (soap, _, b) = open_singles(naver, coupang)
    expect add_item("soap", 0) != soap
    expect refusal(seller().post("/items", `{"sku":"SOAP","name":"비누"}`)) == "409 sku_taken"
    for reference in ["C-1", "c-1"] { expect report(coupang, reference, b, 1).status() == 201 }
  })
}
