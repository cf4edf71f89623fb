// Scenes about accounts and their tokens.
import keys
import server/scenarios { TestClient, anonymous }
import /src/access { Role }
import ./scene { add_account, seller, with_server }

with scenarios
with keys.Keys, keys.KeyChecks = scene.test_keys()

test "only the seller hands out tokens, and a new token ends the last one" {
  with_server(() => {
    staff = add_account("민준", "warehouse")
    path = "/accounts/{staff.id}/token"
    expect seller().get("/accounts").text_at("items.1.name") == "민준"
    expect anonymous().post(path, "").status() == 401
    expect staff.client.post(path, "").status() == 403
    expect seller().post(path, "").status() == 201
    expect staff.client.post(path, "").status() == 401
  })
}

test "asking for a token ignores the body" {
  with_server(() => {
    naver = add_account("Naver", "storefront")
    expect seller().post("/accounts/{naver.id}/token", "junk").status() == 201
    expect naver.client.get("/listings").status() == 401
  })
}

test "the first account gets no token, since one couldn't end ADMIN_TOKEN" {
  with_server(() => {
    refusal = seller().post("/accounts/1/token", "")
    expect refusal.status() == 409 and refusal.text_at("code") == "token_is_a_setting"
    expect seller().get("/accounts").status() == 200
  })
}

type AccountAt = Int where 0 <= it <= 3

test "however tokens are replaced, each account has just one that works" (
  replaced: [AccountAt; 5],
) {
  with_server(() => {
    var accounts = [scene.Account { id: 1, client: seller() }]
      + Role.all.map(role => add_account(role.name, role.name))
    var ended = List<TestClient>()
    for at in replaced {
      reply = accounts[0].client.post("/accounts/{accounts[at].id}/token", "")
      expect reply.status() == 201 or at == 0
      if reply.status() == 201 {
        client = scene.with_token("holder {ended.size}", reply.text_at("token"))
        ended.push(replace(edit accounts[at].client, client))
      }
    }

    for account in accounts { expect account.client.get("/listings").status() == 200 }
    for client in ended { expect client.get("/listings").status() == 401 }
  })
}
