// The admin manages accounts and their tokens.
import server/scenarios { anonymous }
import ../main { with_server }
import ./clients { add_account, admin, with_token }

with main

test "only the admin adds accounts" {
  with_server(() => {
    body = `{"name":"eve","role":"engineer"}`
    for role in ["merchant", "collector", "engineer"] {
      expect add_account("a {role}", role).post("/accounts", body).status() == 403
    }

    expect anonymous().post("/accounts", body).status() == 401
    expect with_token("eve", "a guess").post("/accounts", body).status() == 401
  })
}

test "an account has a merchant label only if it's a merchant's" {
  with_server(() => {
    for body in [
      `{"name":"ann","role":"merchant"}`,
      `{"name":"ann","role":"merchant","merchant":""}`,
      `{"name":"ann","role":"engineer","merchant":"acme"}`,
      `{"name":"ann","role":"admin"}`,
    ] {
      expect admin().post("/accounts", body).status() == 400
    }
  })
}

test "the admin lists accounts, and a token stops working once it's replaced or revoked" {
  with_server(() => {
    first = add_account("acme", "merchant")
    expect admin().get("/accounts").json_at("items")
      == `[{"id":1,"name":"acme","role":"merchant","merchant":"acme"}]`

    // A 403 shows that the server knows the token, and a 401 that it doesn't.
    expect first.get("/accounts").status() == 403
    expect first.post("/accounts/1/token", "").status() == 403
    expect first.delete("/accounts/1/token").status() == 403

    second = with_token("acme", admin().post("/accounts/1/token", "").text_at("token"))
    expect first.get("/accounts").status() == 401 and second.get("/accounts").status() == 403

    expect admin().delete("/accounts/1/token").status() == 204
    expect second.get("/accounts").status() == 401
    expect admin().post("/accounts/2/token", "").status() == 404
  })
}
