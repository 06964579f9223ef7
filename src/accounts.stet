// The admin adds accounts, and hands out their tokens.
import error
import json { Json }
import sql { Row }
import server/auth
import server/db { Page, Tx }
import server/http { Staff }
import server/owned
import server/row
import server/verbs { Verbs }
import ./access { Role }
import ./labels

pub fn add_routes(edit router: http.Router<Text>) {
  router.read("GET /accounts", list_accounts)
  router.change("POST /accounts", add_account)

  // A token is never stored, so a retry can't be sent the same one. It gets a new one.
  router.change("POST /accounts/:id/token", replace_token, key: :ignored)
  router.change("DELETE /accounts/:id/token", revoke_token)
}

data Account is Json, Row { id: Int, name: Text, role: Role, merchant: Text? }

fn list_accounts(admin: Staff<Text>, paging: owned.Wanted<100>) -> Page<Account> {
  db.page<Account>(access.accounts_for_admin(admin), "id", paging.page())
}

type Name = Text where 1 <= it.char_count() <= 100

// `merchant` is the label on the traffic that a merchant's account may examine.
data NewAccount is Json { name: Name, role: Role, merchant: labels.Value? }

fn add_account(admin: Staff<Text>, edit tx: Tx, new: NewAccount) -> http.Response {
  error.check(
    (new.role == :merchant) == (new.merchant is not none),
    "a merchant's account needs a merchant label, and no other account may have one",
  )

  token = auth.new_token()
  id = row.required(tx.execute_one<Int>("""
    insert into {access.accounts_for_admin(admin)} (name, role, merchant, token_hash)
    values ({new.name}, {new.role}, {new.merchant}, {token.hash}) returning id
    """))
  http.json(201, json.object().put("id", id).finish()).with_token("token", token)
}

// The account's last token stops working.
fn replace_token(admin: Staff<Text>, edit tx: Tx, id: Int) -> http.Response {
  token = auth.new_token()
  tx.must_change(
    "update {access.accounts_for_admin(admin)} set token_hash = {token.hash} where id = {id}"
  )
  http.json_with_token(201, "token", token)
}

// The account stays, and so do the counts that it uploaded.
fn revoke_token(admin: Staff<Text>, edit tx: Tx, id: Int) {
  tx.must_change("update {access.accounts_for_admin(admin)} set token_hash = null where id = {id}")
}
