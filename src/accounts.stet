// The admin adds accounts, and hands out their tokens.
import error
import json { Json }
import server/auth
import server/db { Tx }
import server/http { Staff }
import server/row
import server/verbs { Verbs }
import ./access { Role }
import ./labels

pub fn add_routes(edit router: http.Router<Text>) { router.change("POST /accounts", add_account) }

type Name = Text where 1 <= it.char_count() <= 100

// `merchant` is the label on the traffic that a merchant's account may examine.
data NewAccount is Json { name: Name, role: Role, merchant: labels.Value? }

fn add_account(admin: Staff<Text>, edit tx: Tx, new: NewAccount) -> http.Response {
  error.check(
    (new.role == :merchant) == (new.merchant is not none),
    "a merchant's account needs a merchant label, and no other account may have one",
  )

  token = auth.new_token()
  id = row.required(tx.execute_one<Int>("""
    insert into {access.accounts_for_admin(admin)} (name, role, merchant, token_hash)
    values ({new.name}, {new.role}, {new.merchant}, {token.hash}) returning id
    """))
  http.json(201, json.object().put("id", id).finish()).with_token("token", token)
}
