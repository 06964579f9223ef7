// These tests run the real server beside an empty database, on a simulated network and clock.
import json
import keys { FakeKeys }
import tasks
import server/db { Schema }
import server/scenarios { Reply, TestClient, anonymous, as_user }
import server/test_db

with scenarios

const admin_token: Str = "the admin's token for tests"

// The test database accepts any client, so its password is empty.
with Keys, KeyChecks =
  FakeKeys.with_keys([("DATABASE_URL", "".bytes), ("ADMIN_TOKEN", admin_token.bytes)])

fn with_server(scene: fn()) { test_db.run(main, database.Migrations.steps, scene) }

// ## Accounts

fn with_token(name: Str, token: Str) -> TestClient {
  as_user(name).with_header("authorization", "Bearer {token}")
}

fn admin() -> TestClient { with_token("admin", admin_token) }

fn add_account(name: Str, role: Str) -> TestClient {
  var body = json.object().text("name", name).text("role", role)
  if role == "merchant" { body = body.text("merchant", name) }
  with_token(name, admin().post("/accounts", body.finish()).text_at("token"))
}

test "only the admin adds accounts" {
  with_server(() => {
    body = `{"name":"eve","role":"engineer"}`
    for role in ["merchant", "collector", "engineer"] {
      expect add_account("a {role}", role).post("/accounts", body).status() == 403
    }

    expect anonymous().post("/accounts", body).status() == 401
    expect with_token("eve", "a guess").post("/accounts", body).status() == 401
  })
}

test "an account has a merchant label only if it's a merchant's" {
  with_server(() => {
    for body in [
      `{"name":"ann","role":"merchant"}`,
      `{"name":"ann","role":"merchant","merchant":""}`,
      `{"name":"ann","role":"engineer","merchant":"acme"}`,
      `{"name":"ann","role":"admin"}`,
    ] {
      expect admin().post("/accounts", body).status() == 400
    }
  })
}

test "the admin lists accounts, and a token stops working once it's replaced or revoked" {
  with_server(() => {
    first = add_account("acme", "merchant")
    expect admin().get("/accounts").json_at("items")
      == `[{"id":1,"name":"acme","role":"merchant","merchant":"acme"}]`

    // A 403 shows that the server knows the token, and a 401 that it doesn't.
    expect first.get("/accounts").status() == 403
    expect first.post("/accounts/1/token", "").status() == 403
    expect first.delete("/accounts/1/token").status() == 403

    second = with_token("acme", admin().post("/accounts/1/token", "").text_at("token"))
    expect first.get("/accounts").status() == 401 and second.get("/accounts").status() == 403

    expect admin().delete("/accounts/1/token").status() == 204
    expect second.get("/accounts").status() == 401
    expect admin().post("/accounts/2/token", "").status() == 404
  })
}

// ## Uploads

const noon: Str = "2027-02-26T12:00:00Z"

// One count of UPI payments, as JSON.
fn count(minute: Str, bank: Str, attempts: Int, failures: Int, merchant: Str = "acme") -> Text {
  labels = json.object()
    .text("method", "upi")
    .text("bank", bank)
    .text("region", "MH")
    .text("app_version", "5.1")
    .text("merchant", merchant)
  json.object()
    .text("minute", minute)
    .object("labels", labels)
    .int("attempts", attempts)
    .int("failures", failures)
    .finish()
}

fn upload(collector: TestClient, counts: [Text]) -> Reply {
  collector.post("/counts", `{"counts":[` + counts.join(",") + "]}")
}

// Each stored count, as "failures/attempts".
fn stored() -> List<Text> {
  test_db.rows("select failures || '/' || attempts from minute_count order by collector_id, bank")
    .map(row => row[0] else panic("counts aren't null"))
}

test "only collectors upload" {
  with_server(() => {
    counts = [count(noon, "HDFC", 10, 1)]
    for caller in [admin(), add_account("eve", "engineer"), add_account("acme", "merchant")] {
      expect upload(caller, counts).status() == 403
    }

    expect upload(anonymous(), counts).status() == 401
    expect stored().is_empty()
  })
}

test "a collector's count replaces its own, and not another's" {
  with_server(() => {
    (east, west) = (add_account("east", "collector"), add_account("west", "collector"))
    expect upload(east, [count(noon, "SBI", 20, 2), count(noon, "HDFC", 10, 1)]).int_at("saved")
      == 2
    expect upload(west, [count(noon, "HDFC", 30, 3)]).int_at("saved") == 1
    expect upload(east, [count("2027-02-26T17:30:00+05:30", "HDFC", 8, 4)]).int_at("saved") == 1
    expect upload(east, []).int_at("saved") == 0
    expect stored() == ["4/8", "2/20", "3/30"]
  })
}

test "one bad count refuses the whole upload" {
  with_server(() => {
    east = add_account("east", "collector")
    good = count(noon, "HDFC", 10, 1)
    for bad in [
      count(noon, "SBI", 10, 11),
      count(noon, "SBI", 10, -1),
      count(noon, "SBI", 1_000_000_001, 0),
      count(noon, "", 10, 1),
      count(noon, "x".repeat(101), 10, 1),
      count(noon, "S\0BI", 10, 1),
      count("2027-02-26T12:00:30Z", "SBI", 10, 1),
      count("2027-02-26", "SBI", 10, 1),
      count(noon, "HDFC", 20, 2),
    ] {
      expect upload(east, [good, bad]).status() == 400
    }

    expect stored().is_empty()
  })
}

test "uploads that race are each saved whole" {
  with_server(() => {
    (east, west) = (add_account("east", "collector"), add_account("west", "collector"))
    batches: List<(TestClient, List<Text>)> = [
      (east, [count(noon, "HDFC", 10, 1), count(noon, "SBI", 10, 1)]),
      (east, [count(noon, "SBI", 20, 2), count(noon, "HDFC", 20, 2)]),
      (west, [count(noon, "HDFC", 30, 3)]),
    ]
    statuses = tasks.map_index(3, i => upload(batches[i].0, batches[i].1).status())
    expect statuses == [200, 200, 200]
    expect stored() == ["1/10", "1/10", "3/30"] or stored() == ["2/20", "2/20", "3/30"]
  })
}

test "an upload is saved whole or not at all, and a retry doesn't count it twice" {
  set_time_limit(120s)
  with_server(() => {
    east = add_account("east", "collector")
    counts = [count(noon, "HDFC", 10, 1), count(noon, "SBI", 20, 2)]
    first = simulate(() => upload(east, counts))
    expect stored() == ["1/10", "2/20"] or (stored().is_empty() and first.end is not :status(200))

    expect upload(east, counts).status() == 200
    expect stored() == ["1/10", "2/20"]
  })
}

test "a late retry under an idempotency key doesn't undo a correction" {
  with_server(() => {
    east = add_account("east", "collector")
    keyed = east.with_header("idempotency-key", "first")
    expect upload(keyed, [count(noon, "HDFC", 10, 1)]).status() == 200
    expect upload(east, [count(noon, "HDFC", 12, 3)]).status() == 200
    expect upload(keyed, [count(noon, "HDFC", 10, 1)]).status() == 200
    expect stored() == ["3/12"]
  })
}
