// How the server's tests call it, and read its replies.
import json
import server/scenarios { Reply, TestClient, as_user }
import server/test_db
import ../main { admin_token, with_server }
import ./sample_counts { Count, last_week }

// Starts the server, has a collector upload the counts, and gives the scene an engineer.
pub fn with_counts(counts: [Count], scene: fn(TestClient)) {
  with_server(() => {
    expect upload(add_account("east", "collector"), counts).status() == 200
    scene(add_account("eve", "engineer"))
  })
}

// ## Accounts

pub fn with_token(name: Str, token: Str) -> TestClient {
  as_user(name).with_header("authorization", "Bearer {token}")
}

pub fn admin() -> TestClient { with_token("admin", admin_token) }

pub fn add_account(name: Str, role: Str) -> TestClient {
  var body = json.object().text("name", name).text("role", role)
  if role == "merchant" { body = body.text("merchant", name) }
  with_token(name, admin().post("/accounts", body.finish()).text_at("token"))
}

// ## Uploads

pub fn upload(collector: TestClient, counts: [Count]) -> Reply {
  collector.post("/counts", `{"counts":` + json.encode(counts) + "}")
}

// Each stored count, as "failures/attempts".
pub fn stored() -> List<Text> {
  test_db.rows("select failures || '/' || attempts from minute_count order by collector_id, bank")
    .map(row => row[0] else panic("counts aren't null"))
}

// ## Explanations

pub const noon_hour: Str = "/explanation?from=2027-01-01T12:00:00Z&to=2027-01-01T13:00:00Z"

// Each entry's labels, and then its attempts, failures, expected failures and explained failures.
pub fn entries(reply: Reply) -> List<Text> {
  List.filled_by(reply.int_at("slices.size"), at => {
    ["labels", "attempts", "failures", "expected_failures", "explained_failures"]
      .map(field => reply.json_at("slices.{at}.{field}"))
      .join(" ")
  })
}

// ## Incidents

pub const sbi: Str = `{"bank":"SBI"}`

// An incident as JSON, which `labels` already is.
pub fn incident(
  labels: Str,
  from: Str = last_week,
  to: Str = "2026-12-25T13:00:00Z",
  title: Str = "An outage",
) -> Text {
  "\{\"title\":{json.quote(title)},\"from\":\"{from}\",\"to\":\"{to}\",\"labels\":{labels}}"
}

// Returns the new incident's path.
pub fn record(engineer: TestClient, body: Str) -> Text {
  reply = engineer.post("/incidents", body)
  expect reply.status() == 201
  "/incidents/{reply.int_at("id")}"
}

// An incident as the server returns it.
pub fn with_id(id: Int, body: Str) -> Text { "\{\"id\":{id},{body[1..]}" }
