// These tests run the real server beside an empty database, on a simulated network and clock.
import json
import keys { FakeKeys }
import random { Rng }
import tasks
import time
import server/access_test { Customer }
import server/db { Schema }
import server/scenarios { Reply, TestClient, anonymous, as_user, kill, start, wait }
import server/test_db
import server/two_worlds
import ./clients {
  add_account, admin, admin_token, entries, incident, noon_hour, record, sbi, stored, upload,
  with_counts, with_token,
}
import ./labels { Labels }
import ./model { Model, Question }
import ./report
import ./sample_counts {
  Count, RawLabels, count, count_of, december, grid, january, last_week, noon, two_weeks,
}

with scenarios

// The test database accepts any client, so its password is empty.
with Keys, KeyChecks =
  FakeKeys.with_keys([("DATABASE_URL", "".bytes), ("ADMIN_TOKEN", admin_token.bytes)])

pub fn with_server(scene: fn()) { test_db.run(main, database.Migrations.steps, scene) }

// ## Accounts

test "only the admin adds accounts" {
  with_server(() => {
    body = `{"name":"eve","role":"engineer"}`
    for role in ["merchant", "collector", "engineer"] {
      expect add_account("a {role}", role).post("/accounts", body).status() == 403
    }

    expect anonymous().post("/accounts", body).status() == 401
    expect with_token("eve", "a guess").post("/accounts", body).status() == 401
  })
}

test "an account has a merchant label only if it's a merchant's" {
  with_server(() => {
    for body in [
      `{"name":"ann","role":"merchant"}`,
      `{"name":"ann","role":"merchant","merchant":""}`,
      `{"name":"ann","role":"engineer","merchant":"acme"}`,
      `{"name":"ann","role":"admin"}`,
    ] {
      expect admin().post("/accounts", body).status() == 400
    }
  })
}

test "the admin lists accounts, and a token stops working once it's replaced or revoked" {
  with_server(() => {
    first = add_account("acme", "merchant")
    expect admin().get("/accounts").json_at("items")
      == `[{"id":1,"name":"acme","role":"merchant","merchant":"acme"}]`

    // A 403 shows that the server knows the token, and a 401 that it doesn't.
    expect first.get("/accounts").status() == 403
    expect first.post("/accounts/1/token", "").status() == 403
    expect first.delete("/accounts/1/token").status() == 403

    second = with_token("acme", admin().post("/accounts/1/token", "").text_at("token"))
    expect first.get("/accounts").status() == 401 and second.get("/accounts").status() == 403

    expect admin().delete("/accounts/1/token").status() == 204
    expect second.get("/accounts").status() == 401
    expect admin().post("/accounts/2/token", "").status() == 404
  })
}

// ## Uploads

test "only collectors upload" {
  with_server(() => {
    counts = [count(noon, "HDFC", 10, 1)]
    for caller in [admin(), add_account("eve", "engineer"), add_account("acme", "merchant")] {
      expect upload(caller, counts).status() == 403
    }

    expect upload(anonymous(), counts).status() == 401
    expect stored().is_empty()
  })
}

test "a collector's count replaces its own, and not another's" {
  with_server(() => {
    (east, west) = (add_account("east", "collector"), add_account("west", "collector"))
    expect upload(east, [count(noon, "SBI", 20, 2), count(noon, "HDFC", 10, 1)]).int_at("saved")
      == 2
    expect upload(west, [count(noon, "HDFC", 30, 3)]).int_at("saved") == 1
    expect upload(east, [count("2027-01-01T17:30:00+05:30", "HDFC", 8, 4)]).int_at("saved") == 1
    expect upload(east, []).int_at("saved") == 0
    expect stored() == ["4/8", "2/20", "3/30"]
  })
}

test "one bad count refuses the whole upload" {
  with_server(() => {
    east = add_account("east", "collector")
    good = count(noon, "HDFC", 10, 1)
    for bad in [
      count(noon, "SBI", 10, 11),
      count(noon, "SBI", 10, -1),
      count(noon, "SBI", 1_000_000_001, 0),
      count(noon, "", 10, 1),
      count(noon, "x".repeat(101), 10, 1),
      count(noon, "S\0BI", 10, 1),
      count("2027-01-01T12:00:30Z", "SBI", 10, 1),
      count("2027-01-01", "SBI", 10, 1),
      count(noon, "HDFC", 20, 2),
    ] {
      expect upload(east, [good, bad]).status() == 400
    }

    expect stored().is_empty()
  })
}

test "uploads that race are each saved whole" {
  with_server(() => {
    (east, west) = (add_account("east", "collector"), add_account("west", "collector"))
    batches: List<(TestClient, List<Count>)> = [
      (east, [count(noon, "HDFC", 10, 1), count(noon, "SBI", 10, 1)]),
      (east, [count(noon, "SBI", 20, 2), count(noon, "HDFC", 20, 2)]),
      (west, [count(noon, "HDFC", 30, 3)]),
    ]
    statuses = tasks.map_index(3, i => upload(batches[i].0, batches[i].1).status())
    expect statuses == [200, 200, 200]
    expect stored() == ["1/10", "1/10", "3/30"] or stored() == ["2/20", "2/20", "3/30"]
  })
}

test "an upload is saved whole or not at all, and a retry doesn't count it twice" {
  set_time_limit(120s)
  with_server(() => {
    east = add_account("east", "collector")
    counts = [count(noon, "HDFC", 10, 1), count(noon, "SBI", 20, 2)]
    first = simulate(() => upload(east, counts))

    // This is read once, since an upload whose connection was reset may still be committing.
    seen = stored()
    expect seen == ["1/10", "2/20"] or (seen.is_empty() and first.end is not :status(200))

    expect upload(east, counts).status() == 200
    expect stored() == ["1/10", "2/20"]
  })
}

test "a late retry under an idempotency key doesn't undo a correction" {
  with_server(() => {
    east = add_account("east", "collector")
    keyed = east.with_header("idempotency-key", "first")
    expect upload(keyed, [count(noon, "HDFC", 10, 1)]).status() == 200
    expect upload(east, [count(noon, "HDFC", 12, 3)]).status() == 200
    expect upload(keyed, [count(noon, "HDFC", 10, 1)]).status() == 200
    expect stored() == ["3/12"]
  })
}

test "a revoked collector's counts stay" {
  with_server(() => {
    east = add_account("east", "collector")
    _ = upload(east, [count(last_week, "HDFC", 100, 5), count(noon, "HDFC", 10, 1)])
    expect admin().delete("/accounts/1/token").status() == 204
    expect upload(east, [count(noon, "HDFC", 0, 0)]).status() == 401
    expect add_account("eve", "engineer").get(noon_hour).int_at("attempts") == 10
  })
}

test "the database itself refuses a bad count or account" {
  with_counts([count(noon, "HDFC", 10, 1)], _ => {
    with db.Pool = db.new_pool(), db.Db = test_db.of_scene() {
      expect db.execute("update minute_count set failures = 10") succeeds
      expect db.execute("update minute_count set failures = 11") fails _
      expect db.execute("update minute_count set failures = -1") fails _
      expect db.execute("insert into minute_count select * from minute_count") fails _
      expect db.execute("update account set role = 'merchant'") fails _
      expect db.execute("update account set merchant = 'acme'") fails _
    }

    expect stored() == ["10/10"]
  })
}

// ## Explanations

// SBI fails for acme, and ICICI for bolt.
fn two_outages() -> List<Count> {
  [
    count(last_week, "HDFC", 1_000, 50),
    count(last_week, "SBI", 1_000, 50),
    count(last_week, "HDFC", 2_000, 200, "bolt"),
    count(last_week, "ICICI", 1_000, 100, "bolt"),
    count(noon, "HDFC", 1_000, 60),
    count(noon, "SBI", 1_000, 550),
    count(noon, "HDFC", 6_000, 600, "bolt"),
    count(noon, "ICICI", 1_000, 400, "bolt"),
  ]
}

test "an engineer gets a ranked explanation of all of the traffic" {
  with_counts(two_outages(), eve => {
    expect eve.get(noon_hour).body
      == `{"attempts":9000,"failures":1610,"expected_failures":800,"extra_failures":810,"slices":[`
        + `{"labels":{"bank":"SBI"},"attempts":1000,"failures":550,`
        + `"expected_failures":50,"explained_failures":500,"elsewhere":null},`
        + `{"labels":{"bank":"ICICI"},"attempts":1000,"failures":400,`
        + `"expected_failures":100,"explained_failures":300,"elsewhere":null}],`
        + `"explained_failures":800,"leftover_failures":810,"leftover_extra_failures":10,`
        + `"history":{"attempts":5000,"failures":400,`
        + `"left_out_attempts":0,"left_out_failures":0,"passed_over_attempts":0}}`

    short = eve.get("{noon_hour}&limit=1")
    expect short.int_at("slices.size") == 1 and short.int_at("leftover_failures") == 1_110
  })
}

test "five slices are listed unless another limit is asked for" {
  var counts = List<Count>()
  for bank in 0..7 {
    counts.push(count(last_week, "{bank}", 1_000, 50))
    counts.push(count(noon, "{bank}", 1_000, 50 + 100 * bank))
  }

  with_counts(counts, eve => {
    expect eve.get(noon_hour).int_at("slices.size") == 5
    expect eve.get("{noon_hour}&limit=10").int_at("slices.size") == 6
  })
}

test "a pair is listed with both of its labels" {
  counts = two_weeks("upi SBI,HDFC MH 5.1 acme,bolt", 1_000, labels => {
    if labels.bank == "SBI" and labels.merchant == "bolt" { 50 } else { 5 }
  })

  with_counts(counts, eve => {
    expect eve.get(noon_hour).json_at("slices.0.labels") == `{"bank":"SBI","merchant":"bolt"}`
  })
}

test "an uploaded label comes back under its own name" {
  names = ["method", "bank", "region", "app_version", "merchant"]
  at = each(0..names.size)
  healthy = ["a", "b", "c", "d", "e"]
  var failing = copy healthy
  failing[at] = "down"
  counts = [
    count_of(last_week, healthy, 1_000, 50),
    count_of(last_week, failing, 1_000, 50),
    count_of(noon, healthy, 1_000, 50),
    count_of(noon, failing, 1_000, 500),
  ]
  with_counts(counts, eve => {
    expect eve.get(noon_hour).json_at("slices.0.labels")
      == json.object().text(names[at], "down").finish()
  })
}

test "a merchant examines their own traffic, and nobody else's" {
  with_counts(two_outages(), eve => {
    bolt = add_account("bolt", "merchant")
    own = bolt.get(noon_hour)
    expect own.int_at("attempts") == 7_000 and own.int_at("slices.size") == 1
    expect own.json_at("slices.0.labels") == `{"bank":"ICICI"}`
    expect bolt.get("{noon_hour}&merchant=bolt").body == own.body
    expect bolt.get("{noon_hour}&merchant=").body == own.body
    expect eve.get("{noon_hour}&merchant=bolt").body
      == own.body.replace(`"elsewhere":null`, `"elsewhere":{"attempts":0,"failures":0}`)

    expect bolt.get("{noon_hour}&merchant=acme").status() == 403
    expect bolt.get("{noon_hour}&merchant=nobody").status() == 403

    // Another merchant's history isn't borrowed either.
    expect add_account("chai", "merchant").get(noon_hour).text_at("code") == "no_history"
  })
}

test "only engineers and merchants get explanations" {
  with_server(() => {
    expect add_account("east", "collector").get(noon_hour).status() == 403
    expect admin().get(noon_hour).status() == 403 and anonymous().get(noon_hour).status() == 401
  })
}

test "a window is compared with just the same minutes of the earlier weeks" {
  inside = [
    count(noon, "HDFC", 1_000, 0),
    count(january(1, "12:59"), "HDFC", 1_000, 0),
    count(last_week, "HDFC", 500, 40),
    count(december(25, "12:59"), "HDFC", 500, 60),
    count(december(4, "12:30"), "HDFC", 1_000, 300),  // Four weeks earlier.
    count("2026-11-27T12:30:00Z", "HDFC", 1_000, 800),
  ]
  outside = [
    january(1, "11:59"),
    january(1, "13:00"),
    december(31, "12:30"),
    december(25, "11:59"),
    december(25, "13:00"),
    january(8, "12:30"),
  ].map(minute => count(minute, "HDFC", 777, 777))

  with_counts(inside + outside, eve => {
    _ = upload(add_account("west", "collector"), [count(noon, "HDFC", 4_000, 0)])
    for (weeks, expected) in [
      ("&weeks=1", 600),
      ("&weeks=3", 600),
      ("", 1_200),
      ("&weeks=5", 2_400),
    ] {
      reply = eve.get("{noon_hour}{weeks}")
      expect reply.int_at("attempts") == 6_000 and reply.int_at("expected_failures") == expected
    }

    in_india = "/explanation?from=2027-01-01T17:30:00%2B05:30&to=2027-01-01T18:30:00%2B05:30"
    expect eve.get(in_india).body == eve.get(noon_hour).body
  })
}

// The server's clock is in March 2027.
test "counts may be for minutes that are still to come" {
  counts = [
    count("2030-01-01T12:00:00Z", "SBI", 1_000, 50),
    count("2030-01-08T12:00:00Z", "SBI", 1_000, 450),
  ]
  with_counts(counts, eve => {
    reply = eve.get("/explanation?from=2030-01-08T12:00:00Z&to=2030-01-08T13:00:00Z")
    expect entries(reply) == [`{} 1000 450 50 400`]
  })
}

test "a window has to be whole minutes, and a week at most" {
  with_server(() => {
    eve = add_account("eve", "engineer")
    for (query, status) in [
      ("from={noon}", 400),
      ("from={noon}&to={noon}", 400),
      ("from={noon}&to={last_week}", 400),
      ("from={noon}&to=2027-01-01T12:30:01Z", 400),
      ("from={last_week}&to=2027-01-01T12:01:00Z", 400),
      ("from={last_week}&to={noon}&weeks=0", 400),
      ("from={last_week}&to={noon}&weeks=13", 400),
      ("from={last_week}&to={noon}&limit=11", 400),
      // These are allowed, but have no history.
      ("from={last_week}&to={noon}&weeks=12&limit=10", 422),
      ("from=0000-01-01T00:00:00Z&to=0000-01-02T00:00:00Z", 422),
      ("from=9999-12-31T00:00:00Z&to=9999-12-31T23:59:00Z", 422),
    ] {
      expect eve.get("/explanation?{query}").status() == status
    }
  })
}

test "an explanation that races an upload sees all of it or none" {
  set_time_limit(120s)
  with_server(() => {
    (east, eve) = (add_account("east", "collector"), add_account("eve", "engineer"))
    _ = upload(east, [count(last_week, "HDFC", 100, 10)])
    counts = [count(last_week, "HDFC", 100, 20), count(noon, "HDFC", 50, 0)]
    replies =
      tasks.map_index(2, i => if i == 0 { upload(east, counts) } else { eve.get(noon_hour) })
    expect replies[0].status() == 200
    expect (replies[1].int_at("attempts"), replies[1].int_at("expected_failures")) is (0, 0)
      | (50, 10)
  })
}

test "callers who ask at once each get their own answer" {
  with_counts(two_outages(), eve => {
    callers = [add_account("acme", "merchant"), add_account("bolt", "merchant"), eve]
    attempts = tasks.map_index(12, i => callers[i % 3].get(noon_hour).int_at("attempts"))
    for i, seen in attempts { expect seen == [2_000, 7_000, 9_000][i % 3] }
  })
}

fn set_up_merchant(name: Str) -> Customer {
  (merchant, collector) = (add_account(name, "merchant"), add_account("{name}'s feed", "collector"))
  _ = upload(collector, [
    count(last_week, "{name} bank", 1_000, 50, name),
    count(last_week, "HDFC", 1_000, 50, name),
    count(noon, "{name} bank", 1_000, 500, name),
    count(noon, "HDFC", 1_000, 50, name),
  ])
  engineer = add_account("{name}'s engineer", "engineer")
  _ = record(engineer, incident(`{"bank":"HDFC"}`, last_week, noon, title: "{name}'s outage"))
  _ = merchant.get("{noon_hour}&merchant={name}")
  _ = merchant.get(noon_hour)
  Customer {
    people: [merchant],
    staff: [admin(), collector, engineer],
    staff_only: ["/accounts/*", "/counts", "/incidents/*"],
  }
}

// This finds each route by itself, including any that's added later.
test "each route keeps merchants apart" {
  set_time_limit(5m)
  access_test.run(with_server, set_up_merchant)
}

// The secret is acme's traffic, which has bolt's labels, an outage, and history where bolt has
// none.
test "no reply to a merchant depends on another's traffic" {
  set_time_limit(5m)
  two_worlds.run(with_server, worlds => {
    east = add_account("east", "collector")
    (acme, bolt, chai) = (
      add_account("acme", "merchant"),
      add_account("bolt", "merchant"),
      add_account("chai", "merchant"),
    )
    _ = upload(east, [
      count(last_week, "HDFC", 1_000, 50, "bolt"),
      count(noon, "HDFC", 1_000, 50, "bolt"),
      count(noon, "SBI", 1_000, 500, "bolt"),
      count(noon, "SBI", 1_000, 500, "chai"),
    ])

    // It's passed over for bolt, though acme's HDFC would have history left.
    _ = record(add_account("eve", "engineer"), incident(`{"bank":"HDFC"}`, last_week, noon))
    _ = worlds.secretly(owner: acme, outsiders: [bolt, chai, anonymous()], () => upload(east, [
      count(december(18, "12:00"), "HDFC", 9_000, 90),
      count(last_week, "HDFC", 9_000, 90),
      count(last_week, "SBI", 9_000, 4_500),
      count(noon, "HDFC", 9_000, 8_000),
      count(noon, "SBI", 9_000, 4_500),
      count(noon, "Yes", 9_000, 90),
    ]))
    worlds.also_get(
      ["", "&merchant=", "&merchant=acme", "&merchant=bolt", "&weeks=1&limit=1"].map(
        rest => "{noon_hour}{rest}"
      )
    )
  })
}

// ## Drawn uploads and questions

// Within two minutes of noon, so that counts fall on both sides of a window's ends.
fn draw_minute(edit rng: Rng, weeks_ago: Int) -> Moment {
  (time.parse(noon) else panic("noon is a time")) - 168h * weeks_ago + 1m * (rng.below(5) - 2)
}

fn draw_count(edit rng: Rng) -> model.Count {
  values = ["upi card", "HDFC hdfc", "MH KA", "5.1 5.10", "acme Acme"].map(
    choices => choices.words().list()[rng.below(2)]
  )
  labels = Labels {
    method: values[0],
    bank: values[1],
    region: values[2],
    app_version: values[3],
    merchant: values[4],
  }

  weeks_ago = if rng.chance(0.7) { rng.below(3) } else { rng.below(15) - 1 }
  attempts = [0, 7, 1_000, 1_000_000_000][rng.below(4)]
  model.Count {
    minute: draw_minute(edit rng, weeks_ago),
    labels,
    attempts,
    failures: rng.below(attempts + 1),
  }
}

fn draw_question(edit rng: Rng) -> Question {
  from = draw_minute(edit rng, rng.below(2))
  Question {
    from,
    to: from + [1m, 3m, 168h - 1m, 168h][rng.below(4)],
    weeks: [1, 2, 4, 12][rng.below(4)],
    merchant: if rng.chance(0.5) { none } else { "acme" },
  }
}

// Its ends may be in different weeks.
fn draw_incident(edit rng: Rng) -> model.Incident {
  from = draw_minute(edit rng, [0, 1, 1, 2, 3, 13][rng.below(6)])
  length = [1m, 2m, 5m, 168h, 168h * 2 + 1m, 168h * 14][rng.below(6)]
  var labels = json.decode<Map<Text, Text>>(json.encode(draw_count(edit rng).labels))
  share = [0.2, 0.4, 0.8][rng.below(3)]
  labels.retain((_, _) => rng.chance(share))
  model.Incident { from, to: from + length, labels }
}

fn as_uploaded(drawn: model.Count) -> Count {
  Labels { method, bank, region, app_version, merchant } = drawn.labels
  count_of(
    "{drawn.minute}",
    [method, bank, region, app_version, merchant],
    drawn.attempts,
    drawn.failures,
  )
}

test "each reply is the report of the cells that a plain list of the uploads gives" (seed: Int) {
  set_time_limit(120s)
  with_server(() => {
    var rng = random.new(seed), saved = Model()
    collectors = [add_account("east", "collector"), add_account("west", "collector")]
    (eve, acme) = (add_account("eve", "engineer"), add_account("acme", "merchant"))
    for _ in 0..8 {
      // Most uploads have no repeats, and many of their counts replace earlier ones.
      var counts = List.filled_by(40, _ => draw_count(edit rng))
      if rng.chance(0.8) {
        counts = Map.of(counts, each => ((each.minute, each.labels), each)).values()
      }

      by = rng.below(2)
      expect upload(collectors[by], counts.map(as_uploaded)).status()
        == if saved.upload(by, counts) { 200 } else { 400 }

      for _ in 0..rng.below(3) {
        drawn = draw_incident(edit rng)
        _ = record(eve, incident(json.encode(drawn.labels), "{drawn.from}", "{drawn.to}"))
        saved.incidents.push(drawn)
      }

      (question, limit) = (draw_question(edit rng), 1 + rng.below(10))
      path =
        "/explanation?from={question.from}&to={question.to}&weeks={question.weeks}&limit={limit}"
      reply = (if question.merchant is none { eve } else { acme }).get(path)
      if saved.cells(question).all(cell => cell.history.attempts == 0) {
        expect reply.text_at("code") == "no_history"
      } else {
        (kept, summary) = saved.apply_incidents(question)
        var expected = report.of(kept.cells(question), limit, summary)
        expect reply.body == json.encode(expected)

        sums = saved.elsewhere(question, expected.slices.map(entry => entry.labels))
        for at, edit entry in expected.slices { entry.elsewhere = sums[at] }
        expect eve.get("{path}&merchant={question.merchant else ""}").body == json.encode(expected)
      }
    }
  })
}

// ## Wide outages

// 48 combinations, of which 5% failed last week. Each had 4,000 attempts on 5.2, or 1,000 on 5.1.
fn wide_grid(percent_failing: fn(RawLabels) -> Int, growth: Int = 1) -> List<Count> {
  [("5.1", 1_000), ("5.2", 4_000)].flat_map(((version, attempts)) => {
    two_weeks(
      "upi,card HDFC,SBI,ICICI MH,KA {version} acme,bolt",
      attempts,
      percent_failing,
      growth,
    )
  })
}

test "an outage that hits every payment is listed as all of the traffic" {
  with_counts(wide_grid(_ => 35), eve => {
    reply = eve.get(noon_hour)
    expect entries(reply) == [`{} 120000 42000 6000 36000`]
    expect reply.int_at("leftover_failures") == 6_000
    expect reply.int_at("leftover_extra_failures") == 0
    expect eve.get("{noon_hour}&limit=1").body == reply.body

    own = add_account("acme", "merchant").get(noon_hour)
    expect entries(own) == [`{} 60000 21000 3000 18000`]
    expect own.int_at("leftover_extra_failures") == 0
  })
}

test "a bank that's hit harder is listed before the rest of the traffic" {
  with_counts(wide_grid(labels => if labels.bank == "ICICI" { 90 } else { 15 }), eve => {
    reply = eve.get(noon_hour)
    expect entries(reply) == [`{"bank":"ICICI"} 40000 36000 2000 34000`, `{} 80000 12000 4000 8000`]
    expect reply.int_at("leftover_extra_failures") == 0
  })
}

test "an app version with most of the payments is named if the other is spared" {
  with_counts(wide_grid(labels => if labels.app_version == "5.2" { 35 } else { 5 }), eve => {
    reply = eve.get(noon_hour)
    expect entries(reply) == [`{"app_version":"5.2"} 96000 33600 4800 28800`]
    expect reply.int_at("leftover_extra_failures") == 0
  })
}

test "two banks with most of the payments are named if the third is spared" {
  with_counts(wide_grid(labels => if labels.bank == "ICICI" { 5 } else { 35 }), eve => {
    reply = eve.get(noon_hour)
    expect entries(reply)
      == [`{"bank":"HDFC"} 40000 14000 2000 12000`, `{"bank":"SBI"} 40000 14000 2000 12000`]
    expect reply.int_at("leftover_extra_failures") == 0
  })
}

test "one merchant's outage is named, and another merchant sees nothing wrong" {
  with_counts(wide_grid(labels => if labels.merchant == "acme" { 35 } else { 5 }), eve => {
    reply = eve.get(noon_hour)
    expect entries(reply) == [`{"merchant":"acme"} 60000 21000 3000 18000`]
    expect reply.int_at("leftover_extra_failures") == 0

    other = add_account("bolt", "merchant").get(noon_hour)
    expect entries(other) == [] and other.int_at("leftover_extra_failures") == 0
  })
}

test "all of the traffic isn't blamed for growing" {
  with_counts(wide_grid(_ => 5, growth: 3), eve => {
    reply = eve.get(noon_hour)
    expect entries(reply) == [] and reply.int_at("leftover_failures") == 18_000
    expect reply.int_at("leftover_extra_failures") == 0
  })
}

// ## Recording incidents

fn with_id(id: Int, body: Str) -> Text { "\{\"id\":{id},{body[1..]}" }

fn ids_in(page: Reply) -> List<Int> {
  List.filled_by(page.int_at("items.size"), at => page.int_at("items.{at}.id"))
}

test "any engineer replaces or removes an incident, and it outlasts a restart" {
  with_server(() => {
    (eve, raj) = (add_account("eve", "engineer"), add_account("raj", "engineer"))
    first = incident(`{"method":"a","bank":"b","region":"c","app_version":"d","merchant":"e"}`)
    added = eve.post("/incidents", first)
    expect added.status() == 201 and added.body == with_id(1, first)
    _ = record(eve, incident(sbi))

    second = incident(`{}`, "0000-01-01T00:00:00Z", "9999-12-31T23:59:00Z", "₹".repeat(200))
    replaced = raj.put("/incidents/1", second)
    expect replaced.status() == 200 and replaced.body == with_id(1, second)

    kill()
    start([])
    expect eve.get("/incidents").json_at("items") == "[{replaced.body},{with_id(2, incident(sbi))}]"

    expect raj.delete("/incidents/1").status() == 204
    for path in ["/incidents/1", "/incidents/3", "/incidents/x"] {
      expect raj.delete(path).status() == 404 and raj.put(path, first).status() == 404
    }

    expect ids_in(eve.get("/incidents")) == [2]
  })
}

test "a bad incident is refused, and changes nothing" {
  with_server(() => {
    (eve, good) = (add_account("eve", "engineer"), incident(sbi))
    path = record(eve, good)
    for bad in [
      incident(sbi, to: december(25, "12:00")),
      incident(sbi, to: december(25, "11:59")),
      incident(sbi, from: "2026-12-25T12:00:30Z"),
      incident(sbi, to: "2026-12-25T12:00:30Z"),
      incident(sbi, title: ""),
      incident(sbi, title: "x".repeat(201)),
      incident(sbi, title: "a\0b"),
      good.replace(`"title":"An outage",`, ""),
      good.replace(`"from":"2026-12-25T12:00:00Z",`, ""),
      good.replace(`"to":"2026-12-25T13:00:00Z",`, ""),
      good.replace(`,"labels":` + sbi, ""),
      with_id(1, good),
      incident("null"),
      incident("[]"),
      incident(`{"os":"android"}`),
      incident(`{"bank":""}`),
      incident(`{"bank":null}`),
      incident(`{"bank":1}`),
      incident(`{"bank":"S\u0000BI"}`),
      incident(json.object().text("bank", "₹".repeat(34)).finish()),
    ] {
      expect eve.post("/incidents", bad).status() == 400 and eve.put(path, bad).status() == 400
    }

    expect eve.get("/incidents").json_at("items") == "[{with_id(1, good)}]"
  })
}

test "only engineers use incidents" {
  with_server(() => {
    eve = add_account("eve", "engineer")
    _ = record(eve, incident(sbi))
    for (caller, status) in [
      (add_account("acme", "merchant"), 403),
      (add_account("east", "collector"), 403),
      (admin(), 403),
      (anonymous(), 401),
    ] {
      expect caller.get("/incidents").status() == status
      expect caller.post("/incidents", incident(`{}`)).status() == status
      for path in ["/incidents/1", "/incidents/2", "/incidents/x"] {
        expect caller.put(path, incident(`{}`)).status() == status
        expect caller.delete(path).status() == status
      }
    }

    expect eve.get("/incidents").json_at("items") == "[{with_id(1, incident(sbi))}]"
  })
}

test "incidents are listed by id, in pages and by time" {
  with_server(() => {
    eve = add_account("eve", "engineer")
    for body in [incident(sbi), incident(sbi), incident(`{}`, from: december(25, "12:30"))] {
      _ = record(eve, body)
    }

    cases: List<(Text, List<Int>)> = [
      ("", [1, 2, 3]),
      ("to={december(25, "12:30")}", [1, 2]),
      ("to={december(25, "12:31")}", [1, 2, 3]),
      ("from={december(25, "13:00")}", []),
      ("from={december(25, "12:59")}", [1, 2, 3]),
      ("from={december(25, "12:10")}&to={december(25, "12:10")}", [1, 2]),
    ]
    for (query, ids) in cases { expect ids_in(eve.get("/incidents?{query}")) == ids }
    expect eve.get("/incidents?from=2026-12-25T12:00:30Z").status() == 400

    first = eve.get("/incidents?limit=2")
    expect ids_in(first) == [1, 2]
    expect ids_in(eve.get("/incidents?limit=2&after={first.text_at("next")}")) == [3]
  })
}

test "an incident's times come back in UTC, even past the year 9999" {
  with_server(() => {
    body = incident(sbi, "2026-12-25T17:30:00+05:30", "9999-12-31T23:59:00-08:00")
    reply = add_account("eve", "engineer").post("/incidents", body)
    expect reply.body == with_id(1, incident(sbi, december(25, "12:00"), "+010000-01-01T07:59:00Z"))
  })
}

// ## Leaving incidents out

// At 12:00 and at 12:30, each bank has 5,000 attempts for each merchant.
fn day_of(date: Str, sbi_percent: Int, hdfc_percent: Int = 5, version: Str = "5.1") -> List<Count> {
  ["{date}T12:00:00Z", "{date}T12:30:00Z"].flat_map(minute => {
    grid(minute, "upi SBI,HDFC MH {version} acme,bolt", 5_000, labels => {
      if labels.bank == "SBI" { sbi_percent } else { hdfc_percent }
    })
  })
}

fn repeated_outage() -> List<Count> {
  day_of("2026-12-18", 5) + day_of("2026-12-25", 70) + day_of("2027-01-01", 20)
}

// The entries, and then the five numbers of `history`.
fn answer(caller: TestClient, query: Str = "weeks=2") -> List<Text> {
  reply = caller.get("{noon_hour}&{query}")
  fields = [
    "attempts", "failures", "left_out_attempts", "left_out_failures", "passed_over_attempts",
  ]
  entries(reply) + [fields.map(field => reply.json_at("history.{field}")).join(" ")]
}

const sbi_entry: Str = `{"bank":"SBI"} 20000 4000 1000 3000`

test "last week's outage hides this week's, except while it's recorded" {
  is_recorded_first = each(false, true)
  with_server(() => {
    eve = add_account("eve", "engineer")
    if is_recorded_first { _ = record(eve, incident(sbi)) }
    _ = upload(add_account("east", "collector"), repeated_outage())
    if not is_recorded_first {
      expect answer(eve) == ["80000 17000 0 0 0"]
      _ = record(eve, incident(sbi))
    }

    expect answer(eve) == [sbi_entry, "60000 3000 20000 14000 0"]
    kill()
    start([])
    expect answer(eve) == [sbi_entry, "60000 3000 20000 14000 0"]

    expect add_account("raj", "engineer").delete("/incidents/1").status() == 204
    expect answer(eve) == ["80000 17000 0 0 0"]
    expect eve.get("{noon_hour}&weeks=2").int_at("extra_failures") == -3_500
  })
}

test "an incident covers the minutes before its end, but none of the window's" {
  with_counts(repeated_outage(), eve => {
    path = record(eve, incident(sbi, to: december(25, "12:30")))
    expect answer(eve) == ["70000 10000 10000 7000 0"]

    before = stored()
    for to in [december(25, "12:31"), january(1, "13:00")] {
      expect eve.put(path, incident(sbi, to: to)).status() == 200
      expect answer(eve) == [sbi_entry, "60000 3000 20000 14000 0"]
      reply = eve.get("{noon_hour}&weeks=2")
      expect reply.int_at("attempts") == 40_000 and reply.int_at("failures") == 5_000
    }

    expect stored() == before
  })
}

test "incidents may repeat and overlap" {
  with_counts(repeated_outage(), eve => {
    for body in [incident(sbi), incident(sbi), incident(`{}`, from: december(25, "12:30"))] {
      _ = record(eve, body)
    }

    expect answer(eve) == [sbi_entry, "50000 2500 30000 14500 0"]
  })
}

test "a merchant's explanation leaves out just the incidents that cover their traffic" {
  with_counts(repeated_outage(), eve => {
    (acme, bolt) = (add_account("acme", "merchant"), add_account("bolt", "merchant"))
    named: List<Text> = [`{"bank":"SBI"} 10000 2000 500 1500`, "30000 1500 10000 7000 0"]
    path = record(eve, incident(sbi))
    expect answer(acme) == named

    expect eve.put(path, incident(`{"bank":"SBI","merchant":"bolt"}`)).status() == 200
    expect answer(bolt) == named and answer(acme) == ["40000 8500 0 0 0"]
  })
}

test "an incident that would leave its labels no history is passed over" {
  with_counts(repeated_outage(), eve => {
    path = record(eve, incident(sbi))
    expect answer(eve, "weeks=1") == ["40000 15000 0 0 20000"]

    expect eve.put(path, incident(`{}`)).status() == 200
    expect answer(eve, "weeks=1") == ["40000 15000 0 0 40000"]
  })
}

test "two incidents are passed over together, and a third still applies" {
  with_counts(repeated_outage(), eve => {
    _ = record(eve, incident(sbi))
    _ = record(eve, incident(sbi, december(18, "12:00"), december(18, "13:00")))
    _ = record(eve, incident(`{"bank":"HDFC"}`))
    expect answer(eve) == ["60000 16000 20000 1000 40000"]
  })
}

test "a merchant's own traffic decides whether an incident is passed over for them" {
  acme_alone = day_of("2026-12-18", 5).filter(each => each.labels.merchant == "acme")
  counts = acme_alone + day_of("2026-12-25", 70) + day_of("2027-01-01", 20)
  with_counts(counts, eve => {
    _ = record(eve, incident(sbi))
    expect answer(eve) == [sbi_entry, "40000 2000 20000 14000 0"]
    expect answer(add_account("bolt", "merchant")) == ["20000 7500 0 0 10000"]
    expect answer(eve, "weeks=2&merchant=bolt") == ["20000 7500 0 0 10000"]
  })
}

test "a version that has always been broken is judged by the older one" {
  counts = ["2026-12-18", "2026-12-25", "2027-01-01"].flat_map(date => day_of(date, 5))
    + ["2026-12-25", "2027-01-01"].flat_map(date => day_of(date, 35, 35, "5.2"))
  with_counts(counts, eve => {
    expect answer(eve) == ["120000 18000 0 0 0"]

    _ = record(eve, incident(`{"app_version":"5.2"}`))
    expect answer(eve)
      == [`{"app_version":"5.2"} 40000 14000 2000 12000`, "80000 4000 40000 14000 0"]
  })
}

test "engineers change incidents at once, and a question sees each change whole" {
  set_time_limit(120s)
  with_counts(repeated_outage(), eve => {
    raj = add_account("raj", "engineer")
    versions = [incident(sbi), incident(`{"bank":"HDFC"}`, to: december(25, "12:30"))]
    answers: List<List<Text>> = [
      [sbi_entry, "60000 3000 20000 14000 0"],
      ["70000 16500 10000 500 0"],
    ]
    path = record(eve, versions[0])
    tasks.each_index(6, i => match i % 3 {
      0 => expect [eve, raj][i % 2].put(path, versions[i % 2]).status() == 200
      1 => _ = record(raj, incident(`{"bank":"Yes"}`))
      else => expect answers.has(answer(eve))
    })

    listed = eve.get("/incidents")
    last = versions.find_where(body => listed.json_at("items.0") == with_id(1, body))
      else panic("one of them was saved last")
    expect listed.int_at("items.size") == 3 and answer(eve) == answers[last]
  })
}

// ## The same slice at the other merchants

// Three merchants have 5,000 attempts for each bank and method, of which 5% failed last week.
fn three_merchants(percent_failing: fn(RawLabels) -> Int) -> List<Count> {
  two_weeks("upi,card SBI,HDFC MH 5.1 acme,bolt,cask", 5_000, percent_failing)
}

fn sbi_down_for_acme() -> List<Count> {
  three_merchants(labels => if labels.bank == "SBI" and labels.merchant == "acme" { 35 } else { 5 })
}

fn sbi_down_for_all() -> List<Count> {
  three_merchants(labels => if labels.bank == "SBI" { 35 } else { 5 })
}

// Each entry, and then the attempts and failures of its `elsewhere`.
fn compared(caller: TestClient, merchant: Str = "acme") -> List<Text> {
  reply = caller.get("{noon_hour}&weeks=1&merchant={merchant}")
  var lines = entries(reply)
  for at, edit line in lines {
    path = "slices.{at}.elsewhere"
    line += if reply.json_at(path) == "null" {
      ", null"
    } else {
      ", {reply.int_at("{path}.attempts")} {reply.int_at("{path}.failures")}"
    }
  }

  lines
}

const acme_sbi: Str = `{"bank":"SBI"} 10000 3500 500 3000`

test "a bank that fails for one merchant is healthy elsewhere" {
  with_counts(sbi_down_for_acme(), eve => expect compared(eve) == ["{acme_sbi}, 20000 1000"])
}

test "a bank that's down for everyone fails elsewhere too, whatever the incidents" {
  with_counts(sbi_down_for_all(), eve => {
    expect compared(eve) == ["{acme_sbi}, 20000 7000"]

    _ = record(eve, incident(sbi, noon, january(1, "13:00")))
    expect compared(eve) == ["{acme_sbi}, 20000 7000"]

    _ = record(eve, incident(sbi, to: january(1, "13:00")))
    expect compared(eve) == ["{acme_sbi}, 20000 7000"]
  })
}

test "an explanation of all merchants has no comparison" {
  with_counts(sbi_down_for_all(), eve => {
    expect compared(eve, merchant: "") == [`{"bank":"SBI"} 30000 10500 1500 9000, null`]
  })
}

test "a merchant's own account gets no comparison" {
  with_counts(sbi_down_for_all(), _ => {
    acme = add_account("acme", "merchant")
    for merchant in ["", "acme"] { expect compared(acme, merchant) == ["{acme_sbi}, null"] }
  })
}

test "all of a merchant's traffic is compared with all of the others'" {
  with_counts(three_merchants(_ => 35), eve => {
    expect compared(eve) == [`{} 20000 7000 1000 6000, 40000 14000`]
  })
}

test "a comparison leaves out what belongs under an entry above" {
  (upi_percent, second) = each(
    (5, `{"method":"card"} 5000 1250 250 1000, 10000 2500`),
    (25, `{} 10000 2500 500 2000, 20000 5000`),
  )
  counts = three_merchants(labels => {
    if labels.bank == "SBI" { 85 } else if labels.method == "card" { 25 } else { upi_percent }
  })

  with_counts(counts, eve => {
    expect compared(eve) == [`{"bank":"SBI"} 10000 8500 500 8000, 20000 17000`, second]
  })
}

test "a slice that the others have no counts for has zeros, even if they have none at all" {
  others_have_hdfc = each(true, false)
  counts = sbi_down_for_acme().filter(each => {
    is_others_window = each.labels.merchant != "acme" and each.minute == noon
    not is_others_window or (others_have_hdfc and each.labels.bank == "HDFC")
  })

  with_counts(counts, eve => expect compared(eve) == ["{acme_sbi}, 0 0"])
}

test "a comparison has just the window's minutes, from every collector and merchant" {
  with_counts(sbi_down_for_acme(), eve => {
    more = [("11:59", "bolt"), ("12:00", "bolt"), ("13:00", "bolt"), ("12:59", "dune")].map(
      ((minute, merchant)) => count(january(1, minute), "SBI", 100, 40, merchant)
    )
    expect upload(add_account("west", "collector"), more).status() == 200
    expect compared(eve) == ["{acme_sbi}, 20200 1080"]

    // The others' counts aren't history.
    for merchant in ["dune", "nobody"] {
      expect eve.get("{noon_hour}&merchant={merchant}").text_at("code") == "no_history"
    }
  })
}

// Long labels make acme's rows, and the others', take several batches.
fn several_batches() -> List<Count> {
  var counts = sbi_down_for_acme()
  for region in 0..600 {
    for (merchant, attempts) in [("acme", 0), ("bolt", 10)] {
      values = ["upi", "SBI", "{region}".pad_start(100, 'x'), "5.1", merchant]
      counts.push(count_of(noon, values, attempts, attempts / 10))
    }
  }

  counts
}

test "a comparison is whole when its rows take several batches" {
  set_time_limit(120s)
  with_counts(several_batches(), eve => {
    expect compared(eve, "cask") == []
    expect compared(eve) == ["{acme_sbi}, 26000 1600"]
  })
}

// It locks them again every second, since an idle transaction would be ended.
fn lock_counts(seconds: Int) {
  with db.Pool = db.new_pool(), db.Db = test_db.of_scene() {
    tasks.limit_waits(5m, () => db.transaction_no_retry(tx => {
      for _ in 0..seconds {
        _ = tx.execute_and_count("lock table minute_count")
        wait(1s)
      }
    }))
  }
}

test "a comparison that runs out of time is null, and the entries are still sent" {
  set_time_limit(120s)
  (seconds, elsewhere) = each((114, "26000 1600"), (118, "null"))
  with_counts(several_batches(), eve => {
    tasks.each_index(2, task => {
      if task == 0 { return lock_counts(seconds) }
      wait(1s)
      expect compared(eve.with_timeout(130s)) == ["{acme_sbi}, {elsewhere}"]
    })
  })
}

test "a comparison that races uploads has each on both sides or on neither" {
  set_time_limit(120s)
  versions = [
    sbi_down_for_all(),
    three_merchants(labels => if labels.bank == "SBI" { 85 } else { 5 }),
  ]
  answers: List<List<Text>> = [
    ["{acme_sbi}, 20000 7000"],
    [`{"bank":"SBI"} 10000 8500 500 8000, 20000 17000`],
  ]
  with_server(() => {
    (east, eve) = (add_account("east", "collector"), add_account("eve", "engineer"))
    _ = upload(east, versions[0])
    tasks.each_index(3, task => {
      for turn in 1..=4 {
        if task == 0 {
          expect upload(east, versions[turn % 2]).status() == 200
        } else {
          expect answers.has(compared(eve))
        }
      }
    })
  })
}

// ## Documented limits, and other answers at the edges

test "traffic that usually fails 90% is listed once it has lost over half of its successes" {
  (failures, listed) = each((9_400, List<Text>()), (9_600, [`{} 10000 9600 9000 600`]))
  counts = [count(last_week, "SBI", 10_000, 9_000), count(noon, "SBI", 10_000, failures)]
  with_counts(counts, eve => expect entries(eve.get("{noon_hour}&weeks=1")) == listed)
}

// README.md gives this as a limit.
test "a new version is judged by all of the older ones, whatever their platform" {
  counts = [
    (last_week, "ios-5.1", 400),
    (noon, "ios-5.1", 400),
    (last_week, "android-5.1", 2_000),
    (noon, "android-5.2", 2_000),
  ].map(((minute, version, failures)) => {
    count_of(minute, ["upi", "SBI", "MH", version, "acme"], 20_000, failures)
  })

  with_counts(counts, eve => {
    expect entries(eve.get("{noon_hour}&weeks=1"))
      == [`{"app_version":"android-5.2"} 20000 2000 1200 800`]
  })
}

// README.md gives this as a limit.
test "one stray attempt keeps an incident from being passed over" {
  with_server(() => {
    (east, eve) = (add_account("east", "collector"), add_account("eve", "engineer"))
    _ = upload(east, [
      count(last_week, "SBI", 1_000, 350),
      count(last_week, "HDFC", 1_000, 50),
      count(noon, "SBI", 1_000, 300),
      count(noon, "HDFC", 1_000, 50),
    ])
    _ = record(eve, incident(sbi, to: december(25, "12:01")))
    expect answer(eve, "weeks=1") == ["2000 400 0 0 1000"]

    _ = upload(east, [count(december(25, "12:01"), "SBI", 1, 0)])
    expect answer(eve, "weeks=1") == [`{"bank":"SBI"} 1000 300 50 250`, "1001 50 1000 350 0"]
  })
}

// Each merchant had 50 failures in 1,000 attempts, and bolt now has 450. acme has no count yet.
fn bolt_down() -> List<Count> {
  [
    count(last_week, "SBI", 1_000, 50, "acme"),
    count(last_week, "SBI", 1_000, 50, "bolt"),
    count(noon, "SBI", 1_000, 450, "bolt"),
  ]
}

test "a misspelled filter is ignored, and shows a merchant nothing of another" {
  with_counts(bolt_down() + [count(noon, "SBI", 1_000, 50, "acme")], eve => {
    all = eve.get("{noon_hour}&weeks=1&merchnt=acme")
    expect all.int_at("attempts") == 2_000
    expect entries(all) == [`{"merchant":"bolt"} 1000 450 50 400`]
    expect all.json_at("slices.0.elsewhere") == "null"

    own = add_account("acme", "merchant").get("{noon_hour}&weeks=1&merchnt=bolt")
    expect own.int_at("attempts") == 1_000 and own.int_at("failures") == 50
    expect entries(own) == []
  })
}

test "a merchant with history and no traffic in the window gets zeros" {
  with_counts(bolt_down(), eve => {
    for caller in [eve, add_account("acme", "merchant")] {
      reply = caller.get("{noon_hour}&weeks=1&merchant=acme")
      expect reply.status() == 200
      expect reply.body
        == `{"attempts":0,"failures":0,"expected_failures":0,"extra_failures":0,"slices":[],`
          + `"explained_failures":0,"leftover_failures":0,"leftover_extra_failures":0,`
          + `"history":{"attempts":1000,"failures":50,`
          + `"left_out_attempts":0,"left_out_failures":0,"passed_over_attempts":0}}`
    }
  })
}

test "a revoked collector that's given a new token still replaces its own counts" {
  with_server(() => {
    revoked = add_account("east", "collector")
    counts = [count(last_week, "SBI", 1_000, 50), count(noon, "SBI", 1_000, 450)]
    expect upload(revoked, counts).status() == 200
    expect admin().delete("/accounts/1/token").status() == 204
    renewal = admin().post("/accounts/1/token", "")
    expect renewal.status() == 201

    correction = [count(noon, "SBI", 1_000, 50)]
    expect upload(revoked, correction).status() == 401
    expect upload(with_token("east", renewal.text_at("token")), correction).status() == 200

    reply = add_account("eve", "engineer").get("{noon_hour}&weeks=1")
    expect reply.int_at("attempts") == 1_000 and reply.int_at("failures") == 50
    expect entries(reply) == []
  })
}
