// Engineers and merchants ask about a window.
import json
import tasks
import server/scenarios { anonymous }
import ../main { with_server }
import ./clients { add_account, admin, entries, noon_hour, upload, with_counts }
import ./sample_counts { Count, count, count_of, december, january, last_week, noon, two_weeks }

with main

// SBI fails for acme, and ICICI for bolt.
fn two_outages() -> List<Count> {
  [
    count(last_week, "HDFC", 1_000, 50),
    count(last_week, "SBI", 1_000, 50),
    count(last_week, "HDFC", 2_000, 200, "bolt"),
    count(last_week, "ICICI", 1_000, 100, "bolt"),
    count(noon, "HDFC", 1_000, 60),
    count(noon, "SBI", 1_000, 550),
    count(noon, "HDFC", 6_000, 600, "bolt"),
    count(noon, "ICICI", 1_000, 400, "bolt"),
  ]
}

test "an engineer gets a ranked explanation of all of the traffic" {
  with_counts(two_outages(), eve => {
    expect eve.get(noon_hour).body
      == `{"attempts":9000,"failures":1610,"expected_failures":800,"extra_failures":810,"slices":[`
        + `{"labels":{"bank":"SBI"},"attempts":1000,"failures":550,`
        + `"expected_failures":50,"explained_failures":500,"elsewhere":null},`
        + `{"labels":{"bank":"ICICI"},"attempts":1000,"failures":400,`
        + `"expected_failures":100,"explained_failures":300,"elsewhere":null}],`
        + `"explained_failures":800,"leftover_failures":810,"leftover_extra_failures":10,`
        + `"history":{"attempts":5000,"failures":400,`
        + `"left_out_attempts":0,"left_out_failures":0,"passed_over_attempts":0}}`

    short = eve.get("{noon_hour}&limit=1")
    expect short.int_at("slices.size") == 1 and short.int_at("leftover_failures") == 1_110
  })
}

test "five slices are listed unless another limit is asked for" {
  var counts = List<Count>()
  for bank in 0..7 {
    counts.push(count(last_week, "{bank}", 1_000, 50))
    counts.push(count(noon, "{bank}", 1_000, 50 + 100 * bank))
  }

  with_counts(counts, eve => {
    expect eve.get(noon_hour).int_at("slices.size") == 5
    expect eve.get("{noon_hour}&limit=10").int_at("slices.size") == 6
  })
}

test "a pair is listed with both of its labels" {
  counts = two_weeks("upi SBI,HDFC MH 5.1 acme,bolt", 1_000, labels => {
    if labels.bank == "SBI" and labels.merchant == "bolt" { 50 } else { 5 }
  })

  with_counts(counts, eve => {
    expect eve.get(noon_hour).json_at("slices.0.labels") == `{"bank":"SBI","merchant":"bolt"}`
  })
}

test "an uploaded label comes back under its own name" {
  names = ["method", "bank", "region", "app_version", "merchant"]
  at = each(0..names.size)
  healthy = ["a", "b", "c", "d", "e"]
  var failing = copy healthy
  failing[at] = "down"
  counts = [
    count_of(last_week, healthy, 1_000, 50),
    count_of(last_week, failing, 1_000, 50),
    count_of(noon, healthy, 1_000, 50),
    count_of(noon, failing, 1_000, 500),
  ]
  with_counts(counts, eve => {
    expect eve.get(noon_hour).json_at("slices.0.labels")
      == json.object().text(names[at], "down").finish()
  })
}

test "a merchant examines their own traffic, and nobody else's" {
  with_counts(two_outages(), eve => {
    bolt = add_account("bolt", "merchant")
    own = bolt.get(noon_hour)
    expect own.int_at("attempts") == 7_000 and own.int_at("slices.size") == 1
    expect own.json_at("slices.0.labels") == `{"bank":"ICICI"}`
    expect bolt.get("{noon_hour}&merchant=bolt").body == own.body
    expect bolt.get("{noon_hour}&merchant=").body == own.body
    expect eve.get("{noon_hour}&merchant=bolt").body
      == own.body.replace(`"elsewhere":null`, `"elsewhere":{"attempts":0,"failures":0}`)

    expect bolt.get("{noon_hour}&merchant=acme").status() == 403
    expect bolt.get("{noon_hour}&merchant=nobody").status() == 403

    // Another merchant's history isn't borrowed either.
    expect add_account("chai", "merchant").get(noon_hour).text_at("code") == "no_history"
  })
}

test "only engineers and merchants get explanations" {
  with_server(() => {
    expect add_account("east", "collector").get(noon_hour).status() == 403
    expect admin().get(noon_hour).status() == 403 and anonymous().get(noon_hour).status() == 401
  })
}

test "a window is compared with just the same minutes of the earlier weeks" {
  inside = [
    count(noon, "HDFC", 1_000, 0),
    count(january(1, "12:59"), "HDFC", 1_000, 0),
    count(last_week, "HDFC", 500, 40),
    count(december(25, "12:59"), "HDFC", 500, 60),
    count(december(4, "12:30"), "HDFC", 1_000, 300),  // Four weeks earlier.
    count("2026-11-27T12:30:00Z", "HDFC", 1_000, 800),
  ]
  outside = [
    january(1, "11:59"),
    january(1, "13:00"),
    december(31, "12:30"),
    december(25, "11:59"),
    december(25, "13:00"),
    january(8, "12:30"),
  ].map(minute => count(minute, "HDFC", 777, 777))

  with_counts(inside + outside, eve => {
    _ = upload(add_account("west", "collector"), [count(noon, "HDFC", 4_000, 0)])
    for (weeks, expected) in [
      ("&weeks=1", 600),
      ("&weeks=3", 600),
      ("", 1_200),
      ("&weeks=5", 2_400),
    ] {
      reply = eve.get("{noon_hour}{weeks}")
      expect reply.int_at("attempts") == 6_000 and reply.int_at("expected_failures") == expected
    }

    in_india = "/explanation?from=2027-01-01T17:30:00%2B05:30&to=2027-01-01T18:30:00%2B05:30"
    expect eve.get(in_india).body == eve.get(noon_hour).body
  })
}

// The server's clock is in March 2027.
test "counts may be for minutes that are still to come" {
  counts = [
    count("2030-01-01T12:00:00Z", "SBI", 1_000, 50),
    count("2030-01-08T12:00:00Z", "SBI", 1_000, 450),
  ]
  with_counts(counts, eve => {
    reply = eve.get("/explanation?from=2030-01-08T12:00:00Z&to=2030-01-08T13:00:00Z")
    expect entries(reply) == [`{} 1000 450 50 400`]
  })
}

test "a window has to be whole minutes, and a week at most" {
  with_server(() => {
    eve = add_account("eve", "engineer")
    for (query, status) in [
      ("from={noon}", 400),
      ("from={noon}&to={noon}", 400),
      ("from={noon}&to={last_week}", 400),
      ("from={noon}&to=2027-01-01T12:30:01Z", 400),
      ("from={last_week}&to=2027-01-01T12:01:00Z", 400),
      ("from={last_week}&to={noon}&weeks=0", 400),
      ("from={last_week}&to={noon}&weeks=13", 400),
      ("from={last_week}&to={noon}&limit=11", 400),
      // These are allowed, but have no history.
      ("from={last_week}&to={noon}&weeks=12&limit=10", 422),
      ("from=0000-01-01T00:00:00Z&to=0000-01-02T00:00:00Z", 422),
      ("from=9999-12-31T00:00:00Z&to=9999-12-31T23:59:00Z", 422),
    ] {
      expect eve.get("/explanation?{query}").status() == status
    }
  })
}

test "an explanation that races an upload sees all of it or none" {
  set_time_limit(120s)
  with_server(() => {
    (east, eve) = (add_account("east", "collector"), add_account("eve", "engineer"))
    _ = upload(east, [count(last_week, "HDFC", 100, 10)])
    counts = [count(last_week, "HDFC", 100, 20), count(noon, "HDFC", 50, 0)]
    replies =
      tasks.map_index(2, i => if i == 0 { upload(east, counts) } else { eve.get(noon_hour) })
    expect replies[0].status() == 200
    expect (replies[1].int_at("attempts"), replies[1].int_at("expected_failures")) is (0, 0)
      | (50, 10)
  })
}

test "callers who ask at once each get their own answer" {
  with_counts(two_outages(), eve => {
    callers = [add_account("acme", "merchant"), add_account("bolt", "merchant"), eve]
    attempts = tasks.map_index(12, i => callers[i % 3].get(noon_hour).int_at("attempts"))
    for i, seen in attempts { expect seen == [2_000, 7_000, 9_000][i % 3] }
  })
}

// README.md gives this as a limit.
test "a new version is judged by all of the older ones, whatever their platform" {
  counts = [
    (last_week, "ios-5.1", 400),
    (noon, "ios-5.1", 400),
    (last_week, "android-5.1", 2_000),
    (noon, "android-5.2", 2_000),
  ].map(((minute, version, failures)) => {
    count_of(minute, ["upi", "SBI", "MH", version, "acme"], 20_000, failures)
  })

  with_counts(counts, eve => {
    expect entries(eve.get("{noon_hour}&weeks=1"))
      == [`{"app_version":"android-5.2"} 20000 2000 1200 800`]
  })
}

// Each merchant had 50 failures in 1,000 attempts, and bolt now has 450. acme has no count yet.
fn bolt_down() -> List<Count> {
  [
    count(last_week, "SBI", 1_000, 50, "acme"),
    count(last_week, "SBI", 1_000, 50, "bolt"),
    count(noon, "SBI", 1_000, 450, "bolt"),
  ]
}

test "a misspelled filter is ignored, and shows a merchant nothing of another" {
  with_counts(bolt_down() + [count(noon, "SBI", 1_000, 50, "acme")], eve => {
    all = eve.get("{noon_hour}&weeks=1&merchnt=acme")
    expect all.int_at("attempts") == 2_000
    expect entries(all) == [`{"merchant":"bolt"} 1000 450 50 400`]
    expect all.json_at("slices.0.elsewhere") == "null"

    own = add_account("acme", "merchant").get("{noon_hour}&weeks=1&merchnt=bolt")
    expect own.int_at("attempts") == 1_000 and own.int_at("failures") == 50
    expect entries(own) == []
  })
}

test "a merchant with history and no traffic in the window gets zeros" {
  with_counts(bolt_down(), eve => {
    for caller in [eve, add_account("acme", "merchant")] {
      reply = caller.get("{noon_hour}&weeks=1&merchant=acme")
      expect reply.status() == 200
      expect reply.body
        == `{"attempts":0,"failures":0,"expected_failures":0,"extra_failures":0,"slices":[],`
          + `"explained_failures":0,"leftover_failures":0,"leftover_extra_failures":0,`
          + `"history":{"attempts":1000,"failures":50,`
          + `"left_out_attempts":0,"left_out_failures":0,"passed_over_attempts":0}}`
    }
  })
}
