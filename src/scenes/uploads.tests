// Collectors upload counts.
import tasks
import server/db
import server/scenarios { TestClient, anonymous }
import server/test_db
import ../main { with_server }
import ./clients { add_account, admin, entries, noon_hour, stored, upload, with_counts, with_token }
import ./sample_counts { Count, count, last_week, noon }

with main

test "only collectors upload" {
  with_server(() => {
    counts = [count(noon, "HDFC", 10, 1)]
    for caller in [admin(), add_account("eve", "engineer"), add_account("acme", "merchant")] {
      expect upload(caller, counts).status() == 403
    }

    expect upload(anonymous(), counts).status() == 401
    expect stored().is_empty()
  })
}

test "a collector's count replaces its own, and not another's" {
  with_server(() => {
    (east, west) = (add_account("east", "collector"), add_account("west", "collector"))
    expect upload(east, [count(noon, "SBI", 20, 2), count(noon, "HDFC", 10, 1)]).int_at("saved")
      == 2
    expect upload(west, [count(noon, "HDFC", 30, 3)]).int_at("saved") == 1
    expect upload(east, [count("2027-01-01T17:30:00+05:30", "HDFC", 8, 4)]).int_at("saved") == 1
    expect upload(east, []).int_at("saved") == 0
    expect stored() == ["4/8", "2/20", "3/30"]
  })
}

test "one bad count refuses the whole upload" {
  with_server(() => {
    east = add_account("east", "collector")
    good = count(noon, "HDFC", 10, 1)
    for bad in [
      count(noon, "SBI", 10, 11),
      count(noon, "SBI", 10, -1),
      count(noon, "SBI", 1_000_000_001, 0),
      count(noon, "", 10, 1),
      count(noon, "x".repeat(101), 10, 1),
      count(noon, "S\0BI", 10, 1),
      count("2027-01-01T12:00:30Z", "SBI", 10, 1),
      count("2027-01-01", "SBI", 10, 1),
      count(noon, "HDFC", 20, 2),
    ] {
      expect upload(east, [good, bad]).status() == 400
    }

    expect stored().is_empty()
  })
}

test "uploads that race are each saved whole" {
  with_server(() => {
    (east, west) = (add_account("east", "collector"), add_account("west", "collector"))
    batches: List<(TestClient, List<Count>)> = [
      (east, [count(noon, "HDFC", 10, 1), count(noon, "SBI", 10, 1)]),
      (east, [count(noon, "SBI", 20, 2), count(noon, "HDFC", 20, 2)]),
      (west, [count(noon, "HDFC", 30, 3)]),
    ]
    statuses = tasks.map_index(3, i => upload(batches[i].0, batches[i].1).status())
    expect statuses == [200, 200, 200]
    expect stored() == ["1/10", "1/10", "3/30"] or stored() == ["2/20", "2/20", "3/30"]
  })
}

test "an upload is saved whole or not at all, and a retry doesn't count it twice" {
  set_time_limit(120s)
  with_server(() => {
    east = add_account("east", "collector")
    counts = [count(noon, "HDFC", 10, 1), count(noon, "SBI", 20, 2)]
    first = simulate(() => upload(east, counts))

    // This is read once, since an upload whose connection was reset may still be committing.
    seen = stored()
    expect seen == ["1/10", "2/20"] or (seen.is_empty() and first.end is not :status(200))

    expect upload(east, counts).status() == 200
    expect stored() == ["1/10", "2/20"]
  })
}

test "a late retry under an idempotency key doesn't undo a correction" {
  with_server(() => {
    east = add_account("east", "collector")
    keyed = east.with_header("idempotency-key", "first")
    expect upload(keyed, [count(noon, "HDFC", 10, 1)]).status() == 200
    expect upload(east, [count(noon, "HDFC", 12, 3)]).status() == 200
    expect upload(keyed, [count(noon, "HDFC", 10, 1)]).status() == 200
    expect stored() == ["3/12"]
  })
}

test "a revoked collector's counts stay" {
  with_server(() => {
    east = add_account("east", "collector")
    _ = upload(east, [count(last_week, "HDFC", 100, 5), count(noon, "HDFC", 10, 1)])
    expect admin().delete("/accounts/1/token").status() == 204
    expect upload(east, [count(noon, "HDFC", 0, 0)]).status() == 401
    expect add_account("eve", "engineer").get(noon_hour).int_at("attempts") == 10
  })
}

test "a revoked collector that's given a new token still replaces its own counts" {
  with_server(() => {
    revoked = add_account("east", "collector")
    counts = [count(last_week, "SBI", 1_000, 50), count(noon, "SBI", 1_000, 450)]
    expect upload(revoked, counts).status() == 200
    expect admin().delete("/accounts/1/token").status() == 204
    renewal = admin().post("/accounts/1/token", "")
    expect renewal.status() == 201

    correction = [count(noon, "SBI", 1_000, 50)]
    expect upload(revoked, correction).status() == 401
    expect upload(with_token("east", renewal.text_at("token")), correction).status() == 200

    reply = add_account("eve", "engineer").get("{noon_hour}&weeks=1")
    expect reply.int_at("attempts") == 1_000 and reply.int_at("failures") == 50
    expect entries(reply) == []
  })
}

test "the database itself refuses a bad count or account" {
  with_counts([count(noon, "HDFC", 10, 1)], _ => {
    with db.Pool = db.new_pool(), db.Db = test_db.of_scene() {
      expect db.execute("update minute_count set failures = 10") succeeds
      expect db.execute("update minute_count set failures = 11") fails _
      expect db.execute("update minute_count set failures = -1") fails _
      expect db.execute("insert into minute_count select * from minute_count") fails _
      expect db.execute("update account set role = 'merchant'") fails _
      expect db.execute("update account set merchant = 'acme'") fails _
    }

    expect stored() == ["10/10"]
  })
}
