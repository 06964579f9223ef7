// Engineers record, list, replace and remove incidents.
import json
import server/scenarios { Reply, anonymous, kill, start }
import ../main { with_server }
import ./clients { add_account, admin, incident, record, sbi, with_id }
import ./sample_counts { december }

with main

fn ids_in(page: Reply) -> List<Int> {
  List.filled_by(page.int_at("items.size"), at => page.int_at("items.{at}.id"))
}

test "any engineer replaces or removes an incident, and it outlasts a restart" {
  with_server(() => {
    (eve, raj) = (add_account("eve", "engineer"), add_account("raj", "engineer"))
    first = incident(`{"method":"a","bank":"b","region":"c","app_version":"d","merchant":"e"}`)
    added = eve.post("/incidents", first)
    expect added.status() == 201 and added.body == with_id(1, first)
    _ = record(eve, incident(sbi))

    second = incident(`{}`, "0000-01-01T00:00:00Z", "9999-12-31T23:59:00Z", "₹".repeat(200))
    replaced = raj.put("/incidents/1", second)
    expect replaced.status() == 200 and replaced.body == with_id(1, second)

    kill()
    start([])
    expect eve.get("/incidents").json_at("items") == "[{replaced.body},{with_id(2, incident(sbi))}]"

    expect raj.delete("/incidents/1").status() == 204
    for path in ["/incidents/1", "/incidents/3", "/incidents/x"] {
      expect raj.delete(path).status() == 404 and raj.put(path, first).status() == 404
    }

    expect ids_in(eve.get("/incidents")) == [2]
  })
}

test "a bad incident is refused, and changes nothing" {
  with_server(() => {
    (eve, good) = (add_account("eve", "engineer"), incident(sbi))
    path = record(eve, good)
    for bad in [
      incident(sbi, to: december(25, "12:00")),
      incident(sbi, to: december(25, "11:59")),
      incident(sbi, from: "2026-12-25T12:00:30Z"),
      incident(sbi, to: "2026-12-25T12:00:30Z"),
      incident(sbi, title: ""),
      incident(sbi, title: "x".repeat(201)),
      incident(sbi, title: "a\0b"),
      good.replace(`"title":"An outage",`, ""),
      good.replace(`"from":"2026-12-25T12:00:00Z",`, ""),
      good.replace(`"to":"2026-12-25T13:00:00Z",`, ""),
      good.replace(`,"labels":` + sbi, ""),
      with_id(1, good),
      incident("null"),
      incident("[]"),
      incident(`{"os":"android"}`),
      incident(`{"bank":""}`),
      incident(`{"bank":null}`),
      incident(`{"bank":1}`),
      incident(`{"bank":"S\u0000BI"}`),
      incident(json.object().text("bank", "₹".repeat(34)).finish()),
    ] {
      expect eve.post("/incidents", bad).status() == 400 and eve.put(path, bad).status() == 400
    }

    expect eve.get("/incidents").json_at("items") == "[{with_id(1, good)}]"
  })
}

test "only engineers use incidents" {
  with_server(() => {
    eve = add_account("eve", "engineer")
    _ = record(eve, incident(sbi))
    for (caller, status) in [
      (add_account("acme", "merchant"), 403),
      (add_account("east", "collector"), 403),
      (admin(), 403),
      (anonymous(), 401),
    ] {
      expect caller.get("/incidents").status() == status
      expect caller.post("/incidents", incident(`{}`)).status() == status
      for path in ["/incidents/1", "/incidents/2", "/incidents/x"] {
        expect caller.put(path, incident(`{}`)).status() == status
        expect caller.delete(path).status() == status
      }
    }

    expect eve.get("/incidents").json_at("items") == "[{with_id(1, incident(sbi))}]"
  })
}

test "incidents are listed by id, in pages and by time" {
  with_server(() => {
    eve = add_account("eve", "engineer")
    for body in [incident(sbi), incident(sbi), incident(`{}`, from: december(25, "12:30"))] {
      _ = record(eve, body)
    }

    cases: List<(Text, List<Int>)> = [
      ("", [1, 2, 3]),
      ("to={december(25, "12:30")}", [1, 2]),
      ("to={december(25, "12:31")}", [1, 2, 3]),
      ("from={december(25, "13:00")}", []),
      ("from={december(25, "12:59")}", [1, 2, 3]),
      ("from={december(25, "12:10")}&to={december(25, "12:10")}", [1, 2]),
    ]
    for (query, ids) in cases { expect ids_in(eve.get("/incidents?{query}")) == ids }
    expect eve.get("/incidents?from=2026-12-25T12:00:30Z").status() == 400

    first = eve.get("/incidents?limit=2")
    expect ids_in(first) == [1, 2]
    expect ids_in(eve.get("/incidents?limit=2&after={first.text_at("next")}")) == [3]
  })
}

test "an incident's times come back in UTC, even past the year 9999" {
  with_server(() => {
    body = incident(sbi, "2026-12-25T17:30:00+05:30", "9999-12-31T23:59:00-08:00")
    reply = add_account("eve", "engineer").post("/incidents", body)
    expect reply.body == with_id(1, incident(sbi, december(25, "12:00"), "+010000-01-01T07:59:00Z"))
  })
}
