// Incidents leave counts out of an explanation's earlier weeks.
import tasks
import server/scenarios { TestClient, kill, start }
import ../main { with_server }
import ./clients {
  add_account, entries, incident, noon_hour, record, sbi, stored, upload, with_counts, with_id,
}
import ./sample_counts { Count, count, december, grid, january, last_week, noon }

with main

// At 12:00 and at 12:30, each bank has 5,000 attempts for each merchant.
fn day_of(date: Str, sbi_percent: Int, hdfc_percent: Int = 5, version: Str = "5.1") -> List<Count> {
  ["{date}T12:00:00Z", "{date}T12:30:00Z"].flat_map(minute => {
    grid(minute, "upi SBI,HDFC MH {version} acme,bolt", 5_000, labels => {
      if labels.bank == "SBI" { sbi_percent } else { hdfc_percent }
    })
  })
}

fn repeated_outage() -> List<Count> {
  day_of("2026-12-18", 5) + day_of("2026-12-25", 70) + day_of("2027-01-01", 20)
}

// The entries, and then the five numbers of `history`.
fn answer(caller: TestClient, query: Str = "weeks=2") -> List<Text> {
  reply = caller.get("{noon_hour}&{query}")
  fields = [
    "attempts", "failures", "left_out_attempts", "left_out_failures", "passed_over_attempts",
  ]
  entries(reply) + [fields.map(field => reply.json_at("history.{field}")).join(" ")]
}

const sbi_entry: Str = `{"bank":"SBI"} 20000 4000 1000 3000`

test "last week's outage hides this week's, except while it's recorded" {
  is_recorded_first = each(false, true)
  with_server(() => {
    eve = add_account("eve", "engineer")
    if is_recorded_first { _ = record(eve, incident(sbi)) }
    _ = upload(add_account("east", "collector"), repeated_outage())
    if not is_recorded_first {
      expect answer(eve) == ["80000 17000 0 0 0"]
      _ = record(eve, incident(sbi))
    }

    expect answer(eve) == [sbi_entry, "60000 3000 20000 14000 0"]
    kill()
    start([])
    expect answer(eve) == [sbi_entry, "60000 3000 20000 14000 0"]

    expect add_account("raj", "engineer").delete("/incidents/1").status() == 204
    expect answer(eve) == ["80000 17000 0 0 0"]
    expect eve.get("{noon_hour}&weeks=2").int_at("extra_failures") == -3_500
  })
}

test "an incident covers the minutes before its end, but none of the window's" {
  with_counts(repeated_outage(), eve => {
    path = record(eve, incident(sbi, to: december(25, "12:30")))
    expect answer(eve) == ["70000 10000 10000 7000 0"]

    before = stored()
    for to in [december(25, "12:31"), january(1, "13:00")] {
      expect eve.put(path, incident(sbi, to: to)).status() == 200
      expect answer(eve) == [sbi_entry, "60000 3000 20000 14000 0"]
      reply = eve.get("{noon_hour}&weeks=2")
      expect reply.int_at("attempts") == 40_000 and reply.int_at("failures") == 5_000
    }

    expect stored() == before
  })
}

test "incidents may repeat and overlap" {
  with_counts(repeated_outage(), eve => {
    for body in [incident(sbi), incident(sbi), incident(`{}`, from: december(25, "12:30"))] {
      _ = record(eve, body)
    }

    expect answer(eve) == [sbi_entry, "50000 2500 30000 14500 0"]
  })
}

test "a merchant's explanation leaves out just the incidents that cover their traffic" {
  with_counts(repeated_outage(), eve => {
    (acme, bolt) = (add_account("acme", "merchant"), add_account("bolt", "merchant"))
    named: List<Text> = [`{"bank":"SBI"} 10000 2000 500 1500`, "30000 1500 10000 7000 0"]
    path = record(eve, incident(sbi))
    expect answer(acme) == named

    expect eve.put(path, incident(`{"bank":"SBI","merchant":"bolt"}`)).status() == 200
    expect answer(bolt) == named and answer(acme) == ["40000 8500 0 0 0"]
  })
}

test "an incident that would leave its labels no history is passed over" {
  with_counts(repeated_outage(), eve => {
    path = record(eve, incident(sbi))
    expect answer(eve, "weeks=1") == ["40000 15000 0 0 20000"]

    expect eve.put(path, incident(`{}`)).status() == 200
    expect answer(eve, "weeks=1") == ["40000 15000 0 0 40000"]
  })
}

// README.md gives this as a limit.
test "one stray attempt keeps an incident from being passed over" {
  with_server(() => {
    (east, eve) = (add_account("east", "collector"), add_account("eve", "engineer"))
    _ = upload(east, [
      count(last_week, "SBI", 1_000, 350),
      count(last_week, "HDFC", 1_000, 50),
      count(noon, "SBI", 1_000, 300),
      count(noon, "HDFC", 1_000, 50),
    ])
    _ = record(eve, incident(sbi, to: december(25, "12:01")))
    expect answer(eve, "weeks=1") == ["2000 400 0 0 1000"]

    _ = upload(east, [count(december(25, "12:01"), "SBI", 1, 0)])
    expect answer(eve, "weeks=1") == [`{"bank":"SBI"} 1000 300 50 250`, "1001 50 1000 350 0"]
  })
}

test "two incidents are passed over together, and a third still applies" {
  with_counts(repeated_outage(), eve => {
    _ = record(eve, incident(sbi))
    _ = record(eve, incident(sbi, december(18, "12:00"), december(18, "13:00")))
    _ = record(eve, incident(`{"bank":"HDFC"}`))
    expect answer(eve) == ["60000 16000 20000 1000 40000"]
  })
}

test "a merchant's own traffic decides whether an incident is passed over for them" {
  acme_alone = day_of("2026-12-18", 5).filter(each => each.labels.merchant == "acme")
  counts = acme_alone + day_of("2026-12-25", 70) + day_of("2027-01-01", 20)
  with_counts(counts, eve => {
    _ = record(eve, incident(sbi))
    expect answer(eve) == [sbi_entry, "40000 2000 20000 14000 0"]
    expect answer(add_account("bolt", "merchant")) == ["20000 7500 0 0 10000"]
    expect answer(eve, "weeks=2&merchant=bolt") == ["20000 7500 0 0 10000"]
  })
}

test "a version that has always been broken is judged by the older one" {
  counts = ["2026-12-18", "2026-12-25", "2027-01-01"].flat_map(date => day_of(date, 5))
    + ["2026-12-25", "2027-01-01"].flat_map(date => day_of(date, 35, 35, "5.2"))
  with_counts(counts, eve => {
    expect answer(eve) == ["120000 18000 0 0 0"]

    _ = record(eve, incident(`{"app_version":"5.2"}`))
    expect answer(eve)
      == [`{"app_version":"5.2"} 40000 14000 2000 12000`, "80000 4000 40000 14000 0"]
  })
}

test "engineers change incidents at once, and a question sees each change whole" {
  set_time_limit(120s)
  with_counts(repeated_outage(), eve => {
    raj = add_account("raj", "engineer")
    versions = [incident(sbi), incident(`{"bank":"HDFC"}`, to: december(25, "12:30"))]
    answers: List<List<Text>> = [
      [sbi_entry, "60000 3000 20000 14000 0"],
      ["70000 16500 10000 500 0"],
    ]
    path = record(eve, versions[0])
    tasks.each_index(6, i => match i % 3 {
      0 => expect [eve, raj][i % 2].put(path, versions[i % 2]).status() == 200
      1 => _ = record(raj, incident(`{"bank":"Yes"}`))
      else => expect answers.has(answer(eve))
    })

    listed = eve.get("/incidents")
    last = versions.find_where(body => listed.json_at("items.0") == with_id(1, body))
      else panic("one of them was saved last")
    expect listed.int_at("items.size") == 3 and answer(eve) == answers[last]
  })
}
