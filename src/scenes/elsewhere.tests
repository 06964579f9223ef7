// An engineer compares one merchant's entries with the same slices at the other merchants.
import tasks
import server/db
import server/scenarios { TestClient, wait }
import server/test_db
import ../main { with_server }
import ./clients { add_account, entries, incident, noon_hour, record, sbi, upload, with_counts }
import ./sample_counts { Count, RawLabels, count, count_of, january, noon, two_weeks }

with main

// Three merchants have 5,000 attempts for each bank and method, of which 5% failed last week.
fn three_merchants(percent_failing: fn(RawLabels) -> Int) -> List<Count> {
  two_weeks("upi,card SBI,HDFC MH 5.1 acme,bolt,cask", 5_000, percent_failing)
}

fn sbi_down_for_acme() -> List<Count> {
  three_merchants(labels => if labels.bank == "SBI" and labels.merchant == "acme" { 35 } else { 5 })
}

fn sbi_down_for_all() -> List<Count> {
  three_merchants(labels => if labels.bank == "SBI" { 35 } else { 5 })
}

// Each entry, and then the attempts and failures of its `elsewhere`.
fn compared(caller: TestClient, merchant: Str = "acme") -> List<Text> {
  reply = caller.get("{noon_hour}&weeks=1&merchant={merchant}")
  var lines = entries(reply)
  for at, edit line in lines {
    path = "slices.{at}.elsewhere"
    line += if reply.json_at(path) == "null" {
      ", null"
    } else {
      ", {reply.int_at("{path}.attempts")} {reply.int_at("{path}.failures")}"
    }
  }

  lines
}

const acme_sbi: Str = `{"bank":"SBI"} 10000 3500 500 3000`

test "a bank that fails for one merchant is healthy elsewhere" {
  with_counts(sbi_down_for_acme(), eve => expect compared(eve) == ["{acme_sbi}, 20000 1000"])
}

test "a bank that's down for everyone fails elsewhere too, whatever the incidents" {
  with_counts(sbi_down_for_all(), eve => {
    expect compared(eve) == ["{acme_sbi}, 20000 7000"]

    _ = record(eve, incident(sbi, noon, january(1, "13:00")))
    expect compared(eve) == ["{acme_sbi}, 20000 7000"]

    _ = record(eve, incident(sbi, to: january(1, "13:00")))
    expect compared(eve) == ["{acme_sbi}, 20000 7000"]
  })
}

test "an explanation of all merchants has no comparison" {
  with_counts(sbi_down_for_all(), eve => {
    expect compared(eve, merchant: "") == [`{"bank":"SBI"} 30000 10500 1500 9000, null`]
  })
}

test "a merchant's own account gets no comparison" {
  with_counts(sbi_down_for_all(), _ => {
    acme = add_account("acme", "merchant")
    for merchant in ["", "acme"] { expect compared(acme, merchant) == ["{acme_sbi}, null"] }
  })
}

test "all of a merchant's traffic is compared with all of the others'" {
  with_counts(three_merchants(_ => 35), eve => {
    expect compared(eve) == [`{} 20000 7000 1000 6000, 40000 14000`]
  })
}

test "a comparison leaves out what belongs under an entry above" {
  (upi_percent, second) = each(
    (5, `{"method":"card"} 5000 1250 250 1000, 10000 2500`),
    (25, `{} 10000 2500 500 2000, 20000 5000`),
  )
  counts = three_merchants(labels => {
    if labels.bank == "SBI" { 85 } else if labels.method == "card" { 25 } else { upi_percent }
  })

  with_counts(counts, eve => {
    expect compared(eve) == [`{"bank":"SBI"} 10000 8500 500 8000, 20000 17000`, second]
  })
}

test "a slice that the others have no counts for has zeros, even if they have none at all" {
  others_have_hdfc = each(true, false)
  counts = sbi_down_for_acme().filter(each => {
    is_others_window = each.labels.merchant != "acme" and each.minute == noon
    not is_others_window or (others_have_hdfc and each.labels.bank == "HDFC")
  })

  with_counts(counts, eve => expect compared(eve) == ["{acme_sbi}, 0 0"])
}

test "a comparison has just the window's minutes, from every collector and merchant" {
  with_counts(sbi_down_for_acme(), eve => {
    more = [("11:59", "bolt"), ("12:00", "bolt"), ("13:00", "bolt"), ("12:59", "dune")].map(
      ((minute, merchant)) => count(january(1, minute), "SBI", 100, 40, merchant)
    )
    expect upload(add_account("west", "collector"), more).status() == 200
    expect compared(eve) == ["{acme_sbi}, 20200 1080"]

    // The others' counts aren't history.
    for merchant in ["dune", "nobody"] {
      expect eve.get("{noon_hour}&merchant={merchant}").text_at("code") == "no_history"
    }
  })
}

// Long labels make acme's rows, and the others', take several batches.
fn several_batches() -> List<Count> {
  var counts = sbi_down_for_acme()
  for region in 0..600 {
    for (merchant, attempts) in [("acme", 0), ("bolt", 10)] {
      values = ["upi", "SBI", "{region}".pad_start(100, 'x'), "5.1", merchant]
      counts.push(count_of(noon, values, attempts, attempts / 10))
    }
  }

  counts
}

test "a comparison is whole when its rows take several batches" {
  set_time_limit(120s)
  with_counts(several_batches(), eve => {
    expect compared(eve, "cask") == []
    expect compared(eve) == ["{acme_sbi}, 26000 1600"]
  })
}

// It locks them again every second, since an idle transaction would be ended.
fn lock_counts(seconds: Int) {
  with db.Pool = db.new_pool(), db.Db = test_db.of_scene() {
    tasks.limit_waits(5m, () => db.transaction_no_retry(tx => {
      for _ in 0..seconds {
        _ = tx.execute_and_count("lock table minute_count")
        wait(1s)
      }
    }))
  }
}

test "a comparison that runs out of time is null, and the entries are still sent" {
  set_time_limit(120s)
  (seconds, elsewhere) = each((114, "26000 1600"), (118, "null"))
  with_counts(several_batches(), eve => {
    tasks.each_index(2, task => {
      if task == 0 { return lock_counts(seconds) }
      wait(1s)
      expect compared(eve.with_timeout(130s)) == ["{acme_sbi}, {elsewhere}"]
    })
  })
}

test "a comparison that races uploads has each on both sides or on neither" {
  set_time_limit(120s)
  versions = [
    sbi_down_for_all(),
    three_merchants(labels => if labels.bank == "SBI" { 85 } else { 5 }),
  ]
  answers: List<List<Text>> = [
    ["{acme_sbi}, 20000 7000"],
    [`{"bank":"SBI"} 10000 8500 500 8000, 20000 17000`],
  ]
  with_server(() => {
    (east, eve) = (add_account("east", "collector"), add_account("eve", "engineer"))
    _ = upload(east, versions[0])
    tasks.each_index(3, task => {
      for turn in 1..=4 {
        if task == 0 {
          expect upload(east, versions[turn % 2]).status() == 200
        } else {
          expect answers.has(compared(eve))
        }
      }
    })
  })
}
