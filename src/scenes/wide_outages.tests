// Outages that hit all of the traffic, or most of it.
import ../main
import ./clients { add_account, entries, noon_hour, with_counts }
import ./sample_counts { Count, RawLabels, count, last_week, noon, two_weeks }

with main

// 48 combinations, of which 5% failed last week. Each had 4,000 attempts on 5.2, or 1,000 on 5.1.
fn wide_grid(percent_failing: fn(RawLabels) -> Int, growth: Int = 1) -> List<Count> {
  [("5.1", 1_000), ("5.2", 4_000)].flat_map(((version, attempts)) => {
    two_weeks(
      "upi,card HDFC,SBI,ICICI MH,KA {version} acme,bolt",
      attempts,
      percent_failing,
      growth,
    )
  })
}

test "an outage that hits every payment is listed as all of the traffic" {
  with_counts(wide_grid(_ => 35), eve => {
    reply = eve.get(noon_hour)
    expect entries(reply) == [`{} 120000 42000 6000 36000`]
    expect reply.int_at("leftover_failures") == 6_000
    expect reply.int_at("leftover_extra_failures") == 0
    expect eve.get("{noon_hour}&limit=1").body == reply.body

    own = add_account("acme", "merchant").get(noon_hour)
    expect entries(own) == [`{} 60000 21000 3000 18000`]
    expect own.int_at("leftover_extra_failures") == 0
  })
}

test "a bank that's hit harder is listed before the rest of the traffic" {
  with_counts(wide_grid(labels => if labels.bank == "ICICI" { 90 } else { 15 }), eve => {
    reply = eve.get(noon_hour)
    expect entries(reply) == [`{"bank":"ICICI"} 40000 36000 2000 34000`, `{} 80000 12000 4000 8000`]
    expect reply.int_at("leftover_extra_failures") == 0
  })
}

test "an app version with most of the payments is named if the other is spared" {
  with_counts(wide_grid(labels => if labels.app_version == "5.2" { 35 } else { 5 }), eve => {
    reply = eve.get(noon_hour)
    expect entries(reply) == [`{"app_version":"5.2"} 96000 33600 4800 28800`]
    expect reply.int_at("leftover_extra_failures") == 0
  })
}

test "two banks with most of the payments are named if the third is spared" {
  with_counts(wide_grid(labels => if labels.bank == "ICICI" { 5 } else { 35 }), eve => {
    reply = eve.get(noon_hour)
    expect entries(reply)
      == [`{"bank":"HDFC"} 40000 14000 2000 12000`, `{"bank":"SBI"} 40000 14000 2000 12000`]
    expect reply.int_at("leftover_extra_failures") == 0
  })
}

test "one merchant's outage is named, and another merchant sees nothing wrong" {
  with_counts(wide_grid(labels => if labels.merchant == "acme" { 35 } else { 5 }), eve => {
    reply = eve.get(noon_hour)
    expect entries(reply) == [`{"merchant":"acme"} 60000 21000 3000 18000`]
    expect reply.int_at("leftover_extra_failures") == 0

    other = add_account("bolt", "merchant").get(noon_hour)
    expect entries(other) == [] and other.int_at("leftover_extra_failures") == 0
  })
}

test "all of the traffic isn't blamed for growing" {
  with_counts(wide_grid(_ => 5, growth: 3), eve => {
    reply = eve.get(noon_hour)
    expect entries(reply) == [] and reply.int_at("leftover_failures") == 18_000
    expect reply.int_at("leftover_extra_failures") == 0
  })
}

test "traffic that usually fails 90% is listed once it has lost over half of its successes" {
  (failures, listed) = each((9_400, List<Text>()), (9_600, [`{} 10000 9600 9000 600`]))
  counts = [count(last_week, "SBI", 10_000, 9_000), count(noon, "SBI", 10_000, failures)]
  with_counts(counts, eve => expect entries(eve.get("{noon_hour}&weeks=1")) == listed)
}
