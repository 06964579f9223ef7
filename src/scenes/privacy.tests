// No route shows a merchant anything of another's traffic.
import server/access_test { Customer }
import server/scenarios { anonymous }
import server/two_worlds
import ../main { with_server }
import ./clients { add_account, admin, incident, noon_hour, record, upload }
import ./sample_counts { count, december, last_week, noon }

with main

fn set_up_merchant(name: Str) -> Customer {
  (merchant, collector) = (add_account(name, "merchant"), add_account("{name}'s feed", "collector"))
  _ = upload(collector, [
    count(last_week, "{name} bank", 1_000, 50, name),
    count(last_week, "HDFC", 1_000, 50, name),
    count(noon, "{name} bank", 1_000, 500, name),
    count(noon, "HDFC", 1_000, 50, name),
  ])
  engineer = add_account("{name}'s engineer", "engineer")
  _ = record(engineer, incident(`{"bank":"HDFC"}`, last_week, noon, title: "{name}'s outage"))
  _ = merchant.get("{noon_hour}&merchant={name}")
  _ = merchant.get(noon_hour)
  Customer {
    people: [merchant],
    staff: [admin(), collector, engineer],
    staff_only: ["/accounts/*", "/counts", "/incidents/*"],
  }
}

// This finds each route by itself, including any that's added later.
test "each route keeps merchants apart" {
  set_time_limit(5m)
  access_test.run(with_server, set_up_merchant)
}

// The secret is acme's traffic, which has bolt's labels, an outage, and history where bolt has
// none.
test "no reply to a merchant depends on another's traffic" {
  set_time_limit(5m)
  two_worlds.run(with_server, worlds => {
    east = add_account("east", "collector")
    (acme, bolt, chai) = (
      add_account("acme", "merchant"),
      add_account("bolt", "merchant"),
      add_account("chai", "merchant"),
    )
    _ = upload(east, [
      count(last_week, "HDFC", 1_000, 50, "bolt"),
      count(noon, "HDFC", 1_000, 50, "bolt"),
      count(noon, "SBI", 1_000, 500, "bolt"),
      count(noon, "SBI", 1_000, 500, "chai"),
    ])

    // It's passed over for bolt, though acme's HDFC would have history left.
    _ = record(add_account("eve", "engineer"), incident(`{"bank":"HDFC"}`, last_week, noon))
    _ = worlds.secretly(owner: acme, outsiders: [bolt, chai, anonymous()], () => upload(east, [
      count(december(18, "12:00"), "HDFC", 9_000, 90),
      count(last_week, "HDFC", 9_000, 90),
      count(last_week, "SBI", 9_000, 4_500),
      count(noon, "HDFC", 9_000, 8_000),
      count(noon, "SBI", 9_000, 4_500),
      count(noon, "Yes", 9_000, 90),
    ]))
    worlds.also_get(
      ["", "&merchant=", "&merchant=acme", "&merchant=bolt", "&weeks=1&limit=1"].map(
        rest => "{noon_hour}{rest}"
      )
    )
  })
}
