// Outages are planted in the noisy traffic that company.tests draws.
import ../company { Change }
import ../explanation { names }
import ../labels { Labels }
import ../samples { is_in }

// ## Six merchants
// Each test draws the same twenty companies every time.

fn names_in_each_company(change: fn(Labels) -> Change) -> List<Text> {
  List.filled_by(20, seed => names(company.draw(seed, change)).sorted().join(" "))
}

fn every_time(found: Text) -> List<Text> { List.filled(20, found) }

fn outage(is_hit: Bool, share: F64) -> Change {
  Change { outage: if is_hit { share } else { 0.0 } }
}

test "noise is not blamed" {
  expect names_in_each_company(_ => Change {}) == every_time("")
}

test "an outage of all of the traffic is found in noise" {
  share = each(0.05, 0.3, 1.0)
  expect names_in_each_company(_ => outage(true, share)) == every_time("all")
}

test "a bank's outage is found in noise" {
  expect names_in_each_company(labels => outage(labels.bank == "SBI", 0.1)) == every_time("SBI")
}

test "a pair that's hit harder than the rest is found in noise" {
  expect names_in_each_company(labels => {
    outage(true, if labels.method == "upi" and labels.bank == "HDFC" { 0.6 } else { 0.3 })
  }) == every_time("all upi+HDFC")
}

test "an outage at every bank but the smallest is found in noise" {
  expect names_in_each_company(labels => outage(labels.bank != "Yes", 0.3))
    == every_time("Axis HDFC ICICI Kotak SBI")
}

test "a small pair's outage is found in noise" {
  expect names_in_each_company(
    labels => outage(labels.method == "wallet" and labels.region == "AS", 0.4)
  ) == every_time("wallet+AS")
}

test "overlapping outages are both found in noise" {
  expect names_in_each_company(labels => {
    outage(labels.merchant == "chai" or (labels.method == "upi" and labels.bank == "HDFC"), 0.3)
  }) == every_time("chai upi+HDFC")
}

test "UPI's outage at the two largest banks is found in noise" {
  expect names_in_each_company(labels => {
    outage(labels.method == "upi" and labels.bank is "HDFC" | "SBI", 0.3)
  }) == every_time("upi+HDFC upi+SBI")
}

test "a new app version is blamed only if it's broken" {
  (earlier_traffic, share) = (each(0.0, 0.002), each(0.0, 0.3))
  expect names_in_each_company(labels => {
    if labels.app_version == "5.2" { Change { earlier_traffic, outage: share } } else { Change {} }
  }) == every_time(if share == 0.0 { "" } else { "5.2" })
}

test "a bank's outage is found while a new app version rolls out" {
  expect names_in_each_company(labels => Change {
    ..outage(labels.bank == "SBI", 0.2),
    earlier_traffic: if labels.app_version == "5.2" { 0.002 } else { 1.0 },
  }) == every_time("SBI")
}

test "a mild outage is found in noise while a new app version rolls out" {
  (name, share) = each(("all", 0.035), ("SBI", 0.055), ("5.2", 0.035))
  expect names_in_each_company(labels => Change {
    ..outage(is_in(name, labels), share),
    earlier_traffic: if labels.app_version == "5.2" { 0.0 } else { 1.0 },
  }) == every_time(name)
}

// A rise can be within chance of a small trial, and a larger trial's short histories can excuse
// much of a mild one.
test "a version that broke after its trial is named, or nothing is" {
  (earlier_traffic, share) = (each(0.0005, 0.002, 0.005, 0.05), each(0.035, 0.05))
  found = names_in_each_company(labels => {
    if labels.app_version == "5.2" { Change { earlier_traffic, outage: share } } else { Change {} }
  })

  expect found.filter(name => name != "" and name != "5.2") == []
  if earlier_traffic == 0.05 and share == 0.05 { expect found == every_time("5.2") }
}

test "a rough estimate doesn't get a label blamed for an outage of all of the traffic" {
  (share, is_sale) = (each(0.05, 0.3), each(false, true))
  found = names_in_each_company(labels => {
    change = outage(true, share)
    if is_sale and labels.merchant == "fab" { return sale(change) }
    if not is_sale and labels.app_version == "5.2" {
      return Change { ..change, earlier_traffic: 0.002 }
    }

    change
  })

  expect found.filter(name => name != "" and name != "all") == []
}

fn sale(change: Change) -> Change {
  Change { ..change, traffic: 20.0, earlier_traffic: 0.01, usual_risk: 4.0 }
}

test "a bank's outage is named whole in noise, during a sale or after a small trial" {
  is_sale = each(false, true)
  expect names_in_each_company(labels => {
    change = outage(labels.bank == "SBI", 0.1)
    if is_sale and labels.merchant == "fab" {
      return Change { ..change, traffic: 40.0, earlier_traffic: 0.01 }
    }

    if not is_sale and labels.app_version == "5.2" {
      return Change { ..change, earlier_traffic: 0.002 }
    }

    change
  }) == every_time("SBI")
}

test "a merchant's outage is found beside a sale whose usual rate is a rough estimate" {
  expect names_in_each_company(labels => {
    if labels.merchant == "fab" { sale(Change {}) } else { outage(labels.merchant == "acme", 0.1) }
  }) == every_time("acme")
}

test "a sale at a small merchant whose payments often fail is not blamed on anything" {
  earlier_traffic = each(0.01, 0.1, 1.0)
  expect names_in_each_company(labels => {
    if labels.merchant != "fab" { return Change {} }
    Change { traffic: 20.0, earlier_traffic, usual_risk: 4.0 }
  }) == every_time("")
}

// ## Many merchants
// Each test draws the same four companies every time.

fn names_among_many_merchants(change: fn(Labels) -> Change) -> Set<Text> {
  Set.of(List.filled_by(4, seed => names(company.draw_with_many_merchants(seed, change)).join(" ")))
}

test "an outage is named among many merchants, though most combinations have no history" {
  set_time_limit(120s)
  (name, share) = each(
    ("all", 0.05),
    ("method0", 0.06),
    ("bank0", 0.1),
    ("region0", 0.1),
    ("version0", 0.08),
    ("merchant3", 0.25),
    ("method0+bank0", 0.15),
  )
  expect names_among_many_merchants(labels => outage(is_in(name, labels), share))
    == Set.of([Text(name)])
}

test "an outage is named among many merchants, though one's sale has most of the traffic" {
  set_time_limit(120s)
  name = each("all", "bank0")
  expect names_among_many_merchants(labels => Change {
    ..outage(is_in(name, labels), 0.1),
    traffic: if labels.merchant == "merchant100" { 1_500.0 } else { 1.0 },
  }) == Set.of([Text(name)])
}

test "noise, growth and a sale are not blamed among many merchants" {
  set_time_limit(120s)
  (growth, method_growth, is_sale) =
    each((1.0, 1.0, false), (4.0, 1.0, false), (1.0, 2.0, false), (1.0, 1.0, true))
  expect names_among_many_merchants(labels => {
    if is_sale and labels.merchant == "merchant50" {
      return Change { traffic: 100.0, usual_risk: 4.0 }
    }

    if labels.method != "method1" { return Change { traffic: growth } }
    Change { traffic: growth * method_growth, usual_risk: 3.0 }
  }) == Set.of([Text("")])
}
