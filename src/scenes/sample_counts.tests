// Counts for tests to upload. They're at noon on New Year's Day, or in the weeks before it.
import json { Json }

pub const noon: Str = "2027-01-01T12:00:00Z"
pub const last_week: Str = "2026-12-25T12:00:00Z"

pub fn december(day: Int, time_of_day: Str) -> Text {
  "2026-12-{day.zero_pad(2)}T{time_of_day}:00Z"
}

pub fn january(day: Int, time_of_day: Str) -> Text { "2027-01-{day.zero_pad(2)}T{time_of_day}:00Z" }

// These aren't the server's types, so they can hold what it has to refuse.
pub data RawLabels { method: Text, bank: Text, region: Text, app_version: Text, merchant: Text }
pub data Count { minute: Text, labels: RawLabels, attempts: Int, failures: Int }
pub Count is Json

// One count of UPI payments.
pub fn count(
  minute: Str,
  bank: Str,
  attempts: Int,
  failures: Int,
  merchant: Str = "acme",
) -> Count {
  count_of(minute, ["upi", bank, "MH", "5.1", merchant], attempts, failures)
}

pub fn count_of(minute: Str, values: [Str], attempts: Int, failures: Int) -> Count {
  [method, bank, region, app_version, merchant] = values else panic("there are five labels")
  Count {
    minute,
    labels: RawLabels { method, bank, region, app_version, merchant },
    attempts,
    failures,
  }
}

// A count for each combination of the five `choices`, such as "upi,card SBI,HDFC MH 5.1 acme".
pub fn grid(
  minute: Str,
  choices: Str,
  attempts: Int,
  percent_failing: fn(RawLabels) -> Int,
) -> List<Count> {
  var combinations: List<List<Str>> = [[]]
  for choice in choices.words() {
    combinations = combinations.flat_map(values => choice.split(',').map(value => values + [value]))
  }

  combinations.map(values => {
    blank = count_of(minute, values, attempts, 0)
    Count { ..blank, failures: attempts * percent_failing(blank.labels) / 100 }
  })
}

// A grid that failed 5% last week, and the same one at noon, with `growth` times the attempts.
pub fn two_weeks(
  choices: Str,
  attempts: Int,
  percent_failing: fn(RawLabels) -> Int,
  growth: Int = 1,
) -> List<Count> {
  grid(last_week, choices, attempts, _ => 5)
    + grid(noon, choices, attempts * growth, percent_failing)
}
