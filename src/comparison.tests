import json
import ./history { Summary }
import ./samples

// Each entry is given by its labels, as JSON.
fn report_with(entries: [Str]) -> Report {
  summary = Summary {
    attempts: 100,
    failures: 5,
    left_out_attempts: 0,
    left_out_failures: 0,
    passed_over_attempts: 0,
  }

  one_entry = report.of([samples.cell("upi", (90, 100), (5, 100))], 1, summary)
  listed = entries.map(labels => ListedSlice {
    ..one_entry.slices[0],
    labels: json.decode<Map<Text, Text>>(labels),
  })

  Report { ..one_entry, slices: listed }
}

// The other merchants' first count has one failure in ten attempts, and each has ten times as many
// as the one before. So each digit of an entry's failures says how often one count was added.
fn failures_elsewhere(entries: [Str], others: [Str]) -> List<Int> {
  var compared = Comparison(report_with(entries))
  for at, words in others {
    compared.add(samples.labels_of(words), Counts {
      attempts: 10.pow(at + 1),
      failures: 10.pow(at),
    })
  }

  compared.report().slices.map(entry => {
    sum = entry.elsewhere else panic("each entry is compared")
    expect sum.attempts == 10 * sum.failures
    sum.failures
  })
}

const four_counts: [Str] = [
  "upi SBI MH 5.1 bolt",
  "card SBI KA 5.1 cask",
  "card HDFC MH 5.2 bolt",
  "upi HDFC KA 5.2 cask",
]

test "a count goes to the first entry that has its labels" {
  (sbi, card) = (`{"bank":"SBI"}`, `{"method":"card"}`)
  expect failures_elsewhere([sbi, card, `{}`], four_counts) == [11, 100, 1_000]
  expect failures_elsewhere([card, sbi], four_counts) == [110, 1]
  expect failures_elsewhere([`{"region":"KA","app_version":"5.2"}`, `{}`], four_counts)
    == [1_000, 111]
}

test "a merchant label is ignored, in an entry and in those above it" {
  expect failures_elsewhere([`{"bank":"SBI","merchant":"acme"}`, `{}`], four_counts) == [11, 1_100]
}

test "an entry that no count matches has zeros" {
  expect failures_elsewhere([`{"bank":"sbi"}`, `{"region":"SBI"}`], four_counts) == [0, 0]
  expect failures_elsewhere([`{}`], []) == [0]
  expect failures_elsewhere([], four_counts) == []
}
