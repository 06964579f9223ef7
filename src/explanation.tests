// Tests that every failure is accounted for. Those in search/ test which slices are listed, by
// subject, and read the answer with these helpers.
import ./samples { cell, grid, name_of }
import ./search/generated { Drawn }

// Each cause's name.
pub fn names(cells: [Cell], max_causes: Size = 5) -> List<Text> {
  explain(cells, max_causes).causes.map(cause => name_of(cause.slice))
}

// Each cause, as its name and the failures that it explains.
pub fn listed(cells: [Cell], max_causes: Size = 5) -> List<Text> {
  explain(cells, max_causes).causes.map(cause => "{name_of(cause.slice)} {cause.explained}")
}

// Each cause's name, and then its attempts, failures, expected failures and explained failures.
pub fn entries(cells: [Cell]) -> List<Text> {
  explain(cells, 5).causes.map(cause => {
    Counts { attempts, failures } = cause.window
    "{name_of(cause.slice)} {attempts} {failures} {failures - cause.explained} {cause.explained}"
  })
}

test "a usual window has no causes, and all of its failures are left over" {
  explanation = explain(grid(_ => 0), 5)
  expect explanation.causes.is_empty()
  expect explanation.leftover == 1_800 and explanation.total.extra_failures() == 0
}

test "failures in two slices go to the one that's listed first" {
  cells = grid(labels => {
    if labels.bank == "SBI" { 500 } else if labels.method == "card" { 200 } else { 0 }
  })

  explanation = explain(cells, 5)
  expect listed(cells) == ["SBI 6000", "card 1600"]
  expect explanation.causes[1].window == Counts { attempts: 8_000, failures: 2_000 }
  expect explanation.leftover == 1_800

  expect listed(cells, max_causes: 1) == ["SBI 6000"]
  expect explain(cells, 1).leftover == 3_400
}

test "a window needs history, but needn't have traffic" {
  expect explain([], 5) fails NoHistory {}
  expect explain([cell("upi", (500, 1_000), (0, 0))], 5) fails NoHistory {}
  expect explain([cell("upi", (0, 0), (5, 100))], 5).leftover == 0
}

test "every failure is explained once or left over" (first: Drawn, others: List<Drawn>) {
  var cells = ([first] + others).map(drawn => drawn.to_cell())
  cells.push(cell("upi", (1, 10), (4, 40)))
  explanation = explain(cells, 10)
  expect explanation.causes.sum(cause => cause.explained) + explanation.leftover
    == cells.sum(each => each.window.failures)

  for cause in explanation.causes {
    inside = cells.filter(each => cause.slice.covers(each.labels))
    expect cause.window.attempts == inside.sum(each => each.window.attempts)
    expect 0 < cause.explained <= inside.sum(each => each.window.failures)
    cells.retain(each => not cause.slice.covers(each.labels))

    // A label that all of the traffic has says nothing.
    expect (cause.slice is :everything) == cells.all(each => each.window.attempts == 0)
  }
}
