// An explanation, as it's sent to the caller.
import json { Json }
import ./explanation { Cause }
import ./slices { Slice }
import ./traffic { Cell }

pub data Report {
  attempts: Int,
  failures: Int,
  expected_failures: Int,
  extra_failures: Int,
  slices: List<ListedSlice>,
  explained_failures: Int,
  leftover_failures: Int,
  leftover_extra_failures: Int,
}

pub Report is Json

pub data ListedSlice {
  labels: Map<Text, Text>,
  attempts: Int,
  failures: Int,
  expected_failures: Int,
  explained_failures: Int,
}

pub fn of(cells: [Cell], max_slices: Size) -> Report {
  // The numbers that the caller gets add up, both for all failures and for the extra ones.
  claim if succeeds {
    result.failures == cells.sum(cell => cell.window.failures)
      and result.explained_failures == result.slices.sum(slice => slice.explained_failures)
      and result.explained_failures + result.leftover_failures == result.failures
      and result.explained_failures + result.leftover_extra_failures == result.extra_failures
      and result.expected_failures + result.extra_failures == result.failures
  }

  explained = explanation.explain(cells, max_slices)
  total = explained.total
  Report {
    attempts: total.window.attempts,
    failures: total.window.failures,
    expected_failures: total.expected_failures(),
    extra_failures: total.extra_failures(),
    slices: explained.causes.map(listed),
    explained_failures: explained.causes.sum(cause => cause.explained),
    leftover_failures: explained.leftover,
    leftover_extra_failures: explained.leftover - total.expected_failures(),
  }
}

fn listed(cause: Cause) -> ListedSlice {
  ListedSlice {
    labels: labels_of(cause.slice),
    attempts: cause.window.attempts,
    failures: cause.window.failures,
    expected_failures: cause.window.failures - cause.explained,
    explained_failures: cause.explained,
  }
}

fn labels_of(slice: Slice) -> Map<Text, Text> {
  var labels = Map<Text, Text>()
  for label in slice.labels() { labels[label.dimension.name] = label.value }
  labels
}
