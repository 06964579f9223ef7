// An explanation, as it's sent to the caller.
part report_lemmas

import json { Json }
import ./baseline
import ./explanation { Cause }
import ./history { Summary }
import ./labels { Labels }
import ./outages
import ./slices { Slice }
import ./traffic { Cell, Counts }

pub data Report {
  attempts: Int,
  failures: Int,
  expected_failures: Int,
  extra_failures: Int,
  slices: List<ListedSlice>,
  explained_failures: Int,
  leftover_failures: Int,
  leftover_extra_failures: Int,
  history: Summary,
}

pub Report is Json

// `elsewhere` has the same slice at the other merchants, if a `Comparison` has filled it in.
pub data ListedSlice {
  labels: Map<Text, Text>,
  attempts: Int,
  failures: Int,
  expected_failures: Int,
  explained_failures: Int,
  elsewhere: Counts?,
}

pub ListedSlice is Json { writes_null = true }

pub spec fn Report.has_no_comparison(self) -> Bool {
  every entry in @slices { entry.elsewhere is none }
}

pub spec fn Report.is_same_apart_from_elsewhere(self, other: Report) -> Bool {
  identical(Report { ..self, slices: other.slices }, other)
    and @slices.size == other.slices.size
    and every at, entry in other.slices {
      identical(ListedSlice { ..@slices[at], elsewhere: entry.elsewhere }, entry)
    }
}

// What a reader takes an entry's labels to mean. It shares nothing with `Slice.covers`, which the
// search uses, so that a slip there can't change the claims too.
spec fn selects(shown: Map<Text, Text>, labels: Labels) -> Bool {
  every name, value in shown {
    (name == "method" and value == labels.method)
      or (name == "bank" and value == labels.bank)
      or (name == "region" and value == labels.region)
      or (name == "app_version" and value == labels.app_version)
      or (name == "merchant" and value == labels.merchant)
  }
}

// The cells that have the entry's labels, whether or not an entry above it has them too.
spec fn ListedSlice.all_cells(self, cells: [Cell]) -> [Cell] {
  cells.filter(cell => selects(@labels, cell.labels))
}

spec fn is_listed(entries: [ListedSlice], labels: Labels) -> Bool {
  entries.any(entry => selects(entry.labels, labels))
}

// The cells that the entry's numbers are about: it has them, and no entry `above` it does.
spec fn ListedSlice.own_cells(self, cells: [Cell], above: [ListedSlice]) -> [Cell] {
  cells.filter(cell => selects(@labels, cell.labels) and not is_listed(above, cell.labels))
}

// The window has attempts that are neither in this entry nor in one `above` it.
spec fn ListedSlice.leaves_attempts(self, cells: [Cell], above: [ListedSlice]) -> Bool {
  any cell in cells {
    cell.window.attempts > 0
      and not selects(@labels, cell.labels)
      and not is_listed(above, cell.labels)
  }
}

// Together the cells have a usual failure rate, and the window's is no higher. One or two failures
// in under ten attempts don't give them one.
spec fn is_at_usual_rate(cells: [Cell]) -> Bool {
  earlier_attempts = cells.sum(cell => cell.history.attempts)
  earlier_failures = cells.sum(cell => cell.history.failures)
  earlier_attempts > 0
    and not (earlier_attempts < 10 and 1 <= earlier_failures <= 2)
    and cells.sum(cell => cell.window.failures) * earlier_attempts
      <= earlier_failures * cells.sum(cell => cell.window.attempts)
}

// A label or pair has a clear outage that stands apart, outside all of the `entries`. It isn't
// listed, so this has to use `Slice.covers`, which `labels_of` proves to agree with `selects`.
spec fn is_missed(cells: [Cell], slice: Slice, entries: [ListedSlice]) -> Bool {
  whole = cells.filter(cell => slice.covers(cell.labels))
  left = cells.filter(cell => slice.covers(cell.labels) and not is_listed(entries, cell.labels))
  rest = cells.filter(cell => not slice.covers(cell.labels) and not is_listed(entries, cell.labels))
  slice.is_well_formed()
    and outages.has_doubled(whole)
    and outages.is_clear(left)
    and outages.stands_apart(left, rest)
}

pub fn of(cells: [Cell], max_slices: Size, summary: Summary) -> Report {
  claim fails == cells.all(cell => cell.history.attempts == 0)
  claim if succeeds { result.slices.size <= max_slices }
  claim if succeeds { result.history == summary }
  claim if succeeds { result.has_no_comparison() }

  // The numbers that the caller gets add up, both for all failures and for the extra ones.
  claim if succeeds {
    result.failures == cells.sum(cell => cell.window.failures)
      and result.explained_failures == result.slices.sum(slice => slice.explained_failures)
      and result.explained_failures + result.leftover_failures == result.failures
      and result.explained_failures + result.leftover_extra_failures == result.extra_failures
      and result.expected_failures + result.extra_failures == result.failures
  }

  // The attempts and the expected failures are those of the window, and of each entry's own cells.
  claim if succeeds {
    result.attempts == cells.sum(cell => cell.window.attempts)
      and baseline.is_expected_of(result.expected_failures, cells)
  }

  claim if succeeds {
    every at, entry in result.slices {
      own = entry.own_cells(cells, result.slices[..at])
      entry.attempts == own.sum(cell => cell.window.attempts)
        and baseline.is_expected_of(entry.expected_failures, own)
    }
  }

  // An entry has at most two labels, and nothing is listed after one that has none.
  claim if succeeds {
    every at, entry in result.slices {
      entry.labels.size <= 2 and (not entry.labels.is_empty() or at == result.slices.size - 1)
    }
  }

  // No failure is claimed twice.
  claim if succeeds {
    every at, entry in result.slices {
      entry.failures
          == entry.own_cells(cells, result.slices[..at]).sum(cell => cell.window.failures)
        and 0 < entry.explained_failures <= entry.failures
        and entry.expected_failures + entry.explained_failures == entry.failures
    }
  }

  // A label or pair whose traffic grew at its usual failure rate is never blamed.
  claim if succeeds {
    every entry in result.slices {
      entry.labels.is_empty() or not is_at_usual_rate(entry.all_cells(cells))
    }
  }

  // Nor is any slice, even all of the traffic, where only the size or the mix changed.
  claim if succeeds {
    every at, entry in result.slices {
      entry.own_cells(cells, result.slices[..at]).any(cell => not baseline.is_no_worse(cell))
    }
  }

  // Labels are never listed if all of the window's attempts have them, or all that are left.
  claim if succeeds {
    every at, entry in result.slices {
      entry.labels.is_empty() or entry.leaves_attempts(cells, result.slices[..at])
    }
  }

  // The list only stops short of its limit if no clear outage is left, whatever the mix did.
  claim if succeeds and result.slices.size < max_slices and outages.has_ample_history(cells) {
    not outages.is_clear(cells.filter(cell => not is_listed(result.slices, cell.labels)))
  }

  // That goes for each label and pair too, if the traffic beside it is healthy.
  claim if succeeds and result.slices.size < max_slices and outages.has_ample_history(cells) {
    every slice: Slice { not is_missed(cells, slice, result.slices) }
  }

  explained = explanation.explain(cells, max_slices)
  entries = explained.causes.map(listed)
  prove every at, cause in explained.causes {
    entries[at].is_faithful_to(cause, cells, entries[..at], explained.causes[..at])
  } by {
    entry_is_faithful(cells, entries[at], cause, entries[..at], explained.causes[..at])
  }

  proof same_cells_are_left(cells, entries, explained.causes)
  total = explained.total
  Report {
    attempts: total.window.attempts,
    failures: total.window.failures,
    expected_failures: total.expected_failures(),
    extra_failures: total.extra_failures(),
    slices: entries,
    explained_failures: explained.causes.sum(cause => cause.explained),
    leftover_failures: explained.leftover,
    leftover_extra_failures: explained.leftover - total.expected_failures(),
    history: summary,
  }
}

fn listed(cause: Cause) -> ListedSlice {
  ListedSlice {
    labels: labels_of(cause.slice),
    attempts: cause.window.attempts,
    failures: cause.window.failures,
    expected_failures: cause.window.failures - cause.explained,
    explained_failures: cause.explained,
    elsewhere: none,
  }
}

fn labels_of(slice: Slice) -> Map<Text, Text> {
  claim result.size <= 2 and result.is_empty() == (slice is :everything)
  claim every labels: Labels {
    if slice.is_well_formed() { selects(result, labels) == slice.covers(labels) }
  }

  var labels = Map<Text, Text>()
  for label in slice.labels() { labels[label.dimension.name] = label.value }
  labels
}
