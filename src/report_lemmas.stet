// Carries what's proved of an explanation's causes over to the entries that the caller is sent.
part of report

spec fn ListedSlice.names(self, slice: Slice) -> Bool {
  every labels: Labels { selects(@labels, labels) == slice.covers(labels) }
}

spec fn ListedSlice.is_faithful_to(
  self,
  cause: Cause,
  cells: [Cell],
  above: [ListedSlice],
  earlier: [Cause],
) -> Bool {
  own = @own_cells(cells, above)
  own == explanation.cells_left(cells, cause.slice, earlier)
    and own.sum(cell => cell.window.failures)
      == explanation.failures_left(cells, cause.slice, earlier)
    and is_at_usual_rate(@all_cells(cells)) == explanation.is_at_usual_rate(cells, cause.slice)
    and @leaves_attempts(cells, above) == explanation.leaves_attempts(cells, cause.slice, earlier)
    and own.any(cell => not baseline.is_no_worse(cell))
      == explanation.has_worse_cell(cells, cause.slice, earlier)
}

proof fn entry_is_faithful(
  cells: [Cell],
  entry: ListedSlice,
  cause: Cause,
  above: [ListedSlice],
  earlier: [Cause],
) {
  require entry.names(cause.slice) and above.size == earlier.size
  require every at, other in above { other.names(earlier[at].slice) }
  claim entry.is_faithful_to(cause, cells, above, earlier)

  sums_agree(cells, entry, cause.slice, cell => cell.window.attempts)
  sums_agree(cells, entry, cause.slice, cell => cell.window.failures)
  sums_agree(cells, entry, cause.slice, cell => cell.history.attempts)
  sums_agree(cells, entry, cause.slice, cell => cell.history.failures)
  prove every cell in cells {
    is_listed(above, cell.labels) == explanation.is_in_any(earlier, cell.labels)
  }
}

proof fn sums_agree(cells: [Cell], entry: ListedSlice, slice: Slice, amount: fn(Cell) -> Int) {
  require entry.names(slice)
  claim entry.all_cells(cells).sum(amount) == explanation.sum_in(cells, slice, amount)
}

proof fn same_cells_are_left(cells: [Cell], entries: [ListedSlice], causes: [Cause]) {
  require entries.size == causes.size
  require every at, entry in entries { entry.names(causes[at].slice) }
  claim explanation.cells_left(cells, :everything, causes)
    == cells.filter(cell => not is_listed(entries, cell.labels))
  claim every slice: Slice {
    if outages.has_ample_history(cells) and is_missed(cells, slice, entries) {
      explanation.is_missed(cells, slice, causes)
    }
  }

  prove every cell in cells {
    is_listed(entries, cell.labels) == explanation.is_in_any(causes, cell.labels)
  }

  prove every slice: Slice {
    explanation.cells_left(cells, slice, []) == cells.filter(cell => slice.covers(cell.labels))
  }
}
