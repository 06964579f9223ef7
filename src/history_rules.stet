// The rules for incidents, as claims state them. They call none of the code that they judge.
part of history

// The labels have all of the incident's, apart from its app version.
spec fn Incident.is_about(self, labels: Labels) -> Bool {
  (if @labels.method is some(value) { value == labels.method } else { true })
    and (if @labels.bank is some(value) { value == labels.bank } else { true })
    and (if @labels.region is some(value) { value == labels.region } else { true })
    and (if @labels.merchant is some(value) { value == labels.merchant } else { true })
}

spec fn is_covered(incidents: [Incident], labels: Labels, minute: Moment) -> Bool {
  incidents.any(incident => {
    incident.period.from <= minute < incident.period.to
      and incident.is_about(labels)
      and (if incident.labels.app_version is some(value) {
        value == labels.app_version
      } else {
        true
      })
  })
}

spec fn Combination.uncovered(self, incidents: [Incident], labels: Labels) -> [Piece] {
  @pieces.filter(piece => not is_covered(incidents, labels, piece.start))
}

pub spec fn Combination.attempts_with(self, pieces: [Piece]) -> Int {
  @quiet.attempts + pieces.sum(piece => piece.counts.attempts)
}

pub spec fn Combination.failures_with(self, pieces: [Piece]) -> Int {
  @quiet.failures + pieces.sum(piece => piece.counts.failures)
}

pub spec fn Combination.attempts_at(self, start: Moment) -> Int {
  @pieces.sum(piece => if piece.start == start { piece.counts.attempts } else { 0 })
}

pub spec fn Combination.failures_at(self, start: Moment) -> Int {
  @pieces.sum(piece => if piece.start == start { piece.counts.failures } else { 0 })
}

// The earlier attempts that none of the incidents covers.
spec fn Combination.attempts_left(self, incidents: [Incident], labels: Labels) -> Int {
  @attempts_with(@uncovered(incidents, labels))
}

// With every incident applied, some earlier attempt with this one's labels would be left.
spec fn Incident.applies(self, all: [(Labels, Combination)], incidents: [Incident]) -> Bool {
  all.any(((labels, each)) => @is_about(labels) and each.attempts_left(incidents, labels) > 0)
}

// It's what the combination would have, had the counts that `applied` covers never been uploaded.
spec fn Combination.is_left_with(
  self,
  history: Counts?,
  applied: [Incident],
  labels: Labels,
) -> Bool {
  left = @uncovered(applied, labels)
  is_gone = left.is_empty() and @has_only_pieces
  counts = history else return is_gone
  not is_gone
    and counts.attempts == @attempts_with(left)
    and counts.failures == @failures_with(left)
}

pub spec fn Decision.follows_rules(
  self,
  all: [(Labels, Combination)],
  incidents: [Incident],
) -> Bool {
  applied = incidents.filter(incident => incident.applies(all, incidents))
  @histories.size == all.size
    and (every at, (labels, each) in all { each.is_left_with(@histories[at], applied, labels) })
    and @uncovered_attempts == all.sum(((labels, each)) => each.attempts_left(incidents, labels))
}

// Each combination that keeps any counts, with its own labels and window, and the history it keeps.
pub spec fn cells_of(all: [(Labels, Combination)], histories: [Counts?]) -> [Cell] {
  (labels, each) = all.last() else return []
  before = cells_of(all[..all.size - 1], histories)
  some(some(history)) = histories.get(all.size - 1) else return before
  before + [Cell { labels, window: each.window, history }]
}

// The summary's used counts are the cells', and with the left-out ones they're all that were read.
pub spec fn Used.adds_up_to(self, all: [(Labels, Combination)]) -> Bool {
  @summary.attempts == @cells.sum(cell => cell.history.attempts)
    and @summary.failures == @cells.sum(cell => cell.history.failures)
    and @summary.attempts + @summary.left_out_attempts
      == all.sum(((_, each)) => each.attempts_with(each.pieces))
    and @summary.failures + @summary.left_out_failures
      == all.sum(((_, each)) => each.failures_with(each.pieces))
}

pub spec fn Used.has_window_of(self, all: [(Labels, Combination)]) -> Bool {
  @cells.sum(cell => cell.window.attempts) == all.sum(((_, each)) => each.window.attempts)
    and @cells.sum(cell => cell.window.failures) == all.sum(((_, each)) => each.window.failures)
}

pub spec fn has_earlier_attempts(all: [(Labels, Combination)]) -> Bool {
  all.any(((_, each)) => each.attempts_with(each.pieces) > 0)
}

// An incident only applies if some attempt is outside all of them, and that one is kept.
proof fn some_history_is_left(
  all: [(Labels, Combination)],
  incidents: [Incident],
  applied: [Incident],
) {
  require applied == incidents.filter(incident => incident.applies(all, incidents))
  claim if has_earlier_attempts(all) {
    all.any(((labels, each)) => each.attempts_left(applied, labels) > 0)
  }

  if not applied.is_empty() {
    prove every (labels, each) in all {
      each.attempts_left(applied, labels) >= each.attempts_left(incidents, labels)
    } by {
      fewer_incidents_leave_more(each, labels, applied, incidents)
    }
  }
}

proof fn fewer_incidents_leave_more(
  each: Combination,
  labels: Labels,
  fewer: [Incident],
  more: [Incident],
) {
  require fewer.all(incident => more.has(incident))
  claim each.attempts_left(fewer, labels) >= each.attempts_left(more, labels)
}
