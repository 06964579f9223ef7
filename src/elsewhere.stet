// Answers an engineer's question about one merchant, whose entries are compared with the same
// slices at the other merchants.
import error
import sql
import tasks
import server/db
import server/http
import ./access { Scope }
import ./comparison { Comparison }
import ./history { Incident }
import ./query_limits { MaxSlices }
import ./report { Report }
import ./reporting
import ./statements { CountsRow }
import ./sums { Sums }

// `query` returns the merchant's own rows, and then the others'.
pub fn explain_and_compare(
  scope: Scope,
  query: sql.Statement<CountsRow>,
  incidents: [Incident],
  limit: MaxSlices,
  request: http.Request,
) -> Report {
  claim before reporting.explain_counts(all, given, most, _) {
    all.all(((key, _)) => scope.has(key)) and given == incidents and most == limit
  }

  claim before report.of(cells, _, _) { cells.all(cell => scope.has(cell.labels)) }

  // The entries are chosen from all of the merchant's counts that were read.
  claim before reporting.explain_counts(given, _, _, _) {
    any Sums.into_list(_, _) returned all { identical(given, all) }
  }

  // What's compared is the report of the merchant's own counts. That only changes `elsewhere`.
  claim before Comparison.new(own) {
    any reporting.explain_counts(_, _, _, _) returned made { identical(made, own) }
  }

  claim if succeeds {
    any Comparison.report(_) returned made { identical(made, result) }
      or any Comparison.give_up(_) returned made { identical(made, result) }
  }

  // Each entry gets its sums, unless time runs out.
  claim if succeeds {
    result.slices.all(entry => entry.elsewhere is not none)
      or (result.has_no_comparison() and is_short_of_time returned true)
  }

  // None of the merchant's own counts is in any `elsewhere`.
  claim before Comparison.add(_, labels, _) { scope.merchant != labels.merchant }

  var progress = Progress { sums: Sums(scope) }
  db.each_batch(query, rows => {
    progress.check_worth_reading()
    own_rows = progress.add_own(rows, scope)
    others = rows[own_rows..]
    if not others.is_empty() {
      add_others(edit progress.comparison(scope, incidents, limit, request), others, scope)
    }
  }) catch StopComparing(stopped) {
    return stopped.comparison.give_up()
  }

  progress.comparison(scope, incidents, limit, request).report()
}

// The other merchants' rows may be too many to keep. So only the merchant's own go into `sums`, and
// the rest are added to `started` as they arrive.
type Progress { sums: Sums, started: Comparison? = none }

// Adds the merchant's own rows, and returns how many there were.
fn Progress.add_own(edit self, rows: [CountsRow], scope: Scope) -> Int {
  if @started is not none { return 0 }
  last = rows.find_last_where(row => row.content(scope) is not :others_count(_))
  own_rows = last.map(at => at + 1) else 0
  @sums.add(rows, own_rows, scope)
  own_rows
}

// The first call explains the merchant's counts, so it has to wait until they've all been added.
fn Progress.comparison(
  edit self,
  scope: Scope,
  incidents: [Incident],
  limit: MaxSlices,
  request: http.Request,
) -> edit Comparison fails error.Error {
  if @started is none {
    all = replace(edit @sums, Sums(scope)).into_list(scope)
    @started = Comparison(reporting.explain_counts(all, incidents, limit, request))
  }

  @started else panic("it has just been started")
}

// There's no use in reading on if it has no entries. It's also given up shortly before the
// request's time limit, so that the size of the other merchants' traffic doesn't cost the caller
// the rest of the reply.
fn Progress.check_worth_reading(self) {
  if @started is some(comparison) and (comparison.own.slices.is_empty() or is_short_of_time()) {
    fail StopComparing { comparison }
  }
}

fn is_short_of_time() -> Bool { tasks.deadline_left() < 5s }

data StopComparing { comparison: Comparison }

// Each entry's sums have gained just the rows that belong under it.
spec fn are_compared(rows: [CountsRow], before: Comparison, after: Comparison) -> Bool {
  after.sums.size == before.sums.size and every at, sum in before.sums {
    under = rows.filter(row => comparison.belongs_under(before.own.slices, at, row.labels))
    after.sums[at].attempts == sum.attempts + under.sum(row => row.attempts)
      and after.sums[at].failures == sum.failures + under.sum(row => row.failures)
  }
}

fn add_others(edit compared: Comparison, rows: [CountsRow], scope: Scope) {
  claim identical(compared.own, old compared.own)
  claim are_compared(rows, old compared, compared)

  for at, row in rows {
    invariant identical(compared.own, old compared.own)
    invariant are_compared(rows[..at], old compared, compared)

    // No proof can see what a statement returns.
    :others_count(counts) = row.content(scope)
      else panic("the statement read the merchant's own counts among the others'")
    compared.add(row.labels, counts)
  }
}
