// Answers an engineer's question about one merchant, whose entries are compared with the same
// slices at the other merchants.
import sql
import tasks
import server/db
import server/http
import ./access { Scope }
import ./comparison { Comparison }
import ./history { Incident }
import ./query_limits { MaxSlices }
import ./report { Report }
import ./reporting
import ./statements { CountsRow }
import ./sums { Sums }

// A comparison is given up shortly before the request's time limit, so that the size of the other
// merchants' traffic doesn't cost the caller the rest of the reply.
fn is_short_of_time() -> Bool { tasks.deadline_left() < 5s }

data StopComparing {}

// The other merchants' rows may be too many to keep, so the entries are chosen as soon as the first
// of them arrives.
pub fn explain_and_compare(
  scope: Scope,
  query: sql.Statement<CountsRow>,
  incidents: [Incident],
  limit: MaxSlices,
  request: http.Request,
) -> Report {
  claim before reporting.explain_counts(all, given, most, _) {
    all.all(((key, _)) => scope.has(key)) and given == incidents and most == limit
  }

  claim before report.of(cells, _, _) { cells.all(cell => scope.has(cell.labels)) }

  // The entries are chosen from all of the merchant's counts that were read.
  claim before reporting.explain_counts(given, _, _, _) {
    any Sums.into_list(_, _) returned all { identical(given, all) }
  }

  // What's compared is the report of the merchant's own counts. That only changes `elsewhere`.
  claim before Comparison.new(own) {
    any reporting.explain_counts(_, _, _, _) returned made { identical(made, own) }
  }

  claim if succeeds {
    any Comparison.report(_) returned made { identical(made, result) }
      or any Comparison.give_up(_) returned made { identical(made, result) }
  }

  // Each entry gets its sums, unless time runs out.
  claim if succeeds {
    result.slices.all(entry => entry.elsewhere is not none)
      or (result.has_no_comparison() and is_short_of_time returned true)
  }

  // None of the merchant's own counts is in any `elsewhere`.
  claim before Comparison.add(_, labels, _) { scope.merchant != labels.merchant }

  var sums = Sums(scope), compared: Comparison? = none
  db.each_batch(query, rows => {
    if edit compared is some(so_far) {
      if so_far.own.slices.is_empty() or is_short_of_time() { fail StopComparing {} }
      return add_others(edit so_far, rows, scope)
    }

    own_rows = rows
        .find_last_where(row => row.content(scope) is not :others_count(_))
        .map(last => last + 1)
      else 0
    sums.add(rows, own_rows, scope)
    if own_rows < rows.size {
      all = replace(edit sums, Sums(scope)).into_list(scope)
      var started = Comparison(reporting.explain_counts(all, incidents, limit, request))
      add_others(edit started, rows[own_rows..], scope)
      compared = started
    }
  }) catch StopComparing(_) {
    stopped = compared else panic("only a comparison that has started is stopped")
    return stopped.give_up()
  }

  // It hasn't started if the other merchants have no counts in the window.
  finished = compared
    else Comparison(reporting.explain_counts(sums.into_list(scope), incidents, limit, request))
  finished.report()
}

// Each entry's sums have gained just the rows that belong under it.
spec fn are_compared(rows: [CountsRow], before: Comparison, after: Comparison) -> Bool {
  after.sums.size == before.sums.size and every at, sum in before.sums {
    under = rows.filter(row => comparison.belongs_under(before.own.slices, at, row.labels))
    after.sums[at].attempts == sum.attempts + under.sum(row => row.attempts)
      and after.sums[at].failures == sum.failures + under.sum(row => row.failures)
  }
}

fn add_others(edit compared: Comparison, rows: [CountsRow], scope: Scope) {
  claim identical(compared.own, old compared.own)
  claim are_compared(rows, old compared, compared)

  for at, row in rows {
    invariant identical(compared.own, old compared.own)
    invariant are_compared(rows[..at], old compared, compared)

    // No proof can see what a statement returns.
    :others_count(counts) = row.content(scope)
      else panic("the statement read the merchant's own counts among the others'")
    compared.add(row.labels, counts)
  }
}
