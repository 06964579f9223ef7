// Adds up the rows of a question's own counts, by combination.
import sql
import server/db
import ./access { Scope }
import ./history { Combination }
import ./labels { Labels }
import ./query_limits
import ./statements { CountsRow }

// It's one statement, so it sees each upload whole or not at all.
pub fn read_counts(scope: Scope, own: sql.Rows<CountsRow>) -> List<(Labels, Combination)> {
  claim if succeeds { result.all(((key, _)) => scope.has(key)) }
  claim if succeeds {
    any Sums.into_list(_, _) returned all { identical(result, all) }
  }

  var sums = Sums(scope)
  db.each_batch<CountsRow>("select * from {own}", rows => sums.add(rows, rows.size, scope))
  sums.into_list(scope)
}

// The scope's counts, as they're read. `received` has every row so far, including other merchants'.
// The methods take the scope again, since a proof can't carry it through `each_batch`'s closure.
pub type Sums {
  scope: Scope,
  found: Map<Labels, Combination>,
  summed_rows: Int = 0,
  received: ProofOnly<List<CountsRow>> = proof_only([]),
}
  claim are_sums_of(@found, @received, @scope)

pub fn Sums.new(scope: Scope) -> Sums { Sums { scope, found: Map() } }

// The first `own_rows` are the scope's.
pub fn Sums.add(edit self, rows: [CountsRow], own_rows: Int, scope: Scope) {
  require @scope.merchant == scope.merchant
  proved require 0 <= own_rows <= rows.size
    and rows[own_rows..].all(row => not scope.has(row.labels))
  claim @received == old @received + rows

  @received = proof_only(@received + rows)
  add_batch(edit @found, edit @summed_rows, rows[..own_rows], scope)
}

pub fn Sums.into_list(take self, scope: Scope) -> List<(Labels, Combination)> {
  require @scope.merchant == scope.merchant
  claim result.size == old @found.size
  claim every at, (key, sums) in result {
    key == (old @found).key_at(at) and (old @found).get(key) == sums and scope.has(key)
  }

  (take @found).into_list()
}

fn add_batch(
  edit found: Map<Labels, Combination>,
  edit summed_rows: Int,
  rows: [CountsRow],
  scope: Scope,
) {
  claim rows.all(row => scope.has(row.labels))

  // Each row's numbers are added to the combination that has its labels, and to no other.
  claim every key: Labels {
    found.has(key) == ((old found).has(key) or rows.any(row => row.labels == key))
  }

  claim are_added(rows, old found, found)
  claim fails == (old summed_rows + rows.count(row => row.stretch_start is none) > 500_000)

  for at, row in rows {
    invariant are_added(rows[..at], old found, found)

    edit combination = found.get_or_insert(row.labels, Combination {})
    match row.content(scope) {
      :totals(window, quiet) => {
        combination.add_sums(window, quiet)
        summed_rows += 1
      }
      :piece(piece) => combination.add_piece(piece)

      // No proof can see what a statement returns.
      :others_count(_) => panic("the statement read another merchant's counts")
    }
  }

  // No incident can drop a combination that has totals, so there's no need to read on. This comes
  // last, so that nobody else's rows count toward the limit.
  query_limits.check_size(summed_rows)
}

// ## Terms for the claims
// They read the columns themselves, so that a slip in `CountsRow.content` can't change them too.

// They have just the scope's combinations, and each of their rows is counted once.
spec fn are_sums_of(found: Map<Labels, Combination>, rows: [CountsRow], scope: Scope) -> Bool {
  opaque

  every key: Labels {
    found.has(key) == (scope.has(key) and rows.any(row => row.labels == key))
      and every number: Number {
        if scope.has(key) {
          number.in_combination(found.get(key)) == number.in_rows(rows, key)
        }
      }
  }
}

// One of a combination's numbers. An earlier one is of the stretch that starts then, or else of the
// quiet ones.
spec type Number = attempts | failures | earlier_attempts(Moment?) | earlier_failures(Moment?)

spec fn Number.in_row(self, row: CountsRow) -> Int {
  match self {
    :attempts => if row.stretch_start is none { row.attempts } else { 0 }
    :failures => if row.stretch_start is none { row.failures } else { 0 }
    :earlier_attempts(start) => if row.stretch_start == start { row.earlier_attempts } else { 0 }
    :earlier_failures(start) => if row.stretch_start == start { row.earlier_failures } else { 0 }
  }
}

spec fn Number.in_rows(self, rows: [CountsRow], key: Labels) -> Int {
  rows.sum(row => if row.labels == key { @in_row(row) } else { 0 })
}

spec fn Number.in_combination(self, found: read Combination?) -> Int {
  each = found else return 0
  match self {
    :attempts => each.window.attempts
    :failures => each.window.failures
    :earlier_attempts(none) => each.quiet.attempts
    :earlier_failures(none) => each.quiet.failures
    :earlier_attempts(some(start)) => each.attempts_at(start)
    :earlier_failures(some(start)) => each.failures_at(start)
  }
}

spec fn are_added(
  rows: [CountsRow],
  before: Map<Labels, Combination>,
  after: Map<Labels, Combination>,
) -> Bool {
  every key: Labels {
    every number: Number {
      number.in_combination(after.get(key))
        == number.in_combination(before.get(key)) + number.in_rows(rows, key)
    }
  }
}
