// Engineers and merchants ask why payments failed in a window.
import error
import sql { Row }
import tasks
import server/db
import server/http
import server/slots
import server/verbs { Verbs }
import ./access { Analyst, Scope }
import ./comparison { Comparison }
import ./explanation { NoHistory }
import ./history { Combination, Incident, Piece, Used }
import ./labels { Labels, SomeLabels }
import ./minutes { Minute, Period }
import ./report { Report }
import ./stretches { Stretch }
import ./traffic { Cell, Counts }

pub fn add_routes(edit router: http.Router<Text>) {
  router.with(http.Options { time_limit: 120s, cpu: 30s, memory: 1 << 30 }, group => {
    group.read("GET /explanation", explain_window)
  })
}

// An explanation holds all of its cells in memory, so these two bound what the server needs.
const max_cells = 500_000
const max_running = 4

// So that one merchant can't keep the engineers waiting during an outage.
const max_running_per_caller = 2

type Weeks = Int where 1 <= it <= 12
type MaxSlices = Int where 1 <= it <= 10

// The window includes the minute `from`, and stops before `to`.
data Question is http.Query {
  from: Minute,
  to: Minute,
  weeks: Weeks = 4,
  limit: MaxSlices = 5,
  merchant: labels.Value?,
}

// India's clocks don't change, so the same hours are always this far apart.
const week = 168h

fn explain_window(analyst: Analyst, request: http.Request, question: Question) -> Report {
  // The reply is the answer to this question.
  claim if succeeds {
    any answer(_, asked, _) returned made { asked == question and identical(made, result) }
  }

  // A merchant's report, or refusal for lack of history, is made from their own cells alone.
  claim before report.of(cells, _, _) {
    if analyst.only_merchant is some(own) { cells.all(cell => cell.labels.merchant == own) }
  }

  // Only an engineer who asks about one merchant is shown anything of the others.
  claim if succeeds and (analyst.only_merchant is not none or question.merchant is none) {
    result.has_no_comparison()
  }

  // A merchant's question is about their own traffic, and an engineer's about what they asked for.
  claim before answer(scope, _, _) {
    scope.merchant
        == (if analyst.only_merchant is none { question.merchant } else { analyst.only_merchant })
      and (question.merchant is none or question.merchant == scope.merchant)
  }

  // A window that's empty or overlaps its own history is never read. Any other gets in line.
  spec is_valid = question.from < question.to and question.to - question.from <= 168h
  claim before answer(_, _, _) { is_valid }
  claim if is_valid {
    after Analyst.scope(_, _) returned _ { slots.run_when_free called }
  }

  scope = analyst.scope(question.merchant)
  error.check(question.from < question.to, "the window has to end after it starts")

  // A longer one would be part of its own history.
  error.check(question.to - question.from <= week, "the window can't be longer than a week")

  slots.run_when_free(
    "explanations",
    () => max_running,
    30s,
    max_per_tenant: max_running_per_caller,
    () => answer(scope, question, request),
  ) else fail error.unavailable("too many explanations are running", code: "busy")
}

fn answer(scope: Scope, question: Question, request: http.Request) -> Report {
  // The counts are read in stretches that were cut for the incidents that were read.
  claim before own_counts(_, wanted) {
    any stretches.of(_, _, given) returned made {
      wanted == made and any read_incidents(_, _) returned found { given == found }
    }
  }

  claim before explain_counts(_, given, limit, _) {
    limit == question.limit and any read_incidents(_, _) returned found { given == found }
  }

  claim before report.of(cells, _, _) { cells.all(cell => scope.has(cell.labels)) }

  // With or without a comparison, it's the report of all the counts that were read.
  claim before explain_counts(given, _, _, _) {
    any Sums.into_list(_, _) returned all { identical(given, all) }
  }

  claim before explain_counts(given, _, _, _) {
    scope.is_compared or any read_counts(_, _) returned found { identical(given, found) }
  }

  claim if succeeds and not scope.is_compared {
    result.has_no_comparison()
      and any explain_counts(_, _, _, _) returned made { identical(made, result) }
  }

  claim if succeeds and scope.is_compared {
    any explain_and_compare returned made { identical(made, result) }
  }

  window = question.hours(weeks_ago: 0)
  earlier = List.filled_by(question.weeks, at => question.hours(weeks_ago: at + 1))
  incidents = read_incidents(scope, earlier)
  own = own_counts(scope, stretches.of(window, earlier, incidents))
  if scope.is_compared {
    explain_and_compare(scope, with_others(scope, own, window), incidents, question.limit, request)
  } else {
    explain_counts(read_counts(scope, own), incidents, question.limit, request)
  }
}

fn explain_counts(
  take all: List<(Labels, Combination)>,
  incidents: [Incident],
  limit: MaxSlices,
  request: http.Request,
) -> Report {
  // It's the report of the cells that these counts and incidents give.
  claim before used_cells(counts, given, _) { identical(counts, old all) and given == incidents }
  claim if succeeds {
    any used_cells(_, _, _) returned used {
      any report.of(given, most, summary) returned made {
        given == used.cells
          and summary == used.summary
          and most == limit
          and identical(made, result)
      }
    }
  }

  claim if succeeds { result.has_no_comparison() }
  claim before report.of(cells, _, _) {
    every cell in cells { (old all).any(((key, _)) => key == cell.labels) }
  }

  used = used_cells(all, incidents, request)
  request.compute(() => explain_cells(used, limit))
}

fn explain_cells(used: Used, limit: MaxSlices) -> Report {
  report.of(used.cells, limit, used.summary) catch NoHistory(_) {
    fail error.new(422, "the earlier weeks have no attempts in these hours", code: "no_history")
  }
}

fn used_cells(
  take all: List<(Labels, Combination)>,
  incidents: [Incident],
  request: http.Request,
) -> Used {
  claim if succeeds {
    every cell in result.cells { (old all).any(((key, _)) => key == cell.labels) }
  }

  claim if succeeds {
    every at in 1..result.cells.size { result.cells[at - 1].labels <= result.cells[at].labels }
  }

  // The cells are all that the incidents leave of the counts.
  claim before leave_out(counts, given, _) { identical(counts, old all) and given == incidents }
  claim if succeeds {
    any leave_out(_, _, _) returned left {
      is_permutation(result.cells, left.cells) and result.summary == left.summary
    }
  }

  claim if succeeds { result.cells.size <= 500_000 }

  var used = leave_out(all, incidents, request)
  check_size(used.cells.size)

  // Ties go by this order, so that the same counts always get the same answer.
  used.cells.sort_with((a, b) => a.labels < b.labels)

  // The copy has its labels' text in that order in memory too. That takes about a third off each
  // search, and leaving history out can make it take two.
  Used { cells: used.cells.map(cell => copy cell), summary: used.summary }
}

fn leave_out(
  take all: List<(Labels, Combination)>,
  incidents: [Incident],
  request: http.Request,
) -> Used {
  claim if succeeds {
    every cell in result.cells { (old all).any(((key, _)) => key == cell.labels) }
  }

  // The cells are what they'd be had the left-out counts never been uploaded.
  claim if succeeds {
    any history.apply(_, decided) returned _ {
      decided.follows_rules(old all, incidents)
        and result.cells == history.cells_of(old all, decided.histories)
        and result.summary.passed_over_attempts + decided.uncovered_attempts
          == result.summary.attempts
    }
  }

  // No incident changes the window, loses track of a count or takes all of the history.
  claim if succeeds { result.has_window_of(old all) and result.adds_up_to(old all) }
  claim if succeeds and history.has_earlier_attempts(old all) {
    result.cells.any(cell => cell.history.attempts > 0)
  }

  // `compute` would copy the labels, so the cells are made outside it.
  decision = request.compute(() => history.decide(all, incidents))
  history.apply(take all, decision)
}

fn Question.hours(self, weeks_ago: Int) -> Period {
  Period { from: @from - week * weeks_ago, to: @to - week * weeks_ago }
}

fn check_size(cell_count: Int) {
  claim fails == (cell_count > 500_000)

  if cell_count > max_cells {
    fail error.new(
      422,
      "there are over {max_cells} combinations of labels, so ask about less time or one merchant",
      code: "too_many_combinations",
    )
  }
}

// The starts and the ends. Postgres refuses a list of Moments if one is before the year 1.
fn in_seconds(periods: [Period]) -> (List<Int>, List<Int>) {
  (periods.map(period => period.from.seconds()), periods.map(period => period.to.seconds()))
}

data IncidentRow is Row { starts_at: Moment, ends_at: Moment, labels: SomeLabels }

// Those that were going on in any of the periods.
fn read_incidents(scope: Scope, periods: [Period]) -> List<Incident> {
  (starts, ends) = in_seconds(periods)
  rows = db.all<IncidentRow>("""
    select distinct starts_at, ends_at, method, bank, region, app_version, merchant
    from unnest({starts}::bigint[], {ends}::bigint[]) hours (since, until), lateral (
      select * from {access.incidents_in(scope)}
      where tstzrange(starts_at, ends_at)
        && tstzrange(to_timestamp(hours.since), to_timestamp(hours.until))
      offset 0) one_week
    """)
  rows.map(row => Incident {
    period: Period { from: row.starts_at, to: row.ends_at },
    labels: row.labels,
  })
}

// A count from an incident's stretch, which starts at `stretch_start`. If that's none, it's the sum
// of a combination's counts in all of the other stretches.
//
// Another merchant's row is one of their counts in the window.
data CountsRow is Row {
  labels: Labels,
  stretch_start: Moment?,
  attempts: Int,
  failures: Int,
  earlier_attempts: Int,
  earlier_failures: Int,
}

fn own_counts(scope: Scope, wanted: [Stretch]) -> sql.Rows<CountsRow> {
  (starts, ends) = in_seconds(wanted.map(stretch => stretch.period))
  are_window = wanted.map(stretch => stretch.kind == :window)
  are_incident = wanted.map(stretch => stretch.kind == :incident)

  // `offset 0` has Postgres look up each stretch by itself. If it could merge that into a join, it
  // might read all of a merchant's counts, however old. The incidents' stretches come as they're
  // stored, since Postgres takes several times as long to group them or to match their labels.
  //
  // Postgres can't tell how many counts a stretch has, so it may choose to sort millions of them.
  // An `xid` can be hashed but not sorted, so grouping by a constant one rules that plan out.
  """
    with counted as not materialized (
      select stretch.since, stretch.is_window, stretch.is_incident, one_stretch.*
      from unnest({starts}::bigint[], {ends}::bigint[], {are_window}::bool[], {are_incident}::bool[])
        stretch (since, until, is_window, is_incident), lateral (
          select * from {access.counts_in(scope)}
          where minute >= to_timestamp(stretch.since) and minute < to_timestamp(stretch.until)
          offset 0) one_stretch)
    select method, bank, region, app_version, merchant, null::timestamptz as stretch_start,
      coalesce(sum(attempts) filter (where is_window), 0)::bigint as attempts,
      coalesce(sum(failures) filter (where is_window), 0)::bigint as failures,
      coalesce(sum(attempts) filter (where not is_window), 0)::bigint as earlier_attempts,
      coalesce(sum(failures) filter (where not is_window), 0)::bigint as earlier_failures
    from counted where not is_incident
    group by method, bank, region, app_version, merchant, '0'::xid
    union all
    select method, bank, region, app_version, merchant, to_timestamp(since),
      0, 0, attempts, failures
    from counted where is_incident
    """
}

// It's one statement, so it sees each upload whole or not at all.
fn read_counts(scope: Scope, own: sql.Rows<CountsRow>) -> List<(Labels, Combination)> {
  claim if succeeds { result.all(((key, _)) => scope.has(key)) }
  claim if succeeds {
    any Sums.into_list(_, _) returned all { identical(result, all) }
  }

  var sums = Sums(scope)
  db.each_batch<CountsRow>("select * from {own}", rows => sums.add(rows, rows.size, scope))
  sums.into_list(scope)
}

// The scope's counts, as they're read. `received` has every row so far, including other merchants'.
// The methods take the scope again, since a proof can't carry it through `each_batch`'s closure.
type Sums {
  scope: Scope,
  found: Map<Labels, Combination>,
  summed_rows: Int = 0,
  received: ProofOnly<List<CountsRow>> = proof_only([]),
}
  claim are_sums_of(@found, @received, @scope)

// They have just the scope's combinations, and each of their rows is counted once.
spec fn are_sums_of(found: Map<Labels, Combination>, rows: [CountsRow], scope: Scope) -> Bool {
  opaque

  every key: Labels {
    found.has(key) == (scope.has(key) and rows.any(row => row.labels == key))
      and every number: Number {
        if scope.has(key) {
          number.in_combination(found.get(key)) == number.in_rows(rows, key)
        }
      }
  }
}

fn Sums.new(scope: Scope) -> Sums { Sums { scope, found: Map() } }

// The first `own_rows` are the scope's.
fn Sums.add(edit self, rows: [CountsRow], own_rows: Int, scope: Scope) {
  require @scope.merchant == scope.merchant
  proved require 0 <= own_rows <= rows.size
    and rows[own_rows..].all(row => not scope.has(row.labels))
  claim @received == old @received + rows

  @received = proof_only(@received + rows)
  add_batch(edit @found, edit @summed_rows, rows[..own_rows], scope)
}

fn Sums.into_list(take self, scope: Scope) -> List<(Labels, Combination)> {
  require @scope.merchant == scope.merchant
  claim result.size == old @found.size
  claim every at, (key, sums) in result {
    key == (old @found).key_at(at) and (old @found).get(key) == sums and scope.has(key)
  }

  (take @found).into_list()
}

fn add_batch(
  edit found: Map<Labels, Combination>,
  edit summed_rows: Int,
  rows: [CountsRow],
  scope: Scope,
) {
  claim rows.all(row => scope.has(row.labels))
  claim every key: Labels {
    found.has(key) == ((old found).has(key) or rows.any(row => row.labels == key))
  }

  claim are_added(rows, old found, found)
  claim fails == (old summed_rows + rows.count(row => row.stretch_start is none) > 500_000)

  // No proof can see what a statement returns. This comes first, so that nobody else's rows count
  // toward the limit.
  if not rows.all(row => scope.has(row.labels)) {
    panic("the statement read another merchant's counts")
  }

  add_rows(edit found, rows)

  // Each of these is a combination that no incident can drop, so there's no need to read on.
  summed_rows += rows.count(row => row.stretch_start is none)
  check_size(summed_rows)
}

// One of a combination's numbers. An earlier one is of the stretch that starts then, or else of the
// quiet ones.
spec type Number = attempts | failures | earlier_attempts(Moment?) | earlier_failures(Moment?)

spec fn Number.in_row(self, row: CountsRow) -> Int {
  match self {
    :attempts => if row.stretch_start is none { row.attempts } else { 0 }
    :failures => if row.stretch_start is none { row.failures } else { 0 }
    :earlier_attempts(start) => if row.stretch_start == start { row.earlier_attempts } else { 0 }
    :earlier_failures(start) => if row.stretch_start == start { row.earlier_failures } else { 0 }
  }
}

spec fn Number.in_rows(self, rows: [CountsRow], key: Labels) -> Int {
  rows.sum(row => if row.labels == key { @in_row(row) } else { 0 })
}

spec fn Number.in_combination(self, found: read Combination?) -> Int {
  each = found else return 0
  match self {
    :attempts => each.window.attempts
    :failures => each.window.failures
    :earlier_attempts(none) => each.quiet.attempts
    :earlier_failures(none) => each.quiet.failures
    :earlier_attempts(some(start)) => each.attempts_at(start)
    :earlier_failures(some(start)) => each.failures_at(start)
  }
}

spec fn are_added(
  rows: [CountsRow],
  before: Map<Labels, Combination>,
  after: Map<Labels, Combination>,
) -> Bool {
  every key: Labels {
    every number: Number {
      number.in_combination(after.get(key))
        == number.in_combination(before.get(key)) + number.in_rows(rows, key)
    }
  }
}

fn add_rows(edit found: Map<Labels, Combination>, rows: [CountsRow]) {
  // Each row's numbers are added to the combination that has its labels, and to no other.
  claim every key: Labels {
    found.has(key) == ((old found).has(key) or rows.any(row => row.labels == key))
  }

  claim are_added(rows, old found, found)

  for at, row in rows {
    invariant are_added(rows[..at], old found, found)

    edit combination = found.get_or_insert(row.labels, Combination {})
    earlier = Counts { attempts: row.earlier_attempts, failures: row.earlier_failures }
    if row.stretch_start is some(start) {
      combination.add_piece(Piece { start, counts: earlier })
    } else {
      combination.add_sums(Counts { attempts: row.attempts, failures: row.failures }, earlier)
    }
  }
}

// ## Comparing one merchant with the others

// The merchant's own rows, and then the others'. It's still one statement, so an upload is on both
// sides of a comparison or on neither.
fn with_others(scope: Scope, own: sql.Rows<CountsRow>, window: Period) -> sql.Statement<CountsRow> {
  proved require scope.is_compared

  // The others' counts come as they're stored, and an order by `ordinality` takes no sort. So
  // Postgres needs no temporary files for them, however many there are.
  """
    select one_side.*
    from unnest(array['own', 'others']) with ordinality side (whose, turn), lateral (
      select * from {own} where side.whose = 'own'
      union all
      select method, bank, region, app_version, merchant, null, attempts, failures, 0, 0
      from {access.counts_beside(scope)}
      where side.whose = 'others' and minute >= {window.from} and minute < {window.to}) one_side
    order by side.turn
    """
}

// A comparison is given up shortly before the request's time limit, so that the size of the other
// merchants' traffic doesn't cost the caller the rest of the reply.
fn is_short_of_time() -> Bool { tasks.deadline_left() < 5s }

data StopComparing {}

// The other merchants' rows may be too many to keep, so the entries are chosen as soon as the first
// of them arrives.
fn explain_and_compare(
  scope: Scope,
  query: sql.Statement<CountsRow>,
  incidents: [Incident],
  limit: MaxSlices,
  request: http.Request,
) -> Report {
  claim before explain_counts(all, given, most, _) {
    all.all(((key, _)) => scope.has(key)) and given == incidents and most == limit
  }

  claim before report.of(cells, _, _) { cells.all(cell => scope.has(cell.labels)) }

  // The entries are chosen from all of the merchant's counts that were read.
  claim before explain_counts(given, _, _, _) {
    any Sums.into_list(_, _) returned all { identical(given, all) }
  }

  // What's compared is the report of the merchant's own counts. That only changes `elsewhere`.
  claim before Comparison.new(own) {
    any explain_counts(_, _, _, _) returned made { identical(made, own) }
  }

  claim if succeeds {
    any Comparison.report(_) returned made { identical(made, result) }
      or any Comparison.give_up(_) returned made { identical(made, result) }
  }

  // Each entry gets its sums, unless time runs out.
  claim if succeeds {
    result.slices.all(entry => entry.elsewhere is not none)
      or (result.has_no_comparison() and is_short_of_time returned true)
  }

  // None of the merchant's own counts is in any `elsewhere`.
  claim before Comparison.add(_, labels, _) { scope.merchant != labels.merchant }

  var sums = Sums(scope), compared: Comparison? = none
  db.each_batch(query, rows => {
    if edit compared is some(so_far) {
      if so_far.own.slices.is_empty() or is_short_of_time() { fail StopComparing {} }
      return add_others(edit so_far, rows, scope)
    }

    own_rows = rows.find_last_where(row => scope.has(row.labels)).map(last => last + 1) else 0
    sums.add(rows, own_rows, scope)
    if own_rows < rows.size {
      all = replace(edit sums, Sums(scope)).into_list(scope)
      var started = Comparison(explain_counts(all, incidents, limit, request))
      add_others(edit started, rows[own_rows..], scope)
      compared = started
    }
  }) catch StopComparing(_) {
    stopped = compared else panic("only a comparison that has started is stopped")
    return stopped.give_up()
  }

  // It hasn't started if the other merchants have no counts in the window.
  finished =
    compared else Comparison(explain_counts(sums.into_list(scope), incidents, limit, request))
  finished.report()
}

// Each entry's sums have gained just the rows that belong under it.
spec fn are_compared(rows: [CountsRow], before: Comparison, after: Comparison) -> Bool {
  after.sums.size == before.sums.size and every at, sum in before.sums {
    under = rows.filter(row => comparison.belongs_under(before.own.slices, at, row.labels))
    after.sums[at].attempts == sum.attempts + under.sum(row => row.attempts)
      and after.sums[at].failures == sum.failures + under.sum(row => row.failures)
  }
}

fn add_others(edit compared: Comparison, rows: [CountsRow], scope: Scope) {
  claim identical(compared.own, old compared.own)
  claim are_compared(rows, old compared, compared)

  // No proof can see what a statement returns.
  if rows.any(row => scope.has(row.labels)) {
    panic("the statement read the merchant's own counts among the others'")
  }

  for at, row in rows {
    invariant identical(compared.own, old compared.own)
    invariant are_compared(rows[..at], old compared, compared)

    compared.add(row.labels, Counts { attempts: row.attempts, failures: row.failures })
  }
}
