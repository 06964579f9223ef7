// Engineers and merchants ask why payments failed in a window.
import error
import sql { Row }
import server/db
import server/http
import server/slots
import server/verbs { Verbs }
import ./access { Analyst, Scope }
import ./explanation { NoHistory }
import ./labels { Labels }
import ./minutes { Minute }
import ./report { Report }
import ./traffic { Cell, Counts }

pub fn add_routes(edit router: http.Router<Text>) {
  router.with(http.Options { time_limit: 120s, cpu: 30s, memory: 1 << 30 }, group => {
    group.read("GET /explanation", explain_window)
  })
}

// An explanation holds all of its cells in memory, so these two bound what the server needs.
const max_cells = 500_000
const max_running = 4

// So that one merchant can't keep the engineers waiting during an outage.
const max_running_per_caller = 2

type Weeks = Int where 1 <= it <= 12
type MaxSlices = Int where 1 <= it <= 10

// The window includes the minute `from`, and stops before `to`.
data Question is http.Query {
  from: Minute,
  to: Minute,
  weeks: Weeks = 4,
  limit: MaxSlices = 5,
  merchant: labels.Value?,
}

// India's clocks don't change, so the same hours are always this far apart.
const week = 168h

fn explain_window(analyst: Analyst, request: http.Request, question: Question) -> Report {
  // The reply is the report of the cells that were read for this question.
  claim if succeeds {
    any read_cells(_, asked) returned cells {
      asked == question and any report.of(given, limit) returned made {
        given == cells and limit == question.limit and identical(made, result)
      }
    }
  }

  // A merchant's report, or refusal for lack of history, is made from their own cells alone.
  claim before report.of(cells, _) {
    if analyst.only_merchant is some(own) { cells.all(cell => cell.labels.merchant == own) }
  }

  // A merchant's question is about their own traffic, and an engineer's about what they asked for.
  claim before read_cells(scope, _) {
    scope.merchant
        == (if analyst.only_merchant is none { question.merchant } else { analyst.only_merchant })
      and (question.merchant is none or question.merchant == scope.merchant)
  }

  // A window that's empty or overlaps its own history is never read. Any other gets in line.
  spec is_valid = question.from < question.to and question.to - question.from <= 168h
  claim before read_cells(_, _) { is_valid }
  claim if is_valid {
    after Analyst.scope(_, _) returned _ { slots.run_when_free called }
  }

  scope = analyst.scope(question.merchant)
  error.check(question.from < question.to, "the window has to end after it starts")

  // A longer one would be part of its own history.
  error.check(question.to - question.from <= week, "the window can't be longer than a week")

  slots.run_when_free(
    "explanations",
    () => max_running,
    30s,
    max_per_tenant: max_running_per_caller,
    () => {
      cells = read_cells(scope, question)
      request.compute(() => explain_cells(cells, question.limit))
    },
  ) else fail error.unavailable("too many explanations are running", code: "busy")
}

fn explain_cells(cells: [Cell], limit: MaxSlices) -> Report {
  report.of(cells, limit) catch NoHistory(_) {
    fail error.new(422, "the earlier weeks have no attempts in these hours", code: "no_history")
  }
}

data CellRow is Row {
  labels: Labels,
  attempts: Int,
  failures: Int,
  earlier_attempts: Int,
  earlier_failures: Int,
}

spec fn CellRow.is_copied_to(self, cell: Cell) -> Bool {
  cell.labels == @labels
    and (cell.window.attempts, cell.window.failures) == (@attempts, @failures)
    and (cell.history.attempts, cell.history.failures) == (@earlier_attempts, @earlier_failures)
}

spec fn are_copied(rows: [CellRow], cells: [Cell]) -> Bool {
  rows.size == cells.size and every at, row in rows { row.is_copied_to(cells[at]) }
}

// It's one statement, so it sees each upload whole or not at all.
fn read_cells(scope: Scope, question: Question) -> List<Cell> {
  claim if succeeds { result.all(cell => scope.has(cell.labels)) }
  claim if succeeds {
    every at in 1..result.size { result[at - 1].labels <= result[at].labels }
  }

  // `offset 0` has Postgres look up each week's hours by itself. If it could merge that into a
  // join, it might read all of a merchant's counts, however old.
  var cells = List<Cell>()
  db.each_batch<CellRow>(
    """
      select method, bank, region, app_version, merchant,
        sum(case when weeks_ago = 0 then attempts else 0 end)::bigint as attempts,
        sum(case when weeks_ago = 0 then failures else 0 end)::bigint as failures,
        sum(case when weeks_ago > 0 then attempts else 0 end)::bigint as earlier_attempts,
        sum(case when weeks_ago > 0 then failures else 0 end)::bigint as earlier_failures
      from generate_series(0, {question.weeks}::int) back (weeks_ago), lateral (
        select * from {access.counts_in(scope)}
        where minute >= {question.from}::timestamptz - back.weeks_ago * {week}::interval
          and minute < {question.to}::timestamptz - back.weeks_ago * {week}::interval
        offset 0) one_week
      group by method, bank, region, app_version, merchant
      """,
    rows => {
      invariant cells.all(cell => scope.has(cell.labels))

      add_cells(edit cells, rows, scope)
    },
  )

  // Ties go by this order, so that the same counts always get the same answer.
  cells.sort_with((a, b) => a.labels < b.labels)
  cells
}

fn add_cells(edit cells: List<Cell>, take rows: List<CellRow>, scope: Scope) {
  claim (old rows).all(row => scope.has(row.labels))
  claim if (old cells).all(cell => scope.has(cell.labels)) {
    cells.all(cell => scope.has(cell.labels))
  }

  // Each row becomes one cell, with its own labels and numbers.
  claim fails == (old cells.size + old rows.size > 500_000)
  claim if succeeds {
    (old cells).is_prefix_of(cells) and are_copied(old rows, cells[old cells.size..])
  }

  // No proof can see what a statement returns. This comes first, so that nobody else's rows count
  // toward the limit.
  if not rows.all(row => scope.has(row.labels)) {
    panic("the statement read another merchant's counts")
  }

  if cells.size + rows.size > max_cells {
    fail error.new(
      422,
      "there are over {max_cells} combinations of labels, so ask about less time or one merchant",
      code: "too_many_combinations",
    )
  }

  for row in take rows {
    window = Counts { attempts: row.attempts, failures: row.failures }
    history = Counts { attempts: row.earlier_attempts, failures: row.earlier_failures }
    cells.push(Cell { labels: row.labels, window, history })
  }
}
