// Engineers and merchants ask why payments failed in a window.
import error
import server/http
import server/slots
import server/verbs { Verbs }
import ./access { Analyst, Scope }
import ./elsewhere
import ./labels
import ./minutes { Minute, Period }
import ./query_limits { MaxSlices, Weeks }
import ./report { Report }
import ./reporting
import ./statements
import ./stretches
import ./sums { Sums }

pub fn add_routes(edit router: http.Router<Text>) {
  router.with(http.Options { time_limit: 120s, cpu: 30s, memory: 1 << 30 }, group => {
    group.read("GET /explanation", explain_window)
  })
}

// The window includes the minute `from`, and stops before `to`.
data Question is http.Query {
  from: Minute,
  to: Minute,
  weeks: Weeks = 4,
  limit: MaxSlices = 5,
  merchant: labels.Value?,
}

// India's clocks don't change, so the same hours are always this far apart.
const week = 168h

fn explain_window(analyst: Analyst, request: http.Request, question: Question) -> Report {
  // The reply is the answer to this question.
  claim if succeeds {
    any answer(_, asked, _) returned made { asked == question and identical(made, result) }
  }

  // A merchant's report, or refusal for lack of history, is made from their own cells alone.
  claim before report.of(cells, _, _) {
    if analyst.only_merchant is some(own) { cells.all(cell => cell.labels.merchant == own) }
  }

  // Only an engineer who asks about one merchant is shown anything of the others.
  claim if succeeds and (analyst.only_merchant is not none or question.merchant is none) {
    result.has_no_comparison()
  }

  // A merchant's question is about their own traffic, and an engineer's about what they asked for.
  claim before answer(scope, _, _) {
    scope.merchant
        == (if analyst.only_merchant is none { question.merchant } else { analyst.only_merchant })
      and (question.merchant is none or question.merchant == scope.merchant)
  }

  // A window that's empty or overlaps its own history is never read. Any other gets in line.
  spec is_valid = question.from < question.to and question.to - question.from <= 168h
  claim before answer(_, _, _) { is_valid }
  claim if is_valid {
    after Analyst.scope(_, _) returned _ { slots.run_when_free called }
  }

  scope = analyst.scope(question.merchant)
  error.check(question.from < question.to, "the window has to end after it starts")

  // A longer one would be part of its own history.
  error.check(question.to - question.from <= week, "the window can't be longer than a week")

  slots.run_when_free(
    "explanations",
    () => query_limits.max_running,
    30s,
    max_per_tenant: query_limits.max_running_per_caller,
    () => answer(scope, question, request),
  ) else fail error.unavailable("too many explanations are running", code: "busy")
}

fn answer(scope: Scope, question: Question, request: http.Request) -> Report {
  // The counts are read in stretches that were cut for the incidents that were read.
  claim before statements.own_counts(_, wanted) {
    any stretches.of(_, _, given) returned made {
      wanted == made and any statements.read_incidents(_, _) returned found { given == found }
    }
  }

  claim before reporting.explain_counts(_, given, limit, _) {
    limit == question.limit
      and any statements.read_incidents(_, _) returned found { given == found }
  }

  claim before report.of(cells, _, _) { cells.all(cell => scope.has(cell.labels)) }

  // With or without a comparison, it's the report of all the counts that were read.
  claim before reporting.explain_counts(given, _, _, _) {
    any Sums.into_list(_, _) returned all { identical(given, all) }
  }

  claim before reporting.explain_counts(given, _, _, _) {
    scope.is_compared or any sums.read_counts(_, _) returned found { identical(given, found) }
  }

  claim if succeeds and not scope.is_compared {
    result.has_no_comparison()
      and any reporting.explain_counts(_, _, _, _) returned made { identical(made, result) }
  }

  claim if succeeds and scope.is_compared {
    any elsewhere.explain_and_compare returned made { identical(made, result) }
  }

  window = question.hours(weeks_ago: 0)
  earlier = List.filled_by(question.weeks, at => question.hours(weeks_ago: at + 1))
  incidents = statements.read_incidents(scope, earlier)
  own = statements.own_counts(scope, stretches.of(window, earlier, incidents))
  if scope.is_compared {
    both = statements.with_others(scope, own, window)
    elsewhere.explain_and_compare(scope, both, incidents, question.limit, request)
  } else {
    reporting.explain_counts(sums.read_counts(scope, own), incidents, question.limit, request)
  }
}

fn Question.hours(self, weeks_ago: Int) -> Period {
  Period { from: @from - week * weeks_ago, to: @to - week * weeks_ago }
}
