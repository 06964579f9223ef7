// Makes the report from the counts that were read, once the incidents have been left out.
import error
import server/http
import ./explanation { NoHistory }
import ./history { Combination, Incident, Used }
import ./labels { Labels }
import ./query_limits { MaxSlices }
import ./report { Report }

pub fn explain_counts(
  take all: List<(Labels, Combination)>,
  incidents: [Incident],
  limit: MaxSlices,
  request: http.Request,
) -> Report {
  // It's the report of the cells that these counts and incidents give.
  claim before used_cells(counts, given, _) { identical(counts, old all) and given == incidents }
  claim if succeeds {
    any used_cells(_, _, _) returned used {
      any report.of(given, most, summary) returned made {
        given == used.cells
          and summary == used.summary
          and most == limit
          and identical(made, result)
      }
    }
  }

  claim if succeeds { result.has_no_comparison() }
  claim before report.of(cells, _, _) {
    every cell in cells { (old all).any(((key, _)) => key == cell.labels) }
  }

  used = used_cells(all, incidents, request)
  request.compute(() => explain_cells(used, limit))
}

fn explain_cells(used: Used, limit: MaxSlices) -> Report {
  report.of(used.cells, limit, used.summary) catch NoHistory(_) {
    fail error.new(422, "the earlier weeks have no attempts in these hours", code: "no_history")
  }
}

fn used_cells(
  take all: List<(Labels, Combination)>,
  incidents: [Incident],
  request: http.Request,
) -> Used {
  claim if succeeds {
    every cell in result.cells { (old all).any(((key, _)) => key == cell.labels) }
  }

  claim if succeeds {
    every at in 1..result.cells.size { result.cells[at - 1].labels <= result.cells[at].labels }
  }

  // The cells are all that the incidents leave of the counts.
  claim before leave_out(counts, given, _) { identical(counts, old all) and given == incidents }
  claim if succeeds {
    any leave_out(_, _, _) returned left {
      is_permutation(result.cells, left.cells) and result.summary == left.summary
    }
  }

  claim if succeeds { result.cells.size <= 500_000 }

  var used = leave_out(all, incidents, request)
  query_limits.check_size(used.cells.size)

  // Ties go by this order, so that the same counts always get the same answer.
  used.cells.sort_with((a, b) => a.labels < b.labels)

  // The copy has its labels' text in that order in memory too. That takes about a third off each
  // search, and leaving history out can make it take two.
  Used { cells: used.cells.map(cell => copy cell), summary: used.summary }
}

fn leave_out(
  take all: List<(Labels, Combination)>,
  incidents: [Incident],
  request: http.Request,
) -> Used {
  claim if succeeds {
    every cell in result.cells { (old all).any(((key, _)) => key == cell.labels) }
  }

  // The cells are what they'd be had the left-out counts never been uploaded.
  claim if succeeds {
    any history.apply(_, decided) returned _ {
      decided.follows_rules(old all, incidents)
        and result.cells == history.cells_of(old all, decided.histories)
        and result.summary.passed_over_attempts + decided.uncovered_attempts
          == result.summary.attempts
    }
  }

  // No incident changes the window, loses track of a count or takes all of the history.
  claim if succeeds { result.has_window_of(old all) and result.adds_up_to(old all) }
  claim if succeeds and history.has_earlier_attempts(old all) {
    result.cells.any(cell => cell.history.attempts > 0)
  }

  // `compute` would copy the labels, so the cells are made outside it.
  decision = request.compute(() => history.decide(all, incidents))
  history.apply(take all, decision)
}
