// Says whether a drive is qualified, from its matrix's history.
import ./core/evidence
import ./definition { Definition, Name }
import ./history { History }
import ./report { Report, Summary }

pub data Status { summary: Summary, open_failures: List<Name>, qualified: Bool }

pub fn Status.new(definition: Definition, history: History) -> Status {
  Report { summary, details } = Report(definition, history)
  open_failures = open_failures_in(definition, history)
  qualified = summary.tests == 0
    and not details.unresolved.any(gap => gap.reason is :search_limit)
    and open_failures.is_empty()
    and details.results.any(shown => shown.verdict == "valid")

  Status { summary, open_failures, qualified }
}

fn open_failures_in(definition: Definition, history: History) -> List<Name> {
  (matrix, results) = (definition.matrix(), history.results_in(definition))
  var ids = List<Name>()
  for at, earlier in history.results {
    if evidence.is_open_failure(matrix, results, results[at]) { ids.push(earlier.id) }
  }

  ids
}
