// Says whether a drive is qualified, from its matrix's history.
part proofs/status

import ./definition { Definition, Name }
import ./failures
import ./history { History }
import ./promises
import ./report { Report, Summary }
import ./terms

pub data Status { summary: Summary, open_failures: List<Name>, qualified: Bool }

pub fn Status.new(definition: Definition, history: History) -> Status {
  claim if terms.is_sound(definition) { succeeds == terms.fits(definition, history) }
  claim if succeeds {
    promises.lists_open_failures(definition, history, result.open_failures)
  }

  claim if succeeds {
    promises.no_failure_vanishes(definition, history, result.open_failures)
  }

  claim if succeeds {
    Report { summary, details } = Report(definition, history)
    result.summary == summary
      and result.qualified
        == (details.tests.is_empty()
          and (every gap in details.unresolved { gap.reason is not :search_limit })
          and promises.is_in_good_standing(definition, history))
  }

  claim if succeeds and result.qualified { promises.nothing_is_untested(definition, history) }

  open_failures = failures.open_ids(definition, history)
  Report { summary, details } = Report(definition, history)
  qualified = summary.tests == 0
    and not details.unresolved.any(gap => gap.reason is :search_limit)
    and open_failures.is_empty()
    and details.results.any(shown => shown.verdict == "valid")

  proof is_all_tested(definition, history, details)
  proof is_none_open(definition, history, open_failures)
  Status { summary, open_failures, qualified }
}
