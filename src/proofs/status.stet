// Carries what's proved of a report over to the status that's made from it.
part of status

import ../definition { Settings }
import ../report { Details }

// If no test is planned and the search never gave up, each pair is under a result or can't be
// tested.
proof fn is_all_tested(definition: Definition, history: History, details: Details) {
  require promises.each_pair_once(definition, details)
  require promises.credits_are_earned(definition, history, details)
  require promises.reasons_are_right(definition, Map(), details)
  claim if details.tests.is_empty()
      and every gap in details.unresolved { gap.reason is not :search_limit } {
    promises.nothing_is_untested(definition, history)
  }
}

proof fn is_none_open(definition: Definition, history: History, ids: [Name]) {
  require promises.lists_open_failures(definition, history, ids)
  claim ids.is_empty()
    == every earlier in history.results { not terms.is_open_failure(definition, history, earlier) }
  claim promises.no_failure_vanishes(definition, history, ids)
}
