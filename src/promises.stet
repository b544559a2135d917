// What a report and a status promise their readers. `Report.new` and `Status.new` are proved to
// keep each of these.
import ./definition { Definition, Name, Selection, Settings }
import ./history { History, PastResult }
import ./report { Details, JudgedResult, PlannedTest, Report, UnresolvedPair }
import ./terms

// Each required pair is listed once, under a result, under a test or as unresolved. No other is.
pub spec fn each_pair_once(definition: Definition, details: Details) -> Bool {
  (every pair: Settings {
    listed(details).has(pair) == terms.requires(definition, pair)
  })
    and every later in 0..listed(details).size {
      every earlier in 0..later { listed(details)[earlier] != listed(details)[later] }
    }
}

pub spec fn listed(details: Details) -> [Settings] {
  details.results.flat_map(shown => shown.pairs)
    + details.tests.flat_map(planned => planned.pairs)
    + details.unresolved.map(gap => gap.pair)
}

// Each test gives every factor one of its values, and has no forbidden combination.
pub spec fn nothing_forbidden(definition: Definition, details: Details) -> Bool {
  every planned in details.tests { terms.allows(definition, planned.configuration) }
}

// No test uses an unavailable value. Those are shown as they were sent, if there are any.
pub spec fn nothing_unavailable(unavailable: Selection, details: Details) -> Bool {
  (every planned in details.tests { terms.is_available(planned.configuration, unavailable) })
    and shows_unavailable(unavailable, details)
}

pub spec fn shows_unavailable(unavailable: Selection, details: Details) -> Bool {
  match details.unavailable {
    some(shown) => not unavailable.is_empty() and identical(shown, unavailable)
    none => unavailable.is_empty()
  }
}

// The changes and results are shown as they were sent. Each result has the first verdict that fits
// it, and only a valid one carries pairs.
pub spec fn verdicts_are_right(definition: Definition, history: History, details: Details) -> Bool {
  identical(details.changes, history.proposed)
    and details.results.size == history.results.size
    and every at, shown in details.results {
      is_judged_rightly(definition, history, history.results[at], shown)
    }
}

pub spec fn is_judged_rightly(
  definition: Definition,
  history: History,
  sent: PastResult,
  shown: JudgedResult,
) -> Bool {
  shown.id == sent.id
    and identical(shown.configuration, sent.configuration)
    and shown.verdict == terms.verdict(definition, history, sent)
    and (shown.verdict == "valid" or shown.pairs.is_empty())
    and match (shown.invalidated_by_adopted, shown.invalidated_by) {
      (some(number), none) =>
        shown.verdict == "invalidated" and terms.is_first_to_outdate(history, number, sent)
      (none, some(first)) => shown.verdict == "invalidated"
        and not terms.is_outdated(history, sent)
        and terms.is_first_to_invalidate(definition, history.proposed, first, sent.configuration)
      (none, none) => shown.verdict != "invalidated"
      (some(_), some(_)) => false
    }
}

// Whatever the revision is, a result that's withdrawn or that a later adopted change has reached
// counts for nothing.
pub spec fn nothing_stale_counts(history: History, details: Details) -> Bool {
  details.results.size == history.results.size and every at, shown in details.results {
    if history.results[at].is_withdrawn or terms.is_outdated(history, history.results[at]) {
      shown.verdict != "valid" and shown.pairs.is_empty()
    }
  }
}

// A pair is credited only to the first result that counts and has it.
pub spec fn credits_are_earned(definition: Definition, history: History, details: Details) -> Bool {
  details.results.size == history.results.size and every at, shown in details.results {
    every pair in shown.pairs {
      terms.counts(definition, history, history.results[at])
        and terms.includes(history.results[at].configuration, pair)
        and not terms.is_covered(definition, history, at, pair)
    }
  }
}

// Each test lists at least one pair. It has each of them, and nothing before it does.
pub spec fn tests_are_justified(
  definition: Definition,
  history: History,
  details: Details,
) -> Bool {
  every at, planned in details.tests {
    planned.pairs.size > 0 and every pair in planned.pairs {
      terms.includes(planned.configuration, pair)
        and is_uncovered(definition, history, details, at, pair)
    }
  }
}

// No valid result or planned test has a pair that's reported as unresolved.
pub spec fn gaps_are_real(definition: Definition, history: History, details: Details) -> Bool {
  every gap in details.unresolved {
    is_uncovered(definition, history, details, details.tests.size, gap.pair)
  }
}

// A pair is called forbidden exactly if it's a forbidden combination by itself, and impossible only
// if no allowed configuration has it. It's unavailable only if some do, and each has an unavailable
// value. The search never gives up on it if each of the other factors has an available value that
// no forbidden combination names.
pub spec fn reasons_are_right(
  definition: Definition,
  unavailable: Selection,
  details: Details,
) -> Bool {
  every gap in details.unresolved { is_explained(definition, unavailable, gap) }
}

pub spec fn is_explained(
  definition: Definition,
  unavailable: Selection,
  gap: UnresolvedPair,
) -> Bool {
  (gap.reason is :forbidden) == terms.forbids(definition, gap.pair) and match gap.reason {
    :forbidden => terms.is_untestable(definition, gap.pair)
    :impossible =>
      terms.is_untestable(definition, gap.pair) and terms.is_hemmed_in(definition, Map(), gap.pair)
    :unavailable => terms.has_to_wait(definition, unavailable, gap.pair)
    :search_limit => terms.is_hemmed_in(definition, unavailable, gap.pair)
  }
}

// Each test takes the base hours and those of its values, and the total is the tests' sum.
pub spec fn hours_add_up(definition: Definition, report: Report) -> Bool {
  (every planned in report.details.tests {
    planned.hours.units == terms.hundredths(definition, planned.configuration)
  })
    and report.summary.bench_hours.units == report.details.tests.sum(planned => planned.hours.units)
}

// No test could be made quicker by changing one value, while staying allowed and available and
// keeping every pair that justifies it.
pub spec fn no_hours_wasted(
  definition: Definition,
  unavailable: Selection,
  details: Details,
) -> Bool {
  every planned in details.tests {
    every other: Settings {
      if would_do(definition, unavailable, planned, other) {
        terms.hundredths(definition, other) >= planned.hours.units
      }
    }
  }
}

pub spec fn would_do(
  definition: Definition,
  unavailable: Selection,
  planned: PlannedTest,
  other: Settings,
) -> Bool {
  (any factor, _ in definition.factors {
    terms.differs_only_in(factor, planned.configuration, other)
  })
    and terms.allows(definition, other)
    and terms.is_available(other, unavailable)
    and every pair in planned.pairs { terms.includes(other, pair) }
}

// The summary counts what the details list.
pub spec fn counts_add_up(report: Report) -> Bool {
  Report { summary, details } = report
  summary.tests == details.tests.size
    and summary.covered_pairs == details.results.sum(shown => shown.pairs.size)
    and summary.planned_pairs == details.tests.sum(planned => planned.pairs.size)
    and summary.unresolved_pairs == details.unresolved.size
    and summary.required_pairs == listed(details).size
    and summary.required_pairs
      == summary.covered_pairs + summary.planned_pairs + summary.unresolved_pairs
}

// Whether the pair is in no valid result, and in none of the first `count` tests.
pub spec fn is_uncovered(
  definition: Definition,
  history: History,
  details: Details,
  count: Int,
  pair: Settings,
) -> Bool {
  not terms.is_covered(definition, history, history.results.size, pair)
    and every at, planned in details.tests {
      at >= count or not terms.includes(planned.configuration, pair)
    }
}

// The ids are those of the open failures, in the order that they were recorded.
pub spec fn lists_open_failures(definition: Definition, history: History, ids: [Name]) -> Bool {
  ids == history.results
    .filter(earlier => terms.is_open_failure(definition, history, earlier))
    .map(earlier => earlier.id)
}

// Whatever the revision is, a failure is listed unless it's withdrawn, a forbidden combination
// matches it, or it has been fixed.
pub spec fn no_failure_vanishes(definition: Definition, history: History, ids: [Name]) -> Bool {
  every earlier in history.results {
    if earlier.outcome is :failed and not ids.has(earlier.id) {
      earlier.is_withdrawn
        or terms.forbids(definition, earlier.configuration)
        or terms.is_fixed(history, earlier)
    }
  }
}

// Each required pair has a valid pass, unless no allowed configuration has it.
pub spec fn nothing_is_untested(definition: Definition, history: History) -> Bool {
  every pair: Settings {
    if terms.requires(definition, pair) {
      terms.is_covered(definition, history, history.results.size, pair)
        or terms.is_untestable(definition, pair)
    }
  }
}

// No failure is open, and some result is valid.
pub spec fn is_in_good_standing(definition: Definition, history: History) -> Bool {
  (every earlier in history.results { not terms.is_open_failure(definition, history, earlier) })
    and any earlier in history.results { terms.counts(definition, history, earlier) }
}
