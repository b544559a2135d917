// Carries what's proved of the planner's positions over to the names in a report.
part of report

import ../core/evidence { Change, Result }
import ../core/matrix { Condition, Matrix, Pair }
import ../core/obstacles
import ../core/thrift
import ../spelling

spec fn are_ordered(pairs: [Pair]) -> Bool {
  every pair in pairs { pair.first.factor < pair.second.factor }
}

spec fn is_nameable(definition: Definition, plan: Plan) -> Bool {
  (every credit in plan.credits { are_ordered(credit.pairs) })
    and (every planned in plan.tests {
      planned.configuration.size == definition.factors.size and are_ordered(planned.pairs)
    })
    and every gap in plan.unresolved { gap.pair.first.factor < gap.pair.second.factor }
}

// Whether the details say in names just what the plan says in positions.
spec fn shows(definition: Definition, history: History, plan: Plan, details: Details) -> Bool {
  identical(details.changes, history.proposed)
    and details.tests.size == plan.tests.size
    and details.unresolved.size == plan.unresolved.size
    and details.results.size == plan.credits.size
    and (every at, shown in details.tests {
      spelling.is_configuration(definition, shown.configuration, plan.tests[at].configuration)
        and shown.hours == plan.tests[at].hours
        and spelling.are_pairs(definition, shown.pairs, plan.tests[at].pairs)
    })
    and (every at, shown in details.unresolved {
      spelling.is_pair(definition, shown.pair, plan.unresolved[at].pair)
        and shown.reason == plan.unresolved[at].obstacle
    })
    and every at, shown in details.results {
      at < history.results.size
        and shows_credit(definition, history.results[at], plan.credits[at], shown)
    }
}

spec fn shows_credit(
  definition: Definition,
  sent: PastResult,
  credit: Credit,
  shown: JudgedResult,
) -> Bool {
  shown.id == sent.id
    and identical(shown.configuration, sent.configuration)
    and spelling.is_verdict(shown.verdict, credit.verdict)
    and spelling.are_pairs(definition, shown.pairs, credit.pairs)
    and (if credit.verdict is :outdated_by(number) {
      shown.invalidated_by_adopted == some(number)
    } else {
      shown.invalidated_by_adopted is none
    })
    and if credit.verdict is :invalidated_by(first) {
      shown.invalidated_by == some(first)
    } else {
      shown.invalidated_by is none
    }
}

// All that `Report.new` was given, and has worked out.
spec data Work {
  definition: Definition,
  history: History,
  unavailable: Selection,
  matrix: Matrix,
  changes: List<Change>,
  results: List<Result>,
  unavailable_positions: List<Condition>,
  plan: Plan,
  details: Details,
}

spec fn Work.is_done(self) -> Bool {
  spelling.is_matrix(@definition, @matrix)
    and spelling.are_changes(@definition, @history, @changes)
    and spelling.are_results(@definition, @history, @results)
    and spelling.is_selection(@definition, @unavailable, @unavailable_positions)
    and planner.plan(@matrix, @changes, @results, @unavailable_positions) returns _
    and identical(planner.plan(@matrix, @changes, @results, @unavailable_positions), @plan)
    and shows(@definition, @history, @plan, @details)
}

proof fn keeps_promises(work: Work) {
  require work.is_done()
  claim promises.nothing_forbidden(work.definition, work.details)
  claim promises.verdicts_are_right(work.definition, work.history, work.details)
  claim promises.credits_are_earned(work.definition, work.history, work.details)
  claim promises.tests_are_justified(work.definition, work.history, work.details)
  claim promises.gaps_are_real(work.definition, work.history, work.details)

  Work { definition, history, matrix, changes, results, plan, details, .. } = work
  prove every at, planned in details.tests { terms.allows(definition, planned.configuration) } by {
    spelling.allowed_alike(definition, matrix, planned.configuration, plan.tests[at].configuration)
  }

  prove every at, shown in details.results {
    promises.is_judged_rightly(definition, history, history.results[at], shown)
  } by {
    spelling.judged_alike(
      definition,
      history,
      matrix,
      changes,
      results,
      at,
      plan.credits[at].verdict,
    )
  }

  prove every at, shown in details.results {
    every i, pair in shown.pairs {
      terms.counts(definition, history, history.results[at])
        and terms.includes(history.results[at].configuration, pair)
        and not terms.is_covered(definition, history, at, pair)
    }
  } by {
    found_alike(work, pair, plan.credits[at].pairs[i])
  }

  prove every at, planned in details.tests {
    every i, pair in planned.pairs {
      terms.includes(planned.configuration, pair)
        and promises.is_uncovered(definition, history, details, at, pair)
    }
  } by {
    found_alike(work, pair, plan.tests[at].pairs[i])
  }

  prove every at, gap in details.unresolved {
    promises.is_uncovered(definition, history, details, details.tests.size, gap.pair)
  } by {
    found_alike(work, gap.pair, plan.unresolved[at].pair)
  }
}

// The same results and tests have a pair, whether it's looked for by name or by position.
proof fn found_alike(work: Work, named: Settings, pair: Pair) {
  require work.is_done(), spelling.is_pair(work.definition, named, pair)
  claim every at, earlier in work.history.results {
    (terms.counts(work.definition, work.history, earlier)
        and terms.includes(earlier.configuration, named))
      == planner.covers(work.matrix, work.changes, work.results, at, pair)
  } by {
    spelling.judged_alike(
      work.definition,
      work.history,
      work.matrix,
      work.changes,
      work.results,
      at,
      work.plan.credits[at].verdict,
    )

    // A result that isn't one of the matrix's configurations counts on neither side.
    if work.results[at].configuration is some(configuration) {
      spelling.included_alike(work.definition, earlier.configuration, configuration, named, pair)
    }
  }

  claim every at, planned in work.details.tests {
    terms.includes(planned.configuration, named) == pair.is_in(work.plan.tests[at].configuration)
  } by {
    spelling.included_alike(
      work.definition,
      planned.configuration,
      work.plan.tests[at].configuration,
      named,
      pair,
    )
  }
}

proof fn lists_each_pair_once(work: Work) {
  require work.is_done()
  claim promises.each_pair_once(work.definition, work.details)

  listed_alike(work)
  (definition, named, pairs) = (work.definition, promises.listed(work.details), work.plan.listed())
  prove every pair: Pair { pairs.has(pair) == work.matrix.requires(pair) }
  prove pairs.all_distinct(pair => pair) by { once_is_distinct(pairs) }
  prove every later in 0..named.size {
    every earlier in 0..later { named[earlier] != named[later] }
  } by {
    spelling.equal_alike(definition, named[earlier], pairs[earlier], named[later], pairs[later])
  }

  prove every at, shown in named { terms.requires(definition, shown) } by {
    spelling.required_alike(definition, work.matrix, shown, pairs[at])
  }

  prove every wanted: Settings {
    if terms.requires(definition, wanted) { named.has(wanted) }
  } by {
    spelling.every_pair_has_positions(definition, wanted)
    prove every pair: Pair {
      if spelling.is_pair(definition, wanted, pair) { named.has(wanted) }
    } by {
      spelling.required_alike(definition, work.matrix, wanted, pair)
    }
  }

  prove every wanted: Settings {
    if named.has(wanted) { terms.requires(definition, wanted) }
  } by {
    if named.find(wanted) is some(at) { order_is_ignored(definition, named[at], wanted) }
  }
}

proof fn order_is_ignored(definition: Definition, pair: Settings, other: Settings) {
  require pair == other, terms.requires(definition, pair)
  claim terms.requires(definition, other)
}

proof fn once_is_distinct(pairs: [Pair]) {
  require every pair: Pair { pairs.count_of(pair) <= 1 }
  claim pairs.all_distinct(pair => pair)
}

proof fn listed_alike(work: Work) {
  require shows(work.definition, work.history, work.plan, work.details)
  claim spelling.are_pairs(work.definition, promises.listed(work.details), work.plan.listed())

  credits_alike(work.definition, work.details.results, work.plan.credits)
  tests_alike(work.definition, work.details.tests, work.plan.tests)
}

proof fn credits_alike(definition: Definition, shown: [JudgedResult], credits: [Credit]) {
  require shown.size == credits.size
  require every at, credit in credits {
    spelling.are_pairs(definition, shown[at].pairs, credit.pairs)
  }

  claim spelling.are_pairs(
    definition,
    shown.flat_map(each => each.pairs),
    credits.flat_map(credit => credit.pairs),
  )

  if shown.size > 0 {
    credits_alike(definition, shown[..shown.size - 1], credits[..shown.size - 1])
  }
}

proof fn tests_alike(definition: Definition, shown: [PlannedTest], tests: [planner.Test]) {
  require shown.size == tests.size
  require every at, planned in tests {
    spelling.are_pairs(definition, shown[at].pairs, planned.pairs)
  }

  claim spelling.are_pairs(
    definition,
    shown.flat_map(each => each.pairs),
    tests.flat_map(planned => planned.pairs),
  )

  if shown.size > 0 {
    tests_alike(definition, shown[..shown.size - 1], tests[..shown.size - 1])
  }
}

proof fn explains_each_gap(work: Work) {
  require work.is_done()
  claim promises.reasons_are_right(work.definition, work.unavailable, work.details)
  claim if work.definition.forbidden.is_empty() and work.unavailable.is_empty() {
    work.details.unresolved.is_empty()
  }

  Work { definition, unavailable, matrix, unavailable_positions, plan, details, .. } = work
  prove every at, gap in details.unresolved {
    promises.is_explained(definition, unavailable, gap)
  } by {
    pair = plan.unresolved[at].pair
    obstacles.a_free_value_is_a_way_out(matrix, pair)
    spelling.forbidden_alike(definition, matrix, gap.pair, pair)
    spelling.untestable_alike(definition, matrix, gap.pair, pair)
    spelling.testable_alike(definition, matrix, gap.pair, pair)
    spelling.waiting_alike(definition, matrix, unavailable, unavailable_positions, gap.pair, pair)
    spelling.hemmed_in_alike(definition, matrix, Map(), [], gap.pair, pair)
    spelling.hemmed_in_alike(definition, matrix, unavailable, unavailable_positions, gap.pair, pair)
  }
}

proof fn totals_alike(work: Work) {
  require work.is_done()
  claim every planned in work.details.tests {
    planned.hours.units == terms.hundredths(work.definition, planned.configuration)
  }

  claim work.details.tests.sum(planned => planned.hours.units)
    == work.plan.tests.sum(planned => planned.hours.units)
  claim work.details.tests.sum(planned => planned.pairs.size)
    == work.plan.tests.sum(planned => planned.pairs.size)
  claim work.details.results.sum(shown => shown.pairs.size)
    == work.plan.credits.sum(credit => credit.pairs.size)
  claim promises.listed(work.details).size == work.plan.listed().size

  Work { definition, matrix, plan, details, .. } = work
  listed_alike(work)
  prove every at, planned in details.tests {
    planned.hours.units == terms.hundredths(definition, planned.configuration)
  } by {
    spelling.timed_alike(definition, matrix, planned.configuration, plan.tests[at].configuration)
  }
}

proof fn wastes_no_hours(work: Work) {
  require work.is_done()
  claim promises.no_hours_wasted(work.definition, work.unavailable, work.details)

  Work { definition, unavailable, matrix, unavailable_positions, plan, details, .. } = work
  prove every at, shown in details.tests {
    every other: Settings {
      if promises.would_do(definition, unavailable, shown, other) {
        terms.hundredths(definition, other) >= shown.hours.units
      }
    }
  } by {
    is_no_quicker(
      definition,
      matrix,
      unavailable,
      unavailable_positions,
      shown,
      plan.tests[at],
      other,
    )
  }
}

proof fn is_no_quicker(
  definition: Definition,
  matrix: Matrix,
  unavailable: Selection,
  unavailable_positions: [Condition],
  shown: PlannedTest,
  planned: planner.Test,
  named: Settings,
) {
  require spelling.is_matrix(definition, matrix),
    spelling.is_selection(definition, unavailable, unavailable_positions)
  require spelling.is_configuration(definition, shown.configuration, planned.configuration)
  require spelling.are_pairs(definition, shown.pairs, planned.pairs)
  require thrift.is_quickest(matrix, unavailable_positions, planned.configuration, planned.pairs)
  require promises.would_do(definition, unavailable, shown, named)
  claim terms.hundredths(definition, named) >= matrix.hundredths(planned.configuration)

  if definition.configuration(named) is some(other) {
    spelling.allowed_alike(definition, matrix, named, other)
    spelling.available_alike(definition, unavailable, unavailable_positions, named, other)
    spelling.timed_alike(definition, matrix, named, other)
    prove every at, pair in planned.pairs { pair.is_in(other) } by {
      spelling.included_alike(definition, named, other, shown.pairs[at], pair)
    }

    spelling.differing_alike(definition, shown.configuration, planned.configuration, named, other)
    prove every factor in 0..other.size {
      matrix.added(factor, other) >= matrix.added(factor, planned.configuration)
    }
  }
}

proof fn parts_add_up(details: Details) {
  claim promises.listed(details).size
    == details.results.sum(shown => shown.pairs.size)
      + details.tests.sum(planned => planned.pairs.size)
      + details.unresolved.size

  sizes_add_up(details.results, shown => shown.pairs)
  sizes_add_up(details.tests, planned => planned.pairs)
}

proof fn sizes_add_up<T: Exact>(items: [T], pairs: fn(T) -> List<Settings>) {
  claim items.flat_map(pairs).size == items.sum(item => pairs(item).size)

  if items.size > 0 { sizes_add_up(items[..items.size - 1], pairs) }
}
