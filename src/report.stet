// Makes the plan for a history, and puts it back into the matrix's names.
part proofs/report

import json { Json }
import ./core/evidence { Verdict }
import ./core/matrix { Hours }
import ./core/obstacles { Obstacle }
import ./core/planner { Credit, Plan }
import ./definition { Definition, Selection, Settings }
import ./history { History, PastResult }
import ./promises
import ./proposal { NamedChange }
import ./terms

pub data Summary {
  tests: Int,
  bench_hours: Hours,
  required_pairs: Int,
  covered_pairs: Int,
  planned_pairs: Int,
  unresolved_pairs: Int,
}

pub data PlannedTest { configuration: Settings, hours: Hours, pairs: List<Settings> }
pub data UnresolvedPair { pair: Settings, reason: Obstacle }

pub data JudgedResult {
  id: Text,
  configuration: Settings,
  verdict: Text,
  invalidated_by: Size?,          // A position in `changes`.
  invalidated_by_adopted: Size?,  // An adopted change's number.
  pairs: List<Settings>,
}

pub data Details {
  tests: List<PlannedTest>,
  unresolved: List<UnresolvedPair>,
  unavailable: Selection?,  // This is none if everything was available.
  changes: List<NamedChange>,
  results: List<JudgedResult>,
}

pub Summary is Json
pub Details is Json

pub data Report { summary: Summary, details: Details }

// Fails with 400 if a proposed change or `unavailable` doesn't fit the matrix, or two results share
// an id.
pub fn Report.new(
  definition: Definition,
  history: History,
  unavailable: Selection = Map(),
) -> Report {
  claim if terms.is_sound(definition) {
    succeeds == (terms.fits(definition, history) and terms.has_values(definition, unavailable))
  }

  claim if succeeds { promises.each_pair_once(definition, result.details) }
  claim if succeeds { promises.nothing_forbidden(definition, result.details) }
  claim if succeeds { promises.nothing_unavailable(unavailable, result.details) }
  claim if succeeds {
    promises.verdicts_are_right(definition, history, result.details)
  }

  claim if succeeds { promises.nothing_stale_counts(history, result.details) }
  claim if succeeds {
    promises.credits_are_earned(definition, history, result.details)
  }

  claim if succeeds {
    promises.tests_are_justified(definition, history, result.details)
  }

  claim if succeeds { promises.gaps_are_real(definition, history, result.details) }
  claim if succeeds {
    promises.reasons_are_right(definition, unavailable, result.details)
  }

  claim if succeeds and definition.forbidden.is_empty() and unavailable.is_empty() {
    result.details.unresolved.is_empty()
  }

  claim if succeeds { promises.hours_add_up(definition, result) }
  claim if succeeds {
    promises.no_hours_wasted(definition, unavailable, result.details)
  }

  claim if succeeds { promises.counts_add_up(result) }

  matrix = definition.matrix()
  (changes, results) = (history.changes_in(definition), history.results_in(definition))
  unavailable_positions = definition.conditions(unavailable, "unavailable")
  plan = planner.plan(matrix, changes, results, unavailable_positions)
  summary = Summary {
    tests: plan.tests.size,
    bench_hours: plan.hours(),
    required_pairs: matrix.required_pairs().size,
    covered_pairs: plan.credits.sum(credit => credit.pairs.size),
    planned_pairs: plan.tests.sum(planned => planned.pairs.size),
    unresolved_pairs: plan.unresolved.size,
  }

  details = details_of(definition, history, unavailable, plan)
  spec work = Work {
    definition,
    history,
    unavailable,
    matrix,
    changes,
    results,
    unavailable_positions,
    plan,
    details,
  }

  proof keeps_promises(work)
  proof lists_each_pair_once(work)
  proof explains_each_gap(work)
  proof totals_alike(work)
  proof wastes_no_hours(work)
  proof parts_add_up(details)
  Report { summary, details }
}

fn details_of(
  definition: Definition,
  history: History,
  unavailable: Selection,
  plan: Plan,
) -> Details {
  claim if is_nameable(definition, plan) { shows(definition, history, plan, result) }
  claim promises.shows_unavailable(unavailable, result)

  Details {
    tests: plan.tests.map(planned => PlannedTest {
      configuration: definition.name_configuration(planned.configuration),
      hours: planned.hours,
      pairs: planned.pairs.map(pair => definition.name_pair(pair)),
    }),
    unresolved: plan.unresolved.map(gap => UnresolvedPair {
      pair: definition.name_pair(gap.pair),
      reason: gap.obstacle,
    }),
    unavailable: if unavailable.is_empty() { none } else { unavailable },
    changes: history.proposed,
    results: List.filled_by(
      plan.credits.size,
      at => judged(definition, history.results[at], plan.credits[at]),
    ),
  }
}

fn judged(definition: Definition, result: PastResult, credit: Credit) -> JudgedResult {
  JudgedResult {
    id: result.id,
    configuration: result.configuration,
    verdict: verdict_name(credit.verdict),
    invalidated_by: if credit.verdict is :invalidated_by(change) { change } else { none },
    invalidated_by_adopted: if credit.verdict is :outdated_by(number) { number } else { none },
    pairs: credit.pairs.map(pair => definition.name_pair(pair)),
  }
}

table verdict_name(verdict: Verdict) -> Str {
  :valid             => "valid"
  :withdrawn         => "withdrawn"
  :failed            => "failed"
  :not_in_matrix     => "not_in_matrix"
  :forbidden         => "forbidden"
  :outdated_by(_)    => "invalidated"
  :invalidated_by(_) => "invalidated"
  :contradicted      => "contradicted"
}
