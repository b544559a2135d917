// Compares a whole report with the model's answers.
import ./core/obstacles { Obstacle }
import ./definition { Definition, Selection }
import ./history { History }
import ./model
import ./report { Details, Report, UnresolvedPair }

pub fn expect_agrees(
  definition: Definition,
  history: History,
  report: Report,
  unavailable: Selection = Map(),
) {
  expect_pairs_accounted_for(definition, history, report, unavailable)
  expect_verdicts(definition, history, report.details)
  expect report.details.unavailable == if unavailable.is_empty() { none } else { some(unavailable) }

  tests = report.details.tests
  for planned in tests {
    expect planned.hours == model.hours(definition, planned.configuration)
  }

  expect report.summary.tests == tests.size
    and report.summary.bench_hours == tests.sum(planned => planned.hours)
}

fn expect_pairs_accounted_for(
  definition: Definition,
  history: History,
  report: Report,
  unavailable: Selection,
) {
  Report { summary, details } = report
  allowed =
    model.every_configuration(definition).filter(it => not model.is_forbidden(definition, it))
  runnable = allowed.filter(it => model.is_available(it, unavailable))
  valid = history.results.filter(result => model.counts(definition, history, result))
  expect details.results.filter(it => it.verdict == "valid").map(it => it.id)
    == valid.map(it => it.id)

  required = model.required_pairs(definition)
  for pair in required {
    if valid.first_where(it => model.has_pair(it.configuration, pair)) is some(first) {
      expect details.results.any(result => result.id == first.id and result.pairs.has(pair))
    } else if runnable.any(configuration => model.has_pair(configuration, pair)) {
      expect details.tests.any(it => it.pairs.has(pair) and model.has_pair(it.configuration, pair))
    } else {
      reason: Obstacle = if model.is_forbidden(definition, pair) {
        :forbidden
      } else if allowed.any(configuration => model.has_pair(configuration, pair)) {
        :unavailable
      } else {
        :impossible
      }

      expect details.unresolved.has(UnresolvedPair { pair, reason })
    }
  }

  // Each was found above, so if the counts agree, none is listed twice and nothing else is listed.
  expect summary.covered_pairs == details.results.sum(result => result.pairs.size)
  expect summary.planned_pairs == details.tests.sum(planned => planned.pairs.size)
  expect summary.unresolved_pairs == details.unresolved.size
  expect summary.covered_pairs + summary.planned_pairs + summary.unresolved_pairs == required.size
  expect summary.required_pairs == required.size

  for planned in details.tests {
    expect runnable.has(planned.configuration) and not planned.pairs.is_empty()
    for other in runnable {
      if other.count((factor, value) => planned.configuration[factor] != value) == 1
          and planned.pairs.all(pair => model.has_pair(other, pair)) {
        expect model.hours(definition, other) >= planned.hours
      }
    }
  }
}

fn expect_verdicts(definition: Definition, history: History, details: Details) {
  expect details.changes == history.proposed and details.results.size == history.results.size
  for at, sent in history.results {
    shown = details.results[at]
    verdict = model.verdict(definition, history, sent)
    expect shown.id == sent.id and shown.configuration == sent.configuration
    expect shown.verdict == verdict.name and shown.invalidated_by == verdict.proposed
    expect shown.invalidated_by_adopted == verdict.adopted
    expect verdict.name == "valid" or shown.pairs.is_empty()
  }
}
