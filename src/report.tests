import error
import random
import ./atlas { atlas, cache_fix }
import ./model

fn report_for(proposal: Str) -> Report {
  Report(json.decode<Definition>(atlas), json.decode<Proposal>(proposal))
}

test "each result gets its verdict, and only a valid one covers pairs" {
  Report { summary, details } = report_for(cache_fix)
  expect details.results.map(result => result.verdict).join(" ")
    == "valid invalidated failed contradicted forbidden not_in_matrix"
  expect details.results.map(result => result.pairs.size) == [6, 0, 0, 0, 0, 0]
  expect details.results[1].invalidated_by == 1
  expect json.encode(details)
    .contains(`"unresolved":[{"pair":{"capacity":"16TB","adapter":"sata"},"reason":"forbidden"}]`)
  expect summary
    is Summary { required_pairs: 24, covered_pairs: 6, planned_pairs: 17, unresolved_pairs: 1, .. }
}

test "a result that lacks a factor, or has an extra one, isn't in the matrix" {
  replacement = each("", `"workload": "write", "altitude": "high", `, `"load": "write", `)
  report = report_for(cache_fix.replace(`"workload": "write", `, replacement))
  expect report.details.results[0].verdict == "not_in_matrix" and report.summary.covered_pairs == 0
}

// Returns the field that's blamed once `good` is replaced by `bad`.
fn blamed(good: Str, bad: Str) -> Text? {
  proposal = json.decode_strict<Proposal>(cache_fix.replace(good, bad)) catch e { return e.path }
  _ = Report(json.decode<Definition>(atlas), proposal) catch error.Error(e) {
    return error.field_of(e)
  }

  none
}

test blamed {
  "write_path", "write-path"   => "changes[1].kind"
  `["2.0"]`, `["2.00"]`        => "changes[1].affects.firmware"
  `["2.0"]`, "[]"              => "changes[1].affects.firmware"
  `{"firmware": [`, `{"fw": [` => "changes[1].affects.fw"
  `"id": "b"`, `"id": "a"`     => "results[1].id"
  `"outcome": "failed", `, ""  => "results[2].outcome"
}

fn expect_pairs_accounted_for(definition: Definition, proposal: Proposal, report: Report) {
  Report { summary, details } = report
  allowed =
    model.every_configuration(definition).filter(it => not model.is_forbidden(definition, it))
  valid = proposal.results.filter(result => model.counts(definition, proposal, result))
  expect details.results.filter(it => it.verdict == "valid").map(it => it.id)
    == valid.map(it => it.id)

  required = model.required_pairs(definition)
  for pair in required {
    if valid.first_where(it => model.has_pair(it.configuration, pair)) is some(first) {
      expect details.results.any(result => result.id == first.id and result.pairs.has(pair))
    } else if allowed.any(configuration => model.has_pair(configuration, pair)) {
      expect details.tests.any(it => it.pairs.has(pair) and model.has_pair(it.configuration, pair))
    } else {
      reason: Obstacle = if model.is_forbidden_alone(definition, pair) {
        :forbidden
      } else {
        :impossible
      }

      expect details.unresolved.has(UnresolvedPair { pair, reason })
    }
  }

  // Each was found above, so if the counts agree, none is listed twice and nothing else is listed.
  expect summary.covered_pairs == details.results.sum(result => result.pairs.size)
  expect summary.planned_pairs == details.tests.sum(planned => planned.pairs.size)
  expect summary.unresolved_pairs == details.unresolved.size
  expect summary.covered_pairs + summary.planned_pairs + summary.unresolved_pairs == required.size
  expect summary.required_pairs == required.size

  for planned in details.tests {
    expect allowed.has(planned.configuration) and not planned.pairs.is_empty()
  }
}

fn expect_verdicts(definition: Definition, proposal: Proposal, details: Details) {
  expect details.changes == proposal.changes and details.results.size == proposal.results.size
  for at, sent in proposal.results {
    shown = details.results[at]
    (verdict, invalidated_by) = model.verdict(definition, proposal, sent)
    expect shown.id == sent.id and shown.configuration == sent.configuration
    expect shown.verdict == verdict and shown.invalidated_by == invalidated_by
    expect verdict == "valid" or shown.pairs.is_empty()
  }
}

test "a report agrees with a model that lists every configuration" (seed: u64) {
  var rng = random.new(seed)
  definition = model.any_definition(edit rng)
  proposal = model.any_proposal(edit rng, definition)
  definition.validate()
  report = Report(definition, proposal)
  expect_pairs_accounted_for(definition, proposal, report)
  expect_verdicts(definition, proposal, report.details)

  tests = report.details.tests
  for planned in tests {
    expect planned.hours == model.hours(definition, planned.configuration)
  }

  expect report.summary.tests == tests.size
    and report.summary.bench_hours == tests.sum(planned => planned.hours)
}
