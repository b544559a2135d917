import error
import random
import ./agreement
import ./atlas { atlas, cache_fix }
import ./model
import ./proposal { Proposal }

fn report_for(proposal: Str) -> Report {
  Report(json.decode<Definition>(atlas), History.of(json.decode<Proposal>(proposal)))
}

test "each result gets its verdict, and only a valid one covers pairs" {
  Report { summary, details } = report_for(cache_fix)
  expect details.results.map(result => result.verdict).join(" ")
    == "valid invalidated failed contradicted forbidden not_in_matrix"
  expect details.results.map(result => result.pairs.size) == [6, 0, 0, 0, 0, 0]
  expect details.results[1].invalidated_by == 1
  expect json.encode(details)
    .contains(`"unresolved":[{"pair":{"capacity":"16TB","adapter":"sata"},"reason":"forbidden"}]`)
  expect summary
    is Summary { required_pairs: 24, covered_pairs: 6, planned_pairs: 17, unresolved_pairs: 1, .. }
}

test "a result that lacks a factor, or has an extra one, isn't in the matrix" {
  replacement = each("", `"workload": "write", "altitude": "high", `, `"load": "write", `)
  report = report_for(cache_fix.replace(`"workload": "write", `, replacement))
  expect report.details.results[0].verdict == "not_in_matrix" and report.summary.covered_pairs == 0
}

// Returns the field that's blamed once `good` is replaced by `bad`.
fn blamed(good: Str, bad: Str) -> Text? {
  proposal = json.decode_strict<Proposal>(cache_fix.replace(good, bad)) catch e { return e.path }
  _ = Report(json.decode<Definition>(atlas), History.of(proposal)) catch error.Error(e) {
    return error.field_of(e)
  }

  none
}

test blamed {
  "write_path", "write-path"   => "changes[1].kind"
  `["2.0"]`, `["2.00"]`        => "changes[1].affects.firmware"
  `["2.0"]`, "[]"              => "changes[1].affects.firmware"
  `{"firmware": [`, `{"fw": [` => "changes[1].affects.fw"
  `"id": "b"`, `"id": "a"`     => "results[1].id"
  `"outcome": "failed", `, ""  => "results[2].outcome"
}

test "a report agrees with a model that lists every configuration" (seed: u64) {
  var rng = random.new(seed)
  definition = model.any_definition(edit rng)
  proposal = model.any_proposal(edit rng, definition)
  definition.validate()
  report = Report(definition, History.of(proposal))
  agreement.expect_agrees(definition, model.own_history(proposal), report)
}

test "the model's random cases reach each verdict and each certain reason" {
  var rng = random.new(1), seen = Set<Text>()
  for _ in 0..200 {
    definition = model.any_definition(edit rng)
    details = Report(definition, History.of(model.any_proposal(edit rng, definition))).details
    for shown in details.results { seen.add("{shown.verdict} {shown.invalidated_by else 0}") }
    for gap in details.unresolved { seen.add(gap.reason.name) }
  }

  expect seen.keys().sorted().join(", ")
    == "contradicted 0, failed 0, forbidden, forbidden 0, impossible, invalidated 0, "
      + "invalidated 1, invalidated 2, not_in_matrix 0, valid 0"
}

test "a report from a history agrees with the model" (seed: u64) {
  var rng = random.new(seed)
  definition = model.any_definition(edit rng)
  history = model.any_history(edit rng, definition)
  agreement.expect_agrees(definition, history, Report(definition, history))
}

test "the model's random histories reach each verdict, and blame each adopted change" {
  var rng = random.new(1), seen = Set<Text>()
  for _ in 0..200 {
    definition = model.any_definition(edit rng)
    for shown in Report(definition, model.any_history(edit rng, definition)).details.results {
      seen.add("{shown.verdict} {shown.invalidated_by_adopted else 0}")
    }
  }

  expect seen.keys().sorted().join(", ")
    == "contradicted 0, failed 0, forbidden 0, invalidated 0, invalidated 1, invalidated 2, "
      + "invalidated 3, invalidated 4, not_in_matrix 0, valid 0, withdrawn 0"
}

test "a report with unavailable values agrees with the model" (seed: u64) {
  var rng = random.new(seed)
  definition = model.any_definition(edit rng)
  (history, unavailable) =
    (model.any_history(edit rng, definition), model.any_unavailable(edit rng, definition))
  report = Report(definition, history, unavailable)
  agreement.expect_agrees(definition, history, report, unavailable)
  expect report.details.results == Report(definition, history).details.results
}

test "the model's unavailable values reach each certain reason, for pairs with and without them" {
  var rng = random.new(1), seen = Set<Text>()
  for _ in 0..200 {
    definition = model.any_definition(edit rng)
    unavailable = model.any_unavailable(edit rng, definition)
    details = Report(definition, History { results: [] }, unavailable).details
    if details.tests.is_empty() { continue }
    for gap in details.unresolved {
      is_named =
        gap.pair.any((factor, value) => unavailable.get(factor) is some(out) and out.has(value))
      seen.add("{gap.reason.name} {is_named}")
    }
  }

  expect seen.keys().sorted().join(", ")
    == "forbidden false, forbidden true, impossible false, impossible true, "
      + "unavailable false, unavailable true"
}
