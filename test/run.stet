// Runs the largest matrix and proposal through the built server, on real sockets and files, and
// then matrices that are too hard for the search.
import exec
import json
import random { Rng }
import unix
import web
import ./harness {
  Plan, Result, Rule, Selection, Summary, add_matrix, factor_count, grid, longest_list, names,
  value_count,
}

const new_label = `{"title":"New label","changes":[{"kind":"label"}]}`

// Its one kind of change invalidates every result but those with the first factor's first value.
fn largest_matrix(edit rng: Rng) -> Text {
  (factors, values) = (names("f", factor_count), names("v", value_count))
  forbidden = List.filled_by(500, _ => {
    one = rng.below(factor_count)
    other = (one + 1 + rng.below(factor_count - 1)) % factor_count
    var combination = Map<Text, List<Text>>()
    for factor in [one, other] { combination["f{factor}"] = ["v{rng.below(value_count)}"] }
    combination
  })

  when: Selection = Map.of_pairs([("f0", copy values[1..])])
  grid(factors, values, forbidden, rules: [Rule { when }])
}

fn largest_proposal(edit rng: Rng) -> Text {
  results = List.filled_by(10_000, at => Result {
    id: "r{at}",
    configuration: Map.of_pairs(
      List.filled_by(factor_count, factor => ("f{factor}", "v{rng.below(value_count)}"))
    ),
    outcome: if at % 2 == 0 { "passed" } else { "failed" },
  })

  changes: List<Map<Text, Text>> = [Map.of_pairs([("kind", "heads")])]
  json.object().put("title", "New heads").put("changes", changes).put("results", results).finish()
}

// Makes a few of each factor's values unavailable, and then all of them, in the longest lists.
fn check_unavailable(api: web.Client, edit rng: Rng, id: Str, proposal: Str, usual: Plan) {
  for count in [Size(3), value_count] {
    out = names("v", count)
    unavailable: Selection =
      Map.of(names("f", factor_count), factor => (factor, longest_list(edit rng, out)))
    body: Text = `{"unavailable":` + json.encode(unavailable) + "," + proposal[1..]
    Plan { summary, details, .. } = api.post_json<Plan>("/matrices/{id}/plans", body)
    if details.tests.any(planned => planned.configuration.any((_, value) => out.has(value))) {
      panic("a test uses an unavailable value")
    }

    waiting = details.unresolved.count(gap => gap.reason == "unavailable")
    if details.unavailable != some(unavailable)
        or (summary.tests == 0) != (count == value_count)
        or summary.covered_pairs != usual.summary.covered_pairs
        or summary.planned_pairs + waiting != usual.summary.planned_pairs {
      panic("with {count} values out, {waiting} pairs have to wait, in {summary}")
    }
  }
}

// Ten factors have nine values each, and no two may have the same one. So nothing is allowed, but
// the search could only show that by trying the values in every order.
fn puzzle() -> Text {
  values = names("v", 9)
  var forbidden = List<Selection>()
  for one in 0..10 {
    for other in 0..one {
      for value in values {
        var combination = Map<Text, List<Text>>()
        for factor in [one, other] { combination["f{factor}"] = [value] }
        forbidden.push(combination)
      }
    }
  }

  grid(names("f", 10), values, forbidden)
}

// The limits on dead ends have to end the search in time, with every pair still accounted for.
fn check_puzzle(api: web.Client) {
  id = add_matrix(api, puzzle())
  plan = api.post_json<Plan>("/matrices/{id}/plans", new_label)
  counts = ["forbidden", "impossible", "search_limit"].map(reason => {
    plan.details.unresolved.count(gap => gap.reason == reason)
  })

  if plan.summary.tests != 0 or counts != [45 * 9, 0, 45 * 72] {
    panic("the puzzle's unresolved pairs are {counts}")
  }
}

// Each factor is tied to the next, in three families, and the first family is unavailable.
fn check_families(api: web.Client) {
  (factors, values) = (names("f", factor_count), names("v", value_count))
  families = values.chunks(5).map(family => copy family)
  var forbidden = List<Selection>()
  for at in 1..factor_count {
    for family in families {
      others = values.filter(value => not family.has(value))
      forbidden.push(Map.of_pairs([(factors[at - 1], family), (factors[at], others)]))
    }
  }

  id = add_matrix(api, grid(factors, values, forbidden))
  proposal = json.object()
    .put("title", "Now")
    .put("from_history", true)
    .object("unavailable", json.object().put("f0", families[0]))
  started = Clock.monotonic()
  plan = api.post_json<Plan>("/matrices/{id}/plans", proposal.finish())
  if Clock.monotonic() - started > 10s { panic("the families' plan took over 10 seconds") }
  if plan.summary.planned_pairs != 190 * 2 * 25
      or plan.details.unresolved.any(gap => gap.reason == "search_limit") {
    panic("the search gave up on families, in {plan.summary}")
  }
}

// Fills every list that planning walks, with entries that match up to their last condition. The
// last forbidden combination leaves only the last factor's second value, which the results have.
fn check_longest_lists(api: web.Client, edit rng: Rng, count: Size) {
  (factors, values) = (names("f", count), names("", 300 / count))  // Short, to fit in 1 MiB.
  last = factors[count - 1]
  var near_miss: Selection = Map.of(factors, factor => (factor, copy values))
  for factor in factors[..2] { near_miss[factor] = longest_list(edit rng, values) }
  var sweeping = copy near_miss
  sweeping[last] = values.filter(value => value != "1")
  near_miss[last] = ["0"]

  definition = grid(
    factors,
    values,
    forbidden: List.filled(499, near_miss) + [sweeping],
    required: List.filled(199, copy factors[..2]) + [factors],
    rules: List.filled(50, Rule { when: near_miss }),
  )

  results = List.filled_by(10_000, at => {
    var configuration = Map.of(factors, factor => (factor, values[rng.below(values.size)]))
    configuration[last] = "1"
    Result { id: "r{at}", configuration, outcome: "passed" }
  })

  change: Map<Text, Text> = Map.of_pairs([("kind", "heads")])
  proposal = json.object()
    .put("title", "New heads")
    .put("changes", List.filled(50, change))
    .put("results", results)

  id = add_matrix(api, definition)
  plan = api.post_json<Plan>("/matrices/{id}/plans", proposal.finish())
  if plan.summary.unresolved_pairs != (values.size - 1) * (count - 1) * values.size {
    panic("{plan.summary.unresolved_pairs} pairs are unresolved with {count} factors")
  }
}

// The same with no results to cover pairs, and nothing allowed, so that every pair is searched for.
fn check_long_combinations(api: web.Client) {
  (factors, values) = (names("f", 5), names("v", 60))
  everything: Selection = Map.of(factors, factor => (factor, copy values))
  var near_miss = copy everything
  near_miss["f4"] = ["v0"]
  id = add_matrix(api, grid(factors, values, List.filled(499, near_miss) + [everything]))
  plan = api.post_json<Plan>("/matrices/{id}/plans", new_label)
  if plan.summary.unresolved_pairs != 36_000 { panic("nothing is allowed, but a pair was planned") }
}

fn main() {
  var server = harness.start(), rng = random.new(1)
  api = harness.log_in()

  id = add_matrix(api, largest_matrix(edit rng))
  proposal = largest_proposal(edit rng)
  plan = api.post_json<Plan>("/matrices/{id}/plans", proposal)
  Summary { tests, required_pairs, covered_pairs, planned_pairs, unresolved_pairs } = plan.summary
  if required_pairs != 42_750 or covered_pairs + planned_pairs + unresolved_pairs != 42_750 {
    panic("the pairs don't add up")
  }

  if covered_pairs == 0 { panic("no result counted") }

  // This is what the greedy choice gives today, so more means that it got worse.
  if tests > 444 { panic("{tests} tests isn't compact") }
  if plan.details.unresolved.any(gap => gap.reason != "forbidden") {
    panic("a pair that isn't forbidden was left out")
  }

  check_puzzle(api)
  check_families(api)
  for count in [5, 10] { check_longest_lists(api, edit rng, count) }
  check_long_combinations(api)
  check_unavailable(api, edit rng, id, proposal, plan)

  // The plan is really on the disk.
  _ = exec.stop(server, :kill, 0s)
  server = harness.start()
  if api.get_json<Plan>("/matrices/{id}/plans/{plan.id}") != plan { panic("the plan is lost") }

  // On Windows, :term is a kill.
  stopped = exec.stop(server, :term, 10s)
  if stopped is not :exited(0) and Process.system() is not :windows {
    panic("the server didn't stop cleanly")
  }
}
