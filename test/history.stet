// Runs the largest histories through the built server, on real sockets and files.
import exec
import json { Json }
import random { Rng }
import web
import ./harness {
  Plan, Result, Rule, Selection, Summary, add_matrix, factor_count, grid, longest_list, names,
  value_count,
}

const from_history = `{"title":"Next","from_history":true}`

data Status is Json {
  adopted_changes: Int,
  summary: Summary,
  open_failures: List<Text>,
  qualified: Bool,
}

fn batch_of(results: [Result], after_change: Int) -> Text {
  json.object().put("results", results).put("after_change", after_change).finish()
}

fn check_full(api: web.Client, path: Url, body: Str) {
  reply = api.send(path, web.Request { method: "POST", body: :json(body) })
  if not (reply is :response(refusal)
      and refusal.status == 409
      and refusal.body.contains("history_full")) {
    panic("a full history took more")
  }
}

// Adopts 1,000 changes with the longest lists, of which only the last reaches anything. Half of the
// results fail before it, and the rest are their retests. The first retest lacks that change.
// Returns the matrix's id.
fn check_fullest_history(api: web.Client, edit rng: Rng) -> Text {
  (factors, values) = (names("f", factor_count), names("", value_count))
  affects: Selection = Map.of(factors, factor => (factor, longest_list(edit rng, values)))
  var when = copy affects
  when["f19"] = List.filled(64, "0")
  near_miss = Rule { when, narrowed_by: factors }
  rules = List.filled(50, near_miss)
  id = add_matrix(api, grid(factors, values, rules: rules))
  change = json.object()
    .put("title", "x".repeat(500))
    .put("kind", "heads")
    .put("affects", affects)
    .finish()
  for _ in 0..999 { _ = api.post("/matrices/{id}/changes", :json(change)) }
  revise(api, id, 2, grid(factors, values, rules: [Rule {}]))
  _ = api.post("/matrices/{id}/changes", :json(change))
  check_full(api, "/matrices/{id}/changes", change)

  failures = List.filled_by(5_000, at => {
    var configuration = Map.of(factors, factor => (factor, values[1 + rng.below(value_count - 1)]))
    Result { id: "x{at}", configuration, outcome: "failed" }
  })

  retests = failures.map(failure => Result { ..failure, id: "re{failure.id}", outcome: "passed" })
  _ = api.post("/matrices/{id}/results", :json(batch_of(failures, 0)))
  _ = api.post("/matrices/{id}/results", :json(batch_of(retests[1..], 1_000)))
  check_full(
    api,
    "/matrices/{id}/results",
    batch_of([retests[0], Result { ..retests[0], id: "more" }], 1_000),
  )
  _ = api.post("/matrices/{id}/results", :json(batch_of(retests[..1], 999)))

  status = api.get_json<Status>("/matrices/{id}/status")
  plan = api.post_json<Plan>("/matrices/{id}/plans", from_history)
  if status.open_failures != ["x0"]
      or status.summary != plan.summary
      or plan.summary.covered_pairs != 190 * 14 * 14 {
    panic("the fullest history has {status.open_failures.size} open failures and {plan.summary}")
  }

  // No result has the first value, so every pair that's left has to wait for it.
  unavailable: Selection = Map.of(factors, factor => (factor, List.filled(64, "0")))
  proposal =
    json.object().put("title", "Now").put("from_history", true).put("unavailable", unavailable)
  waiting = api.post_json<Plan>("/matrices/{id}/plans", proposal.finish()).details.unresolved
  if waiting.size != plan.summary.planned_pairs or waiting.any(gap => gap.reason != "unavailable") {
    panic("{waiting.size} pairs of the fullest history have to wait")
  }

  id
}

fn revise(api: web.Client, id: Str, number: Int, definition: Str) {
  request = web.Request { method: "PUT", body: :json(definition) }
  _ = api.request("/matrices/{id}/revisions/{number}", request)
}

fn long_names(prefix: Str, count: Size) -> List<Text> {
  names(prefix, count).map(name => name.pad_end(64, '.'))
}

// Fills a history with the longest names, in batches of nearly 8 MiB.
fn check_longest_names(api: web.Client, edit rng: Rng) {
  (factors, values) = (long_names("f", factor_count), long_names("v", value_count))
  id = add_matrix(api, grid(factors, values))
  for ids in long_names("r", 10_000).chunks(2_980) {
    results = ids.map(result_id => Result {
      id: result_id,
      configuration: Map.of(factors, factor => (factor, values[rng.below(value_count)])),
      outcome: "passed",
    })

    _ = api.post("/matrices/{id}/results", :json(batch_of(results, 0)))
  }

  request = web.Request { method: "POST", body: :json(from_history), max_body: 64 << 20 }
  plan = api.request("/matrices/{id}/plans", request).parse_json<Plan>()
  if plan.summary.tests != 0 or not api.get_json<Status>("/matrices/{id}/status").qualified {
    panic("10,000 passes didn't qualify the drive")
  }
}

// Fills a history in which each configuration has these outcomes, a failure before the one change
// and a pass after it. Hundreds of revisions each rename every factor, so that the results have up
// to 200,000 values in all.
fn status_after_renaming(api: web.Client, outcomes: [Str]) -> Status {
  values = long_names("v", value_count)
  everything = [Rule {}]
  id = add_matrix(api, grid(["a", "b"], values, rules: everything))
  _ = api.post("/matrices/{id}/changes", :json(`{"title":"New heads","kind":"heads"}`))
  for at, ids in names("r", 10_000 / outcomes.size).chunks(value_count).list() {
    factors = long_names("f{at}-", factor_count)
    revise(api, id, at + 2, grid(factors, values))
    for outcome in outcomes {
      results = List.filled_by(ids.size, i => Result {
        id: "{ids[i]} {outcome}",
        configuration: Map.of(factors, factor => (factor, values[i])),
        outcome,
      })

      _ = api.post("/matrices/{id}/results", :json(batch_of(results, Int(outcome == "passed"))))
    }
  }

  api.get_json<Status>("/matrices/{id}/status")
}

fn check_renamed_factors(api: web.Client) {
  if status_after_renaming(api, ["passed"]).summary.covered_pairs != 10 * 190 {
    panic("the last revision's ten results don't count")
  }

  if status_after_renaming(api, ["failed"]).open_failures.size != 10_000 {
    panic("a revision cleared a failure")
  }

  if not status_after_renaming(api, ["failed", "passed"]).open_failures.is_empty() {
    panic("a revision reopened a failure")
  }
}

fn main() {
  var server = harness.start(), rng = random.new(1)
  api = harness.log_in()
  check_longest_names(api, edit rng)
  check_renamed_factors(api)
  fullest = check_fullest_history(api, edit rng)

  // The history is really on the disk.
  _ = exec.stop(server, :kill, 0s)
  server = harness.start()
  status = api.get_json<Status>("/matrices/{fullest}/status")
  if status.adopted_changes != 1_000 or status.open_failures != ["x0"] {
    panic("the history is lost")
  }

  _ = exec.stop(server, :term, 10s)
}
