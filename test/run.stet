// Runs the largest matrix and proposal through the built server, on real sockets and files, and
// then matrices that are too hard for the search.
import exec
import json { Json }
import random { Rng }
import settings
import unix
import web

const factor_count = 20
const value_count = 15

type Selection = Map<Text, List<Text>>

data Login is Json { name: Text, password: Text }
data Session is Json { token: Text }
data Saved is Json { id: Text }
data Result is Json { id: Text, configuration: Map<Text, Text>, outcome: Text }

data Summary {
  tests: Int,
  required_pairs: Int,
  covered_pairs: Int,
  planned_pairs: Int,
  unresolved_pairs: Int,
}

data Gap { reason: Text }
data Details { unresolved: List<Gap> }
data Plan is Json { id: Text, summary: Summary, details: Details }

const admin = Login { name: "ada", password: "a long password" }
const new_label = `{"title":"New label","changes":[{"kind":"label"}]}`

// Starts the server, and waits until it says that it's ready.
fn start() -> exec.Child {
  program = settings.program("PROGRAM") else panic("PROGRAM isn't set")
  options = exec.Start {
    output: :pipe,
    error: :inherit,
    settings: [
      exec.EnvVar { name: "ADMIN_NAME", value: "ada" },
      exec.EnvVar { name: "ADMIN_PASSWORD", value: "a long password" },
    ],
    overrides: exec.any_environment(),
  }

  :started(server) = exec.start(program, options) else panic("the server didn't start")
  if Exec.stream(server, :output)?.next() is none { panic("the server didn't start") }
  server
}

// Its one kind of change invalidates every result but those with the first factor's first value.
fn largest_matrix(edit rng: Rng) -> Text {
  values = Map.of_pairs(List.filled_by(value_count, value => ("v{value}", 1)))
  forbidden = List.filled_by(500, _ => {
    one = rng.below(factor_count)
    other = (one + 1 + rng.below(factor_count - 1)) % factor_count
    var combination = Map<Text, List<Text>>()
    for factor in [one, other] { combination["f{factor}"] = ["v{rng.below(value_count)}"] }
    combination
  })

  when: Map<Text, List<Text>> =
    Map.of_pairs([("f0", List.filled_by(value_count - 1, value => "v{value + 1}"))])
  rules: List<Map<Text, Map<Text, List<Text>>>> = [Map.of_pairs([("when", when)])]
  json.object()
    .put("name", "Largest")
    .put("base_hours", 1)
    .put("factors", Map.of_pairs(List.filled_by(factor_count, factor => ("f{factor}", values))))
    .put("forbidden", forbidden)
    .object("change_kinds", json.object().put("heads", rules))
    .finish()
}

fn largest_proposal(edit rng: Rng) -> Text {
  results = List.filled_by(10_000, at => Result {
    id: "r{at}",
    configuration: Map.of_pairs(
      List.filled_by(factor_count, factor => ("f{factor}", "v{rng.below(value_count)}"))
    ),
    outcome: if at % 2 == 0 { "passed" } else { "failed" },
  })

  changes: List<Map<Text, Text>> = [Map.of_pairs([("kind", "heads")])]
  json.object().put("title", "New heads").put("changes", changes).put("results", results).finish()
}

// Ten factors have nine values each, and no two may have the same one. So nothing is allowed, but
// the search could only show that by trying the values in every order.
fn puzzle() -> Text {
  values = Map.of_pairs(List.filled_by(9, value => ("v{value}", 1)))
  var forbidden = List<Map<Text, List<Text>>>()
  for one in 0..10 {
    for other in 0..one {
      for value, _ in values {
        var combination = Map<Text, List<Text>>()
        for factor in [one, other] { combination["f{factor}"] = [value] }
        forbidden.push(combination)
      }
    }
  }

  json.object()
    .put("name", "Puzzle")
    .put("base_hours", 1)
    .put("factors", Map.of_pairs(List.filled_by(10, factor => ("f{factor}", values))))
    .put("forbidden", forbidden)
    .object("change_kinds", json.object().put("label", List<Text>()))
    .finish()
}

// The limits on dead ends have to end the search in time, with every pair still accounted for.
fn check_puzzle(api: web.Client) {
  matrix = api.post_json<Saved>("/matrices", puzzle())
  plan = api.post_json<Plan>("/matrices/{matrix.id}/plans", new_label)
  counts = ["forbidden", "impossible", "search_limit"].map(reason => {
    plan.details.unresolved.count(gap => gap.reason == reason)
  })

  if plan.summary.tests != 0 or counts != [45 * 9, 0, 45 * 72] {
    panic("the puzzle's unresolved pairs are {counts}")
  }
}

fn names(prefix: Str, count: Size) -> List<Text> { List.filled_by(count, at => "{prefix}{at}") }

// These factors share the 300 values that a matrix may have.
fn full_factors(count: Size) -> Map<Text, Map<Text, Int>> {
  values = Map.of(names("v", 300 / count), value => (value, 1))
  Map.of(names("f", count), factor => (factor, values))
}

// The last of 500 long combinations forbids everything, and the others almost match.
fn check_long_combinations(api: web.Client) {
  everything: Selection = Map.of(names("f", 5), factor => (factor, names("v", 60)))
  var near_miss = copy everything
  near_miss["f4"] = ["v0"]
  definition = json.object()
    .put("name", "Long")
    .put("base_hours", 1)
    .put("factors", full_factors(5))
    .put("forbidden", List.filled(499, near_miss) + [everything])
    .object("change_kinds", json.object().put("label", List<Text>()))

  matrix = api.post_json<Saved>("/matrices", definition.finish())
  plan = api.post_json<Plan>("/matrices/{matrix.id}/plans", new_label)
  if plan.summary.unresolved_pairs != 36_000 { panic("nothing is allowed, but a pair was planned") }
}

fn main() {
  url = settings.url("URL") else panic("URL isn't set")
  var api = web.Client { site: web.site(url), timeout: 70s }  // The server allows a plan 60 s.
  var server = start(), rng = random.new(1)
  token = api.post_json<Session>("/login", json.encode(admin)).token
  api.auth = web.bearer_from_secret(copy token, url)

  matrix = api.post_json<Saved>("/matrices", largest_matrix(edit rng))
  plan = api.post_json<Plan>("/matrices/{matrix.id}/plans", largest_proposal(edit rng))
  Summary { tests, required_pairs, covered_pairs, planned_pairs, unresolved_pairs } = plan.summary
  if required_pairs != 42_750 or covered_pairs + planned_pairs + unresolved_pairs != 42_750 {
    panic("the pairs don't add up")
  }

  if covered_pairs == 0 { panic("no result counted") }

  // This is what the greedy choice gives today, so more means that it got worse.
  if tests > 509 { panic("{tests} tests isn't compact") }
  if plan.details.unresolved.any(gap => gap.reason != "forbidden") {
    panic("a pair that isn't forbidden was left out")
  }

  check_puzzle(api)
  check_long_combinations(api)

  // The plan is really on the disk.
  _ = exec.stop(server, :kill, 0s)
  server = start()
  if api.get_json<Plan>("/matrices/{matrix.id}/plans/{plan.id}") != plan {
    panic("the plan is lost")
  }

  // On Windows, :term is a kill.
  stopped = exec.stop(server, :term, 10s)
  if stopped is not :exited(0) and Process.system() is not :windows {
    panic("the server didn't stop cleanly")
  }
}
