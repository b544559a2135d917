// What the scripts share: starting the built server, and the JSON that they exchange with it.
import exec
import json { Json }
import random { Rng }
import settings
import web

pub const factor_count = 20
pub const value_count = 15

pub type Selection = Map<Text, List<Text>>

data Login is Json { name: Text, password: Text }
data Session is Json { token: Text }
data Saved is Json { id: Text }
pub data Result is Json { id: Text, configuration: Map<Text, Text>, outcome: Text }

pub data Rule is Json { when: Selection = Map(), narrowed_by: List<Text> = [] }
data ChangeKinds { label: List<Rule>, heads: List<Rule> }

data Definition is Json {
  name: Text,
  base_hours: Int,
  factors: Map<Text, Map<Text, Int>>,
  forbidden: List<Selection>,
  required: List<List<Text>>?,
  change_kinds: ChangeKinds,
}

pub data Summary {
  tests: Int,
  required_pairs: Int,
  covered_pairs: Int,
  planned_pairs: Int,
  unresolved_pairs: Int,
}

pub data Gap { reason: Text }
pub data Test { configuration: Map<Text, Text> }
pub data Details { tests: List<Test>, unresolved: List<Gap>, unavailable: Selection? }
pub data Plan is Json { id: Text, summary: Summary, details: Details }

const admin = Login { name: "ada", password: "a long password" }

// Starts the server, and waits until it says that it's ready.
pub fn start() -> exec.Child {
  program = settings.program("PROGRAM") else panic("PROGRAM isn't set")
  options = exec.Start {
    output: :pipe,
    error: :inherit,
    settings: [
      exec.EnvVar { name: "ADMIN_NAME", value: "ada" },
      exec.EnvVar { name: "ADMIN_PASSWORD", value: "a long password" },
    ],
    overrides: exec.any_environment(),
  }

  :started(server) = exec.start(program, options) else panic("the server didn't start")
  if Exec.stream(server, :output)?.next() is none { panic("the server didn't start") }
  server
}

// A client that's signed in as the admin.
pub fn log_in() -> web.Client {
  url = settings.url("URL") else panic("URL isn't set")
  var api = web.Client { site: web.site(url), timeout: 30s }  // Half of what a plan may take.
  token = api.post_json<Session>("/login", json.encode(admin)).token
  api.auth = web.bearer_from_secret(copy token, url)
  api
}

pub fn names(prefix: Str, count: Size) -> List<Text> { List.filled_by(count, at => "{prefix}{at}") }

// Has each of the values, in a list that repeats them up to the 64 names that are allowed.
pub fn longest_list(edit rng: Rng, values: [Text]) -> List<Text> {
  var list = List.filled_by(64, at => values[at % values.size])
  rng.shuffle(edit list)
  list
}

// The JSON of a matrix in which each of the factors has all of the values, and all hours are 1. A
// `label` change invalidates nothing, and a `heads` change has the rules.
pub fn grid(
  factors: [Text],
  values: [Text],
  forbidden: [Selection] = [],
  required: List<List<Text>>? = none,
  rules: [Rule] = [],
) -> Text {
  json.encode(Definition {
    name: "Grid",
    base_hours: 1,
    factors: Map.of(factors, factor => (factor, Map.of(values, value => (value, 1)))),
    forbidden,
    required,
    change_kinds: ChangeKinds { label: [], heads: rules },
  })
}

// Saves a matrix, and returns its id.
pub fn add_matrix(api: web.Client, definition: Str) -> Text {
  api.post_json<Saved>("/matrices", definition).id
}
