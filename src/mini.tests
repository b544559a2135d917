// The smallest matrix that has a history worth judging, and the requests that tests send to it.
import json { Json }
import server/scenarios { Reply, TestClient }
import ./core/matrix { Hours }
import ./main
import ./people { admin_settings, new_member }

pub const mini = """
  \{"name": "Mini", "base_hours": 1,
    "factors": \{"firmware": \{"1.9": 0, "2.0": 0}, "workload": \{"read": 2, "write": 5},
      "adapter": \{"sata": 0, "sas": 0}},
    "required": [["firmware", "workload"]],
    "change_kinds": \{"label": [],
      "write_path": [\{"when": \{"workload": ["write"]}, "narrowed_by": ["firmware"]}]}}
  """

pub const the_fix = `{"title":"Fix the cache","kind":"write_path","affects":{"firmware":["2.0"]}}`
pub const fix_proposed = `[{"kind":"write_path","affects":{"firmware":["2.0"]}}]`
pub const new_label = `{"title":"New label","kind":"label"}`

// Writes a result such as "a passed 1.9 read sata" as JSON.
pub fn result_json(words: Str) -> Text {
  [id, outcome, firmware, workload, adapter] = words.words().list() else panic("five words")
  configuration =
    json.object().put("firmware", firmware).put("workload", workload).put("adapter", adapter)
  json.object()
    .put("id", id)
    .object("configuration", configuration)
    .put("outcome", outcome)
    .finish()
}

pub fn batch(after_change: Int, results: [Str]) -> Text {
  `{"after_change":` + "{after_change}" + `,"results":[` + results.map(result_json).join(",") + "]}"
}

pub fn withdrawal(id: Str, reason: Str = "Loose cable") -> Text {
  json.object().put("result", id).put("reason", reason).finish()
}

// A lead and an engineer, and the path of the matrix that they work on.
pub data Bench { lead: TestClient, engineer: TestClient, path: Text }

pub fn with_mini(scene: fn(Bench)) {
  scenarios.run(main.main, settings: admin_settings, () => {
    (lead, engineer) = (new_member("lena", "lead"), new_member("eli", "engineer"))
    scene(Bench { lead, engineer, path: add_mini(lead) })
  })
}

fn add_mini(lead: TestClient) -> Text { "/matrices/{lead.post("/matrices", mini).text_at("id")}" }

// The same people, with a new copy of the matrix.
pub fn Bench.another(self) -> Bench { Bench { ..self, path: add_mini(@lead) } }

pub fn Bench.get(self, rest: Str) -> Reply { @engineer.get("{@path}/{rest}") }

// One field of each item on the first page of a list.
pub fn Bench.listed(self, list: Str, field: Str) -> Text {
  page = @get(list)
  List.filled_by(page.int_at("items.size"), at => page.text_at("items.{at}.{field}")).join(" ")
}

pub fn Bench.revise(self, number: Int, definition: Str) {
  expect @lead.put("{@path}/revisions/{number}", definition).status() == 201
}

pub fn Bench.adopt(self, change: Str) -> Reply { @lead.post("{@path}/changes", change) }

pub fn Bench.send(self, body: Str) -> Reply { @engineer.post("{@path}/results", body) }

pub fn Bench.record(self, after_change: Int, result: Str) {
  expect @send(batch(after_change, [result])).status() == 201
}

pub fn Bench.record_four_passes(self) {
  passes = [
    "a passed 1.9 read sata",
    "b passed 1.9 write sata",
    "c passed 2.0 read sata",
    "d passed 2.0 write sata",
  ]

  expect @send(batch(0, passes)).body == `{"recorded":4}`
}

pub fn Bench.withdraw(self, id: Str) -> Reply { @lead.post("{@path}/withdrawals", withdrawal(id)) }

pub fn Bench.propose(self, proposal: Str) -> Reply { @engineer.post("{@path}/plans", proposal) }

// A plan from history, which proposes this list of changes.
pub fn Bench.plan(self, changes: Str = "[]") -> Reply {
  @propose(`{"title":"Next","from_history":true,"changes":` + changes + "}")
}

data Judged { id: Text, verdict: Text, invalidated_by: Int?, invalidated_by_adopted: Int? }
data ShownDetails { results: List<Judged> }
data ShownPlan is Json { details: ShownDetails }

// One result's verdict in such a plan, with the change that's blamed.
pub fn Bench.verdict(self, id: Str, changes: Str = "[]") -> Text {
  results = json.decode<ShownPlan>(@plan(changes).body).details.results
  judged = results.first_where(it => it.id == id) else panic("the plan leaves out that result")
  var verdict = copy judged.verdict
  if judged.invalidated_by_adopted is some(number) { verdict.add(" by adopted {number}") }
  if judged.invalidated_by is some(at) { verdict.add(" by proposed {at}") }
  verdict
}

data Counts { tests: Int, bench_hours: Hours }
data ShownStatus is Json { summary: Counts, open_failures: List<Text>, qualified: Bool }

// The status in a line, such as "1 test, 6 hours, x open" or "0 tests, 0 hours, qualified".
pub fn Bench.status(self) -> Text {
  ShownStatus { summary, open_failures, qualified } = json.decode<ShownStatus>(@get("status").body)
  hours = summary.bench_hours.text().without_trailing_zeros()
  var line = "{summary.tests.with_noun("test", "tests")}, {hours} hours"
  for id in open_failures { line.add(", {id} open") }
  if qualified { line.add(", qualified") }
  line
}
