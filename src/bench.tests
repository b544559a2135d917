// Starts the real server for a test, and sends it requests about one matrix.
import json
import server/scenarios { Reply, TestClient }
import ./lab { batch, four_passes, lab }
import ./main
import ./people { admin_settings, new_member }
import ./shown { ShownStatus, report_of, status_of }

// The server runs on a simulated network, disk and clock.
pub fn with_server(scene: fn()) { scenarios.run(main.main, settings: admin_settings, scene) }

// Has a lead save a matrix, and returns its path.
pub fn add_matrix(lead: TestClient, definition: Str) -> Text {
  "/matrices/{lead.post("/matrices", definition).text_at("id")}"
}

pub fn withdrawal(id: Str, reason: Str = "Loose cable") -> Text {
  json.object().put("result", id).put("reason", reason).finish()
}

// A lead and an engineer, and the path of the matrix that they work on.
pub data Bench { lead: TestClient, engineer: TestClient, path: Text }

pub fn with_lab(scene: fn(Bench)) { with_bench(lab, scene) }

pub fn with_bench(definition: Str, scene: fn(Bench)) {
  with_server(() => {
    (lead, engineer) = (new_member("lena", "lead"), new_member("eli", "engineer"))
    scene(Bench { lead, engineer, path: add_matrix(lead, definition) })
  })
}

// The same people, with a new copy of Lab.
pub fn Bench.another(self) -> Bench { Bench { ..self, path: add_matrix(@lead, lab) } }

pub fn Bench.get(self, rest: Str) -> Reply { @engineer.get("{@path}/{rest}") }

// One field of each item on the first page of a list.
pub fn Bench.listed(self, list: Str, field: Str) -> Text {
  page = @get(list)
  List.filled_by(page.int_at("items.size"), at => page.text_at("items.{at}.{field}")).join(" ")
}

pub fn Bench.revise(self, number: Int, definition: Str) {
  expect @lead.put("{@path}/revisions/{number}", definition).status() == 201
}

pub fn Bench.adopt(self, change: Str) -> Reply { @lead.post("{@path}/changes", change) }

pub fn Bench.send(self, body: Str) -> Reply { @engineer.post("{@path}/results", body) }

pub fn Bench.record(self, after_change: Int, result: Str) {
  expect @send(batch(after_change, [result])).status() == 201
}

pub fn Bench.record_four_passes(self) {
  expect @send(batch(0, four_passes)).body == `{"recorded":4}`
}

pub fn Bench.withdraw(self, id: Str) -> Reply { @lead.post("{@path}/withdrawals", withdrawal(id)) }

pub fn Bench.propose(self, proposal: Str) -> Reply { @engineer.post("{@path}/plans", proposal) }

// A plan from history, which proposes this list of changes.
pub fn Bench.plan(self, changes: Str = "[]") -> Reply {
  @propose(`{"title":"Next","from_history":true,"changes":` + changes + "}")
}

// One result's verdict in such a plan, with the change that's blamed.
pub fn Bench.verdict(self, id: Str, changes: Str = "[]") -> Text {
  results = report_of(@plan(changes)).details.results
  judged = results.first_where(it => it.id == id) else panic("the plan leaves out that result")
  var verdict = copy judged.verdict
  if judged.invalidated_by_adopted is some(number) { verdict.add(" by adopted {number}") }
  if judged.invalidated_by is some(at) { verdict.add(" by proposed {at}") }
  verdict
}

// The status in a line, such as "1 test, 6 hours, x open" or "0 tests, 0 hours, qualified".
pub fn Bench.status(self) -> Text {
  ShownStatus { summary, open_failures, qualified } = status_of(@get("status"))
  hours = summary.bench_hours.text().without_trailing_zeros()
  var line = "{summary.tests.with_noun("test", "tests")}, {hours} hours"
  for id in open_failures { line.add(", {id} open") }
  if qualified { line.add(", qualified") }
  line
}
