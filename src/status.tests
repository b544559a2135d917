import json
import random
import ./definition { Selection, Settings, StatedHours }
import ./history { PastResult }
import ./model

// A random history, and then a pass of every configuration after its last change, so that the drive
// is often qualified. A few of those are left out.
fn nearly_done(edit rng: random.Rng, definition: Definition) -> History {
  var history = History { ..model.any_history(edit rng, definition, 8), proposed: [] }
  for at, configuration in model.every_configuration(definition) {
    if rng.below(12) == 0 { continue }
    after_change = history.adopted.size
    history.results.push(PastResult { id: "p{at}", configuration, outcome: :passed, after_change })
  }

  history
}

test "a status agrees with the model" (seed: u64, is_nearly_done: Bool) {
  var rng = random.new(seed)
  definition = model.any_definition(edit rng)
  history = if is_nearly_done {
    nearly_done(edit rng, definition)
  } else {
    History { ..model.any_history(edit rng, definition), proposed: [] }
  }

  status = Status(definition, history)
  open = history.results.filter(earlier => model.is_open_failure(definition, history, earlier))
  expect status.open_failures == open.map(earlier => earlier.id)
  expect status.summary == Report(definition, history).summary
  if model.is_qualified(definition, history) {
    expect status.qualified
  } else {
    expect not status.qualified
  }
}

test "a drive that has passed nothing isn't qualified, even if nothing can be tested" {
  definition = json.decode<Definition>(
    `{"name":"None","base_hours":1,"factors":{"size":{"4":0},"bus":{"ata":0}},`
      + `"forbidden":[{"size":["4"]}],"change_kinds":{"label":[]}}`
  )

  status = Status(definition, History { results: [] })
  expect status.summary.tests == 0 and not status.qualified
}

// Only the two modes have to be tested. In the hard one, no two of these factors may have the same
// value, and there's one value too few. The search can only show that by trying every order.
fn is_puzzle_qualified(count: Size) -> Bool {
  var definition = json.decode<Definition>(
    `{"name":"Puzzle","base_hours":1,"factors":{"mode":{"easy":0,"hard":0},"bus":{"ata":0}},`
      + `"required":[["mode","bus"]],"change_kinds":{"label":[]}}`
  )

  var configuration = json.decode<Settings>(`{"mode":"easy","bus":"ata"}`)
  var values = Map<Name, StatedHours>()
  for value in 1..count { values["v{value}"] = 0 }
  for one in 0..count {
    definition.factors["f{one}"] = values
    configuration["f{one}"] = "v1"
    for other in 0..one {
      for value, _ in values {
        var combination: Selection = Map()
        combination["mode"] = ["hard"]
        for factor in [one, other] { combination["f{factor}"] = [value] }
        definition.forbidden.push(combination)
      }
    }
  }

  pass = PastResult { id: "a", configuration, outcome: :passed }
  status = Status(definition, History { results: [pass] })
  expect status.summary is Summary { tests: 0, covered_pairs: 1, unresolved_pairs: 1, .. }
  status.qualified
}

test "an impossible pair doesn't stop qualification, but one that the search gave up on does" {
  expect is_puzzle_qualified(3) and not is_puzzle_qualified(10)
}

// The history's results and changes are from two revisions, and the status is made under a third.
test "a revision changes which failures are open only by what it forbids" (seed: u64) {
  var rng = random.new(seed)
  before = Definition { ..model.any_definition(edit rng), forbidden: [] }
  (history, after) = (nearly_done(edit rng, before), model.any_definition(edit rng))
  set_aside =
    history.results.filter(it => model.is_forbidden(after, it.configuration)).map(it => it.id)
  expect Status(after, history).open_failures
    == Status(before, history).open_failures.filter(id => not set_aside.has(id))
}

const groups = """
  \{"name": "Groups", "base_hours": 10,
    "factors": \{"firmware": \{"1.8": 0, "1.9": 0, "2.0": 0, "2.1": 0},
      "workload": \{"read": 0, "write": 0, "mixed": 0, "trim": 0},
      "capacity": \{"4TB": 0, "8TB": 0, "12TB": 0, "16TB": 0},
      "adapter": \{"sata": 0, "sas": 0, "nvme": 0, "usb": 0},
      "temperature": \{"0C": 0, "25C": 0, "40C": 0, "60C": 0},
      "enclosure": \{"rack": 0, "tower": 0, "nas": 0, "fanless": 0}},
    "required": [["firmware", "workload"], ["capacity", "adapter"], ["temperature", "enclosure"]],
    "forbidden": [\{"capacity": ["16TB"], "adapter": ["sata", "nvme", "usb"]},
      \{"temperature": ["60C"], "enclosure": ["tower", "nas", "fanless"]}],
    "change_kinds": \{"label": []}}
  """

test "forbidden pairs don't stop three groups from sharing their tests" {
  summary = Status(json.decode<Definition>(groups), History { results: [] }).summary
  expect summary is Summary { tests: 16, planned_pairs: 42, unresolved_pairs: 6, .. }
  expect summary.bench_hours == 160
}
