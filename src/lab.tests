// Lab, a small matrix that has a history worth judging, and the JSON of its changes and results.
import json

pub const lab = """
  \{"name": "Lab", "base_hours": 1,
    "factors": \{"firmware": \{"1.9": 0, "2.0": 0}, "workload": \{"read": 2, "write": 5},
      "adapter": \{"sata": 0, "sas": 1, "usb": 3}, "temperature": \{"25C": 0, "60C": 2}},
    "required": [["firmware", "workload"]],
    "change_kinds": \{"label": [],
      "write_path": [\{"when": \{"workload": ["write"]}, "narrowed_by": ["firmware"]}]}}
  """

// Lab with one forbidden combination.
pub fn forbidding(combination: Str) -> Text {
  lab.replace(`"required"`, `"forbidden": [` + combination + `], "required"`)
}

pub const the_fix = `{"title":"Fix the cache","kind":"write_path","affects":{"firmware":["2.0"]}}`
pub const fix_proposed = `[{"kind":"write_path","affects":{"firmware":["2.0"]}}]`
pub const new_label = `{"title":"New label","kind":"label"}`
pub const label_proposed = `[{"kind":"label"}]`

pub const four_passes: List<Text> = [
  "a passed 1.9 read sata 25C",
  "b passed 1.9 write sata 25C",
  "c passed 2.0 read sata 25C",
  "d passed 2.0 write sata 25C",
]

const lab_factors = "firmware workload adapter temperature"

// Writes a result such as "a passed 1.9 read sata 25C" as JSON. Its id and its outcome are followed
// by a value for each of the factors.
fn result_json(result: Str, factors: Str) -> Text {
  (words, names) = (result.words().list(), factors.words().list())
  expect words.size == 2 + names.size
  configuration = Map.of_pairs(List.filled_by(names.size, at => ("{names[at]}", "{words[2 + at]}")))
  json.object()
    .put("id", words[0])
    .put("configuration", configuration)
    .put("outcome", words[1])
    .finish()
}

pub fn results_json(results: [Text], factors: Str = lab_factors) -> Text {
  "[{results.map(result => result_json(result, factors)).join(",")}]"
}

pub fn batch(after_change: Int, results: [Text], factors: Str = lab_factors) -> Text {
  `{"after_change":` + "{after_change}" + `,"results":` + results_json(results, factors) + "}"
}
