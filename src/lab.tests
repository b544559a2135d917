// A matrix like Mini that also has temperatures, and whose adapters take different hours.
import ./mini { Bench, with_mini }

pub const lab = """
  \{"name": "Lab", "base_hours": 1,
    "factors": \{"firmware": \{"1.9": 0, "2.0": 0}, "workload": \{"read": 2, "write": 5},
      "adapter": \{"sata": 0, "sas": 1, "usb": 3}, "temperature": \{"25C": 0, "60C": 2}},
    "required": [["firmware", "workload"]],
    "change_kinds": \{"label": [],
      "write_path": [\{"when": \{"workload": ["write"]}, "narrowed_by": ["firmware"]}]}}
  """

pub const four_passes = [
  "a passed 1.9 read sata",
  "b passed 1.9 write sata",
  "c passed 2.0 read sata",
  "d passed 2.0 write sata",
]

pub fn at_25c(results: Str) -> Text {
  results.replace(`},"outcome"`, `,"temperature":"25C"},"outcome"`)
}

pub fn with_lab(scene: fn(Bench)) {
  with_mini(bench => {
    scene(Bench { ..bench, path: "/matrices/{bench.lead.post("/matrices", lab).text_at("id")}" })
  })
}

pub fn forbidding(combination: Str) -> Text {
  lab.replace(`"required"`, `"forbidden": [` + combination + `], "required"`)
}
