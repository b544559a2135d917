// A small, realistic matrix for the tests to share.
pub const atlas = """
  \{
    "name": "Atlas",
    "base_hours": 2,
    "factors": \{
      "capacity": \{"4TB": 1, "16TB": 4},
      "firmware": \{"1.9": 0, "2.0": 0},
      "adapter": \{"sata": 0, "sas": 0.5},
      "workload": \{"read": 3, "write": 6}
    },
    "forbidden": [\{"capacity": ["16TB"], "adapter": ["sata"]}],
    "change_kinds": \{
      "label": [],
      "write_path": [\{"when": \{"workload": ["write"]}, "narrowed_by": ["firmware"]}],
      "new_heads": [\{}]
    }
  }
  """
