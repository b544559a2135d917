// A small, realistic matrix for the tests to share.
pub const atlas = """
  \{
    "name": "Atlas",
    "base_hours": 2,
    "factors": \{
      "capacity": \{"4TB": 1, "16TB": 4},
      "firmware": \{"1.9": 0, "2.0": 0},
      "adapter": \{"sata": 0, "sas": 0.5},
      "workload": \{"read": 3, "write": 6}
    },
    "forbidden": [\{"capacity": ["16TB"], "adapter": ["sata"]}],
    "change_kinds": \{
      "label": [],
      "write_path": [\{"when": \{"workload": ["write"]}, "narrowed_by": ["firmware"]}],
      "new_heads": [\{}]
    }
  }
  """

// A proposal for it, with a result for each verdict.
pub const cache_fix = """
  \{
    "title": "Fix the write cache",
    "changes": [\{"kind": "label"}, \{"kind": "write_path", "affects": \{"firmware": ["2.0"]}}],
    "results": [
      \{"id": "a", "outcome": "passed", "configuration":
        \{"workload": "write", "capacity": "4TB", "firmware": "1.9", "adapter": "sata"}},
      \{"id": "b", "outcome": "passed", "configuration":
        \{"capacity": "4TB", "firmware": "2.0", "adapter": "sata", "workload": "write"}},
      \{"id": "c", "outcome": "failed", "configuration":
        \{"capacity": "16TB", "firmware": "2.0", "adapter": "sas", "workload": "read"}},
      \{"id": "d", "outcome": "passed", "configuration":
        \{"capacity": "16TB", "firmware": "2.0", "adapter": "sas", "workload": "read"}},
      \{"id": "e", "outcome": "passed", "configuration":
        \{"capacity": "16TB", "firmware": "1.9", "adapter": "sata", "workload": "read"}},
      \{"id": "f", "outcome": "passed", "configuration":
        \{"capacity": "4TB", "firmware": "1.0", "adapter": "sas", "workload": "read"}}
    ]
  }
  """
