import bitset { BitSet }
import ./atlas { atlas }

// Returns the field that's blamed once `good` is replaced by `bad`.
fn blamed(good: Str, bad: Str) -> Text? {
  definition = json.decode_strict<Definition>(atlas.replace(good, bad)) catch e { return e.path }
  definition.validate() catch e { return error.field_of(e) }
  none
}

test "names become positions" {
  definition = json.decode<Definition>(atlas)
  matrix = definition.matrix()
  expect matrix.groups == [[0, 1, 2, 3]] and matrix.hours([1, 0, 1, 0]) == 9.5
  expect matrix.forbids([1, 0, 0, 0]) and not matrix.forbids([1, 0, 1, 0])

  when = Pattern { conditions: [Condition { factor: 3, values: BitSet.of([1]) }] }
  expect definition.rules("write_path", "kind") == [Rule { when, narrowed_by: [1] }]
}

test blamed {
  "Atlas", "Borealis"                                      => none
  "Atlas", `At\nlas`                                       => "name"
  `["16TB"]`, `["16tb"]`                                   => "forbidden[0].capacity"
  `["16TB"]`, "[]"                                         => "forbidden[0].capacity"
  `"adapter": [`, `"adaptor": [`                           => "forbidden[0].adaptor"
  `"forbidden": [`, `"forbidden": [{}, `                   => "forbidden[0]"
  `["write"]`, `["writes"]`                                => "change_kinds.write_path[0].when.workload"
  `["firmware"]`, `["fw"]`                                 => "change_kinds.write_path[0].narrowed_by"
  `"name"`, `"required": [["capacity", "fw"]], "name"`     => "required[0]"
  `"name"`, `"required": [["adapter", "adapter"]], "name"` => "required[0]"
  `"name"`, `"required": [], "name"`                       => "required"
}
