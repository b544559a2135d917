import json
import random
import ./definition { Definition, Selection, Settings }
import ./lab { lab }
import ./model
import ./proposal { NamedChange }

// The first change to outdate one pass, when a label and then a fix to 2.0's writes, twice, have
// been adopted.
fn pass_outdated_by(configuration: Str, after_change: Size) -> Size? {
  definition = Frozen.of(json.decode<Definition>(lab))
  affects = json.decode<Selection>(`{"firmware":["2.0"],"adapter":["sas"]}`)
  kinds: List<Name> = ["label", "write_path", "write_path"]
  adopted =
    kinds.map(kind => Adopted { change: Frozen.of(NamedChange { kind, affects }), definition })

  earlier = PastResult {
    id: "a",
    configuration: json.decode<Settings>(configuration),
    outcome: :passed,
    after_change,
  }

  outdated_by(History { adopted, results: [earlier] }, [true])[0]
}

test pass_outdated_by {
  `{"firmware":"2.0","workload":"write","adapter":"sata"}`, 0 => 2
  `{"firmware":"2.0","workload":"write","adapter":"sata"}`, 1 => 2
  `{"firmware":"2.0","workload":"write","adapter":"sata"}`, 2 => 3
  `{"firmware":"2.0","workload":"write","adapter":"sata"}`, 3 => none
  `{"firmware":"1.9","workload":"write","adapter":"sas"}`, 0  => none
  `{"firmware":"2.1","workload":"write","adapter":"sas"}`, 0  => none
  `{"firmware":"2.0","workload":"read","adapter":"sas"}`, 0   => none
  `{"firmware":"2.0","job":"read"}`, 0                        => 2
  `{"firmware":"1.9","job":"write"}`, 0                       => none
  `{"release":"1.9","workload":"write"}`, 0                   => 2
}

test "each result is outdated by the change that the model finds" (seed: u64) {
  var rng = random.new(seed)
  latest = model.any_definition(edit rng)
  history = model.any_history(edit rng, latest, 150)
  wanted = history.results.map(_ => rng.below(8) > 0)
  firsts = outdated_by(history, wanted)
  for at, earlier in history.results {
    expect firsts[at] == if wanted[at] { model.outdated_by(history, earlier) } else { none }
  }
}
