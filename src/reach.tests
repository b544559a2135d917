import json
import random
import ./definition { Selection, Settings, StatedHours, Values }
import ./mini { mini }
import ./model
import ./proposal { NamedChange }

// The first change to reach one result, when a label and then a fix to 2.0's writes, twice, have
// been adopted.
fn first_change(configuration: Str, after_change: Size) -> Size? {
  definition = Frozen.of(json.decode<Definition>(mini))
  affects = json.decode<Selection>(`{"firmware":["2.0"],"adapter":["sas"]}`)
  kinds: List<Name> = ["label", "write_path", "write_path"]
  adopted =
    kinds.map(kind => Adopted { change: Frozen.of(NamedChange { kind, affects }), definition })

  earlier = PastResult {
    id: "a",
    configuration: json.decode<Settings>(configuration),
    outcome: :passed,
    after_change,
  }

  // The latest revision has just that configuration.
  var latest = copy definition.value
  latest.factors = Map.of_pairs(earlier.configuration.map((factor, value) => {
    values: Values = Map.of_pairs([(value, StatedHours(0))])
    (factor, values)
  }))

  first_changes(latest, History { adopted, results: [earlier] })[0]
}

test first_change {
  `{"firmware":"2.0","workload":"write","adapter":"sata"}`, 0 => 2
  `{"firmware":"2.0","workload":"write","adapter":"sata"}`, 1 => 2
  `{"firmware":"2.0","workload":"write","adapter":"sata"}`, 2 => 3
  `{"firmware":"2.0","workload":"write","adapter":"sata"}`, 3 => none
  `{"firmware":"1.9","workload":"write","adapter":"sas"}`, 0  => none
  `{"firmware":"2.1","workload":"write","adapter":"sas"}`, 0  => none
  `{"firmware":"2.0","workload":"read","adapter":"sas"}`, 0   => none
  `{"firmware":"2.0","job":"read"}`, 0                        => 2
  `{"firmware":"1.9","job":"write"}`, 0                       => none
  `{"release":"1.9","workload":"write"}`, 0                   => 2
}

test "each result's first change is the one that the model finds" (seed: u64) {
  var rng = random.new(seed)
  latest = model.any_definition(edit rng)
  history = model.any_history(edit rng, latest, 150)
  (firsts, current) = (first_changes(latest, history), model.every_configuration(latest))
  for at, earlier in history.results {
    expect firsts[at]
      == if current.has(earlier.configuration) {
        model.first_change(history, earlier)
      } else {
        none
      }
  }
}
