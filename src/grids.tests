// Whole plans and statuses for large, regular matrices. The factors are f0, f1 and so on, each has
// the values v0, v1 and so on, and all hours are 1.
import ./core/obstacles { Obstacle }
import ./definition { Definition, Group, Name, NamedRules, Selection, StatedHours, Values }
import ./history { History, PastResult }
import ./report { Report }
import ./status { Status }

fn grid(factor_count: Size, value_count: Size) -> Definition {
  var values = Map<Name, StatedHours>(), factors = Map<Name, Values>()
  for value in 0..value_count { values["v{value}"] = 1 }
  for factor in 0..factor_count { factors["f{factor}"] = values }

  var change_kinds = Map<Name, NamedRules>()
  change_kinds["label"] = []
  Definition { name: "Grid", factors, base_hours: 1, change_kinds }
}

fn values_where(count: Size, is_wanted: fn(Int) -> Bool) -> List<Name> {
  var names = List<Name>()
  for value in 0..count {
    if is_wanted(value) { names.push("v{value}") }
  }

  names
}

// From `first` on, each factor is tied to the next. A value's family is its number modulo their
// count.
fn tied_grid(factors: Size, values: Size, families: Size, first: Size = 0) -> Definition {
  var made = grid(factors, values)
  for factor in first..factors - 1 {
    for family in 0..families {
      var combination: Selection = Map()
      combination["f{factor}"] = values_where(values, value => value % families == family)
      combination["f{factor + 1}"] = values_where(values, value => value % families != family)
      made.forbidden.push(combination)
    }
  }

  made
}

// Plans from an empty history, passes that plan's tests, and plans again.
fn expect_qualifies(definition: Definition, planned: Int, forbidden: Int, impossible: Int) {
  first = Report(definition, History { results: [] })
  expect first.summary.planned_pairs == planned
  tests = first.details.tests
  history = History {
    results: List.filled_by(tests.size, at => {
      PastResult { id: "p{at}", configuration: tests[at].configuration, outcome: :passed }
    }),
  }

  second = Report(definition, history)
  for unresolved in [first.details.unresolved, second.details.unresolved] {
    expect Obstacle.all.map(reason => unresolved.count(gap => gap.reason == reason))
      == [forbidden, impossible, 0, 0]
  }

  expect second.summary.tests == 0 and Status(definition, history).qualified
}

test "a drive whose five factors are tied qualifies once its plan has passed" {
  expect_qualifies(tied_grid(5, 30, 2), 4_500, 1_800, 2_700)
}

test "a drive with ten or twenty tied factors qualifies once its plan has passed" {
  expect_qualifies(tied_grid(10, 15, 3), 3_375, 1_350, 5_400)
  expect_qualifies(tied_grid(20, 15, 3), 14_250, 2_850, 25_650)
}

test "a drive with a retired family qualifies once its plan has passed" {
  var definition = tied_grid(20, 15, 3, first: 15), retired: Selection = Map()
  retired["f19"] = ["v0", "v3", "v6", "v9", "v12"]
  definition.forbidden.push(retired)
  expect_qualifies(definition, 35_375, 1_975, 5_400)
}

// The factors go in twos. In each, the first one's v0 only goes with the second one's.
fn grid_of_twos(factors: Size, values: Size) -> Definition {
  var made = grid(factors, values), groups = List<Group>()
  for factor in 0..factors by 2 {
    var combination: Selection = Map()
    combination["f{factor}"] = ["v0"]
    combination["f{factor + 1}"] = values_where(values, value => value > 0)
    groups.push(combination.keys())
    made.forbidden.push(combination)
  }

  Definition { ..made, required: groups }
}

fn expect_compact(definition: Definition, most_tests: Int) {
  Report { summary, details } = Report(definition, History { results: [] })
  expect summary.tests <= most_tests
  expect details.unresolved.all(gap => gap.reason is :forbidden)
}

test "forbidden pairs don't make a large plan long" {
  expect_compact(grid_of_twos(10, 10), 100)
  expect_compact(grid_of_twos(20, 15), 225)
  expect_compact(Definition { ..grid_of_twos(20, 15), required: none }, 520)
}
