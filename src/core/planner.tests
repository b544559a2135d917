import random { Rng }
import ./evidence { Rule }
import ./matrix { Pattern }
import ./samples {
  condition_of, matrix_of, no_patience, pair_of, pattern_of, positions, same_family, trap,
}

fn test_count(sizes: [Size]) -> Int { plan(matrix_of(sizes), [], []).tests.size }

// These would notice a greedy choice that got worse. The fewest possible are 4, 9, 20, 48, 100 and
// 15, which a greedy plan doesn't always reach.
test test_count {
  [2, 2, 2]         => 4
  [3, 3, 3, 3]      => 12
  [4, 3, 5, 3, 4]   => 21
  [6, 4, 8, 3, 5]   => 48
  [2, 2, 2, 10, 10] => 100
  [3; 13]           => 20
}

test "only what the valid results leave is planned" {
  results = [
    Result { configuration: [0, 0], passed: true },
    Result { configuration: [0, 1], passed: false },
    Result { configuration: [1, 0], passed: true },
    Result { configuration: [1, 1], passed: true },
  ]

  changes = [Change { rules: [Rule { when: pattern_of([(0, 1), (1, 1)]) }] }]
  made = plan(matrix_of([2, 2]), changes, results)
  expect made.credits.map(credit => credit.pairs.size) == [1, 0, 1, 0]
  expect made.tests == [
    Test { configuration: [0, 1], hours: 2, pairs: [pair_of((0, 0), (1, 1))] },
    Test { configuration: [1, 1], hours: 3, pairs: [pair_of((0, 1), (1, 1))] },
  ]
  expect made.hours() == 5
}

test "a factor with nothing to cover gets its quickest value" {
  var matrix = Matrix { ..matrix_of([2, 2, 3]), groups: [[0, 1]] }
  matrix.value_hours[2] = [9, 1, 5]
  expect plan(matrix, [], []).tests.map(planned => planned.configuration[2]) == [1, 1, 1, 1]
}

test "a slower value that was chosen for a pair, and then missed it, isn't kept" {
  // The two pairs that are left can't share a test, which shows only at the last factor.
  forbidden: List<Pattern> = [pattern_of([(0, 1), (1, 1), (3, 1)])]
  matrix = Matrix { ..matrix_of([2, 2, 2, 2], forbidden), groups: [[0, 1], [2, 3]] }
  passes: List<Configuration> = [[0, 0, 0, 0], [0, 1, 1, 0], [1, 0, 0, 1]]
  results = passes.map(configuration => Result { configuration, passed: true })
  expect plan(matrix, [], results).tests.map(planned => planned.configuration)
    == [[1, 1, 0, 0], [0, 0, 1, 1]]
}

test "with no patience at all, what needs no backing up is still planned" {
  matrix = matrix_of([2, 2, 2], [pattern_of([(0, 1), (1, 1)])])
  made = plan(matrix, [], [], patience: no_patience)
  expect made == plan(matrix, [], [])
  expect made.unresolved == [Gap { pair: pair_of((0, 1), (1, 1)), obstacle: :forbidden }]
}

test "a pair that the search gave up on isn't unresolved once a later test has it" {
  (matrix, first) = (trap(), pair_of((0, 0), (1, 0)))
  var backlog = Backlog(matrix.required_pairs())
  (_, blocked) = add_tests(matrix, matrix.required_pairs(), edit backlog, no_patience)
  expect blocked[0] == Gap { pair: first, obstacle: :search_limit }

  made = plan(matrix, [], [], patience: no_patience)
  expect made.tests.any(planned => planned.pairs.has(first))
  expect made.unresolved.filter(gap => gap.obstacle is :search_limit).map(gap => gap.pair)
    == [pair_of((0, 0), (2, 0)), pair_of((2, 0), (3, 0))]
}

test "the pairs of a plan share one allowance of dead ends" {
  // The first pair uses up the three dead ends that are allowed, and a later pair needs more.
  made = plan(trap(), [], [], patience: Patience { restarts_left: 0, backtracks_left: 3 })
  expect made.tests[0].pairs.has(pair_of((0, 0), (1, 0)))
  expect made.unresolved.has(Gap { pair: pair_of((0, 0), (2, 0)), obstacle: :search_limit })
}

test "if nothing is allowed, every pair is unresolved" {
  made = plan(matrix_of([1, 1, 1], [pattern_of([(2, 0)])]), [], [])
  expect made.tests.is_empty() and made.hours() == 0
  expect made.unresolved.map(gap => gap.obstacle) == [:impossible, :forbidden, :forbidden]
}

test "many impossible pairs don't cost the others their tests" {
  // The drive, its firmware and the adapter each have to suit the last factor, their interface.
  sizes: List<Size> = [60, 60, 60, 10, 30, 3]
  forbidden = positions(3).flat_map(factor => same_family(sizes, 5, factor, 3))
  unresolved = plan(matrix_of(sizes, forbidden), [], []).unresolved
  expect Obstacle.all.map(obstacle => unresolved.count(gap => gap.obstacle == obstacle))
    == [3 * 60 * 2, 3 * 60 * 40, 0, 0]
}

test "no test uses an unavailable value, even where the others take longer" {
  matrix = Matrix { ..matrix_of([2, 2, 3, 2]), groups: [[0, 1]] }
  made = plan(matrix, [], [], [condition_of(2, [0, 1]), condition_of(3, [0])])
  expect made.tests.map(planned => planned.configuration)
    == [[0, 0, 2, 1], [0, 1, 2, 1], [1, 0, 2, 1], [1, 1, 2, 1]]
  expect made.unresolved.is_empty()
}

test "a pass on an unavailable value still counts, and that value's other pairs have to wait" {
  results = [Result { configuration: [0, 1], passed: true }]
  made = plan(matrix_of([2, 2]), [], results, [condition_of(1, [1])])
  expect made.credits == [Credit { verdict: :valid, pairs: [pair_of((0, 0), (1, 1))] }]
  expect made.tests.map(planned => planned.configuration) == [[0, 0], [1, 0]]
  expect made.unresolved == [Gap { pair: pair_of((0, 1), (1, 1)), obstacle: :unavailable }]
}

test "a slower value isn't chosen for the sake of a pair that has to wait" {
  matrix = Matrix { ..matrix_of([2, 2, 2, 2]), groups: [[0, 1], [2, 3]] }
  passes: List<Configuration> = [[0, 0, 0, 0], [0, 1, 1, 0], [1, 0, 0, 1]]
  results = passes.map(configuration => Result { configuration, passed: true })
  made = plan(matrix, [], results, [condition_of(3, [1])])
  expect made.tests.map(planned => planned.configuration) == [[1, 1, 0, 0]]
  expect made.unresolved == [Gap { pair: pair_of((2, 1), (3, 1)), obstacle: :unavailable }]
}

test "a pair that can only be completed with an unavailable value isn't called impossible" {
  matrix = Matrix { ..matrix_of([2, 1, 2], [pattern_of([(0, 1), (2, 1)])]), groups: [[0, 1]] }
  expect plan(matrix, [], [], [condition_of(2, [0])]).unresolved
    == [Gap { pair: pair_of((0, 1), (1, 0)), obstacle: :unavailable }]
}

test "a pair that's forbidden or impossible anyway keeps that reason" {
  pincers = [pattern_of([(0, 0), (2, 0)]), pattern_of([(1, 0), (2, 1)])]
  matrix = matrix_of([2, 2, 2], pincers)
  unresolved =
    plan(matrix, [], [], [each(condition_of(0, [0]), condition_of(2, [0, 1]))]).unresolved
  expect unresolved.filter(gap => gap.obstacle is not :unavailable)
    == plan(matrix, [], []).unresolved
}

test "if all of a factor's values are unavailable, every pair has to wait" {
  made = plan(matrix_of([2, 2, 2]), [], [], [condition_of(2, [0, 1])])
  expect made.tests.is_empty()
  expect made.unresolved.map(gap => gap.obstacle) == List.filled(12, Obstacle.unavailable)
}

test "a search that gives up doesn't blame what's unavailable" {
  // The first pair can be tested, but only by backing out of the third factor's quicker value.
  matrix = Matrix { ..matrix_of([2, 1, 2, 2, 2, 2], trap().forbidden), groups: [[0, 1]] }
  results = [Result { configuration: [1, 0, 0, 0, 0, 0], passed: true }]
  unavailable = [condition_of(each(1, 5), [0])]
  expect plan(matrix, [], results, unavailable, no_patience).unresolved
    == [Gap { pair: pair_of((0, 0), (1, 0)), obstacle: :search_limit }]
}

// A rule that names some values of one, two or all of these factors.
fn any_rule(edit rng: Rng, sizes: [Size], factors: [Size]) -> Pattern {
  var named = copy factors
  rng.shuffle(edit named)
  named.truncate(if rng.below(3) == 0 { 1 + rng.below(3) } else { 2 })
  conditions = named.map(factor => {
    condition_of(
      factor,
      List.filled_by(1 + rng.below(sizes[factor] - 1), _ => rng.below(sizes[factor])),
    )
  })

  Pattern { conditions }
}

// The factors go in threes, of which two are a group. No rule links one three to another, so
// there's no trade to get wrong, and the group with the most pairs left sets the number of tests.
test "each test takes a pair from every unrelated group that has one left" (seed: u64) {
  var rng = random.new(seed)
  sizes = List.filled_by(3 * (2 + rng.below(5)), _ => Size(2 + rng.below(5)))
  var factors = positions(sizes.size), matrix = Matrix { ..matrix_of(sizes), groups: [] }
  rng.shuffle(edit factors)
  for three in factors.chunks(3) {
    matrix.groups.push(copy three[..2])
    for _ in 0..rng.below(4) { matrix.forbidden.push(any_rule(edit rng, sizes, three)) }
  }

  results = List.filled_by(rng.below(10), _ => Result {
    configuration: sizes.map(size => rng.below(size)),
    passed: true,
  })

  unavailable =
    List.filled_by(rng.below(3), _ => condition_of(rng.below(sizes.size), [rng.below(2)]))
  expect_shared(plan(matrix, [], results, unavailable).tests, matrix.groups)
}

// No test skips a group that a later one has a pair of.
fn expect_shared(tests: [Test], groups: [List<Size>]) {
  for group in groups {
    is_skipped = tests.map(planned => not planned.pairs.any(pair => group.has(pair.first.factor)))
    expect is_skipped.is_sorted()
  }
}

// One factor of each group is tied to the next group's, so a test is all of one family.
test "each test takes a pair from every tied group that has one left of its family" (seed: u64) {
  var rng = random.new(seed)
  (count, families) = (2 + rng.below(5), 2 + rng.below(2))
  sizes = List.filled_by(2 * count, _ => Size(families + rng.below(5)))
  tied = positions(count).map(group => Size(2 * group + rng.below(2)))
  forbidden =
    positions(count - 1).flat_map(at => same_family(sizes, tied[at], tied[at + 1], families))
  groups = positions(sizes.size).chunks(2).map(two => copy two)
  tests = plan(Matrix { ..matrix_of(sizes, forbidden), groups }, [], []).tests
  for _, family in tests.group_by(planned => planned.configuration[tied[0]] % families) {
    expect_shared(family, groups)
  }
}
