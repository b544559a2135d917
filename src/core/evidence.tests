import bitset { BitSet }
import ./samples { matrix_of, pattern_of }

fn pass(take configuration: Configuration) -> Result { Result { configuration, passed: true } }

fn failure(take configuration: Configuration) -> Result { Result { configuration, passed: false } }

fn verdicts(changes: [Change], results: [Result]) -> List<Verdict> {
  matrix = matrix_of([3, 3], [pattern_of([(0, 2), (1, 2)])])
  results.map(result => judge(matrix, changes, results, result))
}

test "a result that failed, is forbidden or is outside the matrix doesn't count" {
  results = [
    pass([0, 0]),
    failure([0, 1]),
    pass([2, 2]),
    Result { configuration: none, passed: true },
  ]
  expect verdicts([], results) == [:valid, :failed, :forbidden, :not_in_matrix]
}

test "a pass doesn't count beside a failure of the same configuration, in either order" {
  expect verdicts([], [pass([0, 0]), failure([0, 0]), pass([0, 0])])
    == [:contradicted, :failed, :contradicted]
}

test "any rule of any change invalidates a result" {
  rules: List<Rule> = [Rule { when: pattern_of([(0, 1)]) }, Rule { when: pattern_of([(1, 1)]) }]
  changes = [Change { rules: [] }, Change { rules }]
  expect verdicts(changes, [pass([0, 0]), pass([1, 0]), pass([0, 1])])
    == [:valid, :invalidated_by(1), :invalidated_by(1)]
}

test "a result that several verdicts fit gets the first, and the first change is blamed" {
  changes = [Change { rules: [] }, Change { rules: [Rule {}] }, Change { rules: [Rule {}] }]
  outside = Result { configuration: none, passed: false }
  expect verdicts(changes, [outside, failure([2, 2]), pass([2, 2]), failure([0, 0]), pass([0, 0])])
    == [:failed, :failed, :forbidden, :failed, :invalidated_by(1)]
}

test "a change narrows a rule only by the factors that the rule allows" {
  rules: List<Rule> = [Rule { narrowed_by: [0] }]
  results = [pass([0, 0]), pass([1, 0])]
  (first, second) = (
    Condition { factor: 0, values: BitSet.of([1]) },
    Condition { factor: 1, values: BitSet.of([1]) },
  )
  expect verdicts([Change { rules, affects: [first] }], results) == [:valid, :invalidated_by(0)]
  expect verdicts([Change { rules, affects: [second] }], results)
    == [:invalidated_by(0), :invalidated_by(0)]
  expect verdicts([Change { rules }], results) == [:invalidated_by(0), :invalidated_by(0)]
}

test "a failure that's withdrawn or addressed contradicts nothing" {
  expect verdicts([], [Result { ..failure([0, 0]), is_withdrawn: true }, pass([0, 0])])
    == [:withdrawn, :valid]
  expect verdicts([], [Result { ..failure([0, 0]), outdated_by: 1 }, pass([0, 0])])
    == [:failed, :valid]
}

test "an adopted change is blamed before a proposed one, but after a forbidden combination" {
  results = [pass([0, 0]), pass([2, 2])].map(result => Result { ..result, outdated_by: 3 })
  expect verdicts([Change { rules: [Rule {}] }], results) == [:outdated_by(3), :forbidden]
}
