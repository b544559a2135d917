import ./samples { matrix_of, pair_of, pattern_of }

test "the required pairs are those of factors that share a group" {
  everything = matrix_of([2, 3, 1])
  expect everything.required_pairs().size == 6 + 2 + 3

  grouped = Matrix { ..everything, groups: [[2, 0], [0, 2]] }
  expect grouped.required_pairs() == [pair_of((0, 0), (2, 0)), pair_of((0, 1), (2, 0))]
}

test "a configuration is forbidden only if it has the whole combination" {
  matrix = matrix_of([2, 2, 2], [pattern_of([(0, 1), (2, 0)])])
  expect matrix.forbids([1, 0, 0]) and matrix.forbids([1, 1, 0])
  expect not matrix.forbids([1, 0, 1]) and not matrix.forbids([0, 0, 0])
}

test "a test takes the base hours and those of each of its values" {
  expect matrix_of([3, 3, 3]).hours([2, 0, 1]) == 4
}
