import ./samples { matrix_of, pair_of, pattern_of }

test "one swap can allow another" {
  matrix = matrix_of([2, 2, 2, 2], [pattern_of([(2, 0), (3, 1)])])
  expect quickened(matrix, Backlog([pair_of((0, 1), (1, 1))]), [1, 1, 1, 1]) == [1, 1, 0, 0]
}

test "a value is kept once a swap gives it a new pair" {
  backlog = Backlog([pair_of((0, 1), (1, 1)), pair_of((2, 0), (3, 1))])
  expect quickened(matrix_of([2, 2, 2, 2]), backlog, [1, 1, 1, 1]) == [1, 1, 0, 1]
}
