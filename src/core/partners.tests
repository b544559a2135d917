import ./samples { matrix_of, pair_of, pattern_of, trap }

test "values that clash only through other factors aren't partners" {
  chain = [pattern_of([(0, 0), (2, 0)]), pattern_of([(2, 1), (3, 0)]), pattern_of([(3, 1), (1, 0)])]
  partners = Partners(matrix_of([2, 2, 2, 2], chain))
  expect not partners.has(pair_of((0, 0), (1, 0))) and partners.has(pair_of((0, 0), (1, 1)))
}

test "longer combinations part a pair if they leave a factor with no value" {
  pincers = [pattern_of([(0, 0), (1, 0), (2, 0)]), pattern_of([(0, 0), (1, 0), (2, 1)])]
  expect not Partners(matrix_of([2, 2, 2], pincers)).has(pair_of((0, 0), (1, 0)))
  expect Partners(trap()).has(pair_of((0, 0), (2, 0)))
}

test "a value that needs a forbidden one has no partner, and nor has a value that needs that one" {
  chain = [pattern_of([(0, 0), (1, 1)]), pattern_of([(1, 0), (2, 1)])]
  pair = pair_of((each(0, 1, 2), 0), (3, 0))
  expect Partners(matrix_of([2, 2, 2, 1], chain)).has(pair)
  expect not Partners(matrix_of([2, 2, 2, 1], chain[..] + [pattern_of([(2, 0)])])).has(pair)
}

test "a clash that's first seen from one of its values is then known to both" {
  chain = [pattern_of([(0, 0), (2, 0)]), pattern_of([(2, 1), (1, 0)])]
  matrix = matrix_of([2, 2, 2], chain)
  Pair { first, second } = pair_of((0, 0), (1, 0))
  expect not choices_beside(matrix, first)[1].has(0) and choices_beside(matrix, second)[0].has(0)
  expect not Partners(matrix).lists(second, first)
}

test "choices that are sure to be forbidden leave a factor with no value" {
  var choices: Choices = [BitSet.of([0]), BitSet.of([1])]
  narrow(edit choices, [pattern_of([(0, 0), (1, 1)])])
  expect choices.any(values => values.is_empty())
}
