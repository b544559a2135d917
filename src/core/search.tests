import ./samples { matrix_of, pair_of, pattern_of, positions, trap }

// Looks for the first two factors' first values, and prefers low values for the others.
fn find_first(matrix: Matrix, take patience: Patience = Patience {}) -> Outcome {
  find(
    matrix,
    Partners(matrix),
    pair_of((0, 0), (1, 0)),
    edit patience,
    _ => true,
    (_, _, setting) => (setting.value, 0, 0),
  )
}

test "each factor gets its best allowed value" {
  expect find_first(matrix_of([2, 2, 3])) == :found([0, 0, 0])
  expect find_first(matrix_of([2, 2, 3], [pattern_of([(0, 0), (1, 0), (2, 0)])]))
    == :found([0, 0, 1])
}

test "the search gets out of a dead end, by starting over or by backing up" {
  patience = each(Patience {}, Patience { backtracks_left: 0 }, Patience { restarts_left: 0 })
  expect find_first(trap(), patience) == :found([0, 0, 1, 0, 0])
}

test "a forbidden pair is told from one that can't be completed" {
  expect find_first(matrix_of([2, 2, 2], [pattern_of([(0, 0), (1, 0)])])) == :blocked(:forbidden)

  pincers = [pattern_of([(0, 0), (2, 0)]), pattern_of([(1, 0), (2, 1)])]
  expect find_first(matrix_of([2, 2, 2], pincers)) == :blocked(:impossible)
}

test "many unrelated factors don't hide that a pair is impossible" {
  sizes = List.filled(18, Size(10)) + [2, 2]
  chain = [
    pattern_of([(0, 0), (18, 0)]),
    pattern_of([(18, 1), (19, 0)]),
    pattern_of([(19, 1), (1, 0)]),
  ]
  patience = each(Patience {}, Patience { restarts_left: 0 })
  expect find_first(matrix_of(sizes, chain), patience) == :blocked(:impossible)

  // The pair's partners don't show this one.
  mixes = positions(4).map(mix => pattern_of([(0, 0), (1, 0), (18, mix / 2), (19, mix % 2)]))
  expect find_first(matrix_of(sizes, mixes), patience) == :blocked(:impossible)
}

test "a search that runs out of patience doesn't call the pair impossible" {
  expect find_first(trap(), Patience { restarts_per_pair: 0, backtracks_per_pair: 0 })
    == :blocked(:search_limit)

  // Each is just enough to get out of the trap once.
  var patience = each(
    Patience { restarts_left: 0, backtracks_left: 3 },
    Patience { restarts_left: 2, backtracks_left: 0 },
  )
  for expected in [Outcome.found([0, 0, 1, 0, 0]), :blocked(:search_limit)] {
    expect find(
      trap(),
      Partners(trap()),
      pair_of((0, 0), (1, 0)),
      edit patience,
      _ => true,
      (_, _, _) => (0, 0, 0),
    ) == expected
  }

  expect find_first(matrix_of([2, 2, 2]), patience) == :found([0, 0, 0])
}
