import ./samples { matrix_of, pair_of }

test "a pair is covered only once" {
  var backlog = Backlog(matrix_of([2, 2, 2]).required_pairs())
  expect backlog.cover([0, 0, 0]).size == 3
  expect backlog.cover([0, 0, 1]) == [pair_of((0, 0), (2, 1)), pair_of((1, 0), (2, 1))]
  expect backlog.cover([0, 0, 1]).is_empty()
}

test "a setting's gain counts only the pairs that are left, and that the draft can still have" {
  var backlog = Backlog(matrix_of([2, 2, 2, 3]).required_pairs())
  draft: Draft = [0, none, 0, none]
  setting = Setting { factor: 1, value: 0 }
  var choices: Choices = [BitSet.of([0]), BitSet.of([0, 1]), BitSet.of([0]), BitSet.of([0, 1, 2])]
  expect backlog.gain(draft, choices, setting) == Gain { now: 2, later: 3 }

  _ = backlog.cover([0, 0, 1, 0])
  expect backlog.gain(draft, choices, setting) == Gain { now: 1, later: 2 }

  choices[3].remove(1)
  expect backlog.gain(draft, choices, setting) == Gain { now: 1, later: 1 }
}
