// Credits the earlier results that still count, and then greedily adds tests for what's left.
import ./availability
import ./backlog { Backlog }
import ./evidence { Change, Result, Verdict }
import ./matrix { Condition, Configuration, Hours, Matrix, Pair, Setting, avoids, each_counts_once }
import ./obstacles { Obstacle }
import ./partners { Partners }
import ./search { Patience }
import ./thrift

// What became of an earlier result, and the pairs that it was the first to cover.
pub data Credit { verdict: Verdict, pairs: List<Pair> }

// A test to run. It's the first to cover each of its pairs, which is what justifies it.
pub data Test { configuration: Configuration, hours: Hours, pairs: List<Pair> }

pub data Gap { pair: Pair, obstacle: Obstacle }

pub data Plan {
  credits: List<Credit>,  // One for each earlier result, in their order.
  tests: List<Test>,
  unresolved: List<Gap>,
}

pub fn Plan.hours(self) -> Hours { @tests.sum(planned => planned.hours) }

// The pairs that a plan lists, wherever it lists them.
pub spec fn Plan.listed(self) -> [Pair] {
  @credits.flat_map(credit => credit.pairs)
    + @tests.flat_map(planned => planned.pairs)
    + @unresolved.map(gap => gap.pair)
}

// No test meets any of the `unavailable` conditions, though an earlier result may.
pub fn plan(
  matrix: Matrix,
  changes: [Change],
  results: [Result],
  unavailable: [Condition] = [],
  patience: Patience = Patience {},
) -> Plan {
  // No required pair goes missing.
  claim every pair: Pair {
    if matrix.requires(pair) {
      is_credited(result.credits, pair)
        or is_planned(result.tests, pair)
        or any gap in result.unresolved { gap.pair == pair }
    }
  }

  // Each required pair is listed once, and no other pair is listed.
  claim every pair: Pair { result.listed().count_of(pair) == Int(matrix.requires(pair)) }
  claim result.listed().size == matrix.required_pairs().size

  // A pair is credited only to a result that counts, and that has it.
  claim result.credits.size == results.size
  claim every at, credit in result.credits {
    every pair in credit.pairs {
      evidence.counts(matrix, changes, results, results[at]) and ran(results[at], pair)
    }
  }

  // Each result gets the verdict that it deserves, and only a valid one carries pairs.
  claim every at, credit in result.credits {
    evidence.deserves(matrix, changes, results, results[at], credit.verdict)
      and (credit.verdict is :valid or credit.pairs.is_empty())
  }

  // A required pair goes to the first result that counts and has it, if there is one.
  claim every at, credit in result.credits {
    every pair: Pair {
      credit.pairs.has(pair)
        == (matrix.requires(pair) and is_first_to_pass(matrix, changes, results, at, pair))
    }
  }

  // No test is forbidden, and each is justified.
  claim every planned in result.tests { is_sound(matrix, planned) }
  claim repeats_nothing(result.tests)
  claim every pair: Pair {
    if is_planned(result.tests, pair) {
      matrix.requires(pair) and not has_passed(matrix, changes, results, pair)
    }
  }

  // Nobody is sent to equipment that's unavailable.
  claim every planned in result.tests { avoids(planned.configuration, unavailable) }

  // A test takes the base hours, and those of each of its values.
  claim every planned in result.tests {
    planned.hours.units == matrix.hundredths(planned.configuration)
  }

  // Nobody is sent to slower equipment for no gain.
  claim every planned in result.tests {
    thrift.is_quickest(matrix, unavailable, planned.configuration, planned.pairs)
  }

  // Nobody is told that a pair can't be tested when it can, or that it only has to wait when it
  // never can.
  claim every gap in result.unresolved { is_explained(matrix, unavailable, gap) }

  // An unresolved pair is one that's required, and that nothing covers.
  claim every gap in result.unresolved {
    matrix.requires(gap.pair)
      and not has_passed(matrix, changes, results, gap.pair)
      and is_in_no_test(result.tests, gap.pair)
  }

  // The largest factors need the most tests, and the others' pairs can then ride along in those.
  required = matrix.required_pairs().sorted_by(pair => {
    -matrix.value_count(pair.first.factor) * matrix.value_count(pair.second.factor)
  })

  var backlog = Backlog(required)
  credits = credit_results(matrix, changes, results, edit backlog)
  runnable = availability.runnable(matrix, unavailable)
  (tests, blocked) = add_tests(runnable, required, edit backlog, patience)
  gaps = explain(matrix, unavailable, blocked, patience)
  prove every at, gap in gaps { is_explained(matrix, unavailable, gap) } by {
    two_looks_explain(matrix, unavailable, runnable, blocked[at], gap)
  }

  // A pair that the search gave up on may have turned up in a later test.
  unresolved = gaps.filter(gap => backlog.has(gap.pair))
  made = Plan { credits, tests, unresolved }

  prove every pair: Pair {
    made.unresolved.map(gap => gap.pair).has(pair) == backlog.has(pair)
  }

  proof each_counts_once(made.unresolved.map(gap => gap.pair))
  proof each_counts_once(required)
  prove is_permutation(made.listed(), required)
  made
}

fn credit_results(
  matrix: Matrix,
  changes: [Change],
  results: [Result],
  edit backlog: Backlog,
) -> List<Credit> {
  claim result.size == results.size
  claim every at, credit in result {
    every pair in credit.pairs {
      evidence.counts(matrix, changes, results, results[at]) and ran(results[at], pair)
    }
  }

  claim every at, credit in result {
    evidence.deserves(matrix, changes, results, results[at], credit.verdict)
      and (credit.verdict is :valid or credit.pairs.is_empty())
  }

  claim every at, credit in result {
    every pair: Pair {
      credit.pairs.has(pair)
        == ((old backlog).has(pair) and is_first_to_pass(matrix, changes, results, at, pair))
    }
  }

  claim every pair: Pair {
    if (old backlog).has(pair) { backlog.has(pair) or is_credited(result, pair) }
  }

  claim every pair: Pair {
    if backlog.has(pair) {
      (old backlog).has(pair) and not has_passed(matrix, changes, results, pair)
    }
  }

  claim every pair: Pair {
    result.flat_map(credit => credit.pairs).count_of(pair)
      == Int((old backlog).has(pair)) - Int(backlog.has(pair))
  }

  var credits = List<Credit>()
  for done, earlier in results {
    invariant credits.size == done

    invariant every pair: Pair {
      backlog.has(pair)
        == ((old backlog).has(pair)
          and every at in 0..done { not covers(matrix, changes, results, at, pair) })
    }

    verdict = evidence.judge(matrix, changes, results, earlier)
    pairs: List<Pair> = if verdict is :valid and earlier.configuration is some(configuration) {
      backlog.cover(configuration)
    } else {
      []
    }

    credits.push(Credit { verdict, pairs })
  }

  credits
}

// Builds a test around each required pair that's still in the backlog when its turn comes.
fn add_tests(
  matrix: Matrix,
  required: [Pair],
  edit backlog: Backlog,
  allowance: Patience,
) -> (List<Test>, List<Gap>) {
  proved require every pair in required { matrix.requires(pair) }
  proved require required.all_distinct(pair => pair)
  claim every planned in result.0 { is_sound(matrix, planned) }
  claim every planned in result.0 {
    planned.hours.units == matrix.hundredths(planned.configuration)
  }

  claim every planned in result.0 {
    thrift.is_quickest(matrix, [], planned.configuration, planned.pairs)
  }

  claim every gap in result.1 { matrix.requires(gap.pair) and is_explained(matrix, [], gap) }
  claim works_off(required, old backlog, backlog, result.0, result.1)

  partners = Partners(matrix)
  backlog.write_off(partners)
  var tests = List<Test>(), blocked = List<Gap>(), patience = allowance
  for done, seed in required {
    invariant every gap in blocked {
      any at in 0..done { required[at] == gap.pair }
    }

    invariant every pair: Pair {
      if backlog.has(pair) { is_in_no_test(tests, pair) }
    }

    // A pair that has had its turn, and is still not covered, has been reported.
    invariant every pair in required[..done] {
      if backlog.has(pair) {
        any gap in blocked { gap.pair == pair }
      }
    }

    if not backlog.has(seed) { continue }
    match find_greedily(matrix, partners, backlog, seed, edit patience) {
      :found(found) => {
        configuration = thrift.quickened(matrix, backlog, found)
        pairs = backlog.cover(configuration)
        tests.push(Test { configuration, hours: matrix.hours(configuration), pairs })
      }
      :blocked(obstacle) => blocked.push(Gap { pair: seed, obstacle })
    }
  }

  (tests, blocked)
}

// These gaps were found with the unavailable values forbidden, so their obstacles may pass. This
// searches the whole matrix, to tell the pairs that only have to wait from those that never can be
// tested. It has its own allowance of dead ends, so that it costs no pair its test.
fn explain(
  matrix: Matrix,
  unavailable: [Condition],
  gaps: [Gap],
  allowance: Patience,
) -> List<Gap> {
  proved require every gap in gaps { matrix.requires(gap.pair) }
  claim result.map(gap => gap.pair) == gaps.map(gap => gap.pair)
  claim every at, gap in result { is_second_look(matrix, unavailable, gaps[at], gap) }

  if unavailable.is_empty() { return gaps }  // The whole matrix has already been searched.

  partners = Partners(matrix)
  var unseen = Backlog(gaps.map(gap => gap.pair)), explained = List<Gap>(), patience = allowance
  unseen.write_off(partners)
  for gap in gaps {
    invariant every other in gaps {
      unseen.has(other.pair) or not obstacles.is_untestable(matrix, other.pair)
    }

    obstacle: Obstacle = if gap.obstacle is :search_limit {
      :search_limit
    } else if not unseen.has(gap.pair) {
      :unavailable
    } else {
      match find_greedily(matrix, partners, unseen, gap.pair, edit patience) {
        :found(configuration) => {
          _ = unseen.cover(configuration)  // Its other pairs need no search of their own.
          :unavailable
        }
        :blocked(lasting) => lasting
      }
    }

    explained.push(Gap { pair: gap.pair, obstacle })
  }

  explained
}

// Searches with the greedy choice of values: the most new pairs, then the best prospects, and then
// the fewest hours.
inline fn find_greedily(
  matrix: Matrix,
  partners: Partners,
  backlog: Backlog,
  pair: Pair,
  edit patience: Patience,
) -> search.Outcome {
  proved require matrix.requires(pair), partners.are_true_of(matrix)

  search.find(
    matrix,
    partners,
    pair,
    edit patience,
    factor => backlog.has_pairs_of(factor),
    (draft, choices, setting) => {
      gain = backlog.gain(draft, choices, setting)
      (-gain.now, -gain.later, matrix.value_hours[setting.factor][setting.value].units)
    },
  )
}

// A pair is called forbidden exactly when it's a forbidden combination by itself. It's impossible
// only if forbidden combinations lead every search to a dead end, and the search gives up only if
// it can meet one.
pub spec fn is_explained(matrix: Matrix, unavailable: [Condition], gap: Gap) -> Bool {
  (gap.obstacle is :forbidden) == obstacles.is_forbidden(matrix, gap.pair) and match gap.obstacle {
    :forbidden => obstacles.is_untestable(matrix, gap.pair)
    :impossible =>
      obstacles.is_untestable(matrix, gap.pair) and obstacles.has_dead_end(matrix, gap.pair)
    :unavailable => not obstacles.is_untestable(matrix, gap.pair)
      and obstacles.needs_unavailable(matrix, unavailable, gap.pair)
    :search_limit => obstacles.has_dead_end(matrix, gap.pair)
      or (not unavailable.is_empty() and obstacles.is_hemmed_in(matrix, unavailable, gap.pair))
  }
}

// Whether the second gap has the first one's pair, and what the whole matrix says of it.
spec fn is_second_look(matrix: Matrix, unavailable: [Condition], first: Gap, second: Gap) -> Bool {
  second.pair == first.pair
    and if unavailable.is_empty() or first.obstacle is :search_limit {
      second.obstacle == first.obstacle
    } else if second.obstacle is :unavailable {
      not obstacles.is_untestable(matrix, second.pair)
    } else {
      is_explained(matrix, [], second)
    }
}

proof fn two_looks_explain(
  matrix: Matrix,
  unavailable: [Condition],
  runnable: Matrix,
  first: Gap,
  second: Gap,
) {
  require availability.is_runnable_part(matrix, unavailable, runnable)
  require matrix.requires(first.pair),
    is_explained(runnable, [], first),
    is_second_look(matrix, unavailable, first, second)
  claim is_explained(matrix, unavailable, second)

  obstacles.a_free_value_is_a_way_out(runnable, first.pair)
}

// Whether each pair that left the backlog justifies one test, and each that's still there is in no
// test, and has one gap.
spec fn works_off(
  required: [Pair],
  before: Backlog,
  after: Backlog,
  tests: [Test],
  gaps: [Gap],
) -> Bool {
  repeats_nothing(tests)
    and (every pair: Pair {
      if after.has(pair) { is_in_no_test(tests, pair) }
    })
    and (every pair: Pair {
      before.has(pair) == (after.has(pair) or is_planned(tests, pair))
    })
    and (every pair in required {
      if after.has(pair) {
        any gap in gaps { gap.pair == pair }
      }
    })
    and (every pair: Pair {
      tests.flat_map(planned => planned.pairs).count_of(pair)
        == Int(before.has(pair)) - Int(after.has(pair))
    })
    and gaps.all_distinct(gap => gap.pair)
}

pub spec fn is_credited(credits: [Credit], pair: Pair) -> Bool {
  any credit in credits { credit.pairs.has(pair) }
}

pub spec fn is_planned(tests: [Test], pair: Pair) -> Bool {
  any planned in tests { planned.pairs.has(pair) }
}

pub spec fn is_in_no_test(tests: [Test], pair: Pair) -> Bool {
  every planned in tests { not pair.is_in(planned.configuration) }
}

pub spec fn ran(earlier: Result, pair: Pair) -> Bool {
  earlier.configuration is some(configuration) and pair.is_in(configuration)
}

pub spec fn has_passed(matrix: Matrix, changes: [Change], results: [Result], pair: Pair) -> Bool {
  any earlier in results {
    evidence.counts(matrix, changes, results, earlier) and ran(earlier, pair)
  }
}

// Whether the result at this position counts, and has the pair.
pub spec fn covers(
  matrix: Matrix,
  changes: [Change],
  results: [Result],
  at: Int,
  pair: Pair,
) -> Bool {
  0 <= at < results.size
    and evidence.counts(matrix, changes, results, results[at])
    and ran(results[at], pair)
}

pub spec fn is_first_to_pass(
  matrix: Matrix,
  changes: [Change],
  results: [Result],
  at: Int,
  pair: Pair,
) -> Bool {
  covers(matrix, changes, results, at, pair)
    and every other in 0..at { not covers(matrix, changes, results, other, pair) }
}

pub spec fn is_sound(matrix: Matrix, planned: Test) -> Bool {
  matrix.allows(planned.configuration)
    and planned.pairs.size > 0
    and every pair in planned.pairs { pair.is_in(planned.configuration) }
}

// No test is justified by a pair that an earlier test has.
pub spec fn repeats_nothing(tests: [Test]) -> Bool {
  every later in 0..tests.size {
    every earlier in 0..later {
      every pair in tests[later].pairs { not pair.is_in(tests[earlier].configuration) }
    }
  }
}
