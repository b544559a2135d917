// Plans for random matrices, up to full size, whose rules only tie factors into families or retire
// a family. Which pairs can be tested then follows from their families, with no search.
import random { Rng }
import ./evidence { Result }
import ./matrix { Condition, Matrix, Pair, Pattern }
import ./obstacles { Obstacle }
import ./planner
import ./samples { condition_of, matrix_of, no_patience, positions, same_family }
import ./search { Patience }

// Factors that all need the same family. The last family is never retired or unavailable.
data Clan { factors: List<Size>, families: Size, retired: Size?, unavailable: Size? = none }

fn any_clans(edit rng: Rng, factor_count: Size, may_retire: Bool) -> List<Clan> {
  var free = positions(factor_count), clans = List<Clan>()
  rng.shuffle(edit free)
  while free.size >= 2 and (clans.is_empty() or rng.below(2) == 0) {
    families = 2 + rng.below(4)
    clans.push(Clan {
      factors: free.split_off(rng.below(free.size - 1)),
      families,
      retired: if may_retire and rng.below(2) == 0 { rng.below(families - 1) } else { none },
    })
  }

  clans
}

fn Clan.members(self, sizes: [Size], factor: Size, family: Size) -> Condition {
  condition_of(factor, positions(sizes[factor]).filter(value => value % @families == family))
}

// The ties make a chain or a tree, and then a few loops. Some are spelled out value by value, and a
// family is retired by naming it in up to three factors.
fn Clan.any_rules(self, edit rng: Rng, sizes: [Size]) -> List<Pattern> {
  (count, is_chain) = (@factors.size, rng.below(2) == 0)
  var rules = List<Pattern>()
  for tie in 1..count + rng.below(3) {
    later = if tie < count { tie } else { 1 + rng.below(count - 1) }
    earlier = if is_chain and tie < count { later - 1 } else { rng.below(later) }
    var ends = [@factors[earlier], @factors[later]]
    rng.shuffle(edit ends)
    patterns = same_family(sizes, ends[0], ends[1], @families)
    rules.append(if rng.below(4) == 0 { patterns.flat_map(value_by_value) } else { patterns })
  }

  if @retired is some(family) {
    named = @factors[rng.below(count)..].first_items(1 + rng.below(3))
    rules.push(Pattern { conditions: named.map(factor => @members(sizes, factor, family)) })
  }

  rules
}

fn value_by_value(pattern: Pattern) -> List<Pattern> {
  [inside, outside] = pattern.conditions else panic("a tie has two factors")
  inside.values.list()
    .map(value => Pattern { conditions: [condition_of(inside.factor, [value]), outside] })
}

// Each factor has a value of every family. Some have far more, up to 300 in all.
fn any_sizes(edit rng: Rng, factor_count: Size, families: Size) -> List<Size> {
  var sizes = List.filled(factor_count, families)
  odds = 3 + rng.below(4)
  for at in 0..sizes.size {
    more = rng.below(if rng.below(odds) == 0 { 65 - families } else { 11 })
    sizes[at] += min(more, 300 - sizes.sum())
  }

  sizes
}

// A matrix, and the clans that its rules make.
data Tied { matrix: Matrix, clans: List<Clan> }

fn any_tied(edit rng: Rng, may_retire: Bool) -> Tied {
  factor_count = 3 + rng.below(18)
  clans = any_clans(edit rng, factor_count, may_retire)
  most_families = clans.map(clan => clan.families).max() else panic("there's always a clan")
  sizes = any_sizes(edit rng, factor_count, most_families)
  var rules = clans.flat_map(clan => clan.any_rules(edit rng, sizes))
  rng.shuffle(edit rules)
  Tied { matrix: matrix_of(sizes, rules), clans }
}

// One of a clan's factors loses a family, which leaves no use for the others' values of it.
fn Tied.make_any_unavailable(edit self, edit rng: Rng, at: Size) -> Condition {
  sizes = @matrix.value_hours.map(values => Size(values.size))
  edit clan = @clans[at]
  family = rng.below(clan.families - 1)
  clan.unavailable = family
  clan.members(sizes, clan.factors[rng.below(clan.factors.size)], family)
}

// A forbidden pair counts as impossible here.
fn expected_obstacle(clans: [Clan], pair: Pair) -> Obstacle? {
  var obstacle: Obstacle? = none
  for clan in clans {
    needed = [pair.first, pair.second]
      .filter(it => clan.factors.has(it.factor))
      .map(it => it.value % clan.families)
    if needed is [one, other] and one != other { return :impossible }
    if clan.retired is some(family) and needed.has(family) { return :impossible }
    if clan.unavailable is some(family) and needed.has(family) { obstacle = :unavailable }
  }

  obstacle
}

// Plans, and expects each required pair that no result covers to have just the obstacle above.
fn Tied.expect_exact(
  self,
  results: [Result],
  unavailable: [Condition],
  patience: Patience = Patience {},
) -> planner.Plan {
  made = planner.plan(@matrix, [], results, unavailable, patience)
  covered = Set.of(made.credits.flat_map(credit => credit.pairs))
  reasons = Map.of(made.unresolved, gap => {
    (gap.pair, if gap.obstacle is :forbidden { Obstacle.impossible } else { gap.obstacle })
  })

  uncovered = @matrix.required_pairs().filter(pair => not covered.has(pair))
  for pair in uncovered { expect reasons.get(pair) == expected_obstacle(@clans, pair) }
  expect made.unresolved.size == uncovered.count(pair => reasons.has(pair))
  expect made.tests.all(it => it.pairs.all(pair => expected_obstacle(@clans, pair) is none))
  made
}

test "at full size, only the pairs that mix tied factors' families are unresolved" {
  set_time_limit(120s)
  var rng = random.new(2)
  for _ in 0..40 {
    _ = any_tied(edit rng, may_retire: false).expect_exact([], [])
  }
}

test "at full size, only the pairs of a family that's out have to wait" {
  set_time_limit(120s)
  var rng = random.new(3)
  for _ in 0..40 {
    var tied = any_tied(edit rng, may_retire: false)
    unavailable = tied.make_any_unavailable(edit rng, 0)
    _ = tied.expect_exact([], [unavailable])
  }
}

// With no allowance of dead ends, there's none for a larger matrix to use up.
test "family rules never make the search give up, whatever has passed or is unavailable" {
  set_time_limit(120s)
  var rng = random.new(1)
  for _ in 0..60 {
    var tied = any_tied(edit rng, may_retire: true)
    first = tied.expect_exact([], [], no_patience)

    thirds = rng.below(4)  // How much of that plan has passed.
    results = first.tests
      .filter(_ => rng.below(3) < thirds)
      .map(it => Result { configuration: it.configuration, passed: true })
    unavailable = positions(tied.clans.size)
      .filter(_ => rng.below(2) == 0)
      .map(at => tied.make_any_unavailable(edit rng, at))

    _ = tied.expect_exact(results, unavailable, no_patience)
  }
}
