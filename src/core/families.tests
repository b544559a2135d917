// Plans for random matrices, up to full size, whose rules only tie factors into families or retire
// a family. Which pairs can be tested then follows from their families, with no search.
import random { Rng }
import ./evidence { Result }
import ./matrix { Condition, Matrix, Pair, Pattern }
import ./obstacles { Obstacle }
import ./planner
import ./samples { matrix_of, condition_of, positions, same_family }
import ./search { Patience }

// Factors that all need the same family. The last family is never retired or unavailable.
data Clan { factors: List<Size>, families: Size, retired: Size?, unavailable: Size? }

fn any_clans(edit rng: Rng, factor_count: Size) -> List<Clan> {
  var free = positions(factor_count), clans = List<Clan>()
  rng.shuffle(edit free)
  while free.size >= 2 and (clans.is_empty() or rng.below(2) == 0) {
    families = 2 + rng.below(4)
    clans.push(Clan {
      factors: free.split_off(rng.below(free.size - 1)),
      families,
      retired: if rng.below(2) == 0 { rng.below(families - 1) } else { none },
      unavailable: if rng.below(2) == 0 { rng.below(families - 1) } else { none },
    })
  }

  clans
}

fn Clan.members(self, sizes: [Size], factor: Size, family: Size) -> Condition {
  condition_of(factor, positions(sizes[factor]).filter(value => value % @families == family))
}

// The ties make a chain or a tree, and then a few loops. Some are spelled out value by value, and a
// family is retired by naming it in up to three factors.
fn Clan.any_rules(self, edit rng: Rng, sizes: [Size]) -> List<Pattern> {
  (count, is_chain) = (@factors.size, rng.below(2) == 0)
  var rules = List<Pattern>()
  for tie in 1..count + rng.below(3) {
    later = if tie < count { tie } else { 1 + rng.below(count - 1) }
    earlier = if is_chain and tie < count { later - 1 } else { rng.below(later) }
    var ends = [@factors[earlier], @factors[later]]
    rng.shuffle(edit ends)
    patterns = same_family(sizes, ends[0], ends[1], @families)
    rules.append(if rng.below(4) == 0 { patterns.flat_map(value_by_value) } else { patterns })
  }

  if @retired is some(family) {
    named = @factors[rng.below(count)..].first_items(1 + rng.below(3))
    rules.push(Pattern { conditions: named.map(factor => @members(sizes, factor, family)) })
  }

  rules
}

fn value_by_value(pattern: Pattern) -> List<Pattern> {
  [inside, outside] = pattern.conditions else panic("a tie has two factors")
  inside.values.list()
    .map(value => Pattern { conditions: [condition_of(inside.factor, [value]), outside] })
}

// A forbidden pair counts as impossible here.
fn expected_obstacle(clans: [Clan], pair: Pair) -> Obstacle? {
  var obstacle: Obstacle? = none
  for clan in clans {
    needed = [pair.first, pair.second]
      .filter(it => clan.factors.has(it.factor))
      .map(it => it.value % clan.families)
    if needed is [one, other] and one != other { return :impossible }
    if clan.retired is some(family) and needed.has(family) { return :impossible }
    if clan.unavailable is some(family) and needed.has(family) { obstacle = :unavailable }
  }

  obstacle
}

// With no allowance of dead ends, there's none for a larger matrix to use up.
fn expect_exact(
  matrix: Matrix,
  clans: [Clan],
  results: [Result],
  unavailable: [Condition],
) -> planner.Plan {
  made = planner.plan(matrix, [], results, unavailable, Patience {
    restarts_left: 0,
    backtracks_left: 0,
  })

  for gap in made.unresolved {
    obstacle: Obstacle = if gap.obstacle is :forbidden { :impossible } else { gap.obstacle }
    expect some(obstacle) == expected_obstacle(clans, gap.pair)
  }

  expect made.tests.all(it => it.pairs.all(pair => expected_obstacle(clans, pair) is none))
  made
}

test "family rules never make the search give up, whatever has passed or is unavailable" {
  set_time_limit(120s)
  var rng = random.new(1)
  for _ in 0..60 {
    var sizes = List.filled(3 + rng.below(18), Size(5))
    for at in 0..sizes.size {
      sizes[at] += min(rng.below(if rng.below(6) == 0 { 60 } else { 11 }), 300 - sizes.sum())
    }

    clans = any_clans(edit rng, sizes.size)
    var rules = clans.flat_map(clan => clan.any_rules(edit rng, sizes))
    rng.shuffle(edit rules)
    matrix = matrix_of(sizes, rules)
    first = expect_exact(matrix, clans.map(clan => Clan { ..clan, unavailable: none }), [], [])

    thirds = rng.below(4)  // How much of that plan has passed.
    results = first.tests
      .filter(_ => rng.below(3) < thirds)
      .map(it => Result { configuration: it.configuration, passed: true })
    unavailable = clans.filter_map(clan => {
      factor = clan.factors[rng.below(clan.factors.size)]
      clan.unavailable.map(family => clan.members(sizes, factor, family))
    })

    _ = expect_exact(matrix, clans, results, unavailable)
  }
}
