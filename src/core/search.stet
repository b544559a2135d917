// Finds an allowed configuration that has a given pair. It takes the best value for one factor at
// a time, and goes back only when forbidden combinations leave a factor with no value.
import ./drafts { Draft }
import ./matrix { Configuration, Matrix, Pair, Setting }
import ./obstacles { Obstacle }
import ./partners { Choices, Partners }

// Values with a lower rank are tried first.
pub type Rank = (Int, Int, Int)

pub type Outcome = found(Configuration) | blocked(Obstacle)

// Forbidden combinations can pose a puzzle that would take years to solve, so the dead ends are
// limited, for each pair and for what's left of the plan. The search restarts from a pair's first
// few, and backtracks from the rest. Once both are used up, it still finds a pair that meets none.
pub data Patience {
  restarts_per_pair: Size = 8,
  restarts_left: Size = 100_000,
  backtracks_per_pair: Size = 2_000,
  backtracks_left: Size = 200_000,
}

pub fn find(
  matrix: Matrix,
  partners: Partners,
  pair: Pair,
  edit patience: Patience,
  has_pairs_left: fn(Size) -> Bool,
  rank: fn(Draft, Choices, Setting) -> Rank,
) -> Outcome {
  proved require matrix.requires(pair), partners.are_true_of(matrix)
  claim if result is :found(configuration) {
    matrix.allows(configuration) and pair.is_in(configuration)
  }

  claim if result is :blocked(:forbidden | :impossible) { obstacles.is_untestable(matrix, pair) }
  claim (result is :blocked(:forbidden)) == obstacles.is_forbidden(matrix, pair)
  claim result is not :blocked(:unavailable)

  claim if result is :blocked(:impossible) { obstacles.has_dead_end(matrix, pair) }

  // It gives up only if there's a dead end to meet, and it has used all of its allowance.
  claim if result is :blocked(:search_limit) {
    obstacles.has_dead_end(matrix, pair)
      and patience.backtracks_left
        == max(old patience.backtracks_left - old patience.backtracks_per_pair, 0)
      and patience.restarts_left
        == max(old patience.restarts_left - old patience.restarts_per_pair, 0)
  }

  var draft: Draft = List.filled(matrix.factor_count(), none)
  draft[pair.first.factor] = pair.first.value
  draft[pair.second.factor] = pair.second.value
  if drafts.is_ruled_out(matrix, draft) { return :blocked(:forbidden) }
  if not partners.has(pair) { return :blocked(:impossible) }

  // These tries stop at their first dead end, so that the next one chooses that factor sooner.
  // Backing up would meet the same dead end again for each value of the factors in between.
  var effort = Effort { backtracks_left: 0, dead_ends: List.filled(draft.size, 0) }
  for _ in 0..min(patience.restarts_per_pair, patience.restarts_left) {
    attempt = complete(matrix, partners, draft, edit effort, has_pairs_left, rank)
    if attempt is not :blocked(:search_limit) { return attempt }
    patience.restarts_left -= 1
  }

  allowance = min(patience.backtracks_per_pair, patience.backtracks_left)
  effort.backtracks_left = allowance
  outcome = complete(matrix, partners, draft, edit effort, has_pairs_left, rank)
  patience.backtracks_left -= allowance - effort.backtracks_left
  outcome
}

// One search's dead ends: how many more it may back out of, and how many it has met at each factor.
data Effort { backtracks_left: Size, dead_ends: List<Int> }

fn complete(
  matrix: Matrix,
  partners: Partners,
  draft: Draft,
  edit effort: Effort,
  has_pairs_left: fn(Size) -> Bool,
  rank: fn(Draft, Choices, Setting) -> Rank,
) -> Outcome {
  proved require drafts.fits(matrix, draft),
    not drafts.has_forbidden(matrix, draft),
    partners.are_true_of(matrix)
  claim if result is :found(configuration) {
    matrix.allows(configuration) and drafts.extends(configuration, draft)
  }

  claim if result is :blocked(:impossible) { drafts.is_hopeless(matrix, draft) }
  claim result is not :blocked(:forbidden | :unavailable)
  claim if result is :blocked(:impossible) { drafts.leads_to_dead_end(matrix, draft) }

  claim if result is :blocked(:search_limit) {
    effort.backtracks_left == 0 and drafts.leads_to_dead_end(matrix, draft)
  }

  claim terminates
  decreases draft.count(value => value is none)

  factor = next_factor(matrix, draft, effort.dead_ends, has_pairs_left)
    else return :found(draft.map(value => value else panic("no factor is free")))

  choices = partners.common_to(matrix, draft)
  allowed = drafts.allowed_values(matrix, draft, factor).filter(value => choices[factor].has(value))
  values = ranked(allowed, value => rank(draft, choices, Setting { factor, value }))
  for at, value in values {
    invariant every configuration: Configuration {
      if drafts.extends(configuration, draft) and matrix.allows(configuration) {
        not values[..at].has(configuration[factor])
      }
    }

    var next = copy draft
    next[factor] = value

    // allow(deep-input): each level chooses one factor, and a matrix has at most 20.
    outcome = complete(matrix, partners, next, edit effort, has_pairs_left, rank)
    if outcome is not :blocked(:impossible) { return outcome }
    if effort.backtracks_left == 0 { return :blocked(:search_limit) }
    effort.backtracks_left -= 1
  }

  effort.dead_ends[factor] += 1
  :blocked(:impossible)
}

// Factors with many values go first, which makes for fewer tests. But one that has been a dead end
// goes before them, or the search would meet it again under every mix of the unrelated factors.
// One with no pairs left to cover goes last, so that its value doesn't forbid the others' best.
fn next_factor(
  matrix: Matrix,
  draft: Draft,
  dead_ends: [Int],
  has_pairs_left: fn(Size) -> Bool,
) -> Size? {
  claim if result is some(factor) { factor < draft.size and draft[factor] is none }

  var best: Size? = none
  for factor, value in draft {
    if value is not none { continue }
    if best is some(other)
        and (dead_ends[other], has_pairs_left(other), matrix.value_count(other))
          >= (dead_ends[factor], has_pairs_left(factor), matrix.value_count(factor)) {
      continue
    }

    best = factor
  }

  best
}

fn ranked(values: [Size], rank: fn(Size) -> Rank) -> List<Size> {
  claim every value: Size { result.has(value) == values.has(value) }

  values.map(value => (rank(value), value)).sorted().map(((_, value)) => value)
}
