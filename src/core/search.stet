// Finds an allowed configuration that has a given pair. It takes the best value for one factor at
// a time, and backs up only when forbidden combinations leave a factor with no value.
import ./matrix { Condition, Configuration, Matrix, Pair, Setting }

// The values that have been chosen so far, with none for each factor that's still free.
pub type Draft = List<Size?>

// Values with a lower rank are tried first.
pub type Rank = (Int, Int, Int)

// Why no configuration was found for a pair.
pub type Obstacle =
  | forbidden     // The pair is itself a forbidden combination.
  | impossible    // Every way to complete it has one.
  | search_limit  // The search gave up, so there may be a way.

pub type Outcome = found(Configuration) | blocked(Obstacle)

// Forbidden combinations can pose a puzzle that would take years to solve, so the dead ends are
// limited. Once `left` is used up, a pair is still found if that takes no backing up.
pub data Patience { per_pair: Size = 2_000, left: Size = 200_000 }

pub fn find(
  matrix: Matrix,
  pair: Pair,
  edit patience: Patience,
  rank: fn(Draft, Setting) -> Rank,
) -> Outcome {
  proved require matrix.requires(pair)
  claim if result is :found(configuration) {
    matrix.allows(configuration) and pair.is_in(configuration)
  }

  claim if result is :blocked(:forbidden | :impossible) { is_untestable(matrix, pair) }
  claim (result is :blocked(:forbidden)) == is_forbidden(matrix, pair)

  var draft: Draft = List.filled(matrix.factor_count(), none)
  draft[pair.first.factor] = pair.first.value
  draft[pair.second.factor] = pair.second.value
  if is_ruled_out(matrix, draft) { return :blocked(:forbidden) }

  allowance = min(patience.per_pair, patience.left)
  var effort = Effort { left: allowance, dead_ends: List.filled(draft.size, 0) }
  outcome = complete(matrix, draft, edit effort, rank)
  patience.left -= allowance - effort.left
  outcome
}

pub spec fn is_untestable(matrix: Matrix, pair: Pair) -> Bool {
  every configuration: Configuration {
    if pair.is_in(configuration) { not matrix.allows(configuration) }
  }
}

// Whether the pair's two values make a forbidden combination by themselves.
pub spec fn is_forbidden(matrix: Matrix, pair: Pair) -> Bool {
  any pattern in matrix.forbidden {
    every condition in pattern.conditions {
      meets(pair.first, condition) or meets(pair.second, condition)
    }
  }
}

pub spec fn meets(setting: Setting, condition: Condition) -> Bool {
  setting.factor == condition.factor and condition.values.has(setting.value)
}

// One search's dead ends: how many more it may meet, and how many it has met at each factor.
data Effort { left: Size, dead_ends: List<Int> }

fn complete(
  matrix: Matrix,
  draft: Draft,
  edit effort: Effort,
  rank: fn(Draft, Setting) -> Rank,
) -> Outcome {
  proved require fits(matrix, draft)
  claim if result is :found(configuration) {
    matrix.allows(configuration) and extends(configuration, draft)
  }

  claim if result is :blocked(:impossible) { is_hopeless(matrix, draft) }
  claim result is not :blocked(:forbidden)
  claim terminates
  decreases draft.count(value => value is none)

  if is_ruled_out(matrix, draft) { return :blocked(:impossible) }
  factor = next_factor(matrix, draft, effort.dead_ends)
    else return :found(draft.map(value => value else panic("no factor is free")))

  values =
    ranked_values(matrix.value_count(factor), value => rank(draft, Setting { factor, value }))
  for at, value in values {
    invariant every configuration: Configuration {
      if extends(configuration, draft) and matrix.allows(configuration) {
        not values[..at].has(configuration[factor])
      }
    }

    var next = copy draft
    next[factor] = value

    // allow(deep-input): each level chooses one factor, and a matrix has at most 20.
    outcome = complete(matrix, next, edit effort, rank)
    if outcome is not :blocked(:impossible) { return outcome }
  }

  if effort.left == 0 { return :blocked(:search_limit) }
  effort.left -= 1
  effort.dead_ends[factor] += 1
  :blocked(:impossible)
}

// Factors with many values go first, which makes for fewer tests. But one that has been a dead end
// goes before them, or the search would meet it again under every mix of the unrelated factors.
fn next_factor(matrix: Matrix, draft: Draft, dead_ends: [Int]) -> Size? {
  claim if result is some(factor) { factor < draft.size and draft[factor] is none }

  var best: Size? = none
  for factor, value in draft {
    if value is not none { continue }
    if best is some(other)
        and (dead_ends[other], matrix.value_count(other))
          >= (dead_ends[factor], matrix.value_count(factor)) {
      continue
    }

    best = factor
  }

  best
}

fn ranked_values(count: Size, rank: fn(Size) -> Rank) -> List<Size> {
  claim every value: Size { result.has(value) == (value < count) }

  var values = List.filled_by(count, value => Size(value))
  ranks = values.map(value => rank(value))
  values.sort_by(value => ranks[value])
  values
}

// Whether the values that are chosen already make a forbidden combination.
fn is_ruled_out(matrix: Matrix, draft: Draft) -> Bool {
  matrix.forbidden.any(pattern => pattern.conditions.all(condition => {
    condition.factor < draft.size
      and draft[condition.factor] is some(value)
      and condition.values.has(value)
  }))
}

spec fn fits(matrix: Matrix, draft: [Size?]) -> Bool {
  draft.size == matrix.value_hours.size and every factor in 0..draft.size {
    if draft[factor] is some(value) { value < matrix.value_hours[factor].size }
  }
}

spec fn extends(configuration: [Size], draft: [Size?]) -> Bool {
  configuration.size == draft.size and every factor in 0..draft.size {
    if draft[factor] is some(value) { configuration[factor] == value }
  }
}

spec fn is_hopeless(matrix: Matrix, draft: [Size?]) -> Bool {
  every configuration: Configuration {
    if extends(configuration, draft) { not matrix.allows(configuration) }
  }
}
