// Finds an allowed configuration that has a given pair. It takes the best value for one factor at
// a time, and goes back only when forbidden combinations leave a factor with no value.
import ./drafts { Draft }
import ./matrix { Condition, Configuration, Matrix, Pair, Setting, avoids, meets }
import ./partners { Choices, Partners }

// Values with a lower rank are tried first.
pub type Rank = (Int, Int, Int)

// Why no configuration was found for a pair.
pub type Obstacle =
  | forbidden     // The pair is itself a forbidden combination.
  | impossible    // Every way to complete it has one.
  | unavailable   // It could be tested, but not without a value that's unavailable for this plan.
  | search_limit  // The search gave up, so there may be a way.

pub type Outcome = found(Configuration) | blocked(Obstacle)

// Forbidden combinations can pose a puzzle that would take years to solve, so the dead ends are
// limited, for a pair and for the plan. The search starts over from a pair's first few, and backs
// out of the rest. Once both are used up, a pair is still found if it meets no dead end.
pub data Patience {
  restarts_per_pair: Size = 8,
  restarts_left: Size = 100_000,
  per_pair: Size = 2_000,
  left: Size = 200_000,
}

pub fn find(
  matrix: Matrix,
  partners: Partners,
  pair: Pair,
  edit patience: Patience,
  has_pairs_left: fn(Size) -> Bool,
  rank: fn(Draft, Choices, Setting) -> Rank,
) -> Outcome {
  proved require matrix.requires(pair), partners.are_true_of(matrix)
  claim if result is :found(configuration) {
    matrix.allows(configuration) and pair.is_in(configuration)
  }

  claim if result is :blocked(:forbidden | :impossible) { is_untestable(matrix, pair) }
  claim (result is :blocked(:forbidden)) == is_forbidden(matrix, pair)
  claim result is not :blocked(:unavailable)

  claim if result is :blocked(:impossible) { has_dead_end(matrix, pair) }

  // It gives up only if there's a dead end to meet, and it has used all of its allowance.
  claim if result is :blocked(:search_limit) {
    has_dead_end(matrix, pair)
      and patience.left == max(old patience.left - old patience.per_pair, 0)
      and patience.restarts_left
        == max(old patience.restarts_left - old patience.restarts_per_pair, 0)
  }

  var draft: Draft = List.filled(matrix.factor_count(), none)
  draft[pair.first.factor] = pair.first.value
  draft[pair.second.factor] = pair.second.value
  if drafts.is_ruled_out(matrix, draft) { return :blocked(:forbidden) }
  if not partners.has(pair) { return :blocked(:impossible) }

  // These tries stop at their first dead end, so that the next one chooses that factor sooner.
  // Backing up would meet the same dead end again for each value of the factors in between.
  var effort = Effort { left: 0, dead_ends: List.filled(draft.size, 0) }
  for _ in 0..min(patience.restarts_per_pair, patience.restarts_left) {
    attempt = complete(matrix, partners, draft, edit effort, has_pairs_left, rank)
    if attempt is not :blocked(:search_limit) { return attempt }
    patience.restarts_left -= 1
  }

  allowance = min(patience.per_pair, patience.left)
  effort.left = allowance
  outcome = complete(matrix, partners, draft, edit effort, has_pairs_left, rank)
  patience.left -= allowance - effort.left
  outcome
}

pub spec fn is_untestable(matrix: Matrix, pair: Pair) -> Bool {
  every configuration: Configuration {
    if pair.is_in(configuration) { not matrix.allows(configuration) }
  }
}

// Whether each allowed configuration that has the pair also has an unavailable value.
pub spec fn needs_unavailable(matrix: Matrix, unavailable: [Condition], pair: Pair) -> Bool {
  every configuration: Configuration {
    if pair.is_in(configuration) and matrix.allows(configuration) {
      not avoids(configuration, unavailable)
    }
  }
}

// Whether the pair's two values make a forbidden combination by themselves.
pub spec fn is_forbidden(matrix: Matrix, pair: Pair) -> Bool {
  any pattern in matrix.forbidden {
    every condition in pattern.conditions {
      meets(pair.first, condition) or meets(pair.second, condition)
    }
  }
}

// Whether some choice of values that starts from the pair can't be completed.
pub spec fn has_dead_end(matrix: Matrix, pair: Pair) -> Bool {
  any draft: Draft {
    drafts.is_dead_end(matrix, draft)
      and drafts.has_chosen(draft, pair.first)
      and drafts.has_chosen(draft, pair.second)
  }
}

// Whether some factor outside the pair has every one of its values in a forbidden combination, or
// unavailable.
pub spec fn is_hemmed_in(matrix: Matrix, unavailable: [Condition], pair: Pair) -> Bool {
  any factor in 0..matrix.value_hours.size {
    factor != pair.first.factor
      and factor != pair.second.factor
      and every value in 0..matrix.value_hours[factor].size {
        is_restricted(matrix, Setting { factor, value })
          or any condition in unavailable { meets(Setting { factor, value }, condition) }
      }
  }
}

pub spec fn is_restricted(matrix: Matrix, setting: Setting) -> Bool {
  any pattern in matrix.forbidden {
    any condition in pattern.conditions { meets(setting, condition) }
  }
}

// So the search never gives up if each factor has a value that no forbidden combination names.
pub proof fn a_free_value_is_a_way_out(matrix: Matrix, pair: Pair) {
  claim if has_dead_end(matrix, pair) { is_hemmed_in(matrix, [], pair) }

  prove every draft: Draft {
    if drafts.is_dead_end(matrix, draft) { not has_free_values(matrix, draft) }
  } by {
    if has_free_values(matrix, draft) {
      configuration = List.filled_by(
        draft.size,
        factor => draft[factor] else free_value(matrix, factor, matrix.value_count(factor)),
      )
      prove drafts.extends(configuration, draft) and matrix.allows(configuration)
    }
  }
}

// Whether each factor that's left has a value that no forbidden combination names.
spec fn has_free_values(matrix: Matrix, draft: [Size?]) -> Bool {
  draft.size == matrix.value_hours.size and every factor in 0..draft.size {
    draft[factor] is not none or any value in 0..matrix.value_hours[factor].size {
      not is_restricted(matrix, Setting { factor, value })
    }
  }
}

spec fn free_value(matrix: Matrix, factor: Size, below: Size) -> Size {
  claim if any value in 0..below { not is_restricted(matrix, Setting { factor, value }) } {
    result < below and not is_restricted(matrix, Setting { factor, value: result })
  }

  if below == 0 { return 0 }
  if not is_restricted(matrix, Setting { factor, value: below - 1 }) { return below - 1 }
  free_value(matrix, factor, below - 1)
}

// Whether the stricter matrix allows just what the first does without the unavailable values, and
// hems a pair in only if those values and the first one's combinations do.
pub spec fn is_narrowed(matrix: Matrix, unavailable: [Condition], stricter: Matrix) -> Bool {
  identical(stricter.value_hours, matrix.value_hours)
    and identical(stricter.groups, matrix.groups)
    and stricter.base_hours == matrix.base_hours
    and (every configuration: Configuration {
      stricter.allows(configuration)
        == (matrix.allows(configuration) and avoids(configuration, unavailable))
    })
    and every pair: Pair {
      if matrix.has(pair.first) and matrix.has(pair.second) and not is_forbidden(stricter, pair) {
        not is_forbidden(matrix, pair)
          and if is_hemmed_in(stricter, [], pair) { is_hemmed_in(matrix, unavailable, pair) }
      }
    }
}

// One search's dead ends: how many more it may back out of, and how many it has met at each factor.
data Effort { left: Size, dead_ends: List<Int> }

fn complete(
  matrix: Matrix,
  partners: Partners,
  draft: Draft,
  edit effort: Effort,
  has_pairs_left: fn(Size) -> Bool,
  rank: fn(Draft, Choices, Setting) -> Rank,
) -> Outcome {
  proved require drafts.fits(matrix, draft),
    not drafts.has_forbidden(matrix, draft),
    partners.are_true_of(matrix)
  claim if result is :found(configuration) {
    matrix.allows(configuration) and drafts.extends(configuration, draft)
  }

  claim if result is :blocked(:impossible) { drafts.is_hopeless(matrix, draft) }
  claim result is not :blocked(:forbidden | :unavailable)
  claim if result is :blocked(:impossible) { drafts.leads_to_dead_end(matrix, draft) }

  claim if result is :blocked(:search_limit) {
    effort.left == 0 and drafts.leads_to_dead_end(matrix, draft)
  }

  claim terminates
  decreases draft.count(value => value is none)

  factor = next_factor(matrix, draft, effort.dead_ends, has_pairs_left)
    else return :found(draft.map(value => value else panic("no factor is free")))

  choices = partners.common_to(matrix, draft)
  allowed = drafts.allowed_values(matrix, draft, factor).filter(value => choices[factor].has(value))
  values = ranked(allowed, value => rank(draft, choices, Setting { factor, value }))
  for at, value in values {
    invariant every configuration: Configuration {
      if drafts.extends(configuration, draft) and matrix.allows(configuration) {
        not values[..at].has(configuration[factor])
      }
    }

    var next = copy draft
    next[factor] = value

    // allow(deep-input): each level chooses one factor, and a matrix has at most 20.
    outcome = complete(matrix, partners, next, edit effort, has_pairs_left, rank)
    if outcome is not :blocked(:impossible) { return outcome }
    if effort.left == 0 { return :blocked(:search_limit) }
    effort.left -= 1
  }

  effort.dead_ends[factor] += 1
  :blocked(:impossible)
}

// Factors with many values go first, which makes for fewer tests. But one that has been a dead end
// goes before them, or the search would meet it again under every mix of the unrelated factors.
// One with no pairs left to cover goes last, so that its value doesn't forbid the others' best.
fn next_factor(
  matrix: Matrix,
  draft: Draft,
  dead_ends: [Int],
  has_pairs_left: fn(Size) -> Bool,
) -> Size? {
  claim if result is some(factor) { factor < draft.size and draft[factor] is none }

  var best: Size? = none
  for factor, value in draft {
    if value is not none { continue }
    if best is some(other)
        and (dead_ends[other], has_pairs_left(other), matrix.value_count(other))
          >= (dead_ends[factor], has_pairs_left(factor), matrix.value_count(factor)) {
      continue
    }

    best = factor
  }

  best
}

fn ranked(values: [Size], rank: fn(Size) -> Rank) -> List<Size> {
  claim every value: Size { result.has(value) == values.has(value) }

  values.map(value => (rank(value), value)).sorted().map(((_, value)) => value)
}
