// Finds an allowed configuration that has a given pair. It takes the best value for one factor at
// a time, and goes back only when forbidden combinations leave a factor with no value.
import bitset { BitSet }
import ./matrix { Condition, Configuration, Matrix, Pair, Pattern, Setting, avoids }
import ./partners { Choices, Partners }

// The values that have been chosen so far, with none for each factor that's still free.
pub type Draft = List<Size?>

// Values with a lower rank are tried first.
pub type Rank = (Int, Int, Int)

// Why no configuration was found for a pair.
pub type Obstacle =
  | forbidden     // The pair is itself a forbidden combination.
  | impossible    // Every way to complete it has one.
  | unavailable   // It could be tested, but not without a value that's unavailable for this plan.
  | search_limit  // The search gave up, so there may be a way.

pub type Outcome = found(Configuration) | blocked(Obstacle)

// Forbidden combinations can pose a puzzle that would take years to solve, so the dead ends are
// limited, for a pair and for the plan. The search starts over from a pair's first few, and backs
// out of the rest. Once both are used up, a pair is still found if it meets no dead end.
pub data Patience {
  restarts_per_pair: Size = 8,
  restarts_left: Size = 100_000,
  per_pair: Size = 2_000,
  left: Size = 200_000,
}

pub fn find(
  matrix: Matrix,
  partners: Partners,
  pair: Pair,
  edit patience: Patience,
  has_pairs_left: fn(Size) -> Bool,
  rank: fn(Draft, Choices, Setting) -> Rank,
) -> Outcome {
  proved require matrix.requires(pair), partners.are_true_of(matrix)
  claim if result is :found(configuration) {
    matrix.allows(configuration) and pair.is_in(configuration)
  }

  claim if result is :blocked(:forbidden | :impossible) { is_untestable(matrix, pair) }
  claim (result is :blocked(:forbidden)) == is_forbidden(matrix, pair)
  claim result is not :blocked(:unavailable)

  claim if result is :blocked(:impossible) { has_dead_end(matrix, pair) }

  // It gives up only if there's a dead end to meet, and it has used all of its allowance.
  claim if result is :blocked(:search_limit) {
    has_dead_end(matrix, pair)
      and patience.left == max(old patience.left - old patience.per_pair, 0)
      and patience.restarts_left
        == max(old patience.restarts_left - old patience.restarts_per_pair, 0)
  }

  var draft: Draft = List.filled(matrix.factor_count(), none)
  draft[pair.first.factor] = pair.first.value
  draft[pair.second.factor] = pair.second.value
  if is_ruled_out(matrix, draft) { return :blocked(:forbidden) }
  if not partners.has(pair) { return :blocked(:impossible) }

  // These tries stop at their first dead end, so that the next one chooses that factor sooner.
  // Backing up would meet the same dead end again for each value of the factors in between.
  var effort = Effort { left: 0, dead_ends: List.filled(draft.size, 0) }
  for _ in 0..min(patience.restarts_per_pair, patience.restarts_left) {
    attempt = complete(matrix, partners, draft, edit effort, has_pairs_left, rank)
    if attempt is not :blocked(:search_limit) { return attempt }
    patience.restarts_left -= 1
  }

  allowance = min(patience.per_pair, patience.left)
  effort.left = allowance
  outcome = complete(matrix, partners, draft, edit effort, has_pairs_left, rank)
  patience.left -= allowance - effort.left
  outcome
}

pub spec fn is_untestable(matrix: Matrix, pair: Pair) -> Bool {
  every configuration: Configuration {
    if pair.is_in(configuration) { not matrix.allows(configuration) }
  }
}

// Whether each allowed configuration that has the pair also has an unavailable value.
pub spec fn needs_unavailable(matrix: Matrix, unavailable: [Condition], pair: Pair) -> Bool {
  every configuration: Configuration {
    if pair.is_in(configuration) and matrix.allows(configuration) {
      not avoids(configuration, unavailable)
    }
  }
}

// Whether the pair's two values make a forbidden combination by themselves.
pub spec fn is_forbidden(matrix: Matrix, pair: Pair) -> Bool {
  any pattern in matrix.forbidden {
    every condition in pattern.conditions {
      meets(pair.first, condition) or meets(pair.second, condition)
    }
  }
}

pub spec fn meets(setting: Setting, condition: Condition) -> Bool {
  setting.factor == condition.factor and condition.values.has(setting.value)
}

// Whether some choice of values that starts from the pair can't be completed.
pub spec fn has_dead_end(matrix: Matrix, pair: Pair) -> Bool {
  any draft: Draft {
    is_dead_end(matrix, draft) and has_chosen(draft, pair.first) and has_chosen(draft, pair.second)
  }
}

// Whether some factor outside the pair has every one of its values in a forbidden combination, or
// unavailable.
pub spec fn is_hemmed_in(matrix: Matrix, unavailable: [Condition], pair: Pair) -> Bool {
  any factor in 0..matrix.value_hours.size {
    factor != pair.first.factor
      and factor != pair.second.factor
      and every value in 0..matrix.value_hours[factor].size {
        is_restricted(matrix, Setting { factor, value })
          or any condition in unavailable { meets(Setting { factor, value }, condition) }
      }
  }
}

pub spec fn is_restricted(matrix: Matrix, setting: Setting) -> Bool {
  any pattern in matrix.forbidden {
    any condition in pattern.conditions { meets(setting, condition) }
  }
}

// So the search never gives up if each factor has a value that no forbidden combination names.
pub proof fn a_free_value_is_a_way_out(matrix: Matrix, pair: Pair) {
  claim if has_dead_end(matrix, pair) { is_hemmed_in(matrix, [], pair) }

  prove every draft: Draft {
    if is_dead_end(matrix, draft) { not has_free_values(matrix, draft) }
  } by {
    if has_free_values(matrix, draft) {
      configuration = List.filled_by(
        draft.size,
        factor => draft[factor] else free_value(matrix, factor, matrix.value_count(factor)),
      )
      prove extends(configuration, draft) and matrix.allows(configuration)
    }
  }
}

// Whether each factor that's left has a value that no forbidden combination names.
spec fn has_free_values(matrix: Matrix, draft: [Size?]) -> Bool {
  draft.size == matrix.value_hours.size and every factor in 0..draft.size {
    draft[factor] is not none or any value in 0..matrix.value_hours[factor].size {
      not is_restricted(matrix, Setting { factor, value })
    }
  }
}

spec fn free_value(matrix: Matrix, factor: Size, below: Size) -> Size {
  claim if any value in 0..below { not is_restricted(matrix, Setting { factor, value }) } {
    result < below and not is_restricted(matrix, Setting { factor, value: result })
  }

  if below == 0 { return 0 }
  if not is_restricted(matrix, Setting { factor, value: below - 1 }) { return below - 1 }
  free_value(matrix, factor, below - 1)
}

// Whether the stricter matrix allows just what the first does without the unavailable values, and
// hems a pair in only if those values and the first one's combinations do.
pub spec fn is_narrowed(matrix: Matrix, unavailable: [Condition], stricter: Matrix) -> Bool {
  identical(stricter.value_hours, matrix.value_hours)
    and identical(stricter.groups, matrix.groups)
    and stricter.base_hours == matrix.base_hours
    and (every configuration: Configuration {
      stricter.allows(configuration)
        == (matrix.allows(configuration) and avoids(configuration, unavailable))
    })
    and every pair: Pair {
      if matrix.has(pair.first) and matrix.has(pair.second) and not is_forbidden(stricter, pair) {
        not is_forbidden(matrix, pair)
          and if is_hemmed_in(stricter, [], pair) { is_hemmed_in(matrix, unavailable, pair) }
      }
    }
}

// One search's dead ends: how many more it may back out of, and how many it has met at each factor.
data Effort { left: Size, dead_ends: List<Int> }

fn complete(
  matrix: Matrix,
  partners: Partners,
  draft: Draft,
  edit effort: Effort,
  has_pairs_left: fn(Size) -> Bool,
  rank: fn(Draft, Choices, Setting) -> Rank,
) -> Outcome {
  proved require fits(matrix, draft), not has_forbidden(matrix, draft), partners.are_true_of(matrix)
  claim if result is :found(configuration) {
    matrix.allows(configuration) and extends(configuration, draft)
  }

  claim if result is :blocked(:impossible) { is_hopeless(matrix, draft) }
  claim result is not :blocked(:forbidden | :unavailable)
  claim if result is :blocked(:impossible) { leads_to_dead_end(matrix, draft) }

  claim if result is :blocked(:search_limit) {
    effort.left == 0 and leads_to_dead_end(matrix, draft)
  }

  claim terminates
  decreases draft.count(value => value is none)

  factor = next_factor(matrix, draft, effort.dead_ends, has_pairs_left)
    else return :found(draft.map(value => value else panic("no factor is free")))

  choices = partners.common_to(matrix, draft)
  allowed = allowed_values(matrix, draft, factor).filter(value => choices[factor].has(value))
  values = ranked(allowed, value => rank(draft, choices, Setting { factor, value }))
  for at, value in values {
    invariant every configuration: Configuration {
      if extends(configuration, draft) and matrix.allows(configuration) {
        not values[..at].has(configuration[factor])
      }
    }

    var next = copy draft
    next[factor] = value

    // allow(deep-input): each level chooses one factor, and a matrix has at most 20.
    outcome = complete(matrix, partners, next, edit effort, has_pairs_left, rank)
    if outcome is not :blocked(:impossible) { return outcome }
    if effort.left == 0 { return :blocked(:search_limit) }
    effort.left -= 1
  }

  effort.dead_ends[factor] += 1
  :blocked(:impossible)
}

// Factors with many values go first, which makes for fewer tests. But one that has been a dead end
// goes before them, or the search would meet it again under every mix of the unrelated factors.
// One with no pairs left to cover goes last, so that its value doesn't forbid the others' best.
fn next_factor(
  matrix: Matrix,
  draft: Draft,
  dead_ends: [Int],
  has_pairs_left: fn(Size) -> Bool,
) -> Size? {
  claim if result is some(factor) { factor < draft.size and draft[factor] is none }

  var best: Size? = none
  for factor, value in draft {
    if value is not none { continue }
    if best is some(other)
        and (dead_ends[other], has_pairs_left(other), matrix.value_count(other))
          >= (dead_ends[factor], has_pairs_left(factor), matrix.value_count(factor)) {
      continue
    }

    best = factor
  }

  best
}

// The values that a free factor can take without completing a forbidden combination. This runs at
// every step, so it reads each combination once, however many values there are.
pub fn allowed_values(matrix: Matrix, draft: Draft, factor: Size) -> List<Size> {
  proved require factor < matrix.value_hours.size
  claim every value: Size {
    result.has(value)
      == (value < matrix.value_hours[factor].size
        and not is_forbidden_with(matrix, draft, Setting { factor, value }))
  }

  var allowed = BitSet.new().complement(matrix.value_count(factor))
  for done, pattern in matrix.forbidden {
    invariant every value: Size {
      allowed.has(value)
        == (value < matrix.value_hours[factor].size and every at in 0..done {
          not completes(draft, Setting { factor, value }, matrix.forbidden[at].conditions)
        })
    }

    if pattern.conditions.all(condition => condition.factor == factor or is_met(draft, condition)) {
      var ruled_out = copy allowed
      for at, condition in pattern.conditions {
        invariant every value: Size {
          ruled_out.has(value)
            == (allowed.has(value)
              and completes(draft, Setting { factor, value }, pattern.conditions[..at]))
        }

        if not is_met(draft, condition) { ruled_out.retain_all(condition.values) }
      }

      allowed.remove_all(ruled_out)
    }
  }

  allowed.list()
}

fn ranked(values: [Size], rank: fn(Size) -> Rank) -> List<Size> {
  claim every value: Size { result.has(value) == values.has(value) }

  values.map(value => (rank(value), value)).sorted().map(((_, value)) => value)
}

// Whether the values that are chosen already make a forbidden combination.
pub fn is_ruled_out(matrix: Matrix, draft: Draft) -> Bool {
  claim result == has_forbidden(matrix, draft)

  matrix.forbidden.any(pattern => pattern.conditions.all(condition => is_met(draft, condition)))
}

fn is_met(draft: Draft, condition: Condition) -> Bool {
  condition.factor < draft.size
    and draft[condition.factor] is some(value)
    and condition.values.has(value)
}

spec fn fits(matrix: Matrix, draft: [Size?]) -> Bool {
  draft.size == matrix.value_hours.size and every factor in 0..draft.size {
    if draft[factor] is some(value) { value < matrix.value_hours[factor].size }
  }
}

pub spec fn extends(configuration: [Size], draft: [Size?]) -> Bool {
  configuration.size == draft.size and every factor in 0..draft.size {
    if draft[factor] is some(value) { configuration[factor] == value }
  }
}

spec fn is_hopeless(matrix: Matrix, draft: [Size?]) -> Bool {
  every configuration: Configuration {
    if extends(configuration, draft) { not matrix.allows(configuration) }
  }
}

spec fn has_chosen(draft: [Size?], setting: Setting) -> Bool {
  setting.factor < draft.size and draft[setting.factor] == some(setting.value)
}

spec fn satisfies(draft: [Size?], condition: Condition) -> Bool {
  condition.factor < draft.size
    and draft[condition.factor] is some(value)
    and condition.values.has(value)
}

pub spec fn has_forbidden(matrix: Matrix, draft: [Size?]) -> Bool {
  any pattern in matrix.forbidden {
    every condition in pattern.conditions { satisfies(draft, condition) }
  }
}

spec fn is_forbidden_with(matrix: Matrix, draft: [Size?], setting: Setting) -> Bool {
  any pattern in matrix.forbidden { completes(draft, setting, pattern.conditions) }
}

spec fn completes(draft: [Size?], setting: Setting, conditions: [Condition]) -> Bool {
  every condition in conditions { satisfies(draft, condition) or meets(setting, condition) }
}

// Nothing in the draft is forbidden, but every way to complete it is.
spec fn is_dead_end(matrix: Matrix, draft: [Size?]) -> Bool {
  fits(matrix, draft) and not has_forbidden(matrix, draft) and is_hopeless(matrix, draft)
}

spec fn leads_to_dead_end(matrix: Matrix, draft: [Size?]) -> Bool {
  any later: Draft {
    is_dead_end(matrix, later)
      and later.size == draft.size
      and every factor in 0..draft.size { draft[factor] is none or later[factor] == draft[factor] }
  }
}
