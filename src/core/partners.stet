// Works out which values can't go together, even through other factors, before any search begins.
// The search would otherwise find that out again for each pair, at the cost of its patience.
//
// This is known as path consistency. Where rules only tie factors into families, values that are
// all each other's partners can always be completed, so the search meets no dead end.
import bitset { BitSet }
import ./drafts { Draft, extends }
import ./matrix { Condition, Configuration, Matrix, Pair, Pattern, Setting, escapes }
import ./obstacles { is_untestable }

// The values that each factor may still take.
pub type Choices = List<BitSet>

// Two settings that aren't partners are in no allowed configuration. Two that are may be in none.
pub type Partners { choices: Map<Setting, Choices> }

pub spec fn Partners.are_true_of(self, matrix: Matrix) -> Bool {
  every setting, choices in @choices {
    every configuration: Configuration {
      if matrix.allows(configuration) and setting.is_in(configuration) {
        admits(choices, configuration)
      }
    }
  }
}

pub spec fn admits(choices: [BitSet], configuration: [Size]) -> Bool {
  choices.size == configuration.size
    and every factor in 0..choices.size { choices[factor].has(configuration[factor]) }
}

pub fn Partners.new(matrix: Matrix) -> Partners {
  claim result.are_true_of(matrix)

  settings = matrix.settings()
  var partners = Partners { choices: Map() }
  for setting in settings { partners.choices[setting] = choices_beside(matrix, setting) }

  // Those choices already leave out whatever one or two values forbid by themselves.
  long = matrix.forbidden.filter(pattern => pattern.conditions.size > 2)
  var is_settled = false
  while not is_settled {
    invariant partners.are_true_of(matrix)

    is_settled = true
    for first in settings {
      for second in settings {
        pair = Pair { first, second }
        if first.factor < second.factor and partners.has(pair) and partners.strands(pair, long) {
          prove is_untestable(matrix, pair)
          partners.remove(first, second)
          partners.remove(second, first)
          is_settled = false
        }
      }
    }
  }

  partners
}

// The two directions only differ during `Partners.new`, since a chain of combinations may at first
// be followed from just one end. It has to visit such a pair to remove the direction that's left,
// and would skip the pair if this asked for both.
pub fn Partners.has(self, pair: Pair) -> Bool {
  claim every matrix: Matrix {
    if @are_true_of(matrix) and not result { is_untestable(matrix, pair) }
  }

  @lists(pair.first, pair.second) or @lists(pair.second, pair.first)
}

fn Partners.lists(self, one: Setting, other: Setting) -> Bool {
  @choices[one][other.factor].has(other.value)
}

// The values that are partners of every value that's chosen.
pub fn Partners.common_to(self, matrix: Matrix, draft: Draft) -> Choices {
  proved require @are_true_of(matrix)
  claim every configuration: Configuration {
    if matrix.allows(configuration) and extends(configuration, draft) {
      admits(result, configuration)
    }
  }

  var common = all_choices(matrix)
  for factor, chosen in draft {
    if chosen is some(value) { intersect(edit common, @choices[Setting { factor, value }]) }
  }

  common
}

fn Partners.remove(edit self, one: Setting, other: Setting) {
  claim every matrix: Matrix {
    if (old self).are_true_of(matrix)
        and is_untestable(matrix, Pair { first: one, second: other }) {
      @are_true_of(matrix)
    }
  }

  @choices[one][other.factor].remove(other.value)
}

// Whether the pair leaves some factor with no value.
fn Partners.strands(self, pair: Pair, forbidden: [Pattern]) -> Bool {
  claim every matrix: Matrix {
    if result and @are_true_of(matrix) and are_forbidden(matrix, forbidden) {
      is_untestable(matrix, pair)
    }
  }

  var common = copy @choices[pair.first]
  intersect(edit common, @choices[pair.second])
  narrow(edit common, forbidden)
  common.any(values => values.is_empty())
}

spec fn are_forbidden(matrix: Matrix, patterns: [Pattern]) -> Bool {
  every configuration: Configuration {
    if matrix.allows(configuration) {
      every pattern in patterns { escapes(configuration, pattern) }
    }
  }
}

fn all_choices(matrix: Matrix) -> Choices {
  matrix.value_hours.map(values => BitSet().complement(values.size))
}

fn intersect(edit choices: Choices, others: Choices) {
  claim every configuration: Configuration {
    if admits(old choices, configuration) and admits(others, configuration) {
      admits(choices, configuration)
    }
  }

  for factor, values in others { choices[factor].retain_all(values) }
}

fn choices_beside(matrix: Matrix, setting: Setting) -> Choices {
  claim every configuration: Configuration {
    if matrix.allows(configuration) and setting.is_in(configuration) {
      admits(result, configuration)
    }
  }

  var choices = all_choices(matrix)
  choices[setting.factor] = BitSet.of([setting.value])
  narrow(edit choices, matrix.forbidden)
  choices
}

// If all but one of a combination's conditions are sure to hold, that one's values are ruled out.
fn narrow(edit choices: Choices, forbidden: [Pattern]) {
  claim every configuration: Configuration {
    if admits(old choices, configuration)
        and every pattern in forbidden { escapes(configuration, pattern) } {
      admits(choices, configuration)
    }
  }

  for pattern in forbidden {
    conditions = pattern.conditions

    // If they're all sure, nothing is allowed, and any of them can show it. Ruling out the first
    // one's values leaves its factor with none.
    at = conditions.find_where(condition => not is_sure(choices, condition)) else 0
    if at < conditions.size and conditions[at + 1..].all(condition => is_sure(choices, condition)) {
      choices[conditions[at].factor].remove_all(conditions[at].values)
    }
  }
}

fn is_sure(choices: Choices, condition: Condition) -> Bool {
  condition.values.has_all(choices[condition.factor])
}
