// Why a pair may get no test, and the words that claims say so in.
import ./drafts { Draft, extends, has_chosen, is_dead_end }
import ./matrix { Condition, Configuration, Matrix, Pair, Setting, avoids, meets }

// Why no configuration was found for a pair.
pub type Obstacle =
  | forbidden     // The pair is itself a forbidden combination.
  | impossible    // Every way to complete it has one.
  | unavailable   // It could be tested, but not without a value that's unavailable for this plan.
  | search_limit  // The search gave up, so there may be a way.

pub spec fn is_untestable(matrix: Matrix, pair: Pair) -> Bool {
  every configuration: Configuration {
    if pair.is_in(configuration) { not matrix.allows(configuration) }
  }
}

// Whether each allowed configuration that has the pair also has an unavailable value.
pub spec fn needs_unavailable(matrix: Matrix, unavailable: [Condition], pair: Pair) -> Bool {
  every configuration: Configuration {
    if pair.is_in(configuration) and matrix.allows(configuration) {
      not avoids(configuration, unavailable)
    }
  }
}

// Whether the pair's two values make a forbidden combination by themselves.
pub spec fn is_forbidden(matrix: Matrix, pair: Pair) -> Bool {
  any pattern in matrix.forbidden {
    every condition in pattern.conditions {
      meets(pair.first, condition) or meets(pair.second, condition)
    }
  }
}

// Whether some choice of values that starts from the pair can't be completed.
pub spec fn has_dead_end(matrix: Matrix, pair: Pair) -> Bool {
  any draft: Draft {
    is_dead_end(matrix, draft) and has_chosen(draft, pair.first) and has_chosen(draft, pair.second)
  }
}

// Whether some factor outside the pair has every one of its values in a forbidden combination, or
// unavailable.
pub spec fn is_hemmed_in(matrix: Matrix, unavailable: [Condition], pair: Pair) -> Bool {
  any factor in 0..matrix.value_hours.size {
    factor != pair.first.factor
      and factor != pair.second.factor
      and every value in 0..matrix.value_hours[factor].size {
        is_restricted(matrix, Setting { factor, value })
          or any condition in unavailable { meets(Setting { factor, value }, condition) }
      }
  }
}

pub spec fn is_restricted(matrix: Matrix, setting: Setting) -> Bool {
  any pattern in matrix.forbidden {
    any condition in pattern.conditions { meets(setting, condition) }
  }
}

// So the search never gives up if each factor has a value that no forbidden combination names.
pub proof fn a_free_value_is_a_way_out(matrix: Matrix, pair: Pair) {
  claim if has_dead_end(matrix, pair) { is_hemmed_in(matrix, [], pair) }

  prove every draft: Draft {
    if is_dead_end(matrix, draft) { not has_free_values(matrix, draft) }
  } by {
    if has_free_values(matrix, draft) {
      configuration = List.filled_by(
        draft.size,
        factor => draft[factor] else free_value(matrix, factor, matrix.value_count(factor)),
      )
      prove extends(configuration, draft) and matrix.allows(configuration)
    }
  }
}

// Whether each factor that's left has a value that no forbidden combination names.
spec fn has_free_values(matrix: Matrix, draft: [Size?]) -> Bool {
  draft.size == matrix.value_hours.size and every factor in 0..draft.size {
    draft[factor] is not none or any value in 0..matrix.value_hours[factor].size {
      not is_restricted(matrix, Setting { factor, value })
    }
  }
}

spec fn free_value(matrix: Matrix, factor: Size, below: Size) -> Size {
  claim if any value in 0..below { not is_restricted(matrix, Setting { factor, value }) } {
    result < below and not is_restricted(matrix, Setting { factor, value: result })
  }

  if below == 0 { return 0 }
  if not is_restricted(matrix, Setting { factor, value: below - 1 }) { return below - 1 }
  free_value(matrix, factor, below - 1)
}
