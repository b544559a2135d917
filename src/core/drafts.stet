// Configurations that are only partly chosen, and what the forbidden combinations leave for them.
import bitset { BitSet }
import ./matrix { Condition, Configuration, Matrix, Setting, meets }

// The values that have been chosen so far, with none for each factor that's still free.
pub type Draft = List<Size?>

// Whether the values that are chosen already make a forbidden combination.
pub fn is_ruled_out(matrix: Matrix, draft: Draft) -> Bool {
  claim result == has_forbidden(matrix, draft)

  matrix.forbidden.any(pattern => pattern.conditions.all(condition => is_met(draft, condition)))
}

// The values that a free factor can take without completing a forbidden combination. This runs at
// every step, so it reads each combination once, however many values there are.
pub fn allowed_values(matrix: Matrix, draft: Draft, factor: Size) -> List<Size> {
  proved require factor < matrix.value_hours.size
  claim every value: Size {
    result.has(value)
      == (value < matrix.value_hours[factor].size
        and not is_forbidden_with(matrix, draft, Setting { factor, value }))
  }

  var allowed = BitSet.new().complement(matrix.value_count(factor))
  for done, pattern in matrix.forbidden {
    invariant every value: Size {
      allowed.has(value)
        == (value < matrix.value_hours[factor].size and every at in 0..done {
          not completes(draft, Setting { factor, value }, matrix.forbidden[at].conditions)
        })
    }

    if pattern.conditions.all(condition => condition.factor == factor or is_met(draft, condition)) {
      var ruled_out = copy allowed
      for at, condition in pattern.conditions {
        invariant every value: Size {
          ruled_out.has(value)
            == (allowed.has(value)
              and completes(draft, Setting { factor, value }, pattern.conditions[..at]))
        }

        if not is_met(draft, condition) { ruled_out.retain_all(condition.values) }
      }

      allowed.remove_all(ruled_out)
    }
  }

  allowed.list()
}

fn is_met(draft: Draft, condition: Condition) -> Bool {
  condition.factor < draft.size
    and draft[condition.factor] is some(value)
    and condition.values.has(value)
}

pub spec fn fits(matrix: Matrix, draft: [Size?]) -> Bool {
  draft.size == matrix.value_hours.size and every factor in 0..draft.size {
    if draft[factor] is some(value) { value < matrix.value_hours[factor].size }
  }
}

pub spec fn extends(configuration: [Size], draft: [Size?]) -> Bool {
  configuration.size == draft.size and every factor in 0..draft.size {
    if draft[factor] is some(value) { configuration[factor] == value }
  }
}

pub spec fn is_hopeless(matrix: Matrix, draft: [Size?]) -> Bool {
  every configuration: Configuration {
    if extends(configuration, draft) { not matrix.allows(configuration) }
  }
}

pub spec fn has_chosen(draft: [Size?], setting: Setting) -> Bool {
  setting.factor < draft.size and draft[setting.factor] == some(setting.value)
}

spec fn satisfies(draft: [Size?], condition: Condition) -> Bool {
  condition.factor < draft.size
    and draft[condition.factor] is some(value)
    and condition.values.has(value)
}

pub spec fn has_forbidden(matrix: Matrix, draft: [Size?]) -> Bool {
  any pattern in matrix.forbidden {
    every condition in pattern.conditions { satisfies(draft, condition) }
  }
}

spec fn is_forbidden_with(matrix: Matrix, draft: [Size?], setting: Setting) -> Bool {
  any pattern in matrix.forbidden { completes(draft, setting, pattern.conditions) }
}

spec fn completes(draft: [Size?], setting: Setting, conditions: [Condition]) -> Bool {
  every condition in conditions { satisfies(draft, condition) or meets(setting, condition) }
}

// Nothing in the draft is forbidden, but every way to complete it is.
pub spec fn is_dead_end(matrix: Matrix, draft: [Size?]) -> Bool {
  fits(matrix, draft) and not has_forbidden(matrix, draft) and is_hopeless(matrix, draft)
}

pub spec fn leads_to_dead_end(matrix: Matrix, draft: [Size?]) -> Bool {
  any later: Draft {
    is_dead_end(matrix, later)
      and later.size == draft.size
      and every factor in 0..draft.size { draft[factor] is none or later[factor] == draft[factor] }
  }
}
