// Says when names and the core's positions stand for the same thing. Nothing here runs.
part proofs/spelling

import ./core/evidence { Change, Result, Rule, Verdict }
import ./core/matrix { Condition, Matrix, Pair }
import ./definition { Definition, Name, NamedRule, Selection, Settings }
import ./history { History, PastResult }
import ./proposal { NamedChange }
import ./terms

pub spec fn is_factor(definition: Definition, name: Name, factor: Int) -> Bool {
  0 <= factor < definition.factors.size and definition.factors.key_at(factor) == name
}

pub spec fn is_value(definition: Definition, factor: Int, name: Name, value: Int) -> Bool {
  0 <= factor < definition.factors.size
    and 0 <= value < definition.factors.value_at(factor).size
    and definition.factors.value_at(factor).key_at(value) == name
}

// Whether the settings give this factor this value.
pub spec fn sets(definition: Definition, settings: Settings, factor: Int, value: Int) -> Bool {
  0 <= factor < definition.factors.size
    and settings.get(definition.factors.key_at(factor)) is some(name)
    and is_value(definition, factor, name, value)
}

pub spec fn is_configuration(
  definition: Definition,
  settings: Settings,
  configuration: [Size],
) -> Bool {
  configuration.size == definition.factors.size
    and (every factor, value in configuration { sets(definition, settings, factor, value) })
    and every name, _ in settings { definition.factors.has(name) }
}

pub spec fn is_draft(definition: Definition, settings: Settings, draft: [Size?]) -> Bool {
  draft.size == definition.factors.size and every factor, chosen in draft {
    match chosen {
      some(value) => sets(definition, settings, factor, value)
      none => every value: Int { not sets(definition, settings, factor, value) }
    }
  }
}

pub spec fn is_pair(definition: Definition, named: Settings, pair: Pair) -> Bool {
  pair.first.factor < pair.second.factor
    and sets(definition, named, pair.first.factor, pair.first.value)
    and sets(definition, named, pair.second.factor, pair.second.value)
    and every name, _ in named {
      is_factor(definition, name, pair.first.factor)
        or is_factor(definition, name, pair.second.factor)
    }
}

pub spec fn are_pairs(definition: Definition, named: [Settings], pairs: [Pair]) -> Bool {
  named.size == pairs.size and every at, pair in pairs { is_pair(definition, named[at], pair) }
}

pub spec fn is_condition(
  definition: Definition,
  factor_name: Name,
  value_names: [Name],
  condition: Condition,
) -> Bool {
  is_factor(definition, factor_name, condition.factor) and every value: Size {
    condition.values.has(value)
      == any name in value_names { is_value(definition, condition.factor, name, value) }
  }
}

pub spec fn is_selection(
  definition: Definition,
  selection: Selection,
  conditions: [Condition],
) -> Bool {
  conditions.size == selection.size and every at, condition in conditions {
    is_condition(definition, selection.key_at(at), selection.value_at(at), condition)
  }
}

pub spec fn has_same_values(definition: Definition, matrix: Matrix) -> Bool {
  matrix.value_hours.size == definition.factors.size
    and every factor, values in matrix.value_hours {
      values.size == definition.factors.value_at(factor).size
    }
}

pub spec fn has_same_hours(definition: Definition, matrix: Matrix) -> Bool {
  has_same_values(definition, matrix)
    and matrix.base_hours.units == definition.base_hours.units
    and every factor, values in matrix.value_hours {
      every value, hours in values {
        hours.units == definition.factors.value_at(factor).value_at(value).units
      }
    }
}

pub spec fn has_same_forbidden(definition: Definition, matrix: Matrix) -> Bool {
  matrix.forbidden.size == definition.forbidden.size and every at, pattern in matrix.forbidden {
    is_selection(definition, definition.forbidden[at], pattern.conditions)
  }
}

pub spec fn has_same_groups(definition: Definition, matrix: Matrix) -> Bool {
  match definition.required {
    some(groups) => matrix.groups.size == groups.size
      and every at, group in matrix.groups { are_factors(definition, groups[at], group) }
    none => matrix.groups.size == 1
      and every factor in 0..definition.factors.size { matrix.groups[0].has(factor) }
  }
}

pub spec fn is_matrix(definition: Definition, matrix: Matrix) -> Bool {
  has_same_hours(definition, matrix)
    and has_same_forbidden(definition, matrix)
    and has_same_groups(definition, matrix)
}

pub spec fn are_factors(definition: Definition, names: [Name], factors: [Size]) -> Bool {
  factors.size == names.size
    and every at, factor in factors { is_factor(definition, names[at], factor) }
}

pub spec fn is_rule(definition: Definition, named: NamedRule, rule: Rule) -> Bool {
  is_selection(definition, named.when, rule.when.conditions)
    and are_factors(definition, named.narrowed_by, rule.narrowed_by)
}

pub spec fn is_kind(definition: Definition, kind: Name, rules: [Rule]) -> Bool {
  definition.change_kinds.get(kind) is some(named)
    and rules.size == named.size
    and every at, rule in rules { is_rule(definition, named[at], rule) }
}

pub spec fn is_change(definition: Definition, named: NamedChange, change: Change) -> Bool {
  is_kind(definition, named.kind, change.rules)
    and is_selection(definition, named.affects, change.affects)
}

pub spec fn are_changes(definition: Definition, history: History, changes: [Change]) -> Bool {
  changes.size == history.proposed.size
    and every at, change in changes { is_change(definition, history.proposed[at], change) }
}

pub spec fn is_result(definition: Definition, named: PastResult, earlier: Result) -> Bool {
  earlier.passed == (named.outcome is :passed)
    and earlier.is_withdrawn == named.is_withdrawn
    and match earlier.configuration {
      some(configuration) => is_configuration(definition, named.configuration, configuration)
      none => not terms.is_configuration(definition, named.configuration)
    }
}

// Whether a result that's in the matrix has the first adopted change that outdates it.
pub spec fn has_same_outdated_by(history: History, named: PastResult, earlier: Result) -> Bool {
  earlier.configuration is none or match earlier.outdated_by {
    some(number) => terms.is_first_to_outdate(history, number, named)
    none => not terms.is_outdated(history, named)
  }
}

pub spec fn are_results(definition: Definition, history: History, results: [Result]) -> Bool {
  results.size == history.results.size and every at, earlier in results {
    is_result(definition, history.results[at], earlier)
      and has_same_outdated_by(history, history.results[at], earlier)
  }
}

pub spec fn is_verdict(name: Str, verdict: Verdict) -> Bool {
  match verdict {
    :valid => name == "valid"
    :withdrawn => name == "withdrawn"
    :failed => name == "failed"
    :not_in_matrix => name == "not_in_matrix"
    :forbidden => name == "forbidden"
    :outdated_by(_) | :invalidated_by(_) => name == "invalidated"
    :contradicted => name == "contradicted"
  }
}
