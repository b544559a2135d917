// Says when names and the core's positions stand for the same thing, and proves that the terms for
// each then agree. Nothing here runs.
import ./core/matrix { Condition, Matrix, escapes, misses }
import ./definition { Definition, Name, Selection, Settings }
import ./terms

pub spec fn is_factor(definition: Definition, name: Name, factor: Int) -> Bool {
  0 <= factor < definition.factors.size and definition.factors.key_at(factor) == name
}

pub spec fn is_value(definition: Definition, factor: Int, name: Name, value: Int) -> Bool {
  0 <= factor < definition.factors.size
    and 0 <= value < definition.factors.value_at(factor).size
    and definition.factors.value_at(factor).key_at(value) == name
}

// Whether the settings give this factor this value.
pub spec fn sets(definition: Definition, settings: Settings, factor: Int, value: Int) -> Bool {
  0 <= factor < definition.factors.size
    and settings.get(definition.factors.key_at(factor)) is some(name)
    and is_value(definition, factor, name, value)
}

pub spec fn is_configuration(
  definition: Definition,
  settings: Settings,
  configuration: [Size],
) -> Bool {
  configuration.size == definition.factors.size
    and (every factor, value in configuration { sets(definition, settings, factor, value) })
    and every name, _ in settings { definition.factors.has(name) }
}

pub spec fn is_condition(
  definition: Definition,
  factor_name: Name,
  value_names: [Name],
  condition: Condition,
) -> Bool {
  is_factor(definition, factor_name, condition.factor)
    and condition.values.size == value_names.size
    and every at, value in condition.values {
      is_value(definition, condition.factor, value_names[at], value)
    }
}

pub spec fn is_selection(
  definition: Definition,
  selection: Selection,
  conditions: [Condition],
) -> Bool {
  conditions.size == selection.size and every at, condition in conditions {
    is_condition(definition, selection.key_at(at), selection.value_at(at), condition)
  }
}

pub spec fn has_same_values(definition: Definition, matrix: Matrix) -> Bool {
  matrix.value_hours.size == definition.factors.size
    and every factor, values in matrix.value_hours {
      values.size == definition.factors.value_at(factor).size
    }
}

pub spec fn has_same_forbidden(definition: Definition, matrix: Matrix) -> Bool {
  matrix.forbidden.size == definition.forbidden.size and every at, pattern in matrix.forbidden {
    is_selection(definition, definition.forbidden[at], pattern.conditions)
  }
}

pub spec fn is_matrix(definition: Definition, matrix: Matrix) -> Bool {
  has_same_values(definition, matrix) and has_same_forbidden(definition, matrix)
}

proof fn selections_agree(
  definition: Definition,
  settings: Settings,
  configuration: [Size],
  selection: Selection,
  conditions: [Condition],
) {
  require is_configuration(definition, settings, configuration)
  require is_selection(definition, selection, conditions)
  claim terms.matches(settings, selection)
    == every condition in conditions { not misses(configuration, condition) }
}

pub proof fn allowed_alike(
  definition: Definition,
  matrix: Matrix,
  settings: Settings,
  configuration: [Size],
) {
  require is_matrix(definition, matrix), is_configuration(definition, settings, configuration)
  claim terms.is_configuration(definition, settings)
  claim terms.allows(definition, settings) == matrix.allows(configuration)

  prove every at, pattern in matrix.forbidden {
    terms.matches(settings, definition.forbidden[at]) == not escapes(configuration, pattern)
  } by {
    selections_agree(
      definition,
      settings,
      configuration,
      definition.forbidden[at],
      pattern.conditions,
    )
  }
}

pub proof fn names_differ<V>(named: Map<Name, V>) {
  claim every at in 0..named.size { named.position(named.key_at(at)) == some(at) }
}
