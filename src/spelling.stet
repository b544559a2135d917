// Says when names and the core's positions stand for the same thing, and proves that the terms for
// each then agree. Nothing here runs.
import ./core/evidence { Change, Result, Rule, Verdict }
import ./core/matrix { Condition, Configuration, Matrix, Pair, Setting, escapes, misses }
import ./core/search
import ./definition { Definition, Name, NamedRule, Selection, Settings }
import ./proposal { NamedChange, NamedResult, Proposal }
import ./terms

pub spec fn is_factor(definition: Definition, name: Name, factor: Int) -> Bool {
  0 <= factor < definition.factors.size and definition.factors.key_at(factor) == name
}

pub spec fn is_value(definition: Definition, factor: Int, name: Name, value: Int) -> Bool {
  0 <= factor < definition.factors.size
    and 0 <= value < definition.factors.value_at(factor).size
    and definition.factors.value_at(factor).key_at(value) == name
}

// Whether the settings give this factor this value.
pub spec fn sets(definition: Definition, settings: Settings, factor: Int, value: Int) -> Bool {
  0 <= factor < definition.factors.size
    and settings.get(definition.factors.key_at(factor)) is some(name)
    and is_value(definition, factor, name, value)
}

pub spec fn is_configuration(
  definition: Definition,
  settings: Settings,
  configuration: [Size],
) -> Bool {
  configuration.size == definition.factors.size
    and (every factor, value in configuration { sets(definition, settings, factor, value) })
    and every name, _ in settings { definition.factors.has(name) }
}

pub spec fn is_pair(definition: Definition, named: Settings, pair: Pair) -> Bool {
  pair.first.factor < pair.second.factor
    and sets(definition, named, pair.first.factor, pair.first.value)
    and sets(definition, named, pair.second.factor, pair.second.value)
    and every name, _ in named {
      is_factor(definition, name, pair.first.factor)
        or is_factor(definition, name, pair.second.factor)
    }
}

pub spec fn are_pairs(definition: Definition, named: [Settings], pairs: [Pair]) -> Bool {
  named.size == pairs.size and every at, pair in pairs { is_pair(definition, named[at], pair) }
}

pub spec fn is_condition(
  definition: Definition,
  factor_name: Name,
  value_names: [Name],
  condition: Condition,
) -> Bool {
  is_factor(definition, factor_name, condition.factor)
    and condition.values.size == value_names.size
    and every at, value in condition.values {
      is_value(definition, condition.factor, value_names[at], value)
    }
}

pub spec fn is_selection(
  definition: Definition,
  selection: Selection,
  conditions: [Condition],
) -> Bool {
  conditions.size == selection.size and every at, condition in conditions {
    is_condition(definition, selection.key_at(at), selection.value_at(at), condition)
  }
}

pub spec fn has_same_values(definition: Definition, matrix: Matrix) -> Bool {
  matrix.value_hours.size == definition.factors.size
    and every factor, values in matrix.value_hours {
      values.size == definition.factors.value_at(factor).size
    }
}

pub spec fn has_same_hours(definition: Definition, matrix: Matrix) -> Bool {
  has_same_values(definition, matrix)
    and matrix.base_hours.units == definition.base_hours.units
    and every factor, values in matrix.value_hours {
      every value, hours in values {
        hours.units == definition.factors.value_at(factor).value_at(value).units
      }
    }
}

pub spec fn has_same_forbidden(definition: Definition, matrix: Matrix) -> Bool {
  matrix.forbidden.size == definition.forbidden.size and every at, pattern in matrix.forbidden {
    is_selection(definition, definition.forbidden[at], pattern.conditions)
  }
}

pub spec fn has_same_groups(definition: Definition, matrix: Matrix) -> Bool {
  match definition.required {
    some(groups) => matrix.groups.size == groups.size
      and every at, group in matrix.groups { are_factors(definition, groups[at], group) }
    none => matrix.groups.size == 1
      and every factor in 0..definition.factors.size { matrix.groups[0].has(factor) }
  }
}

pub spec fn is_matrix(definition: Definition, matrix: Matrix) -> Bool {
  has_same_hours(definition, matrix)
    and has_same_forbidden(definition, matrix)
    and has_same_groups(definition, matrix)
}

pub spec fn are_factors(definition: Definition, names: [Name], factors: [Size]) -> Bool {
  factors.size == names.size
    and every at, factor in factors { is_factor(definition, names[at], factor) }
}

pub spec fn is_rule(definition: Definition, named: NamedRule, rule: Rule) -> Bool {
  is_selection(definition, named.when, rule.when.conditions)
    and are_factors(definition, named.narrowed_by, rule.narrowed_by)
}

pub spec fn is_kind(definition: Definition, kind: Name, rules: [Rule]) -> Bool {
  definition.change_kinds.get(kind) is some(named)
    and rules.size == named.size
    and every at, rule in rules { is_rule(definition, named[at], rule) }
}

pub spec fn is_change(definition: Definition, named: NamedChange, change: Change) -> Bool {
  is_kind(definition, named.kind, change.rules)
    and is_selection(definition, named.affects, change.affects)
}

pub spec fn are_changes(definition: Definition, proposal: Proposal, changes: [Change]) -> Bool {
  changes.size == proposal.changes.size
    and every at, change in changes { is_change(definition, proposal.changes[at], change) }
}

pub spec fn is_result(definition: Definition, named: NamedResult, earlier: Result) -> Bool {
  earlier.passed == (named.outcome is :passed) and match earlier.configuration {
    some(configuration) => is_configuration(definition, named.configuration, configuration)
    none => not terms.is_configuration(definition, named.configuration)
  }
}

pub spec fn are_results(definition: Definition, proposal: Proposal, results: [Result]) -> Bool {
  results.size == proposal.results.size
    and every at, earlier in results { is_result(definition, proposal.results[at], earlier) }
}

proof fn selections_agree(
  definition: Definition,
  settings: Settings,
  configuration: [Size],
  selection: Selection,
  conditions: [Condition],
) {
  require is_configuration(definition, settings, configuration)
  require is_selection(definition, selection, conditions)
  claim terms.matches(settings, selection)
    == every condition in conditions { not misses(configuration, condition) }
}

pub proof fn allowed_alike(
  definition: Definition,
  matrix: Matrix,
  settings: Settings,
  configuration: [Size],
) {
  require is_matrix(definition, matrix), is_configuration(definition, settings, configuration)
  claim terms.is_configuration(definition, settings)
  claim terms.allows(definition, settings) == matrix.allows(configuration)
}

proof fn rules_agree(
  definition: Definition,
  settings: Settings,
  configuration: [Size],
  named: NamedRule,
  rule: Rule,
  affects: Selection,
  affected: [Condition],
) {
  require is_configuration(definition, settings, configuration)
  require is_rule(definition, named, rule), is_selection(definition, affects, affected)
  claim terms.reaches(named, affects, settings)
    == (not escapes(configuration, rule.when) and every condition in affected {
      not (rule.narrowed_by.has(condition.factor) and misses(configuration, condition))
    })

  names_differ(definition.factors)
  selections_agree(definition, settings, configuration, named.when, rule.when.conditions)
  prove every at, condition in affected {
    rule.narrowed_by.has(condition.factor) == named.narrowed_by.has(affects.key_at(at))
  }

  prove every at, condition in affected {
    (settings.get(affects.key_at(at)) is some(value) and affects.value_at(at).has(value))
      == not misses(configuration, condition)
  }
}

proof fn changes_agree(
  definition: Definition,
  settings: Settings,
  configuration: [Size],
  named: NamedChange,
  change: Change,
) {
  require is_configuration(definition, settings, configuration),
    is_change(definition, named, change)
  claim terms.invalidates(definition, named, settings) == not change.spares(configuration)

  rules = definition.change_kinds[named.kind]
  prove every at, rule in change.rules {
    terms.reaches(rules[at], named.affects, settings)
      == (not escapes(configuration, rule.when) and every condition in change.affects {
        not (rule.narrowed_by.has(condition.factor) and misses(configuration, condition))
      })
  } by {
    rules_agree(definition, settings, configuration, rules[at], rule, named.affects, change.affects)
  }
}

// Two results ran on the same positions exactly if they name the same values, in whatever order.
proof fn repeats_agree(
  definition: Definition,
  settings: Settings,
  configuration: Configuration,
  named: NamedResult,
  other: Result,
) {
  require is_configuration(definition, settings, configuration), is_result(definition, named, other)
  claim (other.configuration == some(configuration)) == (named.configuration == settings)

  names_differ(definition.factors)
  prove every factor in 0..definition.factors.size {
    every value in 0..definition.factors.value_at(factor).size {
      definition.factors.value_at(factor)
          .position(definition.factors.value_at(factor).key_at(value))
        == some(value)
    }
  } by {
    names_differ(definition.factors.value_at(factor))
  }
}

pub spec fn is_verdict(name: Str, verdict: Verdict) -> Bool {
  match verdict {
    :valid => name == "valid"
    :failed => name == "failed"
    :not_in_matrix => name == "not_in_matrix"
    :forbidden => name == "forbidden"
    :invalidated(_) => name == "invalidated"
    :contradicted => name == "contradicted"
  }
}

pub proof fn judged_alike(
  definition: Definition,
  proposal: Proposal,
  matrix: Matrix,
  changes: [Change],
  results: [Result],
  at: Int,
  verdict: Verdict,
) {
  require is_matrix(definition, matrix),
    are_changes(definition, proposal, changes),
    are_results(definition, proposal, results)
  require 0 <= at < results.size, evidence.deserves(matrix, changes, results, results[at], verdict)
  claim is_verdict(terms.verdict(definition, proposal, proposal.results[at]), verdict)
  claim terms.counts(definition, proposal, proposal.results[at])
    == evidence.counts(matrix, changes, results, results[at])
  claim if verdict is :invalidated(first) {
    terms.is_first_to_invalidate(
      definition,
      proposal.changes,
      first,
      proposal.results[at].configuration,
    )
  }

  ran = proposal.results[at].configuration
  if results[at].configuration is some(configuration) {
    allowed_alike(definition, matrix, ran, configuration)
    prove every i, change in changes {
      terms.invalidates(definition, proposal.changes[i], ran) == not change.spares(configuration)
    } by {
      changes_agree(definition, ran, configuration, proposal.changes[i], change)
    }

    prove every i, other in results {
      (other.configuration == some(configuration)) == (proposal.results[i].configuration == ran)
    } by {
      repeats_agree(definition, ran, configuration, proposal.results[i], other)
    }
  }
}

pub proof fn names_differ<V>(named: Map<Name, V>) {
  claim every at in 0..named.size { named.position(named.key_at(at)) == some(at) }
}

// Settings that name every factor name no other, exactly if there are as many of them as factors.
pub proof fn sizes_agree(definition: Definition, settings: Settings) {
  claim if every name, _ in definition.factors { settings.has(name) } {
    (settings.size == definition.factors.size)
      == every name, _ in settings { definition.factors.has(name) }
  }

  if every name, _ in definition.factors { settings.has(name) } {
    pigeonhole(definition.factors.keys(), name => name, settings.keys())
    if every name, _ in settings { definition.factors.has(name) } {
      pigeonhole(settings.keys(), name => name, definition.factors.keys())
    }
  }
}

pub proof fn included_alike(
  definition: Definition,
  settings: Settings,
  configuration: [Size],
  named: Settings,
  pair: Pair,
) {
  require is_configuration(definition, settings, configuration), is_pair(definition, named, pair)
  claim terms.includes(settings, named)
    == (configuration[pair.first.factor] == pair.first.value
      and configuration[pair.second.factor] == pair.second.value)

  names_differ(definition.factors.value_at(pair.first.factor))
}

pub proof fn required_alike(definition: Definition, matrix: Matrix, named: Settings, pair: Pair) {
  require is_matrix(definition, matrix), is_pair(definition, named, pair)
  claim terms.requires(definition, named) == matrix.requires(pair)

  names_differ(definition.factors)
  both = [
    definition.factors.key_at(pair.first.factor),
    definition.factors.key_at(pair.second.factor),
  ]
  pigeonhole(named.keys(), name => name, both)
  pigeonhole(both, name => name, named.keys())
  prove named.size == 2
  prove terms.offers(definition, named)
}

pub proof fn equal_alike(
  definition: Definition,
  named: Settings,
  pair: Pair,
  other_named: Settings,
  other: Pair,
) {
  require is_pair(definition, named, pair), is_pair(definition, other_named, other)
  claim (named == other_named) == (pair == other)

  names_differ(definition.factors)
  names_differ(definition.factors.value_at(pair.first.factor))
  names_differ(definition.factors.value_at(pair.second.factor))
}

// The positions of the first or second of a required pair's settings.
spec fn setting_at(definition: Definition, named: Settings, at: Int) -> Setting {
  if not (0 <= at < named.size) { return Setting { factor: 0, value: 0 } }
  factor = definition.factors.position(named.key_at(at)) else return Setting { factor: 0, value: 0 }
  value = definition.factors.value_at(factor).position(named.value_at(at)) else 0
  Setting { factor, value }
}

pub proof fn every_pair_has_positions(definition: Definition, named: Settings) {
  require terms.requires(definition, named)
  claim any pair: Pair { is_pair(definition, named, pair) }

  (one, other) = (setting_at(definition, named, 0), setting_at(definition, named, 1))
  prove is_pair(definition, named, Pair { first: one, second: other })
    or is_pair(definition, named, Pair { first: other, second: one })
}

pub proof fn forbidden_alike(definition: Definition, matrix: Matrix, named: Settings, pair: Pair) {
  require is_matrix(definition, matrix), is_pair(definition, named, pair)
  claim terms.forbids(definition, named) == search.is_forbidden(matrix, pair)

  prove every at, pattern in matrix.forbidden {
    terms.matches(named, definition.forbidden[at]) == every condition in pattern.conditions {
      search.meets(pair.first, condition) or search.meets(pair.second, condition)
    }
  } by {
    pair_matches_alike(definition, named, pair, definition.forbidden[at], pattern.conditions)
  }
}

proof fn pair_matches_alike(
  definition: Definition,
  named: Settings,
  pair: Pair,
  selection: Selection,
  conditions: [Condition],
) {
  require is_pair(definition, named, pair), is_selection(definition, selection, conditions)
  claim terms.matches(named, selection) == every condition in conditions {
    search.meets(pair.first, condition) or search.meets(pair.second, condition)
  }

  names_differ(definition.factors)
  names_differ(definition.factors.value_at(pair.first.factor))
  names_differ(definition.factors.value_at(pair.second.factor))
}

pub proof fn untestable_alike(definition: Definition, matrix: Matrix, named: Settings, pair: Pair) {
  require is_matrix(definition, matrix), is_pair(definition, named, pair)
  claim if search.is_untestable(matrix, pair) { terms.is_untestable(definition, named) }

  if search.is_untestable(matrix, pair) {
    prove every settings: Settings {
      if terms.allows(definition, settings) { not terms.includes(settings, named) }
    } by {
      if definition.configuration(settings) is some(configuration) {
        allowed_alike(definition, matrix, settings, configuration)
      }
    }
  }
}

pub proof fn hemmed_in_alike(definition: Definition, matrix: Matrix, named: Settings, pair: Pair) {
  require is_matrix(definition, matrix), is_pair(definition, named, pair)
  claim if search.is_hemmed_in(matrix, pair) { terms.is_hemmed_in(definition, named) }
}

pub proof fn timed_alike(
  definition: Definition,
  matrix: Matrix,
  settings: Settings,
  configuration: [Size],
) {
  require is_matrix(definition, matrix), is_configuration(definition, settings, configuration)
  claim terms.hundredths(definition, settings) == matrix.hundredths(configuration)

  factors = definition.factors.entry_list()
  prove every at, factor in factors {
    terms.added(factor.value, settings.get(factor.key)) == matrix.added(at, configuration)
  }
}
