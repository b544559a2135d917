// Proves that each word in terms.stet, which is about names, agrees with the core's for positions.
part of spelling

import ../core/drafts
import ../core/matrix { Configuration, Setting, avoids, escapes, meets, misses }
import ../core/obstacles
import ../core/thrift

pub proof fn allowed_alike(
  definition: Definition,
  matrix: Matrix,
  settings: Settings,
  configuration: [Size],
) {
  require is_matrix(definition, matrix), is_configuration(definition, settings, configuration)
  claim terms.is_configuration(definition, settings)
  claim terms.allows(definition, settings) == matrix.allows(configuration)
}

proof fn rules_agree(
  definition: Definition,
  settings: Settings,
  configuration: [Size],
  named: NamedRule,
  rule: Rule,
  affects: Selection,
  affected: [Condition],
) {
  require is_configuration(definition, settings, configuration)
  require is_rule(definition, named, rule), is_selection(definition, affects, affected)
  claim terms.reaches_with_no_factor_missing(named, affects, settings)
    == (not escapes(configuration, rule.when) and every condition in affected {
      not (rule.narrowed_by.has(condition.factor) and misses(configuration, condition))
    })

  names_differ(definition.factors)
}

proof fn changes_agree(
  definition: Definition,
  settings: Settings,
  configuration: [Size],
  named: NamedChange,
  change: Change,
) {
  require is_configuration(definition, settings, configuration),
    is_change(definition, named, change)
  claim terms.invalidates(definition, named, settings) == not change.spares(configuration)

  rules = definition.change_kinds[named.kind]
  prove every at, rule in change.rules {
    terms.reaches_with_no_factor_missing(rules[at], named.affects, settings)
      == (not escapes(configuration, rule.when) and every condition in change.affects {
        not (rule.narrowed_by.has(condition.factor) and misses(configuration, condition))
      })
  } by {
    rules_agree(definition, settings, configuration, rules[at], rule, named.affects, change.affects)
  }
}

// Two results ran on the same positions exactly if they name the same values, in whatever order.
proof fn repeats_agree(
  definition: Definition,
  settings: Settings,
  configuration: Configuration,
  named: PastResult,
  other: Result,
) {
  require is_configuration(definition, settings, configuration), is_result(definition, named, other)
  claim (other.configuration == some(configuration)) == (named.configuration == settings)

  names_differ(definition.factors)
  prove every factor in 0..definition.factors.size {
    every value in 0..definition.factors.value_at(factor).size {
      definition.factors.value_at(factor)
          .position(definition.factors.value_at(factor).key_at(value))
        == some(value)
    }
  } by {
    names_differ(definition.factors.value_at(factor))
  }
}

pub proof fn judged_alike(
  definition: Definition,
  history: History,
  matrix: Matrix,
  changes: [Change],
  results: [Result],
  at: Int,
  verdict: Verdict,
) {
  require is_matrix(definition, matrix),
    are_changes(definition, history, changes),
    are_results(definition, history, results)
  require 0 <= at < results.size, evidence.deserves(matrix, changes, results, results[at], verdict)
  claim is_verdict(terms.verdict(definition, history, history.results[at]), verdict)
  claim terms.counts(definition, history, history.results[at])
    == evidence.counts(matrix, changes, results, results[at])
  claim if verdict is :outdated_by(number) {
    terms.is_first_to_outdate(history, number, history.results[at])
  }

  claim if verdict is :invalidated_by(first) {
    not terms.is_outdated(history, history.results[at])
      and terms.is_first_to_invalidate(
        definition,
        history.proposed,
        first,
        history.results[at].configuration,
      )
  }

  ran = history.results[at].configuration
  if results[at].configuration is some(configuration) {
    allowed_alike(definition, matrix, ran, configuration)
    prove every i, change in changes {
      terms.invalidates(definition, history.proposed[i], ran) == not change.spares(configuration)
    } by {
      changes_agree(definition, ran, configuration, history.proposed[i], change)
    }

    prove every i, other in results {
      (other.configuration == some(configuration)) == (history.results[i].configuration == ran)
    } by {
      repeats_agree(definition, ran, configuration, history.results[i], other)
    }
  }
}

pub proof fn ruled_out_alike(
  definition: Definition,
  matrix: Matrix,
  settings: Settings,
  draft: [Size?],
) {
  require terms.has_sound_lists(definition), is_matrix(definition, matrix)
  require is_draft(definition, settings, draft)
  claim terms.forbids(definition, settings) == drafts.has_forbidden(matrix, draft)
}

// No name comes twice in a Map, so a position and a name each give the other.
pub proof fn names_differ<V>(named: Map<Name, V>) {
  claim every at in 0..named.size { named.position(named.key_at(at)) == some(at) }
}

// Settings that name every factor name no other, exactly if there are as many of them as factors.
pub proof fn sizes_agree(definition: Definition, settings: Settings) {
  claim if every name, _ in definition.factors { settings.has(name) } {
    (settings.size == definition.factors.size)
      == every name, _ in settings { definition.factors.has(name) }
  }

  if every name, _ in definition.factors { settings.has(name) } {
    pigeonhole(definition.factors.keys(), name => name, settings.keys())
    if every name, _ in settings { definition.factors.has(name) } {
      pigeonhole(settings.keys(), name => name, definition.factors.keys())
    }
  }
}

pub proof fn included_alike(
  definition: Definition,
  settings: Settings,
  configuration: [Size],
  named: Settings,
  pair: Pair,
) {
  require is_configuration(definition, settings, configuration), is_pair(definition, named, pair)
  claim terms.includes(settings, named)
    == (configuration[pair.first.factor] == pair.first.value
      and configuration[pair.second.factor] == pair.second.value)

  names_differ(definition.factors.value_at(pair.first.factor))
}

pub proof fn differing_alike(
  definition: Definition,
  settings: Settings,
  configuration: [Size],
  named: Settings,
  other: [Size],
) {
  require is_configuration(definition, settings, configuration),
    is_configuration(definition, named, other)
  claim every factor in 0..definition.factors.size {
    if terms.differs_only_in(definition.factors.key_at(factor), settings, named) {
      thrift.differs_only_in(factor, configuration, other)
    }
  }
}

pub proof fn required_alike(definition: Definition, matrix: Matrix, named: Settings, pair: Pair) {
  require is_matrix(definition, matrix), is_pair(definition, named, pair)
  claim terms.requires(definition, named) == matrix.requires(pair)

  names_differ(definition.factors)
  both = [
    definition.factors.key_at(pair.first.factor),
    definition.factors.key_at(pair.second.factor),
  ]
  pigeonhole(named.keys(), name => name, both)
  pigeonhole(both, name => name, named.keys())
  prove named.size == 2
  prove terms.offers(definition, named)
}

pub proof fn equal_alike(
  definition: Definition,
  named: Settings,
  pair: Pair,
  other_named: Settings,
  other: Pair,
) {
  require is_pair(definition, named, pair), is_pair(definition, other_named, other)
  claim (named == other_named) == (pair == other)

  names_differ(definition.factors)
  names_differ(definition.factors.value_at(pair.first.factor))
  names_differ(definition.factors.value_at(pair.second.factor))
}

// The positions of the first or second of a required pair's settings.
spec fn setting_at(definition: Definition, named: Settings, at: Int) -> Setting {
  if not (0 <= at < named.size) { return Setting { factor: 0, value: 0 } }
  factor = definition.factors.position(named.key_at(at)) else return Setting { factor: 0, value: 0 }
  value = definition.factors.value_at(factor).position(named.value_at(at)) else 0
  Setting { factor, value }
}

pub proof fn every_pair_has_positions(definition: Definition, named: Settings) {
  require terms.requires(definition, named)
  claim any pair: Pair { is_pair(definition, named, pair) }

  (one, other) = (setting_at(definition, named, 0), setting_at(definition, named, 1))
  prove is_pair(definition, named, Pair { first: one, second: other })
    or is_pair(definition, named, Pair { first: other, second: one })
}

pub proof fn forbidden_alike(definition: Definition, matrix: Matrix, named: Settings, pair: Pair) {
  require is_matrix(definition, matrix), is_pair(definition, named, pair)
  claim terms.forbids(definition, named) == obstacles.is_forbidden(matrix, pair)

  prove every at, pattern in matrix.forbidden {
    terms.matches(named, definition.forbidden[at]) == every condition in pattern.conditions {
      meets(pair.first, condition) or meets(pair.second, condition)
    }
  } by {
    pair_matches_alike(definition, named, pair, definition.forbidden[at], pattern.conditions)
  }
}

proof fn pair_matches_alike(
  definition: Definition,
  named: Settings,
  pair: Pair,
  selection: Selection,
  conditions: [Condition],
) {
  require is_pair(definition, named, pair), is_selection(definition, selection, conditions)
  claim terms.matches(named, selection) == every condition in conditions {
    meets(pair.first, condition) or meets(pair.second, condition)
  }

  names_differ(definition.factors)
  names_differ(definition.factors.value_at(pair.first.factor))
  names_differ(definition.factors.value_at(pair.second.factor))
}

pub proof fn untestable_alike(definition: Definition, matrix: Matrix, named: Settings, pair: Pair) {
  require is_matrix(definition, matrix), is_pair(definition, named, pair)
  claim if obstacles.is_untestable(matrix, pair) { terms.is_untestable(definition, named) }

  if obstacles.is_untestable(matrix, pair) {
    prove every settings: Settings {
      if terms.allows(definition, settings) { not terms.includes(settings, named) }
    } by {
      if definition.configuration(settings) is some(configuration) {
        allowed_alike(definition, matrix, settings, configuration)
      }
    }
  }
}

pub proof fn testable_alike(definition: Definition, matrix: Matrix, named: Settings, pair: Pair) {
  require is_matrix(definition, matrix), is_pair(definition, named, pair)
  claim if terms.is_untestable(definition, named) { obstacles.is_untestable(matrix, pair) }

  if terms.is_untestable(definition, named) {
    prove every configuration: Configuration {
      if matrix.allows(configuration) { not pair.is_in(configuration) }
    } by {
      settings = names_of(definition, configuration)
      allowed_alike(definition, matrix, settings, configuration)
    }
  }
}

// Shows that every configuration has names. Only a proof calls it, but a spec can't build a Map.
fn names_of(definition: Definition, configuration: [Size]) -> Settings {
  require configuration.size == definition.factors.size
  require every factor, value in configuration { value < definition.factors.value_at(factor).size }
  claim is_configuration(definition, result, configuration)
  claim never panics
  claim terminates

  var names = Map<Name, Name>()
  for factor, value in configuration {
    names[definition.factors.key_at(factor)] = definition.factors.value_at(factor).key_at(value)
  }

  names
}

pub proof fn available_alike(
  definition: Definition,
  unavailable: Selection,
  unavailable_positions: [Condition],
  settings: Settings,
  configuration: [Size],
) {
  require is_selection(definition, unavailable, unavailable_positions),
    is_configuration(definition, settings, configuration)
  claim terms.is_available(settings, unavailable) == avoids(configuration, unavailable_positions)
}

pub proof fn waiting_alike(
  definition: Definition,
  matrix: Matrix,
  unavailable: Selection,
  unavailable_positions: [Condition],
  named: Settings,
  pair: Pair,
) {
  require is_matrix(definition, matrix), is_pair(definition, named, pair)
  require is_selection(definition, unavailable, unavailable_positions)
  claim if obstacles.needs_unavailable(matrix, unavailable_positions, pair)
      and not terms.is_untestable(definition, named) {
    terms.has_to_wait(definition, unavailable, named)
  }

  if obstacles.needs_unavailable(matrix, unavailable_positions, pair) {
    prove every settings: Settings {
      if terms.includes(settings, named) and terms.allows(definition, settings) {
        not terms.is_available(settings, unavailable)
      }
    } by {
      if definition.configuration(settings) is some(configuration) {
        allowed_alike(definition, matrix, settings, configuration)
        available_alike(definition, unavailable, unavailable_positions, settings, configuration)
      }
    }
  }
}

pub proof fn hemmed_in_alike(
  definition: Definition,
  matrix: Matrix,
  unavailable: Selection,
  unavailable_positions: [Condition],
  named: Settings,
  pair: Pair,
) {
  require is_matrix(definition, matrix), is_pair(definition, named, pair)
  require is_selection(definition, unavailable, unavailable_positions)
  claim if obstacles.is_hemmed_in(matrix, unavailable_positions, pair) {
    terms.is_hemmed_in(definition, unavailable, named)
  }
}

pub proof fn timed_alike(
  definition: Definition,
  matrix: Matrix,
  settings: Settings,
  configuration: [Size],
) {
  require is_matrix(definition, matrix), is_configuration(definition, settings, configuration)
  claim terms.hundredths(definition, settings) == matrix.hundredths(configuration)

  factors = definition.factors.entry_list()
  prove every at, factor in factors {
    terms.added(factor.value, settings.get(factor.key)) == matrix.added(at, configuration)
  }
}
