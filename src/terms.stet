// The words that the rules are stated in, for the claims about a report. They speak only of the
// names that people write and read, and call nothing of the program's.
import ./definition { Definition, Name, NamedRule, Selection, Settings, Values }
import ./history { Adopted, History, PastResult }
import ./proposal { NamedChange, Proposal }

// Whether each of the settings is one of the matrix's values for that factor.
pub spec fn offers(definition: Definition, settings: Settings) -> Bool {
  every factor, value in settings {
    definition.factors.get(factor) is some(values) and values.has(value)
  }
}

pub spec fn is_configuration(definition: Definition, settings: Settings) -> Bool {
  offers(definition, settings) and every factor, _ in definition.factors { settings.has(factor) }
}

pub spec fn matches(settings: Settings, selection: Selection) -> Bool {
  every factor, values in selection { settings.get(factor) is some(value) and values.has(value) }
}

pub spec fn forbids(definition: Definition, settings: Settings) -> Bool {
  any combination in definition.forbidden { matches(settings, combination) }
}

pub spec fn allows(definition: Definition, settings: Settings) -> Bool {
  is_configuration(definition, settings) and not forbids(definition, settings)
}

pub spec fn requires(definition: Definition, pair: Settings) -> Bool {
  pair.size == 2 and offers(definition, pair) and match definition.required {
    some(groups) => any group in groups {
      every factor, _ in pair { group.has(factor) }
    }
    none => true
  }
}

pub spec fn includes(configuration: Settings, pair: Settings) -> Bool {
  every factor, value in pair { configuration.get(factor) == some(value) }
}

pub spec fn differs_only_in(factor: Name, configuration: Settings, other: Settings) -> Bool {
  every name, value in configuration { name == factor or other.get(name) == some(value) }
}

pub spec fn is_untestable(definition: Definition, pair: Settings) -> Bool {
  every configuration: Settings {
    if includes(configuration, pair) { not allows(definition, configuration) }
  }
}

pub spec fn lists(selection: Selection, factor: Name, value: Name) -> Bool {
  selection.get(factor) is some(values) and values.has(value)
}

pub spec fn is_available(configuration: Settings, unavailable: Selection) -> Bool {
  every factor, value in configuration { not lists(unavailable, factor, value) }
}

// Whether the pair can be tested, but not without an unavailable value.
pub spec fn has_to_wait(definition: Definition, unavailable: Selection, pair: Settings) -> Bool {
  not is_untestable(definition, pair) and every configuration: Settings {
    if includes(configuration, pair) and allows(definition, configuration) {
      not is_available(configuration, unavailable)
    }
  }
}

// Whether some factor outside the pair has every one of its values in a forbidden combination, or
// unavailable.
pub spec fn is_hemmed_in(definition: Definition, unavailable: Selection, pair: Settings) -> Bool {
  any factor, values in definition.factors {
    not pair.has(factor) and every value, _ in values {
      is_restricted(definition, factor, value) or lists(unavailable, factor, value)
    }
  }
}

pub spec fn is_restricted(definition: Definition, factor: Name, value: Name) -> Bool {
  any combination in definition.forbidden {
    combination.get(factor) is some(values) and values.has(value)
  }
}

// Whether one of the rules for this kind of change reaches the configuration.
pub spec fn invalidates(definition: Definition, change: NamedChange, ran: Settings) -> Bool {
  definition.change_kinds.get(change.kind) is some(rules)
    and any rule in rules { reaches_with_no_factor_missing(rule, change.affects, ran) }
}

// The configuration has to have every factor that the conditions name.
pub spec fn reaches_with_no_factor_missing(
  rule: NamedRule,
  affects: Selection,
  ran: Settings,
) -> Bool {
  matches(ran, rule.when) and every factor, values in affects {
    if rule.narrowed_by.has(factor) { ran.get(factor) is some(value) and values.has(value) }
  }
}

// The same, except that a pass is reached even if it lacks some of those factors.
pub spec fn reaches_assuming_worst_if_missing(
  rule: NamedRule,
  affects: Selection,
  earlier: PastResult,
) -> Bool {
  (every factor, values in rule.when { meets(earlier, factor, values) })
    and every factor, values in affects {
      if rule.narrowed_by.has(factor) { meets(earlier, factor, values) }
    }
}

// An adopted change's condition on a factor that a result lacks is met by a pass, and not by a
// failure. So a doubt never counts in the drive's favor.
pub spec fn meets(earlier: PastResult, factor: Name, values: [Name]) -> Bool {
  match earlier.configuration.get(factor) {
    some(value) => values.has(value)
    none => earlier.outcome is :passed
  }
}

// Whether one of the rules that the change's kind had when it was adopted reaches the result.
pub spec fn is_reached_by(adopted: Adopted, earlier: PastResult) -> Bool {
  adopted.definition.change_kinds.get(adopted.change.kind) is some(rules) and any rule in rules {
    reaches_assuming_worst_if_missing(rule, adopted.change.affects, earlier)
  }
}

// Whether the adopted change with this number came after the result, and reaches it.
pub spec fn outdates(history: History, number: Int, earlier: PastResult) -> Bool {
  earlier.after_change < number <= history.adopted.size
    and is_reached_by(history.adopted[number - 1], earlier)
}

// A pass is then invalidated, and a failure is addressed.
pub spec fn is_outdated(history: History, earlier: PastResult) -> Bool {
  any number in 1..history.adopted.size + 1 { outdates(history, number, earlier) }
}

pub spec fn is_first_to_outdate(history: History, first: Int, earlier: PastResult) -> Bool {
  outdates(history, first, earlier)
    and every number in 1..first { not outdates(history, number, earlier) }
}

// Whether the configuration has a failure that hasn't been withdrawn or addressed.
pub spec fn has_failed(history: History, ran: Settings) -> Bool {
  any other in history.results {
    other.outcome is :failed
      and other.configuration == ran
      and not other.is_withdrawn
      and not is_outdated(history, other)
  }
}

// Whether an earlier result counts as coverage.
pub spec fn counts(definition: Definition, history: History, earlier: PastResult) -> Bool {
  earlier.outcome is :passed
    and not earlier.is_withdrawn
    and not is_outdated(history, earlier)
    and allows(definition, earlier.configuration)
    and (every change in history.proposed {
      not invalidates(definition, change, earlier.configuration)
    })
    and not has_failed(history, earlier.configuration)
}

// Whether one of the first `count` results counts, and has the pair.
pub spec fn is_covered(
  definition: Definition,
  history: History,
  count: Int,
  pair: Settings,
) -> Bool {
  any at, earlier in history.results {
    at < count and counts(definition, history, earlier) and includes(earlier.configuration, pair)
  }
}

// The first verdict that fits the result.
pub spec fn verdict(definition: Definition, history: History, earlier: PastResult) -> Str {
  ran = earlier.configuration
  if earlier.is_withdrawn { return "withdrawn" }
  if earlier.outcome is :failed { return "failed" }
  if not is_configuration(definition, ran) { return "not_in_matrix" }
  if forbids(definition, ran) { return "forbidden" }
  if is_outdated(history, earlier) { return "invalidated" }
  if any change in history.proposed { invalidates(definition, change, ran) } {
    return "invalidated"
  }

  if has_failed(history, ran) { "contradicted" } else { "valid" }
}

// Whether the configuration has passed on drives that had this adopted change.
pub spec fn has_passed_with(history: History, number: Int, ran: Settings) -> Bool {
  any other in history.results {
    other.outcome is :passed
      and other.configuration == ran
      and not other.is_withdrawn
      and other.after_change >= number
  }
}

// Whether just what failed has passed on drives that had a later change, one of whose rules it
// matches in full.
pub spec fn is_fixed(history: History, failure: PastResult) -> Bool {
  any at, adopted in history.adopted {
    at >= failure.after_change
      and invalidates(adopted.definition, adopted.change, failure.configuration)
      and has_passed_with(history, at + 1, failure.configuration)
  }
}

// Whether it's a failure that hasn't been withdrawn or set aside. The matrix needn't have its
// configuration.
pub spec fn is_real_failure(definition: Definition, earlier: PastResult) -> Bool {
  earlier.outcome is :failed
    and not earlier.is_withdrawn
    and not forbids(definition, earlier.configuration)
}

pub spec fn is_open_failure(definition: Definition, history: History, earlier: PastResult) -> Bool {
  is_real_failure(definition, earlier) and not any number in 1..history.adopted.size + 1 {
    is_first_to_outdate(history, number, earlier)
      and has_passed_with(history, number, earlier.configuration)
  }
}

pub spec fn is_first_to_invalidate(
  definition: Definition,
  changes: [NamedChange],
  first: Int,
  ran: Settings,
) -> Bool {
  0 <= first < changes.size
    and invalidates(definition, changes[first], ran)
    and every at in 0..first { not invalidates(definition, changes[at], ran) }
}

// A test's bench hours, in hundredths: the base, and what each of its values adds.
pub spec fn hundredths(definition: Definition, configuration: Settings) -> Int {
  definition.base_hours.units + definition.factors.entry_list()
    .sum(factor => added(factor.value, configuration.get(factor.key)))
}

pub spec fn added(values: Values, chosen: Name?) -> Int {
  if chosen is some(name) and values.get(name) is some(hours) { hours.units } else { 0 }
}

pub spec fn has_factors(definition: Definition, names: [Name]) -> Bool {
  every name in names { definition.factors.has(name) }
}

pub spec fn has_values(definition: Definition, selection: Selection) -> Bool {
  every factor, names in selection {
    definition.factors.get(factor) is some(values) and every name in names { values.has(name) }
  }
}

// Whether the forbidden combinations and the required groups use only the matrix's names.
pub spec fn has_sound_lists(definition: Definition) -> Bool {
  (every combination in definition.forbidden { has_values(definition, combination) })
    and if definition.required is some(groups) {
      every group in groups { has_factors(definition, group) }
    }
}

pub spec fn has_sound_kind(definition: Definition, kind: Name) -> Bool {
  definition.change_kinds.get(kind) is some(rules) and every rule in rules {
    has_values(definition, rule.when) and has_factors(definition, rule.narrowed_by)
  }
}

// Whether the matrix is small enough, and has every name that it uses.
pub spec fn is_sound(definition: Definition) -> Bool {
  definition.factors.values().sum(values => values.size) <= 300
    and has_sound_lists(definition)
    and every kind, _ in definition.change_kinds { has_sound_kind(definition, kind) }
}

// Whether the matrix has every name that the changes use, and the results' ids all differ.
pub spec fn fits(definition: Definition, history: History) -> Bool {
  (every change in history.proposed {
    definition.change_kinds.has(change.kind) and has_values(definition, change.affects)
  }) and history.results.all_distinct(earlier => earlier.id)
}

// Whether the history has just the proposal's changes and results.
pub spec fn is_as_sent(proposal: Proposal, history: History) -> Bool {
  history.adopted.is_empty()
    and identical(history.proposed, proposal.changes)
    and history.results.size == proposal.results.size
    and every at, earlier in history.results {
      earlier.id == proposal.results[at].id
        and identical(earlier.configuration, proposal.results[at].configuration)
        and earlier.outcome == proposal.results[at].outcome
        and not earlier.is_withdrawn
    }
}
