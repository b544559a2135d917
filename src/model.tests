// A slow model of the spec, for matrices that are small enough to list every configuration. It
// works on names, and calls nothing of the program's.
import random { Rng }
import ./core/matrix { Hours }
import ./definition { Definition, Name, NamedRule, Selection, Settings }
import ./history { Adopted, History, PastResult }
import ./proposal { NamedChange, NamedResult, Outcome, Proposal }

fn some_of(edit rng: Rng, names: [Name], least: Int, most: Int) -> List<Name> {
  var shuffled = copy names
  rng.shuffle(edit shuffled)
  shuffled.truncate(least + rng.below(most - least + 1))
  shuffled
}

fn any_selection(edit rng: Rng, definition: Definition, least: Int, most: Int) -> Selection {
  var selection: Selection = Map()
  for factor in some_of(edit rng, definition.factors.keys(), least, most) {
    selection[factor] = some_of(edit rng, definition.factors[factor].keys(), 1, 2)
  }

  selection
}

// The factors share their values' names, in different orders, so that a mix-up would show.
pub fn any_definition(edit rng: Rng) -> Definition {
  names = some_of(edit rng, ["capacity", "firmware", "adapter", "heat", "workload"], 2, 5)
  var factors = Map<Name, definition.Values>()
  for name in names {
    var values = Map<Name, definition.StatedHours>()
    for value in some_of(edit rng, ["a", "b", "c", "d"], 1, 4) {
      values[value] = Hours.units(rng.below(500))
    }

    factors[name] = values
  }

  var change_kinds = Map<Name, definition.NamedRules>()
  change_kinds["label"] = []
  var made = Definition { name: "any", factors, base_hours: 1.25, change_kinds }
  made.forbidden = List.filled_by(rng.below(5), _ => {
    any_selection(edit rng, made, if rng.below(6) == 0 { 1 } else { 2 }, 3)
  })

  if rng.below(2) == 0 {
    made.required = List.filled_by(1 + rng.below(3), _ => some_of(edit rng, names, 2, 3))
  }

  for kind in ["heads", "cache"] {
    made.change_kinds[kind] = List.filled_by(1 + rng.below(2), _ => NamedRule {
      when: any_selection(edit rng, made, 0, 2),
      narrowed_by: some_of(edit rng, names, 0, 4),
    })
  }

  made
}

pub fn any_proposal(edit rng: Rng, definition: Definition) -> Proposal {
  changes = some_of(edit rng, definition.change_kinds.keys(), 1, 3)
    .map(kind => NamedChange { kind, affects: any_selection(edit rng, definition, 0, 2) })

  choices = every_configuration(definition)
  results = List.filled_by(rng.below(12), at => {
    var configuration = copy choices[rng.below(choices.size)]
    if rng.below(10) == 0 { configuration["firmware"] = "retired" }
    if rng.below(20) == 0 { configuration.swap_remove("heat") }
    NamedResult {
      id: "r{at}",
      configuration,
      outcome: if rng.below(4) == 0 { :failed } else { :passed },
    }
  })

  Proposal { title: "any", changes, results }
}

pub fn any_change(edit rng: Rng, definition: Definition) -> NamedChange {
  kinds = definition.change_kinds.keys()
  NamedChange {
    kind: kinds[rng.below(kinds.size)],
    affects: any_selection(edit rng, definition, 0, 2),
  }
}

pub fn any_unavailable(edit rng: Rng, definition: Definition) -> Selection {
  any_selection(edit rng, definition, 1, 2)
}

// Some of its changes and results are from an earlier revision, which has other factors and values.
// The results share a few configurations, so that passes and failures meet.
pub fn any_history(edit rng: Rng, latest: Definition, most_results: Int = 16) -> History {
  revisions = [Frozen.of(latest), Frozen.of(any_definition(edit rng))]
  adopted = List.filled_by(rng.below(5), _ => {
    definition = revisions[rng.below(2)]
    Adopted { change: Frozen.of(any_change(edit rng, definition)), definition }
  })

  choices = List.filled_by(6, at => {
    configurations = every_configuration(revisions[Int(at == 0)])
    configurations[rng.below(configurations.size)]
  })

  results = List.filled_by(rng.below(most_results + 1), at => PastResult {
    id: "r{at}",
    configuration: choices[rng.below(choices.size)],
    outcome: if rng.below(4) == 0 { :failed } else { :passed },
    after_change: rng.below(adopted.size + 1),
    is_withdrawn: rng.below(8) == 0,
  })

  proposed = List.filled_by(rng.below(3), _ => any_change(edit rng, latest))
  History { adopted, proposed, results }
}

pub fn own_history(proposal: Proposal) -> History {
  var history = History { proposed: proposal.changes, results: [] }
  for sent in proposal.results {
    NamedResult { id, configuration, outcome } = sent
    history.results.push(PastResult { id, configuration, outcome })
  }

  history
}

pub fn every_configuration(definition: Definition) -> List<Settings> {
  var configurations: List<Settings> = [Map()]
  for factor, values in definition.factors {
    configurations = configurations.flat_map(start => values.keys().map(value => {
      var longer = copy start
      longer[factor] = value
      longer
    }))
  }

  configurations
}

pub fn required_pairs(definition: Definition) -> List<Settings> {
  var pairs = List<Settings>()
  for one, ones in definition.factors {
    for other, others in definition.factors {
      if one >= other { continue }
      if definition.required is some(groups)
          and not groups.any(group => group.has(one) and group.has(other)) {
        continue
      }

      for a, _ in ones {
        for b, _ in others { pairs.push(Map.of_pairs([(one, a), (other, b)])) }
      }
    }
  }

  pairs
}

pub fn has_pair(configuration: Settings, pair: Settings) -> Bool {
  pair.all((factor, value) => configuration[factor] == value)
}

// A condition on a factor that the configuration lacks counts as met.
fn is_selected(configuration: Settings, selection: Selection) -> Bool {
  selection.all((factor, values) => {
    not configuration.has(factor) or values.has(configuration[factor])
  })
}

// Here it counts as not met.
fn is_surely_selected(settings: Settings, selection: Selection) -> Bool {
  selection.all((factor, values) => settings.has(factor) and values.has(settings[factor]))
}

// The settings may be a pair, or a configuration of any revision.
pub fn is_forbidden(definition: Definition, settings: Settings) -> Bool {
  definition.forbidden.any(combination => is_surely_selected(settings, combination))
}

pub fn is_available(configuration: Settings, unavailable: Selection) -> Bool {
  unavailable.all((factor, values) => not values.has(configuration[factor]))
}

fn invalidates(definition: Definition, change: NamedChange, earlier: PastResult) -> Bool {
  ran = earlier.configuration
  definition.change_kinds[change.kind].any(rule => {
    var reach = copy change.affects
    reach.retain((factor, _) => rule.narrowed_by.has(factor))
    match earlier.outcome {
      :passed => is_selected(ran, rule.when) and is_selected(ran, reach)
      :failed => is_surely_selected(ran, rule.when) and is_surely_selected(ran, reach)
    }
  })
}

// The number of the first adopted change that came after the result, and that reaches it.
pub fn outdated_by(history: History, earlier: PastResult) -> Int? {
  for number in earlier.after_change + 1..=history.adopted.size {
    Adopted { change, definition } = history.adopted[number - 1]
    if invalidates(definition, change, earlier) { return number }
  }

  none
}

// With the number of the adopted change that's to blame, or else the position of the proposed one.
pub data Verdict { name: Text, adopted: Int? = none, proposed: Int? = none }

pub fn verdict(definition: Definition, history: History, earlier: PastResult) -> Verdict {
  ran = earlier.configuration
  if earlier.is_withdrawn { return Verdict { name: "withdrawn" } }
  if earlier.outcome is :failed { return Verdict { name: "failed" } }
  if not every_configuration(definition).has(ran) { return Verdict { name: "not_in_matrix" } }
  if is_forbidden(definition, ran) { return Verdict { name: "forbidden" } }
  if outdated_by(history, earlier) is some(number) {
    return Verdict { name: "invalidated", adopted: number }
  }

  for at, change in history.proposed {
    if invalidates(definition, change, earlier) {
      return Verdict { name: "invalidated", proposed: at }
    }
  }

  for other in results_of(history, ran, :failed) {
    if outdated_by(history, other) is none { return Verdict { name: "contradicted" } }
  }

  Verdict { name: "valid" }
}

fn results_of(history: History, ran: Settings, outcome: Outcome) -> List<PastResult> {
  history.results.filter(
    it => it.configuration == ran and it.outcome == outcome and not it.is_withdrawn
  )
}

pub fn counts(definition: Definition, history: History, earlier: PastResult) -> Bool {
  verdict(definition, history, earlier).name == "valid"
}

pub fn is_open_failure(definition: Definition, history: History, earlier: PastResult) -> Bool {
  ran = earlier.configuration
  if not results_of(history, ran, :failed).has(earlier) { return false }
  if is_forbidden(definition, ran) { return false }
  addressed_by = outdated_by(history, earlier) else return true
  results_of(history, ran, :passed).all(pass => pass.after_change < addressed_by)
}

// A matrix this small never meets the search's limit.
pub fn is_qualified(definition: Definition, history: History) -> Bool {
  valid = history.results.filter(earlier => counts(definition, history, earlier))
  allowed = every_configuration(definition).filter(it => not is_forbidden(definition, it))
  for pair in required_pairs(definition) {
    if allowed.any(it => has_pair(it, pair))
        and not valid.any(it => has_pair(it.configuration, pair)) {
      return false
    }
  }

  not valid.is_empty()
    and not history.results.any(earlier => is_open_failure(definition, history, earlier))
}

pub fn hours(definition: Definition, configuration: Settings) -> Hours {
  var total: Hours = definition.base_hours
  for factor, value in configuration { total += definition.factors[factor][value] }
  total
}
