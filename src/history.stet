// The results that a plan is made from, and the changes that the drive has had since.
import ./core/evidence { Change, Result }
import ./definition { Definition, Name, Settings }
import ./proposal { NamedChange, NamedResult, Outcome, Proposal }
import ./reach
import ./spelling
import ./terms

// The definition is the revision that it was adopted under, which has its kind's rules.
pub data Adopted { change: Frozen<NamedChange>, definition: Frozen<Definition> }

pub data PastResult {
  id: Name,
  configuration: Settings,
  outcome: Outcome,
  after_change: Size = 0,  // The number of the last adopted change that the tested drives had.
  is_withdrawn: Bool = false,
}

pub data History {
  adopted: List<Adopted> = [],       // A change's number is its position plus 1.
  proposed: List<NamedChange> = [],  // These come after all of the adopted changes.
  results: List<PastResult>,
}

// The history that a proposal brings with it, in which nothing has been adopted.
pub fn History.of(take sent: Proposal) -> History {
  claim terms.is_as_sent(old sent, result)

  var results = List<PastResult>()
  for earlier in take sent.results {
    NamedResult { id, configuration, outcome } = take earlier
    results.push(PastResult { id, configuration, outcome })
  }

  History { proposed: sent.changes, results }
}

pub fn History.changes_in(self, definition: Definition) -> List<Change> {
  claim succeeds == every change in @proposed {
    terms.has_sound_kind(definition, change.kind) and terms.has_values(definition, change.affects)
  }

  claim if succeeds { spelling.are_changes(definition, self, result) }

  var changes = List<Change>()
  for at, change in @proposed {
    changes.push(Change {
      rules: definition.rules(change.kind, "changes[{at}].kind"),
      affects: definition.conditions(change.affects, "changes[{at}].affects"),
    })
  }

  changes
}

pub fn History.results_in(self, definition: Definition) -> List<Result> {
  claim succeeds == @results.all_distinct(earlier => earlier.id)
  claim if succeeds { spelling.are_results(definition, self, result) }

  proposal.check_ids(@results.map(earlier => earlier.id))
  configurations = @results.map(earlier => definition.configuration(earlier.configuration))

  // A result that isn't in the matrix neither covers a pair nor contradicts a pass.
  outdated_by = reach.outdated_by(self, configurations.map(ran => ran is not none))
  List.filled_by(@results.size, at => Result {
    configuration: configurations[at],
    passed: @results[at].outcome is :passed,
    is_withdrawn: @results[at].is_withdrawn,
    outdated_by: outdated_by[at],
  })
}
