// What an engineer submits: the changes to a drive, and the tests that were run before them.
import json { Json }
import ./core/evidence { Change, Result }
import ./definition { Definition, Name, Selection, Settings, invalid }
import ./spelling
import ./terms

pub type Title = Text where 1 <= it.size <= 500

pub data NamedChange { kind: Name, affects: Selection = Map() }
pub type NamedChanges = List<NamedChange> where 1 <= it.size <= 50

// The outcome has no default, so that a test can't pass by an omission.
pub type Outcome = passed | failed
pub data NamedResult { id: Name, configuration: Settings, outcome: Outcome }
pub type NamedResults = List<NamedResult> where it.size <= 10_000

pub data Proposal { title: Title, changes: NamedChanges, results: NamedResults = [] }
pub Proposal is Json

pub fn Proposal.changes_in(self, definition: Definition) -> List<Change> {
  claim succeeds == every change in @changes {
    terms.has_sound_kind(definition, change.kind) and terms.has_values(definition, change.affects)
  }

  claim if succeeds { spelling.are_changes(definition, self, result) }

  var changes = List<Change>()
  for at, change in @changes {
    changes.push(Change {
      rules: definition.rules(change.kind, "changes[{at}].kind"),
      affects: definition.conditions(change.affects, "changes[{at}].affects"),
    })
  }

  changes
}

pub fn Proposal.results_in(self, definition: Definition) -> List<Result> {
  claim succeeds == @results.all_distinct(earlier => earlier.id)
  claim if succeeds { spelling.are_results(definition, self, result) }

  check_ids(@results)
  @results.map(earlier => Result {
    configuration: definition.configuration(earlier.configuration),
    passed: earlier.outcome is :passed,
  })
}

pub fn check_ids(results: [NamedResult]) {
  claim succeeds == results.all_distinct(earlier => earlier.id)

  var ids = Set<Text>()
  for at, earlier in results {
    if not ids.add(earlier.id) { fail invalid("results[{at}].id", "is another result's too") }
  }
}
