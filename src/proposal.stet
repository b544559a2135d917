// What an engineer submits: the changes to a drive, and the tests that were run before them.
import json { Json }
import ./definition { Name, Selection, Settings, invalid }

pub type Title = Text where 1 <= it.size <= 500

pub data NamedChange { kind: Name, affects: Selection = Map() }
pub type NamedChanges = List<NamedChange> where 1 <= it.size <= 50

// The outcome has no default, so that a test can't pass by an omission.
pub type Outcome = passed | failed
pub data NamedResult { id: Name, configuration: Settings, outcome: Outcome }
pub type NamedResults = List<NamedResult> where it.size <= 10_000

pub data Proposal { title: Title, changes: NamedChanges, results: NamedResults = [] }
pub Proposal is Json

pub fn check_ids(ids: [Name]) {
  claim succeeds == ids.all_distinct(id => id)

  var seen = Set<Text>()
  for at, id in ids {
    if not seen.add(id) { fail invalid("results[{at}].id", "is another result's too") }
  }
}
