// What an engineer submits: the changes to a drive, and the tests that were run before them.
import json { Json }
import ./definition { Name, Selection, Settings, invalid }

pub type Title = Text where 1 <= it.size <= 500

pub data NamedChange { kind: Name, affects: Selection = Map() }
pub type NamedChanges = List<NamedChange> where it.size <= 50

// The outcome has no default, so that a test can't pass by an omission.
pub type Outcome = passed | failed
pub data NamedResult { id: Name, configuration: Settings, outcome: Outcome }
pub type NamedResults = List<NamedResult> where it.size <= 10_000

pub data Proposal {
  title: Title,
  changes: NamedChanges = [],
  results: NamedResults = [],
  from_history: Bool = false,      // Whether to use the matrix's recorded results.
  unavailable: Selection = Map(),  // No planned test may use any one of these values.
}

pub Proposal is Json

// Fails with 400 if no matrix could plan it.
pub fn Proposal.validate(self) {
  if @from_history {
    if not @results.is_empty() { fail invalid("results", "can't be sent with from_history") }
  } else if @changes.is_empty() {
    fail invalid("changes", "must have 1 to 50 items")
  }
}

pub fn check_ids(ids: [Name]) {
  claim succeeds == ids.all_distinct(id => id)

  var seen = Set<Text>()
  for at, id in ids {
    if not seen.add(id) { fail invalid("results[{at}].id", "is another result's too") }
  }
}
