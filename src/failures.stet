// Finds the failures that are open. It goes by the names that they were recorded with, since a
// failure outlasts the revision that had its configuration.
import ./core/drafts
import ./core/matrix { Matrix }
import ./definition { Definition, Name, Settings }
import ./history { History, PastResult }
import ./promises
import ./reach
import ./spelling
import ./terms

// A failure is closed once it's addressed, and its configuration has passed with that change in it.
// That pass may since have been invalidated.
pub fn open_ids(latest: Definition, history: History) -> List<Name> {
  claim succeeds == terms.has_sound_lists(latest)
  claim if succeeds { promises.lists_open_failures(latest, history, result) }

  matrix = latest.matrix()
  retests = last_retests(history)

  // Only a failure that has a retest can be closed, so no other result's change matters. Asking for
  // them all would take a set for each value in the history, and revisions can make that 200,000.
  fixes = reach.outdated_by(history, retests.map(retest => retest is not none))
  var ids = List<Name>()
  for at, earlier in history.results {
    invariant ids
      == history.results[..at]
        .filter(other => terms.is_open_failure(latest, history, other))
        .map(other => other.id)

    is_closed = fixes[at] is some(fix) and retests[at] is some(retest) and retest >= fix
    is_open = earlier.outcome is :failed
      and not earlier.is_withdrawn
      and not is_closed
      and not is_set_aside(latest, matrix, earlier.configuration)

    prove is_open == terms.is_open_failure(latest, history, earlier)
    if is_open { ids.push(earlier.id) }
  }

  ids
}

fn is_set_aside(latest: Definition, matrix: Matrix, ran: Settings) -> Bool {
  proved require terms.has_sound_lists(latest), spelling.is_matrix(latest, matrix)
  claim result == terms.forbids(latest, ran)

  draft = latest.draft(ran)
  proof spelling.ruled_out_alike(latest, matrix, ran, draft)
  drafts.is_ruled_out(matrix, draft)
}

// For each failure, the highest `after_change` that its configuration has passed with, if any.
fn last_retests(history: History) -> List<Size?> {
  claim result.size == history.results.size
  claim every at, earlier in history.results {
    if earlier.outcome is :failed {
      every number: Int {
        terms.has_passed_with(history, number, earlier.configuration)
          == (result[at] is some(last) and last >= number)
      }
    }
  }

  keys = history.results.map(earlier => key_of(earlier.configuration))
  prove every i, one in history.results {
    every j, other in history.results {
      (keys[i] == keys[j]) == (one.configuration == other.configuration)
    }
  } by {
    keys_agree(one.configuration, other.configuration)
  }

  var passes = Map<List<(Name, Name)>, Size>()
  for at, earlier in history.results {
    invariant every i in 0..at {
      if is_pass(history.results[i]) {
        passes.get(keys[i]) is some(last) and last >= history.results[i].after_change
      }
    }

    invariant every key, last in passes {
      any i in 0..at {
        is_pass(history.results[i]) and keys[i] == key and history.results[i].after_change == last
      }
    }

    if is_pass(earlier) {
      passes[keys[at]] = max(passes.get(keys[at]) else 0, earlier.after_change)
    }
  }

  List.filled_by(keys.size, at => {
    if history.results[at].outcome is :failed { passes.get(keys[at]) } else { none }
  })
}

fn is_pass(earlier: PastResult) -> Bool { earlier.outcome is :passed and not earlier.is_withdrawn }

// The same configuration may be recorded with its factors in any order.
fn key_of(ran: Settings) -> List<(Name, Name)> {
  claim every factor: Name {
    every value: Name {
      result.has((factor, value)) == (ran.get(factor) == some(value))
    }
  }

  claim result.strictly_sorted((a, b) => a.0 < b.0)

  ran.keys().sorted().map(factor => (factor, ran[factor]))
}

proof fn keys_agree(one: Settings, other: Settings) {
  claim (key_of(one) == key_of(other)) == (one == other)

  if one == other {
    prove every entry in key_of(one) { key_of(other).has(entry) }
    prove every entry in key_of(other) { key_of(one).has(entry) }
    same_members_sorted(key_of(one), key_of(other), (a, b) => a.0 < b.0)
  } else if key_of(one) == key_of(other) {
    prove every factor, value in one { key_of(other).has((factor, value)) }
  }
}
