// Finds the adopted change that makes each result out of date. It goes by names, so no revision can
// change which one that is.
//
// A history may have 10,000 results and 50,000 rules, so each condition is tried on all of the
// results at once, as a set of their positions.
import bitset { BitSet }
import ./definition { Definition, Name }
import ./history { Adopted, History, PastResult }

// For each result, the number of the first change after it that reaches it. A result that isn't one
// of the latest revision's configurations gets none, since it counts for nothing anyway.
pub fn first_changes(latest: Definition, history: History) -> List<Size?> {
  var firsts: List<Size?> = List.filled(history.results.size, none)
  if history.adopted.is_empty() { return firsts }

  index = Index(latest, history.results)
  for done, adopted in history.adopted {
    reached = index.reached_by(adopted)
    for at, earlier in history.results {
      if firsts[at] is none and earlier.after_change <= done and reached.has(at) {
        firsts[at] = done + 1
      }
    }
  }

  firsts
}

// The positions of all the results, and of those that have each value of each factor.
type Index { all: BitSet, holders: Map<Name, Map<Name, BitSet>> }

// Leaving out the results of other revisions keeps it to 300 values, whatever has been renamed.
fn Index.new(latest: Definition, results: [PastResult]) -> Index {
  var all = BitSet(), holders = Map<Name, Map<Name, BitSet>>()
  for at, earlier in results {
    if latest.configuration(earlier.configuration) is none { continue }
    all.add(at)
    for factor, value in earlier.configuration {
      holders.get_or_insert(factor, Map()).get_or_insert(value, BitSet()).add(at)
    }
  }

  Index { all, holders }
}

fn Index.reached_by(self, adopted: Adopted) -> BitSet {
  rules = adopted.definition.change_kinds.get(adopted.change.kind)
    else panic("a change is only adopted if its revision has its kind")

  affects = adopted.change.affects
  unaffected = affects.map((factor, values) => @spared(factor, values))
  var reached = BitSet()
  for rule in rules {
    var left = copy @all
    for factor, values in rule.when { left.remove_all(@spared(factor, values)) }
    for at, spared in unaffected {
      if rule.narrowed_by.has(affects.key_at(at)) { left.remove_all(spared) }
    }

    reached.add_all(left)
  }

  reached
}

// The results that give this factor some other value. One that lacks the factor isn't spared.
fn Index.spared(self, factor: Name, values: [Name]) -> BitSet {
  by_value = @holders.get(factor) else return BitSet()
  var named = BitSet(), spared = BitSet()
  for value in values {
    if by_value.position(value) is some(at) { named.add(at) }
  }

  for at in 0..by_value.size {
    if not named.has(at) { spared.add_all(by_value.value_at(at)) }
  }

  spared
}
