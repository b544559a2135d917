// Finds the adopted change that makes each result out of date. It goes by names, so no revision can
// change which one that is.
//
// A history may have 10,000 results and 50,000 rules, so each condition is tried on all of the
// results at once, as a set of their positions.
import bitset { BitSet }
import ./definition { Definition, Name, Selection, Settings }
import ./history { Adopted, History, PastResult }
import ./spelling
import ./terms

// For each result, the number of the first change after it that reaches it. A result that isn't one
// of the latest revision's configurations gets none, since it counts for nothing anyway.
pub fn first_changes(latest: Definition, history: History) -> List<Size?> {
  claim result.size == history.results.size
  claim every at, earlier in history.results {
    if terms.is_configuration(latest, earlier.configuration) {
      match result[at] {
        some(number) => terms.is_first_to_outdate(history, number, earlier)
        none => not terms.is_outdated(history, earlier)
      }
    }
  }

  var firsts: List<Size?> = List.filled(history.results.size, none)
  if history.adopted.is_empty() { return firsts }

  index = Index(latest, history.results)
  for done, adopted in history.adopted {
    invariant every at, earlier in history.results {
      if index.all.has(at) { is_first_so_far(history, done, earlier, firsts[at]) }
    }

    reached = index.reached_by(adopted)
    for at, earlier in history.results {
      if firsts[at] is none and earlier.after_change <= done and reached.has(at) {
        firsts[at] = done + 1
      }
    }
  }

  firsts
}

// Whether it's the first to outdate the result, among the first `count` changes.
spec fn is_first_so_far(history: History, count: Int, earlier: PastResult, first: Size?) -> Bool {
  match first {
    some(number) => terms.is_first_to_outdate(history, number, earlier)
    none => every number in 1..count + 1 { not terms.outdates(history, number, earlier) }
  }
}

// The positions of all the results, and of those that have each value of each factor.
type Index { all: BitSet = BitSet(), holders: Map<Name, Map<Name, BitSet>> = Map() }

spec fn Index.holds(self, at: Int, factor: Name, value: Name) -> Bool {
  @holders.get(factor) is some(by_value) and by_value.get(value) is some(set) and set.has(at)
}

// Whether the index has this position, with just these settings.
spec fn Index.lists(self, at: Int, ran: Settings) -> Bool {
  @all.has(at) and every factor: Name {
    every value: Name {
      @holds(at, factor, value) == (ran.get(factor) == some(value))
    }
  }
}

// Leaving out the results of other revisions keeps it to 300 values, whatever has been renamed.
fn Index.new(latest: Definition, results: [PastResult]) -> Index {
  claim every at, earlier in results {
    if terms.is_configuration(latest, earlier.configuration) {
      result.lists(at, earlier.configuration)
    } else {
      not result.all.has(at)
    }
  }

  var index = Index {}
  for at, earlier in results {
    invariant every i in 0..at {
      if terms.is_configuration(latest, results[i].configuration) {
        index.lists(i, results[i].configuration)
      } else {
        not index.all.has(i)
      }
    }

    invariant every i: Size {
      if i >= at {
        not index.all.has(i) and every factor: Name {
          every value: Name { not index.holds(i, factor, value) }
        }
      }
    }

    if latest.configuration(earlier.configuration) is not none {
      index.add(at, earlier.configuration)
    }
  }

  index
}

fn Index.add(edit self, at: Size, ran: Settings) {
  claim every i: Size { @all.has(i) == (i == at or (old @all).has(i)) }
  claim every i: Size {
    every factor: Name {
      every value: Name {
        @holds(i, factor, value)
          == ((old self).holds(i, factor, value) or (i == at and ran.get(factor) == some(value)))
      }
    }
  }

  @all.add(at)
  for factor, value in ran {
    invariant every i: Size {
      every f: Name {
        every v: Name {
          @holds(i, f, v)
            == ((old self).holds(i, f, v)
              or (i == at and ran.get(f) == some(v) and not _rest.has(f)))
        }
      }
    }

    @holders.get_or_insert(factor, Map()).get_or_insert(value, BitSet()).add(at)
  }
}

fn Index.reached_by(self, adopted: Adopted) -> BitSet {
  claim every at: Size {
    every ran: Settings {
      if @lists(at, ran) { result.has(at) == terms.is_reached_by(adopted, ran) }
    }
  }

  rules = adopted.definition.change_kinds.get(adopted.change.kind)
    else panic("a change is only adopted if its revision has its kind")

  affects = adopted.change.affects
  unaffected = affects.map((factor, values) => @spared(factor, values))
  var reached = BitSet()
  for done, rule in rules {
    invariant every at: Size {
      every ran: Settings {
        if @lists(at, ran) {
          reached.has(at) == any i in 0..done { terms.is_reached_by_rule(rules[i], affects, ran) }
        }
      }
    }

    var left = @matching(rule.when)
    spec matched = left
    for place, spared in unaffected {
      invariant every at: Size {
        left.has(at)
          == (matched.has(at) and every i in 0..place {
            not (rule.narrowed_by.has(affects.key_at(i)) and unaffected[i].has(at))
          })
      }

      if rule.narrowed_by.has(affects.key_at(place)) { left.remove_all(spared) }
    }

    prove every at: Size {
      every ran: Settings {
        if @lists(at, ran) { left.has(at) == terms.is_reached_by_rule(rule, affects, ran) }
      }
    }

    reached.add_all(left)
  }

  reached
}

fn Index.matching(self, when: Selection) -> BitSet {
  claim every at: Size {
    every ran: Settings {
      if @lists(at, ran) {
        result.has(at) == every factor, values in when { terms.meets(ran, factor, values) }
      }
    }
  }

  var left = copy @all
  for factor, values in when {
    invariant every at: Size {
      every ran: Settings {
        if @lists(at, ran) {
          left.has(at) == every f, v in when { _rest.has(f) or terms.meets(ran, f, v) }
        }
      }
    }

    left.remove_all(@spared(factor, values))
  }

  left
}

// The results that give this factor some other value. One that lacks the factor isn't spared.
fn Index.spared(self, factor: Name, values: [Name]) -> BitSet {
  claim every at: Size {
    every ran: Settings {
      if @lists(at, ran) { result.has(at) == not terms.meets(ran, factor, values) }
    }
  }

  by_value = @holders.get(factor) else return BitSet()
  var named = BitSet(), spared = BitSet()
  for done, value in values {
    invariant every i in 0..by_value.size { named.has(i) == values[..done].has(by_value.key_at(i)) }

    if by_value.position(value) is some(place) { named.add(place) }
  }

  for place in 0..by_value.size {
    invariant every at: Size {
      spared.has(at) == any i in 0..place { not named.has(i) and by_value.value_at(i).has(at) }
    }

    if not named.has(place) { spared.add_all(by_value.value_at(place)) }
  }

  proof spelling.names_differ(by_value)
  prove every i in 0..by_value.size {
    every at: Size {
      @holds(at, factor, by_value.key_at(i)) == by_value.value_at(i).has(at)
    }
  }

  spared
}
