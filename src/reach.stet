// An adopted change outdates a result if it came after that result, and reaches it. This finds the
// first to outdate each result. It goes by names, so no revision can change which one that is.
//
// A history may have 10,000 results and 50,000 rules, so each condition is tried on all of the
// results at once, as a set of their positions.
import bitset { BitSet }
import ./definition { Name, Selection }
import ./history { Adopted, History, PastResult }
import ./terms

// For each wanted result, the number of the first change that outdates it. The others get none.
// Each of the wanted results' values takes a set, and a history that has been through many
// revisions may have 200,000, so ask only for the results whose answers matter.
pub fn outdated_by(history: History, wanted: [Bool]) -> List<Size?> {
  require wanted.size == history.results.size
  claim result.size == history.results.size
  claim every at, earlier in history.results {
    if wanted[at] {
      match result[at] {
        some(number) => terms.is_first_to_outdate(history, number, earlier)
        none => not terms.is_outdated(history, earlier)
      }
    }
  }

  var firsts: List<Size?> = List.filled(history.results.size, none)
  if history.adopted.is_empty() { return firsts }

  index = Index(history.results, wanted)
  for done, adopted in history.adopted {
    invariant every at, earlier in history.results {
      if index.all.has(at) { is_first_so_far(history, done, earlier, firsts[at]) }
    }

    reached = index.reached_by(adopted)
    for at, earlier in history.results {
      if firsts[at] is none and earlier.after_change <= done and reached.has(at) {
        firsts[at] = done + 1
      }
    }
  }

  firsts
}

// Whether it's the first to outdate the result, among the first `count` changes.
spec fn is_first_so_far(history: History, count: Int, earlier: PastResult, first: Size?) -> Bool {
  match first {
    some(number) => terms.is_first_to_outdate(history, number, earlier)
    none => every number in 1..count + 1 { not terms.outdates(history, number, earlier) }
  }
}

// The positions of all the results, of the failures, of the results that have each factor, and of
// those that have each of its values.
type Index {
  all: BitSet = BitSet(),
  failures: BitSet = BitSet(),
  with_factor: Map<Name, BitSet> = Map(),
  holders: Map<Name, Map<Name, BitSet>> = Map(),
}

spec fn Index.has_factor(self, at: Int, factor: Name) -> Bool {
  @with_factor.get(factor) is some(set) and set.has(at)
}

spec fn Index.holds(self, at: Int, factor: Name, value: Name) -> Bool {
  @holders.get(factor) is some(by_value) and by_value.get(value) is some(set) and set.has(at)
}

// Whether the index has this position, with just this result's outcome and settings.
spec fn Index.lists(self, at: Int, earlier: PastResult) -> Bool {
  ran = earlier.configuration
  @all.has(at) and @failures.has(at) == (earlier.outcome is :failed) and every factor: Name {
    @has_factor(at, factor) == ran.has(factor) and every value: Name {
      @holds(at, factor, value) == (ran.get(factor) == some(value))
    }
  }
}

fn Index.new(results: [PastResult], wanted: [Bool]) -> Index {
  require wanted.size == results.size
  claim every at, earlier in results {
    if wanted[at] { result.lists(at, earlier) } else { not result.all.has(at) }
  }

  var index = Index {}
  for at, earlier in results {
    invariant every i in 0..at {
      if wanted[i] { index.lists(i, results[i]) } else { not index.all.has(i) }
    }

    invariant every i: Size {
      if i >= at {
        not index.all.has(i) and not index.failures.has(i) and every factor: Name {
          not index.has_factor(i, factor)
            and every value: Name { not index.holds(i, factor, value) }
        }
      }
    }

    if wanted[at] { index.add(at, earlier) }
  }

  index
}

fn Index.add(edit self, at: Size, earlier: PastResult) {
  claim every i: Size { @all.has(i) == (i == at or (old @all).has(i)) }
  claim every i: Size {
    @failures.has(i) == ((old @failures).has(i) or (i == at and earlier.outcome is :failed))
  }

  claim every i: Size {
    every factor: Name {
      every value: Name {
        @holds(i, factor, value)
          == ((old self).holds(i, factor, value)
            or (i == at and earlier.configuration.get(factor) == some(value)))
      }
    }
  }

  claim every i: Size {
    every factor: Name {
      @has_factor(i, factor)
        == ((old self).has_factor(i, factor) or (i == at and earlier.configuration.has(factor)))
    }
  }

  @all.add(at)
  if earlier.outcome is :failed { @failures.add(at) }
  ran = earlier.configuration
  for factor, value in ran {
    invariant every i: Size {
      every f: Name {
        every v: Name {
          @holds(i, f, v)
            == ((old self).holds(i, f, v)
              or (i == at and ran.get(f) == some(v) and not _rest.has(f)))
        }
      }
    }

    invariant every i: Size {
      every f: Name {
        @has_factor(i, f)
          == ((old self).has_factor(i, f) or (i == at and ran.has(f) and not _rest.has(f)))
      }
    }

    @with_factor.get_or_insert(factor, BitSet()).add(at)
    @holders.get_or_insert(factor, Map()).get_or_insert(value, BitSet()).add(at)
  }
}

fn Index.reached_by(self, adopted: Adopted) -> BitSet {
  claim every at: Size {
    every earlier: PastResult {
      if @lists(at, earlier) { result.has(at) == terms.is_reached_by(adopted, earlier) }
    }
  }

  rules = adopted.definition.change_kinds.get(adopted.change.kind)
    else panic("a change is only adopted if its revision has its kind")

  affects = adopted.change.affects
  unaffected = affects.map((factor, values) => @spared(factor, values))
  var reached = BitSet()
  for done, rule in rules {
    invariant every at: Size {
      every earlier: PastResult {
        if @lists(at, earlier) {
          reached.has(at) == any i in 0..done {
            terms.reaches_assuming_worst_if_missing(rules[i], affects, earlier)
          }
        }
      }
    }

    var left = @matching(rule.when)
    spec matched = left
    for place, spared in unaffected {
      invariant every at: Size {
        left.has(at)
          == (matched.has(at) and every i in 0..place {
            not (rule.narrowed_by.has(affects.key_at(i)) and unaffected[i].has(at))
          })
      }

      if rule.narrowed_by.has(affects.key_at(place)) { left.remove_all(spared) }
    }

    prove every at: Size {
      every earlier: PastResult {
        if @lists(at, earlier) {
          left.has(at) == terms.reaches_assuming_worst_if_missing(rule, affects, earlier)
        }
      }
    }

    reached.add_all(left)
  }

  reached
}

fn Index.matching(self, when: Selection) -> BitSet {
  claim every at: Size {
    every earlier: PastResult {
      if @lists(at, earlier) {
        result.has(at) == every factor, values in when { terms.meets(earlier, factor, values) }
      }
    }
  }

  var left = copy @all
  for factor, values in when {
    invariant every at: Size {
      every earlier: PastResult {
        if @lists(at, earlier) {
          left.has(at) == every f, v in when { _rest.has(f) or terms.meets(earlier, f, v) }
        }
      }
    }

    left.remove_all(@spared(factor, values))
  }

  left
}

// The results that give this factor some other value, and the failures that lack it.
fn Index.spared(self, factor: Name, values: [Name]) -> BitSet {
  claim every at: Size {
    every earlier: PastResult {
      if @lists(at, earlier) { result.has(at) == not terms.meets(earlier, factor, values) }
    }
  }

  var spared = copy @failures
  if @with_factor.get(factor) is some(results) { spared.add_all(results) }
  by_value = @holders.get(factor) else return spared
  var named = BitSet()  // A list may repeat a name.
  for done, value in values {
    invariant every i in 0..by_value.size { named.has(i) == values[..done].has(by_value.key_at(i)) }
    invariant every at: Size {
      every earlier: PastResult {
        if @lists(at, earlier) {
          spared.has(at) == not terms.meets(earlier, factor, values[..done])
        }
      }
    }

    place = by_value.position(value) else continue
    if named.add(place) { spared.remove_all(by_value.value_at(place)) }
  }

  spared
}
