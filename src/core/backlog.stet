// The required pairs that nothing covers yet.
import bitset { BitSet }
import ./drafts { Draft }
import ./matrix { Pair, Setting }
import ./partners { Choices, Partners }

pub type Backlog { pairs: Set<Pair>, tally: Tally }
  claim every pair in @pairs { pair.first.factor < pair.second.factor }

pub fn Backlog.new(pairs: [Pair]) -> Backlog {
  proved require every pair in pairs { pair.first.factor < pair.second.factor }
  claim every pair: Pair { result.has(pair) == pairs.has(pair) }

  Backlog { pairs: Set.of(pairs), tally: Tally(pairs) }
}

pub fn Backlog.has(self, pair: Pair) -> Bool { @pairs.has(pair) }

pub fn Backlog.pairs_of(self, configuration: [Size]) -> List<Pair> {
  claim every pair: Pair {
    result.has(pair) == (@has(pair) and pair.is_in(configuration))
  }

  claim every pair: Pair { result.count_of(pair) == Int(result.has(pair)) }

  pairs_in(configuration).filter(pair => @pairs.has(pair))
}

// Removes the pairs that this configuration has, and returns them.
pub fn Backlog.cover(edit self, configuration: [Size]) -> List<Pair> {
  claim every pair: Pair {
    result.has(pair) == ((old self).has(pair) and pair.is_in(configuration))
  }

  claim every pair: Pair {
    @has(pair) == ((old self).has(pair) and not pair.is_in(configuration))
  }

  claim every pair: Pair { result.count_of(pair) == Int(result.has(pair)) }

  covered = @pairs_of(configuration)
  for at, pair in covered {
    invariant every other: Pair {
      @pairs.has(other) == ((old @pairs).has(other) and not covered[..at].has(other))
    }

    @pairs.swap_remove(pair)
  }

  @tally.remove(covered)
  covered
}

// No test will have a pair whose values aren't partners. It stays, but is no longer part of any
// setting's gain, or test after test would choose that setting for its sake.
pub fn Backlog.write_off(edit self, partners: Partners) {
  claim every pair: Pair { @has(pair) == (old self).has(pair) }

  @tally.remove(@pairs.keys().filter(pair => not partners.has(pair)))
}

pub fn Backlog.has_pairs_of(self, factor: Size) -> Bool {
  @tally.by_factor.get(factor) is some(count) and count > 0
}

// What a setting would do for a draft: the pairs that it covers with the values that are chosen,
// and those that it may yet cover with the choices that those leave for the other factors.
pub data Gain { now: Int = 0, later: Int = 0 }

pub fn Backlog.gain(self, draft: Draft, choices: Choices, setting: Setting) -> Gain {
  var gain = Gain {}
  for factor, chosen in draft {
    match chosen {
      some(value) => if @has(in_order(setting, Setting { factor, value })) { gain.now += 1 }
      none => if @tally.by_setting.get((setting, factor)) is some(values) {
        gain.later += values.count_shared(choices[factor])
      }
    }
  }

  gain
}

fn in_order(one: Setting, other: Setting) -> Pair {
  if one.factor < other.factor {
    Pair { first: one, second: other }
  } else {
    Pair { first: other, second: one }
  }
}

// The pairs that a test may yet cover: how many each factor has, and which of a factor's values
// each setting has one with.
type Tally { by_factor: Map<Size, Int> = Map(), by_setting: Map<(Setting, Size), BitSet> = Map() }

fn Tally.new(pairs: [Pair]) -> Tally {
  var tally = Tally {}
  for pair in pairs {
    for (one, other) in both_ways(pair) {
      tally.by_factor.increment(one.factor)
      tally.by_setting.get_or_insert((one, other.factor), BitSet()).add(other.value)
    }
  }

  tally
}

fn Tally.remove(edit self, pairs: [Pair]) {
  for pair in pairs {
    for (one, other) in both_ways(pair) {
      @by_factor[one.factor] -= 1
      @by_setting[(one, other.factor)].remove(other.value)
    }
  }
}

fn both_ways(pair: Pair) -> [(Setting, Setting); 2] {
  [(pair.first, pair.second), (pair.second, pair.first)]
}

fn pairs_in(configuration: [Size]) -> List<Pair> {
  claim every pair: Pair { result.has(pair) == is_ordered_in(pair, configuration) }
  claim result.all_distinct(pair => pair)

  var pairs = List<Pair>()
  for i in 0..configuration.size {
    for j in i + 1..configuration.size {
      invariant every pair: Pair {
        pairs.has(pair)
          == (is_ordered_in(pair, configuration)
            and (pair.first.factor, pair.second.factor) < (i, j))
      }

      pairs.push(Pair {
        first: Setting { factor: i, value: configuration[i] },
        second: Setting { factor: j, value: configuration[j] },
      })
    }
  }

  pairs
}

spec fn is_ordered_in(pair: Pair, configuration: [Size]) -> Bool {
  pair.first.factor < pair.second.factor and pair.is_in(configuration)
}
