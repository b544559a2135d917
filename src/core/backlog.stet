// The required pairs that nothing covers yet.
import ./matrix { Pair, Setting }
import ./partners { Partners }
import ./search { Draft }

pub type Backlog { pairs: Set<Pair>, tally: Tally }
  claim every pair in @pairs { pair.first.factor < pair.second.factor }

pub fn Backlog.new(pairs: [Pair]) -> Backlog {
  proved require every pair in pairs { pair.first.factor < pair.second.factor }
  claim every pair: Pair { result.has(pair) == pairs.has(pair) }

  var tally = Tally {}
  tally.add(pairs, 1)
  Backlog { pairs: Set.of(pairs), tally }
}

pub fn Backlog.has(self, pair: Pair) -> Bool { @pairs.has(pair) }

// Removes the pairs that this configuration has, and returns them.
pub fn Backlog.cover(edit self, configuration: [Size]) -> List<Pair> {
  claim every pair: Pair {
    result.has(pair) == ((old self).has(pair) and pair.is_in(configuration))
  }

  claim every pair: Pair {
    @has(pair) == ((old self).has(pair) and not pair.is_in(configuration))
  }

  claim every pair: Pair { result.count_of(pair) == Int(result.has(pair)) }

  covered = pairs_in(configuration).filter(pair => @pairs.has(pair))
  for at, pair in covered {
    invariant every other: Pair {
      @pairs.has(other) == ((old @pairs).has(other) and not covered[..at].has(other))
    }

    @pairs.swap_remove(pair)
  }

  @tally.add(covered, -1)
  covered
}

// No test will have a pair whose values aren't partners. It stays, but is no longer part of any
// setting's gain, or test after test would choose that setting for its sake.
pub fn Backlog.write_off(edit self, partners: Partners) {
  claim every pair: Pair { @has(pair) == (old self).has(pair) }

  @tally.add(@pairs.keys().filter(pair => not partners.has(pair)), -1)
}

pub fn Backlog.has_pairs_of(self, factor: Size) -> Bool {
  @tally.by_factor.get(factor) is some(count) and count > 0
}

// What a setting would do for a draft: the pairs that it covers with the values that are chosen,
// and those that it may yet cover with the factors that are free.
pub data Gain { now: Int = 0, later: Int = 0 }

pub fn Backlog.gain(self, draft: Draft, setting: Setting) -> Gain {
  var gain = Gain {}
  for factor, chosen in draft {
    match chosen {
      some(value) => if @has(in_order(setting, Setting { factor, value })) { gain.now += 1 }
      none => if @tally.by_setting.get((setting, factor)) is some(count) { gain.later += count }
    }
  }

  gain
}

fn in_order(one: Setting, other: Setting) -> Pair {
  if one.factor < other.factor {
    Pair { first: one, second: other }
  } else {
    Pair { first: other, second: one }
  }
}

// Counts the pairs that a test may yet cover.
type Tally {
  by_factor: Map<Size, Int> = Map(),
  by_setting: Map<(Setting, Size), Int> = Map(),  // Those that a setting has with each factor.
}

fn Tally.add(edit self, pairs: [Pair], step: Int) {
  for pair in pairs {
    for (one, other) in [(pair.first, pair.second), (pair.second, pair.first)] {
      @by_factor.get_or_insert(one.factor, 0) += step
      @by_setting.get_or_insert((one, other.factor), 0) += step
    }
  }
}

fn pairs_in(configuration: [Size]) -> List<Pair> {
  claim every pair: Pair { result.has(pair) == is_ordered_in(pair, configuration) }
  claim result.all_distinct(pair => pair)

  var pairs = List<Pair>()
  for i in 0..configuration.size {
    for j in i + 1..configuration.size {
      invariant every pair: Pair {
        pairs.has(pair)
          == (is_ordered_in(pair, configuration)
            and (pair.first.factor, pair.second.factor) < (i, j))
      }

      pairs.push(Pair {
        first: Setting { factor: i, value: configuration[i] },
        second: Setting { factor: j, value: configuration[j] },
      })
    }
  }

  pairs
}

spec fn is_ordered_in(pair: Pair, configuration: [Size]) -> Bool {
  pair.first.factor < pair.second.factor and pair.is_in(configuration)
}
