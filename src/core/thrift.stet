// Takes needless hours out of a configuration. The search may choose a slow value for the sake of a
// pair that a later choice then rules out.
import ./backlog { Backlog }
import ./drafts { Draft }
import ./matrix { Condition, Configuration, Matrix, Pair, Setting, avoids }

// One swap may allow another, or cover a new pair, so this looks again after each.
pub fn quickened(
  matrix: Matrix,
  backlog: Backlog,
  take configuration: Configuration,
) -> Configuration {
  proved require matrix.allows(configuration)
  claim matrix.allows(result) and is_quickest(matrix, [], result, backlog.pairs_of(result))
  claim every pair: Pair {
    if backlog.has(pair) and pair.is_in(old configuration) { pair.is_in(result) }
  }

  loop {
    quicker = quicker_setting(matrix, configuration, backlog.pairs_of(configuration))
      else return configuration
    configuration[quicker.factor] = quicker.value
  }
}

// A quicker value that's allowed for a factor that none of the pairs has.
fn quicker_setting(matrix: Matrix, configuration: Configuration, pairs: [Pair]) -> Setting? {
  proved require matrix.allows(configuration), every pair in pairs { pair.is_in(configuration) }
  claim if result is none { is_quickest(matrix, [], configuration, pairs) }
  claim if result is some(setting) {
    setting.factor < configuration.size
      and not is_needed(pairs, setting.factor)
      and every other: Configuration {
        if differs_only_in(setting.factor, configuration, other) and setting.is_in(other) {
          matrix.allows(other)
        }
      }
  }

  for factor, hours in matrix.value_hours {
    invariant every done in 0..factor { is_quickest_in(done, matrix, [], configuration, pairs) }

    if is_needed(pairs, factor) { continue }
    values = alternatives(matrix, configuration, factor)
    if values.min_by(value => hours[value]) is some(value)
        and hours[value] < hours[configuration[factor]] {
      return Setting { factor, value }
    }
  }

  none
}

fn is_needed(pairs: [Pair], factor: Size) -> Bool {
  pairs.any(pair => pair.first.factor == factor or pair.second.factor == factor)
}

// The values that one factor may have while the others keep theirs.
fn alternatives(matrix: Matrix, configuration: Configuration, factor: Size) -> List<Size> {
  proved require matrix.allows(configuration), factor < configuration.size
  claim every other: Configuration {
    if differs_only_in(factor, configuration, other) {
      result.has(other[factor]) == matrix.allows(other)
    }
  }

  var draft: Draft = configuration.map(value => some(value))
  draft[factor] = none
  drafts.allowed_values(matrix, draft, factor)
}

pub spec fn differs_only_in(factor: Int, configuration: [Size], other: [Size]) -> Bool {
  other.size == configuration.size
    and every at in 0..configuration.size { at == factor or other[at] == configuration[at] }
}

// Whether no one value can be swapped for a quicker one that's allowed and keeps all of the pairs.
pub spec fn is_quickest(
  matrix: Matrix,
  unavailable: [Condition],
  configuration: [Size],
  pairs: [Pair],
) -> Bool {
  every factor in 0..configuration.size {
    is_quickest_in(factor, matrix, unavailable, configuration, pairs)
  }
}

spec fn is_quickest_in(
  factor: Int,
  matrix: Matrix,
  unavailable: [Condition],
  configuration: [Size],
  pairs: [Pair],
) -> Bool {
  every other: Configuration {
    if differs_only_in(factor, configuration, other)
        and matrix.allows(other)
        and avoids(other, unavailable)
        and every pair in pairs { pair.is_in(other) } {
      matrix.added(factor, other) >= matrix.added(factor, configuration)
    }
  }
}
