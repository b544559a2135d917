// The search knows nothing of unavailable values. It's given a stricter matrix, which forbids them.
import ./matrix { Condition, Configuration, Matrix, Pair, Pattern, avoids }
import ./obstacles { is_forbidden, is_hemmed_in }

// What can be run while these values are unavailable.
pub fn runnable(matrix: Matrix, unavailable: [Condition]) -> Matrix {
  claim is_runnable_part(matrix, unavailable, result)

  patterns = unavailable.map(condition => Pattern { conditions: [condition] })
  Matrix { ..matrix, forbidden: patterns + matrix.forbidden }
}

// Whether the stricter matrix allows just what the first does without the unavailable values, and
// hems a pair in only if those values and the first one's combinations do.
pub spec fn is_runnable_part(matrix: Matrix, unavailable: [Condition], stricter: Matrix) -> Bool {
  identical(stricter.value_hours, matrix.value_hours)
    and identical(stricter.groups, matrix.groups)
    and stricter.base_hours == matrix.base_hours
    and (if unavailable.is_empty() { identical(stricter.forbidden, matrix.forbidden) })
    and (every configuration: Configuration {
      stricter.allows(configuration)
        == (matrix.allows(configuration) and avoids(configuration, unavailable))
    })
    and every pair: Pair {
      if matrix.has(pair.first) and matrix.has(pair.second) and not is_forbidden(stricter, pair) {
        not is_forbidden(matrix, pair)
          and if is_hemmed_in(stricter, [], pair) { is_hemmed_in(matrix, unavailable, pair) }
      }
    }
}
