// Matrices for the core's tests.
import bitset { BitSet }
import ./matrix { Condition, Configuration, Hours, Matrix, Pair, Pattern, Setting }
import ./search { Patience }

pub const no_patience = Patience { restarts_left: 0, backtracks_left: 0 }

// A matrix with this many values for each factor, in which every pair is required. A test takes an
// hour, and each value adds its position in hours.
pub fn matrix_of(sizes: [Size], forbidden: List<Pattern> = []) -> Matrix {
  Matrix {
    value_hours: sizes.map(size => List.filled_by(size, value => Hours.units(100 * value))),
    base_hours: 1,
    forbidden,
    groups: [positions(sizes.size)],
  }
}

pub fn pair_of(first: (Size, Size), second: (Size, Size)) -> Pair {
  Pair {
    first: Setting { factor: first.0, value: first.1 },
    second: Setting { factor: second.0, value: second.1 },
  }
}

// A pattern that names one value for each of these factors.
pub fn pattern_of(settings: [(Size, Size)]) -> Pattern {
  Pattern { conditions: settings.map(((factor, value)) => condition_of(factor, [value])) }
}

// With the first factor's first value, the third's forbids every mix of the next two factors. No
// pair of values gives that away, so the search has to find it out.
pub fn trap() -> Matrix {
  forbidden = positions(4).map(mix => pattern_of([(0, 0), (2, 0), (3, mix / 2), (4, mix % 2)]))
  matrix_of([2, 2, 2, 2, 2], forbidden)
}

pub fn condition_of(factor: Size, values: [Size]) -> Condition {
  Condition { factor, values: BitSet.of(values) }
}

// Forbids two factors to mix families, as a SAS drive can't go with a SATA adapter. A value's
// family is its position, modulo the number of families.
pub fn same_family(sizes: [Size], one: Size, other: Size, families: Size) -> List<Pattern> {
  List.filled_by(families, family => {
    inside = positions(sizes[one]).filter(value => value % families == family)
    outside = positions(sizes[other]).filter(value => value % families != family)
    Pattern { conditions: [condition_of(one, inside), condition_of(other, outside)] }
  })
}

pub fn positions(count: Size) -> List<Size> { List.filled_by(count, at => Size(at)) }
