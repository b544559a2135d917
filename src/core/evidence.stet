// Decides which earlier results still count after a change.
import ./matrix { Condition, Configuration, Matrix, Pattern, escapes, misses }

// A lead's rule, which invalidates the results that match `when`. If the change names the values
// that it affects for a factor in `narrowed_by`, the rule spares that factor's other values.
pub data Rule { when: Pattern = Pattern {}, narrowed_by: List<Size> = [] }

// An engineer's change, with the rules for its kind.
pub data Change { rules: List<Rule>, affects: List<Condition> = [] }

fn Change.invalidates(self, configuration: [Size]) -> Bool {
  claim result == not @spares(configuration)

  @rules.any(rule => {
    rule.when.matches(configuration)
      and @affects.all(
        affected => not rule.narrowed_by.has(affected.factor) or affected.holds(configuration)
      )
  })
}

pub spec fn Change.spares(self, configuration: [Size]) -> Bool {
  every rule in @rules {
    escapes(configuration, rule.when) or any affected in @affects {
      rule.narrowed_by.has(affected.factor) and misses(configuration, affected)
    }
  }
}

// An earlier test. It has no configuration if what it ran on isn't one of this matrix's.
pub data Result {
  configuration: Configuration?,
  passed: Bool,
  is_withdrawn: Bool = false,
  // The number of the first adopted change after it that reaches it. That change invalidates a
  // pass, and addresses a failure.
  outdated_by: Size? = none,
}

pub type Verdict =
  | valid
  | withdrawn
  | failed
  | not_in_matrix
  | forbidden
  | outdated_by(number: Size)     // The first adopted change that outdates it.
  | invalidated_by(change: Size)  // The first proposed change that invalidates it.
  | contradicted                  // The same configuration has a failure that isn't addressed.

pub fn judge(matrix: Matrix, changes: [Change], results: [Result], earlier: Result) -> Verdict {
  claim (result is :valid) == counts(matrix, changes, results, earlier)
  claim deserves(matrix, changes, results, earlier, result)

  if earlier.is_withdrawn { return :withdrawn }
  if not earlier.passed { return :failed }
  configuration = earlier.configuration else return :not_in_matrix
  if matrix.forbids(configuration) { return :forbidden }
  if earlier.outdated_by is some(number) { return :outdated_by(number) }
  if changes.find_where(change => change.invalidates(configuration)) is some(change) {
    return :invalidated_by(change)
  }

  if results.any(other => other.contradicts(earlier)) { return :contradicted }

  :valid
}

fn Result.contradicts(self, pass: Result) -> Bool {
  not @passed
    and not @is_withdrawn
    and @outdated_by is none
    and @configuration == pass.configuration
}

pub spec fn is_unaddressed_failure(earlier: Result) -> Bool {
  not earlier.passed and not earlier.is_withdrawn and earlier.outdated_by is none
}

// Whether an earlier result counts as coverage.
pub spec fn counts(matrix: Matrix, changes: [Change], results: [Result], earlier: Result) -> Bool {
  earlier.passed
    and not earlier.is_withdrawn
    and earlier.outdated_by is none
    and earlier.configuration is some(configuration)
    and (every change in changes { change.spares(configuration) })
    and (every pattern in matrix.forbidden { escapes(configuration, pattern) })
    and every other in results {
      if other.configuration == earlier.configuration { not is_unaddressed_failure(other) }
    }
}

// Whether this is the first verdict that fits the result.
pub spec fn deserves(
  matrix: Matrix,
  changes: [Change],
  results: [Result],
  earlier: Result,
  verdict: Verdict,
) -> Bool {
  if earlier.is_withdrawn { return verdict is :withdrawn }
  if not earlier.passed { return verdict is :failed }
  configuration = earlier.configuration else return verdict is :not_in_matrix
  if any pattern in matrix.forbidden { not escapes(configuration, pattern) } {
    return verdict is :forbidden
  }

  if earlier.outdated_by is some(number) { return verdict == :outdated_by(number) }
  if any change in changes { not change.spares(configuration) } {
    return verdict is :invalidated_by(first)
      and first < changes.size
      and not changes[first].spares(configuration)
      and every at in 0..first { changes[at].spares(configuration) }
  }

  if any other in results {
    other.configuration == earlier.configuration and is_unaddressed_failure(other)
  } {
    return verdict is :contradicted
  }

  verdict is :valid
}

// Whatever an engineer says that a change affects, it can't save a result from a rule that the lead
// didn't let them narrow.
pub proof fn a_firm_rule_cannot_be_dodged(
  change: Change,
  rule: Rule,
  configuration: Configuration,
) {
  require change.rules.has(rule), rule.narrowed_by.is_empty(), rule.when.matches(configuration)
  claim not change.spares(configuration)
}
