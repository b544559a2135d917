# Notes

## Open questions
- **Should an earlier change go on invalidating a result?** The spec calls a change "proposed", so
  nothing says that it was adopted. Each plan is judged only by the changes and results sent with
  it, and the engineer has to list every change made since those results.
- **Does a pass count if the same configuration also failed?** Results have no dates, so we can't
  tell a retest from a regression. We take the safer reading: it doesn't count.
- **Is a forbidden pair still required?** We say yes, and report it as unresolved, so that a lead
  sees what a forbidden combination costs.
- **How are bench hours estimated?** The spec doesn't say. A test takes the matrix's base hours plus
  the hours of each of its values, and tests don't share any setup.

## Rules that must always hold
1. No required pair goes missing. It's covered by a valid earlier result, included in a planned test
   or reported as unresolved.
2. Nobody is asked to run a forbidden combination.
3. A failed or invalidated test never counts as coverage.
4. A pair is never called impossible when some allowed configuration could test it.
5. Every planned test is justified by pairs that it really has and that nothing before it covered,
   and the bench hours add up.
6. Only a quality lead changes a matrix, and a saved plan never changes afterward.
