# Notes

## Rules that must always hold
1. No required pair goes missing. It's covered by a valid earlier result, included in a planned test
   or reported as unresolved.
2. Nobody is asked to run a forbidden combination, or a value that their proposal called unavailable.
3. A failed, withdrawn or invalidated test never counts as coverage. Once a later adopted change has
   reached a pass, no revision makes it count again.
4. A pair is never called impossible when some allowed configuration could test it, even one that's
   unavailable this week.
5. Family rules never keep a testable pair out of a plan, or a fully tested drive from qualifying.
6. Every planned test is justified by pairs that it really has and that nothing before it covered,
   and the bench hours add up.
7. No planned test could be made quicker by changing one value, while staying allowed and available
   and keeping every pair that justifies it.
8. A drive is never called qualified while a testable required pair lacks a valid pass, or a failure
   is open.
9. No revision makes an unfixed failure go away, except by forbidding its configuration.
10. A saved plan is never edited, and nothing in a history is ever edited or lost.
11. Only a lead or an admin changes a matrix, adopts a change or withdraws a result.
12. Only someone who is an admin at the moment of the change adds a member, removes one or sets a
    role.
13. There is always at least one admin, whatever requests arrive together.

## Other rules
- One company shares a server, so every member may read every matrix, history and plan.
- All of a factor's values may be unavailable. The plan then has no tests.
- Names are compared exactly, including case. An unknown one in a matrix or a change gets 400.
- A proposal's own result with an unknown value, or a missing or extra factor, isn't refused, since
  it may predate a revision. It's `not_in_matrix` if it passed, and `failed` otherwise. It neither
  covers a pair nor contradicts a pass.
- Recording such a result gets 400, even if it's a failure. A forbidden one can be recorded.
- A proposal's own results have no order, so a failure contradicts every pass of its configuration.
- A proposal from history gets 400 unless its `results` are absent or empty.
- A plan gets 409 `matrix_revised` if its matrix is revised while it's being made. Otherwise, one
  from history gets 409 `history_changed` if anything is adopted, recorded or withdrawn meanwhile.
- For a batch of results, a 400 comes before 409 `duplicate_result`, and that before 409
  `history_full`.
- A second withdrawal of a result gets 409 `already_withdrawn`. A withdrawal can't be undone.
- An admin who removes themselves or sets their own role gets 403 `outranked`. A removed member's
  tokens and password get 401.
- When two admins remove or demote each other at once, exactly one succeeds. The other gets 401 or
  403, and changes nothing.
- The search starts over from 8 dead ends for a pair, and 100,000 for a plan. It then backs out of
  2,000 for a pair, and 200,000 for a plan. After that it only finds the pairs that meet none.
- With `unavailable`, a second search with the same limits finds out why each pair is unresolved. If
  it gives up, the pair gets `search_limit`, even one that has an unavailable value.
- For a day, a retry under an idempotency key gets the plan that was saved, even if that has since
  been deleted or its matrix revised. It gets 409 `already_done` instead if the plan is over 1 MiB,
  or over 2,000 bytes when the server's memory was half full.
