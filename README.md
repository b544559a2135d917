# Drive Qualification Test Matrix

This is an HTTP service that decides what must be retested after a storage drive changes, and says
when the drive is qualified again.

A drive is tested under several *factors*, such as its capacity, its firmware and the workload. Each
factor has a few *values*, and a test runs one *configuration*, which is a value for every factor.
There are too many configurations to run them all. But most faults come from one value, or from two
that meet, so the service asks for every *pair* instead. A pair is a value of one factor with a
value of another, such as 16TB with SAS. That saves tests because one test covers many pairs at
once. Five factors of two values make 32 configurations and 40 pairs, but each test has ten of those
pairs, so a handful of tests can cover them all.

A quality lead stores a *matrix*, which has the factors, the combinations that are forbidden, and
rules for which results each kind of change invalidates. An engineer asks for a *plan*, and gets the
tests to run, their bench hours, and the pairs that justify each. The matrix's *history* keeps the
results and the changes that were adopted, and its *status* says whether the drive is qualified.

## Qualify a drive
Build the server, and start it with its first admin:

    stet build
    ADMIN_NAME=ada ADMIN_PASSWORD='a long password' tmp/main

It listens on `HOST`:`PORT` (127.0.0.1:8080) and keeps its data in `DATA` (data/). Run the rest in
another shell, with curl and jq. The lines that begin with `#` show the answers.

**1. Log in, and save a matrix.** The number beside each value is the hours that it adds to a test.

```sh
token=$(curl -s 127.0.0.1:8080/login --json '{"name": "ada", "password": "a long password"}' | jq -r .token)
get() { curl -s "127.0.0.1:8080$1" -H "Authorization: Bearer $token"; }
post() { curl -s "127.0.0.1:8080$1" -H "Authorization: Bearer $token" --json "$2"; }

atlas=/matrices/$(post /matrices '{
  "name": "Atlas",
  "base_hours": 2,
  "factors": {
    "capacity": {"4TB": 1, "16TB": 4},
    "firmware": {"1.9": 0, "2.0": 0},
    "adapter": {"sata": 0, "sas": 0},
    "temperature": {"25C": 0, "60C": 1.5},
    "workload": {"read": 3, "write": 6}
  },
  "forbidden": [{"capacity": ["16TB"], "adapter": ["sata"]}],
  "change_kinds": {
    "label": [],
    "write_path": [{"when": {"workload": ["write"]}, "narrowed_by": ["firmware"]}],
    "new_heads": [{}]
  }
}' | jq -r .id)
```

**2. Ask for a plan.** Six tests cover 39 of the 40 pairs. The other pair is the forbidden one, so
it's reported as unresolved.

```sh
plan=$(post $atlas/plans '{"title": "First run", "from_history": true}')
echo "$plan" | jq -c '.summary, .details.tests[].configuration, .details.unresolved'
# {"tests":6,"bench_hours":55.5,"required_pairs":40,"covered_pairs":0,"planned_pairs":39,"unresolved_pairs":1}
# {"capacity":"4TB","firmware":"1.9","adapter":"sata","temperature":"25C","workload":"read"}
# {"capacity":"4TB","firmware":"2.0","adapter":"sas","temperature":"60C","workload":"write"}
# {"capacity":"16TB","firmware":"1.9","adapter":"sas","temperature":"25C","workload":"write"}
# {"capacity":"16TB","firmware":"2.0","adapter":"sas","temperature":"60C","workload":"read"}
# {"capacity":"4TB","firmware":"1.9","adapter":"sata","temperature":"60C","workload":"write"}
# {"capacity":"4TB","firmware":"2.0","adapter":"sata","temperature":"25C","workload":"read"}
# [{"pair":{"capacity":"16TB","adapter":"sata"},"reason":"forbidden"}]
```

**3. Run the tests, and record their results.** Suppose that writing fails on firmware 2.0, and the
rest pass. `after_change` is 0, since the drives have had no change yet. The drive isn't qualified,
because some pairs lack a pass and the failure is open.

```sh
post $atlas/results "$(echo "$plan" | jq '{after_change: 0, results: [
  .details.tests | map(.configuration) | to_entries[] | {
    id: "run-\(.key + 1)",
    configuration: .value,
    outcome: (if .value.firmware == "2.0" and .value.workload == "write" then "failed" else "passed" end)
  }]}')" | jq -c .
# {"recorded":6}

get $atlas/status | jq -c '{tests: .summary.tests, open_failures, qualified}'
# {"tests":1,"open_failures":["run-2"],"qualified":false}
```

**4. Adopt the fix.** By the matrix's rule for `write_path`, it only reaches the results for writes
on firmware 2.0. The others still count.

```sh
post $atlas/changes '{"title": "Fix the write cache", "kind": "write_path",
  "affects": {"firmware": ["2.0"]}}' | jq -c '{number}'
# {"number":1}
```

**5. Retest what failed, on drives that have change 1.** A pass of the same configuration closes the
failure. No pair is then left to test, so the drive is qualified.

```sh
post $atlas/results "$(get $atlas/results | jq '{after_change: 1, results: [
  .items[] | select(.outcome == "failed") | {id: "\(.id)-again", configuration, outcome: "passed"}
]}')" | jq -c .
# {"recorded":1}

get $atlas/status | jq -c '{tests: .summary.tests, open_failures, qualified}'
# {"tests":0,"open_failures":[],"qualified":true}
```

If a fix also invalidates passes, the status may still ask for tests. A new plan then lists them.

## A matrix
- `factors` gives each value the hours that it adds to `base_hours`, to two decimal places.
- A `forbidden` entry, like a rule's `when`, matches a configuration that has one of the listed
  values for every factor that it names.
- `required` is optional, and lists groups of factors, as in `[["capacity", "adapter"]]`. Only pairs
  within a group are then required. Without it, every pair is.
- `change_kinds` gives each kind its rules, and any one of them can invalidate a result. `[]`
  invalidates nothing, and `[{}]` everything. If a change's `affects` names values for a factor in
  the rule's `narrowed_by`, the rule spares the results with that factor's other values.

## A plan
The request for a plan is called a *proposal*. It can use the history, as above. Or it can bring its
own `changes` and `results`, to ask what a change would cost without recording any of them:

```sh
post $atlas/plans '{
  "title": "Another cache fix",
  "changes": [{"kind": "write_path", "affects": {"firmware": ["2.0"]}}],
  "results": [
    {"id": "old", "outcome": "passed", "configuration":
      {"capacity": "4TB", "firmware": "1.9", "adapter": "sata", "temperature": "25C", "workload": "write"}},
    {"id": "new", "outcome": "passed", "configuration":
      {"capacity": "16TB", "firmware": "2.0", "adapter": "sas", "temperature": "60C", "workload": "write"}}
  ]
}' | jq -c '.details.results[] | {id, verdict}'
# {"id":"old","verdict":"valid"}
# {"id":"new","verdict":"invalidated"}
```

Send each result with an `outcome` of `passed` or `failed`. The plan's `summary` has its
`bench_hours` and its counts of tests and pairs, and its `details` list each required pair once:
- `tests`: each `configuration` to run, its `hours`, and the `pairs` that it's the first to cover.
- `results`: each earlier result's `pairs` and `verdict`. Only a `valid` one counts. The others are
  `withdrawn`, `failed`, `not_in_matrix`, `forbidden`, `invalidated` (`invalidated_by` is a position
  in `changes`), and `contradicted` by a failure of the same configuration.
- `unresolved`: each remaining `pair` and its `reason`. It's itself `forbidden`, or `impossible` to
  complete without a forbidden combination, or has to wait for something that's `unavailable`, or
  the search gave up at its `search_limit`.

## Unavailable equipment
When an adapter is out for repair or the hot chamber is booked, any proposal can say so:

```sh
post $atlas/plans '{"title": "This week", "from_history": true, "changes": [{"kind": "new_heads"}],
  "unavailable": {"temperature": ["60C"]}}' | jq -c '.summary.unresolved_pairs, .details.unresolved[0]'
# 9
# {"pair":{"capacity":"4TB","temperature":"60C"},"reason":"unavailable"}
```

- No planned test uses any one of those values, even if the others take more hours. Earlier results
  are judged as ever, whatever they ran on.
- A required pair that has no valid result, and can only be tested with such a value, is unresolved
  as `unavailable`. So look at `unresolved_pairs` before you take a short plan for a complete one.
- An unknown factor or value, or an empty list, gets 400. `{}` is the same as leaving it out.
- The plan shows it in `details.unavailable`, as it was sent. It has no effect on the matrix, its
  history, its status or any other plan.

## A history
A matrix keeps the changes that leads adopt, the results that anyone records, and their withdrawals.
- **An adopted change** gets a `number`, from 1, and keeps the rules that its kind had then. It
  *reaches* the results that they invalidate. A condition on a factor that a result lacks, from
  `when` or `affects`, counts as met for a pass, and as not met for a failure.
- **A result's** `after_change` is the number of the last adopted change that the tested drives had,
  or 0. Its configuration has to be one of the latest revision's, and its id new to this matrix.
- **A pass** is `invalidated` by a change that's numbered above its `after_change` and reaches it.
  `invalidated_by_adopted` gives the lowest such number.
- **A failure** is *addressed* by the lowest such change. Until then it contradicts every pass of its
  configuration, and afterward none. It's *open* until it's addressed, and its configuration has a
  pass whose `after_change` is at least that change's number. Later changes and revisions don't
  reopen it. It stays open when the latest revision doesn't have its configuration. It's set aside
  only while a `forbidden` entry of that revision matches it, so it has to have a listed value for
  every factor that the entry names.
- **A withdrawn result** has no effect on anything, but stays listed, and its id stays taken.
- **A plan** with `"from_history": true` uses the recorded results, and takes none of its own. Its
  `changes` are optional, and come after the adopted ones. Planning adopts nothing. The plan shows
  `adopted_changes`, their count then. Other proposals ignore the history.
- **The status** has `revision`, `adopted_changes`, the `summary` of such a plan with no `changes`,
  and the ids of the `open_failures`. It's `qualified` when no test is needed, no pair has
  `search_limit`, no failure is open, and some result is valid.

## Routes
The roles are `engineer`, `lead` and `admin`, and each may do all that the ones before it may.

| Route | Who | What |
|-|-|-|
| `POST /login` | anyone | Takes `name` and `password`, and returns a `token` |
| `POST /logout`, `PUT /me/password` | engineer | The second takes `old_password` and `new_password` |
| `GET /matrices`, `/matrices/:id`, `/matrices/:id/revisions/:number` | engineer | Lists or shows matrices |
| `POST /matrices` | lead | Saves a matrix, as revision 1 |
| `PUT /matrices/:id/revisions/:number` | lead | Adds the next revision. Another number gets 409 |
| `POST /matrices/:id/plans` | engineer | Makes and saves a plan, for the latest revision |
| `GET /matrices/:id/plans`, `/matrices/:id/plans/:plan_id` | engineer | Lists plans, newest first, or shows one |
| `DELETE /matrices/:id/plans/:plan_id` | its author, or a lead | Deletes a plan |
| `POST /matrices/:id/changes` | lead | Adopts a change: `title`, `kind` and `affects` |
| `POST /matrices/:id/results` | engineer | Records 1 to 10,000 `results` with their `after_change`, all or none, and returns the count `recorded` |
| `POST /matrices/:id/withdrawals` | lead | Withdraws a `result`, by its id, for a `reason` of 1 to 500 bytes |
| `GET /matrices/:id/changes`, `/matrices/:id/results`, `/matrices/:id/withdrawals` | engineer | Lists them, oldest first, each with its `author` and `saved_at` |
| `GET /matrices/:id/status` | engineer | Says whether the drive is qualified, and saves nothing |
| `GET /members`, `POST /members` | admin | The second takes `name`, `password` and `role` |
| `PUT /members/:id/role`, `DELETE /members/:id` | admin | The first takes `role` |
| `GET /healthz` | anyone | Says that the server is up |

The lists under /matrices take `?limit=` and `?from=`, which is the last page's `next`. Send an
`idempotency-key` header to retry a write safely.

## Admins
An admin may remove any other member or give them any role, even the admin made from `ADMIN_NAME`. It
applies at once, to the tokens that they already hold, and their saved work keeps their name. An
admin can't remove themselves or set their own role, so there's always at least one. The accounts
that an admin added stay when they leave, so look through `GET /members` then.

**One admin can lock out all the others.** The way back is to start the server with a new
`ADMIN_NAME` and its `ADMIN_PASSWORD`. That adds an admin, who can remove any other. The name has to
be one that no member has, and that has never been `ADMIN_NAME`: a restart with the same one doesn't
bring that admin back or promote them.

## Limits
**A plan or a status may say less than you expect.**
- A failure that's refused, because the history is full or its names are old, leaves a qualified
  drive qualified.
- A change that reaches no recorded pass asks for no test, even if what it changed was never tested.
- A plan may have no tests while a failure is open. Only the status shows that. A plan covers pairs,
  so it needn't include the configuration that failed.
- A plan needn't have the fewest hours or tests. Changing two values at once may make a test quicker.
- The search gives up on a real puzzle, such as ten factors that all need different values when
  there are only nine. A pair with `search_limit` may be testable, impossible or only waiting for
  equipment, and while the status has one, the drive isn't qualified. *Family rules* don't cause
  this. They only tie factors into families, as when SAS drives need SAS adapters, or retire a family.

**A history doesn't follow a revision.**
- A renamed value is a new value. If `write` becomes `writes`, a fix for `write` doesn't reach a late
  result that's recorded as `writes`.
- A failure can't be retested while one of its names is gone, or the matrix has a factor that it
  lacks, and a pass under other names or factors doesn't close it. So close it before revising, or
  have a lead withdraw it, with a reason.

**Sizes and times are limited.**
- A matrix may have 1 MiB of JSON. It has 2 to 20 factors, with up to 64 values in one and 300 in
  all. It may have 500 forbidden combinations, 200 groups, and 1 to 100 kinds of change with 50 rules
  each. A name may have 64 bytes, with none below a space, and hours go from 0 to 100,000.
- A proposal may have 8 MiB, with a title of 500 bytes, 1 to 50 changes and 10,000 results. One from
  history needs no changes. A request to adopt may have 1 MiB, and one to record 8 MiB.
- A history holds 10,000 results and 1,000 changes, and then answers 409 `history_full`. Withdrawn
  results keep their places, so a full history stays full. The way on is a new matrix.
- A plan or a status gets 503 if it takes over 60 seconds. The status of the fullest history takes
  under 3. Hundreds of long forbidden combinations add a few more, or far more if they make a puzzle.
- A plan gets 413 if it's over about 40 MB, as it can be with the longest names and either thousands
  of tests or a full history. A plan that gets 413 or 503 isn't saved.
- A member's saved plans may take 256 MiB. Past that, a new one gets 409.
- A page of a list has 50 items at most, unless you ask for a `limit`, from 1 to 200.
- Matrices have no quota and are never deleted, so the server's memory is their limit. A full history
  with 20 factors takes 30 to 80 MB, and a thousand revisions of an ordinary matrix take about 22 MB.
  But the largest takes about 15 MB for each revision, and a 1 GB server holds only about 43 of
  those. Saving more then gets 507 or 503, until you restart it with more, as in `STET_MEMORY=2G`.

## What's checked
The compiler proves these promises for every matrix and history:
- **No pair goes missing.** Each required pair is covered by a valid earlier result, included in a
  planned test or reported as unresolved.
- **No planned test has a forbidden combination or an unavailable value.**
- **A failed, invalidated or withdrawn result never counts as coverage.**
- **A drive is qualified only if** every required pair that can be tested has a valid pass, and no
  recorded failure is open.

Those proofs begin after the input has been read, from JSON or the store, and end before the answer
is saved or sent. Reading, saving and sending are only tested, and so is that plans are compact. The
proofs say nothing about a request that panics, or runs out of time or memory.

`stet prove` runs the proofs, and `stet test --scripts` runs the tests.

### All that's proved
The claims about plans and statuses are in src/promises.stet, in the words of src/terms.stet.

**Proved** of every plan:
- Each required pair is listed exactly once, under a result, under a test or as unresolved. No other
  pair is listed.
- Every planned test has a value for each factor, and no forbidden combination.
- No planned test has an unavailable value. Those are shown as they were sent, if there are any.
- Each result is shown with its id and configuration. Its verdict is the first that fits, from
  `withdrawn` to `contradicted` in the list under "A plan", or `valid` if none does.
- An invalidated result names the first later adopted change that reaches it. If there's none, it
  names the first proposed change that invalidates it.
- Whatever the latest revision is, a result that's withdrawn, or that a later adopted change reaches,
  isn't valid and covers nothing.
- Only a `valid` result carries pairs. A pair goes to the first valid result that has it.
- Every test has at least one justifying pair. Each is in that test, and isn't in a valid result or
  an earlier test.
- An unresolved pair is in no valid result or planned test. It's called `forbidden` exactly when
  it's a forbidden combination by itself, and `impossible` only if no allowed configuration has it,
  available or not. It's called `unavailable` only if some allowed configuration has it, and each
  that does has an unavailable value.
- A pair never gets `search_limit` if each of the other factors has an available value that no
  forbidden combination names. If nothing is forbidden or unavailable, nothing is unresolved.
- A test's hours are the base hours plus those of its values, and `bench_hours` is their sum. The
  summary's counts are those of the details, and its three kinds of pair add up to `required_pairs`.
- No test could be made quicker by changing one value, while staying allowed and available and
  keeping every pair that justifies it.

**Proved** of refusals, once a request has the right shape and its lists fit their limits:
- A matrix is invalid exactly when it uses a name that it doesn't have, or has over 300 values.
- The planner refuses a proposal exactly when a change or `unavailable` uses an unknown name, or two
  results share an id.

**Proved** of every status:
- `open_failures` has just the open failures, in the history's order, and `summary` is that of a plan
  from the same history.
- It's `qualified` exactly when that plan has no test and no `search_limit`, no failure is open,
  and some result is valid.
- If it's qualified, each required pair that can be tested has a valid pass.
- Whatever the latest revision is, a failure is listed as open unless it's withdrawn, a `forbidden`
  entry matches it, or its own configuration has passed with a later change, one of whose rules it
  matches in full.

**Proved** of every route, trusting the store's library and the role that it reports:
- Only a lead or an admin adds a revision, adopts a change or withdraws a result.
- No revision, adopted change, result or withdrawal is edited or removed.
- Revisions' numbers skip none, and the two routes that save a matrix save only a valid one.
- An adopted change takes the next number, and names the latest revision for its rules. A result's
  `after_change` is never a change that hasn't been adopted.
- A saved plan is never edited. Its author is whoever saved it, and only they, a lead or an admin can
  delete it. Its `revision`, and any `adopted_changes`, are the latest when it's saved.

**Proved** of the routes for accounts: a member is added, removed or given a role only after the same
write has found that its caller is an admin, and the member who is removed or given a role is never
the caller. That an admin is always left follows if the library makes writes one at a time, and edits
only the member that it's given. That part is only tested, as is `ADMIN_NAME`.

**Checked on every write,** and not proved, is that a member's plans fit their quota.

### What's only tested
- Reading and writing JSON, and which changes, batches and withdrawals get 400, 404 or 409.
- That a history is saved as it was sent, and read back whole and in order, with each change's rules.
- That a plan or a status is made from the right revision and history, and a plan with its own
  proposal's `unavailable`, and that what was made is what's saved and sent.
- That a plan from history is refused if a result is recorded or withdrawn meanwhile.
- That no pair gets `search_limit` where the rules only tie factors into families or retire a family.
  That's tried with up to 20 tied factors, with earlier passes, and with a family unavailable.
- That the search gives up in time on hard matrices of up to ten factors.
- That plans are compact, and that forbidden pairs don't stop groups from sharing their tests.
- Sign-in, that a removal or a new role applies at once, and races, crashes and retries.

Plans, statuses and the server's own replies are also compared with a model that lists every
configuration of small random matrices.
