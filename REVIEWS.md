# Reviews

## 2027-01-08, at 45f1ae3
Three bugs, worst first. None loses data, plans a forbidden or unavailable test, or counts a stale
result.

### 1. With a few simple family rules, testable pairs go unplanned and a drive can never qualify
In these matrices the factors are f0, f1, … and each has the values v0, v1, …, in that order. All
hours are 1, and every pair is required. With k families, a value's family is its number modulo k.
Two factors are *tied* by one forbidden combination for each family: its values in the first factor,
with all the other values in the second.

**a.** 5 factors of 30 values and 2 families, with each factor tied to the next (8 combinations).
Plan from history, and record its 572 tests as passes.
- Right: `qualified` is true. All 4,500 testable pairs have passed, and the rest mix two families.
- Got: 0 tests, no open failures and `qualified` false, in 0.04 s. A new plan gives 520 pairs
  `search_limit`, such as (f0 v27, f4 v10), all of which the first plan had called `impossible`. No
  test is left to run. A revision that ties every two factors allows just the same configurations,
  and is qualified at once.

**b.** 20 factors of 15 values and 3 families, with f15 to f19 each tied to the next. The lead retires
a family by also forbidding `{"f19": ["v0", "v3", "v6", "v9", "v12"]}` (13 combinations). Plan from
history, record its tests as passes, and plan again.
- Right: all 35,375 testable pairs are planned, as they are if those five values are sent as
  `unavailable` instead.
- Got: 35,369 are. The second plan has no tests, and the drive isn't qualified. The six that are never
  planned, such as (f7 v14, f14 v13), have `search_limit`, though no rule names their factors.

**c.** 10 factors of 15 values and 3 families, with each tied to the next. Nine testable pairs, such
as (f8 v9, f9 v12), are left out in the same way, and 4,689 pairs get `search_limit`.

NOTES.md gives the search's limits, but README.md said that it "plans every testable pair of full-size
matrices whose rules tie factors into families". Of 150 random matrices with 3 to 8 tied factors, 13
got `search_limit` once a family was retired. None did with no family out, or with one unavailable.

### 2. A test is sent to slower equipment for no gain
Take TICKET.md's Lab matrix, where sata adds 0 hours and usb 3, with:

    "required": [["firmware", "workload"], ["adapter", "temperature"]],
    "forbidden": [{"adapter": ["usb"], "temperature": ["60C"]}]

Propose a `label` change with five passes: (1.9, read, sata, 25C), (1.9, write, sata, 60C),
(2.0, read, sas, 25C), (1.9, read, sas, 60C) and (1.9, read, usb, 25C).
- Right: one test, (2.0, write, sata, 25C), of 6 hours. Only (2.0, write) is left to cover, so no
  adapter covers more than another, and there's no trade for a greedy plan to get wrong.
- Got: (2.0, write, usb, 25C), of 9 hours, justified by that one pair. If usb adds 300 hours, the plan
  takes 306. Calling usb unavailable gives the 6-hour plan.

### 3. The status can take far longer than README.md says (minor, and the input is contrived)
20 factors of 15 values, with no history, and 500 forbidden combinations that each list every value
of every factor, except that the first 499 list just one value of the last factor.
- Right: README.md says "With every list at its longest, the status takes under 3 seconds".
- Got: 25 s, or 40 s beside a plan for the same matrix. Another write wasn't held up.

### For the owner to decide
Each of these follows a written rule, and each was seen. Those on results use the Lab matrix and its
four passes.
- **A revision can clear a failure that nobody fixed.** Record a failure of (2.0, write, sas, 25C), so
  the drive isn't qualified. Rename `sas` to `SAS`, and it's qualified, with no word of the failure in
  the status. Adding a factor drops it too, so the drive qualifies once the four passes are run again.
- **A failure that can't be recorded leaves the drive qualified.** After that renaming, a late failure
  on `sas` gets 400. With 10,000 passes recorded, a new failure gets 409 `history_full`, and the status
  still says `qualified`. Any engineer can fill a history for good with one request.
- **A misspelled failure contradicts nothing.** In a proposal's own results, a failure of
  (2.0, write, `SATA`, 25C) leaves the pass on `sata` valid, and the plan has no tests. Its verdict is
  `failed`, so nothing points to the slip, though NOTES.md says that such a result is `not_in_matrix`.
- **A plan from history can have no tests while a failure is open.** Only the status shows that work
  is left.
- **The status doesn't say when `search_limit` is what stops it qualifying,** as in 1a.
- **A plan that's too large can't be had at all.** With 64-byte names, two factors of 56 values, 18 of
  9 and a full history, a change that invalidates everything gets 413. A plan of 43 MB was saved and
  read back.

### What else was tried, and held
All of it was against the built server.
- 4,936 plans and statuses, over 400 random small histories with revisions, withdrawals, outages and
  odd names, agreed with a new model that lists every configuration. Each history, its status and its
  last plan read the same after a kill.
- Malformed, null, empty, unknown and repeated names in `unavailable`, and the edges of hours and pages.
- 16 matrices of up to 300 values with random rules, with and without an outage: under 1 s each.
- Strangers, engineers and leads on the routes, and a list of 261 members.
- Ten adoptions, batches, revisions or retries at once, and two admins removing each other. A result,
  a withdrawal, a revision or its author's removal during a plan. A retry after a revision and a kill.
- A full history with the longest names, 32 of its statuses at once, and restarting a full 1 GB server.

## 2027-01-08, second review, at c2825d1
One bug, which costs bench hours but loses no pair. This review looked where the first didn't. The code
hasn't changed since, so that one's three bugs are still open.

### 4. Ordinary forbidden pairs make a plan up to nine times as long
**a.** Here 16TB comes only with sas, and only the rack can run at 60C. Plan from the empty history.

    {"name": "Groups", "base_hours": 10,
     "factors": {"firmware": {"1.8": 0, "1.9": 0, "2.0": 0, "2.1": 0},
                 "workload": {"read": 0, "write": 0, "mixed": 0, "trim": 0},
                 "capacity": {"4TB": 0, "8TB": 0, "12TB": 0, "16TB": 0},
                 "adapter": {"sata": 0, "sas": 0, "nvme": 0, "usb": 0},
                 "temperature": {"0C": 0, "25C": 0, "40C": 0, "60C": 0},
                 "enclosure": {"rack": 0, "tower": 0, "nas": 0, "fanless": 0}},
     "required": [["firmware", "workload"], ["capacity", "adapter"], ["temperature", "enclosure"]],
     "forbidden": [{"capacity": ["16TB"], "adapter": ["sata", "nvme", "usb"]},
                   {"temperature": ["60C"], "enclosure": ["tower", "nas", "fanless"]}],
     "change_kinds": {"label": []}}

- Right: 16 tests and 160 hours, as the program gives without `forbidden`, when it has six more pairs
  to cover. SPEC.md asks for a compact set. It needn't be the smallest, but these groups share no factor
  or rule, so each test can take a new pair from each, and there's no trade to get wrong.
- Got: 28 tests and 280 hours, in the plan and the status. 21 are justified by just one pair, and 16
  run 16TB on sas.

For the others, the factors are f0, f1, …, each has the values v0, v1, …, and all hours are 1. The
factors go in twos, as (f0, f1) and (f2, f3). In each two, one combination forbids the first factor's v0
with all of the second's values but v0.

| | Factors | Values in each | Required | Tests planned | Without `forbidden` | Enough |
|-|-|-|-|-|-|-|
| **b.** | 10 | 10 | Each two is a group | 415 | 100 | 91 |
| **c.** | 20 | 15 | Each two is a group | 1,975 | 225 | 211 |
| **d.** | 10 | 5 | Every pair | 61 | 47 | 48 |
| **e.** | 20 | 15 | Every pair | 605 | 467 | 485 |

A set of the "Enough" size was recorded as passes, as were 16 for a, and the drive then qualified. For
d and e it came from a plain greedy planner. This may be related to bug 2, so check both after a fix.

### For the owner to decide
Each of these follows a written rule, and each was seen. Lab, its four passes and the fix are TICKET.md's.
- **An adopted change can leave the drive qualified with no test of what it changed.** In Lab, let
  `write_path` be narrowed by `adapter` too. Record the four passes, all on sata, and adopt a `write_path`
  change that affects sas. No test is needed and the drive is qualified, though nothing ever ran on sas.
  With every pair required, a rule on three factors, such as (sata, write, 60C), can do the same.
- **Renaming a factor lets an unrelated fix close a failure.** Adopt the fix, which is for writes, and
  rename `workload` to `job`. Record a failure of (2.0, read, sata, 25C) with `after_change` 0, and the
  four passes with 1. The drive is qualified. Without the renaming, the failure stays open.
- **A plan can have a test that later ones make needless.** Of 1,500 small random plans with nothing
  forbidden, 163 did. Take four factors whose two values add (3, 1), (3, 0), (1, 0) and (1, 0) hours.
  The plan has 6 tests, and the drive qualifies without the fourth.

### What else was tried, and held
All of it was against the built server.
- Upgrades: 300 random matrices and plans were saved by the build at a3ae2fe, and opened by f187c74's and
  then by this one. Each read the same, was planned the same again, and answered a retry the same. The
  oldest build refused to start on data with a history.
- A second server on the same data, also through a link. Each data file removed, emptied or cut short,
  and a byte changed in the journal. The server kept the history or refused to start, with one exception:
  after a kill, a cut inside the last write drops that write, and the log says so.
- Repeated, misspelled and null fields in matrices and results, odd outcomes, huge numbers and odd paths.
- A key reused for another body, matrix or member, and retried after a new login, password or role.
- Members' odd names and passwords, and old tokens after a new password, a logout and a restart.
- Pages over 12,001 revisions, 500 plans, 10,000 results and 5,000 withdrawals, and of very large
  changes. A cursor from another list, or whose plan was deleted.
- The plans' quota across a restart, with six plans at once for its last place.
- Plans' sizes for 57 matrices with nothing forbidden, and a revision that only reorders its names.
- A status with 5,000 open failures (0.8 s), and an outage that strands a chain of 280 values (4 s).
