# Drive Qualification Test Matrix

An HTTP service that decides what must be retested after a storage drive changes. Quality leads
store a matrix of values, forbidden combinations and invalidation rules. An engineer submits a
change and earlier results, and gets a compact set of tests, with bench hours and the pairs of
values that justify each.

## Run it

    stet build
    ADMIN_NAME=ada ADMIN_PASSWORD='a long password' tmp/main

It listens on `HOST`:`PORT` (127.0.0.1:8080) and keeps its data in `DATA` (data/). In another shell:

```sh
field() { python3 -c "import json, sys; print(json.load(sys.stdin)['$1'])"; }
api() { curl -s "127.0.0.1:8080$1" -H "Authorization: Bearer $token" --json "$2"; }

token=$(curl -s 127.0.0.1:8080/login --json '{"name": "ada", "password": "a long password"}' | field token)

matrix=$(api /matrices '{
  "name": "Atlas",
  "base_hours": 2,
  "factors": {
    "capacity": {"4TB": 1, "16TB": 4},
    "firmware": {"1.9": 0, "2.0": 0},
    "adapter": {"sata": 0, "sas": 0},
    "temperature": {"25C": 0, "60C": 1.5},
    "workload": {"read": 3, "write": 6}
  },
  "forbidden": [{"capacity": ["16TB"], "adapter": ["sata"]}],
  "change_kinds": {
    "label": [],
    "write_path": [{"when": {"workload": ["write"]}, "narrowed_by": ["firmware"]}],
    "new_heads": [{}]
  }
}' | field id)

api /matrices/$matrix/plans '{
  "title": "Fix the write cache",
  "changes": [{"kind": "write_path", "affects": {"firmware": ["2.0"]}}],
  "results": [
    {"id": "run-1", "outcome": "passed", "configuration":
      {"capacity": "4TB", "firmware": "1.9", "adapter": "sata", "temperature": "25C", "workload": "write"}},
    {"id": "run-2", "outcome": "passed", "configuration":
      {"capacity": "16TB", "firmware": "2.0", "adapter": "sas", "temperature": "60C", "workload": "write"}}
  ]
}'
```

Here run-1 still counts, run-2 is invalidated, and 16TB with sata is reported as unresolved.

## A matrix
- `factors` gives each value the hours that it adds to `base_hours`, to two decimal places.
- A `forbidden` entry, like a rule's `when`, matches a configuration that has one of the listed
  values for every factor that it names.
- `required` is optional, and lists groups of factors, as in `[["capacity", "adapter"]]`. Only pairs
  within a group are then required. Without it, every pair is.
- `change_kinds` gives each kind its rules, and any one of them can invalidate a result. `[]`
  invalidates nothing, and `[{}]` everything. If a change's `affects` names values for a factor in
  the rule's `narrowed_by`, the rule spares the results with that factor's other values.

Matrices have no quota and are never deleted, so the server's memory is their limit. A thousand
revisions of an ordinary one take about 22 MB. But the largest, at 1 MiB of JSON, takes about 15 MB
for each revision, and a 1 GB server holds only about 43 of those. Saving more then gets 507 or 503,
until you restart it with more memory, as in `STET_MEMORY=2G`.

## A plan
Send each result with an `outcome` of `passed` or `failed`. The plan's `summary` has its
`bench_hours` and its counts of tests and pairs, and its `details` list each required pair once:
- `tests`: each `configuration` to run, its `hours`, and the `pairs` that it's the first to cover.
- `results`: each earlier result's `pairs` and `verdict`. Only a `valid` one counts. The others are
  `failed`, `not_in_matrix`, `forbidden`, `invalidated` (`invalidated_by` is a position in
  `changes`), and `contradicted` by a failure of the same configuration.
- `unresolved`: each remaining `pair` and its `reason`. It's itself `forbidden`, or `impossible` to
  complete without a forbidden combination, or the search gave up at its `search_limit`.

## Routes
The roles are `engineer`, `lead` and `admin`, and each may do all that the ones before it may.

| Route | Who | What |
|-|-|-|
| `POST /login` | anyone | Takes `name` and `password`, and returns a `token` |
| `POST /logout`, `PUT /me/password` | engineer | The second takes `old_password` and `new_password` |
| `GET /matrices`, `/matrices/:id`, `/matrices/:id/revisions/:number` | engineer | Lists or shows matrices |
| `POST /matrices` | lead | Saves a matrix, as revision 1 |
| `PUT /matrices/:id/revisions/:number` | lead | Adds the next revision. Another number gets 409 |
| `POST /matrices/:id/plans` | engineer | Makes and saves a plan, for the latest revision |
| `GET /matrices/:id/plans`, `/matrices/:id/plans/:plan_id` | engineer | Lists plans, newest first, or shows one |
| `DELETE /matrices/:id/plans/:plan_id` | its author, or a lead | Deletes a plan |
| `GET /members`, `POST /members` | admin | The second takes `name`, `password` and `role` |
| `PUT /members/:id/role`, `DELETE /members/:id` | admin | The first takes `role` |
| `GET /healthz` | anyone | Says that the server is up |

Lists of matrices and plans take `?limit=` and `?from=`, which is the last page's `next`. Send an
`idempotency-key` header to retry a write safely.

## Admins
An admin may remove any other member or give them any role, even the admin made from `ADMIN_NAME`. It
applies at once, to the tokens that they already hold, and their saved work keeps their name. An
admin can't remove themselves or set their own role, so there's always at least one. The accounts
that an admin added stay when they leave, so look through `GET /members` then.

**One admin can lock out all the others.** The way back is to start the server with a new
`ADMIN_NAME` and its `ADMIN_PASSWORD`. That adds an admin, who can remove any other. The name has to
be one that no member has, and that has never been `ADMIN_NAME`: a restart with the same one doesn't
bring that admin back or promote them.

## What's checked
**Proved** of every report that `Report.new` returns, in the names that you write and read. These
are stated in src/promises.stet, in the words of src/terms.stet:
- Each required pair is listed exactly once, under a result, under a test or as unresolved. No other
  pair is listed.
- Every planned test has a value for each factor, and no forbidden combination.
- Each result is shown as it was sent, with the first verdict above that fits it. `invalidated_by`
  is the first change that invalidates it.
- Only a `valid` result carries pairs. A pair goes to the first valid result that has it.
- Every test has at least one justifying pair. Each is in that test, and isn't in a valid result or
  an earlier test.
- An unresolved pair is in no valid result or planned test. It's called `forbidden` exactly when
  it's a forbidden combination by itself, and `impossible` only if no allowed configuration has it.
- A pair never gets `search_limit` if each of the other factors has a value that no forbidden
  combination names. So if nothing is forbidden, nothing is unresolved. Of the planner in src/core,
  it's also proved that `search_limit` takes a real dead end: a choice of values that isn't
  forbidden, but leaves some factor with none.
- A test's hours are the base hours plus those of its values, and `bench_hours` is their sum. The
  summary's counts are those of the details, and its three kinds of pair add up to `required_pairs`.

Once its JSON has been read, a matrix fails validation exactly when it uses a name that it doesn't
have, or has over 300 values. A proposal for a valid matrix is refused a report exactly when a
change uses an unknown name, or two results share an id.

**Proved** of every route, trusting the store's library and the role that it reports: only a lead or
an admin adds a revision, its number skips none, and none is edited or removed. A saved plan is never
edited, has whoever saved it as its author, names its matrix's latest revision when it's saved, and
is deleted only by its author, a lead or an admin. The two routes that save a matrix save only a
valid one.

**Proved** of the routes for accounts: a member is added, removed or given a role only after the same
write has found that its caller is an admin, and the member who is removed or given a role is never
the caller. That an admin is always left follows if the library makes writes one at a time, and edits
only the member that it's given. That part is only tested, as is `ADMIN_NAME`.

**Where the proofs stop.** Those of a report start from a matrix and a proposal that have been read
from JSON, and end before it's written as JSON. They say nothing about a request that panics, or runs
out of time or memory. Where there's a dead end, they don't say how hard the search tries, so a pair
that could be tested may get `search_limit`.

**Checked on every write:** that a member's plans fit their quota.

**Only tested:** reading and writing JSON; that a route plans from the right revision, and saves and
sends that report; that the search plans every testable pair of full-size matrices whose rules tie
factors into families, and gives up in time on hard ones of up to ten factors; that plans are compact
(a greedy plan isn't always the smallest); sign-in, and that a removal or a new role applies at once;
and races, crashes and retries. Reports, and the server's own replies, are compared with a model that
lists every configuration of small random matrices.
