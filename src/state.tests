// These tests break each rule in `State.rules` on purpose, which the routes never do.
import json
import ./access { Role }
import ./atlas { atlas }

const eli = Author { id: "eli", name: "Eli" }

fn revision_of(definition: Str) -> Revision {
  Revision {
    definition: Frozen.of(json.decode<Definition>(definition)),
    author: eli,
    saved_at: Moment.epoch(),
  }
}

fn plan_for(revision: Int, take details_json: Text = "null") -> SavedPlan {
  summary = Summary {
    tests: 0,
    bench_hours: 0,
    required_pairs: 0,
    covered_pairs: 0,
    planned_pairs: 0,
    unresolved_pairs: 0,
  }

  SavedPlan { title: "Fix", revision, author: eli, saved_at: Moment.epoch(), summary, details_json }
}

fn change_for(revision: Int) -> SavedChange {
  change = Frozen.of(NamedChange { kind: "label" })
  SavedChange { title: "New label", change, revision, author: eli, saved_at: Moment.epoch() }
}

fn result_after(after_change: Size, id: Str) -> SavedResult {
  sent = NamedResult { id, configuration: Map(), outcome: :passed }
  SavedResult { sent, after_change, author: eli, saved_at: Moment.epoch() }
}

fn withdrawal_of(result_id: Str) -> Withdrawal {
  Withdrawal { result_id, reason: "Loose cable", author: eli, saved_at: Moment.epoch() }
}

// Whether the rules allow this edit to a State with two revisions of "m", Eli's plan "p", and one
// row in each table of its history.
fn is_allowed(user_id: Str, role: Role, make_edit: fn(edit State)) -> Bool {
  var before = State {}
  for number in 1..=2 { before.revisions.insert(("m", number), revision_of(atlas)) }
  before.plans.insert(("m", "p"), plan_for(2))
  before.changes.insert(("m", 1), change_for(1))
  before.results.insert(("m", 1), result_after(0, "a"))
  before.withdrawals.insert(("m", 1), withdrawal_of("a"))

  var after = copy before, tx = saved_state.fake_tx(user_id, Moment.epoch(), role.rank)
  make_edit(edit after)
  saved_state.run_rules(before, after, edit tx)
  tx.broken_rule is none
}

test "only a lead adds a revision, and nobody edits or removes one" {
  renamed = revision_of(atlas.replace("Atlas", "Borealis"))
  expect is_allowed("lena", :lead, state => state.revisions.put(("m", 3), renamed))
  expect not is_allowed("eli", :engineer, state => state.revisions.put(("m", 3), renamed))
  expect not is_allowed("ada", :admin, state => state.revisions.put(("m", 2), renamed))
  expect not is_allowed("ada", :admin, state => state.revisions.remove(("m", 2)))
}

test "a plan is saved for the latest revision, and is never edited" {
  expect is_allowed("eli", :engineer, state => state.plans.put(("m", "q"), plan_for(2)))
  expect not is_allowed("eli", :engineer, state => state.plans.put(("m", "q"), plan_for(1)))
  expect not is_allowed("eli", :admin, state => state.plans.put(("m", "p"), plan_for(2, "[]")))
}

test "a plan from history is saved only if no change has been adopted since" {
  for count in [0, 1] {
    plan = SavedPlan { ..plan_for(2), adopted_changes: count }
    expect is_allowed("eli", :engineer, state => state.plans.put(("m", "q"), plan)) == (count == 1)
  }
}

test "a revision's number can't skip one" {
  for key in [("m", 4), ("m", 0), ("new", 2)] {
    expect not is_allowed("lena", :lead, state => state.revisions.put(key, revision_of(atlas)))
  }
}

test "nobody saves a plan in another member's name" {
  expect not is_allowed("ada", :admin, state => state.plans.put(("m", "q"), plan_for(2)))
}

test "another engineer can't delete a plan" {
  expect is_allowed("eli", :engineer, state => state.plans.remove(("m", "p")))
  expect not is_allowed("eva", :engineer, state => state.plans.remove(("m", "p")))
}

test "a member's plans have to fit their quota" {
  expect is_allowed("eli", :engineer, state => {
    state.plans.put(("m", "q"), plan_for(2, " ".repeat(1 << 20).repeat(255)))
  })

  expect not is_allowed("eli", :engineer, state => {
    state.plans.put(("m", "q"), plan_for(2, " ".repeat(1 << 20).repeat(256)))
  })
}

test "only a lead adopts a change, in turn and by the latest revision" {
  expect is_allowed("lena", :lead, state => state.changes.put(("m", 2), change_for(2)))
  expect not is_allowed("eli", :engineer, state => state.changes.put(("m", 2), change_for(2)))
  expect not is_allowed("lena", :lead, state => state.changes.put(("m", 3), change_for(2)))
  expect not is_allowed("lena", :lead, state => state.changes.put(("m", 2), change_for(1)))
}

test "a result can't be from after a change that hasn't been adopted" {
  expect is_allowed("eli", :engineer, state => state.results.put(("m", 2), result_after(1, "b")))
  expect not is_allowed("eli", :admin, state => state.results.put(("m", 2), result_after(2, "b")))
}

test "only a lead withdraws a result" {
  second = withdrawal_of("b")
  expect is_allowed("lena", :lead, state => state.withdrawals.put(("m", 2), second))
  expect not is_allowed("eli", :engineer, state => state.withdrawals.put(("m", 2), second))
}

test "nobody edits or removes any of a history" {
  expect not is_allowed("ada", :admin, state => state.changes.put(("m", 1), change_for(2)))
  expect not is_allowed("ada", :admin, state => state.changes.remove(("m", 1)))
  expect not is_allowed("ada", :admin, state => state.results.put(("m", 1), result_after(1, "a")))
  expect not is_allowed("ada", :admin, state => state.results.remove(("m", 1)))
  expect not is_allowed("ada", :admin, state => state.withdrawals.put(("m", 1), withdrawal_of("b")))
  expect not is_allowed("ada", :admin, state => state.withdrawals.remove(("m", 1)))
}
