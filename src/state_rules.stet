// A function for each rule in `State.rules`: first on revisions, then plans, and then histories.
part of state

const max_plan_bytes_per_member = 256 << 20

fn are_revisions_fixed(before: State, after: State) -> Bool {
  after.revisions.all_old_rows(before.revisions, _ => false)
}

fn is_revised_by_lead(before: State, after: State, tx: Tx) -> Bool {
  after.revisions.all_changes(before.revisions, (_, _, _) => access.is_lead(tx))
}

// So a matrix's count of revisions is the number of its latest. Only a new matrix can be given a
// revision 1, since none is ever replaced.
fn is_revised_in_turn(before: State, after: State) -> Bool {
  after.revisions.all_changes(before.revisions, ((matrix_id, number), _, _) => {
    number == 1 or number == before.revisions.count_under(matrix_id) + 1
  })
}

// The quota and the right to delete both go by the author.
fn is_saved_by_author(before: State, after: State, tx: Tx) -> Bool {
  after.plans.all_new_values(before.plans, plan => plan.author.id, id => id == tx.user_id)
}

fn are_plans_fixed(before: State, after: State) -> Bool {
  after.plans.all_changes(before.plans, (_, was, now) => was is none or now is none)
}

fn is_deleted_by_author_or_lead(before: State, after: State, tx: Tx) -> Bool {
  after.plans.all_old_rows(before.plans, plan => access.may_delete(tx, plan.author))
}

fn follows_latest_revision(before: State, after: State) -> Bool {
  after.plans.all_changes(before.plans, ((matrix_id, _), _, now) => {
    if now is some(plan) { plan.revision == after.revisions.count_under(matrix_id) } else { true }
  })
}

fn follows_latest_change(before: State, after: State) -> Bool {
  after.plans.all_changes(before.plans, ((matrix_id, _), _, now) => {
    if now is some(plan) and plan.adopted_changes is some(count) {
      count == after.changes.count_under(matrix_id)
    } else {
      true
    }
  })
}

fn State.plan_bytes(self, member_id: Str) -> Size {
  @plans.sum_by(it => it.bytes_by_author, member_id)
}

fn guard_plan_quota(before: State, after: State, edit tx: Tx) {
  used = after.plan_bytes(tx.user_id)
  tx.guard_rule(
    "a member's plans fit their quota",
    used <= max_plan_bytes_per_member or used <= before.plan_bytes(tx.user_id),
    message: "Your plans take too much space, so delete some first.",
  )
}

fn is_history_fixed(before: State, after: State) -> Bool {
  after.changes.all_old_rows(before.changes, _ => false)
    and after.results.all_old_rows(before.results, _ => false)
    and after.withdrawals.all_old_rows(before.withdrawals, _ => false)
}

fn is_decided_by_lead(before: State, after: State, tx: Tx) -> Bool {
  after.changes.all_changes(before.changes, (_, _, _) => access.is_lead(tx))
    and after.withdrawals.all_changes(before.withdrawals, (_, _, _) => access.is_lead(tx))
}

fn is_adopted_in_turn(before: State, after: State) -> Bool {
  after.changes.all_changes(before.changes, ((matrix_id, number), _, now) => {
    number == before.changes.count_under(matrix_id) + 1
      and now?.revision == after.revisions.count_under(matrix_id)
  })
}

// Or a pass could escape the changes that are adopted after it. It's inline so that its proof can
// follow the loop that records a batch.
inline fn is_no_result_ahead(before: State, after: State) -> Bool {
  after.results.all_changes(before.results, ((matrix_id, _), _, now) => {
    now is some(saved) and saved.after_change <= after.changes.count_under(matrix_id)
  })
}
