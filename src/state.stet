// The stored data, and the rules that it follows. Everyone who is signed in may read all of it.
import error
import server/saved_state { Tx }
import server/store
import ./access { Author }
import ./definition { Definition }
import ./history { Adopted, History, PastResult }
import ./proposal { NamedChange, NamedResult }
import ./report { Summary }

const max_plan_bytes_per_member = 256 << 20

// The definition is shared by the adopted changes that go by its rules, since it can be large.
pub data Revision { definition: Frozen<Definition>, author: Author, saved_at: Moment }

// The details are kept as they were sent, so a plan reads the same whatever is released later.
pub data SavedPlan {
  title: Text,
  revision: Int,
  author: Author,
  saved_at: Moment,
  summary: Summary,
  details_json: Text,
  adopted_changes: Int? = none,  // Only a plan from history has this.
}

pub data PlanIndexes { bytes_by_author: store.Index<Text> }

pub PlanIndexes is store.Indexes<(Text, Text), SavedPlan> {
  fn add_keys(edit self, _key: (Text, Text), plan: SavedPlan) {
    // The rest of the row is counted as 1 KB.
    @bytes_by_author.add_amount(plan.author.id, plan.details_json.size + 1_024)
  }
}

pub data SavedChange {
  title: Text,
  change: Frozen<NamedChange>,
  revision: Int,  // The one that has its kind's rules, which was the latest when it was adopted.
  author: Author,
  saved_at: Moment,
}

pub data SavedResult { sent: NamedResult, after_change: Size, author: Author, saved_at: Moment }

pub data ResultIndexes { id: store.Index<(Text, Text)> }

pub ResultIndexes is store.Indexes<(Text, Int), SavedResult> {
  fn add_keys(edit self, key: (Text, Int), saved: SavedResult) {
    @id.add_unique((key.0, saved.sent.id))
  }
}

pub data Withdrawal { result_id: Text, reason: Text, author: Author, saved_at: Moment }

pub data WithdrawalIndexes { result_id: store.Index<(Text, Text)> }

pub WithdrawalIndexes is store.Indexes<(Text, Int), Withdrawal> {
  fn add_keys(edit self, key: (Text, Int), withdrawal: Withdrawal) {
    @result_id.add_unique((key.0, withdrawal.result_id))
  }
}

pub type State {
  // By the matrix's id and the revision's number, which counts from 1.
  pub revisions: store.Table<(Text, Int), Revision> = store.Table(),
  // By the matrix's id and the plan's.
  pub plans: store.Table<(Text, Text), SavedPlan, store.InMemory, PlanIndexes> = store.Table(),
  // A matrix's history is by its id and a number that counts from 1, in the order of saving.
  pub changes: store.Table<(Text, Int), SavedChange> = store.Table(),
  pub results: store.Table<(Text, Int), SavedResult, store.InMemory, ResultIndexes> = store.Table(),
  pub withdrawals: store.Table<(Text, Int), Withdrawal, store.InMemory, WithdrawalIndexes> =
    store.Table(),
}

pub State is store.Tables

pub const database = saved_state.Database<State>.new()

// Fails with 404 if there's no such matrix, which would otherwise look like one with empty lists.
pub fn State.check_matrix_exists(self, matrix_id: Str) {
  if @revisions.count_under(matrix_id) == 0 { fail error.not_found() }
}

// The number of a matrix's latest revision. Fails with 404 if there's no such matrix.
pub fn State.latest_revision(self, matrix_id: Str) -> Int {
  @check_matrix_exists(matrix_id)
  @revisions.count_under(matrix_id)
}

pub fn State.revision(self, matrix_id: Str, number: Int) -> Revision {
  error.found(@revisions.get((matrix_id, number)))
}

pub fn State.is_recorded(self, matrix_id: Str, result_id: Str) -> Bool {
  @results.count_by(it => it.id, (matrix_id, result_id)) > 0
}

pub fn State.is_withdrawn(self, matrix_id: Str, result_id: Str) -> Bool {
  @withdrawals.count_by(it => it.result_id, (matrix_id, result_id)) > 0
}

pub fn State.history(self, matrix_id: Str) -> History {
  adopted = @changes.all().under(matrix_id).values().map(saved => {
    revision = @revisions.get((matrix_id, saved.revision)) else panic("no revision is removed")
    Adopted { change: saved.change, definition: revision.definition }
  })

  results = @results.all().under(matrix_id).map(row => row.read(saved => PastResult {
    id: saved.sent.id,
    configuration: saved.sent.configuration,
    outcome: saved.sent.outcome,
    after_change: saved.after_change,
    is_withdrawn: @is_withdrawn(matrix_id, saved.sent.id),
  }))

  History { adopted, results }
}

// A history only grows, so it has changed exactly if these counts have.
pub data HistorySize { changes: Int, results: Int, withdrawals: Int }

pub fn State.history_size(self, matrix_id: Str) -> HistorySize {
  HistorySize {
    changes: @changes.count_under(matrix_id),
    results: @results.count_under(matrix_id),
    withdrawals: @withdrawals.count_under(matrix_id),
  }
}

fn State.plan_bytes(self, member_id: Str) -> Size {
  @plans.sum_by(it => it.bytes_by_author, member_id)
}

pub State is saved_state.Stored {
  keeps_members = true

  fn rules(before: State, after: State, edit tx: Tx) {
    // A new table won't compile until it's listed here.
    State { revisions, plans, changes, results, withdrawals } = after

    revisions_fixed = revisions.all_old_rows(before.revisions, _ => false)
    kept_revisions_fixed = tx.keeps_rule("a revision is never edited or removed", revisions_fixed)
    proved require kept_revisions_fixed

    by_lead = revisions.all_changes(before.revisions, (_, _, _) => access.is_lead(tx))
    kept_by_lead = tx.keeps_rule("only a lead changes a matrix", by_lead)
    proved require kept_by_lead

    // So a matrix's count of revisions is the number of its latest. Only a new matrix can be
    // given a revision 1, since none is ever replaced.
    in_turn = revisions.all_changes(before.revisions, ((matrix_id, number), _, _) => {
      number == 1 or number == before.revisions.count_under(matrix_id) + 1
    })

    kept_in_turn = tx.keeps_rule("a new revision takes the next number", in_turn)
    proved require kept_in_turn

    // The quota and the right to delete both go by the author.
    own_name = plans.all_new_values(before.plans, plan => plan.author.id, id => id == tx.user_id)
    kept_own_name = tx.keeps_rule("a plan's author is whoever saves it", own_name)
    proved require kept_own_name

    plans_fixed = plans.all_changes(before.plans, (_, was, now) => was is none or now is none)
    kept_plans_fixed = tx.keeps_rule("a plan is never edited", plans_fixed)
    proved require kept_plans_fixed

    by_author_or_lead = plans.all_old_rows(before.plans, plan => access.may_delete(tx, plan.author))
    kept_by_author_or_lead =
      tx.keeps_rule("only its author or a lead deletes a plan", by_author_or_lead)
    proved require kept_by_author_or_lead

    up_to_date = plans.all_changes(before.plans, ((matrix_id, _), _, now) => {
      if now is some(plan) { plan.revision == revisions.count_under(matrix_id) } else { true }
    })

    kept_up_to_date = tx.keeps_rule("a new plan is for its matrix's latest revision", up_to_date)
    proved require kept_up_to_date

    no_change_missed = plans.all_changes(before.plans, ((matrix_id, _), _, now) => {
      if now is some(plan) and plan.adopted_changes is some(count) {
        count == changes.count_under(matrix_id)
      } else {
        true
      }
    })

    kept_no_change_missed =
      tx.keeps_rule("a new plan from history follows its latest change", no_change_missed)
    proved require kept_no_change_missed

    history_fixed = changes.all_old_rows(before.changes, _ => false)
      and results.all_old_rows(before.results, _ => false)
      and withdrawals.all_old_rows(before.withdrawals, _ => false)
    kept_history_fixed = tx.keeps_rule("a history is never edited or removed", history_fixed)
    proved require kept_history_fixed

    lead_decides = changes.all_changes(before.changes, (_, _, _) => access.is_lead(tx))
      and withdrawals.all_changes(before.withdrawals, (_, _, _) => access.is_lead(tx))
    kept_lead_decides = tx.keeps_rule("only a lead adopts or withdraws", lead_decides)
    proved require kept_lead_decides

    adopted_in_turn = changes.all_changes(before.changes, ((matrix_id, number), _, now) => {
      number == before.changes.count_under(matrix_id) + 1
        and now?.revision == revisions.count_under(matrix_id)
    })

    kept_adopted_in_turn =
      tx.keeps_rule("a change takes the next number, and the latest rules", adopted_in_turn)
    proved require kept_adopted_in_turn

    // Or a pass could escape the changes that are adopted after it.
    not_ahead = results.all_changes(before.results, ((matrix_id, _), _, now) => {
      now is some(saved) and saved.after_change <= changes.count_under(matrix_id)
    })

    kept_not_ahead = tx.keeps_rule("a result's last change has been adopted", not_ahead)
    proved require kept_not_ahead

    used = after.plan_bytes(tx.user_id)
    tx.guard_rule(
      "a member's plans fit their quota",
      used <= max_plan_bytes_per_member or used <= before.plan_bytes(tx.user_id),
      message: "Your plans take too much space, so delete some first.",
    )
  }
}
