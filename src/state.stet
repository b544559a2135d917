// The stored data, and the rules that it follows. Everyone who is signed in may read all of it.
part state_rules

import error
import server/saved_state { Tx }
import server/store
import ./access { Author }
import ./definition { Definition }
import ./history { Adopted, History, PastResult }
import ./proposal { NamedChange, NamedResult }
import ./report { Summary }

// The definition is shared by the adopted changes that go by its rules, since it can be large.
pub data Revision { definition: Frozen<Definition>, author: Author, saved_at: Moment }

// The details are kept as they were sent, so a plan reads the same whatever is released later.
pub data SavedPlan {
  title: Text,
  revision: Int,
  author: Author,
  saved_at: Moment,
  summary: Summary,
  details_json: Text,
  adopted_changes: Int? = none,  // Only a plan from history has this.
}

pub data PlanIndexes { bytes_by_author: store.Index<Text> }

pub PlanIndexes is store.Indexes<(Text, Text), SavedPlan> {
  fn add_keys(edit self, _key: (Text, Text), plan: SavedPlan) {
    // The rest of the row is counted as 1 KB.
    @bytes_by_author.add_amount(plan.author.id, plan.details_json.size + 1_024)
  }
}

pub data SavedChange {
  title: Text,
  change: Frozen<NamedChange>,
  revision: Int,  // The one that has its kind's rules, which was the latest when it was adopted.
  author: Author,
  saved_at: Moment,
}

pub data SavedResult { sent: NamedResult, after_change: Size, author: Author, saved_at: Moment }

pub data ResultIndexes { id: store.Index<(Text, Text)> }

pub ResultIndexes is store.Indexes<(Text, Int), SavedResult> {
  fn add_keys(edit self, key: (Text, Int), saved: SavedResult) {
    @id.add_unique((key.0, saved.sent.id))
  }
}

pub data Withdrawal { result_id: Text, reason: Text, author: Author, saved_at: Moment }

pub data WithdrawalIndexes { result_id: store.Index<(Text, Text)> }

pub WithdrawalIndexes is store.Indexes<(Text, Int), Withdrawal> {
  fn add_keys(edit self, key: (Text, Int), withdrawal: Withdrawal) {
    @result_id.add_unique((key.0, withdrawal.result_id))
  }
}

pub type State {
  // By the matrix's id and the revision's number, which counts from 1.
  pub revisions: store.Table<(Text, Int), Revision> = store.Table(),
  // By the matrix's id and the plan's.
  pub plans: store.Table<(Text, Text), SavedPlan, store.InMemory, PlanIndexes> = store.Table(),
  // A matrix's history is by its id and a number that counts from 1, in the order of saving.
  pub changes: store.Table<(Text, Int), SavedChange> = store.Table(),
  pub results: store.Table<(Text, Int), SavedResult, store.InMemory, ResultIndexes> = store.Table(),
  pub withdrawals: store.Table<(Text, Int), Withdrawal, store.InMemory, WithdrawalIndexes> =
    store.Table(),
}

pub State is store.Tables

pub const database = saved_state.Database<State>.new()

// Fails with 404 if there's no such matrix, which would otherwise look like one with empty lists.
pub fn State.check_matrix_exists(self, matrix_id: Str) {
  if @revisions.count_under(matrix_id) == 0 { fail error.not_found() }
}

// The number of a matrix's latest revision. Fails with 404 if there's no such matrix.
pub fn State.latest_revision(self, matrix_id: Str) -> Int {
  @check_matrix_exists(matrix_id)
  @revisions.count_under(matrix_id)
}

pub fn State.revision(self, matrix_id: Str, number: Int) -> Revision {
  error.found(@revisions.get((matrix_id, number)))
}

pub fn State.is_recorded(self, matrix_id: Str, result_id: Str) -> Bool {
  @results.count_by(it => it.id, (matrix_id, result_id)) > 0
}

pub fn State.is_withdrawn(self, matrix_id: Str, result_id: Str) -> Bool {
  @withdrawals.count_by(it => it.result_id, (matrix_id, result_id)) > 0
}

pub fn State.history(self, matrix_id: Str) -> History {
  adopted = @changes.all().under(matrix_id).values().map(saved => {
    revision = @revisions.get((matrix_id, saved.revision)) else panic("no revision is removed")
    Adopted { change: saved.change, definition: revision.definition }
  })

  results = @results.all().under(matrix_id).map(row => row.read(saved => PastResult {
    id: saved.sent.id,
    configuration: saved.sent.configuration,
    outcome: saved.sent.outcome,
    after_change: saved.after_change,
    is_withdrawn: @is_withdrawn(matrix_id, saved.sent.id),
  }))

  History { adopted, results }
}

// A history only grows, so it has changed exactly if these counts have.
pub data HistorySize { changes: Int, results: Int, withdrawals: Int }

pub fn State.history_size(self, matrix_id: Str) -> HistorySize {
  HistorySize {
    changes: @changes.count_under(matrix_id),
    results: @results.count_under(matrix_id),
    withdrawals: @withdrawals.count_under(matrix_id),
  }
}

pub State is saved_state.Stored {
  keeps_members = true

  // This only lists the rules, which are in state_rules.stet. Each `proved require` has to stay in
  // this body, or it wouldn't be the routes that have to prove it.
  fn rules(before: State, after: State, edit tx: Tx) {
    // A new table won't compile until it's listed here, as a reminder to give it rules.
    State { revisions: _, plans: _, changes: _, results: _, withdrawals: _ } = after

    revisions_fixed = are_revisions_fixed(before, after)
    kept_revisions_fixed = tx.keeps_rule("a revision is never edited or removed", revisions_fixed)
    proved require kept_revisions_fixed

    by_lead = is_revised_by_lead(before, after, tx)
    kept_by_lead = tx.keeps_rule("only a lead changes a matrix", by_lead)
    proved require kept_by_lead

    in_turn = is_revised_in_turn(before, after)
    kept_in_turn = tx.keeps_rule("a new revision takes the next number", in_turn)
    proved require kept_in_turn

    own_name = is_saved_by_author(before, after, tx)
    kept_own_name = tx.keeps_rule("a plan's author is whoever saves it", own_name)
    proved require kept_own_name

    plans_fixed = are_plans_fixed(before, after)
    kept_plans_fixed = tx.keeps_rule("a plan is never edited", plans_fixed)
    proved require kept_plans_fixed

    by_author_or_lead = is_deleted_by_author_or_lead(before, after, tx)
    kept_by_author_or_lead =
      tx.keeps_rule("only its author or a lead deletes a plan", by_author_or_lead)
    proved require kept_by_author_or_lead

    up_to_date = follows_latest_revision(before, after)
    kept_up_to_date = tx.keeps_rule("a new plan is for its matrix's latest revision", up_to_date)
    proved require kept_up_to_date

    no_change_missed = follows_latest_change(before, after)
    kept_no_change_missed =
      tx.keeps_rule("a new plan from history follows its latest change", no_change_missed)
    proved require kept_no_change_missed

    history_fixed = is_history_fixed(before, after)
    kept_history_fixed = tx.keeps_rule("a history is never edited or removed", history_fixed)
    proved require kept_history_fixed

    lead_decides = is_decided_by_lead(before, after, tx)
    kept_lead_decides = tx.keeps_rule("only a lead adopts or withdraws", lead_decides)
    proved require kept_lead_decides

    adopted_in_turn = is_adopted_in_turn(before, after)
    kept_adopted_in_turn =
      tx.keeps_rule("a change takes the next number, and the latest rules", adopted_in_turn)
    proved require kept_adopted_in_turn

    not_ahead = is_no_result_ahead(before, after)
    kept_not_ahead = tx.keeps_rule("a result's last change has been adopted", not_ahead)
    proved require kept_not_ahead

    guard_plan_quota(before, after, edit tx)
  }
}
