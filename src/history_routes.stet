// The routes for a matrix's history, and the status that follows from it.
import error
import format { Flat }
import json { Json }
import server/http { Created, Reply, Request, Response, SignedIn }
import server/verbs { Verbs }
import ./access { Author, Lead }
import ./definition { Definition, Name, Selection, invalid }
import ./paging
import ./proposal { NamedChange, NamedResult, Title }
import ./state { database, SavedChange, SavedResult, Withdrawal }
import ./status { Status }

const max_changes = 1_000
const max_results = 10_000

pub fn add_routes(edit router: http.Router<Text>) {
  router.read("GET /matrices/:id/changes", list_changes)
  router.read("GET /matrices/:id/results", list_results)
  router.read("GET /matrices/:id/withdrawals", list_withdrawals)
  router.write("POST /matrices/:id/withdrawals", withdraw)
  router.with(http.Options { max_body: 1 << 20 }, group => {
    group.write("POST /matrices/:id/changes", adopt)
  })

  router.with(http.Options { max_body: 8 << 20, cpu: 2s }, group => {
    group.write("POST /matrices/:id/results", record)
  })

  router.with(http.Options { cpu: 2s, time_limit: 60s }, group => {
    group.read("GET /matrices/:id/status", show_status)
  })
}

data NewChange is Json { title: Title, kind: Name, affects: Selection = Map() }

data ChangeView is Json {
  number: Int,
  title: Text,
  kind: Text,
  affects: Selection,
  author: Author,
  saved_at: Moment,
}

fn change_view(number: Int, saved: SavedChange) -> ChangeView {
  SavedChange { title, change, author, saved_at, .. } = saved
  ChangeView { number, title, kind: change.kind, affects: change.affects, author, saved_at }
}

fn adopt(lead: Lead, request: Request, id: Str, new: NewChange) -> Response {
  database.write(request, lead.caller, (state, tx) => {
    // The route has tested the role too, but it's the one in the change that the rules go by.
    if not access.is_lead(tx) { fail error.forbidden() }
    revision = state.latest_revision(id)
    definition = state.revision(id, revision).definition
    _ = definition.rules(new.kind, "kind")
    _ = definition.conditions(new.affects, "affects")

    number = state.changes.count_under(id) + 1
    if number > max_changes {
      fail error.conflict("a matrix holds {max_changes} changes", code: "history_full")
    }

    saved = SavedChange {
      title: new.title,
      change: Frozen.of(NamedChange { kind: new.kind, affects: new.affects }),
      revision,
      author: access.author_of(tx),
      saved_at: tx.now,
    }

    state.changes.insert((id, number), saved)
    Created(change_view(number, saved)).respond()
  })
}

fn list_changes(
  _: SignedIn<Text>,
  request: Request,
  id: Str,
  wanted: paging.Wanted,
) -> paging.Page<ChangeView> {
  database.read(request, state => {
    state.check_matrix_exists(id)
    wanted.page_of(state.changes.all().under(id), ((_, number), saved) => {
      some(change_view(number, saved))
    })
  })
}

type BatchResults = List<NamedResult> where 1 <= it.size <= 10_000

// `after_change` has no default, since a long test may finish after the next change is adopted.
data Batch is Json { results: BatchResults, after_change: Size }

// Fails with 400, and the field that's at fault, unless a matrix with this many adopted changes
// could have such results.
fn Batch.validate(self, definition: Definition, adopted: Int) {
  if @after_change > adopted { fail invalid("after_change", "hasn't been adopted") }
  proposal.check_ids(@results.map(sent => sent.id))
  for at, sent in @results {
    if definition.configuration(sent.configuration) is none {
      fail invalid("results[{at}].configuration", "isn't one of this matrix's configurations")
    }
  }
}

// This doesn't repeat the results, so that it's always small enough to keep for a retry.
data Receipt is Json { recorded: Int }

fn record(caller: SignedIn<Text>, request: Request, id: Str, batch: Batch) -> Response {
  database.write(request, caller, (state, tx) => {
    definition = state.revision(id, state.latest_revision(id)).definition
    batch.validate(definition, state.changes.count_under(id))
    if batch.results.find_where(sent => state.is_recorded(id, sent.id)) is some(at) {
      duplicate = error.conflict("has already been recorded", code: "duplicate_result")
      fail error.with_field(duplicate, "results[{at}].id")
    }

    count = state.results.count_under(id)
    if count + batch.results.size > max_results {
      fail error.conflict("a matrix holds {max_results} results", code: "history_full")
    }

    author = access.author_of(tx)
    for at, sent in batch.results {
      saved = SavedResult { sent, after_change: batch.after_change, author, saved_at: tx.now }
      state.results.insert((id, count + at + 1), saved)
    }

    Created(Receipt { recorded: batch.results.size }).respond()
  })
}

data ResultView is Json {
  sent: Flat<NamedResult>,
  after_change: Int,
  author: Author,
  saved_at: Moment,
}

fn list_results(
  _: SignedIn<Text>,
  request: Request,
  id: Str,
  wanted: paging.Wanted,
) -> paging.Page<ResultView> {
  database.read(request, state => {
    state.check_matrix_exists(id)
    wanted.page_of(state.results.all().under(id), (_, saved) => {
      SavedResult { sent, after_change, author, saved_at } = saved
      some(ResultView { sent: Flat(sent), after_change, author, saved_at })
    })
  })
}

type Reason = Text where 1 <= it.size <= 500

data NewWithdrawal { result_id: Name, reason: Reason }
NewWithdrawal is Json { result_id as "result" }

data WithdrawalView { result_id: Text, reason: Text, author: Author, saved_at: Moment }
WithdrawalView is Json { result_id as "result" }

fn withdrawal_view(withdrawal: Withdrawal) -> WithdrawalView {
  Withdrawal { result_id, reason, author, saved_at } = withdrawal
  WithdrawalView { result_id, reason, author, saved_at }
}

fn withdraw(lead: Lead, request: Request, id: Str, new: NewWithdrawal) -> Response {
  database.write(request, lead.caller, (state, tx) => {
    if not access.is_lead(tx) { fail error.forbidden() }
    if not state.is_recorded(id, new.result_id) { fail error.not_found() }
    if state.is_withdrawn(id, new.result_id) {
      fail error.conflict("that result has already been withdrawn", code: "already_withdrawn")
    }

    withdrawal = Withdrawal {
      result_id: new.result_id,
      reason: new.reason,
      author: access.author_of(tx),
      saved_at: tx.now,
    }

    state.withdrawals.insert((id, state.withdrawals.count_under(id) + 1), withdrawal)
    Created(withdrawal_view(withdrawal)).respond()
  })
}

fn list_withdrawals(
  _: SignedIn<Text>,
  request: Request,
  id: Str,
  wanted: paging.Wanted,
) -> paging.Page<WithdrawalView> {
  database.read(request, state => {
    state.check_matrix_exists(id)
    wanted.page_of(state.withdrawals.all().under(id), (_, withdrawal) => {
      some(withdrawal_view(withdrawal))
    })
  })
}

data StatusView is Json { revision: Int, adopted_changes: Int, status: Flat<Status> }

fn show_status(_: SignedIn<Text>, request: Request, id: Str) -> StatusView {
  database.read(request, state => {
    (revision, history) = (state.latest_revision(id), state.history(id))
    status = Status(state.revision(id, revision).definition, history)
    StatusView { revision, adopted_changes: history.adopted.size, status: Flat(status) }
  })
}
