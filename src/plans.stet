// The routes for retest plans.
import error
import format { Flat }
import json { Json, RawJson }
import server/http { Created, Reply, Request, Response, SignedIn }
import server/saved_state { Tx }
import server/verbs { Verbs }
import ./access { Author }
import ./definition { Definition, Selection }
import ./history { History }
import ./paging
import ./proposal { Proposal }
import ./report { Report, Summary }
import ./state { database, HistorySize, SavedPlan, State }

pub fn add_routes(edit router: http.Router<Text>) {
  router.read("GET /matrices/:id/plans", list)
  router.read("GET /matrices/:id/plans/:plan_id", show)
  router.write("DELETE /matrices/:id/plans/:plan_id", delete)
  router.with(http.Options { max_body: 8 << 20, cpu: 2s, time_limit: 60s }, group => {
    group.write("POST /matrices/:id/plans", create)
  })
}

data Heading is Json {
  id: Text,
  title: Text,
  revision: Int,
  adopted_changes: Int?,
  author: Author,
  saved_at: Moment,
  summary: Summary,
}

fn heading(id: Str, plan: SavedPlan) -> Heading {
  SavedPlan { title, revision, adopted_changes, author, saved_at, summary, .. } = plan
  Heading { id, title, revision, adopted_changes, author, saved_at, summary }
}

data PlanView is Json { heading: Flat<Heading>, details: RawJson }

fn view(id: Str, plan: SavedPlan) -> PlanView {
  details = RawJson.read_json(plan.details_json) else panic("a plan's details are saved as JSON")
  PlanView { heading: Flat(heading(id, plan)), details }
}

// Planning can take seconds, so it's done before the change, which other writers would wait for.
fn create(caller: SignedIn<Text>, request: Request, id: Str, take proposal: Proposal) -> Response {
  proposal.validate()
  (title, unavailable) = (copy proposal.title, copy proposal.unavailable)
  (basis, history) = read_basis(request, id, proposal)
  attempt = request.compute(() => attempt_plan(basis.definition, history, unavailable))

  // A retry skips the change, and so gets its saved plan even if its proposal is now refused.
  database.write(request, caller, (state, tx) => match attempt {
    :refused(refusal) => fail refusal
    :made(made) => {
      basis.check_is_current(state, id)
      save(edit state, edit tx, id, title, basis, made)
    }
  })
}

// What a plan is made from, apart from the history itself. That can take 80 MB, so it has to be
// freed before the plan is saved, or the largest plans would run out of memory.
data Basis {
  revision: Int,
  definition: Frozen<Definition>,
  history_size: HistorySize?,  // This is none if the history is the proposal's own.
}

fn read_basis(request: Request, id: Str, take proposal: Proposal) -> (Basis, History) {
  (revision, definition, recorded) = database.read(request, state => {
    number = state.latest_revision(id)
    recorded = if proposal.from_history {
      some((state.history(id), state.history_size(id)))
    } else {
      none
    }

    (number, state.revision(id, number).definition, recorded)
  })

  match take recorded {
    some((saved, history_size)) => {
      history = History { ..saved, proposed: proposal.changes }
      (Basis { revision, definition, history_size }, history)
    }
    none => (Basis { revision, definition, history_size: none }, History.of(proposal))
  }
}

data Made { summary: Summary, details_json: Text }
type Attempt = made(Made) | refused(error.Error)

fn attempt_plan(definition: Definition, history: History, unavailable: Selection) -> Attempt {
  report = Report(definition, history, unavailable) catch refusal { return :refused(refusal) }
  :made(Made { summary: report.summary, details_json: json.encode(report.details) })
}

// While the plan was being made, a lead may have forbidden one of its tests, or a result that it
// counts may have stopped counting.
fn Basis.check_is_current(self, state: State, id: Str) {
  if state.latest_revision(id) != @revision {
    fail error.conflict("the matrix was revised meanwhile, so try again", code: "matrix_revised")
  }

  if @history_size is some(size) and state.history_size(id) != size {
    fail error.conflict("the history changed meanwhile, so try again", code: "history_changed")
  }
}

fn save(edit state: State, edit tx: Tx, id: Str, title: Str, basis: Basis, made: Made) -> Response {
  plan_id = tx.new_id()
  plan = SavedPlan {
    title,
    revision: basis.revision,
    author: access.author_of(tx),
    saved_at: tx.now,
    summary: made.summary,
    details_json: made.details_json,
    adopted_changes: basis.history_size?.changes,
  }

  state.plans.insert((id, plan_id), plan)
  Created(view(plan_id, plan)).respond()
}

fn show(_: SignedIn<Text>, request: Request, id: Str, plan_id: Str) -> PlanView {
  database.read(request, state => view(plan_id, error.found(state.plans.get((id, plan_id)))))
}

fn list(
  _: SignedIn<Text>,
  request: Request,
  id: Str,
  wanted: paging.Wanted,
) -> paging.Page<Heading> {
  database.read(request, state => {
    state.check_matrix_exists(id)
    newest_first = state.plans.all().under(id).reversed()
    wanted.page_of(newest_first, ((_, plan_id), plan) => some(heading(plan_id, plan)))
  })
}

fn delete(caller: SignedIn<Text>, request: Request, id: Str, plan_id: Str) -> Response {
  database.write(request, caller, (state, tx) => {
    plan = error.found(state.plans.get((id, plan_id)))
    if not access.may_delete(tx, plan.author) {
      fail error.forbidden("only its author or a lead may delete a plan")
    }

    state.plans.remove((id, plan_id))
    http.empty(204)
  })
}
