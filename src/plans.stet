// The routes for retest plans.
import error
import format { Flat }
import json { Json, RawJson }
import server/http { Created, Reply, Request, Response, SignedIn }
import server/verbs { Verbs }
import ./access { Author }
import ./history { History }
import ./paging
import ./proposal { Proposal }
import ./report { Report, Summary }
import ./state { database, SavedPlan }

pub fn add_routes(edit router: http.Router<Text>) {
  router.read("GET /matrices/:id/plans", list)
  router.read("GET /matrices/:id/plans/:plan_id", show)
  router.write("DELETE /matrices/:id/plans/:plan_id", delete)
  router.with(http.Options { max_body: 8 << 20, cpu: 2s, time_limit: 60s }, group => {
    group.write("POST /matrices/:id/plans", create)
  })
}

data Heading is Json {
  id: Text,
  title: Text,
  revision: Int,
  adopted_changes: Int?,
  author: Author,
  saved_at: Moment,
  summary: Summary,
}

fn heading(id: Str, plan: SavedPlan) -> Heading {
  SavedPlan { title, revision, adopted_changes, author, saved_at, summary, .. } = plan
  Heading { id, title, revision, adopted_changes, author, saved_at, summary }
}

data PlanView is Json { heading: Flat<Heading>, details: RawJson }

fn view(id: Str, plan: SavedPlan) -> PlanView {
  details = RawJson.read_json(plan.details_json) else panic("a plan's details are saved as JSON")
  PlanView { heading: Flat(heading(id, plan)), details }
}

type Attempt = made(summary: Summary, details_json: Text) | refused(error.Error)

// Planning can take seconds, so it's done before the change, which other writers would wait for.
fn create(caller: SignedIn<Text>, request: Request, id: Str, take proposal: Proposal) -> Response {
  proposal.validate()
  (title, from_history, unavailable) =
    (copy proposal.title, proposal.from_history, copy proposal.unavailable)
  (revision, definition, recorded, history_size) = database.read(request, state => {
    number = state.latest_revision(id)
    recorded = if from_history { some(state.history(id)) } else { none }
    (number, state.revision(id, number).definition, recorded, state.history_size(id))
  })

  history = match take recorded {
    some(saved) => History { ..saved, proposed: proposal.changes }
    none => History.of(proposal)
  }

  attempt = request.compute(() => {
    report = Report(definition, history, unavailable) catch refusal {
      return Attempt.refused(refusal)
    }

    Attempt.made(report.summary, json.encode(report.details))
  })

  database.write(request, caller, (state, tx) => {
    // A retry skips this function, and so gets its saved plan even if its proposal no longer fits.
    (summary, details_json) = match attempt {
      :made(summary, details_json) => (summary, details_json[..])
      :refused(refusal) => fail refusal
    }

    // A lead may just have forbidden something that's in the plan.
    if state.latest_revision(id) != revision {
      fail error.conflict("the matrix was revised meanwhile, so try again", code: "matrix_revised")
    }

    if from_history and state.history_size(id) != history_size {
      fail error.conflict("the history changed meanwhile, so try again", code: "history_changed")
    }

    plan_id = tx.new_id()
    plan = SavedPlan {
      title,
      revision,
      author: access.author_of(tx),
      saved_at: tx.now,
      summary,
      details_json,
      adopted_changes: if from_history { history_size.changes } else { none },
    }

    state.plans.insert((id, plan_id), plan)
    Created(view(plan_id, plan)).respond()
  })
}

fn show(_: SignedIn<Text>, request: Request, id: Str, plan_id: Str) -> PlanView {
  database.read(request, state => view(plan_id, error.found(state.plans.get((id, plan_id)))))
}

fn list(
  _: SignedIn<Text>,
  request: Request,
  id: Str,
  wanted: paging.Wanted,
) -> paging.Page<Heading> {
  database.read(request, state => {
    state.check_matrix_exists(id)
    newest_first = state.plans.all().under(id).reversed()
    wanted.page_of(newest_first, ((_, plan_id), plan) => some(heading(plan_id, plan)))
  })
}

fn delete(caller: SignedIn<Text>, request: Request, id: Str, plan_id: Str) -> Response {
  database.write(request, caller, (state, tx) => {
    plan = error.found(state.plans.get((id, plan_id)))
    if not access.may_delete(tx, plan.author) {
      fail error.forbidden("only its author or a lead may delete a plan")
    }

    state.plans.remove((id, plan_id))
    http.empty(204)
  })
}
