// The routes for matrices and their revisions.
import error
import json { Json }
import server/http { Created, Reply, Request, Response, SignedIn }
import server/saved_state { Tx }
import server/verbs { Verbs }
import ./access { Author, Lead }
import ./definition { Definition }
import ./paging
import ./state { database, Revision, State }
import ./terms

pub fn add_routes(edit router: http.Router<Text>) {
  router.read("GET /matrices", list)
  router.read("GET /matrices/:id", show_latest)
  router.read("GET /matrices/:id/revisions/:number", show_revision)
  router.with(http.Options { max_body: 1 << 20 }, group => {
    group.write("POST /matrices", create)
    group.write("PUT /matrices/:id/revisions/:number", revise)
  })
}

data RevisionView is Json {
  id: Text,
  revision: Int,
  author: Author,
  saved_at: Moment,
  definition: Definition,
}

fn view(id: Str, number: Int, revision: Revision) -> RevisionView {
  Revision { definition, author, saved_at } = revision
  RevisionView { id, revision: number, author, saved_at, definition }
}

fn create(lead: Lead, request: Request, definition: Definition) -> Response {
  definition.validate()
  database.write(request, lead.caller, (state, tx) => {
    id = tx.new_id()
    save(edit state, tx, id, 1, definition)
  })
}

// The lead names the number that they expect to add, so that they can't overwrite an edit that
// they haven't seen.
fn revise(lead: Lead, request: Request, id: Str, number: Int, definition: Definition) -> Response {
  definition.validate()
  database.write(request, lead.caller, (state, tx) => {
    latest = state.latest_revision(id)
    if number != latest + 1 {
      fail error.conflict("the next revision is {latest + 1}", code: "not_next_revision")
    }

    save(edit state, tx, id, number, definition)
  })
}

fn save(edit state: State, tx: Tx, id: Str, number: Int, definition: Definition) -> Response {
  proved require terms.is_sound(definition)

  // The route has tested the role too, but it's the one in the change that the rules go by.
  if not access.is_lead(tx) { fail error.forbidden() }
  revision = Revision {
    definition: Frozen.of(definition),
    author: access.author_of(tx),
    saved_at: tx.now,
  }

  state.revisions.insert((id, number), revision)
  Created(view(id, number, revision)).respond()
}

fn show_latest(_: SignedIn<Text>, request: Request, id: Str) -> RevisionView {
  database.read(request, state => {
    number = state.latest_revision(id)
    view(id, number, state.revision(id, number))
  })
}

fn show_revision(_: SignedIn<Text>, request: Request, id: Str, number: Int) -> RevisionView {
  database.read(request, state => view(id, number, state.revision(id, number)))
}

data Listed is Json { id: Text, revision: Int, name: Text }

fn list(_: SignedIn<Text>, request: Request, wanted: paging.Wanted) -> paging.Page<Listed> {
  database.read(request, state => {
    wanted.page_of(state.revisions.all(), ((id, number), revision) => {
      if state.revisions.has((id, number + 1)) { return none }
      some(Listed { id, revision: number, name: revision.definition.name })
    })
  })
}
