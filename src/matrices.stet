// The routes for matrices and their revisions.
import json { Json }
import server/http { Created, Reply, Request, Response, SignedIn }
import server/verbs { Verbs }
import ./access { Author, Lead }
import ./definition { Definition }
import ./state { database, Revision }

pub fn add_routes(edit router: http.Router<Text>) { router.write("POST /matrices", create) }

data RevisionView is Json {
  id: Text,
  revision: Int,
  author: Author,
  saved_at: Moment,
  definition: Definition,
}

fn view(id: Str, number: Int, revision: Revision) -> RevisionView {
  Revision { definition, author, saved_at } = revision
  RevisionView { id, revision: number, author, saved_at, definition }
}

fn create(lead: Lead, request: Request, definition: Definition) -> Response {
  definition.validate()
  database.write(request, lead.caller, (state, tx) => {
    id = tx.new_id()
    revision = Revision { definition, author: access.author_of(tx), saved_at: tx.now }
    state.revisions.insert((id, 1), revision)
    Created(view(id, 1, revision)).respond()
  })
}
