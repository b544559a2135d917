// The routes for a matrix's history.
import error
import json { Json }
import server/http { Created, Reply, Request, Response, SignedIn }
import server/verbs { Verbs }
import ./access { Author, Lead }
import ./definition { Name, Selection }
import ./paging
import ./proposal { NamedChange, Title }
import ./state { database, SavedChange }

const max_changes = 1_000

pub fn add_routes(edit router: http.Router<Text>) {
  router.read("GET /matrices/:id/changes", list_changes)
  router.with(http.Options { max_body: 1 << 20 }, group => {
    group.write("POST /matrices/:id/changes", adopt)
  })
}

data NewChange is Json { title: Title, kind: Name, affects: Selection = Map() }

data ChangeView is Json {
  number: Int,
  title: Text,
  kind: Text,
  affects: Selection,
  author: Author,
  saved_at: Moment,
}

fn change_view(number: Int, saved: SavedChange) -> ChangeView {
  SavedChange { title, change, author, saved_at, .. } = saved
  ChangeView { number, title, kind: change.kind, affects: change.affects, author, saved_at }
}

fn adopt(lead: Lead, request: Request, id: Str, new: NewChange) -> Response {
  database.write(request, lead.caller, (state, tx) => {
    // The route has tested the role too, but it's the one in the change that the rules go by.
    if not access.is_lead(tx) { fail error.forbidden() }
    revision = state.latest_revision(id)
    definition = state.revision(id, revision).definition
    _ = definition.rules(new.kind, "kind")
    _ = definition.conditions(new.affects, "affects")

    number = state.changes.count_under(id) + 1
    if number > max_changes {
      fail error.conflict("a matrix holds {max_changes} changes", code: "history_full")
    }

    saved = SavedChange {
      title: new.title,
      change: Frozen.of(NamedChange { kind: new.kind, affects: new.affects }),
      revision,
      author: access.author_of(tx),
      saved_at: tx.now,
    }

    state.changes.insert((id, number), saved)
    Created(change_view(number, saved)).respond()
  })
}

fn list_changes(
  _: SignedIn<Text>,
  request: Request,
  id: Str,
  wanted: paging.Wanted,
) -> paging.Page<ChangeView> {
  database.read(request, state => {
    _ = state.latest_revision(id)  // An unknown matrix gets 404, and not an empty list.
    page = state.changes.all()
      .under(id)
      .page(wanted.from, wanted.limit, ((_, number), saved) => { some(change_view(number, saved)) })

    paging.Page { items: page.items, next: page.next }
  })
}
