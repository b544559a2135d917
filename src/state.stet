// The stored data, and the rules that it follows. Everyone who is signed in may read all of it.
import error
import server/saved_state { Tx }
import server/store
import ./access { Author, Role }
import ./definition { Definition }

pub data Revision { definition: Definition, author: Author, saved_at: Moment }

pub type State {
  // By the matrix's id and the revision's number, which counts from 1.
  pub revisions: store.Table<(Text, Int), Revision> = store.Table(),
}

pub State is store.Tables

pub const database = saved_state.Database<State>.new()

// The number of a matrix's latest revision. Fails with 404 if there's no such matrix.
pub fn State.latest_revision(self, matrix_id: Str) -> Int {
  count = @revisions.count_under(matrix_id)
  if count == 0 { fail error.not_found() }
  count
}

pub fn State.revision(self, matrix_id: Str, number: Int) -> Revision {
  error.found(@revisions.get((matrix_id, number)))
}

pub State is saved_state.Stored {
  keeps_members = true

  fn rules(before: State, after: State, edit tx: Tx) {
    State { revisions } = after  // A new table won't compile until it's listed here.

    revisions_fixed = revisions.all_old_rows(before.revisions, _ => false)
    tx.guard_rule("a revision is never edited or removed", revisions_fixed)

    by_lead = revisions.all_changes(before.revisions, (_, _, _) => tx.role >= Role.lead.rank)
    tx.guard_rule("only a lead changes a matrix", by_lead)
  }
}
