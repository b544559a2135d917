// Who may do what. One server is one company's, so every member may read everything.
import error
import json { Json }
import server/members
import server/saved_state { Tx }
import server/verbs

// Each role may do all that the ones before it may. Its rank is what the library stores.
pub table Role | rank: Int {
  engineer     | 0
  lead         | 1
  admin        | 2
}

pub Role is Json

pub fn Role.of_rank(rank: Int) -> Role {
  Role.all.first_where(role => role.rank == rank) else panic("a stored rank is always a role's")
}

// A caller who is a quality lead or an admin.
pub type Lead = verbs.HasRole<Text, 1>

// Who saved something. The name is kept, so that the record outlasts their account.
pub data Author { id: Text, name: Text }
pub Author is Json

pub fn author_of(tx: Tx) -> Author {
  member = tx.members.get(tx.user_id) else panic("a signed-in change is made for a member")
  Author { id: tx.user_id, name: member.name }
}

// The routes and `State.rules` both call these two, so only their own claims would catch a slip.
pub fn is_lead(tx: Tx) -> Bool {
  claim if tx.role == Role.engineer.rank { not result }
  claim if tx.role == Role.lead.rank or tx.role == Role.admin.rank { result }

  tx.role >= Role.lead.rank
}

pub fn may_delete(tx: Tx, author: Author) -> Bool {
  claim if tx.role == Role.engineer.rank { result == (author.id == tx.user_id) }
  claim if tx.role == Role.lead.rank or tx.role == Role.admin.rank { result }

  author.id == tx.user_id or is_lead(tx)
}

// Goes by the accounts as this change finds them, and not by the role that its request began with.
pub spec fn is_admin(tx: Tx) -> Bool {
  tx.members.get(tx.user_id) is some(caller) and caller.role == Role.admin.rank
}

pub fn check_admin(tx: Tx) {
  claim succeeds == is_admin(tx)

  if tx.members.get(tx.user_id)?.role != Role.admin.rank { fail error.forbidden() }
}

// Lets an admin remove any other member, or set their role. `members.as_staff` wouldn't cover
// another admin. Whoever makes the change stays an admin, so there's always one left.
pub fn permission_over(tx: Tx, member_id: Str) -> members.Permission {
  claim succeeds == (is_admin(tx) and member_id != tx.user_id)

  check_admin(tx)
  if member_id == tx.user_id { fail error.forbidden(code: "outranked") }
  members.allowed_by_app()
}
