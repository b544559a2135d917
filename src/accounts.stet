// Logging in, and the admin's routes for accounts. Nobody can sign themselves up.
import json { Json }
import server/account
import server/http { Anyone, Created, NoLimit, Reply, Request, Response, SignedIn, Staff }
import server/members
import server/verbs { Verbs }
import ./access { Role }
import ./state { database }

pub fn add_routes(edit router: http.Router<Text>) {
  router.write("POST /logout", log_out)
  router.read("GET /members", list)
  router.write("PUT /members/:id/role", set_role)
  router.write("DELETE /members/:id", remove)

  // These hash a password, so they get a longer time limit.
  router.with(members.slow, group => {
    group.write("POST /login", log_in)
    group.write("POST /members", add)
    group.write("PUT /me/password", change_password)
  })
}

// server/members limits the attempts itself.
fn log_in(_: Anyone<NoLimit>, request: Request) -> Response {
  members.log_in_by_name(request, database)
}

fn log_out(caller: SignedIn<Text>, request: Request) -> Response {
  members.log_out(request, caller, database)
}

data PasswordChange is Json { old_password: account.Password, new_password: account.Password }

fn change_password(caller: SignedIn<Text>, request: Request, change: PasswordChange) -> Response {
  members.new_password(
    request,
    caller,
    change.old_password,
    change.new_password,
    database,
    (_, member) => member.to_response(),
  )
}

data MemberView is Json { id: Text, name: Text, role: Role }
data MemberList is Json { members: List<MemberView> }

fn list(_: Staff<Text>) -> MemberList {
  everyone = database.members().list().items
  MemberList {
    members: everyone.map(member => MemberView {
      id: member.id,
      name: member.name,
      role: Role.of_rank(member.role),
    }),
  }
}

data NewMember is Json { name: Text, password: Text, role: Role }

fn add(admin: Staff<Text>, request: Request, new: NewMember) -> Response {
  password = members.hash_password(new.password, database)
  database.write(request, admin, (_, tx) => {
    access.check_admin(tx)
    member = members.add_account(edit tx, new.name, password, database).to_member()
    permission = access.permission_over(tx, member.id)
    members.set_role(edit tx, member.id, new.role.rank, permission, database)
    Created(MemberView { id: member.id, name: member.name, role: new.role }).respond()
  })
}

data NewRole is Json { role: Role }

fn set_role(admin: Staff<Text>, request: Request, id: Str, new: NewRole) -> Response {
  database.write(request, admin, (_, tx) => {
    permission = access.permission_over(tx, id)
    members.set_role(edit tx, id, new.role.rank, permission, database)
    http.empty(204)
  })
}

fn remove(admin: Staff<Text>, request: Request, id: Str) -> Response {
  database.write(request, admin, (_, tx) => {
    permission = access.permission_over(tx, id)
    members.remove_account(edit tx, id, permission, database)
    http.empty(204)
  })
}
