// These tests run the real server, and change or end its members' access.
import tasks
import server/scenarios { TestClient, anonymous, as_user, kill, start, wait }
import ./atlas { atlas, cache_fix }
import ./bench { add_matrix, with_server }
import ./people { add_member, new_member, send_login }

with scenarios

// A member who is logged in.
data Person { id: Text, client: TestClient }

fn logged_in(name: Str) -> Person {
  reply = send_login(name)
  Person { id: reply.text_at("id"), client: as_user(name).with_login(reply) }
}

fn joined(name: Str, role: Role) -> Person {
  _ = add_member(name, role.name)
  logged_in(name)
}

// Runs a scene with ada, who is made from ADMIN_NAME, and bob, whom she has added as an admin.
fn with_two_admins(scene: fn(Person, Person)) {
  with_server(() => { scene(logged_in("ada"), joined("bob", :admin)) })
}

fn Person.remove(self, other: Person) -> Int { @client.delete("/members/{other.id}").status() }

fn Person.set_role(self, other: Person, role: Role) -> Int {
  @client.put("/members/{other.id}/role", json.encode(NewRole { role })).status()
}

// The members that this admin sees, as in "ada admin, lee lead".
fn Person.roster(self) -> Text {
  listed = json.decode<MemberList>(@client.get("/members").body)
  listed.members.map(member => "{member.name} {member.role.name}").join(", ")
}

test "a removed member's work stays, with their name" {
  with_server(() => {
    (ada, lena_id) = (logged_in("ada").client, add_member("lena", "lead"))
    lena = logged_in("lena").client
    path = add_matrix(lena, atlas)
    plan = lena.post("{path}/plans", cache_fix)
    expect ada.delete("/members/{lena_id}").status() == 204
    expect ada.get(path).text_at("author.name") == "lena"
    expect ada.get("{path}/plans/{plan.text_at("id")}").body == plan.body
  })
}

test "a new password ends the old one and its sessions" {
  with_server(() => {
    eli = new_member("eli", "engineer")
    change = `{"old_password":"eli password","new_password":"only eli knows"}`
    expect eli.put("/me/password", change).status() == 200
    expect eli.post("/logout", "").status() == 401
    expect anonymous().post("/login", "name=eli&password=eli+password", :form).status() == 401
    expect anonymous().post("/login", "name=eli&password=only+eli+knows", :form).status() == 200
  })
}

test "a removed admin is shut out at once, and their work stays" {
  with_two_admins((ada, bob) => {
    matrix = add_matrix(bob.client, atlas)
    plan = "{matrix}/plans/{bob.client.post("{matrix}/plans", cache_fix).text_at("id")}"
    expect ada.remove(bob) == 204
    expect bob.client.get("/matrices").status() == 401 and send_login("bob").status() == 401
    expect ada.roster() == "ada admin"
    for path in [matrix, plan] { expect ada.client.get(path).text_at("author.name") == "bob" }
    expect ada.remove(bob) == 404

    // His token doesn't work for a later account of the same name.
    _ = add_member("bob", "admin")
    expect bob.client.get("/matrices").status() == 401
  })
}

test "a demoted admin's token has only the new role's rights" {
  with_two_admins((ada, bob) => {
    (role, on_saving) = each((Role.engineer, 403), (Role.lead, 201))
    expect ada.set_role(bob, role) == 204
    expect bob.client.get("/matrices").status() == 200
    expect bob.client.post("/matrices", atlas).status() == on_saving
    expect bob.client.get("/members").status() == 403
    expect bob.remove(ada) == 403 and bob.set_role(bob, :admin) == 403

    expect ada.set_role(bob, :admin) == 204
    expect bob.roster() == "ada admin, bob admin"
  })
}

test "an admin can't remove themselves or set their own role" {
  with_two_admins((ada, bob) => {
    expect ada.remove(ada) == 403
    expect ada.client.delete("/members/{ada.id}").text_at("error") == "outranked"
    for role in Role.all { expect ada.set_role(ada, role) == 403 }
    for admin in [ada, bob] { expect admin.roster() == "ada admin, bob admin" }
  })
}

test "an engineer or a lead can't remove or demote an admin" {
  with_two_admins((_, bob) => {
    role = each(Role.engineer, Role.lead)
    lee = joined("lee", role)
    expect lee.remove(bob) == 403 and lee.set_role(bob, :engineer) == 403
    expect bob.roster() == "ada admin, bob admin, lee {role.name}"
  })
}

test "a restart doesn't bring the first admin back, but a new ADMIN_NAME adds one" {
  with_two_admins((ada, bob) => {
    expect bob.remove(ada) == 204
    kill()
    start([])
    expect send_login("ada").status() == 401 and ada.client.get("/matrices").status() == 401
    expect bob.roster() == "bob admin"

    start(["ADMIN_NAME=zoe", "ADMIN_PASSWORD=zoe password"])
    zoe = logged_in("zoe")
    expect zoe.remove(bob) == 204
    expect zoe.roster() == "zoe admin"
  })
}

test "a restart leaves the first admin with the role that they were given" {
  with_two_admins((ada, bob) => {
    role = each(Role.all)
    expect bob.set_role(ada, role) == 204
    kill()
    start([])
    expect bob.roster() == "ada {role.name}, bob admin"
  })
}

test "ADMIN_NAME doesn't promote an existing member, or bring them back later" {
  with_two_admins((ada, bob) => {
    expect ada.set_role(bob, :lead) == 204
    start(["ADMIN_NAME=bob", "ADMIN_PASSWORD=bob password"])
    expect ada.roster() == "ada admin, bob lead"
    expect ada.remove(bob) == 204
    start([])
    expect ada.roster() == "ada admin"
  })
}

// The ways to end an admin's access.
type Ouster = removal | demotion

fn Person.oust(self, other: Person, how: Ouster) -> Int {
  match how {
    :removal => @remove(other)
    :demotion => @set_role(other, :engineer)
  }
}

test "when two admins remove or demote each other at once, exactly one succeeds" {
  with_two_admins((ada, bob) => {
    (by_ada, by_bob) = (each(Ouster.all), each(Ouster.all))
    statuses = simulate(only: [], () => tasks.map_index(2, i => {
      if i == 0 { ada.oust(bob, by_ada) } else { bob.oust(ada, by_bob) }
    }))

    expect statuses.sorted() is [204, 401 | 403]
    match (statuses[0] == 204, by_ada, by_bob) {
      (true, :removal, _) => expect ada.roster() == "ada admin"
      (true, :demotion, _) => expect ada.roster() == "ada admin, bob engineer"
      (false, _, :removal) => expect bob.roster() == "bob admin"
      (false, _, :demotion) => expect bob.roster() == "ada engineer, bob admin"
    }
  })
}

test "whatever fails while three admins oust each other in a ring, one is left" {
  with_two_admins((ada, bob) => {
    ring = [ada, bob, joined("cy", :admin)]
    replies = simulate(() => tasks.map_index(3, i => {
      next = "/members/{ring[(i + 1) % 3].id}"
      if i == 0 { return ring[i].client.put("{next}/role", `{"role":"lead"}`) }
      ring[i].client.delete(next)
    }))

    is_admin = ring.map(person => person.client.get("/members").status() == 200)
    expect is_admin.has(true)
    for i, reply in replies {
      if reply.end is :status(204) { expect not is_admin[(i + 1) % 3] }
    }
  })
}

const third_admin = `{"name":"cy","password":"cy password","role":"admin"}`

test "an admin's request that's still arriving when they lose access changes nothing" {
  with_two_admins((ada, bob) => {
    (how, lee) = (each(Ouster.all), joined("lee", :lead))
    slow = bob.client.with_slow_body(2s)
    statuses = tasks.map_index(4, i => match i {
      0 => slow.post("/members", third_admin).status()
      1 => slow.put("/members/{lee.id}/role", `{"role":"admin"}`).status()
      2 => slow.post("/matrices", atlas).status()
      else => {
        wait(1s)
        ada.oust(bob, how)
      }
    })

    refused = if how is :removal { 401 } else { 403 }
    expect statuses == [refused, refused, refused, 204]
    expect ada.roster().ends_with(", lee lead")
    expect ada.client.get("/matrices").int_at("items.size") == 0
  })
}

// The new member's password is hashed after the route has admitted its caller, and before the
// change.
test "an admin who is ousted while adding a member doesn't add them afterward" {
  with_two_admins((ada, bob) => {
    how = each(Ouster.all)
    (added, roster_when_ousted) = simulate(
      only: [],
      () => tasks.all(
        () => bob.client.post("/members", third_admin).status(),
        () => {
          expect ada.oust(bob, how) == 204
          ada.roster()
        },
      ),
    )

    expect ada.roster() == roster_when_ousted
    expect if roster_when_ousted.contains("cy") { added == 201 } else { added is 401 | 403 }
  })
}
