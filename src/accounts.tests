// These tests run the real server, and have its admins end each other's access.
import server/scenarios { TestClient, as_user, kill, start }
import ./atlas { atlas, cache_fix }
import ./main
import ./people { add_member, admin_settings, send_login }

with scenarios

// A member who is logged in.
data Person { id: Text, client: TestClient }

fn logged_in(name: Str) -> Person {
  reply = send_login(name)
  Person { id: reply.text_at("id"), client: as_user(name).with_login(reply) }
}

fn joined(name: Str, role: Role) -> Person {
  _ = add_member(name, role.name)
  logged_in(name)
}

// Runs a scene with ada, who is made from ADMIN_NAME, and bob, whom she has added as an admin.
fn with_two_admins(scene: fn(Person, Person)) {
  scenarios.run(main.main, settings: admin_settings, () => {
    scene(logged_in("ada"), joined("bob", :admin))
  })
}

fn Person.remove(self, other: Person) -> Int { @client.delete("/members/{other.id}").status() }

fn Person.set_role(self, other: Person, role: Role) -> Int {
  @client.put("/members/{other.id}/role", json.encode(NewRole { role })).status()
}

// The members that this admin sees, as in "ada admin, lee lead".
fn Person.roster(self) -> Text {
  listed = json.decode<MemberList>(@client.get("/members").body)
  listed.members.map(member => "{member.name} {member.role.name}").join(", ")
}

test "a removed admin is shut out at once, and their work stays" {
  with_two_admins((ada, bob) => {
    matrix = "/matrices/{bob.client.post("/matrices", atlas).text_at("id")}"
    plan = "{matrix}/plans/{bob.client.post("{matrix}/plans", cache_fix).text_at("id")}"
    expect ada.remove(bob) == 204
    expect bob.client.get("/matrices").status() == 401 and send_login("bob").status() == 401
    expect ada.roster() == "ada admin"
    for path in [matrix, plan] { expect ada.client.get(path).text_at("author.name") == "bob" }
    expect ada.remove(bob) == 404

    // His token doesn't work for a later account of the same name.
    _ = add_member("bob", "admin")
    expect bob.client.get("/matrices").status() == 401
  })
}

test "a demoted admin's token has only the new role's rights" {
  with_two_admins((ada, bob) => {
    (role, on_saving) = each((Role.engineer, 403), (Role.lead, 201))
    expect ada.set_role(bob, role) == 204
    expect bob.client.get("/matrices").status() == 200
    expect bob.client.post("/matrices", atlas).status() == on_saving
    expect bob.client.get("/members").status() == 403
    expect bob.remove(ada) == 403 and bob.set_role(bob, :admin) == 403

    expect ada.set_role(bob, :admin) == 204
    expect bob.roster() == "ada admin, bob admin"
  })
}

test "an admin can't remove themselves or set their own role" {
  with_two_admins((ada, bob) => {
    expect ada.remove(ada) == 403
    expect ada.client.delete("/members/{ada.id}").text_at("error") == "outranked"
    for role in Role.all { expect ada.set_role(ada, role) == 403 }
    for admin in [ada, bob] { expect admin.roster() == "ada admin, bob admin" }
  })
}

test "an engineer or a lead can't remove or demote an admin" {
  with_two_admins((_, bob) => {
    role = each(Role.engineer, Role.lead)
    lee = joined("lee", role)
    expect lee.remove(bob) == 403 and lee.set_role(bob, :engineer) == 403
    expect bob.roster() == "ada admin, bob admin, lee {role.name}"
  })
}

test "a restart doesn't bring the first admin back, but a new ADMIN_NAME adds one" {
  with_two_admins((ada, bob) => {
    expect bob.remove(ada) == 204
    kill()
    start([])
    expect send_login("ada").status() == 401 and ada.client.get("/matrices").status() == 401
    expect bob.roster() == "bob admin"

    start(["ADMIN_NAME=zoe", "ADMIN_PASSWORD=zoe password"])
    zoe = logged_in("zoe")
    expect zoe.remove(bob) == 204
    expect zoe.roster() == "zoe admin"
  })
}

test "a restart leaves the first admin with the role that they were given" {
  with_two_admins((ada, bob) => {
    role = each(Role.all)
    expect bob.set_role(ada, role) == 204
    kill()
    start([])
    expect bob.roster() == "ada {role.name}, bob admin"
  })
}
