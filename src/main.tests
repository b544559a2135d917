// These tests run the real server on a simulated network, disk and clock.
import server/scenarios { TestClient, anonymous, as_user }
import ./people { add_member, admin_settings, log_in, new_member }

with scenarios

fn with_server(scene: fn()) { scenarios.run(main, settings: admin_settings, scene) }

const tiny =
  `{"name":"Tiny","factors":{"capacity":{"4TB":1.50},"firmware":{"1.0":0.00}},"base_hours":2.00,`
    + `"forbidden":[],"change_kinds":{"label":[]}}`

test "a matrix is saved as it was sent" {
  with_server(() => {
    saved = new_member("lena", "lead").post("/matrices", tiny)
    expect saved.status() == 201 and saved.int_at("revision") == 1
    expect saved.body.contains(tiny)
  })
}

test "a matrix with a repeated or unknown name, an empty factor or bad hours is refused" {
  with_server(() => {
    lena = new_member("lena", "lead")
    for (good, bad) in [
      ("firmware", "capacity"),
      (`"4TB":1.50`, `"4TB":1,"4TB":2`),
      (`"4TB":1.50`, ""),
      ("1.50", "-1"),
      (`"forbidden":[]`, `"forbidden":[{"capacity":["8TB"]}]`),
      ("1.50", "1.505"),
    ] {
      expect lena.post("/matrices", tiny.replace(good, bad)).status() == 400
    }
  })
}

test "only a lead saves a matrix, and only an admin manages accounts" {
  with_server(() => {
    (ada, lena, eli_id) = (log_in("ada"), new_member("lena", "lead"), add_member("eli", "engineer"))
    eli = log_in("eli")
    expect anonymous().post("/matrices", tiny).status() == 401
    expect eli.post("/matrices", tiny).status() == 403
    for member in [eli, lena] {
      expect member.put("/members/{eli_id}/role", `{"role":"lead"}`).status() == 403
    }

    expect ada.put("/members/{eli_id}/role", `{"role":"lead"}`).status() == 204
    expect ada.get("/members").text_at("members.2.role") == "lead"
    expect eli.post("/matrices", tiny).text_at("author.name") == "eli"
    expect ada.delete("/members/{eli_id}").status() == 204
    expect eli.post("/matrices", tiny).status() == 401
  })
}

test "a new password ends the old one and its sessions" {
  with_server(() => {
    eli = new_member("eli", "engineer")
    change = `{"old_password":"eli password","new_password":"only eli knows"}`
    expect eli.put("/me/password", change).status() == 200
    expect eli.post("/logout", "").status() == 401
    expect anonymous().post("/login", "name=eli&password=eli+password", :form).status() == 401
    expect anonymous().post("/login", "name=eli&password=only+eli+knows", :form).status() == 200
  })
}
