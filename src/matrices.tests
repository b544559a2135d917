// These tests run the real server, and save and revise matrices.
import tasks
import server/scenarios { anonymous, kill, start }
import ./atlas { atlas }
import ./bench { add_matrix, with_server }
import ./people { add_member, log_in, new_member }

with scenarios

const tiny =
  `{"name":"Tiny","factors":{"capacity":{"4TB":1.50},"firmware":{"1.0":0.00}},"base_hours":2.00,`
    + `"forbidden":[],"change_kinds":{"label":[]}}`

test "a matrix is saved as it was sent" {
  with_server(() => {
    saved = new_member("lena", "lead").post("/matrices", tiny)
    expect saved.status() == 201 and saved.int_at("revision") == 1
    expect saved.body.contains(tiny)
  })
}

test "a matrix with a repeated or unknown name, an empty factor or bad hours is refused" {
  with_server(() => {
    lena = new_member("lena", "lead")
    for (good, bad) in [
      ("firmware", "capacity"),
      (`"4TB":1.50`, `"4TB":1,"4TB":2`),
      (`"4TB":1.50`, ""),
      ("1.50", "-1"),
      (`"forbidden":[]`, `"forbidden":[{"capacity":["8TB"]}]`),
      ("1.50", "1.505"),
    ] {
      expect lena.post("/matrices", tiny.replace(good, bad)).status() == 400
    }
  })
}

test "only a lead saves a matrix, and only an admin manages accounts" {
  with_server(() => {
    (ada, lena, eli_id) = (log_in("ada"), new_member("lena", "lead"), add_member("eli", "engineer"))
    eli = log_in("eli")
    expect anonymous().post("/matrices", tiny).status() == 401
    expect eli.post("/matrices", tiny).status() == 403
    for member in [eli, lena] {
      expect member.put("/members/{eli_id}/role", `{"role":"lead"}`).status() == 403
    }

    expect ada.put("/members/{eli_id}/role", `{"role":"lead"}`).status() == 204
    expect ada.get("/members").text_at("members.2.role") == "lead"
    expect eli.post("/matrices", tiny).text_at("author.name") == "eli"
    expect ada.delete("/members/{eli_id}").status() == 204
    expect eli.post("/matrices", tiny).status() == 401
  })
}

test "a revision is added beside the old ones, and the list shows the latest" {
  with_server(() => {
    (lena, eli) = (new_member("lena", "lead"), new_member("eli", "engineer"))
    path = add_matrix(lena, tiny)
    expect lena.post("/matrices", tiny).status() == 201
    expect eli.put("{path}/revisions/2", atlas).status() == 403
    expect lena.put("{path}/revisions/2", atlas.replace(`["sata"]`, `["ide"]`)).status() == 400
    for number in [1, 3] {
      expect lena.put("{path}/revisions/{number}", atlas).status() == 409
    }

    expect lena.put("/matrices/unknown/revisions/1", atlas).status() == 404
    expect lena.put("{path}/revisions/2", atlas).status() == 201

    kill()
    start([])
    expect eli.get(path).text_at("definition.name") == "Atlas"
    expect eli.get("{path}/revisions/1").text_at("definition.name") == "Tiny"
    expect eli.get("{path}/revisions/3").status() == 404

    first = eli.get("/matrices?limit=1")
    expect first.text_at("items.0.name") == "Atlas" and first.int_at("items.0.revision") == 2
    rest = eli.get("/matrices?from={first.text_at("next")}")
    expect rest.int_at("items.size") == 1 and rest.text_at("items.0.name") == "Tiny"
  })
}

test "when leads revise a matrix at once, only one succeeds" {
  with_server(() => {
    lena = new_member("lena", "lead")
    path = add_matrix(lena, tiny)
    statuses = simulate(only: [], () => tasks.map_index(3, i => {
      lena.put("{path}/revisions/2", tiny.replace("Tiny", "edit {i}")).status()
    }))

    expect statuses.sorted() == [201, 409, 409]
    for i, status in statuses {
      expect (lena.get(path).text_at("definition.name") == "edit {i}") == (status == 201)
    }
  })
}

test "a lead who is demoted while revising either saves the revision or is refused" {
  with_server(() => {
    (ada, lena_id) = (log_in("ada"), add_member("lena", "lead"))
    lena = log_in("lena")
    path = add_matrix(lena, tiny)
    statuses = simulate(only: [], () => tasks.map_index(2, i => {
      if i == 0 { return lena.put("{path}/revisions/2", atlas).status() }
      ada.put("/members/{lena_id}/role", `{"role":"engineer"}`).status()
    }))

    latest = ada.get(path).int_at("revision")
    expect statuses == [if latest == 2 { 201 } else { 403 }, 204]
    expect lena.put("{path}/revisions/{latest + 1}", atlas).status() == 403
  })
}
