// These tests run the real server on a simulated network, disk and clock.
import json
import random
import tasks
import server/access_test { Customer }
import server/request_search
import server/scenarios { Reply, TestClient, anonymous, as_user, kill, start }
import ./agreement
import ./atlas { atlas, cache_fix }
import ./people { add_member, admin_settings, log_in, new_member }
import ./bench { withdrawal }
import ./lab { batch, the_fix }
import ./model
import ./shown { report_of }

with scenarios

fn with_server(scene: fn()) { scenarios.run(main, settings: admin_settings, scene) }

const tiny =
  `{"name":"Tiny","factors":{"capacity":{"4TB":1.50},"firmware":{"1.0":0.00}},"base_hours":2.00,`
    + `"forbidden":[],"change_kinds":{"label":[]}}`

test "a matrix is saved as it was sent" {
  with_server(() => {
    saved = new_member("lena", "lead").post("/matrices", tiny)
    expect saved.status() == 201 and saved.int_at("revision") == 1
    expect saved.body.contains(tiny)
  })
}

test "a matrix with a repeated or unknown name, an empty factor or bad hours is refused" {
  with_server(() => {
    lena = new_member("lena", "lead")
    for (good, bad) in [
      ("firmware", "capacity"),
      (`"4TB":1.50`, `"4TB":1,"4TB":2`),
      (`"4TB":1.50`, ""),
      ("1.50", "-1"),
      (`"forbidden":[]`, `"forbidden":[{"capacity":["8TB"]}]`),
      ("1.50", "1.505"),
    ] {
      expect lena.post("/matrices", tiny.replace(good, bad)).status() == 400
    }
  })
}

test "only a lead saves a matrix, and only an admin manages accounts" {
  with_server(() => {
    (ada, lena, eli_id) = (log_in("ada"), new_member("lena", "lead"), add_member("eli", "engineer"))
    eli = log_in("eli")
    expect anonymous().post("/matrices", tiny).status() == 401
    expect eli.post("/matrices", tiny).status() == 403
    for member in [eli, lena] {
      expect member.put("/members/{eli_id}/role", `{"role":"lead"}`).status() == 403
    }

    expect ada.put("/members/{eli_id}/role", `{"role":"lead"}`).status() == 204
    expect ada.get("/members").text_at("members.2.role") == "lead"
    expect eli.post("/matrices", tiny).text_at("author.name") == "eli"
    expect ada.delete("/members/{eli_id}").status() == 204
    expect eli.post("/matrices", tiny).status() == 401
  })
}

test "a removed member's work stays, with their name" {
  with_server(() => {
    (ada, lena_id) = (log_in("ada"), add_member("lena", "lead"))
    lena = log_in("lena")
    path = add_atlas(lena)
    plan = lena.post("{path}/plans", cache_fix)
    expect ada.delete("/members/{lena_id}").status() == 204
    expect ada.get(path).text_at("author.name") == "lena"
    expect ada.get("{path}/plans/{plan.text_at("id")}").body == plan.body
  })
}

test "a new password ends the old one and its sessions" {
  with_server(() => {
    eli = new_member("eli", "engineer")
    change = `{"old_password":"eli password","new_password":"only eli knows"}`
    expect eli.put("/me/password", change).status() == 200
    expect eli.post("/logout", "").status() == 401
    expect anonymous().post("/login", "name=eli&password=eli+password", :form).status() == 401
    expect anonymous().post("/login", "name=eli&password=only+eli+knows", :form).status() == 200
  })
}

test "a revision is added beside the old ones, and the list shows the latest" {
  with_server(() => {
    (lena, eli) = (new_member("lena", "lead"), new_member("eli", "engineer"))
    path = "/matrices/{lena.post("/matrices", tiny).text_at("id")}"
    expect lena.post("/matrices", tiny).status() == 201
    expect eli.put("{path}/revisions/2", atlas).status() == 403
    expect lena.put("{path}/revisions/2", atlas.replace(`["sata"]`, `["ide"]`)).status() == 400
    for number in [1, 3] {
      expect lena.put("{path}/revisions/{number}", atlas).status() == 409
    }

    expect lena.put("/matrices/unknown/revisions/1", atlas).status() == 404
    expect lena.put("{path}/revisions/2", atlas).status() == 201

    kill()
    start([])
    expect eli.get(path).text_at("definition.name") == "Atlas"
    expect eli.get("{path}/revisions/1").text_at("definition.name") == "Tiny"
    expect eli.get("{path}/revisions/3").status() == 404

    first = eli.get("/matrices?limit=1")
    expect first.text_at("items.0.name") == "Atlas" and first.int_at("items.0.revision") == 2
    rest = eli.get("/matrices?from={first.text_at("next")}")
    expect rest.int_at("items.size") == 1 and rest.text_at("items.0.name") == "Tiny"
  })
}

test "when leads revise a matrix at once, only one succeeds" {
  with_server(() => {
    lena = new_member("lena", "lead")
    path = "/matrices/{lena.post("/matrices", tiny).text_at("id")}"
    statuses = simulate(only: [], () => tasks.map_index(3, i => {
      lena.put("{path}/revisions/2", tiny.replace("Tiny", "edit {i}")).status()
    }))

    expect statuses.sorted() == [201, 409, 409]
    for i, status in statuses {
      expect (lena.get(path).text_at("definition.name") == "edit {i}") == (status == 201)
    }
  })
}

test "a lead who is demoted while revising either saves the revision or is refused" {
  with_server(() => {
    (ada, lena_id) = (log_in("ada"), add_member("lena", "lead"))
    lena = log_in("lena")
    path = "/matrices/{lena.post("/matrices", tiny).text_at("id")}"
    statuses = simulate(only: [], () => tasks.map_index(2, i => {
      if i == 0 { return lena.put("{path}/revisions/2", atlas).status() }
      ada.put("/members/{lena_id}/role", `{"role":"engineer"}`).status()
    }))

    latest = ada.get(path).int_at("revision")
    expect statuses == [if latest == 2 { 201 } else { 403 }, 204]
    expect lena.put("{path}/revisions/{latest + 1}", atlas).status() == 403
  })
}

// Has a lead save Atlas, and returns its path.
fn add_atlas(lead: TestClient) -> Text { "/matrices/{lead.post("/matrices", atlas).text_at("id")}" }

test "a plan outlasts a revision and a crash, and the next one follows the revision" {
  with_server(() => {
    (lena, eli) = (new_member("lena", "lead"), new_member("eli", "engineer"))
    path = add_atlas(lena)
    first = eli.post("{path}/plans", cache_fix)
    expect first.status() == 201 and first.text_at("details.results.0.verdict") == "valid"
    expect lena.put("{path}/revisions/2", atlas.replace(`["16TB"]`, `["4TB"]`)).status() == 201

    kill()
    start([])
    expect lena.get("{path}/plans/{first.text_at("id")}").body == first.body
    second = eli.post("{path}/plans", cache_fix)
    expect second.int_at("revision") == 2
    expect second.text_at("details.results.0.verdict") == "forbidden"

    listed = eli.get("{path}/plans")
    expect listed.int_at("items.size") == 2 and listed.text_at("items.0.id") == second.text_at("id")
    expect eli.get("{add_atlas(lena)}/plans").int_at("items.size") == 0
  })
}

// The proofs stop at `Report.new`, so this covers the JSON and the store on either side of it.
test "a plan that's sent and saved agrees with the model, for the latest revision" (seed: u64) {
  with_server(() => {
    var rng = random.new(seed)
    (first, latest) = (model.any_definition(edit rng), model.any_definition(edit rng))
    proposal = model.any_proposal(edit rng, latest)
    ada = log_in("ada")
    path = "/matrices/{ada.post("/matrices", json.encode(first)).text_at("id")}"
    expect ada.put("{path}/revisions/2", json.encode(latest)).status() == 201
    expect ada.post("/matrices", json.encode(first)).status() == 201

    kill()
    start([])
    reply = ada.post("{path}/plans", json.encode(proposal))
    agreement.expect_agrees(latest, model.own_history(proposal), report_of(reply))
    expect ada.get("{path}/plans/{reply.text_at("id")}").body == reply.body
    expect ada.get("{path}/plans").json_at("items.0.summary") == reply.json_at("summary")
  })
}

// The test above reads a reply with the types that wrote it, so it wouldn't notice a renamed field.
test "a plan's JSON is as README.md describes it" {
  with_server(() => {
    ada = log_in("ada")
    matrix = """
      \{"name": "Small", "base_hours": 2,
        "factors": \{"size": \{"4": 1.25, "8": 4}, "bus": \{"ata": 0.5, "sas": 0}},
        "forbidden": [\{"size": ["8"], "bus": ["ata"]}],
        "change_kinds": \{"cable": [\{"when": \{"bus": ["ata"]}}]}}
      """

    proposal = """
      \{"title": "New cable", "changes": [\{"kind": "cable"}], "results": [
        \{"id": "a", "outcome": "passed", "configuration": \{"bus": "sas", "size": "8"}},
        \{"id": "b", "outcome": "passed", "configuration": \{"size": "4", "bus": "ata"}}]}
      """

    reply = ada.post("/matrices/{ada.post("/matrices", matrix).text_at("id")}/plans", proposal)
    expect reply.body.ends_with(
      `"summary":{"tests":2,"bench_hours":7.00,"required_pairs":4,"covered_pairs":1,`
        + `"planned_pairs":2,"unresolved_pairs":1},"details":{"tests":[`
        + `{"configuration":{"size":"4","bus":"ata"},"hours":3.75,`
        + `"pairs":[{"size":"4","bus":"ata"}]},`
        + `{"configuration":{"size":"4","bus":"sas"},"hours":3.25,`
        + `"pairs":[{"size":"4","bus":"sas"}]}],`
        + `"unresolved":[{"pair":{"size":"8","bus":"ata"},"reason":"forbidden"}],`
        + `"changes":[{"kind":"cable","affects":{}}],"results":[`
        + `{"id":"a","configuration":{"bus":"sas","size":"8"},"verdict":"valid",`
        + `"pairs":[{"size":"8","bus":"sas"}]},`
        + `{"id":"b","configuration":{"size":"4","bus":"ata"},"verdict":"invalidated",`
        + `"invalidated_by":0,"pairs":[]}]}}`
    )
  })
}

test "a proposal that doesn't fit is refused, and nothing is saved" {
  with_server(() => {
    lena = new_member("lena", "lead")
    path = add_atlas(lena)
    refusal = lena.post("{path}/plans", cache_fix.replace("write_path", "paint"))
    expect refusal.status() == 400 and refusal.text_at("field") == "changes[1].kind"
    expect lena.post("/matrices/unknown/plans", cache_fix).status() == 404
    expect lena.get("/matrices/unknown/plans").status() == 404
    expect lena.get("{path}/plans").int_at("items.size") == 0
  })
}

test "only its author or a lead deletes a plan" {
  with_server(() => {
    (lena, eli, eva) =
      (new_member("lena", "lead"), new_member("eli", "engineer"), new_member("eva", "engineer"))
    plans = "{add_atlas(lena)}/plans"
    for deleter in [eli, lena] {
      plan = "{plans}/{eli.post(plans, cache_fix).text_at("id")}"
      expect eva.delete(plan).status() == 403
      expect deleter.delete(plan).status() == 204
      expect eva.get(plan).status() == 404
    }
  })
}

test "a plan that races with a revision follows the one that it names, or is refused" {
  with_server(() => {
    lena = new_member("lena", "lead")
    path = add_atlas(lena)
    replies = simulate(only: [], () => tasks.map_index(3, i => {
      if i < 2 { return lena.post("{path}/plans", cache_fix) }
      lena.put("{path}/revisions/2", atlas.replace(`["16TB"]`, `["4TB"]`))
    }))

    expect replies[2].status() == 201
    for reply in replies[..2] {
      if reply.status() == 201 {
        verdict = if reply.int_at("revision") == 1 { "valid" } else { "forbidden" }
        expect reply.text_at("details.results.0.verdict") == verdict
      } else {
        expect reply.status() == 409 and reply.text_at("error") == "matrix_revised"
      }
    }
  })
}

fn submit(client: TestClient, plans: Str, i: Int) -> Reply {
  client.with_header("idempotency-key", "key-{i}").post(plans, cache_fix)
}

test "whatever fails, an acknowledged plan is kept and a retry doesn't save it twice" {
  with_server(() => {
    lena = new_member("lena", "lead")
    plans = "{add_atlas(lena)}/plans"
    replies = simulate(() => tasks.map_index(2, i => submit(lena, plans, i)))
    for reply in replies {
      if reply.end is :status(201) {
        expect lena.get("{plans}/{reply.text_at("id")}").body == reply.body
      }
    }

    for i in 0..2 { expect submit(lena, plans, i).status() == 201 }
    expect lena.get(plans).int_at("items.size") == 2
  })
}

test "a retry gets its saved plan, though its kind of change has since been removed" {
  with_server(() => {
    lena = new_member("lena", "lead")
    path = add_atlas(lena)
    first = submit(lena, "{path}/plans", 0)
    expect lena.put("{path}/revisions/2", atlas.replace("write_path", "cache")).status() == 201

    retry = submit(lena, "{path}/plans", 0)
    expect retry.status() == 201 and retry.body == first.body
    expect submit(lena, "{path}/plans", 1).status() == 400
  })
}

test "a retry of any write to a matrix gets its first reply, whatever was revised" (seed: u64) {
  with_server(() => {
    var rng = random.new(seed)
    (first, latest) = (model.any_definition(edit rng), model.any_definition(edit rng))
    (matrix, proposal) = (json.encode(first), json.encode(model.any_proposal(edit rng, first)))
    ada = log_in("ada")
    keyed = ["create", "revise", "plan"].map(key => ada.with_header("idempotency-key", key))
    created = keyed[0].post("/matrices", matrix)
    path = "/matrices/{created.text_at("id")}"
    revised = keyed[1].put("{path}/revisions/2", matrix)
    planned = keyed[2].post("{path}/plans", proposal)
    expect planned.status() == 201
    expect ada.put("{path}/revisions/3", json.encode(latest)).status() == 201

    expect keyed[0].post("/matrices", matrix).body == created.body
    expect keyed[1].put("{path}/revisions/2", matrix).body == revised.body
    expect keyed[2].post("{path}/plans", proposal).body == planned.body
    expect ada.get("{path}/plans").int_at("items.size") == 1
  })
}

// A lead and an engineer, who use each route once so that the next two tests can copy them.
fn set_up_team(name: Str) -> Customer {
  (ada, lead, engineer) =
    (log_in("ada"), new_member(name, "lead"), new_member("{name}2", "engineer"))
  path = "/matrices/{lead.post("/matrices", atlas.replace("Atlas", name)).text_at("id")}"
  stricter = `"required": [["capacity", "adapter"]], "forbidden": [{"firmware": ["1.9"]}, `
  expect lead.post("/matrices", atlas.replace(`"forbidden": [`, stricter)).status() == 201
  expect lead.put("{path}/revisions/2", atlas.replace("Atlas", name)).status() == 201
  expect engineer.post("{path}/plans", cache_fix.replace("Fix", name)).status() == 201
  narrower_fix = the_fix.replace("Fix", name).replace(`["2.0"]`, `["2.0"],"adapter":["sas"]`)
  expect lead.post("{path}/changes", narrower_fix).status() == 201
  two_results = batch(
    1,
    ["{name} passed 2.0 read sas 4TB", "{name}2 failed 1.9 read sas 4TB"],
    "firmware workload adapter capacity",
  )
  expect engineer.post("{path}/results", two_results).status() == 201
  expect lead.post("{path}/withdrawals", withdrawal("{name}2", name)).status() == 201
  expect engineer.post("{path}/plans", `{"title":"Next","from_history":true}`).status() == 201
  outage =
    `{"title":"Now","from_history":true,"unavailable":{"adapter":["sata"],"capacity":["4TB"]}}`
  expect engineer.post("{path}/plans", outage).status() == 201
  Customer {
    people: [lead, engineer],
    staff: [ada],
    staff_only: ["/members/*"],
    refused: [
      (engineer, "POST /matrices"),
      (engineer, "PUT /matrices/*"),
      (engineer, "POST /matrices/:id/changes"),
      (engineer, "POST /matrices/:id/withdrawals"),
    ],
  }
}

test "each route refuses strangers and lower roles" {
  set_time_limit(5m)
  access_test.run(with_server, set_up_team, [:shared("/matrices/*")])
}

test "no sequence of requests breaks a rule" (seed: request_search.Seed) {
  request_search.run(with_server, seed, set_up_team)
}
