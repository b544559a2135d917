// These tests run the real server, and cover many routes at once. The tests of one module's routes
// are beside that module.
import json
import random
import server/access_test { Customer }
import server/request_search
import server/scenarios
import ./atlas { atlas, cache_fix }
import ./bench { add_matrix, with_lab, with_server, withdrawal }
import ./lab { batch, the_fix }
import ./model
import ./people { log_in, new_member }

with scenarios

test "a new matrix's lists are empty, and every list takes a limit of 1 to 200" {
  with_lab(bench => {
    lists = ["plans", "changes", "results", "withdrawals"].map(list => "{bench.path}/{list}")
    for list in lists {
      expect bench.engineer.get(list).body == `{"items":[],"next":null}`
    }

    for list in lists + ["/matrices"] {
      statuses = [0, 1, 200, 201].map(limit => bench.engineer.get("{list}?limit={limit}").status())
      expect statuses == [400, 200, 200, 400]
    }
  })
}

test "a retry of any write to a matrix gets its first reply, whatever was revised" (seed: u64) {
  with_server(() => {
    var rng = random.new(seed)
    (first, latest) = (model.any_definition(edit rng), model.any_definition(edit rng))
    (matrix, proposal) = (json.encode(first), json.encode(model.any_proposal(edit rng, first)))
    ada = log_in("ada")
    keyed = ["create", "revise", "plan"].map(key => ada.with_header("idempotency-key", key))
    created = keyed[0].post("/matrices", matrix)
    path = "/matrices/{created.text_at("id")}"
    revised = keyed[1].put("{path}/revisions/2", matrix)
    planned = keyed[2].post("{path}/plans", proposal)
    expect planned.status() == 201
    expect ada.put("{path}/revisions/3", json.encode(latest)).status() == 201

    expect keyed[0].post("/matrices", matrix).body == created.body
    expect keyed[1].put("{path}/revisions/2", matrix).body == revised.body
    expect keyed[2].post("{path}/plans", proposal).body == planned.body
    expect ada.get("{path}/plans").int_at("items.size") == 1
  })
}

// A lead and an engineer, who use each route once so that the next two tests can copy them.
fn set_up_team(name: Str) -> Customer {
  (ada, lead, engineer) =
    (log_in("ada"), new_member(name, "lead"), new_member("{name}2", "engineer"))
  path = add_matrix(lead, atlas.replace("Atlas", name))
  stricter = `"required": [["capacity", "adapter"]], "forbidden": [{"firmware": ["1.9"]}, `
  expect lead.post("/matrices", atlas.replace(`"forbidden": [`, stricter)).status() == 201
  expect lead.put("{path}/revisions/2", atlas.replace("Atlas", name)).status() == 201
  expect engineer.post("{path}/plans", cache_fix.replace("Fix", name)).status() == 201
  narrower_fix = the_fix.replace("Fix", name).replace(`["2.0"]`, `["2.0"],"adapter":["sas"]`)
  expect lead.post("{path}/changes", narrower_fix).status() == 201
  two_results = batch(
    1,
    ["{name} passed 2.0 read sas 4TB", "{name}2 failed 1.9 read sas 4TB"],
    "firmware workload adapter capacity",
  )
  expect engineer.post("{path}/results", two_results).status() == 201
  expect lead.post("{path}/withdrawals", withdrawal("{name}2", name)).status() == 201
  expect engineer.post("{path}/plans", `{"title":"Next","from_history":true}`).status() == 201
  proposal =
    `{"title":"Now","from_history":true,"unavailable":{"adapter":["sata"],"capacity":["4TB"]}}`
  expect engineer.post("{path}/plans", proposal).status() == 201
  Customer {
    people: [lead, engineer],
    staff: [ada],
    staff_only: ["/members/*"],
    refused: [
      (engineer, "POST /matrices"),
      (engineer, "PUT /matrices/*"),
      (engineer, "POST /matrices/:id/changes"),
      (engineer, "POST /matrices/:id/withdrawals"),
    ],
  }
}

test "each route refuses strangers and lower roles" {
  set_time_limit(5m)
  access_test.run(with_server, set_up_team, [:shared("/matrices/*")])
}

test "no sequence of requests breaks a rule" (seed: request_search.Seed) {
  request_search.run(with_server, seed, set_up_team)
}
