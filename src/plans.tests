// These tests run the real server, and make plans: first from a proposal's own results, and then
// from history.
import random
import tasks
import server/scenarios { TestClient, kill, start }
import ./agreement
import ./atlas { atlas, cache_fix }
import ./bench { add_matrix, with_lab, with_server }
import ./lab { batch, fix_proposed, forbidding, four_passes, label_proposed, results_json, the_fix }
import ./model
import ./people { log_in, new_member }
import ./shown { report_of, tests_of }

with scenarios

test "a plan outlasts a revision and a crash, and the next one follows the revision" {
  with_server(() => {
    (lena, eli) = (new_member("lena", "lead"), new_member("eli", "engineer"))
    path = add_matrix(lena, atlas)
    first = eli.post("{path}/plans", cache_fix)
    expect first.status() == 201 and first.text_at("details.results.0.verdict") == "valid"
    expect lena.put("{path}/revisions/2", atlas.replace(`["16TB"]`, `["4TB"]`)).status() == 201

    kill()
    start([])
    expect lena.get("{path}/plans/{first.text_at("id")}").body == first.body
    second = eli.post("{path}/plans", cache_fix)
    expect second.int_at("revision") == 2
    expect second.text_at("details.results.0.verdict") == "forbidden"

    listed = eli.get("{path}/plans")
    expect listed.int_at("items.size") == 2 and listed.text_at("items.0.id") == second.text_at("id")
    expect eli.get("{add_matrix(lena, atlas)}/plans").int_at("items.size") == 0
  })
}

// The proofs stop at `Report.new`, so this covers the JSON and the store on either side of it.
test "a plan that's sent and saved agrees with the model, for the latest revision" (seed: u64) {
  with_server(() => {
    var rng = random.new(seed)
    (first, latest) = (model.any_definition(edit rng), model.any_definition(edit rng))
    proposal = model.any_proposal(edit rng, latest)
    ada = log_in("ada")
    path = add_matrix(ada, json.encode(first))
    expect ada.put("{path}/revisions/2", json.encode(latest)).status() == 201
    expect ada.post("/matrices", json.encode(first)).status() == 201

    kill()
    start([])
    reply = ada.post("{path}/plans", json.encode(proposal))
    agreement.expect_agrees(latest, model.own_history(proposal), report_of(reply))
    expect ada.get("{path}/plans/{reply.text_at("id")}").body == reply.body
    expect ada.get("{path}/plans").json_at("items.0.summary") == reply.json_at("summary")
  })
}

// The test above reads a reply with the types that wrote it, so it wouldn't notice a renamed field.
test "a plan's JSON is as README.md describes it" {
  with_server(() => {
    ada = log_in("ada")
    matrix = """
      \{"name": "Small", "base_hours": 2,
        "factors": \{"size": \{"4": 1.25, "8": 4}, "bus": \{"ata": 0.5, "sas": 0}},
        "forbidden": [\{"size": ["8"], "bus": ["ata"]}],
        "change_kinds": \{"cable": [\{"when": \{"bus": ["ata"]}}]}}
      """

    proposal = """
      \{"title": "New cable", "changes": [\{"kind": "cable"}], "results": [
        \{"id": "a", "outcome": "passed", "configuration": \{"bus": "sas", "size": "8"}},
        \{"id": "b", "outcome": "passed", "configuration": \{"size": "4", "bus": "ata"}}]}
      """

    reply = ada.post("{add_matrix(ada, matrix)}/plans", proposal)
    expect reply.body.ends_with(
      `"summary":{"tests":2,"bench_hours":7.00,"required_pairs":4,"covered_pairs":1,`
        + `"planned_pairs":2,"unresolved_pairs":1},"details":{"tests":[`
        + `{"configuration":{"size":"4","bus":"ata"},"hours":3.75,`
        + `"pairs":[{"size":"4","bus":"ata"}]},`
        + `{"configuration":{"size":"4","bus":"sas"},"hours":3.25,`
        + `"pairs":[{"size":"4","bus":"sas"}]}],`
        + `"unresolved":[{"pair":{"size":"8","bus":"ata"},"reason":"forbidden"}],`
        + `"changes":[{"kind":"cable","affects":{}}],"results":[`
        + `{"id":"a","configuration":{"bus":"sas","size":"8"},"verdict":"valid",`
        + `"pairs":[{"size":"8","bus":"sas"}]},`
        + `{"id":"b","configuration":{"size":"4","bus":"ata"},"verdict":"invalidated",`
        + `"invalidated_by":0,"pairs":[]}]}}`
    )
  })
}

test "a test isn't sent to slower equipment for no gain" {
  with_lab(bench => {
    no_hot_usb = forbidding(`{"adapter": ["usb"], "temperature": ["60C"]}`)
    bench.revise(2, no_hot_usb.replace(`"workload"]]`, `"workload"], ["adapter", "temperature"]]`))
    results = results_json([
      "a passed 1.9 read sata 25C",
      "b passed 2.0 read sas 25C",
      "c passed 1.9 read usb 25C",
      "d passed 1.9 write sata 60C",
      "e passed 1.9 read sas 60C",
    ])

    fields = `"title":"Label","changes":` + label_proposed + `,"results":` + results
    expect tests_of(bench.propose(`{` + fields + `}`)) == "2.0 write sata 25C: 6.00"
    without_sata = `{"unavailable":{"adapter":["sata"]},` + fields + `}`
    expect tests_of(bench.propose(without_sata)) == "2.0 write sas 25C: 7.00"
  })
}

test "a proposal's own result with an unknown value is not_in_matrix only if it passed" {
  with_lab(bench => {
    results =
      results_json(four_passes + ["x failed 2.0 write SATA 25C", "y passed 2.0 write SATA 25C"])
    plan =
      bench.propose(`{"title":"Label","changes":` + label_proposed + `,"results":` + results + "}")
    details = report_of(plan).details
    expect details.results.map(it => it.verdict).join(" ")
      == "valid valid valid valid failed not_in_matrix"
    expect details.tests.is_empty()
  })
}

test "a proposal that doesn't fit is refused, and nothing is saved" {
  with_server(() => {
    lena = new_member("lena", "lead")
    path = add_matrix(lena, atlas)
    refusal = lena.post("{path}/plans", cache_fix.replace("write_path", "paint"))
    expect refusal.status() == 400 and refusal.text_at("field") == "changes[1].kind"
    expect lena.post("/matrices/unknown/plans", cache_fix).status() == 404
    expect lena.get("/matrices/unknown/plans").status() == 404
    expect lena.get("{path}/plans").int_at("items.size") == 0
  })
}

test "only its author or a lead deletes a plan" {
  with_server(() => {
    (lena, eli, eva) =
      (new_member("lena", "lead"), new_member("eli", "engineer"), new_member("eva", "engineer"))
    plans = "{add_matrix(lena, atlas)}/plans"
    for deleter in [eli, lena] {
      plan = "{plans}/{eli.post(plans, cache_fix).text_at("id")}"
      expect eva.delete(plan).status() == 403
      expect deleter.delete(plan).status() == 204
      expect eva.get(plan).status() == 404
    }
  })
}

test "the list of plans goes on from a plan that has been deleted" {
  with_lab(bench => {
    for title in ["A", "B", "C"] {
      proposal = json.object().put("title", title).put("from_history", true)
      expect bench.propose(proposal.finish()).status() == 201
    }

    first = bench.get("plans?limit=2")
    expect bench.listed("plans?limit=2", "title") == "C B"
    expect bench.engineer.delete("{bench.path}/plans/{first.text_at("items.1.id")}").status() == 204

    rest = "plans?from={first.text_at("next")}"
    expect bench.listed(rest, "title") == "A" and bench.get(rest).json_at("next") == "null"
  })
}

test "a plan that races with a revision follows the one that it names, or is refused" {
  with_server(() => {
    lena = new_member("lena", "lead")
    path = add_matrix(lena, atlas)
    replies = simulate(only: [], () => tasks.map_index(3, i => {
      if i < 2 { return lena.post("{path}/plans", cache_fix) }
      lena.put("{path}/revisions/2", atlas.replace(`["16TB"]`, `["4TB"]`))
    }))

    expect replies[2].status() == 201
    for reply in replies[..2] {
      if reply.status() == 201 {
        verdict = if reply.int_at("revision") == 1 { "valid" } else { "forbidden" }
        expect reply.text_at("details.results.0.verdict") == verdict
      } else {
        expect reply.status() == 409 and reply.text_at("error") == "matrix_revised"
      }
    }
  })
}

fn submit(client: TestClient, plans: Str, i: Int) -> scenarios.Reply {
  client.with_header("idempotency-key", "key-{i}").post(plans, cache_fix)
}

test "whatever fails, an acknowledged plan is kept and a retry doesn't save it twice" {
  with_server(() => {
    lena = new_member("lena", "lead")
    plans = "{add_matrix(lena, atlas)}/plans"
    replies = simulate(() => tasks.map_index(2, i => submit(lena, plans, i)))
    for reply in replies {
      if reply.end is :status(201) {
        expect lena.get("{plans}/{reply.text_at("id")}").body == reply.body
      }
    }

    for i in 0..2 { expect submit(lena, plans, i).status() == 201 }
    expect lena.get(plans).int_at("items.size") == 2
  })
}

test "a retry gets its saved plan, though its kind of change has since been removed" {
  with_server(() => {
    lena = new_member("lena", "lead")
    path = add_matrix(lena, atlas)
    first = submit(lena, "{path}/plans", 0)
    expect lena.put("{path}/revisions/2", atlas.replace("write_path", "cache")).status() == 201

    retry = submit(lena, "{path}/plans", 0)
    expect retry.status() == 201 and retry.body == first.body
    expect submit(lena, "{path}/plans", 1).status() == 400
  })
}

test "a plan from history shows the recorded results in order, and how many changes it follows" {
  with_lab(bench => {
    bench.record(0, "z passed 2.0 write sas 25C")
    expect bench.adopt(the_fix).status() == 201
    bench.record(1, "a passed 2.0 write sas 25C")

    plan = bench.propose(`{"title":"Next","from_history":true}`)
    expect plan.status() == 201 and plan.int_at("adopted_changes") == 1
    ran =
      `"configuration":{"firmware":"2.0","workload":"write","adapter":"sas","temperature":"25C"},`
    expect plan.body.ends_with(
      `"changes":[],"results":[{"id":"z",`
        + ran
        + `"verdict":"invalidated","invalidated_by_adopted":1,"pairs":[]},{"id":"a",`
        + ran
        + `"verdict":"valid","pairs":[{"firmware":"2.0","workload":"write"}]}]}}`
    )

    expect bench.verdict("a", fix_proposed) == "invalidated by proposed 0"
    expect bench.listed("changes", "number") == "1"
    expect bench.adopt(the_fix).status() == 201

    kill()
    start([])
    expect bench.get("plans/{plan.text_at("id")}").body == plan.body
    expect bench.listed("plans", "adopted_changes") == "1 1"
  })
}

test "any other proposal ignores the history" {
  with_lab(bench => {
    bench.record_four_passes()
    bench.record(0, "x failed 2.0 write sata 25C")
    expect bench.adopt(the_fix).status() == 201
    own = `"changes":[{"kind":"label"}],"results":`
      + results_json(["d passed 2.0 write sata 25C"])
      + "}"
    for opening in [`{"title":"Own",`, `{"title":"Own","from_history":false,`] {
      plan = bench.propose(opening + own)
      expect plan.int_at("summary.tests") == 3 and plan.int_at("details.results.size") == 1
      expect not plan.contains("adopted")
    }
  })
}

test "a plan from history takes no results, and any other needs a change" {
  with_lab(bench => {
    own = results_json(["n passed 1.9 read sas 25C"])
    for (proposal, field) in [
      (`{"title":"Next","from_history":true,"results":` + own + "}", "results"),
      (`{"title":"Next","from_history":true,"changes":[{"kind":"paint"}]}`, "changes[0].kind"),
      (`{"title":"Next"}`, "changes"),
      (`{"title":"Next","changes":[]}`, "changes"),
    ] {
      refusal = bench.propose(proposal)
      expect refusal.status() == 400 and refusal.text_at("field") == field
    }

    expect bench.listed("plans", "id") == ""
    expect bench.propose(`{"title":"Next","from_history":true,"results":[]}`).status() == 201
  })
}

type Addition = change | failure | withdrawal

// Each addition takes away d's pair. A saved plan's id and the addition's time can't show which
// came first, so the addition's task looks at the plans as soon as it's done.
test "a plan that races with an addition to the history follows it, is before it, or is refused" {
  addition = each(Addition.all)
  with_lab(bench => {
    bench.record_four_passes()
    replies = simulate(only: [], () => tasks.map_index(3, i => {
      if i == 0 { return bench.plan() }
      if i == 1 {
        return bench.propose(`{"title":"Own","changes":[{"kind":"label"}]}`)
      }

      added = match addition {
        :change => bench.adopt(the_fix)
        :failure => bench.send(batch(0, ["x failed 2.0 write sata 25C"]))
        :withdrawal => bench.withdraw("d")
      }

      expect added.status() == 201
      bench.get("plans")
    }))

    (plan, own, plans_by_then) = (replies[0], replies[1], replies[2])
    expect own.status() == 201
    if plan.status() == 201 {
      expect plan.int_at("summary.tests") == 1 or plans_by_then.contains(plan.text_at("id"))
    } else {
      expect plan.status() == 409 and plan.text_at("error") == "history_changed"
      expect bench.listed("plans", "title") == "Own"
    }
  })
}

test "a retry gets its saved plan, though the history has since changed" {
  with_lab(bench => {
    keyed = bench.engineer.with_header("idempotency-key", "next")
    (path, proposal) = ("{bench.path}/plans", `{"title":"Next","from_history":true}`)
    first = keyed.post(path, proposal)
    bench.record_four_passes()
    expect first.status() == 201 and keyed.post(path, proposal).body == first.body
  })
}
