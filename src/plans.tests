// These tests run the real server, and plan from history. main.tests has the other plans.
import tasks
import server/scenarios { kill, start }
import ./bench { with_lab }
import ./lab { batch, fix_proposed, results_json, the_fix }

with scenarios

test "a plan from history shows the recorded results in order, and how many changes it follows" {
  with_lab(bench => {
    bench.record(0, "z passed 2.0 write sas 25C")
    expect bench.adopt(the_fix).status() == 201
    bench.record(1, "a passed 2.0 write sas 25C")

    plan = bench.propose(`{"title":"Next","from_history":true}`)
    expect plan.status() == 201 and plan.int_at("adopted_changes") == 1
    ran =
      `"configuration":{"firmware":"2.0","workload":"write","adapter":"sas","temperature":"25C"},`
    expect plan.body.ends_with(
      `"changes":[],"results":[{"id":"z",`
        + ran
        + `"verdict":"invalidated","invalidated_by_adopted":1,"pairs":[]},{"id":"a",`
        + ran
        + `"verdict":"valid","pairs":[{"firmware":"2.0","workload":"write"}]}]}}`
    )

    expect bench.verdict("a", fix_proposed) == "invalidated by proposed 0"
    expect bench.listed("changes", "number") == "1"
    expect bench.adopt(the_fix).status() == 201

    kill()
    start([])
    expect bench.get("plans/{plan.text_at("id")}").body == plan.body
    expect bench.listed("plans", "adopted_changes") == "1 1"
  })
}

test "any other proposal ignores the history" {
  with_lab(bench => {
    bench.record_four_passes()
    bench.record(0, "x failed 2.0 write sata 25C")
    expect bench.adopt(the_fix).status() == 201
    own = `"changes":[{"kind":"label"}],"results":`
      + results_json(["d passed 2.0 write sata 25C"])
      + "}"
    for opening in [`{"title":"Own",`, `{"title":"Own","from_history":false,`] {
      plan = bench.propose(opening + own)
      expect plan.int_at("summary.tests") == 3 and plan.int_at("details.results.size") == 1
      expect not plan.contains("adopted")
    }
  })
}

test "a plan from history takes no results, and any other needs a change" {
  with_lab(bench => {
    own = results_json(["n passed 1.9 read sas 25C"])
    for (proposal, field) in [
      (`{"title":"Next","from_history":true,"results":` + own + "}", "results"),
      (`{"title":"Next","from_history":true,"changes":[{"kind":"paint"}]}`, "changes[0].kind"),
      (`{"title":"Next"}`, "changes"),
      (`{"title":"Next","changes":[]}`, "changes"),
    ] {
      refusal = bench.propose(proposal)
      expect refusal.status() == 400 and refusal.text_at("field") == field
    }

    expect bench.listed("plans", "id") == ""
    expect bench.propose(`{"title":"Next","from_history":true,"results":[]}`).status() == 201
  })
}

type Addition = change | failure | withdrawal

// Each addition takes away d's pair. A saved plan's id and the addition's time can't show which
// came first, so the addition's task looks at the plans as soon as it's done.
test "a plan that races with an addition to the history follows it, is before it, or is refused" {
  addition = each(Addition.all)
  with_lab(bench => {
    bench.record_four_passes()
    replies = simulate(only: [], () => tasks.map_index(3, i => {
      if i == 0 { return bench.plan() }
      if i == 1 {
        return bench.propose(`{"title":"Own","changes":[{"kind":"label"}]}`)
      }

      added = match addition {
        :change => bench.adopt(the_fix)
        :failure => bench.send(batch(0, ["x failed 2.0 write sata 25C"]))
        :withdrawal => bench.withdraw("d")
      }

      expect added.status() == 201
      bench.get("plans")
    }))

    (plan, own, plans_by_then) = (replies[0], replies[1], replies[2])
    expect own.status() == 201
    if plan.status() == 201 {
      expect plan.int_at("summary.tests") == 1 or plans_by_then.contains(plan.text_at("id"))
    } else {
      expect plan.status() == 409 and plan.text_at("error") == "history_changed"
      expect bench.listed("plans", "title") == "Own"
    }
  })
}

test "a retry gets its saved plan, though the history has since changed" {
  with_lab(bench => {
    keyed = bench.engineer.with_header("idempotency-key", "next")
    (path, proposal) = ("{bench.path}/plans", `{"title":"Next","from_history":true}`)
    first = keyed.post(path, proposal)
    bench.record_four_passes()
    expect first.status() == 201 and keyed.post(path, proposal).body == first.body
  })
}
