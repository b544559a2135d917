// These tests run the real server, and follow a drive through its failures and fixes.
import json { Json }
import random
import server/scenarios { kill, start }
import ./agreement
import ./bench { Bench, with_bench, with_lab }
import ./definition { Definition, Selection }
import ./history { History }
import ./lab { batch, fix_proposed, lab, label_proposed, new_label, the_fix }
import ./model
import ./proposal { NamedChange, NamedResult }
import ./shown { report_of, status_of }

with scenarios

test "four passes qualify the drive, and planning a fix doesn't adopt it" {
  with_lab(bench => {
    expect bench.get("status").body
      == `{"revision":1,"adopted_changes":0,"summary":{"tests":4,"bench_hours":18.00,`
        + `"required_pairs":4,"covered_pairs":0,"planned_pairs":4,"unresolved_pairs":0},`
        + `"open_failures":[],"qualified":false}`

    bench.record_four_passes()
    expect bench.status() == "0 tests, 0 hours, qualified"
    expect bench.get("status").int_at("summary.covered_pairs") == 4
    expect bench.listed("plans", "id") == ""

    plan = bench.plan(fix_proposed)
    expect plan.contains(`"tests":1,"bench_hours":6.00`) and plan.int_at("adopted_changes") == 0
    expect bench.verdict("d", fix_proposed) == "invalidated by proposed 0"
    expect bench.status() == "0 tests, 0 hours, qualified"

    own = bench.propose(`{"title":"Label","changes":[{"kind":"label"}]}`)
    expect own.contains(`"tests":4,"bench_hours":18.00`)
    expect bench.another().status() == "4 tests, 18 hours"
    expect bench.engineer.get("/matrices/unknown/status").status() == 404
  })
}

test "a fix is signed off by a retest of drives that have it" {
  with_lab(bench => {
    bench.record_four_passes()
    expect bench.adopt(the_fix).int_at("number") == 1
    expect bench.status() == "1 test, 6 hours"
    for changes in ["[]", label_proposed, fix_proposed] {
      expect bench.verdict("d", changes) == "invalidated by adopted 1"
    }

    bench.record(0, "e passed 2.0 write sata 25C")
    expect bench.verdict("e") == "invalidated by adopted 1"
    bench.record(1, "f passed 2.0 write sata 25C")
    expect bench.verdict("f") == "valid" and bench.status() == "0 tests, 0 hours, qualified"
    expect bench.get("status").int_at("adopted_changes") == 1

    plans = bench.listed("plans", "id").words().map(id => "plans/{id}")
    pages: List<Text> = ["status", "changes", "results", "withdrawals", "plans"] + plans
    before = pages.map(page => bench.get(page).body)
    kill()
    start([])
    expect pages.map(page => bench.get(page).body) == before
  })
}

test "a failure is open until it's addressed and its own configuration passes" {
  with_lab(bench => {
    bench.record_four_passes()
    bench.record(0, "x failed 2.0 write sas 25C")
    expect bench.status() == "0 tests, 0 hours, x open"
    bench.record(0, "y passed 2.0 write sas 25C")
    expect bench.verdict("y") == "contradicted"

    expect bench.adopt(the_fix).status() == 201
    bench.record(1, "e passed 2.0 write sata 25C")
    expect bench.status() == "0 tests, 0 hours, x open"
    bench.record(1, "z passed 2.0 write sas 25C")
    expect ["z", "y", "x"].map(id => bench.verdict(id)).join(", ")
      == "valid, invalidated by adopted 1, failed"
    expect bench.status() == "0 tests, 0 hours, qualified"

    expect bench.adopt(the_fix).int_at("number") == 2
    expect bench.status() == "1 test, 6 hours"
    expect bench.verdict("y") == "invalidated by adopted 1"
    expect bench.verdict("z") == "invalidated by adopted 2"

    // Without its retest, the failure was never closed.
    expect bench.withdraw("z").status() == 201
    expect bench.status() == "1 test, 6 hours, x open"
  })
}

test "a change that doesn't reach a failure leaves it open, until a lead withdraws it" {
  with_lab(bench => {
    bench.record_four_passes()
    bench.record(0, "x failed 1.9 read sata 25C")
    expect bench.adopt(new_label).status() == 201
    bench.record(1, "y passed 1.9 read sata 25C")
    expect bench.verdict("a") == "contradicted" and bench.verdict("y") == "contradicted"
    expect bench.status() == "1 test, 3 hours, x open"

    expect bench.withdraw("x").status() == 201
    expect ["x", "a", "y"].map(id => bench.verdict(id)).join(", ") == "withdrawn, valid, valid"
    plan = bench.plan()
    expect plan.int_at("details.results.0.pairs.size") == 1
    expect plan.int_at("details.results.5.pairs.size") == 0
    expect bench.status() == "0 tests, 0 hours, qualified"
    expect bench.listed("results", "id") == "a b c d x y"

    expect bench.withdraw("d").status() == 201
    expect bench.status() == "1 test, 6 hours"
  })
}

test "an adopted change keeps its rules, and a failure is set aside only while it's forbidden" {
  with_lab(bench => {
    bench.record_four_passes()
    expect bench.adopt(the_fix).status() == 201
    rules = `[{"when": {"workload": ["write"]}, "narrowed_by": ["firmware"]}]`
    without_rules = lab.replace(rules, "[]")
    without_kind = without_rules.replace("write_path", "sticker")
    for at, definition in [without_rules, without_kind] {
      bench.revise(at + 2, definition)
      expect bench.verdict("d") == "invalidated by adopted 1"
      expect bench.status() == "1 test, 6 hours"
    }

    bench.record(1, "x failed 2.0 write sas 25C")
    expect bench.status() == "1 test, 6 hours, x open"
    forbidden = `"forbidden": [{"firmware": ["2.0"], "workload": ["write"]}], "required"`
    bench.revise(4, without_kind.replace(`"required"`, forbidden))
    bench.record(1, "w failed 2.0 write sata 25C")
    expect bench.verdict("d") == "forbidden" and bench.status() == "0 tests, 0 hours, qualified"
    status = bench.get("status")
    expect status.int_at("summary.covered_pairs") == 3 and status.int_at("revision") == 4
    expect status.int_at("summary.unresolved_pairs") == 1

    bench.revise(5, without_kind)
    expect bench.verdict("d") == "invalidated by adopted 1"
    expect bench.status() == "1 test, 6 hours, x open, w open"
    bench.revise(6, without_kind.replace(`"sas"`, `"nvme"`))
    expect bench.status() == "1 test, 6 hours, x open, w open"
  })
}

test "a condition on a factor that has since been renamed counts as met for a pass" {
  with_lab(bench => {
    expect bench.adopt(the_fix).status() == 201
    bench.revise(2, lab.replace("workload", "job"))
    results = batch(0, ["p passed 2.0 read sata 25C", "q passed 1.9 write sata 25C"])
    expect bench.send(results.replace("workload", "job")).status() == 201
    expect bench.verdict("p") == "invalidated by adopted 1" and bench.verdict("q") == "valid"
    expect bench.status() == "3 tests, 12 hours"
  })
}

test "a change that reaches no recorded pass asks for no test" {
  with_bench(lab.replace(`["firmware"]`, `["firmware", "adapter"]`), bench => {
    bench.record_four_passes()
    sas_fix = `{"title":"Fix SAS writes","kind":"write_path","affects":{"adapter":["sas"]}}`
    expect bench.adopt(sas_fix).status() == 201
    expect bench.status() == "0 tests, 0 hours, qualified"
  })
}

test "a failure that a full history refuses leaves the drive qualified" {
  set_time_limit(120s)
  with_lab(bench => {
    bench.record_four_passes()
    more = List.filled_by(9_996, at => "p{at} passed 1.9 read sata 25C")
    expect bench.send(batch(0, more)).status() == 201 and bench.withdraw("a").status() == 201

    for (id, code) in [("x", "history_full"), ("a", "duplicate_result")] {
      refusal = bench.send(batch(0, ["{id} failed 2.0 write sas 25C"]))
      expect refusal.status() == 409 and refusal.text_at("error") == code
    }

    expect bench.status() == "0 tests, 0 hours, qualified"
  })
}

data Batch is Json { results: List<NamedResult>, after_change: Int }

data Next is Json {
  title: Text,
  from_history: Bool,
  changes: List<NamedChange>,
  unavailable: Selection? = none,
}

fn revise_to(bench: Bench, definition: Definition) {
  bench.revise(bench.lead.get(bench.path).int_at("revision") + 1, json.encode(definition))
}

// Sends each change and result under a revision that has its names. Returns the history without
// the results that no such revision has.
fn send_history(bench: Bench, latest: Definition, history: History) -> History {
  var revisions: List<Definition> = [latest], sent = History { ..history, results: [] }
  for adopted in history.adopted {
    revise_to(bench, adopted.definition)
    revisions.push(adopted.definition)
    NamedChange { kind, affects } = adopted.change
    change = json.object().put("title", "Any").put("kind", kind).put("affects", affects)
    expect bench.adopt(change.finish()).status() == 201
  }

  for earlier in history.results {
    ran = earlier.configuration
    revise_to(
      bench,
      revisions.first_where(it => model.every_configuration(it).has(ran)) else continue,
    )
    result = NamedResult { id: earlier.id, configuration: ran, outcome: earlier.outcome }
    one = Batch { results: [result], after_change: earlier.after_change }
    expect bench.send(json.encode(one)).status() == 201
    if earlier.is_withdrawn { expect bench.withdraw(earlier.id).status() == 201 }
    sent.results.push(earlier)
  }

  revise_to(bench, latest)
  sent
}

// The proofs start from a History, so this covers saving one and reading it back.
test "a saved history's plan and status agree with the model" (seed: u64) {
  with_lab(bench => {
    var rng = random.new(seed)
    latest = model.any_definition(edit rng)
    history = send_history(bench, latest, model.any_history(edit rng, latest))

    kill()
    start([])
    next = Next { title: "Any", from_history: true, changes: history.proposed }
    agreement.expect_agrees(latest, history, report_of(bench.propose(json.encode(next))))

    unavailable = model.any_unavailable(edit rng, latest)
    reply = bench.propose(json.encode(Next { ..next, unavailable: unavailable }))
    agreement.expect_agrees(latest, history, report_of(reply), unavailable)

    status = status_of(bench.get("status"))
    open = history.results.filter(earlier => model.is_open_failure(latest, history, earlier))
    expect status.open_failures == open.map(earlier => earlier.id)
    expect status.qualified == model.is_qualified(latest, History { ..history, proposed: [] })
    expect status.summary == report_of(bench.plan()).summary
  })
}
