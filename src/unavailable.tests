// These tests run the real server, and plan around equipment that's unavailable.
import tasks
import server/scenarios { Reply, kill, start }
import ./bench { Bench, with_bench, with_lab }
import ./lab { fix_proposed, forbidding, four_passes, lab, label_proposed, results_json, the_fix }
import ./report { Report }
import ./shown { report_of, tests_of, words }

with scenarios

const all_but_sas_at_25c = `{"adapter":["sata","usb"],"temperature":["60C"]}`

// These are the other fields of a proposal.
const label_fields = `"changes":` + label_proposed
const history_fields = `"from_history":true`

fn fix_fields() -> Text {
  `"changes":` + fix_proposed + `,"results":` + results_json(four_passes)
}

fn propose(bench: Bench, fields: Str, unavailable: Str? = none) -> Reply {
  rest = if unavailable is some(values) { `,"unavailable":` + values } else { "" }
  bench.propose(`{"title":"This week",` + fields + rest + "}")
}

const all_on_sas = "1.9 read sas 25C, 1.9 write sas 25C, 2.0 read sas 25C, 2.0 write sas 25C: 22.00"

const all_on_sata =
  "1.9 read sata 25C, 1.9 write sata 25C, 2.0 read sata 25C, 2.0 write sata 25C: 18.00"

test "a plan uses what's available, and shows what's unavailable as it was sent" {
  unavailable = each(all_but_sas_at_25c, `{"temperature":["60C"],"adapter":["usb","sata","usb"]}`)
  with_lab(bench => {
    plan = propose(bench, label_fields, unavailable)
    expect plan.status() == 201 and tests_of(plan) == all_on_sas
    expect plan.json_at("details.unavailable") == unavailable

    kill()
    start([])
    expect bench.get("plans/{plan.text_at("id")}").body == plan.body
  })
}

test "a value is unavailable for its own plan alone" {
  with_lab(bench => {
    matrix = bench.engineer.get(bench.path).body
    expect propose(bench, label_fields, all_but_sas_at_25c).status() == 201
    for plan in [propose(bench, label_fields), propose(bench, label_fields, "\{}")] {
      expect tests_of(plan) == all_on_sata and not plan.contains("unavailable")
    }

    expect bench.engineer.get(bench.path).body == matrix
  })
}

test "plans that are made at once each avoid their own unavailable values" {
  with_lab(bench => {
    unavailable: List<Text> = [all_but_sas_at_25c, "\{}", `{"adapter":["sata","sas"]}`]
    plans = simulate(
      only: [],
      () => tasks.map_index(3, i => propose(bench, label_fields, unavailable[i])),
    )
    all_on_usb = all_on_sas.replace("sas", "usb").replace("22.00", "30.00")
    expect plans.map(tests_of) == [all_on_sas, all_on_sata, all_on_usb]
  })
}

test "earlier results are judged as ever, though they ran on what's now unavailable" {
  with_lab(bench => {
    plan = propose(bench, fix_fields(), all_but_sas_at_25c)
    expect report_of(plan).details.results.map(it => "{it.verdict} {it.pairs.map(words).join(",")}")
      == ["valid 1.9 read", "valid 1.9 write", "valid 2.0 read", "invalidated "]
    expect tests_of(plan) == "2.0 write sas 25C: 7.00"

    only_the_slowest = `{"adapter":["sata","sas"],"temperature":["25C"]}`
    expect tests_of(propose(bench, fix_fields(), only_the_slowest)) == "2.0 write usb 60C: 11.00"
  })
}

test "a plan from history avoids what's unavailable, and the status doesn't" {
  with_lab(bench => {
    bench.record_four_passes()
    expect bench.adopt(the_fix).status() == 201
    expect bench.status() == "1 test, 6 hours"

    plan = propose(bench, history_fields, all_but_sas_at_25c)
    expect tests_of(plan) == "2.0 write sas 25C: 7.00" and plan.int_at("summary.covered_pairs") == 3
    expect plan.json_at("details.unavailable") == all_but_sas_at_25c
    expect bench.status() == "1 test, 6 hours"
  })
}

test "a plan avoids both what's unavailable and what's forbidden" {
  with_lab(bench => {
    bench.revise(2, forbidding(`{"adapter": ["sas"], "workload": ["write"]}`))
    plan = propose(bench, fix_fields(), `{"adapter":["sata"],"temperature":["60C"]}`)
    expect tests_of(plan) == "2.0 write usb 25C: 9.00"

    // Only sas is left, which can't write.
    waiting = propose(bench, fix_fields(), all_but_sas_at_25c)
    expect waiting.int_at("summary.tests") == 0 and waiting.int_at("summary.unresolved_pairs") == 1
    expect waiting.json_at("details.unresolved")
      == `[{"pair":{"firmware":"2.0","workload":"write"},"reason":"unavailable"}]`
  })
}

test "with every temperature unavailable, a pass still counts and a forbidden pair stays so" {
  with_bench(forbidding(`{"firmware": ["1.9"], "workload": ["write"]}`), bench => {
    fields = label_fields + `,"results":` + results_json(["a passed 1.9 read sata 25C"])
    Report { summary, details } = report_of(propose(bench, fields, `{"temperature":["25C","60C"]}`))
    expect details.tests.is_empty() and summary.bench_hours == 0 and summary.covered_pairs == 1
    expect details.unresolved.map(gap => "{words(gap.pair)} {gap.reason.name}")
      == ["1.9 write forbidden", "2.0 read unavailable", "2.0 write unavailable"]
  })
}

test "an unavailable name that the latest revision lacks is refused, and nothing is saved" {
  with_lab(bench => {
    bench.revise(2, lab.replace("usb", "nvme"))
    for (unavailable, field) in [
      (`{"chamber":["60C"]}`, "unavailable.chamber"),
      (`{"adapter":["SAS"]}`, "unavailable.adapter"),
      (`{"adapter":[]}`, "unavailable.adapter"),
      (`{"temperature":["60C"],"adapter":["sata","usb"]}`, "unavailable.adapter"),
    ] {
      for fields in [label_fields, history_fields] {
        refusal = propose(bench, fields, unavailable)
        expect refusal.status() == 400 and refusal.text_at("field") == field
      }
    }

    expect bench.listed("plans", "id") == ""
  })
}

test "a retry gets its saved plan, though an unavailable value has since been removed" {
  with_lab(bench => {
    keyed = Bench { ..bench, engineer: bench.engineer.with_header("idempotency-key", "week") }
    first = propose(keyed, label_fields, all_but_sas_at_25c)
    bench.revise(2, lab.replace("usb", "nvme"))
    expect first.status() == 201
      and propose(keyed, label_fields, all_but_sas_at_25c).body == first.body
  })
}
