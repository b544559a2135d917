// These tests run the real server, and follow a failure through revisions of its matrix.
import server/scenarios { kill, start }
import ./lab { at_25c, forbidding, four_passes, lab, with_lab }
import ./mini { Bench, batch, the_fix }

with scenarios

fn record(bench: Bench, results: Str) { expect bench.send(results).status() == 201 }

// Every required pair has passed on sata, and x has failed on sas.
fn with_failure(scene: fn(Bench)) {
  with_lab(bench => {
    record(bench, at_25c(batch(0, four_passes)))
    record(bench, at_25c(batch(0, ["x failed 2.0 write sas"])))
    scene(bench)
  })
}

fn with_altitude(definition: Str) -> Text {
  definition.replace(`"factors": {`, `"factors": {"altitude": {"low": 0}, `)
}

test "a failure stays open when its value is renamed, until a lead withdraws it" {
  with_failure(bench => {
    bench.revise(2, lab.replace("sas", "SAS"))
    expect bench.status() == "0 tests, 0 hours, x open"

    kill()
    start([])
    expect bench.status() == "0 tests, 0 hours, x open"
    record(bench, at_25c(batch(0, ["y passed 2.0 write SAS"])))
    expect bench.status() == "0 tests, 0 hours, x open"

    expect bench.withdraw("x").status() == 201
    expect bench.status() == "0 tests, 0 hours, qualified"
  })
}

test "a failure stays open when a factor is added or removed" {
  with_failure(bench => {
    bench.revise(2, with_altitude(lab))
    record(bench, at_25c(retests("second-")).replace(`"25C"`, `"25C","altitude":"low"`))
    expect bench.status() == "0 tests, 0 hours, x open"

    bench.revise(3, lab.replace(`, "temperature": {"25C": 0, "60C": 2}`, ""))
    record(bench, retests("third-"))
    expect bench.status() == "0 tests, 0 hours, x open"
  })
}

// The four passes, with this before each of their ids.
fn retests(prefix: Str) -> Text { batch(0, four_passes).replace(`"id":"`, `"id":"` + prefix) }

test "a revision sets a failure aside only while a forbidden entry matches it" {
  with_failure(bench => {
    no_sas_writes = forbidding(`{"adapter": ["sas"], "workload": ["write"]}`)
    bench.revise(2, no_sas_writes)
    expect bench.status() == "0 tests, 0 hours, qualified"
    bench.revise(3, with_altitude(no_sas_writes))
    expect bench.status() == "4 tests, 18 hours"
    bench.revise(4, with_altitude(lab))
    expect bench.status() == "4 tests, 18 hours, x open"

    // The failure has no altitude, so this entry doesn't match it.
    bench.revise(5, with_altitude(forbidding(`{"adapter": ["sas"], "altitude": ["low"]}`)))
    expect bench.status() == "4 tests, 18 hours, x open"
  })
}

test "a failure that was closed stays closed when its value is renamed" {
  with_failure(bench => {
    expect bench.adopt(the_fix).status() == 201
    record(bench, at_25c(batch(1, ["y passed 2.0 write sas"])))
    expect bench.status() == "0 tests, 0 hours, qualified"
    bench.revise(2, lab.replace("sas", "SAS"))
    expect bench.status() == "1 test, 6 hours"

    // A retest under the new name can't take the place of the one that closed it.
    record(bench, at_25c(batch(1, ["z passed 2.0 write SAS"])))
    expect bench.withdraw("y").status() == 201
    expect bench.status() == "0 tests, 0 hours, x open"
  })
}

test "a retest closes a failure whatever order it lists the factors in" {
  with_failure(bench => {
    expect bench.adopt(the_fix).status() == 201
    retest = batch(1, ["y passed 2.0 write sas"])
    record(bench, retest.replace(`{"firmware"`, `{"temperature":"25C","firmware"`))
    expect bench.status() == "0 tests, 0 hours, qualified"
  })
}

test "after a factor is renamed, a fix for writes doesn't close a failure on reads" {
  with_lab(bench => {
    expect bench.adopt(the_fix).status() == 201
    bench.revise(2, lab.replace("workload", "job"))
    late = batch(0, ["y failed 2.0 read sata", "p passed 2.0 read sas"])
    for results in [late, batch(1, four_passes)] {
      record(bench, at_25c(results).replace("workload", "job"))
    }

    expect bench.status() == "1 test, 3 hours, y open"
    expect bench.verdict("c") == "contradicted" and bench.verdict("p") == "invalidated by adopted 1"
  })
}

test "after a factor is renamed, a fix for 2.0 doesn't close a failure on 1.9" {
  with_lab(bench => {
    expect bench.adopt(the_fix).status() == 201
    bench.revise(2, lab.replace("firmware", "release"))
    for results in [batch(0, ["y failed 1.9 write sata"]), batch(1, four_passes)] {
      record(bench, at_25c(results).replace("firmware", "release"))
    }

    expect bench.status() == "1 test, 6 hours, y open"
  })
}
