// These tests run the real server, and follow a failure through revisions of its matrix.
import server/scenarios { kill, start }
import ./bench { Bench, with_lab }
import ./lab { batch, forbidding, four_passes, lab, the_fix }

with scenarios

// Every required pair has passed on sata, and x has failed on sas.
fn with_failure(scene: fn(Bench)) {
  with_lab(bench => {
    bench.record_four_passes()
    bench.record(0, "x failed 2.0 write sas 25C")
    scene(bench)
  })
}

fn with_altitude(definition: Str) -> Text {
  definition.replace(`"factors": {`, `"factors": {"altitude": {"low": 0}, `)
}

test "a failure stays open when its value is renamed, until a lead withdraws it" {
  with_failure(bench => {
    bench.revise(2, lab.replace("sas", "SAS"))
    expect bench.status() == "0 tests, 0 hours, x open"

    kill()
    start([])
    expect bench.status() == "0 tests, 0 hours, x open"
    bench.record(0, "y passed 2.0 write SAS 25C")
    expect bench.status() == "0 tests, 0 hours, x open"

    expect bench.withdraw("x").status() == 201
    expect bench.status() == "0 tests, 0 hours, qualified"
  })
}

test "a failure whose value was renamed can be retested once a revision brings the name back" {
  with_failure(bench => {
    bench.revise(2, lab.replace("sas", "SAS"))
    expect bench.plan().int_at("details.tests.size") == 0
    expect bench.status() == "0 tests, 0 hours, x open"

    expect bench.adopt(the_fix).status() == 201
    retest = batch(1, ["y passed 2.0 write sas 25C"])
    refusal = bench.send(retest)
    expect refusal.status() == 400 and refusal.text_at("field") == "results[0].configuration"

    bench.revise(3, lab)
    expect bench.send(retest).status() == 201
    expect bench.status() == "0 tests, 0 hours, qualified"
  })
}

test "a failure stays open when a factor is added or removed" {
  with_failure(bench => {
    bench.revise(2, with_altitude(lab))
    low = four_passes.map(pass => "second-{pass} low")
    expect bench.send(batch(0, low, "firmware workload adapter temperature altitude")).status()
      == 201
    expect bench.status() == "0 tests, 0 hours, x open"

    bench.revise(3, lab.replace(`, "temperature": {"25C": 0, "60C": 2}`, ""))
    unheated = four_passes.map(pass => "third-{pass.trim_suffix(" 25C")}")
    expect bench.send(batch(0, unheated, "firmware workload adapter")).status() == 201
    expect bench.status() == "0 tests, 0 hours, x open"
  })
}

test "a revision sets a failure aside only while a forbidden entry matches it" {
  with_failure(bench => {
    no_sas_writes = forbidding(`{"adapter": ["sas"], "workload": ["write"]}`)
    bench.revise(2, no_sas_writes)
    expect bench.status() == "0 tests, 0 hours, qualified"
    bench.revise(3, with_altitude(no_sas_writes))
    expect bench.status() == "4 tests, 18 hours"
    bench.revise(4, with_altitude(lab))
    expect bench.status() == "4 tests, 18 hours, x open"

    // The failure has no altitude, so this entry doesn't match it.
    bench.revise(5, with_altitude(forbidding(`{"adapter": ["sas"], "altitude": ["low"]}`)))
    expect bench.status() == "4 tests, 18 hours, x open"
  })
}

test "a failure that was closed stays closed when its value is renamed" {
  with_failure(bench => {
    expect bench.adopt(the_fix).status() == 201
    bench.record(1, "y passed 2.0 write sas 25C")
    expect bench.status() == "0 tests, 0 hours, qualified"
    bench.revise(2, lab.replace("sas", "SAS"))
    expect bench.status() == "1 test, 6 hours"

    // A retest under the new name can't take the place of the one that closed it.
    bench.record(1, "z passed 2.0 write SAS 25C")
    expect bench.withdraw("y").status() == 201
    expect bench.status() == "0 tests, 0 hours, x open"
  })
}

test "a retest closes a failure whatever order it lists the factors in" {
  with_failure(bench => {
    expect bench.adopt(the_fix).status() == 201
    retest = batch(1, ["y passed 25C 2.0 write sas"], "temperature firmware workload adapter")
    expect bench.send(retest).status() == 201
    expect bench.status() == "0 tests, 0 hours, qualified"
  })
}

test "after a factor is renamed, a fix for writes doesn't close a failure on reads" {
  with_lab(bench => {
    expect bench.adopt(the_fix).status() == 201
    bench.revise(2, lab.replace("workload", "job"))
    late = batch(0, ["y failed 2.0 read sata 25C", "p passed 2.0 read sas 25C"])
    for results in [late, batch(1, four_passes)] {
      expect bench.send(results.replace("workload", "job")).status() == 201
    }

    expect bench.status() == "1 test, 3 hours, y open"
    expect bench.verdict("c") == "contradicted" and bench.verdict("p") == "invalidated by adopted 1"
  })
}

test "after a factor is renamed, a fix for 2.0 doesn't close a failure on 1.9" {
  with_lab(bench => {
    expect bench.adopt(the_fix).status() == 201
    bench.revise(2, lab.replace("firmware", "release"))
    for results in [batch(0, ["y failed 1.9 write sata 25C"]), batch(1, four_passes)] {
      expect bench.send(results.replace("firmware", "release")).status() == 201
    }

    expect bench.status() == "1 test, 6 hours, y open"
  })
}
