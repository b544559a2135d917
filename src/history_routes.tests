// These tests run the real server, and add to a matrix's history and read it back.
import tasks
import server/scenarios { kill, start }
import ./bench { with_lab, withdrawal }
import ./lab { batch, lab, new_label, the_fix }
import ./people { log_in }

with scenarios

test "adopted changes are numbered for each matrix, and listed oldest first" {
  with_lab(bench => {
    first = bench.adopt(the_fix)
    expect first.status() == 201
      and first.body.starts_with(
        `{"number":1,"title":"Fix the cache","kind":"write_path","affects":{"firmware":["2.0"]},`
      )

    expect first.text_at("author.name") == "lena" and first.text_at("saved_at").starts_with("2027")
    expect log_in("ada").post("{bench.path}/changes", new_label).int_at("number") == 2
    expect bench.another().adopt(new_label).int_at("number") == 1

    kill()
    start([])
    page = bench.get("changes?limit=1")
    expect page.int_at("items.size") == 1 and page.json_at("items.0") == first.body
    expect bench.listed("changes?from={page.text_at("next")}", "author.name") == "ada"
  })
}

test "a change is refused unless a lead sends it, and the latest revision has its names" {
  with_lab(bench => {
    expect bench.engineer.post("{bench.path}/changes", the_fix).status() == 403
    for (good, bad, field) in [
      ("write_path", "paint", "kind"),
      ("2.0", "2.1", "affects.firmware"),
      ("firmware", "fw", "affects.fw"),
      ("Fix the cache", "", "title"),
    ] {
      refusal = bench.adopt(the_fix.replace(good, bad))
      expect refusal.status() == 400 and refusal.text_at("field") == field
    }

    bench.revise(2, lab.replace("write_path", "cache"))
    expect bench.adopt(the_fix).status() == 400
    expect bench.listed("changes", "title") == ""
    expect bench.lead.post("/matrices/unknown/changes", the_fix).status() == 404
    expect bench.lead.get("/matrices/unknown/changes").status() == 404
  })
}

test "ten adoptions at the same moment get the numbers 1 to 10" {
  with_lab(bench => {
    numbers =
      simulate(only: [], () => tasks.map_index(10, _ => { bench.adopt(the_fix).int_at("number") }))

    expect numbers.sorted() == List.filled_by(10, at => at + 1)
    expect bench.listed("changes", "number") == "1 2 3 4 5 6 7 8 9 10"
  })
}

test "a retried adoption gets the same number, though its kind has since been removed" {
  with_lab(bench => {
    keyed = bench.lead.with_header("idempotency-key", "fix")
    first = keyed.post("{bench.path}/changes", the_fix)
    expect bench.adopt(new_label).int_at("number") == 2
    bench.revise(2, lab.replace("write_path", "cache"))

    retry = keyed.post("{bench.path}/changes", the_fix)
    expect retry.status() == 201 and retry.int_at("number") == 1 and retry.body == first.body
    expect bench.listed("changes", "kind") == "write_path label"
  })
}

test "results are listed as they were sent, in the order that they were recorded" {
  with_lab(bench => {
    bench.record(0, "z failed 2.0 write sas 25C")
    bench.record_four_passes()
    expect bench.adopt(the_fix).status() == 201
    bench.record(1, "e passed 2.0 write sata 25C")

    kill()
    start([])
    page = bench.get("results?limit=2")
    expect page.json_at("items.0").starts_with(
      `{"id":"z","configuration":{"firmware":"2.0","workload":"write","adapter":"sas",`
        + `"temperature":"25C"},"outcome":"failed","after_change":0,"author":{`
    )

    expect page.text_at("items.0.author.name") == "eli"
    expect page.text_at("items.0.saved_at").starts_with("2027")
    expect bench.listed("results?from={page.text_at("next")}", "id") == "b c d e"
    expect bench.listed("results", "after_change") == "0 0 0 0 0 1"
  })
}

test "a batch that's refused saves nothing" {
  with_lab(bench => {
    bench.record_four_passes()
    good = "n passed 1.9 read sas 25C"
    for (body, field) in [
      (batch(0, [good]).replace(`"after_change":0,`, ""), "after_change"),
      (batch(1, [good]), "after_change"),
      (batch(-1, [good]), "after_change"),
      (batch(0, []), "results"),
      (batch(0, [good, "o passed 1.9 read SAS 25C"]), "results[1].configuration"),
      (batch(0, [good, "a failed 1.9 read SAS 25C"]), "results[1].configuration"),
      (batch(0, [good]).replace(`,"adapter":"sas"`, ""), "results[0].configuration"),
      (batch(0, [good]).replace(`"sas"`, `"sas","heat":"60C"`), "results[0].configuration"),
      (batch(0, [good, "n passed 2.0 read sas 25C"]), "results[1].id"),
    ] {
      refusal = bench.send(body)
      expect refusal.status() == 400 and refusal.text_at("field") == field
    }

    duplicate = bench.send(batch(0, [good, "a passed 2.0 read sas 25C"]))
    expect duplicate.status() == 409 and duplicate.text_at("error") == "duplicate_result"
    expect bench.listed("results", "id") == "a b c d"
    expect bench.lead.post("/matrices/unknown/results", batch(0, [good])).status() == 404
    expect bench.lead.get("/matrices/unknown/results").status() == 404
  })
}

test "a batch goes by its own matrix's ids, changes and latest revision" {
  with_lab(bench => {
    bench.record_four_passes()
    expect bench.adopt(the_fix).status() == 201

    other = bench.another()
    other.record(0, "a passed 1.9 read sata 25C")
    expect other.send(batch(1, ["b passed 1.9 read sata 25C"])).status() == 400
    other.revise(2, lab.replace(`"sas"`, `"nvme"`))
    expect other.send(batch(0, ["b passed 1.9 read sas 25C"])).status() == 400
    other.record(0, "b passed 1.9 read nvme 25C")
    expect other.listed("results", "id") == "a b"
  })
}

test "of two batches at the same moment that share an id, only one is saved" {
  with_lab(bench => {
    statuses = simulate(only: [], () => tasks.map_index(2, i => {
      bench.send(batch(0, ["own{i} passed 1.9 read sata 25C", "shared passed 2.0 read sata 25C"]))
        .status()
    }))

    expect statuses.sorted() == [201, 409]
    expect bench.listed("results", "id") == "own{Int(statuses[1] == 201)} shared"
  })
}

test "whatever fails, a batch is kept whole or not at all, and a retry saves it once" {
  with_lab(bench => {
    keyed = bench.engineer.with_header("idempotency-key", "run")
    body = batch(0, ["a passed 1.9 read sata 25C", "b failed 1.9 write sata 25C"])
    reply = simulate(() => keyed.post("{bench.path}/results", body))
    kept = bench.listed("results", "id")
    expect kept == "a b" or (kept == "" and reply.end is not :status(201))

    expect keyed.post("{bench.path}/results", body).status() == 201
    expect bench.listed("results", "id") == "a b"
  })
}

test "a withdrawn result is still listed, and its id stays taken" {
  with_lab(bench => {
    bench.record_four_passes()
    first = bench.withdraw("d")
    expect first.status() == 201 and first.body.starts_with(`{"result":"d","reason":"Loose cable",`)
    expect first.text_at("author.name") == "lena" and first.text_at("saved_at").starts_with("2027")
    expect log_in("ada").post("{bench.path}/withdrawals", withdrawal("a")).status() == 201

    kill()
    start([])
    page = bench.get("withdrawals?limit=1")
    expect page.int_at("items.size") == 1 and page.json_at("items.0") == first.body
    expect bench.listed("withdrawals?from={page.text_at("next")}", "result") == "a"
    expect bench.listed("results", "id") == "a b c d"
    expect bench.send(batch(0, ["d passed 2.0 write sata 25C"])).text_at("error")
      == "duplicate_result"
  })
}

test "a withdrawal needs a lead, a reason, and a result of that matrix" {
  with_lab(bench => {
    bench.record_four_passes()
    path = "{bench.path}/withdrawals"
    expect bench.engineer.post(path, withdrawal("a")).status() == 403
    for reason in ["", "x".repeat(501)] {
      expect bench.lead.post(path, withdrawal("a", reason)).status() == 400
    }

    other = bench.another()
    expect bench.withdraw("nope").status() == 404 and other.withdraw("a").status() == 404
    expect bench.lead.post("/matrices/unknown/withdrawals", withdrawal("a")).status() == 404
    expect bench.lead.get("/matrices/unknown/withdrawals").status() == 404
    expect bench.listed("withdrawals", "result") == ""

    expect bench.lead.post(path, withdrawal("a", "x".repeat(500))).status() == 201
    other.record_four_passes()
    expect other.withdraw("a").status() == 201
  })
}

test "a result is withdrawn only once, even by leads at the same moment" {
  with_lab(bench => {
    bench.record_four_passes()
    statuses = simulate(only: [], () => tasks.map_index(3, _ => bench.withdraw("a").status()))
    expect statuses.sorted() == [201, 409, 409]
    expect bench.withdraw("a").text_at("error") == "already_withdrawn"
    expect bench.listed("withdrawals", "result") == "a"
  })
}
