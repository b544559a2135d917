// These tests run the real server, and add to a matrix's history and read it back.
import tasks
import server/scenarios { kill, start }
import ./mini { mini, new_label, the_fix, with_mini }
import ./people { log_in }

with scenarios

test "adopted changes are numbered for each matrix, and listed oldest first" {
  with_mini(bench => {
    first = bench.adopt(the_fix)
    expect first.status() == 201
      and first.body.starts_with(
        `{"number":1,"title":"Fix the cache","kind":"write_path","affects":{"firmware":["2.0"]},`
      )

    expect first.text_at("author.name") == "lena" and first.text_at("saved_at").starts_with("2027")
    expect log_in("ada").post("{bench.path}/changes", new_label).int_at("number") == 2
    expect bench.another().adopt(new_label).int_at("number") == 1

    kill()
    start([])
    page = bench.get("changes?limit=1")
    expect page.int_at("items.size") == 1 and page.json_at("items.0") == first.body
    expect bench.listed("changes?from={page.text_at("next")}", "author.name") == "ada"
  })
}

test "a change is refused unless a lead sends it, and the latest revision has its names" {
  with_mini(bench => {
    expect bench.engineer.post("{bench.path}/changes", the_fix).status() == 403
    for (good, bad, field) in [
      ("write_path", "paint", "kind"),
      ("2.0", "2.1", "affects.firmware"),
      ("firmware", "fw", "affects.fw"),
      ("Fix the cache", "", "title"),
    ] {
      refusal = bench.adopt(the_fix.replace(good, bad))
      expect refusal.status() == 400 and refusal.text_at("field") == field
    }

    bench.revise(2, mini.replace("write_path", "cache"))
    expect bench.adopt(the_fix).status() == 400
    expect bench.listed("changes", "title") == ""
    expect bench.lead.post("/matrices/unknown/changes", the_fix).status() == 404
    expect bench.lead.get("/matrices/unknown/changes").status() == 404
  })
}

test "ten adoptions at the same moment get the numbers 1 to 10" {
  with_mini(bench => {
    numbers =
      simulate(only: [], () => tasks.map_index(10, _ => { bench.adopt(the_fix).int_at("number") }))

    expect numbers.sorted() == List.filled_by(10, at => at + 1)
    expect bench.listed("changes", "number") == "1 2 3 4 5 6 7 8 9 10"
  })
}

test "a retried adoption gets the same number, though its kind has since been removed" {
  with_mini(bench => {
    keyed = bench.lead.with_header("idempotency-key", "fix")
    first = keyed.post("{bench.path}/changes", the_fix)
    expect bench.adopt(new_label).int_at("number") == 2
    bench.revise(2, mini.replace("write_path", "cache"))

    retry = keyed.post("{bench.path}/changes", the_fix)
    expect retry.status() == 201 and retry.int_at("number") == 1 and retry.body == first.body
    expect bench.listed("changes", "kind") == "write_path label"
  })
}
