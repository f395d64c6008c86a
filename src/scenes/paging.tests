// Lists that come a page at a time.
import json
import server/scenarios
import ../main { with_server }
import ../office {
  Colleague, expect_bad_field, hiring, log_in, new_colleague, open_office, permanent_nurse,
  save_task,
}
import ../samples { task }

with scenarios

// Reads a list two items at a time until `next` is null, and returns one field of each item.
fn pages(who: Colleague, list: Str, field: Str) -> List<List<Text>> {
  var found = List<List<Text>>(), query = "limit=2"
  loop {
    page = who.get("/{list}?{query}")
    found.push(List.filled_by(page.int_at("{list}.size"), i => page.text_at("{list}.{i}.{field}")))
    if page.json_at("next") == "null" { return found }
    query = "limit=2&from={page.text_at("next")}"
  }
}

test "tasks are paged by id" {
  with_server(() => {
    pat = log_in("pat")
    for id in ["e", "d", "c", "b", "a"] { _ = save_task(pat, id, task(60)) }
    expect json.encode(pages(pat, "tasks", "id")) == `[["a","b"],["c","d"],["e"]]`
  })
}

test "the pages of hires and of people have each one that the caller may see, once" {
  with_server(() => {
    at = open_office(offer: permanent_nurse)
    for (name, manager) in [("bo", at.tess), ("cy", at.max), ("di", at.max)] {
      expect at.pat.post("/hires", hiring(new_colleague(at.pat, name), manager)).status() == 201
    }

    expect pages(at.max, "hires", "name").flat_map(page => page).sorted() == ["ann", "cy", "di"]
    expect pages(at.pat, "people", "name").flat_map(page => page).sorted()
      == ["ann", "bo", "cy", "di", "max", "pat", "tess"]
  })
}

test "a page has 1 to 200 items, and the work queue skips at most 10,000" {
  with_server(() => {
    pat = log_in("pat")
    for limit in [0, 201] { expect_bad_field(pat.get("/tasks?limit={limit}"), "limit") }
    expect_bad_field(pat.get("/work?skip=10001"), "skip")
  })
}
