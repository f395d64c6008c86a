// Describing tasks, and reusing the id of one that was deleted.
import json
import tasks
import server/scenarios
import ../catalog { Group }
import ../main { with_server }
import ../names { Name }
import ../office {
  expect_bad_field, log_in, new_colleague, open_office, save_task, second_week, task_body,
}
import ../samples { task }

with scenarios

test "personnel describe, change and delete tasks" {
  with_server(() => {
    pat = log_in("pat")
    laptop =
      `{"title":"Laptop","minutes":60,"audience":[{"job":"dev"}],"responsible":{"team":"it"}}`
    expect pat.put("/tasks/laptop", laptop).status() == 201
    expect pat.put("/tasks/laptop", laptop.replace("60", "90")).status() == 200
    expect pat.put("/tasks/laptop", laptop.replace("60", "0")).status() == 400
    expect pat.put("/tasks/laptop", laptop.replace("dev", "Dev")).status() == 400
    expect new_colleague(pat, "ann").put("/tasks/laptop", laptop).status() == 403

    shown = pat.get("/tasks/laptop")
    expect shown.int_at("minutes") == 90 and shown.text_at("responsible.team") == "it"
    expect pat.get("/tasks").text_at("tasks.0.id") == "laptop"
    expect pat.delete("/tasks/laptop").status() == 204
    expect pat.get("/tasks/laptop").status() == 404
  })
}

// The body of a plain task, with one field set to this JSON.
fn task_with(field: Str, value: Str) -> Text {
  var fields = json.decode<Map<Text, json.Tree>>(task_body(task(60)))
  fields[field] = json.decode<json.Tree>(value)
  json.encode(fields)
}

fn list_of(count: Size, item: Str) -> Text { "[{List.filled(count, copy item).join(",")}]" }

test "each field of a task is accepted at its limit, and refused just past it" {
  with_server(() => {
    pat = log_in("pat")
    _ = save_task(pat, "a", task(60))
    limits: List<(Text, Text, Text)> = [
      ("title", json.quote("é".repeat(200)), json.quote("é".repeat(201))),
      ("details", json.quote("é".repeat(2_000)), json.quote("é".repeat(2_001))),
      ("minutes", "100000", "100001"),
      ("due_day", "-365", "-366"),
      ("due_day", "1825", "1826"),
      ("prerequisites", list_of(50, `"a"`), list_of(51, `"a"`)),
      ("audience", list_of(50, `{}`), list_of(51, `{}`)),
    ]
    for i, (field, most, too_much) in limits {
      expect pat.put("/tasks/b", task_with(field, most)).status() == if i == 0 { 201 } else { 200 }
      expect_bad_field(pat.put("/tasks/b", task_with(field, too_much)), field)
    }
  })
}

test "a task may be once per job, site or contract, each named once" {
  with_server(() => {
    pat = log_in("pat")
    plain = `{"title":"Fire exits","minutes":60,"audience":[{}],"responsible":"hire"}`
    expect pat.put("/tasks/exits", plain).json_at("once_per") == "[]"

    for (fields, status) in [
      (`["site","contract","job"]`, 200),
      (`["team"]`, 400),
      (`["site","site"]`, 400),
      (`["site","job","site"]`, 400),
    ] {
      body = plain.replace(`"minutes"`, "\"once_per\":{fields},\"minutes\"")
      expect pat.put("/tasks/exits", body).status() == status
    }

    expect pat.get("/tasks/exits").json_at("once_per") == `["site","contract","job"]`
  })
}

test "a change that would leave a task waiting forever is refused, and names the tasks" {
  with_server(() => {
    pat = log_in("pat")
    missing = save_task(pat, "b", task(after: ["a"]))
    expect missing.text_at("error") == "unknown_prerequisite"
      and missing.json_at("tasks") == `["a"]`

    _ = save_task(pat, "a", task())
    expect save_task(pat, "b", task(after: ["a"])).status() == 201
    cycle = save_task(pat, "a", task(after: ["b"]))
    expect cycle.status() == 409 and cycle.text_at("error") == "cycle"
    expect cycle.int_at("tasks.size") == 2 and pat.get("/tasks/a").json_at("prerequisites") == "[]"

    needed = pat.delete("/tasks/a")
    expect needed.status() == 409 and needed.json_at("tasks") == `["b"]`
  })
}

test "two edits at once can't make a cycle between them" {
  with_server(() => {
    pat = log_in("pat")
    ids: List<Name> = ["a", "b"]
    for id in ids { _ = save_task(pat, id, task()) }
    statuses = simulate(only: [], () => tasks.map_index(2, i => {
      save_task(pat, ids[i], task(after: [ids[1 - i]])).status()
    }))

    expect statuses.sorted() == [200, 409]
  })
}

test "a deleted task's id is refused while it has work, unless personnel restore that" {
  with_server(() => {
    at = open_office([("safety", task())], second_week)
    _ = at.finish(at.ann, "safety")
    expect at.pat.delete("/tasks/safety").status() == 204

    refused = save_task(at.pat, "safety", task())
    expect refused.status() == 409 and refused.text_at("error") == "id_has_work"
    expect refused.contains("another id") and refused.contains("?restore=true")
    expect at.pat.put("/tasks/safety?restore=false", task_body(task())).status() == 409
    expect at.pat.get("/tasks/safety").status() == 404

    expect save_task(at.pat, "safety", task(), restore: true).status() == 201
    expect at.step("safety", "status") == `"finished"`

    _ = at.pat.delete("/tasks/safety")
    expect at.pat.delete(at.hire).status() == 204
    expect save_task(at.pat, "safety", task()).status() == 201
  })
}

test "logged minutes hold a deleted id, even off the path, but not once they're set back to 0" {
  minutes = each(0, 1)
  with_server(() => {
    at = open_office([("tour", task(30, audience: [Group { site: "leeds" }]))])
    for logged in [20, minutes] { expect at.log_time(at.ann, "tour", logged).status() == 204 }
    _ = at.move(`{"site":"york"}`)
    _ = at.pat.delete("/tasks/tour")
    expect save_task(at.pat, "tour", task(30)).status() == if minutes == 0 { 201 } else { 409 }

    _ = save_task(at.pat, "tour", task(30), restore: true)
    expect at.plan().int_at("tasks.0.minutes") == 30 - minutes
  })
}

test "on an id that's new or in use, restoring makes no difference" {
  restore = each(false, true)
  with_server(() => {
    at = open_office()
    expect save_task(at.pat, "safety", task(), restore).status() == 201
    _ = at.finish(at.ann, "safety")
    expect save_task(at.pat, "safety", task(60), restore).status() == 200
    expect at.step("safety", "status") == `"finished"`
  })
}

test "a task that's deleted and saved anew doesn't get a finish that was sent meanwhile" {
  with_server(() => {
    at = open_office([("safety", task(30))])
    statuses = simulate(only: [], () => tasks.map_index(2, i => {
      if i == 0 { return at.finish(at.ann, "safety").status() }
      _ = at.pat.delete("/tasks/safety")
      save_task(at.pat, "safety", task(30, responsible: :manager)).status()
    }))

    expect statuses == [204, 409] or (statuses[0] is 403 | 404 and statuses[1] == 201)
  })
}
