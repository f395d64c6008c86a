// Renaming a job, site or contract.
import tasks
import server/scenarios { kill, start }
import ../catalog { Group, Task }
import ../main { with_server }
import ../office {
  Colleague, hiring, new_colleague, Offer, Office, on_friday, open_office, renaming, save_task,
  seventh_week, task_ids,
}
import ../samples { exits, task }

with scenarios

// Ann is a nurse in Leeds, and Bob is a porter in York. Returns Ann's office, and Bob.
fn two_sites() -> (Office, Colleague) {
  anns = Offer { contract: "permanent", start: "2027-01-25", minutes: 240 }
  bobs = Offer { ..anns, job: "porter", site: "york", minutes: 120 }
  badged: catalog.Audience = [Group { job: "nurse", site: "leeds" }, Group { site: "york" }]
  at = open_office(
    [
      ("exits", exits),
      ("parking", task(audience: [Group { site: "leeds" }], due_day: 3)),
      ("badge", task(audience: badged, responsible: :team("it"))),
    ],
    anns,
  )

  bob = new_colleague(at.pat, "bob")
  expect at.pat.post("/hires", hiring(bob, at.max, bobs)).status() == 201
  (at, bob)
}

test "a rename changes the name wherever it's shown, and restarts no clock" {
  with_server(() => {
    (at, bob) = two_sites()
    before = at.all_shown()
    reply = at.rename("site", "leeds", "leeds-general")
    expect reply.status() == 200 and reply.body == `{"hires":1,"tasks":["badge","parking"]}`
    expect at.all_shown() == before.replace(`"leeds"`, `"leeds-general"`)

    expect at.pat.get(at.hire).text_at("site") == "leeds-general"
    expect at.pat.get("/hires/{bob.id}").text_at("site") == "york"
    queue = at.tess.get("/work")
    expect queue.text_at("work.0.site") == "leeds-general"
      and queue.text_at("work.1.site") == "york"
    expect at.pat.get("/tasks/badge").json_at("audience")
      == `[{"job":"nurse","site":"leeds-general"},{"site":"york"}]`
    expect task_ids(at.pat.get("{at.hire}/path"), "steps").sorted() == ["badge", "exits", "parking"]

    // Nor is it a move to save her terms again, with or without the new name.
    for changes in [`{}`, `{"site":"leeds-general"}`] {
      expect at.move(changes).text_at("site") == "leeds-general"
      expect at.step("exits", "due") == `"2027-01-27"`
      expect at.step("parking", "due") == `"2027-01-28"`
    }
  })
}

test "a finish outlasts a rename and a kill, and takes the new name" {
  with_server(() => {
    (at, _) = two_sites()
    on_friday(() => _ = at.finish(at.ann, "exits"))
    expect at.rename("site", "leeds", "leeds-general").status() == 200
    kill()
    start([])
    expect at.step("exits", "finished") == `{"by":"ann","on":"2027-03-05"}`

    _ = at.move(`{"site":"york"}`)
    expect at.step("exits", "earlier")
      == `[{"by":"ann","on":"2027-03-05","job":"nurse","site":"leeds-general","contract":"permanent"}]`
    expect at.move(`{"site":"leeds-general"}`).json_at("kept") == `["exits"]`
  })
}

test "logged minutes outlast a rename of the job that they're for" {
  with_server(() => {
    (at, _) = two_sites()
    _ = save_task(at.pat, "course", task(600, once_per: [:job]))
    on_friday(() => expect at.log_time(at.ann, "course", 200).status() == 204)

    expect at.rename("job", "nurse", "staff-nurse").body == `{"hires":1,"tasks":["badge"]}`
    expect at.step("course", "logged") == `{"2027-03-05":200}`
  })
}

test "a rename leaves the same word in another field, a task's id and text, and a team" {
  with_server(() => {
    (at, bob) = two_sites()
    _ = at.pat.patch("/hires/{bob.id}", `{"contract":"york"}`)
    york = Task { ..task(responsible: :team("york")), title: "york", details: "york" }
    saved = save_task(at.pat, "york", york)

    expect at.rename("site", "york", "hull").body == `{"hires":1,"tasks":["badge"]}`
    terms = at.pat.get("/hires/{bob.id}")
    expect terms.text_at("site") == "hull" and terms.text_at("contract") == "york"
    expect at.pat.get("/tasks/york").body == saved.body
  })
}

test "a rename reaches a hire who is disabled, or whose manager is" {
  with_server(() => {
    (at, bob) = two_sites()
    for person in [at.max, bob] { _ = at.change_person(person, `{"is_disabled":true}`) }
    expect at.rename("contract", "permanent", "staff").body == `{"hires":2,"tasks":[]}`
    for hire in [at.ann, bob] {
      expect at.pat.get("/hires/{hire.id}").text_at("contract") == "staff"
    }
  })
}

test "a rename's refusals come in order, and change nothing" {
  with_server(() => {
    (at, _) = two_sites()
    _ = save_task(at.pat, "ferry", task(audience: [Group { site: "hull" }]))
    before = at.all_shown()
    for field in ["site", "team"] {
      expect at.max.post("/renames", renaming(field, "leeds", "bath")).status() == 403
    }

    for (field, from, to, status) in [
      ("team", "it", "tech", 400),
      ("site", "leeds", "Leeds General", 400),
      ("site", "Leeds", "bath", 400),
      ("site", "leeds", "leeds", 400),
      ("site", "paris", "paris", 400),
      ("site", "paris", "york", 404),
      ("job", "leeds", "clerk", 404),
      ("site", "leeds", "york", 409),
      ("site", "leeds", "hull", 409),
      ("job", "nurse", "porter", 409),
    ] {
      refusal = at.rename(field, from, to)
      expect refusal.status() == status and at.all_shown() == before
      if status == 409 { expect refusal.text_at("error") == "name_in_use" }
    }
  })
}

test "a name that only old work has can't be taken, until that's renamed" {
  is_finish = each(true, false)
  with_server(() => {
    at = open_office([("exits", exits)], seventh_week)
    if is_finish { _ = at.finish(at.ann, "exits") } else { _ = at.log_time(at.ann, "exits", 20) }
    _ = at.move(`{"site":"york"}`)
    _ = at.pat.delete("/tasks/exits")
    expect at.rename("site", "york", "leeds").text_at("error") == "name_in_use"
    _ = save_task(at.pat, "exits", exits, restore: true)
    expect at.rename("site", "york", "leeds").text_at("error") == "name_in_use"

    expect at.rename("site", "leeds", "leeds-old").body == `{"hires":0,"tasks":[]}`
    expect at.rename("site", "york", "leeds").body == `{"hires":1,"tasks":[]}`
    expect at.step("exits", "status") == `"open"` and at.step("exits", "logged") == `{}`

    _ = at.move(`{"site":"leeds-old"}`)
    if is_finish {
      expect at.step("exits", "status") == `"finished"`
    } else {
      expect at.step("exits", "logged") == `{"2027-03-01":20}`
    }
  })
}

test "work that was taken back, or set back to 0, holds no name" {
  with_server(() => {
    at = open_office([("exits", exits)], seventh_week)
    for minutes in [20, 0] { expect at.log_time(at.ann, "exits", minutes).status() == 204 }
    _ = at.finish(at.ann, "exits")
    expect at.take_back(at.ann, "exits").status() == 204
    _ = at.move(`{"site":"york"}`)
    expect at.rename("site", "leeds", "hull").status() == 404
    expect at.rename("site", "york", "leeds").status() == 200
  })
}

test "a rename can be undone, or else leaves the old name to another site" {
  with_server(() => {
    (at, _) = two_sites()
    on_friday(() => _ = at.finish(at.ann, "exits"))
    before = at.all_shown()
    _ = at.rename("site", "leeds", "hull")
    expect at.rename("site", "leeds", "hull").status() == 404
    expect at.rename("site", "hull", "leeds").status() == 200 and at.all_shown() == before

    _ = at.rename("site", "leeds", "hull")
    tram = save_task(at.pat, "tram", task(audience: [Group { site: "leeds" }]))
    expect tram.json_at("audience") == `[{"site":"leeds"}]`
    moved = at.move(`{"site":"leeds"}`)
    expect moved.text_at("site") == "leeds" and moved.json_at("redo") == `["exits"]`
    expect moved.json_at("added") == `["tram"]`
      and moved.json_at("dropped") == `["badge","parking"]`
  })
}

test "of two renames to one name at once, one is refused, and a finish meanwhile is kept" {
  with_server(() => {
    at = open_office([("exits", exits)])
    bob = new_colleague(at.pat, "bob")
    _ = at.pat.post("/hires", hiring(bob, at.max, Offer { site: "york" }))
    replies = simulate(only: [], () => tasks.map_index(3, i => match i {
      0 => at.rename("site", "leeds", "hull")
      1 => at.rename("site", "york", "hull")
      else => at.finish(at.ann, "exits")
    }))

    expect replies.map(reply => reply.status()).sorted() == [200, 204, 409]
    sites = [at.ann, bob].map(hire => at.pat.get("/hires/{hire.id}").text_at("site"))
    expect sites.join(" ") == if replies[0].status() == 200 { "hull york" } else { "leeds hull" }
    expect at.step("exits", "status") == `"finished"`
  })
}

test "whatever fails during a rename, it's made everywhere or nowhere" {
  with_server(() => {
    (at, _) = two_sites()
    on_friday(() => _ = at.finish(at.ann, "exits"))
    before = at.all_shown()
    reply = simulate(() => at.rename("site", "leeds", "hull"))
    after = at.all_shown()
    if reply.end is :status(200) or after != before {
      expect after == before.replace(`"leeds"`, `"hull"`)
    }
  })
}
