// The ready date, what holds it up, and the tasks that nobody can do.
import server/scenarios { day, wait }
import ../main { with_server }
import ../model_inputs { date_of }
import ../office { Offer, Office, open_office, save_task, second_week, task_ids }
import ../samples { hospital, task }

with scenarios

test "the manager sees the ready date, what holds it up and what will be late" {
  with_server(() => {
    at = open_office(hospital())
    expect at.tess.get("{at.hire}/outlook").status() == 404

    // The tour and then the records each leave too little of a day for the handbook.
    expect at.outlook().text_at("ready_on") == "2027-03-03"
    expect at.outlook().int_at("late.size") == 0

    // A week later, only the technician's part and what waits for it are left.
    for id in ["safety", "leeds-tour", "handbook"] { _ = at.finish(at.ann, id) }
    _ = at.finish(at.max, "welcome")
    wait(7 * day)
    stuck = at.outlook()
    expect stuck.text_at("ready_on") == "2027-03-09" and stuck.int_at("tasks_left") == 2
    expect task_ids(stuck, "held_up_by") == ["laptop", "records"]
    expect stuck.text_at("held_up_by.0.responsible.team") == "it"
    expect task_ids(stuck, "late") == ["records"]

    _ = at.move(`{"start":"2027-03-22"}`)
    expect at.outlook().json_at("waits_for_start") == "true"
    expect at.max.get("/hires").text_at("hires.0.ready_on") == "2027-03-22"
  })
}

test "a long course doesn't make the outlook put off urgent work that opens during the day" {
  with_server(() => {
    at = open_office([
      ("course", task(240)),
      ("contract", task(10)),
      ("photo", task(10, ["contract"])),
      ("form", task(10, ["photo"], due_day: 0)),
      ("clearance", task(1_440, ["form"], responsible: :team("it"))),
    ])
    outlook = at.outlook()

    // Ann asks again after each task, and so has all three done on her first day.
    for id in ["contract", "photo", "form"] {
      expect at.plan().text_at("tasks.0.task") == id and at.finish(at.ann, id).status() == 204
    }

    expect outlook.text_at("ready_on") == "2027-03-04" and task_ids(outlook, "late") == []
  })
}

test "work beyond the horizon leaves no ready date, and whatever is due after it is late" {
  with_server(() => {
    at = open_office([("degree", task(100_000)), ("exam", task(1, ["degree"], due_day: 1_825))])

    // The days that a change leaves out keep their minutes.
    changed = at.move(`{"week":{"tue":0,"wed":0,"thu":0,"fri":0}}`)
    expect changed.int_at("week.mon") == 120 and not changed.contains("ready_on")

    outlook = at.outlook()
    expect not outlook.contains("ready_on") and not outlook.contains("projected")
    expect task_ids(outlook, "held_up_by") == ["degree"] and task_ids(outlook, "late") == ["exam"]
  })
}

test "the manager hears of the badge that ties with the laptop, until it no longer does" {
  with_server(() => {
    at = open_office(
      [("laptop", task(60, responsible: :team("it"))), ("badge", task(60, responsible: :manager))],
      second_week,
    )
    expect at.hold_ups() == ("2027-03-01", ["laptop"], ["badge"])

    _ = save_task(at.pat, "records", task(60, ["laptop", "badge"]))
    expect at.hold_ups() == ("2027-03-02", ["laptop", "records"], ["badge"])

    _ = save_task(at.pat, "laptop", task(600, responsible: :team("it")))
    expect at.hold_ups() == ("2027-03-03", ["laptop", "records"], [])
  })
}

test "the manager hears of what a tied task waits for, in the order of their days" {
  with_server(() => {
    at = open_office(
      [
        ("order", task(30, responsible: :manager)),
        ("photo", task(10)),
        ("laptop", task(60, ["order"], responsible: :team("it"))),
        ("badge", task(60, ["photo"], responsible: :manager)),
        ("records", task(60, ["laptop", "badge"])),
      ],
      second_week,
    )
    expect at.hold_ups() == ("2027-03-03", ["order", "laptop", "records"], ["photo", "badge"])
    expect at.outlook().json_at("also_held_up_by.0")
      == `{"task":"photo","title":"A task","responsible":"hire","status":"open","projected":"2027-03-01"}`
    expect at.outlook().text_at("also_held_up_by.1.projected") == "2027-03-02"
  })
}

// Ann started 42 days ago and has two hours on each weekday. Her records need the laptop.
fn needing_a_laptop() -> Office {
  open_office(
    [("laptop", task(60, responsible: :team("it"))), ("records", task(60, ["laptop"]))],
    Offer { start: "2027-01-18", minutes: 120 },
  )
}

test "colleagues who finish while a hire is on leave don't hold them up" {
  with_server(() => {
    at = needing_a_laptop()
    _ = save_task(at.pat, "badge", task(60, responsible: :manager))
    _ = save_task(at.pat, "records", task(60, ["laptop", "badge"]))
    for ahead in 0..5 {
      expect at.set_day(at.ann, "{date_of(ahead)}", 0).status() == 204
    }

    expect at.hold_ups() == ("2027-03-08", ["records"], [])
    expect at.outlook().json_at("waits_for_start") == "false"
  })
}

test "a hire with no minutes today waits only for a laptop that's still not ready tomorrow" {
  with_server(() => {
    at = needing_a_laptop()
    expect at.chain() == ["laptop 2027-03-01", "records 2027-03-02"]

    expect at.set_day(at.ann, "2027-03-01", 0).status() == 204
    expect at.chain() == ["records 2027-03-02"]

    _ = save_task(at.pat, "laptop", task(960, responsible: :team("it")))
    expect at.chain() == ["laptop 2027-03-02", "records 2027-03-03"]
  })
}

test "a hire who has spent all of today's minutes isn't waiting today" {
  with_server(() => {
    at = needing_a_laptop()
    _ = save_task(at.pat, "video", task(120))
    expect at.finish(at.ann, "video").status() == 204
    expect at.chain() == ["records 2027-03-02"]
  })
}

fn expect_undoable(at: Office, ids: Str) {
  expect at.ann.get("{at.hire}/outlook").json_at("nobody_can_do") == ids
  expect at.pat.get("{at.hire}/outlook").text_at("ready_on") == "2027-03-01"
}

test "a task that nobody can do is accepted and projected, but is flagged" {
  with_server(() => {
    at = open_office(offer: second_week)
    saved = save_task(at.pat, "keys", task(30, responsible: :team("facilites")))
    expect saved.status() == 201 and saved.json_at("team_is_empty") == "true"
    expect_undoable(at, `["keys"]`)

    _ = at.change_person(at.ann, `{"teams":["facilites"]}`)
    expect at.pat.get("/tasks/keys").json_at("team_is_empty") == "false"
    expect_undoable(at, `["keys"]`)

    _ = at.change_person(at.tess, `{"teams":["it","facilites"]}`)
    expect_undoable(at, "[]")

    _ = save_task(at.pat, "badge", task(60, responsible: :manager))
    _ = at.change_person(at.max, `{"is_disabled":true}`)
    expect_undoable(at, `["badge"]`)
  })
}

test "a team is empty once its members are disabled, and not while one is invited" {
  with_server(() => {
    at = open_office([("laptop", task(responsible: :team("it")))])
    _ = at.change_person(at.tess, `{"is_disabled":true}`)
    expect at.pat.get("/tasks/laptop").json_at("team_is_empty") == "true"
    expect at.outlook().json_at("nobody_can_do") == `["laptop"]`

    expect at.pat.post("/people", `{"name":"tom","teams":["it"]}`).status() == 201
    expect at.pat.get("/tasks/laptop").json_at("team_is_empty") == "false"
    expect at.outlook().json_at("nobody_can_do") == "[]"
  })
}

test "someone who is put on a team twice is on it until they're taken off" {
  with_server(() => {
    at = open_office([("keys", task(responsible: :team("doors")))])
    for (teams, is_empty) in [(`["doors","doors"]`, false), (`["doors"]`, false), ("[]", true)] {
      _ = at.change_person(at.tess, "\{\"teams\":{teams}\}")
      expect at.pat.get("/tasks/keys").json_at("team_is_empty") == "{is_empty}"
    }
  })
}
