// Finishing tasks, and taking them back.
import tasks
import server/scenarios { day, wait }
import ../main { with_server }
import ../office { new_colleague, open_office, save_task, task_ids }
import ../samples { hospital, task }

with scenarios

test "only whoever is responsible finishes a task" {
  with_server(() => {
    at = open_office(hospital())
    stranger = new_colleague(at.pat, "sid", ["facilities"])
    _ = at.change_person(at.ann, `{"teams":["it"]}`)

    for (id, responsible) in [("laptop", at.tess), ("welcome", at.max), ("safety", at.ann)] {
      expect at.finish(at.pat, id).status() == 403
      for (other, status) in [(at.ann, 403), (at.max, 403), (at.tess, 404), (stranger, 404)] {
        if other.id != responsible.id { expect at.finish(other, id).status() == status }
      }

      expect at.step(id, "status") == `"open"`
      expect at.finish(responsible, id).status() == 204
      expect at.step(id, "status") == `"finished"`
    }

    expect at.finish(at.ann, "york-tour").status() == 404
  })
}

test "a task can't be finished before its prerequisites, and a repeat changes nothing" {
  with_server(() => {
    at = open_office(hospital())
    _ = at.finish(at.ann, "safety")
    early = at.finish(at.ann, "records")
    expect early.status() == 409 and early.json_at("tasks") == `["laptop"]`
    expect at.step("records", "status") == `"blocked"`

    _ = at.finish(at.tess, "laptop")
    expect at.finish(at.ann, "records").status() == 204
    wait(day)
    expect at.finish(at.tess, "laptop").status() == 204
    expect at.step("laptop", "finished") == `{"by":"tess","on":"2027-03-01"}`
  })
}

test "a new prerequisite of a finished task is still to do, but doesn't block what follows that" {
  with_server(() => {
    at = open_office([("safety", task()), ("tour", task(after: ["safety"], due_day: 0))])
    _ = at.finish(at.ann, "safety")
    _ = save_task(at.pat, "badge", task(1_000, audience: [], responsible: :team("it")))
    expect save_task(at.pat, "safety", task(after: ["badge"])).status() == 200

    expect at.step("safety", "status") == `"finished"` and at.step("badge", "status") == `"open"`
    expect task_ids(at.plan(), "tasks") == ["tour"] and at.finish(at.ann, "tour").status() == 204

    // Ann isn't ready without it.
    outlook = at.outlook()
    expect outlook.text_at("ready_on") == "2027-03-03"
      and task_ids(outlook, "held_up_by") == ["badge"]

    // Once the finished work is taken back, the new prerequisite binds it.
    for id in ["tour", "safety"] { expect at.take_back(at.pat, id).status() == 204 }

    expect at.finish(at.ann, "safety").json_at("tasks") == `["badge"]`
  })
}

test "a task that was finished by mistake is reopened, unless finished work rests on it" {
  with_server(() => {
    at = open_office(hospital())
    for id in ["safety", "leeds-tour"] { _ = at.finish(at.ann, id) }
    resting = at.take_back(at.ann, "safety")
    expect resting.status() == 409 and resting.json_at("tasks") == `["leeds-tour"]`

    expect at.take_back(at.max, "leeds-tour").status() == 403
    expect at.take_back(at.pat, "leeds-tour").status() == 204
    expect at.take_back(at.ann, "safety").status() == 204
    expect at.step("leeds-tour", "status") == `"blocked"`
  })
}

test "a task isn't finished while its prerequisite is being reopened" {
  with_server(() => {
    at = open_office(hospital())
    _ = at.finish(at.ann, "safety")
    statuses = simulate(only: [], () => tasks.map_index(2, i => {
      if i == 0 {
        at.finish(at.ann, "leeds-tour").status()
      } else {
        at.take_back(at.pat, "safety").status()
      }
    }))

    expect statuses.sorted() == [204, 409]
  })
}
