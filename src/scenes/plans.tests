// A hire's plan for the day, and the work queue of managers and technicians.
import server/scenarios { day, wait }
import ../main { with_server }
import ../office { hiring, new_colleague, Offer, open_office, task_ids }
import ../samples { hospital, task }

with scenarios

test "a hire gets a day's worth of tasks, and first those that unblock urgent work" {
  with_server(() => {
    at = open_office(hospital())
    morning = at.plan()
    expect morning.text_at("date") == "2027-03-01" and morning.int_at("minutes_available") == 120
    expect task_ids(morning, "tasks") == ["safety", "handbook"]
    expect morning.text_at("tasks.0.unblocks") == "leeds-tour"
    expect morning.text_at("tasks.0.needed_by") == "2027-03-02"

    // The technician's hour isn't the hire's.
    _ = at.finish(at.tess, "laptop")
    _ = at.finish(at.ann, "safety")
    expect at.spent() == 45 and task_ids(at.plan(), "tasks") == ["leeds-tour"]

    wait(day)
    expect task_ids(at.plan(), "tasks") == ["leeds-tour", "records"]
    _ = at.set_day(at.max, "2027-03-02", 100)
    expect task_ids(at.plan(), "tasks") == ["leeds-tour", "handbook"]
  })
}

test "a transfer doesn't give back the minutes that were spent on a dropped task" {
  with_server(() => {
    at = open_office(hospital())
    for id in ["safety", "leeds-tour"] { _ = at.finish(at.ann, id) }
    _ = at.move(`{"site":"york"}`)
    expect at.spent() == 75 and task_ids(at.plan(), "tasks") == ["york-tour"]
  })
}

test "a long task is offered in parts, and logged time counts toward it and the day" {
  with_server(() => {
    at = open_office([("course", task(150))])
    expect at.plan().int_at("tasks.0.minutes") == 120
      and at.plan().json_at("tasks.0.is_part") == "true"

    // The second number corrects the first.
    for minutes in [10, 100] {
      expect at.log_time(at.ann, "course", minutes).status() == 204
    }

    expect at.plan().int_at("tasks.0.minutes") == 20

    wait(day)
    expect at.plan().int_at("tasks.0.minutes") == 50
      and at.plan().json_at("tasks.0.is_part") == "false"
    _ = at.log_time(at.ann, "course", 70)
    expect at.plan().int_at("tasks.0.minutes") == 1

    _ = at.finish(at.ann, "course")
    expect at.spent() == 71 and at.log_time(at.ann, "course", 5).status() == 409
  })
}

test "managers and technicians see their open parts, with the most urgent first" {
  with_server(() => {
    desk = task(after: ["welcome"], responsible: :team("it"))
    at = open_office(hospital() + [("desk", desk)])
    bo = new_colleague(at.pat, "bo")
    _ = at.pat.post("/hires", hiring(bo, at.tess, Offer { start: "2027-02-22" }))
    expect task_ids(at.max.get("/work"), "work") == ["welcome"]
    expect at.ann.get("/work").int_at("total") == 0

    queue = at.tess.get("/work")
    expect task_ids(queue, "work") == ["laptop", "laptop", "welcome"]
    expect queue.text_at("work.0.name") == "bo"
      and queue.text_at("work.0.needed_by") == "2027-02-26"
    expect queue.text_at("work.1.name") == "ann"
      and queue.text_at("work.1.needed_by") == "2027-03-05"
    second = at.tess.get("/work?skip=1&limit=1")
    expect second.json_at("work") == "[{queue.json_at("work.1")}]" and second.int_at("total") == 3

    _ = at.finish(at.tess, "laptop")
    _ = at.finish(at.max, "welcome")
    expect task_ids(at.tess.get("/work"), "work") == ["laptop", "welcome", "desk"]
  })
}
