// Logging time on a task, and correcting it.
import json
import tasks
import server/scenarios { day, wait }
import ../main { with_server }
import ../model_inputs { date_of }
import ../office { open_office, save_task, second_week, seventh_week }
import ../samples { hospital, task }

with scenarios

test "a step shows the minutes that were logged on each date, without zeros" {
  with_server(() => {
    at = open_office([("course", task(150))])
    expect at.step("course", "logged") == `{}`
    for minutes in [10, 0, 30] {
      _ = at.log_time(at.ann, "course", minutes)
      wait(day)
    }

    _ = at.finish(at.ann, "course")
    expect at.step("course", "logged") == `{"2027-03-01":10,"2027-03-03":30}`
  })
}

test "time is logged only by the hire, on an open task of their own" {
  with_server(() => {
    at = open_office(hospital())
    expect at.log_time(at.ann, "records", 5).status() == 409
      and at.log_time(at.ann, "welcome", 5).status() == 403
    expect at.log_time(at.max, "safety", 5).status() == 403
      and at.log_time(at.max, "welcome", 5).status() == 409
    expect at.spent() == 0
  })
}

test "a hire puts right the time that they logged on an earlier day" {
  with_server(() => {
    at = open_office([("course", task(600))], second_week)
    expect at.correct(at.ann, "course", "2027-02-26", 500).status() == 204
    expect at.plan().int_at("tasks.0.minutes") == 100

    expect at.correct(at.ann, "course", "2027-02-26", 50).status() == 204
    plan = at.plan()
    expect plan.int_at("tasks.0.minutes") == 240 and plan.json_at("tasks.0.is_part") == "true"
    expect plan.int_at("minutes_spent") == 0 and at.outlook().text_at("ready_on") == "2027-03-03"
    expect at.step("course", "logged") == `{"2027-02-26":50}`
  })
}

test "time is corrected only by the hire, up to 60 days back, on an open task of their own" {
  with_server(() => {
    at = open_office(
      [
        ("course", task(600)),
        ("exam", task(after: ["course"])),
        ("welcome", task(responsible: :manager)),
      ],
      second_week,
    )
    ann = at.ann
    for date in ["{date_of(1)}", "{date_of(-61)}", "9999-12-31", "2027-02-30", "friday"] {
      refused = at.correct(ann, "course", date, 50)
      expect refused.status() == 400 and refused.text_at("field") == "date"
    }

    for back in [0, 60] {
      expect at.correct(ann, "course", "{date_of(-back)}", 50).status() == 204
    }

    friday = "2027-02-26"
    for minutes in [-1, 1_441] {
      expect at.correct(ann, "course", friday, minutes).status() == 400
    }

    for (other, status) in [(at.max, 403), (at.pat, 403), (at.tess, 404)] {
      expect at.correct(other, "course", friday, 50).status() == status
    }

    expect at.correct(at.max, "welcome", friday, 50).text_at("error") == "not_hires_task"
    expect at.correct(ann, "exam", friday, 50).json_at("tasks") == `["course"]`

    _ = at.finish(at.ann, "course")
    finished = at.correct(ann, "course", friday, 50)
    expect finished.status() == 409 and finished.text_at("error") == "finished"
    expect at.step("course", "logged") == `{"2026-12-31":50,"2027-03-01":50}`
  })
}

test "corrections of two days at once are both kept, and a finish counts those before it" {
  with_server(() => {
    at = open_office([("course", task(600))], second_week)
    statuses = simulate(only: [], () => tasks.map_index(3, i => {
      if i == 2 { return at.finish(at.ann, "course").status() }
      at.correct(at.ann, "course", "{date_of(i - 4)}", 100 + i).status()
    }))

    logged = json.decode<Map<Text, Int>>(at.step("course", "logged"))
    for i in 0..2 {
      expect (statuses[i], logged.get("{date_of(i - 4)}")) is (204, some(_)) | (409, none)
    }

    expect statuses[2] == 204 and at.spent() == 600 - logged.values().sum()
  })
}

test "minutes from another job don't shorten a task that's once per job, but still use up the day" {
  with_server(() => {
    at = open_office([("course", task(600, once_per: [:job]))], seventh_week)
    _ = at.correct(at.ann, "course", "2027-02-26", 200)
    _ = at.log_time(at.ann, "course", 40)
    as_nurse = `{"2027-02-26":200,"2027-03-01":40}`
    _ = at.move(`{"site":"york"}`)
    expect at.step("course", "logged") == as_nurse

    _ = at.move(`{"job":"midwife"}`)
    expect at.step("course", "logged") == `{}` and at.spent() == 40
    expect at.plan().int_at("tasks.0.minutes") == 200
      and at.plan().json_at("tasks.0.is_part") == "true"
    expect at.outlook().text_at("ready_on") == "2027-03-03"
    expect at.log_time(at.ann, "course", 30).status() == 204 and at.spent() == 70

    _ = at.move(`{"job":"nurse"}`)
    expect at.step("course", "logged") == as_nurse and at.spent() == 70
  })
}

test "a date's minutes from several positions add up once they apply, and are replaced together" {
  with_server(() => {
    at = open_office([("course", task(6_000, once_per: [:site]))], seventh_week)
    for site in ["leeds", "york"] {
      _ = at.move(json.object().put("site", site).finish())
      expect at.log_time(at.ann, "course", 1_000).status() == 204
    }

    _ = save_task(at.pat, "course", task(6_000))
    expect at.step("course", "logged") == `{"2027-03-01":2000}`
    expect at.log_time(at.ann, "course", 30).status() == 204 and at.spent() == 30

    // The new minutes are York's.
    _ = save_task(at.pat, "course", task(6_000, once_per: [:site]))
    expect at.step("course", "logged") == `{"2027-03-01":30}`
    _ = at.move(`{"site":"leeds"}`)
    expect at.step("course", "logged") == `{}`

    _ = at.pat.delete("/tasks/course")
    expect save_task(at.pat, "course", task()).text_at("error") == "id_has_work"
  })
}
