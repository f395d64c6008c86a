// Changing a hire's terms, the clocks that a move restarts, and previews.
import json
import tasks
import server/scenarios { day, wait }
import ../catalog { Group }
import ../main { with_server }
import ../office {
  expect_bad_field, on_friday, open_office, permanent_nurse, save_task, seventh_week, sixth_week,
  task_ids,
}
import ../samples { exits, gdpr, hospital, task }

with scenarios

test "a transfer rebuilds the path, and keeps the finished work that still applies" {
  with_server(() => {
    at = open_office(hospital())
    for id in ["safety", "leeds-tour", "handbook"] { _ = at.finish(at.ann, id) }
    expect at.max.patch(at.hire, `{"site":"york"}`).status() == 403

    moved = at.move(`{"site":"york"}`)
    expect moved.text_at("site") == "york" and moved.text_at("job") == "nurse"
    expect moved.json_at("added") == `["york-tour"]`
      and moved.json_at("dropped") == `["leeds-tour"]`
    expect moved.json_at("kept") == `["handbook","safety"]`
    expect at.step("safety", "status") == `"finished"`
      and at.step("york-tour", "status") == `"open"`

    // Work that left the path counts again if its task comes back.
    _ = at.move(`{"site":"leeds"}`)
    expect at.step("leeds-tour", "status") == `"finished"`
  })
}

test "a transfer's lists have prerequisites first" {
  with_server(() => {
    (york, leeds) = ([Group { site: "york" }], [Group { site: "leeds" }])
    at = open_office(
      [
        ("walk", task(60)),
        ("drill", task(60, ["walk"])),
        ("tram", task(60, audience: york)),
        ("pass", task(60, ["tram"], york)),
        ("permit", task(60, audience: leeds)),
        ("parking", task(60, ["permit"], leeds)),
      ],
      permanent_nurse,
    )
    for id in ["walk", "drill"] { _ = at.finish(at.ann, id) }

    moved = at.move(`{"site":"york"}`)
    expect moved.json_at("added") == `["tram","pass"]`
    expect moved.json_at("dropped") == `["permit","parking"]`
    expect moved.json_at("kept") == `["walk","drill"]` and moved.json_at("redo") == "[]"
  })
}

test "a hire whose manager is disabled can be moved only with a new one" {
  with_server(() => {
    at = open_office(offer: permanent_nurse)
    _ = at.change_person(at.max, `{"is_disabled":true}`)
    expect_bad_field(at.pat.patch(at.hire, `{"site":"york"}`), "manager")
    expect_bad_field(at.preview(`{"site":"york"}`), "manager")
    expect at.pat.get(at.hire).text_at("site") == "leeds"

    _ = at.move(json.object().put("site", "york").put("manager", at.tess.id).finish())
    expect at.pat.get(at.hire).text_at("site") == "york"
  })
}

test "a new start date moves the due dates, and a new manager takes over from the old" {
  with_server(() => {
    at = open_office(hospital())
    _ = at.move(`{"start":"2027-03-15"}`)
    expect at.step("records", "due") == `"2027-03-19"`

    expect at.pat.patch(at.hire, json.object().put("manager", at.ann.id).finish()).status() == 400
    _ = at.move(json.object().put("manager", at.tess.id).finish())
    expect at.max.get(at.hire).status() == 404 and at.finish(at.max, "welcome").status() == 404
    expect at.finish(at.tess, "welcome").status() == 204
  })
}

test "whatever fails during a transfer, work that was acknowledged is kept" {
  with_server(() => {
    at = open_office(hospital())
    work = [(at.ann, "safety"), (at.tess, "laptop"), (at.max, "welcome")]
    replies = simulate(() => tasks.map_index(4, i => {
      if i == 3 { return at.pat.patch(at.hire, `{"site":"york"}`) }
      at.finish(work[i].0, work[i].1)
    }))

    for i, (_, id) in work {
      if replies[i].end is :status(204) { expect at.step(id, "status") == `"finished"` }
    }

    if replies[3].end is :status(200) { expect at.pat.get(at.hire).text_at("site") == "york" }
  })
}

test "a new job's tasks are due from the day of the move, unless a new start date is later" {
  with_server(() => {
    midwives = [Group { job: "midwife" }]
    at = open_office(
      [
        ("exits", exits),
        ("gdpr", gdpr),
        ("badge", task(60, audience: midwives, responsible: :team("it"), due_day: -3)),
        ("births", task(60, audience: midwives, due_day: 7)),
      ],
      sixth_week,
    )
    on_friday(() => _ = at.finish(at.ann, "exits"))
    _ = at.move(`{"job":"midwife"}`)
    expect at.step("badge", "due") == `"2027-03-08"`
    expect at.tess.get("/work").text_at("work.0.needed_by") == "2027-03-08"
    expect at.step("births", "due") == `"2027-03-15"` and at.step("gdpr", "due") == `"2027-02-04"`
    expect task_ids(at.outlook(), "late") == ["gdpr"]
    expect task_ids(at.plan(), "tasks") == ["gdpr", "births"]

    _ = at.move(`{"start":"2027-03-15"}`)
    expect at.step("badge", "due") == `"2027-03-12"` and at.step("births", "due") == `"2027-03-22"`
  })
}

test "a clock restarts on the date in the new time zone, and only for a move that touches it" {
  with_server(() => {
    at = open_office([("exits", task(once_per: [:site]))], seventh_week)
    _ = at.move(`{"site":"maui","time_zone":"Pacific/Honolulu"}`)
    expect not at.ann.get("{at.hire}/path").contains(`"due"`)

    wait(7 * day)
    _ = save_task(at.pat, "exits", exits)
    _ = save_task(at.pat, "gdpr", gdpr)
    _ = at.move(`{"site":"maui","job":"midwife","time_zone":"UTC"}`)
    expect at.step("exits", "due") == `"2027-03-02"` and at.step("gdpr", "due") == `"2027-01-28"`

    for (begins, due) in [("1900-01-01", `"2027-03-02"`), ("2999-12-31", `"3000-01-02"`)] {
      _ = at.move(json.object().put("start", begins).finish())
      expect at.step("exits", "due") == due
    }
  })
}

test "a new task under a deleted id inherits its restarted clock" {
  with_server(() => {
    at = open_office([("exits", exits)], permanent_nurse)
    _ = at.move(`{"site":"york"}`)
    expect at.pat.delete("/tasks/exits").status() == 204
    for id in ["exits", "tour"] {
      expect save_task(at.pat, id, task(60, due_day: 5)).status() == 201
    }

    expect at.step("exits", "due") == `"2027-03-06"` and at.step("tour", "due") == `"2027-01-23"`
  })
}

test "a preview says what a move will have redone, and a move back restores the work" {
  with_server(() => {
    at = open_office([("exits", exits), ("gdpr", gdpr)], sixth_week)
    on_friday(() => {
      for id in ["exits", "gdpr"] { _ = at.finish(at.ann, id) }
    })

    path = at.pat.get("{at.hire}/path").body

    preview = at.preview(`{"site":"york"}`)
    expect preview.json_at("redo") == `["exits"]` and preview.json_at("kept") == `["gdpr"]`
    expect preview.text_at("ready_on") == "2027-03-08"
    expect at.pat.get(at.hire).text_at("site") == "leeds"
    expect at.pat.get("{at.hire}/path").body == path

    expect at.move(`{"site":"york"}`).body == preview.body
    expect at.step("exits", "status") == `"open"` and at.step("exits", "due") == `"2027-03-10"`
    expect task_ids(at.outlook(), "late") == []
    expect at.step("exits", "earlier")
      == `[{"by":"ann","on":"2027-03-05","job":"nurse","site":"leeds","contract":"temp"}]`

    back = at.move(`{"site":"leeds"}`)
    expect back.json_at("kept") == `["exits","gdpr"]` and back.json_at("redo") == "[]"
    expect at.step("exits", "earlier") == "[]"
    expect at.step("exits", "finished") == `{"by":"ann","on":"2027-03-05"}`
  })
}

test "a preview is refused just as the transfer would be" {
  with_server(() => {
    at = open_office([("exits", exits)], seventh_week)
    for (who, url, changes, status) in [
      (at.pat, at.hire, `{"time_zone":"Mars/Base"}`, 400),
      (at.pat, at.hire, `{"site":"New York"}`, 400),
      (at.pat, at.hire, `{"manager":"nobody"}`, 400),
      (at.pat, "/hires/{at.tess.id}", `{"site":"york"}`, 404),
      (at.max, at.hire, `{"site":"york"}`, 403),
    ] {
      (preview, real) = (who.patch("{url}?preview=true", changes), who.patch(url, changes))
      expect preview.status() == status and real.status() == status and preview.body == real.body
    }
  })
}

test "a preview that's unclear moves nobody, and one with a key leaves that for the real move" {
  with_server(() => {
    at = open_office(offer: seventh_week)
    for query in ["preview", "preview=", "preview=maybe", "preview=true&preview=false"] {
      expect at.pat.patch("{at.hire}?{query}", `{"site":"york"}`).status() == 400
    }

    keyed = at.pat.client.with_header("idempotency-key", "ann-goes-to-york")
    for (preview, site) in [(true, "leeds"), (false, "york")] {
      expect keyed.patch("{at.hire}?preview={preview}", `{"site":"york"}`).status() == 200
      expect at.pat.get(at.hire).text_at("site") == site
    }
  })
}

test "a finish that's sent during a move and a preview counts at just one site" {
  with_server(() => {
    at = open_office([("exits", exits)], seventh_week)
    replies = simulate(only: [], () => tasks.map_index(3, i => match i {
      0 => at.move(`{"site":"york"}`)
      1 => at.finish(at.ann, "exits")
      else => at.preview(`{"site":"hull"}`)
    }))

    expect replies[1].status() == 204 and at.pat.get(at.hire).text_at("site") == "york"
    was_in_leeds = replies[0].json_at("redo") == `["exits"]`
    expect (at.step("exits", "status") == `"finished"`) != was_in_leeds
    expect at.move(`{"site":"leeds"}`).int_at("kept.size") == if was_in_leeds { 1 } else { 0 }
  })
}
