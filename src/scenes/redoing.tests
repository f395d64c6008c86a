// Tasks that are once per job, site or contract, and so have to be redone after a move.
import json
import server/scenarios { kill, start }
import ../catalog { Group, Task }
import ../main { with_server }
import ../office {
  expect_named, on_friday, open_office, save_task, seventh_week, sixth_week, task_ids,
}
import ../samples { exits, gdpr, task }

with scenarios

test "a finish at another site still uses up the day, and outlasts a redo that's taken back" {
  with_server(() => {
    at = open_office([("exits", exits), ("gdpr", gdpr)], seventh_week)
    _ = at.set_day(at.max, "2027-03-01", 100)
    _ = at.finish(at.ann, "exits")
    _ = at.move(`{"site":"york"}`)
    expect at.spent() == 60 and task_ids(at.plan(), "tasks") == ["gdpr"]
    expect at.outlook().text_at("ready_on") == "2027-03-02"
    expect at.take_back(at.ann, "exits").status() == 404

    expect at.finish(at.ann, "exits").status() == 204 and at.spent() == 120
    expect at.take_back(at.ann, "exits").status() == 204 and at.spent() == 60
    _ = at.move(`{"site":"leeds"}`)
    expect at.step("exits", "status") == `"finished"`
  })
}

test "a task to redo blocks only unfinished work, and only newer work stops its taking back" {
  with_server(() => {
    at = open_office(
      [
        ("exits", exits),
        ("gdpr", gdpr),
        ("records", task(after: ["exits"])),
        ("ward", task(after: ["exits"])),
        ("quiz", task(after: ["records"])),
      ],
      seventh_week,
    )
    for id in ["exits", "records"] { _ = at.finish(at.ann, id) }
    _ = at.move(`{"site":"york"}`)
    expect at.step("records", "status") == `"finished"` and at.step("quiz", "status") == `"open"`
    early = at.finish(at.ann, "ward")
    expect early.status() == 409
    expect_named(early, "blocked", ["exits"])

    expect at.finish(at.ann, "exits").status() == 204
    expect at.take_back(at.ann, "exits").status() == 204

    for id in ["exits", "ward"] { expect at.finish(at.ann, id).status() == 204 }
    resting = at.take_back(at.ann, "exits")
    expect resting.status() == 409
    expect_named(resting, "still_needed", ["ward"])
  })
}

test "an edit of what a task is once per reopens it, or lets the last of its finishes stand" {
  with_server(() => {
    tour = task(60, responsible: :manager)
    at = open_office([("tour", tour)], sixth_week)
    on_friday(() => _ = at.finish(at.max, "tour"))
    expect at.move(`{"site":"york"}`).json_at("kept") == `["tour"]`

    _ = save_task(at.pat, "tour", Task { ..tour, once_per: [:site] })
    expect at.step("tour", "status") == `"open"`
    expect task_ids(at.max.get("/work"), "work") == ["tour"]
    expect at.step("tour", "earlier")
      == `[{"by":"max","on":"2027-03-05","job":"nurse","site":"leeds","contract":"temp"}]`

    _ = at.finish(at.max, "tour")
    _ = save_task(at.pat, "tour", tour)
    expect at.step("tour", "finished") == `{"by":"max","on":"2027-03-08"}`
    expect at.step("tour", "earlier") == "[]"

    expect at.take_back(at.max, "tour").status() == 204 and at.step("tour", "status") == `"open"`
    _ = at.move(`{"site":"leeds"}`)
    expect at.step("tour", "status") == `"open"`
  })
}

test "earlier finishes are shown oldest first, and outlast a kill" {
  with_server(() => {
    at = open_office([("exits", exits)], seventh_week)
    for site in ["york", "hull", "leeds"] {
      expect at.finish(at.ann, "exits").status() == 204
      _ = at.move(json.object().put("site", site).finish())
    }

    _ = at.move(`{"site":"bath"}`)
    kill()
    start([])
    earlier = json.parse(at.step("exits", "earlier"))
    expect earlier.root().items().map(it => copy it.at("site").text()) == ["leeds", "york", "hull"]
  })
}

test "only a change of what a task is once per has it redone, and its work still holds its id" {
  with_server(() => {
    rota = task(30, once_per: [:job, :site])
    at = open_office([("rota", rota)], seventh_week)
    _ = at.finish(at.ann, "rota")
    others: List<Text> = [
      `{"contract":"permanent"}`,
      json.object().put("manager", at.tess.id).finish(),
      `{"start":"2027-02-01"}`,
      `{"week":{"mon":60}}`,
    ]
    for changes in others { expect at.move(changes).json_at("redo") == "[]" }

    expect at.move(`{"job":"midwife"}`).json_at("redo") == `["rota"]`
    expect at.pat.delete("/tasks/rota").status() == 204
    refused = save_task(at.pat, "rota", rota)
    expect refused.status() == 409 and refused.text_at("error") == "id_has_work"
  })
}

test "what's to be redone is sorted by id, and is only on the new path" {
  with_server(() => {
    at = open_office(
      [
        ("walk", exits),
        ("drill", Task { ..exits, prerequisites: ["walk"] }),
        ("parking", Task { ..exits, audience: [Group { site: "leeds" }] }),
      ],
      seventh_week,
    )
    for id in ["walk", "drill", "parking"] { expect at.finish(at.ann, id).status() == 204 }
    expect at.move(`{"site":"york"}`).json_at("redo") == `["drill","walk"]`
  })
}
