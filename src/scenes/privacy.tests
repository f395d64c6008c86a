// What each caller can learn or change of someone else's onboarding, on every route.
import json
import server/access_test { Customer }
import server/request_search
import server/scenarios { anonymous }
import server/two_worlds
import ../catalog { Group, Task }
import ../main { with_server }
import ../names { SavedKey }
import ../office { hiring, log_in, new_colleague, open_office, renaming, save_task }
import ../samples { hospital, task }

with scenarios

// Each hire and their manager are one customer. Personnel and the technician serve them all.
fn set_up_customer(name: Str) -> Customer {
  pat = log_in("pat")
  (hire, manager) = (new_colleague(pat, name), new_colleague(pat, "{name}-manager"))
  technician = new_colleague(pat, "{name}-technician", ["it"])
  for (id, task) in hospital() { _ = save_task(pat, id, task) }
  theirs = Group { contract: SavedKey(name) }
  _ = save_task(pat, name, Task {
    ..task(600, audience: [theirs], due_day: -1, once_per: [:job, :contract]),
    title: name,
  })

  _ = pat.post(
    "/hires",
    hiring(hire, manager).replace(`"job"`, `"time_zone":"Europe/London","job"`),
  )

  url = "/hires/{hire.id}"
  _ = pat.patch(url, json.object().put("contract", name).finish())
  _ = manager.put("{url}/days/2027-03-02", `{"minutes":30}`)
  _ = hire.put("{url}/tasks/handbook/time", `{"minutes_today":10}`)
  _ = hire.put("{url}/tasks/handbook/time/2027-02-26", `{"minutes":20}`)
  _ = hire.put("{url}/tasks/safety/done", "")
  _ = hire.delete("{url}/tasks/safety/done")
  _ = hire.put("{url}/tasks/safety/done", "")
  _ = pat.post("/renames", renaming("contract", name, "{name}-renamed"))
  for (field, usual) in [("job", "nurse"), ("site", "leeds")] {
    _ = pat.post("/renames", renaming(field, usual, "renamed"))
    _ = pat.post("/renames", renaming(field, "renamed", usual))
  }

  // These end a person's sessions, so they're shown on someone who isn't needed.
  spare = new_colleague(pat, "{name}-spare")
  password = "secret words of {name}-spare"
  _ = spare.post(
    "/me/password",
    json.object().put("old_password", password).put("new_password", "{password}!").finish(),
  )
  _ = pat.post("/people/{spare.id}/invitation", "")
  _ = pat.patch("/people/{spare.id}", `{"is_disabled":true}`)

  // This manager loses their only hire to the other.
  (second, former) = (new_colleague(pat, "{name}-second"), new_colleague(pat, "{name}-former"))
  _ = pat.post("/hires", hiring(second, former))
  handover = json.object().put("manager", manager.id).finish()
  Customer {
    people: [manager.client, hire.client],
    staff: [pat.client, technician.client],
    staff_only: ["/people/*", "/tasks/*", "POST /hires", "PATCH DELETE /hires/:id", "/renames"],
    leavers: [(former.client, pat.client.new_request("PATCH", "/hires/{second.id}", handover))],
  }
}

test "each route keeps hires apart" {
  set_time_limit(5m)
  access_test.run(with_server, name => Customer { ..set_up_customer(name), leavers: [] }, [
    :shared_input("POST /join", "code"),
  ])
}

// This leaves out routes that the test above covers. A former manager keeps their account, and
// personnel may rightly end their sessions, or give them another hire.
test "a former manager keeps nothing of their hire" {
  set_time_limit(5m)
  left_out = ["/people/*", "/join", "/login", "/logout", "/me/*", "POST /hires", "PATCH /hires/:id"]
  access_test.run(with_server, set_up_customer, left_out.map(route => :untested(route)))
}

// After a scene, two_worlds tries each of its words in each part of a path, which for this route's
// three parts is more requests than a test may make. So the scenes send it themselves.
const sent_in_the_scene: [Str] = ["PUT /hires/:id/tasks/:task/time/:date"]

test "another hire, their manager and another team can't tell that someone is a hire" {
  set_time_limit(5m)
  two_worlds.run(with_server, worlds => {
    at = open_office(hospital())
    (bo, mel) = (new_colleague(at.pat, "bo"), new_colleague(at.pat, "mel"))
    sid = new_colleague(at.pat, "sid", ["facilities"])
    _ = worlds.secretly(
      owner: bo.client,
      outsiders: [at.ann.client, at.max.client, sid.client, anonymous()],
      () => {
        hired = at.pat.post("/hires", hiring(bo, mel))
        _ = bo.put("/hires/{bo.id}/tasks/handbook/time/2027-02-26", `{"minutes":20}`)
        _ = bo.put("/hires/{bo.id}/tasks/safety/done", "")
        hired
      },
    )

    for outsider in [at.ann, at.max, sid] {
      for id in ["laptop", "welcome", "safety", "york-tour", "no-such-task"] {
        url = "/hires/{bo.id}/tasks/{id}"
        _ = outsider.put("{url}/time", `{"minutes_today":5}`)
        for date in ["2027-03-01", "2027-03-02", "2026-01-01", "friday"] {
          _ = outsider.put("{url}/time/{date}", `{"minutes":5}`)
        }

        _ = outsider.put("{url}/done", "")
        _ = outsider.delete("{url}/done")
      }
    }

    worlds.also_get(["/hires?limit=1", "/work?limit=1"])
  }, except: sent_in_the_scene)
}

test "a technician can't tell how the rest of an onboarding is going" {
  set_time_limit(5m)
  two_worlds.run(with_server, worlds => {
    at = open_office(hospital())
    _ = worlds.secretly(owner: at.ann.client, outsiders: [at.tess.client], () => {
      _ = at.set_day(at.ann, "2027-03-02", 0)
      _ = at.log_time(at.ann, "handbook", 10)
      _ = at.correct(at.ann, "handbook", "2027-02-26", 20)
      _ = at.finish(at.max, "welcome")
      _ = at.move(`{"contract":"permanent","week":{"mon":60}}`)
      _ = at.move(`{"time_zone":"Pacific/Honolulu"}`)
      at.finish(at.ann, "safety")
    })

    for id in ["welcome", "safety", "handbook", "records", "laptop"] {
      _ = at.log_time(at.tess, id, 5)
      _ = at.correct(at.tess, id, "2027-03-01", 5)
      _ = at.finish(at.tess, id)
      _ = at.take_back(at.tess, id)
    }
  }, except: sent_in_the_scene)
}

// This sends thousands of generated requests, and fails if one breaks a rule in rules.stet, causes
// a panic or gets a 500.
test "no sequence of requests breaks a rule" (seed: request_search.Seed) {
  request_search.run(with_server, seed, set_up_customer)
}
