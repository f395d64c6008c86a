// What any route's refusal says, and the query parameters that a write refuses.
import json
import random
import server/scenarios { Reply, TestClient, anonymous }
import ../main { with_server }
import ../model_inputs { pick }
import ../names { Name }
import ../office {
  expect_bad_field, expect_named, hiring, log_in, Office, open_office, permanent_nurse, renaming,
  save_task, seventh_week, task_body,
}
import ../samples { exits, gdpr, task }

with scenarios

test "a refusal names a prerequisite once, though the task lists it twice" {
  with_server(() => {
    at = open_office([("records", task()), ("quiz", task(after: ["records", "records"]))])
    logged = at.log_time(at.ann, "quiz", 5)
    for early in [at.finish(at.ann, "quiz"), logged] {
      expect early.status() == 409 and early.text_at("error") == "blocked"
      expect early.json_at("tasks") == `["records"]`
    }
  })
}

test "each kind of refusal names a task once, however the prerequisites are listed" {
  set_time_limit(120s)
  listed = List.filled_by(each(1..=4), _ => each<Name>("a", "b"))
  with_server(() => {
    expect_named(save_task(log_in("pat"), "quiz", task(after: listed)), "unknown_prerequisite", [
      listed[0],
    ])

    at = open_office([("a", task()), ("b", task()), ("quiz", task(after: listed))])
    expect_named(at.finish(at.ann, "quiz"), "blocked", listed)
    logged = at.log_time(at.ann, "quiz", 5)
    expect_named(logged, "blocked", listed)

    first = listed[0]
    expect_named(at.pat.delete("/tasks/{first}"), "still_needed", ["quiz"])
    expect_named(save_task(at.pat, first, task(after: ["quiz", "quiz"])), "cycle", [first, "quiz"])
    expect_named(save_task(at.pat, first, task(after: [first, first])), "cycle", [first])

    for id in listed { _ = at.finish(at.ann, id) }
    _ = at.finish(at.ann, "quiz")
    expect_named(at.take_back(at.pat, first), "still_needed", ["quiz"])
  })
}

test "a misspelled preview is refused, and moves nobody" {
  with_server(() => {
    at = open_office([("exits", exits)], seventh_week)
    for (query, field) in [
      ("previw=true", "previw"),
      ("Preview=true", "Preview"),
      ("preview=true&dry_run=true", "dry_run"),
    ] {
      expect_bad_field(at.pat.patch("{at.hire}?{query}", `{"site":"york"}`), field)
    }

    expect at.pat.get(at.hire).text_at("site") == "leeds"
    expect at.step("exits", "due") == `"2027-01-20"`

    for (preview, site) in [(true, "leeds"), (false, "york")] {
      expect at.pat.patch("{at.hire}?preview={preview}", `{"site":"york"}`).status() == 200
      expect at.pat.get(at.hire).text_at("site") == site
    }
  })
}

test "a route that has no preview refuses one, and a read ignores what it doesn't know" {
  with_server(() => {
    at = open_office([("exits", exits)], seventh_week)
    for refusal in [
      at.pat.delete("{at.hire}?preview=true"),
      at.pat.delete("/tasks/exits?preview=true"),
      at.pat.post("/renames?preview=true", renaming("site", "leeds", "hull")),
      at.ann.put("{at.hire}/tasks/exits/done?preview=true", ""),
    ] {
      expect_bad_field(refusal, "preview")
    }

    expect at.pat.get(at.hire).text_at("site") == "leeds" and at.step("exits", "status") == `"open"`
    expect at.pat.get("/hires?site=paris").text_at("hires.0.name") == "ann"
  })
}

test "a stray parameter is refused after the route is found, and before the caller is checked" {
  with_server(() => {
    at = open_office([("exits", task(60))], permanent_nurse)
    for (client, without_query) in [(at.ann.client, 403), (anonymous(), 401)] {
      for id in ["exits", "nothing"] {
        refusal = client.delete("/tasks/{id}?preview=true")
        expect_bad_field(refusal, "preview")
        expect refusal.text_at("error") == "unknown_name"
      }

      expect client.delete("/tasks/exits").status() == without_query
    }

    expect at.pat.post("/nothing?preview=true", "").status() == 404
    expect at.pat.post("/tasks/exits?preview=true", "").status() == 405
  })
}

test "a word that only looks like true or false neither moves a hire nor restores work" {
  with_server(() => {
    at = open_office([("exits", exits)], seventh_week)
    for word in ["0", "off", "no", "1", "on", "yes", "TRUE"] {
      expect_bad_field(at.pat.patch("{at.hire}?preview={word}", `{"site":"york"}`), "preview")
    }

    expect at.pat.get(at.hire).text_at("site") == "leeds"

    _ = at.finish(at.ann, "exits")
    _ = at.pat.delete("/tasks/exits")
    expect_bad_field(at.pat.put("/tasks/exits?restore=1", task_body(exits)), "restore")
    expect at.pat.get("/tasks/exits").status() == 404
    expect save_task(at.pat, "exits", exits, restore: true).status() == 201
    expect at.step("exits", "status") == `"finished"`
  })
}

// A request that works as it stands, and the query parameter that its route takes, if any.
data Write { by: TestClient, method: Text, url: Text, body: Text = "", takes: Text? = none }

fn Write.send(self, query: Str) -> Reply { @by.call(@method, "{@url}?{query}", @body) }

// One for each route that writes, in an order in which they all work.
fn every_write(at: Office) -> List<Write> {
  (pat, ann, step) = (at.pat.client, at.ann.client, "{at.hire}/tasks/exits")
  code = pat.post("/people", `{"name":"uma"}`).text_at("code")
  joining = json.object().put("code", code).put("password", "secret words of uma").finish()
  passwords = `{"old_password":"secret words of max","new_password":"some other words"}`
  [
    Write { by: anonymous(), method: "POST", url: "/join", body: joining },
    Write {
      by: anonymous(),
      method: "POST",
      url: "/login",
      body: `{"name":"uma","password":"secret words of uma"}`,
    },
    Write { by: at.max.client, method: "POST", url: "/me/password", body: passwords },
    Write { by: log_in("tess").client, method: "POST", url: "/logout" },
    Write { by: pat, method: "POST", url: "/people", body: `{"name":"vic"}` },
    Write { by: pat, method: "PATCH", url: "/people/{at.max.id}", body: `{"teams":["it"]}` },
    Write { by: pat, method: "POST", url: "/people/{at.max.id}/invitation" },
    Write { by: pat, method: "PUT", url: "/tasks/gdpr", body: task_body(gdpr), takes: "restore" },
    Write { by: pat, method: "DELETE", url: "/tasks/gdpr" },
    Write { by: pat, method: "POST", url: "/hires", body: hiring(at.tess, at.max) },
    Write { by: pat, method: "PATCH", url: at.hire, body: `{"site":"york"}`, takes: "preview" },
    Write { by: pat, method: "POST", url: "/renames", body: renaming("site", "york", "hull") },
    Write { by: ann, method: "PUT", url: "{at.hire}/days/2027-03-02", body: `{"minutes":0}` },
    Write { by: ann, method: "DELETE", url: "{at.hire}/days/2027-03-02" },
    Write { by: ann, method: "PUT", url: "{step}/time", body: `{"minutes_today":5}` },
    Write { by: ann, method: "PUT", url: "{step}/time/2027-02-26", body: `{"minutes":5}` },
    Write { by: ann, method: "PUT", url: "{step}/done" },
    Write { by: ann, method: "DELETE", url: "{step}/done" },
    Write { by: pat, method: "DELETE", url: "/hires/{at.tess.id}" },
  ]
}

// Names of query parameters, as they're sent and as they're meant.
const parameters: List<(Text, Text)> = [
  ("preview", "preview"),
  ("restore", "restore"),
  ("%70review", "preview"),
  ("RESTORE", "RESTORE"),
  ("preview+", "preview "),
  ("preview[]", "preview[]"),
  ("?preview", "?preview"),
  ("pr%C3%A9view", "préview"),
  ("%zz", "%zz"),
  ("limit", "limit"),
]

test "every write refuses the first parameter that it doesn't take, and no preview changes anything" {
  set_time_limit(120s)
  var rng = random.new(u64(each(0..4)))
  with_server(() => {
    at = open_office([("exits", exits)], seventh_week)
    for write in every_write(at) {
      before = at.all_shown() + at.pat.get("/people").body
      for first in parameters {
        sent = [first] + List.filled_by(rng.below(3), _ => pick(edit rng, parameters))
        (_, stray) = sent.first_where(((_, meant)) => meant != write.takes) else continue
        pairs = sent.map(((name, _)) => name + pick<Text>(edit rng, ["=true", "=false", "=", ""]))
        expect_bad_field(write.send(pairs.join("&")), stray)
      }

      for query in ["preview=true", "&%70review=%74rue&"] {
        expect write.send(query).status() == if write.takes == "preview" { 200 } else { 400 }
      }

      expect at.all_shown() + at.pat.get("/people").body == before
      expect write.send("").status() < 300
    }
  })
}

test "every parameter of a write has to be exactly true or false" {
  set_time_limit(120s)
  var rng = random.new(u64(each(0..2)))
  words: List<Text> = ["true", "false", "yes", "no", "on", "off", "t", "f", "1", "0", "null", ""]
  with_server(() => {
    at = open_office([("exits", exits)], seventh_week)
    for write in every_write(at) {
      if write.takes is some(name) {
        before = at.all_shown()
        for word in words {
          mixed = word.char_list()
            .map(c => if rng.below(2) == 0 { "{c}".upper_ascii() } else { "{c}" })
            .join("")
          for value in [copy word, word.upper_ascii(), mixed, "+{word}", "{word}%00", "{word}e"] {
            if value is "true" | "false" { continue }
            expect_bad_field(write.send("{name}={value}"), name)
          }
        }

        expect_bad_field(write.send("{name}=false&{name}=true"), name)
        expect at.all_shown() == before
      }

      expect write.send(if write.takes is some(name) { "{name}=false" } else { "" }).status() < 300
    }
  })
}

// The same write with each field of its body in turn set to something that may be refused.
fn Write.spoiled(self) -> List<Write> {
  if @body.is_empty() { return [] }
  fields = json.decode<Map<Text, json.Tree>>(@body)
  odd = [`""`, `"kitten7"`, `"password"`, json.quote("x".repeat(5_000)), "-1", "null", `["gdpr"]`]
  fields.keys().flat_map(field => odd.map(value => {
    var changed = copy fields
    changed[field] = json.decode<json.Tree>(value)
    Write { ..self, body: json.encode(changed) }
  }))
}

data Refusal is json.Json { message: Text, tasks: List<Text>? }

test "whichever write is refused, its message has no blank, and its `tasks` are tasks" {
  set_time_limit(120s)
  with_server(() => {
    at = open_office([("exits", exits)], seventh_week)
    for write in every_write(at) {
      others = [anonymous(), at.tess.client].map(by => Write { ..write, by })
      for attempt in write.spoiled() + [write, write] + others {
        reply = attempt.send("")
        if reply.status() < 400 { continue }

        refusal = json.decode<Refusal>(reply.body)
        expect not refusal.message.has('{')
        if refusal.tasks is some(ids) {
          expect not ids.is_empty() and ids.all(id => id is "exits" | "gdpr")
        }
      }
    }
  })
}
