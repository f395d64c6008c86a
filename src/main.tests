import json
import random
import server/access_test { Customer }
import server/request_search
import server/scenarios { Reply, TestClient, anonymous, kill, start, wait }
import server/two_worlds
import ./catalog { Group, PositionField, Task }
import ./hires
import ./model { Model, Onboarding }
import ./model_inputs {
  date_of, pick, random_rename, random_task, random_terms, real_task, real_terms,
}
import ./names { Name }
import ./office {
  Colleague, expect_bad_field, expect_named, hiring, log_in, new_colleague, Office, open_office,
  renaming, save_task, seventh_week, task_ids,
}
import ./samples { exits, gdpr, hospital, task }

with scenarios

pub fn with_server(scene: fn()) { scenarios.run(main, settings: office.server_settings, scene) }

test "the first of personnel comes from the settings" {
  with_server(() => {
    expect anonymous().get("/me").status() == 401

    pat = log_in("pat")
    me = pat.get("/me")
    expect me.text_at("name") == "pat" and me.json_at("is_personnel") == "true"

    expect pat.post("/logout", "").status() == 204
    expect pat.get("/me").status() == 401
  })
}

test "a refusal names a prerequisite once, though the task lists it twice" {
  with_server(() => {
    at = open_office([("records", task()), ("quiz", task(after: ["records", "records"]))])
    logged = at.log_time(at.ann, "quiz", 5)
    for early in [at.finish(at.ann, "quiz"), logged] {
      expect early.status() == 409 and early.text_at("error") == "blocked"
      expect early.json_at("tasks") == `["records"]`
    }
  })
}

test "each kind of refusal names a task once, however the prerequisites are listed" {
  set_time_limit(120s)
  listed = List.filled_by(each(1..=4), _ => each<Name>("a", "b"))
  with_server(() => {
    expect_named(save_task(log_in("pat"), "quiz", task(after: listed)), "unknown_prerequisite", [
      listed[0],
    ])

    at = open_office([("a", task()), ("b", task()), ("quiz", task(after: listed))])
    expect_named(at.finish(at.ann, "quiz"), "blocked", listed)
    logged = at.log_time(at.ann, "quiz", 5)
    expect_named(logged, "blocked", listed)

    first = listed[0]
    expect_named(at.pat.delete("/tasks/{first}"), "still_needed", ["quiz"])
    expect_named(save_task(at.pat, first, task(after: ["quiz", "quiz"])), "cycle", [first, "quiz"])
    expect_named(save_task(at.pat, first, task(after: [first, first])), "cycle", [first])

    for id in listed { _ = at.finish(at.ann, id) }
    _ = at.finish(at.ann, "quiz")
    expect_named(at.take_back(at.pat, first), "still_needed", ["quiz"])
  })
}

test "a misspelled preview is refused, and moves nobody" {
  with_server(() => {
    at = open_office([("exits", exits)], seventh_week)
    for (query, field) in [
      ("previw=true", "previw"),
      ("Preview=true", "Preview"),
      ("preview=true&dry_run=true", "dry_run"),
    ] {
      expect_bad_field(at.pat.patch("{at.hire}?{query}", `{"site":"york"}`), field)
    }

    expect at.pat.get(at.hire).text_at("site") == "leeds"
    expect at.step("exits", "due") == `"2027-01-20"`

    for (preview, site) in [(true, "leeds"), (false, "york")] {
      expect at.pat.patch("{at.hire}?preview={preview}", `{"site":"york"}`).status() == 200
      expect at.pat.get(at.hire).text_at("site") == site
    }
  })
}

test "a route that has no preview refuses one, and a read ignores what it doesn't know" {
  with_server(() => {
    at = open_office([("exits", exits)], seventh_week)
    for refusal in [
      at.pat.delete("{at.hire}?preview=true"),
      at.pat.delete("/tasks/exits?preview=true"),
      at.pat.post("/renames?preview=true", renaming("site", "leeds", "hull")),
      at.ann.put("{at.hire}/tasks/exits/done?preview=true", ""),
    ] {
      expect_bad_field(refusal, "preview")
    }

    expect at.pat.get(at.hire).text_at("site") == "leeds" and at.step("exits", "status") == `"open"`
    expect at.pat.get("/hires?site=paris").text_at("hires.0.name") == "ann"
  })
}

test "a word that only looks like true or false neither moves a hire nor restores work" {
  with_server(() => {
    at = open_office([("exits", exits)], seventh_week)
    for word in ["0", "off", "no", "1", "on", "yes", "TRUE"] {
      expect_bad_field(at.pat.patch("{at.hire}?preview={word}", `{"site":"york"}`), "preview")
    }

    expect at.pat.get(at.hire).text_at("site") == "leeds"

    _ = at.finish(at.ann, "exits")
    _ = at.pat.delete("/tasks/exits")
    expect_bad_field(at.pat.put("/tasks/exits?restore=1", json.encode(exits)), "restore")
    expect at.pat.get("/tasks/exits").status() == 404
    expect save_task(at.pat, "exits", exits, restore: true).status() == 201
    expect at.step("exits", "status") == `"finished"`
  })
}

// A request that works as it stands, and the query parameter that its route takes, if any.
data Write { by: TestClient, method: Text, url: Text, body: Text = "", takes: Text? = none }

fn Write.send(self, query: Str) -> Reply { @by.call(@method, "{@url}?{query}", @body) }

// One for each route that writes, in an order in which they all work.
fn every_write(at: Office) -> List<Write> {
  (pat, ann, step) = (at.pat.client, at.ann.client, "{at.hire}/tasks/exits")
  code = pat.post("/people", `{"name":"uma"}`).text_at("code")
  joining = json.object().put("code", code).put("password", "secret words of uma").finish()
  passwords = `{"old_password":"secret words of max","new_password":"some other words"}`
  [
    Write { by: anonymous(), method: "POST", url: "/join", body: joining },
    Write {
      by: anonymous(),
      method: "POST",
      url: "/login",
      body: `{"name":"uma","password":"secret words of uma"}`,
    },
    Write { by: at.max.client, method: "POST", url: "/me/password", body: passwords },
    Write { by: log_in("tess").client, method: "POST", url: "/logout" },
    Write { by: pat, method: "POST", url: "/people", body: `{"name":"vic"}` },
    Write { by: pat, method: "PATCH", url: "/people/{at.max.id}", body: `{"teams":["it"]}` },
    Write { by: pat, method: "POST", url: "/people/{at.max.id}/invitation" },
    Write { by: pat, method: "PUT", url: "/tasks/gdpr", body: json.encode(gdpr), takes: "restore" },
    Write { by: pat, method: "DELETE", url: "/tasks/gdpr" },
    Write { by: pat, method: "POST", url: "/hires", body: hiring(at.tess, at.max) },
    Write { by: pat, method: "PATCH", url: at.hire, body: `{"site":"york"}`, takes: "preview" },
    Write { by: pat, method: "POST", url: "/renames", body: renaming("site", "york", "hull") },
    Write { by: ann, method: "PUT", url: "{at.hire}/days/2027-03-02", body: `{"minutes":0}` },
    Write { by: ann, method: "DELETE", url: "{at.hire}/days/2027-03-02" },
    Write { by: ann, method: "PUT", url: "{step}/time", body: `{"minutes_today":5}` },
    Write { by: ann, method: "PUT", url: "{step}/time/2027-02-26", body: `{"minutes":5}` },
    Write { by: ann, method: "PUT", url: "{step}/done" },
    Write { by: ann, method: "DELETE", url: "{step}/done" },
    Write { by: pat, method: "DELETE", url: "/hires/{at.tess.id}" },
  ]
}

// Names of query parameters, as they're sent and as they're meant.
const parameters: List<(Text, Text)> = [
  ("preview", "preview"),
  ("restore", "restore"),
  ("%70review", "preview"),
  ("RESTORE", "RESTORE"),
  ("preview+", "preview "),
  ("preview[]", "preview[]"),
  ("?preview", "?preview"),
  ("pr%C3%A9view", "préview"),
  ("%zz", "%zz"),
  ("limit", "limit"),
]

test "every write refuses the first parameter that it doesn't take, and no preview changes anything" {
  set_time_limit(120s)
  var rng = random.new(u64(each(0..4)))
  with_server(() => {
    at = open_office([("exits", exits)], seventh_week)
    for write in every_write(at) {
      before = at.all_shown() + at.pat.get("/people").body
      for first in parameters {
        sent = [first] + List.filled_by(rng.below(3), _ => pick(edit rng, parameters))
        (_, stray) = sent.first_where(((_, meant)) => meant != write.takes) else continue
        pairs = sent.map(((name, _)) => name + pick<Text>(edit rng, ["=true", "=false", "=", ""]))
        expect_bad_field(write.send(pairs.join("&")), stray)
      }

      for query in ["preview=true", "&%70review=%74rue&"] {
        expect write.send(query).status() == if write.takes == "preview" { 200 } else { 400 }
      }

      expect at.all_shown() + at.pat.get("/people").body == before
      expect write.send("").status() < 300
    }
  })
}

test "every parameter of a write has to be exactly true or false" {
  set_time_limit(120s)
  var rng = random.new(u64(each(0..2)))
  words: List<Text> = ["true", "false", "yes", "no", "on", "off", "t", "f", "1", "0", "null", ""]
  with_server(() => {
    at = open_office([("exits", exits)], seventh_week)
    for write in every_write(at) {
      if write.takes is some(name) {
        before = at.all_shown()
        for word in words {
          mixed = word.char_list()
            .map(c => if rng.below(2) == 0 { "{c}".upper_ascii() } else { "{c}" })
            .join("")
          for value in [copy word, word.upper_ascii(), mixed, "+{word}", "{word}%00", "{word}e"] {
            if value is "true" | "false" { continue }
            expect_bad_field(write.send("{name}={value}"), name)
          }
        }

        expect_bad_field(write.send("{name}=false&{name}=true"), name)
        expect at.all_shown() == before
      }

      expect write.send(if write.takes is some(name) { "{name}=false" } else { "" }).status() < 300
    }
  })
}

// The same write with each field of its body in turn set to something that may be refused.
fn Write.spoiled(self) -> List<Write> {
  if @body.is_empty() { return [] }
  fields = json.decode<Map<Text, json.Tree>>(@body)
  odd = [`""`, `"kitten7"`, `"password"`, json.quote("x".repeat(5_000)), "-1", "null", `["gdpr"]`]
  fields.keys().flat_map(field => odd.map(value => {
    var changed = copy fields
    changed[field] = json.decode<json.Tree>(value)
    Write { ..self, body: json.encode(changed) }
  }))
}

data Refusal is json.Json { message: Text, tasks: List<Text>? }

test "whichever write is refused, its message has no blank, and its `tasks` are tasks" {
  set_time_limit(120s)
  with_server(() => {
    at = open_office([("exits", exits)], seventh_week)
    for write in every_write(at) {
      others = [anonymous(), at.tess.client].map(by => Write { ..write, by })
      for attempt in write.spoiled() + [write, write] + others {
        reply = attempt.send("")
        if reply.status() < 400 { continue }

        refusal = json.decode<Refusal>(reply.body)
        expect not refusal.message.has('{')
        if refusal.tasks is some(ids) {
          expect not ids.is_empty() and ids.all(id => id is "exits" | "gdpr")
        }
      }
    }
  })
}

// Each hire and their manager are one customer. Personnel and the technician serve them all.
fn set_up_customer(name: Str) -> Customer {
  pat = log_in("pat")
  (hire, manager) = (new_colleague(pat, name), new_colleague(pat, "{name}-manager"))
  technician = new_colleague(pat, "{name}-technician", ["it"])
  for (id, task) in hospital() { _ = save_task(pat, id, task) }
  _ = save_task(pat, name, Task {
    ..task(600, audience: [Group { contract: name }], due_day: -1, once_per: [:job, :contract]),
    title: name,
  })

  _ = pat.post(
    "/hires",
    hiring(hire, manager).replace(`"job"`, `"time_zone":"Europe/London","job"`),
  )

  url = "/hires/{hire.id}"
  _ = pat.patch(url, json.object().put("contract", name).finish())
  _ = manager.put("{url}/days/2027-03-02", `{"minutes":30}`)
  _ = hire.put("{url}/tasks/handbook/time", `{"minutes_today":10}`)
  _ = hire.put("{url}/tasks/handbook/time/2027-02-26", `{"minutes":20}`)
  _ = hire.put("{url}/tasks/safety/done", "")
  _ = hire.delete("{url}/tasks/safety/done")
  _ = hire.put("{url}/tasks/safety/done", "")
  _ = pat.post("/renames", renaming("contract", name, "{name}-renamed"))
  for (field, usual) in [("job", "nurse"), ("site", "leeds")] {
    _ = pat.post("/renames", renaming(field, usual, "renamed"))
    _ = pat.post("/renames", renaming(field, "renamed", usual))
  }

  // These end a person's sessions, so they're shown on someone who isn't needed.
  spare = new_colleague(pat, "{name}-spare")
  password = "secret words of {name}-spare"
  _ = spare.post(
    "/me/password",
    json.object().put("old_password", password).put("new_password", "{password}!").finish(),
  )
  _ = pat.post("/people/{spare.id}/invitation", "")
  _ = pat.patch("/people/{spare.id}", `{"is_disabled":true}`)

  // This manager loses their only hire to the other.
  (second, former) = (new_colleague(pat, "{name}-second"), new_colleague(pat, "{name}-former"))
  _ = pat.post("/hires", hiring(second, former))
  handover = json.object().put("manager", manager.id).finish()
  Customer {
    people: [manager.client, hire.client],
    staff: [pat.client, technician.client],
    staff_only: ["/people/*", "/tasks/*", "POST /hires", "PATCH DELETE /hires/:id", "/renames"],
    leavers: [(former.client, pat.client.new_request("PATCH", "/hires/{second.id}", handover))],
  }
}

test "each route keeps hires apart" {
  set_time_limit(5m)
  access_test.run(with_server, name => Customer { ..set_up_customer(name), leavers: [] }, [
    :shared_input("POST /join", "code"),
  ])
}

// This leaves out routes that the test above covers. A former manager keeps their account, and
// personnel may rightly end their sessions, or give them another hire.
test "a former manager keeps nothing of their hire" {
  set_time_limit(5m)
  left_out = ["/people/*", "/join", "/login", "/logout", "/me/*", "POST /hires", "PATCH /hires/:id"]
  access_test.run(with_server, set_up_customer, left_out.map(route => :untested(route)))
}

// After a scene, two_worlds tries each of its words in each part of a path, which for this route's
// three parts is more requests than a test may make. So the scenes send it themselves.
const sent_in_the_scene: [Str] = ["PUT /hires/:id/tasks/:task/time/:date"]

test "another hire, their manager and another team can't tell that someone is a hire" {
  set_time_limit(5m)
  two_worlds.run(with_server, worlds => {
    at = open_office(hospital())
    (bo, mel) = (new_colleague(at.pat, "bo"), new_colleague(at.pat, "mel"))
    sid = new_colleague(at.pat, "sid", ["facilities"])
    _ = worlds.secretly(
      owner: bo.client,
      outsiders: [at.ann.client, at.max.client, sid.client, anonymous()],
      () => {
        hired = at.pat.post("/hires", hiring(bo, mel))
        _ = bo.put("/hires/{bo.id}/tasks/handbook/time/2027-02-26", `{"minutes":20}`)
        _ = bo.put("/hires/{bo.id}/tasks/safety/done", "")
        hired
      },
    )

    for outsider in [at.ann, at.max, sid] {
      for id in ["laptop", "welcome", "safety", "york-tour", "no-such-task"] {
        url = "/hires/{bo.id}/tasks/{id}"
        _ = outsider.put("{url}/time", `{"minutes_today":5}`)
        for date in ["2027-03-01", "2027-03-02", "2026-01-01", "friday"] {
          _ = outsider.put("{url}/time/{date}", `{"minutes":5}`)
        }

        _ = outsider.put("{url}/done", "")
        _ = outsider.delete("{url}/done")
      }
    }

    worlds.also_get(["/hires?limit=1", "/work?limit=1"])
  }, except: sent_in_the_scene)
}

test "a technician can't tell how the rest of an onboarding is going" {
  set_time_limit(5m)
  two_worlds.run(with_server, worlds => {
    at = open_office(hospital())
    _ = worlds.secretly(owner: at.ann.client, outsiders: [at.tess.client], () => {
      _ = at.set_day(at.ann, "2027-03-02", 0)
      _ = at.log_time(at.ann, "handbook", 10)
      _ = at.correct(at.ann, "handbook", "2027-02-26", 20)
      _ = at.finish(at.max, "welcome")
      _ = at.move(`{"contract":"permanent","week":{"mon":60}}`)
      _ = at.move(`{"time_zone":"Pacific/Honolulu"}`)
      at.finish(at.ann, "safety")
    })

    for id in ["welcome", "safety", "handbook", "records", "laptop"] {
      _ = at.log_time(at.tess, id, 5)
      _ = at.correct(at.tess, id, "2027-03-01", 5)
      _ = at.finish(at.tess, id)
      _ = at.take_back(at.tess, id)
    }
  }, except: sent_in_the_scene)
}

// This sends thousands of generated requests, and fails if one breaks a rule in state.stet, causes
// a panic or gets a 500.
test "no sequence of requests breaks a rule" (seed: request_search.Seed) {
  request_search.run(with_server, seed, set_up_customer)
}

type Hire = ann | bo
type Hours = Int where 1 <= it <= 40
type Logged = Int where 0 <= it <= 150
type DaysBack = Int where -1 <= it <= 61
type DaysAhead = Int where 0 <= it <= 3

type Action =
  | describe(model.Id, model.Task, restore: Bool)
  | delete(model.Id)
  | finish(model.Person, Hire, model.Id)
  | finish_open(Hire)
  | reopen(model.Person?, Hire, model.Id)
  | log(Hire, model.Id, Logged)
  | correct(Hire, model.Id, Logged, DaysBack)
  | set_day(model.Person, Hire, DaysAhead, model.Shift?)
  | transfer(Hire, model.Terms)
  | move(Hire, PositionField)
  | rename(model.Rename)
  | start_again(Hire)
  | set_technician(model.Person, Bool)
  | wait(Hours)
  | crash

type Actions = List<Action> where it.size <= 16

fn Hire.person(self) -> model.Person { model.hires[Int(self)] }

// The server and the model, side by side. `people` is in the order of `model.Person`.
type Pair { pat: Colleague, people: List<Colleague>, plain: Model }

fn Pair.new() -> Pair {
  Office { pat, ann, max, tess, .. } = open_office()
  bo = new_colleague(pat, "bo", ["it"])
  expect pat.post("/hires", hiring(bo, max)).status() == 201
  Pair { pat, people: [ann, bo, max, tess], plain: Model() }
}

fn Pair.colleague(self, person: model.Person) -> Colleague { @people[Int(person)] }
fn Pair.url(self, hire: Hire) -> Text { "/hires/{@colleague(hire.person()).id}" }

// Takes a step on the server and in the model, which have to agree on whether it's allowed.
fn Pair.act(edit self, action: Action) {
  match action {
    :describe(id, task, restore) => {
      status = save_task(@pat, id.name, real_task(task), restore).status()
      expect (status < 300) == @plain.describe(id, task, restore)
    }
    :delete(id) => expect (@pat.delete("/tasks/{id.name}").status() == 204) == @plain.delete(id)
    :finish(person, hire, id) => {
      status = @colleague(person).put("{@url(hire)}/tasks/{id.name}/done", "").status()
      expect status < 500 and (status == 204) == @plain.finish(person, hire.person(), id)
    }
    :finish_open(hire) => {
      it = @plain.of(hire.person())
      id = it.agenda().first_where(id => it.is_open(id)) else return
      person =
        model.Person.all.first_where(person => @plain.is_responsible(person, hire.person(), id))
      @act(:finish(person else return, hire, id))
    }
    :reopen(person, hire, id) => {
      who = if person is some(caller) { @colleague(caller) } else { @pat }
      status = who.delete("{@url(hire)}/tasks/{id.name}/done").status()
      expect status < 500 and (status == 204) == @plain.reopen(person, hire.person(), id)
    }
    :log(hire, id, minutes) => {
      body = json.object().put("minutes_today", minutes).finish()
      status = @colleague(hire.person()).put("{@url(hire)}/tasks/{id.name}/time", body).status()
      expect status < 500 and (status == 204) == @plain.log(hire.person(), id, minutes, 0)
    }
    :correct(hire, id, minutes, back) => {
      url = "{@url(hire)}/tasks/{id.name}/time/{date_of(@plain.of(hire.person()).today - back)}"
      status =
        @colleague(hire.person()).put(url, json.object().put("minutes", minutes).finish()).status()
      expect status < 500 and (status == 204) == @plain.log(hire.person(), id, minutes, back)
    }
    :set_day(person, hire, ahead, shift) => {
      special = @plain.of(hire.person()).today + ahead
      url = "{@url(hire)}/days/{date_of(special)}"
      reply = match shift {
        some(it) => @colleague(person).put(url, json.object().put("minutes", it.minutes).finish())
        none => @colleague(person).delete(url)
      }

      expect reply.status()
        == if @plain.set_day(person, hire.person(), special, shift) { 204 } else { 404 }
    }
    :transfer(hire, terms) => @transfer(hire, terms)
    :move(hire, field) => {
      var terms = @plain.of(hire.person()).terms
      match field {
        :job => terms.job = if terms.job == :nurse { :porter } else { :nurse }
        :site => terms.site = if terms.site == :leeds { :york } else { :leeds }
        :contract => terms.contract = if terms.contract == :temp { :permanent } else { :temp }
      }

      @transfer(hire, terms)
    }
    :rename(rename) => @rename(rename)
    :start_again(hire) => {
      expect @pat.delete(@url(hire)).status() == 204
      terms = hiring(@colleague(hire.person()), @colleague(:max))
      expect @pat.post("/hires", terms).status() == 201
      @plain.start_again(hire.person())
    }
    :set_technician(person, is_technician) => {
      teams = if is_technician { `{"teams":["it"]}` } else { `{"teams":[]}` }
      expect @pat.patch("/people/{@colleague(person).id}", teams).status() == 200
      @plain.set_technician(person, is_technician)
    }
    :wait(hours) => {
      wait(hours * 1h)
      @plain.wait(hours)
    }
    :crash => {
      kill()
      start([])
    }
  }
}

fn names_of(ids: [model.Id]) -> List<Text> { ids.map(id => copy id.name) }

fn Pair.transfer(edit self, hire: Hire, terms: model.Terms) {
  before = @plain.of(hire.person())
  old_path = before.path()
  body = json.encode(real_terms(terms, @colleague(terms.manager).id))
  preview = @pat.patch("{@url(hire)}?preview=true", body)
  expect_same_path(@pat.get("{@url(hire)}/path"), before)

  reply = @pat.patch(@url(hire), body)
  expect (preview.status(), preview.body) == (reply.status(), reply.body)
  is_accepted = @plain.transfer(hire.person(), terms)
  expect reply.status() == if is_accepted { 200 } else { 400 }
  if not is_accepted { return }

  it = @plain.of(hire.person())
  for (field, ids) in [
    ("added", it.path().filter(id => not old_path.has(id))),
    ("dropped", old_path.filter(id => not it.path().has(id))),
    ("kept", it.path().filter(id => it.is_finished(id))),
  ] {
    expect json.decode<List<Text>>(reply.json_at(field)).sorted() == names_of(ids)
  }

  redo = it.path().filter(id => before.is_finished(id) and not it.is_finished(id))
  expect reply.json_at("redo") == json.encode(names_of(redo))
  expect reply.text_at("ready_on") == "{date_of(it.outlook().ready_day)}"
}

fn Pair.rename(edit self, rename: model.Rename) {
  reply = @pat.post("/renames", match rename {
    :job(from, to) => renaming("job", from.name, to.name)
    :site(from, to) => renaming("site", from.name, to.name)
    :contract(from, to) => renaming("contract", from.name, to.name)
  })

  before = copy @plain
  is_accepted = @plain.rename(rename)
  expect reply.status() < 500 and (reply.status() == 200) == is_accepted
  if not is_accepted { return }

  expect reply.int_at("hires")
    == model.hires.count(hire => @plain.of(hire).terms != before.of(hire).terms)
  changed =
    model.Id.all.filter(id => @plain.of(:ann).tasks.get(id) != before.of(:ann).tasks.get(id))
  expect reply.json_at("tasks") == json.encode(names_of(changed))
}

fn expect_same_path(path: Reply, plain: Onboarding) {
  steps = task_ids(path, "steps")
  expect steps.sorted() == names_of(plain.path())
  for id in plain.path() {
    at = steps.find(id.name) else panic("the paths are the same")
    status = if plain.is_finished(id) {
      "finished"
    } else if plain.is_open(id) {
      "open"
    } else {
      "blocked"
    }

    expect path.text_at("steps.{at}.status") == status
    expect date_at(path, "steps.{at}", "due") == plain.due(id).map(due => "{date_of(due)}")
    logged = Map.of(plain.logged(id), ((on, minutes)) => (date_of(on), minutes))
    expect path.json_at("steps.{at}.logged") == json.encode(logged)

    shown = json.decode<ShownFinishes>(path.json_at("steps.{at}"))
    expect shown.finished == plain.finished(id).map(it => shown_finish(it))
    expect shown.earlier == plain.earlier(id).map(it => ShownFinish {
      ..shown_finish(it),
      job: it.terms.job,
      site: it.terms.site,
      contract: it.terms.contract,
    })
  }
}

data ShownFinishes is json.Json { finished: ShownFinish?, earlier: List<ShownFinish> }

data ShownFinish {
  by: model.Person?,
  on: Text,
  job: model.Job? = none,
  site: model.Site? = none,
  contract: model.Contract? = none,
}

fn shown_finish(effort: model.Effort) -> ShownFinish {
  ShownFinish { by: effort.by, on: "{date_of(effort.day)}" }
}

// The date in a field that's left out when there's none.
fn date_at(reply: Reply, item: Str, field: Str) -> Text? {
  json.parse(reply.json_at(item)).at(field).opt_text().map(date => copy date)
}

fn expect_same_plan(plan: Reply, plain: Onboarding) {
  expect plan.text_at("date") == "{date_of(plain.today)}"
  expect plan.int_at("minutes_available") == plain.available()
  expect plan.int_at("minutes_spent") == plain.spent()

  slots = plain.plan()
  expect task_ids(plan, "tasks") == names_of(slots.map(slot => slot.task))
  for i, slot in slots {
    expect plan.int_at("tasks.{i}.minutes") == slot.minutes
    expect plan.json_at("tasks.{i}.is_part") == "{slot.is_part}"
    expect date_at(plan, "tasks.{i}", "needed_by")
      == plain.deadline(slot.task).map(due => "{date_of(due)}")
  }
}

fn expect_same_outlook(outlook: Reply, listed_ready_on: Str, plain: Onboarding) {
  model.Outlook { ready_day, finish_days, held_up_by, also_held_up_by, waits_for_start } =
    plain.outlook()
  expect outlook.text_at("ready_on") == "{date_of(ready_day)}"
  expect listed_ready_on == "{date_of(ready_day)}"
  expect outlook.int_at("tasks_left") == plain.agenda().size
  expect task_ids(outlook, "held_up_by") == names_of(held_up_by)
  expect task_ids(outlook, "also_held_up_by") == names_of(also_held_up_by)
  expect outlook.json_at("waits_for_start") == "{waits_for_start}"

  late = plain.agenda().filter(id => { plain.due(id) is some(due) and finish_days[id] > due })

  expect task_ids(outlook, "late") == names_of(late)
  for i, id in late {
    expect date_at(outlook, "late.{i}", "due") == plain.due(id).map(due => "{date_of(due)}")
    expect outlook.text_at("late.{i}.projected") == "{date_of(finish_days[id])}"
  }
}

fn expect_same_queue(queue: Reply, parts: [model.Part]) {
  expect task_ids(queue, "work") == names_of(parts.map(part => part.task))
  for i, part in parts {
    expect queue.text_at("work.{i}.name") == part.hire.name
    expect date_at(queue, "work.{i}", "needed_by") == part.needed_by.map(due => "{date_of(due)}")
  }
}

fn Pair.expect_same(self) {
  listed = @pat.get("/hires")
  for i, hire in Hire.all {
    plain = @plain.of(hire.person())
    terms = real_terms(plain.terms, @colleague(plain.terms.manager).id)
    expect json.decode<hires.Terms>(listed.json_at("hires.{i}")) == terms
    expect_same_path(@colleague(hire.person()).get("{@url(hire)}/path"), plain)
    expect_same_plan(@colleague(hire.person()).get("{@url(hire)}/plan"), plain)
    outlook = @colleague(plain.terms.manager).get("{@url(hire)}/outlook")
    expect_same_outlook(outlook, listed.text_at("hires.{i}.ready_on"), plain)
    expect json.decode<List<Text>>(outlook.json_at("nobody_can_do"))
      == names_of(@plain.nobody_can_do(hire.person()))
  }

  described = @pat.get("/tasks")
  for i in 0..described.int_at("tasks.size") {
    id = model.Id.from_name(described.text_at("tasks.{i}.id")) else panic("no other is saved")
    expect described.json_at("tasks.{i}.team_is_empty") == "{@plain.team_is_empty(id)}"
    expect json.decode<Task>(described.json_at("tasks.{i}")) == real_task(@plain.of(:ann).task(id))
  }

  for person in model.Person.all {
    parts = @plain.queue(person)
    expect_same_queue(@colleague(person).get("/work"), parts)
    if parts.size < 2 { continue }

    // A short page makes the server drop parts as it goes.
    second = @colleague(person).get("/work?skip=1&limit=1")
    expect_same_queue(second, parts[1..2])
    expect second.int_at("total") == parts.size
  }
}

test "the server agrees with a plain model" (first_tasks: [model.Task; 5], actions: Actions) {
  set_time_limit(5m)
  with_server(() => {
    var both = Pair()

    // These wait only for earlier ones, so that the actions have a full catalog to work on.
    for i, id in model.Id.all {
      after = first_tasks[i].after.filter(before => Int(before) < i)
      both.act(:describe(id, model.Task { ..first_tasks[i], after }, false))
    }

    both.expect_same()
    for action in actions {
      both.act(action)
      both.expect_same()
    }
  })
}

fn random_action(edit rng: random.Rng) -> Action {
  (id, person) = (pick(edit rng, model.Id.all), pick(edit rng, model.Person.all))
  hire = pick(edit rng, Hire.all)
  shift = pick(edit rng, model.Shift.all)
  match rng.below(60) {
    0..=10 => :describe(id, random_task(edit rng), rng.below(3) == 0)
    11 => :delete(id)
    12..=13 => :finish(person, hire, id)
    14..=17 | 50..=54 => :finish_open(hire)
    18..=22 => :reopen(none, hire, id)
    23..=24 => :reopen(person, hire, id)
    25..=28 => :log(hire, id, rng.below(100))
    29..=30 => :set_day(hire.person(), hire, rng.below(4), shift)
    31 => :set_day(person, hire, rng.below(4), none)
    32..=34 => :transfer(hire, random_terms(edit rng))
    35 => :start_again(hire)
    36..=38 => :set_technician(person, rng.below(3) == 0)
    39..=43 => {
      minutes = pick<Logged>(edit rng, [0, 10, 150])
      :correct(hire, id, minutes, pick<DaysBack>(edit rng, [-1, 0, 1, 1, 2, 60, 61]))
    }
    44..=49 => :move(hire, pick(edit rng, PositionField.all))
    else => :wait(1 + rng.below(40))
  }
}

// Generated lists of actions are short and sparse, and seldom reach a tie or a part-done task.
test "the server agrees with the model over long, busy runs" {
  set_time_limit(5m)
  var rng = random.new(u64(each(0..8)))
  with_server(() => {
    var both = Pair()
    for _ in 0..200 {
      both.act(random_action(edit rng))
      both.expect_same()
    }
  })
}

// These runs are short, since old work soon holds every name.
test "the server agrees with the model as names change" {
  set_time_limit(5m)
  var rng = random.new(u64(each(0..12)))
  with_server(() => {
    var both = Pair()
    for id in model.Id.all {
      both.act(:describe(id, model.Task { ..random_task(edit rng), after: [] }, false))
    }

    for _ in 0..30 {
      hire = pick(edit rng, Hire.all)
      both.act(match rng.below(4) {
        0 => :finish_open(hire)
        1 => :transfer(hire, both.plain.of(pick(edit rng, model.hires)).terms)
        else => random_action(edit rng)
      })

      both.act(:rename(random_rename(edit rng)))
      both.expect_same()
    }
  })
}
