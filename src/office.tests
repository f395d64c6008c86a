// Helpers for the tests that run the real server on a simulated network, disk and clock. Each of
// those begins on Monday 2027-03-01, just after 09:00 UTC.
import format
import json { Json }
import server/scenarios { Reply, TestClient, anonymous, as_user, day, wait }
import ./catalog { Task }
import ./names { Name }

// Pat is the first of personnel.
pub const server_settings: List<Text> = ["ADMIN_NAME=pat", "ADMIN_PASSWORD=secret words of pat"]

// Someone who has joined and logged in, and the requests that they can send.
pub data Colleague { id: Text, client: TestClient }

pub fn Colleague.get(self, url: Str) -> Reply { @client.get(url) }
pub fn Colleague.post(self, url: Str, body: Str) -> Reply { @client.post(url, body) }
pub fn Colleague.put(self, url: Str, body: Str) -> Reply { @client.put(url, body) }
pub fn Colleague.patch(self, url: Str, body: Str) -> Reply { @client.patch(url, body) }
pub fn Colleague.delete(self, url: Str) -> Reply { @client.delete(url) }

pub fn log_in(name: Str) -> Colleague {
  reply = anonymous().post("/login", "name={name}&password=secret+words+of+{name}", :form)
  Colleague { id: reply.text_at("id"), client: as_user(name).with_login(reply) }
}

pub fn join(name: Str, code: Str) -> Reply {
  body = json.object().put("code", code).put("password", "secret words of {name}").finish()
  anonymous().post("/join", body)
}

pub fn new_colleague(personnel: Colleague, name: Str, teams: List<Text> = []) -> Colleague {
  invited = personnel.post("/people", json.object().put("name", name).put("teams", teams).finish())
  expect join(name, invited.text_at("code")).status() == 204
  log_in(name)
}

// A sample task in JSON, with each key taken for a name. It doesn't go through the glossary, so
// that it can't share a slip there.
pub data TaskBody is Json { task: format.Flat<Task> }

pub fn task_body(task: Task) -> Text { json.encode(TaskBody { task: format.Flat(task) }) }

pub fn save_task(personnel: Colleague, id: Str, task: Task, restore: Bool = false) -> Reply {
  query = if restore { "?restore=true" } else { "" }
  personnel.put("/tasks/{id}{query}", task_body(task))
}

// The terms that someone is hired on. `minutes` is what they have on each weekday.
pub data Offer {
  job: Text = "nurse",
  site: Text = "leeds",
  contract: Text = "temp",
  start: Text = "2027-03-01",
  minutes: Int = 120,
}

pub const second_week = Offer { start: "2027-02-22", minutes: 240 }
pub const sixth_week = Offer { start: "2027-01-25", minutes: 240 }
pub const seventh_week = Offer { start: "2027-01-18", minutes: 240 }
pub const permanent_nurse = Offer { contract: "permanent", start: "2027-01-18", minutes: 120 }

// The body of a request that starts an onboarding.
pub fn hiring(hire: Colleague, manager: Colleague, offer: Offer = Offer {}) -> Text {
  Offer { job, site, contract, start, minutes } = offer
  """
    \{"id":"{hire.id}","manager":"{manager.id}","start":"{start}",
    "job":"{job}","site":"{site}","contract":"{contract}",
    "week":\{"mon":{minutes},"tue":{minutes},"wed":{minutes},"thu":{minutes},"fri":{minutes}\}\}
    """
}

// Pat is personnel, Ann is the hire, Max is her manager and Tess is on the team "it". `hire` is the
// path of Ann's onboarding.
pub data Office { pat: Colleague, ann: Colleague, max: Colleague, tess: Colleague, hire: Text }

pub fn open_office(tasks: [(Name, Task)] = [], offer: Offer = Offer {}) -> Office {
  pat = log_in("pat")
  (ann, max) = (new_colleague(pat, "ann"), new_colleague(pat, "max"))
  for (id, task) in tasks { expect save_task(pat, id, task).status() == 201 }
  expect pat.post("/hires", hiring(ann, max, offer)).status() == 201
  Office { pat, ann, max, tess: new_colleague(pat, "tess", ["it"]), hire: "/hires/{ann.id}" }
}

// Waits until Friday 5 March to do some work, and then until Monday 8 March.
pub fn on_friday(work: fn()) {
  wait(4 * day)
  work()
  wait(3 * day)
}

// What people do to Ann's onboarding. Each takes who does it, and returns the reply.

pub fn Office.finish(self, who: Colleague, id: Str) -> Reply {
  who.put("{@hire}/tasks/{id}/done", "")
}

pub fn Office.take_back(self, who: Colleague, id: Str) -> Reply {
  who.delete("{@hire}/tasks/{id}/done")
}

pub fn Office.log_time(self, who: Colleague, id: Str, minutes: Int) -> Reply {
  who.put("{@hire}/tasks/{id}/time", json.object().put("minutes_today", minutes).finish())
}

pub fn Office.correct(self, who: Colleague, id: Str, date: Str, minutes: Int) -> Reply {
  who.put("{@hire}/tasks/{id}/time/{date}", json.object().put("minutes", minutes).finish())
}

pub fn Office.set_day(self, who: Colleague, date: Str, minutes: Int) -> Reply {
  who.put("{@hire}/days/{date}", json.object().put("minutes", minutes).finish())
}

// What Pat does. Each returns the reply too, and `move` and `change_person` have to succeed.

pub fn Office.move(self, changes: Str) -> Reply {
  reply = @pat.patch(@hire, changes)
  expect reply.status() == 200
  reply
}

pub fn Office.preview(self, changes: Str) -> Reply { @pat.patch("{@hire}?preview=true", changes) }

pub fn renaming(field: Str, from: Str, to: Str) -> Text {
  json.object().put("field", field).put("from", from).put("to", to).finish()
}

pub fn Office.rename(self, field: Str, from: Str, to: Str) -> Reply {
  @pat.post("/renames", renaming(field, from, to))
}

pub fn Office.change_person(self, person: Colleague, changes: Str) -> Reply {
  reply = @pat.patch("/people/{person.id}", changes)
  expect reply.status() == 200
  reply
}

// What they see of Ann's onboarding.

// One field, as JSON, of a task on the hire's path.
pub fn Office.step(self, id: Str, field: Str) -> Text {
  path = @ann.get("{@hire}/path")
  at = task_ids(path, "steps").find(id) else panic("the task isn't on the path")
  path.json_at("steps.{at}.{field}")
}

pub fn Office.plan(self) -> Reply { @ann.get("{@hire}/plan") }

pub fn Office.spent(self) -> Int { @plan().int_at("minutes_spent") }

pub fn Office.outlook(self) -> Reply { @max.get("{@hire}/outlook") }

// The ready date, the chain and what ties with it.
pub fn Office.hold_ups(self) -> (Text, List<Text>, List<Text>) {
  outlook = @outlook()
  (
    outlook.text_at("ready_on"),
    task_ids(outlook, "held_up_by"),
    task_ids(outlook, "also_held_up_by"),
  )
}

// Each link of the chain, and its projected day.
pub fn Office.chain(self) -> List<Text> {
  outlook = @outlook()
  List.filled_by(outlook.int_at("held_up_by.size"), i => {
    "{outlook.text_at("held_up_by.{i}.task")} {outlook.text_at("held_up_by.{i}.projected")}"
  })
}

// Every reply that shows a job, site or contract, or depends on Ann's.
pub fn Office.all_shown(self) -> Text {
  urls: List<Text> = ["/hires", "/tasks", @hire, "{@hire}/path", "{@hire}/plan", "{@hire}/outlook"]
  urls.map(url => @pat.get(url).body).join("\n") + @tess.get("/work").body
}

// Reading replies.

// The ids of the tasks in one of a reply's lists.
pub fn task_ids(reply: Reply, list: Str) -> List<Text> {
  List.filled_by(reply.int_at("{list}.size"), i => reply.text_at("{list}.{i}.task"))
}

// The refusal has to name just the tasks that are `at_fault`, each once.
pub fn expect_named(refusal: Reply, code: Str, at_fault: [Name]) {
  expect refusal.text_at("error") == code
  named = json.decode<List<Name>>(refusal.json_at("tasks"))
  expect named.sorted() == Set.of(at_fault).keys().sorted()
}

pub fn expect_bad_field(refusal: Reply, field: Str) {
  expect refusal.status() == 400 and refusal.text_at("field") == field
}
