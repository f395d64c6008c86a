// Helpers for the tests that run the real server on a simulated network, disk and clock. Each of
// those begins on Monday 2027-03-01, just after 09:00 UTC.
import json
import server/scenarios { Reply, TestClient, anonymous, as_user }
import ./catalog { Task }
import ./names { Name }

// Pat is the first of personnel.
pub const server_settings: List<Text> = ["ADMIN_NAME=pat", "ADMIN_PASSWORD=secret words of pat"]

pub fn log_in(name: Str) -> TestClient {
  as_user(name)
    .with_login(anonymous().post("/login", "name={name}&password=secret+words+of+{name}", :form))
}

pub fn join(name: Str, code: Str) -> Reply {
  body = json.object().put("code", code).put("password", "secret words of {name}").finish()
  anonymous().post("/join", body)
}

// Someone who has joined and logged in.
pub data Colleague { id: Text, client: TestClient }

pub fn new_colleague(personnel: TestClient, name: Str, teams: List<Text> = []) -> Colleague {
  invited = personnel.post("/people", json.object().put("name", name).put("teams", teams).finish())
  expect join(name, invited.text_at("code")).status() == 204
  Colleague { id: invited.text_at("id"), client: log_in(name) }
}

pub fn save_task(personnel: TestClient, id: Str, task: Task, restore: Bool = false) -> Reply {
  query = if restore { "?restore=true" } else { "" }
  personnel.put("/tasks/{id}{query}", json.encode(task))
}

// The terms of a nurse in Leeds who starts today, and has two hours on each weekday.
pub fn hiring(hire: Colleague, manager: Colleague) -> Text {
  """
    \{"id":"{hire.id}","manager":"{manager.id}","job":"nurse","site":"leeds","contract":"temp",
    "start":"2027-03-01","week":\{"mon":120,"tue":120,"wed":120,"thu":120,"fri":120\}\}
    """
}

// Pat is personnel, Ann is the hire, Max is her manager and Tess is on the team "it". `hire` is the
// path of Ann's onboarding.
pub data Office { pat: TestClient, ann: Colleague, max: Colleague, tess: Colleague, hire: Text }

pub fn open_office(tasks: [(Name, Task)] = []) -> Office {
  pat = log_in("pat")
  (ann, max) = (new_colleague(pat, "ann"), new_colleague(pat, "max"))
  for (id, task) in tasks { expect save_task(pat, id, task).status() == 201 }
  expect pat.post("/hires", hiring(ann, max)).status() == 201
  Office { pat, ann, max, tess: new_colleague(pat, "tess", ["it"]), hire: "/hires/{ann.id}" }
}
