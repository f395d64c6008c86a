// Helpers for the tests that run the real server on a simulated network, disk and clock. Each of
// those begins on Monday 2027-03-01, just after 09:00 UTC.
import json
import server/scenarios { Reply, TestClient, anonymous, as_user }
import ./catalog { Task }

// Pat is the first of personnel.
pub const server_settings: List<Text> = ["ADMIN_NAME=pat", "ADMIN_PASSWORD=secret words of pat"]

pub fn log_in(name: Str) -> TestClient {
  as_user(name)
    .with_login(anonymous().post("/login", "name={name}&password=secret+words+of+{name}", :form))
}

pub fn join(name: Str, code: Str) -> Reply {
  body = json.object().put("code", code).put("password", "secret words of {name}").finish()
  anonymous().post("/join", body)
}

// Someone who has joined and logged in.
pub data Colleague { id: Text, client: TestClient }

pub fn new_colleague(personnel: TestClient, name: Str, teams: List<Text> = []) -> Colleague {
  invited = personnel.post("/people", json.object().put("name", name).put("teams", teams).finish())
  expect join(name, invited.text_at("code")).status() == 204
  Colleague { id: invited.text_at("id"), client: log_in(name) }
}

pub fn save_task(personnel: TestClient, id: Str, task: Task) -> Reply {
  personnel.put("/tasks/{id}", json.encode(task))
}
