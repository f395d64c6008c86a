// Helpers for the tests that run the real server on a simulated network, disk and clock. Each of
// those begins on Monday 2027-03-01, just after 09:00 UTC.
import server/scenarios { TestClient, anonymous, as_user }

// Pat is the first of personnel.
pub const server_settings: List<Text> = ["ADMIN_NAME=pat", "ADMIN_PASSWORD=secret words of pat"]

pub fn log_in(name: Str) -> TestClient {
  as_user(name)
    .with_login(anonymous().post("/login", "name={name}&password=secret+words+of+{name}", :form))
}
