// How the server starts. The tests of its routes are in scenes/, with a file for each subject.
import server/scenarios { anonymous }
import ./office { log_in }

with scenarios

pub fn with_server(scene: fn()) { scenarios.run(main, settings: office.server_settings, scene) }

test "the first of personnel comes from the settings" {
  with_server(() => {
    expect anonymous().get("/me").status() == 401

    pat = log_in("pat")
    me = pat.get("/me")
    expect me.text_at("name") == "pat" and me.json_at("is_personnel") == "true"

    expect pat.post("/logout", "").status() == 204
    expect pat.get("/me").status() == 401
  })
}
