// How the server starts. The tests of its routes are in scenes/, with a file for each subject.
import server/scenarios { Reply, anonymous, start }
import ./office { log_in }

with scenarios

pub fn with_server(scene: fn()) { scenarios.run(main, settings: office.server_settings, scene) }

test "the first of personnel comes from the settings" {
  with_server(() => {
    expect anonymous().get("/me").status() == 401

    pat = log_in("pat")
    me = pat.get("/me")
    expect me.text_at("name") == "pat" and me.json_at("is_personnel") == "true"

    expect pat.post("/logout", "").status() == 204
    expect pat.get("/me").status() == 401
  })
}

fn try_password(name: Str, password: Str) -> Reply {
  anonymous().post("/login", "name={name}&password={password}", :form)
}

test "a later start keeps the first password, and adds a new name to personnel" {
  with_server(() => {
    start(["ADMIN_NAME=pat", "ADMIN_PASSWORD=some other words"])
    expect try_password("pat", "some+other+words").status() == 401
    expect try_password("pat", "secret+words+of+pat").status() == 200

    start(["ADMIN_NAME=quinn", "ADMIN_PASSWORD=some other words"])
    quinn = anonymous().with_login(try_password("quinn", "some+other+words"))
    expect quinn.get("/me").json_at("is_personnel") == "true"
    expect log_in("pat").get("/me").json_at("is_personnel") == "true"
  })
}

test "anyone may ask whether the server is up" {
  with_server(() => expect anonymous().get("/healthz").status() == 200)
}
