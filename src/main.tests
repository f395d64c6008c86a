import tasks
import server/scenarios { anonymous }
import ./office { Colleague, join, log_in, new_colleague }

with scenarios

fn with_server(scene: fn()) { scenarios.run(main, settings: office.server_settings, scene) }

test "the first of personnel comes from the settings" {
  with_server(() => {
    expect anonymous().get("/me").status() == 401

    pat = log_in("pat")
    me = pat.get("/me")
    expect me.text_at("name") == "pat" and me.json_at("is_personnel") == "true"

    expect pat.post("/logout", "").status() == 204
    expect pat.get("/me").status() == 401
  })
}

test "an invitation works once, and a new one replaces a forgotten password" {
  with_server(() => {
    pat = log_in("pat")
    invited = pat.post("/people", `{"name":"tess","teams":["it"]}`)
    expect invited.status() == 201 and invited.json_at("has_joined") == "false"
    expect pat.post("/people", `{"name":"Tess"}`).status() == 409
    expect pat.post("/people", `{"name":"tom","teams":["I T"]}`).status() == 400

    expect join("tess", "a guess").status() == 403
    expect join("tess", invited.text_at("code")).status() == 204
    expect join("tess", invited.text_at("code")).status() == 403
    tess = log_in("tess")
    expect tess.get("/me").json_at("teams") == `["it"]`
    expect pat.get("/people").int_at("people.size") == 2

    again = pat.post("/people/{invited.text_at("id")}/invitation", "")
    expect tess.get("/me").status() == 401
    expect join("tess", again.text_at("code")).status() == 204
    expect log_in("tess").get("/me").text_at("id") == invited.text_at("id")
  })
}

test "personnel give and take away access, but not their own" {
  with_server(() => {
    pat = log_in("pat")
    pat_id = pat.get("/me").text_at("id")
    quinn = new_colleague(pat, "quinn")
    expect quinn.client.patch("/people/{quinn.id}", `{"is_personnel":true}`).status() == 403
    expect pat.patch("/people/{pat_id}", `{"is_personnel":false}`).status() == 409
    expect pat.patch("/people/{pat_id}", `{"is_disabled":true}`).status() == 409

    expect pat.patch("/people/{quinn.id}", `{"is_personnel":true}`).status() == 200
    expect quinn.client.patch("/people/{pat_id}", `{"is_disabled":true}`).status() == 200
    expect pat.get("/me").status() == 401
    expect quinn.client.patch("/people/{pat_id}", `{"is_disabled":false}`).status() == 200
    expect log_in("pat").get("/people").status() == 200
  })
}

test "when two of personnel demote each other at once, one of them stays" {
  with_server(() => {
    pat = Colleague { id: log_in("pat").get("/me").text_at("id"), client: log_in("pat") }
    both = [pat, new_colleague(pat.client, "quinn")]
    _ = pat.client.patch("/people/{both[1].id}", `{"is_personnel":true}`)
    _ = simulate(only: [], () => tasks.map_index(2, i => {
      both[i].client.patch("/people/{both[1 - i].id}", `{"is_personnel":false}`).status()
    }))

    expect both.count(person => person.client.get("/people").status() == 200) == 1
  })
}
