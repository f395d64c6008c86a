// Invitations, passwords, and who is personnel.
import json
import tasks
import server/scenarios { anonymous }
import ../main { with_server }
import ../office { Colleague, join, log_in, new_colleague, open_office }

with scenarios

test "an invitation works once, and a new one replaces a forgotten password" {
  with_server(() => {
    pat = log_in("pat")
    invited = pat.post("/people", `{"name":"tess","teams":["it"]}`)
    expect invited.status() == 201 and invited.json_at("has_joined") == "false"
    expect pat.post("/people", `{"name":"Tess"}`).status() == 409
    expect pat.post("/people", `{"name":"tom","teams":["I T"]}`).status() == 400

    expect join("tess", "a guess").status() == 403
    expect join("tess", invited.text_at("code")).status() == 204
    expect join("tess", invited.text_at("code")).status() == 403
    tess = log_in("tess")
    expect tess.get("/me").json_at("teams") == `["it"]`
    expect pat.get("/people").int_at("people.size") == 2

    again = pat.post("/people/{invited.text_at("id")}/invitation", "")
    expect tess.get("/me").status() == 401
    expect join("tess", again.text_at("code")).status() == 204
    expect log_in("tess").get("/me").text_at("id") == invited.text_at("id")
  })
}

test "someone who is disabled isn't invited again, and the refusal says why" {
  with_server(() => {
    pat = log_in("pat")
    tess = "/people/{new_colleague(pat, "tess").id}"
    _ = pat.patch(tess, `{"is_disabled":true}`)
    refused = pat.post("{tess}/invitation", "")
    expect refused.status() == 409 and refused.text_at("error") == "disabled"

    _ = pat.patch(tess, `{"is_disabled":false}`)
    expect pat.post("{tess}/invitation", "").status() == 201
  })
}

test "a new password takes the old one, and ends the old sessions" {
  with_server(() => {
    pat = log_in("pat")
    change = `{"old_password":"secret words of pat","new_password":"some other words"}`
    expect pat.post("/me/password", change.replace("of pat", "of bo")).status() == 403
    renewed = pat.post("/me/password", change)
    expect pat.get("/me").status() == 401
    expect anonymous().with_login(renewed).get("/me").status() == 200
  })
}

test "a bad password's refusal says what's wrong with it, and names no tasks" {
  with_server(() => {
    pat = log_in("pat")
    ann = new_colleague(pat, "ann")
    code = pat.post("/people", `{"name":"uma"}`).text_at("code")
    for (password, advice) in [
      (copy "kitten7", "at least 8 characters"),
      ("x".repeat(5_000), "at most 4096 bytes"),
      (copy "password", "too common"),
    ] {
      joining = json.object().put("code", code).put("password", password).finish()
      change =
        json.object().put("old_password", "secret words of ann").put("new_password", password)
      for refusal in [
        anonymous().post("/join", joining),
        ann.post("/me/password", change.finish()),
      ] {
        expect refusal.status() == 400 and refusal.text_at("error") == "bad_password"
        expect refusal.text_at("message").contains(advice) and not refusal.contains(`"tasks"`)
      }
    }

    expect join("uma", code).status() == 204
  })
}

test "personnel give and take away access, but not their own" {
  with_server(() => {
    pat = log_in("pat")
    quinn = new_colleague(pat, "quinn")
    expect quinn.patch("/people/{quinn.id}", `{"is_personnel":true}`).status() == 403
    expect pat.patch("/people/{pat.id}", `{"is_personnel":false}`).status() == 409
    expect pat.patch("/people/{pat.id}", `{"is_disabled":true}`).status() == 409

    expect pat.patch("/people/{quinn.id}", `{"is_personnel":true}`).status() == 200
    expect quinn.patch("/people/{pat.id}", `{"is_disabled":true}`).status() == 200
    expect pat.get("/me").status() == 401
    expect quinn.patch("/people/{pat.id}", `{"is_disabled":false}`).status() == 200
    expect log_in("pat").get("/people").status() == 200
  })
}

test "logging out and in again makes nobody personnel" {
  with_server(() => {
    expect open_office().ann.post("/logout", "").status() == 204

    ann = log_in("ann")
    expect ann.get("/me").json_at("is_personnel") == "false" and ann.get("/people").status() == 403
  })
}

test "someone who is dismissed can't get back in with a code that they kept" {
  with_server(() => {
    pat = log_in("pat")
    quinn = new_colleague(pat, "quinn")
    _ = pat.patch("/people/{quinn.id}", `{"is_personnel":true}`)
    invited = quinn.post("/people", `{"name":"rae"}`)
    rae = "/people/{invited.text_at("id")}"
    expect pat.patch(rae, `{"is_personnel":true}`).status() == 200

    expect pat.patch("/people/{quinn.id}", `{"is_disabled":true}`).status() == 200
    expect join("rae", invited.text_at("code")).status() == 403
  })
}

test "when two of personnel demote each other at once, one of them stays" {
  with_server(() => {
    pat = log_in("pat")
    both = [pat, new_colleague(pat, "quinn")]
    _ = pat.patch("/people/{both[1].id}", `{"is_personnel":true}`)
    _ = simulate(only: [], () => tasks.map_index(2, i => {
      both[i].patch("/people/{both[1 - i].id}", `{"is_personnel":false}`).status()
    }))

    expect both.count(person => person.get("/people").status() == 200) == 1
  })
}

// Pat is always personnel, Quinn is at first, and either may invite Rae.
type Inviter = pat | quinn
type Subject = quinn | rae

type AccountStep =
  | invite(Inviter)
  | set_personnel(Subject, Bool)
  | set_disabled(Subject, Bool)
  | join_with_latest
  | join_with_earlier

type Account { id: Text, is_personnel: Bool = false, is_disabled: Bool = false }

fn Account.has_say(self) -> Bool { @is_personnel and not @is_disabled }

// What the accounts should be. `pending` is who issued the last of `codes`, until it's used or
// ended.
type Accounts {
  pat: Colleague,
  quinn_session: Colleague,
  quinn: Account,
  rae: Account,
  codes: List<Text>,
  pending: Inviter?,
}

fn Accounts.new(first: Inviter) -> Accounts {
  pat = log_in("pat")
  quinn = new_colleague(pat, "quinn")
  _ = pat.patch("/people/{quinn.id}", `{"is_personnel":true}`)
  invited = (if first == :pat { pat } else { quinn }).post("/people", `{"name":"rae"}`)
  Accounts {
    pat,
    quinn_session: quinn,
    quinn: Account { id: quinn.id, is_personnel: true },
    rae: Account { id: invited.text_at("id") },
    codes: [invited.text_at("code")],
    pending: first,
  }
}

fn Accounts.has_say(self, inviter: Inviter) -> Bool { inviter == :pat or @quinn.has_say() }

fn Accounts.set(self, subject: Subject, field: Str, value: Bool) {
  id = if subject == :quinn { @quinn.id } else { @rae.id }
  expect @pat.patch("/people/{id}", json.object().put(field, value).finish()).status() == 200
}

fn Accounts.act(edit self, step: AccountStep) {
  match step {
    :invite(inviter) => {
      who = if inviter == :pat { @pat } else { @quinn_session }
      reply = who.post("/people/{@rae.id}/invitation", "")
      if not @has_say(inviter) {
        expect reply.status() == if @quinn.is_disabled { 401 } else { 403 }
        return
      }

      if @rae.is_disabled or @rae.is_personnel {
        expect reply.text_at("error") == if @rae.is_disabled { "disabled" } else { "outranked" }
        return
      }

      expect reply.status() == 201
      @codes.push(reply.text_at("code"))
      @pending = inviter
    }
    :set_personnel(subject, value) => {
      @set(subject, "is_personnel", value)
      if subject == :quinn { @quinn.is_personnel = value } else { @rae.is_personnel = value }
    }
    :set_disabled(subject, value) => {
      @set(subject, "is_disabled", value)
      if subject == :quinn { @quinn.is_disabled = value } else { @rae.is_disabled = value }
      if subject == :quinn and not value { @quinn_session = log_in("quinn") }
      if subject == :rae and value { @pending = none }
    }
    :join_with_latest => {
      is_good = @pending is some(inviter) and @has_say(inviter)
      expect join("rae", @codes[@codes.size - 1]).status() == if is_good { 204 } else { 403 }
      if is_good { @pending = none }

      // A refusal sets no password.
      if @pending is not none {
        login = anonymous().post("/login", "name=rae&password=secret+words+of+rae", :form)
        expect login.status() == 401
      }
    }
    :join_with_earlier => if @codes.size > 1 {
      expect join("rae", @codes[@codes.size - 2]).status() == 403
    }
  }
}

type AccountSteps = List<AccountStep> where it.size <= 12

test "a code works just if it's the latest, and whoever issued it could issue it now" (
  first: Inviter,
  steps: AccountSteps,
) {
  set_time_limit(120s)
  with_server(() => {
    var accounts = Accounts(first)
    for step in steps { accounts.act(step) }
    accounts.act(:join_with_latest)
  })
}
