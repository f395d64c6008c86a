// The routes for one's own account.
import error
import json { Json }
import server/account
import server/http { Anyone, NoLimit, Request, Response, SignedIn }
import server/members
import server/password_reset
import server/verbs { Verbs }
import ./access
import ./people
import ./state { database }

pub fn add_routes(edit router: http.Router<Text>) {
  router.read("GET /me", show_me)
  router.write("POST /logout", log_out)

  // These hash a password, so they get a longer time limit.
  router.with(members.slow, group => {
    group.write("POST /join", join)
    group.write("POST /login", log_in)
    group.write("POST /me/password", change_password)
  })
}

fn show_me(caller: SignedIn<Text>) -> people.PersonReply {
  member = error.found(database.members().get(caller.id))
  people.reply_for(member, error.found(database.state().people.get(caller.id)))
}

data Joining is Json { code: Text, password: account.Password }

// The library limits the rate of this and of `log_in`.
fn join(_: Anyone<NoLimit>, request: Request, joining: Joining) -> Response {
  password_reset.finish(request, joining.code, joining.password, database, (draft, member) => {
    if not access.has_live_invitation(draft.state, draft.tx, member.id) {
      fail error.forbidden(code: "bad_code")
    }

    http.empty(204)
  })
}

fn log_in(_: Anyone<NoLimit>, request: Request) -> Response {
  members.log_in_by_name(request, database)
}

fn log_out(caller: SignedIn<Text>, request: Request) -> Response {
  members.log_out(request, caller, database)
}

data NewPassword is Json { old_password: account.Password, new_password: account.Password }

// This ends all of the caller's sessions, and the response has the token of a new one.
fn change_password(caller: SignedIn<Text>, request: Request, sent: NewPassword) -> Response {
  members.new_password(
    request,
    caller,
    sent.old_password,
    sent.new_password,
    database,
    (_, member) => member.to_response(),
  )
}
