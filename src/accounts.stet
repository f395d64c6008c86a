// The routes for one's own account.
import error
import json { Json }
import server/http { Anyone, NoLimit, Request, Response, SignedIn }
import server/members
import server/verbs { Verbs }
import ./state { database, personnel_role }

pub fn add_routes(edit router: http.Router<Text>) {
  router.read("GET /me", show_me)
  router.write("POST /logout", log_out)

  // These hash a password, so they get a longer time limit.
  router.with(members.slow, group => { group.write("POST /login", log_in) })
}

data Me is Json { id: Text, name: Text, is_personnel: Bool }

fn show_me(caller: SignedIn<Text>) -> Me {
  person = error.found(database.state().people.get(caller.id))
  Me { id: caller.id, name: person.name, is_personnel: caller.role >= personnel_role }
}

// server/members limits the rate of this itself.
fn log_in(_: Anyone<NoLimit>, request: Request) -> Response {
  members.log_in_by_name(request, database)
}

fn log_out(caller: SignedIn<Text>, request: Request) -> Response {
  members.log_out(request, caller, database)
}
