// An onboarding service. NOTES.md lists the rules that must always hold.

import cores
import settings
import system
import server/auth
import server/config
import server/http
import server/members
import server/password_reset
import server/saved_state
import ./accounts
import ./hire_routes
import ./path_routes
import ./people
import ./queries
import ./queue_routes
import ./refusals
import ./rename_routes
import ./task_routes
import ./work_routes
import ./state { database, Person, personnel_role }

// The rules in rules.stet aren't shown most changes to accounts. So each kind has one function,
// whose callers have to prove that the change is made by personnel. package.stet shuts the
// library's other ways to make one.
claim never uses members.set_role except [people.set_personnel]
claim never uses members.disable except [people.set_disabled]
claim never uses members.enable except [people.set_disabled]
claim never uses members.set_password except [people.end_password]
claim never uses password_reset.invite_by_hand except [people.issue_code]
claim never uses members.add_admin_from_env_with except [add_first_of_personnel]

fn add_routes(edit router: http.Router<Text>) {
  accounts.add_routes(edit router)
  people.add_routes(edit router)
  task_routes.add_routes(edit router)
  hire_routes.add_routes(edit router)
  rename_routes.add_routes(edit router)
  path_routes.add_routes(edit router)
  work_routes.add_routes(edit router)
  queue_routes.add_routes(edit router)
  router.health("/healthz", () => true)
}

fn sign_in(request: http.SignInRequest) -> auth.SignIn<Text> {
  members.identify_caller(request, database.members())
}

fn add_first_of_personnel() {
  members.add_admin_from_env_with(
    "ADMIN_NAME",
    "ADMIN_PASSWORD",
    database,
    role: personnel_role,
    (draft, admin) => {
      draft.state.people.insert(admin.id, Person { name: admin.name })
    },
  )
}

fn main() {
  system.private_file_modes()  // so that this machine's other users can't read what it saves
  host = settings.host("HOST") else "127.0.0.1"
  port = settings.port("PORT") else 8080
  http_config = http.Config { max_body: 65_536, staff_role: personnel_role, logged_params: ["id"] }

  // Check the settings first, since opening the data may upgrade it, and that can't be undone.
  http_config.validate(host)
  with saved_state.Store = database.open() {
    add_first_of_personnel()
    cores.each(config.core_count(port), _ => {
      http.serve(
        host,
        port,
        http_config,
        sign_in,
        refusals.render,
        add_routes,
        store: database.upkeep(),
        order: queries.Checked {},
      )
    })
  }
}
