// The routes by which personnel invite people, put them on teams and shut them out. Nobody joins
// uninvited, so a stranger can't take a colleague's name and be given their work.
import error
import json { Json }
import client/new_token { NewToken }
import server/auth
import server/http { Request, Response, Staff }
import server/members { Member }
import server/password_reset
import server/saved_state { Tx }
import server/verbs { Verbs }
import ./paging { Wanted }
import ./state { database, Person, personnel_role, Teams }

pub fn add_routes(edit router: http.Router<Text>) {
  router.read("GET /people", list)
  router.write("POST /people", invite)
  router.write("PATCH /people/:id", change)
  router.write("POST /people/:id/invitation", invite_again)
}

pub data PersonReply is Json {
  id: Text,
  name: Text,
  teams: Teams,
  is_personnel: Bool,
  is_disabled: Bool,
  has_joined: Bool,
}

pub fn reply_for(member: Member, person: Person) -> PersonReply {
  PersonReply {
    id: member.id,
    name: person.name,
    teams: person.teams,
    is_personnel: member.role >= personnel_role,
    is_disabled: member.disabled,
    has_joined: not member.invited,
  }
}

data PeopleReply { people: List<PersonReply>, next: Text? }
PeopleReply is Json { writes_null = true }

fn list(_: Staff<Text>, request: Request, wanted: Wanted) -> PeopleReply {
  accounts = database.members()
  database.read(request, state => {
    page = state.people.all()
      .page(wanted.from, wanted.limit, (id, person) => { reply_for(try accounts.get(id), person) })

    PeopleReply { people: page.items, next: page.next }
  })
}

data Invitation is Json { name: Text, teams: Teams = [] }

fn invite(staff: Staff<Text>, request: Request, new: Invitation) -> Response {
  database.write(request, staff, (state, tx) => {
    if tx.members.any_by_name(new.name) is not none {
      fail error.conflict("someone already has that name", code: "taken")
    }

    code = auth.new_token()
    member = issue_code(edit tx, staff, new.name, code)
    person = Person { name: member.name, teams: new.teams, invited_by: tx.user_id }
    state.people.insert(member.id, person)
    tx.mark_response_secret()
    http.json_of(201, reply_for(member, person)).with_token("code", code)
  })
}

// For someone whose code has expired, or who has forgotten their password.
fn invite_again(staff: Staff<Text>, request: Request, id: Str) -> Response {
  database.write(request, staff, (state, tx) => {
    member = error.found(tx.members.get(id))
    if member.disabled { fail error.conflict("enable them first", code: "disabled") }

    person = error.found(state.people.get(id))
    state.people.put(id, Person { ..person, invited_by: tx.user_id })

    code = auth.new_token()
    end_password(edit tx, staff, id)
    _ = issue_code(edit tx, staff, member.name, code)
    tx.mark_response_secret()
    http.json_with_token(201, "code", code)
  })
}

data Changes { teams: Teams?, is_personnel: Bool?, is_disabled: Bool? }
Changes is Json { null_is_none = false }

fn change(staff: Staff<Text>, request: Request, id: Str, changes: Changes) -> Response {
  database.write(request, staff, (state, tx) => {
    var person = error.found(state.people.get(id))
    if changes.teams is some(teams) {
      person.teams = teams
      state.people.put(id, person)
    }

    // Personnel may remove one another. Whoever does so stays, so there's always one left.
    if id == tx.user_id and (changes.is_personnel == false or changes.is_disabled == true) {
      fail error.conflict("you can't take away your own access", code: "own_access")
    }

    if changes.is_personnel is some(is_personnel) { set_personnel(edit tx, id, is_personnel) }
    if changes.is_disabled is some(is_disabled) { set_disabled(edit tx, id, is_disabled) }
    http.json_of(200, reply_for(error.found(tx.members.get(id)), person))
  })
}

// main.stet claims that these four are the only ways to change someone's access.
fn set_personnel(edit tx: Tx, id: Str, is_personnel: Bool) {
  proved require tx.role >= personnel_role

  role = if is_personnel { personnel_role } else { 0 }
  members.set_role(edit tx, id, role, members.allowed_by_app(), database)
}

fn set_disabled(edit tx: Tx, id: Str, is_disabled: Bool) {
  proved require tx.role >= personnel_role

  if is_disabled {
    members.disable(edit tx, id, members.allowed_by_app(), database)
  } else {
    members.enable(edit tx, id, members.allowed_by_app(), database)
  }
}

fn end_password(edit tx: Tx, staff: Staff<Text>, id: Str) {
  proved require tx.role >= personnel_role

  members.set_password(edit tx, id, members.no_password(), members.as_staff(staff), database)
}

fn issue_code(edit tx: Tx, staff: Staff<Text>, name: Str, code: NewToken) -> Member {
  proved require tx.role >= personnel_role

  password_reset.invite_by_hand(edit tx, name, code, members.as_staff(staff), database)
}
