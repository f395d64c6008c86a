// Who may see and do what. Staff routes are for personnel, and every other test of the caller is
// here.
import error
import server/http
import server/saved_state { Tx }
import ./catalog { Catalog, Entry, Responsible, Task }
import ./hires { Hire }
import ./names { Name }
import ./state { personnel_role, State }

// Who is asking. The fields are private, so that handlers can't test them.
pub check Viewer { id: Text, is_personnel: Bool }

pub fn viewer_for(caller: http.SignedIn<Text>) -> Viewer {
  Viewer { id: caller.id, is_personnel: caller.role >= personnel_role }
}

pub fn viewer_for_staff(staff: http.Staff<Text>) -> Viewer {
  Viewer { id: staff.id, is_personnel: staff.role >= personnel_role }
}

// Who a change is for.
pub fn writer_for(tx: Tx) -> Viewer {
  Viewer { id: tx.user_id, is_personnel: tx.role >= personnel_role }
}

pub fn Viewer.may_see(self, hire_id: Str, hire: Hire) -> Bool {
  @is_personnel or @id == hire_id or @id == hire.terms.manager
}

// Whether the person's latest code was issued by someone who is still personnel. Anyone else could
// use one that they kept to get back in.
pub fn has_live_invitation(state: State, tx: Tx, id: Str) -> Bool {
  state.people.get(id)?.invited_by is some(inviter_id)
    and tx.members.get(inviter_id) is some(inviter)
    and inviter.role >= personnel_role
    and not inviter.disabled
}

// Anyone else's onboarding gets 404, as if there were none.
pub fn hire(state: State, viewer: Viewer, id: Str) -> Hire {
  claim succeeds
    == (state.hires.row(id) is some(saved)
      and (viewer.is_personnel or viewer.id == id or viewer.id == saved.terms.manager))
  claim if succeeds { identical(state.hires.row(id), some(result)) }

  found = error.found(state.hires.get(id))
  if not viewer.may_see(id, found) { fail error.not_found() }
  found
}

fn Viewer.is_responsible(self, state: State, hire_id: Str, hire: Hire, task: Task) -> Bool {
  is_responsible(@id, state.teams_of(@id), hire_id, hire.terms.manager, task.responsible)
}

// A technician who is being onboarded doesn't do their own team's part for themselves.
pub fn is_responsible(
  person: Str,
  teams: [Name],
  hire_id: Str,
  manager: Str,
  responsible: Responsible,
) -> Bool {
  match responsible {
    :hire => person == hire_id
    :manager => person == manager
    :team(team) => teams.has(team) and person != hire_id
  }
}

// Returns whether each entry of the catalog is one that the viewer could do for this hire now, as
// their manager or a technician.
pub fn open_parts(
  state: State,
  viewer: Viewer,
  catalog: Catalog,
  hire_id: Str,
  hire: Hire,
) -> List<Bool> {
  claim result.size == catalog.entries.size
  claim every at, entry in catalog.entries {
    result[at]
      == (viewer.id != hire_id
        and not hire.has_finished(entry)
        and hire.work.has_prerequisites(catalog, entry, hire.terms.position())
        and match entry.task.responsible {
          :hire => false
          :manager => viewer.id == hire.terms.manager
          :team(team) => state.people.row(viewer.id) is some(person) and person.teams.has(team)
        })
  }

  (teams, here) = (state.teams_of(viewer.id), hire.terms.position())
  catalog.entries.map(entry => {
    viewer.id != hire_id
      and is_responsible(viewer.id, teams, hire_id, hire.terms.manager, entry.task.responsible)
      and hire.work.is_open(catalog, entry, here)
  })
}

// The refusal of a task that's someone else's. A stranger doesn't learn that there is one.
fn Viewer.refusal(self, hire_id: Str, hire: Hire) -> error.Error {
  if not @may_see(hire_id, hire) { return error.not_found() }
  error.forbidden("someone else is responsible for that task", code: "not_responsible")
}

// One task of one hire's, and the catalog that it's an entry of.
pub data HireTask { hire: Hire, catalog: Catalog, entry: Entry }

// Returns a hire and a task of their path, if the viewer is responsible for it.
pub fn task_to_do(state: State, viewer: Viewer, hire_id: Str, task_id: Name) -> HireTask {
  claim if succeeds { state.is_listed_in(result.catalog, result.entry) }
  claim if succeeds {
    result.entry.id == task_id and match result.entry.task.responsible {
      :hire => viewer.id == hire_id
      :manager => viewer.id == result.hire.terms.manager
      :team(team) => viewer.id != hire_id
        and state.people.row(viewer.id) is some(person)
        and person.teams.has(team)
    }
  }

  found = error.found(state.hires.get(hire_id))
  catalog = state.catalog()
  at = error.found(catalog.place_of(task_id))
  if not found.path_in(catalog).has(at) { fail error.not_found() }

  entry = catalog.entries[at]
  if not viewer.is_responsible(state, hire_id, found, entry.task) {
    fail viewer.refusal(hire_id, found)
  }

  HireTask { hire: found, catalog, entry }
}

// Returns a hire and a task that's finished for them, if the viewer is responsible for it or is
// personnel.
pub fn task_to_reopen(state: State, viewer: Viewer, hire_id: Str, task_id: Name) -> HireTask {
  claim if succeeds { state.is_listed_in(result.catalog, result.entry) }

  found = error.found(state.hires.get(hire_id))
  catalog = state.catalog()
  entry = catalog.entries[error.found(catalog.place_of(task_id))]
  if not found.work.is_finished(entry, found.terms.position()) { fail error.not_found() }
  if not viewer.is_personnel and not viewer.is_responsible(state, hire_id, found, entry.task) {
    fail viewer.refusal(hire_id, found)
  }

  HireTask { hire: found, catalog, entry }
}

fn refusal_of<T>(look_up: fn() -> T fails error.Error) -> error.Error? {
  _ = look_up() catch failure { return failure }
  none
}

// Nothing calls this. It proves that someone with no part in an onboarding is refused by each
// lookup just as if there were no such hire, whatever task they name.
pub fn hides_hire(edit state: State, viewer: Viewer, id: Str, task_id: Name) -> ProofOnly<Bool>
    fails nothing {
  claim result

  hidden = state.hires.get(id) else return proof_only(true)
  is_on_its_team = state.tasks.get(task_id)?.responsible is some(:team(team))
    and state.teams_of(viewer.id).has(team)
  if viewer.is_personnel or viewer.id == id or viewer.id == hidden.terms.manager or is_on_its_team {
    return proof_only(true)
  }

  with_hire = refusal_by_each_lookup(state, viewer, id, task_id)
  state.hires.remove(id)
  without = refusal_by_each_lookup(state, viewer, id, task_id)
  proof_only(identical(with_hire, without))
}

fn refusal_by_each_lookup(
  state: State,
  viewer: Viewer,
  id: Str,
  task_id: Name,
) -> [error.Error?; 3] {
  [
    refusal_of(() => hire(state, viewer, id)),
    refusal_of(() => task_to_do(state, viewer, id, task_id)),
    refusal_of(() => task_to_reopen(state, viewer, id, task_id)),
  ]
}
