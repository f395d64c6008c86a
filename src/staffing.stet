// Whether there's anyone to do a task. Someone who is invited and hasn't yet joined counts.
import server/members { Members }
import ./catalog { Entry, Task }
import ./hires { Hire }
import ./names { Name }
import ./state { State }

pub type Standing = enabled | disabled | unknown

// A read takes the accounts just before the rest of the data, so someone who was invited in between
// is `unknown`. That's why this module asks who is disabled, and not who is enabled.
pub fn standing_of(accounts: Members, id: Str) -> Standing {
  member = accounts.get(id) else return :unknown
  if member.disabled { :disabled } else { :enabled }
}

// Looks up each team once for a reply, as many tasks share a team, and many of its members may have
// been disabled over the years.
pub type Roster {
  state: read State,
  accounts: read Members,
  besides: Str,  // The id of someone who doesn't count.
  is_empty: Map<Name, Bool> = Map(),
}

pub fn Roster.new(state: State, accounts: Members, besides: Str = "") -> Roster {
  Roster { state, accounts, besides }
}

// Whether the task belongs to a team with no enabled member.
pub fn Roster.team_is_empty(edit self, task: Task) -> Bool {
  :team(team) = task.responsible else return false
  if not @is_empty.has(team) { @is_empty[team] = not @has_member(team) }
  @is_empty[team]
}

fn Roster.has_member(self, team: Name) -> Bool {
  for row in @state.people.all_with_key(it => it.team, team) {
    if row.key() != @besides and standing_of(@accounts, row.key()) != :disabled { return true }
  }

  false
}

// Returns the ids of those among a hire's tasks that nobody can do for them, sorted.
pub fn nobody_can_do(
  state: State,
  accounts: Members,
  hire_id: Str,
  hire: Hire,
  entries: [Entry],
) -> List<Name> {
  var roster = Roster(state, accounts, besides: hire_id)
  lacks_manager = standing_of(accounts, hire.terms.manager) == :disabled
  entries
    .filter(entry => {
      if entry.task.responsible is :manager {
        lacks_manager
      } else {
        roster.team_is_empty(entry.task)
      }
    })
    .map(entry => entry.id)
    .sorted()
}
