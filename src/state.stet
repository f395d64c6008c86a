// The stored data, and the rules that every change to it has to follow.
import server/saved_state { Tx }
import server/store
import ./access
import ./catalog { Catalog, Task }
import ./hires { Hire }
import ./names { Name }

// The role of personnel staff. Everyone else has role 0.
pub const personnel_role = 1

pub type Teams = List<Name> where it.size <= 50

// A technician is anyone on a team, and a manager is anyone whom a hire has as theirs.
pub data Person { name: Text, teams: Teams = [] }

pub type State {
  pub people: store.Table<Text, Person> = store.Table(),       // by account id
  pub tasks: store.Table<Name, Frozen<Task>> = store.Table(),  // shared with each Catalog
  pub hires: store.Table<Text, Hire> = store.Table(),          // by account id
}

pub State is store.Tables

pub const database = saved_state.Database<State>.new()

pub fn State.name_of(self, id: Str) -> Text {
  @people.get(id)?.name else panic("nobody is ever removed from people")
}

pub fn State.teams_of(self, id: Str) -> List<Name> { @people.get(id)?.teams else [] }

pub fn State.catalog(self) -> Catalog {
  Catalog.of(@tasks.all().to_map()) catch _ { panic("the rules refuse a flawed catalog") }
}

fn State.has_sound_catalog(self) -> Bool {
  _ = Catalog.of(@tasks.all().to_map()) catch _ { return false }
  true
}

fn State.may_finish(self, person: Str, hire_id: Str, task_id: Name) -> Bool {
  hire = @hires.get(hire_id) else return false
  task = @tasks.get(task_id) else return false
  access.is_responsible(person, @teams_of(person), hire_id, hire.terms.manager, task.responsible)
    and task.prerequisites.all(id => hire.work.is_finished(id))
}

pub State is saved_state.Stored {
  keeps_members = true

  fn rules(before: State, after: State, edit tx: Tx) {
    // A new table won't compile until it's listed here.
    State { people, tasks, hires } = after
    is_personnel = tx.role >= personnel_role

    same_people = people.all_changes(before.people, (_, _, _) => false)
    tx.guard_rule("only personnel change people", is_personnel or same_people)

    same_tasks = tasks.all_changes(before.tasks, (_, _, _) => false)
    tx.guard_rule("only personnel change tasks", is_personnel or same_tasks)
    tx.guard_rule(
      "no task waits on itself or a missing task",
      same_tasks or after.has_sound_catalog(),
    )

    same_terms = hires.all_changes(before.hires, (_, was, hire) => was?.terms == hire?.terms)
    tx.guard_rule("only personnel add, transfer or remove a hire", is_personnel or same_terms)

    work_outlasts_terms = hires.all_changes(before.hires, (_, was, now) => match (was, now) {
      (some(earlier), some(later)) => earlier.terms == later.terms or earlier.work == later.work
      else => true
    })

    kept_work = tx.keeps_rule("a transfer leaves a hire's work as it was", work_outlasts_terms)
    proved require kept_work

    finished_rightly = hires.all_changes(before.hires, (id, was, now) => {
      hire = now else return true
      hire.work.finished.all((task, _) => {
        was?.work.is_finished(task) == true or before.may_finish(tx.user_id, id, task)
      })
    })

    tx.guard_rule(
      "a task is finished by whoever is responsible, after its prerequisites",
      finished_rightly,
    )
  }
}
