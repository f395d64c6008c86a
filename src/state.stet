// The stored data, and the rules that every change to it has to follow.
import server/saved_state { Tx }
import server/store
import ./access
import ./catalog { Catalog, Entry, PositionField, Task }
import ./glossary { Glossary, Labels }
import ./hires { Hire }
import ./names { Name }
import ./progress { Finish }

// The role of personnel staff. Everyone else has role 0.
pub const personnel_role = 1

pub type Teams = List<Name> where it.size <= 50

// A technician is anyone on a team, and a manager is anyone whom a hire has as theirs.
pub data Person {
  name: Text,
  teams: Teams = [],
  invited_by: Text? = none,  // Who issued their latest code, and so may still know it.
}

pub data PersonIndexes { team: store.Index<Name> }

pub PersonIndexes is store.Indexes<Text, Person> {
  fn add_keys(edit self, _id: Text, person: Person) {
    for team in person.teams { @team.add(team) }
  }
}

pub type State {
  // People and hires are kept by account id.
  pub people: store.Table<Text, Person, store.InMemory, PersonIndexes> = store.Table(),
  pub tasks: store.Table<Name, Frozen<Task>> = store.Table(),  // shared with each Catalog
  pub hires: store.Table<Text, Hire> = store.Table(),
  // What the keys in tasks and hires are called, for each field that has had a rename.
  pub labels: store.Table<Text, Frozen<Labels>> = store.Table(),
}

pub State is store.Tables

pub const database = saved_state.Database<State>.new()

pub fn State.name_of(self, id: Str) -> Text {
  @people.get(id)?.name else panic("nobody is ever removed from people")
}

pub fn State.teams_of(self, id: Str) -> List<Name> { @people.get(id)?.teams else [] }

pub fn State.labels_of(self, field: PositionField) -> Frozen<Labels> {
  @labels.get(field.name) else Frozen.of(Labels())
}

pub fn State.glossary(self) -> Glossary {
  Glossary(job: @labels_of(:job), site: @labels_of(:site), contract: @labels_of(:contract))
}

pub fn State.catalog(self) -> Catalog {
  // It has every saved task as it was saved, and no others.
  claim every entry in result.entries { identical(@tasks.row(entry.id), some(entry.task)) }
  claim every id: Name {
    if @tasks.row(id) is not none { result.place_of(id) is not none }
  }

  Catalog.of(@tasks.all().to_map()) catch _ { panic("the rules refuse a flawed catalog") }
}

fn State.has_sound_catalog(self) -> Bool {
  _ = Catalog.of(@tasks.all().to_map()) catch _ { return false }
  true
}

fn State.is_responsible(self, person: Str, hire_id: Str, hire: Hire, task_id: Name) -> Bool {
  task = @tasks.get(task_id) else return false
  access.is_responsible(person, @teams_of(person), hire_id, hire.terms.manager, task.responsible)
}

// The last of a task's finishes that apply to the hire.
fn State.finish_of(self, hire: Hire, task_id: Name) -> read Finish? {
  claim if @tasks.row(task_id) is some(task) {
    result == hire.work.last_finish(task_id, task, hire.terms.position())
  } else {
    result is none
  }

  task = try @tasks.get(task_id)
  here = hire.terms.position()
  hire.work.finishes_of(task_id).last_where(finish => task.carries_over(finish.position, here))
}

// Those that don't apply, which taking the task back has to leave.
fn State.finishes_elsewhere(self, hire: Hire, task_id: Name) -> List<Finish> {
  task = @tasks.get(task_id) else return []
  here = hire.terms.position()
  hire.work.finishes_of(task_id).filter(finish => not task.carries_over(finish.position, here))
}

fn State.may_finish(self, person: Str, hire_id: Str, task_id: Name) -> Bool {
  hire = @hires.get(hire_id) else return false
  task = @tasks.get(task_id) else return false
  @is_responsible(person, hire_id, hire, task_id)
    and @finish_of(hire, task_id) is none
    and task.prerequisites.all(id => @finish_of(hire, id) is not none)
}

// Someone else's task takes none of the hire's time.
fn State.minutes_to_finish(self, hire: Hire, task_id: Name) -> Int {
  claim if @tasks.row(task_id) is some(task) and task.responsible is :hire {
    result == max(task.minutes - hire.work.time_logged(task_id, task, hire.terms.position()), 1)
  } else {
    result == 0
  }

  task = @tasks.get(task_id) else return 0
  if task.responsible is not :hire { return 0 }
  logs = hire.work.logged.get(task_id) else return task.minutes
  spent = logs.map((position, days) => {
    if task.carries_over(position, hire.terms.position()) { days.values().sum() } else { 0 }
  })

  max(task.minutes - spent.sum(), 1)
}

// Whether a finished task has this one as a prerequisite, and was finished in a position where this
// one's finishes that apply would have applied too.
fn State.rests_on(self, hire: Hire, task_id: Name) -> Bool {
  task = @tasks.get(task_id) else return false
  hire.work.finished.any((id, _) => {
    @tasks.get(id) is some(later)
      and later.prerequisites.has(task_id)
      and @finish_of(hire, id) is some(finish)
      and task.carries_over(hire.terms.position(), finish.position)
  })
}

// Whether the catalog has just the saved tasks, and this is one of its entries.
pub spec fn State.is_listed_in(self, catalog: Catalog, entry: Entry) -> Bool {
  (every other in catalog.entries { identical(@tasks.row(other.id), some(other.task)) })
    and (every id: Name {
      if @tasks.row(id) is not none { catalog.place_of(id) is not none }
    })
    and catalog.place_of(entry.id) is some(at)
    and identical(catalog.entries[at], entry)
}

// The routes go by the catalog, and the rules by the saved tasks. These two show that they agree.
pub proof fn agrees_on_finishing(state: State, catalog: Catalog, hire: Hire, entry: Entry) {
  require state.is_listed_in(catalog, entry)

  claim if not hire.has_finished(entry) { state.finish_of(hire, entry.id) is none }
  claim if hire.work.has_prerequisites(catalog, entry, hire.terms.position()) {
    every id in entry.task.prerequisites { state.finish_of(hire, id) is not none }
  }
}

pub proof fn agrees_on_taking_back(state: State, catalog: Catalog, hire: Hire, entry: Entry) {
  require state.is_listed_in(catalog, entry)

  spec here = hire.terms.position()
  claim if state.rests_on(hire, entry.id) {
    any later in catalog.entries {
      later.task.prerequisites.has(entry.id)
        and hire.work.last_finish(later.id, later.task, here) is some(finish)
        and entry.task.carries_over(here, finish.position)
    }
  }
}

pub State is saved_state.Stored {
  keeps_members = true

  fn rules(before: State, after: State, edit tx: Tx) {
    // A new table won't compile until it's listed here.
    State { people, tasks, hires, labels } = after
    is_personnel = tx.role >= personnel_role

    same_people = people.all_changes(before.people, (_, _, _) => false)
    kept_people = tx.keeps_rule("only personnel change people", is_personnel or same_people)
    proved require kept_people

    same_tasks = tasks.all_changes(before.tasks, (_, _, _) => false)
    kept_tasks = tx.keeps_rule("only personnel change tasks", is_personnel or same_tasks)
    proved require kept_tasks

    tx.guard_rule(
      "no task waits on itself or a missing task",
      same_tasks or after.has_sound_catalog(),
    )

    same_labels = labels.all_changes(before.labels, (_, _, _) => false)
    kept_labels = tx.keeps_rule("only personnel rename", is_personnel or same_labels)
    proved require kept_labels

    renamed_alone =
      same_labels or (same_tasks and hires.all_changes(before.hires, (_, _, _) => false))
    kept_renamed_alone = tx.keeps_rule("a rename edits no task and no hire", renamed_alone)
    proved require kept_renamed_alone

    same_terms = hires.all_changes(before.hires, (_, was, hire) => was?.terms == hire?.terms)
    kept_terms =
      tx.keeps_rule("only personnel add, transfer or remove a hire", is_personnel or same_terms)
    proved require kept_terms

    work_outlasts_terms = all_edits(before, after, (_, earlier, later) => {
      earlier.terms == later.terms or earlier.work == later.work
    })

    kept_work = tx.keeps_rule("a transfer leaves a hire's work as it was", work_outlasts_terms)
    proved require kept_work

    restarted_by_move = all_edits(before, after, (_, earlier, later) => {
      earlier.restarts == later.restarts or earlier.terms.position() != later.terms.position()
    })

    kept_restarted_by_move = tx.keeps_rule("only a move restarts a clock", restarted_by_move)
    proved require kept_restarted_by_move

    finished_rightly = hires.all_changes(before.hires, (id, was, now) => {
      hire = now else return true
      hire.work.finished.all((task, finishes) => {
        finishes.size <= (was?.work.finishes_of(task).size else 0)
          or before.may_finish(tx.user_id, id, task)
      })
    })

    kept_finished_rightly = tx.keeps_rule(
      "a task is finished by whoever is responsible, after its prerequisites",
      finished_rightly,
    )
    proved require kept_finished_rightly

    same_work = all_edits(before, after, (_, earlier, later) => earlier.work == later.work)
    kept_same_work = tx.keeps_rule(
      "an edit of people or tasks leaves all work as it was",
      same_work or (same_people and same_tasks),
    )
    proved require kept_same_work

    // A task's finishes are only added to, or else lose all of those that apply, and no others.
    never_rewritten = all_edits(before, after, (_, earlier, later) => {
      earlier.work.finished.all((task, finishes) => {
        now = later.work.finishes_of(task)
        now.first_items(finishes.size) == finishes
          or now == before.finishes_elsewhere(earlier, task)
      })
    })

    kept_never_rewritten = tx.keeps_rule("a finish is never rewritten", never_rewritten)
    proved require kept_never_rewritten

    reopened_rightly = all_edits(before, after, (id, earlier, later) => {
      earlier.work.finished.all((task, finishes) => {
        later.work.finishes_of(task).size >= finishes.size
          or ((is_personnel or before.is_responsible(tx.user_id, id, earlier, task))
            and not before.rests_on(earlier, task))
      })
    })

    kept_reopened_rightly = tx.keeps_rule(
      "a task is taken back by whoever is responsible or personnel, if no finished task rests on it",
      reopened_rightly,
    )
    proved require kept_reopened_rightly

    // A plan is only as good as the next four, which guard the minutes that it's made to fit.
    recorded_truly = all_edits(before, after, (_, earlier, later) => {
      later.work.finished.all((task, finishes) => {
        had = earlier.work.finishes_of(task).size
        finishes.size <= had
          or (finishes.size == had + 1
            and finishes.last() is some(finish)
            and finish.by == tx.user_id
            and finish.on == earlier.terms.date_at(tx.now)
            and finish.position == earlier.terms.position()
            and Int(finish.hire_minutes) == before.minutes_to_finish(earlier, task))
      })
    })

    kept_recorded_truly = tx.keeps_rule(
      "a finish says who did it, when, in what position, and how much of the hire's day it took",
      recorded_truly,
    )
    proved require kept_recorded_truly

    logged_by_hire = all_edits(before, after, (id, earlier, later) => {
      tx.user_id == id or earlier.work.logged == later.work.logged
    })

    kept_logged_by_hire =
      tx.keeps_rule("only the hire changes the time that they've logged", logged_by_hire)
    proved require kept_logged_by_hire

    logged_alone = all_edits(before, after, (_, earlier, later) => {
      earlier.work.logged == later.work.logged or earlier.work.finished == later.work.finished
    })

    kept_logged_alone = tx.keeps_rule("a change to logged time changes no finish", logged_alone)
    proved require kept_logged_alone

    days_set_rightly = all_edits(before, after, (id, earlier, later) => {
      is_personnel
        or tx.user_id == id
        or tx.user_id == earlier.terms.manager
        or earlier.special_days == later.special_days
    })

    kept_days_set_rightly =
      tx.keeps_rule("only the hire, their manager and personnel set special days", days_set_rightly)
    proved require kept_days_set_rightly
  }
}

// Whether `rule` holds of each hire who was edited, given their id and what they were and are.
fn all_edits(before: State, after: State, rule: fn(Str, Hire, Hire) -> Bool) -> Bool {
  after.hires.all_changes(before.hires, (id, was, now) => match (was, now) {
    (some(earlier), some(later)) => rule(id, earlier, later)
    else => true
  })
}
