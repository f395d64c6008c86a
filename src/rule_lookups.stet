// Lookups that serve only the rules. The routes work out the same things from a Catalog, with the
// methods of Work. These restate that from the saved tasks on purpose, so that the rules can catch
// a slip there. Don't merge the two.
part of state

fn State.has_sound_catalog(self) -> Bool {
  _ = Catalog.of(@tasks.all().to_map()) catch _ { return false }
  true
}

fn State.is_responsible(self, person: Str, hire_id: Str, hire: Hire, task_id: Name) -> Bool {
  task = @tasks.get(task_id) else return false
  access.is_responsible(person, @teams_of(person), hire_id, hire.terms.manager, task.responsible)
}

// The last of a task's finishes that apply to the hire.
fn State.finish_of(self, hire: Hire, task_id: Name) -> read Finish? {
  claim if @tasks.row(task_id) is some(task) {
    result == hire.work.last_applying_finish(task_id, task, hire.terms.position())
  } else {
    result is none
  }

  task = try @tasks.get(task_id)
  here = hire.terms.position()
  hire.work.finishes_of(task_id).last_where(finish => task.carries_over(finish.position, here))
}

// Those that don't apply, which taking the task back has to leave.
fn State.finishes_elsewhere(self, hire: Hire, task_id: Name) -> List<Finish> {
  task = @tasks.get(task_id) else return []
  here = hire.terms.position()
  hire.work.finishes_of(task_id).filter(finish => not task.carries_over(finish.position, here))
}

fn State.may_finish(self, person: Str, hire_id: Str, task_id: Name) -> Bool {
  hire = @hires.get(hire_id) else return false
  task = @tasks.get(task_id) else return false
  @is_responsible(person, hire_id, hire, task_id)
    and @finish_of(hire, task_id) is none
    and task.prerequisites.all(id => @finish_of(hire, id) is not none)
}

// Someone else's task takes none of the hire's time.
fn State.minutes_to_finish(self, hire: Hire, task_id: Name) -> Int {
  claim if @tasks.row(task_id) is some(task) and task.responsible is :hire {
    result
      == max(task.minutes - hire.work.time_logged_applying(task_id, task, hire.terms.position()), 1)
  } else {
    result == 0
  }

  task = @tasks.get(task_id) else return 0
  if task.responsible is not :hire { return 0 }
  logs = hire.work.logged.get(task_id) else return task.minutes
  spent = logs.map((position, days) => {
    if task.carries_over(position, hire.terms.position()) { days.values().sum() } else { 0 }
  })

  max(task.minutes - spent.sum(), 1)
}

// Whether a finished task has this one as a prerequisite, and was finished in a position where this
// one's finishes that apply would have applied too.
fn State.rests_on(self, hire: Hire, task_id: Name) -> Bool {
  task = @tasks.get(task_id) else return false
  hire.work.finished.any((id, _) => {
    @tasks.get(id) is some(later)
      and later.prerequisites.has(task_id)
      and @finish_of(hire, id) is some(finish)
      and task.carries_over(hire.terms.position(), finish.position)
  })
}
