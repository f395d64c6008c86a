// The terms in which the claims speak of work. They restate the code on purpose, so that the claims
// don't share a slip in it, and they never run. Those that count minutes begin with `time_`, where
// code that runs has `minutes_`. A name that ends with `_on` is about one day.
part of progress

// Whether the task has a finish that applies.
pub spec fn Work.has_finish(self, entry: Entry, here: Position) -> Bool {
  @finished.get(entry.id) is some(finishes)
    and any finish in finishes { entry.task.carries_over(finish.position, here) }
}

// Of the task's finishes that apply, the one that was recorded last.
pub spec fn Work.last_applying_finish(self, id: Name, task: Task, here: Position) -> Finish? {
  claim (result is not none)
    == (@finished.get(id) is some(finishes)
      and any finish in finishes { task.carries_over(finish.position, here) })

  @finishes_of(id).last_where(finish => task.carries_over(finish.position, here))
}

pub spec fn Work.has_prerequisites(self, catalog: Catalog, entry: Entry, here: Position) -> Bool {
  every need in entry.needs {
    catalog.entries.get(need) is some(needed) and @has_finish(needed, here)
  }
}

// The time that the day's finishes took, and all that was logged for it, on any task and in any
// position.
pub spec fn Work.time_used_on(self, day: Date) -> Int {
  @finished.values().sum(finishes => time_of_finishes_on(finishes, day))
    + @logged.values().sum(logs => time_anywhere_on(logs, day))
}

spec fn time_of_finishes_on(finishes: [Finish], day: Date) -> Int {
  finishes.sum(finish => if finish.on == day { finish.hire_minutes } else { 0 })
}

// All that was logged under one id, on any day and in any position.
pub spec fn Work.time_logged_anywhere(self, id: Name) -> Int {
  if @logged.has(id) { @logged[id].values().sum(days => days.values().sum()) } else { 0 }
}

// All that was logged for one task and applies, on any day.
pub spec fn Work.time_logged_applying(self, id: Name, task: Task, here: Position) -> Int {
  logs = @logged.get(id) else return 0
  logs.entry_list().sum(log => {
    if task.carries_over(log.key, here) { log.value.values().sum() } else { 0 }
  })
}

// The same for one day.
spec fn Work.time_logged_applying_on(self, entry: Entry, here: Position, day: Date) -> Int {
  logs = @logged.get(entry.id) else return 0
  time_applying_on(logs, entry.task, here, day)
}

// What was logged for one task and day in just this position.
spec fn Work.time_logged_in_position_on(self, id: Name, position: Position, day: Date) -> Int {
  logs = @logged.get(id) else return 0
  time_in_position_on(logs, position, day)
}

// These four count one day of one task's logs.
spec fn time_anywhere_on(logs: Logs, day: Date) -> Int {
  logs.values().sum(days => time_on(days, day))
}

spec fn time_applying_on(logs: Logs, task: Task, here: Position, day: Date) -> Int {
  logs.entry_list().sum(log => {
    if task.carries_over(log.key, here) { time_on(log.value, day) } else { 0 }
  })
}

spec fn time_in_position_on(logs: Logs, position: Position, day: Date) -> Int {
  if logs.has(position) { time_on(logs[position], day) } else { 0 }
}

spec fn time_on(days: Map<Date, DayMinutes>, day: Date) -> Int {
  if days.has(day) { days[day] } else { 0 }
}

// Whether the two positions differ in something that the task is once per.
spec fn is_elsewhere(task: Task, done_in: Position, here: Position) -> Bool {
  (task.once_per.has(:job) and done_in.job != here.job)
    or (task.once_per.has(:site) and done_in.site != here.site)
    or (task.once_per.has(:contract) and done_in.contract != here.contract)
}

// A task never counts as finished or part done through work in another job, site or contract that
// it's once per.
pub proof fn work_elsewhere_never_counts(work: Work, entry: Entry, here: Position) {
  claim if work.finish_of(entry, here) is some(finish) {
    not is_elsewhere(entry.task, finish.position, here)
  }

  claim if work.is_finished(entry, here) {
    any finish in work.finishes_of(entry.id) { not is_elsewhere(entry.task, finish.position, here) }
  }

  claim if work.minutes_left(entry, here) != entry.task.minutes {
    work.logged.get(entry.id) is some(logs)
      and any position, _ in logs { not is_elsewhere(entry.task, position, here) }
  }
}

// A move costs the hire nothing of a task that isn't once per something that changed.
pub proof fn a_move_keeps_the_rest(work: Work, entry: Entry, from: Position, to: Position) {
  require not is_elsewhere(entry.task, from, to)

  claim work.is_finished(entry, to) == work.is_finished(entry, from)
  claim work.minutes_left(entry, to) == work.minutes_left(entry, from)
}
