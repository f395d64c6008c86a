// The work that has been done for a hire. It's kept by task, and not by path, so it outlasts any
// change of the path. Each piece remembers the position that it was done in, and applies wherever
// its task carries it over to. `here` is always the position that the hire is in now.
import time { Date }
import server/store
import ./catalog { Catalog, Entry, Position, PositionField, Task, TaskMinutes }
import ./hires { DayMinutes }
import ./names { Name, SavedKey }

// `hire_minutes` is how much of the hire's day it took, which is 0 if someone else did it.
pub data Finish { by: Text, on: Date, hire_minutes: u32, position: Position }

// The time that was logged on one task, in each position.
pub type Logs = Map<Position, Map<Date, DayMinutes>>

pub type Work {
  // Each task's finishes, in the order that they were recorded.
  pub readonly finished: Map<Name, List<Finish>> = Map(),
  // The hire's time before a finish.
  pub readonly logged: Map<Name, Logs> = Map(),
}

pub Work is store.Row, Equal

// The tasks that stand in the way.
pub data Blocked { by: List<Name> }

pub fn Work.new() -> Work { Work {} }

// Work as it was saved before it had positions.
pub data WorkV1 {
  finished: Map<Name, FinishV1> = Map(),
  logged: Map<Name, Map<Date, DayMinutes>> = Map(),
}

pub data FinishV1 { by: Text, on: Date, hire_minutes: u32 }

pub fn WorkV1.done_in(self, position: Position) -> Work {
  var work = Work {}
  for id, it in @finished {
    work.finished[id] = [Finish { by: it.by, on: it.on, hire_minutes: it.hire_minutes, position }]
  }

  for id, days in @logged { work.logged[id] = Map.of_pairs([(position, days)]) }
  work
}

// All of a task's finishes, whether or not they apply.
pub fn Work.finishes_of(self, id: Name) -> [Finish] {
  finishes = @finished.get(id) else return []
  finishes
}

// Whether the task has a finish that applies. The claims use this, so that they don't share a slip
// in `is_finished`.
pub spec fn Work.has_finish(self, entry: Entry, here: Position) -> Bool {
  @finished.get(entry.id) is some(finishes)
    and any finish in finishes { entry.task.carries_over(finish.position, here) }
}

pub fn Work.is_finished(self, entry: Entry, here: Position) -> Bool {
  claim result == @has_finish(entry, here)

  @finishes_of(entry.id).any(finish => entry.task.carries_over(finish.position, here))
}

// Of the task's finishes that apply, the one that was recorded last.
pub spec fn Work.last_finish(self, id: Name, task: Task, here: Position) -> Finish? {
  claim (result is not none)
    == (@finished.get(id) is some(finishes)
      and any finish in finishes { task.carries_over(finish.position, here) })

  @finishes_of(id).last_where(finish => task.carries_over(finish.position, here))
}

pub fn Work.finish_of(self, entry: Entry, here: Position) -> read Finish? {
  claim result == @last_finish(entry.id, entry.task, here)
  claim (result is not none) == @has_finish(entry, here)

  @finishes_of(entry.id).last_where(finish => entry.task.carries_over(finish.position, here))
}

// Whether a task with this id could be finished or part done, in any position. Time that was set
// back to 0 isn't work.
pub fn Work.has_begun(self, id: Name) -> Bool {
  claim result == (@finishes_of(id).size > 0 or @time_ever_logged(id) > 0)

  not @finishes_of(id).is_empty()
    or (@logged.get(id) is some(logs) and logs.values().sum(days => days.values().sum()) > 0)
}

// Whether any task has a finish or some logged minutes from this job, site or contract.
pub fn Work.mentions(self, field: PositionField, key: SavedKey) -> Bool {
  @finished.any((_, finishes) => finishes.any(finish => finish.position.key(field) == key))
    or @logged.any((_, logs) => logs.any((position, days) => {
      position.key(field) == key and days.any((_, minutes) => minutes > 0)
    }))
}

// Whether the task is still to do, and can be done now.
pub fn Work.is_open(self, catalog: Catalog, entry: Entry, here: Position) -> Bool {
  not @is_finished(entry, here)
    and entry.needs.all(need => @is_finished(catalog.entries[need], here))
}

pub spec fn Work.has_prerequisites(self, catalog: Catalog, entry: Entry, here: Position) -> Bool {
  every need in entry.needs {
    catalog.entries.get(need) is some(needed) and @has_finish(needed, here)
  }
}

// The time that the day's finishes took, and all that was logged for it, on any task and in any
// position. The claims use this, so that they don't share a slip in `minutes_spent_on`.
pub spec fn Work.time_used(self, day: Date) -> Int {
  @finished.values().sum(finishes => minutes_taken(finishes, day))
    + @logged.values().sum(logs => minutes_anywhere(logs, day))
}

spec fn minutes_taken(finishes: [Finish], day: Date) -> Int {
  finishes.sum(finish => if finish.on == day { finish.hire_minutes } else { 0 })
}

spec fn minutes_in(days: Map<Date, DayMinutes>, day: Date) -> Int {
  if days.has(day) { days[day] } else { 0 }
}

spec fn minutes_at(logs: Logs, position: Position, day: Date) -> Int {
  if logs.has(position) { minutes_in(logs[position], day) } else { 0 }
}

spec fn minutes_anywhere(logs: Logs, day: Date) -> Int {
  logs.values().sum(days => minutes_in(days, day))
}

spec fn minutes_applying(logs: Logs, task: Task, here: Position, day: Date) -> Int {
  logs.entry_list().sum(log => {
    if task.carries_over(log.key, here) { minutes_in(log.value, day) } else { 0 }
  })
}

// All that was logged under one id, on any day and in any position.
pub spec fn Work.time_ever_logged(self, id: Name) -> Int {
  if @logged.has(id) { @logged[id].values().sum(days => days.values().sum()) } else { 0 }
}

// All that was logged for one task and applies, on any day.
pub spec fn Work.time_logged(self, id: Name, task: Task, here: Position) -> Int {
  logs = @logged.get(id) else return 0
  logs.entry_list().sum(log => {
    if task.carries_over(log.key, here) { log.value.values().sum() } else { 0 }
  })
}

// The same for one day.
spec fn Work.time_logged_on(self, entry: Entry, here: Position, day: Date) -> Int {
  logs = @logged.get(entry.id) else return 0
  minutes_applying(logs, entry.task, here, day)
}

// What was logged for one task and day in just this position.
spec fn Work.time_logged_in(self, id: Name, position: Position, day: Date) -> Int {
  logs = @logged.get(id) else return 0
  minutes_at(logs, position, day)
}

pub fn Work.minutes_spent_on(self, day: Date) -> Int {
  claim result == @time_used(day)
  claim result >= 0

  @finished.values()
      .sum(finishes => finishes.sum(it => if it.on == day { Int(it.hire_minutes) } else { 0 }))
    + @logged.values().sum(logs => logs.values().sum(days => days.get(day) else 0))
}

// The days with logged time that applies to a task, earliest first.
pub fn Work.days_logged(self, entry: Entry, here: Position) -> Map<Date, Int> {
  logs = @logged.get(entry.id) else return Map()
  var totals = Map<Date, Int>()
  for position, days in logs {
    if not entry.task.carries_over(position, here) { continue }
    for day, minutes in days { totals.get_or_insert(day, 0) += minutes }
  }

  Map.of(totals.keys().filter(day => totals[day] > 0).sorted(), day => (day, totals[day]))
}

// A task that has overrun its duration still takes a minute, so that it's offered until it's
// finished.
pub fn Work.minutes_left(self, entry: Entry, here: Position) -> TaskMinutes {
  claim result == max(entry.task.minutes - @time_logged(entry.id, entry.task, here), 1)

  logs = @logged.get(entry.id) else return entry.task.minutes
  spent = logs.map((position, days) => {
    if entry.task.carries_over(position, here) { days.values().sum() } else { 0 }
  })

  max(entry.task.minutes - spent.sum(), 1)
}

// Sets the minutes that the hire spent on an unfinished task that day.
pub fn Work.log(
  edit self,
  catalog: Catalog,
  entry: Entry,
  here: Position,
  day: Date,
  minutes: DayMinutes,
) {
  claim succeeds == (old self).has_prerequisites(catalog, entry, here)
  claim identical(@finished, old @finished)
  claim if fails { identical(self, old self) }

  // They replace the minutes that applied to this task that day, and no other day is touched.
  spec earlier = (old self).time_logged_on(entry, here, day)
  claim if succeeds {
    every date: Date {
      @time_used(date)
        == (old self).time_used(date) + if date == day { minutes - earlier } else { 0 }
    }
  }

  // So a correction leaves each task's minutes on every other day as they were, and all those that
  // don't apply.
  claim if succeeds {
    every id: Name {
      every position: Position {
        every date: Date {
          @time_logged_in(id, position, date)
            == if id == entry.id and date == day and entry.task.carries_over(position, here) {
              if position == here { minutes } else { 0 }
            } else {
              (old self).time_logged_in(id, position, date)
            }
        }
      }
    }
  }

  @check_prerequisites(catalog, entry, here)
  replace_day(edit @logged.get_or_insert(entry.id, Map()), entry.task, here, day, minutes)
}

fn replace_day(edit logs: Logs, task: Task, here: Position, day: Date, minutes: DayMinutes) {
  claim every position: Position {
    every date: Date {
      minutes_at(logs, position, date)
        == if date == day and task.carries_over(position, here) {
          if position == here { minutes } else { 0 }
        } else {
          minutes_at(old logs, position, date)
        }
    }
  }

  claim every date: Date {
    minutes_anywhere(logs, date)
      == minutes_anywhere(old logs, date)
        + if date == day { minutes - minutes_applying(old logs, task, here, day) } else { 0 }
  }

  clear_day(edit logs, task, here, day)
  prove minutes_at(logs, here, day) == 0
  logs.get_or_insert(here, Map()).put(day, minutes)
}

// Removes the minutes of that day that apply.
fn clear_day(edit logs: Logs, task: Task, here: Position, day: Date) {
  claim every position: Position {
    every date: Date {
      minutes_at(logs, position, date)
        == if date == day and task.carries_over(position, here) {
          0
        } else {
          minutes_at(old logs, position, date)
        }
    }
  }

  claim every date: Date {
    minutes_anywhere(logs, date)
      == minutes_anywhere(old logs, date)
        - if date == day { minutes_applying(old logs, task, here, day) } else { 0 }
  }

  positions = logs.keys()
  for done, position in positions {
    invariant logs.size == positions.size and every i, log in logs.entry_list() {
      log.key == positions[i] and every date: Date {
        minutes_in(log.value, date)
          == if i < done and date == day and task.carries_over(log.key, here) {
            0
          } else {
            minutes_in((old logs).entry_list()[i].value, date)
          }
      }
    }

    if task.carries_over(position, here) { logs[position].swap_remove(day) }
  }
}

fn Work.check_prerequisites(self, catalog: Catalog, entry: Entry, here: Position) {
  unfinished = entry.needs.filter(need => not @is_finished(catalog.entries[need], here))
  if not unfinished.is_empty() {
    fail Blocked { by: unfinished.map(need => catalog.entries[need].id) }
  }
}

// The hire is in the finish's position. Finishing a task again changes nothing.
pub fn Work.finish(edit self, catalog: Catalog, entry: Entry, finish: Finish) {
  spec was_finished = (old self).has_finish(entry, finish.position)
  claim succeeds == (was_finished or (old self).has_prerequisites(catalog, entry, finish.position))
  claim if succeeds { @has_finish(entry, finish.position) }
  claim if fails or was_finished { identical(self, old self) }
  claim every other: Name {
    other == entry.id or @finished.get(other) == (old @finished).get(other)
  }

  claim identical(@logged, old @logged)

  // A new finish is recorded as it's given, after the task's others, and uses up its minutes on its
  // own day alone.
  claim if succeeds and not was_finished {
    @finishes_of(entry.id) == (old self).finishes_of(entry.id) + [finish] and every date: Date {
      @time_used(date)
        == (old self).time_used(date) + if date == finish.on { finish.hire_minutes } else { 0 }
    }
  }

  if @is_finished(entry, finish.position) { return }
  @check_prerequisites(catalog, entry, finish.position)
  @finished.get_or_insert(entry.id, []).push(finish)
}

// Whether `later` is finished and lists this task, and was finished in a position where the task's
// finishes that apply would have applied too.
fn Work.rests_on(self, later: Entry, entry: Entry, here: Position) -> Bool {
  later.task.prerequisites.has(entry.id)
    and @finish_of(later, here) is some(finish)
    and entry.task.carries_over(here, finish.position)
}

// Takes back a task that was finished by mistake, unless later work rests on it.
pub fn Work.reopen(edit self, catalog: Catalog, entry: Entry, here: Position) {
  // It's refused just if a finished task that lists it could have relied on what's taken back.
  spec finishes = (old self).finishes_of(entry.id)
  spec applying = finishes.filter(it => entry.task.carries_over(it.position, here))
  claim fails == any later in catalog.entries {
    later.task.prerequisites.has(entry.id)
      and (old self).last_finish(later.id, later.task, here) is some(finish)
      and any it in applying { entry.task.carries_over(it.position, finish.position) }
  }

  // So any finished task that still lists it was done in a position where that work didn't count.
  claim if succeeds and (old self).has_finish(entry, here) {
    every later in catalog.entries {
      if later.task.prerequisites.has(entry.id)
          and (old self).last_finish(later.id, later.task, here) is some(finish) {
        not entry.task.carries_over(here, finish.position)
      }
    }
  }

  claim if succeeds { not @has_finish(entry, here) } else { identical(self, old self) }

  // No other work is lost or changed.
  claim if succeeds {
    @finishes_of(entry.id) == finishes.filter(it => not entry.task.carries_over(it.position, here))
  }

  claim every other: Name {
    other == entry.id or @finished.get(other) == (old @finished).get(other)
  }

  claim identical(@logged, old @logged)

  // It gives back just the minutes that those finishes took, on the days that they took them.
  claim if succeeds {
    every date: Date {
      @time_used(date) == (old self).time_used(date) - minutes_taken(applying, date)
    }
  }

  if not @is_finished(entry, here) { return }
  resting: List<Name> =
    catalog.entries.filter_map(later => if @rests_on(later, entry, here) { later.id } else { none })
  if not resting.is_empty() { fail Blocked { by: resting } }
  if edit @finished.get(entry.id) is some(recorded) {
    remove_applying(edit recorded, entry.task, here)
  }
}

fn remove_applying(edit finishes: List<Finish>, task: Task, here: Position) {
  claim finishes == (old finishes).filter(it => not task.carries_over(it.position, here))
  claim every date: Date {
    minutes_taken(finishes, date)
      == minutes_taken(old finishes, date)
        - minutes_taken((old finishes).filter(it => task.carries_over(it.position, here)), date)
  }

  finishes.retain(it => not task.carries_over(it.position, here))
}

// Whether the two positions differ in something that the task is once per.
spec fn is_elsewhere(task: Task, done_in: Position, here: Position) -> Bool {
  (task.once_per.has(:job) and done_in.job != here.job)
    or (task.once_per.has(:site) and done_in.site != here.site)
    or (task.once_per.has(:contract) and done_in.contract != here.contract)
}

// A task never counts as finished or part done through work in another job, site or contract that
// it's once per.
pub proof fn work_elsewhere_never_counts(work: Work, entry: Entry, here: Position) {
  claim if work.finish_of(entry, here) is some(finish) {
    not is_elsewhere(entry.task, finish.position, here)
  }

  claim if work.is_finished(entry, here) {
    any finish in work.finishes_of(entry.id) { not is_elsewhere(entry.task, finish.position, here) }
  }

  claim if work.minutes_left(entry, here) != entry.task.minutes {
    work.logged.get(entry.id) is some(logs)
      and any position, _ in logs { not is_elsewhere(entry.task, position, here) }
  }
}

// A move costs the hire nothing of a task that isn't once per something that changed.
pub proof fn a_move_keeps_the_rest(work: Work, entry: Entry, from: Position, to: Position) {
  require not is_elsewhere(entry.task, from, to)

  claim work.is_finished(entry, to) == work.is_finished(entry, from)
  claim work.minutes_left(entry, to) == work.minutes_left(entry, from)
}
