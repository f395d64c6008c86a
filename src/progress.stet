// The work that has been done for a hire. It's kept by task, and not by path, so it outlasts any
// change of the path.
import time { Date }
import server/store
import ./catalog { Catalog, Entry, TaskMinutes }
import ./hires { DayMinutes }
import ./names { Name }

// `hire_minutes` is how much of the hire's day it took, which is 0 if someone else did it.
pub data Finish { by: Text, on: Date, hire_minutes: u32 }

pub type Work {
  pub readonly finished: Map<Name, Finish> = Map(),
  // The hire's time before a finish.
  pub readonly logged: Map<Name, Map<Date, DayMinutes>> = Map(),
}

pub Work is store.Row, Equal

// The tasks that stand in the way.
pub data Blocked { by: List<Name> }

pub fn Work.new() -> Work { Work {} }

pub fn Work.is_finished(self, id: Name) -> Bool { @finished.has(id) }

// Whether the task is still to do, and can be done now.
pub fn Work.is_open(self, entry: Entry) -> Bool {
  not @is_finished(entry.id) and entry.task.prerequisites.all(id => @is_finished(id))
}

pub fn Work.minutes_spent_on(self, day: Date) -> Int {
  claim result >= 0

  @finished.values().sum(finish => if finish.on == day { Int(finish.hire_minutes) } else { 0 })
    + @logged.values().sum(days => days.get(day) else 0)
}

// A task that has overrun its duration still takes a minute, so that it's offered until it's
// finished.
pub fn Work.minutes_left(self, entry: Entry) -> TaskMinutes {
  days = @logged.get(entry.id) else return entry.task.minutes
  max(entry.task.minutes - days.values().sum(), 1)
}

// Sets the minutes that the hire spent on an unfinished task that day.
pub fn Work.log(edit self, entry: Entry, day: Date, minutes: DayMinutes) {
  @check_prerequisites(entry)
  @logged.get_or_insert(entry.id, Map()).put(day, minutes)
}

fn Work.check_prerequisites(self, entry: Entry) {
  unfinished = entry.task.prerequisites.filter(id => not @is_finished(id))
  if not unfinished.is_empty() { fail Blocked { by: unfinished } }
}

// Finishing a task again changes nothing.
pub fn Work.finish(edit self, entry: Entry, finish: Finish) {
  claim fails
    == (not (old @finished).has(entry.id)
      and any id in entry.task.prerequisites { not (old @finished).has(id) })
  claim if succeeds { @finished.has(entry.id) } else { identical(self, old self) }
  claim every id, earlier in old @finished { @finished.get(id) == earlier }
  claim every id, _ in @finished { id == entry.id or (old @finished).has(id) }

  if @is_finished(entry.id) { return }
  @check_prerequisites(entry)
  @finished[entry.id] = finish
}

// Takes back a task that was finished by mistake, unless later work rests on it.
pub fn Work.reopen(edit self, catalog: Catalog, id: Name) {
  resting = catalog.dependents_of(id).filter(dependent => @is_finished(dependent))
  if not resting.is_empty() { fail Blocked { by: resting } }
  @finished.retain((other, _) => other != id)
}
