// The work that has been done for a hire. It's kept by task, and not by path, so it outlasts any
// change of the path. Each piece remembers the position that it was done in, and applies wherever
// its task carries it over to. `here` is always the position that the hire is in now.
part progress/finishes, progress/logged_time, progress/upgrade, proofs/progress

import time { Date }
import server/store
import ./catalog { Catalog, Entry, Position, PositionField, Task, TaskMinutes }
import ./hires { DayMinutes, Terms }
import ./names { Name, SavedKey }

pub type Work {
  // Each task's finishes, in the order that they were recorded.
  pub readonly finished: Map<Name, List<Finish>> = Map(),
  // The hire's time before a finish.
  pub readonly logged: Map<Name, Logs> = Map(),
}

pub Work is store.Row, Equal

pub fn Work.new() -> Work { Work {} }

// Whether a task with this id could be finished or part done, in any position. Time that was set
// back to 0 isn't work.
pub fn Work.has_begun(self, id: Name) -> Bool {
  claim result == (@finishes_of(id).size > 0 or @time_logged_anywhere(id) > 0)

  not @finishes_of(id).is_empty()
    or (@logged.get(id) is some(logs) and logs.values().sum(days => days.values().sum()) > 0)
}

// Whether any task has a finish or some logged minutes from this job, site or contract.
pub fn Work.mentions(self, field: PositionField, key: SavedKey) -> Bool {
  @finished.any((_, finishes) => finishes.any(finish => finish.position.key(field) == key))
    or @logged.any((_, logs) => logs.any((position, days) => {
      position.key(field) == key and days.any((_, minutes) => minutes > 0)
    }))
}

pub fn Work.minutes_spent_on(self, day: Date) -> Int {
  claim result == @time_used_on(day)
  claim result >= 0

  @finished.values()
      .sum(finishes => finishes.sum(it => if it.on == day { Int(it.hire_minutes) } else { 0 }))
    + @logged.values().sum(logs => logs.values().sum(days => days.get(day) else 0))
}
