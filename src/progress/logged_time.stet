// The time that a hire logs on a task before they finish it.
part of progress

// The time that was logged on one task, in each position.
pub type Logs = Map<Position, Map<Date, DayMinutes>>

// The days with logged time that applies to a task, earliest first.
pub fn Work.days_logged(self, entry: Entry, here: Position) -> Map<Date, Int> {
  logs = @logged.get(entry.id) else return Map()
  var totals = Map<Date, Int>()
  for position, days in logs {
    if not entry.task.carries_over(position, here) { continue }
    for day, minutes in days { totals.get_or_insert(day, 0) += minutes }
  }

  Map.of(totals.keys().filter(day => totals[day] > 0).sorted(), day => (day, totals[day]))
}

// A task that has overrun its duration still takes a minute, so that it's offered until it's
// finished.
pub fn Work.minutes_left(self, entry: Entry, here: Position) -> TaskMinutes {
  claim result == max(entry.task.minutes - @time_logged_applying(entry.id, entry.task, here), 1)

  logs = @logged.get(entry.id) else return entry.task.minutes
  spent = logs.map((position, days) => {
    if entry.task.carries_over(position, here) { days.values().sum() } else { 0 }
  })

  max(entry.task.minutes - spent.sum(), 1)
}

// Sets the minutes that the hire spent on an unfinished task that day.
pub fn Work.log(
  edit self,
  catalog: Catalog,
  entry: Entry,
  here: Position,
  day: Date,
  minutes: DayMinutes,
) {
  claim succeeds == (old self).has_prerequisites(catalog, entry, here)
  claim identical(@finished, old @finished)
  claim if fails { identical(self, old self) }

  // They replace the minutes that applied to this task that day, and no other day is touched.
  spec earlier = (old self).time_logged_applying_on(entry, here, day)
  claim if succeeds {
    every date: Date {
      @time_used_on(date)
        == (old self).time_used_on(date) + if date == day { minutes - earlier } else { 0 }
    }
  }

  // So a correction leaves each task's minutes on every other day as they were, and all those that
  // don't apply.
  claim if succeeds {
    every id: Name {
      every position: Position {
        every date: Date {
          @time_logged_in_position_on(id, position, date)
            == if id == entry.id and date == day and entry.task.carries_over(position, here) {
              if position == here { minutes } else { 0 }
            } else {
              (old self).time_logged_in_position_on(id, position, date)
            }
        }
      }
    }
  }

  @check_prerequisites(catalog, entry, here)
  replace_day(edit @logged.get_or_insert(entry.id, Map()), entry.task, here, day, minutes)
}

fn replace_day(edit logs: Logs, task: Task, here: Position, day: Date, minutes: DayMinutes) {
  claim every position: Position {
    every date: Date {
      time_in_position_on(logs, position, date)
        == if date == day and task.carries_over(position, here) {
          if position == here { minutes } else { 0 }
        } else {
          time_in_position_on(old logs, position, date)
        }
    }
  }

  claim every date: Date {
    time_anywhere_on(logs, date)
      == time_anywhere_on(old logs, date)
        + if date == day { minutes - time_applying_on(old logs, task, here, day) } else { 0 }
  }

  clear_day(edit logs, task, here, day)
  prove time_in_position_on(logs, here, day) == 0
  logs.get_or_insert(here, Map()).put(day, minutes)
}

// Removes the minutes of that day that apply.
fn clear_day(edit logs: Logs, task: Task, here: Position, day: Date) {
  claim every position: Position {
    every date: Date {
      time_in_position_on(logs, position, date)
        == if date == day and task.carries_over(position, here) {
          0
        } else {
          time_in_position_on(old logs, position, date)
        }
    }
  }

  claim every date: Date {
    time_anywhere_on(logs, date)
      == time_anywhere_on(old logs, date)
        - if date == day { time_applying_on(old logs, task, here, day) } else { 0 }
  }

  positions = logs.keys()
  for done, position in positions {
    invariant logs.size == positions.size and every i, log in logs.entry_list() {
      log.key == positions[i] and every date: Date {
        time_on(log.value, date)
          == if i < done and date == day and task.carries_over(log.key, here) {
            0
          } else {
            time_on((old logs).entry_list()[i].value, date)
          }
      }
    }

    if task.carries_over(position, here) { logs[position].swap_remove(day) }
  }
}
