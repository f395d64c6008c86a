// Which tasks are finished, and finishing one or taking it back.
part of progress

// `hire_minutes` is how much of the hire's day it took, which is 0 if someone else did it.
pub data Finish { by: Text, on: Date, hire_minutes: u32, position: Position }

// All of a task's finishes, whether or not they apply.
pub fn Work.finishes_of(self, id: Name) -> [Finish] {
  finishes = @finished.get(id) else return []
  finishes
}

pub fn Work.is_finished(self, entry: Entry, here: Position) -> Bool {
  claim result == @has_finish(entry, here)

  @finishes_of(entry.id).any(finish => entry.task.carries_over(finish.position, here))
}

pub fn Work.finish_of(self, entry: Entry, here: Position) -> read Finish? {
  claim result == @last_applying_finish(entry.id, entry.task, here)
  claim (result is not none) == @has_finish(entry, here)

  @finishes_of(entry.id).last_where(finish => entry.task.carries_over(finish.position, here))
}

// Whether the task is still to do, and can be done now.
pub fn Work.is_open(self, catalog: Catalog, entry: Entry, here: Position) -> Bool {
  not @is_finished(entry, here)
    and entry.needs.all(need => @is_finished(catalog.entries[need], here))
}

// The tasks that stand in the way.
pub data Blocked { by: List<Name> }

fn Work.check_prerequisites(self, catalog: Catalog, entry: Entry, here: Position) {
  unfinished = entry.needs.filter(need => not @is_finished(catalog.entries[need], here))
  if not unfinished.is_empty() { fail Blocked { by: catalog.ids_at(unfinished) } }
}

// The hire is in the finish's position. Finishing a task again changes nothing.
pub fn Work.finish(edit self, catalog: Catalog, entry: Entry, finish: Finish) {
  spec was_finished = (old self).has_finish(entry, finish.position)
  claim succeeds == (was_finished or (old self).has_prerequisites(catalog, entry, finish.position))
  claim if succeeds { @has_finish(entry, finish.position) }
  claim if fails or was_finished { identical(self, old self) }
  claim every other: Name {
    other == entry.id or @finished.get(other) == (old @finished).get(other)
  }

  claim identical(@logged, old @logged)

  // A new finish is recorded as it's given, after the task's others, and uses up its minutes on its
  // own day alone.
  claim if succeeds and not was_finished {
    @finishes_of(entry.id) == (old self).finishes_of(entry.id) + [finish] and every date: Date {
      @time_used_on(date)
        == (old self).time_used_on(date) + if date == finish.on { finish.hire_minutes } else { 0 }
    }
  }

  if @is_finished(entry, finish.position) { return }
  @check_prerequisites(catalog, entry, finish.position)
  @finished.get_or_insert(entry.id, []).push(finish)
}

// Whether `later` is finished and lists this task, and was finished in a position where the task's
// finishes that apply would have applied too.
fn Work.rests_on(self, later: Entry, entry: Entry, here: Position) -> Bool {
  later.task.prerequisites.has(entry.id)
    and @finish_of(later, here) is some(finish)
    and entry.task.carries_over(here, finish.position)
}

// Takes back a task that was finished by mistake, unless later work rests on it.
pub fn Work.reopen(edit self, catalog: Catalog, entry: Entry, here: Position) {
  // It's refused just if a finished task that lists it could have relied on what's taken back.
  spec finishes = (old self).finishes_of(entry.id)
  spec applying = finishes.filter(it => entry.task.carries_over(it.position, here))
  claim fails == any later in catalog.entries {
    later.task.prerequisites.has(entry.id)
      and (old self).last_applying_finish(later.id, later.task, here) is some(finish)
      and any it in applying { entry.task.carries_over(it.position, finish.position) }
  }

  // So any finished task that still lists it was done in a position where that work didn't count.
  claim if succeeds and (old self).has_finish(entry, here) {
    every later in catalog.entries {
      if later.task.prerequisites.has(entry.id)
          and (old self).last_applying_finish(later.id, later.task, here) is some(finish) {
        not entry.task.carries_over(here, finish.position)
      }
    }
  }

  claim if succeeds { not @has_finish(entry, here) } else { identical(self, old self) }

  // No other work is lost or changed.
  claim if succeeds {
    @finishes_of(entry.id) == finishes.filter(it => not entry.task.carries_over(it.position, here))
  }

  claim every other: Name {
    other == entry.id or @finished.get(other) == (old @finished).get(other)
  }

  claim identical(@logged, old @logged)

  // It gives back just the minutes that those finishes took, on the days that they took them.
  claim if succeeds {
    every date: Date {
      @time_used_on(date) == (old self).time_used_on(date) - time_of_finishes_on(applying, date)
    }
  }

  if not @is_finished(entry, here) { return }
  resting: List<Name> =
    catalog.entries.filter_map(later => if @rests_on(later, entry, here) { later.id } else { none })
  if not resting.is_empty() { fail Blocked { by: resting } }
  if edit @finished.get(entry.id) is some(recorded) {
    remove_applying(edit recorded, entry.task, here)
  }
}

fn remove_applying(edit finishes: List<Finish>, task: Task, here: Position) {
  claim finishes == (old finishes).filter(it => not task.carries_over(it.position, here))
  claim every date: Date {
    time_of_finishes_on(finishes, date)
      == time_of_finishes_on(old finishes, date) - time_of_finishes_on(
        (old finishes).filter(it => task.carries_over(it.position, here)),
        date,
      )
  }

  finishes.retain(it => not task.carries_over(it.position, here))
}
