// A day's worth of work for a hire.
import time { Date }
import ./agenda { Step }
import ./catalog { Catalog, TaskMinutes }
import ./hires { DayMinutes, Hire }

// Some minutes of work on a task.
pub data Slot { step: Step, minutes: TaskMinutes }

// Takes each of `wanted` that still fits, in order. So a smaller task may fill a gap that a more
// urgent one is too long for.
pub fn fill(wanted: [Slot], minutes: DayMinutes) -> List<Slot> {
  claim result.sum(slot => slot.minutes) <= minutes
  claim every slot in result { wanted.any(other => other.step == slot.step) }
  claim every slot in wanted {
    result.any(other => other.step == slot.step)
      or result.sum(other => other.minutes) + slot.minutes > minutes
  }

  var slots = List<Slot>(), free: Int = minutes
  for slot in wanted {
    if slot.minutes > free { continue }
    slots.push(slot)
    free -= slot.minutes
  }

  slots
}

pub fn plan_for(catalog: Catalog, hire: Hire, day: Date) -> List<Slot> {
  // The hire is offered only their own tasks, once the prerequisites are finished.
  claim every slot in result {
    entry = catalog.entries[slot.step.at]
    entry.task.responsible is :hire
      and not hire.work.finished.has(entry.id)
      and every id in entry.task.prerequisites { hire.work.finished.has(id) }
  }

  // The plan fits in what's left of the day.
  claim result.is_empty()
    or hire.work.minutes_spent_on(day) + result.sum(slot => slot.minutes) <= hire.minutes_on(day)

  // Nobody is asked to work before they start, or on a day off.
  claim if day < hire.terms.start or hire.special_days.get(day) == 0 { result.is_empty() }

  wanted = agenda.steps_left(catalog, hire).filter_map(step => {
    entry = catalog.entries[step.at]
    if entry.task.responsible is not :hire or not hire.work.is_open(entry) { return none }
    Slot { step, minutes: entry.task.minutes }
  })

  fill(wanted, hire.minutes_free_on(day))
}
