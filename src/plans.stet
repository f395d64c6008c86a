// A day's worth of work for a hire.
import time { Date }
import ./agenda { Step }
import ./catalog { Catalog, TaskMinutes }
import ./hires { DayMinutes, Hire }
import ./paths

// An open task, and the minutes that it still takes.
pub data Candidate { step: Step, minutes: TaskMinutes, may_split: Bool }

pub fn candidate_for(catalog: Catalog, hire: Hire, step: Step) -> Candidate {
  entry = catalog.entries[step.at]

  // A task that's longer than any of the hire's days would never be offered whole.
  may_split = entry.task.minutes > hire.terms.week.longest_day()
  Candidate { step, minutes: hire.work.minutes_left(entry), may_split }
}

// Some minutes of work on a task. If `is_part`, they aren't enough to finish it.
pub data Slot { step: Step, minutes: TaskMinutes, is_part: Bool }

// Takes each candidate that still fits, in order. So a smaller task may fill a gap that a more
// urgent one is too long for.
pub fn fill(candidates: [Candidate], minutes: DayMinutes) -> List<Slot> {
  claim result.sum(slot => slot.minutes) <= minutes
  claim every slot in result {
    any candidate in candidates {
      candidate.step == slot.step
        and if slot.is_part {
          candidate.may_split and slot.minutes < candidate.minutes
        } else {
          slot.minutes == candidate.minutes
        }
    }
  }

  claim if candidates.all_distinct(it => it.step.at) { result.all_distinct(it => it.step.at) }

  // A candidate is left out only if there's no room for it.
  claim every candidate in candidates {
    result.any(slot => slot.step == candidate.step)
      or result.sum(slot => slot.minutes) + candidate.minutes > minutes
  }

  var slots = List<Slot>(), free: Int = minutes
  for candidate in candidates {
    is_part = candidate.minutes > free
    if free == 0 or (is_part and not candidate.may_split) { continue }

    taken = min(candidate.minutes, free)
    slots.push(Slot { step: candidate.step, minutes: taken, is_part })
    free -= taken
  }

  slots
}

pub fn plan_for(catalog: Catalog, hire: Hire, day: Date) -> List<Slot> {
  // The hire is offered only their own tasks, once the prerequisites are finished.
  claim every slot in result {
    entry = catalog.entries[slot.step.at]
    entry.task.responsible is :hire
      and not hire.work.finished.has(entry.id)
      and every id in entry.task.prerequisites { hire.work.finished.has(id) }
  }

  // Each is on their path, and is offered once.
  claim every slot in result {
    paths.path_for(catalog, hire.terms.position()).has(slot.step.at)
  }

  claim result.all_distinct(slot => slot.step.at)

  // The plan fits in what's left of the day.
  claim result.is_empty()
    or hire.work.time_used(day) + result.sum(slot => slot.minutes) <= hire.time_given(day)

  // It doesn't do that by understating a task. Only one that's longer than any day comes in parts.
  claim every slot in result {
    entry = catalog.entries[slot.step.at]
    left = max(entry.task.minutes - hire.work.time_logged(entry.id), 1)
    if slot.is_part {
      slot.minutes < left and entry.task.minutes > hire.terms.week.longest_day()
    } else {
      slot.minutes == left
    }
  }

  // Nobody is asked to work before they start, or on a day off.
  claim if day < hire.terms.start or hire.special_days.get(day) == 0 { result.is_empty() }

  candidates = agenda.steps_left(catalog, hire).filter_map(step => {
    entry = catalog.entries[step.at]
    if entry.task.responsible is not :hire or not hire.work.is_open(entry) { return none }
    candidate_for(catalog, hire, step)
  })

  fill(candidates, hire.minutes_free_on(day))
}
