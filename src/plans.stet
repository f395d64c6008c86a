// A day's worth of work for a hire.
import time { Date }
import ./agenda { Step }
import ./catalog { Catalog, Entry, TaskMinutes }
import ./hires { DayMinutes, Hire }

// An open task, and the minutes that it still takes.
pub data Candidate { step: Step, minutes: TaskMinutes, may_split: Bool }

pub fn candidate_for(catalog: Catalog, hire: Hire, step: Step) -> Candidate {
  entry = catalog.entries[step.at]

  // A task that's longer than any of the hire's days would never be offered whole.
  may_split = entry.task.minutes > hire.terms.week.longest_day()
  Candidate { step, minutes: hire.work.minutes_left(entry, hire.terms.position()), may_split }
}

// Some minutes of work on a task. If `is_part`, they aren't enough to finish it.
pub data Slot { step: Step, minutes: TaskMinutes, is_part: Bool }

spec fn is_by_urgency(candidates: [Candidate]) -> Bool {
  every i, later in candidates {
    every j in 0..i { candidates[j].step.is_as_urgent_as(later.step) }
  }
}

spec fn keeps_urgency(slots: [Slot]) -> Bool {
  every i, later in slots {
    every j in 0..i { slots[j].step.is_as_urgent_as(later.step) }
  }
}

// The minutes that a plan gives to work that's at least as urgent as this step.
spec fn time_ahead_of(slots: [Slot], step: Step) -> Int {
  slots.sum(slot => if slot.step.is_as_urgent_as(step) { slot.minutes } else { 0 })
}

spec fn time_needed(candidate: Candidate) -> Int {
  if candidate.may_split { 1 } else { candidate.minutes }
}

// Takes each candidate that still fits, in order. So a smaller task may fill a gap that a more
// urgent one is too long for.
pub fn fill(candidates: [Candidate], minutes: DayMinutes) -> List<Slot> {
  claim result.sum(slot => slot.minutes) <= minutes
  claim every slot in result {
    any candidate in candidates {
      candidate.step == slot.step
        and if slot.is_part {
          candidate.may_split and slot.minutes < candidate.minutes
        } else {
          slot.minutes == candidate.minutes
        }
    }
  }

  claim if candidates.all_distinct(it => it.step.at) { result.all_distinct(it => it.step.at) }

  // A candidate is left out only if there's no room for it.
  claim every candidate in candidates {
    result.any(slot => slot.step == candidate.step)
      or result.sum(slot => slot.minutes) + candidate.minutes > minutes
  }

  // Given the most urgent first, it keeps that order, and no candidate loses its room to a less
  // urgent one.
  claim if is_by_urgency(candidates) {
    keeps_urgency(result) and every candidate in candidates {
      result.any(slot => slot.step == candidate.step)
        or time_ahead_of(result, candidate.step) + time_needed(candidate) > minutes
    }
  }

  var slots = List<Slot>(), free: Int = minutes
  for done, candidate in candidates {
    invariant free == minutes - slots.sum(slot => slot.minutes)
    invariant every slot in slots {
      any j in 0..done { candidates[j].step == slot.step }
    }

    // Every slot so far went to a candidate that's at least as urgent as this one.
    prove if is_by_urgency(candidates) {
      time_ahead_of(slots, candidate.step) == slots.sum(slot => slot.minutes)
    }

    is_part = candidate.minutes > free
    if free == 0 or (is_part and not candidate.may_split) { continue }

    taken = min(candidate.minutes, free)
    slots.push(Slot { step: candidate.step, minutes: taken, is_part })
    free -= taken
  }

  slots
}

// The hire's own tasks that they could do now, in the order of `steps`.
fn open_candidates(catalog: Catalog, hire: Hire, steps: [Step]) -> List<Candidate> {
  proved require steps.all_distinct(step => step.at)
  proved require every i, step in steps {
    step.at < catalog.entries.size and every j in 0..i { steps[j].is_as_urgent_as(step) }
  }

  claim result.all_distinct(it => it.step.at)
  claim is_by_urgency(result)
  claim every it in result {
    entry = catalog.entries[it.step.at]
    steps.has(it.step)
      and can_do(catalog, hire, entry)
      and it.minutes == time_left(hire, entry)
      and it.may_split == is_long(hire, entry)
  }

  claim every step in steps {
    if can_do(catalog, hire, catalog.entries[step.at]) { result.any(it => it.step == step) }
  }

  here = hire.terms.position()
  steps
    .filter(step => {
      entry = catalog.entries[step.at]
      entry.task.responsible is :hire and hire.work.is_open(catalog, entry, here)
    })
    .map(step => candidate_for(catalog, hire, step))
}

// Whether the task is the hire's own and is unfinished, and all of its prerequisites are finished.
spec fn can_do(catalog: Catalog, hire: Hire, entry: Entry) -> Bool {
  entry.task.responsible is :hire
    and not hire.has_finished(entry)
    and hire.work.has_prerequisites(catalog, entry, hire.terms.position())
}

spec fn time_left(hire: Hire, entry: Entry) -> Int {
  max(
    entry.task.minutes
      - hire.work.time_logged_applying(entry.id, entry.task, hire.terms.position()),
    1,
  )
}

spec fn is_long(hire: Hire, entry: Entry) -> Bool {
  entry.task.minutes > hire.terms.week.longest_day()
}

pub fn plan_for(catalog: Catalog, hire: Hire, day: Date) -> List<Slot> {
  // The hire is offered only their own tasks, once the prerequisites are finished.
  claim every slot in result { can_do(catalog, hire, catalog.entries[slot.step.at]) }

  // Each is on their path, and is offered once.
  claim every slot in result { hire.path_in(catalog).has(slot.step.at) }

  claim result.all_distinct(slot => slot.step.at)

  // The plan fits in what's left of the day.
  claim result.is_empty()
    or hire.work.time_used_on(day) + result.sum(slot => slot.minutes) <= hire.time_given_on(day)

  // It doesn't do that by understating a task. Only one that's longer than any day comes in parts.
  claim every slot in result {
    entry = catalog.entries[slot.step.at]
    if slot.is_part {
      slot.minutes < time_left(hire, entry) and is_long(hire, entry)
    } else {
      slot.minutes == time_left(hire, entry)
    }
  }

  // Its tasks come from the agenda, with the most urgent first.
  spec steps = agenda.steps_left(catalog, hire)
  claim every slot in result { steps.has(slot.step) }
  claim keeps_urgency(result)

  // An open task is left out only if it doesn't fit beside the work that's at least as urgent.
  claim every step in steps {
    entry = catalog.entries[step.at]
    least = if is_long(hire, entry) { 1 } else { time_left(hire, entry) }
    if can_do(catalog, hire, entry) {
      result.any(slot => slot.step == step)
        or hire.work.time_used_on(day) + time_ahead_of(result, step) + least
          > hire.time_given_on(day)
    }
  }

  // Nobody is asked to work before they start, or on a day off.
  claim if day < hire.terms.start or hire.special_days.get(day) == 0 { result.is_empty() }

  fill(open_candidates(catalog, hire, agenda.steps_left(catalog, hire)), hire.minutes_free_on(day))
}
