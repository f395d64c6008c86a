// What's left of a hire's path, in order of urgency. A task is as urgent as the most urgent work
// that it unblocks.
import ./catalog { Catalog }
import ./hires { DaysIn, Hire }
import ./paths

// The earliest due day of a task and all that waits for it. `owner` is the task that's due then.
pub data Deadline { day: DaysIn, owner: Size }

// An unfinished task. `at` is its place in the catalog, and `minutes_behind` is the longest chain
// of work that waits for it.
pub data Step { at: Size, deadline: Deadline?, minutes_behind: Int }

// Sorts a task that has no deadline after every one that has.
fn rank(deadline: Deadline?) -> Int { deadline?.day else Int.max_value() }

// Whether `step` may go before `other`: its deadline is earlier, or it's the same and there's at
// least as much work behind it.
pub spec fn Step.is_as_urgent_as(self, other: Step) -> Bool {
  if @deadline?.day == other.deadline?.day { return @minutes_behind >= other.minutes_behind }
  is_due_by(@deadline?.day, other.deadline?.day)
}

spec fn is_due_by(day: DaysIn?, limit: DaysIn?) -> Bool {
  last = limit else return true
  day is some(due) and due <= last
}

spec fn waits_for(catalog: Catalog, later: Int, at: Int) -> Bool {
  catalog.entries.get(later) is some(entry) and entry.needs.any(need => need == at)
}

// Returns a step for every place in the catalog, though only those in `left` mean anything.
fn pass_urgency_down(catalog: Catalog, hire: Hire, left: [Size]) -> List<Step> {
  proved require paths.is_in_catalog_order(catalog, left)

  claim result.size == catalog.entries.size
  claim every at in 0..result.size { has_urgency_of(catalog, hire, result, at, left, 0) }

  var steps = List.filled_by(catalog.entries.size, at => {
    deadline = hire.due_day(catalog.entries[at]).map(day => Deadline { day, owner: at })
    Step { at, deadline, minutes_behind: 0 }
  })

  for i, at in reverse left {
    invariant every place in 0..steps.size { has_urgency_of(catalog, hire, steps, place, left, i) }

    spec before = steps
    Step { deadline, minutes_behind, .. } = steps[at]
    chain = minutes_behind + catalog.entries[at].task.minutes
    for k, need in catalog.entries[at].needs {
      invariant steps.size == before.size and every place, step in steps {
        was = before[place]
        if any j in 0..k { catalog.entries[at].needs[j] == place } {
          step.at == was.at
            and step.deadline
              == (if rank(deadline) < rank(was.deadline) { deadline } else { was.deadline })
            and step.minutes_behind == max(was.minutes_behind, chain)
        } else {
          step == was
        }
      }

      edit step = steps[need]
      if rank(deadline) < rank(step.deadline) { step.deadline = deadline }
      step.minutes_behind = max(step.minutes_behind, chain)
    }
  }

  steps
}

// Whether the step at `at` has taken in the urgency of the tasks in `left[from..]` that wait for
// it.
spec fn has_urgency_of(
  catalog: Catalog,
  hire: Hire,
  steps: [Step],
  at: Int,
  left: [Size],
  from: Int,
) -> Bool {
  step = steps.get(at) else return false
  entry = catalog.entries.get(at) else return false
  step.at == at
    and step.minutes_behind >= 0
    and is_due_by(step.deadline?.day, hire.due_day(entry))
    and (every i in max(from, 0)..left.size {
      if waits_for(catalog, left[i], at) {
        steps.get(left[i]) is some(later) and covers(catalog, step, later)
      }
    })
    and (has_own_deadline(catalog, hire, step) or any i in max(from, 0)..left.size {
      waits_for(catalog, left[i], at)
        and steps.get(left[i]) is some(later)
        and step.deadline == later.deadline
    })
    and (step.minutes_behind == 0 or any i in max(from, 0)..left.size {
      waits_for(catalog, left[i], at)
        and steps.get(left[i]) is some(later)
        and step.minutes_behind == chain_from(catalog, later)
    })
}

spec fn covers(catalog: Catalog, step: Step, later: Step) -> Bool {
  is_due_by(step.deadline?.day, later.deadline?.day)
    and step.minutes_behind >= chain_from(catalog, later)
}

spec fn has_own_deadline(catalog: Catalog, hire: Hire, step: Step) -> Bool {
  catalog.entries.get(step.at) is some(entry)
    and step.deadline?.day == hire.due_day(entry)
    and if step.deadline is some(deadline) { deadline.owner == step.at }
}

// The minutes of a task, and of the longest chain behind it.
spec fn chain_from(catalog: Catalog, step: Step) -> Int {
  step.minutes_behind + (catalog.entries.get(step.at)?.task.minutes else 0)
}

// The earliest deadline comes first, and then whatever has the most work behind it.
pub fn steps_left(catalog: Catalog, hire: Hire) -> List<Step> {
  // The claims of `plan_for` take this for all the work that there is.
  spec path = hire.path_in(catalog)
  claim every step in result {
    path.has(step.at) and not hire.has_finished(catalog.entries[step.at])
  }

  claim every at in path {
    hire.has_finished(catalog.entries[at]) or result.any(step => step.at == at)
  }

  // So a plan has the deadlines and the order that are proved below.
  claim identical(result, steps_left_of(catalog, path, hire))

  steps_left_of(catalog, hire.path_in(catalog), hire)
}

// The same, for a caller that already has the path.
pub fn steps_left_of(catalog: Catalog, path: [Size], hire: Hire) -> List<Step> {
  proved require paths.is_in_catalog_order(catalog, path)

  // It has just the path's unfinished tasks, each once.
  claim every step in result {
    path.has(step.at) and not hire.has_finished(catalog.entries[step.at])
  }

  claim every at in path {
    hire.has_finished(catalog.entries[at]) or result.any(step => step.at == at)
  }

  claim result.all_distinct(step => step.at)

  // A step is at least as urgent as its own due day, and as whatever waits for it.
  claim every step in result {
    is_due_by(step.deadline?.day, hire.due_day(catalog.entries[step.at]))
      and every later in result {
        if waits_for(catalog, later.at, step.at) { covers(catalog, step, later) }
      }
  }

  // It's no more urgent than those make it.
  claim every step in result {
    has_own_deadline(catalog, hire, step) or any later in result {
      waits_for(catalog, later.at, step.at) and step.deadline == later.deadline
    }
  }

  claim every step in result {
    step.minutes_behind == 0 or any later in result {
      waits_for(catalog, later.at, step.at) and step.minutes_behind == chain_from(catalog, later)
    }
  }

  // The most urgent comes first, and a tie goes by id.
  claim every i, step in result {
    every j in 0..i {
      result[j].is_as_urgent_as(step)
        and if step.is_as_urgent_as(result[j]) {
          catalog.entries[result[j].at].id <= catalog.entries[step.at].id
        }
    }
  }

  here = hire.terms.position()
  left = path.filter(at => not hire.work.is_finished(catalog.entries[at], here))
  urgency = pass_urgency_down(catalog, hire, left)
  left
    .map(at => urgency[at])
    .sorted_by(step => (rank(step.deadline), -step.minutes_behind, catalog.entries[step.at].id[..]))
}
