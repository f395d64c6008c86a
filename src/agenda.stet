// What's left of a hire's path, in order of urgency. A task is as urgent as the most urgent work
// that it unblocks.
import ./catalog { Catalog, DueDay }
import ./hires { Hire }
import ./paths
import ./progress { Work }

// The earliest due day of a task and all that waits for it. `owner` is the task that's due then.
pub data Deadline { day: DueDay, owner: Size }

// An unfinished task. `at` is its place in the catalog, and `minutes_behind` is the longest chain
// of work that waits for it.
pub data Step { at: Size, deadline: Deadline?, minutes_behind: Int }

// Sorts a task that has no deadline after every one that has.
fn rank(deadline: Deadline?) -> Int { deadline?.day else Int.max_value() }

// Returns a step for every place in the catalog, though only those in `left` mean anything.
fn pass_urgency_down(catalog: Catalog, left: [Size]) -> List<Step> {
  var steps = List.filled_by(catalog.entries.size, at => {
    deadline = catalog.entries[at].task.due_day.map(day => Deadline { day, owner: at })
    Step { at, deadline, minutes_behind: 0 }
  })

  for at in reverse left {
    Step { deadline, minutes_behind, .. } = steps[at]
    chain = minutes_behind + catalog.entries[at].task.minutes
    for need in catalog.entries[at].needs {
      edit step = steps[need]
      if rank(deadline) < rank(step.deadline) { step.deadline = deadline }
      step.minutes_behind = max(step.minutes_behind, chain)
    }
  }

  steps
}

// The earliest deadline comes first, and then whatever has the most work behind it.
pub fn steps_left(catalog: Catalog, hire: Hire) -> List<Step> {
  steps_left_of(catalog, paths.path_for(catalog, hire.terms.position()), hire.work)
}

// The same, for a caller that already has the path.
pub fn steps_left_of(catalog: Catalog, path: [Size], work: Work) -> List<Step> {
  claim every step in result { path.has(step.at) }
  claim if path.all_distinct(at => at) { result.all_distinct(step => step.at) }

  left = path.filter(at => not work.is_finished(catalog.entries[at].id))
  urgency = pass_urgency_down(catalog, left)
  left
    .map(at => Step { ..urgency[at], at })
    .sorted_by(step => (rank(step.deadline), -step.minutes_behind, catalog.entries[step.at].id[..]))
}
