// The rules that every change to the stored data has to follow. `rules` lists them by subject, and
// their definitions follow in the same order.
part of state

pub State is saved_state.Stored {
  keeps_members = true

  // Each rule is checked as the server runs. Its `proved require` has `stet prove` show that no
  // route breaks it, and works only in this function.
  fn rules(before: State, after: State, edit tx: Tx) {
    // A new table won't compile until it's listed here.
    State { people, tasks, hires, labels } = after
    is_personnel = tx.role >= personnel_role
    same_people = people.all_changes(before.people, (_, _, _) => false)
    same_tasks = tasks.all_changes(before.tasks, (_, _, _) => false)
    same_labels = labels.all_changes(before.labels, (_, _, _) => false)

    // People and tasks
    kept_people = tx.keeps_rule("only personnel change people", is_personnel or same_people)
    proved require kept_people

    kept_tasks = tx.keeps_rule("only personnel change tasks", is_personnel or same_tasks)
    proved require kept_tasks

    tx.guard_rule(
      "no task waits on itself or a missing task",
      same_tasks or after.has_sound_catalog(),
    )

    kept_work_through_edits = tx.keeps_rule(
      "an edit of people or tasks leaves all work as it was",
      has_same_work(before, after) or (same_people and same_tasks),
    )
    proved require kept_work_through_edits

    // Renames
    kept_labels = tx.keeps_rule("only personnel rename", is_personnel or same_labels)
    proved require kept_labels

    kept_renamed_alone = tx.keeps_rule(
      "a rename edits no task and no hire",
      same_labels or (same_tasks and hires.all_changes(before.hires, (_, _, _) => false)),
    )
    proved require kept_renamed_alone

    // Transfers
    kept_terms = tx.keeps_rule(
      "only personnel add, transfer or remove a hire",
      is_personnel or has_same_terms(before, after),
    )
    proved require kept_terms

    kept_work_through_transfers =
      tx.keeps_rule("a transfer leaves a hire's work as it was", work_outlasts_terms(before, after))
    proved require kept_work_through_transfers

    kept_restarted_by_move =
      tx.keeps_rule("only a move restarts a clock", is_restarted_by_move(before, after))
    proved require kept_restarted_by_move

    // Finishes
    kept_finished_rightly = tx.keeps_rule(
      "a task is finished by whoever is responsible, after its prerequisites",
      is_finished_rightly(before, after, tx.user_id),
    )
    proved require kept_finished_rightly

    kept_never_rewritten =
      tx.keeps_rule("a finish is never rewritten", is_never_rewritten(before, after))
    proved require kept_never_rewritten

    kept_reopened_rightly = tx.keeps_rule(
      "a task is taken back by whoever is responsible or personnel, if no finished task rests on it",
      is_reopened_rightly(before, after, tx.user_id, is_personnel),
    )
    proved require kept_reopened_rightly

    // Time. A plan is only as good as the minutes that it's made to fit.
    kept_recorded_truly = tx.keeps_rule(
      "a finish says who did it, when, in what position, and how much of the hire's day it took",
      is_recorded_truly(before, after, tx.user_id, tx.now),
    )
    proved require kept_recorded_truly

    kept_logged_by_hire = tx.keeps_rule(
      "only the hire changes the time that they've logged",
      is_logged_by_hire(before, after, tx.user_id),
    )
    proved require kept_logged_by_hire

    kept_logged_alone =
      tx.keeps_rule("a change to logged time changes no finish", is_logged_alone(before, after))
    proved require kept_logged_alone

    kept_days_set_rightly = tx.keeps_rule(
      "only the hire, their manager and personnel set special days",
      is_personnel or are_days_set_by_hire_or_manager(before, after, tx.user_id),
    )
    proved require kept_days_set_rightly
  }
}

// Whether `rule` holds of each hire who was edited, given their id and what they were and are.
fn all_edits(before: State, after: State, rule: fn(Str, Hire, Hire) -> Bool) -> Bool {
  after.hires.all_changes(before.hires, (id, was, now) => match (was, now) {
    (some(earlier), some(later)) => rule(id, earlier, later)
    else => true
  })
}

// People and tasks

fn has_same_work(before: State, after: State) -> Bool {
  all_edits(before, after, (_, earlier, later) => earlier.work == later.work)
}

// Transfers

fn has_same_terms(before: State, after: State) -> Bool {
  after.hires.all_changes(before.hires, (_, was, hire) => was?.terms == hire?.terms)
}

fn work_outlasts_terms(before: State, after: State) -> Bool {
  all_edits(before, after, (_, earlier, later) => {
    earlier.terms == later.terms or earlier.work == later.work
  })
}

fn is_restarted_by_move(before: State, after: State) -> Bool {
  all_edits(before, after, (_, earlier, later) => {
    earlier.restarts == later.restarts or earlier.terms.position() != later.terms.position()
  })
}

// Finishes

fn is_finished_rightly(before: State, after: State, user_id: Str) -> Bool {
  after.hires.all_changes(before.hires, (id, was, now) => {
    hire = now else return true
    hire.work.finished.all((task, finishes) => {
      finishes.size <= (was?.work.finishes_of(task).size else 0)
        or before.may_finish(user_id, id, task)
    })
  })
}

// A task's finishes are only added to, or else lose all of those that apply, and no others.
fn is_never_rewritten(before: State, after: State) -> Bool {
  all_edits(before, after, (_, earlier, later) => {
    earlier.work.finished.all((task, finishes) => {
      now = later.work.finishes_of(task)
      now.first_items(finishes.size) == finishes or now == before.finishes_elsewhere(earlier, task)
    })
  })
}

fn is_reopened_rightly(before: State, after: State, user_id: Str, is_personnel: Bool) -> Bool {
  all_edits(before, after, (id, earlier, later) => {
    earlier.work.finished.all((task, finishes) => {
      later.work.finishes_of(task).size >= finishes.size
        or ((is_personnel or before.is_responsible(user_id, id, earlier, task))
          and not before.rests_on(earlier, task))
    })
  })
}

// Time

fn is_recorded_truly(before: State, after: State, user_id: Str, now: Moment) -> Bool {
  all_edits(before, after, (_, earlier, later) => {
    later.work.finished.all((task, finishes) => {
      had = earlier.work.finishes_of(task).size
      finishes.size <= had
        or (finishes.size == had + 1
          and finishes.last() is some(finish)
          and finish.by == user_id
          and finish.on == earlier.terms.date_at(now)
          and finish.position == earlier.terms.position()
          and Int(finish.hire_minutes) == before.minutes_to_finish(earlier, task))
    })
  })
}

fn is_logged_by_hire(before: State, after: State, user_id: Str) -> Bool {
  all_edits(before, after, (id, earlier, later) => {
    user_id == id or earlier.work.logged == later.work.logged
  })
}

fn is_logged_alone(before: State, after: State) -> Bool {
  all_edits(before, after, (_, earlier, later) => {
    earlier.work.logged == later.work.logged or earlier.work.finished == later.work.finished
  })
}

fn are_days_set_by_hire_or_manager(before: State, after: State, user_id: Str) -> Bool {
  all_edits(before, after, (id, earlier, later) => {
    user_id == id or user_id == earlier.terms.manager or earlier.special_days == later.special_days
  })
}
