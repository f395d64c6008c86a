// The routes by which hires, managers and technicians do their parts.
import error
import json { Json }
import time { Date }
import server/http { Request, Response, SignedIn }
import server/verbs { Verbs }
import ./access { HireTask }
import ./hires { DayMinutes }
import ./names { Name }
import ./progress { Blocked, Finish }
import ./refusals
import ./state { agrees_on_finishing, agrees_on_taking_back, database }

const max_days_back = 60

pub fn add_routes(edit router: http.Router<Text>) {
  router.write("PUT /hires/:id/tasks/:task/done", finish)
  router.write("DELETE /hires/:id/tasks/:task/done", reopen)
  router.write("PUT /hires/:id/tasks/:task/time", log_today)
  router.write("PUT /hires/:id/tasks/:task/time/:date", correct_time)
}

fn too_early(blocked: Blocked) -> error.Error {
  refusals.conflict("blocked", "these prerequisites aren't finished", blocked.by)
}

fn finish(caller: SignedIn<Text>, request: Request, id: Str, task: Name) -> Response {
  database.write(request, caller, (state, tx) => {
    var HireTask { hire, catalog, entry } =
      access.task_to_do(state, access.writer_for(tx), id, task)
    here = hire.terms.position()
    hire_minutes = if entry.task.responsible is :hire {
      u32(hire.work.minutes_left(entry, here))
    } else {
      0
    }

    record = Finish { by: tx.user_id, on: hire.terms.date_at(tx.now), hire_minutes, position: here }
    proof agrees_on_finishing(state, catalog, hire, entry)
    hire.work.finish(catalog, entry, record) catch blocked { fail too_early(blocked) }

    state.hires.put(id, hire)
    http.empty(204)
  })
}

fn reopen(caller: SignedIn<Text>, request: Request, id: Str, task: Name) -> Response {
  database.write(request, caller, (state, tx) => {
    var HireTask { hire, catalog, entry } =
      access.task_to_reopen(state, access.writer_for(tx), id, task)
    proof agrees_on_taking_back(state, catalog, hire, entry)
    hire.work.reopen(catalog, entry, hire.terms.position()) catch blocked {
      fail refusals.conflict("still_needed", "these finished tasks rest on it", blocked.by)
    }

    state.hires.put(id, hire)
    http.empty(204)
  })
}

data TimeSpent is Json { minutes_today: DayMinutes }

fn log_today(
  caller: SignedIn<Text>,
  request: Request,
  id: Str,
  task: Name,
  spent: TimeSpent,
) -> Response {
  log_time(caller, request, id, task, none, spent.minutes_today)
}

data Correction is Json { minutes: DayMinutes }

fn correct_time(
  caller: SignedIn<Text>,
  request: Request,
  id: Str,
  task: Name,
  date: Str,
  correction: Correction,
) -> Response {
  day = Date.parse(date) else fail bad_date()
  log_time(caller, request, id, task, day, correction.minutes)
}

fn bad_date() -> error.Error {
  refusals.bad_field("date", "must be today or one of the {max_days_back} days before it")
}

// `date` is none for the hire's today.
fn log_time(
  caller: SignedIn<Text>,
  request: Request,
  id: Str,
  task: Name,
  date: Date?,
  minutes: DayMinutes,
) -> Response {
  database.write(request, caller, (state, tx) => {
    var HireTask { hire, catalog, entry } =
      access.task_to_do(state, access.writer_for(tx), id, task)
    here = hire.terms.position()
    if entry.task.responsible is not :hire {
      fail error.conflict("time is logged only for a hire's own tasks", code: "not_hires_task")
    }

    // Only the hire gets this far. To anyone else, this refusal would give away their time zone.
    today = hire.terms.date_at(tx.now)
    day = date else today
    if not (0 <= today.day_number() - day.day_number() <= max_days_back) { fail bad_date() }

    if hire.work.is_finished(entry, here) {
      fail error.conflict("it's already finished", code: "finished")
    }

    hire.work.log(catalog, entry, here, day, minutes) catch blocked { fail too_early(blocked) }

    state.hires.put(id, hire)
    http.empty(204)
  })
}
