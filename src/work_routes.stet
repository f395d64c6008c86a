// The routes by which hires, managers and technicians do their parts.
import server/http { Request, Response, SignedIn }
import server/verbs { Verbs }
import ./access
import ./names { Name }
import ./progress { Finish }
import ./refusals
import ./state { database }

pub fn add_routes(edit router: http.Router<Text>) {
  router.write("PUT /hires/:id/tasks/:task/done", finish)
  router.write("DELETE /hires/:id/tasks/:task/done", reopen)
}

fn finish(caller: SignedIn<Text>, request: Request, id: Str, task: Name) -> Response {
  database.write(request, caller, (state, tx) => {
    var (hire, entry) = access.own_task(state, access.writer_for(tx), id, task)
    hire_minutes = if entry.task.responsible is :hire { u32(entry.task.minutes) } else { 0 }
    record = Finish { by: tx.user_id, on: hire.terms.date_at(tx.now), hire_minutes }
    hire.work.finish(entry, record) catch blocked {
      fail refusals.conflict("blocked", "these prerequisites aren't finished", blocked.by)
    }

    state.hires.put(id, hire)
    http.empty(204)
  })
}

fn reopen(caller: SignedIn<Text>, request: Request, id: Str, task: Name) -> Response {
  database.write(request, caller, (state, tx) => {
    var hire = access.hire_to_reopen(state, access.writer_for(tx), id, task)
    hire.work.reopen(state.catalog(), task) catch blocked {
      fail refusals.conflict("still_needed", "these finished tasks rest on it", blocked.by)
    }

    state.hires.put(id, hire)
    http.empty(204)
  })
}
