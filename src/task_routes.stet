// The routes by which personnel describe tasks.
import error
import format
import json { Json }
import server/http { Request, Response, Staff }
import server/verbs { Verbs }
import ./catalog { Catalog, Task }
import ./glossary { ShownTask }
import ./names { Name }
import ./paging { Wanted }
import ./queries { Saving }
import ./refusals
import ./staffing { Roster }
import ./state { database, State }

const max_tasks = 1_000

pub fn add_routes(edit router: http.Router<Text>) {
  router.read("GET /tasks", list)
  router.read("GET /tasks/:id", show)

  // allow(mass-assignment): personnel set every field of a task.
  router.write("PUT /tasks/:id", save)
  router.write("DELETE /tasks/:id", delete)
}

data TaskReply is Json { id: Name, task: format.Flat<ShownTask>, team_is_empty: Bool }

fn reply_for(state: State, id: Name, task: Task, edit roster: Roster) -> TaskReply {
  shown = state.glossary().shown_task(task)
  TaskReply { id, task: format.Flat(shown), team_is_empty: roster.team_is_empty(task) }
}

data TasksReply { tasks: List<TaskReply>, next: Text? }
TasksReply is Json { writes_null = true }

fn list(_: Staff<Text>, request: Request, wanted: Wanted) -> TasksReply {
  accounts = database.members()
  database.read(request, state => {
    var roster = Roster(state, accounts)
    page = state.tasks.all()
      .page(wanted.from, wanted.limit, (id, task) => reply_for(state, id, task, edit roster))
    TasksReply { tasks: page.items, next: page.next }
  })
}

fn show(_: Staff<Text>, request: Request, id: Name) -> TaskReply {
  accounts = database.members()
  database.read(request, state => {
    var roster = Roster(state, accounts)
    reply_for(state, id, error.found(state.tasks.get(id)), edit roster)
  })
}

// Work is kept by its task's id, and outlasts the task.
fn check_id_is_unused(state: State, id: Name) {
  // It's refused just if a new task could start out finished or part done for someone.
  claim succeeds == every hire_id: Text {
    if state.hires.row(hire_id) is some(hire) {
      hire.work.finishes_of(id).is_empty() and hire.work.time_logged_anywhere(id) <= 0
    }
  }

  // A hire may have a great deal of work, which `read` doesn't copy.
  for row in state.hires.all() {
    if row.read(hire => hire.work.has_begun(id)) {
      fail error.conflict(
        "that id has old work: choose another id, or add ?restore=true to let that work count again",
        code: "id_has_work",
      )
    }
  }
}

fn save(
  staff: Staff<Text>,
  request: Request,
  id: Name,
  saving: Saving,
  task: ShownTask,
) -> Response {
  database.write(request, staff, (state, tx) => {
    is_new = not state.tasks.has(id)
    if is_new and not saving.restore.is_on { check_id_is_unused(state, id) }
    if is_new and state.tasks.size() >= max_tasks {
      fail error.conflict("there can be at most {max_tasks} tasks", code: "too_many_tasks")
    }

    saved = state.glossary().saved_task(task)
    state.tasks.put(id, Frozen.of(saved))
    _ = Catalog.of(state.tasks.all().to_map()) catch flaw {
      fail match flaw {
        :unknown_prerequisite(_, missing) =>
          refusals.conflict("unknown_prerequisite", "there is no such task to wait for", [missing])
        :cycle(ids) => refusals.conflict("cycle", "these tasks would wait for each other", ids)
      }
    }

    var roster = Roster(state, tx.members)
    http.json_of(if is_new { 201 } else { 200 }, reply_for(state, id, saved, edit roster))
  })
}

fn delete(staff: Staff<Text>, request: Request, id: Name) -> Response {
  database.write(request, staff, (state, _) => {
    if not state.tasks.has(id) { fail error.not_found() }
    dependents = state.catalog().dependents_of(id)
    if not dependents.is_empty() {
      fail refusals.conflict("still_needed", "these tasks have it as a prerequisite", dependents)
    }

    state.tasks.remove(id)
    http.empty(204)
  })
}
