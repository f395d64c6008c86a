// The routes by which personnel describe tasks.
import error
import format
import json { Json }
import server/http { Request, Response, Staff }
import server/verbs { Verbs }
import ./catalog { Catalog, Task }
import ./names { Name }
import ./paging { Wanted }
import ./refusals
import ./state { database }

const max_tasks = 1_000

pub fn add_routes(edit router: http.Router<Text>) {
  router.read("GET /tasks", list)
  router.read("GET /tasks/:id", show)

  // allow(mass-assignment): personnel set every field of a task.
  router.write("PUT /tasks/:id", save)
  router.write("DELETE /tasks/:id", delete)
}

data TaskReply is Json { id: Name, task: format.Flat<Task> }

fn reply_for(id: Name, task: Task) -> TaskReply { TaskReply { id, task: format.Flat(task) } }

data TasksReply { tasks: List<TaskReply>, next: Text? }
TasksReply is Json { writes_null = true }

fn list(_: Staff<Text>, request: Request, wanted: Wanted) -> TasksReply {
  database.read(request, state => {
    page = state.tasks.all().page(wanted.from, wanted.limit, (id, task) => reply_for(id, task))
    TasksReply { tasks: page.items, next: page.next }
  })
}

fn show(_: Staff<Text>, id: Name) -> TaskReply {
  reply_for(id, error.found(database.state().tasks.get(id)))
}

fn save(staff: Staff<Text>, request: Request, id: Name, task: Task) -> Response {
  database.write(request, staff, (state, _) => {
    is_new = not state.tasks.has(id)
    if is_new and state.tasks.size() >= max_tasks {
      fail error.conflict("there can be at most {max_tasks} tasks", code: "too_many_tasks")
    }

    state.tasks.put(id, Frozen.of(task))
    _ = Catalog.of(state.tasks.all().to_map()) catch flaw {
      fail match flaw {
        :unknown_prerequisite(_, missing) =>
          refusals.conflict("unknown_prerequisite", "there is no such task to wait for", [missing])
        :cycle(ids) => refusals.conflict("cycle", "these tasks would wait for each other", ids)
      }
    }

    http.json_of(if is_new { 201 } else { 200 }, reply_for(id, task))
  })
}

fn delete(staff: Staff<Text>, request: Request, id: Name) -> Response {
  database.write(request, staff, (state, _) => {
    if not state.tasks.has(id) { fail error.not_found() }
    dependents = state.catalog().dependents_of(id)
    if not dependents.is_empty() {
      fail refusals.conflict("still_needed", "these tasks have it as a prerequisite", dependents)
    }

    state.tasks.remove(id)
    http.empty(204)
  })
}
