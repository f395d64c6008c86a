import ./catalog { Task }
import ./names { Name }
import ./samples { catalog_of, finish, new_hire, task }

fn order_of(tasks: [(Name, Task)], finished: [Name] = []) -> List<Name> {
  all = catalog_of(tasks)
  var hire = new_hire()
  for id in finished { finish(edit hire, id) }
  steps_left(all, hire).map(step => all.entries[step.at].id)
}

test "a task takes the deadline of what it unblocks, however indirectly" {
  expect order_of([
    ("a-relaxed", task()),
    ("b-soon", task(due_day: 3)),
    ("c-first", task(due_day: 9)),
    ("d-second", task(after: ["c-first"])),
    ("e-urgent", task(after: ["d-second"], due_day: -1)),
  ]) == ["c-first", "d-second", "e-urgent", "b-soon", "a-relaxed"]
}

test "a tie goes to the task with the longest chain of work behind it, and then by id" {
  expect order_of([
    ("a", task(500)),
    ("b", task()),
    ("c", task()),
    ("y", task(40, ["b"])),
    ("z", task(50, ["c"])),
  ]) == ["c", "b", "a", "y", "z"]
}

test "work that's finished, or off the path, makes nothing urgent" {
  tasks: List<(Name, Task)> = [
    ("a", task(due_day: 5)),
    ("added-late", task()),
    ("done", task(after: ["added-late"], due_day: 0)),
    ("off-path", task(after: ["added-late"], audience: [], due_day: 0)),
  ]
  expect order_of(tasks, finished: ["done"]) == ["a", "added-late"]
}
