import ./catalog { Group, Task }
import ./names { Name }
import ./samples { catalog_of, task }

const nurse_in_leeds = Position { job: "nurse", site: "leeds", contract: "temp" }

fn path_ids(tasks: [(Name, Task)]) -> List<Name> {
  all = catalog_of(tasks)
  path_for(all, nurse_in_leeds).map(at => all.entries[at].id)
}

test "a path has the tasks for the hire's job, site and contract, and no others" {
  expect path_ids([
    ("job", task(audience: [Group { job: "nurse" }])),
    ("other-job", task(audience: [Group { job: "porter" }])),
    ("site", task(audience: [Group { site: "leeds" }])),
    ("contract", task(audience: [Group { contract: "temp" }])),
  ]).sorted() == ["contract", "job", "site"]
}

test "a prerequisite joins the path, even from outside its audience" {
  expect path_ids([
    ("ward", task(after: ["badge"])),
    ("badge", task(after: ["photo"], audience: [Group { site: "york" }])),
    ("photo", task(audience: [])),
    ("unused", task(audience: [])),
    ("driving", task(after: ["unused"], audience: [Group { job: "porter" }])),
  ]) == ["photo", "badge", "ward"]
}

test "a task that's required for several reasons appears once" {
  expect path_ids([
    ("safety", task(audience: [Group { job: "nurse" }, Group { site: "leeds" }])),
    ("ward", task(after: ["safety", "safety"])),
    ("theater", task(after: ["safety", "ward"])),
  ]) == ["safety", "ward", "theater"]
}
