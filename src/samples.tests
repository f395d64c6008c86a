// Short ways to write tasks and hires in tests.
import ./catalog { Catalog, Group, Responsible, Task }
import ./names { Name }

// A task that's for everyone, unless it's given an audience.
pub fn task(
  minutes: catalog.TaskMinutes = 30,
  after: catalog.Prerequisites = [],
  audience: catalog.Audience = [Group {}],
  responsible: Responsible = :hire,
  due_day: catalog.DueDay? = none,
) -> Task {
  Task { title: "A task", minutes, prerequisites: after, audience, responsible, due_day }
}

pub fn catalog_of(tasks: [(Name, Task)]) -> Catalog { Catalog.of(Map.of_pairs(tasks)) }
