// Short ways to write tasks and hires in tests.
import time { Date }
import ./catalog { Catalog, Entry, Group, Responsible, Task }
import ./hires { Hire, Terms, Week }
import ./names { Name }
import ./progress { Finish }

// A task that's for everyone, unless it's given an audience.
pub fn task(
  minutes: catalog.TaskMinutes = 30,
  after: catalog.Prerequisites = [],
  audience: catalog.Audience = [Group {}],
  responsible: Responsible = :hire,
  due_day: catalog.DueDay? = none,
  once_per: catalog.OncePer = [],
) -> Task {
  Task { title: "A task", minutes, prerequisites: after, audience, responsible, due_day, once_per }
}

pub fn catalog_of(tasks: [(Name, Task)]) -> Catalog {
  Catalog.of(Map.of(tasks, ((id, task)) => (id, Frozen.of(task))))
}

// The first of March 2027 is a Monday.
pub fn march(day: Int) -> Date { Date.of(2027, 3, day) else panic("March has no such day") }

// A nurse in Leeds who has `minutes` on each weekday.
pub fn new_hire(start: hires.StartDate = march(1), minutes: hires.DayMinutes = 120) -> Hire {
  week = Week { mon: minutes, tue: minutes, wed: minutes, thu: minutes, fri: minutes }
  Hire {
    terms: Terms { job: "nurse", site: "leeds", contract: "temp", start, manager: "max", week },
  }
}

// Marks a task as finished in the hire's position, as if it had had no prerequisites at the time.
pub fn finish(edit hire: Hire, id: Name, on: Date = march(1), minutes: u32 = 0) {
  hire.work.finish(
    catalog_of([]),
    Entry { id, task: Frozen.of(task(once_per: [:job, :site, :contract])), needs: [] },
    Finish { by: "someone", on, hire_minutes: minutes, position: hire.terms.position() },
  )
}

pub fn hospital() -> List<(Name, Task)> {
  [
    ("laptop", task(60, audience: [], responsible: :team("it"))),
    ("welcome", task(30, responsible: :manager)),
    ("safety", task(45, audience: [Group { job: "nurse" }, Group { site: "leeds" }])),
    ("handbook", task(60)),
    ("leeds-tour", task(30, ["safety"], [Group { site: "leeds" }], due_day: 1)),
    ("york-tour", task(30, audience: [Group { site: "york" }])),
    ("records", task(90, ["laptop", "safety"], [Group { job: "nurse" }], due_day: 4)),
  ]
}

pub const exits = task(60, due_day: 2, once_per: [:site])
pub const gdpr = task(30, due_day: 10)
