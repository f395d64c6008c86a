import random
import ./catalog { Task }
import ./hires { Hire }
import ./model
import ./model_inputs { date_of, name_of, pick, random_onboarding, real_hire, real_tasks }
import ./names { Name }
import ./samples { catalog_of, finish, march, new_hire, task }

fn tied(tasks: [(Name, Task)], hire: Hire = new_hire(), today: Date = march(1)) -> List<Name> {
  all = catalog_of(tasks)
  also_held_up_by(all, outlook.outlook_for(all, hire, today)).map(at => all.entries[at].id)
}

fn for_manager(minutes: catalog.TaskMinutes = 30, after: catalog.Prerequisites = []) -> Task {
  task(minutes, after, responsible: :manager)
}

test "nothing ties if there's no chain, or no ready date" {
  both: List<(Name, Task)> = [("badge", for_manager()), ("laptop", for_manager())]
  expect tied(both) == ["badge"]
  expect tied(both, new_hire(start: march(15))) == []
  expect tied(both + [("degree", task(100_000))], new_hire(minutes: 1)) == []
}

test "a tied task brings only its last unfinished prerequisites, each once" {
  tasks: List<(Name, Task)> = [
    ("form", task()),
    ("quote", for_manager()),
    ("order", for_manager(500)),
    ("photo", task(150)),
    ("badge", for_manager(30, ["quote", "order", "order", "photo", "form"])),
    ("laptop", for_manager(1_000)),
  ]
  var hire = new_hire()
  finish(edit hire, "form", on: march(3))
  expect tied(tasks, hire) == ["order", "photo", "badge"]
}

// Colleagues get more of the tasks here, since most ties are theirs.
test "what ties is the model's, for thousands of catalogs" {
  set_time_limit(120s)
  var rng = random.new(u64(each(0..4)))
  for _ in 0..1_000 {
    var plain = random_onboarding(edit rng)
    for id in model.Id.all { plain.tasks[id].responsible = pick(edit rng, model.Role.all) }

    hire = real_hire(plain)
    expect tied(real_tasks(plain), hire, date_of(plain.today))
      == plain.outlook().also_held_up_by.map(id => name_of(id.name))
  }
}
