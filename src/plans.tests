import ./catalog { Task }
import ./names { Name }
import ./samples { catalog_of, finish, march, new_hire, task }

fn planned(tasks: [(Name, Task)], hire: Hire, day: Date = march(1)) -> List<(Name, Int)> {
  all = catalog_of(tasks)
  plan_for(all, hire, day).map(slot => (all.entries[slot.step.at].id, Int(slot.minutes)))
}

test "the most urgent tasks fill the day, and a smaller one takes the gap" {
  tasks: List<(Name, Task)> = [
    ("a", task(31)),
    ("b", task(30)),
    ("second", task(60, due_day: 2)),
    ("first", task(90, due_day: 1)),
  ]
  expect planned(tasks, new_hire(minutes: 120)) == [("first", 90), ("b", 30)]
}

test "a task isn't offered until its prerequisite is finished, even on the same day" {
  tasks: List<(Name, Task)> = [("a", task()), ("b", task(after: ["a"]))]
  var hire = new_hire()
  expect planned(tasks, hire) == [("a", 30)]
  finish(edit hire, "a")
  expect planned(tasks, hire) == [("b", 30)]
}

test "other people's tasks aren't offered" {
  tasks: List<(Name, Task)> = [
    ("a", task(responsible: :manager)),
    ("b", task(responsible: :team("it"))),
  ]
  expect planned(tasks, new_hire()).is_empty()
}

test "work that's done today leaves less of the day, and none if it overran" {
  tasks: List<(Name, Task)> = [("a", task(30)), ("b", task(30))]
  var hire = new_hire(minutes: 60)
  finish(edit hire, "earlier", minutes: 30)
  expect planned(tasks, hire) == [("a", 30)]
  finish(edit hire, "long", minutes: 500)
  expect planned(tasks, hire).is_empty()
  expect planned(tasks, hire, march(2)).size == 2
}

test "there's no plan before the start, or on a day off" {
  hire = new_hire(start: march(3))
  sizes = march(1).through(march(8)).map(day => planned([("a", task())], hire, day).size)
  expect sizes == [0, 0, 1, 1, 1, 0, 0, 1]
}

test "only a task that's longer than the hire's longest day is split" {
  var hire = new_hire(minutes: 60)
  hire.terms.week.fri = 100
  expect planned([("a", task(100))], hire).is_empty()
  expect planned([("a", task(100))], hire, march(5)) == [("a", 100)]
  expect planned([("a", task(20, due_day: 0)), ("b", task(101))], hire) == [("a", 20), ("b", 40)]
}
