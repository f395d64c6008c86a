import random
import ./catalog { Task }
import ./model_inputs { date_of, name_of, pick, random_onboarding, real_hire, real_tasks }
import ./names { Name }
import ./progress { Finish }
import ./samples { catalog_of, finish, march, new_hire, task }

data Seen { ready_on: Date?, held_up_by: List<Name>, waits_for_start: Bool = false }

fn seen(tasks: [(Name, Task)], hire: Hire = new_hire(), today: Date = march(1)) -> Seen {
  all = catalog_of(tasks)
  Outlook { ready_on, held_up_by, waits_for_start, .. } = outlook_for(all, hire, today)
  Seen { ready_on, held_up_by: held_up_by.map(at => all.entries[at].id), waits_for_start }
}

test "the hire goes on to what they've unblocked on the same day" {
  expect seen([("a", task(60)), ("b", task(60, ["a"]))])
    == Seen { ready_on: march(1), held_up_by: ["a", "b"] }
}

test "weekends, days off and minutes already spent put the date back" {
  course: List<(Name, Task)> = [("course", task(600))]
  var hire = new_hire(minutes: 120)
  expect seen(course, hire).ready_on == march(5)
  finish(edit hire, "earlier", minutes: 1)
  expect seen(course, hire).ready_on == march(8)
  hire.special_days[march(8)] = 0
  expect seen(course, hire).ready_on == march(9)
}

test "a technician holds up a hire who has run out of work" {
  expect seen([
    ("laptop", task(1_000, responsible: :team("it"))),
    ("reading", task(100)),
    ("records", task(60, ["laptop"])),
    ("sign-off", task(5, ["records", "reading"], responsible: :manager)),
  ]) == Seen { ready_on: march(5), held_up_by: ["laptop", "records", "sign-off"] }
}

test "a technician doesn't hold up a hire who is busy anyway" {
  expect seen([
    ("laptop", task(60, responsible: :team("it"))),
    ("reading", task(400)),
    ("records", task(60, ["laptop"], due_day: 2)),
  ]) == Seen { ready_on: march(4), held_up_by: ["records", "reading"] }
}

test "a technician holds up a hire who only has less urgent work to fill the time" {
  tasks: List<(Name, Task)> = [
    ("laptop", task(1_000, responsible: :team("it"))),
    ("records", task(60, ["laptop"])),
    ("sign-off", task(1_000, ["records"], responsible: :manager)),
  ]
  expected = Seen { ready_on: march(9), held_up_by: ["laptop", "records", "sign-off"] }
  expect seen(tasks) == expected
  expect seen(tasks + [("reading", task(500))]) == expected
  expect seen(tasks + [("a", task(120)), ("b", task(120)), ("c", task(120))]) == expected
}

test "a technician holds up a hire whose other task is waiting for a longer day" {
  var hire = new_hire(minutes: 30)
  hire.terms.week.fri = 100
  expect seen(
    [
      ("course", task(100, due_day: 0)),
      ("laptop", task(1_000, responsible: :team("it"))),
      ("records", task(30, ["laptop"])),
      ("sign-off", task(1_000, ["records"], responsible: :manager)),
    ],
    hire,
  ) == Seen { ready_on: march(9), held_up_by: ["laptop", "records", "sign-off"] }
}

test "others prepare before the start, and the hire waits for it" {
  laptop: List<(Name, Task)> = [("laptop", task(60, responsible: :team("it")))]
  hire = new_hire(start: march(15))
  expect seen(laptop, hire) == Seen { ready_on: march(15), held_up_by: [], waits_for_start: true }
  expect seen(laptop + [("records", task(60, ["laptop"]))], hire)
    == Seen { ready_on: march(15), held_up_by: ["records"], waits_for_start: true }

  far_off = Date.of(2999, 12, 31) else panic("that's a date")
  expect seen([("a", task())], new_hire(start: far_off)).ready_on == far_off
}

test "a hire who has finished was ready on the day that they did" {
  var hire = new_hire()
  finish(edit hire, "a", on: march(3))
  finish(edit hire, "dropped", on: march(4))
  expect seen([("a", task())], hire, march(9)) == Seen { ready_on: march(3), held_up_by: [] }
  expect seen([], hire, march(9)).ready_on == march(1)
}

test "a move to the west doesn't put the ready date before work that's finished" {
  var hire = new_hire()
  finish(edit hire, "a", on: march(3))
  expect seen([("a", task()), ("b", task())], hire, march(2)).ready_on == march(3)
}

test "a move to the west doesn't give back the minutes that were spent on a later date" {
  var hire = new_hire()
  for day in 1..=3 { finish(edit hire, name_of("day-{day}"), march(day), 120) }

  expect seen([("a", task())], hire, march(1)).ready_on == march(4)
}

test "there's no date beyond the horizon, but the task at fault is named" {
  expect seen([("degree", task(100_000)), ("exam", task(1, ["degree"]))], new_hire(minutes: 1))
    == Seen { ready_on: none, held_up_by: ["degree"] }
}

// The server's runs against the model are too slow to reach the rarer chains.
test "a new hire's outlook is the model's, for thousands of catalogs" {
  set_time_limit(120s)
  var rng = random.new(u64(each(0..4)))
  for _ in 0..1_000 {
    plain = random_onboarding(edit rng)
    expected = plain.outlook()
    hire = real_hire(plain)
    expect seen(real_tasks(plain), hire, date_of(plain.today)) == Seen {
      ready_on: date_of(expected.ready_day),
      held_up_by: expected.held_up_by.map(id => name_of(id.name)),
      waits_for_start: expected.waits_for_start,
    }
  }
}

// This doesn't use the model, which could share a mistake.
test "a hire is said to wait for a colleague only if they have time before that task is done" {
  set_time_limit(120s)
  var rng = random.new(u64(each(0..4))), waits = 0
  for _ in 0..1_000 {
    plain = random_onboarding(edit rng)
    (all, today) = (catalog_of(real_tasks(plain)), plain.terms.start + rng.below(9) - 2)
    var hire = real_hire(plain)
    for ahead in 0..rng.below(4) { hire.special_days[date_of(today + ahead)] = 0 }
    finish(edit hire, "earlier", date_of(today), pick<u32>(edit rng, [0, 0, 30, 120]))

    Outlook { held_up_by, finish_dates, .. } = outlook_for(all, hire, date_of(today))
    is_hires = held_up_by.map(at => all.entries[at].task.responsible is :hire)
    for i in 1..held_up_by.size {
      if is_hires[i - 1] or not is_hires[i] { continue }
      handed_over = finish_dates[held_up_by[i - 1]] else panic("each link is projected")
      days = handed_over.day_number() - date_of(today).day_number() + 1
      expect List.filled_by(days, ahead => hire.minutes_free_on(date_of(today + ahead))).sum() > 0
      waits += 1
    }
  }

  expect waits >= 50
}

// The hire does the first thing in their real plan and asks again, until it's empty.
fn follow_plan(all: Catalog, edit hire: Hire, day: Date) {
  while plans.plan_for(all, hire, day).first() is some(slot) {
    entry = all.entries[slot.step.at]
    if slot.is_part {
      hire.work.log(all, entry, hire.terms.position(), day, DayMinutes(slot.minutes))
    } else {
      hire.work.finish(all, entry, Finish {
        by: "ann",
        on: day,
        hire_minutes: u32(slot.minutes),
        position: hire.terms.position(),
      })
    }
  }
}

// Lives through the days, with colleagues who keep the pace that NOTES.md supposes, and returns the
// day on which each task was finished.
fn live_through(all: Catalog, take hire: Hire, today: Date) -> List<Date?> {
  var day = today, given = Map<Name, Int>()
  while not agenda.steps_left(all, hire).is_empty() {
    for_others = agenda.steps_left(all, hire)
      .map(step => all.entries[step.at])
      .filter(
        entry => entry.task.responsible is not :hire
          and hire.work.is_open(all, entry, hire.terms.position())
      )
    follow_plan(all, edit hire, day)
    for entry in for_others {
      if day.weekday() <= 5 { given.get_or_insert(entry.id, 0) += 480 }
      if (given.get(entry.id) else 0) >= entry.task.minutes { finish(edit hire, entry.id, day) }
    }

    day = day.plus_days(1) else panic("that's too far off")
  }

  all.entries.map(entry => hire.work.finish_of(entry, hire.terms.position())?.on)
}

test "a hire who follows their plans finishes each task on the day that was projected" {
  set_time_limit(120s)
  var rng = random.new(u64(each(0..4)))
  for _ in 0..1_000 {
    plain = random_onboarding(edit rng)
    (all, today) = (catalog_of(real_tasks(plain)), date_of(plain.today))
    hire = real_hire(plain)
    expect outlook_for(all, hire, today).finish_dates == live_through(all, hire, today)
  }
}
