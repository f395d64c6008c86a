// Draws the model's tasks and terms at random, and turns them into the service's.
import random
import time { Date }
import ./catalog { Group, PositionField, Task }
import ./hires { Hire, Terms, Week }
import ./model
import ./names { Name, SavedKey }
import ./samples { march, task }

pub fn name_of(text: Str) -> Name { Name.of(text) else panic("that's not a name") }

pub fn date_of(model_day: Int) -> Date {
  march(1).plus_days(model_day) else panic("that's too far off")
}

pub fn real_task(plain: model.Task) -> Task {
  task(
    plain.minutes,
    plain.after.map(id => name_of(id.name)),
    plain.audience.map(group => Group {
      job: group.job.map(job => SavedKey(job.name)),
      site: group.site.map(site => SavedKey(site.name)),
      contract: group.contract.map(contract => SavedKey(contract.name)),
    }),
    match plain.responsible {
      :hire => :hire
      :manager => :manager
      :technician => :team("it")
    },
    plain.due,
    PositionField.all.filter(field => match field {
      :job => plain.once_per.job
      :site => plain.once_per.site
      :contract => plain.once_per.contract
    }),
  )
}

pub fn real_terms(plain: model.Terms, manager: Str) -> Terms {
  [mon, tue, wed, thu, fri, sat, sun] =
    plain.week.map(shift => shift.minutes) else panic("a week has seven days")
  Terms {
    job: SavedKey(plain.job.name),
    site: SavedKey(plain.site.name),
    contract: SavedKey(plain.contract.name),
    start: date_of(plain.start),
    manager,
    week: Week { mon, tue, wed, thu, fri, sat, sun },
    time_zone: plain.zone.real_name,
  }
}

// The same hire, if they have nothing done yet.
pub fn real_hire(plain: model.Onboarding) -> Hire {
  restarts = plain.restarts.map((id, day) => (name_of(id.name), date_of(day)))
  Hire { terms: real_terms(plain.terms, "max"), restarts: Map.of_pairs(restarts) }
}

pub fn pick<T: Copy + Owned>(edit rng: random.Rng, choices: [T]) -> T {
  choices[rng.below(choices.size)]
}

// The durations lie on each side of a hire's shifts, and of a colleague's eight hours.
pub fn random_task(edit rng: random.Rng) -> model.Task {
  responsible = pick<model.Role>(edit rng, [:hire, :hire, :hire, :manager, :technician])
  minutes = if responsible == :hire {
    pick<model.Minutes>(edit rng, [1, 30, 30, 60, 61, 90, 120, 121, 250])
  } else {
    pick<model.Minutes>(edit rng, [30, 30, 480, 481, 1_000])
  }

  model.Task {
    minutes,
    after: List.filled_by(rng.below(3), _ => pick(edit rng, model.Id.all)),
    audience: List.filled_by(1 + rng.below(2), _ => model.Group {
      job: pick<model.Job?>(edit rng, [none, none, some(:nurse), some(:porter)]),
      site: pick<model.Site?>(edit rng, [none, none, none, some(:york)]),
      contract: pick<model.Contract?>(edit rng, [none, none, none, some(:temp)]),
    }),
    responsible,
    due: pick<model.Due?>(edit rng, [none, none, none, -1, 2, 4]),
    once_per: model.OncePer {
      job: rng.below(3) == 0,
      site: rng.below(3) == 0,
      contract: rng.below(3) == 0,
    },
  }
}

// A hire with nothing done yet, and five tasks.
pub fn random_onboarding(edit rng: random.Rng) -> model.Onboarding {
  var world = model.Model()
  for i, id in model.Id.all {
    drawn = random_task(edit rng)
    after = drawn.after.map(it => model.Id.all[Int(it) % max(i, 1)]).first_items(i)
    expect world.describe(id, model.Task { ..drawn, after })
  }

  _ = world.transfer(:ann, random_terms(edit rng))
  world.of(:ann)
}

pub fn real_tasks(plain: model.Onboarding) -> List<(Name, Task)> {
  model.Id.all.map(id => (name_of(id.name), real_task(plain.task(id))))
}

// The third name of each field is left for a rename.
pub fn random_terms(edit rng: random.Rng) -> model.Terms {
  var week: [model.Shift; 7] = [:off; 7]
  for edit shift in week { shift = pick(edit rng, model.Shift.all) }
  model.Terms {
    job: pick(edit rng, model.Job.all[..2]),
    site: pick(edit rng, model.Site.all[..2]),
    contract: pick(edit rng, model.Contract.all[..2]),
    start: rng.below(9),
    manager: pick(edit rng, model.Person.all),
    week,
    zone: pick(edit rng, model.Zone.all),
  }
}

pub fn random_rename(edit rng: random.Rng) -> model.Rename {
  (from, to) = (rng.below(3), rng.below(3))
  match pick(edit rng, PositionField.all) {
    :job => :job(model.Job.all[from], model.Job.all[to])
    :site => :site(model.Site.all[from], model.Site.all[to])
    :contract => :contract(model.Contract.all[from], model.Contract.all[to])
  }
}
