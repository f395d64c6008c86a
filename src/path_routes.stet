// The routes that show what a hire has ahead of them.
import format
import json { Json }
import time { Date }
import server/http { Request, SignedIn }
import server/verbs { Verbs }
import ./access
import ./agenda
import ./catalog { Catalog, Entry, Responsible }
import ./glossary { Glossary, ShownGroup, ShownPosition }
import ./hires { Hire }
import ./names { Name }
import ./outlook { Outlook }
import ./plans { Slot }
import ./progress { Finish }
import ./staffing
import ./state { database, State }
import ./ties

pub fn add_routes(edit router: http.Router<Text>) {
  router.read("GET /hires/:id/path", show_path)
  router.read("GET /hires/:id/plan", show_plan)
  router.read("GET /hires/:id/outlook", show_outlook)
}

type Status = finished | open | blocked
data FinishReply is Json { by: Text, on: Date }
data EarlierReply is Json { by: Text, on: Date, position: format.Flat<ShownPosition> }

// `audience` and `needed_for` are the reasons that the task is on the path. `earlier` has its
// finishes that don't apply, oldest first.
data StepReply is Json {
  task: Name,
  title: Text,
  status: Status,
  finished: FinishReply?,
  earlier: List<EarlierReply>,
  logged: Map<Date, Int>,
  details: Text,
  minutes: Int,
  responsible: Responsible,
  prerequisites: List<Name>,
  due: Date?,
  audience: List<ShownGroup>,
  needed_for: List<Name>,
}

fn status_of(catalog: Catalog, hire: Hire, entry: Entry) -> Status {
  here = hire.terms.position()
  if hire.work.is_finished(entry, here) {
    :finished
  } else if hire.work.is_open(catalog, entry, here) {
    :open
  } else {
    :blocked
  }
}

fn earlier_reply(state: State, glossary: Glossary, finish: Finish) -> EarlierReply {
  position = format.Flat(glossary.shown_position(finish.position))
  EarlierReply { by: state.name_of(finish.by), on: finish.on, position }
}

fn step_reply(
  state: State,
  glossary: Glossary,
  catalog: Catalog,
  hire: Hire,
  entry: Entry,
  take needed_for: List<Name>,
) -> StepReply {
  (task, here) = (entry.task, hire.terms.position())
  StepReply {
    task: entry.id,
    title: task.title,
    status: status_of(catalog, hire, entry),
    finished: hire.work.finish_of(entry, here)
      .map(it => FinishReply { by: state.name_of(it.by), on: it.on }),
    earlier: hire.work.finishes_of(entry.id)
      .filter(it => not task.carries_over(it.position, here))
      .map(it => earlier_reply(state, glossary, it)),
    logged: hire.work.days_logged(entry, here),
    details: task.details,
    minutes: task.minutes,
    responsible: task.responsible,
    prerequisites: task.prerequisites,
    due: hire.due_date(entry),
    audience: task.audience
      .filter(group => group.includes(here))
      .map(group => glossary.shown_group(group)),
    needed_for,
  }
}

data PathReply is Json { steps: List<StepReply> }

fn show_path(caller: SignedIn<Text>, request: Request, id: Str) -> PathReply {
  database.read(request, state => {
    hire = access.hire(state, access.viewer_for(caller), id)
    (catalog, glossary) = (state.catalog(), state.glossary())
    path = hire.path_in(catalog)

    var needed_for = List.filled(catalog.entries.size, List<Name>())
    for at in path {
      entry = catalog.entries[at]
      for need in entry.needs { needed_for[need].push(entry.id) }
    }

    for edit ids in needed_for { ids.dedup() }
    PathReply {
      steps: path.map(
        at => step_reply(state, glossary, catalog, hire, catalog.entries[at], needed_for[at])
      ),
    }
  })
}

// `needed_by` is the task's own due date, or that of the later task which it `unblocks`.
data SlotReply is Json {
  task: Name,
  title: Text,
  details: Text,
  minutes: Int,
  is_part: Bool,
  needed_by: Date?,
  unblocks: Name?,
}

fn slot_reply(catalog: Catalog, hire: Hire, slot: Slot) -> SlotReply {
  entry = catalog.entries[slot.step.at]
  deadline = slot.step.deadline
  SlotReply {
    task: entry.id,
    title: entry.task.title,
    details: entry.task.details,
    minutes: slot.minutes,
    is_part: slot.is_part,
    needed_by: deadline.map(it => hire.terms.date_of(it.day)),
    unblocks: if deadline is some(it) and it.owner != slot.step.at {
      catalog.entries[it.owner].id
    } else {
      none
    },
  }
}

data PlanReply is Json {
  date: Date,
  minutes_available: Int,
  minutes_spent: Int,
  tasks: List<SlotReply>,
}

fn show_plan(caller: SignedIn<Text>, request: Request, id: Str) -> PlanReply {
  now = Clock.now()
  database.read(request, state => {
    hire = access.hire(state, access.viewer_for(caller), id)
    catalog = state.catalog()
    today = hire.terms.date_at(now)
    PlanReply {
      date: today,
      minutes_available: hire.minutes_on(today),
      minutes_spent: hire.work.minutes_spent_on(today),
      tasks: plans.plan_for(catalog, hire, today).map(slot => slot_reply(catalog, hire, slot)),
    }
  })
}

data ForecastReply is Json {
  task: Name,
  title: Text,
  responsible: Responsible,
  status: Status,
  due: Date?,
  projected: Date?,
}

fn forecast_reply(catalog: Catalog, hire: Hire, ahead: Outlook, at: Size) -> ForecastReply {
  entry = catalog.entries[at]
  ForecastReply {
    task: entry.id,
    title: entry.task.title,
    responsible: entry.task.responsible,
    status: status_of(catalog, hire, entry),
    due: hire.due_date(entry),
    projected: ahead.finish_dates[at],
  }
}

fn ForecastReply.is_late(self) -> Bool {
  due = @due else return false
  projected = @projected else return true
  projected > due
}

// `late` has the unfinished tasks that will miss their due dates, or already have.
data OutlookReply is Json {
  ready_on: Date?,
  tasks_left: Int,
  waits_for_start: Bool,
  held_up_by: List<ForecastReply>,
  also_held_up_by: List<ForecastReply>,
  late: List<ForecastReply>,
  nobody_can_do: List<Name>,
}

fn show_outlook(caller: SignedIn<Text>, request: Request, id: Str) -> OutlookReply {
  (now, accounts) = (Clock.now(), database.members())
  database.read(request, state => {
    hire = access.hire(state, access.viewer_for(caller), id)
    catalog = state.catalog()
    ahead = outlook.outlook_for(catalog, hire, hire.terms.date_at(now))
    Outlook { ready_on, held_up_by, waits_for_start, .. } = ahead
    steps = agenda.steps_left(catalog, hire)
    left = steps.map(step => forecast_reply(catalog, hire, ahead, step.at))
    unfinished = steps.map(step => catalog.entries[step.at])
    OutlookReply {
      ready_on,
      tasks_left: left.size,
      waits_for_start,
      held_up_by: held_up_by.map(at => forecast_reply(catalog, hire, ahead, at)),
      also_held_up_by: ties.also_held_up_by(catalog, ahead)
        .map(at => forecast_reply(catalog, hire, ahead, at)),
      late: left.filter(forecast => forecast.is_late()),
      nobody_can_do: staffing.nobody_can_do(state, accounts, id, hire, unfinished),
    }
  })
}
