// These tests break each rule in `State.rules` on purpose. The routes never do, so nothing else
// would notice if a rule were weakened or removed.
import time
import ./catalog { Entry, OncePer, Position }
import ./names { SavedKey }
import ./progress { Work }
import ./samples { catalog_of, finish, march, new_hire, task }

// Returns whether the rules let `user_id` make this edit. Pat is personnel, and Ann is the hire.
fn is_allowed(user_id: Str, make_edit: fn(edit State)) -> Bool {
  var before = State {}
  before.people.put("tess", Person { name: "tess", teams: ["it"] })
  before.tasks.put("laptop", Frozen.of(task(responsible: :team("it"))))
  before.tasks.put("records", Frozen.of(task(after: ["laptop"])))
  before.tasks.put("safety", Frozen.of(task()))
  before.tasks.put("tour", Frozen.of(task(after: ["safety"])))
  before.tasks.put("welcome", Frozen.of(task(responsible: :manager)))
  before.tasks.put("badge", Frozen.of(task(responsible: :team("it"))))
  before.tasks.put("exits", Frozen.of(task(once_per: [:site])))
  before.tasks.put("drill", Frozen.of(task(after: ["exits"])))
  before.tasks.put("rota", Frozen.of(task(once_per: [:site])))
  before.tasks.put("shift", Frozen.of(task(after: ["rota"])))

  // Ann was in York before, and has since redone the exits but not the rota.
  var ann = new_hire()
  ann.terms.site = "york"
  in_york: List<Name> = ["exits", "drill", "rota"]
  for id in in_york { finish(edit ann, id) }
  ann.terms.site = "leeds"
  finished: List<Name> = ["safety", "tour", "welcome", "badge", "deleted", "exits"]
  for id in finished { finish(edit ann, id) }
  before.tasks.put("course", Frozen.of(task(100)))
  ann.log_course(40)
  before.hires.put("ann", ann)

  role = if user_id == "pat" { personnel_role } else { 0 }
  var after = copy before, tx = saved_state.fake_tx(user_id, march(1).start_of_day() + 9h, role)
  make_edit(edit after)
  saved_state.run_rules(before, after, edit tx)
  tx.broken_rule is none
}

fn State.change_ann(edit self, change: fn(edit Hire)) {
  expect @hires.update("ann", hire => change(edit hire))
}

fn unblocked(id: Name, once_per: OncePer = [:site]) -> Entry {
  Entry { id, task: Frozen.of(task(once_per: once_per)), needs: [] }
}

fn Hire.log_course(edit self, minutes: hires.DayMinutes) {
  @work.log(catalog_of([]), unblocked("course"), @terms.position(), march(1), minutes)
}

fn State.record(
  edit self,
  id: Name,
  by: Str,
  hire_minutes: u32,
  on: time.Date = march(1),
  site: SavedKey = "leeds",
) {
  @change_ann(ann => {
    position = Position { ..ann.terms.position(), site }
    ann.work.finish(catalog_of([]), unblocked(id), Finish { by, on, hire_minutes, position })
  })
}

// With no catalog, `reopen` finds nothing that rests on the task, so only the rules can refuse.
fn State.take_back(edit self, id: Name, once_per: OncePer = [:site]) {
  @change_ann(ann => ann.work.reopen(catalog_of([]), unblocked(id, once_per), ann.terms.position()))
}

test "only personnel change people, tasks and terms" {
  user = each("pat", "ann")
  expect is_allowed(user, state => state.people.put("ann", Person { name: "ann" }))
    == (user == "pat")
  expect is_allowed(user, state => state.tasks.remove("records")) == (user == "pat")
  expect is_allowed(user, state => state.hires.remove("ann")) == (user == "pat")
  expect is_allowed(user, state => state.change_ann(ann => ann.terms.site = "york"))
    == (user == "pat")
}

test "no task waits on itself or a missing task" {
  expect not is_allowed("pat", state => state.tasks.remove("laptop"))
  expect not is_allowed("pat", state => state.tasks.put("laptop", Frozen.of(task(after: [
    "records",
  ]))))
}

fn State.rename_leeds(edit self) {
  var sites = Labels()
  sites.swap("leeds", "hull")
  @labels.put("site", Frozen.of(sites))
}

test "only personnel rename, and a rename edits no task and no hire" {
  user = each("pat", "ann")
  expect is_allowed(user, state => state.rename_leeds()) == (user == "pat")
  expect not is_allowed(user, state => {
    state.rename_leeds()
    state.tasks.remove("records")
  })

  expect not is_allowed(user, state => {
    state.rename_leeds()
    state.change_ann(ann => ann.terms.site = "hull")
  })
}

test "a transfer leaves a hire's work as it was" {
  var moved = new_hire()
  moved.terms.site = "york"
  expect not is_allowed("pat", state => state.hires.put("ann", moved))
}

test "only a move restarts a clock" {
  site = each<SavedKey>("leeds", "york")
  expect is_allowed("pat", state => state.change_ann(ann => {
    ann.terms = hires.Terms { ..ann.terms, site, start: march(2) }
    ann.restarts["laptop"] = march(1)
  })) == (site == "york")
}

test "a task is finished by whoever is responsible, after its prerequisites" {
  user = each("pat", "ann", "max", "tess")
  expect is_allowed(user, state => state.record("laptop", user, 0)) == (user == "tess")
  expect not is_allowed(user, state => state.record("records", user, 30))
}

test "a task is taken back only by whoever is responsible, or by personnel" {
  user = each("pat", "ann", "max", "tess", "")
  expect is_allowed(user, state => state.take_back("tour")) == (user == "pat" or user == "ann")
  expect is_allowed(user, state => state.take_back("welcome")) == (user == "pat" or user == "max")
  expect is_allowed(user, state => state.take_back("badge")) == (user == "pat" or user == "tess")
  expect is_allowed(user, state => state.take_back("deleted")) == (user == "pat")
}

test "nobody takes back a task that finished work rests on, or wipes a hire's work" {
  user = each("pat", "ann")
  expect not is_allowed(user, state => state.take_back("safety"))
  expect not is_allowed(user, state => state.change_ann(ann => ann.work = Work.new()))
}

test "a finish is never rewritten" {
  expect not is_allowed(each("pat", "ann"), state => {
    state.take_back("tour")
    state.change_ann(ann => finish(edit ann, "tour", on: march(2)))
  })
}

test "a finish from another site is no prerequisite, and doesn't stop a redo" {
  expect not is_allowed("ann", state => state.record("shift", "ann", 30))
  expect is_allowed("ann", state => state.record("rota", "ann", 30))
  expect not is_allowed("ann", state => state.record("rota", "ann", 30, site: "hull"))
}

test "a redo is taken back past older work, and leaves the finishes that don't apply" {
  user = each("pat", "ann")
  expect is_allowed(user, state => state.take_back("exits"))
  expect not is_allowed(user, state => state.take_back("exits", once_per: []))
  expect not is_allowed(user, state => state.take_back("rota", once_per: []))
}

test "an edit of people or tasks leaves all work as it was" {
  expect not is_allowed("pat", state => {
    state.tasks.remove("tour")
    state.take_back("tour")
  })

  expect not is_allowed("pat", state => {
    state.people.put("tess", Person { name: "tess" })
    state.take_back("badge")
  })
}

test "a finish says who did it, when, and how much of the hire's day it took" {
  expect is_allowed("ann", state => state.record("course", "ann", 60))
  expect not is_allowed("ann", state => state.record("course", "max", 60))
  expect not is_allowed("ann", state => state.record("course", "ann", 60, march(2)))
  expect not is_allowed("ann", state => state.record("course", "ann", each<u32>(0, 59, 100)))
  expect not is_allowed("tess", state => state.record("laptop", "tess", 30))
}

test "only the hire changes the time that they've logged" {
  user = each("pat", "ann", "max", "tess")
  expect is_allowed(user, state => state.change_ann(ann => ann.log_course(0))) == (user == "ann")
}

test "a change to logged time changes no finish" {
  expect not is_allowed("ann", state => {
    state.change_ann(ann => ann.log_course(0))
    state.take_back("tour")
  })
}

test "only the hire, their manager and personnel set special days" {
  user = each("pat", "ann", "max", "tess")
  expect is_allowed(user, state => state.change_ann(ann => ann.special_days[march(2)] = 0))
    == (user != "tess")
}
