// These tests break each rule in `State.rules` on purpose. The routes never do, so nothing else
// would notice if a rule were weakened or removed.
import ./samples { finish, new_hire, task }

// Returns whether the rules let `user_id` make this edit. Pat is personnel, and Ann is the hire.
fn is_allowed(user_id: Str, make_edit: fn(edit State)) -> Bool {
  var before = State {}
  before.people.put("tess", Person { name: "tess", teams: ["it"] })
  before.tasks.put("laptop", Frozen.of(task(responsible: :team("it"))))
  before.tasks.put("records", Frozen.of(task(after: ["laptop"])))
  var ann = new_hire()
  finish(edit ann, "safety")
  before.hires.put("ann", ann)

  role = if user_id == "pat" { personnel_role } else { 0 }
  var after = copy before, tx = saved_state.fake_tx(user_id, Moment.epoch(), role)
  make_edit(edit after)
  saved_state.run_rules(before, after, edit tx)
  tx.broken_rule is none
}

fn State.change_ann(edit self, change: fn(edit Hire)) {
  expect @hires.update("ann", hire => change(edit hire))
}

test "only personnel change people, tasks and terms" {
  user = each("pat", "ann")
  expect is_allowed(user, state => state.people.put("ann", Person { name: "ann" }))
    == (user == "pat")
  expect is_allowed(user, state => state.tasks.remove("records")) == (user == "pat")
  expect is_allowed(user, state => state.hires.remove("ann")) == (user == "pat")
  expect is_allowed(user, state => state.change_ann(ann => ann.terms.site = "york"))
    == (user == "pat")
}

test "no task waits on itself or a missing task" {
  expect not is_allowed("pat", state => state.tasks.remove("laptop"))
  expect not is_allowed("pat", state => state.tasks.put("laptop", Frozen.of(task(after: [
    "records",
  ]))))
}

test "a transfer leaves a hire's work as it was" {
  var moved = new_hire()
  moved.terms.site = "york"
  expect not is_allowed("pat", state => state.hires.put("ann", moved))
}

test "a task is finished by whoever is responsible, after its prerequisites" {
  user = each("pat", "ann", "max", "tess")
  expect is_allowed(user, state => state.change_ann(ann => finish(edit ann, "laptop")))
    == (user == "tess")
  expect not is_allowed(user, state => state.change_ann(ann => finish(edit ann, "records")))
}
