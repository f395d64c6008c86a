// Takes the same steps on the server and in src/model.tests, and compares them after each.
import format
import json
import random
import server/scenarios { Reply, kill, start, wait }
import ../catalog { PositionField }
import ../hires
import ../main { with_server }
import ../model { Model, Onboarding }
import ../model_inputs {
  date_of, pick, random_rename, random_task, random_terms, real_task, real_terms,
}
import ../office {
  Colleague, hiring, new_colleague, Office, open_office, renaming, save_task, task_ids, TaskBody,
}

with scenarios

// The model's people who are hires.
type Newcomer = ann | bo
type Hours = Int where 1 <= it <= 40
type Logged = Int where 0 <= it <= 150
type DaysBack = Int where -1 <= it <= 61
type DaysAhead = Int where 0 <= it <= 3

type Action =
  | describe(model.Id, model.Task, restore: Bool)
  | delete(model.Id)
  | finish(model.Person, Newcomer, model.Id)
  | finish_open(Newcomer)
  | reopen(model.Person?, Newcomer, model.Id)
  | log(Newcomer, model.Id, Logged)
  | correct(Newcomer, model.Id, Logged, DaysBack)
  | set_day(model.Person, Newcomer, DaysAhead, model.Shift?)
  | transfer(Newcomer, model.Terms)
  | move(Newcomer, PositionField)
  | rename(model.Rename)
  | start_again(Newcomer)
  | set_technician(model.Person, Bool)
  | wait(Hours)
  | crash

type Actions = List<Action> where it.size <= 16

fn Newcomer.person(self) -> model.Person { model.hires[Int(self)] }

// The server and the model, side by side. `people` is in the order of `model.Person`.
type Pair { pat: Colleague, people: List<Colleague>, plain: Model }

fn Pair.new() -> Pair {
  Office { pat, ann, max, tess, .. } = open_office()
  bo = new_colleague(pat, "bo", ["it"])
  expect pat.post("/hires", hiring(bo, max)).status() == 201
  Pair { pat, people: [ann, bo, max, tess], plain: Model() }
}

fn Pair.colleague(self, person: model.Person) -> Colleague { @people[Int(person)] }
fn Pair.url(self, hire: Newcomer) -> Text { "/hires/{@colleague(hire.person()).id}" }

// Takes a step on the server and in the model, which have to agree on whether it's allowed.
fn Pair.act(edit self, action: Action) {
  match action {
    :describe(id, task, restore) => {
      status = save_task(@pat, id.name, real_task(task), restore).status()
      expect (status < 300) == @plain.describe(id, task, restore)
    }
    :delete(id) => expect (@pat.delete("/tasks/{id.name}").status() == 204) == @plain.delete(id)
    :finish(person, hire, id) => {
      status = @colleague(person).put("{@url(hire)}/tasks/{id.name}/done", "").status()
      expect status < 500 and (status == 204) == @plain.finish(person, hire.person(), id)
    }
    :finish_open(hire) => {
      it = @plain.of(hire.person())
      id = it.agenda().first_where(id => it.is_open(id)) else return
      person =
        model.Person.all.first_where(person => @plain.is_responsible(person, hire.person(), id))
      @act(:finish(person else return, hire, id))
    }
    :reopen(person, hire, id) => {
      who = if person is some(caller) { @colleague(caller) } else { @pat }
      status = who.delete("{@url(hire)}/tasks/{id.name}/done").status()
      expect status < 500 and (status == 204) == @plain.reopen(person, hire.person(), id)
    }
    :log(hire, id, minutes) => {
      body = json.object().put("minutes_today", minutes).finish()
      status = @colleague(hire.person()).put("{@url(hire)}/tasks/{id.name}/time", body).status()
      expect status < 500 and (status == 204) == @plain.log(hire.person(), id, minutes, 0)
    }
    :correct(hire, id, minutes, back) => {
      url = "{@url(hire)}/tasks/{id.name}/time/{date_of(@plain.of(hire.person()).today - back)}"
      status =
        @colleague(hire.person()).put(url, json.object().put("minutes", minutes).finish()).status()
      expect status < 500 and (status == 204) == @plain.log(hire.person(), id, minutes, back)
    }
    :set_day(person, hire, ahead, shift) => {
      special = @plain.of(hire.person()).today + ahead
      url = "{@url(hire)}/days/{date_of(special)}"
      reply = match shift {
        some(it) => @colleague(person).put(url, json.object().put("minutes", it.minutes).finish())
        none => @colleague(person).delete(url)
      }

      expect reply.status()
        == if @plain.set_day(person, hire.person(), special, shift) { 204 } else { 404 }
    }
    :transfer(hire, terms) => @transfer(hire, terms)
    :move(hire, field) => {
      var terms = @plain.of(hire.person()).terms
      match field {
        :job => terms.job = if terms.job == :nurse { :porter } else { :nurse }
        :site => terms.site = if terms.site == :leeds { :york } else { :leeds }
        :contract => terms.contract = if terms.contract == :temp { :permanent } else { :temp }
      }

      @transfer(hire, terms)
    }
    :rename(rename) => @rename(rename)
    :start_again(hire) => {
      expect @pat.delete(@url(hire)).status() == 204
      terms = hiring(@colleague(hire.person()), @colleague(:max))
      expect @pat.post("/hires", terms).status() == 201
      @plain.start_again(hire.person())
    }
    :set_technician(person, is_technician) => {
      teams = if is_technician { `{"teams":["it"]}` } else { `{"teams":[]}` }
      expect @pat.patch("/people/{@colleague(person).id}", teams).status() == 200
      @plain.set_technician(person, is_technician)
    }
    :wait(hours) => {
      wait(hours * 1h)
      @plain.wait(hours)
    }
    :crash => {
      kill()
      start([])
    }
  }
}

fn names_of(ids: [model.Id]) -> List<Text> { ids.map(id => copy id.name) }

// As with a TaskBody, each key is taken for a name.
data TermsBody is json.Json { terms: format.Flat<hires.Terms> }

fn Pair.transfer(edit self, hire: Newcomer, terms: model.Terms) {
  before = @plain.of(hire.person())
  old_path = before.path()
  sent = real_terms(terms, @colleague(terms.manager).id)
  body = json.encode(TermsBody { terms: format.Flat(sent) })
  preview = @pat.patch("{@url(hire)}?preview=true", body)
  expect_same_path(@pat.get("{@url(hire)}/path"), before)

  reply = @pat.patch(@url(hire), body)
  expect (preview.status(), preview.body) == (reply.status(), reply.body)
  is_accepted = @plain.transfer(hire.person(), terms)
  expect reply.status() == if is_accepted { 200 } else { 400 }
  if not is_accepted { return }

  it = @plain.of(hire.person())
  for (field, ids) in [
    ("added", it.path().filter(id => not old_path.has(id))),
    ("dropped", old_path.filter(id => not it.path().has(id))),
    ("kept", it.path().filter(id => it.is_finished(id))),
  ] {
    expect json.decode<List<Text>>(reply.json_at(field)).sorted() == names_of(ids)
  }

  redo = it.path().filter(id => before.is_finished(id) and not it.is_finished(id))
  expect reply.json_at("redo") == json.encode(names_of(redo))
  expect reply.text_at("ready_on") == "{date_of(it.outlook().ready_day)}"
}

fn Pair.rename(edit self, rename: model.Rename) {
  reply = @pat.post("/renames", match rename {
    :job(from, to) => renaming("job", from.name, to.name)
    :site(from, to) => renaming("site", from.name, to.name)
    :contract(from, to) => renaming("contract", from.name, to.name)
  })

  before = copy @plain
  is_accepted = @plain.rename(rename)
  expect reply.status() < 500 and (reply.status() == 200) == is_accepted
  if not is_accepted { return }

  expect reply.int_at("hires")
    == model.hires.count(hire => @plain.of(hire).terms != before.of(hire).terms)
  changed =
    model.Id.all.filter(id => @plain.of(:ann).tasks.get(id) != before.of(:ann).tasks.get(id))
  expect reply.json_at("tasks") == json.encode(names_of(changed))
}

fn expect_same_path(path: Reply, plain: Onboarding) {
  steps = task_ids(path, "steps")
  expect steps.sorted() == names_of(plain.path())
  for id in plain.path() {
    at = steps.find(id.name) else panic("the paths are the same")
    status = if plain.is_finished(id) {
      "finished"
    } else if plain.is_open(id) {
      "open"
    } else {
      "blocked"
    }

    expect path.text_at("steps.{at}.status") == status
    expect date_at(path, "steps.{at}", "due") == plain.due(id).map(due => "{date_of(due)}")
    logged = Map.of(plain.logged(id), ((on, minutes)) => (date_of(on), minutes))
    expect path.json_at("steps.{at}.logged") == json.encode(logged)

    shown = json.decode<ShownFinishes>(path.json_at("steps.{at}"))
    expect shown.finished == plain.finished(id).map(it => shown_finish(it))
    expect shown.earlier == plain.earlier(id).map(it => ShownFinish {
      ..shown_finish(it),
      job: it.terms.job,
      site: it.terms.site,
      contract: it.terms.contract,
    })
  }
}

data ShownFinishes is json.Json { finished: ShownFinish?, earlier: List<ShownFinish> }

data ShownFinish {
  by: model.Person?,
  on: Text,
  job: model.Job? = none,
  site: model.Site? = none,
  contract: model.Contract? = none,
}

fn shown_finish(effort: model.Effort) -> ShownFinish {
  ShownFinish { by: effort.by, on: "{date_of(effort.day)}" }
}

// The date in a field that's left out when there's none.
fn date_at(reply: Reply, item: Str, field: Str) -> Text? {
  json.parse(reply.json_at(item)).at(field).opt_text().map(date => copy date)
}

fn expect_same_plan(plan: Reply, plain: Onboarding) {
  expect plan.text_at("date") == "{date_of(plain.today)}"
  expect plan.int_at("minutes_available") == plain.available()
  expect plan.int_at("minutes_spent") == plain.spent()

  slots = plain.plan()
  expect task_ids(plan, "tasks") == names_of(slots.map(slot => slot.task))
  for i, slot in slots {
    expect plan.int_at("tasks.{i}.minutes") == slot.minutes
    expect plan.json_at("tasks.{i}.is_part") == "{slot.is_part}"
    expect date_at(plan, "tasks.{i}", "needed_by")
      == plain.deadline(slot.task).map(due => "{date_of(due)}")
  }
}

fn expect_same_outlook(outlook: Reply, listed_ready_on: Str, plain: Onboarding) {
  model.Outlook { ready_day, finish_days, held_up_by, also_held_up_by, waits_for_start } =
    plain.outlook()
  expect outlook.text_at("ready_on") == "{date_of(ready_day)}"
  expect listed_ready_on == "{date_of(ready_day)}"
  expect outlook.int_at("tasks_left") == plain.agenda().size
  expect task_ids(outlook, "held_up_by") == names_of(held_up_by)
  expect task_ids(outlook, "also_held_up_by") == names_of(also_held_up_by)
  expect outlook.json_at("waits_for_start") == "{waits_for_start}"

  late = plain.agenda().filter(id => { plain.due(id) is some(due) and finish_days[id] > due })

  expect task_ids(outlook, "late") == names_of(late)
  for i, id in late {
    expect date_at(outlook, "late.{i}", "due") == plain.due(id).map(due => "{date_of(due)}")
    expect outlook.text_at("late.{i}.projected") == "{date_of(finish_days[id])}"
  }
}

fn expect_same_queue(queue: Reply, parts: [model.Part]) {
  expect task_ids(queue, "work") == names_of(parts.map(part => part.task))
  for i, part in parts {
    expect queue.text_at("work.{i}.name") == part.hire.name
    expect date_at(queue, "work.{i}", "needed_by") == part.needed_by.map(due => "{date_of(due)}")
  }
}

fn Pair.expect_same(self) {
  listed = @pat.get("/hires")
  for i, hire in Newcomer.all {
    plain = @plain.of(hire.person())
    terms = real_terms(plain.terms, @colleague(plain.terms.manager).id)
    expect json.decode<TermsBody>(listed.json_at("hires.{i}")).terms.value == terms
    expect_same_path(@colleague(hire.person()).get("{@url(hire)}/path"), plain)
    expect_same_plan(@colleague(hire.person()).get("{@url(hire)}/plan"), plain)
    outlook = @colleague(plain.terms.manager).get("{@url(hire)}/outlook")
    expect_same_outlook(outlook, listed.text_at("hires.{i}.ready_on"), plain)
    expect json.decode<List<Text>>(outlook.json_at("nobody_can_do"))
      == names_of(@plain.nobody_can_do(hire.person()))
  }

  described = @pat.get("/tasks")
  for i in 0..described.int_at("tasks.size") {
    id = model.Id.from_name(described.text_at("tasks.{i}.id")) else panic("no other is saved")
    expect described.json_at("tasks.{i}.team_is_empty") == "{@plain.team_is_empty(id)}"
    expect json.decode<TaskBody>(described.json_at("tasks.{i}")).task.value
      == real_task(@plain.of(:ann).task(id))
  }

  for person in model.Person.all {
    parts = @plain.queue(person)
    expect_same_queue(@colleague(person).get("/work"), parts)
    if parts.size < 2 { continue }

    // A short page makes the server drop parts as it goes.
    second = @colleague(person).get("/work?skip=1&limit=1")
    expect_same_queue(second, parts[1..2])
    expect second.int_at("total") == parts.size
  }
}

test "the server agrees with a plain model" (first_tasks: [model.Task; 5], actions: Actions) {
  set_time_limit(5m)
  with_server(() => {
    var both = Pair()

    // These wait only for earlier ones, so that the actions have a full catalog to work on.
    for i, id in model.Id.all {
      after = first_tasks[i].after.filter(before => Int(before) < i)
      both.act(:describe(id, model.Task { ..first_tasks[i], after }, false))
    }

    both.expect_same()
    for action in actions {
      both.act(action)
      both.expect_same()
    }
  })
}

fn random_action(edit rng: random.Rng) -> Action {
  (id, person) = (pick(edit rng, model.Id.all), pick(edit rng, model.Person.all))
  hire = pick(edit rng, Newcomer.all)
  shift = pick(edit rng, model.Shift.all)
  match rng.below(60) {
    0..=10 => :describe(id, random_task(edit rng), rng.below(3) == 0)
    11 => :delete(id)
    12..=13 => :finish(person, hire, id)
    14..=17 | 50..=54 => :finish_open(hire)
    18..=22 => :reopen(none, hire, id)
    23..=24 => :reopen(person, hire, id)
    25..=28 => :log(hire, id, rng.below(100))
    29..=30 => :set_day(hire.person(), hire, rng.below(4), shift)
    31 => :set_day(person, hire, rng.below(4), none)
    32..=34 => :transfer(hire, random_terms(edit rng))
    35 => :start_again(hire)
    36..=38 => :set_technician(person, rng.below(3) == 0)
    39..=43 => {
      minutes = pick<Logged>(edit rng, [0, 10, 150])
      :correct(hire, id, minutes, pick<DaysBack>(edit rng, [-1, 0, 1, 1, 2, 60, 61]))
    }
    44..=49 => :move(hire, pick(edit rng, PositionField.all))
    else => :wait(1 + rng.below(40))
  }
}

// Generated lists of actions are short and sparse, and seldom reach a tie or a part-done task.
test "the server agrees with the model over long, busy runs" {
  set_time_limit(5m)
  var rng = random.new(u64(each(0..8)))
  with_server(() => {
    var both = Pair()
    for _ in 0..200 {
      both.act(random_action(edit rng))
      both.expect_same()
    }
  })
}

// These runs are short, since old work soon holds every name.
test "the server agrees with the model as names change" {
  set_time_limit(5m)
  var rng = random.new(u64(each(0..12)))
  with_server(() => {
    var both = Pair()
    for id in model.Id.all {
      both.act(:describe(id, model.Task { ..random_task(edit rng), after: [] }, false))
    }

    for _ in 0..30 {
      hire = pick(edit rng, Newcomer.all)
      both.act(match rng.below(4) {
        0 => :finish_open(hire)
        1 => :transfer(hire, both.plain.of(pick(edit rng, model.hires)).terms)
        else => random_action(edit rng)
      })

      both.act(:rename(random_rename(edit rng)))
      both.expect_same()
    }
  })
}
