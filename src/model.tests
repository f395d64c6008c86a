// A slow, plain version of the service for two hires, which calls none of the real code. Days and
// hours are counted from the start of Monday 2027-03-01.

// With so few of each thing, generated steps often meet.
pub type Id = a | b | c | d | e
pub type Job = nurse | porter | clerk
pub type Site = leeds | york | hull
pub type Contract = temp | permanent | agency
pub type Role = hire | manager | technician
pub type Minutes = Int where 1 <= it <= 1_000
pub type Due = Int where -1 <= it <= 4
pub type Day = Int where 0 <= it <= 8

// Tess and Bo are technicians at first, so Bo has parts to do for Ann but none for himself.
pub type Person = ann | bo | max | tess
pub const hires: List<Person> = [:ann, :bo]

pub table Shift | minutes: Int {
  full          | 120
  off           | 0
  short         | 30
  half          | 60
}

pub table Zone | real_name: Str       | offset: Int {
  utc          | "UTC"                | 0
  kiritimati   | "Pacific/Kiritimati" | 14
  honolulu     | "Pacific/Honolulu"   | -10
  new_york     | "America/New_York"   | -5
}

// New York's clocks go forward at 07:00 UTC on 14 March.
fn Zone.day_at(self, hour: Int) -> Int {
  daylight = if self == :new_york and hour >= 13 * 24 + 7 { 1 } else { 0 }
  (hour + @offset + daylight).floor_div(24)
}

pub data Group { job: Job?, site: Site?, contract: Contract? }
pub type Groups = List<Group> where it.size <= 2
pub type Ids = List<Id> where it.size <= 2
pub data OncePer { job: Bool, site: Bool, contract: Bool }

pub data Task {
  minutes: Minutes,
  after: Ids,
  audience: Groups,
  responsible: Role,
  due: Due?,
  once_per: OncePer,
}

pub data Terms {
  job: Job = :nurse,
  site: Site = :leeds,
  contract: Contract = :temp,
  start: Day = 0,
  manager: Person = :max,
  week: [Shift; 7] = [:full, :full, :full, :full, :full, :off, :off],
  zone: Zone = :utc,
}

// `terms` are the hire's when it was recorded. `by` is none in a projection.
pub data Effort { task: Id, day: Int, minutes: Int, is_finish: Bool, terms: Terms, by: Person? }

// One hire, with the tasks and the date as they are for them.
pub type Onboarding {
  pub tasks: Map<Id, Task> = Map(),
  pub terms: Terms = Terms {},
  pub special_days: Map<Int, Shift> = Map(),
  pub today: Int = 0,
  efforts: List<Effort> = [],
  pub restarts: Map<Id, Int> = Map(),
}

pub fn Onboarding.new() -> Onboarding { Onboarding {} }

pub fn Onboarding.task(self, id: Id) -> Task { task_in(@tasks, id) }

fn task_in(tasks: Map<Id, Task>, id: Id) -> Task {
  tasks.get(id) else panic("there's no such task")
}

pub fn waits_for(tasks: Map<Id, Task>, id: Id, other: Id) -> Bool {
  id == other or task_in(tasks, id).after.any(before => waits_for(tasks, before, other))
}

pub fn Onboarding.path(self) -> List<Id> {
  Terms { job, site, contract, .. } = @terms
  meant = @tasks.keys().filter(id => @task(id).audience.any(group => {
    (group.job else job, group.site else site, group.contract else contract)
      == (job, site, contract)
  }))

  Id.all.filter(id => meant.any(goal => waits_for(@tasks, goal, id)))
}

// Whether the effort would apply to a hire with these terms.
fn Onboarding.applies(self, effort: Effort, terms: Terms) -> Bool {
  once_per = @task(effort.task).once_per
  if once_per.job and effort.terms.job != terms.job { return false }
  if once_per.site and effort.terms.site != terms.site { return false }
  not once_per.contract or effort.terms.contract == terms.contract
}

// The work on this task that applies now, in the order that it was recorded.
fn Onboarding.work_on(self, id: Id) -> List<Effort> {
  @efforts.filter(it => it.task == id and @applies(it, @terms))
}

pub fn Onboarding.finished(self, id: Id) -> Effort? { @work_on(id).last_where(it => it.is_finish) }

pub fn Onboarding.is_finished(self, id: Id) -> Bool { @finished(id) is not none }

pub fn Onboarding.earlier(self, id: Id) -> List<Effort> {
  @efforts.filter(it => it.task == id and it.is_finish and not @applies(it, @terms))
}

fn Onboarding.effort(self, task: Id, minutes: Int, is_finish: Bool, by: Person? = none) -> Effort {
  Effort { task, day: @today, minutes, is_finish, terms: @terms, by }
}

pub fn Onboarding.is_open(self, id: Id) -> Bool {
  not @is_finished(id) and @task(id).after.all(before => @is_finished(before))
}

fn Onboarding.left(self) -> List<Id> { @path().filter(id => not @is_finished(id)) }

fn Onboarding.unblocks(self, id: Id) -> List<Id> {
  @left().filter(other => @task(other).after.has(id))
}

pub fn Onboarding.due(self, id: Id) -> Int? {
  days = try @task(id).due
  restart = @restarts.get(id) else return @terms.start + days
  max(@terms.start + days, restart + if days < 0 { 0 } else { days })
}

pub fn Onboarding.deadline(self, id: Id) -> Int? {
  ([@due(id)] + @unblocks(id).map(other => @deadline(other))).filter_map(day => day).min()
}

fn Onboarding.behind(self, id: Id) -> Int {
  @unblocks(id).map(other => @task(other).minutes + @behind(other)).max() else 0
}

// The unfinished tasks, with the most urgent first.
pub fn Onboarding.agenda(self) -> List<Id> {
  @left().sorted_by(id => (@deadline(id) else 9_999, -@behind(id), Int(id)))
}

fn Onboarding.minutes_left(self, id: Id) -> Int {
  max(@task(id).minutes - @work_on(id).sum(it => it.minutes), 1)
}

// The days with some minutes logged for this task, and those minutes.
pub fn Onboarding.logged(self, id: Id) -> List<(Int, Int)> {
  logs = @work_on(id).filter(it => not it.is_finish and it.minutes > 0)
  Set.of(logs.map(it => it.day))
    .map(day => (day, logs.filter(it => it.day == day).sum(it => it.minutes)))
    .sorted()
}

pub fn Onboarding.available(self) -> Int {
  if @today < @terms.start { return 0 }
  (@special_days.get(@today) else @terms.week[@today.floor_mod(7)]).minutes
}

pub fn Onboarding.spent(self) -> Int {
  @efforts.filter(it => it.day == @today).sum(it => it.minutes)
}

pub data Slot { task: Id, minutes: Int, is_part: Bool }

pub fn Onboarding.plan(self) -> List<Slot> {
  var free = @available() - @spent(), plan = List<Slot>()
  if free <= 0 { return [] }

  for id in @agenda() {
    if @task(id).responsible != :hire or not @is_open(id) { continue }
    is_long = @terms.week.all(shift => shift.minutes < @task(id).minutes)
    minutes = if is_long { min(@minutes_left(id), free) } else { @minutes_left(id) }
    if 0 < minutes <= free {
      plan.push(Slot { task: id, minutes, is_part: minutes < @minutes_left(id) })
      free -= minutes
    }
  }

  plan
}

// A time when the hire was free to work: the tasks that were open, and any that they finished.
data Turn { open: List<Id>, finished: Id? }

// What happened as the days were lived through. `finishes` is in order.
data Diary { turns: List<Turn> = [], finishes: List<Id> = [] }

fn Onboarding.open(self) -> List<Id> { @left().filter(id => @is_open(id)) }

// The chain that ends with the prerequisite of this task that was finished last.
fn Onboarding.chain_before(self, diary: Diary, id: Id) -> List<Id> {
  @chain_to(diary, diary.finishes.last_where(done => @task(id).after.has(done)) else return [])
}

fn Onboarding.chain_to(self, diary: Diary, id: Id) -> List<Id> {
  if @task(id).responsible != :hire { return @chain_before(diary, id) + [id] }

  end = diary.turns.find_where(turn => turn.finished == id) else panic("the hire finished it")
  turns = diary.turns[..end + 1]
  agenda = @agenda()
  pressing = agenda[..(agenda.find(id) else panic("it was unfinished")) + 1].filter(
    other => turns.any(turn => turn.finished == other)
  )

  waited = turns.find_last_where(turn => not pressing.any(other => turn.open.has(other)))
  last_wait = waited else return turns.filter_map(turn => turn.finished)
  run = turns[last_wait + 1..]
  first = pressing.first_where(other => run[0].open.has(other)) else panic("the wait had ended")
  @chain_before(diary, first) + run.filter_map(turn => turn.finished)
}

fn Onboarding.is_colleagues(self, id: Id) -> Bool { @task(id).responsible != :hire }

// Whether an unfinished task is one of the three kinds that tie with the chain.
fn Onboarding.is_tie(self, chain: [Id], days: Map<Id, Int>, id: Id) -> Bool {
  last = chain.last() else return false
  ends_with_it = @is_colleagues(id) and days[id] == days[last]
  is_beside_a_link = @is_colleagues(id) and chain.any(link => {
    @is_colleagues(link)
      and days[link] == days[id]
      and chain.any(later => @task(later).after.has(link) and @task(later).after.has(id))
  })

  ends_with_it or is_beside_a_link or @unblocks(id).any(later => {
    @is_colleagues(later)
      and (chain.has(later) or @is_tie(chain, days, later))
      and not @task(later).after.any(other => not @is_finished(other) and days[other] > days[id])
  })
}

pub data Outlook {
  ready_day: Int,
  finish_days: Map<Id, Int>,
  held_up_by: List<Id>,
  also_held_up_by: List<Id>,
  waits_for_start: Bool,
}

// Lives through the days. The hire asks for a plan after each task, and on a weekday's evening the
// others give eight hours to each task that was open in the morning.
pub fn Onboarding.outlook(self) -> Outlook {
  var it = copy self, given = Map<Id, Int>(), diary = Diary {}
  while not it.left().is_empty() {
    for_others = it.agenda().filter(id => it.task(id).responsible != :hire and it.is_open(id))
    while it.plan().first() is some(Slot { task, minutes, is_part }) {
      diary.turns.push(Turn { open: it.open(), finished: if is_part { none } else { task } })
      it.efforts.push(it.effort(task, minutes, is_finish: not is_part))
      if not is_part { diary.finishes.push(task) }
    }

    if it.spent() < it.available() { diary.turns.push(Turn { open: it.open(), finished: none }) }
    for task in for_others {
      if it.today.floor_mod(7) < 5 { given.get_or_insert(task, 0) += 480 }
      if (given.get(task) else 0) >= it.minutes_left(task) {
        it.efforts.push(it.effort(task, 0, is_finish: true))
        diary.finishes.push(task)
      }
    }

    it.today += 1
  }

  finishes = @path().filter_map(id => it.finished(id))
  finish_days = Map.of(finishes, effort => (effort.task, effort.day))
  held_up_by = match diary.finishes.last() {
    some(last) if finish_days[last] >= @terms.start => @chain_to(diary, last)
    else => []
  }

  Outlook {
    ready_day: max(@terms.start, finish_days.values().max() else 0),
    finish_days,
    held_up_by,
    also_held_up_by: @left()
      .filter(id => not held_up_by.has(id) and @is_tie(held_up_by, finish_days, id))
      .sorted_by(id => (finish_days[id], id.name)),
    waits_for_start: @today < @terms.start
      and held_up_by.first_items(1).all(id => @task(id).responsible == :hire),
  }
}

// Each method that changes this returns whether the service should accept the request.
pub type Model {
  tasks: Map<Id, Task> = Map(),
  onboardings: Map<Person, Onboarding> = Map(),
  technicians: List<Person> = [:tess, :bo],
  hour: Int = 9,
}

pub fn Model.new() -> Model {
  Model { onboardings: Map.of(hires, hire => (hire, Onboarding())) }
}

pub fn Model.of(self, hire: Person) -> Onboarding {
  saved = @onboardings[hire]
  Onboarding { ..saved, tasks: @tasks, today: saved.terms.zone.day_at(@hour) }
}

pub fn Model.wait(edit self, hours: Int) { @hour += hours }

pub fn Model.describe(edit self, id: Id, task: Task, restore: Bool = false) -> Bool {
  has_work = @onboardings.any((_, it) => {
    it.efforts.any(effort => effort.task == id and (effort.is_finish or effort.minutes > 0))
  })

  if not @tasks.has(id) and has_work and not restore { return false }
  if task.after.any(before => not @tasks.has(before) or waits_for(@tasks, before, id)) {
    return false
  }

  @tasks[id] = task
  true
}

pub fn Model.delete(edit self, id: Id) -> Bool {
  if @tasks.any((_, task) => task.after.has(id)) { return false }
  @tasks.swap_remove(id) is not none
}

pub fn Model.transfer(edit self, hire: Person, terms: Terms) -> Bool {
  if terms.manager == hire or terms.week.all(shift => shift == :off) { return false }
  before = @of(hire)
  @onboardings[hire].terms = terms
  after = @of(hire)
  for id in after.path() {
    OncePer { job, site, contract } = after.task(id).once_per
    if not before.path().has(id)
        or (job and terms.job != before.terms.job)
        or (site and terms.site != before.terms.site)
        or (contract and terms.contract != before.terms.contract) {
      @onboardings[hire].restarts[id] = after.today
    }
  }

  true
}

// Each case has the old name and the new one.
pub type Rename = job(Job, Job) | site(Site, Site) | contract(Contract, Contract)

fn Rename.reversed(self) -> Rename {
  match self {
    :job(from, to) => :job(to, from)
    :site(from, to) => :site(to, from)
    :contract(from, to) => :contract(to, from)
  }
}

fn Terms.rename(edit self, rename: Rename) {
  match rename {
    :job(from, to) => if @job == from { @job = to }
    :site(from, to) => if @site == from { @site = to }
    :contract(from, to) => if @contract == from { @contract = to }
  }
}

fn Group.rename(edit self, rename: Rename) {
  match rename {
    :job(from, to) => if @job == from { @job = to }
    :site(from, to) => if @site == from { @site = to }
    :contract(from, to) => if @contract == from { @contract = to }
  }
}

// Rewrites every mention of the old name.
fn Model.renamed(self, rename: Rename) -> Model {
  var it = copy self
  for _, edit task in it.tasks {
    for edit group in task.audience { group.rename(rename) }
  }

  for _, edit onboarding in it.onboardings {
    onboarding.terms.rename(rename)
    for edit effort in onboarding.efforts {
      if effort.is_finish or effort.minutes > 0 { effort.terms.rename(rename) }
    }
  }

  it
}

// A name is in use if rewriting it would change something.
pub fn Model.rename(edit self, rename: Rename) -> Bool {
  if @renamed(rename) == self or @renamed(rename.reversed()) != self { return false }
  self = @renamed(rename)
  true
}

pub fn Model.start_again(edit self, hire: Person) { @onboardings[hire] = Onboarding() }

pub fn Model.set_technician(edit self, person: Person, is_technician: Bool) {
  @technicians.retain(other => other != person)
  if is_technician { @technicians.push(person) }
}

pub fn Model.team_is_empty(self, id: Id) -> Bool {
  task_in(@tasks, id).responsible == :technician and @technicians.is_empty()
}

// Nobody in the model is disabled.
pub fn Model.nobody_can_do(self, hire: Person) -> List<Id> {
  @of(hire).left().filter(id => not Person.all.any(person => @is_responsible(person, hire, id)))
}

pub fn Model.may_see(self, person: Person, hire: Person) -> Bool {
  person == hire or person == @onboardings[hire].terms.manager
}

pub fn Model.set_day(edit self, person: Person, hire: Person, day: Int, shift: Shift?) -> Bool {
  if not @may_see(person, hire) { return false }
  edit days = @onboardings[hire].special_days
  if shift is some(special) { days[day] = special } else { _ = days.swap_remove(day) }
  true
}

pub fn Model.is_responsible(self, person: Person, hire: Person, id: Id) -> Bool {
  match @tasks.get(id)?.responsible {
    some(:hire) => person == hire
    some(:manager) => person == @onboardings[hire].terms.manager
    some(:technician) => @technicians.has(person) and person != hire
    none => false
  }
}

pub fn Model.finish(edit self, person: Person, hire: Person, id: Id) -> Bool {
  it = @of(hire)
  if not it.path().has(id) or not @is_responsible(person, hire, id) { return false }
  if not it.is_open(id) { return it.is_finished(id) }
  minutes = if person == hire { it.minutes_left(id) } else { 0 }
  @onboardings[hire].efforts.push(it.effort(id, minutes, is_finish: true, by: person))
  true
}

// `person` is none for personnel.
pub fn Model.reopen(edit self, person: Person?, hire: Person, id: Id) -> Bool {
  it = @of(hire)
  if not @tasks.has(id) or not it.is_finished(id) { return false }
  if person is some(caller) and not @is_responsible(caller, hire, id) { return false }
  removed = it.work_on(id).filter(effort => effort.is_finish)
  for other, task in @tasks {
    later = it.finished(other) else continue
    if task.after.has(id) and removed.any(effort => it.applies(effort, later.terms)) {
      return false
    }
  }

  @onboardings[hire].efforts.retain(effort => not removed.has(effort))
  true
}

pub fn Model.log(edit self, hire: Person, id: Id, minutes: Int, days_back: Int) -> Bool {
  if days_back < 0 or days_back > 60 { return false }

  it = @of(hire)
  if not it.path().has(id) or not @is_responsible(hire, hire, id) or not it.is_open(id) {
    return false
  }

  edit efforts = @onboardings[hire].efforts
  day = it.today - days_back
  efforts.retain(effort => not (it.work_on(id).has(effort) and effort.day == day))
  efforts.push(Effort { ..it.effort(id, minutes, is_finish: false, by: hire), day })
  true
}

pub data Part { hire: Person, task: Id, needed_by: Int? }

// A manager's or a technician's open parts. Those with no deadline come last, by start date.
pub fn Model.queue(self, person: Person) -> List<Part> {
  parts = hires.filter(hire => hire != person).flat_map(hire => {
    it = @of(hire)
    it.agenda()
      .filter(id => it.is_open(id) and @is_responsible(person, hire, id))
      .map(task => Part { hire, task, needed_by: it.deadline(task) })
  })

  parts.sorted_by(part => part.needed_by else (9_999 + @onboardings[part.hire].terms.start))
}
