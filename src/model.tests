// A slow, plain version of the service for one hire, which calls none of the real code.

// With so few of each thing, generated steps often meet.
pub type Id = a | b | c | d | e
pub type Job = nurse | porter
pub type Site = leeds | york
pub type Person = ann | max | tess
pub type Minutes = Int where 1 <= it <= 150
pub type Due = Int where -1 <= it <= 2

pub data Group { job: Job?, site: Site? }
pub type Groups = List<Group> where it.size <= 2
pub type Ids = List<Id> where it.size <= 2
pub data Task { minutes: Minutes, after: Ids, audience: Groups, responsible: Person, due: Due? }

data Effort { task: Id, day: Int, minutes: Int, is_finish: Bool }

// Days are counted from a Monday, and the hire has 120 minutes on each weekday.
pub type Model {
  tasks: Map<Id, Task> = Map(),
  efforts: List<Effort> = [],
  pub job: Job = :nurse,
  pub site: Site = :leeds,
  pub start: Int = 0,
  pub today: Int = 0,
}

pub fn Model.new() -> Model { Model {} }

fn Model.task(self, id: Id) -> Task { @tasks.get(id) else panic("there's no such task") }

fn Model.waits_for(self, id: Id, other: Id) -> Bool {
  id == other or @task(id).after.any(before => @waits_for(before, other))
}

// Returns whether the task was accepted.
pub fn Model.describe(edit self, id: Id, task: Task) -> Bool {
  if task.after.any(before => not @tasks.has(before) or @waits_for(before, id)) { return false }
  @tasks[id] = task
  true
}

pub fn Model.path(self) -> List<Id> {
  meant = @tasks.keys().filter(id => @task(id).audience.any(group => {
    (group.job else @job) == @job and (group.site else @site) == @site
  }))

  Id.all.filter(id => meant.any(goal => @waits_for(goal, id)))
}

pub fn Model.is_finished(self, id: Id) -> Bool {
  @efforts.any(it => it.task == id and it.is_finish)
}

fn Model.left(self) -> List<Id> { @path().filter(id => not @is_finished(id)) }

pub fn Model.open_for(self, person: Person) -> List<Id> {
  @left().filter(id => {
    @task(id).responsible == person and @task(id).after.all(before => @is_finished(before))
  })
}

fn Model.minutes_left(self, id: Id) -> Int {
  max(@task(id).minutes - @efforts.filter(it => it.task == id).sum(it => it.minutes), 1)
}

// Returns whether the task is now finished by a request of this person's.
pub fn Model.finish(edit self, person: Person, id: Id) -> Bool {
  if not @path().has(id) or @task(id).responsible != person { return false }
  if @is_finished(id) { return true }
  if not @open_for(person).has(id) { return false }
  minutes = if person == :ann { @minutes_left(id) } else { 0 }
  @efforts.push(Effort { task: id, day: @today, minutes, is_finish: true })
  true
}

pub fn Model.reopen(edit self, id: Id) -> Bool {
  if not @is_finished(id) { return false }
  if @tasks.any((other, task) => task.after.has(id) and @is_finished(other)) { return false }
  @efforts.retain(it => not (it.task == id and it.is_finish))
  true
}

pub fn Model.log(edit self, id: Id, minutes: Int) -> Bool {
  if not @open_for(:ann).has(id) { return false }
  today = @today
  @efforts.retain(it => not (it.task == id and it.day == today))
  @efforts.push(Effort { task: id, day: today, minutes, is_finish: false })
  true
}

fn Model.unblocks(self, id: Id) -> List<Id> { @left().filter(other => @task(other).after.has(id)) }

fn Model.deadline(self, id: Id) -> Int {
  own: Int = @task(id).due else 999
  min(own, @unblocks(id).map(other => @deadline(other)).min() else 999)
}

fn Model.behind(self, id: Id) -> Int {
  @unblocks(id).map(other => @task(other).minutes + @behind(other)).max() else 0
}

// Each task's id, and its minutes.
pub fn Model.plan(self) -> List<(Id, Int)> {
  var free = if @today >= @start and @today % 7 < 5 { 120 } else { 0 }, plan = List<(Id, Int)>()
  free -= @efforts.filter(it => it.day == @today).sum(it => it.minutes)
  for id in @open_for(:ann).sorted_by(id => (@deadline(id), -@behind(id), Int(id))) {
    minutes = if @task(id).minutes > 120 { min(@minutes_left(id), free) } else { @minutes_left(id) }
    if 0 < minutes <= free {
      plan.push((id, minutes))
      free -= minutes
    }
  }

  plan
}

// Lives through the days, with the hire following each plan, and others doing in the evening what
// was open in the morning. Returns the day on which nothing is left.
pub fn Model.ready_day(self) -> Int {
  var it = copy self
  while not it.left().is_empty() {
    (for_max, for_tess) = (it.open_for(:max), it.open_for(:tess))
    while not it.plan().is_empty() {
      for (id, minutes) in it.plan() {
        is_finish = minutes == it.minutes_left(id)
        it.efforts.push(Effort { task: id, day: it.today, minutes, is_finish })
      }
    }

    if it.today % 7 < 5 {
      for id in for_max { _ = it.finish(:max, id) }
      for id in for_tess { _ = it.finish(:tess, id) }
    }

    it.today += 1
  }

  path = it.path()
  finishes = it.efforts.filter(effort => effort.is_finish and path.has(effort.task))
  max(@start, finishes.map(effort => effort.day).max() else @start)
}
