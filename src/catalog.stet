// The onboarding tasks that personnel describe, and the order that their prerequisites put them in.
import graph
import ./names { Name, SavedKey }

pub type Title = Text
  where not it.is_blank() and it.char_count() <= 200, "must be 1 to 200 characters"

pub type Details = Text where it.size <= 4_000
pub type TaskMinutes = Int where 1 <= it <= 100_000
pub type Prerequisites = List<Name> where it.size <= 50
pub type Audience = List<Group> where it.size <= 50

// Calendar days from a hire's start date, which is day 0. Work may be due before it.
pub type DueDay = Int where -365 <= it <= 1_825

pub type Responsible = hire | manager | team(Name)

// What a hire's path is built from.
pub data Position { job: SavedKey, site: SavedKey, contract: SavedKey }

pub type PositionField = job | site | contract

pub fn Position.key(self, field: PositionField) -> read SavedKey {
  match field {
    :job => @job
    :site => @site
    :contract => @contract
  }
}

// The fields of a position that a task has to be done again for.
pub type OncePer = List<PositionField>
  where PositionField.all.all(field => it.count(other => other == field) <= 1),
    "can't name a field twice"

// The hires who match every field that's given. With none given, that's everyone.
pub data Group { job: SavedKey? = none, site: SavedKey? = none, contract: SavedKey? = none }

pub fn Group.includes(self, position: Position) -> Bool {
  // A hire is left out just if the group asks for something that they aren't.
  claim result
    != ((@job is some(job) and job != position.job)
      or (@site is some(site) and site != position.site)
      or (@contract is some(contract) and contract != position.contract))

  (@job is none or @job == position.job)
    and (@site is none or @site == position.site)
    and (@contract is none or @contract == position.contract)
}

pub data Task {
  title: Title,
  details: Details = "",
  minutes: TaskMinutes,
  prerequisites: Prerequisites = [],
  audience: Audience,
  responsible: Responsible,
  due_day: DueDay?,
  once_per: OncePer = [],
}

// Whether work on this task that was done in one position applies in another.
pub fn Task.carries_over(self, from: Position, to: Position) -> Bool {
  // It's left behind just if the task is once per something that differs.
  claim result
    != ((@once_per.has(:job) and from.job != to.job)
      or (@once_per.has(:site) and from.site != to.site)
      or (@once_per.has(:contract) and from.contract != to.contract))

  @once_per.all(field => match field {
    :job => from.job == to.job
    :site => from.site == to.site
    :contract => from.contract == to.contract
  })
}

pub fn Task.is_for(self, position: Position) -> Bool {
  // Any one group is enough, and an empty audience has nobody.
  claim result == any group in @audience {
    (group.job else position.job) == position.job
      and (group.site else position.site) == position.site
      and (group.contract else position.contract) == position.contract
  }

  @audience.any(group => group.includes(position))
}

// Whether a group of the audience asks for this job, site or contract.
pub fn Task.mentions(self, field: PositionField, key: SavedKey) -> Bool {
  @audience.any(group => match field {
    :job => group.job == key
    :site => group.site == key
    :contract => group.contract == key
  })
}

// `needs` has the place in the catalog of each of the task's prerequisites.
pub data Entry { id: Name, task: Frozen<Task>, needs: List<Size> }

// Every task, each after its prerequisites. So none of them can wait on itself, even indirectly.
pub type Catalog { pub readonly entries: List<Entry> = [], places: Map<Name, Size> = Map() }
  claim every at, entry in @entries { @places.get(entry.id) == at }
  claim every id, at in @places { at < @entries.size and @entries[at].id == id }
  claim every at, entry in @entries {
    entry.needs.size == entry.task.prerequisites.size and every k, need in entry.needs {
      need < at and @entries[need].id == entry.task.prerequisites[k]
    }
  }

pub type Flaw = unknown_prerequisite(task: Name, prerequisite: Name) | cycle(List<Name>)

pub fn Catalog.of(tasks: Map<Name, Frozen<Task>>) -> Catalog {
  // It has just the tasks that it was given, each under its own id.
  claim if succeeds {
    (every id, _ in tasks { result.places.has(id) })
      and every entry in result.entries { identical(tasks.get(entry.id), some(entry.task)) }
  }

  var edges = List<(Name, Name)>()
  for id, task in tasks {
    for prerequisite in task.prerequisites {
      if not tasks.has(prerequisite) { fail Flaw.unknown_prerequisite(id, prerequisite) }
      edges.push((id, prerequisite))
    }
  }

  order = match graph.dependency_order(tasks.keys(), edges) {
    :sorted(ids) => ids
    :cycle(ids) => fail Flaw.cycle(ids)
  }

  var catalog = Catalog {}
  for id in order {
    catalog.add(id, tasks.get(id) else panic("only these tasks were sorted"))
  }

  // The library's sort has no claims, and a task that it lost would be on nobody's path.
  if not tasks.all((id, _) => catalog.places.has(id)) { panic("every task is sorted") }
  catalog
}

fn Catalog.add(edit self, id: Name, task: Frozen<Task>) {
  if @places.has(id) { panic("a task is sorted only once") }
  needs = task.prerequisites.map(name => @places.get(name) else panic("prerequisites come first"))
  @places[id] = @entries.size
  @entries.push(Entry { id, task, needs })
}

pub fn Catalog.place_of(self, id: Name) -> Size? { @places.get(id) }

pub fn Catalog.ids_at(self, places: [Size]) -> List<Name> { places.map(at => @entries[at].id) }

// The tasks that have this one as a prerequisite.
pub fn Catalog.dependents_of(self, id: Name) -> List<Name> {
  @entries.filter_map(entry => if entry.task.prerequisites.has(id) { entry.id } else { none })
}
