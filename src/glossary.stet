// What each job, site and contract is called. Terms, audiences and work are saved with keys, which
// never change, and requests and replies have names. So a rename saves one row, where rewriting
// every hire and their work would be far more than one change to the store can hold.
import json { Json }
import server/store
import ./catalog {
  Details, DueDay, Group, OncePer, Position, Prerequisites, Responsible, Task, TaskMinutes, Title,
}
import ./hires { StartDate, Terms, Week }
import ./names { Name, SavedKey }

// Pairs each key of one field with one name. A key that isn't listed is spelled like its name.
pub type Labels { names: Map<SavedKey, Name> = Map(), keys: Map<Name, SavedKey> = Map() }
  claim every key, name in @names { @keys.get(name) == key and @keys.has(Name(Text(key))) }
  claim every name, key in @keys { @names.get(key) == name and @names.has(SavedKey(name)) }

pub Labels is store.Row, Equal

pub fn Labels.new() -> Labels { Labels {} }

pub fn Labels.name_of(self, key: SavedKey) -> Name { @names.get(key) else Name(Text(key)) }

pub fn Labels.key_of(self, name: Name) -> SavedKey {
  // That key has the name, and no other does.
  claim every key: SavedKey { (@name_of(key) == name) == (key == result) }

  @keys.get(name) else SavedKey(name)
}

// Gives each name the other's key. If nothing is saved under the key of `to`, that renames `from`,
// and leaves it with an unused key for whatever is given that name next.
pub fn Labels.swap(edit self, from: Name, to: Name) {
  claim every key: SavedKey {
    was = (old self).name_of(key)
    @name_of(key) == if was == from { to } else if was == to { from } else { was }
  }

  (renamed, unused) = (@key_of(from), @key_of(to))
  @names[renamed] = to
  @keys[to] = renamed
  @names[unused] = from
  @keys[from] = unused
}

// These are a Position, Terms, a Group and a Task as requests and replies have them, with names in
// place of keys.
pub data ShownPosition is Json { job: Name, site: Name, contract: Name }

pub data ShownTerms is Json {
  job: Name,
  site: Name,
  contract: Name,
  start: StartDate,
  manager: Text,
  week: Week,
  time_zone: Text = "UTC",
}

pub data ShownGroup is Json { job: Name? = none, site: Name? = none, contract: Name? = none }
pub type ShownAudience = List<ShownGroup> where it.size <= 50

pub data ShownTask is Json {
  title: Title,
  details: Details = "",
  minutes: TaskMinutes,
  prerequisites: Prerequisites = [],
  audience: ShownAudience,
  responsible: Responsible,
  due_day: DueDay?,
  once_per: OncePer = [],
}

// Turns what's saved into what's shown, and back. Each method takes its record apart, so that a new
// field won't compile until it's passed on.
pub type Glossary { job: Frozen<Labels>, site: Frozen<Labels>, contract: Frozen<Labels> }

pub fn Glossary.new(
  take job: Frozen<Labels>,
  take site: Frozen<Labels>,
  take contract: Frozen<Labels>,
) -> Glossary {
  Glossary { job, site, contract }
}

pub fn Glossary.shown_position(self, saved: Position) -> ShownPosition {
  Position { job, site, contract } = saved
  ShownPosition {
    job: @job.name_of(job),
    site: @site.name_of(site),
    contract: @contract.name_of(contract),
  }
}

pub fn Glossary.shown_terms(self, saved: Terms) -> ShownTerms {
  // So saving a hire's terms as they're shown never moves them.
  claim @saved_terms(result) == saved

  Terms { job, site, contract, start, manager, week, time_zone } = saved
  ShownTerms {
    job: @job.name_of(job),
    site: @site.name_of(site),
    contract: @contract.name_of(contract),
    start,
    manager,
    week,
    time_zone,
  }
}

pub fn Glossary.saved_terms(self, shown: ShownTerms) -> Terms {
  ShownTerms { job, site, contract, start, manager, week, time_zone } = shown
  Terms {
    job: @job.key_of(job),
    site: @site.key_of(site),
    contract: @contract.key_of(contract),
    start,
    manager,
    week,
    time_zone,
  }
}

pub fn Glossary.shown_group(self, saved: Group) -> ShownGroup {
  Group { job, site, contract } = saved
  ShownGroup {
    job: job.map(key => @job.name_of(key)),
    site: site.map(key => @site.name_of(key)),
    contract: contract.map(key => @contract.name_of(key)),
  }
}

fn Glossary.saved_group(self, shown: ShownGroup) -> Group {
  ShownGroup { job, site, contract } = shown
  Group {
    job: job.map(name => @job.key_of(name)),
    site: site.map(name => @site.key_of(name)),
    contract: contract.map(name => @contract.key_of(name)),
  }
}

pub fn Glossary.shown_task(self, saved: Task) -> ShownTask {
  Task { title, details, minutes, prerequisites, audience, responsible, due_day, once_per } = saved
  ShownTask {
    title,
    details,
    minutes,
    prerequisites,
    audience: audience.map(group => @shown_group(group)),
    responsible,
    due_day,
    once_per,
  }
}

pub fn Glossary.saved_task(self, shown: ShownTask) -> Task {
  ShownTask { title, details, minutes, prerequisites, audience, responsible, due_day, once_per } =
    shown
  Task {
    title,
    details,
    minutes,
    prerequisites,
    audience: audience.map(group => @saved_group(group)),
    responsible,
    due_day,
    once_per,
  }
}
