// The stored data. rules.stet has the rules that every change to it has to follow.
part rules, rule_lookups, proofs/rules

import server/saved_state { Tx }
import server/store
import ./access
import ./catalog { Catalog, Entry, PositionField, Task }
import ./glossary { Glossary, Labels }
import ./hires { Hire }
import ./names { Name }
import ./progress { Finish }

// The role of personnel staff. Everyone else has role 0.
pub const personnel_role = 1

pub type Teams = List<Name> where it.size <= 50

// A technician is anyone on a team, and a manager is anyone whom a hire has as theirs.
pub data Person {
  name: Text,
  teams: Teams = [],
  invited_by: Text? = none,  // Who issued their latest code, and so may still know it.
}

pub data PersonIndexes { team: store.Index<Name> }

pub PersonIndexes is store.Indexes<Text, Person> {
  fn add_keys(edit self, _id: Text, person: Person) {
    for team in person.teams { @team.add(team) }
  }
}

pub type State {
  // People and hires are kept by account id.
  pub people: store.Table<Text, Person, store.InMemory, PersonIndexes> = store.Table(),
  pub tasks: store.Table<Name, Frozen<Task>> = store.Table(),  // shared with each Catalog
  pub hires: store.Table<Text, Hire> = store.Table(),
  // What the keys in tasks and hires are called, for each field that has had a rename.
  pub labels: store.Table<Text, Frozen<Labels>> = store.Table(),
}

pub State is store.Tables

pub const database = saved_state.Database<State>.new()

pub fn State.name_of(self, id: Str) -> Text {
  @people.get(id)?.name else panic("nobody is ever removed from people")
}

pub fn State.teams_of(self, id: Str) -> List<Name> { @people.get(id)?.teams else [] }

pub fn State.labels_of(self, field: PositionField) -> Frozen<Labels> {
  @labels.get(field.name) else Frozen.of(Labels())
}

pub fn State.glossary(self) -> Glossary {
  Glossary(job: @labels_of(:job), site: @labels_of(:site), contract: @labels_of(:contract))
}

pub fn State.catalog(self) -> Catalog {
  // It has every saved task as it was saved, and no others.
  claim every entry in result.entries { identical(@tasks.row(entry.id), some(entry.task)) }
  claim every id: Name {
    if @tasks.row(id) is not none { result.place_of(id) is not none }
  }

  Catalog.of(@tasks.all().to_map()) catch _ { panic("the rules refuse a flawed catalog") }
}
