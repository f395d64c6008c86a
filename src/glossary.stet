// What each job, site and contract is called. Terms, audiences and work are saved with keys, which
// never change, and requests and replies have names. So a rename saves one row, where rewriting
// every hire and their work would be far more than one change to the store can hold.
import server/store
import ./catalog { Group, Task }
import ./hires { Terms }
import ./names { Name }

// Pairs each key of one field with one name. A key that isn't listed is its own name.
pub type Labels { names: Map<Name, Name> = Map(), keys: Map<Name, Name> = Map() }
  claim every key, name in @names { @keys.get(name) == key and @keys.has(key) }
  claim every name, key in @keys { @names.get(key) == name and @names.has(name) }

pub Labels is store.Row, Equal

pub fn Labels.new() -> Labels { Labels {} }

pub fn Labels.name_of(self, key: Name) -> Name { @names.get(key) else key }

pub fn Labels.key_of(self, name: Name) -> Name {
  // That key has the name, and no other does.
  claim every key: Name { (@name_of(key) == name) == (key == result) }

  @keys.get(name) else name
}

// Gives each name the other's key. If nothing is saved under the key of `to`, that renames `from`,
// and leaves it with an unused key for whatever is given that name next.
pub fn Labels.swap(edit self, from: Name, to: Name) {
  claim every key: Name {
    was = (old self).name_of(key)
    @name_of(key) == if was == from { to } else if was == to { from } else { was }
  }

  (renamed, unused) = (@key_of(from), @key_of(to))
  @names[renamed] = to
  @keys[to] = renamed
  @names[unused] = from
  @keys[from] = unused
}

pub data Glossary { job: Frozen<Labels>, site: Frozen<Labels>, contract: Frozen<Labels> }

pub fn Glossary.shown_terms(self, saved: Terms) -> Terms {
  // So saving a hire's terms as they're shown never moves them.
  claim @saved_terms(result) == saved

  Terms {
    ..saved,
    job: @job.name_of(saved.job),
    site: @site.name_of(saved.site),
    contract: @contract.name_of(saved.contract),
  }
}

pub fn Glossary.saved_terms(self, shown: Terms) -> Terms {
  Terms {
    ..shown,
    job: @job.key_of(shown.job),
    site: @site.key_of(shown.site),
    contract: @contract.key_of(shown.contract),
  }
}

pub fn Glossary.shown_group(self, saved: Group) -> Group {
  Group {
    job: saved.job.map(key => @job.name_of(key)),
    site: saved.site.map(key => @site.name_of(key)),
    contract: saved.contract.map(key => @contract.name_of(key)),
  }
}

fn Glossary.saved_group(self, shown: Group) -> Group {
  Group {
    job: shown.job.map(name => @job.key_of(name)),
    site: shown.site.map(name => @site.key_of(name)),
    contract: shown.contract.map(name => @contract.key_of(name)),
  }
}

pub fn Glossary.shown_task(self, saved: Task) -> Task {
  Task { ..saved, audience: saved.audience.map(group => @shown_group(group)) }
}

pub fn Glossary.saved_task(self, shown: Task) -> Task {
  Task { ..shown, audience: shown.audience.map(group => @saved_group(group)) }
}
