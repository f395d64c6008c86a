// The routes go by the catalog, and the rules by the saved tasks. This shows that they agree.
part of state

// Whether the catalog has just the saved tasks, and this is one of its entries.
pub spec fn State.is_listed_in(self, catalog: Catalog, entry: Entry) -> Bool {
  (every other in catalog.entries { identical(@tasks.row(other.id), some(other.task)) })
    and (every id: Name {
      if @tasks.row(id) is not none { catalog.place_of(id) is not none }
    })
    and catalog.place_of(entry.id) is some(at)
    and identical(catalog.entries[at], entry)
}

pub proof fn agrees_on_finishing(state: State, catalog: Catalog, hire: Hire, entry: Entry) {
  require state.is_listed_in(catalog, entry)

  claim if not hire.has_finished(entry) { state.finish_of(hire, entry.id) is none }
  claim if hire.work.has_prerequisites(catalog, entry, hire.terms.position()) {
    every id in entry.task.prerequisites { state.finish_of(hire, id) is not none }
  }
}

pub proof fn agrees_on_taking_back(state: State, catalog: Catalog, hire: Hire, entry: Entry) {
  require state.is_listed_in(catalog, entry)

  spec here = hire.terms.position()
  claim if state.rests_on(hire, entry.id) {
    any later in catalog.entries {
      later.task.prerequisites.has(entry.id)
        and hire.work.last_applying_finish(later.id, later.task, here) is some(finish)
        and entry.task.carries_over(here, finish.position)
    }
  }
}
