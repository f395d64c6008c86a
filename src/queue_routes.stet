// The route that shows managers and technicians what they can do now, for all of their hires.
import json { Json }
import time { Date }
import server/http { Request, SignedIn }
import server/verbs { Verbs }
import ./access
import ./agenda
import ./catalog { Catalog, Position }
import ./glossary { Glossary }
import ./names { Name }
import ./paging { PageSize }
import ./paths
import ./state { database, State }

pub fn add_routes(edit router: http.Router<Text>) {
  // This looks at every hire, so it may run past the usual CPU limit, behind other requests.
  router.with(http.Options { slow: :finish }, group => group.read("GET /work", list))
}

// A technician sees only this much of a hire.
data PartReply is Json {
  hire: Text,
  name: Text,
  site: Name,
  start: Date,
  task: Name,
  title: Text,
  details: Text,
  minutes: Int,
  needed_by: Date?,
}

data QueueReply is Json { work: List<PartReply>, total: Int }

type Skip = Int where 0 <= it <= 10_000
data Window is http.Query { skip: Skip = 0, limit: PageSize = 50 }

data Part { hire: Text, start: Date, at: Size, needed_by: Date? }

// Keeps the parts that are needed soonest. Those with no deadline follow, by the hire's start.
fn keep_most_urgent(edit parts: List<Part>, count: Size) {
  parts.sort_by(part => (part.needed_by is none, part.needed_by else part.start))
  parts.truncate(count)
}

fn reply_for(state: State, glossary: Glossary, catalog: Catalog, part: Part) -> PartReply {
  entry = catalog.entries[part.at]
  terms = state.hires.read(part.hire, hire => glossary.shown_terms(hire.terms))
    else panic("a part is found and shown in one read")
  PartReply {
    hire: part.hire,
    name: state.name_of(part.hire),
    site: terms.site,
    start: part.start,
    task: entry.id,
    title: entry.task.title,
    details: entry.task.details,
    minutes: entry.task.minutes,
    needed_by: part.needed_by,
  }
}

fn list(caller: SignedIn<Text>, request: Request, window: Window) -> QueueReply {
  database.read(request, state => {
    viewer = access.viewer_for(caller)
    (catalog, glossary) = (state.catalog(), state.glossary())
    wanted = window.skip + window.limit
    var parts = List<Part>(), total = 0
    var known_paths = Map<Position, List<Size>>()  // Most hires share a position with others.
    for row in state.hires.all() {
      invariant every _, path in known_paths { paths.is_in_catalog_order(catalog, path) }

      id = row.key()
      row.read(hire => {
        is_theirs = access.open_parts(state, viewer, catalog, id, hire)
        if not is_theirs.has(true) { return }

        position = hire.terms.position()
        path = known_paths.get_or_insert_by(position, () => paths.path_for(catalog, position))
        for step in agenda.steps_left_of(catalog, path, hire) {
          if not is_theirs[step.at] { continue }
          needed_by = step.deadline.map(deadline => hire.terms.date_of(deadline.day))
          parts.push(Part { hire: id, start: hire.terms.start, at: step.at, needed_by })
          total += 1
        }
      })

      if parts.size > 2 * wanted { keep_most_urgent(edit parts, wanted) }
    }

    keep_most_urgent(edit parts, wanted)
    shown = parts[min(window.skip, parts.size)..]
    QueueReply { work: shown.map(part => reply_for(state, glossary, catalog, part)), total }
  })
}
