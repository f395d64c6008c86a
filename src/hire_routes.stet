// The routes that start, show, change and end a hire's onboarding, and set their special days.
import error
import format
import json { Json }
import time { Date }
import tzdata
import server/http { Created, Reply, Request, Response, SignedIn, Staff }
import server/members { Members }
import server/saved_state
import server/verbs { Verbs }
import ./access { Viewer }
import ./glossary { ShownTerms }
import ./hires { DayMinutes, Hire, Terms }
import ./names { Name }
import ./outlook
import ./paging { Wanted }
import ./paths
import ./queries { Transferring }
import ./refusals
import ./staffing { standing_of }
import ./state { database, State }

const max_hires = 10_000
const max_special_days = 1_000

pub fn add_routes(edit router: http.Router<Text>) {
  // This projects a page of hires, so it may run past the usual CPU limit, behind other requests.
  router.with(http.Options { slow: :finish }, group => group.read("GET /hires", list))

  router.read("GET /hires/:id", show)
  router.write("POST /hires", create)
  router.write("PATCH /hires/:id", transfer)
  router.write("DELETE /hires/:id", delete)
  router.write("PUT /hires/:id/days/:day", set_day)
  router.write("DELETE /hires/:id/days/:day", clear_day)
}

data HireReply is Json {
  id: Text,
  name: Text,
  terms: format.Flat<ShownTerms>,
  special_days: Map<Date, DayMinutes>,
}

fn reply_for(state: State, id: Str, hire: Hire) -> HireReply {
  HireReply {
    id,
    name: state.name_of(id),
    terms: format.Flat(state.glossary().shown_terms(hire.terms)),
    special_days: hire.special_days,
  }
}

data ListedHire is Json { hire: format.Flat<HireReply>, ready_on: Date? }
data HiresReply { hires: List<ListedHire>, next: Text? }
HiresReply is Json { writes_null = true }

fn list(caller: SignedIn<Text>, request: Request, wanted: Wanted) -> HiresReply {
  now = Clock.now()
  database.read(request, state => {
    viewer = access.viewer_for(caller)
    catalog = state.catalog()
    page = state.hires.all().page(wanted.from, wanted.limit, (id, hire) => {
      if not viewer.may_see(id, hire) { return none }
      ready_on = outlook.outlook_for(catalog, hire, hire.terms.date_at(now)).ready_on
      ListedHire { hire: format.Flat(reply_for(state, id, hire)), ready_on }
    })

    HiresReply { hires: page.items, next: page.next }
  })
}

fn show(caller: SignedIn<Text>, id: Str) -> HireReply {
  state = database.state()
  reply_for(state, id, access.hire(state, access.viewer_for(caller), id))
}

fn check_terms(accounts: Members, id: Str, terms: Terms) {
  if terms.manager == id { fail refusals.bad_field("manager", "can't be the hire") }
  if standing_of(accounts, terms.manager) != :enabled {
    fail refusals.bad_field("manager", "must be someone who has access")
  }

  if terms.week.longest_day() == 0 { fail refusals.bad_field("week", "must have some minutes") }
  if tzdata.load(terms.time_zone) is none {
    fail refusals.bad_field("time_zone", "must be a zone's name, such as Europe/Berlin")
  }
}

data NewHire is Json { id: Text, terms: format.Flat<ShownTerms> }

fn create(staff: Staff<Text>, request: Request, new: NewHire) -> Response {
  database.write(request, staff, (state, tx) => {
    hire = Hire { terms: state.glossary().saved_terms(new.terms.value) }
    if standing_of(tx.members, new.id) != :enabled {
      fail refusals.bad_field("id", "must be someone who has access")
    }

    check_terms(tx.members, new.id, hire.terms)
    if state.hires.has(new.id) {
      fail error.conflict("they're already a hire", code: "already_hired")
    }

    if state.hires.size() >= max_hires {
      fail error.conflict("there can be at most {max_hires} hires", code: "too_many_hires")
    }

    state.hires.insert(new.id, hire)
    Created(reply_for(state, new.id, hire)).respond()
  })
}

// `added` and `dropped` are the tasks that joined and left the path. Of those on the new one,
// `kept` are finished, and `redo` were finished and no longer are.
data TransferReply is Json {
  hire: format.Flat<HireReply>,
  added: List<Name>,
  dropped: List<Name>,
  kept: List<Name>,
  redo: List<Name>,
  ready_on: Date?,
}

// Returns the hire as a transfer would leave them, and the reply to it.
fn work_out_transfer(
  state: State,
  accounts: Members,
  viewer: Viewer,
  id: Str,
  patch: http.Patch<ShownTerms>,
  now: Moment,
) -> (Hire, Response) {
  var hire = access.hire(state, viewer, id)
  (catalog, from) = (state.catalog(), hire.terms.position())
  glossary = state.glossary()
  terms = glossary.saved_terms(patch.applied_to(glossary.shown_terms(hire.terms)))
  check_terms(accounts, id, terms)
  hire.transfer(catalog, terms, now)

  to = terms.position()
  (old_path, new_path) = (paths.path_for(catalog, from), paths.path_for(catalog, to))
  kept = new_path.filter(at => hire.work.is_finished(catalog.entries[at], to))
  redo =
    paths.difference(new_path, kept).filter(at => hire.work.is_finished(catalog.entries[at], from))
  reply = TransferReply {
    hire: format.Flat(reply_for(state, id, hire)),
    added: catalog.ids_at(paths.difference(new_path, old_path)),
    dropped: catalog.ids_at(paths.difference(old_path, new_path)),
    kept: catalog.ids_at(kept),
    redo: catalog.ids_at(redo).sorted(),
    ready_on: outlook.outlook_for(catalog, hire, terms.date_at(now)).ready_on,
  }

  (hire, http.json_of(200, reply))
}

fn transfer(
  staff: Staff<Text>,
  request: Request,
  id: Str,
  transferring: Transferring,
  patch: http.Patch<ShownTerms>,
) -> Response {
  // A preview changes nothing, as it only reads the store.
  claim if transferring.preview.is_on { saved_state.Database.write never called }
  claim never uses saved_state.Store except [
    saved_state.Database.write,
    saved_state.Database.read,
    saved_state.Database.members,
  ]

  if transferring.preview.is_on {
    (now, accounts, viewer) = (Clock.now(), database.members(), access.viewer_for_staff(staff))
    return database.read(
      request,
      state => work_out_transfer(state, accounts, viewer, id, patch, now).1,
    )
  }

  database.write(request, staff, (state, tx) => {
    (hire, reply) = work_out_transfer(state, tx.members, access.writer_for(tx), id, patch, tx.now)
    state.hires.put(id, hire)
    reply
  })
}

fn delete(staff: Staff<Text>, request: Request, id: Str) -> Response {
  database.write(request, staff, (state, _) => {
    if not state.hires.has(id) { fail error.not_found() }
    state.hires.remove(id)
    http.empty(204)
  })
}

data SpecialDay is Json { minutes: DayMinutes }

fn set_day(
  caller: SignedIn<Text>,
  request: Request,
  id: Str,
  day: Date,
  special: SpecialDay,
) -> Response {
  database.write(request, caller, (state, tx) => {
    var hire = access.hire(state, access.writer_for(tx), id)
    hire.special_days[day] = special.minutes
    if hire.special_days.size > max_special_days {
      fail error.conflict(
        "a hire has at most {max_special_days} special days",
        code: "too_many_days",
      )
    }

    state.hires.put(id, hire)
    http.empty(204)
  })
}

fn clear_day(caller: SignedIn<Text>, request: Request, id: Str, day: Date) -> Response {
  database.write(request, caller, (state, tx) => {
    var hire = access.hire(state, access.writer_for(tx), id)
    hire.special_days.retain((special, _) => special != day)
    state.hires.put(id, hire)
    http.empty(204)
  })
}
