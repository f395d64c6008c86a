// A new hire: the terms of their job, and the time that they have for onboarding.
import json { Json }
import time { Date }
import tzdata
import server/store
import ./catalog { Catalog, Entry, Position, PositionField }
import ./names { Name, SavedKey }
import ./paths
import ./progress { HireV1, Work }

pub type DayMinutes = Int where 0 <= it <= 1_440

// The range leaves room to count years of onboarding from any start.
pub type StartDate = Date where 1900 <= it.year <= 2999, "must be in the years 1900 to 2999"

// When a task is due for one hire, in calendar days from their start date. A move may have been on
// any date, so it can be far more than the task's own `due_day`.
pub type DaysIn = Int where -365 <= it <= 3_000_000

// The minutes that a hire usually has on each day of the week.
pub data Week is Json {
  mon: DayMinutes = 0,
  tue: DayMinutes = 0,
  wed: DayMinutes = 0,
  thu: DayMinutes = 0,
  fri: DayMinutes = 0,
  sat: DayMinutes = 0,
  sun: DayMinutes = 0,
}

fn Week.days(self) -> [DayMinutes; 7] { [@mon, @tue, @wed, @thu, @fri, @sat, @sun] }

pub fn Week.longest_day(self) -> DayMinutes {
  claim result == max(max(max(@mon, @tue), max(@wed, @thu)), max(max(@fri, @sat), @sun))

  @days().max() else panic("a week has days")
}

// All that personnel set, and that a transfer may change.
pub data Terms {
  job: SavedKey,
  site: SavedKey,
  contract: SavedKey,
  start: StartDate,
  manager: Text,  // an account id
  week: Week,
  time_zone: Text = "UTC",
}

pub fn Terms.position(self) -> Position {
  claim result.job == @job and result.site == @site and result.contract == @contract

  Position { job: @job, site: @site, contract: @contract }
}

pub fn Terms.date_of(self, day: DaysIn) -> Date {
  @start.plus_days(day) else panic("a start date or a move's leaves room for any due day")
}

// The date where the hire works.
pub fn Terms.date_at(self, now: Moment) -> Date {
  zone = tzdata.load(@time_zone) else panic("a time zone is checked before it's saved")
  zone.to_local(now).date
}

pub data Hire {
  terms: Terms,
  special_days: Map<Date, DayMinutes> = Map(),  // Holidays and short days, in place of the week's.
  work: Work = Work.new(),
  restarts: Map<Name, Date> = Map(),  // When a move last restarted each task's clock.
}

pub Hire is store.Row {
  version = 2

  fn upgrade(take old: HireV1) -> Hire {
    work = old.work.done_in(old.terms.position())
    Hire { terms: old.terms, special_days: old.special_days, work }
  }
}

pub fn Hire.path_in(self, catalog: Catalog) -> List<Size> {
  // Other claims are stated in terms of this function, and so wouldn't notice a slip in it.
  claim identical(result, paths.path_for(catalog, @terms.position()))

  paths.path_for(catalog, @terms.position())
}

pub spec fn Hire.has_finished(self, entry: Entry) -> Bool {
  @work.has_finish(entry, @terms.position())
}

// Whether the hire is in this job, site or contract, or has work from it.
pub fn Hire.mentions(self, field: PositionField, key: SavedKey) -> Bool {
  @terms.position().key(field) == key or @work.mentions(field, key)
}

pub fn Hire.due_day(self, entry: Entry) -> DaysIn? {
  claim (result is none) == (entry.task.due_day is none)

  // It's the later of two dates if the task's clock was restarted, and otherwise the first.
  claim if result is some(due) and entry.task.due_day is some(days) {
    start = @terms.start.day_number()
    start + due == match @restarts.get(entry.id) {
      some(restart) => max(start + days, restart.day_number() + max(days, 0))
      none => start + days
    }
  }

  // So no task is already overdue on the day that a move restarts its clock.
  claim if result is some(due) and @restarts.get(entry.id) is some(restart) {
    @terms.start.day_number() + due >= restart.day_number()
  }

  days = try entry.task.due_day
  restart = @restarts.get(entry.id) else return days
  max(days, restart.day_number() - @terms.start.day_number() + max(days, 0))
}

pub fn Hire.due_date(self, entry: Entry) -> Date? {
  @due_day(entry).map(day => @terms.date_of(day))
}

// Gives the hire new terms. If that's a move, it restarts the clock of each task that it adds to
// the path, and of each one there that's once per something that changed.
pub fn Hire.transfer(edit self, catalog: Catalog, terms: Terms, now: Moment) {
  claim identical(self, Hire { ..old self, terms, restarts: @restarts })

  // Those clocks restart on the hire's date, and no others do.
  spec was = (old @terms).position()
  spec is_now = terms.position()
  claim if was == is_now { identical(@restarts, old @restarts) }
  claim every at, entry in catalog.entries {
    is_added = not paths.path_for(catalog, was).has(at)
    is_restarted = paths.path_for(catalog, is_now).has(at)
      and (is_added or not entry.task.carries_over(was, is_now))
    @restarts.get(entry.id)
      == if is_restarted { some(terms.date_at(now)) } else { (old @restarts).get(entry.id) }
  }

  (from, to) = (@terms.position(), terms.position())
  @terms = terms
  if from == to { return }

  (old_path, today) = (paths.path_for(catalog, from), terms.date_at(now))
  new_path = paths.path_for(catalog, to)
  for done, at in new_path {
    invariant every place, entry in catalog.entries {
      is_restarted = (any j in 0..done { new_path[j] == place })
        and (not old_path.has(place) or not entry.task.carries_over(from, to))
      @restarts.get(entry.id)
        == if is_restarted { some(today) } else { (old @restarts).get(entry.id) }
    }

    entry = catalog.entries[at]
    if not old_path.has(at) or not entry.task.carries_over(from, to) { @restarts[entry.id] = today }
  }
}

// The minutes that the hire was given for this day. The claims use this, so that they don't share a
// slip in `minutes_on`.
pub spec fn Hire.time_given_on(self, day: Date) -> Int {
  if day.day_number() < @terms.start.day_number() { return 0 }
  if @special_days.has(day) { return @special_days[day] }

  week = @terms.week
  match day.weekday() {
    1 => week.mon
    2 => week.tue
    3 => week.wed
    4 => week.thu
    5 => week.fri
    6 => week.sat
    else => week.sun
  }
}

// The minutes that the hire has for onboarding on this day.
pub fn Hire.minutes_on(self, day: Date) -> DayMinutes {
  claim result == @time_given_on(day)

  if day < @terms.start { return 0 }
  @special_days.get(day) else @terms.week.days()[day.weekday() - 1]
}

// A hire may do more than was planned, and then has nothing left.
pub fn Hire.minutes_free_on(self, day: Date) -> DayMinutes {
  claim result == max(@time_given_on(day) - @work.time_used_on(day), 0)

  max(@minutes_on(day) - @work.minutes_spent_on(day), 0)
}
