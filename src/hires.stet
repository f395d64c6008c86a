// A new hire: the terms of their job, and the time that they have for onboarding.
import json { Json }
import time { Date }
import tzdata
import server/store
import ./catalog { DueDay, Entry, Position }
import ./names { Name }
import ./progress { Work, WorkV1 }

pub type DayMinutes = Int where 0 <= it <= 1_440

// The range leaves room to count years of onboarding from any start.
pub type StartDate = Date where 1900 <= it.year <= 2999, "must be in the years 1900 to 2999"

// The minutes that a hire usually has on each day of the week.
pub data Week is Json {
  mon: DayMinutes = 0,
  tue: DayMinutes = 0,
  wed: DayMinutes = 0,
  thu: DayMinutes = 0,
  fri: DayMinutes = 0,
  sat: DayMinutes = 0,
  sun: DayMinutes = 0,
}

fn Week.days(self) -> [DayMinutes; 7] { [@mon, @tue, @wed, @thu, @fri, @sat, @sun] }

pub fn Week.longest_day(self) -> DayMinutes {
  claim result == max(max(max(@mon, @tue), max(@wed, @thu)), max(max(@fri, @sat), @sun))

  @days().max() else panic("a week has days")
}

// All that personnel set, and that a transfer may change.
pub data Terms is Json {
  job: Name,
  site: Name,
  contract: Name,
  start: StartDate,
  manager: Text,  // an account id
  week: Week,
  time_zone: Text = "UTC",
}

pub fn Terms.position(self) -> Position {
  claim result.job == @job and result.site == @site and result.contract == @contract

  Position { job: @job, site: @site, contract: @contract }
}

pub fn Terms.date_of(self, day: DueDay) -> Date {
  @start.plus_days(day) else panic("a start date leaves room for any due day")
}

// The date where the hire works.
pub fn Terms.date_at(self, now: Moment) -> Date {
  zone = tzdata.load(@time_zone) else panic("a time zone is checked before it's saved")
  zone.to_local(now).date
}

pub data Hire {
  terms: Terms,
  special_days: Map<Date, DayMinutes> = Map(),  // Holidays and short days, in place of the week's.
  work: Work = Work.new(),
}

pub Hire is store.Row {
  version = 2

  fn upgrade(take old: HireV1) -> Hire {
    work = old.work.done_in(old.terms.position())
    Hire { terms: old.terms, special_days: old.special_days, work }
  }
}

// A hire as they were saved before their work had positions.
data HireV1 { terms: Terms, special_days: Map<Date, DayMinutes> = Map(), work: WorkV1 = WorkV1 {} }
pub HireV1 is store.Row

pub spec fn Hire.has_finished(self, entry: Entry) -> Bool {
  @work.has_finish(entry, @terms.position())
}

// The minutes that the hire was given for this day. The claims use this, so that they don't share a
// slip in `minutes_on`.
pub spec fn Hire.time_given(self, day: Date) -> Int {
  if day.day_number() < @terms.start.day_number() { return 0 }
  if @special_days.has(day) { return @special_days[day] }

  week = @terms.week
  match day.weekday() {
    1 => week.mon
    2 => week.tue
    3 => week.wed
    4 => week.thu
    5 => week.fri
    6 => week.sat
    else => week.sun
  }
}

// The minutes that the hire has for onboarding on this day.
pub fn Hire.minutes_on(self, day: Date) -> DayMinutes {
  claim result == @time_given(day)

  if day < @terms.start { return 0 }
  @special_days.get(day) else @terms.week.days()[day.weekday() - 1]
}

// A hire may do more than was planned, and then has nothing left.
pub fn Hire.minutes_free_on(self, day: Date) -> DayMinutes {
  claim result == max(@time_given(day) - @work.time_used(day), 0)

  max(@minutes_on(day) - @work.minutes_spent_on(day), 0)
}
