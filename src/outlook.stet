// When a hire will be ready, and what holds that up. It's found by playing their path forward a day
// at a time, with the hire following each day's plan.
import time { Date }
import ./agenda
import ./catalog { Catalog }
import ./hires { DayMinutes, Hire }
import ./paths
import ./plans { Candidate }

// How far ahead a projection looks, which is about five years.
const horizon_days = 1_830

// What a manager or a technician is taken to give each of their tasks, from Monday to Friday.
const colleague_minutes = 480

// How far apart the dates in two time zones can be. After a move to the west, a hire may already
// have spent minutes of a day that's this far ahead.
const max_days_apart = 2

// Tasks are given by their places in the catalog.
pub data Outlook {
  ready_on: Date?,            // This is none if it's beyond the horizon.
  finish_dates: List<Date?>,  // For each unfinished task that's within the horizon.

  // The chain of tasks that sets the ready date, each of which waits for the one before it.
  // If there's no ready date, these are the tasks that were still under way at the horizon.
  held_up_by: List<Size>,
  waits_for_start: Bool,  // Whether that chain, or the ready date itself, waits for the start date.
}

// What's known of one task as the days are played.
data Forecast {
  minutes_left: Int = 0,
  unmet: Int = 0,  // How many of its prerequisites are unfinished.
  dependents: List<Size> = [],
  waited_for: Size? = none,
  finished_on: Date? = none,
}

type Projection {
  forecasts: List<Forecast>,  // by place in the catalog
  own: List<Candidate> = [],  // The hire's unfinished tasks, with the most urgent first.
  others: List<Size> = [],    // Everyone else's.
  last_finished: Size? = none,

  // The hire's next task waits for this one: the last that they did, or whatever ended their wait.
  hire_waited_for: Size? = none,
  is_hire_idle: Bool = false,
}

fn Projection.new(catalog: Catalog, hire: Hire) -> Projection {
  var it = Projection { forecasts: List.filled(catalog.entries.size, Forecast {}) }
  steps = agenda.steps_left(catalog, hire)
  for step in steps {
    candidate = plans.candidate_for(catalog, hire, step)
    it.forecasts[step.at].minutes_left = candidate.minutes
    if catalog.entries[step.at].task.responsible is :hire {
      it.own.push(candidate)
    } else {
      it.others.push(step.at)
    }
  }

  for step in steps {
    for need in catalog.entries[step.at].needs {
      if it.forecasts[need].minutes_left == 0 { continue }
      it.forecasts[need].dependents.push(step.at)
      it.forecasts[step.at].unmet += 1
    }
  }

  it
}

fn Projection.is_done(self) -> Bool { @own.is_empty() and @others.is_empty() }

fn Projection.open_own(self) -> List<Candidate> {
  @own.filter_map(candidate => {
    forecast = @forecasts[candidate.step.at]
    if forecast.unmet > 0 { return none }
    Candidate { ..candidate, minutes: forecast.minutes_left }
  })
}

fn Projection.open_others(self) -> List<Size> { @others.filter(at => @forecasts[at].unmet == 0) }

// Returns whether that finished the task.
fn Projection.work_on(edit self, at: Size, minutes: Int, day: Date) -> Bool {
  @forecasts[at].minutes_left -= min(minutes, @forecasts[at].minutes_left)
  if @forecasts[at].minutes_left > 0 { return false }

  @forecasts[at].finished_on = day
  @last_finished = at
  for dependent in copy @forecasts[at].dependents {
    @forecasts[dependent].unmet -= 1
    @forecasts[dependent].waited_for = at
  }

  true
}

// The hire does what's planned, and asks again for as long as that brings more.
fn Projection.play_hire(edit self, day: Date, minutes: DayMinutes) {
  var free = minutes
  while free > 0 {
    open = @open_own()
    slots = plans.fill(open, free)
    if slots.is_empty() {
      @is_hire_idle = open.is_empty()
      return
    }

    if @is_hire_idle { @hire_waited_for = @forecasts[slots[0].step.at].waited_for }
    @is_hire_idle = false
    for slot in slots {
      at = slot.step.at
      free -= slot.minutes
      if @work_on(at, slot.minutes, day) {
        @forecasts[at].waited_for = @hire_waited_for
        @hire_waited_for = at
      }
    }

    @own.retain(candidate => @forecasts[candidate.step.at].minutes_left > 0)
  }
}

// Other people work on what was open that morning, and hand it over in the evening.
fn Projection.play_day(edit self, day: Date, hire_minutes: DayMinutes) {
  open = @open_others()
  @play_hire(day, hire_minutes)
  if day.weekday() > 5 { return }

  for at in open { _ = @work_on(at, colleague_minutes, day) }
  @others.retain(at => @forecasts[at].minutes_left > 0)
}

fn Projection.play(edit self, hire: Hire, today: Date) {
  start = hire.terms.start
  @is_hire_idle = today >= start and @open_own().is_empty()
  var day = today
  for played in 0..horizon_days {
    if @is_done() { return }
    if day < start and @open_others().is_empty() { day = start }
    @play_day(
      day,
      if played <= max_days_apart { hire.minutes_free_on(day) } else { hire.minutes_on(day) },
    )
    day = day.plus_days(1) else panic("a start date leaves room for the horizon")
  }
}

fn Projection.chain_to(self, last: Size) -> List<Size> {
  var chain: List<Size> = [last], at = last
  while @forecasts[at].waited_for is some(earlier) {
    chain.push(earlier)
    at = earlier
  }

  chain.reversed()
}

// The day on which the last of the path's finished tasks was finished.
fn last_finish(catalog: Catalog, hire: Hire) -> Date? {
  path = paths.path_for(catalog, hire.terms.position())
  path.filter_map(at => hire.work.finished.get(catalog.entries[at].id)?.on).max()
}

pub fn outlook_for(catalog: Catalog, hire: Hire, today: Date) -> Outlook {
  var projection = Projection(catalog, hire)
  projection.play(hire, today)
  finish_dates = projection.forecasts.map(forecast => forecast.finished_on)
  if not projection.is_done() {
    held_up_by = projection.open_own().map(open => open.step.at) + projection.open_others()
    return Outlook { ready_on: none, finish_dates, held_up_by, waits_for_start: false }
  }

  // Nobody is ready before they start, or before the date on work that they've finished. That can
  // be tomorrow's, after a move to a time zone further west.
  start = hire.terms.start
  earliest = if last_finish(catalog, hire) is some(day) and day > start { day } else { start }
  if projection.last_finished is some(last) and finish_dates[last] is some(day) and day >= start {
    chain = projection.chain_to(last)
    waits_for_start = today < start and catalog.entries[chain[0]].task.responsible is :hire
    ready_on = if day > earliest { day } else { earliest }
    return Outlook { ready_on, finish_dates, held_up_by: chain, waits_for_start }
  }

  Outlook { ready_on: earliest, finish_dates, held_up_by: [], waits_for_start: today < start }
}
