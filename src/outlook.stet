// When a hire will be ready, and what holds that up. It's found by playing their path forward a day
// at a time, with the hire following each day's plan.
part proofs/outlook

import time { Date }
import ./agenda { Step }
import ./catalog { Catalog }
import ./hires { DayMinutes, Hire }
import ./plans { Candidate }

// How far ahead a projection looks, which is about five years.
const horizon_days = 1_830

// What a manager or a technician is taken to give each of their tasks, from Monday to Friday.
const colleague_minutes = 480

// How far apart the dates in two time zones can be. After a move to the west, a hire may already
// have spent minutes of a day that's this far ahead.
const max_days_apart = 2

// Tasks are given by their places in the catalog.
pub data Outlook {
  ready_on: Date?,            // This is none if it's beyond the horizon.
  finish_dates: List<Date?>,  // For each unfinished task that's within the horizon.

  // The chain of tasks that sets the ready date, each of which waits for the one before it.
  // If there's no ready date, these are the tasks that were still under way at the horizon.
  held_up_by: List<Size>,
  waits_for_start: Bool,  // Whether that chain, or the ready date itself, waits for the start date.
}

// What's known of one task as the days are played.
data Forecast {
  rank: Int = 0,  // Its place in the order of urgency.
  minutes_left: Int = 0,
  unmet: Int = 0,  // How many of its prerequisites are unfinished.
  dependents: List<Size> = [],
  finished_on: Date? = none,

  // The prerequisite that was finished last, and how many turns the hire had had by then.
  opened_by: Size? = none,
  opened_at: Int = 0,

  // For a task of the hire's, the turn in which they finished it, and the one that they finished
  // before.
  finished_at: Int = 0,
  done_after: Size? = none,
}

// The prerequisite that kept the hire waiting for this task. A hire waits only when they have time,
// so a colleague who hands over before the hire's first turn has held nobody up.
fn Forecast.waited_for(self) -> Size? {
  had_time_before = @opened_at > 0
  if had_time_before { @opened_by } else { none }
}

type Projection {
  forecasts: List<Forecast>,  // by place in the catalog
  own: List<Candidate> = [],  // The hire's unfinished tasks, with the most urgent first.
  others: List<Size> = [],    // Everyone else's.
  last_finished: Size? = none,
  last_by_hire: Size? = none,

  // A turn is a time when the hire is free to work. They take a slot, or find that there's none.
  turns: Int = 0,
}

fn Projection.new(catalog: Catalog, hire: Hire, steps: [Step]) -> Projection {
  proved require every step in steps { step.at < catalog.entries.size }

  claim result.is_sound() and result.last_finished is none
  claim result.forecasts.size == catalog.entries.size
  claim every at, forecast in result.forecasts {
    forecast.is_played() == steps.any(step => step.at == at)
  }

  claim every step in steps {
    is_linked(result.forecasts, step.at, catalog.entries[step.at].needs)
  }

  var it = Projection { forecasts: List.filled(catalog.entries.size, Forecast {}) }
  for rank, step in steps {
    invariant it.lists_what_is_left()
    invariant every at, forecast in it.forecasts {
      forecast.is_fresh()
        and forecast.unmet == 0
        and forecast.dependents.is_empty()
        and forecast.is_played() == (any j in 0..rank { steps[j].at == at })
    }

    candidate = plans.candidate_for(catalog, hire, step)
    it.forecasts[step.at].rank = rank
    it.forecasts[step.at].minutes_left = candidate.minutes
    if catalog.entries[step.at].task.responsible is :hire {
      it.own.push(candidate)
    } else {
      it.others.push(step.at)
    }
  }

  for done, step in steps {
    invariant it.lists_what_is_left() and is_counted(it.forecasts)
    invariant every at, forecast in it.forecasts {
      forecast.is_fresh() and forecast.is_played() == steps.any(other => other.at == at)
    }

    invariant every j in 0..done {
      is_linked(it.forecasts, steps[j].at, catalog.entries[steps[j].at].needs)
    }

    link(edit it.forecasts, step.at, catalog.entries[step.at].needs)
  }

  it
}

// Has the task at `at` wait for those of its prerequisites that are unfinished.
fn link(edit forecasts: List<Forecast>, at: Size, needs: [Size]) {
  proved require at < forecasts.size and is_counted(forecasts)
  proved require every need in needs { need < forecasts.size }
  proved require every forecast in forecasts { forecast.is_fresh() }

  claim is_counted(forecasts) and only_links_differ(old forecasts, forecasts)
  claim is_linked(forecasts, at, needs)

  for need in needs {
    invariant is_counted(forecasts) and only_links_differ(old forecasts, forecasts)

    if forecasts[need].minutes_left == 0 { continue }
    forecasts[need].dependents.push(at)
    forecasts[at].unmet += 1
  }
}

fn Projection.is_done(self) -> Bool { @own.is_empty() and @others.is_empty() }

fn Projection.open_own(self) -> List<Candidate> {
  @own.filter_map(candidate => {
    forecast = @forecasts[candidate.step.at]
    if forecast.unmet > 0 { return none }
    Candidate { ..candidate, minutes: forecast.minutes_left }
  })
}

fn Projection.open_others(self) -> List<Size> { @others.filter(at => @forecasts[at].unmet == 0) }

// Returns whether that finished the task.
fn Projection.work_on(edit self, at: Size, minutes: Int, day: Date) -> Bool {
  require @forecasts[at].minutes_left > 0
  proved require @forecasts[at].unmet <= 0 and @is_sound() and @has_reached(day)

  claim @is_sound() and @follows(old self, day)
  claim identical(@own, old @own) and identical(@others, old @others)
  claim result == (@forecasts[at].finished_on is not none)

  @forecasts[at].minutes_left -= min(minutes, @forecasts[at].minutes_left)
  if @forecasts[at].minutes_left > 0 { return false }

  @forecasts[at].finished_on = day
  @last_finished = at
  spec finished = self
  for done, dependent in copy @forecasts[at].dependents {
    invariant every i, forecast in @forecasts {
      was = finished.forecasts[i]
      identical(forecast, Forecast {
        ..was,
        unmet: forecast.unmet,
        opened_by: forecast.opened_by,
        opened_at: forecast.opened_at,
      })
        and forecast.unmet == was.unmet - finished.forecasts[at].dependents[..done].count_of(i)
        and (forecast.opened_by == was.opened_by or forecast.opened_by == at)
    }

    @forecasts[dependent].unmet -= 1
    @forecasts[dependent].opened_by = at
    @forecasts[dependent].opened_at = @turns
  }

  true
}

// The hire does the first thing in their plan and then asks again, since it may have opened
// something more urgent than the rest.
fn Projection.play_hire(edit self, day: Date, minutes: DayMinutes) {
  proved require @is_sound() and @has_reached(day)

  claim @is_sound() and @follows(old self, day)

  var free = minutes
  while free > 0 {
    invariant @is_sound() and @follows(old self, day)

    @turns += 1
    slot = plans.fill(@open_own(), free).first() else return
    at = slot.step.at
    free -= slot.minutes
    if @work_on(at, slot.minutes, day) {
      @forecasts[at].finished_at = @turns
      @forecasts[at].done_after = @last_by_hire
      @last_by_hire = at
    }

    @own.retain(candidate => @forecasts[candidate.step.at].minutes_left > 0)
  }
}

// Other people work on what was open that morning, and hand it over in the evening.
fn Projection.play_day(edit self, day: Date, hire_minutes: DayMinutes) {
  proved require @is_sound() and @has_reached(day)

  claim @is_sound() and @follows(old self, day)

  open = @open_others()
  @play_hire(day, hire_minutes)
  if day.weekday() > 5 { return }

  for at in open {
    invariant @is_sound() and @follows(old self, day)

    _ = @work_on(at, colleague_minutes, day)
  }

  @others.retain(at => @forecasts[at].minutes_left > 0)
}

fn Projection.play(edit self, hire: Hire, today: Date) {
  proved require @is_sound() and @last_finished is none

  claim @is_sound() and @has_same_tasks(old self) and @finishes_from(today)

  start = hire.terms.start
  var day = today
  for played in 0..horizon_days {
    // The days only go forward, so whatever is finished next is the latest.
    invariant @is_sound() and @has_same_tasks(old self) and @finishes_from(today)
    invariant today <= day and @has_reached(day)

    if @is_done() { return }
    if day < start and @open_others().is_empty() { day = start }
    @play_day(
      day,
      if played <= max_days_apart { hire.minutes_free_on(day) } else { hire.minutes_on(day) },
    )
    day = day.plus_days(1) else panic("a start date leaves room for the horizon")
  }
}

// Goes back from a task of the hire's to their last turn at which neither it nor any more urgent
// one that they did first was open. Adds what they've finished since to the chain, latest first,
// and returns the colleague's task that ended that wait. Less urgent work may have filled the wait,
// but didn't cause it.
fn Projection.add_run(self, edit chain: List<Size>, last: Size) -> Size? {
  proved require @is_sound() and is_dated(@forecasts, last)
  proved require every at in chain { is_dated(@forecasts, at) }

  claim (old chain).is_prefix_of(chain) and every at in chain { is_dated(@forecasts, at) }
  claim if result is some(at) { is_dated(@forecasts, at) }

  var first = last, previous = @forecasts[last].done_after
  while previous is some(at) {
    (done, oldest) = (@forecasts[at], @forecasts[first])
    is_more_urgent = done.rank < @forecasts[last].rank
    if done.finished_at < oldest.opened_at { break }
    if done.finished_at == oldest.opened_at and not is_more_urgent { break }

    chain.push(at)
    if is_more_urgent and (done.opened_at, done.rank) < (oldest.opened_at, oldest.rank) {
      first = at
    }

    previous = done.done_after
  }

  @forecasts[first].waited_for()
}

fn Projection.chain_to(self, catalog: Catalog, last: Size) -> List<Size> {
  proved require @is_sound() and is_dated(@forecasts, last)

  claim result.last() == last and every at in result { is_dated(@forecasts, at) }

  var chain = List<Size>(), next: Size? = last
  while next is some(at) {
    invariant if chain.is_empty() { next == last } else { chain[0] == last }
    invariant if next is some(place) { is_dated(@forecasts, place) }

    chain.push(at)
    next = if catalog.entries[at].task.responsible is :hire {
      @add_run(edit chain, at)
    } else {
      @forecasts[at].opened_by
    }
  }

  chain.reversed()
}

// The day on which the last of the path's finished tasks was finished.
fn latest_finish_date(catalog: Catalog, hire: Hire, path: [Size]) -> Date? {
  claim every at in path {
    if hire.work.finish_of(catalog.entries[at], hire.terms.position()) is some(finish) {
      result is some(last) and finish.on <= last
    }
  }

  claim if result is some(last) {
    any at in path {
      hire.work.finish_of(catalog.entries[at], hire.terms.position())?.on == last
    }
  }

  here = hire.terms.position()
  path.filter_map(at => hire.work.finish_of(catalog.entries[at], here)?.on).max()
}

// The day on which a task was finished, or else is projected to be.
spec fn finish_date(catalog: Catalog, hire: Hire, outlook: Outlook, at: Int) -> Date? {
  entry = try catalog.entries.get(at)
  if hire.work.finish_of(entry, hire.terms.position()) is some(finish) {
    finish.on
  } else {
    try outlook.finish_dates.get(at)
  }
}

pub fn outlook_for(catalog: Catalog, hire: Hire, today: Date) -> Outlook {
  claim result.finish_dates.size == catalog.entries.size

  // Nobody is ready before they start, or before each task of their path is finished.
  claim if result.ready_on is some(ready) {
    hire.terms.start <= ready and every at in hire.path_in(catalog) {
      finish_date(catalog, hire, result, at) is some(day) and day <= ready
    }
  }

  // Nor is the date any later than those make it.
  claim if result.ready_on is some(ready) {
    ready == hire.terms.start
      or any at in hire.path_in(catalog) { finish_date(catalog, hire, result, at) == ready }
  }

  // No task is projected to be finished in the past, or before its unfinished prerequisites.
  claim every at, projected in result.finish_dates {
    if projected is some(day) {
      today <= day and every need in catalog.entries[at].needs {
        hire.has_finished(catalog.entries[need])
          or (result.finish_dates[need] is some(earlier) and earlier <= day)
      }
    }
  }

  // Only the path's unfinished tasks are projected, or hold the hire up.
  claim every at, projected in result.finish_dates {
    projected is none
      or (hire.path_in(catalog).has(at) and not hire.has_finished(catalog.entries[at]))
  }

  claim every at in result.held_up_by {
    hire.path_in(catalog).has(at) and not hire.has_finished(catalog.entries[at])
  }

  // If any of them will be finished from the start date on, the chain ends with the last to be.
  claim every projected in result.finish_dates {
    if result.ready_on is not none and projected is some(day) and day >= hire.terms.start {
      result.held_up_by.last() is some(last)
        and result.finish_dates[last] is some(latest)
        and day <= latest
    }
  }

  path = hire.path_in(catalog)
  var projection = Projection(catalog, hire, agenda.steps_left_of(catalog, path, hire))
  projection.play(hire, today)
  finish_dates = projection.forecasts.map(forecast => forecast.finished_on)
  prove every at, forecast in projection.forecasts {
    forecast.is_played() == (path.has(at) and not hire.has_finished(catalog.entries[at]))
  }

  if not projection.is_done() {
    held_up_by = projection.open_own().map(open => open.step.at) + projection.open_others()
    return Outlook { ready_on: none, finish_dates, held_up_by, waits_for_start: false }
  }

  prove every at in path {
    hire.has_finished(catalog.entries[at]) or finish_dates[at] is not none
  }

  // Nobody is ready before they start, or before the date on work that they've finished. That can
  // be tomorrow's, after a move to a time zone further west.
  start = hire.terms.start
  earliest = if latest_finish_date(catalog, hire, path) is some(day) and day > start {
    day
  } else {
    start
  }

  if projection.last_finished is some(last) and finish_dates[last] is some(day) and day >= start {
    chain = projection.chain_to(catalog, last)
    waits_for_start = today < start and catalog.entries[chain[0]].task.responsible is :hire
    ready_on = if day > earliest { day } else { earliest }
    prove path.has(last) and not hire.has_finished(catalog.entries[last])
    return Outlook { ready_on, finish_dates, held_up_by: chain, waits_for_start }
  }

  Outlook { ready_on: earliest, finish_dates, held_up_by: [], waits_for_start: today < start }
}
