// What stays true of a projection as its days are played.
part of outlook

// Whether the task is one of those that the hire has left.
spec fn Forecast.is_played(self) -> Bool { @minutes_left > 0 or @finished_on is not none }

spec fn Forecast.is_fresh(self) -> Bool {
  @minutes_left >= 0
    and @finished_on is none
    and @opened_by is none
    and @done_after is none
    and (@minutes_left > 0 or @dependents.is_empty())
}

spec fn is_dated(forecasts: [Forecast], at: Int) -> Bool {
  forecasts.get(at) is some(forecast) and forecast.finished_on is not none
}

// How many times the task at `at` is listed as waiting for an unfinished one.
spec fn unmet_of(forecasts: [Forecast], at: Int) -> Int {
  forecasts.sum(forecast => if forecast.minutes_left > 0 {
    forecast.dependents.count(it => it == at)
  } else {
    0
  })
}

spec fn is_counted(forecasts: [Forecast]) -> Bool {
  every at, forecast in forecasts {
    forecast.unmet == unmet_of(forecasts, at)
      and every dependent in forecast.dependents { dependent < forecasts.size }
  }
}

spec fn is_linked(forecasts: [Forecast], at: Int, needs: [Size]) -> Bool {
  every need in needs {
    if forecasts.get(need) is some(forecast) and forecast.is_played() {
      forecast.dependents.any(dependent => dependent == at)
    }
  }
}

spec fn only_links_differ(earlier: [Forecast], later: [Forecast]) -> Bool {
  later.size == earlier.size and every at, forecast in later {
    forecast.is_fresh()
      and forecast.minutes_left == earlier[at].minutes_left
      and every dependent in earlier[at].dependents { forecast.dependents.has(dependent) }
  }
}

// No task is finished before one that it waits for.
spec fn is_in_order(forecasts: [Forecast]) -> Bool {
  every forecast in forecasts {
    every dependent in forecast.dependents {
      forecast.is_played()
        and if forecasts.get(dependent)?.finished_on is some(later) {
          forecast.finished_on is some(earlier) and earlier <= later
        }
    }
  }
}

spec fn Projection.lists_what_is_left(self) -> Bool {
  (every at, forecast in @forecasts {
    if forecast.minutes_left > 0 {
      @own.any(it => it.step.at == at) or @others.any(it => it == at)
    }
  })
    and (every it in @own {
      @forecasts.get(it.step.at) is some(forecast) and forecast.is_played()
    })
    and (every at in @others {
      @forecasts.get(at) is some(forecast) and forecast.is_played()
    })
}

// The tasks that a chain may go back to are all finished.
spec fn Projection.is_traceable(self) -> Bool {
  (if @last_by_hire is some(at) { is_dated(@forecasts, at) })
    and (if @last_finished is some(at) { is_dated(@forecasts, at) })
    and every forecast in @forecasts {
      (if forecast.opened_by is some(at) { is_dated(@forecasts, at) })
        and (if forecast.done_after is some(at) { is_dated(@forecasts, at) })
    }
}

spec fn Projection.knows_the_latest(self) -> Bool {
  every forecast in @forecasts {
    forecast.minutes_left >= 0
      and if forecast.finished_on is some(day) {
        forecast.minutes_left == 0
          and @last_finished is some(last)
          and @forecasts.get(last)?.finished_on is some(latest)
          and day <= latest
      }
  }
}

spec fn Projection.is_sound(self) -> Bool {
  is_counted(@forecasts)
    and is_in_order(@forecasts)
    and @lists_what_is_left()
    and @is_traceable()
    and @knows_the_latest()
}

spec fn Projection.has_reached(self, day: Date) -> Bool {
  every forecast in @forecasts {
    if forecast.finished_on is some(on) { on <= day }
  }
}

spec fn Projection.finishes_from(self, day: Date) -> Bool {
  every forecast in @forecasts {
    if forecast.finished_on is some(on) { day <= on }
  }
}

spec fn Projection.has_same_tasks(self, earlier: Projection) -> Bool {
  @forecasts.size == earlier.forecasts.size and every at, forecast in @forecasts {
    forecast.is_played() == earlier.forecasts[at].is_played()
      and identical(forecast.dependents, earlier.forecasts[at].dependents)
  }
}

// Whether all that has been finished since `earlier` was finished on this day, and nothing that was
// open is blocked.
spec fn Projection.follows(self, earlier: Projection, day: Date) -> Bool {
  @has_same_tasks(earlier) and every at, forecast in @forecasts {
    was = earlier.forecasts[at]
    forecast.unmet <= was.unmet
      and (forecast.finished_on == was.finished_on or forecast.finished_on == day)
  }
}
