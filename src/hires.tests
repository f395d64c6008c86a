import ./progress { Finish, FinishV1, WorkV1 }
import ./samples { march, new_hire }

test "a day's minutes come from its weekday, unless it's special or before the start" {
  var hire = new_hire(start: march(2))
  hire.terms.week = Week { mon: 1, tue: 2, wed: 3, thu: 4, fri: 5, sat: 6, sun: 7 }
  expect march(1).through(march(8)).map(day => hire.minutes_on(day)) == [0, 2, 3, 4, 5, 6, 7, 1]

  hire.special_days = Map.of_pairs([(march(1), 60), (march(2), 0), (march(3), 90)])
  expect march(1).through(march(4)).map(day => hire.minutes_on(day)) == [0, 0, 90, 4]
}

test "the date is the one in the hire's time zone" {
  var terms = new_hire().terms
  evening = march(1).start_of_day() + 20h
  expect terms.date_at(evening) == march(1)
  terms.time_zone = "Asia/Tokyo"
  expect terms.date_at(evening) == march(2)
}

test "work that was saved without a position takes the hire's at the upgrade" {
  terms = new_hire().terms
  days: Map<Date, DayMinutes> = Map.of_pairs([(march(1), 40)])
  work = WorkV1 {
    finished: Map.of_pairs([("exits", FinishV1 { by: "ann", on: march(2), hire_minutes: 20 })]),
    logged: Map.of_pairs([("exits", days)]),
  }

  hire = Hire.upgrade(HireV1 { terms, special_days: days, work })
  position = Position { job: "nurse", site: "leeds", contract: "temp" }
  expect hire.terms == terms and hire.special_days == days
  expect hire.work.finished["exits"]
    == [Finish { by: "ann", on: march(2), hire_minutes: 20, position }]
  expect hire.work.logged["exits"] == Map.of_pairs([(position, days)])
}
