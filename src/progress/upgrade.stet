// The types that hires were saved as before their work had positions. Only `Hire.upgrade` reads
// them.
part of progress

pub data HireV1 {
  terms: Terms,
  special_days: Map<Date, DayMinutes> = Map(),
  work: WorkV1 = WorkV1 {},
}

pub HireV1 is store.Row

pub data WorkV1 {
  finished: Map<Name, FinishV1> = Map(),
  logged: Map<Name, Map<Date, DayMinutes>> = Map(),
}

pub data FinishV1 { by: Text, on: Date, hire_minutes: u32 }

pub fn WorkV1.done_in(self, position: Position) -> Work {
  var work = Work {}
  for id, it in @finished {
    work.finished[id] = [Finish { by: it.by, on: it.on, hire_minutes: it.hire_minutes, position }]
  }

  for id, days in @logged { work.logged[id] = Map.of_pairs([(position, days)]) }
  work
}
