// The tasks that tie with the chain that holds a hire up, so that hurrying the chain alone may gain
// nothing.
import time { Date }
import ./catalog { Catalog, Entry }
import ./outlook { Outlook }

// Returns their places in the catalog.
pub fn also_held_up_by(catalog: Catalog, outlook: Outlook) -> List<Size> {
  proved require outlook.finish_dates.size == catalog.entries.size
  proved require every at in outlook.held_up_by { at < catalog.entries.size }

  claim if outlook.ready_on is none or outlook.held_up_by.is_empty() { result.is_empty() }

  // Each has a projected day, and isn't in the chain.
  claim every at in result {
    outlook.finish_dates[at] is not none and not outlook.held_up_by.has(at)
  }

  // They go by that day and then by id, and none is there twice.
  claim every i, at in result {
    every j in 0..i { is_listed_before(catalog, outlook, result[j], at) }
  }

  // The manager hears of every colleague who is still at work on the chain's last day.
  claim every at, entry in catalog.entries {
    if outlook.ready_on is not none
        and outlook.held_up_by.last() is some(last)
        and outlook.finish_dates[last] is some(day)
        and outlook.finish_dates[at] == day
        and entry.task.responsible is not :hire {
      outlook.held_up_by.has(at) or result.has(at)
    }
  }

  (entries, chain, days) = (catalog.entries, outlook.held_up_by, outlook.finish_dates)
  if outlook.ready_on is none or chain.is_empty() { return [] }

  var holds_up = mark_ties(entries, chain, days)
  mark_last_prerequisites(entries, days, edit holds_up)
  var tied = List<(Date, Size)>()
  for at, projected in days {
    invariant every i, it in tied {
      it.1 < at and days[it.1] == it.0 and every j in 0..i { tied[j].1 < it.1 }
    }

    invariant every place in 0..at {
      if days[place] is not none and holds_up[place] and not chain.has(place) {
        tied.any(it => it.1 == place)
      }
    }

    if projected is some(day) and holds_up[at] and not chain.has(at) { tied.push((day, at)) }
  }

  tied.sorted_by(((day, at)) => (day, entries[at].id[..])).map(((_, at)) => at)
}

spec fn is_listed_before(catalog: Catalog, outlook: Outlook, at: Size, other: Size) -> Bool {
  outlook.finish_dates[at] is some(day)
    and outlook.finish_dates[other] is some(other_day)
    and (day < other_day
      or (day == other_day and catalog.entries[at].id < catalog.entries[other].id))
}

fn is_colleagues(entry: Entry) -> Bool { entry.task.responsible is not :hire }

// Marks the chain, and each colleague's task that's finished on its last day, or on the same day as
// a colleague's link that a task of the chain lists beside it.
fn mark_ties(entries: [Entry], chain: [Size], days: [Date?]) -> List<Bool> {
  claim result.size == entries.size and every at, entry in entries {
    if is_colleagues(entry) and days.get(at) == days.get(chain.last() else -1) { result[at] }
  }

  last_day = days[chain[chain.size - 1]]
  is_link = List.filled_by(entries.size, at => chain.has(at))
  var is_marked = List.filled_by(entries.size, at => {
    is_link[at] or (is_colleagues(entries[at]) and days[at] == last_day)
  })

  for link in chain {
    handed_over = entries[link].needs.filter(need => is_colleagues(entries[need]))
    link_days = handed_over.filter(need => is_link[need]).map(need => days[need])
    for need in handed_over {
      if link_days.has(days[need]) { is_marked[need] = true }
    }
  }

  is_marked
}

// Marks the unfinished prerequisites that each marked task of a colleague's gets last. They come
// before it in the catalog, so one pass backward reaches theirs too.
fn mark_last_prerequisites(entries: [Entry], days: [Date?], edit is_marked: List<Bool>) {
  claim is_marked.size == (old is_marked).size
  claim every at, was_marked in old is_marked {
    if was_marked { is_marked[at] }
  }

  for at, entry in reverse entries {
    if not is_marked[at] or not is_colleagues(entry) { continue }
    latest = entry.needs.filter_map(need => days[need]).max() else continue
    for need in entry.needs {
      if days[need] == latest { is_marked[need] = true }
    }
  }
}
