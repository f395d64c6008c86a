// A hire's path: the tasks that their position calls for, and all that those need first. It's never
// saved, so it can't be out of date after a transfer or an edit of the catalog. A path is
// always a list of places in the catalog, in rising order.
import ./catalog { Catalog, Entry, Position }

// Whether the places are in the catalog and in rising order, as a path's are. So each is there
// once, and after any of its prerequisites.
pub spec fn is_in_catalog_order(catalog: Catalog, places: [Size]) -> Bool {
  every i, at in places {
    at < catalog.entries.size and every j in 0..i { places[j] < at }
  }
}

// Returns whether each entry of the catalog is on the path.
fn mark_required(entries: [Entry], position: Position) -> List<Bool> {
  proved require every at, entry in entries {
    every need in entry.needs { need < at }
  }

  claim result.size == entries.size
  claim every at, entry in entries {
    result[at] == (entry.task.is_for(position) or is_needed(entries, result, at, 0))
  }

  var is_required = entries.map(entry => entry.task.is_for(position))
  for at, entry in reverse entries {
    invariant every i in 0..entries.size {
      is_required[i] == (entries[i].task.is_for(position) or is_needed(entries, is_required, i, at))
    }

    if is_required[at] {
      spec before = is_required
      for k, need in entry.needs {
        invariant every i in 0..entries.size {
          is_required[i] == (before[i] or any j in 0..k { entry.needs[j] == i })
        }

        is_required[need] = true
      }
    }
  }

  is_required
}

spec fn is_needed(entries: [Entry], is_required: [Bool], at: Int, from: Int) -> Bool {
  any later in from..entries.size {
    is_required[later] and entries[later].needs.any(need => need == at)
  }
}

pub fn path_for(catalog: Catalog, position: Position) -> List<Size> {
  claim is_in_catalog_order(catalog, result)

  // A task is on the path just if it's meant for this position, or one that's on it needs it.
  claim every at, entry in catalog.entries {
    result.has(at)
      == (entry.task.is_for(position)
        or any other in result { catalog.entries[other].task.prerequisites.has(entry.id) })
  }

  // No task is there twice.
  claim every i, at in result {
    every j in 0..i { catalog.entries[result[j]].id != catalog.entries[at].id }
  }

  is_required = mark_required(catalog.entries, position)
  var path = List<Size>()
  for at in 0..is_required.size {
    invariant every place in 0..at {
      if is_required[place] {
        any other in path { other == place }
      }
    }

    if is_required[at] { path.push(at) }
  }

  path
}

// The places that are on `path` and not on `other`, in order.
pub fn difference(path: [Size], other: [Size]) -> List<Size> {
  on_other = Set.of(other)
  path.filter(at => not on_other.has(at))
}
