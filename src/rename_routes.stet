// The route by which personnel rename a job, site or contract.
import error
import json { Json }
import server/http { Request, Response, Staff }
import server/verbs { Verbs }
import ./catalog { Group, Position, PositionField }
import ./hires { Hire }
import ./names { Name, SavedKey }
import ./refusals
import ./state { database, State }

pub fn add_routes(edit router: http.Router<Text>) {
  // This reads all of every hire's work, which at its largest comes near the usual CPU limit.
  router.with(http.Options { cpu: 10s }, group => group.write("POST /renames", rename))
}

data Renaming is Json { field: PositionField, from: Name, to: Name }

// How many hires' terms changed, and which tasks' audiences.
data RenameReply is Json { hires: Int, tasks: List<Name> }

fn rename(staff: Staff<Text>, request: Request, renaming: Renaming) -> Response {
  Renaming { field, from, to } = renaming
  database.write(request, staff, (state, _) => {
    http.json_of(200, change_name(edit state, field, from, to))
  })
}

fn change_name(edit state: State, field: PositionField, from: Name, to: Name) -> RenameReply {
  claim succeeds == (has_name(old state, field, from) and not has_name(old state, field, to))
  claim if fails { identical(state, old state) }
  claim identical(state, State { ..old state, labels: state.labels })

  // Nothing has the old name any more.
  claim if succeeds { not has_name(state, field, from) }

  // What had it in this field has the new one, and all else that's in use keeps its own.
  claim if succeeds {
    every other: PositionField {
      every key: SavedKey {
        was = (old state).labels_of(other).name_of(key)
        if has_key(old state, other, key) {
          state.labels_of(other).name_of(key)
            == if other == field and was == from { to } else { was }
        }
      }
    }
  }

  if to == from {
    fail refusals.bad_field("to", "must differ from the old name")
  }

  var labels = state.labels_of(field).value
  key = labels.key_of(from)
  if not is_in_use(state, field, key) { fail error.not_found() }
  if is_in_use(state, field, labels.key_of(to)) {
    fail error.conflict("a hire, a task or some earlier work has that name", code: "name_in_use")
  }

  labels.swap(from, to)
  state.labels.put(field.name, Frozen.of(labels))
  RenameReply {
    hires: hires_where(state, hire => hire.terms.position().key(field) == key).size,
    tasks: state.tasks.all()
      .to_list()
      .filter(((_, task)) => task.mentions(field, key))
      .map(((id, _)) => id),
  }
}

// Old work holds a name too. If another site took it, that work would either count there, or be
// lost to a hire who moved back.
fn is_in_use(state: State, field: PositionField, key: SavedKey) -> Bool {
  claim result == has_key(state, field, key)

  if state.tasks.all().values().any(task => task.mentions(field, key)) { return true }
  ids = hires_where(state, hire => hire.mentions(field, key))
  prove if ids.first() is some(id) {
    state.hires.row(id) is some(hire) and hire_has(hire, field, key)
  }

  not ids.is_empty()
}

// A hire may have a great deal of work, which `read` doesn't copy.
fn hires_where(state: State, matches: pure fn(Hire) -> Bool) -> List<Text> {
  claim every id in result { state.hires.row(id) is some(hire) and matches(hire) }
  claim every id: Text {
    if state.hires.row(id) is some(hire) and matches(hire) { result.has(id) }
  }

  state.hires.all().keys().filter(id => state.hires.read(id, matches) == true)
}

spec fn has_name(state: State, field: PositionField, name: Name) -> Bool {
  key = state.labels.row(field.name).map(labels => labels.key_of(name)) else SavedKey(name)
  has_key(state, field, key)
}

// Whether it's in an audience, a hire's terms or their work. The claims use this, so that they
// don't share a slip in `is_in_use`.
spec fn has_key(state: State, field: PositionField, key: SavedKey) -> Bool {
  (any id: Name {
    state.tasks.row(id) is some(task)
      and any group in task.audience { group_has(group, field, key) }
  })
    or any id: Text {
      state.hires.row(id) is some(hire) and hire_has(hire, field, key)
    }
}

spec fn hire_has(hire: Hire, field: PositionField, key: SavedKey) -> Bool {
  position_has(hire.terms.position(), field, key)
    or (any _, finishes in hire.work.finished {
      any finish in finishes { position_has(finish.position, field, key) }
    })
    or any _, logs in hire.work.logged {
      any position, days in logs {
        position_has(position, field, key) and any _, minutes in days { minutes > 0 }
      }
    }
}

spec fn group_has(group: Group, field: PositionField, key: SavedKey) -> Bool {
  (field == :job and group.job == key)
    or (field == :site and group.site == key)
    or (field == :contract and group.contract == key)
}

spec fn position_has(position: Position, field: PositionField, key: SavedKey) -> Bool {
  (field == :job and position.job == key)
    or (field == :site and position.site == key)
    or (field == :contract and position.contract == key)
}
