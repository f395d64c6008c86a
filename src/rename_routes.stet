// The route by which personnel rename a job, site or contract.
import error
import json { Json }
import server/http { Request, Response, Staff }
import server/verbs { Verbs }
import ./catalog { PositionField }
import ./hires { Hire }
import ./names { Name }
import ./state { database, State }

pub fn add_routes(edit router: http.Router<Text>) {
  // This reads all of every hire's work, which at its largest comes near the usual CPU limit.
  router.with(http.Options { cpu: 10s }, group => group.write("POST /renames", rename))
}

data Renaming is Json { field: PositionField, from: Name, to: Name }

// How many hires' terms changed, and which tasks' audiences.
data RenameReply is Json { hires: Int, tasks: List<Name> }

fn rename(staff: Staff<Text>, request: Request, renaming: Renaming) -> Response {
  Renaming { field, from, to } = renaming
  database.write(request, staff, (state, _) => {
    http.json_of(200, change_name(edit state, field, from, to))
  })
}

fn change_name(edit state: State, field: PositionField, from: Name, to: Name) -> RenameReply {
  if to == from {
    fail error.with_field(error.bad_request("must differ from the old name"), "to")
  }

  var labels = state.labels_of(field).value
  key = labels.key_of(from)
  if not is_in_use(state, field, key) { fail error.not_found() }
  if is_in_use(state, field, labels.key_of(to)) {
    fail error.conflict("a hire, a task or some earlier work has that name", code: "name_in_use")
  }

  labels.swap(from, to)
  state.labels.put(field.name, Frozen.of(labels))
  RenameReply {
    hires: hires_where(state, hire => hire.terms.position().key(field) == key).size,
    tasks: state.tasks.all()
      .to_list()
      .filter(((_, task)) => task.mentions(field, key))
      .map(((id, _)) => id),
  }
}

// Old work holds a name too. If another site took it, that work would either count there, or be
// lost to a hire who moved back.
fn is_in_use(state: State, field: PositionField, key: Name) -> Bool {
  state.tasks.all().values().any(task => task.mentions(field, key))
    or not hires_where(state, hire => hire.mentions(field, key)).is_empty()
}

// A hire may have a great deal of work, which `read` doesn't copy.
fn hires_where(state: State, matches: fn(Hire) -> Bool) -> List<Text> {
  state.hires.all().keys().filter(id => state.hires.read(id, matches) == true)
}
