import tasks
import ./model_inputs { name_of }
import ./samples { finish, new_hire }

// A change to the store gets a second of CPU time, and copying the work of 10,000 such hires can
// take more. Memory shows a copy at any size, and on any machine.
test "checking a new task's id doesn't copy the hires' work" {
  var state = State {}, hire = new_hire()
  for number in 1..=990 {
    finish(edit hire, name_of("site-induction-safety-module-{number.zero_pad(4)}"))
  }

  for id in ["ann", "bo"] { state.hires.put(id, hire) }
  tasks.isolated(limits: tasks.Limits { memory: 64 << 10 }, () => check_id_is_unused(state, "new"))
  expect check_id_is_unused(state, "site-induction-safety-module-0990") fails error.Error {
    status: 409,
    ..,
  }
}
