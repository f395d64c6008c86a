// Who may see and do what. Staff routes are for personnel, and every other test of the caller is
// here.
import error
import server/http
import server/saved_state { Tx }
import ./hires { Hire }
import ./state { personnel_role, State }

// Who is asking. The fields are private, so that handlers can't test them.
pub check Viewer { id: Text, is_personnel: Bool }

pub fn viewer_for(caller: http.SignedIn<Text>) -> Viewer {
  Viewer { id: caller.id, is_personnel: caller.role >= personnel_role }
}

// Who a change is for.
pub fn writer_for(tx: Tx) -> Viewer {
  Viewer { id: tx.user_id, is_personnel: tx.role >= personnel_role }
}

pub fn Viewer.may_see(self, hire_id: Str, hire: Hire) -> Bool {
  @is_personnel or @id == hire_id or @id == hire.terms.manager
}

// Anyone else's onboarding gets 404, as if there were none.
pub fn hire(state: State, viewer: Viewer, id: Str) -> Hire {
  claim if succeeds {
    viewer.is_personnel or viewer.id == id or viewer.id == result.terms.manager
  }

  found = error.found(state.hires.get(id))
  if not viewer.may_see(id, found) { fail error.not_found() }
  found
}
