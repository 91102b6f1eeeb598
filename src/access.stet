// Who is asking, and what they may see.
import error
import server/http
import server/private_rows { Reader }
import ./moves { MoveId, Signed }
import ./people { Person }
import ./state { State }

// An admin has no post, and so has no part in any case.
pub fn person(state: State, member_id: Str) -> Person {
  state.people.get(member_id)
    else fail error.forbidden("This account has no post.", code: "no_post")
}

// The field is private, so that handlers can only read moves through this module.
pub check Viewer { reader: Reader }

pub fn viewer_for(state: State, caller: http.SignedIn<Text>) -> Viewer {
  claim if succeeds {
    state.people.row(caller.id) is some(holder) and holder.district == result.reader.owner
  }

  Viewer { reader: private_rows.read_as(person(state, caller.id).district) }
}

// Returns a case's moves in the order of their ids. Another district's case has none.
pub fn Viewer.moves_of(self, state: State, case: Str) -> List<(MoveId, Signed)> {
  state.moves.all().under((@reader.owner, case)).map(row => {
    signed = row.value().read(@reader) else panic("a move is stored under its own district")
    (row.key().2, signed)
  })
}

// Returns the district's next case, in the order of their ids. The first comes after "".
pub fn Viewer.case_after(self, state: State, case: Str) -> Text? {
  keys = state.moves.all().under(@reader.owner).after((@reader.owner, case)).limit(1).keys()
  keys.first()?.1
}
