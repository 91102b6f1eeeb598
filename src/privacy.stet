// Proves that one district can neither learn of another's moves nor change them. Nothing calls
// this. Each function runs a route's code on two servers that agree only on the caller's district.
import error
import ./access { Viewer }
import ./cases { Page, Wanted }
import ./moves { Move, MoveId }
import ./state { State }
import ./uploads { Receipts, StoredMoves }

type Outcome<T> = replied(T) | refused(error.Error)

fn outcome<T>(reply: fn() -> T fails error.Error) -> Outcome<T> {
  :replied(reply() catch refusal { return :refused(refusal) })
}

// GET /cases/:id
pub fn shows_alike(first: State, second: State, viewer: Viewer, id: MoveId) -> ProofOnly<Bool>
    fails nothing {
  proved require first.has_same_moves(second, viewer.district())
  claim result

  ours = outcome(() => cases.report_for(first, viewer, id))
  theirs = outcome(() => cases.report_for(second, viewer, id))
  proof viewer.reads_alike(first, second, id)
  proof_only(identical(ours, theirs))
}

// GET /cases/:id/moves
pub fn downloads_alike(first: State, second: State, viewer: Viewer, id: MoveId) -> ProofOnly<Bool>
    fails nothing {
  proved require first.has_same_moves(second, viewer.district())
  claim result

  ours = outcome(() => uploads.moves_for(first, viewer, id))
  theirs = outcome(() => uploads.moves_for(second, viewer, id))
  proof viewer.reads_alike(first, second, id)
  proof_only(identical(ours, theirs))
}

// GET /cases
pub fn lists_alike(first: State, second: State, viewer: Viewer, wanted: Wanted) -> ProofOnly<Bool>
    fails nothing {
  proved require first.has_same_moves(second, viewer.district())
  claim result

  ours = cases.page_of_cases(first, viewer, wanted)
  theirs = cases.page_of_cases(second, viewer, wanted)
  proof cases.pages_alike(first, second, viewer, wanted)
  proof_only(identical(ours, theirs))
}
