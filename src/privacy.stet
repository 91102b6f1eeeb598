// Proves that one district can neither learn of another's moves nor change them. Nothing calls
// this. Each function runs a route's code on two servers that agree only on the caller's district.
import error
import ./access { Viewer }
import ./cases { Page, StoredMoves, Wanted }
import ./moves { Move, MoveId }
import ./people { Person }
import ./saving
import ./state { State }
import ./uploads { Receipts }

pub type Outcome<T> = replied(T) | refused(error.Error)

fn outcome<T>(reply: fn() -> T fails error.Error) -> Outcome<T> {
  :replied(reply() catch refusal { return :refused(refusal) })
}

// GET /cases/:id
pub fn shows_alike(first: State, second: State, viewer: Viewer, id: MoveId) -> ProofOnly<Bool>
    fails nothing {
  proved require first.has_same_moves(second, viewer.district())
  claim result

  ours = outcome(() => cases.report_for(first, viewer, id))
  theirs = outcome(() => cases.report_for(second, viewer, id))
  proof viewer.reads_alike(first, second, id)
  proof_only(identical(ours, theirs))
}

// GET /cases/:id/moves
pub fn downloads_alike(first: State, second: State, viewer: Viewer, id: MoveId) -> ProofOnly<Bool>
    fails nothing {
  proved require first.has_same_moves(second, viewer.district())
  claim result

  ours = outcome(() => cases.moves_for(first, viewer, id))
  theirs = outcome(() => cases.moves_for(second, viewer, id))
  proof viewer.reads_alike(first, second, id)
  proof_only(identical(ours, theirs))
}

// GET /cases
pub fn lists_alike(first: State, second: State, viewer: Viewer, wanted: Wanted) -> ProofOnly<Bool>
    fails nothing {
  proved require first.has_same_moves(second, viewer.district())
  claim result

  ours = cases.page_of_cases(first, viewer, wanted)
  theirs = cases.page_of_cases(second, viewer, wanted)
  proof cases.pages_alike(first, second, viewer, wanted)
  proof_only(identical(ours, theirs))
}

// POST /moves gives the same answer, and leaves the two still alike.
pub fn uploads_alike(
  first: State,
  second: State,
  member_id: Str,
  by: Person,
  batch: [Move],
) -> ProofOnly<Bool> fails nothing {
  proved require first.people.row(member_id) == by and second.people.row(member_id) == by
  proved require first.looks_like(second, by.district)
  claim result

  ours = after_upload(first, member_id, batch)
  theirs = after_upload(second, member_id, batch)
  proof saving.same_uploads(first, second, member_id, by, batch)
  proof_only(end_alike(ours, theirs, by.district))
}

pub data Accepted { state: State, are_new: List<Bool> }

// The store discards the edits of a batch that's refused.
pub fn after_upload(before: State, member_id: Str, batch: [Move]) -> Outcome<Accepted> {
  var state = copy before
  are_new = saving.accept(edit state, member_id, batch) catch refusal { return :refused(refusal) }
  :replied(Accepted { state, are_new })
}

pub spec fn end_alike(first: Outcome<Accepted>, second: Outcome<Accepted>, district: Str) -> Bool {
  match (first, second) {
    (:replied(ours), :replied(theirs)) =>
      ours.are_new == theirs.are_new and ours.state.looks_like(theirs.state, district)
    (:refused(ours), :refused(theirs)) => identical(ours, theirs)
    _ => false
  }
}

// The receipts of POST /moves
pub fn gives_receipts_alike(
  first: State,
  second: State,
  viewer: Viewer,
  batch: [Move],
  are_new: [Bool],
) -> ProofOnly<Bool> fails nothing {
  proved require first.has_same_moves(second, viewer.district())
  claim result

  ours = uploads.receipts_for(first, viewer, batch, are_new)
  theirs = uploads.receipts_for(second, viewer, batch, are_new)
  proof uploads.same_receipts(first, second, viewer, batch, are_new)
  proof_only(identical(ours, theirs))
}
