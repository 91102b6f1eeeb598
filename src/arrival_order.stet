// Proves that the order in which moves arrive makes no difference to a case. Nothing calls this.
import error
import ./access { Viewer }
import ./cases
import ./moves { MoveId, Signed }
import ./report { Report }
import ./saving { save_all }
import ./state { key_of, State }

// Two servers start alike, and are sent the same moves, in any order and with any repeats. If both
// accept them all, they show anyone the same case.
pub fn order_changes_no_case(
  edit first: State,
  edit second: State,
  ours: [Signed],
  theirs: [Signed],
  viewer: Viewer,
  id: MoveId,
) -> ProofOnly<Bool> fails nothing {
  proved require first.has_same_moves(second, viewer.district())
  proved require ours.all(signed => theirs.has(signed)) and theirs.all(signed => ours.has(signed))
  proved require has_no_collision(ours)
  claim result

  _ = save_all(edit first, ours) catch _ { return proof_only(true) }
  _ = save_all(edit second, theirs) catch _ { return proof_only(true) }

  // Each has gained a row for each move, and no other.
  prove first.has_same_moves(second, viewer.district())

  shown_first = shown(first, viewer, id)
  shown_second = shown(second, viewer, id)
  proof viewer.reads_alike(first, second, id)
  proof_only(identical(shown_first, shown_second))
}

// One id stands for one move by one post, as it does unless someone has broken SHA-256.
spec fn has_no_collision(arrivals: [Signed]) -> Bool {
  every a in arrivals {
    every b in arrivals {
      if key_of(a) == key_of(b) { a == b }
    }
  }
}

type Shown = case(Report) | refused(error.Error)

fn shown(state: State, viewer: Viewer, id: MoveId) -> Shown {
  :case(cases.report_for(state, viewer, id) catch refusal { return :refused(refusal) })
}
