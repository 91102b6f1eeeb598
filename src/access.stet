// Who is asking, and what they may see.
import error
import server/http
import server/private_rows { Private, Reader }
import ./history { has_distinct_ids }
import ./moves { MoveId, Signed }
import ./people { Person }
import ./state { MoveKey, State }

// An admin has no post, and so has no part in any case.
pub fn person(state: State, member_id: Str) -> Person {
  state.people.get(member_id)
    else fail error.forbidden("This account has no post.", code: "no_post")
}

// The field is private, so that handlers can only read moves through this module.
pub check Viewer { reader: Reader }

pub spec fn Viewer.district(self) -> Text { @reader.owner }

pub fn viewer_for(state: State, caller: http.SignedIn<Text>) -> Viewer {
  claim if succeeds {
    state.people.row(caller.id) is some(holder) and holder.district == result.reader.owner
  }

  Viewer { reader: private_rows.read_as(person(state, caller.id).district) }
}

// Returns a case's moves in the order of their ids. Another district's case has none.
pub fn Viewer.moves_of(self, state: State, case: Str) -> List<(MoveId, Signed)> {
  claim has_distinct_ids(result)
  claim every (id, signed) in result {
    state.moves.row((@reader.owner, case, id)) == Private(@reader.owner, signed)
  }

  claim every id: Text {
    if state.moves.row((@reader.owner, case, id)) is not none {
      any row in result { row.0 == id }
    }
  }

  claim every j in 0..result.size {
    every i in 0..j { result[i].0 < result[j].0 }
  }

  keys = state.moves.all().under((@reader.owner, case)).keys()
  prove every key in keys { key.0 == @district() and key.1 == case }
  prove every j in 0..keys.size {
    every i in 0..j { keys[i].2 < keys[j].2 }
  }

  keys.map(key => (key.2, @move_at(state, key)))
}

fn Viewer.move_at(self, state: State, key: MoveKey) -> Signed {
  claim state.moves.row(key) == Private(@district(), result)

  state.moves.read(key, row => {
    copy row.read(@reader) else panic("a move is stored under its own district")
  }) else panic("the key was just listed")
}

// What's read depends on the district's moves, and on nothing else.
pub proof fn Viewer.reads_alike(self, first: State, second: State, case: Str) {
  require first.has_same_moves(second, @district())
  require @moves_of(first, case) returns _, @moves_of(second, case) returns _
  claim identical(@moves_of(first, case), @moves_of(second, case))

  spec ours = @moves_of(first, case)
  spec theirs = @moves_of(second, case)
  prove every row in ours { theirs.has(row) }
  prove every row in theirs { ours.has(row) }
  same_members_sorted(ours, theirs, (a, b) => a.0 < b.0)
}

// Returns the district's next case, in the order of their ids. The first comes after "".
pub fn Viewer.case_after(self, state: State, case: Str) -> Text? {
  keys = state.moves.all().under(@reader.owner).after((@reader.owner, case)).limit(1).keys()
  keys.first()?.1
}

// So does which case comes next.
pub proof fn Viewer.steps_alike(self, first: State, second: State, case: Str) {
  require first.has_same_moves(second, @district())
  require @case_after(first, case) returns _, @case_after(second, case) returns _
  claim @case_after(first, case) == @case_after(second, case)
}
