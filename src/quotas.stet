// The limits on saved moves. Moves are kept in memory and never removed, so these bound what one
// account can take of it.
part proofs/quotas

import error
import server/private_rows { Private }
import ./byte_totals { bytes_saved_by }
import ./moves { Signed }
import ./people { Person }
import ./state { key_of, MoveKey, State }

pub const max_bytes_by_author = 10_000_000
const max_moves_by_author = 20_000
const max_moves_by_author_in_case = 100

// A full case still takes each person's first few moves, so that others can't freeze it.
const moves_in_full_case = 500
const moves_reserved_for_author = 10

// Fails with the first quota that this new move would pass. `case` is its case's id.
pub fn check_room(state: State, signed: Signed, case: Text) {
  by = signed.by
  in_case = state.moves.count_by(it => it.author_in_case, (by.district, by.name, case))
  is_full = state.moves.count_under((by.district, case)) >= moves_in_full_case
  if is_full and in_case >= moves_reserved_for_author {
    fail error.conflict("This case is full, and you have had your share of it.", code: "case_full")
  }

  in_all = state.moves.count_by(it => it.author, (by.district, by.name))
  if in_case >= max_moves_by_author_in_case or in_all >= max_moves_by_author {
    fail error.conflict("You have made as many moves as one person may.", code: "too_many_moves")
  }

  if signed.move.byte_count() > max_bytes_by_author - bytes_saved_by(state, by) {
    fail error.conflict(
      "Your moves would take more room than one person may.",
      code: "too_many_bytes",
    )
  }
}

// This is for claims. It has its own copy of the limits, so that one slip can't change both.
pub spec fn is_at_limit(state: State, signed: Signed) -> Bool {
  case = key_of(signed).1
  own_in_case = own_rows_in_case(state, signed.by, case).size()
  (case_size(state, signed.by, case) >= 500 and own_in_case >= 10)
    or own_in_case >= 100
    or own_rows(state, signed.by).size() >= 20_000
    or bytes_with(state, signed) > 10_000_000
}

spec fn case_size(state: State, by: Person, case: Text) -> Int {
  state.moves.count_in(:under((by.district, case)))
}

pub spec fn own_rows_in_case(
  state: State,
  by: Person,
  case: Text,
) -> SpecMap<MoveKey, Private<Signed>> {
  state.moves.rows_with(it => it.author_in_case, (by.district, by.name, case))
}

pub spec fn own_rows(state: State, by: Person) -> SpecMap<MoveKey, Private<Signed>> {
  state.moves.rows_with(it => it.author, (by.district, by.name))
}

pub spec fn bytes_with(state: State, signed: Signed) -> Int {
  bytes_saved_by(state, signed.by) + signed.move.byte_count()
}
