// Checks a batch of moves, and adds it to the store.
part proofs/saving

import error
import server/private_rows { Private }
import ./access
import ./moves { Move, Signed }
import ./notes { has_plain_note }
import ./people { Person }
import ./quotas { bytes_with, check_room, is_at_limit, own_rows, own_rows_in_case }
import ./state { is_move_by, key_of, MoveKey, State }

// Returns whether each move is new.
pub fn accept(edit state: State, member_id: Str, batch: [Move]) -> List<Bool> {
  // It only adds moves, and only the caller's own, with plain notes.
  claim identical(state.people, old state.people)
  claim every key: MoveKey {
    identical(state.moves.row(key), (old state).moves.row(key))
      or ((old state).moves.row(key) is none
        and state.moves.row(key) is some(stored)
        and state.people.row(member_id) is some(author)
        and is_move_by(author, key, stored)
        and stored.read(private_rows.read_as(key.0)) is some(signed)
        and has_plain_note(signed.move))
  }

  // A batch that's accepted is all there.
  claim if succeeds {
    state.people.row(member_id) is some(author)
      and sign_all(batch, author) returns arrivals
      and every signed in arrivals { state.moves.row(key_of(signed)) is not none }
  }

  // It changes nothing for any other district.
  claim every district: Text {
    if state.people.row(member_id)?.district != district { state.looks_like(old state, district) }
  }

  by = access.person(state, member_id)
  if first_bad_note(state, by, batch) is some(at) {
    fail error.with_field(
      error.bad_request("must have no control but newline", code: "bad_request"),
      "moves[{at}].act.note",
    )
  }

  save_all(edit state, sign_all(batch, by))
}

// A move that's already saved can always be sent again, whatever its note has.
fn first_bad_note(state: State, by: Person, batch: [Move]) -> Int? {
  claim if result is some(at) {
    0 <= at < batch.size and not has_plain_note(batch[at]) and not is_saved(state, by, batch[at])
  }

  claim every at in 0..(result else batch.size) {
    has_plain_note(batch[at]) or is_saved(state, by, batch[at])
  }

  batch.find_where(move => not has_plain_note(move) and not is_saved(state, by, move))
}

fn is_saved(state: State, by: Person, move: Move) -> Bool {
  state.moves.has((by.district, move.case_id(), move.id()))
}

fn sign_all(batch: [Move], by: Person) -> List<Signed> {
  claim if succeeds {
    result.map(signed => signed.move) == batch and every signed in result { signed.by == by }
  }

  batch.map(move => sign(move, by))
}

// Nothing else about a move is judged as it arrives. Later moves may name it, so a move that its
// author had no right to make is kept too, and has no effect.
fn sign(move: Move, by: Person) -> Signed {
  if move.author != by.name {
    fail error.forbidden("You can only upload your own moves.", code: "not_author")
  }

  if move.act is :request(_) and by.role is not :clinic {
    fail error.forbidden("Only a clinic can request a repair.", code: "not_a_clinic")
  }

  Signed { move, by }
}

pub fn save_all(edit state: State, arrivals: [Signed]) -> List<Bool> {
  claim identical(state.people, old state.people)
  claim only_adds(old state, state, arrivals)
  claim if succeeds {
    every signed in arrivals { state.moves.row(key_of(signed)) is not none }
  }

  claim keeps_other_districts(old state, state, arrivals)

  var are_new = List<Bool>()
  for signed in arrivals {
    invariant keeps_other_districts(old state, state, arrivals)

    are_new.push(save(edit state, signed))
  }

  are_new
}

// Returns false if the move was already there.
fn save(edit state: State, signed: Signed) -> Bool {
  // A repeat is always accepted, and changes nothing.
  claim if (old state).moves.row(key_of(signed)) is not none {
    succeeds and not result and identical(state, old state)
  }

  // What's saved, and where, depends on the move alone, and not on what came before it.
  claim if succeeds and (old state).moves.row(key_of(signed)) is none {
    result and state.moves.row(key_of(signed)) == Private(signed.by.district, signed)
  }

  // A new move is refused just at the limits that NOTES.md gives.
  claim if (old state).moves.row(key_of(signed)) is none { fails == is_at_limit(old state, signed) }

  // Whatever others have uploaded, only my own quotas can refuse my first ten moves on a case.
  claim if own_rows_in_case(old state, signed.by, key_of(signed).1).size() < 10
      and own_rows(old state, signed.by).size() < 20_000
      and bytes_with(old state, signed) <= 10_000_000 {
    succeeds
  }

  // Nobody can take more than their share of the server's memory.
  claim if succeeds and result { bytes_with(old state, signed) <= 10_000_000 }

  claim state.moves.differs_only_at(old state.moves, key_of(signed))

  key = key_of(signed)
  if state.moves.has(key) { return false }
  check_room(state, signed, case: key.1)
  state.moves.insert(key, Private(signed.by.district, signed))
  true
}

// Each row is as it was, or is new and holds one of the arrivals under its own key.
spec fn only_adds(before: State, after: State, arrivals: [Signed]) -> Bool {
  every key: MoveKey {
    identical(after.moves.row(key), before.moves.row(key))
      or (before.moves.row(key) is none and any signed in arrivals {
        key_of(signed) returns _
          and key == key_of(signed)
          and identical(after.moves.row(key), some(Private(signed.by.district, signed)))
      })
  }
}

spec fn keeps_other_districts(before: State, after: State, arrivals: [Signed]) -> Bool {
  every district: Text {
    if every signed in arrivals { signed.by.district != district } {
      after.looks_like(before, district)
    }
  }
}
