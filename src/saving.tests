import json
import random
import ./cast { other_nurse }
import ./moves { Act, MoveId, Reason }
import ./people { Name }
import ./story {
  cancel, cancellation_of_size, correct, decline, estimate, ratify, reject, resolve, Story, work_on,
}

// Returns the code of the batch's refusal, if there's one. The store would then discard its edits.
fn try_upload(edit state: State, name: Name, batch: [Move]) -> Text? {
  var after = copy state
  after.people.put(name, Person { ..other_nurse, name })
  _ = accept(edit after, name, batch) catch refusal { return "{refusal.code}" }
  state = after
  none
}

test "however others crowd a case, everyone's first ten moves on it get in" (seed: u32) {
  var rng = random.new(seed), state = State {}, made = [0; 30]
  case = Story().case
  for _ in 0..60 {
    // Six people send large batches, and the rest send a few moves at a time.
    is_crowding = rng.chance(0.6)
    who = if is_crowding { rng.below(6) } else { 6 + rng.below(24) }
    count = 1 + rng.below(if is_crowding { 50 } else { 10 })
    author: Name = "person-{who}"
    batch = List.filled_by(count, i => Move {
      author,
      case,
      seen: [],
      signed_at: made[who] + i,
      act: cancel,
    })

    refused = try_upload(edit state, author, batch)
    if made[who] + count <= 10 { expect refused is none }
    if refused is none { made[who] += count }
  }
}

test "a new move of any kind is refused just if its note has a control character but newline" (
  other: Char,
) {
  (id, request) = copy Story().moves[0]
  kind = each(
    request.move.act,
    estimate(1),
    reject,
    cancel,
    resolve(id),
    work_on(id, 1),
    ratify(id),
    decline(id),
    correct(id, 1),
  )
  case: MoveId? = if kind is :request(_) { none } else { id }
  var fields = json.decode<json.Tree>(json.encode(kind))
  for character in List.filled_by(256, code => Char(u8(code))) + [other] {
    expect fields.put_at(["note"], :text("a{character}b"))
    var state = State {}
    is_accepted = json.try_decode<Act>(fields.json()) is some(act)
      and try_upload(edit state, "tadala", [
        Move { author: "tadala", case, seen: [], signed_at: 0, act },
      ]) is none
    expect is_accepted == (Int(character) is not (0..=9 | 11..=0x1f | 0x7f..=0x9f))
  }
}

// Saves moves whatever the limits, as an older release might have.
fn put_moves(edit state: State, name: Name, case: MoveId, count: Int, bytes: Int) {
  for signed_at in 0..count {
    move = cancellation_of_size(bytes, name, case, signed_at)
    signed = Signed { move, by: Person { ..other_nurse, name } }
    state.moves.insert(key_of(signed), Private(signed.by.district, signed))
  }
}

test "a saved move with a control character can be sent again, but only in its own district" {
  act: Act = :cancel(Reason { note: "a\u{85}\u{9b}" })
  move = Move { author: "tadala", case: Story().case, seen: [], signed_at: 0, act }
  (district, code) = each(("dedza", none), ("zomba", some("bad_request")))
  signed = Signed { move, by: Person { ..other_nurse, district } }
  var state = State {}
  state.moves.insert(key_of(signed), Private(district, signed))
  expect try_upload(edit state, "tadala", [move, Move { ..move, act: cancel }]) == code
  expect try_upload(edit state, "tadala", [move, Move { ..move, signed_at: 1 }]) == "bad_request"
}

test "a control character is refused before a move in another's name, or one that doesn't fit" {
  var state = State {}
  case = Story().case
  put_moves(edit state, "tadala", case, count: 100, bytes: 300)
  first = Move { author: each("tadala", "mercy"), case, seen: [], signed_at: 0, act: cancel }
  second = Move { ..first, author: "tadala", act: :cancel(Reason { note: "\u{9f}" }) }
  expect try_upload(edit state, "tadala", [first, second]) == "bad_request"
}

test "someone who is past their bytes gets the first limit that applies, and can still repeat" {
  (own, others, code) = each(
    (9, 600, "too_many_bytes"),
    (10, 489, "too_many_bytes"),
    (10, 490, "case_full"),
    (100, 399, "too_many_moves"),
    (100, 400, "case_full"),
  )
  var state = State {}
  case = Story().case
  elsewhere: MoveId = "0".repeat(64)
  put_moves(edit state, "tadala", elsewhere, count: 300, bytes: 35_000)
  put_moves(edit state, "tadala", case, count: own, bytes: 300)
  put_moves(edit state, "others", case, count: others, bytes: 300)
  expect try_upload(edit state, "tadala", [cancellation_of_size(301, "tadala", case, 0)]) == code
  expect try_upload(edit state, "tadala", [cancellation_of_size(300, "tadala", case, 0)]) is none
}
