import json
import ./cast { nurse }
import ./moves { Act, Move }
import ./notes { Note }
import ./state { put }
import ./story { cancellation_of_size, request_by }

test "a person's total is that of their own moves, and of no other district's" (
  notes: List<(Note, u8)>,
) {
  authors = [nurse, Person { ..nurse, name: "mercy-2" }, Person { ..nurse, district: "zomba" }]
  var state = State {}, totals = [0, 0, 0]
  for signed_at, (note, drawn) in notes {
    which = Int(drawn) % 3
    move = request_by(authors[which].name, signed_at, note)
    put(edit state, Signed { move, by: authors[which] })
    totals[which] += json.encode(move).size
    for at, author in authors { expect bytes_saved_by(state, author) == totals[at] }
  }
}

test "a total counts every digit of every size" {
  var state = State {}, total = 0
  case = request_by("mercy").id()
  for signed_at, size in List.filled_by(1_400, i => 300 + i)
      + List.filled_by(340, i => 1_700 + 99 * i) {
    put(edit state, Signed {
      move: cancellation_of_size(size, "mercy", case, signed_at),
      by: nurse,
    })

    total += size
    expect bytes_saved_by(state, nurse) == total
  }
}

test "the largest move of each kind can be saved, and counts in full" (act: Act) {
  id = request_by("mercy").id()
  var padded = json.decode<json.Tree>(json.encode(act))
  if act is not :approve(_) { expect padded.put_at(["note"], :text("\n".repeat(2_000))) }
  by = Person { ..nurse, name: "m".repeat(64), district: "d".repeat(64) }
  move = Move {
    author: by.name,
    case: if act is :request(_) { none } else { id },
    seen: List.filled(if act is :request(_) { 0 } else { 500 }, id),
    signed_at: 253_402_300_799,
    act: json.decode<Act>(padded.json()),
  }

  var state = State {}
  put(edit state, Signed { move, by })
  expect bytes_saved_by(state, by) == json.encode(move).size
}
