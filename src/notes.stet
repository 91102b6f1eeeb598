// The rule on notes: 1 to 2,000 bytes, with no control character but newline. JSON writers disagree
// about how to escape those, which would change a move's id.
//
// An older release saved notes with U+0080 to U+009F. Those moves still have to open, and can be
// sent again, so the type lets these characters through, and only a new move is refused for them.
// saving.stet refuses it, and a rule in state.stet makes sure that none is saved.
import ./moves { Move }

pub type Note = Text where is_note(it), "must be 1 to 2,000 bytes, with no control but newline"

fn is_note(text: Str) -> Bool {
  1 <= text.size <= 2_000 and text.bytes.all(b => b == '\n' or (b >= ' ' and b != 0x7f))
}

// Whether its note, if it has one, is fit for a new move.
pub fn has_plain_note(move: Move) -> Bool {
  note = move.act.note() else return true
  note.chars.all(c => c is '\n' | ' '..='~' or Int(c) >= 0xa0)
}
