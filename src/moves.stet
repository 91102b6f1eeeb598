// Moves, as devices make them, and their ids.
import codec
import json { Json }
import sha256
import ./notes { Note }
import ./people { Name, Person }

pub type MoveId = Text where is_id(it), "must be 64 lower-case hex digits"

const hex_digits = ascii_set("0123456789abcdef")

fn is_id(text: Str) -> Bool { text.size == 64 and text.skip(0, hex_digits) == 64 }

// The limit keeps a whole case's total exact in any JSON reader.
pub type Kwacha = Int where 0 <= it <= 1_000_000_000_000

pub type UnixSeconds = Int where 0 <= it <= 253_402_300_799  // to the end of the year 9999
pub type SeenIds = List<MoveId> where it.size <= 500

pub type Equipment = pump | refrigerator | solar_panel
pub data Request { equipment: Equipment, note: Note }
pub data Estimate { amount: Kwacha, note: Note }
pub data Approval { estimate: MoveId }
pub data Reason { note: Note }
pub data Resolution { uphold: MoveId, note: Note }

// `spent` is this record's own cost, and not a running total. Urgent work may have no estimate.
pub data WorkDone { estimate: MoveId? = none, spent: Kwacha, is_finished: Bool, note: Note }
pub WorkDone is Json { null_is_none = false }

pub data WorkReview { work: MoveId, note: Note }

// A record's true figures.
pub data WorkCorrection { work: MoveId, spent: Kwacha, is_finished: Bool, note: Note }

pub type Act =
  | request(Request)
  | estimate(Estimate)
  | approve(Approval)
  | reject(Reason)
  | cancel(Reason)
  | resolve(Resolution)
  | work(WorkDone)
  | ratify(WorkReview)
  | decline(WorkReview)
  | correct(WorkCorrection)

pub Act is Json { tag = :member("type") }

pub fn Act.note(self) -> Str? {
  match self {
    :request(request) => request.note
    :estimate(estimate) => estimate.note
    :approve(_) => none
    :reject(reason) | :cancel(reason) => reason.note
    :resolve(resolution) => resolution.note
    :work(done) => done.note
    :ratify(review) | :decline(review) => review.note
    :correct(figures) => figures.note
  }
}

// A request opens a case, and its id is the case's id. Every other move names that in `case`.
// `seen` has moves of the same case, and stands for all that their authors had seen too.
// `signed_at` comes from a device's clock, so it's only there for people to read.
pub data Move {
  author: Name,
  case: MoveId? = none,
  seen: SeenIds,
  signed_at: UnixSeconds,
  act: Act,
}
  where (act is :request(_)) == (case is none), "every move but a request names its case",
    case is not none or seen.is_empty(), "a request comes first, so it has seen nothing"

pub Move is Json { null_is_none = false }

// A move's id is the hash of its canonical JSON (RFC 8785), so a device can work it out offline.
// No two moves compete for an id, and nobody can swap an estimate for another once it's been seen.
// Devices depend on this, so a field that's added to Move later has to be left out when it's unset.
// Its record also has to refuse a null, or the device would hash a field that this leaves out.
pub fn Move.id(self) -> MoveId { codec.hex(sha256.sha256(@canonical_json())) }

// What a move takes of its author's quota, however it was spelled when it was sent.
pub fn Move.byte_count(self) -> Size { @canonical_json().size }

fn Move.canonical_json(self) -> Text {
  json.sort_keys(json.encode(self)) else panic("a move's own JSON is valid")
}

pub fn Move.case_id(self) -> MoveId { @case else @id() }

// A move, with its author's post.
pub data Signed { move: Move, by: Person }
  where by.name == move.author and (move.act is not :request(_) or by.role is :clinic)
