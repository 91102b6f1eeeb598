// Helpers for writing a case as a story, in which each move names those that its author had seen.
import json
import ./cast { nurse, officer, technician }
import ./ledger { Flaw }
import ./moves {
  Act, Approval, Estimate, Kwacha, Move, MoveId, Reason, Request, Resolution, Signed, UnixSeconds,
  WorkCorrection, WorkDone, WorkReview,
}
import ./notes { Note }
import ./people { Name, Person }
import ./report { Report }

pub const reject: Act = :reject(Reason { note: "Too dear" })
pub const cancel: Act = :cancel(Reason { note: "It works again" })

pub fn estimate(amount: Kwacha) -> Act { :estimate(Estimate { amount, note: "A new seal" }) }

pub fn approve(quote: MoveId) -> Act { :approve(Approval { estimate: quote }) }

pub fn resolve(uphold: MoveId) -> Act { :resolve(Resolution { uphold, note: "I rang them" }) }

pub fn work_on(quote: MoveId?, spent: Kwacha, is_finished: Bool = true) -> Act {
  :work(WorkDone { estimate: quote, spent, is_finished, note: "Fitted it" })
}

pub fn ratify(work: MoveId) -> Act { :ratify(WorkReview { work, note: "It was needed" }) }

pub fn decline(work: MoveId) -> Act { :decline(WorkReview { work, note: "No receipt" }) }

pub fn correct(work: MoveId, spent: Kwacha, is_finished: Bool = false) -> Act {
  :correct(WorkCorrection { work, spent, is_finished, note: "I mistyped it" })
}

pub fn request_by(author: Name, signed_at: UnixSeconds = 0, note: Note = "No water") -> Move {
  Move { author, seen: [], signed_at, act: :request(Request { equipment: :pump, note }) }
}

// A move with just this many bytes of JSON. It names its case over and over, and its note has the
// rest.
pub fn cancellation_of_size(
  bytes: Int,
  author: Name,
  case: MoveId,
  signed_at: UnixSeconds,
) -> Move {
  seen = List.filled(min((bytes - 300) / 67, 500), case)
  short = Move { author, case, seen, signed_at, act: :cancel(Reason { note: "x" }) }
  Move { ..short, act: :cancel(Reason { note: "x".repeat(1 + bytes - json.encode(short).size) }) }
}

// `case` is the id of the request that begins the story.
pub data Story { case: MoveId, moves: List<(MoveId, Signed)> }

pub fn Story.new(by: Person = nurse, note: Note = "No water") -> Story {
  move = request_by(by.name, note: note)
  Story { case: move.id(), moves: [(move.id(), Signed { move, by })] }
}

pub fn Story.add(edit self, by: Person, act: Act, seen: List<MoveId>) -> ignorable MoveId {
  move = Move { author: by.name, case: @case, seen, signed_at: @moves.size, act }
  @moves.push((move.id(), Signed { move, by }))
  move.id()
}

// Adds a move whose author had seen all the earlier ones.
pub fn Story.then(edit self, by: Person, act: Act) -> ignorable MoveId {
  @add(by, act, @moves.map(((id, _)) => id))
}

// Adds an estimate and Grace's approval of it, and returns their ids.
pub fn Story.add_approved_estimate(edit self, amount: Kwacha = 90_000) -> (MoveId, MoveId) {
  quote = @then(technician, estimate(amount))
  (quote, @then(officer, approve(quote)))
}

// The moves with these ids, as a device would upload them.
pub fn Story.batch(self, ids: [MoveId]) -> List<Move> {
  ids.map(id => @moves.first_where(((other, _)) => other == id)?.1.move else panic("it's no move"))
}

// The moves as the store has them, when all but `late` have been uploaded.
pub fn Story.stored(self, late: List<MoveId> = []) -> List<(MoveId, Signed)> {
  @moves.filter(((id, _)) => not late.has(id)).sorted_by(((id, _)) => id)
}

pub fn Story.report(self) -> Report { Report(@case, @stored()) }

// Why a move is void, if it is.
pub fn Story.flaw(self, id: MoveId) -> Flaw? {
  @report().void.first_where(void => void.move.id == id)?.reason
}

// A record's standing and any reason, as in "unauthorized as over_estimate".
pub fn Story.standing(self, id: MoveId) -> Text { @standing_and_amount(id).0 }

pub fn Story.standing_and_amount(self, id: MoveId) -> (Text, Kwacha) {
  work = @report().work.first_where(item => item.move.id == id) else panic("the work is gone")
  (work.standing + if work.reason is some(reason) { " as {reason}" } else { "" }, work.spent)
}
