// Helpers for writing a case as a story, in which each move names those that its author had seen.
import ./moves {
  Act, Approval, Estimate, Kwacha, Move, MoveId, Reason, Request, Resolution, Signed, WorkDone,
  WorkReview,
}
import ./people { Person }

pub const nurse = Person { name: "mercy", district: "dedza", role: :clinic, clinic: "mua" }
pub const technician = Person { name: "thoko", district: "dedza", role: :technician }
pub const other_technician = Person { name: "yamikani", district: "dedza", role: :technician }
pub const officer = Person { name: "grace", district: "dedza", role: :officer }
pub const other_officer = Person { name: "blessings", district: "dedza", role: :officer }
pub const chief = Person { name: "chifundo", district: "dedza", role: :district_officer }

pub const reject: Act = :reject(Reason { note: "Too dear" })
pub const cancel: Act = :cancel(Reason { note: "It works again" })

pub fn estimate(amount: Kwacha) -> Act { :estimate(Estimate { amount, note: "A new seal" }) }

pub fn approve(quote: MoveId) -> Act { :approve(Approval { estimate: quote }) }

pub fn resolve(uphold: MoveId) -> Act { :resolve(Resolution { uphold, note: "I rang them" }) }

pub fn work_on(quote: MoveId?, spent: Kwacha) -> Act {
  :work(WorkDone { estimate: quote, spent, is_finished: true, note: "Fitted it" })
}

pub fn ratify(work: MoveId) -> Act { :ratify(WorkReview { work, note: "It was needed" }) }

pub fn decline(work: MoveId) -> Act { :decline(WorkReview { work, note: "No receipt" }) }

// `case` is the id of the request that begins the story.
pub data Story { case: MoveId, moves: List<(MoveId, Signed)> }

pub fn Story.new() -> Story {
  act: Act = :request(Request { equipment: :pump, note: "No water" })
  move = Move { author: nurse.name, seen: [], signed_at: 0, act }
  Story { case: move.id(), moves: [(move.id(), Signed { move, by: nurse })] }
}

pub fn Story.add(edit self, by: Person, act: Act, seen: List<MoveId>) -> ignorable MoveId {
  move = Move { author: by.name, case: @case, seen, signed_at: @moves.size, act }
  @moves.push((move.id(), Signed { move, by }))
  move.id()
}

// The moves as the store has them, when all but `late` have been uploaded.
pub fn Story.stored(self, late: List<MoveId> = []) -> List<(MoveId, Signed)> {
  @moves.filter(((id, _)) => not late.has(id)).sorted_by(((id, _)) => id)
}
