// Helpers for writing a case as a story, in which each move names those that its author had seen.
import json
import random
import ./ledger { Flaw }
import ./moves {
  Act, Approval, Estimate, Kwacha, Move, MoveId, Reason, Request, Resolution, Signed, UnixSeconds,
  WorkCorrection, WorkDone, WorkReview,
}
import ./people { Name, Person }
import ./report { Report }

pub const nurse = Person { name: "mercy", district: "dedza", role: :clinic, clinic: "mua" }
pub const technician = Person { name: "thoko", district: "dedza", role: :technician }
pub const other_technician = Person { name: "yamikani", district: "dedza", role: :technician }
pub const officer = Person { name: "grace", district: "dedza", role: :officer }
pub const other_officer = Person { name: "blessings", district: "dedza", role: :officer }
pub const chief = Person { name: "chifundo", district: "dedza", role: :district_officer }
pub const other_chief = Person { name: "dalitso", district: "dedza", role: :district_officer }

pub const reject: Act = :reject(Reason { note: "Too dear" })
pub const cancel: Act = :cancel(Reason { note: "It works again" })

pub fn estimate(amount: Kwacha) -> Act { :estimate(Estimate { amount, note: "A new seal" }) }

pub fn approve(quote: MoveId) -> Act { :approve(Approval { estimate: quote }) }

pub fn resolve(uphold: MoveId) -> Act { :resolve(Resolution { uphold, note: "I rang them" }) }

pub fn work_on(quote: MoveId?, spent: Kwacha, is_finished: Bool = true) -> Act {
  :work(WorkDone { estimate: quote, spent, is_finished, note: "Fitted it" })
}

pub fn ratify(work: MoveId) -> Act { :ratify(WorkReview { work, note: "It was needed" }) }

pub fn decline(work: MoveId) -> Act { :decline(WorkReview { work, note: "No receipt" }) }

pub fn correct(work: MoveId, spent: Kwacha, is_finished: Bool = false) -> Act {
  :correct(WorkCorrection { work, spent, is_finished, note: "I mistyped it" })
}

// A move with just this many bytes of JSON. It names its case over and over, and its note has the
// rest.
pub fn cancellation_of_size(
  bytes: Int,
  author: Name,
  case: MoveId,
  signed_at: UnixSeconds,
) -> Move {
  seen = List.filled(min((bytes - 300) / 67, 500), case)
  short = Move { author, case, seen, signed_at, act: :cancel(Reason { note: "x" }) }
  Move { ..short, act: :cancel(Reason { note: "x".repeat(1 + bytes - json.encode(short).size) }) }
}

// `case` is the id of the request that begins the story.
pub data Story { case: MoveId, moves: List<(MoveId, Signed)> }

pub fn Story.new() -> Story {
  act: Act = :request(Request { equipment: :pump, note: "No water" })
  move = Move { author: nurse.name, seen: [], signed_at: 0, act }
  Story { case: move.id(), moves: [(move.id(), Signed { move, by: nurse })] }
}

pub fn Story.add(edit self, by: Person, act: Act, seen: List<MoveId>) -> ignorable MoveId {
  move = Move { author: by.name, case: @case, seen, signed_at: @moves.size, act }
  @moves.push((move.id(), Signed { move, by }))
  move.id()
}

// Adds a move whose author had seen all the earlier ones.
pub fn Story.then(edit self, by: Person, act: Act) -> ignorable MoveId {
  @add(by, act, @moves.map(((id, _)) => id))
}

// Adds an estimate and Grace's approval of it, and returns their ids.
pub fn Story.add_approved_estimate(edit self, amount: Kwacha = 90_000) -> (MoveId, MoveId) {
  quote = @then(technician, estimate(amount))
  (quote, @then(officer, approve(quote)))
}

// The moves as the store has them, when all but `late` have been uploaded.
pub fn Story.stored(self, late: List<MoveId> = []) -> List<(MoveId, Signed)> {
  @moves.filter(((id, _)) => not late.has(id)).sorted_by(((id, _)) => id)
}

pub fn Story.report(self) -> Report { Report(@case, @stored()) }

// Why a move is void, if it is.
pub fn Story.flaw(self, id: MoveId) -> Flaw? {
  @report().void.first_where(void => void.move.id == id)?.reason
}

// A record's standing and any reason, as in "unauthorized as over_estimate".
pub fn Story.standing(self, id: MoveId) -> Text { @standing_and_amount(id).0 }

pub fn Story.standing_and_amount(self, id: MoveId) -> (Text, Kwacha) {
  work = @report().work.first_where(item => item.move.id == id) else panic("the work is gone")
  (work.standing + if work.reason is some(reason) { " as {reason}" } else { "" }, work.spent)
}

pub const other_nurse = Person {
  name: "tadala",
  district: "dedza",
  role: :clinic,
  clinic: "golomoti",
}

pub const cast: List<Person> = [
  nurse,
  other_nurse,
  technician,
  other_technician,
  officer,
  other_officer,
  chief,
]

// Makes up a case. Most moves are sensible and made in sight of recent ones, so that stories get as
// far as resolutions and rulings.
pub fn random_story(edit rng: random.Rng, length: Int) -> Story {
  var story = Story()
  for _ in 0..length {
    quote = story.recent(edit rng, act => act is :estimate(_))
    side = story.recent(edit rng, act => act is :approve(_) | :reject(_) | :cancel(_) | :resolve(_))
    done = story.recent(edit rng, act => act is :work(_))
    (usual_author, act) = match rng.below(20) {
      _ if story.moves.size == 1 => (technician, estimate(100))
      0 => (other_technician, estimate(50 * rng.below(4)))
      1..=5 => (officer, approve(quote))
      6 => (other_officer, reject)
      7 => (nurse, cancel)
      8..=11 => (chief, resolve(side))
      12..=17 => {
        named: MoveId? = if rng.chance(0.05) { none } else { quote }
        (technician, work_on(named, 20 * rng.below(5), is_finished: rng.chance(0.3)))
      }
      18 => (chief, ratify(done))
      else => (chief, decline(done))
    }

    by = if rng.chance(0.1) { cast[rng.below(cast.size)] } else { usual_author }
    var seen = List<MoveId>()
    for (id, _) in story.moves.last_items(4) {
      if rng.chance(0.55) { seen.push(id) }
    }

    story.add(by, act, seen)
  }

  story
}

// Makes up a case whose estimate of 90,000 is approved, and whose further moves are mostly work,
// corrections and rulings.
pub fn story_of_corrections(edit rng: random.Rng, length: Int) -> Story {
  var story = Story()
  (quote, approval) = story.add_approved_estimate()
  for _ in 0..length {
    records = story.moves.filter(((_, signed)) => signed.move.act is :work(_))
    (done, record) = rng.choice(records) else story.moves[0]
    spent = [0, 0, 10_000, 30_000, 45_000, 60_000, 90_000, 120_000][rng.below(8)]
    is_finished = rng.chance(0.4)
    (usual_author, act) = match if records.is_empty() { 0 } else { rng.below(24) } {
      0..=2 => (technician, work_on(quote, spent, is_finished))
      3..=5 => (other_technician, work_on(quote, spent, is_finished))
      6..=13 => (record.by, correct(done, spent, is_finished))
      14..=16 => (chief, correct(done, spent, is_finished))
      17..=19 => (chief, ratify(done))
      20..=22 => (chief, decline(done))
      else => (officer, [cancel, reject, approve(quote)][rng.below(3)])
    }

    by = if rng.chance(0.1) { cast[rng.below(cast.size)] } else { usual_author }
    sees_all = rng.chance(0.5)
    known = story.moves.filter(_ => sees_all or rng.chance(0.25))
    story.add(by, act, [approval] + known.map(((id, _)) => id))
  }

  story
}

// Makes up a case with two estimates and some work that was done before any decision. Its further
// moves are mostly approvals, with more work, rulings, corrections and clashes.
pub fn story_of_urgent_work(edit rng: random.Rng, length: Int) -> Story {
  var story = Story()
  quotes = [90_000, 60_000].map(amount => story.add(technician, estimate(amount), []))
  urgent_records = 1 + rng.below(3)
  for at in 0..length {
    quote = quotes[if rng.chance(0.8) { 0 } else { 1 }]
    spent = [0, 10_000, 30_000, 45_000, 60_000, 90_000, 120_000][rng.below(7)]
    done = story.recent(edit rng, act => act is :work(_))
    side = story.recent(edit rng, act => act is :approve(_) | :reject(_) | :cancel(_) | :resolve(_))
    (by, act) = match if at < urgent_records { 0 } else { rng.below(20) } {
      0 | 1 => (technician, work_on(if rng.chance(0.1) { none } else { quote }, spent))
      2..=8 => (officer, approve(quote))
      9 => (chief, approve(quote))
      10 | 11 => (other_officer, reject)
      12 => (nurse, cancel)
      13..=15 => (chief, resolve(side))
      16 => (chief, ratify(done))
      17 => (chief, decline(done))
      else => (technician, correct(done, spent, is_finished: rng.chance(0.4)))
    }

    sees_all = rng.chance(0.55)
    known = story.moves.filter(_ => sees_all or rng.chance(0.3))
    story.add(by, act, quotes + known.map(((id, _)) => id))
  }

  story
}

// One of the last two moves of some kind, or the request if there are none.
fn Story.recent(self, edit rng: random.Rng, is_wanted: fn(Act) -> Bool) -> MoveId {
  wanted = @moves.filter(((_, signed)) => is_wanted(signed.move.act))
  rng.choice(wanted.last_items(2))?.0 else @case
}

// Makes up a case with three estimates, a few decisions that each lead to work, and then this many
// more decisions.
pub fn story_of_clashes(edit rng: random.Rng, decisions: Int) -> Story {
  var story = Story()
  quotes = List.filled_by(3, _ => story.add(technician, estimate(100), []))
  first = story.add(chief, approve(quotes[0]), quotes)
  story.add(technician, work_on(quotes[0], 10), [first])
  for _ in 0..rng.below(4) {
    decision = story.add_decision(edit rng, known: quotes)
    story.add(technician, work_on(quotes[rng.below(2)], 10), [decision])
  }

  for _ in 0..decisions { story.add_decision(edit rng, known: quotes) }
  story
}

// Its signer had seen `known`, and either the whole case or one more move. Half of those who see a
// clash in the whole case resolve it, and so do a few who don't see it all.
pub fn Story.add_decision(
  edit self,
  edit rng: random.Rng,
  known: List<MoveId>,
) -> ignorable MoveId {
  shown = @report()
  sees_all = rng.chance(0.5)
  seen = known + if sees_all { shown.latest } else { [@moves[rng.below(@moves.size)].0] }
  act = if shown.status is :clash and rng.chance(if sees_all { 0.5 } else { 0.1 }) {
    resolve(shown.decisions[rng.below(shown.decisions.size)].id)
  } else {
    match rng.below(8) {
      0..=4 => approve(shown.estimates[rng.below(3)].id)
      5 | 6 => reject
      else => cancel
    }
  }

  @add(if act is :resolve(_) or rng.chance(0.4) { chief } else { officer }, act, seen)
}
