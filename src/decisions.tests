// What a decision may do to work, on cases that are full of clashes. These tests don't use the
// model, which could share a mistake about what's overruled.
import random
import ./history { History }
import ./moves { MoveId }
import ./report { Report }
import ./story { approve, cancel, chief, estimate, reject, resolve, Story, technician, work_on }

fn Story.report(self) -> Report { Report(@case, @stored()) }

// A case with three estimates, and then a few decisions, each with work by someone who had seen it.
fn case_with_work(edit rng: random.Rng) -> Story {
  var story = Story()
  quotes = List.filled_by(3, _ => story.add(technician, estimate(100), []))
  first = story.add(chief, approve(quotes[0]), quotes)
  story.add(technician, work_on(quotes[0], 10), [first])
  for _ in 0..rng.below(4) {
    decision = story.add_decision(edit rng, known: quotes)
    story.add(technician, work_on(quotes[rng.below(2)], 10), [decision])
  }

  story
}

// Its signer had seen `known`, and either the whole case or one more move. Half of those who see a
// clash in the whole case resolve it, and so do a few who don't see it all.
fn Story.add_decision(edit self, edit rng: random.Rng, known: List<MoveId>) -> MoveId {
  shown = @report()
  sees_all = rng.chance(0.5)
  seen = known + if sees_all { shown.latest } else { [@moves[rng.below(@moves.size)].0] }
  act = if shown.status is :clash and rng.chance(if sees_all { 0.5 } else { 0.1 }) {
    resolve(shown.decisions[rng.below(shown.decisions.size)].id)
  } else {
    match rng.below(8) {
      0..=4 => approve(shown.estimates[rng.below(3)].id)
      5 | 6 => reject
      else => cancel
    }
  }

  @add(chief, act, seen)
}

test "once everyone has seen a case with no clash, no later decision changes its work" (seed: u32) {
  var rng = random.new(seed), story = case_with_work(edit rng)
  settled = story.report()
  if settled.status is :clash { return }

  for _ in 0..12 {
    _ = story.add_decision(edit rng, known: settled.latest)
    expect story.report().work.all(work => settled.work.has(work))
  }
}

test "a decision that resolves nothing only affects work that it crossed and opposes" (seed: u32) {
  var rng = random.new(seed), story = case_with_work(edit rng)
  for _ in 0..12 {
    before = story.report()
    id = story.add_decision(edit rng, known: before.estimates.map(quote => quote.id))
    entries = History(story.stored()).entries
    late = entries.first_where(entry => entry.id == id) else panic("it was just added")
    if late.signed.move.act is :resolve(_) { continue }

    for work in story.report().work.filter(item => not before.work.has(item)) {
      expect work.reason == "crossed_a_decision"
      expect entries.any(entry => entry.id == work.move.id and entry.crossed(late))
      if late.signed.move.act is :approve(approval) {
        expect work.move.act is :work(done) and done.estimate != approval.estimate
      }
    }
  }
}
