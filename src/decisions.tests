// What a decision may do to work, on cases that are full of clashes. These tests don't use the
// model, which could share a mistake about what's overruled.
import random
import ./history { History }
import ./story { story_of_clashes }

test "once everyone has seen a case with no clash, no later decision changes its work" (seed: u32) {
  var rng = random.new(seed), story = story_of_clashes(edit rng, decisions: 0)
  settled = story.report()
  if settled.status is :clash { return }

  for _ in 0..12 {
    story.add_decision(edit rng, known: settled.latest)
    expect story.report().work.all(work => settled.work.has(work))
  }
}

test "a decision that resolves nothing only affects work that it crossed and opposes" (seed: u32) {
  var rng = random.new(seed), story = story_of_clashes(edit rng, decisions: 0)
  for _ in 0..12 {
    before = story.report()
    id = story.add_decision(edit rng, known: before.estimates.map(quote => quote.id))
    entries = History(story.stored()).entries
    late = entries.first_where(entry => entry.id == id) else panic("it was just added")
    if late.signed.move.act is :resolve(_) { continue }

    for work in story.report().work.filter(item => not before.work.has(item)) {
      expect work.reason == "crossed_a_decision"
      expect entries.any(entry => entry.id == work.move.id and entry.crossed(late))
      if late.signed.move.act is :approve(approval) {
        expect work.move.act is :work(done) and done.estimate != approval.estimate
      }
    }
  }
}
