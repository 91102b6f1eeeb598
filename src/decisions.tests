// What a decision may do to work and to other decisions, on cases that are full of clashes. These
// tests don't use the model, which could share a mistake about what's overruled.
import random
import ./history { History }
import ./moves { MoveId }
import ./random_stories { add_decision, story_of_clashes }
import ./report { Report, WorkView }
import ./story { Story }

test "once everyone has seen a case with no clash, no later decision changes its work" (seed: u32) {
  var rng = random.new(seed), story = story_of_clashes(edit rng, decisions: 0)
  settled = story.report()
  if settled.status is :clash { return }

  for _ in 0..12 {
    add_decision(edit story, edit rng, known: settled.latest)
    expect story.report().work.all(work => {
      settled.work.any(was => work == was or is_covered_afterwards(was, work))
    })
  }
}

// Urgent work is the one kind that a later approval can cover.
fn is_covered_afterwards(was: WorkView, now: WorkView) -> Bool {
  was.reason == "no_approval_seen" and now == WorkView { ..was, standing: "covered", reason: none }
}

// For urgent work, it's the approval that has to be crossed, and an approval may also cover it.
test "a decision that resolves nothing only affects work that it crossed and opposes" (seed: u32) {
  var rng = random.new(seed), story = story_of_clashes(edit rng, decisions: 0)
  for _ in 0..12 {
    before = story.report()
    id = add_decision(edit story, edit rng, known: before.estimates.map(quote => quote.id))
    entries = History(story.stored()).entries
    late = entries.first_where(entry => entry.id == id) else panic("it was just added")
    if late.signed.move.act is :resolve(_) { continue }

    for work in story.report().work.filter(item => not before.work.has(item)) {
      record = entries.first_where(entry => entry.id == work.move.id) else panic("it's shown")
      :work(done) = work.move.act else panic("it isn't work")
      is_in_favor =
        late.signed.move.act is :approve(approval) and done.estimate == approval.estimate
      if work.standing == "covered" {
        expect is_in_favor and late.saw(record)
        expect before.work.any(was => is_covered_afterwards(was, work))
      } else if work.reason == "no_approval_seen" {
        expect not is_in_favor and before.work.any(was => is_covered_afterwards(work, was))
        expect entries.any(entry => {
          entry.signed.move.act is :approve(_) and entry.saw(record) and entry.crossed(late)
        })
      } else {
        expect work.reason == "crossed_a_decision" and not is_in_favor and record.crossed(late)
      }
    }
  }
}

test "a cancellation holds until a district officer upholds an approval" (seed: u32) {
  var rng = random.new(seed), story = story_of_clashes(edit rng, decisions: 0)
  for _ in 0..16 {
    add_decision(edit story, edit rng, known: story.report().estimates.map(quote => quote.id))
    shown = story.report()
    if shown.status is :cancelled | :clash { continue }

    counted = counted_moves(story)
    for cancellation in counted.filter(entry => entry.signed.move.act is :cancel(_)) {
      expect counted.any(later => {
        later.signed.move.act is :resolve(_)
          and later.saw(cancellation)
          and estimate_backed(later, counted) is not none
      })
    }
  }
}

test "an estimate that lost a clash is approved again only with a district officer" (seed: u32) {
  var rng = random.new(seed), story = story_of_clashes(edit rng, decisions: 0)
  var losses = List<(MoveId, MoveId)>()
  for _ in 0..16 {
    id = add_decision(edit story, edit rng, known: story.report().estimates.map(quote => quote.id))
    counted = counted_moves(story)
    if counted.first_where(entry => entry.id == id) is some(added)
        and added.signed.move.act is :resolve(_) {
      unseen = History(story.stored()).entries.filter(entry => not added.saw(entry))
      sides = Report(story.case, story.stored(late: unseen.map(entry => entry.id))).decisions
      for side in counted.filter(entry => sides.any(view => view.id == entry.id)) {
        quote = estimate_backed(side, counted) else continue
        if quote != estimate_backed(added, counted) { losses.push((id, quote)) }
      }
    }

    approved = story.report().approved?.estimate
    for (resolution, _) in losses.filter(((_, quote)) => quote == approved) {
      expect counted.any(later => {
        later.signed.by.role is :district_officer
          and estimate_backed(later, counted) == approved
          and counted.any(entry => entry.id == resolution and later.saw(entry))
      })
    }
  }
}

fn counted_moves(story: Story) -> List<Entry> {
  void = story.report().void.map(item => item.move.id)
  History(story.stored()).entries.filter(entry => not void.has(entry.id))
}

// The estimate that this move approves or upholds.
fn estimate_backed(entry: Entry, counted: [Entry]) -> MoveId? {
  match entry.signed.move.act {
    :approve(approval) => approval.estimate
    :resolve(resolution) =>
      estimate_backed(try counted.first_where(side => side.id == resolution.uphold), counted)
    else => none
  }
}
