// Cases that are made up at random. Each generator leans toward one part of the rules.
import random
import ./cast { chief, everyone, nurse, officer, other_officer, other_technician, technician }
import ./moves { Act, MoveId }
import ./story {
  approve, cancel, correct, decline, estimate, ratify, reject, resolve, Story, work_on,
}

// Makes up a case. Most moves are sensible and made in sight of recent ones, so that stories get as
// far as resolutions and rulings.
pub fn random_story(edit rng: random.Rng, length: Int) -> Story {
  var story = Story()
  for _ in 0..length {
    quote = story.recent(edit rng, act => act is :estimate(_))
    side = story.recent(edit rng, act => act is :approve(_) | :reject(_) | :cancel(_) | :resolve(_))
    done = story.recent(edit rng, act => act is :work(_))
    (usual_author, act) = match rng.below(20) {
      _ if story.moves.size == 1 => (technician, estimate(100))
      0 => (other_technician, estimate(50 * rng.below(4)))
      1..=5 => (officer, approve(quote))
      6 => (other_officer, reject)
      7 => (nurse, cancel)
      8..=11 => (chief, resolve(side))
      12..=17 => {
        named: MoveId? = if rng.chance(0.05) { none } else { quote }
        (technician, work_on(named, 20 * rng.below(5), is_finished: rng.chance(0.3)))
      }
      18 => (chief, ratify(done))
      else => (chief, decline(done))
    }

    by = if rng.chance(0.1) { everyone[rng.below(everyone.size)] } else { usual_author }
    var seen = List<MoveId>()
    for (id, _) in story.moves.last_items(4) {
      if rng.chance(0.55) { seen.push(id) }
    }

    story.add(by, act, seen)
  }

  story
}

// Makes up a case whose estimate of 90,000 is approved, and whose further moves are mostly work,
// corrections and rulings.
pub fn story_of_corrections(edit rng: random.Rng, length: Int) -> Story {
  var story = Story()
  (quote, approval) = story.add_approved_estimate()
  for _ in 0..length {
    records = story.moves.filter(((_, signed)) => signed.move.act is :work(_))
    (done, record) = rng.choice(records) else story.moves[0]
    spent = [0, 0, 10_000, 30_000, 45_000, 60_000, 90_000, 120_000][rng.below(8)]
    is_finished = rng.chance(0.4)
    (usual_author, act) = match if records.is_empty() { 0 } else { rng.below(24) } {
      0..=2 => (technician, work_on(quote, spent, is_finished))
      3..=5 => (other_technician, work_on(quote, spent, is_finished))
      6..=13 => (record.by, correct(done, spent, is_finished))
      14..=16 => (chief, correct(done, spent, is_finished))
      17..=19 => (chief, ratify(done))
      20..=22 => (chief, decline(done))
      else => (officer, [cancel, reject, approve(quote)][rng.below(3)])
    }

    by = if rng.chance(0.1) { everyone[rng.below(everyone.size)] } else { usual_author }
    sees_all = rng.chance(0.5)
    known = story.moves.filter(_ => sees_all or rng.chance(0.25))
    story.add(by, act, [approval] + known.map(((id, _)) => id))
  }

  story
}

// Makes up a case with two estimates and some work that was done before any decision. Its further
// moves are mostly approvals, with more work, rulings, corrections and clashes.
pub fn story_of_urgent_work(edit rng: random.Rng, length: Int) -> Story {
  var story = Story()
  quotes = [90_000, 60_000].map(amount => story.add(technician, estimate(amount), []))
  urgent_records = 1 + rng.below(3)
  for at in 0..length {
    quote = quotes[if rng.chance(0.8) { 0 } else { 1 }]
    spent = [0, 10_000, 30_000, 45_000, 60_000, 90_000, 120_000][rng.below(7)]
    done = story.recent(edit rng, act => act is :work(_))
    side = story.recent(edit rng, act => act is :approve(_) | :reject(_) | :cancel(_) | :resolve(_))
    (by, act) = match if at < urgent_records { 0 } else { rng.below(20) } {
      0 | 1 => (technician, work_on(if rng.chance(0.1) { none } else { quote }, spent))
      2..=8 => (officer, approve(quote))
      9 => (chief, approve(quote))
      10 | 11 => (other_officer, reject)
      12 => (nurse, cancel)
      13..=15 => (chief, resolve(side))
      16 => (chief, ratify(done))
      17 => (chief, decline(done))
      else => (technician, correct(done, spent, is_finished: rng.chance(0.4)))
    }

    sees_all = rng.chance(0.55)
    known = story.moves.filter(_ => sees_all or rng.chance(0.3))
    story.add(by, act, quotes + known.map(((id, _)) => id))
  }

  story
}

// Makes up a case with three estimates, a few decisions that each lead to work, and then this many
// more decisions.
pub fn story_of_clashes(edit rng: random.Rng, decisions: Int) -> Story {
  var story = Story()
  quotes = List.filled_by(3, _ => story.add(technician, estimate(100), []))
  first = story.add(chief, approve(quotes[0]), quotes)
  story.add(technician, work_on(quotes[0], 10), [first])
  for _ in 0..rng.below(4) {
    decision = add_decision(edit story, edit rng, known: quotes)
    story.add(technician, work_on(quotes[rng.below(2)], 10), [decision])
  }

  for _ in 0..decisions { add_decision(edit story, edit rng, known: quotes) }
  story
}

// Its signer had seen `known`, and either the whole case or one more move. Half of those who see a
// clash in the whole case resolve it, and so do a few who don't see it all.
pub fn add_decision(
  edit story: Story,
  edit rng: random.Rng,
  known: List<MoveId>,
) -> ignorable MoveId {
  shown = story.report()
  sees_all = rng.chance(0.5)
  seen = known + if sees_all { shown.latest } else { [story.moves[rng.below(story.moves.size)].0] }
  act = if shown.status is :clash and rng.chance(if sees_all { 0.5 } else { 0.1 }) {
    resolve(shown.decisions[rng.below(shown.decisions.size)].id)
  } else {
    match rng.below(8) {
      0..=4 => approve(shown.estimates[rng.below(3)].id)
      5 | 6 => reject
      else => cancel
    }
  }

  story.add(if act is :resolve(_) or rng.chance(0.4) { chief } else { officer }, act, seen)
}

// One of the last two moves of some kind, or the request if there are none.
fn Story.recent(self, edit rng: random.Rng, is_wanted: fn(Act) -> Bool) -> MoveId {
  wanted = @moves.filter(((_, signed)) => is_wanted(signed.move.act))
  rng.choice(wanted.last_items(2))?.0 else @case
}
