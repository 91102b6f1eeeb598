import random
import ./cast { chief, technician }
import ./model
import ./random_stories {
  random_story, story_of_clashes, story_of_corrections, story_of_urgent_work,
}
import ./records { Lapse }
import ./spending { Doubt }
import ./story { decline, ratify, Story, work_on }

// The model has no opinion on the order of moves that crossed.
fn Report.in_id_order(self) -> Report {
  Report {
    ..self,
    estimates: @estimates.sorted_by(move => move.id),
    decisions: @decisions.sorted_by(move => move.id),
    work: @work.sorted_by(work => work.move.id),
    rulings: @rulings.sorted_by(move => move.id),
    corrections: @corrections.sorted_by(move => move.id),
    void: @void.sorted_by(void => void.move.id),
    latest: @latest.sorted(),
  }
}

// Returns the story's report when all but `late` have arrived, once the model has agreed with it.
fn checked_report(story: Story, late: List<MoveId>) -> Report {
  report = Report(story.case, story.stored(late))
  arrived = story.moves.filter(((id, _)) => not late.has(id))
  expect report.in_id_order() == model.report_of(story.case, arrived)
  report
}

test "declined work doesn't finish a repair" {
  var story = Story()
  (quote, _) = story.add_approved_estimate()
  done = story.then(technician, work_on(quote, 850_000, is_finished: true))
  expect story.report().work[0].standing == "unauthorized" and story.report().is_finished

  story.then(chief, decline(done))
  expect not story.report().is_finished and story.report().spending.recorded == 850_000

  // A ratification that crossed the decline leaves the work disputed.
  var disputed = copy story
  disputed.add(chief, ratify(done), [done])
  expect disputed.report().work[0].standing == "disputed" and disputed.report().is_finished

  story.then(chief, ratify(done))
  expect story.report().is_finished
}

test "cases agree with a plain model, and the stories reach every kind of ending" {
  var rng = random.new(1), reached = Set<Text>()
  for round in 0..5000 {
    story = if round < 1500 {
      random_story(edit rng, length: 3 + round % 22)
    } else if round < 2000 {
      story_of_clashes(edit rng, decisions: round % 12)
    } else if round < 3500 {
      story_of_corrections(edit rng, length: 2 + round % 18)
    } else {
      story_of_urgent_work(edit rng, length: 2 + round % 14)
    }

    late = if rng.chance(0.2) { rng.sample(story.moves, 1).map(((id, _)) => id) } else { [] }
    report = checked_report(story, late)
    reached.add(report.status.name)
    for need in report.needs { reached.add(need.name) }
    for void in report.void { reached.add(void.reason.name) }
    for work in report.work { reached.add(work.reason else work.standing) }
  }

  endings = Status.all.map(status => status.name)
    + Need.all.map(need => need.name)
    + Flaw.all.map(flaw => flaw.name)
    + Lapse.all.map(lapse => lapse.name)
    + Doubt.all.map(doubt => doubt.name)
    + ["covered", "ratified", "declined", "disputed", "amount_changed", "withdrawn"]
  expect endings.filter(ending => not reached.has(ending)).is_empty()
}

test "as moves arrive in any order, no work is erased and no money is lost" (seed: u32) {
  var rng = random.new(seed)
  for story in [
    random_story(edit rng, length: 20),
    story_of_corrections(edit rng, length: 16),
    story_of_urgent_work(edit rng, length: 12),
  ] {
    check_each_arrival(story, edit rng)
  }
}

fn check_each_arrival(story: Story, edit rng: random.Rng) {
  var late = story.moves.map(((id, _)) => id), before = Report(story.case, [])
  rng.shuffle(edit late)
  while late.pop() is not none {
    after = checked_report(story, late)
    expect before.work.all(work => after.work.any(kept => kept.move == work.move))
    expect before.void.all(void => after.void.has(void))
    expect after.work.all(work => work.move.act is :work(done) and work.spent <= done.spent)
    expect after.spending.recorded + after.spending.held == spent_in(story.stored(late))

    Totals {
      recorded,
      covered,
      needs_ratification,
      unauthorized,
      ratified,
      declined,
      disputed,
      corrected,
      held: _,
    } = after.spending

    expect recorded
      == covered + needs_ratification + unauthorized + ratified + declined + disputed + corrected
    expect covered <= largest_approved(story.stored(late))
    for quote in after.estimates {
      expect quote.act is :estimate(estimate) and spent_under(quote.id, after) <= estimate.amount
    }

    before = after
  }

  expect before.held.is_empty() and before.missing.is_empty()
}

fn spent_in(stored: [(MoveId, Signed)]) -> Int {
  by_technicians = stored.filter(((_, signed)) => signed.by.role is :technician)
  by_technicians.sum(((_, signed)) => if signed.move.act is :work(done) { done.spent } else { 0 })
}

fn spent_under(estimate: MoveId, report: Report) -> Int {
  report.work.filter(work => work.standing == "covered").sum(work => {
    if work.move.act is :work(done) and done.estimate == estimate { work.spent } else { 0 }
  })
}

fn largest_approved(stored: [(MoveId, Signed)]) -> Int {
  var largest = 0
  for (id, signed) in stored {
    :estimate(estimate) = signed.move.act else continue
    if stored.any(
      ((_, other)) => other.move.act is :approve(approval) and approval.estimate == id
    ) {
      largest = max(largest, estimate.amount)
    }
  }

  largest
}
