// Work that was done before any decision, and approved afterwards.
import random
import ./cast { chief, nurse, officer, other_officer, other_technician, technician }
import ./history { History }
import ./moves { Kwacha, MoveId }
import ./random_stories { story_of_urgent_work }
import ./story {
  approve, cancel, correct, decline, estimate, ratify, reject, resolve, Story, work_on,
}

const waiting = "unauthorized as no_approval_seen"

// Adds an estimate of 90,000 and a record that names it, and returns their ids.
fn Story.add_urgent_work(edit self, spent: Kwacha = 60_000) -> (MoveId, MoveId) {
  quote = @then(technician, estimate(90_000))
  (quote, @then(technician, work_on(quote, spent)))
}

test "only an approval whose signer had seen the work covers it, and it then stays covered" {
  var story = Story()
  (quote, done) = story.add_urgent_work()
  story.add(officer, approve(quote), [quote])
  expect story.standing(done) == waiting
  story.then(other_officer, approve(quote))
  expect story.standing(done) == "covered"

  story.then(nurse, cancel)
  expect story.report().status is :cancelled and story.report().needs.is_empty()
  expect story.standing(done) == "covered"
}

test "an approval covers the records that name its estimate, at their present amounts" {
  var story = Story()
  (quote, first) = story.add_urgent_work(spent: 30_000)
  unnamed = story.then(other_technician, work_on(none, 20_000))
  story.then(officer, approve(quote))
  expect story.standing(first) == "covered" and story.standing(unnamed) == waiting
  expect story.standing(story.then(technician, work_on(quote, 25_000))) == "covered"

  story.then(technician, correct(first, 3_000))
  totals = story.report().spending
  expect (totals.covered, totals.unauthorized, totals.corrected) == (28_000, 20_000, 27_000)
}

test "an approval that a cancellation crossed covers urgent work only once it's upheld" {
  var story = Story()
  (quote, done) = story.add_urgent_work()
  approval = story.then(officer, approve(quote))
  expect story.standing(done) == "covered"
  cancellation = story.add(nurse, cancel, [done])
  expect story.report().status is :clash and story.standing(done) == waiting

  (upheld, expected) = each((approval, "covered"), (cancellation, waiting))
  story.then(chief, resolve(upheld))
  expect story.standing(done) == expected
}

test "a rejection that's reconsidered matters only if the work's author had seen it" {
  var story = Story()
  quote = story.then(technician, estimate(90_000))
  rejection = story.then(other_officer, reject)
  (seen, expected) = each((quote, "covered"), (rejection, "unauthorized as saw_rejection"))
  done = story.add(technician, work_on(quote, 60_000), [seen])
  story.then(officer, approve(quote))
  expect story.report().status is :approved and story.standing(done) == expected
}

test "neither a side that's taken in a clash nor a resolution covers urgent work" {
  var story = Story()
  (quote, _) = story.add_approved_estimate()
  story.add(other_officer, reject, [quote])
  done = story.add(technician, work_on(quote, 60_000), [quote])
  second = story.then(officer, approve(quote))
  expect story.report().status is :clash and story.standing(done) == waiting
  story.then(chief, resolve(second))
  expect story.report().status is :approved and story.standing(done) == waiting
  story.then(officer, approve(quote))
  expect story.standing(done) == "covered"
}

test "a district officer can rule on urgent work that's covered, and no approval undoes that" {
  var story = Story()
  (quote, done) = story.add_urgent_work()
  story.then(officer, approve(quote))
  story.then(chief, decline(done))
  expect story.report().void.is_empty() and story.standing(done) == "declined"
  story.then(other_officer, approve(quote))
  expect story.standing(done) == "declined"

  story.then(chief, ratify(done))
  totals = story.report().spending
  expect story.standing(done) == "ratified" and (totals.ratified, totals.covered) == (60_000, 0)
}

test "an approval afterwards covers no more than its estimate named" {
  var story = Story()
  (spent, expected) = each((90_000, "covered"), (90_001, waiting))
  (quote, done) = story.add_urgent_work(spent)
  story.then(officer, approve(quote))
  expect story.standing(done) == expected
}

test "urgent work that's over its estimate is covered just while it's corrected to fit" {
  var story = Story()
  (quote, done) = story.add_urgent_work(spent: 850_000)
  story.then(officer, approve(quote))
  expect story.report().needs == [:ratification]
  story.then(technician, correct(done, 85_000))
  expect story.standing(done) == "covered"
  story.then(technician, correct(done, 90_001))
  expect story.standing(done) == waiting
  story.then(technician, correct(done, 0))
  expect story.standing(done) == "withdrawn"
}

test "urgent work that was withdrawn when it was approved isn't covered when it's brought back" {
  var story = Story()
  (quote, done) = story.add_urgent_work(spent: 90_000)
  story.then(technician, correct(done, 0))
  story.then(officer, approve(quote))
  story.then(nurse, cancel)
  story.then(technician, correct(done, 90_000))
  shown = story.report()
  expect story.standing(done) == waiting and shown.spending.covered == 0
  expect shown.status is :cancelled and shown.needs == [:ratification]

  story.then(chief, ratify(done))
  expect story.standing(done) == "ratified" and story.report().needs.is_empty()
}

test "an approval covers urgent work up to the amount that its signer could see" {
  var story = Story()
  (quote, done) = story.add_urgent_work(spent: 80_000)
  story.then(technician, correct(done, 50_000))
  story.then(officer, approve(quote))
  expect story.standing(done) == "covered"
  for spent in [40_000, 50_000] {
    story.then(technician, correct(done, spent))
    expect story.standing(done) == "covered"
  }

  before_rise = story.report().latest
  story.then(technician, correct(done, 50_001))
  expect story.standing(done) == waiting
  story.add(other_officer, approve(quote), before_rise)
  expect story.standing(done) == waiting
  story.then(officer, approve(quote))
  expect story.standing(done) == "covered" and story.report().spending.covered == 50_001
}

test "urgent records share an estimate's room, and estimates don't add up" {
  var story = Story()
  (quote, first) = story.add_urgent_work()
  named = each(quote, story.then(other_technician, estimate(90_000)))
  (spent, expected) = each((30_000, "covered"), (30_001, waiting))
  second = story.then(other_technician, work_on(named, spent))
  story.then(officer, approve(quote))
  story.then(officer, approve(named))
  expect story.standing(first) == "covered" and story.standing(second) == expected

  story.then(chief, decline(first))
  expect story.standing(second) == "covered"
}

test "urgent records that crossed and overspend together aren't covered, whichever is approved" {
  var story = Story()
  (quote, ours) = story.add_urgent_work()
  theirs = story.add(other_technician, work_on(quote, 60_000), [quote])
  story.add(officer, approve(quote), [ours])
  expect story.standing(ours) == waiting and story.standing(theirs) == waiting
  story.then(officer, approve(quote))
  expect story.standing(ours) == waiting and story.standing(theirs) == waiting
}

test "urgent work has to fit beside approved work that crossed it" {
  var story = Story()
  (quote, urgent) = story.add_urgent_work()
  approval = story.add(officer, approve(quote), [quote])
  approved = story.add(other_technician, work_on(quote, 60_000), [approval])
  story.then(other_officer, approve(quote))
  expect story.standing(urgent) == waiting and story.report().spending.covered == 0
  expect story.standing(approved) == "needs_ratification as crossed_other_spending"

  story.then(technician, correct(urgent, 30_000))
  expect story.standing(urgent) == "covered" and story.standing(approved) == "covered"
  expect story.report().spending.covered == 90_000 and story.report().needs.is_empty()
}

test "declining one urgent record makes room for another, and ratifying it doesn't" {
  var story = Story()
  (quote, ours) = story.add_urgent_work()
  theirs = story.add(other_technician, work_on(quote, 60_000), [quote])
  story.then(officer, approve(quote))
  story.then(chief, ratify(ours))
  expect story.standing(theirs) == waiting and story.report().needs == [:ratification]
  story.then(chief, decline(ours))
  expect story.standing(theirs) == "covered" and story.report().needs.is_empty()
}

test "a mistyped record takes room from later urgent work, whatever it names, even if ratified" {
  var story = Story()
  quote = story.then(technician, estimate(90_000))
  mistyped = story.then(technician, work_on(each(some(quote), none), 850_000))
  later = story.then(other_technician, work_on(quote, 30_000))
  story.then(officer, approve(quote))
  expect story.standing(mistyped) == waiting and story.standing(later) == waiting
  story.then(chief, ratify(mistyped))
  expect story.standing(mistyped) == "ratified" and story.standing(later) == waiting
}

test "correcting a mistyped record makes room for later urgent work" {
  var story = Story()
  (quote, mistyped) = story.add_urgent_work(spent: 850_000)
  later = story.then(other_technician, work_on(quote, 30_000))
  story.then(officer, approve(quote))
  story.then(technician, correct(mistyped, 60_000))
  expect story.standing(mistyped) == "covered" and story.standing(later) == "covered"
}

test "urgent work needs no room if it cost nothing, and loses none to those who had seen it" {
  var story = Story()
  (quote, first) = story.add_urgent_work(spent: 30_000)
  mistyped = story.then(other_technician, work_on(quote, 850_000))
  free = story.then(technician, work_on(quote, 0))
  story.then(officer, approve(quote))
  expect [first, mistyped, free].map(id => story.standing(id)) == ["covered", waiting, "covered"]
}

test "urgent work takes room from work that follows the approval" {
  var story = Story()
  (quote, urgent) = story.add_urgent_work()
  story.then(officer, approve(quote))
  later = story.then(technician, work_on(quote, 30_001))
  expect story.standing(urgent) == "covered"
  expect story.standing(later) == "unauthorized as over_estimate"
}

test "spending that no approval covers takes room from urgent work" {
  var story = Story()
  unnamed = story.then(other_technician, work_on(none, 80_000))
  if each(true, false) { story.then(chief, ratify(unnamed)) }
  (spent, expected, covered) = each((10_000, "covered", 10_000), (10_001, waiting, 0))
  (quote, done) = story.add_urgent_work(spent)
  story.then(officer, approve(quote))
  expect story.standing(done) == expected and story.report().spending.covered == covered
}

test "an approval of another estimate doesn't cover urgent work, or take its cover away" {
  var story = Story()
  (quote, done) = story.add_urgent_work()
  revised = story.then(technician, estimate(200_000))
  story.then(officer, approve(revised))
  expect story.standing(done) == waiting
  story.then(chief, approve(quote))
  story.then(officer, each(approve(revised), reject))
  expect story.standing(done) == "covered"
}

test "a void approval doesn't cover urgent work" {
  var story = Story()
  (quote, done) = story.add_urgent_work()
  if each(true, false) {
    story.then(other_technician, approve(quote))
  } else {
    story.then(nurse, cancel)
    story.then(officer, approve(quote))
  }

  expect story.report().void.size == 1 and story.standing(done) == waiting
}

test "a resolution that crossed the approval counts as the side that it upheld" {
  var story = Story()
  (quote, done) = story.add_urgent_work()
  first = story.add(officer, approve(quote), [quote])
  rejection = story.add(other_officer, reject, [quote])
  story.add(other_officer, approve(quote), [rejection, done])
  expect story.standing(done) == "covered"

  (upheld, expected) = each((first, "covered"), (rejection, waiting))
  story.add(chief, resolve(upheld), [first, rejection])
  expect story.standing(done) == expected
}

// This doesn't use the model, which could share a mistake.
test "urgent work is covered only by those who saw it, and never once it's ruled on" (seed: u32) {
  var rng = random.new(seed)
  story = story_of_urgent_work(edit rng, length: 12)
  (shown, entries) = (story.report(), History(story.stored()).entries)
  for work in shown.work {
    record = entries.first_where(entry => entry.id == work.move.id) else panic("it's shown")
    :work(done) = work.move.act else panic("it isn't work")
    decisions =
      entries.filter(entry => entry.signed.move.act is :approve(_) | :reject(_) | :cancel(_))
    if decisions.any(decision => record.saw(decision)) { continue }

    informed = entries.filter(entry => entry.saw(record)).map(entry => entry.signed.move.act)
    is_approved = done.estimate is some(quote) and informed.has(approve(quote))
    is_ruled_on = informed.has(ratify(record.id)) or informed.has(decline(record.id))
    expect is_approved or work.standing != "covered"
    expect not is_ruled_on or ["ratified", "declined", "disputed", "withdrawn"].has(work.standing)
  }
}
