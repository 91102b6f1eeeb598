// Work that was done before any decision, and approved afterwards.
import ./moves { Kwacha, MoveId }
import ./story {
  approve, cancel, chief, correct, decline, estimate, nurse, officer, other_officer,
  other_technician, ratify, reject, resolve, Story, technician, work_on,
}

const waiting = "unauthorized as no_approval_seen"

// A record's standing, and any reason.
fn Story.standing(self, id: MoveId) -> Text {
  work = @report().work.first_where(item => item.move.id == id) else panic("the work is gone")
  work.standing + if work.reason is some(reason) { " as {reason}" } else { "" }
}

// Adds an estimate of 90,000 and a record that names it, and returns their ids.
fn Story.add_urgent_work(edit self, spent: Kwacha = 60_000) -> (MoveId, MoveId) {
  quote = @then(technician, estimate(90_000))
  (quote, @then(technician, work_on(quote, spent)))
}

test "only an approval whose signer had seen the work covers it, and it then stays covered" {
  var story = Story()
  (quote, done) = story.add_urgent_work()
  story.add(officer, approve(quote), [quote])
  expect story.standing(done) == waiting
  story.then(other_officer, approve(quote))
  expect story.standing(done) == "covered"

  story.then(nurse, cancel)
  expect story.report().status is :cancelled and story.report().needs.is_empty()
  expect story.standing(done) == "covered"
}

test "an approval covers the records that name its estimate, at their present amounts" {
  var story = Story()
  (quote, first) = story.add_urgent_work(spent: 30_000)
  unnamed = story.then(other_technician, work_on(none, 20_000))
  story.then(officer, approve(quote))
  expect story.standing(first) == "covered" and story.standing(unnamed) == waiting
  expect story.standing(story.then(technician, work_on(quote, 25_000))) == "covered"

  story.then(technician, correct(first, 3_000))
  totals = story.report().spending
  expect (totals.covered, totals.unauthorized, totals.corrected) == (28_000, 20_000, 27_000)
}

test "an approval that a cancellation crossed covers urgent work only once it's upheld" {
  var story = Story()
  (quote, done) = story.add_urgent_work()
  approval = story.then(officer, approve(quote))
  expect story.standing(done) == "covered"
  cancellation = story.add(nurse, cancel, [done])
  expect story.report().status is :clash and story.standing(done) == waiting

  (upheld, expected) = each((approval, "covered"), (cancellation, waiting))
  story.then(chief, resolve(upheld))
  expect story.standing(done) == expected
}

test "a rejection that's reconsidered matters only if the work's author had seen it" {
  var story = Story()
  quote = story.then(technician, estimate(90_000))
  rejection = story.then(other_officer, reject)
  (seen, expected) = each((quote, "covered"), (rejection, "unauthorized as saw_rejection"))
  done = story.add(technician, work_on(quote, 60_000), [seen])
  story.then(officer, approve(quote))
  expect story.report().status is :approved and story.standing(done) == expected
}

test "neither a side that's taken in a clash nor a resolution covers urgent work" {
  var story = Story()
  (quote, _) = story.add_approved_estimate()
  story.add(other_officer, reject, [quote])
  done = story.add(technician, work_on(quote, 60_000), [quote])
  second = story.then(officer, approve(quote))
  expect story.report().status is :clash and story.standing(done) == waiting
  story.then(chief, resolve(second))
  expect story.report().status is :approved and story.standing(done) == waiting
  story.then(officer, approve(quote))
  expect story.standing(done) == "covered"
}

test "a district officer can rule on urgent work that's covered, and no approval undoes that" {
  var story = Story()
  (quote, done) = story.add_urgent_work()
  story.then(officer, approve(quote))
  story.then(chief, decline(done))
  expect story.report().void.is_empty() and story.standing(done) == "declined"
  story.then(other_officer, approve(quote))
  expect story.standing(done) == "declined"

  story.then(chief, ratify(done))
  totals = story.report().spending
  expect story.standing(done) == "ratified" and (totals.ratified, totals.covered) == (60_000, 0)
}

test "an approval afterwards covers no more than its estimate named" {
  var story = Story()
  (spent, expected) = each((90_000, "covered"), (90_001, waiting))
  (quote, done) = story.add_urgent_work(spent)
  story.then(officer, approve(quote))
  expect story.standing(done) == expected
}
