import ./cast { chief, nurse, officer, other_chief, other_officer, other_technician, technician }
import ./ledger { Flaw }
import ./moves { MoveId }
import ./people { Person }
import ./story { approve, cancel, correct, decline, estimate, ratify, Story, work_on }

fn Story.record(edit self, by: Person, quote: MoveId, spent: Kwacha) -> MoveId {
  @then(by, work_on(quote, spent, is_finished: false))
}

test "a correction is void for the first reason that applies" {
  var story = Story()
  (quote, approval) = story.add_approved_estimate()
  done = story.record(technician, quote, 85_000)
  not_a_record = story.then(officer, work_on(quote, 85_000))
  (by, act, seen, flaw) = each(
    (officer, correct(done, 8_500), done, Flaw.not_allowed),
    (nurse, correct(done, 90_000), approval, Flaw.not_allowed),
    (chief, correct(done, 8_500), approval, Flaw.work_not_seen),
    (other_technician, correct(done, 90_000), approval, Flaw.work_not_seen),
    (technician, correct(quote, 8_500), done, Flaw.work_not_seen),
    (chief, correct(not_a_record, 8_500), not_a_record, Flaw.work_not_seen),
    (other_technician, correct(done, 90_000), done, Flaw.not_own_work),
    (technician, correct(done, 85_001), done, Flaw.above_record),
    (chief, correct(done, 85_001), done, Flaw.above_record),
  )
  void = story.add(by, act, [seen])
  expect story.flaw(void) == flaw
  expect story.report().spending.covered == 85_000 and story.report().corrections.is_empty()
}

test "a record's author or a district officer may correct it, but not correct a correction" {
  var story = Story()
  (quote, _) = story.add_approved_estimate()
  done = story.record(technician, quote, 85_000)
  first = story.then(each(technician, chief), correct(done, 8_500))
  second = story.then(each(technician, chief), correct(done, 85_000))
  expect story.flaw(story.then(technician, correct(second, 0))) == :work_not_seen
  expect story.report().corrections.map(move => move.id) == [first, second]
}

test "the lowest correction counts, and a technician's doesn't replace a district officer's" {
  var story = Story()
  (quote, _) = story.add_approved_estimate()
  done = story.record(technician, quote, 80_000)
  story.add(technician, correct(done, 60_000), [done])
  story.add(chief, correct(done, 50_000), [done])
  expect story.standing_and_amount(done) == ("covered", 50_000)
  story.then(technician, correct(done, 70_000))
  expect story.standing_and_amount(done) == ("covered", 50_000)
  story.then(chief, correct(done, 75_000))
  expect story.standing_and_amount(done) == ("covered", 75_000)
  expect story.report().spending.corrected == 5_000 and story.report().corrections.size == 4

  // A technician can still own up to less.
  story.then(technician, correct(done, 1_000))
  expect story.standing_and_amount(done) == ("covered", 1_000)
}

test "a district officer's correction replaces another's, once they have seen it" {
  var story = Story()
  (quote, _) = story.add_approved_estimate()
  done = story.record(technician, quote, 80_000)
  story.add(chief, correct(done, 50_000), [done])
  story.add(other_chief, correct(done, 60_000), [done])
  expect story.standing_and_amount(done) == ("covered", 50_000)
  story.then(other_chief, correct(done, 70_000))
  expect story.standing_and_amount(done) == ("covered", 70_000)
  expect story.report().spending.corrected == 10_000 and story.report().corrections.size == 3
}

test "a record is finished only if every correction that stands says so" {
  var story = Story()
  (quote, _) = story.add_approved_estimate()
  done = story.then(technician, work_on(quote, 80_000, is_finished: each(true, false)))
  (ours, theirs) = (each(true, false), each(true, false))
  story.add(technician, correct(done, 60_000, is_finished: ours), [done])
  story.add(chief, correct(done, 50_000, is_finished: theirs), [done])
  shown = story.report()
  expect shown.work[0].is_finished == (ours and theirs) and shown.is_finished == (ours and theirs)
}

test "work in good faith needs ratification when a correction takes its room back" {
  var story = Story()
  (quote, _) = story.add_approved_estimate()
  first = story.record(technician, quote, 85_000)
  story.then(technician, correct(first, 8_500))
  second = story.record(other_technician, quote, 70_000)
  expect story.standing_and_amount(second) == ("covered", 70_000)

  story.then(technician, correct(first, 85_000))
  expect story.standing_and_amount(first) == ("covered", 85_000)
  expect story.standing_and_amount(second)
    == ("needs_ratification as crossed_other_spending", 70_000)
  expect story.report().spending.covered == 85_000 and story.report().spending.corrected == 0
}

test "a correction doesn't put work in good faith, but can withdraw it" {
  var story = Story()
  (quote, _) = story.add_approved_estimate()
  story.then(nurse, cancel)
  done = story.record(technician, quote, 40_000)
  expect story.standing_and_amount(done) == ("unauthorized as saw_cancellation", 40_000)
  story.then(technician, correct(done, 4_000))
  expect story.standing_and_amount(done) == ("unauthorized as saw_cancellation", 4_000)
  story.then(technician, correct(done, 0, is_finished: true))
  expect story.report().needs == [:ratification]
  story.then(technician, correct(done, 0))
  expect story.standing_and_amount(done) == ("withdrawn", 0) and story.report().needs.is_empty()
}

test "only a correction withdraws a record, and it does so whatever was ruled" {
  var story = Story()
  done = story.then(technician, work_on(none, 0, is_finished: false))
  expect story.standing_and_amount(done) == ("unauthorized as no_approval_seen", 0)
  story.then(chief, each(ratify(done), decline(done)))
  story.add(technician, correct(done, 0), [done])
  expect story.standing_and_amount(done) == ("withdrawn", 0)
}

test "a decision that crossed only a correction changes nothing" {
  var story = Story()
  (quote, _) = story.add_approved_estimate()
  done = story.record(technician, quote, 85_000)
  story.add(nurse, cancel, [done])
  story.add(technician, correct(done, 8_500), [done])
  expect story.report().status is :cancelled
    and story.standing_and_amount(done) == ("covered", 8_500)
}

test "work that's corrected to fit is judged by what its author saw when making it" {
  var story = Story()
  (quote, approval) = story.add_approved_estimate()
  done = story.record(technician, quote, 850_000)
  (seen, expected) = each(
    (done, ("covered", 85_000)),
    (approval, ("needs_ratification as crossed_a_decision", 85_000)),
  )
  story.add(nurse, cancel, [seen])
  story.then(technician, correct(done, 85_000))
  expect story.report().status is :cancelled and story.standing_and_amount(done) == expected
}

test "over_estimate is lifted just while the records that put it over fit" {
  var story = Story()
  (quote, _) = story.add_approved_estimate()
  first = story.record(technician, quote, 85_000)
  second = story.record(other_technician, quote, 20_000)
  story.then(technician, correct(first, 70_000))
  expect story.standing_and_amount(second) == ("covered", 20_000)
  expect story.flaw(story.then(chief, decline(second))) == :already_covered

  story.then(technician, correct(first, 70_001))
  expect story.standing_and_amount(second) == ("unauthorized as over_estimate", 20_000)
  story.then(chief, decline(second))
  expect story.standing_and_amount(second) == ("declined", 20_000)
}

test "a record that's declined afterwards has still put the work over" {
  var story = Story()
  (quote, _) = story.add_approved_estimate()
  first = story.record(technician, quote, 100_000)
  second = story.record(other_technician, quote, 20_000)
  story.then(chief, decline(first))
  expect story.standing_and_amount(second) == ("unauthorized as over_estimate", 20_000)
  story.then(other_technician, correct(second, 0, is_finished: true))
  expect story.standing_and_amount(second) == ("unauthorized as over_estimate", 0)
}

test "a record that its author saw declined or withdrawn didn't put the work over" {
  var story = Story()
  (quote, _) = story.add_approved_estimate()
  first = story.record(technician, quote, 100_000)
  (setting_aside, bringing_back) =
    each((decline(first), ratify(first)), (correct(first, 0), correct(first, 100_000)))
  story.then(chief, setting_aside)
  second = story.record(other_technician, quote, 200_000)
  story.then(other_technician, correct(second, 20_000))
  expect story.standing_and_amount(second) == ("covered", 20_000)
  story.then(chief, bringing_back)
  expect story.standing_and_amount(second)
    == ("needs_ratification as crossed_other_spending", 20_000)
}

test "a ruling is about the amount that its signer could see" {
  var story = Story()
  (quote, _) = story.add_approved_estimate()
  done = story.record(technician, quote, 850_000)
  story.then(chief, decline(done))
  story.add(technician, correct(done, 85_000), [done])
  expect story.standing_and_amount(done) == ("disputed as amount_changed", 85_000)
  expect story.report().needs == [:ratification]

  story.then(chief, ratify(done))
  expect story.report().spending.ratified == 85_000
  story.then(technician, correct(done, 80_000))
  expect story.standing_and_amount(done) == ("ratified", 80_000)
  story.then(technician, correct(done, 85_001))
  expect story.standing_and_amount(done) == ("disputed as amount_changed", 85_001)
  expect story.report().spending.ratified == 0
}

test "of rulings that crossed and agree, one that saw enough keeps the work as they ruled" {
  var story = Story()
  done = story.then(technician, work_on(none, 100))
  high = story.then(technician, correct(done, 80))
  low = story.then(technician, correct(done, 40))
  (act, spent, expected) = each(
    (ratify(done), 80, ("ratified", 80)),
    (ratify(done), 81, ("disputed as amount_changed", 81)),
    (decline(done), 100, ("declined", 100)),
    (decline(done), 40, ("declined", 40)),
    (decline(done), 39, ("disputed as amount_changed", 39)),
  )
  story.add(chief, act, [high])
  story.add(chief, act, [low])
  story.then(technician, correct(done, spent))
  expect story.standing_and_amount(done) == expected
}

test "a declined record counts against the estimate again once its amount has changed" {
  var story = Story()
  (quote, _) = story.add_approved_estimate()
  first = story.record(technician, quote, 850_000)
  story.then(chief, decline(first))
  second = story.record(other_technician, quote, 20_000)
  story.then(technician, correct(first, 85_000))
  expect story.standing_and_amount(second)
    == ("needs_ratification as crossed_other_spending", 20_000)
  expect story.standing_and_amount(story.record(technician, quote, 1))
    == ("unauthorized as over_estimate", 1)
}

test "ratifying a withdrawn record ratifies no money" {
  var story = Story()
  done = story.then(technician, work_on(none, 100))
  story.then(technician, correct(done, 0))
  story.then(chief, ratify(done))
  story.then(technician, correct(done, 100))
  expect story.standing_and_amount(done) == ("disputed as amount_changed", 100)
}

test "a record that was declined while withdrawn comes back declined, and takes no room" {
  var story = Story()
  quote = story.then(technician, estimate(90_000))
  done = story.record(technician, quote, 60_000)
  story.then(technician, correct(done, 0))
  story.then(chief, decline(done))
  expect story.standing_and_amount(done) == ("withdrawn", 0)

  story.then(technician, correct(done, 60_000))
  story.then(officer, approve(quote))
  expect story.standing_and_amount(done) == ("declined", 60_000)
  later = story.record(other_technician, quote, 90_000)
  expect story.standing_and_amount(later) == ("covered", 90_000) and story.report().needs.is_empty()
}

test "an approval whose signer saw a record before its corrections covers all that it first said" {
  var story = Story()
  quote = story.then(technician, estimate(90_000))
  done = story.record(technician, quote, 80_000)
  story.then(chief, correct(done, 50_000))
  story.then(officer, approve(quote))
  story.then(technician, correct(done, 80_000))
  expect story.standing_and_amount(done) == ("covered", 50_000)
  story.then(chief, correct(done, 80_000))
  expect story.standing_and_amount(done) == ("unauthorized as no_approval_seen", 80_000)

  story.add(other_officer, approve(quote), [done])
  expect story.standing_and_amount(done) == ("covered", 80_000) and story.report().needs.is_empty()
}
