import ./ledger { Flaw }
import ./moves { MoveId }
import ./people { Person }
import ./story {
  approve, estimate, other_chief, other_officer, cancel, chief, decline, ratify, correct, nurse,
  officer, other_technician, Story, technician, work_on,
}

fn Story.record(edit self, by: Person, quote: MoveId, spent: Kwacha) -> MoveId {
  @then(by, work_on(quote, spent, is_finished: false))
}

fn Story.flaw(self, id: MoveId) -> Flaw? {
  @report().void.first_where(void => void.move.id == id)?.reason
}

test "a correction is void for the first reason that applies" {
  var story = Story()
  (quote, approval) = story.add_approved_estimate()
  done = story.record(technician, quote, 85_000)
  not_a_record = story.then(officer, work_on(quote, 85_000))
  (by, act, seen, flaw) = each(
    (officer, correct(done, 8_500), done, Flaw.not_allowed),
    (nurse, correct(done, 90_000), approval, Flaw.not_allowed),
    (chief, correct(done, 8_500), approval, Flaw.work_not_seen),
    (other_technician, correct(done, 90_000), approval, Flaw.work_not_seen),
    (technician, correct(quote, 8_500), done, Flaw.work_not_seen),
    (chief, correct(not_a_record, 8_500), not_a_record, Flaw.work_not_seen),
    (other_technician, correct(done, 90_000), done, Flaw.not_own_work),
    (technician, correct(done, 85_001), done, Flaw.above_record),
    (chief, correct(done, 85_001), done, Flaw.above_record),
  )
  void = story.add(by, act, [seen])
  expect story.flaw(void) == flaw
  expect story.report().spending.covered == 85_000 and story.report().corrections.is_empty()
}

test "a record's author or a district officer may correct it, but not correct a correction" {
  var story = Story()
  (quote, _) = story.add_approved_estimate()
  done = story.record(technician, quote, 85_000)
  first = story.then(each(technician, chief), correct(done, 8_500))
  second = story.then(each(technician, chief), correct(done, 85_000))
  expect story.flaw(story.then(technician, correct(second, 0))) == :work_not_seen
  expect story.report().corrections.map(move => move.id) == [first, second]
}

// A record's standing, its present amount and any reason.
fn Story.shown(self, id: MoveId) -> Text {
  work = @report().work.first_where(item => item.move.id == id) else panic("the work is gone")
  "{work.standing} at {work.spent}" + if work.reason is some(reason) { " as {reason}" } else { "" }
}

test "the lowest correction counts, and a technician's doesn't replace a district officer's" {
  var story = Story()
  (quote, _) = story.add_approved_estimate()
  done = story.record(technician, quote, 80_000)
  story.add(technician, correct(done, 60_000), [done])
  story.add(chief, correct(done, 50_000), [done])
  expect story.shown(done) == "covered at 50000"
  story.then(technician, correct(done, 70_000))
  expect story.shown(done) == "covered at 50000"
  story.then(chief, correct(done, 75_000))
  expect story.shown(done) == "covered at 75000"
  expect story.report().spending.corrected == 5_000 and story.report().corrections.size == 4

  // A technician can still own up to less.
  story.then(technician, correct(done, 1_000))
  expect story.shown(done) == "covered at 1000"
}

test "a district officer's correction replaces another's, once they have seen it" {
  var story = Story()
  (quote, _) = story.add_approved_estimate()
  done = story.record(technician, quote, 80_000)
  story.add(chief, correct(done, 50_000), [done])
  story.add(other_chief, correct(done, 60_000), [done])
  expect story.shown(done) == "covered at 50000"
  story.then(other_chief, correct(done, 70_000))
  expect story.shown(done) == "covered at 70000"
  expect story.report().spending.corrected == 10_000 and story.report().corrections.size == 3
}

test "a record is finished only if every correction that stands says so" {
  var story = Story()
  (quote, _) = story.add_approved_estimate()
  done = story.then(technician, work_on(quote, 80_000, is_finished: each(true, false)))
  (ours, theirs) = (each(true, false), each(true, false))
  story.add(technician, correct(done, 60_000, is_finished: ours), [done])
  story.add(chief, correct(done, 50_000, is_finished: theirs), [done])
  shown = story.report()
  expect shown.work[0].is_finished == (ours and theirs) and shown.is_finished == (ours and theirs)
}

test "work in good faith needs ratification when a correction takes its room back" {
  var story = Story()
  (quote, _) = story.add_approved_estimate()
  first = story.record(technician, quote, 85_000)
  story.then(technician, correct(first, 8_500))
  second = story.record(other_technician, quote, 70_000)
  expect story.shown(second) == "covered at 70000"

  story.then(technician, correct(first, 85_000))
  expect story.shown(first) == "covered at 85000"
  expect story.shown(second) == "needs_ratification at 70000 as crossed_other_spending"
  expect story.report().spending.covered == 85_000 and story.report().spending.corrected == 0
}

test "a correction doesn't put work in good faith, but can withdraw it" {
  var story = Story()
  (quote, _) = story.add_approved_estimate()
  story.then(nurse, cancel)
  done = story.record(technician, quote, 40_000)
  expect story.shown(done) == "unauthorized at 40000 as saw_cancellation"
  story.then(technician, correct(done, 4_000))
  expect story.shown(done) == "unauthorized at 4000 as saw_cancellation"
  story.then(technician, correct(done, 0, is_finished: true))
  expect story.report().needs == [:ratification]
  story.then(technician, correct(done, 0))
  expect story.shown(done) == "withdrawn at 0" and story.report().needs.is_empty()
}

test "only a correction withdraws a record, and it does so whatever was ruled" {
  var story = Story()
  done = story.then(technician, work_on(none, 0, is_finished: false))
  expect story.shown(done) == "unauthorized at 0 as no_approval_seen"
  story.then(chief, each(ratify(done), decline(done)))
  story.add(technician, correct(done, 0), [done])
  expect story.shown(done) == "withdrawn at 0"
}

test "a decision that crossed only a correction changes nothing" {
  var story = Story()
  (quote, _) = story.add_approved_estimate()
  done = story.record(technician, quote, 85_000)
  story.add(nurse, cancel, [done])
  story.add(technician, correct(done, 8_500), [done])
  expect story.report().status is :cancelled and story.shown(done) == "covered at 8500"
}

test "work that's corrected to fit is judged by what its author saw when making it" {
  var story = Story()
  (quote, approval) = story.add_approved_estimate()
  done = story.record(technician, quote, 850_000)
  (seen, expected) = each(
    (done, "covered at 85000"),
    (approval, "needs_ratification at 85000 as crossed_a_decision"),
  )
  story.add(nurse, cancel, [seen])
  story.then(technician, correct(done, 85_000))
  expect story.report().status is :cancelled and story.shown(done) == expected
}

test "over_estimate is lifted just while the records that put it over fit" {
  var story = Story()
  (quote, _) = story.add_approved_estimate()
  first = story.record(technician, quote, 85_000)
  second = story.record(other_technician, quote, 20_000)
  story.then(technician, correct(first, 70_000))
  expect story.shown(second) == "covered at 20000"
  expect story.flaw(story.then(chief, decline(second))) == :already_covered

  story.then(technician, correct(first, 70_001))
  expect story.shown(second) == "unauthorized at 20000 as over_estimate"
  story.then(chief, decline(second))
  expect story.shown(second) == "declined at 20000"
}

test "a record that's declined afterwards has still put the work over" {
  var story = Story()
  (quote, _) = story.add_approved_estimate()
  first = story.record(technician, quote, 100_000)
  second = story.record(other_technician, quote, 20_000)
  story.then(chief, decline(first))
  expect story.shown(second) == "unauthorized at 20000 as over_estimate"
  story.then(other_technician, correct(second, 0, is_finished: true))
  expect story.shown(second) == "unauthorized at 0 as over_estimate"
}

test "a record that its author saw declined or withdrawn didn't put the work over" {
  var story = Story()
  (quote, _) = story.add_approved_estimate()
  first = story.record(technician, quote, 100_000)
  (setting_aside, bringing_back) =
    each((decline(first), ratify(first)), (correct(first, 0), correct(first, 100_000)))
  story.then(chief, setting_aside)
  second = story.record(other_technician, quote, 200_000)
  story.then(other_technician, correct(second, 20_000))
  expect story.shown(second) == "covered at 20000"
  story.then(chief, bringing_back)
  expect story.shown(second) == "needs_ratification at 20000 as crossed_other_spending"
}

test "a ruling is about the amount that its signer could see" {
  var story = Story()
  (quote, _) = story.add_approved_estimate()
  done = story.record(technician, quote, 850_000)
  story.then(chief, decline(done))
  story.add(technician, correct(done, 85_000), [done])
  expect story.shown(done) == "disputed at 85000 as amount_changed"
  expect story.report().needs == [:ratification]

  story.then(chief, ratify(done))
  expect story.report().spending.ratified == 85_000
  story.then(technician, correct(done, 80_000))
  expect story.shown(done) == "ratified at 80000"
  story.then(technician, correct(done, 85_001))
  expect story.shown(done) == "disputed at 85001 as amount_changed"
  expect story.report().spending.ratified == 0
}

test "of rulings that crossed and agree, one that saw enough keeps the work as they ruled" {
  var story = Story()
  done = story.then(technician, work_on(none, 100))
  high = story.then(technician, correct(done, 80))
  low = story.then(technician, correct(done, 40))
  (act, spent, expected) = each(
    (ratify(done), 80, "ratified at 80"),
    (ratify(done), 81, "disputed at 81 as amount_changed"),
    (decline(done), 100, "declined at 100"),
    (decline(done), 40, "declined at 40"),
    (decline(done), 39, "disputed at 39 as amount_changed"),
  )
  story.add(chief, act, [high])
  story.add(chief, act, [low])
  story.then(technician, correct(done, spent))
  expect story.shown(done) == expected
}

test "a declined record counts against the estimate again once its amount has changed" {
  var story = Story()
  (quote, _) = story.add_approved_estimate()
  first = story.record(technician, quote, 850_000)
  story.then(chief, decline(first))
  second = story.record(other_technician, quote, 20_000)
  story.then(technician, correct(first, 85_000))
  expect story.shown(second) == "needs_ratification at 20000 as crossed_other_spending"
  expect story.shown(story.record(technician, quote, 1)) == "unauthorized at 1 as over_estimate"
}

test "ratifying a withdrawn record ratifies no money" {
  var story = Story()
  done = story.then(technician, work_on(none, 100))
  story.then(technician, correct(done, 0))
  story.then(chief, ratify(done))
  story.then(technician, correct(done, 100))
  expect story.shown(done) == "disputed at 100 as amount_changed"
}

test "a record that was declined while withdrawn comes back declined, and takes no room" {
  var story = Story()
  quote = story.then(technician, estimate(90_000))
  done = story.record(technician, quote, 60_000)
  story.then(technician, correct(done, 0))
  story.then(chief, decline(done))
  expect story.shown(done) == "withdrawn at 0"

  story.then(technician, correct(done, 60_000))
  story.then(officer, approve(quote))
  expect story.shown(done) == "declined at 60000"
  later = story.record(other_technician, quote, 90_000)
  expect story.shown(later) == "covered at 90000" and story.report().needs.is_empty()
}

test "an approval whose signer saw a record before its corrections covers all that it first said" {
  var story = Story()
  quote = story.then(technician, estimate(90_000))
  done = story.record(technician, quote, 80_000)
  story.then(chief, correct(done, 50_000))
  story.then(officer, approve(quote))
  story.then(technician, correct(done, 80_000))
  expect story.shown(done) == "covered at 50000"
  story.then(chief, correct(done, 80_000))
  expect story.shown(done) == "unauthorized at 80000 as no_approval_seen"

  story.add(other_officer, approve(quote), [done])
  expect story.shown(done) == "covered at 80000" and story.report().needs.is_empty()
}
