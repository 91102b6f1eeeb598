import ./ledger { Flaw }
import ./moves { MoveId }
import ./people { Person }
import ./story { chief, correct, nurse, officer, other_technician, Story, technician, work_on }

fn Story.record(edit self, by: Person, quote: MoveId, spent: Kwacha) -> MoveId {
  @then(by, work_on(quote, spent, is_finished: false))
}

fn Story.flaw(self, id: MoveId) -> Flaw? {
  @report().void.first_where(void => void.move.id == id)?.reason
}

test "a correction is void for the first reason that applies" {
  var story = Story()
  (quote, approval) = story.add_approved_estimate()
  done = story.record(technician, quote, 85_000)
  not_a_record = story.then(officer, work_on(quote, 85_000))
  (by, act, seen, flaw) = each(
    (officer, correct(done, 8_500), done, Flaw.not_allowed),
    (nurse, correct(done, 90_000), approval, Flaw.not_allowed),
    (chief, correct(done, 8_500), approval, Flaw.work_not_seen),
    (other_technician, correct(done, 90_000), approval, Flaw.work_not_seen),
    (technician, correct(quote, 8_500), done, Flaw.work_not_seen),
    (chief, correct(not_a_record, 8_500), not_a_record, Flaw.work_not_seen),
    (other_technician, correct(done, 90_000), done, Flaw.not_own_work),
    (technician, correct(done, 85_001), done, Flaw.above_record),
    (chief, correct(done, 85_001), done, Flaw.above_record),
  )
  void = story.add(by, act, [seen])
  expect story.flaw(void) == flaw
  expect story.report().spending.covered == 85_000 and story.report().corrections.is_empty()
}

test "a record's author or a district officer may correct it, but not correct a correction" {
  var story = Story()
  (quote, _) = story.add_approved_estimate()
  done = story.record(technician, quote, 85_000)
  first = story.then(each(technician, chief), correct(done, 8_500))
  second = story.then(each(technician, chief), correct(done, 85_000))
  expect story.flaw(story.then(technician, correct(second, 0))) == :work_not_seen
  expect story.report().corrections.map(move => move.id) == [first, second]
}
