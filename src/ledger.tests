import ./cast { chief, nurse, officer, other_nurse, other_officer, technician }
import ./decisions { standing, Verdict }
import ./history { History }
import ./story { approve, cancel, decline, estimate, ratify, reject, resolve, Story, work_on }

fn Story.ledger(self) -> Ledger { Ledger(History(@stored()).entries) }

fn Story.verdict(self) -> Verdict { verdict(@ledger().decisions) }

fn Story.approved_amount(self) -> Int? {
  if @verdict() is :approved(quote) { quote.amount } else { none }
}

test "an approval doesn't stretch to an estimate that its signer hadn't seen" {
  var story = Story()
  first = story.add(technician, estimate(100), [])
  revised = story.add(technician, estimate(900), [first])
  approval = story.add(officer, approve(first), [first])
  expect story.approved_amount() == 100

  blind = story.add(officer, approve(revised), [approval])
  expect story.flaw(blind) == :estimate_not_seen and story.approved_amount() == 100

  story.add(officer, approve(revised), [blind, revised])
  expect story.approved_amount() == 900
}

test "a cancellation alongside an approval is a clash, and one that follows it isn't" {
  var story = Story()
  quote = story.add(technician, estimate(100), [])
  approval = story.add(officer, approve(quote), [quote])
  var in_turn = copy story
  in_turn.add(nurse, cancel, [approval])
  expect in_turn.verdict() is :cancelled

  story.add(nurse, cancel, [quote])
  expect story.verdict() is :clash
}

test "decisions that cross clash only if they disagree" {
  var story = Story()
  (cheap, dear) = (story.add(technician, estimate(1), []), story.add(technician, estimate(2), []))
  (ours, theirs, is_clash) = each(
    (approve(cheap), approve(cheap), false),
    (approve(cheap), approve(dear), true),
    (approve(cheap), reject, true),
    (cancel, reject, false),
  )
  story.add(officer, ours, [cheap, dear])
  story.add(other_officer, theirs, [cheap, dear])
  expect (story.verdict() is :clash) == is_clash
  if ours == cancel { expect story.verdict() is :cancelled }
}

test "an officer who sees a clash can take a side, but can't end it" {
  var story = Story()
  quote = story.add(technician, estimate(100), [])
  sides = [story.add(officer, approve(quote), [quote]), story.add(nurse, cancel, [])]
  story.add(other_officer, each(approve(quote), reject, cancel), copy sides)
  expect story.verdict() is :clash and standing(story.ledger().decisions).size == 3
}

test "a rejection can be reconsidered, but a cancellation is final" {
  var story = Story()
  quote = story.add(technician, estimate(100), [])
  rejection = story.add(officer, reject, [quote])
  expect story.verdict() is :rejected
  approval = story.add(officer, approve(quote), [rejection])
  expect story.approved_amount() == 100

  cancellation = story.add(nurse, cancel, [approval])
  too_late = story.add(officer, approve(quote), [cancellation])
  expect story.flaw(too_late) == :already_cancelled and story.verdict() is :cancelled
}

test "a move outside its author's post has no effect, and holds nothing up" {
  var story = Story()
  quote = story.add(technician, estimate(100), [])
  (by, act) = each(
    (technician, approve(quote)),
    (technician, cancel),
    (nurse, approve(quote)),
    (nurse, reject),
    (Person { ..nurse, name: "other", clinic: "mtakataka" }, cancel),
    (officer, estimate(5)),
  )
  void = story.add(by, act, [quote])
  expect story.flaw(void) == :not_allowed and story.verdict() is :undecided

  story.add(officer, approve(quote), [void])
  expect story.approved_amount() == 100
}

test "anyone of the case's own clinic can cancel it, and nobody of another can" {
  var story = Story()
  _ = story.add_approved_estimate()
  outsider = story.then(other_nurse, cancel)
  expect story.flaw(outsider) == :not_allowed and story.report().status is :approved

  story.then(Person { ..nurse, name: "alinafe" }, cancel)
  expect story.report().status is :cancelled and story.report().needs.is_empty()
}

// Adds an approval and a cancellation that crossed, and returns their ids.
fn Story.add_clash(edit self) -> (MoveId, MoveId) {
  quote = @add(technician, estimate(100), [])
  (@add(officer, approve(quote), [quote]), @add(nurse, cancel, [quote]))
}

test "a district officer ends a clash by upholding either side" {
  var story = Story()
  (approval, cancellation) = story.add_clash()
  upheld = each(approval, cancellation)
  story.add(chief, resolve(upheld), [approval, cancellation])
  expect if upheld == approval {
    story.approved_amount() == 100
  } else {
    story.verdict() is :cancelled
  }
}

test "a resolution needs a district officer who saw the clash, and one of its sides" {
  var story = Story()
  (approval, cancellation) = story.add_clash()
  by_officer = story.add(officer, resolve(approval), [approval, cancellation])
  half_seen = story.add(chief, resolve(approval), [approval])
  beside_the_point = story.add(chief, resolve(story.case), [approval, cancellation])
  expect story.flaw(by_officer) == :not_allowed
  expect story.flaw(half_seen) == :no_clash_seen
  expect story.flaw(beside_the_point) == :not_a_side
  expect story.verdict() is :clash
}

test "a resolution doesn't settle what its signer hadn't seen" {
  var story = Story()
  (approval, cancellation) = story.add_clash()
  first = story.add(chief, resolve(approval), [approval, cancellation])
  (by, act, seen) =
    each((other_officer, cancel, approval), (chief, resolve(cancellation), cancellation))
  late = story.add(by, act, [approval, seen])
  expect story.verdict() is :clash

  story.add(chief, resolve(late), [first, late])
  expect story.verdict() is :cancelled
}

test "a ruling needs a district officer who saw work that wasn't covered" {
  var story = Story()
  quote = story.add(technician, estimate(100), [])
  approval = story.add(officer, approve(quote), [quote])
  covered = story.add(technician, work_on(quote, 100), [approval])
  extra = story.add(technician, work_on(quote, 5), [covered])
  (by, act, seen, flaw) = each(
    (officer, ratify(extra), extra, Flaw.not_allowed),
    (technician, ratify(extra), extra, Flaw.not_allowed),
    (chief, ratify(extra), covered, Flaw.work_not_seen),
    (chief, decline(covered), extra, Flaw.already_covered),
  )
  ruling = story.add(by, act, [seen])
  expect story.flaw(ruling) == flaw
}

test "upholding a rejection keeps a cancellation, whether or not its signer had seen that" {
  var story = Story()
  (quote, approval) = story.add_approved_estimate()
  rejection = story.add(other_officer, reject, [quote])
  cancellation = story.add(nurse, cancel, [quote])
  story.add(chief, resolve(rejection), [approval, rejection, each(cancellation, quote)])
  expect story.verdict() is :cancelled

  again = story.then(each(officer, chief), approve(quote))
  expect story.flaw(again) == :already_cancelled and story.verdict() is :cancelled
}

test "a cancellation survives a second resolution for a rejection, but not one for an approval" {
  var story = Story()
  (quote, approval) = story.add_approved_estimate()
  rejection = story.add(other_officer, reject, [quote])
  story.add(nurse, cancel, [quote])
  story.then(chief, resolve(rejection))
  late_approval = story.add(officer, approve(quote), [approval])
  late_rejection = story.add(other_officer, reject, [rejection])
  var approved = copy story
  story.then(chief, resolve(late_rejection))
  expect story.verdict() is :cancelled

  approved.then(chief, resolve(late_approval))
  expect approved.approved_amount() == 90_000
}

test "a cancellation that was set aside doesn't come back when a later rejection is upheld" {
  var story = Story()
  (approval, _) = story.add_clash()
  first = story.then(chief, resolve(approval))
  rejection = story.add(other_officer, reject, [approval])
  story.add(chief, resolve(rejection), [first, rejection])
  expect story.verdict() is :rejected
}

// Adds an approval, a rejection that crossed it, and a resolution that upholds the rejection.
// Returns the ids of the estimate, the approval and the resolution.
fn Story.add_lost_approval(edit self) -> (MoveId, MoveId, MoveId) {
  (quote, approval) = @add_approved_estimate()
  rejection = @add(other_officer, reject, [quote])
  (quote, approval, @then(chief, resolve(rejection)))
}

test "an officer who lost a clash can't approve that estimate again, or get work covered by it" {
  var story = Story()
  (quote, _, _) = story.add_lost_approval()
  again = story.then(each(officer, other_officer), approve(quote))
  expect story.flaw(again) == :estimate_overruled and story.verdict() is :rejected

  story.then(technician, work_on(quote, 85_000))
  shown = story.report()
  expect shown.work[0].standing == "unauthorized" and shown.work[0].reason == "saw_rejection"
  expect shown.needs == [:ratification]
}

test "once a district officer approves an overruled estimate, officers may too" {
  var story = Story()
  (quote, _, _) = story.add_lost_approval()
  story.then(chief, approve(quote))
  expect story.approved_amount() == 90_000
  story.then(other_officer, reject)
  expect story.verdict() is :rejected
  story.then(officer, approve(quote))
  expect story.ledger().voids.is_empty() and story.approved_amount() == 90_000
}

test "a resolution between two estimates binds officers, but not for a new estimate" {
  var story = Story()
  (quote, _) = story.add_approved_estimate()
  cheaper = story.add(technician, estimate(70_000), [quote])
  rival = story.add(other_officer, approve(cheaper), [cheaper])
  story.then(chief, resolve(rival))
  again = story.then(officer, approve(quote))
  expect story.flaw(again) == :estimate_overruled and story.approved_amount() == 70_000

  renewed = story.then(technician, estimate(90_000))
  story.then(officer, approve(renewed))
  expect story.approved_amount() == 90_000
}

test "an approval that crossed a resolution is a clash, and upholding it frees the estimate" {
  var story = Story()
  (quote, approval, _) = story.add_lost_approval()
  unaware = story.add(officer, approve(quote), [approval])
  expect story.ledger().voids.is_empty() and story.verdict() is :clash

  taking_sides = story.then(other_officer, approve(quote))
  expect story.flaw(taking_sides) == :estimate_overruled

  story.then(chief, resolve(unaware))
  expect story.flaw(story.then(officer, approve(quote))) is none
  expect story.approved_amount() == 90_000
}

test "a district officer frees an estimate only knowingly, by a move that counts and is seen" {
  var story = Story()
  (quote, approval, resolution) = story.add_lost_approval()
  unaware = story.add(chief, approve(quote), [approval])
  void = story.add(chief, resolve(approval), [resolution])
  story.add(chief, approve(quote), [resolution])
  again = story.add(officer, approve(quote), [resolution, each(unaware, void, resolution)])
  expect story.flaw(again) == :estimate_overruled
}

test "each resolution against an estimate has to be answered" {
  var story = Story()
  (quote, _, first) = story.add_lost_approval()
  story.then(chief, approve(quote))
  rejection = story.add(other_officer, reject, [first])
  story.then(chief, resolve(rejection))
  again = story.then(officer, approve(quote))
  expect story.flaw(again) == :estimate_overruled
}

test "a resolution doesn't go against an estimate whose approval was no side of its clash" {
  var story = Story()
  (quote, approval) = story.add_approved_estimate()
  dearer = story.then(technician, estimate(95_000))
  story.then(officer, approve(dearer))
  rejection = story.add(other_officer, reject, [approval])
  story.then(chief, resolve(rejection))
  story.then(officer, approve(quote))
  expect story.approved_amount() == 90_000
}
