import ./cast { chief, nurse, officer, other_officer, other_technician, technician }
import ./story { approve, cancel, decline, estimate, ratify, reject, resolve, Story, work_on }

test "work is covered up to the approved amount, and no further" {
  var story = Story()
  (quote, approval) = story.add_approved_estimate(100)
  parts = story.add(technician, work_on(quote, 60), [approval])
  labour = story.add(technician, work_on(quote, 40), [parts])
  extra = story.add(technician, work_on(quote, 1), [labour])
  free = story.add(technician, work_on(quote, 0), [extra])
  expect [parts, labour, free].all(id => story.standing(id) == "covered")
  expect story.standing(extra) == "unauthorized as over_estimate"
}

test "work on a revised estimate isn't covered by the first one's approval" {
  var story = Story()
  (_, approval) = story.add_approved_estimate(100)
  revised = story.add(technician, estimate(90), [approval])
  done = story.add(technician, work_on(each(some(revised), none), 50), [revised])
  expect story.standing(done) == "unauthorized as other_estimate"
}

test "a larger estimate that's approved later doesn't cover overspending on the first" {
  var story = Story()
  (quote, approval) = story.add_approved_estimate(100)
  ours = story.add(technician, work_on(quote, 60), [approval])
  theirs = story.add(other_technician, work_on(quote, 60), [approval])
  revised = story.add(technician, estimate(900), [ours, theirs])
  second_approval = story.add(officer, approve(revised), [revised])
  more = story.add(technician, work_on(revised, 200), [second_approval])
  expect story.standing(more) == "covered"
  expect story.standing(each(ours, theirs)) == "needs_ratification as crossed_other_spending"
}

test "a late cancellation sends work to ratification, unless its signer had seen that work" {
  var story = Story()
  (quote, approval) = story.add_approved_estimate(100)
  known = story.add(technician, work_on(quote, 30), [approval])
  unknown = story.add(technician, work_on(quote, 30), [known])
  story.add(officer, each(cancel, reject), [known])
  expect story.standing(known) == "covered"
  expect story.standing(unknown) == "needs_ratification as crossed_a_decision"
}

test "work that crossed a clash is covered again only if the approval is upheld" {
  var story = Story()
  (quote, approval) = story.add_approved_estimate(100)
  cancellation = story.add(nurse, cancel, [quote])
  done = story.add(technician, work_on(quote, 100), [approval])
  expect story.standing(done) == "needs_ratification as crossed_a_decision"

  upheld = each(approval, cancellation)
  story.add(chief, resolve(upheld), [each(done, approval), cancellation])
  expect story.standing(done)
    == if upheld == approval { "covered" } else { "needs_ratification as crossed_a_decision" }
}

test "an approval that was overruled covers nothing" {
  var story = Story()
  (quote, approval) = story.add_approved_estimate(100)
  rival = story.add(other_technician, estimate(80), [])
  rival_approval = story.add(other_officer, approve(rival), [rival])
  done = story.add(technician, work_on(quote, 100), [approval])
  cancellation = story.add(nurse, cancel, [done, rival_approval])
  story.add(chief, resolve(cancellation), [cancellation])
  expect story.standing(done) == "needs_ratification as approval_overruled"
}

test "upholding an approval doesn't overrule another of the same estimate" {
  var story = Story()
  (quote, approval) = story.add_approved_estimate(100)
  twin = story.add(other_officer, approve(quote), [quote])
  done = story.add(technician, work_on(quote, 80), [approval])
  cancellation = story.add(nurse, cancel, [done])
  story.add(chief, resolve(twin), [twin, cancellation])
  expect story.standing(done) == "covered"
}

test "a clash that began after the work leaves it covered, whichever side is upheld" {
  var story = Story()
  (quote, approval) = story.add_approved_estimate(100)
  done = story.add(technician, work_on(quote, 80), [approval])
  revised = story.add(technician, estimate(200), [done])
  second_approval = story.add(officer, approve(revised), [revised])
  rejection = story.add(other_officer, reject, [revised])
  dearer = story.add(technician, estimate(300), [second_approval, rejection])
  third_approval = story.add(officer, approve(dearer), [dearer])
  story.add(chief, resolve(each(second_approval, rejection, third_approval)), [third_approval])
  expect story.standing(done) == "covered"
}

test "upholding a cancellation doesn't cover work that crossed a rejection" {
  var story = Story()
  (quote, approval) = story.add_approved_estimate(100)
  done = story.add(technician, work_on(quote, 100), [approval])
  rejection = story.add(other_officer, reject, [approval])
  cheaper = story.add(other_technician, estimate(80), [rejection])
  second_approval = story.add(other_officer, approve(cheaper), [cheaper])
  cancellation = story.add(nurse, cancel, [done])
  story.add(chief, resolve(cancellation), [cancellation, second_approval])
  expect story.standing(done) == "needs_ratification as crossed_a_decision"
}

test "an overruled rejection stays overruled when its signer turns out to have reconsidered" {
  var story = Story()
  (quote, approval) = story.add_approved_estimate(100)
  done = story.add(technician, work_on(quote, 80), [approval])
  rejection = story.add(other_officer, reject, [quote])
  story.add(chief, resolve(approval), [done, rejection])
  story.add(other_officer, approve(quote), [rejection])
  expect story.standing(done) == "covered"
}

test "a late rejection doesn't bring back an approval that was overruled" {
  var story = Story()
  (quote, approval) = story.add_approved_estimate(100)
  rival = story.add(other_technician, estimate(80), [])
  rival_approval = story.add(other_officer, approve(rival), [rival])
  done = story.add(technician, work_on(quote, 100), [approval])
  cancellation = story.add(nurse, cancel, [done, rival_approval])
  story.add(chief, resolve(cancellation), [cancellation])
  story.add(officer, reject, [done])
  expect story.standing(done) == "needs_ratification as approval_overruled"
}

test "two records that overspend only together both go to ratification" {
  var story = Story()
  (quote, approval) = story.add_approved_estimate(100)
  spent = each(50, 51)
  ours = story.add(technician, work_on(quote, 50), [approval])
  theirs = story.add(other_technician, work_on(quote, spent), [approval])
  expected = if spent == 50 { "covered" } else { "needs_ratification as crossed_other_spending" }
  expect story.standing(ours) == expected and story.standing(theirs) == expected
}

test "work whose author knew better is kept, and isn't in good faith" {
  var story = Story()
  (quote, approval) = story.add_approved_estimate(100)
  crossing = story.add(nurse, cancel, [])
  (seen, reason) = each(
    (quote, "no_approval_seen"),
    (story.add(officer, reject, [approval]), "saw_rejection"),
    (story.add(nurse, cancel, [approval]), "saw_cancellation"),
    (story.add(technician, estimate(5), [approval, crossing]), "saw_clash"),
  )
  done = story.add(technician, work_on(quote, 10), [seen])
  expect story.standing(done) == "unauthorized as {reason}"
}

test "a district officer ratifies or declines work, and rulings that cross can be disputed" {
  var story = Story()
  done = story.add(technician, work_on(none, 70), [])
  ratified = story.add(chief, ratify(done), [done])
  expect story.standing(done) == "ratified"
  declined = story.add(chief, decline(done), [done])
  expect story.standing(done) == "disputed"
  story.add(chief, decline(done), [ratified, declined])
  expect story.standing(done) == "declined"
}

test "a late cancellation doesn't undo a ratification" {
  var story = Story()
  done = story.add(technician, work_on(none, 70), [])
  story.add(chief, ratify(done), [done])
  story.add(nurse, cancel, [])
  expect story.standing(done) == "ratified"
}

test "declined spending doesn't use up the estimate" {
  var story = Story()
  (quote, approval) = story.add_approved_estimate(100)
  mistyped = story.add(technician, work_on(quote, 1000), [approval])
  declined = story.add(chief, decline(mistyped), [mistyped])
  corrected = story.add(technician, work_on(quote, 100), [declined])
  expect story.standing(corrected) == "covered"
}
