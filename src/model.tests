// A slow, plain reading of the rules, which calls none of the code that it checks. It takes moves
// in the order that they were made, and keeps what each author had seen as a set of ids.
import ./ledger { Flaw }
import ./moves { Act, MoveId, Signed }
import ./people { Person }
import ./report { ApprovedView, MoveView, Need, Report, Status, Totals, VoidView, WorkView }

data Fact {
  id: MoveId,
  act: Act,
  signed: Signed,
  past: Set<Text>,
  flaw: Flaw? = none,         // of a void move
  choice: Text = "",          // of a decision: an estimate's id, "rejected" or "cancelled"
  replaced: List<Text> = [],  // the decisions that stood until this one
  lapse: Text? = none,        // of work that wasn't done in good faith
}

// The whole report, so that a field can't be added to it without being modelled. Each of its lists
// of moves is in the order of their ids.
pub fn report_of(case: MoveId, made: [(MoveId, Signed)]) -> Report {
  facts = facts_of(made).sorted_by(fact => fact.id)
  valid = facts.filter(fact => fact.flaw is none)
  held = made.filter(((id, _)) => not facts.any(fact => fact.id == id)).sorted_by(((id, _)) => id)
  request = facts.first_where(fact => fact.id == case)
  decided = if request is none { "awaiting_request" } else { status(valid) }
  work = valid.filter(fact => fact.act is :work(_)).map(fact => fate(fact, valid))

  var needs = List<Need>()
  if decided == "clash" { needs.push(:resolution) }
  if work.any(item => ["needs_ratification", "unauthorized", "disputed"].has(item.standing)) {
    needs.push(:ratification)
  }

  if not held.is_empty() { needs.push(:missing_moves) }

  var missing = Set<MoveId>()
  for (_, signed) in made {
    missing.extend(named_by(signed).filter(name => not made.any(((id, _)) => id == name)))
  }

  Report {
    id: case,
    status: Status.from_name(decided) else :approved,
    needs,
    clinic: request?.signed.by.clinic,
    request: request.map(fact => fact.view()),
    estimates: valid.filter(fact => fact.act is :estimate(_)).map(fact => fact.view()),
    approved: price(decided, valid).map(amount => ApprovedView { estimate: decided, amount }),
    decisions: open_decisions(valid).map(fact => fact.view()),
    work,
    rulings: valid.filter(fact => fact.act is :ratify(_) | :decline(_)).map(fact => fact.view()),
    corrections: valid.filter(fact => fact.act is :correct(_)).map(fact => fact.view()),
    is_finished: work.filter(item => item.standing != "declined").any(item => item.is_finished),
    spending: totals(work, held),
    void: facts.filter_map(fact => fact.flaw.map(reason => VoidView { move: fact.view(), reason })),
    held: held.map(((id, signed)) => view(id, signed)),
    missing: missing.keys().sorted(),
    latest: facts.map(fact => fact.id).filter(id => not facts.any(fact => fact.past.has(id))),
  }
}

fn view(id: MoveId, signed: Signed) -> MoveView {
  MoveView { id, author: signed.by.name, signed_at: signed.move.signed_at, act: signed.move.act }
}

fn Fact.view(self) -> MoveView { view(@id, @signed) }

fn totals(work: [WorkView], held: [(MoveId, Signed)]) -> Totals {
  var by_standing = Map<Text, Int>()
  for item in work { by_standing.get_or_insert(item.standing, 0) += item.spent }

  held_work = held.filter(((_, signed)) => is_entitled(signed.by, signed.move.act))
  Totals {
    recorded: work.sum(item => cost(item.move.act)),
    covered: by_standing.get("covered") else 0,
    needs_ratification: by_standing.get("needs_ratification") else 0,
    unauthorized: by_standing.get("unauthorized") else 0,
    ratified: by_standing.get("ratified") else 0,
    declined: by_standing.get("declined") else 0,
    disputed: by_standing.get("disputed") else 0,
    corrected: work.sum(item => cost(item.move.act) - item.spent),
    held: held_work.sum(((_, signed)) => cost(signed.move.act)),
  }
}

fn cost(act: Act) -> Int {
  if act is :work(done) { done.spent } else { 0 }
}

fn named_by(signed: Signed) -> List<MoveId> {
  var named: List<MoveId> = copy signed.move.seen
  if signed.move.case is some(request) { named.push(request) }
  named
}

// Leaves out the moves that are held.
fn facts_of(made: [(MoveId, Signed)]) -> List<Fact> {
  var facts = List<Fact>()
  for (id, signed) in made {
    named = named_by(signed)
    if not named.all(name => facts.any(fact => fact.id == name)) { continue }

    var past = Set<Text>.of(named)
    for fact in facts {
      if named.has(fact.id) { past.add_all(fact.past) }
    }

    fact = Fact { id, act: signed.move.act, signed, past }
    known = facts.filter(other => past.has(other.id) and other.flaw is none)
    facts.push(judge(fact, known) catch flaw { Fact { ..fact, flaw } })
  }

  facts
}

// Every story is about the clinic at Mua.
fn is_entitled(by: Person, act: Act) -> Bool {
  is_officer = by.role is :officer | :district_officer
  match act {
    :request(_) => true
    :estimate(_) | :work(_) => by.role is :technician
    :approve(_) | :reject(_) => is_officer
    :cancel(_) => is_officer or by.clinic == "mua"
    :resolve(_) | :ratify(_) | :decline(_) => by.role is :district_officer
    :correct(_) => by.role is :technician | :district_officer
  }
}

// Fails for a void move.
fn judge(fact: Fact, known: [Fact]) -> Fact {
  if not is_entitled(fact.signed.by, fact.act) { fail Flaw.not_allowed }
  match fact.act {
    :request(_) | :estimate(_) => fact
    :approve(approval) => {
      if price(approval.estimate, known) is none { fail Flaw.estimate_not_seen }
      approved = decision(fact, approval.estimate, known)
      if fact.signed.by.role is :officer and not may_approve(approval.estimate, known) {
        fail Flaw.estimate_overruled
      }

      approved
    }
    :reject(_) => decision(fact, "rejected", known)
    :cancel(_) => decision(fact, "cancelled", known)
    :resolve(resolution) => {
      if status(known) != "clash" { fail Flaw.no_clash_seen }
      sides = open_decisions(known)
      upheld =
        sides.first_where(side => side.id == resolution.uphold)?.choice else fail Flaw.not_a_side
      was_cancelled = sides.any(side => side.choice == "cancelled")
      choice: Text = if upheld == "rejected" and was_cancelled { "cancelled" } else { upheld }
      Fact { ..fact, choice, replaced: sides.map(side => side.id) }
    }
    :work(done) => Fact { ..fact, lapse: lapse_in(fact, done.estimate, known) }
    :ratify(review) | :decline(review) => {
      work = record_named(review.work, known)
      if not work.is_urgent() and fate(work, known).standing == "covered" {
        fail Flaw.already_covered
      }

      fact
    }
    :correct(figures) => {
      work = record_named(figures.work, known)
      if not fact.is_by_chief() and fact.signed.by != work.signed.by { fail Flaw.not_own_work }
      if figures.spent > cost(work.act) { fail Flaw.above_record }
      fact
    }
  }
}

fn record_named(id: MoveId, known: [Fact]) -> Fact {
  known.first_where(fact => fact.id == id and fact.act is :work(_)) else fail Flaw.work_not_seen
}

fn Fact.is_by_chief(self) -> Bool { @signed.by.role is :district_officer }

fn Fact.is_urgent(self) -> Bool { @lapse == "no_approval_seen" }

fn lapse_in(work: Fact, estimate: MoveId?, known: [Fact]) -> Text? {
  match status(known) {
    "undecided" => "no_approval_seen"
    "rejected" => "saw_rejection"
    "cancelled" => "saw_cancellation"
    "clash" => "saw_clash"
    _ if estimate != status(known) => "other_estimate"
    _ if not is_affordable(work, known + [work]) => "over_estimate"
    else => none
  }
}

fn decision(fact: Fact, choice: Text, known: [Fact]) -> Fact {
  if status(known) == "cancelled" { fail Flaw.already_cancelled }
  if status(known) == "clash" { return Fact { ..fact, choice } }
  Fact { ..fact, choice, replaced: open_decisions(known).map(other => other.id) }
}

// Whether an officer who knows these facts is free to approve the estimate.
fn may_approve(estimate: MoveId, known: [Fact]) -> Bool {
  for resolution in known.filter(fact => fact.act is :resolve(_) and fact.choice != estimate) {
    sides = known.filter(side => resolution.replaced.has(side.id))
    if sides.all(side => side.choice != estimate) { continue }

    informed = known.filter(
      fact => fact.signed.by.role is :district_officer and fact.past.has(resolution.id)
    )
    if informed.all(fact => fact.choice != estimate) { return false }
  }

  true
}

fn price(id: Str, facts: [Fact]) -> Int? {
  fact = try facts.first_where(other => other.id == id)
  if fact.act is :estimate(estimate) { estimate.amount } else { none }
}

fn camp(choice: Text) -> Text {
  if choice == "rejected" { "cancelled" } else { choice }
}

fn open_decisions(facts: [Fact]) -> List<Fact> {
  facts.filter(fact => fact.choice != "" and not facts.any(other => other.replaced.has(fact.id)))
}

// This is an estimate's id if that estimate is approved.
fn status(facts: [Fact]) -> Text {
  choices = open_decisions(facts).map(fact => fact.choice)
  if choices.is_empty() { return "undecided" }
  if Set.of(choices.map(choice => camp(choice))).size > 1 { return "clash" }
  if choices.has("cancelled") { "cancelled" } else { choices[0] }
}

fn is_overruled(fact: Fact, facts: [Fact]) -> Bool {
  resolutions = facts.filter(later => {
    later.act is :resolve(_) and was_at_stake(fact, later, facts) and not is_overruled(later, facts)
  })

  not resolutions.is_empty() and resolutions.all(later => camp(later.choice) != camp(fact.choice))
}

// A side that was taken in sight of the clash has replaced nothing.
fn was_at_stake(fact: Fact, resolution: Fact, facts: [Fact]) -> Bool {
  sides = facts.filter(side => resolution.replaced.has(side.id))
  winners = sides.filter(
    side => camp(side.choice) == camp(resolution.choice) and not side.replaced.is_empty()
  )
  resolution.past.has(fact.id)
    and sides.any(side => not side.past.has(fact.id))
    and winners.all(side => not side.past.has(fact.id))
}

// This is "amount_changed" for work that's disputed for that reason.
fn ruling_on(work: Fact, facts: [Fact]) -> Text? {
  rulings =
    facts.filter(fact => fact.act is :ratify(review) | :decline(review) and review.work == work.id)
  last = rulings.filter(ruling => rulings.all(other => not other.past.has(ruling.id)))
  now = figures_of(work, facts).spent
  amounts =
    last.map(ruling => figures_of(work, facts.filter(fact => ruling.past.has(fact.id))).spent)
  match (last.any(fact => fact.act is :ratify(_)), last.any(fact => fact.act is :decline(_))) {
    (true, true) => "disputed"
    (true, false) => if amounts.all(amount => now > amount) { "amount_changed" } else { "ratified" }
    (false, true) => if amounts.all(amount => now < amount) { "amount_changed" } else { "declined" }
    (false, false) => none
  }
}

// A record's present figures, to someone who knows these facts.
data Figures { spent: Int, is_finished: Bool, is_corrected: Bool }

fn figures_of(work: Fact, facts: [Fact]) -> Figures {
  :work(done) = work.act else panic("it isn't work")
  var present = Figures { spent: done.spent, is_finished: done.is_finished, is_corrected: false }
  corrections = facts.filter(fact => fact.act is :correct(said) and said.work == work.id)
  for fact in corrections {
    later = corrections.filter(other => other.past.has(fact.id))
    if later.any(other => other.is_by_chief() or not fact.is_by_chief()) { continue }

    :correct(said) = fact.act else panic("it isn't a correction")
    if not present.is_corrected {
      present = Figures { spent: said.spent, is_finished: true, is_corrected: true }
    }

    present.spent = min(present.spent, said.spent)
    if not said.is_finished { present.is_finished = false }
  }

  present
}

fn is_affordable(work: Fact, facts: [Fact]) -> Bool {
  :work(done) = work.act else panic("it isn't work")
  var left = price(done.estimate else "", facts) else panic("it has no estimate")
  for fact in facts {
    if fact.act is :work(_)
        and not fact.past.has(work.id)
        and ruling_on(fact, facts) != "declined" {
      left -= figures_of(fact, facts).spent
    }
  }

  figures_of(work, facts).spent == 0 or left >= 0
}

fn is_lifted(work: Fact, facts: [Fact]) -> Bool {
  if work.lapse != "over_estimate" { return false }
  :work(done) = work.act else panic("it isn't work")
  then = facts.filter(fact => work.past.has(fact.id))
  culprits = then.filter(fact => {
    fact.act is :work(_)
      and figures_of(fact, then).spent > 0
      and ruling_on(fact, then) != "declined"
  })

  limit = price(done.estimate else "", facts) else panic("it has no estimate")
  (culprits + [work]).sum(fact => figures_of(fact, facts).spent) <= limit
}

fn is_approved_afterwards(work: Fact, facts: [Fact]) -> Bool {
  :work(done) = work.act else panic("it isn't work")
  decisions = facts.filter(fact => fact.choice != "" and not is_overruled(fact, facts))
  for approval in decisions.filter(fact => fact.act is :approve(_) and fact.past.has(work.id)) {
    if done.estimate != approval.choice { continue }

    then = facts.filter(fact => approval.past.has(fact.id))
    if status(then) == "clash" { continue }
    if figures_of(work, facts).spent > figures_of(work, then).spent { continue }

    rivals = decisions.filter(fact => fact.choice != approval.choice)
    if rivals.all(rival => rival.past.has(approval.id) or approval.past.has(rival.id)) {
      return true
    }
  }

  false
}

fn fate(work: Fact, facts: [Fact]) -> WorkView {
  Figures { spent, is_finished, is_corrected } = figures_of(work, facts)
  shown = WorkView { move: work.view(), spent, is_finished, standing: "covered", reason: none }
  if is_corrected and spent == 0 and not is_finished {
    return WorkView { ..shown, standing: "withdrawn" }
  }

  if ruling_on(work, facts) == "amount_changed" {
    return WorkView { ..shown, standing: "disputed", reason: "amount_changed" }
  }

  if ruling_on(work, facts) is some(standing) { return WorkView { ..shown, standing } }
  if work.is_urgent() and is_approved_afterwards(work, facts) and is_affordable(work, facts) {
    return shown
  }

  if work.lapse is some(reason) and not is_lifted(work, facts) {
    return WorkView { ..shown, standing: "unauthorized", reason }
  }

  reason = doubt_about(work, facts) else return shown
  WorkView { ..shown, standing: "needs_ratification", reason }
}

fn doubt_about(work: Fact, facts: [Fact]) -> Text? {
  :work(done) = work.act else panic("it isn't work")
  decisions = facts.filter(fact => fact.choice != "" and not is_overruled(fact, facts))
  is_backed = decisions.any(fact => work.past.has(fact.id) and done.estimate == fact.choice)
  is_unopposed = decisions.all(fact => {
    done.estimate == fact.choice or work.past.has(fact.id) or fact.past.has(work.id)
  })

  if not is_unopposed { return "crossed_a_decision" }
  if not is_backed { return "approval_overruled" }
  if is_affordable(work, facts) { none } else { "crossed_other_spending" }
}
