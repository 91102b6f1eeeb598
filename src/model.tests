// A slow, plain reading of the rules, which calls none of the code that it checks. It takes moves
// in the order that they were made, and keeps what each author had seen as a set of ids.
import ./moves { Act, MoveId, Signed }
import ./people { Person }

// What a case comes to. `status` is an estimate's id if that estimate is approved.
pub data Digest {
  status: Text,
  decisions: Set<Text>,
  void: Set<Text>,
  held: Set<Text>,
  work: Map<Text, Text>,
}

data Fact {
  id: Text,
  act: Act,
  past: Set<Text>,
  is_void: Bool = false,
  choice: Text = "",            // of a decision: an estimate's id, "rejected" or "cancelled"
  replaced: List<Text> = [],    // the decisions that stood until this one
  kept: List<Text> = [],        // those of them that it didn't overrule
  in_good_faith: Bool = false,  // of work
}

pub fn digest(made: [(MoveId, Signed)]) -> Digest {
  var facts = List<Fact>(), held = Set<Text>()
  for (id, signed) in made {
    var named = Set<Text>.of(signed.move.seen)
    if signed.move.case is some(request) { named.add(request) }
    if not named.all(name => facts.any(fact => fact.id == name)) {
      held.add(id)
      continue
    }

    var past = copy named
    for fact in facts {
      if named.has(fact.id) { past.add_all(fact.past) }
    }

    fact = Fact { id, act: signed.move.act, past }
    known = facts.filter(other => past.has(other.id) and not other.is_void)
    judged = if is_entitled(signed.by, fact.act) { judge(fact, known) } else { none }
    facts.push(judged else Fact { ..fact, is_void: true })
  }

  valid = facts.filter(fact => not fact.is_void)
  Digest {
    status: if facts.is_empty() { "awaiting_request" } else { status(valid) },
    decisions: Set.of(open_decisions(valid).map(fact => fact.id)),
    void: Set.of(facts.filter(fact => fact.is_void).map(fact => fact.id)),
    held,
    work: Map.of(valid.filter(fact => fact.act is :work(_)), work => (work.id, fate(work, valid))),
  }
}

// Every story is about the clinic at Mua.
fn is_entitled(by: Person, act: Act) -> Bool {
  is_officer = by.role is :officer | :district_officer
  match act {
    :request(_) => true
    :estimate(_) | :work(_) => by.role is :technician
    :approve(_) | :reject(_) => is_officer
    :cancel(_) => is_officer or by.clinic == "mua"
    :resolve(_) | :ratify(_) | :decline(_) => by.role is :district_officer
  }
}

// Returns none for a void move.
fn judge(fact: Fact, known: [Fact]) -> Fact? {
  match fact.act {
    :request(_) | :estimate(_) => fact
    :approve(approval) => {
      _ = try price(approval.estimate, known)
      decision(fact, approval.estimate, known)
    }
    :reject(_) => decision(fact, "rejected", known)
    :cancel(_) => decision(fact, "cancelled", known)
    :resolve(resolution) => {
      if status(known) != "clash" { return none }
      sides = open_decisions(known)
      choice = try sides.first_where(side => side.id == resolution.uphold)?.choice
      kept = sides.filter(side => camp(side.choice) == camp(choice)).map(side => side.id)
      Fact { ..fact, choice, replaced: sides.map(side => side.id), kept }
    }
    :work(done) => {
      is_approved = done.estimate == status(known)
      Fact { ..fact, in_good_faith: is_approved and is_affordable(fact, known + [fact]) }
    }
    :ratify(review) | :decline(review) => {
      work = try known.first_where(other => other.id == review.work and other.act is :work(_))
      if fate(work, known) == "covered" { none } else { fact }
    }
  }
}

fn decision(fact: Fact, choice: Text, known: [Fact]) -> Fact? {
  if status(known) == "cancelled" { return none }
  if status(known) == "clash" { return Fact { ..fact, choice } }
  replaced = open_decisions(known).map(other => other.id)
  Fact { ..fact, choice, replaced, kept: replaced }
}

fn price(id: Str, facts: [Fact]) -> Int? {
  fact = try facts.first_where(other => other.id == id)
  if fact.act is :estimate(estimate) { estimate.amount } else { none }
}

fn camp(choice: Text) -> Text {
  if choice == "rejected" { "cancelled" } else { choice }
}

fn open_decisions(facts: [Fact]) -> List<Fact> {
  facts.filter(fact => fact.choice != "" and not facts.any(other => other.replaced.has(fact.id)))
}

fn status(facts: [Fact]) -> Text {
  choices = open_decisions(facts).map(fact => fact.choice)
  if choices.is_empty() { return "undecided" }
  if Set.of(choices.map(choice => camp(choice))).size > 1 { return "clash" }
  if choices.has("cancelled") { "cancelled" } else { choices[0] }
}

fn prevails(id: Text, facts: [Fact]) -> Bool {
  open_decisions(facts).any(fact => fact.id == id)
    or facts.any(later => later.kept.has(id) and prevails(later.id, facts))
}

fn ruling_on(work: Fact, facts: [Fact]) -> Text? {
  rulings =
    facts.filter(fact => fact.act is :ratify(review) | :decline(review) and review.work == work.id)
  last = rulings.filter(ruling => rulings.all(other => not other.past.has(ruling.id)))
  match (last.any(fact => fact.act is :ratify(_)), last.any(fact => fact.act is :decline(_))) {
    (true, true) => "disputed"
    (true, false) => "ratified"
    (false, true) => "declined"
    (false, false) => none
  }
}

fn is_affordable(work: Fact, facts: [Fact]) -> Bool {
  :work(done) = work.act else panic("it isn't work")
  var left = price(done.estimate else "", facts) else panic("it has no estimate")
  for fact in facts {
    if fact.act is :work(other)
        and not fact.past.has(work.id)
        and ruling_on(fact, facts) != "declined" {
      left -= other.spent
    }
  }

  done.spent == 0 or left >= 0
}

fn fate(work: Fact, facts: [Fact]) -> Text {
  if ruling_on(work, facts) is some(ruling) { return ruling }
  if not work.in_good_faith { return "unauthorized" }
  :work(done) = work.act else panic("it isn't work")
  decisions = facts.filter(fact => fact.choice != "" and prevails(fact.id, facts))
  is_backed = decisions.any(fact => work.past.has(fact.id) and done.estimate == fact.choice)
  is_unopposed = decisions.all(fact => {
    done.estimate == fact.choice or work.past.has(fact.id) or fact.past.has(work.id)
  })

  if is_backed and is_unopposed and is_affordable(work, facts) {
    "covered"
  } else {
    "needs_ratification"
  }
}
