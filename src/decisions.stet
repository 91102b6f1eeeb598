// Where a case's decisions leave it. A decision replaces those that its signer had seen, so more
// than one stands only if they were made apart. If those disagree, there's a clash.
import ./history { Entry }
import ./moves { Kwacha, MoveId }

// An estimate that a technician gave.
pub data Quote { entry: Entry, amount: Kwacha }

pub type Outcome = approved(Quote) | rejected | cancelled

// A rejection and a cancellation both stop the repair, so they don't clash.
pub fn Outcome.agrees_with(self, other: Outcome) -> Bool {
  match (self, other) {
    (:approved(ours), :approved(theirs)) => ours.entry.id == theirs.entry.id
    (:approved(_), _) | (_, :approved(_)) => false
    _ => true
  }
}

// A decision that's made in sight of a clash takes a side in it, and replaces nothing, unless
// it's a district officer's resolution.
pub type Force = replaces | takes_side | resolves

// A resolution's `settled` has the positions of the decisions that were no part of its clash, and
// `against` has the estimates that it went against.
pub data Decision {
  entry: Entry,
  outcome: Outcome,
  force: Force,
  settled: Frozen<Set<Size>> = Frozen.of(Set()),
  against: Frozen<Set<MoveId>> = Frozen.of(Set()),
}

pub fn Decision.approves(self, quote: Quote) -> Bool {
  @outcome is :approved(approved) and approved.entry.id == quote.entry.id
}

fn Decision.replaces(self, other: Decision) -> Bool {
  @force is not :takes_side and @entry.saw(other.entry)
}

// Whether this is the resolution of a clash that the other decision was part of. It upholds that
// one if they agree, and otherwise overrules it.
fn Decision.judges(self, other: Decision) -> Bool {
  @force is :resolves and @entry.saw(other.entry) and not @settled.has(other.entry.position())
}

// Whoever stops a repair doesn't thereby undo a cancellation that was another side of the clash.
pub fn outcome_of_resolution(sides: [Decision], upheld: Outcome) -> Outcome {
  if upheld is :rejected and sides.any(side => side.outcome is :cancelled) {
    :cancelled
  } else {
    upheld
  }
}

// The estimates that a clash's losing sides had approved or upheld.
pub fn losing_estimates(sides: [Decision], upheld: Outcome) -> Set<MoveId> {
  claim every id: MoveId {
    result.has(id) == any side in sides {
      side.approves_id(id) and not side.outcome.agrees_with(upheld)
    }
  }

  losers = sides.filter(side => not side.outcome.agrees_with(upheld))
  Set.of(losers.filter_map(side => if side.outcome is :approved(quote) {
    quote.entry.id
  } else {
    none
  }))
}

// Whether a resolution went against this estimate, and no district officer who knew of that has
// approved or upheld it since.
pub fn is_estimate_overruled(quote: Quote, decisions: [Decision]) -> Bool {
  claim result == any resolution in decisions {
    resolution.against.has(quote.entry.id)
      and every later in decisions { not later.restores(quote.entry.id, resolution) }
  }

  backing = decisions.filter(
    decision => decision.entry.signed.by.role is :district_officer and decision.approves(quote)
  )
  decisions.any(resolution => {
    resolution.against.has(quote.entry.id)
      and backing.find_last_where(later => later.entry.saw(resolution.entry)) is none
  })
}

// A decision was settled before a clash if every side had seen it, or if a side that's upheld had
// replaced it.
pub fn settled_positions(seen: [Decision], sides: [Decision], upheld: Outcome) -> Set<Size> {
  proved require sides == standing(seen)
  claim every position in result {
    any decision in seen {
      decision.entry.position() == position and is_replaced(decision, seen)
    }
  }

  settled = seen.filter(decision => {
    sides.all(side => side.entry.saw(decision.entry))
      or sides.any(side => side.outcome.agrees_with(upheld) and side.replaces(decision))
  })

  Set.of(settled.map(decision => decision.entry.position()))
}

pub fn standing(decisions: [Decision]) -> List<Decision> {
  claim every decision in result { decisions.has(decision) }
  claim every decision in decisions { result.has(decision) == not is_replaced(decision, decisions) }

  // This runs for nearly every move, and the latest decision has usually replaced all the rest.
  replacers = decisions.filter(decision => decision.force is not :takes_side)
  decisions.filter(decision => replacers.find_last_where(other => other.replaces(decision)) is none)
}

// The decisions that weren't overruled, latest first. The rest count as if they had never been
// made, so a resolution that was overruled judges nothing. If resolutions crossed, one that upholds
// a decision is enough to keep it.
pub fn prevailing(decisions: [Decision]) -> List<Decision> {
  proved require are_in_order(decisions)
  claim every decision in result { decisions.has(decision) }
  claim every decision in decisions { is_replaced(decision, decisions) or result.has(decision) }
  claim every decision in decisions {
    result.has(decision) or is_resolved_against(decision, decisions)
  }

  claim every decision in result { prevails(decision, decisions) }

  var kept = List<Decision>()
  for at, decision in reverse decisions {
    invariant every other in kept { decisions[at..].has(other) and prevails(other, decisions) }
    invariant every other in decisions[at..] { kept.has(other) or not prevails(other, decisions) }

    is_judged = kept.any(later => later.judges(decision))
    is_upheld =
      kept.any(later => later.judges(decision) and later.outcome.agrees_with(decision.outcome))
    prove every later in decisions {
      if later.judges(decision) { kept.has(later) == prevails(later, decisions) }
    }

    prove prevails(decision, decisions) == (is_upheld or not is_judged)
    if is_upheld or not is_judged { kept.push(decision) }
  }

  kept
}

pub spec fn are_in_order(decisions: [Decision]) -> Bool {
  every j in 0..decisions.size {
    every i in 0..j {
      decisions[i].entry.position() < decisions[j].entry.position()
    }
  }
}

// Whether no resolution that prevails has judged this decision, or one of them upheld it.
pub spec fn prevails(decision: Decision, decisions: [Decision]) -> Bool {
  decreases (1 << 56) - decision.entry.position()

  (every later in decisions { not (later.judges(decision) and prevails(later, decisions)) })
    or any later in decisions {
      later.judges(decision)
        and prevails(later, decisions)
        and later.outcome.agrees_with(decision.outcome)
    }
}

// Whether a district officer who had seen this decision upheld a side that disagrees with it.
pub spec fn is_resolved_against(decision: Decision, decisions: [Decision]) -> Bool {
  any other in decisions {
    other.force is :resolves
      and other.entry.saw(decision.entry)
      and not other.outcome.agrees_with(decision.outcome)
  }
}

pub spec fn is_replaced(decision: Decision, decisions: [Decision]) -> Bool {
  any other in decisions {
    other.force is not :takes_side and other.entry.saw(decision.entry)
  }
}

pub spec fn Decision.approves_id(self, estimate: MoveId) -> Bool {
  @outcome is :approved(quote) and quote.entry.id == estimate
}

// Whether this is a district officer's word for the estimate, given in sight of the resolution.
pub spec fn Decision.restores(self, estimate: MoveId, resolution: Decision) -> Bool {
  @entry.signed.by.role is :district_officer
    and @approves_id(estimate)
    and @entry.saw(resolution.entry)
}

// Whether this decision stood, as far as the entry's author could see.
pub spec fn Decision.stood_for(self, entry: Entry, decisions: [Decision]) -> Bool {
  entry.saw(@entry) and every other in decisions {
    not (entry.saw(other.entry) and other.force is not :takes_side and other.entry.saw(@entry))
  }
}

pub type Verdict = undecided | approved(Quote) | rejected | cancelled | clash

pub spec fn is_verdict_on(decided: Verdict, sides: [Decision]) -> Bool {
  match decided {
    :undecided => sides.is_empty()
    :approved(quote) => not sides.is_empty() and every side in sides { side.approves(quote) }
    :rejected => not sides.is_empty() and every side in sides { side.outcome is :rejected }
    :cancelled => (any side in sides { side.outcome is :cancelled })
      and every side in sides { side.outcome is not :approved(_) }
    :clash => any side in sides {
      side.outcome is :approved(quote) and any other in sides { not other.approves(quote) }
    }
  }
}

pub fn verdict(decisions: [Decision]) -> Verdict {
  // A case is approved only if every decision that nobody has replaced approves that one estimate.
  claim if result is :approved(quote) {
    (any decision in decisions { decision.outcome == :approved(quote) })
      and every decision in decisions {
        is_replaced(decision, decisions) or decision.approves(quote)
      }
  }

  // A cancellation that stands is never passed over, and beside an approval it's a clash.
  claim is_verdict_on(result, standing(decisions))
  claim (result is :undecided) == decisions.is_empty()

  // Nobody has replaced the last decision.
  prove if decisions.max_by(decision => decision.entry.position()) is some(last) {
    not is_replaced(last, decisions)
  }

  current = standing(decisions)
  first = current.first() else return :undecided
  if not current.all(other => other.outcome.agrees_with(first.outcome)) { return :clash }
  if first.outcome is :approved(quote) { return :approved(quote) }
  if current.any(other => other.outcome is :cancelled) { :cancelled } else { :rejected }
}
