// Where a case's decisions leave it. A decision replaces those that its signer had seen, so more
// than one stands only if they were made apart. If those disagree, there's a clash.
import ./history { Entry }
import ./moves { Kwacha }

// An estimate that a technician gave.
pub data Quote { entry: Entry, amount: Kwacha }

pub type Outcome = approved(Quote) | rejected | cancelled

// A rejection and a cancellation both stop the repair, so they don't clash.
pub fn Outcome.agrees_with(self, other: Outcome) -> Bool {
  match (self, other) {
    (:approved(ours), :approved(theirs)) => ours.entry.id == theirs.entry.id
    (:approved(_), _) | (_, :approved(_)) => false
    _ => true
  }
}

// A decision that's made in sight of a clash takes a side in it, and replaces nothing, unless
// it's a district officer's resolution.
pub type Force = replaces | takes_side | resolves

// `builds_on` has the positions of the decisions that this one took over from without overruling.
pub data Decision { entry: Entry, outcome: Outcome, force: Force, builds_on: List<Size> }
  where builds_on.all(position => position < entry.position())

pub fn Decision.approves(self, quote: Quote) -> Bool {
  @outcome is :approved(approved) and approved.entry.id == quote.entry.id
}

fn Decision.replaces(self, other: Decision) -> Bool {
  @force is not :takes_side and @entry.saw(other.entry)
}

pub fn standing(decisions: [Decision]) -> List<Decision> {
  decisions.filter(decision => not decisions.any(other => other.replaces(decision)))
}

// The decisions that stand, and those that led up to them. The rest were overruled in a resolution,
// and count as if they had never been made.
pub fn prevailing(decisions: [Decision]) -> List<Decision> {
  claim every decision in result { decisions.has(decision) }
  claim every decision in decisions { is_replaced(decision, decisions) or result.has(decision) }
  claim every decision in decisions {
    result.has(decision) or is_resolved_against(decision, decisions)
  }

  claim every decision in result { prevails(decision.entry.position(), decisions) }

  var positions = Set.of(standing(decisions).map(decision => decision.entry.position()))
  for decision in reverse decisions {
    invariant every other in decisions {
      is_replaced(other, decisions) or positions.has(other.entry.position())
    }

    invariant every position in positions { prevails(position, decisions) }

    if positions.has(decision.entry.position()) { positions.extend(decision.builds_on) }
  }

  decisions.filter(decision => positions.has(decision.entry.position()))
}

// Whether the decision at this position stands, or a later one that prevails builds on it.
pub spec fn prevails(position: Size, decisions: [Decision]) -> Bool {
  decreases (1 << 56) - position

  (any decision in decisions {
    decision.entry.position() == position and not is_replaced(decision, decisions)
  })
    or any later in decisions {
      position < later.entry.position()
        and later.builds_on.has(position)
        and prevails(later.entry.position(), decisions)
    }
}

// Whether a district officer who had seen this decision upheld a side that disagrees with it.
pub spec fn is_resolved_against(decision: Decision, decisions: [Decision]) -> Bool {
  any other in decisions {
    other.force is :resolves
      and other.entry.saw(decision.entry)
      and not other.outcome.agrees_with(decision.outcome)
  }
}

pub spec fn is_replaced(decision: Decision, decisions: [Decision]) -> Bool {
  any other in decisions {
    other.force is not :takes_side and other.entry.saw(decision.entry)
  }
}

pub type Verdict = undecided | approved(Quote) | rejected | cancelled | clash

pub spec fn is_verdict_on(decided: Verdict, sides: [Decision]) -> Bool {
  match decided {
    :undecided => sides.is_empty()
    :approved(quote) => not sides.is_empty() and every side in sides { side.approves(quote) }
    :rejected => not sides.is_empty() and every side in sides { side.outcome is :rejected }
    :cancelled => (any side in sides { side.outcome is :cancelled })
      and every side in sides { side.outcome is not :approved(_) }
    :clash => any side in sides {
      side.outcome is :approved(quote) and any other in sides { not other.approves(quote) }
    }
  }
}

pub fn verdict(decisions: [Decision]) -> Verdict {
  // A case is approved only if every decision that nobody has replaced approves that one estimate.
  claim if result is :approved(quote) {
    (any decision in decisions { decision.outcome == :approved(quote) })
      and every decision in decisions {
        is_replaced(decision, decisions) or decision.approves(quote)
      }
  }

  // An approval and a cancellation that both stand are a clash.
  claim every approval in decisions {
    every cancellation in decisions {
      if approval.outcome is :approved(_)
          and cancellation.outcome is :cancelled
          and not is_replaced(approval, decisions)
          and not is_replaced(cancellation, decisions) {
        result is :clash
      }
    }
  }

  // A cancellation that stands is never passed over.
  claim every decision in decisions {
    if decision.outcome is :cancelled and not is_replaced(decision, decisions) {
      result is :cancelled | :clash
    }
  }

  claim is_verdict_on(result, standing(decisions))

  current = standing(decisions)
  first = current.first() else return :undecided
  if not current.all(other => other.outcome.agrees_with(first.outcome)) { return :clash }
  if first.outcome is :approved(quote) { return :approved(quote) }
  if current.any(other => other.outcome is :cancelled) { :cancelled } else { :rejected }
}
