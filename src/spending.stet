// Whether work is covered. Unlike good faith, that also depends on what its author hadn't seen.
part terms/spending, proofs/spending

import ./corrections { Correction, corrections_on, left_at_least, saw_in_full }
import ./decisions {
  are_in_order, Decision, is_replaced, is_resolved_against, prevailing, prevails, Quote,
}
import ./history { Entry }
import ./moves { Kwacha }
import ./records { Basis, basis_of, Lapse, overspends, Work }

// Why work that was done in good faith isn't covered.
pub type Doubt = crossed_a_decision | approval_overruled | crossed_other_spending

// Why the rulings on a record don't settle it.
pub type Dispute = rulings_disagree | amount_changed

// A record's standing.
pub type Cover =
  | covered(Quote)
  | needs_ratification(Doubt)
  | unauthorized(Lapse)
  | ratified
  | declined
  | disputed(Dispute)
  | withdrawn

pub data Assessed { work: Work, cover: Cover }

// A district officer's ratification or decline of a record, at the amount that they could see.
pub data Ruling { entry: Entry, work: Entry, amount: Kwacha, is_ratified: Bool }

// Gives each record its standing.
pub fn assess(
  all_work: [Work],
  decisions: [Decision],
  rulings: [Ruling],
  corrections: [Correction],
) -> List<Assessed> {
  proved require are_in_order(decisions)
  claim result.map(item => item.work) == all_work

  // Work is covered only by an approval of its estimate that hasn't lost.
  claim every item in result {
    if item.cover is :covered(_) { is_backed(item, decisions, corrections) }
  }

  // Work in good faith is never questioned for a decision unless there's one to blame.
  claim every item in result {
    if item.cover is :needs_ratification(:crossed_a_decision | :approval_overruled) {
      is_opposed(item.work, decisions)
    }
  }

  claim every item in result { (item.cover is :withdrawn) == item.work.is_withdrawn }

  // Until it's ruled on or withdrawn, work in good faith is covered or goes to ratification.
  claim every item in result {
    if not item.work.is_withdrawn
        and not rulings.any(ruling => ruling.work.position() == item.work.record.entry.position()) {
      if basis_of(item.work, all_work) is :good_faith(_) {
        item.cover is :covered(_) | :needs_ratification(_)
      } else {
        item.cover is :unauthorized(_)
          or (item.work.record.is_urgent() and item.cover is :covered(_))
      }
    }
  }

  // Rulings decide the standing of a record that isn't withdrawn, and nothing else passes for one.
  claim every item in result { is_justified_by_rulings(item.cover, item.work, rulings) }
  claim every item in result { heeds_rulings(item, rulings) }

  // No more is covered than was approved.
  claim each_record_fits(result)
  claim is_within_each_estimate(result)
  claim is_within_an_estimate(result)

  in_force = prevailing(decisions)
  charged = charged_work(all_work, rulings)
  approvals = undisputed_approvals(in_force)
  assessed = all_work.map(work => {
    cover = if work.record.is_urgent() {
      cover_of_urgent_work(work, charged, approvals, rulings, corrections)
    } else {
      cover_of_ordinary_work(work, basis_of(work, all_work), charged, in_force, rulings)
    }

    Assessed { work, cover }
  })

  prove every approval in approvals {
    decisions.has(approval)
      and approval.force is :replaces
      and prevails(approval, decisions)
      and approval.outcome is :approved(quote)
      and outlasts_rivals(approval.entry, quote, decisions)
  }

  prove every item in assessed {
    if item.cover is :covered(_) { is_backed(item, decisions, corrections) }
  }

  prove every item in assessed {
    if item.cover is :needs_ratification(:crossed_a_decision | :approval_overruled) {
      is_opposed(item.work, decisions)
    }
  }

  prove every item in assessed {
    assessed.sum(other => charged_unless_later(other, item.work))
      <= charged.sum(other => spent_unless_later(other, item.work))
  }

  prove each_record_fits(assessed)
  prove every item in assessed {
    if item.cover is :covered(quote) { covered_on(quote, assessed) <= quote.amount }
  } by {
    if item.cover is :covered(quote) { last_record_bounds_estimate(assessed, quote) }
  }

  proof last_record_bounds_total(assessed)
  assessed
}

// Nobody can rule on work that they could see was covered, unless it's urgent. The lists are of
// what the ruling's signer had seen.
pub fn may_be_ruled_on(
  work: Work,
  take all_work: List<Work>,
  decisions: [Decision],
  rulings: [Ruling],
) -> Bool {
  proved require are_in_order(decisions)

  if work.record.is_urgent() { return true }
  basis = basis_of(work, all_work)
  charged = charged_work(all_work, rulings)
  cover_of_ordinary_work(work, basis, charged, prevailing(decisions), rulings) is not :covered(_)
}

// Work whose author had seen a decision can be covered only by an approval that they had seen.
fn cover_of_ordinary_work(
  work: Work,
  basis: Basis,
  charged: [Work],
  in_force: [Decision],
  rulings: [Ruling],
) -> Cover {
  proved require not work.record.is_urgent()

  if overriding_cover(work, rulings) is some(cover) { return cover }
  match basis {
    :unauthorized(lapse) => :unauthorized(lapse)
    :good_faith(quote) => if doubt_about(work, quote, charged, in_force) is some(doubt) {
      :needs_ratification(doubt)
    } else {
      :covered(quote)
    }
  }
}

// Urgent work can be covered only by an approval whose signer had seen it.
fn cover_of_urgent_work(
  work: Work,
  charged: [Work],
  approvals: [Decision],
  rulings: [Ruling],
  corrections: [Correction],
) -> Cover {
  proved require work.record.is_urgent()

  if overriding_cover(work, rulings) is some(cover) { return cover }
  if approved_afterwards(work, approvals, corrections) is some(quote)
      and fits_estimate(work, quote, charged) {
    :covered(quote)
  } else {
    :unauthorized(:no_approval_seen)
  }
}

// A withdrawal, or else a ruling, sets a record's standing whatever was approved.
fn overriding_cover(work: Work, rulings: [Ruling]) -> Cover? {
  if work.is_withdrawn { :withdrawn } else { ruled_cover(work, rulings) }
}

fn doubt_about(work: Work, quote: Quote, charged: [Work], in_force: [Decision]) -> Doubt? {
  if was_crossed(work.record.entry, quote, in_force) { return :crossed_a_decision }
  if not in_force.any(
    decision => work.record.entry.saw(decision.entry) and decision.approves(quote)
  ) {
    return :approval_overruled
  }

  if fits_estimate(work, quote, charged) { none } else { :crossed_other_spending }
}

// The approvals that can cover urgent work. A resolution isn't one, and nor is a side that was
// taken in sight of a clash.
fn undisputed_approvals(in_force: [Decision]) -> List<Decision> {
  in_force.filter(decision => {
    decision.force is :replaces
      and decision.outcome is :approved(quote)
      and not was_crossed(decision.entry, quote, in_force)
  })
}

// The estimate that the work names, if someone who had seen the work, and all that it now costs,
// approved it.
fn approved_afterwards(work: Work, approvals: [Decision], corrections: [Correction]) -> Quote? {
  claim if result is some(quote) {
    work.record.is_on(quote) and any approval in approvals {
      approval.entry.saw(work.record.entry)
        and approval.outcome == :approved(quote)
        and left_at_least(approval.entry, work.record.entry, work.spent, corrections)
    }
  }

  on_work = corrections_on(work.record.entry, corrections)
  for approval in approvals {
    if approval.entry.saw(work.record.entry)
        and approval.outcome is :approved(quote)
        and work.record.names(quote)
        and saw_in_full(approval.entry, work, on_work) {
      return quote
    }
  }

  none
}

// Whether a decision that goes against the estimate crossed this move.
fn was_crossed(entry: Entry, quote: Quote, in_force: [Decision]) -> Bool {
  in_force.any(decision => decision.entry.crossed(entry) and not decision.approves(quote))
}

// Work has the same room whether it was approved beforehand or afterwards. Records that crossed
// each count against the other, since neither came first.
fn fits_estimate(work: Work, quote: Quote, charged: [Work]) -> Bool {
  not overspends(work.spent, charged.sum(other => spent_unless_later(other, work)), quote)
}

fn spent_unless_later(other: Work, work: Work) -> Int {
  if other.record.entry.saw(work.record.entry) { 0 } else { other.spent }
}

// Declined spending isn't paid from the estimate, so a mistaken record can't use it up.
pub fn charged_work(take all_work: List<Work>, rulings: [Ruling]) -> List<Work> {
  // This runs for each record, so it filters in place.
  all_work.retain(work => ruled_cover(work, rulings) != :declined)
  all_work
}

// Like a decision, a ruling replaces those that its signer had seen.
fn ruled_cover(work: Work, rulings: [Ruling]) -> Cover? {
  claim if result is some(cover) {
    cover is :ratified | :declined | :disputed(_) and is_justified_by_rulings(cover, work, rulings)
  }

  claim (result is not none) == any ruling in rulings { rules_on(ruling, work) }

  on_work = rulings.filter(ruling => ruling.work.position() == work.record.entry.position())
  current = on_work.filter(ruling => not on_work.any(other => other.entry.saw(ruling.entry)))

  // Nobody has replaced the last ruling.
  prove if on_work.max_by(ruling => ruling.entry.position()) is some(last) { current.has(last) }
  first = try current.first()
  if current.any(other => other.is_ratified != first.is_ratified) {
    return :disputed(:rulings_disagree)
  }

  if first.is_ratified and current.any(ruling => work.spent <= ruling.amount) { return :ratified }
  if not first.is_ratified and current.any(ruling => work.spent >= ruling.amount) {
    return :declined
  }

  :disputed(:amount_changed)
}
