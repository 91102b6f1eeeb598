// Whether work is covered. Unlike good faith, that also depends on what its author hadn't seen.
part proofs/spending

import ./corrections { Correction, corrections_on, left_at_least, saw_in_full }
import ./decisions {
  are_in_order, Decision, is_replaced, is_resolved_against, prevailing, prevails, Quote,
}
import ./history { Entry }
import ./moves { Kwacha }
import ./records { basis_of, Lapse, overspends, Work }

// Why work that was done in good faith isn't covered.
pub type Doubt = crossed_a_decision | approval_overruled | crossed_other_spending

// Why the rulings on a record don't settle it.
pub type Dispute = rulings_disagree | amount_changed

pub type Cover =
  | covered(Quote)
  | needs_ratification(Doubt)
  | unauthorized(Lapse)
  | ratified
  | declined
  | disputed(Dispute)
  | withdrawn

pub data Assessed { work: Work, cover: Cover }

// A district officer's answer to work that wasn't covered, at the amount that they could see.
pub data Ruling { entry: Entry, work: Entry, amount: Kwacha, is_ratified: Bool }

pub fn assess(
  all_work: [Work],
  decisions: [Decision],
  rulings: [Ruling],
  corrections: [Correction],
) -> List<Assessed> {
  proved require are_in_order(decisions)
  claim result.map(item => item.work) == all_work
  claim every item in result {
    if item.cover is :covered(_) { is_backed(item, decisions, corrections) }
  }

  // Work in good faith is never questioned for a decision unless there's one to blame.
  claim every item in result {
    if item.cover is :needs_ratification(:crossed_a_decision | :approval_overruled) {
      is_opposed(item.work, decisions)
    }
  }

  claim every item in result { (item.cover is :withdrawn) == item.work.is_withdrawn }

  // Until it's ruled on or withdrawn, work in good faith is covered or goes to ratification.
  claim every item in result {
    if not item.work.is_withdrawn
        and not rulings.any(ruling => ruling.work.position() == item.work.record.entry.position()) {
      if basis_of(item.work, all_work) is :good_faith(_) {
        item.cover is :covered(_) | :needs_ratification(_)
      } else {
        item.cover is :unauthorized(_)
          or (item.work.record.is_urgent() and item.cover is :covered(_))
      }
    }
  }

  claim every item in result { fits_rulings(item.cover, item.work, rulings) }
  claim every item in result { heeds_rulings(item, rulings) }
  claim each_record_fits(result)
  claim is_within_each_estimate(result)
  claim is_within_an_estimate(result)

  in_force = prevailing(decisions)
  charged = charged_work(all_work, rulings)
  approvals = undisputed_approvals(in_force)
  assessed = all_work.map(work => {
    cover = cover_of(work, all_work, charged, in_force, rulings)
    if cover is :unauthorized(:no_approval_seen)
        and approved_afterwards(work, approvals, corrections) is some(quote)
        and fits_estimate(work, quote, charged) {
      Assessed { work, cover: :covered(quote) }
    } else {
      Assessed { work, cover }
    }
  })

  prove every approval in approvals {
    decisions.has(approval)
      and approval.force is :replaces
      and prevails(approval, decisions)
      and approval.outcome is :approved(quote)
      and outlasts_rivals(approval.entry, quote, decisions)
  }

  prove every item in assessed {
    if item.cover is :covered(_) { is_backed(item, decisions, corrections) }
  }

  prove every item in assessed {
    if item.cover is :needs_ratification(:crossed_a_decision | :approval_overruled) {
      is_opposed(item.work, decisions)
    }
  }

  prove every item in assessed {
    assessed.sum(other => charged_unless_later(other, item.work))
      <= charged.sum(other => spent_unless_later(other, item.work))
  }

  prove each_record_fits(assessed)
  prove every item in assessed {
    if item.cover is :covered(quote) { covered_on(quote, assessed) <= quote.amount }
  } by {
    if item.cover is :covered(quote) { last_record_bounds_estimate(assessed, quote) }
  }

  proof last_record_bounds_total(assessed)
  assessed
}

// The approvals that can cover urgent work. A resolution isn't one, and nor is a side that was
// taken in sight of a clash.
fn undisputed_approvals(in_force: [Decision]) -> List<Decision> {
  in_force.filter(decision => {
    decision.force is :replaces
      and decision.outcome is :approved(quote)
      and not was_crossed(decision.entry, quote, in_force)
  })
}

// The estimate that the work names, if someone who had seen the work, and all that it now costs,
// approved it.
fn approved_afterwards(work: Work, approvals: [Decision], corrections: [Correction]) -> Quote? {
  claim if result is some(quote) {
    work.record.is_on(quote) and any approval in approvals {
      approval.entry.saw(work.record.entry)
        and approval.outcome == :approved(quote)
        and left_at_least(approval.entry, work.record.entry, work.spent, corrections)
    }
  }

  on_work = corrections_on(work.record.entry, corrections)
  for approval in approvals {
    if approval.entry.saw(work.record.entry)
        and approval.outcome is :approved(quote)
        and work.record.names(quote)
        and saw_in_full(approval.entry, work, on_work) {
      return quote
    }
  }

  none
}

pub spec fn is_backed(item: Assessed, decisions: [Decision], corrections: [Correction]) -> Bool {
  item.cover is :covered(quote)
    and if item.work.record.is_urgent() {
      is_backed_afterwards(item.work, quote, decisions, corrections)
    } else {
      is_backed_beforehand(item.work, quote, decisions)
    }
}

// Its author had seen an approval of its estimate that wasn't overruled.
pub spec fn is_backed_beforehand(work: Work, quote: Quote, decisions: [Decision]) -> Bool {
  work.record.was_made_under(quote)
    and (any decision in decisions {
      work.record.entry.saw(decision.entry)
        and decision.approves(quote)
        and prevails(decision, decisions)
    })
    and outlasts_rivals(work.record.entry, quote, decisions)
}

// Someone who had seen it in full, and no clash, approved its estimate, and wasn't overruled.
pub spec fn is_backed_afterwards(
  work: Work,
  quote: Quote,
  decisions: [Decision],
  corrections: [Correction],
) -> Bool {
  work.record.is_on(quote) and any decision in decisions {
    decision.entry.saw(work.record.entry)
      and left_at_least(decision.entry, work.record.entry, work.spent, corrections)
      and decision.force is :replaces
      and decision.outcome == :approved(quote)
      and prevails(decision, decisions)
      and outlasts_rivals(decision.entry, quote, decisions)
  }
}

// Any decision that crossed this move, and went against the estimate, lost in a resolution.
pub spec fn outlasts_rivals(entry: Entry, quote: Quote, decisions: [Decision]) -> Bool {
  every decision in decisions {
    (is_replaced(decision, decisions) and is_resolved_against(decision, decisions))
      or not decision.entry.crossed(entry)
      or decision.approves(quote)
  }
}

// A decision went against the work without knowing of it, or each approval that its author had
// seen lost in a resolution.
spec fn is_opposed(work: Work, decisions: [Decision]) -> Bool {
  :approved(quote) = work.record.verdict_seen else return false
  (any decision in decisions {
    decision.entry.crossed(work.record.entry) and not decision.approves(quote)
  })
    or every decision in decisions {
      if work.record.entry.saw(decision.entry) and decision.approves(quote) {
        is_resolved_against(decision, decisions)
      }
    }
}

pub spec fn fits_rulings(cover: Cover, work: Work, rulings: [Ruling]) -> Bool {
  match cover {
    :ratified => any ruling in rulings {
      rules_on(ruling, work) and ruling.is_ratified and work.spent <= ruling.amount
    }
    :declined => any ruling in rulings {
      rules_on(ruling, work) and not ruling.is_ratified and work.spent >= ruling.amount
    }
    :disputed(:rulings_disagree) => (any ruling in rulings {
      rules_on(ruling, work) and ruling.is_ratified
    }) and any ruling in rulings { rules_on(ruling, work) and not ruling.is_ratified }
    :disputed(:amount_changed) => any ruling in rulings {
      rules_on(ruling, work) and work.spent != ruling.amount
    }
    else => true
  }
}

// Rulings decide a record's standing if there are any, unless it's withdrawn.
pub spec fn heeds_rulings(item: Assessed, rulings: [Ruling]) -> Bool {
  if any ruling in rulings { rules_on(ruling, item.work) } {
    item.cover is :ratified | :declined | :disputed(_) | :withdrawn
  }
}

spec fn rules_on(ruling: Ruling, work: Work) -> Bool {
  ruling.work.position() == work.record.entry.position()
}

// A covered record fits its estimate, along with all the other spending that counts against it.
pub spec fn each_record_fits(assessed: [Assessed]) -> Bool {
  every item in assessed {
    if covered_amount(item) > 0 {
      item.cover is :covered(quote)
        and assessed.sum(other => charged_unless_later(other, item.work)) <= quote.amount
    }
  }
}

pub spec fn charged_unless_later(item: Assessed, work: Work) -> Int {
  if item.cover is :declined | :withdrawn or item.work.record.entry.saw(work.record.entry) {
    0
  } else {
    item.work.spent
  }
}

// However records crossed, no more is covered under an estimate than it named.
pub spec fn is_within_each_estimate(assessed: [Assessed]) -> Bool {
  every item in assessed {
    if item.cover is :covered(quote) { covered_on(quote, assessed) <= quote.amount }
  }
}

pub spec fn covered_on(quote: Quote, assessed: [Assessed]) -> Int {
  assessed.sum(item => if item.cover == :covered(quote) { covered_amount(item) } else { 0 })
}

// Nor do estimates add up. All that's covered fits the estimate of one record that's covered.
pub spec fn is_within_an_estimate(assessed: [Assessed]) -> Bool {
  total = assessed.sum(item => covered_amount(item))
  total == 0 or any item in assessed { item.cover is :covered(quote) and total <= quote.amount }
}

pub spec fn covered_amount(item: Assessed) -> Int {
  if item.cover is :covered(_) { item.work.spent } else { 0 }
}

// Declined spending isn't paid from the estimate, so a mistaken record can't use it up.
pub fn charged_work(all_work: [Work], rulings: [Ruling]) -> List<Work> {
  all_work.filter(work => ruled_cover(work, rulings) != :declined)
}

// Like a decision, a ruling replaces those that its signer had seen.
fn ruled_cover(work: Work, rulings: [Ruling]) -> Cover? {
  claim if result is some(cover) {
    cover is :ratified | :declined | :disputed(_) and fits_rulings(cover, work, rulings)
  }

  claim (result is not none) == any ruling in rulings { rules_on(ruling, work) }

  on_work = rulings.filter(ruling => ruling.work.position() == work.record.entry.position())
  current = on_work.filter(ruling => not on_work.any(other => other.entry.saw(ruling.entry)))

  // Nobody has replaced the last ruling.
  prove if on_work.max_by(ruling => ruling.entry.position()) is some(last) { current.has(last) }
  first = try current.first()
  if current.any(other => other.is_ratified != first.is_ratified) {
    return :disputed(:rulings_disagree)
  }

  if first.is_ratified and current.any(ruling => work.spent <= ruling.amount) { return :ratified }
  if not first.is_ratified and current.any(ruling => work.spent >= ruling.amount) {
    return :declined
  }

  :disputed(:amount_changed)
}

// This leaves out approvals that came afterwards, so urgent work is never covered here.
pub fn cover_of(
  work: Work,
  all_work: [Work],
  charged: [Work],
  in_force: [Decision],
  rulings: [Ruling],
) -> Cover {
  if work.is_withdrawn { return :withdrawn }
  if ruled_cover(work, rulings) is some(ruled) { return ruled }
  match basis_of(work, all_work) {
    :unauthorized(lapse) => :unauthorized(lapse)
    :good_faith(quote) => if doubt_about(work, quote, charged, in_force) is some(doubt) {
      :needs_ratification(doubt)
    } else {
      :covered(quote)
    }
  }
}

fn doubt_about(work: Work, quote: Quote, charged: [Work], in_force: [Decision]) -> Doubt? {
  if was_crossed(work.record.entry, quote, in_force) { return :crossed_a_decision }
  if not in_force.any(
    decision => work.record.entry.saw(decision.entry) and decision.approves(quote)
  ) {
    return :approval_overruled
  }

  if fits_estimate(work, quote, charged) { none } else { :crossed_other_spending }
}

// Work has the same room whether it was approved beforehand or afterwards. Records that crossed
// each count against the other, since neither came first.
fn fits_estimate(work: Work, quote: Quote, charged: [Work]) -> Bool {
  not overspends(work.spent, charged.sum(other => spent_unless_later(other, work)), quote)
}

// Whether a decision that goes against the estimate crossed this move.
fn was_crossed(entry: Entry, quote: Quote, in_force: [Decision]) -> Bool {
  in_force.any(decision => decision.entry.crossed(entry) and not decision.approves(quote))
}

fn spent_unless_later(other: Work, work: Work) -> Int {
  if other.record.entry.saw(work.record.entry) { 0 } else { other.spent }
}
