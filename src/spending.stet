// Work and its cost. Whether it was done in good faith depends on what its author had seen. Whether
// an approval covers it also depends on what they hadn't.
part proofs/spending

import ./corrections { Correction, corrections_on, left_at_least, saw_in_full }
import ./decisions {
  are_in_order, Decision, is_replaced, is_resolved_against, prevailing, prevails, Quote, Verdict,
}
import ./history { Entry }
import ./moves { Kwacha, WorkDone }

// What an author could see was wrong with their work.
pub type Lapse =
  | no_approval_seen
  | other_estimate
  | saw_rejection
  | saw_cancellation
  | saw_clash
  | over_estimate

// `counted` has a flag for each move before a record that was over its estimate. Those that are set
// are the other records that put it over.
pub data Excess { quote: Quote, counted: Frozen<List<Bool>> }

pub type Basis = good_faith(Quote) | over_estimate(Excess) | unauthorized(Lapse)

// The approved estimate that the work was done under.
pub fn Basis.quote(self) -> Quote? {
  match self {
    :good_faith(quote) => quote
    :over_estimate(excess) => excess.quote
    :unauthorized(_) => none
  }
}

// A ledger keeps a record's figures as they were first given. It's judged at its present ones.
pub data Work {
  entry: Entry,
  spent: Kwacha,
  is_finished: Bool,
  basis: Basis,
  is_withdrawn: Bool = false,
}

// Whether its author went ahead without having seen any decision.
pub fn Work.is_urgent(self) -> Bool { @basis is :unauthorized(:no_approval_seen) }

// `decided` and `charged` are the case as the work's author had seen it.
pub fn basis_of(entry: Entry, done: WorkDone, decided: Verdict, charged: [Work]) -> Basis {
  claim if result.quote() is some(quote) {
    decided == :approved(quote) and done.estimate == quote.entry.id
  }

  match decided {
    :undecided => :unauthorized(:no_approval_seen)
    :rejected => :unauthorized(:saw_rejection)
    :cancelled => :unauthorized(:saw_cancellation)
    :clash => :unauthorized(:saw_clash)
    :approved(quote) if done.estimate != quote.entry.id => :unauthorized(:other_estimate)
    :approved(quote)
      if overspends(done.spent, done.spent + charged.sum(work => work.spent), quote) =>
        :over_estimate(excess_of(entry, quote, charged))
    :approved(quote) => :good_faith(quote)
  }
}

fn excess_of(entry: Entry, quote: Quote, charged: [Work]) -> Excess {
  var counted = List.filled(entry.position(), false)
  for work in charged { counted[work.entry.position()] = work.spent > 0 }
  Excess { quote, counted: Frozen.of(counted) }
}

// Work that was over its estimate is in good faith while the records that put it over fit.
pub fn lifted(work: Work, all_work: [Work]) -> Work {
  claim result == Work { ..work, basis: result.basis }
    and result.basis.quote() == work.basis.quote()
    and result.is_urgent() == work.is_urgent()

  if work.basis is :over_estimate(excess) and fits_now(work, excess, all_work) {
    Work { ..work, basis: :good_faith(excess.quote) }
  } else {
    work
  }
}

fn fits_now(work: Work, excess: Excess, all_work: [Work]) -> Bool {
  others = all_work.sum(other => if excess.counted.get(other.entry.position()) == true {
    other.spent
  } else {
    0
  })

  work.spent + others <= excess.quote.amount
}

// An estimate prices the whole repair, so all spending on the case counts against it. A record that
// cost nothing takes nothing from it.
fn overspends(spent: Kwacha, total: Int, quote: Quote) -> Bool {
  spent > 0 and total > quote.amount
}

// Why work that was done in good faith isn't covered.
pub type Doubt = crossed_a_decision | approval_overruled | crossed_other_spending

// Why the rulings on a record don't settle it.
pub type Dispute = rulings_disagree | amount_changed

pub type Cover =
  | covered
  | needs_ratification(Doubt)
  | unauthorized(Lapse)
  | ratified
  | declined
  | disputed(Dispute)
  | withdrawn

// `quote` is the approved estimate that the work was done under, or that was approved afterwards.
pub data Assessed { work: Work, cover: Cover, quote: Quote? }

// A district officer's answer to work that wasn't covered, at the amount that they could see.
pub data Ruling { entry: Entry, work: Entry, amount: Kwacha, is_ratified: Bool }

pub fn assess(
  all_work: [Work],
  decisions: [Decision],
  rulings: [Ruling],
  corrections: [Correction],
) -> List<Assessed> {
  proved require are_in_order(decisions)
  claim result.map(item => item.work) == all_work
  claim every item in result {
    if item.cover is :covered { is_backed(item, decisions, corrections) }
  }

  // Work in good faith is never questioned for a decision unless there's one to blame.
  claim every item in result {
    if item.cover is :needs_ratification(:crossed_a_decision | :approval_overruled) {
      is_opposed(item.work, decisions)
    }
  }

  claim every item in result { (item.cover is :withdrawn) == item.work.is_withdrawn }

  // Until it's ruled on or withdrawn, work in good faith is covered or goes to ratification.
  claim every item in result {
    if not item.work.is_withdrawn
        and not rulings.any(ruling => ruling.work.position() == item.work.entry.position()) {
      if item.work.basis is :good_faith(_) {
        item.cover is :covered | :needs_ratification(_)
      } else {
        item.cover is :unauthorized(_) or (item.work.is_urgent() and item.cover is :covered)
      }
    }
  }

  claim every item in result { fits_rulings(item.cover, item.work, rulings) }
  claim every item in result { heeds_rulings(item, rulings) }
  claim each_record_fits(result)
  claim is_within_each_estimate(result)
  claim is_within_an_estimate(result)

  in_force = prevailing(decisions)
  charged = charged_work(all_work, rulings)
  approvals = undisputed_approvals(in_force)
  assessed = all_work.map(work => {
    cover = cover_of(work, charged, in_force, rulings)
    if cover is :unauthorized(:no_approval_seen)
        and approved_afterwards(work, approvals, corrections) is some(quote)
        and fits_estimate(work, quote, charged) {
      Assessed { work, cover: :covered, quote }
    } else {
      Assessed { work, cover, quote: work.basis.quote() }
    }
  })

  prove every approval in approvals {
    decisions.has(approval)
      and approval.force is :replaces
      and prevails(approval, decisions)
      and approval.outcome is :approved(quote)
      and outlasts_rivals(approval.entry, quote, decisions)
  }

  prove every item in assessed {
    if item.cover is :covered { is_backed(item, decisions, corrections) }
  }

  prove every item in assessed {
    if item.cover is :needs_ratification(:crossed_a_decision | :approval_overruled) {
      is_opposed(item.work, decisions)
    }
  }

  prove every item in assessed {
    assessed.sum(other => charged_unless_later(other, item.work))
      <= charged.sum(other => spent_unless_later(other, item.work))
  }

  prove each_record_fits(assessed)
  prove every item in assessed {
    if item.quote is some(quote) { covered_on(quote, assessed) <= quote.amount }
  } by {
    if item.quote is some(quote) { last_record_bounds_estimate(assessed, quote) }
  }

  proof last_record_bounds_total(assessed)
  assessed
}

// The approvals that can cover urgent work. A resolution isn't one, and nor is a side that was
// taken in sight of a clash.
fn undisputed_approvals(in_force: [Decision]) -> List<Decision> {
  in_force.filter(decision => {
    decision.force is :replaces
      and decision.outcome is :approved(quote)
      and not was_crossed(decision.entry, quote, in_force)
  })
}

// The estimate that the work names, if someone who had seen the work, and all that it now costs,
// approved it.
fn approved_afterwards(work: Work, approvals: [Decision], corrections: [Correction]) -> Quote? {
  claim if result is some(quote) {
    work.names(quote) and any approval in approvals {
      approval.entry.saw(work.entry)
        and approval.outcome == :approved(quote)
        and left_at_least(approval.entry, work.entry, work.spent, corrections)
    }
  }

  :work(done) = work.entry.signed.move.act else panic("a record is made by a move of work")
  on_work = corrections_on(work.entry, corrections)
  for approval in approvals {
    if approval.entry.saw(work.entry)
        and approval.outcome is :approved(quote)
        and done.estimate == quote.entry.id
        and saw_in_full(approval.entry, work, on_work) {
      return quote
    }
  }

  none
}

pub spec fn is_backed(item: Assessed, decisions: [Decision], corrections: [Correction]) -> Bool {
  item.quote is some(quote)
    and if item.work.is_urgent() {
      is_backed_afterwards(item.work, quote, decisions, corrections)
    } else {
      is_backed_beforehand(item.work, quote, decisions)
    }
}

// Its author had seen an approval of its estimate that wasn't overruled.
pub spec fn is_backed_beforehand(work: Work, quote: Quote, decisions: [Decision]) -> Bool {
  work.basis == :good_faith(quote)
    and (any decision in decisions {
      work.entry.saw(decision.entry) and decision.approves(quote) and prevails(decision, decisions)
    })
    and outlasts_rivals(work.entry, quote, decisions)
}

// Someone who had seen it in full, and no clash, approved its estimate, and wasn't overruled.
pub spec fn is_backed_afterwards(
  work: Work,
  quote: Quote,
  decisions: [Decision],
  corrections: [Correction],
) -> Bool {
  work.names(quote) and any decision in decisions {
    decision.entry.saw(work.entry)
      and left_at_least(decision.entry, work.entry, work.spent, corrections)
      and decision.force is :replaces
      and decision.outcome == :approved(quote)
      and prevails(decision, decisions)
      and outlasts_rivals(decision.entry, quote, decisions)
  }
}

spec fn Work.names(self, quote: Quote) -> Bool {
  @entry.signed.move.act is :work(done) and done.estimate == quote.entry.id
}

// Any decision that crossed this move, and went against the estimate, lost in a resolution.
pub spec fn outlasts_rivals(entry: Entry, quote: Quote, decisions: [Decision]) -> Bool {
  every decision in decisions {
    (is_replaced(decision, decisions) and is_resolved_against(decision, decisions))
      or not decision.entry.crossed(entry)
      or decision.approves(quote)
  }
}

// A decision went against the work without knowing of it, or each approval that its author had
// seen lost in a resolution.
spec fn is_opposed(work: Work, decisions: [Decision]) -> Bool {
  :good_faith(quote) = work.basis else return false
  (any decision in decisions {
    decision.entry.crossed(work.entry) and not decision.approves(quote)
  })
    or every decision in decisions {
      if work.entry.saw(decision.entry) and decision.approves(quote) {
        is_resolved_against(decision, decisions)
      }
    }
}

pub spec fn fits_rulings(cover: Cover, work: Work, rulings: [Ruling]) -> Bool {
  match cover {
    :ratified => any ruling in rulings {
      rules_on(ruling, work) and ruling.is_ratified and work.spent <= ruling.amount
    }
    :declined => any ruling in rulings {
      rules_on(ruling, work) and not ruling.is_ratified and work.spent >= ruling.amount
    }
    :disputed(:rulings_disagree) => (any ruling in rulings {
      rules_on(ruling, work) and ruling.is_ratified
    }) and any ruling in rulings { rules_on(ruling, work) and not ruling.is_ratified }
    :disputed(:amount_changed) => any ruling in rulings {
      rules_on(ruling, work) and work.spent != ruling.amount
    }
    else => true
  }
}

// Rulings decide a record's standing if there are any, unless it's withdrawn.
pub spec fn heeds_rulings(item: Assessed, rulings: [Ruling]) -> Bool {
  if any ruling in rulings { rules_on(ruling, item.work) } {
    item.cover is :ratified | :declined | :disputed(_) | :withdrawn
  }
}

spec fn rules_on(ruling: Ruling, work: Work) -> Bool {
  ruling.work.position() == work.entry.position()
}

// A covered record fits its estimate, along with all the other spending that counts against it.
pub spec fn each_record_fits(assessed: [Assessed]) -> Bool {
  every item in assessed {
    if covered_amount(item) > 0 {
      item.quote is some(quote)
        and assessed.sum(other => charged_unless_later(other, item.work)) <= quote.amount
    }
  }
}

pub spec fn charged_unless_later(item: Assessed, work: Work) -> Int {
  if item.cover is :declined | :withdrawn or item.work.entry.saw(work.entry) {
    0
  } else {
    item.work.spent
  }
}

// However records crossed, no more is covered under an estimate than it named.
pub spec fn is_within_each_estimate(assessed: [Assessed]) -> Bool {
  every item in assessed {
    if item.quote is some(quote) { covered_on(quote, assessed) <= quote.amount }
  }
}

pub spec fn covered_on(quote: Quote, assessed: [Assessed]) -> Int {
  assessed.sum(item => if item.quote == quote { covered_amount(item) } else { 0 })
}

// Nor do estimates add up. All that's covered fits the estimate of one record that's covered.
pub spec fn is_within_an_estimate(assessed: [Assessed]) -> Bool {
  total = assessed.sum(item => covered_amount(item))
  total == 0 or any item in assessed {
    item.cover is :covered and item.quote is some(quote) and total <= quote.amount
  }
}

pub spec fn covered_amount(item: Assessed) -> Int {
  if item.cover is :covered { item.work.spent } else { 0 }
}

// Declined spending isn't paid from the estimate, so a mistaken record can't use it up.
pub fn charged_work(all_work: [Work], rulings: [Ruling]) -> List<Work> {
  all_work.filter(work => ruled_cover(work, rulings) != :declined)
}

// Like a decision, a ruling replaces those that its signer had seen.
fn ruled_cover(work: Work, rulings: [Ruling]) -> Cover? {
  claim if result is some(cover) {
    cover is :ratified | :declined | :disputed(_) and fits_rulings(cover, work, rulings)
  }

  claim (result is not none) == any ruling in rulings { rules_on(ruling, work) }

  on_work = rulings.filter(ruling => ruling.work.position() == work.entry.position())
  current = on_work.filter(ruling => not on_work.any(other => other.entry.saw(ruling.entry)))

  // Nobody has replaced the last ruling.
  prove if on_work.max_by(ruling => ruling.entry.position()) is some(last) { current.has(last) }
  first = try current.first()
  if current.any(other => other.is_ratified != first.is_ratified) {
    return :disputed(:rulings_disagree)
  }

  if first.is_ratified and current.any(ruling => work.spent <= ruling.amount) { return :ratified }
  if not first.is_ratified and current.any(ruling => work.spent >= ruling.amount) {
    return :declined
  }

  :disputed(:amount_changed)
}

// This leaves out approvals that came afterwards, so urgent work is never covered here.
pub fn cover_of(work: Work, charged: [Work], in_force: [Decision], rulings: [Ruling]) -> Cover {
  if work.is_withdrawn { return :withdrawn }
  if ruled_cover(work, rulings) is some(ruled) { return ruled }
  match work.basis {
    :unauthorized(lapse) => :unauthorized(lapse)
    :over_estimate(_) => :unauthorized(:over_estimate)
    :good_faith(quote) => if doubt_about(work, quote, charged, in_force) is some(doubt) {
      :needs_ratification(doubt)
    } else {
      :covered
    }
  }
}

fn doubt_about(work: Work, quote: Quote, charged: [Work], in_force: [Decision]) -> Doubt? {
  if was_crossed(work.entry, quote, in_force) { return :crossed_a_decision }
  if not in_force.any(decision => work.entry.saw(decision.entry) and decision.approves(quote)) {
    return :approval_overruled
  }

  if fits_estimate(work, quote, charged) { none } else { :crossed_other_spending }
}

// Work has the same room whether it was approved beforehand or afterwards. Records that crossed
// each count against the other, since neither came first.
fn fits_estimate(work: Work, quote: Quote, charged: [Work]) -> Bool {
  not overspends(work.spent, charged.sum(other => spent_unless_later(other, work)), quote)
}

// Whether a decision that goes against the estimate crossed this move.
fn was_crossed(entry: Entry, quote: Quote, in_force: [Decision]) -> Bool {
  in_force.any(decision => decision.entry.crossed(entry) and not decision.approves(quote))
}

fn spent_unless_later(other: Work, work: Work) -> Int {
  if other.entry.saw(work.entry) { 0 } else { other.spent }
}
