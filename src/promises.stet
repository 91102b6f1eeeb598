// What a report promises its reader. These compare what's shown with the moves themselves, and with
// who had seen what. They use none of the code that judges moves, so a slip there can't change
// them.
import ./history { Entry }
import ./moves { Act, MoveId }
import ./report { MoveView, Report }

// What a decision comes to. A resolution comes to the same as the side that it upholds.
pub spec fn choice_of(entry: Entry, entries: [Entry]) -> Act {
  decreases entry.position()

  :resolve(resolution) = entry.signed.move.act else return entry.signed.move.act
  side =
    entries.first_where(other => other.id == resolution.uphold) else return entry.signed.move.act
  if side.position() < entry.position() { choice_of(side, entries) } else { entry.signed.move.act }
}

pub spec fn is_choice_to_approve(entry: Entry, estimate: MoveId, entries: [Entry]) -> Bool {
  choice_of(entry, entries) is :approve(approval) and approval.estimate == estimate
}

pub spec fn is_listed(entry: Entry, views: [MoveView]) -> Bool {
  any view in views { view.id == entry.id }
}

pub spec fn listed(views: [MoveView], entries: [Entry]) -> [Entry] {
  entries.filter(entry => is_listed(entry, views))
}

// A technician gave an estimate of just this amount, and an officer approved it having seen it.
pub spec fn was_approved(id: MoveId, amount: Int, entries: [Entry]) -> Bool {
  any quote in entries {
    quote.id == id
      and quote.signed.by.role is :technician
      and quote.signed.move.act is :estimate(estimate)
      and estimate.amount == amount
      and any entry in entries {
        entry.signed.by.role is :officer | :district_officer
          and entry.signed.move.act is :approve(approval)
          and approval.estimate == id
          and entry.saw(quote)
      }
  }
}

// The status follows from the decisions that are shown as standing.
pub spec fn status_fits_decisions(report: Report, entries: [Entry]) -> Bool {
  sides = listed(report.decisions, entries)
  match report.status {
    :awaiting_request => entries.is_empty()
    :undecided => not entries.is_empty() and sides.is_empty()
    :approved => report.approved is some(approved)
      and not sides.is_empty()
      and every side in sides { is_choice_to_approve(side, approved.estimate, entries) }
    :rejected => not sides.is_empty()
      and every side in sides { choice_of(side, entries) is :reject(_) }
    :cancelled => (any side in sides { choice_of(side, entries) is :cancel(_) })
      and every side in sides { choice_of(side, entries) is :cancel(_) | :reject(_) }
    :clash => any side in sides {
      choice_of(side, entries) is :approve(approval)
        and any other in sides { not is_choice_to_approve(other, approval.estimate, entries) }
    }
  }
}
