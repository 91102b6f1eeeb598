// What a report promises its reader. These compare what's shown with the moves themselves, and with
// who had seen what. They use none of the code that judges moves, so a slip there can't change
// them.
import ./history { Entry }
import ./moves { Act, MoveId, Signed }
import ./report { MoveView, Report, WorkView }

// What a decision chooses. A resolution chooses the same as the side that it upholds.
pub spec fn choice_of(entry: Entry, entries: [Entry]) -> Act {
  decreases entry.position()

  :resolve(resolution) = entry.signed.move.act else return entry.signed.move.act
  side =
    entries.first_where(other => other.id == resolution.uphold) else return entry.signed.move.act
  if side.position() < entry.position() { choice_of(side, entries) } else { entry.signed.move.act }
}

pub spec fn is_choice_to_approve(entry: Entry, estimate: MoveId, entries: [Entry]) -> Bool {
  choice_of(entry, entries) is :approve(approval) and approval.estimate == estimate
}

pub spec fn is_listed(entry: Entry, views: [MoveView]) -> Bool {
  any view in views { view.id == entry.id }
}

pub spec fn listed(views: [MoveView], entries: [Entry]) -> [Entry] {
  entries.filter(entry => is_listed(entry, views))
}

// A technician gave an estimate of just this amount, and an officer approved it having seen it.
pub spec fn was_approved(id: MoveId, amount: Int, entries: [Entry]) -> Bool {
  any quote in entries {
    quote.id == id
      and quote.signed.by.role is :technician
      and quote.signed.move.act is :estimate(estimate)
      and estimate.amount == amount
      and any entry in entries {
        entry.signed.by.role is :officer | :district_officer
          and entry.signed.move.act is :approve(approval)
          and approval.estimate == id
          and entry.saw(quote)
      }
  }
}

// The status follows from the decisions that are shown as standing.
pub spec fn status_fits_decisions(report: Report, entries: [Entry]) -> Bool {
  sides = listed(report.decisions, entries)
  match report.status {
    :awaiting_request => entries.is_empty()
    :undecided => not entries.is_empty() and sides.is_empty()
    :approved => report.approved is some(approved)
      and not sides.is_empty()
      and every side in sides { is_choice_to_approve(side, approved.estimate, entries) }
    :rejected => not sides.is_empty()
      and every side in sides { choice_of(side, entries) is :reject(_) }
    :cancelled => (any side in sides { may_cancel(side, report, entries) })
      and every side in sides { choice_of(side, entries) is :cancel(_) | :reject(_) }
    :clash => any side in sides {
      choice_of(side, entries) is :approve(approval)
        and any other in sides { not is_choice_to_approve(other, approval.estimate, entries) }
    }
  }
}

// A resolution that upholds a rejection can cancel a case only in sight of a cancellation.
pub spec fn may_cancel(entry: Entry, report: Report, entries: [Entry]) -> Bool {
  choice_of(entry, entries) is :cancel(_)
    or (entry.signed.move.act is :resolve(_) and saw_cancellation(entry, report, entries))
}

pub spec fn saw_cancellation(entry: Entry, report: Report, entries: [Entry]) -> Bool {
  any earlier in entries {
    is_cancellation(earlier, report, entries) and entry.saw(earlier)
  }
}

pub spec fn is_cancellation(entry: Entry, report: Report, entries: [Entry]) -> Bool {
  entry.signed.move.act is :cancel(_) and counts_as_decision(entry, report, entries)
}

// A case with a cancellation is cancelled or a clash, unless a district officer who had seen that
// cancellation upheld an approval.
pub spec fn keeps_cancellations(report: Report, entries: [Entry]) -> Bool {
  report.status is :cancelled | :clash or every entry in entries {
    if is_cancellation(entry, report, entries) { has_lost(entry, report, entries) }
  }
}

// The view shows this move as it was made.
pub spec fn shows(view: MoveView, entry: Entry) -> Bool {
  view.id == entry.id
    and view.author == entry.signed.move.author
    and view.act == entry.signed.move.act
}

pub spec fn is_shown_void(entry: Entry, report: Report) -> Bool {
  any void in report.void { void.move.id == entry.id }
}

// Whether this is a decision of a kind that its author may make. The first entry is the request.
pub spec fn is_entitled_decision(entry: Entry, entries: [Entry]) -> Bool {
  by = entry.signed.by
  match entry.signed.move.act {
    :approve(_) | :reject(_) => by.role is :officer | :district_officer
    :cancel(_) => by.role is :officer | :district_officer
      or (by.role is :clinic and by.clinic == entries.first()?.signed.by.clinic)
    :resolve(_) => by.role is :district_officer
    :request(_) | :estimate(_) | :work(_) | :ratify(_) | :decline(_) | :correct(_) => false
  }
}

pub spec fn counts_as_decision(entry: Entry, report: Report, entries: [Entry]) -> Bool {
  is_entitled_decision(entry, entries) and not is_shown_void(entry, report)
}

// Only decisions that count are shown as standing. One is left out only if the signer of another
// had seen it, and a cancellation only if that was a district officer's resolution.
pub spec fn shows_standing_decisions(report: Report, entries: [Entry]) -> Bool {
  (every view in report.decisions {
    any entry in entries {
      shows(view, entry) and counts_as_decision(entry, report, entries)
    }
  })
    and every entry in entries {
      if counts_as_decision(entry, report, entries) and not is_listed(entry, report.decisions) {
        any later in entries {
          counts_as_decision(later, report, entries)
            and later.saw(entry)
            and if choice_of(entry, entries) is :cancel(_) { later.signed.move.act is :resolve(_) }
        }
      }
    }
}

// Whether this is a rejection, a cancellation or the approval of an estimate that its signer had
// seen, by someone who may make it.
pub spec fn is_sound_decision(entry: Entry, entries: [Entry]) -> Bool {
  is_entitled_decision(entry, entries) and match entry.signed.move.act {
    :approve(approval) => any quote in entries {
      quote.id == approval.estimate and is_estimate(quote) and entry.saw(quote)
    }
    :resolve(_) => false
    else => true
  }
}

pub spec fn is_estimate(entry: Entry) -> Bool {
  entry.signed.by.role is :technician and entry.signed.move.act is :estimate(_)
}

// A sound decision is void only if its signer had seen a cancellation, or if it defies a
// resolution.
pub spec fn voids_no_sound_decision(report: Report, entries: [Entry]) -> Bool {
  every entry in entries {
    if is_sound_decision(entry, entries) and is_shown_void(entry, report) {
      saw_cancellation(entry, report, entries) or defies_resolution(entry, report, entries)
    }
  }
}

// Whether this is an officer's approval, whose signer had seen a resolution choose something over
// an approval of that estimate, and no district officer choose the estimate since.
pub spec fn defies_resolution(entry: Entry, report: Report, entries: [Entry]) -> Bool {
  entry.signed.by.role is :officer
    and entry.signed.move.act is :approve(approval)
    and any resolution in entries {
      entry.saw(resolution)
        and chose_against(resolution, approval.estimate, report, entries)
        and every later in entries {
          not (entry.saw(later) and answers(later, resolution, approval.estimate, report, entries))
        }
    }
}

pub spec fn chose_against(
  resolution: Entry,
  estimate: MoveId,
  report: Report,
  entries: [Entry],
) -> Bool {
  resolution.signed.move.act is :resolve(_)
    and counts_as_decision(resolution, report, entries)
    and not is_choice_to_approve(resolution, estimate, entries)
    and any side in entries {
      resolution.saw(side)
        and counts_as_decision(side, report, entries)
        and is_choice_to_approve(side, estimate, entries)
    }
}

// Whether a district officer who knew of the resolution approved or upheld the estimate by this
// move.
pub spec fn answers(
  entry: Entry,
  resolution: Entry,
  estimate: MoveId,
  report: Report,
  entries: [Entry],
) -> Bool {
  entry.signed.by.role is :district_officer
    and counts_as_decision(entry, report, entries)
    and entry.saw(resolution)
    and is_choice_to_approve(entry, estimate, entries)
}

// A case needs just what the rest of its report shows it to.
pub spec fn needs_fit(report: Report) -> Bool {
  report.needs.has(:resolution) == (report.status is :clash)
    and report.needs.has(:missing_moves) == not report.held.is_empty()
    and report.needs.has(:ratification) == any work in report.work {
      work.standing == "needs_ratification"
        or work.standing == "unauthorized"
        or work.standing == "disputed"
    }
}

// A repair is finished just when a record that wasn't declined is, at present.
pub spec fn is_finished_fits(report: Report) -> Bool {
  report.is_finished == any work in report.work { work.is_finished and work.standing != "declined" }
}

// What the record first said.
pub spec fn cost_of(work: WorkView) -> Int {
  if work.move.act is :work(done) { done.spent } else { 0 }
}

pub spec fn total_of(standing: Str, records: [WorkView]) -> Int {
  records.sum(work => if work.standing == standing { work.spent } else { 0 })
}

// Each standing's total is that of the records which are shown with it, at their present amounts.
// With what was corrected away, those add up to what the records first said.
pub spec fn totals_fit(report: Report) -> Bool {
  spending = report.spending
  spending.recorded == report.work.sum(work => cost_of(work))
    and spending.covered == total_of("covered", report.work)
    and spending.needs_ratification == total_of("needs_ratification", report.work)
    and spending.unauthorized == total_of("unauthorized", report.work)
    and spending.ratified == total_of("ratified", report.work)
    and spending.declined == total_of("declined", report.work)
    and spending.disputed == total_of("disputed", report.work)
    and spending.corrected == spending.recorded - report.work.sum(work => work.spent)
    and spending.recorded
      == spending.covered
        + spending.needs_ratification
        + spending.unauthorized
        + spending.ratified
        + spending.declined
        + spending.disputed
        + spending.corrected
}

pub spec fn is_work(entry: Entry) -> Bool {
  entry.signed.by.role is :technician and entry.signed.move.act is :work(_)
}

pub spec fn shows_all_work(report: Report, stored: [(MoveId, Signed)]) -> Bool {
  every (id, signed) in stored {
    if signed.by.role is :technician and signed.move.act is :work(_) {
      (any work in report.work { work.move.id == id and work.move.act == signed.move.act })
        or any held in report.held { held.id == id and held.act == signed.move.act }
    }
  }
}

// Each record that isn't held is shown once, and no other is.
pub spec fn shows_each_record_once(report: Report, entries: [Entry]) -> Bool {
  records = entries.filter(entry => is_work(entry))
  report.work.size == records.size
    and every at, entry in records { shows(report.work[at].move, entry) }
}

pub spec fn estimate_of(work: WorkView) -> MoveId? {
  if work.move.act is :work(done) { done.estimate } else { none }
}

// Covered work has an approval of the estimate that it names. Its author had seen that approval, or
// else the work is urgent, and the approval's signer had seen it, at its present amount or more.
pub spec fn covers_only_approved_work(report: Report, entries: [Entry]) -> Bool {
  every work in report.work {
    if work.standing == "covered" {
      estimate_of(work) is some(estimate) and any entry in entries {
        shows(work.move, entry) and has_backing(entry, work.spent, estimate, report, entries)
      }
    }
  }
}

pub spec fn has_backing(
  work: Entry,
  spent: Int,
  estimate: MoveId,
  report: Report,
  entries: [Entry],
) -> Bool {
  if is_urgent(work, report, entries) {
    any entry in entries {
      counts_as_decision(entry, report, entries)
        and entry.saw(work)
        and saw_at_least(entry, work, spent, entries)
        and entry.signed.move.act is :approve(approval)
        and approval.estimate == estimate
        and is_unopposed(entry, estimate, report, entries)
    }
  } else {
    (any entry in entries {
      counts_as_decision(entry, report, entries)
        and work.saw(entry)
        and is_choice_to_approve(entry, estimate, entries)
    }) and is_unopposed(work, estimate, report, entries)
  }
}

// Whether the record's author had seen no decision that counts.
pub spec fn is_urgent(work: Entry, report: Report, entries: [Entry]) -> Bool {
  every entry in entries {
    not (counts_as_decision(entry, report, entries) and work.saw(entry))
  }
}

// Any decision that crossed this move approves the estimate, or lost in a resolution and no longer
// stands.
pub spec fn is_unopposed(move: Entry, estimate: MoveId, report: Report, entries: [Entry]) -> Bool {
  (every side in listed(report.decisions, entries) {
    side.id == move.id
      or move.saw(side)
      or side.saw(move)
      or is_choice_to_approve(side, estimate, entries)
  })
    and every entry in entries {
      if counts_as_decision(entry, report, entries) and entry.crossed(move) {
        is_choice_to_approve(entry, estimate, entries) or has_lost(entry, report, entries)
      }
    }
}

// A district officer who had seen this decision upheld a side that disagrees with it.
pub spec fn has_lost(entry: Entry, report: Report, entries: [Entry]) -> Bool {
  any later in entries {
    counts_as_decision(later, report, entries)
      and later.signed.move.act is :resolve(_)
      and later.saw(entry)
      and estimate_chosen(later, entries) != estimate_chosen(entry, entries)
  }
}

// A rejection and a cancellation agree, since neither chooses an estimate.
pub spec fn estimate_chosen(entry: Entry, entries: [Entry]) -> MoveId? {
  if choice_of(entry, entries) is :approve(approval) { approval.estimate } else { none }
}

// An officer approved this estimate having seen it, and it named at least this much.
pub spec fn has_room(id: MoveId, total: Int, entries: [Entry]) -> Bool {
  any quote in entries {
    quote.id == id
      and quote.signed.move.act is :estimate(estimate)
      and total <= estimate.amount
      and was_approved(id, estimate.amount, entries)
  }
}

pub spec fn covered_under(estimate: MoveId, records: [WorkView]) -> Int {
  records.sum(work => if work.standing == "covered" and estimate_of(work) == estimate {
    work.spent
  } else {
    0
  })
}

// The covered records that name an estimate stay within it, together. Estimates don't add up, so
// all that's covered also fits one of them.
pub spec fn covers_no_more_than_approved(report: Report, entries: [Entry]) -> Bool {
  (every work in report.work {
    if work.standing == "covered" {
      estimate_of(work) is some(estimate)
        and has_room(estimate, covered_under(estimate, report.work), entries)
    }
  })
    and (report.spending.covered == 0 or any work in report.work {
      work.standing == "covered"
        and estimate_of(work) is some(estimate)
        and has_room(estimate, report.spending.covered, entries)
    })
}

// A record that costs anything is covered only if its estimate has room for it, and for all the
// other spending that isn't declined and wasn't recorded in sight of it.
pub spec fn covers_only_what_fits(report: Report, entries: [Entry]) -> Bool {
  every work in report.work {
    every record in entries {
      if work.standing == "covered" and work.spent > 0 and shows(work.move, record) {
        estimate_of(work) is some(estimate)
          and has_room(estimate, spent_with(record, report.work, entries), entries)
      }
    }
  }
}

// Nobody had seen their own record, so this includes it.
pub spec fn spent_with(record: Entry, records: [WorkView], entries: [Entry]) -> Int {
  records.sum(other => if other.standing == "declined" or saw(other.move, record, entries) {
    0
  } else {
    other.spent
  })
}

pub spec fn saw(view: MoveView, earlier: Entry, entries: [Entry]) -> Bool {
  any entry in entries { entry.id == view.id and entry.saw(earlier) }
}

// Only a district officer who had seen a record can ratify or decline it. It's disputed only if
// rulings disagree, or else for a reason, after a ruling.
pub spec fn shows_only_real_rulings(report: Report, entries: [Entry]) -> Bool {
  every work in report.work {
    was_ratified = has_ruling(work.move.id, entries, is_ratified: true)
    was_declined = has_ruling(work.move.id, entries, is_ratified: false)
    (if work.standing == "ratified" { was_ratified })
      and (if work.standing == "declined" { was_declined })
      and if work.standing == "disputed" {
        if work.reason is none {
          was_ratified and was_declined
        } else {
          was_ratified or was_declined
        }
      }
  }
}

// Once a district officer who had seen urgent work has ruled on it, no approval brings it back to
// covered or unauthorized.
pub spec fn keeps_rulings_on_urgent_work(report: Report, entries: [Entry]) -> Bool {
  every work in report.work {
    every record in entries {
      if shows(work.move, record)
          and is_urgent(record, report, entries)
          and any entry in entries { is_any_ruling_on(entry, record) } {
        work.standing == "ratified"
          or work.standing == "declined"
          or work.standing == "disputed"
          or work.standing == "withdrawn"
      }
    }
  }
}

pub spec fn is_any_ruling_on(entry: Entry, work: Entry) -> Bool {
  is_ruling_on(entry, work, is_ratified: true) or is_ruling_on(entry, work, is_ratified: false)
}

pub spec fn has_ruling(id: MoveId, entries: [Entry], is_ratified: Bool) -> Bool {
  any work in entries {
    work.id == id and any entry in entries { is_ruling_on(entry, work, is_ratified) }
  }
}

pub spec fn is_ruling_on(entry: Entry, work: Entry, is_ratified: Bool) -> Bool {
  entry.signed.by.role is :district_officer and entry.saw(work) and match entry.signed.move.act {
    :ratify(review) => is_ratified and review.work == work.id
    :decline(review) => not is_ratified and review.work == work.id
    else => false
  }
}

pub spec fn first_amount(work: Entry) -> Int {
  if work.signed.move.act is :work(done) { done.spent } else { 0 }
}

// Whether the record's own author, or a district officer, corrects it by this move. They had seen
// it, and give no more than it first said.
pub spec fn is_correction_of(entry: Entry, work: Entry) -> Bool {
  by = entry.signed.by
  is_work(work)
    and (by.role is :district_officer
      or (by.role is :technician and by.name == work.signed.by.name))
    and entry.saw(work)
    and entry.signed.move.act is :correct(figures)
    and figures.work == work.id
    and figures.spent <= first_amount(work)
}

pub spec fn corrected_amount(entry: Entry) -> Int {
  if entry.signed.move.act is :correct(figures) { figures.spent } else { 0 }
}

pub spec fn says_finished(entry: Entry) -> Bool {
  entry.signed.move.act is :correct(figures) and figures.is_finished
}

pub spec fn supersedes(later: Entry, earlier: Entry) -> Bool {
  later.saw(earlier)
    and not (later.signed.by.role is :technician and earlier.signed.by.role is :district_officer)
}

pub spec fn is_standing_correction(entry: Entry, work: Entry, entries: [Entry]) -> Bool {
  is_correction_of(entry, work) and every later in entries {
    not (is_correction_of(later, work) and supersedes(later, entry))
  }
}

// Each record is shown with the figures that its standing corrections give it.
pub spec fn shows_present_figures(report: Report, entries: [Entry]) -> Bool {
  every work in report.work {
    any entry in entries {
      shows(work.move, entry) and has_present_figures(work, entry, entries)
    }
  }
}

pub spec fn has_present_figures(view: WorkView, work: Entry, entries: [Entry]) -> Bool {
  if any entry in entries { is_standing_correction(entry, work, entries) } {
    (any entry in entries {
      is_standing_correction(entry, work, entries) and view.spent == corrected_amount(entry)
    })
      and (every entry in entries {
        if is_standing_correction(entry, work, entries) { view.spent <= corrected_amount(entry) }
      })
      and view.is_finished == (every entry in entries {
        if is_standing_correction(entry, work, entries) { says_finished(entry) }
      })
      and (view.standing == "withdrawn") == (view.spent == 0 and not view.is_finished)
  } else {
    work.signed.move.act is :work(done)
      and view.spent == done.spent
      and view.is_finished == done.is_finished
      and view.standing != "withdrawn"
  }
}

pub spec fn counts_no_more_than_first_said(report: Report) -> Bool {
  every work in report.work { 0 <= work.spent <= cost_of(work) }
}

// Ratified work is at no more than a district officer could see when ratifying it.
pub spec fn ratifies_no_more_than_seen(report: Report, entries: [Entry]) -> Bool {
  every work in report.work {
    if work.standing == "ratified" {
      any record in entries {
        shows(work.move, record) and any ruling in entries {
          is_ruling_on(ruling, record, is_ratified: true)
            and saw_at_least(ruling, record, work.spent, entries)
        }
      }
    }
  }
}

// Whether the record, and each correction of it that stood for this viewer, said at least this
// much.
pub spec fn saw_at_least(viewer: Entry, work: Entry, amount: Int, entries: [Entry]) -> Bool {
  amount <= first_amount(work) and every entry in entries {
    if viewer.saw(entry) and is_correction_of(entry, work) and corrected_amount(entry) < amount {
      any later in entries {
        viewer.saw(later) and is_correction_of(later, work) and supersedes(later, entry)
      }
    }
  }
}
