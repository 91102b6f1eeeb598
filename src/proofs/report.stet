// Lemmas that carry what's proved of a ledger over to the report that shows it.
part of report

import ../corrections { is_present }
import ../decisions { Decision, is_replaced, is_resolved_against, is_verdict_on }
import ../history { is_transitive, seeing_is_transitive }
import ../ledger { is_bound }
import ../promises {
  chose_against, defies_resolution, is_cancellation, may_cancel, saw_cancellation, choice_of,
  cost_of, counts_as_decision, covered_under, estimate_of, has_backing, has_lost, has_room,
  is_choice_to_approve, is_listed, is_shown_void, is_unopposed, is_urgent, listed, shows,
  spent_with, total_of,
}
import ../spending {
  charged_unless_later, covered_amount, covered_on, each_record_fits, is_justified_by_rulings,
  heeds_rulings, is_backed, is_within_an_estimate, is_within_each_estimate, outlasts_rivals,
}

// What the lemmas know of a report: its ledger was made from these entries, and it shows that
// ledger's decisions.
spec fn shows_ledger(report: Report, ledger: Ledger, entries: [Entry]) -> Bool {
  is_made_from(ledger, entries)
    and report.void.size == ledger.voids.size
    and (every at, void in ledger.voids { report.void[at].move.id == void.entry.id })
    and report.decisions == standing(ledger.decisions).map(decision => entry_view(decision.entry))
    and report.status
      == (if ledger.request is none {
        :awaiting_request
      } else {
        status_of(verdict(ledger.decisions))
      })
    and report.approved
      == if verdict(ledger.decisions) is :approved(quote) {
        some(approved_view(quote))
      } else {
        none
      }
}

spec fn is_made_from(ledger: Ledger, entries: [Entry]) -> Bool {
  (every at, entry in entries { entry.position() == at })
    and entries.all_distinct(entry => entry.id)
    and is_transitive(entries)
    and ledger.is_true_to(entries)
    and ledger.has_corrections_in(entries)
    and ledger.has_urgent_rulings_in(entries)
}

// What the lemmas on work know besides: it shows the ledger's work as that was assessed.
spec fn shows_work(report: Report, assessed: [Assessed], ledger: Ledger, entries: [Entry]) -> Bool {
  shows_ledger(report, ledger, entries)
    and are_views_of(report.work, assessed)
    and ledger.is_assessed_by(assessed)
    and every item in assessed { is_judged_in(item, ledger, entries) }
}

spec fn is_judged_in(item: Assessed, ledger: Ledger, entries: [Entry]) -> Bool {
  ledger.records.has(item.work.record)
    and entries.has(item.work.record.entry)
    and is_present(item.work, item.work.record, ledger.corrections)
    and (item.cover is :withdrawn) == item.work.is_withdrawn
    and is_justified_by_rulings(item.cover, item.work, ledger.rulings)
    and heeds_rulings(item, ledger.rulings)
    and if item.cover is :covered(_) { is_backed(item, ledger.decisions, ledger.corrections) }
}

// The ledger's decisions are the moves that count as decisions, and each has its move's choice.
proof fn decisions_match_moves(report: Report, ledger: Ledger, entries: [Entry]) {
  require shows_ledger(report, ledger, entries)
  claim every entry in entries { is_shown_void(entry, report) == ledger.has_void(entry) }
  claim every entry in entries {
    counts_as_decision(entry, report, entries) == ledger.has_decision(entry)
  }

  claim every decision in ledger.decisions {
    entries.has(decision.entry) and counts_as_decision(decision.entry, report, entries)
  }

  claim every decision in ledger.decisions { is_choice_of(decision, entries) } by {
    outcome_is_choice(decision, ledger, entries)
  }
}

spec fn is_choice_of(decision: Decision, entries: [Entry]) -> Bool {
  match decision.outcome {
    :approved(quote) => is_choice_to_approve(decision.entry, quote.entry.id, entries)
    :rejected => choice_of(decision.entry, entries) is :reject(_)
    :cancelled => choice_of(decision.entry, entries) is :cancel(_) | :reject(_)
  }
}

proof fn outcome_is_choice(decision: Decision, ledger: Ledger, entries: [Entry]) {
  require is_made_from(ledger, entries), ledger.decisions.has(decision)
  decreases decision.entry.position()
  claim is_choice_of(decision, entries)

  prove every side in ledger.decisions {
    if side.entry.position() < decision.entry.position() { is_choice_of(side, entries) }
  } by {
    outcome_is_choice(side, ledger, entries)
  }
}

// A resolution that cancels a case had seen someone's cancellation.
proof fn cancelling_has_origin(
  decision: Decision,
  report: Report,
  ledger: Ledger,
  entries: [Entry],
) {
  require shows_ledger(report, ledger, entries), ledger.decisions.has(decision)
  decreases decision.entry.position()
  claim has_origin(decision, report, entries)

  decisions_match_moves(report, ledger, entries)
  prove every side in ledger.decisions {
    if side.entry.position() < decision.entry.position() { has_origin(side, report, entries) }
  } by {
    cancelling_has_origin(side, report, ledger, entries)
  }
}

spec fn has_origin(decision: Decision, report: Report, entries: [Entry]) -> Bool {
  if decision.outcome is :cancelled {
    is_cancellation(decision.entry, report, entries)
      or (decision.entry.signed.move.act is :resolve(_)
        and saw_cancellation(decision.entry, report, entries))
  }
}

// Some resolution that had seen this cancellation approves, or else a cancellation still stands.
proof fn cancelling_lasts(decision: Decision, ledger: Ledger, entries: [Entry]) {
  require is_made_from(ledger, entries)
  require ledger.decisions.has(decision), decision.outcome is :cancelled
  require every other in ledger.decisions {
    if other.outcome is :cancelled { is_replaced(other, ledger.decisions) }
  }

  decreases (1 << 56) - decision.entry.position()
  claim is_resolved_against(decision, ledger.decisions)

  prove every later in ledger.decisions {
    if later.entry.saw(decision.entry) and later.outcome is :cancelled {
      is_resolved_against(later, ledger.decisions)
    }
  } by {
    cancelling_lasts(later, ledger, entries)
  }

  prove any later in ledger.decisions {
    later.force is :resolves and later.entry.saw(decision.entry) and later.outcome is not :rejected
  }
}

proof fn cancellations_are_kept(report: Report, ledger: Ledger, entries: [Entry]) {
  require shows_ledger(report, ledger, entries)
  claim keeps_cancellations(report, entries)

  decisions_match_moves(report, ledger, entries)
  losers_have_lost(report, ledger, entries)
  if report.status is not (:cancelled | :clash) {
    prove every decision in ledger.decisions {
      if decision.outcome is :cancelled { is_resolved_against(decision, ledger.decisions) }
    } by {
      cancelling_lasts(decision, ledger, entries)
    }
  }
}

proof fn losers_have_lost(report: Report, ledger: Ledger, entries: [Entry]) {
  require shows_ledger(report, ledger, entries)
  claim every decision in ledger.decisions {
    if is_resolved_against(decision, ledger.decisions) { has_lost(decision.entry, report, entries) }
  }

  decisions_match_moves(report, ledger, entries)
}

// Whatever is replaced was seen by a decision that stands.
proof fn is_seen_by_standing(decision: Decision, ledger: Ledger, entries: [Entry]) {
  require is_made_from(ledger, entries), ledger.decisions.has(decision)
  decreases (1 << 56) - decision.entry.position()
  claim stands_or_is_seen(decision, ledger.decisions)

  prove every later in ledger.decisions {
    if later.entry.saw(decision.entry) { stands_or_is_seen(later, ledger.decisions) }
  } by {
    is_seen_by_standing(later, ledger, entries)
  }
}

spec fn stands_or_is_seen(decision: Decision, decisions: [Decision]) -> Bool {
  not is_replaced(decision, decisions) or any last in decisions {
    last.entry.saw(decision.entry) and not is_replaced(last, decisions)
  }
}

proof fn resolutions_are_kept(report: Report, ledger: Ledger, entries: [Entry]) {
  require shows_ledger(report, ledger, entries)
  claim keeps_resolutions(report, ledger.decisions, entries)

  decisions_match_moves(report, ledger, entries)
  if verdict(ledger.decisions) is :approved(quote) {
    prove every resolution in ledger.decisions {
      if goes_against(resolution, quote.entry.id, ledger.decisions) {
        any later in ledger.decisions { later.restores(quote.entry.id, resolution) }
      }
    } by {
      is_seen_by_standing(resolution, ledger, entries)
    }
  }
}

proof fn status_is_as_decided(report: Report, ledger: Ledger, entries: [Entry]) {
  require shows_ledger(report, ledger, entries)
  claim status_fits_decisions(report, entries)

  decisions_match_moves(report, ledger, entries)
  prove every decision in ledger.decisions { has_origin(decision, report, entries) } by {
    cancelling_has_origin(decision, report, ledger, entries)
  }

  listing_finds_decisions(report.decisions, standing(ledger.decisions), entries)
  sides_give_status(report, verdict(ledger.decisions), standing(ledger.decisions), entries)
}

proof fn sides_give_status(
  report: Report,
  decided: Verdict,
  current: [Decision],
  entries: [Entry],
) {
  require is_verdict_on(decided, current)
  require every decision in current {
    is_choice_of(decision, entries) and has_origin(decision, report, entries)
  }

  require every side in listed(report.decisions, entries) {
    any decision in current { decision.entry == side }
  }

  require every decision in current { listed(report.decisions, entries).has(decision.entry) }
  require report.status == if entries.is_empty() { :awaiting_request } else { status_of(decided) }
  require if decided is :approved(quote) { report.approved == approved_view(quote) }
  claim status_fits_decisions(report, entries)
}

proof fn listing_finds_decisions(views: [MoveView], current: [Decision], entries: [Entry]) {
  require entries.all_distinct(entry => entry.id), views.size == current.size
  require every at, decision in current {
    entries.has(decision.entry) and views[at].id == decision.entry.id
  }

  claim every side in listed(views, entries) {
    any decision in current { decision.entry == side }
  }

  claim every decision in current { listed(views, entries).has(decision.entry) }
}

proof fn approved_quote_was_approved(quote: Quote, ledger: Ledger, entries: [Entry]) {
  require ledger.is_true_to(entries)
  require any decision in ledger.decisions { decision.outcome == :approved(quote) }
  claim was_approved(quote.entry.id, quote.amount, entries)
}

proof fn decisions_are_shown(report: Report, ledger: Ledger, entries: [Entry]) {
  require shows_ledger(report, ledger, entries)
  claim shows_standing_decisions(report, entries)

  decisions_match_moves(report, ledger, entries)
  prove every view in report.decisions {
    any decision in ledger.decisions { shows(view, decision.entry) }
  }

  prove every decision in ledger.decisions {
    is_replaced(decision, ledger.decisions) or is_listed(decision.entry, report.decisions)
  }
}

proof fn sound_decisions_count(report: Report, ledger: Ledger, entries: [Entry]) {
  require shows_ledger(report, ledger, entries)
  claim voids_no_sound_decision(report, entries)

  prove every decision in ledger.decisions { has_origin(decision, report, entries) } by {
    cancelling_has_origin(decision, report, ledger, entries)
  }

  prove every entry in entries {
    if is_bound(entry, ledger.decisions) { defies_resolution(entry, report, entries) }
  } by {
    bound_defies(entry, report, ledger, entries)
  }
}

proof fn bound_defies(entry: Entry, report: Report, ledger: Ledger, entries: [Entry]) {
  require shows_ledger(report, ledger, entries), is_bound(entry, ledger.decisions)
  claim defies_resolution(entry, report, entries)

  decisions_match_moves(report, ledger, entries)
}

spec fn is_view_of(view: WorkView, item: Assessed) -> Bool {
  shows(view.move, item.work.record.entry)
    and view.spent == item.work.spent
    and view.is_finished == item.work.is_finished
    and (view.standing == "covered") == (item.cover is :covered(_))
    and (view.standing == "needs_ratification") == (item.cover is :needs_ratification(_))
    and (view.standing == "unauthorized") == (item.cover is :unauthorized(_))
    and (view.standing == "ratified") == (item.cover is :ratified)
    and (view.standing == "declined") == (item.cover is :declined)
    and (view.standing == "disputed") == (item.cover is :disputed(_))
    and (view.standing == "withdrawn") == (item.cover is :withdrawn)
    and if item.cover is :disputed(dispute) {
      (view.reason is none) == (dispute is :rulings_disagree)
    }
}

spec fn are_views_of(views: [WorkView], assessed: [Assessed]) -> Bool {
  views.size == assessed.size and every at, item in assessed { is_view_of(views[at], item) }
}

proof fn needs_are_as_shown(views: [WorkView], assessed: [Assessed]) {
  require are_views_of(views, assessed)
  claim assessed.any(item => item.cover is not (:covered(_) | :ratified | :declined | :withdrawn))
    == any work in views {
      work.standing == "needs_ratification"
        or work.standing == "unauthorized"
        or work.standing == "disputed"
    }
}

proof fn totals_are_as_shown(views: [WorkView], assessed: [Assessed]) {
  require are_views_of(views, assessed)
  claim views.sum(work => work.spent) == assessed.sum(item => item.work.spent)
  claim total_of("covered", views)
    == assessed.sum(item => if item.cover is :covered(_) { item.work.spent } else { 0 })
  claim total_of("needs_ratification", views)
    == assessed.sum(item => if item.cover is :needs_ratification(_) { item.work.spent } else { 0 })
  claim total_of("unauthorized", views)
    == assessed.sum(item => if item.cover is :unauthorized(_) { item.work.spent } else { 0 })
  claim total_of("ratified", views)
    == assessed.sum(item => if item.cover is :ratified { item.work.spent } else { 0 })
  claim total_of("declined", views)
    == assessed.sum(item => if item.cover is :declined { item.work.spent } else { 0 })
  claim total_of("disputed", views)
    == assessed.sum(item => if item.cover is :disputed(_) { item.work.spent } else { 0 })
}

proof fn first_amounts_are_shown(views: [WorkView], assessed: [Assessed], ledger: Ledger) {
  require are_views_of(views, assessed), ledger.is_assessed_by(assessed)
  claim views.sum(work => cost_of(work)) == ledger.records.sum(record => record.spent)
}

proof fn urgent_work_saw_no_decision(
  report: Report,
  item: Assessed,
  ledger: Ledger,
  entries: [Entry],
) {
  require shows_ledger(report, ledger, entries), is_judged_in(item, ledger, entries)
  claim item.work.record.is_urgent() == is_urgent(item.work.record.entry, report, entries)

  decisions_match_moves(report, ledger, entries)
}

proof fn rivals_have_lost(
  report: Report,
  move: Entry,
  quote: Quote,
  ledger: Ledger,
  entries: [Entry],
) {
  require shows_ledger(report, ledger, entries)
  require entries.has(move), outlasts_rivals(move, quote, ledger.decisions)
  claim is_unopposed(move, quote.entry.id, report, entries)

  decisions_match_moves(report, ledger, entries)
  losers_have_lost(report, ledger, entries)
  listing_finds_decisions(report.decisions, standing(ledger.decisions), entries)
}

proof fn covered_work_has_backing(
  report: Report,
  item: Assessed,
  quote: Quote,
  ledger: Ledger,
  entries: [Entry],
) {
  require shows_ledger(report, ledger, entries), is_judged_in(item, ledger, entries)
  require item.cover == :covered(quote)
  claim has_backing(item.work.record.entry, item.work.spent, quote.entry.id, report, entries)

  urgent_work_saw_no_decision(report, item, ledger, entries)
  decisions_match_moves(report, ledger, entries)
  if item.work.record.is_urgent() {
    prove every decision in ledger.decisions {
      if outlasts_rivals(decision.entry, quote, ledger.decisions) {
        is_unopposed(decision.entry, quote.entry.id, report, entries)
      }
    }

    prove every decision in ledger.decisions {
      if left_at_least(
        decision.entry, item.work.record.entry, item.work.spent, ledger.corrections,
      ) {
        saw_at_least(decision.entry, item.work.record.entry, item.work.spent, entries)
      }
    } by {
      signer_saw_enough(decision.entry, item.work.record.entry, item.work.spent, ledger, entries)
    }
  } else {
    rivals_have_lost(report, item.work.record.entry, quote, ledger, entries)
  }
}

proof fn covered_work_is_approved(
  report: Report,
  assessed: [Assessed],
  ledger: Ledger,
  entries: [Entry],
) {
  require shows_work(report, assessed, ledger, entries)
  claim covers_only_approved_work(report, entries)

  prove every at, item in assessed {
    if item.cover is :covered(_) {
      item.cover is :covered(quote)
        and estimate_of(report.work[at]) == quote.entry.id
        and has_backing(item.work.record.entry, item.work.spent, quote.entry.id, report, entries)
    }
  } by {
    if item.cover is :covered(quote) {
      covered_work_has_backing(report, item, quote, ledger, entries)
    }
  }
}

// Covered work is on the approved estimate that its view names.
spec fn is_on_approved_quote(view: WorkView, item: Assessed, entries: [Entry]) -> Bool {
  item.cover is :covered(quote)
    and estimate_of(view) == quote.entry.id
    and entries.has(quote.entry)
    and quote.entry.signed.move.act is :estimate(estimate)
    and estimate.amount == quote.amount
    and was_approved(quote.entry.id, quote.amount, entries)
}

proof fn cover_is_from_approved_quote(
  view: WorkView,
  item: Assessed,
  ledger: Ledger,
  entries: [Entry],
) {
  require ledger.is_true_to(entries), is_judged_in(item, ledger, entries), is_view_of(view, item)
  require item.cover is :covered(_)
  claim is_on_approved_quote(view, item, entries)

  if item.cover is :covered(quote) {
    prove ledger.quotes.has(quote) and entries.has(quote.entry)
    prove was_approved(quote.entry.id, quote.amount, entries)
  }
}

proof fn covered_work_is_on_approved_quotes(
  report: Report,
  assessed: [Assessed],
  ledger: Ledger,
  entries: [Entry],
) {
  require shows_work(report, assessed, ledger, entries)
  claim every at, item in assessed {
    if item.cover is :covered(_) { is_on_approved_quote(report.work[at], item, entries) }
  } by {
    cover_is_from_approved_quote(report.work[at], item, ledger, entries)
  }
}

proof fn covered_totals_fit(
  report: Report,
  assessed: [Assessed],
  ledger: Ledger,
  entries: [Entry],
) {
  require shows_work(report, assessed, ledger, entries)
  require is_within_each_estimate(assessed), is_within_an_estimate(assessed)
  require report.spending.covered == assessed.sum(item => covered_amount(item))
  claim covers_no_more_than_approved(report, entries)

  covered_work_is_on_approved_quotes(report, assessed, ledger, entries)
  prove every item in assessed {
    if item.cover is :covered(quote) {
      has_room(quote.entry.id, covered_under(quote.entry.id, report.work), entries)
    }
  } by {
    if item.cover is :covered(quote) { covered_under_is_covered_on(quote, report.work, assessed) }
  }
}

proof fn covered_records_fit(
  report: Report,
  assessed: [Assessed],
  ledger: Ledger,
  entries: [Entry],
) {
  require shows_work(report, assessed, ledger, entries), each_record_fits(assessed)
  claim covers_only_what_fits(report, entries)

  covered_work_is_on_approved_quotes(report, assessed, ledger, entries)
  prove every item in assessed {
    spent_with(item.work.record.entry, report.work, entries)
      == assessed.sum(other => charged_unless_later(other, item.work))
  } by {
    spent_with_is_charged(item.work, report.work, assessed, entries)
  }

  prove every item in assessed {
    if item.cover is :covered(quote) and item.work.spent > 0 {
      has_room(quote.entry.id, spent_with(item.work.record.entry, report.work, entries), entries)
    }
  }
}

proof fn spent_with_is_charged(
  work: Work,
  views: [WorkView],
  assessed: [Assessed],
  entries: [Entry],
) {
  require are_views_of(views, assessed), entries.all_distinct(entry => entry.id)
  require every item in assessed {
    entries.has(item.work.record.entry) and if item.cover is :withdrawn { item.work.spent == 0 }
  }

  claim spent_with(work.record.entry, views, entries)
    == assessed.sum(other => charged_unless_later(other, work))
}

proof fn covered_under_is_covered_on(quote: Quote, views: [WorkView], assessed: [Assessed]) {
  require are_views_of(views, assessed)
  require every at, item in assessed {
    if item.cover is :covered(_) {
      (estimate_of(views[at]) == quote.entry.id) == (item.cover == :covered(quote))
    }
  }

  claim covered_under(quote.entry.id, views) == covered_on(quote, assessed)
}

proof fn rulings_are_real(report: Report, assessed: [Assessed], ledger: Ledger, entries: [Entry]) {
  require shows_work(report, assessed, ledger, entries)
  claim shows_only_real_rulings(report, entries)
}

proof fn urgent_rulings_are_kept(
  report: Report,
  assessed: [Assessed],
  ledger: Ledger,
  entries: [Entry],
) {
  require shows_work(report, assessed, ledger, entries)
  claim keeps_rulings_on_urgent_work(report, entries)

  prove every item in assessed {
    item.work.record.is_urgent() == is_urgent(item.work.record.entry, report, entries)
  } by {
    urgent_work_saw_no_decision(report, item, ledger, entries)
  }
}

proof fn all_work_is_shown(
  report: Report,
  stored: [(MoveId, Signed)],
  entries: [Entry],
  held: [(MoveId, Signed)],
) {
  require has_distinct_ids(stored), every entry in entries { stored.has((entry.id, entry.signed)) }
  require every (id, signed) in stored {
    held.has((id, signed)) or any entry in entries { entry.id == id }
  }

  require shows_each_record_once(report, entries)
  require report.held == held.map(((id, signed)) => move_view(id, signed))
  claim shows_all_work(report, stored)
}
