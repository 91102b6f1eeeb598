// The report's lemmas carry what's proved of a ledger over to the moves and the report. This file
// has what they share. The rest are in the folder report/, each under the promise that it serves.
part of report

import ../corrections { is_present, left_at_least }
import ../decisions { Decision, is_replaced, is_resolved_against, is_verdict_on }
import ../history { is_transitive, seeing_is_transitive }
import ../ledger { is_bound }
import ../promises {
  choice_of, chose_against, cost_of, counts_as_decision, covered_under, defies_resolution,
  estimate_of, first_amount, has_backing, has_lost, has_present_figures, has_room, is_cancellation,
  is_choice_to_approve, is_correction_of, is_listed, is_ruling_on, is_shown_void,
  is_standing_correction, is_unopposed, is_urgent, listed, may_cancel, saw_at_least,
  saw_cancellation, shows, spent_with, total_of,
}
import ../spending {
  charged_unless_later, covered_amount, covered_on, each_record_fits, heeds_rulings, is_backed,
  is_justified_by_rulings, is_within_an_estimate, is_within_each_estimate, outlasts_rivals,
}

// ---- Premises

// What the lemmas know of a report: its ledger was made from these entries, and it shows that
// ledger's decisions.
spec fn shows_ledger(report: Report, ledger: Ledger, entries: [Entry]) -> Bool {
  is_made_from(ledger, entries)
    and report.void.size == ledger.voids.size
    and (every at, void in ledger.voids { report.void[at].move.id == void.entry.id })
    and report.decisions == standing(ledger.decisions).map(decision => entry_view(decision.entry))
    and report.status
      == (if ledger.request is none {
        :awaiting_request
      } else {
        status_of(verdict(ledger.decisions))
      })
    and report.approved
      == if verdict(ledger.decisions) is :approved(quote) {
        some(approved_view(quote))
      } else {
        none
      }
}

spec fn is_made_from(ledger: Ledger, entries: [Entry]) -> Bool {
  (every at, entry in entries { entry.position() == at })
    and entries.all_distinct(entry => entry.id)
    and is_transitive(entries)
    and ledger.is_true_to(entries)
    and ledger.has_corrections_in(entries)
    and ledger.has_urgent_rulings_in(entries)
}

// What the lemmas on work know besides: it shows the ledger's work as that was assessed.
spec fn shows_work(report: Report, assessed: [Assessed], ledger: Ledger, entries: [Entry]) -> Bool {
  shows_ledger(report, ledger, entries)
    and are_views_of(report.work, assessed)
    and ledger.is_assessed_by(assessed)
    and every item in assessed { is_judged_in(item, ledger, entries) }
}

spec fn is_judged_in(item: Assessed, ledger: Ledger, entries: [Entry]) -> Bool {
  ledger.records.has(item.work.record)
    and entries.has(item.work.record.entry)
    and is_present(item.work, item.work.record, ledger.corrections)
    and (item.cover is :withdrawn) == item.work.is_withdrawn
    and is_justified_by_rulings(item.cover, item.work, ledger.rulings)
    and heeds_rulings(item, ledger.rulings)
    and if item.cover is :covered(_) { is_backed(item, ledger.decisions, ledger.corrections) }
}

// ---- From the ledger's terms to those of the promises

// The ledger's decisions are the moves that count as decisions, and each has its move's choice.
proof fn decisions_match_moves(report: Report, ledger: Ledger, entries: [Entry]) {
  require shows_ledger(report, ledger, entries)
  claim every entry in entries { is_shown_void(entry, report) == ledger.has_void(entry) }
  claim every entry in entries {
    counts_as_decision(entry, report, entries) == ledger.has_decision(entry)
  }

  claim every decision in ledger.decisions {
    entries.has(decision.entry) and counts_as_decision(decision.entry, report, entries)
  }

  claim every decision in ledger.decisions { is_choice_of(decision, entries) } by {
    outcome_is_choice(decision, ledger, entries)
  }
}

// By induction, since a resolution has the choice of an earlier side.
proof fn outcome_is_choice(decision: Decision, ledger: Ledger, entries: [Entry]) {
  require is_made_from(ledger, entries), ledger.decisions.has(decision)
  decreases decision.entry.position()
  claim is_choice_of(decision, entries)

  prove every side in ledger.decisions {
    if side.entry.position() < decision.entry.position() { is_choice_of(side, entries) }
  } by {
    outcome_is_choice(side, ledger, entries)
  }
}

spec fn is_choice_of(decision: Decision, entries: [Entry]) -> Bool {
  match decision.outcome {
    :approved(quote) => is_choice_to_approve(decision.entry, quote.entry.id, entries)
    :rejected => choice_of(decision.entry, entries) is :reject(_)
    :cancelled => choice_of(decision.entry, entries) is :cancel(_) | :reject(_)
  }
}

// A decision that a resolution went against in the ledger has lost among the moves.
proof fn losers_have_lost(report: Report, ledger: Ledger, entries: [Entry]) {
  require shows_ledger(report, ledger, entries)
  claim every decision in ledger.decisions {
    if is_resolved_against(decision, ledger.decisions) { has_lost(decision.entry, report, entries) }
  }

  decisions_match_moves(report, ledger, entries)
}

// The moves that a list of views names are just those of the decisions that it was made from.
proof fn listing_finds_decisions(views: [MoveView], current: [Decision], entries: [Entry]) {
  require entries.all_distinct(entry => entry.id), views.size == current.size
  require every at, decision in current {
    entries.has(decision.entry) and views[at].id == decision.entry.id
  }

  claim every side in listed(views, entries) {
    any decision in current { decision.entry == side }
  }

  claim every decision in current { listed(views, entries).has(decision.entry) }
}

// A record is urgent in the ledger just if it is among the moves.
proof fn urgent_work_saw_no_decision(
  report: Report,
  item: Assessed,
  ledger: Ledger,
  entries: [Entry],
) {
  require shows_ledger(report, ledger, entries), is_judged_in(item, ledger, entries)
  claim item.work.record.is_urgent() == is_urgent(item.work.record.entry, report, entries)

  decisions_match_moves(report, ledger, entries)
}

// What the ledger's corrections left a signer to see, the moves did too.
proof fn signer_saw_enough(
  signer: Entry,
  work: Entry,
  amount: Int,
  ledger: Ledger,
  entries: [Entry],
) {
  require is_made_from(ledger, entries), entries.has(work), amount <= first_amount(work)
  require left_at_least(signer, work, amount, ledger.corrections)
  claim saw_at_least(signer, work, amount, entries)
}
