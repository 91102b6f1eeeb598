// Proves the promises about a case's status and decisions.
part of report

// ---- `was_approved`

proof fn approved_quote_was_approved(quote: Quote, ledger: Ledger, entries: [Entry]) {
  require ledger.is_true_to(entries)
  require any decision in ledger.decisions { decision.outcome == :approved(quote) }
  claim was_approved(quote.entry.id, quote.amount, entries)
}

// ---- `status_fits_decisions`

proof fn status_is_as_decided(report: Report, ledger: Ledger, entries: [Entry]) {
  require shows_ledger(report, ledger, entries)
  claim status_fits_decisions(report, entries)

  decisions_match_moves(report, ledger, entries)
  prove every decision in ledger.decisions { has_origin(decision, report, entries) } by {
    cancelling_has_origin(decision, report, ledger, entries)
  }

  listing_finds_decisions(report.decisions, standing(ledger.decisions), entries)
  sides_give_status(report, verdict(ledger.decisions), standing(ledger.decisions), entries)
}

// The standing decisions give the same status by their moves' choices as by their outcomes.
proof fn sides_give_status(
  report: Report,
  decided: Verdict,
  current: [Decision],
  entries: [Entry],
) {
  require is_verdict_on(decided, current)
  require every decision in current {
    is_choice_of(decision, entries) and has_origin(decision, report, entries)
  }

  require every side in listed(report.decisions, entries) {
    any decision in current { decision.entry == side }
  }

  require every decision in current { listed(report.decisions, entries).has(decision.entry) }
  require report.status == if entries.is_empty() { :awaiting_request } else { status_of(decided) }
  require if decided is :approved(quote) { report.approved == approved_view(quote) }
  claim status_fits_decisions(report, entries)
}

// A resolution that cancels a case had seen someone's cancellation.
proof fn cancelling_has_origin(
  decision: Decision,
  report: Report,
  ledger: Ledger,
  entries: [Entry],
) {
  require shows_ledger(report, ledger, entries), ledger.decisions.has(decision)
  decreases decision.entry.position()
  claim has_origin(decision, report, entries)

  decisions_match_moves(report, ledger, entries)
  prove every side in ledger.decisions {
    if side.entry.position() < decision.entry.position() { has_origin(side, report, entries) }
  } by {
    cancelling_has_origin(side, report, ledger, entries)
  }
}

spec fn has_origin(decision: Decision, report: Report, entries: [Entry]) -> Bool {
  if decision.outcome is :cancelled {
    is_cancellation(decision.entry, report, entries)
      or (decision.entry.signed.move.act is :resolve(_)
        and saw_cancellation(decision.entry, report, entries))
  }
}

// ---- `shows_standing_decisions`

proof fn decisions_are_shown(report: Report, ledger: Ledger, entries: [Entry]) {
  require shows_ledger(report, ledger, entries)
  claim shows_standing_decisions(report, entries)

  decisions_match_moves(report, ledger, entries)
  prove every view in report.decisions {
    any decision in ledger.decisions { shows(view, decision.entry) }
  }

  prove every decision in ledger.decisions {
    is_replaced(decision, ledger.decisions) or is_listed(decision.entry, report.decisions)
  }
}

// ---- `voids_no_sound_decision`

proof fn sound_decisions_count(report: Report, ledger: Ledger, entries: [Entry]) {
  require shows_ledger(report, ledger, entries)
  claim voids_no_sound_decision(report, entries)

  prove every decision in ledger.decisions { has_origin(decision, report, entries) } by {
    cancelling_has_origin(decision, report, ledger, entries)
  }

  prove every entry in entries {
    if is_bound(entry, ledger.decisions) { defies_resolution(entry, report, entries) }
  } by {
    bound_defies(entry, report, ledger, entries)
  }
}

// An approval that the ledger takes as bound by a resolution does defy one.
proof fn bound_defies(entry: Entry, report: Report, ledger: Ledger, entries: [Entry]) {
  require shows_ledger(report, ledger, entries), is_bound(entry, ledger.decisions)
  claim defies_resolution(entry, report, entries)

  decisions_match_moves(report, ledger, entries)
}

// ---- `keeps_cancellations`

proof fn cancellations_are_kept(report: Report, ledger: Ledger, entries: [Entry]) {
  require shows_ledger(report, ledger, entries)
  claim keeps_cancellations(report, entries)

  decisions_match_moves(report, ledger, entries)
  losers_have_lost(report, ledger, entries)
  if report.status is not (:cancelled | :clash) {
    prove every decision in ledger.decisions {
      if decision.outcome is :cancelled { is_resolved_against(decision, ledger.decisions) }
    } by {
      cancelling_lasts(decision, ledger, entries)
    }
  }
}

// Some resolution that had seen this cancellation approves, or else a cancellation still stands.
proof fn cancelling_lasts(decision: Decision, ledger: Ledger, entries: [Entry]) {
  require is_made_from(ledger, entries)
  require ledger.decisions.has(decision), decision.outcome is :cancelled
  require every other in ledger.decisions {
    if other.outcome is :cancelled { is_replaced(other, ledger.decisions) }
  }

  decreases (1 << 56) - decision.entry.position()
  claim is_resolved_against(decision, ledger.decisions)

  prove every later in ledger.decisions {
    if later.entry.saw(decision.entry) and later.outcome is :cancelled {
      is_resolved_against(later, ledger.decisions)
    }
  } by {
    cancelling_lasts(later, ledger, entries)
  }

  prove any later in ledger.decisions {
    later.force is :resolves and later.entry.saw(decision.entry) and later.outcome is not :rejected
  }
}

// ---- `keeps_resolutions`

proof fn resolutions_are_kept(report: Report, ledger: Ledger, entries: [Entry]) {
  require shows_ledger(report, ledger, entries)
  claim keeps_resolutions(report, ledger.decisions, entries)

  decisions_match_moves(report, ledger, entries)
  if verdict(ledger.decisions) is :approved(quote) {
    prove every resolution in ledger.decisions {
      if goes_against(resolution, quote.entry.id, ledger.decisions) {
        any later in ledger.decisions { later.restores(quote.entry.id, resolution) }
      }
    } by {
      is_seen_by_standing(resolution, ledger, entries)
    }
  }
}

// Whatever is replaced was seen by a decision that stands.
proof fn is_seen_by_standing(decision: Decision, ledger: Ledger, entries: [Entry]) {
  require is_made_from(ledger, entries), ledger.decisions.has(decision)
  decreases (1 << 56) - decision.entry.position()
  claim stands_or_is_seen(decision, ledger.decisions)

  prove every later in ledger.decisions {
    if later.entry.saw(decision.entry) { stands_or_is_seen(later, ledger.decisions) }
  } by {
    is_seen_by_standing(later, ledger, entries)
  }
}

spec fn stands_or_is_seen(decision: Decision, decisions: [Decision]) -> Bool {
  not is_replaced(decision, decisions) or any last in decisions {
    last.entry.saw(decision.entry) and not is_replaced(last, decisions)
  }
}
