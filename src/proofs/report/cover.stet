// Proves the promises about which work is covered, and for how much.
part of report

// ---- `covers_only_approved_work`

proof fn covered_work_is_approved(
  report: Report,
  assessed: [Assessed],
  ledger: Ledger,
  entries: [Entry],
) {
  require shows_work(report, assessed, ledger, entries)
  claim covers_only_approved_work(report, entries)

  prove every at, item in assessed {
    if item.cover is :covered(quote) {
      estimate_of(report.work[at]) == quote.entry.id
        and has_backing(item.work.record.entry, item.work.spent, quote.entry.id, report, entries)
    }
  } by {
    if item.cover is :covered(quote) {
      covered_work_has_backing(report, item, quote, ledger, entries)
    }
  }
}

// One covered record has the backing that its kind needs, urgent or not.
proof fn covered_work_has_backing(
  report: Report,
  item: Assessed,
  quote: Quote,
  ledger: Ledger,
  entries: [Entry],
) {
  require shows_ledger(report, ledger, entries), is_judged_in(item, ledger, entries)
  require item.cover == :covered(quote)
  claim has_backing(item.work.record.entry, item.work.spent, quote.entry.id, report, entries)

  urgent_work_saw_no_decision(report, item, ledger, entries)
  decisions_match_moves(report, ledger, entries)
  if item.work.record.is_urgent() {
    // Its approval has to be unopposed, and its signer has to have seen all that it now costs.
    prove every decision in ledger.decisions {
      if outlasts_rivals(decision.entry, quote, ledger.decisions) {
        is_unopposed(decision.entry, quote.entry.id, report, entries)
      }
    }

    prove every decision in ledger.decisions {
      if left_at_least(
        decision.entry, item.work.record.entry, item.work.spent, ledger.corrections,
      ) {
        saw_at_least(decision.entry, item.work.record.entry, item.work.spent, entries)
      }
    } by {
      signer_saw_enough(decision.entry, item.work.record.entry, item.work.spent, ledger, entries)
    }
  } else {
    rivals_have_lost(report, item.work.record.entry, quote, ledger, entries)
  }
}

// What outlasts its rivals in the ledger is unopposed among the moves.
proof fn rivals_have_lost(
  report: Report,
  move: Entry,
  quote: Quote,
  ledger: Ledger,
  entries: [Entry],
) {
  require shows_ledger(report, ledger, entries)
  require entries.has(move), outlasts_rivals(move, quote, ledger.decisions)
  claim is_unopposed(move, quote.entry.id, report, entries)

  decisions_match_moves(report, ledger, entries)
  losers_have_lost(report, ledger, entries)
  listing_finds_decisions(report.decisions, standing(ledger.decisions), entries)
}

// ---- `covers_no_more_than_approved`

proof fn covered_totals_fit(
  report: Report,
  assessed: [Assessed],
  ledger: Ledger,
  entries: [Entry],
) {
  require shows_work(report, assessed, ledger, entries)
  require is_within_each_estimate(assessed), is_within_an_estimate(assessed)
  require report.spending.covered == assessed.sum(item => covered_amount(item))
  claim covers_no_more_than_approved(report, entries)

  covered_work_is_on_approved_quotes(report, assessed, ledger, entries)
  prove every item in assessed {
    if item.cover is :covered(quote) {
      has_room(quote.entry.id, covered_under(quote.entry.id, report.work), entries)
    }
  } by {
    if item.cover is :covered(quote) { covered_under_is_covered_on(quote, report.work, assessed) }
  }
}

// The total that's shown as covered under an estimate is the one that was assessed.
proof fn covered_under_is_covered_on(quote: Quote, views: [WorkView], assessed: [Assessed]) {
  require are_views_of(views, assessed)
  require every at, item in assessed {
    if item.cover is :covered(_) {
      (estimate_of(views[at]) == quote.entry.id) == (item.cover == :covered(quote))
    }
  }

  claim covered_under(quote.entry.id, views) == covered_on(quote, assessed)
}

// ---- `covers_only_what_fits`

proof fn covered_records_fit(
  report: Report,
  assessed: [Assessed],
  ledger: Ledger,
  entries: [Entry],
) {
  require shows_work(report, assessed, ledger, entries), each_record_fits(assessed)
  claim covers_only_what_fits(report, entries)

  covered_work_is_on_approved_quotes(report, assessed, ledger, entries)
  prove every item in assessed {
    spent_with(item.work.record.entry, report.work, entries)
      == assessed.sum(other => charged_unless_later(other, item.work))
  } by {
    spent_with_is_charged(item.work, report.work, assessed, entries)
  }

  // So the room that each was assessed to have is the room that's shown.
  prove every item in assessed {
    if item.cover is :covered(quote) and item.work.spent > 0 {
      has_room(quote.entry.id, spent_with(item.work.record.entry, report.work, entries), entries)
    }
  }
}

// The spending that's shown beside a record is what was charged against it.
proof fn spent_with_is_charged(
  work: Work,
  views: [WorkView],
  assessed: [Assessed],
  entries: [Entry],
) {
  require are_views_of(views, assessed), entries.all_distinct(entry => entry.id)
  require every item in assessed {
    entries.has(item.work.record.entry) and if item.cover is :withdrawn { item.work.spent == 0 }
  }

  claim spent_with(work.record.entry, views, entries)
    == assessed.sum(other => charged_unless_later(other, work))
}

// ---- For both of those limits

proof fn covered_work_is_on_approved_quotes(
  report: Report,
  assessed: [Assessed],
  ledger: Ledger,
  entries: [Entry],
) {
  require shows_work(report, assessed, ledger, entries)
  claim every at, item in assessed {
    if item.cover is :covered(_) { is_on_approved_quote(report.work[at], item, entries) }
  } by {
    cover_is_from_approved_quote(report.work[at], item, ledger, entries)
  }
}

proof fn cover_is_from_approved_quote(
  view: WorkView,
  item: Assessed,
  ledger: Ledger,
  entries: [Entry],
) {
  require ledger.is_true_to(entries), is_judged_in(item, ledger, entries), is_view_of(view, item)
  require item.cover is :covered(_)
  claim is_on_approved_quote(view, item, entries)

  if item.cover is :covered(quote) {
    prove ledger.quotes.has(quote) and entries.has(quote.entry)
    prove was_approved(quote.entry.id, quote.amount, entries)
  }
}

// Covered work is on the approved estimate that its view names.
spec fn is_on_approved_quote(view: WorkView, item: Assessed, entries: [Entry]) -> Bool {
  item.cover is :covered(quote)
    and estimate_of(view) == quote.entry.id
    and entries.has(quote.entry)
    and quote.entry.signed.move.act is :estimate(estimate)
    and estimate.amount == quote.amount
    and was_approved(quote.entry.id, quote.amount, entries)
}
