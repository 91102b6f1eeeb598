// Proves the promises that records are shown, with the right figures and totals.
part of report

// ---- `shows_all_work`

proof fn all_work_is_shown(
  report: Report,
  stored: [(MoveId, Signed)],
  entries: [Entry],
  held: [(MoveId, Signed)],
) {
  require has_distinct_ids(stored), every entry in entries { stored.has((entry.id, entry.signed)) }
  require every (id, signed) in stored {
    held.has((id, signed)) or any entry in entries { entry.id == id }
  }

  require shows_each_record_once(report, entries)
  require report.held == held.map(((id, signed)) => move_view(id, signed))
  claim shows_all_work(report, stored)
}

// ---- `shows_present_figures` and `counts_no_more_than_first_said`

proof fn corrections_are_shown(
  report: Report,
  assessed: [Assessed],
  ledger: Ledger,
  entries: [Entry],
) {
  require shows_work(report, assessed, ledger, entries)
  claim shows_present_figures(report, entries)
  claim counts_no_more_than_first_said(report)

  prove every at, item in assessed {
    has_present_figures(report.work[at], item.work.record.entry, entries)
      and 0 <= item.work.spent <= first_amount(item.work.record.entry)
  } by {
    figures_are_present(report.work[at], item, ledger, entries)
  }
}

// One record is shown with the figures that its corrections give it.
proof fn figures_are_present(view: WorkView, item: Assessed, ledger: Ledger, entries: [Entry]) {
  require is_made_from(ledger, entries), is_judged_in(item, ledger, entries)
  require is_view_of(view, item)
  claim has_present_figures(view, item.work.record.entry, entries)
  claim 0 <= view.spent <= first_amount(item.work.record.entry)

  same_corrections_stand(item.work.record.entry, ledger, entries)
}

// The corrections that stand in the ledger are those that stand among the moves.
proof fn same_corrections_stand(work: Entry, ledger: Ledger, entries: [Entry]) {
  require is_made_from(ledger, entries), entries.has(work)
  claim every correction in ledger.corrections {
    if correction.stands_on(work, ledger.corrections) {
      entries.has(correction.entry) and is_standing_correction(correction.entry, work, entries)
    }
  }

  claim every entry in entries {
    if is_standing_correction(entry, work, entries) {
      any correction in ledger.corrections {
        correction.entry == entry and correction.stands_on(work, ledger.corrections)
      }
    }
  }
}

// ---- `needs_fit`

proof fn needs_are_as_shown(views: [WorkView], assessed: [Assessed]) {
  require are_views_of(views, assessed)
  claim assessed.any(item => item.cover is not (:covered(_) | :ratified | :declined | :withdrawn))
    == any work in views {
      work.standing == "needs_ratification"
        or work.standing == "unauthorized"
        or work.standing == "disputed"
    }
}

// ---- `totals_fit`

proof fn totals_are_as_shown(views: [WorkView], assessed: [Assessed]) {
  require are_views_of(views, assessed)
  claim views.sum(work => work.spent) == assessed.sum(item => item.work.spent)
  claim total_of("covered", views)
    == assessed.sum(item => if item.cover is :covered(_) { item.work.spent } else { 0 })
  claim total_of("needs_ratification", views)
    == assessed.sum(item => if item.cover is :needs_ratification(_) { item.work.spent } else { 0 })
  claim total_of("unauthorized", views)
    == assessed.sum(item => if item.cover is :unauthorized(_) { item.work.spent } else { 0 })
  claim total_of("ratified", views)
    == assessed.sum(item => if item.cover is :ratified { item.work.spent } else { 0 })
  claim total_of("declined", views)
    == assessed.sum(item => if item.cover is :declined { item.work.spent } else { 0 })
  claim total_of("disputed", views)
    == assessed.sum(item => if item.cover is :disputed(_) { item.work.spent } else { 0 })
}

proof fn first_amounts_are_shown(views: [WorkView], assessed: [Assessed], ledger: Ledger) {
  require are_views_of(views, assessed), ledger.is_assessed_by(assessed)
  claim views.sum(work => cost_of(work)) == ledger.records.sum(record => record.spent)
}
