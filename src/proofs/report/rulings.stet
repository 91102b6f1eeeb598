// Proves the promises about ratifying and declining work.
part of report

// ---- `shows_only_real_rulings`

proof fn rulings_are_real(report: Report, assessed: [Assessed], ledger: Ledger, entries: [Entry]) {
  require shows_work(report, assessed, ledger, entries)
  claim shows_only_real_rulings(report, entries)
}

// ---- `keeps_rulings_on_urgent_work`

proof fn urgent_rulings_are_kept(
  report: Report,
  assessed: [Assessed],
  ledger: Ledger,
  entries: [Entry],
) {
  require shows_work(report, assessed, ledger, entries)
  claim keeps_rulings_on_urgent_work(report, entries)

  prove every item in assessed {
    item.work.record.is_urgent() == is_urgent(item.work.record.entry, report, entries)
  } by {
    urgent_work_saw_no_decision(report, item, ledger, entries)
  }
}

// ---- `ratifies_no_more_than_seen`

proof fn ratifications_are_as_seen(
  report: Report,
  assessed: [Assessed],
  ledger: Ledger,
  entries: [Entry],
) {
  require shows_work(report, assessed, ledger, entries)
  claim ratifies_no_more_than_seen(report, entries)

  prove every item in assessed {
    if item.cover is :ratified {
      any ruling in entries {
        is_ruling_on(ruling, item.work.record.entry, is_ratified: true)
          and saw_at_least(ruling, item.work.record.entry, item.work.spent, entries)
      }
    }
  } by {
    ratified_as_seen(item, ledger, entries)
  }
}

// One ratified record has a ratification whose signer could see all that it now costs.
proof fn ratified_as_seen(item: Assessed, ledger: Ledger, entries: [Entry]) {
  require is_made_from(ledger, entries), is_judged_in(item, ledger, entries)
  require item.cover is :ratified
  claim any ruling in entries {
    is_ruling_on(ruling, item.work.record.entry, is_ratified: true)
      and saw_at_least(ruling, item.work.record.entry, item.work.spent, entries)
  }

  prove every ruling in ledger.rulings {
    if ruling.work == item.work.record.entry and item.work.spent <= ruling.amount {
      saw_at_least(ruling.entry, item.work.record.entry, item.work.spent, entries)
    }
  } by {
    signer_saw_enough(ruling.entry, item.work.record.entry, item.work.spent, ledger, entries)
  }
}
