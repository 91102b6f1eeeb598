// Lemmas that carry what's proved of a ledger's corrections over to the report that shows them.
part of report

import ../corrections { left_at_least }
import ../promises {
  first_amount, has_present_figures, is_correction_of, is_ruling_on, is_standing_correction,
  saw_at_least,
}

spec fn has_just_corrections_in(ledger: Ledger, entries: [Entry]) -> Bool {
  (every at, entry in entries { entry.position() == at })
    and ledger.has_corrections_in(entries)
    and every correction in ledger.corrections {
      entries.has(correction.entry) and entries.has(correction.work)
    }
}

proof fn same_corrections_stand(work: Entry, ledger: Ledger, entries: [Entry]) {
  require has_just_corrections_in(ledger, entries), entries.has(work)
  claim every correction in ledger.corrections {
    if correction.stands_on(work, ledger.corrections) {
      entries.has(correction.entry) and is_standing_correction(correction.entry, work, entries)
    }
  }

  claim every entry in entries {
    if is_standing_correction(entry, work, entries) {
      any correction in ledger.corrections {
        correction.entry == entry and correction.stands_on(work, ledger.corrections)
      }
    }
  }
}

proof fn figures_are_present(
  view: WorkView,
  item: Assessed,
  made: Record,
  ledger: Ledger,
  entries: [Entry],
) {
  require has_just_corrections_in(ledger, entries),
    entries.has(made.entry),
    ledger.records.has(made)
  require is_view_of(view, item), is_present(item.work, made, ledger.corrections)
  require (item.cover is :withdrawn) == item.work.is_withdrawn
  claim has_present_figures(view, made.entry, entries)
  claim 0 <= view.spent <= first_amount(made.entry)

  same_corrections_stand(made.entry, ledger, entries)
}

proof fn signer_saw_enough(
  signer: Entry,
  work: Entry,
  amount: Int,
  ledger: Ledger,
  entries: [Entry],
) {
  require has_just_corrections_in(ledger, entries), entries.has(work), amount <= first_amount(work)
  require left_at_least(signer, work, amount, ledger.corrections)
  claim saw_at_least(signer, work, amount, entries)
}

proof fn ratified_as_seen(item: Assessed, ledger: Ledger, entries: [Entry]) {
  require has_just_corrections_in(ledger, entries), ledger.is_true_to(entries)
  require entries.has(item.work.record.entry),
    item.work.spent <= first_amount(item.work.record.entry)
  require is_justified_by_rulings(:ratified, item.work, ledger.rulings)
  claim any ruling in entries {
    is_ruling_on(ruling, item.work.record.entry, is_ratified: true)
      and saw_at_least(ruling, item.work.record.entry, item.work.spent, entries)
  }

  prove every ruling in ledger.rulings {
    if ruling.work == item.work.record.entry and item.work.spent <= ruling.amount {
      saw_at_least(ruling.entry, item.work.record.entry, item.work.spent, entries)
    }
  } by {
    signer_saw_enough(ruling.entry, item.work.record.entry, item.work.spent, ledger, entries)
  }
}

proof fn corrections_are_shown(
  report: Report,
  assessed: [Assessed],
  ledger: Ledger,
  entries: [Entry],
) {
  require every at, entry in entries { entry.position() == at }
  require ledger.is_true_to(entries), ledger.has_corrections_in(entries)
  require are_views_of(report.work, assessed), ledger.is_assessed_by(assessed)
  require every item in assessed {
    entries.has(item.work.record.entry)
      and is_justified_by_rulings(item.cover, item.work, ledger.rulings)
      and (item.cover is :withdrawn) == item.work.is_withdrawn
  }

  claim shows_present_figures(report, entries)
  claim counts_no_more_than_first_said(report)
  claim ratifies_no_more_than_seen(report, entries)

  prove every at, item in assessed {
    has_present_figures(report.work[at], item.work.record.entry, entries)
      and 0 <= item.work.spent <= first_amount(item.work.record.entry)
  } by {
    figures_are_present(report.work[at], item, ledger.records[at], ledger, entries)
  }

  prove every item in assessed {
    if item.cover is :ratified {
      any ruling in entries {
        is_ruling_on(ruling, item.work.record.entry, is_ratified: true)
          and saw_at_least(ruling, item.work.record.entry, item.work.spent, entries)
      }
    }
  } by {
    ratified_as_seen(item, ledger, entries)
  }
}
