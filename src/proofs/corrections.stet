// Lemmas that carry what's proved of a ledger's corrections over to the report that shows them.
part of report

import ../corrections { left_at_least }
import ../promises {
  first_amount, has_present_figures, is_correction_of, is_ruling_on, is_standing_correction,
  saw_at_least,
}

proof fn same_corrections_stand(work: Entry, ledger: Ledger, entries: [Entry]) {
  require is_made_from(ledger, entries), entries.has(work)
  claim every correction in ledger.corrections {
    if correction.stands_on(work, ledger.corrections) {
      entries.has(correction.entry) and is_standing_correction(correction.entry, work, entries)
    }
  }

  claim every entry in entries {
    if is_standing_correction(entry, work, entries) {
      any correction in ledger.corrections {
        correction.entry == entry and correction.stands_on(work, ledger.corrections)
      }
    }
  }
}

proof fn figures_are_present(view: WorkView, item: Assessed, ledger: Ledger, entries: [Entry]) {
  require is_made_from(ledger, entries), is_judged_in(item, ledger, entries)
  require is_view_of(view, item)
  claim has_present_figures(view, item.work.record.entry, entries)
  claim 0 <= view.spent <= first_amount(item.work.record.entry)

  same_corrections_stand(item.work.record.entry, ledger, entries)
}

proof fn signer_saw_enough(
  signer: Entry,
  work: Entry,
  amount: Int,
  ledger: Ledger,
  entries: [Entry],
) {
  require is_made_from(ledger, entries), entries.has(work), amount <= first_amount(work)
  require left_at_least(signer, work, amount, ledger.corrections)
  claim saw_at_least(signer, work, amount, entries)
}

proof fn ratified_as_seen(item: Assessed, ledger: Ledger, entries: [Entry]) {
  require is_made_from(ledger, entries), is_judged_in(item, ledger, entries)
  require item.cover is :ratified
  claim any ruling in entries {
    is_ruling_on(ruling, item.work.record.entry, is_ratified: true)
      and saw_at_least(ruling, item.work.record.entry, item.work.spent, entries)
  }

  prove every ruling in ledger.rulings {
    if ruling.work == item.work.record.entry and item.work.spent <= ruling.amount {
      saw_at_least(ruling.entry, item.work.record.entry, item.work.spent, entries)
    }
  } by {
    signer_saw_enough(ruling.entry, item.work.record.entry, item.work.spent, ledger, entries)
  }
}

proof fn corrections_are_shown(
  report: Report,
  assessed: [Assessed],
  ledger: Ledger,
  entries: [Entry],
) {
  require shows_work(report, assessed, ledger, entries)
  claim shows_present_figures(report, entries)
  claim counts_no_more_than_first_said(report)
  claim ratifies_no_more_than_seen(report, entries)

  prove every at, item in assessed {
    has_present_figures(report.work[at], item.work.record.entry, entries)
      and 0 <= item.work.spent <= first_amount(item.work.record.entry)
  } by {
    figures_are_present(report.work[at], item, ledger, entries)
  }

  prove every item in assessed {
    if item.cover is :ratified {
      any ruling in entries {
        is_ruling_on(ruling, item.work.record.entry, is_ratified: true)
          and saw_at_least(ruling, item.work.record.entry, item.work.spent, entries)
      }
    }
  } by {
    ratified_as_seen(item, ledger, entries)
  }
}
