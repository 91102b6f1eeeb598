// A case as callers see it. It's made from the case's moves alone.
part terms/report, proofs/report
part proofs/report/cover, proofs/report/decisions, proofs/report/records, proofs/report/rulings

import json { Json }
import ./decisions { Quote, standing, Verdict, verdict }
import ./history { Entry, has_distinct_ids, History }
import ./ledger { Flaw, goes_against, Ledger }
import ./moves { Act, Kwacha, MoveId, Signed, UnixSeconds }
import ./people { Name }
import ./promises {
  answers, counts_no_more_than_first_said, covers_no_more_than_approved, covers_only_approved_work,
  covers_only_what_fits, is_finished_fits, keeps_cancellations, keeps_rulings_on_urgent_work,
  needs_fit, ratifies_no_more_than_seen, shows_all_work, shows_each_record_once,
  shows_only_real_rulings, shows_present_figures, shows_standing_decisions, status_fits_decisions,
  totals_fit, voids_no_sound_decision, was_approved,
}
import ./records { Record, Work }
import ./spending { Assessed, Cover }

pub type Status = awaiting_request | undecided | approved | rejected | cancelled | clash

// What a case is waiting for: a district officer's word, or moves that haven't arrived.
pub type Need = resolution | ratification | missing_moves

pub data MoveView { id: MoveId, author: Name, signed_at: UnixSeconds, act: Act }
pub data ApprovedView { estimate: MoveId, amount: Kwacha }
pub data VoidView { move: MoveView, reason: Flaw }

// `move` is the record as it was made. `spent` and `is_finished` are its present figures.
pub data WorkView {
  move: MoveView,
  spent: Kwacha,
  is_finished: Bool,
  standing: Text,
  reason: Text?,
}

// `recorded` is what records first said. It's the sum of the six standings, at present amounts, and
// of what was `corrected` away. `held` is further spending, in moves that are held.
pub data Totals {
  recorded: Int,
  covered: Int,
  needs_ratification: Int,
  unauthorized: Int,
  ratified: Int,
  declined: Int,
  disputed: Int,
  corrected: Int,
  held: Int,
}

pub data Report {
  id: MoveId,
  status: Status,
  needs: List<Need>,
  clinic: Name?,
  request: MoveView?,
  estimates: List<MoveView>,
  approved: ApprovedView?,
  decisions: List<MoveView>,  // those that stand, which in a clash are its sides
  work: List<WorkView>,
  rulings: List<MoveView>,
  corrections: List<MoveView>,  // including those that were replaced
  is_finished: Bool,
  spending: Totals,
  void: List<VoidView>,
  held: List<MoveView>,
  missing: List<MoveId>,
  latest: List<MoveId>,
}

pub Report is Json { writes_null = true }

pub fn Report.new(id: MoveId, stored: [(MoveId, Signed)]) -> Report {
  proved require has_distinct_ids(stored)

  // Every record of work by a technician is shown as it was made, under `work` or `held`.
  claim shows_all_work(result, stored)

  // What's shown as approved is an estimate that an officer had seen, at the amount that it named.
  claim (result.approved is not none) == (result.status is :approved)
  claim if result.approved is some(approved) {
    was_approved(approved.estimate, approved.amount, History(stored).entries)
  }

  // Among other things, an approval and a cancellation that both stand are shown as a clash.
  claim status_fits_decisions(result, History(stored).entries)

  // No decision is passed over, and only a district officer can overrule a cancellation.
  claim shows_standing_decisions(result, History(stored).entries)
  claim voids_no_sound_decision(result, History(stored).entries)
  claim keeps_cancellations(result, History(stored).entries)

  // Only a district officer can bring back an estimate that a resolution went against.
  claim keeps_resolutions(
    result,
    Ledger(History(stored).entries).decisions,
    History(stored).entries,
  )

  // An approval covers only the estimate that its signer had seen, and no more than that named.
  // It covers urgent work for no more than they could see of it.
  claim covers_only_approved_work(result, History(stored).entries)
  claim covers_no_more_than_approved(result, History(stored).entries)

  // Nor does it cover work on a repair that had overspent, whether or not that work was urgent.
  claim covers_only_what_fits(result, History(stored).entries)

  // An approval never undoes a ruling on urgent work.
  claim keeps_rulings_on_urgent_work(result, History(stored).entries)

  // Only its author or a district officer can change a record's figures, and never upward. Nor can
  // they stretch a ratification.
  claim shows_present_figures(result, History(stored).entries)
  claim counts_no_more_than_first_said(result)
  claim ratifies_no_more_than_seen(result, History(stored).entries)

  // The rest of what's shown agrees with the moves, and with how they were judged.
  claim shows_each_record_once(result, History(stored).entries)
  claim are_views_of(result.work, Ledger(History(stored).entries).assessed())
  claim shows_only_real_rulings(result, History(stored).entries)
  claim result.held.map(view => view.id) == History(stored).held.map(((held_id, _)) => held_id)
  claim needs_fit(result)
  claim totals_fit(result)
  claim is_finished_fits(result)

  history = History(stored)
  spec entries = history.entries
  spec held = history.held
  ledger = Ledger(history.entries)
  decided = verdict(ledger.decisions)
  assessed = ledger.assessed()
  report = Report {
    id,
    status: if ledger.request is none { :awaiting_request } else { status_of(decided) },
    needs: Need.all.filter(need => has_need(need, decided, assessed, history)),
    clinic: ledger.request?.signed.by.clinic,
    request: ledger.request.map(request => entry_view(request)),
    estimates: ledger.quotes.map(quote => entry_view(quote.entry)),
    approved: if decided is :approved(quote) { approved_view(quote) } else { none },
    decisions: standing(ledger.decisions).map(decision => entry_view(decision.entry)),
    work: assessed.map(work_view),
    rulings: ledger.rulings.map(ruling => entry_view(ruling.entry)),
    corrections: ledger.corrections.map(correction => entry_view(correction.entry)),
    is_finished: assessed.any(item => item.work.is_finished and item.cover is not :declined),
    spending: totals(ledger.records, assessed, history.held),
    void: ledger.voids.map(void => VoidView { move: entry_view(void.entry), reason: void.flaw }),
    held: history.held.map(((held_id, signed)) => move_view(held_id, signed)),
    missing: history.missing,
    latest: history.latest(),
  }

  // The lemmas' premises
  proof seeing_is_transitive(entries)
  prove shows_ledger(report, ledger, entries)
  prove are_views_of(report.work, assessed)
  prove shows_work(report, assessed, ledger, entries)

  // Decisions
  proof if decided is :approved(quote) { approved_quote_was_approved(quote, ledger, entries) }
  proof status_is_as_decided(report, ledger, entries)
  proof decisions_are_shown(report, ledger, entries)
  proof sound_decisions_count(report, ledger, entries)
  proof cancellations_are_kept(report, ledger, entries)
  proof resolutions_are_kept(report, ledger, entries)

  // Cover
  proof covered_work_is_approved(report, assessed, ledger, entries)
  proof covered_totals_fit(report, assessed, ledger, entries)
  proof covered_records_fit(report, assessed, ledger, entries)

  // Rulings
  proof rulings_are_real(report, assessed, ledger, entries)
  proof urgent_rulings_are_kept(report, assessed, ledger, entries)
  proof ratifications_are_as_seen(report, assessed, ledger, entries)

  // Records
  proof all_work_is_shown(report, stored, entries, held)
  proof corrections_are_shown(report, assessed, ledger, entries)
  proof needs_are_as_shown(report.work, assessed)
  proof totals_are_as_shown(report.work, assessed)
  proof first_amounts_are_shown(report.work, assessed, ledger)
  report
}

table status_of(decided: Verdict) -> Status {
  :undecided   => :undecided
  :approved(_) => :approved
  :rejected    => :rejected
  :cancelled   => :cancelled
  :clash       => :clash
}

fn has_need(need: Need, decided: Verdict, assessed: [Assessed], history: History) -> Bool {
  match need {
    :resolution => decided is :clash
    :ratification =>
      assessed.any(item => item.cover is not (:covered(_) | :ratified | :declined | :withdrawn))
    :missing_moves => not history.held.is_empty()
  }
}

fn approved_view(quote: Quote) -> ApprovedView {
  ApprovedView { estimate: quote.entry.id, amount: quote.amount }
}

fn work_view(item: Assessed) -> WorkView {
  claim is_view_of(result, item)

  (name, reason) = words_for(item.cover)
  Work { record, spent, is_finished, .. } = item.work
  WorkView { move: entry_view(record.entry), spent, is_finished, standing: name, reason }
}

// Returns a standing, and its reason.
fn words_for(cover: Cover) -> (Text, Text?) {
  match cover {
    :covered(_) => ("covered", none)
    :needs_ratification(doubt) => ("needs_ratification", doubt.name)
    :unauthorized(lapse) => ("unauthorized", lapse.name)
    :ratified => ("ratified", none)
    :declined => ("declined", none)
    :disputed(:rulings_disagree) => ("disputed", none)
    :disputed(:amount_changed) => ("disputed", "amount_changed")
    :withdrawn => ("withdrawn", none)
  }
}

fn totals(records: [Record], assessed: [Assessed], held: [(MoveId, Signed)]) -> Totals {
  proved require every item in assessed {
    if item.cover is :withdrawn { item.work.spent == 0 }
  }

  claim result.recorded
    == result.covered
      + result.needs_ratification
      + result.unauthorized
      + result.ratified
      + result.declined
      + result.disputed
      + result.corrected

  recorded = records.sum(record => record.spent)
  Totals {
    recorded,
    covered: spent_where(assessed, cover => cover is :covered(_)),
    needs_ratification: spent_where(assessed, cover => cover is :needs_ratification(_)),
    unauthorized: spent_where(assessed, cover => cover is :unauthorized(_)),
    ratified: spent_where(assessed, cover => cover is :ratified),
    declined: spent_where(assessed, cover => cover is :declined),
    disputed: spent_where(assessed, cover => cover is :disputed(_)),
    corrected: recorded - assessed.sum(item => item.work.spent),
    held: held.sum(((_, signed)) => {
      if signed.move.act is :work(done) and signed.by.role is :technician { done.spent } else { 0 }
    }),
  }
}

fn spent_where(assessed: [Assessed], counts: fn(Cover) -> Bool) -> Int {
  assessed.sum(item => if counts(item.cover) { item.work.spent } else { 0 })
}

fn entry_view(entry: Entry) -> MoveView { move_view(entry.id, entry.signed) }

fn move_view(id: MoveId, signed: Signed) -> MoveView {
  move = signed.move
  MoveView { id, author: move.author, signed_at: move.signed_at, act: move.act }
}
