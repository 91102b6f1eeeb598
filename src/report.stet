// A case as callers see it. It's made from the case's moves alone.
import json { Json }
import ./decisions { Quote, standing, verdict, Verdict }
import ./history { Entry, History }
import ./ledger { Flaw, Ledger }
import ./moves { Act, Kwacha, MoveId, Signed, UnixSeconds }
import ./people { Name }

pub type Status = awaiting_request | undecided | approved | rejected | cancelled | clash

pub data MoveView { id: MoveId, author: Name, signed_at: UnixSeconds, act: Act }
pub data ApprovedView { estimate: MoveId, amount: Kwacha }
pub data VoidView { move: MoveView, reason: Flaw }

pub data Report {
  id: MoveId,
  status: Status,
  clinic: Name?,
  request: MoveView?,
  estimates: List<MoveView>,
  approved: ApprovedView?,
  decisions: List<MoveView>,  // those that stand, which in a clash are its sides
  void: List<VoidView>,
  held: List<MoveView>,
  missing: List<MoveId>,
  latest: List<MoveId>,
}

pub Report is Json { writes_null = true }

pub fn Report.new(id: MoveId, stored: [(MoveId, Signed)]) -> Report {
  history = History(stored)
  ledger = Ledger(history.entries)
  decided = verdict(ledger.decisions)
  Report {
    id,
    status: if ledger.request is none { :awaiting_request } else { status_of(decided) },
    clinic: ledger.request?.signed.by.clinic,
    request: ledger.request.map(request => entry_view(request)),
    estimates: ledger.quotes.map(quote => entry_view(quote.entry)),
    approved: if decided is :approved(quote) { approved_view(quote) } else { none },
    decisions: standing(ledger.decisions).map(decision => entry_view(decision.entry)),
    void: ledger.voids.map(void => VoidView { move: entry_view(void.entry), reason: void.flaw }),
    held: history.held.map(((held_id, signed)) => move_view(held_id, signed)),
    missing: history.missing,
    latest: history.latest(),
  }
}

table status_of(decided: Verdict) -> Status {
  :undecided   => :undecided
  :approved(_) => :approved
  :rejected    => :rejected
  :cancelled   => :cancelled
  :clash       => :clash
}

fn approved_view(quote: Quote) -> ApprovedView {
  ApprovedView { estimate: quote.entry.id, amount: quote.amount }
}

fn entry_view(entry: Entry) -> MoveView { move_view(entry.id, entry.signed) }

fn move_view(id: MoveId, signed: Signed) -> MoveView {
  move = signed.move
  MoveView { id, author: move.author, signed_at: move.signed_at, act: move.act }
}
