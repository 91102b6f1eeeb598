// The terms that the claims in ledger.stet use, in the order of those claims.
part of ledger

// ---- What's true of every ledger

spec fn is_as_quoted(quote: Quote) -> Bool {
  quote.entry.signed.by.role is :technician
    and quote.entry.signed.move.act is :estimate(estimate)
    and estimate.amount == quote.amount
}

// A decision's outcome is what its move says, or that of the side which it upholds. But a rejection
// that's upheld in a clash with a cancellation comes to a cancellation.
spec fn is_as_decided(decision: Decision, decisions: [Decision]) -> Bool {
  if decision.entry.signed.move.act is :resolve(resolution) {
    decision.force is :resolves and any side in decisions {
      side.entry.id == resolution.uphold
        and decision.entry.saw(side.entry)
        and if side.outcome is :rejected and has_cancelled_side(decision.entry, decisions) {
          decision.outcome is :cancelled
        } else {
          side.outcome == decision.outcome
        }
    }
  } else {
    decision.force is not :resolves and is_outcome_of(decision.entry, decision.outcome)
  }
}

spec fn is_outcome_of(entry: Entry, outcome: Outcome) -> Bool {
  match outcome {
    :approved(quote) => is_as_quoted(quote) and is_approval_of(entry, quote)
    :rejected => entry.signed.move.act is :reject(_)
    :cancelled => entry.signed.move.act is :cancel(_)
  }
}

spec fn has_cancelled_side(resolution: Entry, decisions: [Decision]) -> Bool {
  any side in decisions {
    side.outcome is :cancelled and side.stood_for(resolution, decisions)
  }
}

// A technician gave this estimate, and an officer approved it having seen it.
spec fn has_approval(quote: Quote, quotes: [Quote], decisions: [Decision]) -> Bool {
  is_as_quoted(quote)
    and quotes.has(quote)
    and any origin in decisions { is_approval_of(origin.entry, quote) }
}

spec fn is_approval_of(entry: Entry, quote: Quote) -> Bool {
  entry.signed.by.role is :officer | :district_officer
    and entry.signed.move.act is :approve(approval)
    and approval.estimate == quote.entry.id
    and entry.saw(quote.entry)
}

spec fn yields_only_to_resolution(decision: Decision, decisions: [Decision]) -> Bool {
  if decision.outcome is :cancelled and is_replaced(decision, decisions) {
    any other in decisions {
      other.force is :resolves
        and other.entry.saw(decision.entry)
        and other.outcome is not :rejected
    }
  }
}

spec fn resolves_only_with_authority(decision: Decision) -> Bool {
  if decision.force is :resolves { decision.entry.signed.by.role is :district_officer }
}

// Whatever a resolution takes as settled had been replaced, and so was no side of its clash.
spec fn spares_no_side(decision: Decision, decisions: [Decision]) -> Bool {
  every position in decision.settled { was_replaced(position, decision.entry, decisions) }
}

// Whether the decision at this position had been replaced, as far as the entry's author could see.
spec fn was_replaced(position: Size, entry: Entry, decisions: [Decision]) -> Bool {
  any earlier in decisions {
    earlier.entry.position() == position and any later in decisions {
      entry.saw(later.entry) and later.force is not :takes_side and later.entry.saw(earlier.entry)
    }
  }
}

spec fn is_against_just_the_losers(decision: Decision, decisions: [Decision]) -> Bool {
  every id: MoveId {
    decision.against.has(id) == goes_against(decision, id, decisions)
  }
}

// Whether a side of this resolution's clash approved or upheld the estimate, and lost.
pub spec fn goes_against(resolution: Decision, estimate: MoveId, decisions: [Decision]) -> Bool {
  resolution.force is :resolves and not resolution.approves_id(estimate) and any side in decisions {
    side.approves_id(estimate) and side.stood_for(resolution.entry, decisions)
  }
}

// Whether this is an officer's approval, made in sight of a resolution against its estimate, and of
// no district officer's answer to that.
pub spec fn is_bound(entry: Entry, decisions: [Decision]) -> Bool {
  entry.signed.by.role is :officer
    and entry.signed.move.act is :approve(approval)
    and any resolution in decisions {
      entry.saw(resolution.entry)
        and resolution.against.has(approval.estimate)
        and every later in decisions {
          not (entry.saw(later.entry) and later.restores(approval.estimate, resolution))
        }
    }
}

spec fn is_as_recorded(record: Record) -> Bool {
  is_work(record.entry)
    and record.entry.signed.move.act is :work(done)
    and record.spent == done.spent
    and record.is_finished == done.is_finished
}

spec fn saw_no_decision(entry: Entry, decisions: [Decision]) -> Bool {
  every decision in decisions { not entry.saw(decision.entry) }
}

spec fn is_as_ruled(ruling: Ruling, records: [Record]) -> Bool {
  is_ruling_on(ruling.entry, ruling.work, ruling.is_ratified)
    and any record in records { record.entry == ruling.work }
}

spec fn is_as_corrected(correction: Correction, records: [Record]) -> Bool {
  is_correction_of(correction.entry, correction.work)
    and correction.spent == corrected_amount(correction.entry)
    and correction.is_finished == says_finished(correction.entry)
    and any record in records { record.entry == correction.work }
}

// ---- How a new ledger compares with the moves that it was made from

pub spec fn Ledger.is_true_to(self, entries: [Entry]) -> Bool {
  @draws_on(entries)
    and @has_request_of(entries)
    and every entry in entries { @accounts_for(entry, entries) }
}

// The ledger makes up no move.
spec fn Ledger.draws_on(self, entries: [Entry]) -> Bool {
  (every quote in @quotes { entries.has(quote.entry) })
    and (every decision in @decisions { entries.has(decision.entry) })
    and (every ruling in @rulings { entries.has(ruling.entry) and entries.has(ruling.work) })
    and (every correction in @corrections {
      entries.has(correction.entry) and entries.has(correction.work)
    })
    and every void in @voids { entries.has(void.entry) }
}

spec fn Ledger.has_request_of(self, entries: [Entry]) -> Bool {
  if entries.first() is some(first) {
    @request is some(request) and request.signed.by.clinic == first.signed.by.clinic
  } else {
    @request is none
  }
}

// The ledger drops no estimate or decision, unless it's void.
spec fn Ledger.accounts_for(self, entry: Entry, entries: [Entry]) -> Bool {
  (if is_estimate(entry) {
    any quote in @quotes { quote.entry == entry }
  })
    and @has_decision(entry) == (is_entitled_decision(entry, entries) and not @has_void(entry))
    and if is_sound_decision(entry, entries) and @has_void(entry) { @bars(entry) }
}

pub spec fn Ledger.has_void(self, entry: Entry) -> Bool {
  any void in @voids { void.entry == entry }
}

pub spec fn Ledger.has_decision(self, entry: Entry) -> Bool {
  any decision in @decisions { decision.entry == entry }
}

// Whether this move's author had seen a cancellation, or was bound by a resolution.
spec fn Ledger.bars(self, entry: Entry) -> Bool {
  is_bound(entry, @decisions)
    or any decision in @decisions { entry.saw(decision.entry) and decision.outcome is :cancelled }
}

// The ledger drops no correction by someone who may make it.
pub spec fn Ledger.has_corrections_in(self, entries: [Entry]) -> Bool {
  every entry in entries {
    every work in entries {
      if is_correction_of(entry, work) { @has_correction(entry, work) }
    }
  }
}

pub spec fn Ledger.has_correction(self, entry: Entry, work: Entry) -> Bool {
  any correction in @corrections { correction.entry == entry and correction.work == work }
}

// The ledger drops no ruling on urgent work by someone who may make it.
pub spec fn Ledger.has_urgent_rulings_in(self, entries: [Entry]) -> Bool {
  every entry in entries { @has_urgent_ruling(entry, @records) }
}

// If this move rules on an urgent one of these records, the ledger has that ruling.
spec fn Ledger.has_urgent_ruling(self, entry: Entry, records: [Record]) -> Bool {
  every record in records {
    if record.is_urgent() and is_any_ruling_on(entry, record.entry) {
      any ruling in @rulings { ruling.entry == entry and ruling.work == record.entry }
    }
  }
}

// ---- What judging one more move does

// Every decision, record and ruling comes before this position.
spec fn Ledger.precedes(self, position: Int) -> Bool {
  (every decision in @decisions { decision.entry.position() < position })
    and (every record in @records { record.entry.position() < position })
    and every ruling in @rulings { ruling.entry.position() < position }
}

// The ledger has gained nothing but this entry, and has lost nothing.
spec fn Ledger.follows(self, before: Ledger, entry: Entry) -> Bool {
  before.quotes.is_prefix_of(@quotes)
    and before.decisions.is_prefix_of(@decisions)
    and (every quote in @quotes { before.quotes.has(quote) or quote.entry == entry })
    and (every decision in @decisions { before.decisions.has(decision) or decision.entry == entry })
    and if is_estimate(entry) {
      any quote in @quotes { quote.entry == entry }
    }
}

// The ledger has kept its corrections, and has gained this entry if it corrects any of its records.
spec fn Ledger.gains_corrections(self, before: Ledger, entry: Entry) -> Bool {
  before.corrections.is_prefix_of(@corrections)
    and (every correction in @corrections {
      before.corrections.has(correction) or correction.entry == entry
    })
    and if before.has_distinct_records() {
      every record in before.records {
        if is_correction_of(entry, record.entry) { @has_correction(entry, record.entry) }
      }
    }
}

// The ledger has kept its rulings and records, and has gained this entry if it rules on urgent
// work.
spec fn Ledger.gains_rulings(self, before: Ledger, entry: Entry) -> Bool {
  before.rulings.is_prefix_of(@rulings)
    and (every record in @records { before.records.has(record) or record.entry == entry })
    and if before.has_distinct_records() { @has_urgent_ruling(entry, before.records) }
}

spec fn Ledger.has_distinct_records(self) -> Bool {
  every ours in @records {
    every theirs in @records {
      if ours.entry.id == theirs.entry.id { ours.entry == theirs.entry }
    }
  }
}

// The ledger has the same clinic's request as before, or else gains this entry if it's a request.
spec fn Ledger.keeps_request(self, before: Ledger, entry: Entry) -> Bool {
  if before.request is some(was) {
    @request is some(now) and now.signed.by.clinic == was.signed.by.clinic
  } else if entry.signed.move.act is :request(_) {
    @request == entry
  }
}

spec fn Ledger.may_decide(self, entry: Entry) -> Bool {
  entry.signed.move.act is :approve(_) | :reject(_) | :cancel(_) | :resolve(_)
    and @allows(entry.signed.by, entry.signed.move.act)
}

// Whether this is a rejection, a cancellation or the approval of a seen estimate, by someone who
// may make it.
spec fn Ledger.is_sound(self, entry: Entry) -> Bool {
  @may_decide(entry)
    and entry.signed.move.act is not :resolve(_)
    and if entry.signed.move.act is :approve(approval) {
      any quote in @quotes {
        quote.entry.id == approval.estimate and entry.saw(quote.entry)
      }
    }
}

// ---- What a ledger's work comes to

// Each record is there, with its present figures.
pub spec fn Ledger.is_assessed_by(self, assessed: [Assessed]) -> Bool {
  assessed.size == @records.size
    and every at, item in assessed { is_present(item.work, @records[at], @corrections) }
}
