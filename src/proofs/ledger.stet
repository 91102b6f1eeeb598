// Lemmas that carry a ledger's claims past one more move.
part of ledger

proof fn accounts_for_one_more(before: Ledger, after: Ledger, entries: [Entry], at: Int) {
  require 0 <= at < entries.size, every i, entry in entries { entry.position() == i }
  require entries[0].signed.move.act is :request(_)
  require before.draws_on(entries[..at]), before.has_request_of(entries[..at])
  require every i in 0..at { before.accounts_for(entries[i], entries) }
  require after.follows(before, entries[at])
  require before.voids.is_prefix_of(after.voids),
    every void in after.voids { before.voids.has(void) or void.entry == entries[at] }
  require after.has_decision(entries[at])
    == (not after.has_void(entries[at]) and before.may_decide(entries[at]))
  require if after.has_void(entries[at]) and before.is_sound(entries[at]) {
    after.bars(entries[at])
  }

  claim every i in 0..=at { after.accounts_for(entries[i], entries) }
}

// No earlier signer had seen the latest decision, so it changes nothing about what they had.
proof fn past_is_fixed(before: [Decision], after: [Decision]) {
  require after.size == before.size + 1, before.is_prefix_of(after), are_in_order(after)
  claim every decision in after {
    every side in after {
      side.stood_for(decision.entry, after) == side.stood_for(decision.entry, before)
    }
  }

  claim every decision in after {
    has_cancelled_side(decision.entry, after) == has_cancelled_side(decision.entry, before)
  }

  claim every decision in after {
    is_bound(decision.entry, after) == is_bound(decision.entry, before)
  }

  claim every decision in after {
    if is_as_decided(decision, before) { is_as_decided(decision, after) }
  }

  claim every decision in after {
    every id: MoveId {
      goes_against(decision, id, after) == goes_against(decision, id, before)
    }
  }
}

proof fn sides_stood(entry: Entry, decisions: [Decision], seen: [Decision], sides: [Decision]) {
  require every decision in seen { decisions.has(decision) and entry.saw(decision.entry) }
  require every decision in decisions {
    if entry.saw(decision.entry) { seen.has(decision) }
  }

  require every side in sides { seen.has(side) }
  require every decision in seen { sides.has(decision) == not is_replaced(decision, seen) }
  claim every side in sides { decisions.has(side) and side.stood_for(entry, decisions) }
  claim every decision in decisions {
    if decision.stood_for(entry, decisions) { sides.has(decision) }
  }
}

proof fn corrects_one_more(before: Ledger, after: Ledger, entries: [Entry], at: Int) {
  require 0 <= at < entries.size, every i, entry in entries { entry.position() == i }
  require entries.all_distinct(entry => entry.id)
  require before.records.map(record => record.entry)
    == entries[..at].filter(entry => is_work(entry))
  require before.has_corrections_in(entries[..at]), after.gains_corrections(before, entries[at])
  claim after.has_corrections_in(entries[..at + 1])

  prove every record in before.records { entries[..at].has(record.entry) }
}

proof fn rules_on_one_more(before: Ledger, after: Ledger, entries: [Entry], at: Int) {
  require 0 <= at < entries.size, every i, entry in entries { entry.position() == i }
  require entries.all_distinct(entry => entry.id)
  require before.records.map(record => record.entry)
    == entries[..at].filter(entry => is_work(entry))
  require before.has_urgent_rulings_in(entries[..at]), after.gains_rulings(before, entries[at])
  claim after.has_urgent_rulings_in(entries[..at + 1])

  prove every record in before.records { entries[..at].has(record.entry) }
}
