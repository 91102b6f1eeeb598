// What recording one more move does to a ledger.
part of ledger

// The ledger has gained nothing but this entry, and has lost nothing.
spec fn Ledger.follows(self, before: Ledger, entry: Entry) -> Bool {
  before.quotes.is_prefix_of(@quotes)
    and before.decisions.is_prefix_of(@decisions)
    and (every quote in @quotes { before.quotes.has(quote) or quote.entry == entry })
    and (every decision in @decisions { before.decisions.has(decision) or decision.entry == entry })
    and if is_estimate(entry) {
      any quote in @quotes { quote.entry == entry }
    }
}

spec fn Ledger.may_decide(self, entry: Entry) -> Bool {
  entry.signed.move.act is :approve(_) | :reject(_) | :cancel(_) | :resolve(_)
    and @allows(entry.signed.by, entry.signed.move.act)
}

spec fn Ledger.is_sound(self, entry: Entry) -> Bool {
  @may_decide(entry)
    and entry.signed.move.act is not :resolve(_)
    and if entry.signed.move.act is :approve(approval) {
      any quote in @quotes {
        quote.entry.id == approval.estimate and entry.saw(quote.entry)
      }
    }
}

proof fn accounts_for_one_more(before: Ledger, after: Ledger, entries: [Entry], at: Int) {
  require 0 <= at < entries.size, every i, entry in entries { entry.position() == i }
  require entries[0].signed.move.act is :request(_)
  require before.draws_on(entries[..at]), before.has_request_of(entries[..at])
  require every i in 0..at { before.accounts_for(entries[i], entries) }
  require after.follows(before, entries[at])
  require before.voids.is_prefix_of(after.voids),
    every void in after.voids { before.voids.has(void) or void.entry == entries[at] }
  require after.has_decision(entries[at])
    == (not after.has_void(entries[at]) and before.may_decide(entries[at]))
  require if after.has_void(entries[at]) and before.is_sound(entries[at]) {
    after.has_cancellation_seen_by(entries[at])
  }

  claim every i in 0..=at { after.accounts_for(entries[i], entries) }
}
