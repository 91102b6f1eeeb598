// Records of work, and whether each was done in good faith. That depends on what its author had
// seen.
import ./decisions { Quote, Verdict }
import ./history { Entry }
import ./moves { Kwacha, WorkDone }

// A record as it was made, which never changes. If its author could see that it was over its
// estimate, `put_over_by` has a flag for each earlier move, set for the records that took the room.
pub data Record {
  entry: Entry,
  spent: Kwacha,
  is_finished: Bool,
  verdict_seen: Verdict,
  put_over_by: Frozen<List<Bool>>?,
}

// A record, with the present figures that its corrections give it.
pub data Work { record: Record, spent: Kwacha, is_finished: Bool, is_withdrawn: Bool }

// `charged` is the work that the author could see counting against the estimate.
pub fn Record.new(entry: Entry, done: WorkDone, verdict_seen: Verdict, charged: [Work]) -> Record {
  is_over = verdict_seen is :approved(quote)
    and done.estimate == quote.entry.id
    and overspends(done.spent, done.spent + charged.sum(work => work.spent), quote)
  Record {
    entry,
    spent: done.spent,
    is_finished: done.is_finished,
    verdict_seen,
    put_over_by: if is_over { Frozen.of(flags_of_spenders(entry, charged)) } else { none },
  }
}

fn flags_of_spenders(entry: Entry, charged: [Work]) -> List<Bool> {
  var flags = List.filled(entry.position(), false)
  for work in charged { flags[work.record.entry.position()] = work.spent > 0 }
  flags
}

// Whether its author went ahead without having seen any decision.
pub fn Record.is_urgent(self) -> Bool { @verdict_seen is :undecided }

pub fn Record.names(self, quote: Quote) -> Bool {
  @entry.signed.move.act is :work(done) and done.estimate == quote.entry.id
}

// An estimate prices the whole repair, so all spending on the case counts against it. A record that
// cost nothing takes nothing from it.
pub fn overspends(spent: Kwacha, total: Int, quote: Quote) -> Bool {
  spent > 0 and total > quote.amount
}

// What an author could see was wrong with their work.
pub type Lapse =
  | no_approval_seen
  | other_estimate
  | saw_rejection
  | saw_cancellation
  | saw_clash
  | over_estimate

pub type Basis = good_faith(Quote) | unauthorized(Lapse)

pub fn basis_of(work: Work, all_work: [Work]) -> Basis {
  // Work is in good faith only on the estimate that it names, and that its author saw approved.
  claim if result is :good_faith(quote) { work.record.was_made_under(quote) }

  match work.record.verdict_seen {
    :undecided => :unauthorized(:no_approval_seen)
    :rejected => :unauthorized(:saw_rejection)
    :cancelled => :unauthorized(:saw_cancellation)
    :clash => :unauthorized(:saw_clash)
    :approved(quote) if not work.record.names(quote) => :unauthorized(:other_estimate)
    :approved(quote) if is_still_over(work, quote, all_work) => :unauthorized(:over_estimate)
    :approved(quote) => :good_faith(quote)
  }
}

// Work that was over its estimate stays so until it fits beside the records that put it over.
fn is_still_over(work: Work, quote: Quote, all_work: [Work]) -> Bool {
  flags = work.record.put_over_by else return false
  others = all_work.sum(other => {
    if flags.get(other.record.entry.position()) == true { other.spent } else { 0 }
  })

  work.spent + others > quote.amount
}

pub spec fn Record.was_made_under(self, quote: Quote) -> Bool {
  @verdict_seen == :approved(quote) and @is_on(quote)
}

// This is for claims. It stays apart from `names`, so that one slip can't change both.
pub spec fn Record.is_on(self, quote: Quote) -> Bool {
  @entry.signed.move.act is :work(done) and done.estimate == quote.entry.id
}
