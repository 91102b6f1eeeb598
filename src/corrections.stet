// Corrections to records of work. A record is never rewritten, so its present figures are worked
// out from the corrections that stand.
import ./history { Entry }
import ./moves { Kwacha }
import ./spending { Work }

pub data Correction { entry: Entry, work: Entry, spent: Kwacha, is_finished: Bool }

// A technician doesn't get the last word over a district officer.
fn Correction.replaces(self, other: Correction) -> Bool {
  @entry.saw(other.entry)
    and (@entry.signed.by.role is :district_officer or other.entry.signed.by.role is :technician)
}

// The record, with its present figures.
pub fn corrected(work: Work, corrections: [Correction]) -> Work {
  claim is_present(result, work) and result.basis == work.basis

  current = standing_on(work.entry, corrections)
  lowest = current.min_by(correction => correction.spent) else return work
  is_finished = current.all(correction => correction.is_finished)
  Work {
    ..work,
    spent: lowest.spent,
    is_finished,
    is_withdrawn: lowest.spent == 0 and not is_finished,
  }
}

fn standing_on(work: Entry, corrections: [Correction]) -> List<Correction> {
  on_work = corrections.filter(correction => correction.work.position() == work.position())
  on_work.filter(correction => on_work.find_last_where(other => other.replaces(correction)) is none)
}

// Whether `present` is this record at some later figures.
pub spec fn is_present(present: Work, made: Work) -> Bool {
  present.entry == made.entry
    and present.basis.quote() == made.basis.quote()
    and if present.is_withdrawn { present.spent == 0 or made.is_withdrawn }
}
