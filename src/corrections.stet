// Corrections to records of work. A record is never rewritten, so its present figures are worked
// out from the corrections that stand.
import ./history { Entry }
import ./moves { Kwacha }
import ./records { Record, Work }

pub data Correction { entry: Entry, work: Entry, spent: Kwacha, is_finished: Bool }

// A technician doesn't get the last word over a district officer.
fn Correction.replaces(self, other: Correction) -> Bool {
  @entry.saw(other.entry)
    and (@entry.signed.by.role is :district_officer or other.entry.signed.by.role is :technician)
}

fn Correction.is_replaced_in(self, on_work: [Correction]) -> Bool {
  on_work.find_last_where(other => other.replaces(self)) is not none
}

// The record, with its present figures.
pub fn corrected(record: Record, corrections: [Correction]) -> Work {
  claim is_present(result, record, corrections)

  current = standing_on(record.entry, corrections)
  lowest = current.min_by(correction => correction.spent) else return Work {
    record,
    spent: record.spent,
    is_finished: record.is_finished,
    is_withdrawn: false,
  }

  is_finished = current.all(correction => correction.is_finished)
  Work {
    record,
    spent: lowest.spent,
    is_finished,
    is_withdrawn: lowest.spent == 0 and not is_finished,
  }
}

// Whether the viewer could see this record at its present amount or more. It's never above what it
// first said, so only a correction can have shown them less.
pub fn saw_in_full(viewer: Entry, work: Work, on_work: [Correction]) -> Bool {
  proved require every correction in on_work { correction.is_on(work.record.entry) }
  claim result == left_at_least(viewer, work.record.entry, work.spent, on_work)

  // This runs for each approval, so it stops at the first lower correction that stood.
  known = on_work.filter(correction => viewer.saw(correction.entry))
  known.all(correction => correction.spent >= work.spent or correction.is_replaced_in(known))
}

pub fn corrections_on(work: Entry, corrections: [Correction]) -> List<Correction> {
  corrections.filter(correction => correction.work.position() == work.position())
}

fn standing_on(work: Entry, corrections: [Correction]) -> List<Correction> {
  claim every correction in result { corrections.has(correction) }
  claim every correction in corrections {
    result.has(correction) == correction.stands_on(work, corrections)
  }

  on_work = corrections_on(work, corrections)
  on_work.filter(correction => not correction.is_replaced_in(on_work))
}

pub spec fn Correction.is_on(self, work: Entry) -> Bool { @work.position() == work.position() }

pub spec fn Correction.stands_on(self, work: Entry, corrections: [Correction]) -> Bool {
  @is_on(work) and every later in corrections { not (later.is_on(work) and later.replaces(self)) }
}

// Whether `present` is this record, with the figures that the corrections give it.
pub spec fn is_present(present: Work, made: Record, corrections: [Correction]) -> Bool {
  work = made.entry
  present.record == made
    and if any correction in corrections { correction.stands_on(work, corrections) } {
      (any correction in corrections {
        correction.stands_on(work, corrections) and present.spent == correction.spent
      })
        and (every correction in corrections {
          if correction.stands_on(work, corrections) { present.spent <= correction.spent }
        })
        and present.is_finished == (every correction in corrections {
          if correction.stands_on(work, corrections) { correction.is_finished }
        })
        and present.is_withdrawn == (present.spent == 0 and not present.is_finished)
    } else {
      present.spent == made.spent
        and present.is_finished == made.is_finished
        and not present.is_withdrawn
    }
}

// Whether each correction that stood for this viewer left the record at this much or more.
pub spec fn left_at_least(
  viewer: Entry,
  work: Entry,
  amount: Int,
  corrections: [Correction],
) -> Bool {
  every correction in corrections {
    if viewer.saw(correction.entry) and correction.is_on(work) and correction.spent < amount {
      any later in corrections {
        viewer.saw(later.entry) and later.is_on(work) and later.replaces(correction)
      }
    }
  }
}
