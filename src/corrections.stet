// Corrections to records of work. A record is never rewritten, so its present figures are worked
// out from the corrections that stand.
import ./history { Entry }
import ./moves { Kwacha }

pub data Correction { entry: Entry, work: Entry, spent: Kwacha, is_finished: Bool }
