// Rebuilds a case. Each move is judged by what its author had seen, and by nothing else, so a move
// that arrives later can't turn a valid one void, or a void one valid.
part terms/ledger, proofs/ledger

import ./corrections { corrected, Correction, is_present, left_at_least }
import ./decisions {
  are_in_order, Decision, Force, is_estimate_overruled, is_replaced, losing_estimates, Outcome,
  outcome_of_resolution, Quote, settled_positions, standing, verdict,
}
import ./history { Entry }
import ./moves { Act, MoveId, WorkCorrection, WorkDone }
import ./people { Person, Role }
import ./promises {
  corrected_amount, is_any_ruling_on, is_correction_of, is_entitled_decision, is_estimate,
  is_ruling_on, is_sound_decision, is_work, says_finished,
}
import ./records { Record, Work }
import ./spending {
  assess, Assessed, charged_work, each_record_fits, heeds_rulings, is_backed,
  is_justified_by_rulings, is_within_an_estimate, is_within_each_estimate, may_be_ruled_on, Ruling,
}

// Why a move has no effect.
pub type Flaw =
  | not_allowed
  | estimate_not_seen
  | already_cancelled
  | estimate_overruled
  | no_clash_seen
  | not_a_side
  | work_not_seen
  | already_covered
  | not_own_work
  | above_record

pub data Void { entry: Entry, flaw: Flaw }

// A case's moves that aren't held, sorted by what each came to.
pub type Ledger {
  pub readonly request: Entry? = none,
  pub readonly quotes: List<Quote> = [],
  pub readonly decisions: List<Decision> = [],
  pub readonly records: List<Record> = [],
  pub readonly rulings: List<Ruling> = [],
  pub readonly corrections: List<Correction> = [],
  pub readonly voids: List<Void> = [],
}
  // Each estimate is a technician's, at the amount that they gave.
  claim every quote in @quotes { is_as_quoted(quote) }

  // Decisions are in the order of their moves, and each has the outcome that its move gives it.
  claim are_in_order(@decisions)
  claim every decision in @decisions { is_as_decided(decision, @decisions) }

  // Whatever is approved, even by a resolution, an officer approved that estimate having seen it.
  claim every decision in @decisions {
    if decision.outcome is :approved(quote) { has_approval(quote, @quotes, @decisions) }
  }

  // Only a resolution that had seen a cancellation can replace it, and never with a rejection.
  claim every decision in @decisions { yields_only_to_resolution(decision, @decisions) }

  // A resolution is a district officer's. It judges every side of its clash, and goes against just
  // the estimates of those that lost.
  claim every decision in @decisions { resolves_only_with_authority(decision) }
  claim every decision in @decisions { spares_no_side(decision, @decisions) }
  claim every decision in @decisions { is_against_just_the_losers(decision, @decisions) }

  // No officer's approval counts if they knew that its estimate was overruled.
  claim every decision in @decisions { not is_bound(decision.entry, @decisions) }

  // Each record is a technician's, with the figures that they first gave.
  claim every record in @records { is_as_recorded(record) }

  // An estimate that a record's author saw as approved really was.
  claim every record in @records {
    if record.verdict_seen is :approved(quote) { has_approval(quote, @quotes, @decisions) }
  }

  // A record is urgent just if its author had seen no decision.
  claim every record in @records {
    record.is_urgent() == saw_no_decision(record.entry, @decisions)
  }

  // Each ruling is a district officer's, on a record that they had seen, and is about no more than
  // the corrections that they had seen left of it.
  claim every ruling in @rulings { is_as_ruled(ruling, @records) }
  claim every ruling in @rulings {
    left_at_least(ruling.entry, ruling.work, ruling.amount, @corrections)
  }

  // Each correction is of a record, by someone who may correct it, with the figures that they gave.
  claim every correction in @corrections { is_as_corrected(correction, @records) }

pub fn Ledger.new(entries: [Entry]) -> Ledger {
  proved require every at, entry in entries { entry.position() == at }
  proved require if entries.first() is some(first) { first.signed.move.act is :request(_) }
  proved require entries.all_distinct(entry => entry.id)

  // No decision, however late, takes away any work.
  claim result.records.map(record => record.entry) == entries.filter(entry => is_work(entry))

  // It makes up no move, and drops no estimate, decision, correction or ruling on urgent work.
  claim result.is_true_to(entries)
  claim result.has_corrections_in(entries)
  claim result.has_urgent_rulings_in(entries)

  var ledger = Ledger {}
  for at, entry in entries {
    invariant ledger.records.map(record => record.entry)
      == entries[..at].filter(other => is_work(other))
    invariant ledger.draws_on(entries[..at])

    // A ruling follows its record, so a later record can't be one that it was about.
    invariant ledger.has_urgent_rulings_in(entries[..at])

    spec before = ledger
    ledger.judge(entry) catch flaw { ledger.voids.push(Void { entry, flaw }) }
    proof accounts_for_one_more(before, ledger, entries, at)
    proof corrects_one_more(before, ledger, entries, at)
    proof rules_on_one_more(before, ledger, entries, at)
  }

  ledger
}

// Enters one move in the ledger, or fails with the reason that it's void.
fn Ledger.judge(edit self, entry: Entry) {
  proved require @precedes(entry.position())
  claim @voids == old @voids
  claim if fails { identical(self, old self) }

  // It gains what this move makes, and nothing else.
  claim @keeps_request(old self, entry)
  claim @follows(old self, entry)
  claim @records.map(record => record.entry)
    == (old @records).map(record => record.entry) + if is_work(entry) { [entry] } else { [] }
  claim every ruling in @rulings { (old @rulings).has(ruling) or ruling.entry == entry }
  claim @gains_rulings(old self, entry)
  claim @gains_corrections(old self, entry)

  // A decision counts unless it's void, and only a cancellation or a resolution voids a sound one.
  claim @has_decision(entry) == (succeeds and (old self).may_decide(entry))
  claim if fails and (old self).is_sound(entry) { @bars(entry) }

  act = entry.signed.move.act
  if not @allows(entry.signed.by, act) { fail Flaw.not_allowed }
  match act {
    :request(_) => @request = entry
    :estimate(estimate) => @quotes.push(Quote { entry, amount: estimate.amount })
    :approve(approval) => @decide(entry, :approved(@quote_seen_by(entry, approval.estimate)))
    :reject(_) => @decide(entry, :rejected)
    :cancel(_) => @decide(entry, :cancelled)
    :resolve(resolution) => @resolve(entry, resolution.uphold)
    :work(done) => @add_work(entry, done)
    :ratify(review) => @add_ruling(entry, review.work, is_ratified: true)
    :decline(review) => @add_ruling(entry, review.work, is_ratified: false)
    :correct(figures) => @add_correction(entry, figures)
  }
}

// A clinic has a say only in its own cases.
fn Ledger.allows(self, by: Person, act: Act) -> Bool {
  is_other_clinic =
    by.role is :clinic and @request is some(request) and request.signed.by.clinic != by.clinic
  may_make(by.role, act) and not is_other_clinic
}

table may_make(role: Role, act: Act) -> Bool {
  :clinic                          | :request(_) or :cancel(_)                => true
  :technician                      | :estimate(_) or :work(_)                 => true
  :officer or :district_officer    | :approve(_) or :reject(_) or :cancel(_)  => true
  :district_officer                | :resolve(_) or :ratify(_) or :decline(_) => true
  :technician or :district_officer | :correct(_)                              => true
  _                                | _                                        => false
}

fn Ledger.decide(edit self, entry: Entry, take outcome: Outcome) {
  proved require @precedes(entry.position())
  proved require is_outcome_of(entry, outcome)
  proved require if outcome is :approved(quote) { @quotes.has(quote) }
  claim if fails { @bars(entry) }

  seen = @decisions_seen_by(entry)
  force: Force = match verdict(seen) {
    :undecided | :approved(_) | :rejected => :replaces
    :clash => :takes_side
    :cancelled => fail Flaw.already_cancelled
  }

  if entry.signed.by.role is :officer
      and outcome is :approved(quote)
      and is_estimate_overruled(quote, seen) {
    fail Flaw.estimate_overruled
  }

  // This replaces no cancellation that hadn't been replaced already.
  prove every decision in @decisions {
    if decision.outcome is :cancelled and force is :replaces and entry.saw(decision.entry) {
      is_replaced(decision, @decisions)
    }
  }

  prove not is_bound(entry, @decisions)
  spec before = @decisions
  @decisions.push(Decision { entry, outcome, force })

  // No earlier signer had seen this decision, so they're all judged as they were.
  proof past_is_fixed(before, @decisions)
}

// A resolution upholds one side of the clash that its signer had seen.
fn Ledger.resolve(edit self, entry: Entry, uphold: MoveId) {
  proved require @precedes(entry.position()) and entry.signed.by.role is :district_officer
  proved require entry.signed.move.act is :resolve(resolution) and resolution.uphold == uphold

  seen = @decisions_seen_by(entry)
  if verdict(seen) is not :clash { fail Flaw.no_clash_seen }
  sides = standing(seen)
  upheld = sides.first_where(side => side.entry.id == uphold) else fail Flaw.not_a_side
  settled = settled_positions(seen, sides, upheld.outcome)
  prove every position in settled { was_replaced(position, entry, @decisions) }
  proof sides_stood(entry, @decisions, seen, sides)
  prove has_cancelled_side(entry, @decisions) == sides.any(side => side.outcome is :cancelled)
  resolution = Decision {
    entry,
    outcome: outcome_of_resolution(sides, upheld.outcome),
    force: :resolves,
    settled: Frozen.of(settled),
    against: Frozen.of(losing_estimates(sides, upheld.outcome)),
  }

  prove is_as_decided(resolution, @decisions)
  prove every id: MoveId {
    resolution.against.has(id) == goes_against(resolution, id, @decisions)
  }

  spec before = @decisions
  @decisions.push(resolution)
  proof past_is_fixed(before, @decisions)
}

// This can't fail, since work that has been done is recorded whatever was decided.
fn Ledger.add_work(edit self, entry: Entry, done: WorkDone) {
  proved require entry.signed.move.act == :work(done) and entry.signed.by.role is :technician

  charged = charged_work(@work_seen_by(entry), @rulings_seen_by(entry))
  @records.push(Record(entry, done, verdict(@decisions_seen_by(entry)), charged))
}

fn Ledger.add_ruling(edit self, entry: Entry, work_id: MoveId, is_ratified: Bool) {
  proved require entry.signed.by.role is :district_officer
  proved require entry.signed.move.act is :ratify(review) | :decline(review)
    and review.work == work_id
  proved require is_ratified == (entry.signed.move.act is :ratify(_))
  claim @gains_rulings(old self, entry)

  seen = @work_seen_by(entry)
  work = seen.first_where(other => other.record.entry.id == work_id) else fail Flaw.work_not_seen
  if not may_be_ruled_on(work, seen, @decisions_seen_by(entry), @rulings_seen_by(entry)) {
    fail Flaw.already_covered
  }

  @rulings.push(Ruling { entry, work: work.record.entry, amount: work.spent, is_ratified })
}

// Further spending is new work, so a correction can't go above what the record first said.
fn Ledger.add_correction(edit self, entry: Entry, figures: WorkCorrection) {
  proved require @precedes(entry.position()) and entry.signed.move.act == :correct(figures)
  proved require entry.signed.by.role is :technician | :district_officer
  claim @gains_corrections(old self, entry)

  record = @records.first_where(other => other.entry.id == figures.work and entry.saw(other.entry))
    else fail Flaw.work_not_seen
  by = entry.signed.by
  if by.role is :technician and by.name != record.entry.signed.by.name { fail Flaw.not_own_work }
  if figures.spent > record.spent { fail Flaw.above_record }
  @corrections.push(Correction {
    entry,
    work: record.entry,
    spent: figures.spent,
    is_finished: figures.is_finished,
  })
}

fn Ledger.quote_seen_by(self, entry: Entry, id: MoveId) -> Quote {
  @quotes.first_where(quote => quote.entry.id == id and entry.saw(quote.entry))
    else fail Flaw.estimate_not_seen
}

fn Ledger.decisions_seen_by(self, entry: Entry) -> List<Decision> {
  @decisions.filter(decision => entry.saw(decision.entry))
}

// The records have the figures that the entry's author could see.
fn Ledger.work_seen_by(self, entry: Entry) -> List<Work> {
  claim every work in result { entry.saw(work.record.entry) and @records.has(work.record) }

  claim every made in @records {
    if entry.saw(made.entry) {
      any work in result { work.record == made }
    }
  }

  claim every work in result {
    left_at_least(entry, work.record.entry, work.spent, @corrections)
  }

  known = @corrections.filter(correction => entry.saw(correction.entry))
  @records.filter_map(record => if entry.saw(record.entry) {
    corrected(record, known)
  } else {
    none
  })
}

fn Ledger.rulings_seen_by(self, entry: Entry) -> List<Ruling> {
  @rulings.filter(ruling => entry.saw(ruling.entry))
}

// Each record, with its present figures and its standing in the whole case.
pub fn Ledger.assessed(self) -> List<Assessed> {
  claim @is_assessed_by(result)
  claim every item in result { (item.cover is :withdrawn) == item.work.is_withdrawn }
  claim every item in result { is_justified_by_rulings(item.cover, item.work, @rulings) }
  claim every item in result { heeds_rulings(item, @rulings) }
  claim every item in result {
    if item.cover is :covered(_) { is_backed(item, @decisions, @corrections) }
  }

  claim each_record_fits(result)
  claim is_within_each_estimate(result) and is_within_an_estimate(result)

  present = @records.map(record => corrected(record, @corrections))
  assess(present, @decisions, @rulings, @corrections)
}
