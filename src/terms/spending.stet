// The terms that the claims in spending.stet use.
part of spending

pub spec fn is_backed(item: Assessed, decisions: [Decision], corrections: [Correction]) -> Bool {
  item.cover is :covered(quote)
    and if item.work.record.is_urgent() {
      is_backed_afterwards(item.work, quote, decisions, corrections)
    } else {
      is_backed_beforehand(item.work, quote, decisions)
    }
}

// Its author had seen an approval of its estimate that wasn't overruled.
pub spec fn is_backed_beforehand(work: Work, quote: Quote, decisions: [Decision]) -> Bool {
  work.record.was_made_under(quote)
    and (any decision in decisions {
      work.record.entry.saw(decision.entry)
        and decision.approves(quote)
        and prevails(decision, decisions)
    })
    and outlasts_rivals(work.record.entry, quote, decisions)
}

// Someone who had seen it in full, and no clash, approved its estimate, and wasn't overruled.
pub spec fn is_backed_afterwards(
  work: Work,
  quote: Quote,
  decisions: [Decision],
  corrections: [Correction],
) -> Bool {
  work.record.is_on(quote) and any decision in decisions {
    decision.entry.saw(work.record.entry)
      and left_at_least(decision.entry, work.record.entry, work.spent, corrections)
      and decision.force is :replaces
      and decision.outcome == :approved(quote)
      and prevails(decision, decisions)
      and outlasts_rivals(decision.entry, quote, decisions)
  }
}

// Any decision that crossed this move, and went against the estimate, lost in a resolution.
pub spec fn outlasts_rivals(entry: Entry, quote: Quote, decisions: [Decision]) -> Bool {
  every decision in decisions {
    (is_replaced(decision, decisions) and is_resolved_against(decision, decisions))
      or not decision.entry.crossed(entry)
      or decision.approves(quote)
  }
}

// A decision went against the work without knowing of it, or each approval that its author had
// seen lost in a resolution.
spec fn is_opposed(work: Work, decisions: [Decision]) -> Bool {
  :approved(quote) = work.record.verdict_seen else return false
  (any decision in decisions {
    decision.entry.crossed(work.record.entry) and not decision.approves(quote)
  })
    or every decision in decisions {
      if work.record.entry.saw(decision.entry) and decision.approves(quote) {
        is_resolved_against(decision, decisions)
      }
    }
}

// A standing that only rulings can give has the rulings that it takes.
pub spec fn is_justified_by_rulings(cover: Cover, work: Work, rulings: [Ruling]) -> Bool {
  match cover {
    :ratified => any ruling in rulings {
      rules_on(ruling, work) and ruling.is_ratified and work.spent <= ruling.amount
    }
    :declined => any ruling in rulings {
      rules_on(ruling, work) and not ruling.is_ratified and work.spent >= ruling.amount
    }
    :disputed(:rulings_disagree) => (any ruling in rulings {
      rules_on(ruling, work) and ruling.is_ratified
    }) and any ruling in rulings { rules_on(ruling, work) and not ruling.is_ratified }
    :disputed(:amount_changed) => any ruling in rulings {
      rules_on(ruling, work) and work.spent != ruling.amount
    }
    else => true
  }
}

// Rulings decide a record's standing if there are any, unless it's withdrawn.
pub spec fn heeds_rulings(item: Assessed, rulings: [Ruling]) -> Bool {
  if any ruling in rulings { rules_on(ruling, item.work) } {
    item.cover is :ratified | :declined | :disputed(_) | :withdrawn
  }
}

spec fn rules_on(ruling: Ruling, work: Work) -> Bool {
  ruling.work.position() == work.record.entry.position()
}

// A covered record fits its estimate, along with all the other spending that counts against it.
pub spec fn each_record_fits(assessed: [Assessed]) -> Bool {
  every item in assessed {
    if covered_amount(item) > 0 {
      item.cover is :covered(quote)
        and assessed.sum(other => charged_unless_later(other, item.work)) <= quote.amount
    }
  }
}

pub spec fn charged_unless_later(item: Assessed, work: Work) -> Int {
  if item.cover is :declined | :withdrawn or item.work.record.entry.saw(work.record.entry) {
    0
  } else {
    item.work.spent
  }
}

// However records crossed, no more is covered under an estimate than it named.
pub spec fn is_within_each_estimate(assessed: [Assessed]) -> Bool {
  every item in assessed {
    if item.cover is :covered(quote) { covered_on(quote, assessed) <= quote.amount }
  }
}

pub spec fn covered_on(quote: Quote, assessed: [Assessed]) -> Int {
  assessed.sum(item => if item.cover == :covered(quote) { covered_amount(item) } else { 0 })
}

// Nor do estimates add up. All that's covered fits the estimate of one record that's covered.
pub spec fn is_within_an_estimate(assessed: [Assessed]) -> Bool {
  total = assessed.sum(item => covered_amount(item))
  total == 0 or any item in assessed { item.cover is :covered(quote) and total <= quote.amount }
}

pub spec fn covered_amount(item: Assessed) -> Int {
  if item.cover is :covered(_) { item.work.spent } else { 0 }
}
