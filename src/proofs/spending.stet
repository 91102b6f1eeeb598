// Lemmas for the limits on covered spending. No covered record of a group had seen the group's
// last, so that one was tested against all the rest.
part of spending

spec fn each_record_fits(assessed: [Assessed]) -> Bool {
  every item in assessed {
    if covered_amount(item) > 0 {
      item.quote is some(quote)
        and assessed.sum(other => covered_unless_later(other, item.work)) <= quote.amount
    }
  }
}

proof fn last_record_bounds_estimate(assessed: [Assessed], quote: Quote) {
  require each_record_fits(assessed)
  claim covered_on(quote, assessed) <= quote.amount

  on_quote = assessed.filter(item => covered_amount(item) > 0 and item.quote == quote)
  if on_quote.max_by(item => item.work.entry.position()) is some(last) {
    prove every item in assessed {
      if item.quote == quote {
        covered_unless_later(item, last.work) == covered_amount(item)
      }
    }
  }
}

proof fn last_record_bounds_total(assessed: [Assessed]) {
  require each_record_fits(assessed)
  claim is_within_an_estimate(assessed)

  if assessed.filter(item => covered_amount(item) > 0).max_by(item => item.work.entry.position())
      is some(last) {
    prove every item in assessed {
      covered_unless_later(item, last.work) == covered_amount(item)
    }
  }
}
