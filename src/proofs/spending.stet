// Lemmas for the limits on covered spending. No covered record of a group had seen the group's
// last, so that one was tested against all the rest.
part of spending

proof fn last_record_bounds_estimate(assessed: [Assessed], quote: Quote) {
  require each_record_fits(assessed)
  claim covered_on(quote, assessed) <= quote.amount

  on_quote = assessed.filter(item => covered_amount(item) > 0 and item.cover == :covered(quote))
  if on_quote.max_by(item => item.work.record.entry.position()) is some(last) {
    prove every item in assessed {
      if item.cover == :covered(quote) {
        covered_amount(item) <= charged_unless_later(item, last.work)
      }
    }
  }
}

proof fn last_record_bounds_total(assessed: [Assessed]) {
  require each_record_fits(assessed)
  claim is_within_an_estimate(assessed)

  if assessed
        .filter(item => covered_amount(item) > 0)
        .max_by(item => item.work.record.entry.position())
      is some(last) {
    prove every item in assessed {
      covered_amount(item) <= charged_unless_later(item, last.work)
    }
  }
}
