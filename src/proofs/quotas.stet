// Shows that the quotas count the same on two servers that have the same moves for a district.
part of quotas

import ../byte_totals { same_size, same_total }

pub proof fn same_counts(first: State, second: State, by: Person, case: Text) {
  require first.has_same_moves(second, by.district)
  claim own_rows(first, by).size() == own_rows(second, by).size()
  claim own_rows_in_case(first, by, case).size() == own_rows_in_case(second, by, case).size()
  claim bytes_saved_by(first, by) == bytes_saved_by(second, by)

  same_size(own_rows(first, by), own_rows(second, by))
  same_size(own_rows_in_case(first, by, case), own_rows_in_case(second, by, case))
  same_total(first, second, by)
}
