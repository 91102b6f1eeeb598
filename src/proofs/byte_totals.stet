// Shows that a person's total of bytes follows from their district's moves.
part of byte_totals

import server/private_rows { Private }
import ../moves { Signed }
import ../state { MoveKey }

spec fn rows_with_digit(
  state: State,
  author: Person,
  place: Int,
  digit: Int,
) -> SpecMap<MoveKey, Private<Signed>> {
  state.moves.rows_with(it => it.size_digit, (author.district, author.name, place, digit))
}

// The sum of the smaller digits in one place of this person's moves' sizes. The store counts only
// up to 2^50 rows.
spec fn digit_sum(state: State, author: Person, place: Int, below: Size) -> Int {
  decreases below

  if below <= 1 { return 0 }
  digit = below - 1
  digit_sum(state, author, place, digit)
    + digit * min(rows_with_digit(state, author, place, digit).size(), 1 << 50)
}

pub proof fn same_size(
  ours: SpecMap<MoveKey, Private<Signed>>,
  theirs: SpecMap<MoveKey, Private<Signed>>,
) {
  require every key: MoveKey { ours.has(key) == theirs.has(key) }
  claim ours.size() == theirs.size()
}

proof fn same_digit_sum(first: State, second: State, author: Person, place: Int, below: Size) {
  require first.has_same_moves(second, author.district)
  decreases below
  claim digit_sum(first, author, place, below) == digit_sum(second, author, place, below)

  if below > 1 {
    same_digit_sum(first, second, author, place, below - 1)
    same_size(
      rows_with_digit(first, author, place, below - 1),
      rows_with_digit(second, author, place, below - 1),
    )
  }
}

pub proof fn same_total(first: State, second: State, author: Person) {
  require first.has_same_moves(second, author.district)
  claim bytes_saved_by(first, author) == bytes_saved_by(second, author)

  same_digit_sum(first, second, author, 1, base)            // the units
  same_digit_sum(first, second, author, base, base)         // the middle column
  same_digit_sum(first, second, author, base * base, base)  // the highest
}
