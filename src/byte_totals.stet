// How many bytes each person has saved. That's added up as in a column sum, from how many of their
// moves have each digit in each place of their size, so it reads no move. An index could keep the
// total itself, but a proof can only see into its counts.
part proofs/byte_totals

import server/store
import ./people { Person }
import ./state { State }

// A move's size is indexed as up to three digits in this base. The largest has about 38,000 bytes.
const base = 40
pub type MoveSize = Int where 0 <= it < base * base * base

// A district, an author, a place and its digit.
pub type SizeDigit = (Text, Text, Int, Int)

pub fn add_size(edit digits: store.Index<SizeDigit>, district: Str, author: Str, size: MoveSize) {
  digits.add((district, author, 1, size % base))
  if size >= base { digits.add((district, author, base, size / base % base)) }
  if size >= base * base {
    digits.add((district, author, base * base, size / (base * base)))
  }
}

// The total for all of this person's moves, including those that are void or held.
pub fn bytes_saved_by(state: State, author: Person) -> Int {
  column_total(state, author, 1)
    + column_total(state, author, base)
    + column_total(state, author, base * base)
}

fn column_total(state: State, author: Person, place: Int) -> Int {
  claim result == place * digit_sum(state, author, place, below: base)

  var total = 0
  for digit in 1..base {
    invariant total == digit_sum(state, author, place, below: digit)

    total += digit
      * state.moves.count_by(it => it.size_digit, (author.district, author.name, place, digit))
  }

  place * total
}
