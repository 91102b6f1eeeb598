// Terms and lemmas for the proofs of `placing_order` and `place`.
part of history

spec fn is_in_causal_order(order: [Int], stored: [(MoveId, Signed)]) -> Bool {
  every at, index in order {
    stored.get(index) is some((_, signed))
      and every id in named_ids(signed.move) { is_among(id, order[..at], stored) }
  }
}

proof fn stays_causal(order: [Int], index: Int, stored: [(MoveId, Signed)]) {
  require is_in_causal_order(order, stored), 0 <= index < stored.size
  require every id in named_ids(stored[index].1.move) { is_among(id, order, stored) }
  claim is_in_causal_order(order + [index], stored)
}

// Whether one of these indexes is that of the move with this id.
spec fn is_among(id: MoveId, indexes: [Int], stored: [(MoveId, Signed)]) -> Bool {
  any index in indexes { stored.get(index)?.0 == id }
}

spec fn times_listed(followers: Map<MoveId, List<Int>>, id: MoveId, index: Int) -> Int {
  if followers.get(id) is some(indexes) { indexes.count_of(index) } else { 0 }
}

spec fn unplaced_count(move: Move, placed: [Int], stored: [(MoveId, Signed)]) -> Int {
  named_ids(move).count(id => not is_among(id, placed, stored))
}

// Placing a move ends one wait for each time that it's named.
proof fn placing_frees(ids: [MoveId], placed: [Int], index: Int, stored: [(MoveId, Signed)]) {
  require 0 <= index < stored.size
  claim ids.count(id => not is_among(id, placed, stored))
    == ids.count(id => not is_among(id, placed + [index], stored))
      + if is_among(stored[index].0, placed, stored) { 0 } else { ids.count_of(stored[index].0) }
}

// Having seen a move is having seen all that its author had.
pub spec fn is_transitive(entries: [Entry]) -> Bool {
  every late in entries {
    every middle in entries {
      every early in entries {
        if late.saw(middle) and middle.saw(early) { late.saw(early) }
      }
    }
  }
}

pub proof fn seeing_is_transitive(entries: [Entry]) {
  require every at, entry in entries { entry.position() == at }
  require every entry in entries { saw_just_what_it_names(entry, entries) }
  claim is_transitive(entries)

  prove every late in entries {
    every middle in entries {
      every early in entries {
        if late.saw(middle) and middle.saw(early) { late.saw(early) }
      }
    }
  } by {
    sees_through(late, middle, early, entries)
  }
}

proof fn sees_through(late: Entry, middle: Entry, early: Entry, entries: [Entry]) {
  require every at, entry in entries { entry.position() == at }
  require every entry in entries { saw_just_what_it_names(entry, entries) }
  require entries.has(late), entries.has(middle), entries.has(early)
  decreases late.position()
  claim if late.saw(middle) and middle.saw(early) { late.saw(early) }

  prove every named in entries {
    if named.position() < late.position() and named.saw(middle) and middle.saw(early) {
      named.saw(early)
    }
  } by {
    sees_through(named, middle, early, entries)
  }
}

// Whether naming this move is having seen the one at `position`.
spec fn leads_to(placed: Map<MoveId, Entry>, id: MoveId, position: Int) -> Bool {
  placed.get(id) is some(entry)
    and (entry.position() == position or entry.seen.get(position) == true)
}
