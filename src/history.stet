// Puts a case's moves in an order where each follows all that its author had seen, and holds back
// those that can't be placed yet.
part proofs/history

import ./moves { Move, MoveId, Signed }

// A move in its place in a history. `seen` has a flag for each move that was placed before it.
pub type Placed { pub readonly id: MoveId, pub readonly signed: Signed, seen: List<Bool> }

// Everything that's worked out from a move holds on to it, so it's shared.
pub type Entry = Frozen<Placed>

pub fn Placed.position(self) -> Size { @seen.size }

// Whether this move's author had seen the other, directly or through the moves that they name.
pub fn Placed.saw(self, other: Placed) -> Bool {
  other.position() < @position() and @seen[other.position()]
}

// Whether neither author knew of the other's move.
pub fn Placed.crossed(self, other: Placed) -> Bool {
  @position() != other.position() and not @saw(other) and not other.saw(self)
}

// `missing` has the moves that held ones name, and that nobody has uploaded.
pub data History { entries: List<Entry>, held: List<(MoveId, Signed)>, missing: List<MoveId> }

// Whoever names a case has seen its request.
fn predecessors(move: Move) -> List<MoveId> {
  claim result == named_ids(move)

  if move.case is some(request) { move.seen + [request] } else { move.seen }
}

// `stored` has each of a case's moves once. Given in the order of their ids, as the store keeps
// them, the same moves always make the same history.
pub fn History.new(stored: [(MoveId, Signed)]) -> History {
  proved require has_distinct_ids(stored)
  claim every at, entry in result.entries { entry.position() == at }

  // A move is placed only after every move that it names, and has then seen them.
  claim every entry in result.entries { follows_predecessors(entry, result.entries) }

  claim if result.entries.first() is some(first) { first.signed.move.act is :request(_) }

  // An author had seen the moves that they name, what those moves' authors had seen, and no more.
  claim every entry in result.entries { saw_just_what_it_names(entry, result.entries) }

  // A move is placed once, and is held only while a move that it names isn't placed.
  claim result.entries.all_distinct(entry => entry.id)
  claim every (_, signed) in result.held {
    any id in named_ids(signed.move) {
      every entry in result.entries { entry.id != id }
    }
  }

  // No move is dropped, and none is made up.
  claim every (id, signed) in result.held {
    stored.has((id, signed)) and every entry in result.entries { entry.id != id }
  }

  claim every entry in result.entries { stored.has((entry.id, entry.signed)) }
  claim every (id, signed) in stored {
    result.held.has((id, signed)) or any entry in result.entries { entry.id == id }
  }

  var entries = List<Entry>(), placed = Map<MoveId, Entry>()
  order = placing_order(stored)
  for at, index in order {
    invariant every key, entry in placed { entry.id == key and entries.has(entry) }
    invariant every i, entry in entries { entry.position() == i and placed.get(entry.id) == entry }
    invariant entries.all_distinct(entry => entry.id)
    invariant every entry in entries { follows_predecessors(entry, entries) }
    invariant every entry in entries { saw_just_what_it_names(entry, entries) }
    invariant entries.size == at and every i in 0..at {
      entries[i].id == stored[order[i]].0 and placed.has(entries[i].id)
    }

    (id, signed) = stored[index]
    entry = place(id, signed, placed, position: entries.size)
    placed[id] = entry
    entries.push(entry)
  }

  held = stored.filter(((id, _)) => not placed.has(id))
  var missing = Set.of(held.flat_map(((_, signed)) => predecessors(signed.move)))
  for (id, _) in stored { missing.swap_remove(id) }
  History { entries, held, missing: missing.keys().sorted() }
}

pub spec fn has_distinct_ids(stored: [(MoveId, Signed)]) -> Bool {
  stored.all_distinct(((id, _)) => id)
}

// This is for claims. It stays apart from `predecessors`, so that one slip can't change both.
pub spec fn named_ids(move: Move) -> [MoveId] {
  if move.case is some(request) { move.seen + [request] } else { move.seen }
}

spec fn follows_predecessors(entry: Entry, entries: [Entry]) -> Bool {
  (every id in entry.signed.move.seen { has_seen(entry, id, entries) })
    and if entry.signed.move.case is some(request) { has_seen(entry, request, entries) }
}

spec fn has_seen(entry: Entry, id: MoveId, entries: [Entry]) -> Bool {
  any earlier in entries {
    earlier.id == id and earlier.position() < entry.position() and entry.saw(earlier)
  }
}

pub spec fn saw_just_what_it_names(entry: Entry, entries: [Entry]) -> Bool {
  every other in entries {
    entry.saw(other) == any named in entries {
      named_ids(entry.signed.move).has(named.id)
        and (named.position() == other.position() or named.saw(other))
    }
  }
}

// Returns the indexes of the moves that can be placed, each after its predecessors (Kahn's sort).
fn placing_order(stored: [(MoveId, Signed)]) -> List<Int> {
  claim every index in result { 0 <= index < stored.size }
  claim result.all_distinct(index => index)
  claim is_in_causal_order(result, stored)
  claim every index, (_, signed) in stored {
    result.has(index) == every id in named_ids(signed.move) { is_among(id, result, stored) }
  }

  var followers = Map<MoveId, List<Int>>(), awaited = List<Int>(), order = List<Int>()
  for index, (_, signed) in stored {
    invariant every i in 0..index { awaited[i] == named_ids(stored[i].1.move).size }
    invariant every i in order { 0 <= i < index }
    invariant every i in 0..index { order.has(i) == (awaited[i] == 0) }
    invariant every id: MoveId {
      every i in 0..stored.size {
        times_listed(followers, id, i)
          == if i < index { named_ids(stored[i].1.move).count_of(id) } else { 0 }
      }
    }

    earlier = predecessors(signed.move)
    spec before = followers
    for at, id in earlier {
      invariant every other: MoveId {
        every i in 0..stored.size {
          times_listed(followers, other, i)
            == times_listed(before, other, i)
              + if i == index { earlier[..at].count_of(other) } else { 0 }
        }
      }

      followers.get_or_insert(id, []).push(index)
    }

    awaited.push(earlier.size)
    if earlier.is_empty() { order.push(index) }
  }

  // A move awaits those that it names and that aren't in `order[..done]`, and is in `order` once
  // it awaits none.
  var done = 0
  while done < order.size {
    invariant 0 <= done <= order.size and awaited.size == stored.size
    invariant every i in 0..stored.size { order.has(i) == (awaited[i] == 0) }
    invariant every i in 0..stored.size {
      awaited[i] == unplaced_count(stored[i].1.move, order[..done], stored)
    }

    invariant every id: MoveId {
      every i in 0..stored.size {
        times_listed(followers, id, i)
          == if is_among(id, order[..done], stored) {
            0
          } else {
            named_ids(stored[i].1.move).count_of(id)
          }
      }
    }

    spec placed = order[..done + 1]
    waiting = followers.swap_remove(stored[order[done]].0) else []
    prove every i in 0..stored.size {
      awaited[i] == unplaced_count(stored[i].1.move, placed, stored) + waiting.count_of(i)
    } by {
      placing_frees(named_ids(stored[i].1.move), order[..done], order[done], stored)
    }

    for at, follower in waiting {
      invariant awaited.size == stored.size and placed.is_prefix_of(order)
      invariant every i in order { 0 <= i < stored.size }
      invariant order.all_distinct(i => i)
      invariant every i in 0..stored.size { order.has(i) == (awaited[i] == 0) }
      invariant every i in 0..stored.size {
        awaited[i] == unplaced_count(stored[i].1.move, placed, stored) + waiting[at..].count_of(i)
      }

      awaited[follower] -= 1
      prove if awaited[follower] == 0 {
        every id in named_ids(stored[follower].1.move) { is_among(id, order, stored) }
      } by {
        prove unplaced_count(stored[follower].1.move, placed, stored) == 0
        prove every id in named_ids(stored[follower].1.move) { is_among(id, placed, stored) }
      }

      proof if awaited[follower] == 0 { stays_causal(order, follower, stored) }
      if awaited[follower] == 0 { order.push(follower) }
    }

    done += 1
  }

  order
}

fn place(id: MoveId, signed: Signed, placed: Map<MoveId, Entry>, position: Size) -> Entry {
  proved require every earlier_id in named_ids(signed.move) { placed.has(earlier_id) }
  claim result.id == id and result.signed == signed and result.position() == position
  claim every earlier_id in predecessors(signed.move) {
    placed.get(earlier_id) is some(other) and result.saw(other)
  }

  claim every at in 0..position {
    result.seen[at] == any earlier_id in named_ids(signed.move) { leads_to(placed, earlier_id, at) }
  }

  var seen = List.filled(position, false)
  for done, earlier_id in predecessors(signed.move) {
    invariant every at in 0..position {
      seen[at] == any named in named_ids(signed.move)[..done] { leads_to(placed, named, at) }
    }

    other = placed.get(earlier_id) else panic("a move is placed after its predecessors")
    seen[other.position()] = true
    for at, was_seen in other.seen { seen[at] = seen[at] or was_seen }
  }

  Frozen.of(Placed { id, signed, seen })
}

// The moves that nobody has seen yet. Naming these says that a device has seen the whole history.
pub fn History.latest(self) -> List<MoveId> {
  @entries.filter(entry => not @entries.any(other => other.saw(entry))).map(entry => entry.id)
}
