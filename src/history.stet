// Puts a case's moves in an order where each follows all that its author had seen, and holds back
// those that can't be placed yet.
import ./moves { Move, MoveId, Signed }

// A move in its place in a history. `seen` has a flag for each move that was placed before it.
pub type Placed { pub readonly id: MoveId, pub readonly signed: Signed, seen: List<Bool> }

// Everything that's worked out from a move holds on to it, so it's shared.
pub type Entry = Frozen<Placed>

pub fn Placed.position(self) -> Size { @seen.size }

// Whether this move's author had seen the other, directly or through the moves that they name.
pub fn Placed.saw(self, other: Placed) -> Bool {
  other.position() < @position() and @seen[other.position()]
}

// Whether neither author knew of the other's move.
pub fn Placed.crossed(self, other: Placed) -> Bool {
  @position() != other.position() and not @saw(other) and not other.saw(self)
}

// `missing` has the moves that held ones name, and that nobody has uploaded.
pub data History { entries: List<Entry>, held: List<(MoveId, Signed)>, missing: List<MoveId> }

// Whoever names a case has seen its request.
fn predecessors(move: Move) -> List<MoveId> {
  if move.case is some(request) { move.seen + [request] } else { move.seen }
}

// `stored` has each of a case's moves once. Given in the order of their ids, as the store keeps
// them, the same moves always make the same history.
pub fn History.new(stored: [(MoveId, Signed)]) -> History {
  claim every at, entry in result.entries { entry.position() == at }

  // A move is placed only after every move that it names, and has then seen them.
  claim every entry in result.entries { follows_predecessors(entry, result.entries) }

  // No move is dropped, and none is made up.
  claim every entry in result.entries { stored.has((entry.id, entry.signed)) }
  claim every (id, signed) in stored {
    result.held.has((id, signed)) or any entry in result.entries { entry.id == id }
  }

  var entries = List<Entry>(), placed = Map<MoveId, Entry>()
  for index in placing_order(stored) {
    invariant every key, entry in placed { entry.id == key and entries.has(entry) }

    (id, signed) = stored[index]
    entry = place(id, signed, placed, position: entries.size)
    placed[id] = entry
    entries.push(entry)
  }

  held = stored.filter(((id, _)) => not placed.has(id))
  var missing = Set.of(held.flat_map(((_, signed)) => predecessors(signed.move)))
  for (id, _) in stored { missing.swap_remove(id) }
  History { entries, held, missing: missing.keys().sorted() }
}

spec fn follows_predecessors(entry: Entry, entries: [Entry]) -> Bool {
  (every id in entry.signed.move.seen { has_seen(entry, id, entries) })
    and if entry.signed.move.case is some(request) { has_seen(entry, request, entries) }
}

spec fn has_seen(entry: Entry, id: MoveId, entries: [Entry]) -> Bool {
  any earlier in entries { earlier.id == id and entry.saw(earlier) }
}

// Returns the indexes of the moves that can be placed, each after its predecessors (Kahn's sort).
fn placing_order(stored: [(MoveId, Signed)]) -> List<Int> {
  var followers = Map<MoveId, List<Int>>(), awaited = List<Int>(), order = List<Int>()
  for index, (_, signed) in stored {
    earlier = predecessors(signed.move)
    for id in earlier { followers.get_or_insert(id, []).push(index) }
    awaited.push(earlier.size)
    if earlier.is_empty() { order.push(index) }
  }

  var done = 0
  while done < order.size {
    for follower in followers.swap_remove(stored[order[done]].0) else [] {
      awaited[follower] -= 1
      if awaited[follower] == 0 { order.push(follower) }
    }

    done += 1
  }

  order
}

fn place(id: MoveId, signed: Signed, placed: Map<MoveId, Entry>, position: Size) -> Entry {
  claim result.id == id and result.signed == signed and result.position() == position
  claim every earlier_id in predecessors(signed.move) {
    placed.get(earlier_id) is some(other) and result.saw(other)
  }

  var seen = List.filled(position, false)
  for earlier_id in predecessors(signed.move) {
    other = placed.get(earlier_id) else panic("a move is placed after its predecessors")
    seen[other.position()] = true
    for at, was_seen in other.seen { seen[at] = seen[at] or was_seen }
  }

  Frozen.of(Placed { id, signed, seen })
}

// The moves that nobody has seen yet. Naming these says that a device has seen the whole history.
pub fn History.latest(self) -> List<MoveId> {
  @entries.filter(entry => not @entries.any(other => other.saw(entry))).map(entry => entry.id)
}
