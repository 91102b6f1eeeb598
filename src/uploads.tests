import random
import ./people { Name }
import ./story { cancel, other_nurse, Story }

// Returns the code of the batch's refusal, if there's one. The store would then discard its edits.
fn try_upload(edit state: State, name: Name, batch: [Move]) -> Text? {
  var after = copy state
  after.people.put(name, Person { ..other_nurse, name })
  _ = accept(edit after, name, batch) catch refusal { return "{refusal.code}" }
  state = after
  none
}

test "however others crowd a case, everyone's first ten moves on it get in" (seed: u32) {
  var rng = random.new(seed), state = State {}, made = [0; 30]
  case = Story().case
  for _ in 0..60 {
    // Six people send large batches, and the rest send a few moves at a time.
    is_crowding = rng.chance(0.6)
    who = if is_crowding { rng.below(6) } else { 6 + rng.below(24) }
    count = 1 + rng.below(if is_crowding { 50 } else { 10 })
    author: Name = "person-{who}"
    batch = List.filled_by(count, i => Move {
      author,
      case,
      seen: [],
      signed_at: made[who] + i,
      act: cancel,
    })

    refused = try_upload(edit state, author, batch)
    if made[who] + count <= 10 { expect refused is none }
    if refused is none { made[who] += count }
  }
}
