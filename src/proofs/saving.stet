// Shows that two servers with the same moves for a district answer its uploads alike.
part of saving

import ../privacy { Accepted, after_upload, end_alike, Outcome }
import ../quotas { same_counts }

fn refusal_of(state: State, signed: Signed) -> error.Error? {
  claim (result is not none)
    == (state.moves.row(key_of(signed)) is none and is_at_limit(state, signed))

  key = key_of(signed)
  if not state.moves.has(key) {
    check_room(state, signed, case: key.1) catch refusal { return refusal }
  }

  none
}

proof fn same_refusal(first: State, second: State, signed: Signed) {
  require first.looks_like(second, signed.by.district), key_of(signed) returns _
  claim if refusal_of(first, signed) returns ours {
    if refusal_of(second, signed) returns theirs { identical(ours, theirs) }
  }

  same_counts(first, second, signed.by, key_of(signed).1)
}

// After `n` moves of a batch, both have given the same answers, and still look alike.
proof fn same_saves(first: State, second: State, arrivals: [Signed], by: Person, n: Int) {
  require first.looks_like(second, by.district), n >= 0
  require every signed in arrivals { signed.by == by }
  require save_all.given(first, arrivals).reaches(n), save_all.given(second, arrivals).reaches(n)
  decreases n
  claim save_all.given(first, arrivals)
    .after(n).state
    .looks_like(save_all.given(second, arrivals).after(n).state, by.district)
  claim save_all.given(first, arrivals).after(n).are_new
    == save_all.given(second, arrivals).after(n).are_new

  if n > 0 { same_saves(first, second, arrivals, by, n - 1) }
}

fn after_batch(before: State, arrivals: [Signed]) -> Outcome<Accepted> {
  var state = copy before
  are_new = save_all(edit state, arrivals) catch refusal { return :refused(refusal) }
  :replied(Accepted { state, are_new })
}

// So they agree on the move at which either stops.
proof fn same_batch(first: State, second: State, arrivals: [Signed], by: Person) {
  require first.looks_like(second, by.district)
  require every signed in arrivals { signed.by == by }
  require after_batch(first, arrivals) returns _, after_batch(second, arrivals) returns _
  claim end_alike(after_batch(first, arrivals), after_batch(second, arrivals), by.district)

  spec n = min(save_all.given(first, arrivals).passes(), save_all.given(second, arrivals).passes())
  same_saves(first, second, arrivals, by, n)
  spec ours = save_all.given(first, arrivals).after(n).state
  spec theirs = save_all.given(second, arrivals).after(n).state
  if n < arrivals.size {
    same_refusal(ours, theirs, arrivals[n])
    prove if save_all.given(first, arrivals).passes() == n {
      refusal_of(ours, arrivals[n]) is not none
    }

    prove if save_all.given(second, arrivals).passes() == n {
      refusal_of(theirs, arrivals[n]) is not none
    }

    prove after_batch(first, arrivals) is :refused(refusal)
      and identical(refusal_of(ours, arrivals[n]), some(refusal))
    prove after_batch(second, arrivals) is :refused(refusal)
      and identical(refusal_of(theirs, arrivals[n]), some(refusal))
  }
}

pub proof fn same_uploads(first: State, second: State, member_id: Str, by: Person, batch: [Move]) {
  require first.people.row(member_id) == by, second.people.row(member_id) == by
  require first.looks_like(second, by.district)
  require after_upload(first, member_id, batch) returns _,
    after_upload(second, member_id, batch) returns _
  claim end_alike(
    after_upload(first, member_id, batch),
    after_upload(second, member_id, batch),
    by.district,
  )

  prove first_bad_note(first, by, batch) == first_bad_note(second, by, batch)

  if first_bad_note(first, by, batch) is none and sign_all(batch, by) returns arrivals {
    same_batch(first, second, arrivals, by)
  }
}
