// These tests break each rule in `State.rules` on purpose. The routes never do, so nothing else
// would notice if a rule were weakened or removed.
import ./cast { nurse, officer }
import ./notes { Note }
import ./story { cancellation_of_size, request_by }

fn request(note: Note) -> Signed { Signed { move: request_by("mercy", note: note), by: nurse } }

// Saves a move whatever the rules and the quotas say, as an older release might have.
pub fn put(edit state: State, signed: Signed) {
  state.moves.put(key_of(signed), Private(signed.by.district, signed))
}

// Returns the name of the rule that `user_id` would break by this edit.
fn broken_rule(user_id: Str, make_edit: fn(edit State)) -> Text? {
  var before = State {}
  before.people.put("grace-id", officer)
  before.people.put("mercy-id", nurse)
  put(edit before, request("No water"))
  var after = copy before, tx = saved_state.fake_tx(user_id, Moment.epoch())
  make_edit(edit after)
  saved_state.run_rules(before, after, edit tx)
  tx.broken_rule.map(broken => "{broken.text()}")
}

test "a post is never changed or removed" {
  rule = "a post is never changed or removed"
  promoted = Person { ..officer, role: :district_officer }
  expect broken_rule("grace-id", state => state.people.put("grace-id", promoted)) == rule
  expect broken_rule("grace-id", state => state.people.remove("grace-id")) == rule
}

test "only an admin gives someone a post" {
  expect broken_rule("grace-id", state => state.people.put("other-id", officer))
    == "only an admin gives someone a post"
}

test "a move is never changed or removed" {
  rule = "a move is never changed or removed"
  key = key_of(request("No water"))
  reworded = Private("dedza", request("Some water"))
  expect broken_rule("mercy-id", state => state.moves.remove(key)) == rule
  expect broken_rule("mercy-id", state => state.moves.put(key, reworded)) == rule
}

test "a move is saved by its author, under their district and its own id" {
  rule = "a move is saved by its author, under their district and its own id"
  leak = request("A leak")
  expect broken_rule("mercy-id", state => put(edit state, leak)) is none
  expect broken_rule("grace-id", state => put(edit state, leak)) == rule

  abroad = Signed { ..leak, by: Person { ..nurse, district: "zomba" } }
  expect broken_rule("mercy-id", state => put(edit state, abroad)) == rule
  (key, owner) = each((key_of(request("A crack")), "dedza"), (key_of(leak), "zomba"))
  expect broken_rule("mercy-id", state => state.moves.put(key, Private(owner, leak))) == rule
}

test "a new note has no control character but newline" {
  expect broken_rule("mercy-id", state => put(edit state, request("a\u{85}")))
    == "a new note has no control character but newline"
}

test "no move takes its author past their quota of bytes" {
  first = request("No water").move
  excess = each(0, 1)
  broken = broken_rule("mercy-id", state => {
    sizes = List.filled(299, 33_400) + [13_400 - first.byte_count() + excess]
    for signed_at, size in sizes {
      move = cancellation_of_size(size, "mercy", first.id(), signed_at)
      put(edit state, Signed { move, by: nurse })
    }
  })

  expect broken
    == if excess == 0 { none } else { some("no move takes its author past their quota of bytes") }
}
