// The stored data, and the rules that it follows. Rows are kept in memory, and each change is
// synced to a log on disk before its response is sent.

import server/private_rows { Private }
import server/saved_state { Tx }
import server/store
import ./byte_totals { add_size, bytes_saved_by, SizeDigit }
import ./moves { Signed }
import ./notes { has_plain_note }
import ./people { Person }
import ./quotas { max_bytes_by_author }

// The lowest of the members' roles that may manage accounts. None gives any say in a case.
pub const admin_role = 1

// A district, a case and a move's id. Nothing records when a move arrived.
pub type MoveKey = (Text, Text, Text)

pub fn key_of(signed: Signed) -> MoveKey {
  (signed.by.district, signed.move.case_id(), signed.move.id())
}

// Each key begins with the district, so that no quota can count another district's moves.
pub data MoveIndexes {
  author: store.Index<(Text, Text)>,
  author_in_case: store.Index<(Text, Text, Text)>,
  size_digit: store.Index<SizeDigit>,
}

MoveIndexes is store.Indexes<MoveKey, Private<Signed>> {
  fn add_keys(edit self, key: MoveKey, stored: Private<Signed>) {
    move = stored.read_for_index(@author).move
    @author.add((key.0, move.author))
    @author_in_case.add((key.0, move.author, key.1))
    add_size(edit @size_digit, key.0, move.author, move.byte_count())
  }
}

// Only moves are stored, and cases are rebuilt from them. A move's owner is its district.
pub type State {
  pub people: store.Table<Text, Person> = store.Table(),  // by member id
  pub moves: store.Table<MoveKey, Private<Signed>, store.InMemory, MoveIndexes> = store.Table(),
}

pub State is store.Tables

pub spec fn State.has_same_moves(self, other: State, district: Str) -> Bool {
  every key: MoveKey {
    if key.0 == district { identical(@moves.row(key), other.moves.row(key)) }
  }
}

// The second half follows from the first, but the prover only follows a count through edits.
pub spec fn State.looks_like(self, other: State, district: Str) -> Bool {
  @has_same_moves(other, district) and every case: Text {
    @moves.count_in(:under((district, case))) == other.moves.count_in(:under((district, case)))
  }
}

pub const database = saved_state.Database<State>.new()

pub State is saved_state.Stored {
  keeps_members = true

  // This runs after every change. If a rule is broken, nothing is saved.
  fn rules(before: State, after: State, edit tx: Tx) {
    // A new table won't compile until it's listed here.
    State { people, moves } = after

    posts_are_fixed = people.all_old_rows(before.people, _ => false)
    kept_posts_are_fixed = tx.keeps_rule("a post is never changed or removed", posts_are_fixed)
    proved require kept_posts_are_fixed

    by_admin = people.all_changes(before.people, (_, _, _) => tx.role >= admin_role)
    kept_by_admin = tx.keeps_rule("only an admin gives someone a post", by_admin)
    proved require kept_by_admin

    moves_are_fixed = moves.all_old_rows(before.moves, _ => false)
    kept_moves_are_fixed = tx.keeps_rule("a move is never changed or removed", moves_are_fixed)
    proved require kept_moves_are_fixed

    by_signer = moves.all_changes(before.moves, (key, _, row) => {
      row is some(stored)
        and people.get(tx.user_id) is some(author)
        and is_move_by(author, key, stored)
    })

    kept_by_signer =
      tx.keeps_rule("a move is saved by its author, under their district and its own id", by_signer)
    proved require kept_by_signer

    // Moves that were saved before this rule may break it.
    plain_notes = moves.all_changes(before.moves, (key, _, row) => {
      row is some(stored)
        and stored.read(private_rows.read_as(key.0)) is some(signed)
        and has_plain_note(signed.move)
    })

    kept_plain_notes = tx.keeps_rule("a new note has no control character but newline", plain_notes)
    proved require kept_plain_notes

    // This is only checked. It applies when moves are added, because older data may be past the
    // quota.
    within_quota = moves.size() == before.moves.size()
      or (people.get(tx.user_id) is some(author)
        and bytes_saved_by(after, author) <= max_bytes_by_author)
    tx.guard_rule("no move takes its author past their quota of bytes", within_quota)
  }
}

// Whether this row holds a move of this author's, under their district and its own id.
pub fn is_move_by(author: Person, key: MoveKey, stored: Private<Signed>) -> Bool {
  stored.read(private_rows.read_as(key.0)) is some(signed)
    and signed.by == author
    and key == key_of(signed)
}
