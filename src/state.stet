// The stored data, and the rules that it follows. Rows are kept in memory, and each change is
// synced to a log on disk before its response is sent.
import server/saved_state { Tx }
import server/store
import ./people { Person }

// The members' role that may manage accounts. It gives no say in any case.
pub const admin_role = 1

pub type State {
  pub people: store.Table<Text, Person> = store.Table(),  // by member id
}

pub State is store.Tables

pub const database = saved_state.Database<State>.new()

pub State is saved_state.Stored {
  keeps_members = true

  // This runs after every change. If a rule is broken, nothing is saved.
  fn rules(before: State, after: State, edit tx: Tx) {
    // A new table won't compile until it's listed here.
    State { people } = after

    posts_are_fixed = people.all_old_rows(before.people, _ => false)
    tx.guard_rule("a post is never changed or removed", posts_are_fixed)

    by_admin = people.all_changes(before.people, (_, _, _) => tx.role >= admin_role)
    tx.guard_rule("only an admin gives someone a post", by_admin)
  }
}
