// Who is asking, and what they may see.
import error
import server/http
import ./people { Person }
import ./state { State }

// An admin has no post, and so has no part in any case.
pub fn person(state: State, caller: http.SignedIn<Text>) -> Person {
  state.people.get(caller.id)
    else fail error.forbidden("This account has no post.", code: "no_post")
}
