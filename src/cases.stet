// The routes that show cases.
import error
import server/http { Request, SignedIn }
import server/verbs { Verbs }
import ./access
import ./moves { MoveId }
import ./report { Report }
import ./state { database }

pub fn add_routes(edit router: http.Router<Text>) { router.read("GET /cases/:id", show) }

fn show(caller: SignedIn<Text>, request: Request, id: MoveId) -> Report {
  database.read(request, state => {
    stored = access.viewer_for(state, caller).moves_of(state, id)
    if stored.is_empty() { fail error.not_found() }
    Report(id, stored)
  })
}
