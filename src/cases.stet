// The routes that show cases, and give devices their moves.
part proofs/cases

import error
import json { Json }
import server/http { Request, Response, SignedIn }
import server/verbs { Verbs }
import ./access { Viewer }
import ./moves { Move, MoveId }
import ./people { Name, Person }
import ./report { MoveView, Need, Report, Status, Totals }
import ./state { database, State }

pub fn add_routes(edit router: http.Router<Text>) {
  router.read("GET /cases", list)
  router.read("GET /cases/:id", show)
  router.read("GET /cases/:id/moves", download)
}

fn show(caller: SignedIn<Text>, request: Request, id: MoveId) -> Report {
  database.read(request, state => report_for(state, access.viewer_for(state, caller), id))
}

pub fn report_for(state: State, viewer: Viewer, id: MoveId) -> Report {
  stored = viewer.moves_of(state, id)
  if stored.is_empty() { fail error.not_found() }
  Report(id, stored)
}

pub data StoredMove { id: MoveId, move: Move, by: Person }
pub data StoredMoves is Json { moves: List<StoredMove> }

// The JSON is written inside the read, where a very large case can go past the limit on CPU time.
fn download(caller: SignedIn<Text>, request: Request, id: MoveId) -> Response {
  database.read(request, state => {
    http.json_of(200, moves_for(state, access.viewer_for(state, caller), id))
  })
}

pub fn moves_for(state: State, viewer: Viewer, id: MoveId) -> StoredMoves {
  stored = viewer.moves_of(state, id)
  if stored.is_empty() { fail error.not_found() }
  StoredMoves {
    moves: stored.map(((move_id, signed)) => StoredMove {
      id: move_id,
      move: signed.move,
      by: signed.by,
    }),
  }
}

pub type PageSize = Int where 1 <= it <= 200

pub data Wanted is http.Query {
  status: Status?,
  needs: Need?,
  clinic: Name?,
  after: MoveId?,
  limit: PageSize = 50,
}

fn Wanted.matches(self, report: Report) -> Bool {
  (@status is none or @status == report.status)
    and (@clinic is none or @clinic == report.clinic)
    and (if @needs is some(need) { report.needs.has(need) } else { true })
}

pub data Summary {
  id: MoveId,
  status: Status,
  needs: List<Need>,
  clinic: Name?,
  request: MoveView?,
  is_finished: Bool,
  spending: Totals,
  latest: List<MoveId>,
}

pub data Page { cases: List<Summary>, next: MoveId? }
Page is Json { writes_null = true }

// Each case is rebuilt to see if it matches, so a page ends early once it has read this many moves.
const moves_read_per_page = 10_000

fn list(caller: SignedIn<Text>, request: Request, wanted: Wanted) -> Page {
  database.read(request, state => {
    page_of_cases(state, access.viewer_for(state, caller), wanted)
  })
}

pub fn page_of_cases(state: State, viewer: Viewer, wanted: Wanted) -> Page {
  var cases = List<Summary>(), last = wanted.after, moves_read = 0
  while viewer.case_after(state, last else "") is some(id) {
    if cases.size == wanted.limit or moves_read >= moves_read_per_page {
      return Page { cases, next: last }
    }

    stored = viewer.moves_of(state, id)
    report = Report(id, stored)
    if wanted.matches(report) { cases.push(summary_of(report)) }
    moves_read += stored.size
    last = id
  }

  Page { cases, next: none }
}

fn summary_of(report: Report) -> Summary {
  claim result.id == report.id and result.status == report.status
  claim result.needs == report.needs and result.spending == report.spending

  Report { id, status, needs, clinic, request, is_finished, spending, latest, .. } = report
  Summary { id, status, needs, clinic, request, is_finished, spending, latest }
}
