// The route by which devices send their moves, and the receipts that they get.
part proofs/uploads

import json { Json }
import server/http { Request, SignedIn }
import server/verbs { Verbs }
import ./access { Viewer }
import ./history { History }
import ./moves { Move, MoveId }
import ./saving { accept }
import ./state { database, State }

const max_moves_in_batch = 200

pub fn add_routes(edit router: http.Router<Text>) {
  router.with(http.Options { max_body: 2_000_000 }, group => group.write("POST /moves", upload))
}

type BatchOfMoves = List<Move> where it.size <= max_moves_in_batch
data Batch is Json { moves: BatchOfMoves }
pub data Receipt { id: MoveId, case: MoveId, is_new: Bool, is_held: Bool }
pub data Receipts is Json { moves: List<Receipt> }

// A batch is saved whole or not at all. It needs no idempotency key, since each move has its id.
fn upload(caller: SignedIn<Text>, request: Request, batch: Batch) -> Receipts {
  are_new = database.change(caller, (state, tx) => accept(edit state, tx.user_id, batch.moves))

  // This is worked out after the change, so that other writers don't wait for it.
  database.read(request, state => {
    receipts_for(state, access.viewer_for(state, caller), batch.moves, are_new)
  })
}

pub fn receipts_for(state: State, viewer: Viewer, batch: [Move], are_new: [Bool]) -> Receipts {
  held = cases_of(batch).map(case => held_ids(state, viewer, case))
  list_receipts(batch, are_new, held: Set.of(held.flat_map(ids => ids)))
}

fn cases_of(batch: [Move]) -> List<MoveId> { Set.of(batch.map(move => move.case_id())).keys() }

fn held_ids(state: State, viewer: Viewer, case: MoveId) -> List<MoveId> {
  History(viewer.moves_of(state, case)).held.map(((id, _)) => id)
}

fn list_receipts(batch: [Move], are_new: [Bool], held: Set<MoveId>) -> Receipts {
  var receipts = List<Receipt>()
  for index, move in batch {
    id = move.id()
    receipts.push(Receipt {
      id,
      case: move.case_id(),
      is_new: are_new[index],
      is_held: held.has(id),
    })
  }

  Receipts { moves: receipts }
}
