// Shows that two servers with the same moves for a district give the same receipts.
part of uploads

pub proof fn same_receipts(
  first: State,
  second: State,
  viewer: Viewer,
  batch: [Move],
  are_new: [Bool],
) {
  require first.has_same_moves(second, viewer.district())
  require receipts_for(first, viewer, batch, are_new) returns _,
    receipts_for(second, viewer, batch, are_new) returns _
  claim identical(
    receipts_for(first, viewer, batch, are_new),
    receipts_for(second, viewer, batch, are_new),
  )

  prove every case in cases_of(batch) {
    if held_ids(first, viewer, case) returns ours {
      if held_ids(second, viewer, case) returns theirs { identical(ours, theirs) }
    }
  } by {
    if viewer.moves_of(first, case) returns _ {
      if viewer.moves_of(second, case) returns _ { viewer.reads_alike(first, second, case) }
    }
  }
}
