// Shows that two servers with the same moves for a district build the same page, pass by pass.
part of cases

proof fn passes_alike(first: State, second: State, viewer: Viewer, wanted: Wanted, n: Int) {
  require first.has_same_moves(second, viewer.district()), n >= 0
  require page_of_cases.given(first, viewer, wanted).reaches(n),
    page_of_cases.given(second, viewer, wanted).reaches(n)
  decreases n
  claim identical(
    page_of_cases.given(first, viewer, wanted).after(n).cases,
    page_of_cases.given(second, viewer, wanted).after(n).cases,
  )
    and page_of_cases.given(first, viewer, wanted).after(n).last
      == page_of_cases.given(second, viewer, wanted).after(n).last
    and page_of_cases.given(first, viewer, wanted).after(n).moves_read
      == page_of_cases.given(second, viewer, wanted).after(n).moves_read

  if n > 0 {
    passes_alike(first, second, viewer, wanted, n - 1)
    spec last = page_of_cases.given(first, viewer, wanted).after(n - 1).last
    viewer.steps_alike(first, second, last else "")
    if viewer.case_after(first, last else "") is some(id) { viewer.reads_alike(first, second, id) }
  }
}

pub proof fn pages_alike(first: State, second: State, viewer: Viewer, wanted: Wanted) {
  require first.has_same_moves(second, viewer.district())
  require page_of_cases(first, viewer, wanted) returns _,
    page_of_cases(second, viewer, wanted) returns _
  claim identical(page_of_cases(first, viewer, wanted), page_of_cases(second, viewer, wanted))

  spec n = min(
    page_of_cases.given(first, viewer, wanted).passes(),
    page_of_cases.given(second, viewer, wanted).passes(),
  )
  passes_alike(first, second, viewer, wanted, n)
  spec last = page_of_cases.given(first, viewer, wanted).after(n).last
  viewer.steps_alike(first, second, last else "")
  if viewer.case_after(first, last else "") is some(id) {
    if viewer.moves_of(first, id) returns _ {
      if viewer.moves_of(second, id) returns _ { viewer.reads_alike(first, second, id) }
    }
  }
}
