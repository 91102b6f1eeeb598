import ./story { estimate, Story, technician }

fn History.mark(self, id: MoveId) -> Mark {
  @entries.first_where(entry => entry.mark.id == id)?.mark else panic("it isn't placed")
}

test "seeing a move is seeing all that its author had seen" {
  var story = Story()
  first = story.add(technician, estimate(1), [])
  second = story.add(technician, estimate(2), [first])
  third = story.add(technician, estimate(3), [second, second])
  beside = story.add(technician, estimate(4), [first])

  history = History(story.stored())
  expect history.mark(third).saw(history.mark(first))
  expect history.mark(first).saw(history.mark(story.case))
  expect history.mark(third).crossed(history.mark(beside))
  expect not history.mark(first).crossed(history.mark(third))
  expect not history.mark(first).crossed(history.mark(first))
  expect history.latest().sorted() == [third, beside].sorted()
}

test "a move is held while any move behind it is missing" {
  var story = Story()
  first = story.add(technician, estimate(1), [])
  second = story.add(technician, estimate(2), [first])
  third = story.add(technician, estimate(3), [second])
  beside = story.add(technician, estimate(4), [])

  history = History(story.stored(late: [first]))
  expect history.entries.map(entry => entry.mark.id) == [story.case, beside]
  expect history.held.map(((id, _)) => id) == [second, third].sorted()
  expect history.missing == [first]

  unrequested = History(story.stored(late: [story.case]))
  expect unrequested.entries.is_empty() and unrequested.missing == [story.case]
}
