import ./cast { technician }
import ./story { estimate, Story }

fn History.entry(self, id: MoveId) -> Entry {
  @entries.first_where(entry => entry.id == id) else panic("it isn't placed")
}

test "seeing a move is seeing all that its author had seen" {
  var story = Story()
  first = story.add(technician, estimate(1), [])
  second = story.add(technician, estimate(2), [first])
  third = story.add(technician, estimate(3), [second, second])
  beside = story.add(technician, estimate(4), [first])

  history = History(story.stored())
  expect history.entry(third).saw(history.entry(first))
  expect history.entry(first).saw(history.entry(story.case))
  expect history.entry(third).crossed(history.entry(beside))
  expect not history.entry(first).crossed(history.entry(third))
  expect not history.entry(first).crossed(history.entry(first))
  expect history.latest().sorted() == [third, beside].sorted()
}

test "a move is held while any move behind it is missing" {
  var story = Story()
  first = story.add(technician, estimate(1), [])
  second = story.add(technician, estimate(2), [first])
  third = story.add(technician, estimate(3), [second])
  beside = story.add(technician, estimate(4), [])

  history = History(story.stored(late: [first]))
  expect history.entries.map(entry => entry.id) == [story.case, beside]
  expect history.held.map(((id, _)) => id) == [second, third].sorted()
  expect history.missing == [first]

  unrequested = History(story.stored(late: [story.case]))
  expect unrequested.entries.is_empty() and unrequested.missing == [story.case]
}
