// The limits on saved moves.
import tasks
import server/scenarios { kill, start }
import ../cast { chief, nurse, officer, other_nurse, other_technician, outside_nurse, technician }
import ../main { with_server }
import ../people { Person }
import ../story { cancel, cancellation_of_size, request_by, resolve, Story, work_on }
import ./helpers { add_estimates, hire, log_in, move_count, refusal, upload }

with scenarios

test "one person can't fill a case, and a repeat still works at the limit" {
  with_server(() => {
    (thoko, mercy) = (hire(technician), hire(nurse))
    var story = Story()
    quotes = add_estimates(edit story, technician, count: 101)
    expect upload(thoko, quotes[..100]).status() == 200
    expect upload(thoko, quotes[100..]).text_at("error") == "too_many_moves"
    expect upload(thoko, quotes[..100]).status() == 200
    expect upload(mercy, story.batch([story.case])).status() == 200
  })
}

test "one person can save 10,000,000 bytes and no more, and others can still upload" {
  set_time_limit(120s)
  with_server(() => {
    (mercy, tadala) = (hire(nurse), hire(other_nurse))
    requests = List.filled_by(6, signed_at => request_by("mercy", signed_at))
    expect upload(mercy, requests).status() == 200
    large =
      List.filled_by(298, i => cancellation_of_size(33_660, "tadala", requests[i / 50].id(), i))
    for batch in large[..297].chunks(50) { expect upload(tadala, batch).status() == 200 }
    expect refusal(upload(tadala, large[297..])) == "too_many_bytes"

    case = requests[5].id()
    pair = List.filled_by(2, i => cancellation_of_size(1_500, "tadala", case, i))
    expect refusal(upload(tadala, pair)) == "too_many_bytes" and move_count(mercy, case) == 48
    expect upload(tadala, [cancellation_of_size(2_980, "tadala", case, 0)]).status() == 200
    expect refusal(upload(tadala, [request_by("tadala")])) == "too_many_bytes"

    kill()
    start([])
    expect refusal(upload(tadala, [request_by("tadala")])) == "too_many_bytes"
    expect upload(tadala, large[..1]).json_at("moves.0.is_new") == "false"
    var story = Story(note: "Another pump")
    cancellation = story.then(nurse, cancel)
    expect upload(mercy, story.batch([story.case, cancellation])).status() == 200
    expect upload(hire(outside_nurse), [request_by(outside_nurse.name)]).status() == 200
  })
}

test "a case that others have filled can still be resolved, and its work recorded" {
  with_server(() => {
    (mercy, thoko) = (hire(nurse), hire(technician))
    (grace, chifundo) = (hire(officer), hire(chief))
    var story = Story()
    (quote, approval) = story.add_approved_estimate()
    cancellation = story.add(nurse, cancel, [quote])
    expect upload(mercy, story.batch([story.case, cancellation])).status() == 200
    expect upload(thoko, story.batch([quote])).status() == 200
    expect upload(grace, story.batch([approval])).status() == 200
    meddlers = List.filled_by(5, number => Person { ..other_nurse, name: "meddler-{number}" })
    for number, count in [100, 100, 100, 100, 96] {
      voids = List.filled_by(count, _ => story.add(meddlers[number], cancel, [cancellation]))
      expect upload(hire(meddlers[number]), story.batch(voids)).status() == 200
    }

    resolution = story.add(chief, resolve(approval), [approval, cancellation])
    expect upload(chifundo, story.batch([resolution])).status() == 200
    expect mercy.get("/cases/{story.case}").text_at("status") == "approved"

    work = List.filled_by(10, _ => story.add(technician, work_on(quote, 1_000), [resolution]))
    records = story.batch(work)
    expect refusal(upload(thoko, records)) == "case_full" and move_count(mercy, story.case) == 501
    expect upload(thoko, records[..9]).status() == 200
    expect mercy.get("/cases/{story.case}").int_at("spending.covered") == 9_000
    expect mercy.get("/cases").int_at("cases.0.spending.covered") == 9_000

    expect refusal(upload(thoko, records[9..])) == "case_full"
    one_more = story.add(meddlers[4], cancel, [quote])
    expect refusal(upload(log_in("meddler-4"), story.batch([one_more]))) == "case_full"
    expect upload(thoko, records[..9]).status() == 200 and move_count(mercy, story.case) == 510
  })
}

test "devices that race for someone's last places in a full case don't get more" {
  with_server(() => {
    var story = Story()
    for number in 0..5 {
      person = Person { ..technician, name: "crowd-{number}" }
      expect upload(hire(person), add_estimates(edit story, person, count: 100)).status() == 200
    }

    racers = [technician, other_technician]
    clients = racers.map(person => hire(person))
    batches = List.filled_by(8, i => add_estimates(edit story, racers[i % 2], count: 5))
    statuses = tasks.map_index(8, i => upload(clients[i % 2], batches[i]).status())
    expect statuses.sorted() == [200, 200, 200, 200, 409, 409, 409, 409]
    expect move_count(clients[0], story.case) == 520
  })
}
