// The limits on saved moves.
import tasks
import server/scenarios { kill, start }
import ../cast { other_nurse }
import ../main { with_server }
import ../moves { Move }
import ../people { Name, Person }
import ../story { approve, cancel, cancellation_of_size, estimate, resolve, work_on }
import ./helpers { admit, after, hire, log_in, move_count, refusal, request_by, upload }

with scenarios

test "one person can't fill a case, and a repeat still works at the limit" {
  with_server(() => {
    (thoko, mercy) = (hire("thoko", :technician), hire("mercy", :clinic))
    request = request_by("mercy")
    quotes = List.filled_by(101, amount => after([request], "thoko", estimate(amount)))
    expect upload(thoko, quotes[..100]).status() == 200
    expect upload(thoko, quotes[100..]).text_at("error") == "too_many_moves"
    expect upload(thoko, quotes[..100]).status() == 200
    expect upload(mercy, [request]).status() == 200
  })
}

test "one person can save 10,000,000 bytes and no more, and others can still upload" {
  set_time_limit(120s)
  with_server(() => {
    (mercy, tadala) = (hire("mercy", :clinic), admit(other_nurse))
    requests = List.filled_by(6, signed_at => Move { ..request_by("mercy"), signed_at })
    expect upload(mercy, requests).status() == 200
    large =
      List.filled_by(298, i => cancellation_of_size(33_660, "tadala", requests[i / 50].id(), i))
    for batch in large[..297].chunks(50) { expect upload(tadala, batch).status() == 200 }
    expect refusal(upload(tadala, large[297..])) == "too_many_bytes"

    case = requests[5].id()
    pair = List.filled_by(2, i => cancellation_of_size(1_500, "tadala", case, i))
    expect refusal(upload(tadala, pair)) == "too_many_bytes" and move_count(mercy, case) == 48
    expect upload(tadala, [cancellation_of_size(2_980, "tadala", case, 0)]).status() == 200
    expect refusal(upload(tadala, [request_by("tadala")])) == "too_many_bytes"

    kill()
    start([])
    expect refusal(upload(tadala, [request_by("tadala")])) == "too_many_bytes"
    expect upload(tadala, large[..1]).json_at("moves.0.is_new") == "false"
    expect upload(mercy, [request_by("mercy"), after(requests[..1], "mercy", cancel)]).status()
      == 200
    expect upload(hire("nurse", :clinic, "zomba"), [request_by("nurse")]).status() == 200
  })
}

test "a case that others have filled can still be resolved, and its work recorded" {
  with_server(() => {
    (mercy, thoko) = (hire("mercy", :clinic), hire("thoko", :technician))
    (grace, chief) = (hire("grace", :officer), hire("chifundo", :district_officer))
    request = request_by("mercy")
    quote = after([request], "thoko", estimate(90_000))
    approval = after([quote], "grace", approve(quote.id()))
    cancellation = after([quote], "mercy", cancel)
    expect upload(mercy, [request, cancellation]).status() == 200
    expect upload(thoko, [quote]).status() == 200 and upload(grace, [approval]).status() == 200
    for number, count in [100, 100, 100, 100, 96] {
      name: Name = "meddler-{number}"
      void = after([cancellation], name, cancel)
      voids = List.filled_by(count, signed_at => Move { ..void, signed_at })
      expect upload(admit(Person { ..other_nurse, name }), voids).status() == 200
    }

    resolution = after([approval, cancellation], "chifundo", resolve(approval.id()))
    expect upload(chief, [resolution]).status() == 200
    expect mercy.get("/cases/{request.id()}").text_at("status") == "approved"

    work = after([resolution], "thoko", work_on(quote.id(), 1_000))
    records = List.filled_by(10, signed_at => Move { ..work, signed_at })
    expect refusal(upload(thoko, records)) == "case_full" and move_count(mercy, request.id()) == 501
    expect upload(thoko, records[..9]).status() == 200
    expect mercy.get("/cases/{request.id()}").int_at("spending.covered") == 9_000
    expect mercy.get("/cases").int_at("cases.0.spending.covered") == 9_000

    expect refusal(upload(thoko, records[9..])) == "case_full"
    expect refusal(upload(log_in("meddler-4"), [after([quote], "meddler-4", cancel)]))
      == "case_full"
    expect upload(thoko, records[..9]).status() == 200 and move_count(mercy, request.id()) == 510
  })
}

test "devices that race for someone's last places in a full case don't get more" {
  with_server(() => {
    request = request_by("mercy")
    for number in 0..5 {
      name: Name = "crowd-{number}"
      quotes = List.filled_by(100, amount => after([request], name, estimate(amount)))
      expect upload(hire(name, :technician), quotes).status() == 200
    }

    names: List<Name> = ["thoko", "yamikani"]
    clients = names.map(name => hire(name, :technician))
    statuses = tasks.map_index(8, i => {
      batch = List.filled_by(5, amount => after([request], names[i % 2], estimate(5 * i + amount)))
      upload(clients[i % 2], batch).status()
    })

    expect statuses.sorted() == [200, 200, 200, 200, 409, 409, 409, 409]
    expect move_count(clients[0], request.id()) == 520
  })
}
