// That one district can neither see nor affect another.
import server/scenarios { anonymous }
import server/two_worlds
import ../main { with_server }
import ../moves { Move }
import ../people { Name }
import ../story { estimate, work_on }
import ./helpers { after, hire, log_in, move_count, refusal, request_by, upload }

with scenarios

test "another district can't read or add to a case" {
  with_server(() => {
    (mercy, stranger) = (hire("mercy", :clinic), hire("stranger", :technician, "zomba"))
    request = request_by("mercy")
    expect upload(mercy, [request]).status() == 200
    expect stranger.get("/cases/{request.id()}/moves").status() == 404
    expect stranger.get("/cases/{request.id()}").status() == 404
    expect stranger.get("/cases").int_at("cases.size") == 0
    expect upload(stranger, [after([request], "stranger", estimate(100))]).status() == 200
    expect move_count(mercy, request.id()) == 1
  })
}

test "no reply, receipt or refusal shows what another district has uploaded" {
  two_worlds.run(with_server, worlds => {
    (mercy, thoko) = (hire("mercy", :clinic), hire("thoko", :technician))
    (nurse, stranger) = (hire("nurse", :clinic, "zomba"), hire("stranger", :technician, "zomba"))
    request = request_by("mercy")
    quote = after([request], "thoko", estimate(100))

    // A move that names a case gives the outsiders a case of that id, so they never name this one.
    unnamed = Move { ..request, signed_at: 1 }
    _ = worlds.secretly(
      owner: mercy,
      outsiders: [nurse, stranger, log_in("admin"), anonymous()],
      () => {
        expect upload(thoko, [quote]).status() == 200
        upload(mercy, [request, unnamed])
      },
    )

    // Ids can be guessed, so the outsiders send the secret moves, and moves that name them.
    own = request_by("nurse")
    expect upload(nurse, [own]).status() == 200
    expect upload(nurse, [request]).status() == 403
    expect upload(stranger, [quote]).status() == 403
    probes = [
      after([request], "stranger", estimate(100)),
      after([quote], "stranger", work_on(quote.id(), 5)),
      after([own, request, quote], "stranger", estimate(100)),
    ]
    expect upload(stranger, probes).status() == 200
    worlds.also_get([
      "/cases/{request.id()}",
      "/cases/{request.id()}/moves",
      "/cases/{unnamed.id()}",
      "/cases/{unnamed.id()}/moves",
      "/cases?limit=1",
      "/cases?clinic=mua",
      "/cases?needs=missing_moves",
      "/cases?after={request.id()}",
    ])
  })
}

test "one district can't fill another's case, even under the same id" {
  with_server(() => {
    (mercy, request) = (hire("mercy", :clinic), request_by("mercy"))
    for number in 0..5 {
      name: Name = "stranger-{number}"
      quotes = List.filled_by(100, amount => after([request], name, estimate(amount)))
      expect upload(hire(name, :technician, "zomba"), quotes).status() == 200
    }

    eleven = List.filled_by(11, amount => after([request], "latecomer", estimate(amount)))
    expect refusal(upload(hire("latecomer", :technician, "zomba"), eleven)) == "case_full"
    expect upload(mercy, [request]).json_at("moves.0.is_new") == "true"
    expect move_count(mercy, request.id()) == 1

    quotes = List.filled_by(11, amount => after([request], "thoko", estimate(amount)))
    expect upload(hire("thoko", :technician), quotes).status() == 200
  })
}
