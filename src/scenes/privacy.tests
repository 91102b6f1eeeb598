// That one district can neither see nor affect another.
import server/scenarios { anonymous }
import server/two_worlds
import ../cast { nurse, outside_nurse, outside_technician, technician }
import ../main { with_server }
import ../people { Person }
import ../story { estimate, request_by, Story, work_on }
import ./helpers { add_estimates, hire, log_in, move_count, refusal, upload }

with scenarios

test "another district can't read or add to a case" {
  with_server(() => {
    (mercy, stranger) = (hire(nurse), hire(outside_technician))
    var story = Story()
    expect upload(mercy, story.batch([story.case])).status() == 200
    expect stranger.get("/cases/{story.case}/moves").status() == 404
    expect stranger.get("/cases/{story.case}").status() == 404
    expect stranger.get("/cases").int_at("cases.size") == 0
    quote = story.then(outside_technician, estimate(100))
    expect upload(stranger, story.batch([quote])).status() == 200
    expect move_count(mercy, story.case) == 1
  })
}

test "no reply, receipt or refusal shows what another district has uploaded" {
  two_worlds.run(with_server, worlds => {
    (mercy, thoko) = (hire(nurse), hire(technician))
    (chisomo, kondwani) = (hire(outside_nurse), hire(outside_technician))
    var secret = Story(), own = Story(outside_nurse)
    quote = secret.then(technician, estimate(100))

    // A move that names a case gives the outsiders a case of that id, so they never name this one.
    unnamed = request_by("mercy", signed_at: 1)
    _ = worlds.secretly(
      owner: mercy,
      outsiders: [chisomo, kondwani, log_in("admin"), anonymous()],
      () => {
        expect upload(thoko, secret.batch([quote])).status() == 200
        upload(mercy, secret.batch([secret.case]) + [unnamed])
      },
    )

    // Ids can be guessed, so the outsiders send the secret moves, and moves that name them.
    expect upload(chisomo, own.batch([own.case])).status() == 200
    expect upload(chisomo, secret.batch([secret.case])).status() == 403
    expect upload(kondwani, secret.batch([quote])).status() == 403
    probes = [
      secret.add(outside_technician, estimate(100), [secret.case]),
      secret.add(outside_technician, work_on(quote, 5), [quote]),
    ]
    own_probe = own.add(outside_technician, estimate(100), [own.case, secret.case, quote])
    expect upload(kondwani, secret.batch(probes) + own.batch([own_probe])).status() == 200
    worlds.also_get([
      "/cases/{secret.case}",
      "/cases/{secret.case}/moves",
      "/cases/{unnamed.id()}",
      "/cases/{unnamed.id()}/moves",
      "/cases?limit=1",
      "/cases?clinic=mua",
      "/cases?needs=missing_moves",
      "/cases?after={secret.case}",
    ])
  })
}

test "one district can't fill another's case, even under the same id" {
  with_server(() => {
    mercy = hire(nurse)
    var story = Story()
    for number in 0..5 {
      stranger = Person { ..outside_technician, name: "stranger-{number}" }
      expect upload(hire(stranger), add_estimates(edit story, stranger, count: 100)).status() == 200
    }

    eleven = add_estimates(edit story, outside_technician, count: 11)
    expect refusal(upload(hire(outside_technician), eleven)) == "case_full"
    expect upload(mercy, story.batch([story.case])).json_at("moves.0.is_new") == "true"
    expect move_count(mercy, story.case) == 1
    expect upload(hire(technician), add_estimates(edit story, technician, count: 11)).status()
      == 200
  })
}
