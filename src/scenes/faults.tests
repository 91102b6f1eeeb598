// Crashes, lost replies, and moves that arrive in any order.
import json
import random
import tasks
import server/scenarios { kill, start }
import ../main { with_server }
import ../random_stories { random_story, story_of_corrections }
import ../report { Report }
import ../story { estimate }
import ./helpers { admit_cast, after, hire, move_count, request_by, upload }

with scenarios

test "whatever fails, an acknowledged move is kept and a retry doesn't save it twice" {
  with_server(() => {
    thoko = hire("thoko", :technician)
    request = request_by("mercy")
    quotes = [100, 100, 200].map(amount => after([request], "thoko", estimate(amount)))
    replies = simulate(() => tasks.map_index(3, i => upload(thoko, [quotes[i]])))

    saved = thoko.get("/cases/{request.id()}/moves")
    for i, reply in replies {
      if reply.end is :status(200) { expect saved.contains(quotes[i].id()) }
    }

    expect upload(thoko, quotes).status() == 200
    expect move_count(thoko, request.id()) == 2
  })
}

test "the same moves give the same case, in any order, with repeats and a restart" (seed: u32) {
  var rng = random.new(seed)
  story = if each(true, false) {
    random_story(edit rng, length: 12)
  } else {
    story_of_corrections(edit rng, length: 10)
  }

  var arrivals = story.moves + rng.sample(story.moves, 4)
  rng.shuffle(edit arrivals)
  with_server(() => {
    clients = admit_cast()

    // Devices come into signal four at a time.
    for wave in arrivals.chunks(4) {
      statuses = tasks.map_index(
        wave.size,
        i => upload(clients[wave[i].1.by.name], [wave[i].1.move]).status(),
      )
      expect statuses.all(status => status == 200)
    }

    kill()
    start([])
    shown = clients["grace"].get("/cases/{story.case}").body
    expect shown == json.encode(Report(story.case, story.stored()))
  })
}
