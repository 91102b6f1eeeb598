// Crashes, lost replies, and moves that arrive in any order.
import json
import random
import tasks
import server/scenarios { kill, start }
import ../cast { technician }
import ../main { with_server }
import ../random_stories { random_story, story_of_corrections }
import ../report { Report }
import ../story { estimate, Story }
import ./helpers { hire, hire_everyone, move_count, upload }

with scenarios

test "whatever fails, an acknowledged move is kept and a retry doesn't save it twice" {
  with_server(() => {
    thoko = hire(technician)
    var story = Story()
    repeated = story.add(technician, estimate(100), [])
    other = story.add(technician, estimate(200), [])
    quotes = story.batch([repeated, repeated, other])
    replies = simulate(() => tasks.map_index(3, i => upload(thoko, [quotes[i]])))

    saved = thoko.get("/cases/{story.case}/moves")
    for i, reply in replies {
      if reply.end is :status(200) { expect saved.contains(quotes[i].id()) }
    }

    expect upload(thoko, quotes).status() == 200
    expect move_count(thoko, story.case) == 2
  })
}

test "the same moves give the same case, in any order, with repeats and a restart" (seed: u32) {
  var rng = random.new(seed)
  story = if each(true, false) {
    random_story(edit rng, length: 12)
  } else {
    story_of_corrections(edit rng, length: 10)
  }

  var arrivals = story.moves + rng.sample(story.moves, 4)
  rng.shuffle(edit arrivals)
  with_server(() => {
    clients = hire_everyone()

    // Devices come into signal four at a time.
    for wave in arrivals.chunks(4) {
      statuses = tasks.map_index(
        wave.size,
        i => upload(clients[wave[i].1.by.name], [wave[i].1.move]).status(),
      )
      expect statuses.all(status => status == 200)
    }

    kill()
    start([])
    shown = clients["grace"].get("/cases/{story.case}").body
    expect shown == json.encode(Report(story.case, story.stored()))
  })
}
