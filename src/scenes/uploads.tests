// What an upload saves, refuses and gives a receipt for.
import json
import server/scenarios { Reply, TestClient, wait }
import ../cast { nurse, other_nurse, technician }
import ../main { with_server }
import ../people { Name }
import ../story { estimate, request_by, Story }
import ./helpers { hire, log_in, move_count, upload }

with scenarios

test "a move is stored once, however often it's sent" {
  with_server(() => {
    mercy = hire(nurse)
    request = request_by("mercy")
    first = upload(mercy, [request, request])
    expect first.text_at("moves.0.id") == request.id()
    expect first.json_at("moves.0.is_new") == "true" and first.json_at("moves.1.is_new") == "false"

    wait(24h * 10)
    expect upload(mercy, [request]).json_at("moves.0.is_new") == "false"
    expect move_count(mercy, request.id()) == 1
    expect mercy.get("/cases/{request.id()}/moves").json_at("moves.0.move") == json.encode(request)
  })
}

test "a receipt says whether a move is held" {
  with_server(() => {
    (mercy, thoko) = (hire(nurse), hire(technician))
    var story = Story()
    quote = story.then(technician, estimate(100))
    expect upload(thoko, story.batch([quote])).json_at("moves.0.is_held") == "true"
    expect upload(mercy, story.batch([story.case])).json_at("moves.0.is_held") == "false"
    expect upload(thoko, story.batch([quote])).json_at("moves.0.is_held") == "false"
  })
}

test "a batch with no moves is accepted" {
  with_server(() => {
    reply = upload(hire(other_nurse), [])
    expect reply.status() == 200 and reply.body == `{"moves":[]}`
  })
}

test "a batch with a move that its sender can't sign saves nothing" {
  with_server(() => {
    thoko = hire(technician)
    var story = Story()
    own = story.then(technician, estimate(100))
    expect upload(thoko, story.batch([own, story.case])).text_at("error") == "not_author"
    expect upload(thoko, story.batch([own]) + [request_by("thoko")]).text_at("error")
      == "not_a_clinic"
    expect upload(log_in("admin"), [request_by("admin")]).text_at("error") == "no_post"
    expect thoko.get("/cases/{story.case}/moves").status() == 404
  })
}

test "a batch with a control character in a new note saves nothing" {
  with_server(() => {
    mercy = hire(nurse)
    good: Text = "\u{a0}\nŵ"
    for code in 0x80..=0x9f {
      refused = upload_requests(mercy, "mercy", [good, "a{Char(u8(code))}"])
      expect refused.status() == 400 and refused.text_at("field") == "moves[1].act.note"
    }

    expect mercy.get("/cases").int_at("cases.size") == 0
    expect upload_requests(mercy, "mercy", [good]).json_at("moves.0.is_new") == "true"
  })
}

// It's sent as text, since a Move can't hold every note that a device might send.
fn upload_requests(client: TestClient, author: Name, notes: [Text]) -> Reply {
  plain = json.encode(request_by(author))
  moves = notes.map(note => plain.replace(json.quote("No water"), json.quote(note)))
  client.post("/moves", "\{\"moves\":[{moves.join(",")}]}")
}
