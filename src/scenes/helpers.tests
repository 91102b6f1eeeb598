// Steps that the scenes share.
import json
import server/scenarios { anonymous, as_user, Reply, TestClient }
import ../cast { everyone }
import ../moves { Move, MoveId, Signed }
import ../people { Name, Person }
import ../story { estimate, Story }

pub fn try_log_in(name: Str, password: Str) -> Reply {
  anonymous().post("/login", json.object().put("name", name).put("password", password).finish())
}

pub fn log_in(name: Str) -> TestClient {
  as_user(name).with_login(try_log_in(name, "{name} password"))
}

pub fn add_person(client: TestClient, person: Person) -> Reply {
  body = json.object().put("person", person).put("password", "{person.name} password")
  client.post("/people", body.finish())
}

// Gives someone an account, and logs them in.
pub fn hire(person: Person) -> TestClient {
  expect add_person(log_in("admin"), person).status() == 201
  log_in(person.name)
}

pub fn hire_everyone() -> Map<Name, TestClient> {
  admin = log_in("admin")
  for person in everyone { expect add_person(admin, person).status() == 201 }
  Map.of(everyone, person => (person.name, log_in(person.name)))
}

pub fn upload(client: TestClient, batch: [Move]) -> Reply {
  client.post("/moves", json.object().put("moves", copy batch).finish())
}

// Uploads each move by itself, as its author.
pub fn upload_each(clients: Map<Name, TestClient>, arrivals: [(MoveId, Signed)]) {
  for (_, signed) in arrivals {
    expect upload(clients[signed.by.name], [signed.move]).status() == 200
  }
}

pub fn move_count(client: TestClient, case: MoveId) -> Int {
  client.get("/cases/{case}/moves").int_at("moves.size")
}

// The code of a 409.
pub fn refusal(reply: Reply) -> Text {
  expect reply.status() == 409
  reply.text_at("error")
}

// Adds this many estimates that had seen only the request, and returns them as a batch.
pub fn add_estimates(edit story: Story, by: Person, count: Int) -> List<Move> {
  ids = List.filled_by(count, amount => story.add(by, estimate(amount), []))
  story.batch(ids)
}
