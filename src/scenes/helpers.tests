// Steps that the scenes share.
import json
import server/scenarios { anonymous, as_user, Reply, TestClient }
import ../cast { everyone }
import ../moves { Act, Move, MoveId, Request, Signed }
import ../people { Name, Person, Role }

pub fn try_log_in(name: Str, password: Str) -> Reply {
  anonymous().post("/login", json.object().put("name", name).put("password", password).finish())
}

pub fn log_in(name: Str) -> TestClient {
  as_user(name).with_login(try_log_in(name, "{name} password"))
}

pub fn add_person(client: TestClient, person: Person) -> Reply {
  body = json.object().put("person", person).put("password", "{person.name} password")
  client.post("/people", body.finish())
}

// Gives someone an account, and logs them in.
pub fn hire(name: Str, role: Role, district: Str = "dedza") -> TestClient {
  admit(Person { name, district, role, clinic: if role is :clinic { "mua" } else { none } })
}

pub fn admit(person: Person) -> TestClient {
  expect add_person(log_in("admin"), person).status() == 201
  log_in(person.name)
}

pub fn admit_cast() -> Map<Name, TestClient> {
  admin = log_in("admin")
  for person in everyone { expect add_person(admin, person).status() == 201 }
  Map.of(everyone, person => (person.name, log_in(person.name)))
}

pub fn request_by(author: Name) -> Move {
  act: Act = :request(Request { equipment: :pump, note: "No water for {author}" })
  Move { author, seen: [], signed_at: 0, act }
}

// A move by someone whose device had seen `earlier`.
pub fn after(earlier: [Move], author: Name, act: Act) -> Move {
  Move {
    author,
    case: earlier[0].case_id(),
    seen: earlier.map(move => move.id()),
    signed_at: 0,
    act,
  }
}

pub fn upload(client: TestClient, batch: [Move]) -> Reply {
  client.post("/moves", json.object().put("moves", copy batch).finish())
}

pub fn upload_each(clients: Map<Name, TestClient>, arrivals: [(MoveId, Signed)]) {
  for (_, signed) in arrivals {
    expect upload(clients[signed.by.name], [signed.move]).status() == 200
  }
}

pub fn move_count(client: TestClient, case: MoveId) -> Int {
  client.get("/cases/{case}/moves").int_at("moves.size")
}

pub fn refusal(reply: Reply) -> Text {
  expect reply.status() == 409
  reply.text_at("error")
}
