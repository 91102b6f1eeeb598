// These tests run the real server on a simulated network, disk and clock.
import json
import random
import tasks
import server/access_test { Customer }
import server/request_search
import server/scenarios { Reply, TestClient, anonymous, as_user, kill, start, wait }
import server/two_worlds
import ./cast { everyone, other_nurse }
import ./moves { Act, Move, MoveId, Request, Signed }
import ./people { Name, Person, Role }
import ./random_stories { random_story, story_of_corrections }
import ./report { Report }
import ./story {
  approve, cancel, cancellation_of_size, correct, estimate, ratify, resolve, Story, work_on,
}

const admin_settings: List<Text> = ["ADMIN_NAME=admin", "ADMIN_PASSWORD=admin password"]

fn with_server(scene: fn()) { scenarios.run(main, settings: admin_settings, scene) }

fn try_log_in(name: Str, password: Str) -> Reply {
  anonymous().post("/login", json.object().put("name", name).put("password", password).finish())
}

fn log_in(name: Str) -> TestClient {
  as_user(name).with_login(try_log_in(name, "{name} password"))
}

fn add_person(client: TestClient, person: Person) -> Reply {
  body = json.object().put("person", person).put("password", "{person.name} password")
  client.post("/people", body.finish())
}

// Gives someone an account, and logs them in.
fn hire(name: Str, role: Role, district: Str = "dedza") -> TestClient {
  admit(Person { name, district, role, clinic: if role is :clinic { "mua" } else { none } })
}

fn admit(person: Person) -> TestClient {
  expect add_person(log_in("admin"), person).status() == 201
  log_in(person.name)
}

test "only an admin adds people, and their accounts survive a crash" with scenarios {
  with_server(() => {
    chief = hire("chief", :district_officer)
    friend = Person { name: "friend", district: "dedza", role: :officer }
    expect add_person(chief, friend).status() == 403
    expect add_person(anonymous(), friend).status() == 401

    kill()
    start([])
    expect log_in("chief").get("/me").text_at("role") == "district_officer"
    expect add_person(log_in("admin"), Person { ..friend, name: "chief" }).status() == 409
  })
}

test "a post has to make sense" with scenarios {
  with_server(() => {
    admin = log_in("admin")
    for person in [
      `{"name":"ann","district":"dedza","role":"clinic"}`,
      `{"name":"ann","district":"dedza","role":"officer","clinic":"mua"}`,
      `{"name":"ann","district":"Dedza","role":"officer"}`,
      `{"name":"ann","district":"dedza","role":"minister"}`,
    ] {
      body = "\{\"person\":{person},\"password\":\"a long password\"}"
      expect admin.post("/people", body).status() == 400
    }
  })
}

test "people change their own passwords, and an admin resets a forgotten one" with scenarios {
  with_server(() => {
    grace = hire("grace", :officer)
    wrong = `{"old_password":"a wild guess","password":"a new password"}`
    expect grace.put("/me/password", wrong).status() == 403
    expect grace.put("/me/password", wrong.replace("a wild guess", "grace password")).status()
      == 200
    expect try_log_in("grace", "grace password").status() == 401
    renewed = as_user("grace").with_login(try_log_in("grace", "a new password"))

    reset = `{"password":"grace password"}`
    expect renewed.put("/people/grace/password", reset).status() == 403
    expect log_in("admin").put("/people/Grace/password", reset).status() == 404
    expect log_in("admin").put("/people/grace/password", reset).status() == 204
    expect renewed.get("/me").status() == 401 and log_in("grace").get("/me").status() == 200
  })
}

test "logging out ends just that session, and a restart doesn't bring it back" with scenarios {
  with_server(() => {
    (first, second) = (hire("grace", :officer), log_in("grace"))
    expect first.post("/logout", "").status() == 204
    expect first.get("/me").status() == 401 and second.get("/me").status() == 200

    kill()
    start([])
    expect first.get("/me").status() == 401 and second.get("/me").status() == 200
  })
}

test "someone who is shut out can't upload, and their earlier moves stand" with scenarios {
  with_server(() => {
    (mercy, grace, admin) = (hire("mercy", :clinic), hire("grace", :officer), log_in("admin"))
    request = request_by("mercy")
    expect upload(mercy, [request]).status() == 200
    expect admin.put("/people/mercy/access", `{"is_allowed":false}`).status() == 204
    expect upload(mercy, [after([request], "mercy", cancel)]).status() == 401
    expect try_log_in("mercy", "mercy password").status() == 403
    expect grace.get("/cases/{request.id()}").text_at("status") == "undecided"

    expect admin.put("/people/mercy/access", `{"is_allowed":true}`).status() == 204
    expect upload(log_in("mercy"), [after([request], "mercy", cancel)]).status() == 200
  })
}

fn restart_with_admin(name: Str) {
  kill()
  start(["ADMIN_NAME={name}", "ADMIN_PASSWORD={name} password"])
}

fn set_access(client: TestClient, name: Str, is_allowed: Bool) -> Reply {
  body = json.object().put("is_allowed", is_allowed).finish()
  client.put("/people/{name.percent_encode()}/access", body)
}

fn set_password(client: TestClient, name: Str, password: Str) -> Reply {
  body = json.object().put("password", password).finish()
  client.put("/people/{name.percent_encode()}/password", body)
}

fn is_forbidden(reply: Reply, code: Str) -> Bool {
  reply.status() == 403 and reply.text_at("error") == code
}

test "a new admin takes back a stolen admin account" with scenarios {
  with_server(() => {
    theft = `{"old_password":"admin password","password":"thief password"}`
    thief = as_user("thief").with_login(log_in("admin").put("/me/password", theft))

    restart_with_admin("second")
    expect is_forbidden(set_access(thief, "second", false), "outranked")
    expect is_forbidden(set_password(thief, "second", "thief password"), "outranked")
    second = log_in("second")
    expect set_access(second, "admin", false).status() == 204
    expect thief.get("/me").status() == 401
    expect is_forbidden(try_log_in("admin", "thief password"), "shut_out")

    restart_with_admin("admin")
    expect is_forbidden(try_log_in("admin", "thief password"), "shut_out")
    expect set_password(second, "admin", "owner password").status() == 204
    expect set_access(second, "admin", true).status() == 204
    expect try_log_in("admin", "thief password").status() == 401
    expect try_log_in("admin", "admin password").status() == 401
    owner = as_user("owner").with_login(try_log_in("admin", "owner password"))
    expect add_person(owner, cast.officer).status() == 201
    expect is_forbidden(set_access(owner, "second", false), "outranked")
    expect is_forbidden(set_access(second, "second", false), "outranked")

    restart_with_admin("third")
    third = log_in("third")
    for name in ["admin", "second"] { expect set_access(third, name, false).status() == 204 }
    expect owner.get("/me").status() == 401 and second.get("/me").status() == 401
  })
}

test "an ADMIN_NAME that a person has, in any capitals, changes nothing" with scenarios {
  with_server(() => {
    _ = (hire("grace", :officer), hire("mercy", :clinic))
    restart_with_admin("Grace")
    for name in ["Grace", "grace"] { expect try_log_in(name, "Grace password").status() == 401 }
    expect log_in("grace").get("/me").text_at("role") == "officer"
    expect set_access(log_in("grace"), "mercy", false).status() == 403
    for path in ["/me", "/cases"] { expect is_forbidden(log_in("admin").get(path), "no_post") }
  })
}

// An admin's name comes from a setting, so it needn't be one that a person could have.
const admin_names: List<Text> = [
  "admin",
  "second",
  "Root_1",
  "Ŵatipa Phiri",
  "owner@example.com",
  "it;desk?%2F#",
]

test "an admin can manage just those who were added before, however the server is restarted" (
  seed: u32,
) with scenarios {
  var rng = random.new(seed)
  with_server(() => {
    grace = hire("grace", :officer)
    var added: List<Text> = ["admin"]
    for _ in 0..5 {
      name = rng.choice(admin_names + ["grace"]) else panic("there are names")
      restart_with_admin(name)
      if name != "grace" { added.push_unique(name) }
      expect set_access(grace, "admin", false).status() == 403

      (ours, theirs) = (rng.below(added.size), rng.below(added.size))
      expect_rank(added[ours], added[theirs], is_above: ours > theirs)
    }

    restart_with_admin("last")
    for name in added { expect_rank("last", name, is_above: true) }
  })
}

// Tries each route by which one admin manages another, and leaves the other's account as it was.
fn expect_rank(name: Str, other: Str, is_above: Bool) {
  (admin, target) = (log_in(name), log_in(other))
  for reply in [
    set_access(admin, other, false),
    set_password(admin, other, "{other} password"),
    set_access(admin, other, true),
  ] {
    expect if is_above { reply.status() == 204 } else { is_forbidden(reply, "outranked") }
  }

  expect (target.get("/me").status() == 401) == is_above
}

fn request_by(author: Name) -> Move {
  act: Act = :request(Request { equipment: :pump, note: "No water for {author}" })
  Move { author, seen: [], signed_at: 0, act }
}

// A move by someone whose device had seen `earlier`.
fn after(earlier: [Move], author: Name, act: Act) -> Move {
  Move {
    author,
    case: earlier[0].case_id(),
    seen: earlier.map(move => move.id()),
    signed_at: 0,
    act,
  }
}

fn upload(client: TestClient, batch: [Move]) -> Reply {
  client.post("/moves", json.object().put("moves", copy batch).finish())
}

fn move_count(client: TestClient, case: MoveId) -> Int {
  client.get("/cases/{case}/moves").int_at("moves.size")
}

test "a move is stored once, however often it's sent" with scenarios {
  with_server(() => {
    mercy = hire("mercy", :clinic)
    request = request_by("mercy")
    first = upload(mercy, [request, request])
    expect first.text_at("moves.0.id") == request.id()
    expect first.json_at("moves.0.is_new") == "true" and first.json_at("moves.1.is_new") == "false"

    wait(24h * 10)
    expect upload(mercy, [request]).json_at("moves.0.is_new") == "false"
    expect move_count(mercy, request.id()) == 1
    expect mercy.get("/cases/{request.id()}/moves").json_at("moves.0.move") == json.encode(request)
  })
}

test "a receipt says whether a move is held" with scenarios {
  with_server(() => {
    (mercy, thoko) = (hire("mercy", :clinic), hire("thoko", :technician))
    request = request_by("mercy")
    quote = after([request], "thoko", estimate(100))
    expect upload(thoko, [quote]).json_at("moves.0.is_held") == "true"
    expect upload(mercy, [request]).json_at("moves.0.is_held") == "false"
    expect upload(thoko, [quote]).json_at("moves.0.is_held") == "false"
  })
}

test "an approval that arrives first is held until the estimate that it saw is in" with scenarios {
  with_server(() => {
    (mercy, thoko, grace) =
      (hire("mercy", :clinic), hire("thoko", :technician), hire("grace", :officer))
    request = request_by("mercy")
    quote = after([request], "thoko", estimate(100))
    approval = after([quote], "grace", approve(quote.id()))
    path = "/cases/{request.id()}"

    expect upload(grace, [approval]).status() == 200
    expect grace.get(path).text_at("status") == "awaiting_request"

    expect upload(mercy, [request]).status() == 200
    waiting = grace.get(path)
    expect waiting.text_at("status") == "undecided" and waiting.text_at("clinic") == "mua"
    expect waiting.text_at("held.0.id") == approval.id()
    expect waiting.json_at("missing") == json.encode([quote.id()])

    expect upload(thoko, [quote]).status() == 200
    approved = grace.get(path)
    expect approved.text_at("status") == "approved" and approved.int_at("approved.amount") == 100
    expect approved.int_at("held.size") == 0 and approved.text_at("latest.0") == approval.id()

    expect upload(mercy, [after([quote], "mercy", cancel)]).status() == 200
    clash = grace.get(path)
    expect clash.text_at("status") == "clash" and clash.json_at("approved") == "null"
    expect clash.int_at("decisions.size") == 2
  })
}

test "a move that names another case's move is held, and so isn't void either" with scenarios {
  with_server(() => {
    var story = Story()
    elsewhere = request_by("mercy")
    (quote, approval) = story.add_approved_estimate()
    records = [
      story.add(cast.technician, work_on(quote, 40_000, is_finished: false), [
        approval,
        elsewhere.id(),
      ]),
      story.then(cast.officer, work_on(quote, 5_000, is_finished: false)),
    ]

    clients = admit_cast()
    expect upload(clients["mercy"], [elsewhere]).status() == 200
    upload_each(clients, story.moves)
    shown = clients["mercy"].get("/cases/{story.case}")
    expect [0, 1].map(i => shown.text_at("held.{i}.id")) == records.sorted()
    expect shown.json_at("void") == "[]"
      and shown.json_at("missing") == json.encode([elsewhere.id()])
    expect shown.int_at("spending.held") == 40_000 and shown.int_at("spending.recorded") == 0
    expect shown.text_at("status") == "approved" and shown.json_at("needs") == `["missing_moves"]`
  })
}

test "a district officer finds a clash, resolves it and ratifies the work" with scenarios {
  with_server(() => {
    (mercy, thoko) = (hire("mercy", :clinic), hire("thoko", :technician))
    (grace, chief) = (hire("grace", :officer), hire("chief", :district_officer))
    request = request_by("mercy")
    quote = after([request], "thoko", estimate(100))
    approval = after([quote], "grace", approve(quote.id()))
    work = after([approval], "thoko", work_on(quote.id(), 80))
    cancellation = after([quote], "mercy", cancel)
    path = "/cases/{request.id()}"

    expect upload(mercy, [request, Move { ..request, signed_at: 1 }]).status() == 200
    expect upload(thoko, [work, quote]).status() == 200
    expect chief.get("/cases?needs=missing_moves").int_at("cases.0.spending.held") == 80
    expect upload(grace, [approval]).status() == 200
    expect chief.get(path).int_at("spending.covered") == 80
    expect chief.get(path).json_at("needs") == "[]"

    expect upload(mercy, [cancellation]).status() == 200
    clashes = chief.get("/cases?needs=resolution")
    expect clashes.int_at("cases.size") == 1 and clashes.text_at("cases.0.id") == request.id()

    resolution = after([work, cancellation], "chief", resolve(cancellation.id()))
    expect upload(chief, [resolution]).status() == 200
    cancelled = chief.get(path)
    expect cancelled.text_at("status") == "cancelled"
    expect cancelled.json_at("needs") == `["ratification"]`
    expect cancelled.text_at("work.0.standing") == "needs_ratification"
    expect cancelled.int_at("spending.needs_ratification") == 80

    expect upload(chief, [after([resolution], "chief", ratify(work.id()))]).status() == 200
    expect chief.get("/cases?needs=ratification").int_at("cases.size") == 0
    expect chief.get("/cases?status=cancelled&clinic=mua").int_at("cases.0.spending.ratified") == 80
    expect chief.get("/cases?clinic=mtakataka").int_at("cases.size") == 0
  })
}

test "a correction that's void is accepted, and changes no record" with scenarios {
  with_server(() => {
    var story = Story()
    (quote, approval) = story.add_approved_estimate()
    done = story.then(cast.technician, work_on(quote, 85_000, is_finished: false))
    story.then(cast.officer, correct(done, 8_500))
    story.add(cast.chief, correct(done, 8_500), [approval])
    story.then(cast.other_technician, correct(done, 90_000))
    story.then(cast.technician, correct(done, 85_001))

    clients = admit_cast()
    upload_each(clients, story.moves)
    shown = clients["mercy"].get("/cases/{story.case}")
    expect List.filled_by(4, i => shown.text_at("void.{i}.reason")).sorted()
      == ["above_record", "not_allowed", "not_own_work", "work_not_seen"]
    expect shown.int_at("spending.covered") == 85_000 and shown.json_at("corrections") == "[]"
  })
}

test "a mistyped record is put right, even if the correction arrives first" with scenarios {
  with_server(() => {
    var story = Story()
    (quote, _) = story.add_approved_estimate()
    mistyped = story.then(cast.technician, work_on(quote, 85_000))
    story.then(cast.other_technician, work_on(quote, 20_000, is_finished: false))
    correction = story.then(cast.technician, correct(mistyped, 8_500))
    (records, corrections) = (story.moves[3..5], story.moves[5..])

    clients = admit_cast()
    (mercy, path) = (clients["mercy"], "/cases/{story.case}")
    upload_each(clients, story.moves[..3])
    if each(true, false) {
      upload_each(clients, records)
      expect mercy.get(path).text_at("work.1.standing") == "unauthorized"
      expect mercy.get(path).text_at("work.1.reason") == "over_estimate"
      upload_each(clients, corrections)
    } else {
      upload_each(clients, corrections)
      expect mercy.get(path).text_at("held.0.id") == correction
      expect mercy.get(path).int_at("spending.held") == 0
      upload_each(clients, records)
    }

    shown = mercy.get(path)
    expect [0, 1].all(i => shown.text_at("work.{i}.standing") == "covered")
    expect shown.json_at("needs") == "[]" and shown.json_at("is_finished") == "false"
    expect ["recorded", "covered", "corrected"].map(name => shown.int_at("spending.{name}"))
      == [105_000, 28_500, 76_500]
    expect shown.int_at("work.0.spent") == 8_500 and shown.int_at("work.0.move.act.spent") == 85_000
    expect shown.json_at("work.0.is_finished") == "false"
    expect shown.text_at("corrections.0.id") == correction
  })
}

test "a duplicate is withdrawn, in the list of cases too and after a restart" with scenarios {
  with_server(() => {
    var story = Story()
    (quote, approval) = story.add_approved_estimate()
    twins = List.filled_by(2, _ => story.add(cast.technician, work_on(quote, 85_000), [approval]))
    clients = admit_cast()
    (mercy, path) = (clients["mercy"], "/cases/{story.case}")
    upload_each(clients, story.moves)
    expect mercy.get(path).int_at("spending.needs_ratification") == 170_000

    story.then(cast.technician, correct(twins[1], 0))
    upload_each(clients, story.moves.last_items(1))
    for is_restarted in [false, true] {
      if is_restarted {
        kill()
        start([])
      }

      shown = mercy.get(path)
      for i in 0..2 {
        is_first = shown.text_at("work.{i}.move.id") == twins[0]
        expect shown.text_at("work.{i}.standing") == if is_first { "covered" } else { "withdrawn" }
      }

      for (reply, at) in [(shown, ""), (mercy.get("/cases"), "cases.0.")] {
        expect reply.json_at("{at}is_finished") == "true" and reply.json_at("{at}needs") == "[]"
        expect ["recorded", "covered", "corrected"].map(name => reply.int_at("{at}spending.{name}"))
          == [170_000, 85_000, 85_000]
      }
    }
  })
}

test "urgent work is covered by an approval that arrives before or after it, and after a restart"
    with scenarios {
  with_server(() => {
    var story = Story()
    quote = story.then(cast.technician, estimate(90_000))
    story.then(cast.technician, work_on(quote, 60_000))
    approval = story.then(cast.officer, approve(quote))
    (records, approvals) = (story.moves[2..3], story.moves[3..])

    clients = admit_cast()
    (mercy, path) = (clients["mercy"], "/cases/{story.case}")
    upload_each(clients, story.moves[..2])
    if each(true, false) {
      upload_each(clients, records)
      expect mercy.get(path).text_at("work.0.standing") == "unauthorized"
      expect mercy.get(path).text_at("work.0.reason") == "no_approval_seen"
      upload_each(clients, approvals)
    } else {
      upload_each(clients, approvals)
      expect mercy.get(path).text_at("held.0.id") == approval
      upload_each(clients, records)
    }

    for is_restarted in [false, true] {
      if is_restarted {
        kill()
        start([])
      }

      shown = mercy.get(path)
      expect shown.text_at("work.0.standing") == "covered" and not shown.contains("reason")
      for (reply, at) in [(shown, ""), (mercy.get("/cases"), "cases.0.")] {
        expect reply.text_at("{at}status") == "approved"
        expect reply.json_at("{at}is_finished") == "true" and reply.json_at("{at}needs") == "[]"
        expect reply.int_at("{at}spending.covered") == 60_000
        expect reply.int_at("{at}spending.unauthorized") == 0
      }
    }
  })
}

fn admit_cast() -> Map<Name, TestClient> {
  admin = log_in("admin")
  for person in everyone { expect add_person(admin, person).status() == 201 }
  Map.of(everyone, person => (person.name, log_in(person.name)))
}

fn upload_each(clients: Map<Name, TestClient>, arrivals: [(MoveId, Signed)]) {
  for (_, signed) in arrivals {
    expect upload(clients[signed.by.name], [signed.move]).status() == 200
  }
}

test "pages show each case once" with scenarios {
  with_server(() => {
    (mercy, thoko) = (hire("mercy", :clinic), hire("thoko", :technician))
    requests = List.filled_by(3, signed_at => Move { ..request_by("mercy"), signed_at })
    expect upload(mercy, requests).status() == 200
    expect upload(thoko, requests.map(request => after([request], "thoko", estimate(1)))).status()
      == 200

    first = mercy.get("/cases?limit=2")
    second = mercy.get("/cases?limit=2&after={first.text_at("next")}")
    shown = [first.text_at("cases.0.id"), first.text_at("cases.1.id"), second.text_at("cases.0.id")]
    expect shown == requests.map(request => request.id()).sorted()
    expect second.int_at("cases.size") == 1 and second.json_at("next") == "null"
  })
}

test "a page has 50 cases, unless it asks for 1 to 200" with scenarios {
  with_server(() => {
    tadala = admit(other_nurse)
    requests = List.filled_by(51, signed_at => Move { ..request_by("tadala"), signed_at })
    expect upload(tadala, requests).status() == 200

    path = "/cases?clinic=golomoti"
    first = tadala.get(path)
    expect first.int_at("cases.size") == 50
      and first.text_at("next") == first.text_at("cases.49.id")
    second = tadala.get("{path}&after={first.text_at("next")}")
    expect second.int_at("cases.size") == 1 and second.json_at("next") == "null"
    expect tadala.get("{path}&limit=200").int_at("cases.size") == 51
    for limit in [0, 201] { expect tadala.get("{path}&limit={limit}").status() == 400 }
  })
}

test "a batch with no moves is accepted" with scenarios {
  with_server(() => {
    reply = upload(admit(other_nurse), [])
    expect reply.status() == 200 and reply.body == `{"moves":[]}`
  })
}

test "a batch with a move that its sender can't sign saves nothing" with scenarios {
  with_server(() => {
    thoko = hire("thoko", :technician)
    request = request_by("mercy")
    own = after([request], "thoko", estimate(100))
    expect upload(thoko, [own, request]).text_at("error") == "not_author"
    expect upload(thoko, [own, request_by("thoko")]).text_at("error") == "not_a_clinic"
    expect upload(log_in("admin"), [request_by("admin")]).text_at("error") == "no_post"
    expect thoko.get("/cases/{request.id()}/moves").status() == 404
  })
}

// It's sent as text, since a Move can't hold every note that a device might send.
fn upload_requests(client: TestClient, author: Name, notes: [Text]) -> Reply {
  plain = json.encode(request_by(author))
  moves = notes.map(note => plain.replace(json.quote("No water for {author}"), json.quote(note)))
  client.post("/moves", "\{\"moves\":[{moves.join(",")}]}")
}

test "a batch with a control character in a new note saves nothing" with scenarios {
  with_server(() => {
    mercy = hire("mercy", :clinic)
    good: Text = "\u{a0}\nŵ"
    for code in 0x80..=0x9f {
      refused = upload_requests(mercy, "mercy", [good, "a{Char(u8(code))}"])
      expect refused.status() == 400 and refused.text_at("field") == "moves[1].act.note"
    }

    expect mercy.get("/cases").int_at("cases.size") == 0
    expect upload_requests(mercy, "mercy", [good]).json_at("moves.0.is_new") == "true"
  })
}

test "another district can't read or add to a case" with scenarios {
  with_server(() => {
    (mercy, stranger) = (hire("mercy", :clinic), hire("stranger", :technician, "zomba"))
    request = request_by("mercy")
    expect upload(mercy, [request]).status() == 200
    expect stranger.get("/cases/{request.id()}/moves").status() == 404
    expect stranger.get("/cases/{request.id()}").status() == 404
    expect stranger.get("/cases").int_at("cases.size") == 0
    expect upload(stranger, [after([request], "stranger", estimate(100))]).status() == 200
    expect move_count(mercy, request.id()) == 1
  })
}

test "no reply, receipt or refusal shows what another district has uploaded" with scenarios {
  two_worlds.run(with_server, worlds => {
    (mercy, thoko) = (hire("mercy", :clinic), hire("thoko", :technician))
    (nurse, stranger) = (hire("nurse", :clinic, "zomba"), hire("stranger", :technician, "zomba"))
    request = request_by("mercy")
    quote = after([request], "thoko", estimate(100))

    // A move that names a case gives the outsiders a case of that id, so they never name this one.
    unnamed = Move { ..request, signed_at: 1 }
    _ = worlds.secretly(
      owner: mercy,
      outsiders: [nurse, stranger, log_in("admin"), anonymous()],
      () => {
        expect upload(thoko, [quote]).status() == 200
        upload(mercy, [request, unnamed])
      },
    )

    // Ids can be guessed, so the outsiders send the secret moves, and moves that name them.
    own = request_by("nurse")
    expect upload(nurse, [own]).status() == 200
    expect upload(nurse, [request]).status() == 403
    expect upload(stranger, [quote]).status() == 403
    probes = [
      after([request], "stranger", estimate(100)),
      after([quote], "stranger", work_on(quote.id(), 5)),
      after([own, request, quote], "stranger", estimate(100)),
    ]
    expect upload(stranger, probes).status() == 200
    worlds.also_get([
      "/cases/{request.id()}",
      "/cases/{request.id()}/moves",
      "/cases/{unnamed.id()}",
      "/cases/{unnamed.id()}/moves",
      "/cases?limit=1",
      "/cases?clinic=mua",
      "/cases?needs=missing_moves",
      "/cases?after={request.id()}",
    ])
  })
}

test "one district can't fill another's case, even under the same id" with scenarios {
  with_server(() => {
    (mercy, request) = (hire("mercy", :clinic), request_by("mercy"))
    for number in 0..5 {
      name: Name = "stranger-{number}"
      quotes = List.filled_by(100, amount => after([request], name, estimate(amount)))
      expect upload(hire(name, :technician, "zomba"), quotes).status() == 200
    }

    eleven = List.filled_by(11, amount => after([request], "latecomer", estimate(amount)))
    expect refusal(upload(hire("latecomer", :technician, "zomba"), eleven)) == "case_full"
    expect upload(mercy, [request]).json_at("moves.0.is_new") == "true"
    expect move_count(mercy, request.id()) == 1

    quotes = List.filled_by(11, amount => after([request], "thoko", estimate(amount)))
    expect upload(hire("thoko", :technician), quotes).status() == 200
  })
}

test "one person can't fill a case, and a repeat still works at the limit" with scenarios {
  with_server(() => {
    (thoko, mercy) = (hire("thoko", :technician), hire("mercy", :clinic))
    request = request_by("mercy")
    quotes = List.filled_by(101, amount => after([request], "thoko", estimate(amount)))
    expect upload(thoko, quotes[..100]).status() == 200
    expect upload(thoko, quotes[100..]).text_at("error") == "too_many_moves"
    expect upload(thoko, quotes[..100]).status() == 200
    expect upload(mercy, [request]).status() == 200
  })
}

fn refusal(reply: Reply) -> Text {
  expect reply.status() == 409
  reply.text_at("error")
}

test "one person can save 10,000,000 bytes and no more, and others can still upload"
    with scenarios {
  set_time_limit(120s)
  with_server(() => {
    (mercy, tadala) = (hire("mercy", :clinic), admit(other_nurse))
    requests = List.filled_by(6, signed_at => Move { ..request_by("mercy"), signed_at })
    expect upload(mercy, requests).status() == 200
    large =
      List.filled_by(298, i => cancellation_of_size(33_660, "tadala", requests[i / 50].id(), i))
    for batch in large[..297].chunks(50) { expect upload(tadala, batch).status() == 200 }
    expect refusal(upload(tadala, large[297..])) == "too_many_bytes"

    case = requests[5].id()
    pair = List.filled_by(2, i => cancellation_of_size(1_500, "tadala", case, i))
    expect refusal(upload(tadala, pair)) == "too_many_bytes" and move_count(mercy, case) == 48
    expect upload(tadala, [cancellation_of_size(2_980, "tadala", case, 0)]).status() == 200
    expect refusal(upload(tadala, [request_by("tadala")])) == "too_many_bytes"

    kill()
    start([])
    expect refusal(upload(tadala, [request_by("tadala")])) == "too_many_bytes"
    expect upload(tadala, large[..1]).json_at("moves.0.is_new") == "false"
    expect upload(mercy, [request_by("mercy"), after(requests[..1], "mercy", cancel)]).status()
      == 200
    expect upload(hire("nurse", :clinic, "zomba"), [request_by("nurse")]).status() == 200
  })
}

test "a case that others have filled can still be resolved, and its work recorded" with scenarios {
  with_server(() => {
    (mercy, thoko) = (hire("mercy", :clinic), hire("thoko", :technician))
    (grace, chief) = (hire("grace", :officer), hire("chifundo", :district_officer))
    request = request_by("mercy")
    quote = after([request], "thoko", estimate(90_000))
    approval = after([quote], "grace", approve(quote.id()))
    cancellation = after([quote], "mercy", cancel)
    expect upload(mercy, [request, cancellation]).status() == 200
    expect upload(thoko, [quote]).status() == 200 and upload(grace, [approval]).status() == 200
    for number, count in [100, 100, 100, 100, 96] {
      name: Name = "meddler-{number}"
      void = after([cancellation], name, cancel)
      voids = List.filled_by(count, signed_at => Move { ..void, signed_at })
      expect upload(admit(Person { ..other_nurse, name }), voids).status() == 200
    }

    resolution = after([approval, cancellation], "chifundo", resolve(approval.id()))
    expect upload(chief, [resolution]).status() == 200
    expect mercy.get("/cases/{request.id()}").text_at("status") == "approved"

    work = after([resolution], "thoko", work_on(quote.id(), 1_000))
    records = List.filled_by(10, signed_at => Move { ..work, signed_at })
    expect refusal(upload(thoko, records)) == "case_full" and move_count(mercy, request.id()) == 501
    expect upload(thoko, records[..9]).status() == 200
    expect mercy.get("/cases/{request.id()}").int_at("spending.covered") == 9_000
    expect mercy.get("/cases").int_at("cases.0.spending.covered") == 9_000

    expect refusal(upload(thoko, records[9..])) == "case_full"
    expect refusal(upload(log_in("meddler-4"), [after([quote], "meddler-4", cancel)]))
      == "case_full"
    expect upload(thoko, records[..9]).status() == 200 and move_count(mercy, request.id()) == 510
  })
}

test "devices that race for someone's last places in a full case don't get more" with scenarios {
  with_server(() => {
    request = request_by("mercy")
    for number in 0..5 {
      name: Name = "crowd-{number}"
      quotes = List.filled_by(100, amount => after([request], name, estimate(amount)))
      expect upload(hire(name, :technician), quotes).status() == 200
    }

    names: List<Name> = ["thoko", "yamikani"]
    clients = names.map(name => hire(name, :technician))
    statuses = tasks.map_index(8, i => {
      batch = List.filled_by(5, amount => after([request], names[i % 2], estimate(5 * i + amount)))
      upload(clients[i % 2], batch).status()
    })

    expect statuses.sorted() == [200, 200, 200, 200, 409, 409, 409, 409]
    expect move_count(clients[0], request.id()) == 520
  })
}

test "whatever fails, an acknowledged move is kept and a retry doesn't save it twice"
    with scenarios {
  with_server(() => {
    thoko = hire("thoko", :technician)
    request = request_by("mercy")
    quotes = [100, 100, 200].map(amount => after([request], "thoko", estimate(amount)))
    replies = simulate(() => tasks.map_index(3, i => upload(thoko, [quotes[i]])))

    saved = thoko.get("/cases/{request.id()}/moves")
    for i, reply in replies {
      if reply.end is :status(200) { expect saved.contains(quotes[i].id()) }
    }

    expect upload(thoko, quotes).status() == 200
    expect move_count(thoko, request.id()) == 2
  })
}

test "the same moves give the same case, in any order, with repeats and a restart" (seed: u32)
    with scenarios {
  var rng = random.new(seed)
  story = if each(true, false) {
    random_story(edit rng, length: 12)
  } else {
    story_of_corrections(edit rng, length: 10)
  }

  var arrivals = story.moves + rng.sample(story.moves, 4)
  rng.shuffle(edit arrivals)
  with_server(() => {
    clients = admit_cast()

    // Devices come into signal four at a time.
    for wave in arrivals.chunks(4) {
      statuses = tasks.map_index(
        wave.size,
        i => upload(clients[wave[i].1.by.name], [wave[i].1.move]).status(),
      )
      expect statuses.all(status => status == 200)
    }

    kill()
    start([])
    shown = clients["grace"].get("/cases/{story.case}").body
    expect shown == json.encode(Report(story.case, story.stored()))
  })
}

// Each district is a customer. The next two tests find every route by themselves.
fn set_up_district(district: Str) -> Customer {
  chief = hire("{district}-chief", :district_officer, district)
  (admin, spare) = (log_in("admin"), hire("{district}-spare", :district_officer, district))
  expect admin.put("/people/{district}-spare/access", `{"is_allowed":true}`).status() == 204
  nurse = hire("{district}-nurse", :clinic, district)
  technician = hire("{district}-technician", :technician, district)
  request = request_by("{district}-nurse")
  quote = after([request], "{district}-technician", estimate(100))
  expect upload(nurse, [request]).status() == 200
  expect upload(technician, [quote]).status() == 200
  Customer {
    people: [chief, nurse, technician],
    staff: [admin],
    staff_only: ["/people/*"],
    leavers: [
      (spare, admin.new_request("PUT", "/people/{district}-spare/access", `{"is_allowed":false}`)),
    ],
  }
}

test "each route keeps districts apart" with scenarios {
  set_time_limit(5m)
  access_test.run(with_server, set_up_district)
}

test "no sequence of requests breaks a rule" (seed: request_search.Seed) with scenarios {
  request_search.run(with_server, seed, set_up_district)
}
