// People's accounts, and the admins who manage them.
import json
import random
import server/scenarios { anonymous, as_user, kill, Reply, start, TestClient }
import ../cast { chief, nurse, officer }
import ../main { with_server }
import ../people { Person }
import ../story { cancel, Story }
import ./helpers { add_person, hire, log_in, try_log_in, upload }

with scenarios

fn restart_with_admin(name: Str) {
  kill()
  start(["ADMIN_NAME={name}", "ADMIN_PASSWORD={name} password"])
}

fn set_access(client: TestClient, name: Str, is_allowed: Bool) -> Reply {
  body = json.object().put("is_allowed", is_allowed).finish()
  client.put("/people/{name.percent_encode()}/access", body)
}

fn set_password(client: TestClient, name: Str, password: Str) -> Reply {
  body = json.object().put("password", password).finish()
  client.put("/people/{name.percent_encode()}/password", body)
}

fn is_forbidden(reply: Reply, code: Str) -> Bool {
  reply.status() == 403 and reply.text_at("error") == code
}

test "only an admin adds people, and their accounts survive a crash" {
  with_server(() => {
    chifundo = hire(chief)
    friend = Person { name: "friend", district: "dedza", role: :officer }
    expect add_person(chifundo, friend).status() == 403
    expect add_person(anonymous(), friend).status() == 401

    kill()
    start([])
    expect log_in("chifundo").get("/me").text_at("role") == "district_officer"
    expect add_person(log_in("admin"), Person { ..friend, name: "chifundo" }).status() == 409
  })
}

test "a post has to make sense" {
  with_server(() => {
    admin = log_in("admin")
    for person in [
      `{"name":"ann","district":"dedza","role":"clinic"}`,
      `{"name":"ann","district":"dedza","role":"officer","clinic":"mua"}`,
      `{"name":"ann","district":"Dedza","role":"officer"}`,
      `{"name":"ann","district":"dedza","role":"minister"}`,
    ] {
      body = "\{\"person\":{person},\"password\":\"a long password\"}"
      expect admin.post("/people", body).status() == 400
    }
  })
}

test "people change their own passwords, and an admin resets a forgotten one" {
  with_server(() => {
    grace = hire(officer)
    wrong = `{"old_password":"a wild guess","password":"a new password"}`
    expect grace.put("/me/password", wrong).status() == 403
    expect grace.put("/me/password", wrong.replace("a wild guess", "grace password")).status()
      == 200
    expect try_log_in("grace", "grace password").status() == 401
    renewed = as_user("grace").with_login(try_log_in("grace", "a new password"))

    reset = `{"password":"grace password"}`
    expect renewed.put("/people/grace/password", reset).status() == 403
    expect log_in("admin").put("/people/Grace/password", reset).status() == 404
    expect log_in("admin").put("/people/grace/password", reset).status() == 204
    expect renewed.get("/me").status() == 401 and log_in("grace").get("/me").status() == 200
  })
}

test "logging out ends just that session, and a restart doesn't bring it back" {
  with_server(() => {
    (first, second) = (hire(officer), log_in("grace"))
    expect first.post("/logout", "").status() == 204
    expect first.get("/me").status() == 401 and second.get("/me").status() == 200

    kill()
    start([])
    expect first.get("/me").status() == 401 and second.get("/me").status() == 200
  })
}

test "someone who is shut out can't upload, and their earlier moves stand" {
  with_server(() => {
    (mercy, grace, admin) = (hire(nurse), hire(officer), log_in("admin"))
    var story = Story()
    cancellation = story.then(nurse, cancel)
    expect upload(mercy, story.batch([story.case])).status() == 200
    expect admin.put("/people/mercy/access", `{"is_allowed":false}`).status() == 204
    expect upload(mercy, story.batch([cancellation])).status() == 401
    expect try_log_in("mercy", "mercy password").status() == 403
    expect grace.get("/cases/{story.case}").text_at("status") == "undecided"

    expect admin.put("/people/mercy/access", `{"is_allowed":true}`).status() == 204
    expect upload(log_in("mercy"), story.batch([cancellation])).status() == 200
  })
}

test "a new admin takes back a stolen admin account" {
  with_server(() => {
    theft = `{"old_password":"admin password","password":"thief password"}`
    thief = as_user("thief").with_login(log_in("admin").put("/me/password", theft))

    restart_with_admin("second")
    expect is_forbidden(set_access(thief, "second", false), "outranked")
    expect is_forbidden(set_password(thief, "second", "thief password"), "outranked")
    second = log_in("second")
    expect set_access(second, "admin", false).status() == 204
    expect thief.get("/me").status() == 401
    expect is_forbidden(try_log_in("admin", "thief password"), "shut_out")

    restart_with_admin("admin")
    expect is_forbidden(try_log_in("admin", "thief password"), "shut_out")
    expect set_password(second, "admin", "owner password").status() == 204
    expect set_access(second, "admin", true).status() == 204
    expect try_log_in("admin", "thief password").status() == 401
    expect try_log_in("admin", "admin password").status() == 401
    owner = as_user("owner").with_login(try_log_in("admin", "owner password"))
    expect add_person(owner, officer).status() == 201
    expect is_forbidden(set_access(owner, "second", false), "outranked")
    expect is_forbidden(set_access(second, "second", false), "outranked")

    restart_with_admin("third")
    third = log_in("third")
    for name in ["admin", "second"] { expect set_access(third, name, false).status() == 204 }
    expect owner.get("/me").status() == 401 and second.get("/me").status() == 401
  })
}

test "an ADMIN_NAME that a person has, in any capitals, changes nothing" {
  with_server(() => {
    _ = (hire(officer), hire(nurse))
    restart_with_admin("Grace")
    for name in ["Grace", "grace"] { expect try_log_in(name, "Grace password").status() == 401 }
    expect log_in("grace").get("/me").text_at("role") == "officer"
    expect set_access(log_in("grace"), "mercy", false).status() == 403
    for path in ["/me", "/cases"] { expect is_forbidden(log_in("admin").get(path), "no_post") }
  })
}

// An admin's name comes from a setting, so it needn't be one that a person could have.
const admin_names: List<Text> = [
  "admin",
  "second",
  "Root_1",
  "Ŵatipa Phiri",
  "owner@example.com",
  "it;desk?%2F#",
]

test "an admin can manage just those who were added before, however the server is restarted" (
  seed: u32,
) {
  var rng = random.new(seed)
  with_server(() => {
    grace = hire(officer)
    var added: List<Text> = ["admin"]
    for _ in 0..5 {
      name = rng.choice(admin_names + ["grace"]) else panic("there are names")
      restart_with_admin(name)
      if name != "grace" { added.push_unique(name) }
      expect set_access(grace, "admin", false).status() == 403

      (ours, theirs) = (rng.below(added.size), rng.below(added.size))
      expect_rank(added[ours], added[theirs], is_above: ours > theirs)
    }

    restart_with_admin("last")
    for name in added { expect_rank("last", name, is_above: true) }
  })
}

// Tries each route by which one admin manages another, and leaves the other's account as it was.
fn expect_rank(name: Str, other: Str, is_above: Bool) {
  (admin, target) = (log_in(name), log_in(other))
  for reply in [
    set_access(admin, other, false),
    set_password(admin, other, "{other} password"),
    set_access(admin, other, true),
  ] {
    expect if is_above { reply.status() == 204 } else { is_forbidden(reply, "outranked") }
  }

  expect (target.get("/me").status() == 401) == is_above
}
