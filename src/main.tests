// These tests run the real server on a simulated network, disk and clock.
import json
import server/access_test { Customer }
import server/request_search
import server/scenarios { Reply, TestClient, anonymous, as_user, kill, start }
import ./people { Person, Role }

const admin_settings: List<Text> = ["ADMIN_NAME=admin", "ADMIN_PASSWORD=admin password"]

fn with_server(scene: fn()) { scenarios.run(main, settings: admin_settings, scene) }

fn try_log_in(name: Str, password: Str) -> Reply {
  anonymous().post("/login", json.object().put("name", name).put("password", password).finish())
}

fn log_in(name: Str) -> TestClient {
  as_user(name).with_login(try_log_in(name, "{name} password"))
}

fn add_person(client: TestClient, person: Person) -> Reply {
  body = json.object().put("person", person).put("password", "{person.name} password")
  client.post("/people", body.finish())
}

// Gives someone an account, and logs them in.
fn hire(name: Str, role: Role, district: Str = "dedza") -> TestClient {
  person = Person { name, district, role, clinic: if role is :clinic { "mua" } else { none } }
  expect add_person(log_in("admin"), person).status() == 201
  log_in(name)
}

test "only an admin adds people, and their accounts survive a crash" with scenarios {
  with_server(() => {
    chief = hire("chief", :district_officer)
    friend = Person { name: "friend", district: "dedza", role: :officer }
    expect add_person(chief, friend).status() == 403
    expect add_person(anonymous(), friend).status() == 401

    kill()
    start([])
    expect log_in("chief").get("/me").text_at("role") == "district_officer"
    expect add_person(log_in("admin"), Person { ..friend, name: "chief" }).status() == 409
  })
}

test "a post has to make sense" with scenarios {
  with_server(() => {
    admin = log_in("admin")
    for person in [
      `{"name":"ann","district":"dedza","role":"clinic"}`,
      `{"name":"ann","district":"dedza","role":"officer","clinic":"mua"}`,
      `{"name":"ann","district":"Dedza","role":"officer"}`,
      `{"name":"ann","district":"dedza","role":"minister"}`,
    ] {
      body = "\{\"person\":{person},\"password\":\"a long password\"}"
      expect admin.post("/people", body).status() == 400
    }
  })
}

// Each district is a customer. The next two tests find every route by themselves.
fn set_up_district(district: Str) -> Customer {
  chief = hire("{district}-chief", :district_officer, district)
  spare = log_in("{district}-chief")
  Customer {
    people: [chief],
    staff: [log_in("admin")],
    staff_only: ["/people/*"],
    leavers: [(spare, spare.new_request("POST", "/logout", ""))],
  }
}

test "each route keeps districts apart" with scenarios {
  set_time_limit(5m)
  access_test.run(with_server, set_up_district)
}

test "no sequence of requests breaks a rule" (seed: request_search.Seed) with scenarios {
  request_search.run(with_server, seed, set_up_district)
}
