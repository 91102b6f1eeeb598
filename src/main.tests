// A scene runs the real server on a simulated network, disk and clock. Those here cover every
// route, and the rest are in scenes/, by subject.
import server/access_test { Customer }
import server/request_search
import server/scenarios
import ./cast { chief, nurse, other_chief, technician }
import ./people { Person }
import ./scenes/helpers { hire, log_in, upload }
import ./story { estimate, Story }

const admin_settings: List<Text> = ["ADMIN_NAME=admin", "ADMIN_PASSWORD=admin password"]

pub fn with_server(scene: fn()) { scenarios.run(main, settings: admin_settings, scene) }

// Each district is a customer. The next two tests find every route by themselves.
fn set_up_district(district: Str) -> Customer {
  chifundo = hire(posted_to(district, chief))
  (admin, spare) = (log_in("admin"), posted_to(district, other_chief))
  (leaver, access) = (hire(spare), "/people/{spare.name}/access")
  expect admin.put(access, `{"is_allowed":true}`).status() == 204
  (mercy, thoko) = (hire(posted_to(district, nurse)), hire(posted_to(district, technician)))
  var story = Story(posted_to(district, nurse), note: "No water in {district}")
  quote = story.then(posted_to(district, technician), estimate(100))
  expect upload(mercy, story.batch([story.case])).status() == 200
  expect upload(thoko, story.batch([quote])).status() == 200
  Customer {
    people: [chifundo, mercy, thoko],
    staff: [admin],
    staff_only: ["/people/*"],
    leavers: [(leaver, admin.new_request("PUT", access, `{"is_allowed":false}`))],
  }
}

fn posted_to(district: Str, person: Person) -> Person {
  Person { ..person, name: "{district}-{person.name}", district }
}

test "each route keeps districts apart" with scenarios {
  set_time_limit(5m)
  access_test.run(with_server, set_up_district)
}

test "no sequence of requests breaks a rule" (seed: request_search.Seed) with scenarios {
  request_search.run(with_server, seed, set_up_district)
}
