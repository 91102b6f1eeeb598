// A scene runs the real server on a simulated network, disk and clock. Those here cover every
// route, and the rest are in scenes/, by subject.
import server/access_test { Customer }
import server/request_search
import server/scenarios
import ./story { estimate }
import ./scenes/helpers { after, hire, log_in, request_by, upload }

const admin_settings: List<Text> = ["ADMIN_NAME=admin", "ADMIN_PASSWORD=admin password"]

pub fn with_server(scene: fn()) { scenarios.run(main, settings: admin_settings, scene) }

// Each district is a customer. The next two tests find every route by themselves.
fn set_up_district(district: Str) -> Customer {
  chief = hire("{district}-chief", :district_officer, district)
  (admin, spare) = (log_in("admin"), hire("{district}-spare", :district_officer, district))
  expect admin.put("/people/{district}-spare/access", `{"is_allowed":true}`).status() == 204
  nurse = hire("{district}-nurse", :clinic, district)
  technician = hire("{district}-technician", :technician, district)
  request = request_by("{district}-nurse")
  quote = after([request], "{district}-technician", estimate(100))
  expect upload(nurse, [request]).status() == 200
  expect upload(technician, [quote]).status() == 200
  Customer {
    people: [chief, nurse, technician],
    staff: [admin],
    staff_only: ["/people/*"],
    leavers: [
      (spare, admin.new_request("PUT", "/people/{district}-spare/access", `{"is_allowed":false}`)),
    ],
  }
}

test "each route keeps districts apart" with scenarios {
  set_time_limit(5m)
  access_test.run(with_server, set_up_district)
}

test "no sequence of requests breaks a rule" (seed: request_search.Seed) with scenarios {
  request_search.run(with_server, seed, set_up_district)
}
