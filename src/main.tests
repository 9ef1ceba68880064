// Tests of the whole server, which find each route by themselves.
import server/access_test { Customer }
import server/request_search
import server/scenarios
import ./scenes { budget, january, report_absence, sign_up, upload, with_server }

fn set_up_volunteer(name: Str) -> Customer {
  volunteer = sign_up(name)
  _ = report_absence(volunteer, budget, january(1))
  _ = upload(volunteer, budget, january(2), "roads,120")
  Customer { people: [volunteer] }
}

// This sends thousands of generated requests, and fails if one breaks a rule in state.stet, causes
// a panic or gets a 500.
test "no sequence of requests breaks a rule" (seed: request_search.Seed) with scenarios {
  request_search.run(with_server, seed, set_up_volunteer)
}
