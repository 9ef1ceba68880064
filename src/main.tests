// Tests of the whole server, which find each route by themselves.
import server/access_test { Customer }
import server/request_search
import server/scenarios
import ./scenes {
  budget, january, log_in, rename, report_absence, rule_on, sign_up, upload, with_server,
}

// Sends each write once, so that the tests below have a working request to vary.
fn set_up_people(name: Str) -> Customer {
  (admin, moderator, volunteer) = (log_in("admin"), sign_up("{name}mod"), sign_up(name))
  _ = admin.put("/moderators/{name}", "")
  _ = admin.delete("/moderators/{name}")
  _ = admin.put("/moderators/{name}mod", "")
  _ = report_absence(volunteer, budget, january(1))
  capture = upload(volunteer, budget, january(2), "roads,120")
  for action in ["discount", "restore"] { _ = rule_on(moderator, capture, action) }
  _ = rename(volunteer, name)
  Customer {
    people: [moderator, volunteer],
    staff: [admin],
    staff_only: ["/moderators/*"],
    refused: [
      (volunteer, "POST PUT DELETE /* except /captures /absences /join /login /logout /rename"),
    ],
  }
}

// This sends thousands of generated requests, and fails if one breaks a rule in state_rules.stet,
// causes a panic or gets a 500.
test "no sequence of requests breaks a rule" (seed: request_search.Seed) with scenarios {
  request_search.run(with_server, seed, set_up_people)
}

// Everything that's read is public, so this is about roles: a route that's added later has to
// refuse a volunteer's write, unless it's listed above.
test "each write is refused to those who lack its role" with scenarios {
  set_time_limit(5m)
  access_test.run(with_server, set_up_people, [:shared("/*"), :shared_reply("GET /*")])
}
