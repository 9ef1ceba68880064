// Tests of the whole server, which find each route by themselves.
import tasks
import server/access_test { Customer }
import server/request_search
import server/scenarios { anonymous, kill, start }
import ./scenes {
  budget, digest_of, history, january, log_in, rename, report_absence, rule_on, sign_up, upload,
  with_server,
}
import ./shelves

// Sends each write once, so that the tests below have a working request to vary.
fn set_up_people(name: Str) -> Customer {
  (admin, moderator, volunteer) = (log_in("admin"), sign_up("{name}mod"), sign_up(name))
  _ = admin.put("/moderators/{name}", "")
  _ = admin.delete("/moderators/{name}")
  _ = admin.put("/moderators/{name}mod", "")
  _ = report_absence(volunteer, budget, january(1))
  capture = upload(volunteer, budget, january(2), "roads,120")
  for action in ["discount", "restore"] { _ = rule_on(moderator, capture, action) }
  _ = rename(volunteer, name)
  Customer {
    people: [moderator, volunteer],
    staff: [admin],
    staff_only: ["/moderators/*"],
    refused: [
      (volunteer, "POST PUT DELETE /* except /captures /absences /join /login /logout /rename"),
    ],
  }
}

// This sends thousands of generated requests, and fails if one breaks a rule in state.stet, causes
// a panic or gets a 500.
test "no sequence of requests breaks a rule" (seed: request_search.Seed) with scenarios {
  request_search.run(with_server, seed, set_up_people)
}

// Everything that's read is public, so this is about roles: a route that's added later has to
// refuse a volunteer's write, unless it's listed above.
test "each write is refused to those who lack its role" with scenarios {
  set_time_limit(5m)
  access_test.run(with_server, set_up_people, [:shared("/*"), :shared_reply("GET /*")])
}

// slow/quota.py fills the real quota.
fn with_quota_of_10_bytes(scene: fn(), saved: [(Str, [u8])] = []) {
  scenes.with_main(() => {
    serve(10)
    0
  }, saved, scene)
}

test "a volunteer's files may fill their quota, and no more" with scenarios {
  with_quota_of_10_bytes(() => {
    ann = sign_up("ann")
    expect upload(ann, budget, january(1), "123456").status() == 201
    refused = upload(ann, budget, january(2), "12345")
    expect refused.status() == 403 and refused.text_at("error") == "over_quota"
    expect history(budget).int_at("period_count") == 1
    expect anonymous().get("/files/{digest_of("12345")}").status() == 404
    expect upload(ann, budget, january(2), "1234").status() == 201

    kill()
    start([])
    expect upload(ann, budget, january(3), "1").status() == 403
    expect report_absence(ann, budget, january(3)).status() == 201
    expect upload(sign_up("bo"), budget, january(4), "12345").status() == 201
  })
}

test "a change of name leaves what's used of a quota as it was" with scenarios {
  with_quota_of_10_bytes(() => {
    ann = sign_up("ann")
    _ = upload(ann, budget, january(1), "123456")
    expect rename(ann, "mei").status() == 200
    expect upload(ann, budget, january(2), "12345").status() == 403
    expect upload(ann, budget, january(2), "1234").status() == 201
    expect upload(sign_up("ann"), budget, january(3), "0123456789").status() == 201
  })
}

test "a file counts only against whoever uploaded it first" with scenarios {
  with_quota_of_10_bytes(() => {
    (ann, bo) = (sign_up("ann"), sign_up("bo"))
    expect upload(ann, budget, january(1), "0123456789").status() == 201
    expect upload(bo, budget, january(1), "0123456789").status() == 201
    expect upload(bo, budget, january(2), "abcdefghij").status() == 201

    // Both quotas are full now, but they can still witness what's on the shelf.
    expect upload(ann, budget, january(1), "0123456789").status() == 200
    expect upload(ann, budget, january(3), "abcdefghij").status() == 201
    expect upload(bo, budget, january(4), "a").status() == 403
  })
}

test "two uploads at once can't share the last of a quota" with scenarios {
  with_quota_of_10_bytes(() => {
    ann = sign_up("ann")
    _ = upload(ann, budget, january(1), "123456")
    statuses = simulate(
      only: [],
      () => tasks.map(["abcd", "efgh"], body => upload(ann, budget, january(2), body).status()),
    )
    expect statuses.sorted() == [201, 403]
  })
}

test "a duplicate that's under way takes none of a quota" with scenarios {
  with_quota_of_10_bytes(() => {
    ann = sign_up("ann")
    _ = upload(ann, budget, january(1), "123456")
    statuses = simulate(
      only: [],
      () => tasks.map(["123456", "abcd"], body => upload(ann, budget, january(2), body).status()),
    )
    expect statuses == [201, 201]
  })
}

test "a mend takes none of its sender's quota, and gives none back" with scenarios {
  with_quota_of_10_bytes(() => {
    (ann, bo) = (sign_up("ann"), sign_up("bo"))
    _ = upload(ann, budget, january(1), "0123456789")
    _ = upload(bo, budget, january(2), "abcde")
    scenarios.remove_file(scenes.path_of("0123456789"))
    expect upload(bo, budget, january(1), "0123456789").status() == 201
    expect anonymous().get("/files/{digest_of("0123456789")}").body == "0123456789"
    expect upload(bo, budget, january(3), "fghij").status() == 201
    expect upload(ann, budget, january(3), "k").status() == 403
  })
}

test "a file that an earlier build saved still counts against its first uploader" with scenarios {
  with_quota_of_10_bytes(() => {
    (ann, bo) = (log_in("ann"), log_in("bo"))
    expect upload(ann, budget, january(1), "B").status() == 201
    kill()
    start([])
    for (volunteer, letter) in [(ann, "x"), (bo, "y")] {
      expect upload(volunteer, budget, january(2), letter.repeat(10)).status() == 403
      expect upload(volunteer, budget, january(2), letter.repeat(9)).status() == 201
    }
  }, shelves.before_rename)
}
