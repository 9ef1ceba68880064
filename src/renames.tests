// Members change their names, on a shelf where ann got A on the 1st, bo got A on the 2nd and B on
// the 9th, and cy is a moderator.
import json
import tasks
import server/scenarios { anonymous, kill, Reply, start, TestClient }
import ./scenes {
  column, dataset, history, log_in, march, rename, report_absence, rule_on, sign_up, upload,
  with_saved_shelf, with_server,
}
import ./shelves

with scenarios

const a = "https://data.gov.tw/a.csv"
const b = "https://data.gov.tw/b.csv"

data People { admin: TestClient, ann: TestClient, bo: TestClient, cy: TestClient }

fn with_new_shelf(scene: fn(People)) {
  with_server(() => {
    (admin, ann, bo, cy) = (log_in("admin"), sign_up("ann"), sign_up("bo"), sign_up("cy"))
    _ = admin.put("/moderators/cy", "")
    _ = upload(ann, a, march(1), "A")
    _ = upload(bo, a, march(2), "A")
    _ = upload(bo, a, march(9), "B")
    scene(People { admin, ann, bo, cy })
  })
}

fn with_shelf_before_rename(scene: fn(People)) {
  with_saved_shelf(shelves.before_rename, () => {
    scene(People { admin: log_in("admin"), ann: log_in("ann"), bo: log_in("bo"), cy: log_in("cy") })
  })
}

fn with_each_shelf(scene: fn(People)) {
  if each(true, false) { with_new_shelf(scene) } else { with_shelf_before_rename(scene) }
}

const first = "periods.0.versions.0"
const second = "periods.1.versions.0"

// Reads the capture of one of a version's sightings.
fn capture_in(version: Str, index: Int = 0) -> Reply {
  anonymous().get("/captures/{history(a).text_at("{version}.sightings.{index}.capture")}")
}

fn shown_again(capture: Reply) -> Reply { anonymous().get("/captures/{capture.text_at("id")}") }

fn captures_by(name: Str) -> Reply { anonymous().get("/volunteers/{name}/captures") }

fn log_in_as(name: Str, password: Str) -> Reply {
  anonymous().post("/login", "name={name}&password={password}", :form)
}

test "the new name stands wherever the old one did, even after a restart" {
  with_each_shelf(People { ann, .. } => {
    expect history(a).json_at("{first}.witnesses") == `["ann","bo"]`
    capture = capture_in(first)
    renamed = rename(ann, "mei")
    expect renamed.status() == 200 and renamed.body == `{"name":"mei"}`

    for _ in 0..2 {
      for reply in [history(a), dataset(a, "2026-03-01")] {
        expect reply.json_at("{first}.witnesses") == `["bo","mei"]`
        expect column(reply, "{first}.sightings", "volunteer") == "mei bo"
        expect reply.text_at("{first}.sightings.0.capture") == capture.text_at("id")
      }

      expect shown_again(capture).body == capture.body.replace(`"ann"`, `"mei"`)
      for list in ["/captures?address={a}", "{capture.text_at("file.download")}/captures"] {
        expect anonymous().get(list).text_at("captures.0.volunteer") == "mei"
      }

      kill()
      start([])
    }
  })
}

test "a member is found by the new name and logs in with it, and their token still works" {
  with_each_shelf(People { ann, .. } => {
    _ = rename(ann, "mei")
    expect captures_by("mei").json_at("captures") == "[{capture_in(first).body}]"
    expect captures_by("ann").status() == 404
    expect log_in_as("mei", "ann+long+phrase").text_at("name") == "mei"
    expect log_in_as("ann", "ann+long+phrase").status() == 401

    uploaded = upload(ann, b, march(3), "B")
    expect uploaded.status() == 201 and uploaded.text_at("volunteer") == "mei"
  })
}

test "a moderator's rulings and role go with their new name" {
  with_each_shelf(People { admin, cy, .. } => {
    capture = rule_on(cy, capture_in(second), "discount")
    expect rename(cy, "小明").status() == 200
    expect shown_again(capture).text_at("rulings.0.moderator") == "小明"
    expect column(rule_on(cy, capture, "restore"), "rulings", "moderator") == "小明 小明"

    expect admin.delete("/moderators/cy").status() == 404
    expect admin.put("/moderators/cy", "").status() == 404
    expect admin.delete("/moderators/{"小明".percent_encode()}").status() == 204
    expect rule_on(cy, capture, "discount").status() == 403
  })
}

test "a ruling that an earlier build saved shows its moderator's new name" {
  with_shelf_before_rename(People { cy, .. } => {
    expect column(capture_in(first, 1), "rulings", "moderator") == "cy cy"
    _ = rename(cy, "小明")
    expect column(capture_in(first, 1), "rulings", "moderator") == "小明 小明"
  })
}

test "a change of name that's refused changes nothing" {
  with_each_shelf(People { ann, .. } => {
    before = history(a).body
    for (reply, status, code) in [
      (rename(ann, "BO"), 409, "taken"),
      (rename(ann, ""), 400, "bad_name"),
      (rename(ann, "a/b"), 400, "bad_name"),
      (rename(ann, "a".repeat(65)), 400, "bad_name"),
      (ann.post("/rename", "name=mei&password=bo+long+phrase", :form), 403, "bad_password"),
    ] {
      expect reply.status() == status and reply.text_at("error") == code
    }

    expect ann.post("/rename", "name=mei", :form).status() == 400
    expect anonymous().post("/rename", "name=mei&password=ann+long+phrase", :form).status() == 401
    expect history(a).body == before
    expect captures_by("ann").status() == 200 and captures_by("mei").status() == 404
  })
}

test "a name can be sent unchanged, change its case, and be changed back" {
  with_each_shelf(People { ann, .. } => {
    (before, capture) = (history(a).body, capture_in(first))
    for name in ["ann", "Ann", "mei", "ann"] {
      reply = ann.post(
        "/rename",
        json.object().put("name", name).put("password", "ann long phrase").finish(),
      )
      expect reply.status() == 200 and reply.text_at("name") == name
      expect shown_again(capture).text_at("volunteer") == name
    }

    expect history(a).body == before
  })
}

test "the 20 witnesses and sightings that are listed go by the new name" {
  with_new_shelf(People { bo, .. } => {
    names = List.filled_by(21, i => "v{(i + 1).zero_pad(2)}")
    others = names.map(name => sign_up(name))
    for volunteer in others { _ = upload(volunteer, a, march(10), "B") }
    expect history(a).int_at("{second}.witness_count") == 22
    expect history(a).json_at("{second}.witnesses") == json.encode([Text("bo")] + names[..19])

    _ = rename(bo, "zed")
    expect history(a).int_at("{second}.witness_count") == 22
    expect history(a).json_at("{second}.witnesses") == json.encode(copy names[..20])

    _ = rename(others[20], "al")
    expect column(history(a), "{second}.sightings", "volunteer") == "zed al {names[..18].join(" ")}"
  })
}

test "under a new name, a member is the same witness and a report is the same capture" {
  with_each_shelf(People { ann, cy, .. } => {
    capture = capture_in(first)
    _ = rename(ann, "mei")

    // Two volunteers would clash here.
    _ = upload(ann, a, march(1, "09:59:00"), "C")
    _ = upload(ann, a, march(3), "A")
    expect column(history(a), "periods", "event") == "first_captured changed changed"
    expect history(a).json_at("{second}.witnesses") == `["bo","mei"]`

    _ = rule_on(cy, capture, "discount")
    again = upload(ann, a, march(1), "A")
    expect again.status() == 200 and again.body == shown_again(capture).body
    expect again.json_at("discounted") == "true"
  })
}

test "whoever takes a name that was given up gets nothing of its earlier holder's" {
  with_each_shelf(People { ann, cy, .. } => {
    capture = capture_in(first)
    _ = rule_on(cy, capture_in(second), "discount")
    _ = rename(ann, "mei")
    _ = rename(cy, "di")
    (new_ann, new_cy) = (sign_up("ann"), sign_up("cy"))
    expect captures_by("ann").int_at("captures.size") == 0
    expect rule_on(new_cy, capture, "discount").status() == 403
    expect rename(ann, "ann").status() == 409

    same_report = upload(new_ann, a, march(1), "A")
    expect same_report.status() == 201 and same_report.text_at("volunteer") == "ann"
    expect upload(new_ann, a, march(1), "A").status() == 200
    expect history(a).json_at("{first}.witnesses") == `["ann","bo","mei"]`
    expect column(history(a), "{first}.sightings", "volunteer") == "ann mei bo"
    expect capture_in(first).body == same_report.body

    _ = rename(new_ann, "zoe")
    _ = rename(new_cy, "ed")
    expect history(a).json_at("{first}.witnesses") == `["bo","mei","zoe"]`
    expect shown_again(capture).text_at("volunteer") == "mei"
    expect captures_by("bo").text_at("captures.0.rulings.0.moderator") == "di"
  })
}

test "two members can swap names, and each keeps their own captures" {
  with_each_shelf(People { ann, bo, .. } => {
    for (member, name) in [(ann, "mei"), (bo, "ann"), (ann, "bo")] {
      expect rename(member, name).status() == 200
    }

    expect column(history(a), "{first}.sightings", "volunteer") == "bo ann"
    expect column(captures_by("ann"), "captures", "volunteer") == "ann ann"
    expect upload(ann, a, march(1), "A").status() == 200
    expect upload(ann, a, march(2), "A").status() == 201
  })
}

test "nobody can take the handle of a name's later holder as their name" {
  with_new_shelf(People { ann, .. } => {
    id = log_in_as("bo", "bo+long+phrase").text_at("id")
    expect not id.contains("@") and rename(ann, "/{id}").text_at("error") == "bad_name"
  })
}

test "the admin can change their name, and a restart makes no second admin" {
  with_each_shelf(People { admin, .. } => {
    expect rename(admin, "root").status() == 200
    kill()
    start([])
    expect log_in_as("admin", "admin+long+phrase").status() == 401
    expect admin.put("/moderators/bo", "").status() == 204
  })
}

test "when two members and a newcomer ask for a name at once, one of them gets it" {
  with_new_shelf(People { ann, bo, .. } => {
    replies = simulate(only: [], () => tasks.map([some(ann), some(bo), none], asker => {
      member = asker else return anonymous().post("/join", "name=MEI&password=a+long+phrase", :form)
      rename(member, "mei")
    }))

    expect replies.map(reply => reply.status()).sorted() == [200, 409, 409]
    expect column(history(a), "{first}.sightings", "volunteer")
      == if replies[0].status() == 200 {
        "mei bo"
      } else if replies[1].status() == 200 {
        "ann mei"
      } else {
        "ann bo"
      }
  })
}

test "uploads that race with two changes of name all end up under the one that stands" {
  with_shelf_before_rename(People { ann, .. } => {
    statuses = simulate(only: [], () => tasks.map([1, 3, 4, 5], turn => match turn {
      4 => rename(ann, "mei").status()
      5 => rename(ann, "zoe").status()
      else => upload(ann, a, march(turn), "A").status()
    }))

    expect statuses == [200, 201, 200, 200]
    name = if captures_by("mei").status() == 200 { "mei" } else { "zoe" }
    expect column(captures_by(name), "captures", "volunteer") == "{name} {name}"
    expect history(a).json_at("{first}.witnesses") == "[\"bo\",\"{name}\"]"
  })
}

test "whatever fails, an account and its captures have the same name" {
  with_shelf_before_rename(People { ann, .. } => {
    reply = simulate(() => rename(ann, "mei"))
    scenarios.power_loss()
    start([])
    name = capture_in(first).text_at("volunteer")
    expect name == "mei" or (name == "ann" and reply.end is not :status(200))
    expect column(captures_by(name), "captures", "volunteer") == name
  })
}

fn with_key(member: TestClient, key: Str) -> TestClient {
  member.with_header("idempotency-key", key)
}

// Sends a file or an absence for the 5th.
fn report(member: TestClient, file: Str?) -> Reply {
  if file is some(bytes) {
    upload(member, a, march(5), bytes)
  } else {
    report_absence(member, a, march(5))
  }
}

test "an upload that's repeated under its key shows its volunteer's new name" {
  file = each(some("A"), none)
  with_new_shelf(People { ann, bo, .. } => {
    (anns, bos) = (report(with_key(ann, "k"), file), report(with_key(bo, "k"), file))
    _ = rename(ann, "mei")
    again = report(with_key(ann, "k"), file)
    expect again.status() == 200 and again.body == anns.body.replace(`"ann"`, `"mei"`)

    // Nothing has changed for bo.
    repeat = report(with_key(bo, "k"), file)
    expect repeat.status() == 201 and repeat.body == bos.body
  })
}

test "a repeat doesn't show a name that was held only for a while" {
  with_new_shelf(People { ann, .. } => {
    _ = rename(ann, "mei")
    _ = report(with_key(ann, "k"), "A")
    _ = rename(ann, "ann")
    expect report(with_key(ann, "k"), "A").text_at("volunteer") == "ann"
  })
}

test "nor does a repeat of an upload that an earlier build answered" {
  with_shelf_before_rename(People { ann, .. } => {
    expect upload(with_key(ann, "first"), a, march(1), "A").status() == 201
    _ = rename(ann, "mei")
    expect upload(with_key(ann, "first"), a, march(1), "A").text_at("volunteer") == "mei"
  })
}

test "an upload that's repeated under its key shows a moderator's new name" {
  file = each(some("A"), none)
  with_new_shelf(People { ann, cy, .. } => {
    _ = rule_on(cy, report(ann, file), "discount")
    expect report(with_key(ann, "k"), file).text_at("rulings.0.moderator") == "cy"
    _ = rename(cy, "di")
    expect report(with_key(ann, "k"), file).text_at("rulings.0.moderator") == "di"
  })
}

test "a ruling that's repeated under its key isn't made again, and shows today's names" {
  with_new_shelf(People { admin, ann, cy, .. } => {
    capture = capture_in(first)
    discounted = rule_on(with_key(cy, "k"), capture, "discount")
    restored = rule_on(with_key(admin, "k"), capture, "restore")
    expect rule_on(with_key(cy, "k"), capture, "discount").body == discounted.body

    _ = rename(ann, "mei")
    _ = rename(cy, "di")
    for (member, action, earlier) in [(admin, "restore", restored), (cy, "discount", discounted)] {
      again = rule_on(with_key(member, "k"), capture, action)
      expect again.status() == 200
      expect again.body == earlier.body.replace(`"ann"`, `"mei"`).replace(`"cy"`, `"di"`)
    }

    expect column(shown_again(capture), "rulings", "discounted") == "true false"
  })
}

test "no reply to a sign-up, a login or a change of name is sent again under its key" {
  with_server(() => {
    // A route that takes a password ignores a key of under 16 bytes.
    (joiner, visitor) =
      (with_key(anonymous(), "1".repeat(16)), with_key(anonymous(), "2".repeat(16)))
    form = "name=ann&password=ann+long+phrase"
    joined = joiner.post("/join", form, :form)
    ann = scenarios.as_user("ann").with_login(visitor.post("/login", form, :form))
    keyed = with_key(ann, "3".repeat(16))
    _ = rename(keyed, "mei")
    expect rename(keyed, "mei").text_at("error") == "already_done"

    // Once the name has changed, each of these is a new request.
    expect visitor.post("/login", form, :form).status() == 401
    expect joiner.post("/join", form, :form).text_at("id") != joined.text_at("id")
    _ = rename(ann, "zoe")
    expect rename(keyed, "mei").text_at("name") == "mei"
    expect captures_by("mei").status() == 200 and captures_by("zoe").status() == 404
  })
}
