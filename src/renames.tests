// Members change their names, on a shelf where ann got A on the 1st, bo got A on the 2nd and B on
// the 9th, and cy is a moderator.
import json
import server/scenarios { anonymous, kill, Reply, start, TestClient }
import ./scenes {
  column, dataset, history, log_in, march, rename, rule_on, sign_up, upload, with_saved_shelf,
  with_server,
}

with scenarios

const a = "https://data.gov.tw/a.csv"
const b = "https://data.gov.tw/b.csv"

// The build before `/rename` wrote this data folder in a scene, so its passwords work in one. Its
// padding is cut off. There, ann uploaded under the idempotency key "first", and cy has also
// discounted bo's capture of the 2nd and restored it.
const saved_shelf = embed "named_shelf/"

data People { admin: TestClient, ann: TestClient, bo: TestClient, cy: TestClient }

fn with_new_shelf(scene: fn(People)) {
  with_server(() => {
    (admin, ann, bo, cy) = (log_in("admin"), sign_up("ann"), sign_up("bo"), sign_up("cy"))
    _ = admin.put("/moderators/cy", "")
    _ = upload(ann, a, march(1), "A")
    _ = upload(bo, a, march(2), "A")
    _ = upload(bo, a, march(9), "B")
    scene(People { admin, ann, bo, cy })
  })
}

fn with_old_shelf(scene: fn(People)) {
  with_saved_shelf(saved_shelf, () => {
    scene(People { admin: log_in("admin"), ann: log_in("ann"), bo: log_in("bo"), cy: log_in("cy") })
  })
}

fn with_each_shelf(scene: fn(People)) {
  if each(true, false) { with_new_shelf(scene) } else { with_old_shelf(scene) }
}

const first = "periods.0.versions.0"
const second = "periods.1.versions.0"

// Reads the capture of one of a version's sightings.
fn capture_in(version: Str, index: Int = 0) -> Reply {
  anonymous().get("/captures/{history(a).text_at("{version}.sightings.{index}.capture")}")
}

fn shown_again(capture: Reply) -> Reply { anonymous().get("/captures/{capture.text_at("id")}") }

fn captures_by(name: Str) -> Reply { anonymous().get("/volunteers/{name}/captures") }

fn log_in_as(name: Str, password: Str) -> Reply {
  anonymous().post("/login", "name={name}&password={password}", :form)
}

test "the new name stands wherever the old one did, even after a restart" {
  with_each_shelf(People { ann, .. } => {
    expect history(a).json_at("{first}.witnesses") == `["ann","bo"]`
    capture = capture_in(first)
    renamed = rename(ann, "mei")
    expect renamed.status() == 200 and renamed.body == `{"name":"mei"}`

    for _ in 0..2 {
      for reply in [history(a), dataset(a, "2026-03-01")] {
        expect reply.json_at("{first}.witnesses") == `["bo","mei"]`
        expect column(reply, "{first}.sightings", "volunteer") == "mei bo"
        expect reply.text_at("{first}.sightings.0.capture") == capture.text_at("id")
      }

      expect shown_again(capture).body == capture.body.replace(`"ann"`, `"mei"`)
      for list in ["/captures?address={a}", "{capture.text_at("file.download")}/captures"] {
        expect anonymous().get(list).text_at("captures.0.volunteer") == "mei"
      }

      kill()
      start([])
    }
  })
}

test "a member is found by the new name and logs in with it, and their token still works" {
  with_each_shelf(People { ann, .. } => {
    _ = rename(ann, "mei")
    expect captures_by("mei").json_at("captures") == "[{capture_in(first).body}]"
    expect captures_by("ann").status() == 404
    expect log_in_as("mei", "ann+long+phrase").text_at("name") == "mei"
    expect log_in_as("ann", "ann+long+phrase").status() == 401

    uploaded = upload(ann, b, march(3), "B")
    expect uploaded.status() == 201 and uploaded.text_at("volunteer") == "mei"
  })
}

test "a moderator's rulings and role go with their new name" {
  with_each_shelf(People { admin, cy, .. } => {
    capture = rule_on(cy, capture_in(second), "discount")
    expect rename(cy, "小明").status() == 200
    expect shown_again(capture).text_at("rulings.0.moderator") == "小明"
    expect column(rule_on(cy, capture, "restore"), "rulings", "moderator") == "小明 小明"

    expect admin.delete("/moderators/cy").status() == 404
    expect admin.put("/moderators/cy", "").status() == 404
    expect admin.delete("/moderators/{"小明".percent_encode()}").status() == 204
    expect rule_on(cy, capture, "discount").status() == 403
  })
}

test "a ruling that an earlier build saved shows its moderator's new name" {
  with_old_shelf(People { cy, .. } => {
    expect column(capture_in(first, 1), "rulings", "moderator") == "cy cy"
    _ = rename(cy, "小明")
    expect column(capture_in(first, 1), "rulings", "moderator") == "小明 小明"
  })
}

test "a change of name that's refused changes nothing" {
  with_each_shelf(People { ann, .. } => {
    before = history(a).body
    for (reply, status, code) in [
      (rename(ann, "BO"), 409, "taken"),
      (rename(ann, ""), 400, "bad_name"),
      (rename(ann, "a/b"), 400, "bad_name"),
      (rename(ann, "a".repeat(65)), 400, "bad_name"),
      (ann.post("/rename", "name=mei&password=bo+long+phrase", :form), 403, "bad_password"),
    ] {
      expect reply.status() == status and reply.text_at("error") == code
    }

    expect ann.post("/rename", "name=mei", :form).status() == 400
    expect anonymous().post("/rename", "name=mei&password=ann+long+phrase", :form).status() == 401
    expect history(a).body == before
    expect captures_by("ann").status() == 200 and captures_by("mei").status() == 404
  })
}

test "a name can be sent unchanged, change its case, and be changed back" {
  with_each_shelf(People { ann, .. } => {
    (before, capture) = (history(a).body, capture_in(first))
    for name in ["ann", "Ann", "mei", "ann"] {
      reply = ann.post(
        "/rename",
        json.object().put("name", name).put("password", "ann long phrase").finish(),
      )
      expect reply.status() == 200 and reply.text_at("name") == name
      expect shown_again(capture).text_at("volunteer") == name
    }

    expect history(a).body == before
  })
}

test "the 20 witnesses and sightings that are listed go by the new name" {
  with_new_shelf(People { bo, .. } => {
    names = List.filled_by(21, i => "v{(i + 1).zero_pad(2)}")
    others = names.map(name => sign_up(name))
    for volunteer in others { _ = upload(volunteer, a, march(10), "B") }
    expect history(a).int_at("{second}.witness_count") == 22
    expect history(a).json_at("{second}.witnesses") == json.encode([Text("bo")] + names[..19])

    _ = rename(bo, "zed")
    expect history(a).int_at("{second}.witness_count") == 22
    expect history(a).json_at("{second}.witnesses") == json.encode(copy names[..20])

    _ = rename(others[20], "al")
    expect column(history(a), "{second}.sightings", "volunteer") == "zed al {names[..18].join(" ")}"
  })
}
