import tasks
import server/scenarios { anonymous, power_loss, Reply, start, TestClient }
import ./scenes {
  budget, column, dataset, history, january, log_in, march, rule_on, sign_up, upload, with_server,
}

with scenarios

test "only the admin appoints and dismisses moderators" {
  with_server(() => {
    (admin, ann) = (log_in("admin"), sign_up("ann"))
    _ = sign_up("bo")
    expect anonymous().put("/moderators/ann", "").status() == 401
    expect ann.put("/moderators/ann", "").status() == 403
    expect admin.put("/moderators/ann", "").status() == 204
    expect ann.put("/moderators/bo", "").status() == 403
    expect ann.delete("/moderators/ann").status() == 403
    expect admin.delete("/moderators/ann").status() == 204
    expect admin.put("/moderators/nobody", "").status() == 404
  })
}

test "the admin can't lose the role" {
  with_server(() => {
    admin = log_in("admin")
    expect admin.put("/moderators/admin", "").status() == 409
    expect admin.delete("/moderators/admin").status() == 409
  })
}

test "a discounted capture supports no answer until it's restored" {
  with_server(() => {
    (admin, ann) = (log_in("admin"), sign_up("ann"))
    for day in [1, 3] { _ = upload(ann, budget, january(day), "good") }
    without = history(budget).body
    bad = upload(sign_up("bo"), budget, january(2), "bad")
    including = history(budget).body
    expect including != without

    expect rule_on(admin, bad, "discount").json_at("discounted") == "true"
    power_loss()
    start([])
    expect history(budget).body == without
    expect not dataset(budget, "2027-01-02").contains(bad.text_at("file.sha256"))

    // It's still on the shelf, for anyone who wants to check the moderator's work.
    expect anonymous().get(bad.text_at("file.download")).body == "bad"
    expect anonymous().get("/captures/{bad.text_at("id")}").text_at("rulings.0.reason")
      == "a proxy's error page"

    expect column(rule_on(admin, bad, "restore"), "rulings", "moderator") == "admin admin"
    expect history(budget).body == including
  })
}

test "uploading a discounted capture again doesn't make it count" {
  with_server(() => {
    ann = sign_up("ann")
    _ = rule_on(log_in("admin"), upload(ann, budget, january(1), "bad"), "discount")
    expect upload(ann, budget + "#again", january(1), "bad").json_at("discounted") == "true"
    expect dataset(budget, "2027-01-01").text_at("status") == "no_record"
  })
}

test "only a moderator discounts or restores, and only while they are one" {
  with_server(() => {
    (admin, ann, mei) = (log_in("admin"), sign_up("ann"), sign_up("mei"))
    capture = upload(ann, budget, january(1), "a")
    expect rule_on(anonymous(), capture, "discount").status() == 401
    expect rule_on(ann, capture, "discount").status() == 403

    _ = admin.put("/moderators/mei", "")
    expect rule_on(mei, capture, "restore").text_at("error") == "not_discounted"
    expect mei.post("/captures/{capture.text_at("id")}/discount", `{"reason":" "}`).status() == 400
    expect mei.post("/captures/unknown/discount", `{"reason":"why"}`).status() == 404
    expect rule_on(mei, capture, "discount").status() == 200
    expect rule_on(ann, capture, "restore").status() == 403

    _ = admin.delete("/moderators/mei")
    expect rule_on(mei, capture, "restore").status() == 403
    expect history(budget).int_at("period_count") == 0
  })
}

test "when two moderators discount a capture at once, one ruling is made" {
  with_server(() => {
    (admin, mei) = (log_in("admin"), sign_up("mei"))
    _ = admin.put("/moderators/mei", "")
    capture = upload(mei, budget, january(1), "a")
    statuses = simulate(
      only: [],
      () => tasks.map([admin, mei], who => rule_on(who, capture, "discount").status()),
    )
    expect statuses.sorted() == [200, 409]
    expect anonymous().get("/captures/{capture.text_at("id")}").int_at("rulings.size") == 1
  })
}

test "a ruling that races its moderator's dismissal is saved only if it's acknowledged" {
  with_server(() => {
    (admin, mei) = (log_in("admin"), sign_up("mei"))
    _ = admin.put("/moderators/mei", "")
    capture = upload(mei, budget, january(1), "a")
    (dismissal, ruling) = simulate(
      only: [],
      () => tasks.all(
        () => admin.delete("/moderators/mei"),
        () => rule_on(mei, capture, "discount"),
      ),
    )
    expect dismissal.status() == 204
    expect (ruling.status(), history(budget).int_at("period_count")) is (200, 0) | (403, 1)
  })
}

fn discount_with_reason_of(bytes: Size, moderator: TestClient, capture: Reply) -> Reply {
  grounds = json.object().put("reason", "x".repeat(bytes)).finish()
  moderator.post("/captures/{capture.text_at("id")}/discount", grounds)
}

test "a reason may have 2,000 bytes, and a discounted capture is listed but is no change" {
  with_server(() => {
    (admin, capture) = (log_in("admin"), upload(sign_up("ann"), budget, march(1), "roads,120"))
    expect discount_with_reason_of(2_001, admin, capture).status() == 400
    expect discount_with_reason_of(2_000, admin, capture).status() == 200
    again = rule_on(admin, capture, "discount")
    expect again.status() == 409 and again.text_at("error") == "already_discounted"

    addresses = anonymous().get("/addresses")
    expect column(addresses, "addresses", "address") == budget
    expect addresses.int_at("addresses.0.capture_count") == 1
    listed = anonymous().get("/captures?address={budget}")
    expect column(listed, "captures", "discounted") == "true"
    expect listed.int_at("captures.0.rulings.size") == 1
    expect anonymous().get("/changes?event=first_captured").json_at("changes") == "[]"
  })
}
