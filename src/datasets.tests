import tasks
import server/scenarios { anonymous }
import ./scenes {
  budget, column, digest_of, history, january, report_absence, sign_up, upload, with_server,
}

with scenarios

test "a history says when an address changed, vanished, returned and conflicted" {
  with_server(() => {
    (ann, bo) = (sign_up("ann"), sign_up("bo"))
    _ = upload(ann, budget, january(9), "old")
    _ = upload(bo, budget, january(11), "new")
    _ = upload(ann, budget, january(11), "old")
    _ = report_absence(bo, budget, january(7))
    _ = upload(ann, budget, january(5), "new")
    _ = upload(ann, budget, january(1), "old")
    _ = upload(bo, budget + "?fbclid=1", january(2), "old")
    _ = upload(ann, budget, january(3), "old")
    _ = upload(ann, budget + "2", january(2), "another dataset")

    shown = history(budget)
    expect column(shown, "periods", "event")
      == "first_captured changed vanished returned conflicted"
    expect shown.text_at("periods.0.first_seen") == january(1)
    expect shown.text_at("periods.0.last_seen") == january(3)
    expect shown.text_at("periods.0.versions.0.file.sha256") == digest_of("old")
    expect shown.int_at("periods.0.versions.0.file.size") == 3
    expect shown.int_at("periods.0.versions.0.sighting_count") == 3
    expect shown.int_at("periods.0.versions.0.witness_count") == 2
    expect shown.json_at("periods.0.versions.0.witnesses") == `["ann","bo"]`
    expect shown.text_at("periods.1.began_after") == january(3)
    expect shown.json_at("periods.2.versions.0.file") == "null"
    expect shown.int_at("periods.4.version_count") == 2
  })
}

test "an address that nobody captured has an empty history" {
  with_server(() => {
    expect history(budget).body
      == `{"address":"https://data.gov.tw/budget.csv","period_count":0,"periods":[],"next":null}`
    expect history("budget.csv").status() == 400
    expect history(budget, "&year=115").status() == 400
  })
}

test "a long history comes in pages" {
  with_server(() => {
    ann = sign_up("ann")
    for day in 1..=3 { _ = upload(ann, budget, january(day), "day {day}") }

    first = history(budget, "&limit=2")
    expect first.int_at("period_count") == 3
    expect column(first, "periods", "first_seen") == "{january(1)} {january(2)}"
    second = history(budget, "&limit=2&from={first.text_at("next")}")
    expect column(second, "periods", "began_after") == january(2)
      and second.json_at("next") == "null"
  })
}

test "volunteers who upload at the same time get the history that they would one by one" {
  uploads = [(0, 1, "a"), (1, 2, "a"), (0, 2, "b"), (1, 3, "a")]
  var expected = ""
  with_server(() => {
    people = [sign_up("ann"), sign_up("bo")]
    for (who, day, body) in uploads { _ = upload(people[who], budget, january(day), body) }
    expected = history(budget).body
  })

  with_server(() => {
    people = [sign_up("ann"), sign_up("bo")]
    _ = simulate(
      only: [],
      () => tasks.map(
        uploads.reversed(),
        ((who, day, body)) => upload(people[who], budget, january(day), body),
      ),
    )
    expect history(budget).body == expected
  })
}
