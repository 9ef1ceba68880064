import server/scenarios { anonymous, wait }
import ./scenes { budget, column, january, report_absence, sign_up, upload, with_server }

with scenarios

test "a capture keeps its address as it was given, and when it was uploaded" {
  with_server(() => {
    given = "https://DATA.gov.tw/budget.csv?utm_source=line"
    receipt = upload(sign_up("ann"), given, january(1), "a")
    shown = anonymous().get("/captures/{receipt.text_at("id")}")
    expect shown.body == receipt.body
    expect shown.text_at("address") == budget and shown.text_at("address_as_given") == given
    expect shown.text_at("uploaded_at").starts_with("2027-03-01T09:")
    expect anonymous().get("/captures/unknown").status() == 404
  })
}

test "an address's captures are listed by when they were fetched" {
  with_server(() => {
    ann = sign_up("ann")
    for day in [3, 1, 4, 2] { _ = report_absence(ann, budget, january(day)) }
    _ = report_absence(ann, budget + "2", january(3))

    path = "/captures?address={budget.percent_encode()}&since={january(2)}&limit=2"
    first = anonymous().get(path)
    expect column(first, "captures", "fetched_at") == "{january(2)} {january(3)}"
    second = anonymous().get("{path}&from={first.text_at("next")}")
    expect column(second, "captures", "fetched_at") == january(4)
      and second.json_at("next") == "null"
  })
}

test "a volunteer's captures are listed from the latest upload back" {
  with_server(() => {
    ann = sign_up("ann")
    for day in [3, 1, 2] {
      _ = report_absence(ann, budget, january(day))
      wait(1s)
    }

    _ = report_absence(sign_up("bo"), budget, january(4))
    expect column(anonymous().get("/volunteers/ann/captures"), "captures", "fetched_at")
      == "{january(2)} {january(1)} {january(3)}"
    expect anonymous().get("/volunteers/cy/captures").status() == 404
  })
}
