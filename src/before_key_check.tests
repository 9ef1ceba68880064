// What's answered on a shelf that an earlier build saved. shelves.tests says what it holds.
import server/scenarios { anonymous }
import ./scenes {
  budget, column, dataset, digest_of, history, log_in, march, rule_on, sign_up, upload,
  with_saved_shelf,
}
import ./shelves

with scenarios

const keyed = "https://data.gov.tw/old?api_key=K"

test "a capture that was saved with a key can still be read, and ruled on" {
  with_saved_shelf(shelves.before_key_check, () => {
    id = history(keyed).text_at("periods.0.versions.0.sightings.0.capture")
    capture = anonymous().get("/captures/{id}")
    expect capture.text_at("address") == keyed and capture.text_at("volunteer") == "ann"
    expect anonymous().get(dataset(keyed, "2026-03-01").text_at("file.download")).body == "A"
    expect anonymous().get("/addresses?prefix={keyed.percent_encode()}").int_at("addresses.size")
      == 1

    expect rule_on(log_in("admin"), capture, "discount").status() == 200
    expect history(keyed).int_at("period_count") == 0
  })
}

test "captures that were saved as a change are shown as a conflict" {
  with_saved_shelf(shelves.before_key_check, () => {
    expect column(history(budget), "periods", "event") == "conflicted"
    expect dataset(budget, "2026-03-20").text_at("status") == "conflicting"
  })
}

test "a damaged copy that an earlier build stored is mended" {
  with_saved_shelf(shelves.before_key_check, () => {
    expect anonymous().get("/files/{digest_of("B")}").status() == 503
    expect upload(sign_up("cy"), budget, march(2), "B").status() == 201
    expect anonymous().get("/files/{digest_of("B")}").body == "B"
  })
}
