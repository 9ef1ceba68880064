// What's answered on a shelf that an earlier build saved. shelves.tests says what it holds.
import server/scenarios { anonymous }
import ./scenes {
  budget, column, dataset, digest_of, history, log_in, march, rename, upload, with_saved_shelf,
}
import ./shelves

with scenarios

const routed = "https://t.tw/#/d?id=1"

// Compares one of ann's captures with what that build answered, which had these parts.
fn check_as_before(id: Str, url: Str, given: Str, fetched_at: Str, file: Str, uploaded_at: Str) {
  digest = digest_of(file)
  expect anonymous().get("/captures/{id}").body
    == [
      "\{\"id\":\"{id}\",\"address\":\"{url}\",\"address_as_given\":\"{given}\"",
      "\"fetched_at\":\"{fetched_at}\"",
      "\"file\":\{\"sha256\":\"{digest}\",\"size\":1,\"download\":\"/files/{digest}\"\}",
      "\"volunteer\":\"ann\",\"uploaded_at\":\"{uploaded_at}\",\"discounted\":false,\"rulings\":[]\}",
    ].join(",")
}

test "a capture that was saved without its fragment keeps the address that it has" {
  (id, site) = ("3b62593ff206b54aec014f581e7a79c9", "https://t.tw/")
  with_saved_shelf(shelves.before_fragments, () => {
    expect history(routed).int_at("period_count") == 0
    again = upload(log_in("ann"), routed, march(1), "A")
    expect again.status() == 201 and again.text_at("address") == routed

    check_as_before(id, site, routed, "2026-03-01T02:00:00Z", "A", "2027-03-01T09:00:00.102Z")
    expect history(site).text_at("periods.0.versions.0.sightings.0.capture") == id
  })
}

test "a repeat of that upload under its key shows no old name" {
  with_saved_shelf(shelves.before_fragments, () => {
    ann = log_in("ann")
    with_key = ann.with_header("idempotency-key", "first")
    expect upload(with_key, routed, march(1), "A").text_at("address") == "https://t.tw/"
    _ = rename(ann, "mei")
    expect upload(with_key, routed, march(1), "A").text_at("volunteer") == "mei"
  })
}

test "a capture that was saved with a Minguo year still counts, and can be discounted" {
  (id, url) = ("70b55e506ad3ae63dfa21ee4de375a77", "https://data.gov.tw/a.csv")
  with_saved_shelf(shelves.before_fragments, () => {
    check_as_before(id, url, url, "0115-03-09T02:00:00Z", "B", "2027-03-01T09:00:00.118Z")
    reply = dataset(url, "0115-03-09")
    expect reply.text_at("status") == "confirmed" and reply.text_at("file.sha256") == digest_of("B")

    expect log_in("admin").post("/captures/{id}/discount", `{"reason":"the year"}`).status() == 200
    expect history(url).int_at("period_count") == 0
  })
}

test "times before 1970, and back to the year 0, keep their order and their days" {
  with_saved_shelf(shelves.before_fragments, () => {
    expect upload(log_in("ann"), budget, "0000-01-01T00:00:00+08:00", "d").status() == 400

    expect column(history(budget), "periods", "first_seen")
      == "0000-01-01T00:00:00Z 1969-12-31T23:59:59Z 1970-01-01T00:00:00Z"
    expect dataset(budget, "0000-01-01").text_at("file.sha256") == digest_of("a")
    expect dataset(budget, "1969-12-31T23:59:59.5Z").text_at("file.sha256") == digest_of("b")
    expect dataset(budget, "1970-01-01").text_at("status") == "uncertain"
    expect dataset(budget, "9999-12-31").text_at("file.sha256") == digest_of("c")
  })
}
