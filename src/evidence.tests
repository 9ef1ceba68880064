import ./samples { Sample, seen, sightings_of }

test "repeated captures by one volunteer are one witness" {
  sightings = [
    seen(1, :a),
    seen(2, :a),
    seen(3, :a, :bo),
    seen(4, :a),
    seen(305, :b, :cy),
    seen(306, :a, :cy),
  ]
  [version] = versions_in(timeline.periods_of(sightings)[0], sightings) else panic("it has one")
  expect version.witness_handles == ["ann", "bo"] and version.sightings == sightings[..4]
}

test "each side of a conflict has its own witnesses, and the better witnessed comes first" {
  sightings = [seen(1, :a), seen(1, :b, :cy), seen(1, :b, :bo)]
  versions = versions_in(timeline.periods_of(sightings)[0], sightings)
  expect versions.map(version => version.witness_handles.join(" ")) == ["bo cy", "ann"]
}

test "sides that are as well witnessed go by digest, whichever was seen first" {
  sightings = [seen(1, :b), seen(2, :a, :bo), seen(3, :nothing, :cy)]
  versions = versions_in(timeline.periods_of(sightings)[0], sightings)
  expect versions.map(version => version.witness_handles.join(" ")) == ["cy", "bo", "ann"]
}

test "a period has one version for each content, whatever the order" (samples: List<Sample>) {
  sightings = sightings_of(samples)
  for period in timeline.periods_of(sightings) {
    versions = versions_in(period, sightings)
    expect versions.map(version => version.content).sorted() == period.contents
    expect versions.sum(version => version.sightings.size)
      == sightings.count(s => period.first_seen <= s.at <= period.last_seen)
    expect versions == versions_in(period, sightings.reversed())
  }
}
