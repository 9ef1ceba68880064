// Who saw each of a period's contents.
import ./sighting { Content, Sighting }
import ./timeline { Period }

// One of a period's contents, with the sightings that support it and the volunteers who made them.
pub data Version { content: Content, sightings: List<Sighting>, witnesses: List<Text> }

// Returns a version for each content that was seen during the period, with the best witnessed
// first. That only sets their order: a conflict isn't settled by a vote.
pub fn versions_in(period: Period, sightings: [Sighting]) -> List<Version> {
  claim every version in result { is_seen_in(version, period, sightings) }
  claim every version in result { are_witnesses(version.witnesses, version.sightings) }

  during = sightings.filter(s => period.first_seen <= s.at <= period.last_seen).sorted()
  var versions = List<Version>()
  for content, group in during.group_by(s => s.content) {
    prove every s in group { during.has(s) and s.content == content }
    versions.push(Version { content, sightings: group, witnesses: witnesses_of(group) })
  }

  versions.sorted_by(version => -version.witnesses.size)
}

// Each of the version's sightings is a real one, of its content and from that period.
pub spec fn is_seen_in(version: Version, period: Period, sightings: [Sighting]) -> Bool {
  every s in version.sightings {
    sightings.has(s)
      and s.content == version.content
      and period.first_seen <= s.at <= period.last_seen
  }
}

fn witnesses_of(sightings: [Sighting]) -> List<Text> {
  claim are_witnesses(result, sightings)

  var names = sightings.map(s => s.volunteer).sorted()
  names.dedup()
  names
}

// Each volunteer who made one of the sightings is named exactly once, and nobody else is.
pub spec fn are_witnesses(names: [Text], sightings: [Sighting]) -> Bool {
  (every j in 0..names.size {
    every i in 0..j { names[i] != names[j] }
  })
    and (every s in sightings { names.has(s.volunteer) })
    and every name in names {
      any s in sightings { s.volunteer == name }
    }
}
