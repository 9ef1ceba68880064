// Who saw each of a period's contents.
import ./sighting { Content, Sighting }
import ./timeline { Period }

// One of a period's contents, with the sightings that support it and the handles of the
// volunteers who made them.
pub data Version { content: Content, sightings: List<Sighting>, witness_handles: List<Text> }

// Returns a version for each content that was seen during the period, with the best witnessed
// first, and then by digest. That only sets their order: a conflict isn't settled by a vote.
pub fn versions_in(period: Period, sightings: [Sighting]) -> List<Version> {
  claim every version in result { is_seen_in(version, period, sightings) }
  claim every version in result { is_whole(version, period, sightings) }
  claim every version in result { are_witnesses(version.witness_handles, version.sightings) }
  claim every s in sightings {
    if period.first_seen <= s.at <= period.last_seen {
      any version in result { version.content == s.content }
    }
  }

  claim contents_differ(result)
  claim every i in 1..result.size {
    result[i - 1].witness_handles.size >= result[i].witness_handles.size
  }

  claim every i in 1..result.size {
    if result[i - 1].witness_handles.size == result[i].witness_handles.size {
      result[i - 1].content <= result[i].content
    }
  }

  during = sightings.filter(s => period.first_seen <= s.at <= period.last_seen).sorted()
  versions = versions_of(during)
  prove every version in versions { is_whole(version, period, sightings) }
  versions.sorted_by(version => (-version.witness_handles.size, version.content.digest() else ""))
}

fn versions_of(sightings: [Sighting]) -> List<Version> {
  claim every version in result {
    version.sightings.size > 0
      and version.sightings == sightings.filter(s => s.content == version.content)
      and are_witnesses(version.witness_handles, version.sightings)
  }

  claim every s in sightings {
    any version in result { version.content == s.content }
  }

  claim contents_differ(result)

  var versions = List<Version>()
  groups = sightings.group_by(s => s.content)
  for content, group in groups {
    versions.push(Version { content, sightings: group, witness_handles: witnesses_of(group) })
  }

  versions
}

// A period's versions are of exactly its contents, so no side of a conflict is left out.
pub proof fn versions_match_contents(sightings: [Sighting], period: Period) {
  require timeline.periods_of(sightings).has(period)

  spec versions = versions_in(period, sightings)
  claim every content in period.contents {
    any version in versions { version.content == content }
  }

  claim every version in versions { period.contents.has(version.content) } by {
    prove sightings.has(version.sightings[0])
  }
}

// A volunteer is a witness of a version if they saw its content during the period, and only then.
pub proof fn witnesses_are_whoever_saw_it(sightings: [Sighting], period: Period, handle: Text) {
  claim every version in versions_in(period, sightings) {
    version.witness_handles.has(handle) == any s in sightings {
      s.handle == handle
        and s.content == version.content
        and period.first_seen <= s.at <= period.last_seen
    }
  }
}

pub spec fn contents_differ(versions: [Version]) -> Bool {
  every j in 0..versions.size {
    every i in 0..j { versions[i].content != versions[j].content }
  }
}

// The version has every sighting of its content from that period, from first to last, and counts
// none of them twice.
pub spec fn is_whole(version: Version, period: Period, sightings: [Sighting]) -> Bool {
  version.sightings.size > 0
    and version.sightings.is_sorted()
    and is_permutation(
      version.sightings,
      sightings
        .filter(s => period.first_seen <= s.at <= period.last_seen)
        .filter(s => s.content == version.content),
    )
}

// Each of the version's sightings is a real one, of its content and from that period.
pub spec fn is_seen_in(version: Version, period: Period, sightings: [Sighting]) -> Bool {
  every s in version.sightings {
    sightings.has(s)
      and s.content == version.content
      and period.first_seen <= s.at <= period.last_seen
  }
}

// Finds a period's sightings without going through the others.
pub fn sightings_in(period: Period, sorted: [Sighting]) -> [Sighting] {
  proved require sorted.is_sorted()
  claim result == sorted.filter(s => period.first_seen <= s.at <= period.last_seen)

  start = sorted.partition_point(s => s.at < period.first_seen)
  end = start + sorted[start..].partition_point(s => s.at <= period.last_seen)
  proof filter_is_slice(sorted, start, end, s => period.first_seen <= s.at <= period.last_seen)
  sorted[start..end]
}

proof fn filter_is_slice(all: [Sighting], start: Size, end: Size, is_kept: fn(Sighting) -> Bool) {
  require start <= end <= all.size
  require every i in 0..all.size { is_kept(all[i]) == (start <= i < end) }

  claim all.filter(is_kept) == all[start..end]

  // The filter drops all that's before the slice or after it.
  filter_none(all[..start], is_kept)
  filter_all(all[start..end], is_kept)
  filter_none(all[end..], is_kept)
}

pub fn witnesses_of(sightings: [Sighting]) -> List<Text> {
  claim are_witnesses(result, sightings)

  var handles = sightings.map(s => s.handle).sorted()
  handles.dedup()
  handles
}

// Each volunteer who made one of the sightings is listed exactly once, and nobody else is.
pub spec fn are_witnesses(handles: [Text], sightings: [Sighting]) -> Bool {
  (every j in 0..handles.size {
    every i in 0..j { handles[i] != handles[j] }
  })
    and (every s in sightings { handles.has(s.handle) })
    and every handle in handles {
      any s in sightings { s.handle == handle }
    }
}
