// Periods as a list of changes shows them: as in views.stet, less the witnesses and sightings.
import json { Json }
import time { Timestamp }
import ./events { Event }
import ./evidence
import ./state { State }
import ./survey { Source }
import ./trails { Trails }
import ./views { FileView, max_listed, MoveView }

pub data PeriodSummary {
  event: Event,
  began_after: Timestamp?,
  first_seen: Timestamp,
  last_seen: Timestamp,
  version_count: Int,
  versions: List<VersionSummary>,
}

pub PeriodSummary is Json { writes_null = true }

data VersionSummary {
  file: FileView?,
  witness_count: Int,
  sighting_count: Int,
  moved_to_count: Int,
  moved_to: List<MoveView>,
}

VersionSummary is Json { writes_null = true }

pub fn summary_of(state: State, edit trails: Trails, source: Source, index: Size) -> PeriodSummary {
  periods = source.history.periods
  period = periods[index]
  versions = evidence.versions_in(period, evidence.sightings_in(period, source.history.sightings))
  PeriodSummary {
    event: source.events[index],
    began_after: periods.get(index - 1).map(previous => Timestamp.of(previous.last_seen)),
    first_seen: Timestamp.of(period.first_seen),
    last_seen: Timestamp.of(period.last_seen),
    version_count: versions.size,
    versions: versions.first_items(max_listed).map(version => {
      destinations = trails.destinations(state, source.history, index, version.content, max_listed)
      VersionSummary {
        file: views.file_view(state, version.content),
        witness_count: version.witness_handles.size,
        sighting_count: version.sightings.size,
        moved_to_count: destinations.count,
        moved_to: destinations.earliest.map(views.move_view),
      }
    }),
  }
}
