// The route that lists what changed across the whole shelf.
import error
import json { Json }
import server/http { Anyone, Request }
import server/verbs { Verbs }
import ./changes { Filter, Quorum, Window }
import ./events { Event }
import ./inputs { PageSize }
import ./position { Position }
import ./state { State }
import ./survey { Change, Source }
import ./trails { Trails }
import ./turns
import ./views { max_listed, PeriodView }

pub fn add_routes(edit router: http.Router<Text>) {
  router.with(turns.long_reads, group => group.read("GET /changes", list))
}

data ChangesQuery {
  since: Text?,
  until: Text?,
  event: Text?,
  prefix: Text?,
  min_witnesses: Quorum = 1,
  latest: Text = "false",
  from: Text?,
  limit: PageSize = 50,
}

// An empty value is refused. If it were ignored, a script's unset variable would drop a filter.
ChangesQuery is http.Query { null_is_none = false }

fn filter_in(query: ChangesQuery) -> Filter {
  window = Window {
    start: query.since.map(given => inputs.span_in(given, "since").first),
    end: query.until.map(given => inputs.span_in(given, "until").last),
  }

  if window.start is some(start) and window.end is some(end) and end < start {
    fail error.with_field(error.bad_request("is before since"), "until")
  }

  if query.latest is not "true" | "false" {
    fail error.with_field(error.bad_request("must be true or false"), "latest")
  }

  Filter {
    prefix: inputs.prefix_in(query.prefix),
    window,
    events: query.event.map(given => events_in(given)) else changes.usual_events,
    min_witnesses: query.min_witnesses,
    latest: query.latest == "true",
  }
}

// Each event is in the result once, however often it's named.
fn events_in(given: Str) -> List<Event> {
  named = given.split(',').map(
    name => error.check_field(
      "event",
      Event.from_name(name),
      "must be names of events, separated by commas, such as changed,vanished",
    )
  )
  Event.all.filter(event => named.has(event))
}

data ChangeView {
  address: Text,
  period: PeriodView,
  previous: PeriodView?,
  certain: Bool,
  change_count: Int,
}

ChangeView is Json { writes_null = true }

data ChangePage { changes: List<ChangeView>, next: Text? }
ChangePage is Json { writes_null = true }

fn list(_: Anyone, request: Request, query: ChangesQuery) -> ChangePage {
  inputs.refuse_other_parameters(request, [
    "since", "until", "event", "prefix", "min_witnesses", "latest", "from", "limit",
  ])
  filter = filter_in(query)
  from = query.from.map(
    given => error.check_field("from", position.parse(given), "must be a page's next")
  )
  turns.read_changes(request, state => reply(state, filter, from, query.limit))
}

fn reply(state: State, filter: Filter, from: Position?, limit: PageSize) -> ChangePage {
  page = survey.page_of(state, filter, from, limit)
  var trails = Trails.new()
  ChangePage {
    changes: page.changes.map(change => view(state, edit trails, filter.window, change)),
    next: page.next.map(last => last.token()),
  }
}

fn view(state: State, edit trails: Trails, window: Window, change: Change) -> ChangeView {
  Change { source, index, .. } = change
  ChangeView {
    address: source.history.address.url,
    period: brief_period(state, edit trails, source.value, index),
    previous: if index > 0 {
      brief_period(state, edit trails, source.value, index - 1)
    } else {
      none
    },
    certain: window.must_hold(source.history.periods, index),
    change_count: source.change_count,
  }
}

fn brief_period(state: State, edit trails: Trails, source: Source, index: Size) -> PeriodView {
  views.period_view(source.history, index, source.events[index], version => {
    moved = trails.destinations(state, source.history, index, version.content, max_listed)
    views.brief_version(state, version, moved)
  })
}
