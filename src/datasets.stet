// The routes by which readers ask about one address.
import json { Json }
import time { Timestamp }
import server/http { Anyone, Request }
import server/verbs { Verbs }
import ./address { Address }
import ./as_of { Span, Status }
import ./inputs { PageSize }
import ./sighting { Sighting }
import ./state { database, State }
import ./turns
import ./views { FileView, PeriodView }

pub fn add_routes(edit router: http.Router<Text>) {
  router.with(turns.long_reads, group => {
    group.read("GET /history", show_history)
    group.read("GET /dataset", show_dataset)
  })
}

data HistoryQuery is http.Query { address: Text, from: Timestamp?, limit: PageSize = 50 }

data HistoryReply { address: Text, period_count: Int, periods: List<PeriodView>, next: Timestamp? }
HistoryReply is Json { writes_null = true }

fn show_history(_: Anyone, request: Request, query: HistoryQuery) -> HistoryReply {
  inputs.refuse_other_parameters(request, ["address", "from", "limit"])
  address = inputs.address_in(query.address)
  turns.read_history(
    request,
    address,
    state => history_reply(state, address, query.from, query.limit),
  )
}

fn history_reply(state: State, address: Address, from: Timestamp?, limit: Size) -> HistoryReply {
  history = views.history_of(state, address)
  period_count = history.periods.size
  page = views.page_of(state, history, 0, period_count, from, limit)
  HistoryReply { address: address.url, period_count, periods: page.periods, next: page.next }
}

data DatasetQuery is http.Query {
  address: Text,
  as_of: Text,
  from: Timestamp?,
  limit: PageSize = 50,
}

// `file` is set only if there's a single answer, and that isn't that nothing was there.
data DatasetReply {
  address: Text,
  status: Status,
  file: FileView?,
  period_count: Int,
  periods: List<PeriodView>,
  next: Timestamp?,
}

DatasetReply is Json { writes_null = true }

fn show_dataset(_: Anyone, request: Request, query: DatasetQuery) -> DatasetReply {
  inputs.refuse_other_parameters(request, ["address", "as_of", "from", "limit"])
  address = inputs.address_in(query.address)
  span = inputs.span_in(query.as_of, "as_of")
  turns.read_history(
    request,
    address,
    state => dataset_reply(state, address, span, query.from, query.limit),
  )
}

fn dataset_reply(
  state: State,
  address: Address,
  span: Span,
  from: Timestamp?,
  limit: Size,
) -> DatasetReply {
  spec periods = views.history_of(state, address).periods
  spec answer = as_of.answer_for(periods, views.history_of(state, address).sightings, span)
  claim result.status == answer.status
  claim if result.status is :confirmed | :last_seen {
    answer.end == answer.start + 1
      and periods[answer.start].contents.size == 1
      and views.is_file_of(result.file, periods[answer.start].contents[0])
  } else {
    result.file is none
  }

  // The harm: being handed a file that wasn't seen there by then, or being told what the address
  // held when a capture of that date says otherwise.
  claim if result.status is :confirmed | :last_seen {
    any s: Sighting {
      state.counts(address, s) and s.at <= span.last and views.is_file_of(result.file, s.content)
    }
  }

  claim every s: Sighting {
    if result.status is :confirmed | :last_seen
        and state.counts(address, s)
        and span.first <= s.at <= span.last {
      views.is_file_of(result.file, s.content)
    }
  }

  history = views.history_of(state, address)
  as_of.Answer { status, start, end } = as_of.answer_for(history.periods, history.sightings, span)
  proof as_of.confirmed_is_undisputed(history.sightings, span)
  proof as_of.last_seen_is_latest(history.sightings, span)
  file = match status {
    :confirmed | :last_seen => views.file_view(state, history.periods[start].contents[0])
    :no_record | :conflicting | :uncertain => none
  }

  page = views.page_of(state, history, start, end, from, limit, near: span.first)
  DatasetReply {
    address: address.url,
    status,
    file,
    period_count: end - start,
    periods: page.periods,
    next: page.next,
  }
}

// Neither the order of the uploads nor a discounted capture changes any part of a reply.
pub proof fn history_ignores_order_and_discounted(
  a: State,
  b: State,
  address: Address,
  from: Timestamp?,
  limit: Size,
) {
  require a.agrees_with(b), a.has_same_names(b)
  require history_reply(a, address, from, limit) returns _
  require history_reply(b, address, from, limit) returns _

  claim history_reply(a, address, from, limit) == history_reply(b, address, from, limit)

  spec history = views.history_of(a, address)
  views.histories_agree(a, b, address)
  views.pages_agree(a, b, history, 0, history.periods.size, from, limit, none)
}

pub proof fn dataset_ignores_order_and_discounted(
  a: State,
  b: State,
  address: Address,
  span: Span,
  from: Timestamp?,
  limit: Size,
) {
  require a.agrees_with(b), a.has_same_names(b)
  require dataset_reply(a, address, span, from, limit) returns _
  require dataset_reply(b, address, span, from, limit) returns _

  claim dataset_reply(a, address, span, from, limit) == dataset_reply(b, address, span, from, limit)

  spec history = views.history_of(a, address)
  spec answer = as_of.answer_for(history.periods, history.sightings, span)
  views.histories_agree(a, b, address)
  views.pages_agree(a, b, history, answer.start, answer.end, from, limit, span.first)
}
