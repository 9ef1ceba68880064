// The routes by which readers ask about one address.
import json { Json }
import time { Timestamp }
import server/http { Anyone, Request }
import server/verbs { Verbs }
import ./inputs { PageSize }
import ./state { database }
import ./views { PeriodView }

pub fn add_routes(edit router: http.Router<Text>) { router.read("GET /history", show_history) }

data HistoryQuery is http.Query { address: Text, from: Timestamp?, limit: PageSize = 50 }

data HistoryReply { address: Text, period_count: Int, periods: List<PeriodView>, next: Timestamp? }
HistoryReply is Json { writes_null = true }

fn show_history(_: Anyone, request: Request, query: HistoryQuery) -> HistoryReply {
  inputs.refuse_other_parameters(request, ["address", "from", "limit"])
  address = inputs.address_in(query.address)
  database.read(request, state => {
    history = views.history_of(state, address)
    period_count = history.periods.size
    page = views.page_of(state, history, 0, period_count, query.from, query.limit)
    HistoryReply { address: address.url, period_count, periods: page.periods, next: page.next }
  })
}
