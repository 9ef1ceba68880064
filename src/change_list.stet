// The route that lists what changed across the whole shelf.
import json { Json }
import server/http { Anyone, Request }
import server/verbs { Verbs }
import ./changes { Filter }
import ./datasets
import ./inputs { PageSize }
import ./state { State }
import ./summaries { PeriodSummary, summary_of }
import ./survey
import ./turns

pub fn add_routes(edit router: http.Router<Text>) {
  router.with(datasets.long_reads, group => group.read("GET /changes", list))
}

data ChangesQuery is http.Query { limit: PageSize = 50 }

data ChangeView {
  address: Text,
  period: PeriodSummary,
  previous: PeriodSummary?,
  change_count: Int,
}

ChangeView is Json { writes_null = true }

data ChangePage is Json { changes: List<ChangeView> }

fn list(_: Anyone, request: Request, query: ChangesQuery) -> ChangePage {
  inputs.refuse_other_parameters(request, ["limit"])
  turns.read_changes(request, state => page_of(state, Filter {}, query.limit))
}

fn page_of(state: State, filter: Filter, limit: Size) -> ChangePage {
  ChangePage {
    changes: survey.first_changes(state, filter, limit).map(change => {
      survey.Change { source, index, .. } = change
      ChangeView {
        address: source.history.address.url,
        period: summary_of(state, source.value, index),
        previous: if index > 0 { summary_of(state, source.value, index - 1) } else { none },
        change_count: source.change_count,
      }
    }),
  }
}
