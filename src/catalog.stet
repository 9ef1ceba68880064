// The route that lists what's on the shelf.
import json { Json }
import server/http { Anyone, Request }
import server/verbs { Verbs }
import ./address_walk
import ./inputs { PageSize }
import ./turns

pub fn add_routes(edit router: http.Router<Text>) {
  router.with(turns.long_reads, group => group.read("GET /addresses", list))
}

// `from` is the previous page's `next`, which is its last address.
data CatalogQuery is http.Query { prefix: Text?, from: Text = "", limit: PageSize = 50 }

// `capture_count` includes the captures that are discounted.
data Entry is Json { address: Text, capture_count: Int }

data CatalogPage { addresses: List<Entry>, next: Text? }
CatalogPage is Json { writes_null = true }

fn list(_: Anyone, request: Request, query: CatalogQuery) -> CatalogPage {
  inputs.refuse_other_parameters(request, ["prefix", "from", "limit"])
  prefix = inputs.prefix_in(query.prefix)
  turns.read_addresses(request, prefix, state => {
    var addresses = List<Entry>(), last = query.from
    while address_walk.next_kept(state, prefix, last) is some(found) {
      if addresses.size == query.limit { return CatalogPage { addresses, next: last } }
      address = found.url
      capture_count = state.captures.all_by(it => it.address).under(address).count()
      addresses.push(Entry { address, capture_count })
      last = address
    }

    CatalogPage { addresses, next: none }
  })
}
