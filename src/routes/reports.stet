// The routes by which engineers see their team's traces.
import json { Json }
import server/http { Request, SignedIn }
import server/verbs { Verbs }
import ../access
import ../state { database }
import ../trace { TraceView }

pub fn add_routes(edit router: http.Router<Text>) {
  router.read("GET /teams/:team/traces", list)
  router.read("GET /teams/:team/traces/:id", show)
}

type PageSize = Int where 1 <= it <= 1_000
data Paging is http.Query { from: Text = "", limit: PageSize = 100 }

data TraceList { traces: List<TraceView>, next: Text? }
TraceList is Json { writes_null = true }

fn list(caller: SignedIn<Text>, request: Request, team: Str, paging: Paging) -> TraceList {
  database.read(request, state => {
    page = state.traces.list(access.engineer(state.teams, caller, team), paging.from, paging.limit)
    TraceList { traces: page.items, next: page.next }
  })
}

fn show(caller: SignedIn<Text>, team: Str, id: Str) -> TraceView {
  state = database.state()
  state.traces.for_engineer(access.engineer(state.teams, caller, team), id).view(id)
}
