// The routes by which engineers see their team's traces and their reports.
import json { Json }
import server/exports
import server/http { Request, Response, SignedIn }
import server/sheets
import server/verbs { Verbs }
import ../access
import ../state { database }
import ../trace { TraceView }
import ../violation_view { ViolationView }

pub fn add_routes(edit router: http.Router<Text>) {
  router.read("GET /teams/:team/traces", list)
  router.read("GET /teams/:team/traces/:id", show)
  router.write("DELETE /teams/:team/traces/:id", delete)
  router.read("GET /teams/:team/traces/:id/violations", violations)
  router.with(
    exports.long,
    group => group.stream("GET /teams/:team/traces/:id/violations.csv", download),
  )
}

type PageSize = Int where 1 <= it <= 1_000
data Paging is http.Query { from: Text = "", limit: PageSize = 100 }

data TraceList { traces: List<TraceView>, next: Text? }
TraceList is Json { writes_null = true }

fn list(caller: SignedIn<Text>, request: Request, team: Str, paging: Paging) -> TraceList {
  database.read(request, state => {
    page = state.traces.list(access.engineer(state.teams, caller, team), paging.from, paging.limit)
    TraceList { traces: page.items, next: page.next }
  })
}

fn show(caller: SignedIn<Text>, team: Str, id: Str) -> TraceView {
  state = database.state()
  state.traces.for_engineer(access.engineer(state.teams, caller, team), id).view(id)
}

fn delete(caller: SignedIn<Text>, request: Request, team: Str, id: Str) -> Response {
  database.write(request, caller, (state, tx) => {
    state.traces.delete(access.engineer(state.teams, caller, team), id)
    tx.allow_when_full()
    http.empty(204)
  })
}

data ViolationList { violations: List<ViolationView>, next: Text? }
ViolationList is Json { writes_null = true }

fn violations(
  caller: SignedIn<Text>,
  request: Request,
  team: Str,
  id: Str,
  paging: Paging,
) -> ViolationList {
  database.read(request, state => {
    engineer = access.engineer(state.teams, caller, team)
    page = state.traces.report_page(engineer, id, paging.from, paging.limit)
    ViolationList { violations: page.items, next: page.next }
  })
}

fn download(caller: SignedIn<Text>, edit out: http.Stream, team: Str, id: Str) {
  sheets.send(
    database.upload_folder().path,
    caller.id,
    exports.File { name: "violations.csv" },
    violation_view.new_sheet(),
    database.state(),
    (state, rows) => {
      state.traces.export_report(access.engineer(state.teams, caller, team), id, edit rows)
    },
    () => database.state().teams.has_engineer(team, caller.id),
    edit out,
  )
}
