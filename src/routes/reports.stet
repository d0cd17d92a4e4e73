// The routes by which engineers see their team's traces and their reports.
import big { Nat }
import error
import json { Json }
import url
import server/http { Request, Response, SignedIn }
import server/sheets
import server/store
import server/verbs { Verbs }
import ../access
import ../core/filter { Filter }
import ../core/layout { max_groups }
import ../group_view { GroupView }
import ../state { database }
import ../trace { TraceView }
import ../violation_view { ViolationView }

pub fn add_routes(edit router: http.Router<Text>) {
  router.read("GET /teams/:team/traces", list)
  router.read("GET /teams/:team/traces/:id", show)
  router.write("DELETE /teams/:team/traces/:id", delete)

  // A narrowed list may pass over a million violations between two that match, which takes longer
  // than the usual limit. That's done in `database.read`, so other requests go on meanwhile.
  router.with(http.Options { cpu: 10s }, lists => {
    lists.read("GET /teams/:team/traces/:id/violations", violations)
    lists.stream("GET /teams/:team/traces/:id/violations.csv", download)
  })

  router.read("GET /teams/:team/traces/:id/groups", groups)
  router.read("GET /teams/:team/traces/:id/groups.csv", download_groups)
}

type PageSize = Int where 1 <= it <= 1_000

// A new field has to go in `violation_options` too, or the violations will refuse it.
data Paging is http.Query { from: Text = "", limit: PageSize = 100 }

data TraceList { traces: List<TraceView>, next: Text? }
TraceList is Json { writes_null = true }

fn list(caller: SignedIn<Text>, request: Request, team: Str, paging: Paging) -> TraceList {
  database.read(request, state => {
    page = state.traces.list(access.engineer(state.teams, caller, team), paging.from, paging.limit)
    TraceList { traces: page.items, next: page.next }
  })
}

fn show(caller: SignedIn<Text>, request: Request, team: Str, id: Str) -> TraceView {
  database.read(request, state => {
    state.traces.show_to_engineer(access.engineer(state.teams, caller, team), id)
  })
}

fn delete(caller: SignedIn<Text>, request: Request, team: Str, id: Str) -> Response {
  database.write(request, caller, (state, tx) => {
    state.traces.delete(access.acting_engineer(state.teams, tx, team), id)
    tx.allow_when_full()
    http.empty(204)
  })
}

// An option that's empty is a mistake, and isn't taken as left out. A new field has to go in
// `violation_options` too, or it will be refused.
data FilterQuery { start_cycle: Nat?, end_cycle: Nat?, group: Text? }
FilterQuery is http.Query { null_is_none = false }

fn FilterQuery.filter(self) -> Filter {
  if @start_cycle is some(start) and @end_cycle is some(end) and end.compare(start) < 0 {
    fail error.with_field(error.bad_request("The window ends before it starts."), "end_cycle")
  }

  Filter {
    start_cycle: @start_cycle.map(to_cycle) else 0,
    end_cycle: @end_cycle.map(to_cycle) else Int.max_value(),
    group: @group,
  }
}

// A number that's too large for an Int is past the end of every trace, and so is the largest Int.
fn to_cycle(number: Nat) -> Int { number.to_integer().to_int() else Int.max_value() }

// The fields of `FilterQuery` and `Paging`. A name that's here and in neither would be ignored.
const violation_options = ["start_cycle", "end_cycle", "group", "limit", "from"]

// A query's record skips the names that it doesn't have, so a misspelled option would give the
// whole list.
fn refuse_unknown_options(request: Request) {
  query = request.target().cut('?').1 else return
  if url.parse_query(query).first_where(option => not violation_options.has(option.name))
      is some(unknown) {
    refusal = error.bad_request("There's no such option.", code: "unknown_option")
    fail error.with_field(refusal, unknown.name)
  }
}

data ViolationList { violations: List<ViolationView>, next: Text? }
ViolationList is Json { writes_null = true }

fn violations(
  caller: SignedIn<Text>,
  request: Request,
  team: Str,
  id: Str,
  query: FilterQuery,
  paging: Paging,
) -> ViolationList {
  refuse_unknown_options(request)
  page = read_page(caller, request, team, id, query.filter(), paging.from, paging.limit)
  ViolationList { violations: page.items, next: page.next }
}

const rows_per_batch = 5_000

// Where witnesses are whole groups, a sheet can be far larger than its trace, so it isn't spooled
// to the disk. A report never changes, so its batches fit together. If the trace is deleted or the
// engineer is removed meanwhile, the response breaks off, which the client can tell from its end.
fn download(
  caller: SignedIn<Text>,
  edit out: http.Stream,
  request: Request,
  team: Str,
  id: Str,
  query: FilterQuery,
) {
  refuse_unknown_options(request)
  filter = query.filter()
  head = http.bytes(200, sheets.content_type, []).as_attachment("violations.csv")
  out.send_with(head, to => {
    var sheet = violation_view.new_sheet(), cursor = ""
    to.add("\u{feff}")  // Excel needs this mark to read UTF-8.
    loop {
      page = read_page(caller, request, team, id, filter, cursor, rows_per_batch)
      for violation in page.items { violation.write_row(edit sheet) }
      to.add(sheet.take_text())
      cursor = page.next else break
    }
  })
}

fn read_page(
  caller: SignedIn<Text>,
  request: Request,
  team: Str,
  id: Str,
  filter: Filter,
  cursor: Str,
  limit: Int,
) -> store.Page<ViolationView> {
  database.read(request, state => {
    state.traces.report_page(access.engineer(state.teams, caller, team), id, filter, cursor, limit)
  })
}

data GroupList { groups: List<GroupView>, next: Text? }
GroupList is Json { writes_null = true }

fn groups(
  caller: SignedIn<Text>,
  request: Request,
  team: Str,
  id: Str,
  paging: Paging,
) -> GroupList {
  database.read(request, state => {
    engineer = access.engineer(state.teams, caller, team)
    page = state.traces.summary_page(engineer, id, paging.from, paging.limit)
    GroupList { groups: page.items, next: page.next }
  })
}

fn download_groups(caller: SignedIn<Text>, request: Request, team: Str, id: Str) -> Response {
  database.read(request, state => {
    all = state.traces.summary_page(access.engineer(state.teams, caller, team), id, "", max_groups)
    sheets.download("groups.csv", group_view.sheet_of(all.items))
  })
}
