// The routes by which a rig uploads a trace.
import error
import json { Json }
import server/http { Accepted, Created, Reply, Request, Response, SignedIn }
import server/slots
import server/verbs { Verbs }
import ../access
import ../core/layout { Layout, Listing, Mistake, Name, NamedConditions, NamedGroups, SignalNames }
import ../state { database }
import ../trace { TraceView }
import ../traces { Chunk }

// The two routes that take a large body.
const layout_route = "POST /traces"
const chunk_route = "PUT /traces/:id/chunks/:number"

const max_layout_bytes = 4 << 20
const max_chunk_bytes = 16 << 20

const max_small_layout_bytes = 64 << 10
const max_layout_bytes_of_all_teams = 16 << 20

// A layout or a chunk waits behind its own team's others, and a layout then waits behind all teams'
// layouts. Together these have to leave time to save within a request's 30 seconds.
const max_wait_behind_own_team = 20s
const max_wait_behind_all_teams = 5s

pub fn add_routes(edit router: http.Router<Text>) {
  router.with(http.Options { caller_kinds: ["team_key"] }, rigs => {
    rigs.with(http.Options { max_body: max_layout_bytes, cpu: 2s }, group => {
      group.write(layout_route, open)
    })

    rigs.with(http.Options { max_body: max_chunk_bytes, cpu: 2s }, group => {
      group.write(chunk_route, put_chunk)
    })

    rigs.write("POST /traces/:id/finish", finish)
    rigs.read("GET /traces/:id", show)
  })
}

// The library gives 503 to a request that has waited too long to start, as when very many large
// bodies come at once. A rig is told that the server is busy by a 429, so this returns one for a
// layout or a chunk, and none for any other failure.
pub fn busy_refusal(request: Request, failure: error.Error) -> error.Error? {
  if failure.status != 503 or failure.cause is not :request_check { return none }

  route = "{request.method} {request.route()}"
  if route != layout_route and route != chunk_route { return none }
  error.new(429, "The server is busy.", code: "busy")
}

data NewTrace is Json {
  name: Name,
  signals: SignalNames,
  groups: NamedGroups,
  unless: NamedConditions = [],
}

fn open(
  caller: SignedIn<Text>,
  request: Request,
  body: http.Body,
  unread: http.Later<NewTrace>,
) -> Response {
  with_room_for_layout(access.rig(database.members(), caller).team, body.bytes.size, () => {
    new = unread.read()
    resolved = Layout(new.signals, new.groups, new.unless) catch mistake { fail refusal(mistake) }
    database.write(request, caller, (state, tx) => {
      rig = access.rig(tx.members, caller)
      Created(state.traces.open(edit tx, rig, new.name, resolved)).respond()
    })
  })
}

// Once it's read, a layout takes many times its size until it's saved. So a team's layouts share
// the room for one of the largest.
fn with_room_for_layout(
  team: Str,
  size: Size,
  open_it: fn() -> Response fails error.Error,
) -> Response {
  own = "layouts of {team}"
  slots.run_when_free_by_size(own, size, max_layout_bytes, max_wait_behind_own_team, () => {
    with_room_among_all_teams(size, open_it)
  }) else fail error.new(429, "The team is opening too many traces at once.", code: "busy")
}

// All teams' layouts share the room for a few of the largest. Small ones have that much again, so
// that they never wait behind other teams' large ones.
fn with_room_among_all_teams(size: Size, open_it: fn() -> Response fails error.Error) -> Response {
  kind = if size <= max_small_layout_bytes { "small layouts" } else { "large layouts" }
  room = max_layout_bytes_of_all_teams
  slots.run_when_free_by_size(kind, size, room, max_wait_behind_all_teams, open_it)
    else fail error.new(429, "The server is opening too many traces at once.", code: "busy")
}

fn refusal(mistake: Mistake) -> error.Error {
  repeated = error.bad_request("That name is listed twice.", code: "repeated_name")
  unknown = error.bad_request("The trace has no such signal.", code: "unknown_signal")
  match mistake {
    :repeated_signal(at) => error.with_field(repeated, "signals[{at}]")
    :repeated_group(at) => error.with_field(repeated, "groups[{at}].name")
    :repeated_member(listing, at) => error.with_field(repeated, member_field(listing, at))
    :unknown_member(listing, at) => error.with_field(unknown, member_field(listing, at))
  }
}

fn member_field(listing: Listing, at: Int) -> Text {
  match listing {
    :group_signals(group) => "groups[{group}].signals[{at}]"
    :group_conditions(group) => "groups[{group}].unless[{at}].signal"
    :trace_conditions => "unless[{at}].signal"
  }
}

fn put_chunk(
  caller: SignedIn<Text>,
  request: Request,
  id: Str,
  number: Size,
  body: http.Body,
) -> Response {
  team = access.rig(database.members(), caller).team
  refuse_if_encoded(request)

  // Every other change waits while a chunk is saved, so a team saves only one at a time.
  slots.run_when_free("chunks of {team}", () => 1, max_wait_behind_own_team, () => {
    chunk = Chunk(body.bytes)
    database.write(request, caller, (state, tx) => {
      http.json_of(200, state.traces.add_chunk(access.rig(tx.members, caller), id, number, chunk))
    })
  }) else fail error.new(429, "The team is sending too many chunks at once.", code: "busy")
}

// An encoded chunk would be read as it came, and would fail its trace as a bad line.
fn refuse_if_encoded(request: Request) {
  encodings = request.header_bytes("content-encoding") else return
  for listed in encodings.split(',') {
    name = listed.trim()
    if not name.is_empty() and not name.equals_no_case_ascii("identity") {
      fail error.new(415, "Send the chunk with no Content-Encoding.", code: "unsupported_encoding")
    }
  }
}

data Finish is Json { chunks: Size }

fn finish(caller: SignedIn<Text>, request: Request, id: Str, sent: Finish) -> Response {
  database.write(request, caller, (state, tx) => {
    Accepted(state.traces.finish_upload(access.rig(tx.members, caller), id, sent.chunks)).respond()
  })
}

fn show(caller: SignedIn<Text>, request: Request, id: Str) -> TraceView {
  rig = access.rig(database.members(), caller)
  database.read(request, state => state.traces.show_to_rig(rig, id))
}
