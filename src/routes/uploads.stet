// The routes by which a rig uploads a trace.
import error
import json { Json }
import server/http { Created, Reply, Request, Response, SignedIn }
import server/verbs { Verbs }
import ../access
import ../core/layout { Layout, Mistake, Name, NamedGroups, SignalNames }
import ../state { database }
import ../trace { TraceView }

const max_layout_bytes = 4 << 20

pub fn add_routes(edit router: http.Router<Text>) {
  router.with(http.Options { caller_kinds: ["team_key"] }, rigs => {
    rigs.with(http.Options { max_body: max_layout_bytes, cpu: 2s }, group => {
      group.write("POST /traces", open)
    })

    rigs.read("GET /traces/:id", show)
  })
}

data NewTrace is Json { name: Name, signals: SignalNames, groups: NamedGroups }

fn open(caller: SignedIn<Text>, request: Request, new: NewTrace) -> Response {
  resolved = Layout(new.signals, new.groups) catch mistake { fail refusal(mistake) }
  database.write(request, caller, (state, tx) => {
    rig = access.rig(tx.members, caller)
    Created(state.traces.open(edit tx, rig, new.name, resolved)).respond()
  })
}

fn refusal(mistake: Mistake) -> error.Error {
  repeated = error.bad_request("That name is listed twice.", code: "repeated_name")
  unknown = error.bad_request("The trace has no such signal.", code: "unknown_signal")
  match mistake {
    :repeated_signal(at) => error.with_field(repeated, "signals[{at}]")
    :repeated_group(at) => error.with_field(repeated, "groups[{at}].name")
    :repeated_member(group, at) => error.with_field(repeated, "groups[{group}].signals[{at}]")
    :unknown_member(group, at) => error.with_field(unknown, "groups[{group}].signals[{at}]")
  }
}

fn show(caller: SignedIn<Text>, id: Str) -> TraceView {
  rig = access.rig(database.members(), caller)
  database.state().traces.for_rig(rig, id).view(id)
}
