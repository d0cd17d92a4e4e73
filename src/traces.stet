// The stored traces. Every key begins with a team's id and a trace's.
import error
import server/saved_state { Tx }
import server/store
import ./access { Engineer, Rig }
import ./core/layout { Layout }
import ./trace { Trace, TraceView }

const max_traces_per_team = 10_000

pub type TraceKey = (Text, Text)

pub type Traces {
  traces: store.Table<TraceKey, Trace> = store.Table(),
  layouts: store.Table<TraceKey, Layout, store.OnDisk> = store.Table(),
}

pub Traces is store.Tables

pub fn Traces.new() -> Traces { Traces {} }

// ## For rigs

// A rig sees only the traces that it opened.
pub fn Traces.for_rig(self, rig: Rig, id: Str) -> Trace {
  claim if succeeds { result.rig_id == rig.id }

  found = error.found(@traces.get((rig.team, id)))
  if found.rig_id != rig.id { fail error.not_found() }
  found
}

pub fn Traces.open(edit self, edit tx: Tx, rig: Rig, name: Str, layout: Layout) -> TraceView {
  if @traces.count_under(rig.team) >= max_traces_per_team {
    fail error.conflict("A team can keep {max_traces_per_team} traces.", code: "too_many_traces")
  }

  id = tx.new_id()
  opened = Trace(name, rig, tx.now)
  @traces.insert((rig.team, id), opened)
  @layouts.insert((rig.team, id), layout)
  opened.view(id)
}

// ## For engineers

pub fn Traces.for_engineer(self, engineer: Engineer, id: Str) -> Trace {
  error.found(@traces.get((engineer.team, id)))
}

// A page of the team's traces, newest first.
pub fn Traces.list(self, engineer: Engineer, cursor: Str, limit: Int) -> store.Page<TraceView> {
  @traces.all().under(engineer.team).reversed().page(cursor, limit, ((_, id), row) => row.view(id))
}
