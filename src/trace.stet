// One trace's record: where it came from, and how far its upload and its check have got.
import json { Json }
import server/store
import ./access { Rig }

pub type Trace {
  pub readonly name: Text,
  pub readonly rig_id: Text,
  pub readonly rig_name: Text,
  pub readonly opened_at: Moment,
}

pub Trace is store.Row

pub fn Trace.new(name: Str, rig: Rig, now: Moment) -> Trace {
  Trace { name, rig_id: rig.id, rig_name: rig.name, opened_at: now }
}

// What clients are told about a trace.
pub data TraceView is Json { id: Text, name: Text, rig: Text, opened_at: Moment }

pub fn Trace.view(self, id: Str) -> TraceView {
  TraceView { id, name: @name, rig: @rig_name, opened_at: @opened_at }
}
