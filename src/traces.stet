// The stored traces: their tables, and the lookups that all of this module's parts share. Every key
// begins with a team's id and a trace's.

// What the routes call.
part traces/rigs, traces/engineers, traces/violations, traces/summary, traces/before_summaries

// What the background work calls. It reaches any team's rows, so package.stet keeps it from the
// routes.
part traces/waiting, traces/checking, traces/sweeping

// What has to hold of the tables.
part traces/quotas, traces/rules, traces/spec

import error
import sha256
import server/api_keys
import server/saved_state { Tx }
import server/store
import ./access { Engineer, Rig }
import ./core/before_summaries { are_right_or_missing, is_from_before_summaries }
import ./core/checker { Checker, Violation, is_update }
import ./core/filter { Filter }
import ./core/layout { Layout }
import ./core/lines { Lines, lines_of }
import ./core/runs { Run, runs_of }
import ./core/slice { Input, Slice }
import ./core/tally { Tally }
import ./group_view { GroupView }
import ./teams { Teams }
import ./trace { Trace, TraceKey, TraceView }
import ./violation_view { ViolationView }

data TraceIndexes { waiting: store.Index<Text> }

TraceIndexes is store.Indexes<TraceKey, Trace> {
  fn add_keys(edit self, key: TraceKey, row: Trace) {
    if row.needs_checking() or row.needs_sweeping() { @waiting.add(key.0) }
  }
}

// These keys are tuples, so that one trace's rows can be walked. Each begins with that trace's key.
type ChunkKey = (Text, Text, Int)           // Then the chunk's number
type PieceKey = (Text, Text, Int)           // Then where in the trace the piece ends
type ViolationKey = (Text, Text, Int, Int)  // Then a run's first cycle and its group's position

fn violation_key(trace: TraceKey, first_cycle: Int, group: Int) -> ViolationKey {
  (trace.0, trace.1, first_cycle, group)
}

pub type Traces {
  traces: store.Table<TraceKey, Trace, store.InMemory, TraceIndexes> = store.Table(),
  layouts: store.Table<TraceKey, Layout, store.OnDisk> = store.Table(),
  // These tell a retry from a different chunk.
  chunk_hashes: store.Table<ChunkKey, [u8; 32], store.OnDisk> = store.Table(),
  // The bytes that haven't been checked yet.
  pieces: store.Table<PieceKey, List<u8>, store.OnDisk> = store.Table(),
  checkers: store.Table<TraceKey, Checker, store.OnDisk> = store.Table(),
  // Their keys put them in a report's order.
  violations: store.Table<ViolationKey, Run, store.OnDisk> = store.Table(),
  // By group, once the trace is done. Read them with `tallies_of`.
  tallies: store.Table<TraceKey, List<Tally>, store.OnDisk> = store.Table(),
}

pub Traces is store.Tables

pub fn Traces.new() -> Traces { Traces {} }

fn Traces.find(self, team: Str, id: Str) -> Trace {
  found = error.found(@traces.get((team, id)))
  if found.is_deleted { fail error.not_found() }
  found
}

// Only a trace that has been swept has none.
fn Traces.layout_of(self, key: TraceKey) -> Layout {
  @layouts.get(key) else panic("a trace has a layout")
}

fn Traces.view(self, key: TraceKey, of: Trace) -> TraceView {
  claim @is_view_of(result, key, of)

  if is_empty_and_from_before_summaries(of) { return @view_with_no_group_checked(key, of) }
  of.view(key.1)
}
