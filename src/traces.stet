// The stored traces. Every key begins with a team's id and a trace's.
import error
import server/attachments
import server/saved_state { Tx }
import server/store
import ./access { Engineer, Rig }
import ./core/checker { Checker }
import ./core/layout { Layout }
import ./core/rota { TraceKey }
import ./core/runs { Run }
import ./core/slice { Slice }
import ./trace { Position, Trace, TraceView }
import ./violation_view { ViolationView }

const max_traces_per_team = 10_000
const max_violations_per_trace = 1_000_000
const max_violations_per_team = 50_000_000
const rows_per_sweep = 2_000

data TraceIndexes { waiting: store.Index<Text> }

TraceIndexes is store.Indexes<TraceKey, Trace> {
  fn add_keys(edit self, key: TraceKey, row: Trace) {
    if row.needs_checking() or row.needs_sweeping() { @waiting.add(key.0) }
  }
}

// The file goes once it's been checked. The hash stays, to tell a retry from a different chunk.
data Chunk { sha256: Text, file: attachments.File? }

pub type Traces {
  traces: store.Table<TraceKey, Trace, store.InMemory, TraceIndexes> = store.Table(),
  layouts: store.Table<TraceKey, Layout, store.OnDisk> = store.Table(),
  chunks: store.Table<(Text, Text, Int), Chunk, store.OnDisk> = store.Table(),  // by number
  checkers: store.Table<TraceKey, Checker, store.OnDisk> = store.Table(),
  // By first cycle and then group, which is a report's order.
  violations: store.Table<(Text, Text, Int, Int), Run, store.OnDisk> = store.Table(),
}

pub Traces is store.Tables

pub fn Traces.new() -> Traces { Traces {} }

pub fn Traces.check_rules(self, before: Traces, edit tx: Tx) {
  report_is_final = @violations.all_changes(before.violations, ((team, id, _, _), _, _) => {
    not (before.traces.get((team, id)) is some(earlier) and earlier.has_report())
  })

  tx.guard_rule("a finished report never changes", report_is_final)

  nothing_unchecked_is_lost = @chunks.all_changes(
    before.chunks,
    ((team, id, number), earlier, _) => {
      owner = @traces.get((team, id)) else return true
      earlier is none or number < owner.position.chunk or owner.is_discarded()
    },
  )
  tx.guard_rule("a chunk is kept as it came until it's been checked", nothing_unchecked_is_lost)
}

fn Traces.find(self, team: Str, id: Str) -> Trace {
  found = error.found(@traces.get((team, id)))
  if found.is_deleted { fail error.not_found() }
  found
}

// ## For rigs

// A rig sees only the traces that it opened.
pub fn Traces.for_rig(self, rig: Rig, id: Str) -> Trace {
  claim if succeeds { result.rig_id == rig.id }

  found = @find(rig.team, id)
  if found.rig_id != rig.id { fail error.not_found() }
  found
}

pub fn Traces.open(edit self, edit tx: Tx, rig: Rig, name: Str, layout: Layout) -> TraceView {
  if @traces.count_under(rig.team) >= max_traces_per_team {
    fail error.conflict("A team can keep {max_traces_per_team} traces.", code: "too_many_traces")
  }

  id = tx.new_id()
  opened = Trace(name, rig.id, rig.name, tx.now)
  @traces.insert((rig.team, id), opened)
  @layouts.insert((rig.team, id), layout)
  @checkers.insert((rig.team, id), Checker(layout))
  opened.view(id)
}

pub fn Traces.add_chunk(
  edit self,
  rig: Rig,
  id: Str,
  number: Size,
  file: attachments.File,
) -> TraceView {
  var uploading = @for_rig(rig, id)
  uploading.check_chunk(number)
  if number < uploading.chunks {
    earlier = @chunks.get((rig.team, id, number)) else panic("a chunk's hash is kept")
    if earlier.sha256 != file.sha256 {
      fail error.conflict("That chunk has arrived with other contents.", code: "chunk_differs")
    }
  } else {
    uploading.add_chunk()
    @traces.put((rig.team, id), uploading)
    @chunks.insert((rig.team, id, number), Chunk { sha256: file.sha256, file })
  }

  uploading.view(id)
}

pub fn Traces.finish_upload(edit self, rig: Rig, id: Str, chunks_sent: Size) -> TraceView {
  var uploaded = @for_rig(rig, id)
  uploaded.finish_upload(chunks_sent)
  @traces.put((rig.team, id), uploaded)
  uploaded.view(id)
}

// ## For engineers

pub fn Traces.for_engineer(self, engineer: Engineer, id: Str) -> Trace { @find(engineer.team, id) }

// A page of the team's traces, newest first.
pub fn Traces.list(self, engineer: Engineer, cursor: Str, limit: Int) -> store.Page<TraceView> {
  @traces.all().under(engineer.team).reversed().page(cursor, limit, ((_, id), row) => {
    if row.is_deleted { none } else { row.view(id) }
  })
}

pub fn Traces.delete(edit self, engineer: Engineer, id: Str) {
  var unwanted = @for_engineer(engineer, id)
  unwanted.delete()
  @traces.put((engineer.team, id), unwanted)
}

// Fails unless the whole trace has been checked.
pub fn Traces.report_page(
  self,
  engineer: Engineer,
  id: Str,
  cursor: Str,
  limit: Int,
) -> store.Page<ViolationView> {
  @for_engineer(engineer, id).require_report()
  layout = @layouts.get((engineer.team, id)) else panic("a trace has a layout")
  rows = @violations.all().under((engineer.team, id))
  rows.page(cursor, limit, ((_, _, _, group), run) => ViolationView(layout, group, run))
}

// ## For the background checks
// These reach any team's rows, so package.stet keeps them from the routes.

// The traces that need a turn.
pub fn Traces.waiting(self) -> List<TraceKey> { @traces.all_by(it => it.waiting).keys() }

// What one turn starts from. There's no `chunk` at the end of the trace.
pub data Turn {
  from: Position,
  chunk: attachments.File?,
  layout: Layout,
  checker: Checker,
  max_violations: Int,
}

// Returns none if there's nothing to check.
pub fn Traces.next_turn(self, key: TraceKey, team_quota: Int = max_violations_per_team) -> Turn? {
  current = try @traces.get(key)
  if not current.needs_checking() { return none }

  // A team has one turn at a time, so nothing else can take this room meanwhile.
  room = team_quota - @violations_kept_by(key.0)
  Turn {
    from: current.position,
    chunk: @unchecked_file(key, current),
    layout: @layouts.get(key) else panic("a trace has a layout"),
    checker: @checkers.get(key) else panic("a trace has a checker until its check ends"),
    max_violations: min(max_violations_per_trace, current.violations + room),
  }
}

fn Traces.violations_kept_by(self, team: Str) -> Int {
  var total = 0
  for row in @traces.all().under(team) {
    kept = row.value()
    if not kept.is_discarded() { total += kept.violations }
  }

  total
}

fn Traces.unchecked_file(self, key: TraceKey, of: Trace) -> attachments.File? {
  if of.position.chunk == of.chunks { return none }
  chunk = @chunks.get((key.0, key.1, of.position.chunk)) else panic("chunks have no gaps")
  file = chunk.file else panic("a chunk's file is kept until it's been checked")
  file
}

// Saves what a turn found, unless the trace has moved on since the turn began at `from`.
pub fn Traces.save_turn(edit self, key: TraceKey, from: Position, checked: Slice) {
  (team, id) = key
  var current = @traces.get(key) else return
  if current.position != from or not current.needs_checking() { return }

  if @unchecked_file(key, current) is some(file) {
    current.record_slice(checked, file.blob.size)
    if current.position.chunk > from.chunk {
      @chunks.put((team, id, from.chunk), Chunk { sha256: file.sha256, file: none })
    }
  } else {
    current.record_end(checked)
  }

  for found in checked.found {
    @violations.put((team, id, found.run.first, found.group), found.run)
  }

  if current.outcome is none { @checkers.put(key, checked.checker) } else { @checkers.remove(key) }
  @traces.put(key, current)
}

// Removes a batch of what a failed or deleted trace has left behind.
pub fn Traces.sweep(edit self, key: TraceKey) {
  var current = @traces.get(key) else return
  if not current.needs_sweeping() { return }

  chunks = @chunks.remove_range(:under(key), limit: rows_per_sweep)
  violations = @violations.remove_range(:under(key), limit: rows_per_sweep)
  if chunks.size == rows_per_sweep or violations.size == rows_per_sweep { return }

  @layouts.remove(key)
  @checkers.remove(key)
  current.mark_swept()
  if current.is_deleted { @traces.remove(key) } else { @traces.put(key, current) }
}
