// The stored traces. Every key begins with a team's id and a trace's.
part traces/rigs, traces/engineers, traces/violations, traces/summary
part traces/quotas, traces/rules, traces/spec

import error
import sha256
import server/api_keys
import server/saved_state { Tx }
import server/store
import ./access { Engineer, Rig }
import ./core/checker { Checker, Violation, is_update }
import ./core/filter { Filter }
import ./core/layout { Layout }
import ./core/lines { Lines, lines_of }
import ./core/runs { Run, runs_of }
import ./core/slice { Input, Slice }
import ./core/tally { Tally }
import ./group_view { GroupView }
import ./teams { Teams }
import ./trace { Trace, TraceKey, TraceView }
import ./violation_view { ViolationView }

// A turn checks one piece, or as many small ones as add up to that. Otherwise a trace in small
// chunks would wait for other teams' turns after each of them.
const piece_bytes = 512 << 10
const pieces_per_turn = 2_000
const pieces_per_sweep = 8
const rows_per_sweep = 2_000

data TraceIndexes { waiting: store.Index<Text> }

TraceIndexes is store.Indexes<TraceKey, Trace> {
  fn add_keys(edit self, key: TraceKey, row: Trace) {
    if row.needs_checking() or row.needs_sweeping() { @waiting.add(key.0) }
  }
}

// These keys are tuples, so that one trace's rows can be walked. Each begins with that trace's key.
type ChunkKey = (Text, Text, Int)           // Then the chunk's number
type PieceKey = (Text, Text, Int)           // Then where in the trace the piece ends
type ViolationKey = (Text, Text, Int, Int)  // Then a run's first cycle and its group's position

fn violation_key(trace: TraceKey, first_cycle: Int, group: Int) -> ViolationKey {
  (trace.0, trace.1, first_cycle, group)
}

pub type Traces {
  traces: store.Table<TraceKey, Trace, store.InMemory, TraceIndexes> = store.Table(),
  layouts: store.Table<TraceKey, Layout, store.OnDisk> = store.Table(),
  // These tell a retry from a different chunk.
  chunk_hashes: store.Table<ChunkKey, [u8; 32], store.OnDisk> = store.Table(),
  // The bytes that haven't been checked yet.
  pieces: store.Table<PieceKey, List<u8>, store.OnDisk> = store.Table(),
  checkers: store.Table<TraceKey, Checker, store.OnDisk> = store.Table(),
  // Their keys put them in a report's order.
  violations: store.Table<ViolationKey, Run, store.OnDisk> = store.Table(),
  // By group, once the trace is done. Older traces have none, so read them with `tallies_of`.
  tallies: store.Table<TraceKey, List<Tally>, store.OnDisk> = store.Table(),
}

pub Traces is store.Tables

pub fn Traces.new() -> Traces { Traces {} }

fn Traces.find(self, team: Str, id: Str) -> Trace {
  found = error.found(@traces.get((team, id)))
  if found.is_deleted { fail error.not_found() }
  found
}

// Only a trace that has been swept has none.
fn Traces.layout_of(self, key: TraceKey) -> Layout {
  @layouts.get(key) else panic("a trace has a layout")
}

fn Traces.view(self, key: TraceKey, of: Trace) -> TraceView {
  claim @is_view_of(result, key, of)

  shown = of.view(key.1)

  // A trace that's older than summaries has a count of 0. It has no conditions, so that's right
  // unless it has no cycles either.
  if shown.unchecked_groups != some(0) or shown.cycles > 0 { return shown }
  TraceView { ..shown, unchecked_groups: @layout_of(key).groups.size }
}

// ## For the background checks
// These reach any team's rows, so package.stet keeps them from the routes.

// The team's traces that need a turn.
pub fn Traces.waiting_in(self, team: Str) -> List<TraceKey> {
  claim every key: TraceKey { result.has(key) == (key.0 == team and @is_waiting(key)) }

  @traces.all_with_key(it => it.waiting, team).keys()
}

// The teams that have such a trace. It reads one row of each, so a long backlog costs no more.
pub fn Traces.waiting_teams(self) -> List<Text> {
  claim every key: TraceKey {
    if @is_waiting(key) { result.has(key.0) }
  }

  var teams = List<Text>()
  while @first_waiting_team(after: teams.last()) is some(team) {
    invariant every key: TraceKey {
      if @is_waiting(key) and teams.last() is some(last) and key.0 <= last { teams.has(key.0) }
    }

    teams.push(team)
  }

  teams
}

fn Traces.first_waiting_team(self, after: Text?) -> Text? {
  claim every key: TraceKey {
    if @is_waiting(key) and not (after is some(last) and key.0 <= last) {
      result is some(team) and team <= key.0
    }
  }

  @traces.all_by(it => it.waiting).after(after).limit(1).keys().first()?.0
}

// What one turn starts from. `from` is how many of the trace's bytes have been checked, and `room`
// is how many violations its team has room for in it.
pub data Turn { from: Size, input: Input, layout: Layout, checker: Checker, room: Int }

pub fn Turn.check(self) -> Slice {
  claim every sent: Sent {
    if @is_part_of(sent) { sent.leads_to(result, @from) }
  }

  claim (result.problem is some(:team_full)) == (@room < result.checker.violations <= 1_000_000)

  slice.check_slice(@layout, @checker, @input, @room)
}

// Returns none if there's nothing to check.
pub fn Traces.next_turn(self, key: TraceKey, team_quota: Int = max_violations_per_team) -> Turn? {
  claim (result is not none) == (@traces.row(key) is some(record) and record.needs_checking())
  claim every sent: Sent {
    if result is some(turn) and @stands_for(key, sent) { turn.is_part_of(sent) }
  }

  current = try @traces.get(key)
  if not current.needs_checking() { return none }

  // A team has one turn at a time, so nothing else can take this room meanwhile.
  unused = team_quota - @team_total(key.0, row => row.violations_kept())
  Turn {
    from: current.bytes_checked,
    input: @next_input(key, current),
    layout: @layout_of(key),
    checker: @checkers.get(key) else panic("a trace has a checker until its check ends"),
    room: current.violations + unused,
  }
}

fn Traces.next_input(self, key: TraceKey, of: Trace) -> Input {
  claim every sent: Sent {
    if sent.text.size == of.bytes_received and @has_pieces_of(key, sent.text) {
      sent.goes_on_with(result, of.bytes_checked)
    }
  }

  if of.bytes_checked == of.bytes_received { return :end_of_trace }

  rest = @pieces.all().under(key).after((key.0, key.1, of.bytes_checked))
  next = rest.through((key.0, key.1, of.bytes_checked + piece_bytes)).limit(pieces_per_turn)
  var bytes = List<u8>()
  for ((_, _, end), piece) in next.to_list() {
    prove @pieces.row((key.0, key.1, end)) == some(piece)
    unread = end - of.bytes_checked - bytes.size
    if not 0 < unread <= piece.size { panic("no piece is skipped") }
    bytes.extend(piece.last_items(unread))
  }

  if bytes.is_empty() { panic("unchecked bytes are kept") }
  :bytes(bytes)
}

// Saves what a turn found, unless the trace has moved on since the turn began at `from`.
pub fn Traces.save_turn(edit self, key: TraceKey, from: Size, checked: Slice) {
  claim @differs_only_in(old self, key)
  claim every sent: Sent {
    if (old self).stands_for(key, sent) and sent.leads_to(checked, from) { @stands_for(key, sent) }
  }

  // A check that ends here is blamed on the design exactly when the trace has too many of its own,
  // and on its team only if that's what the turn found.
  claim if (old @traces).row(key) is some(earlier) and @traces.row(key) is some(later) {
    if earlier.outcome is none and later.outcome is some(outcome) {
      (outcome is :failed(:too_many_violations)) == (later.violations > 1_000_000)
        and (outcome is :failed(:team_full)) == (checked.problem is some(:team_full))
    }
  }

  var current = @traces.get(key) else return
  if current.bytes_checked != from or not current.needs_checking() { return }

  if from < current.bytes_received {
    current.record_slice(checked)
    @remove_pieces(key, from, current.bytes_checked)
  } else {
    current.record_end(checked)
  }

  @save_violations(key, checked.found)
  if current.outcome is none { @checkers.put(key, checked.checker) } else { @checkers.remove(key) }
  if current.outcome is some(:done) { @tallies.put(key, checked.checker.tallies) }
  @traces.put(key, current)

  prove every sent: Sent {
    if (old self).stands_for(key, sent) and sent.leads_to(checked, from) { @stands_for(key, sent) }
  } by {
    (so_far, after) = (sent.lines_before(from).rows, sent.lines_after(checked, from).rows)
    what_slice_means(sent, checked, from)
    if checked.problem is none {
      saving_updates_report(old self, self, key, checked.found, sent.layout, so_far, after)
      checker.ends_with_right_counts(checked.checker, sent.layout, sent.lines_after(checked, from))
    }
  }
}

// Removes the pieces that end after the byte `from`, and no later than `to`.
fn Traces.remove_pieces(edit self, key: TraceKey, from: Size, to: Size) {
  claim every at: PieceKey {
    spec (of_team, of_id, piece_end) = at
    identical(@pieces.row(at), (old @pieces).row(at))
      or (@pieces.row(at) is none and (of_team, of_id) == key and piece_end <= to)
  }

  (team, id) = key
  checked = @pieces.all().under(key).after((team, id, from)).through((team, id, to))
  for (_, _, end) in checked.keys() {
    if end > to { panic("a walk stays in its range") }
    @pieces.remove((team, id, end))
  }
}

fn Traces.save_violations(edit self, key: TraceKey, found: [Violation]) {
  claim @has_saved(old self, key, found) and @differs_only_in(old self, key)

  for each in found {
    @violations.put(violation_key(key, each.run.first, each.group), each.run)
  }
}

// Removes a batch of what a failed or deleted trace has left behind.
pub fn Traces.sweep(edit self, key: TraceKey) {
  claim @differs_only_in(old self, key)
  claim every sent: Sent {
    if (old self).stands_for(key, sent) { @stands_for(key, sent) }
  }

  var current = @traces.get(key) else return
  if not current.needs_sweeping() { return }

  removed = @pieces.remove_range(:under(key), limit: pieces_per_sweep).size
    + @chunk_hashes.remove_range(:under(key), limit: rows_per_sweep).size
    + @violations.remove_range(:under(key), limit: rows_per_sweep).size
  if removed > 0 { return }

  @layouts.remove(key)
  @checkers.remove(key)
  @tallies.remove(key)
  current.mark_swept()
  if current.is_deleted { @traces.remove(key) } else { @traces.put(key, current) }
}
