import ../access { fake_engineer, fake_rig }
import ../trace { Outcome }

// ## Traces

test "a full team's rig is asked to try again while a deleted trace is being removed" {
  var all = Traces(), tx = saved_state.fake_tx("", Moment.epoch())
  for number in 1..10_000 {
    all.traces.insert(("team", "{number}"), Trace("t", "rig id", "rig", tx.now))
  }

  all.add_uploaded(key, "x\n")
  all.check_all(key)

  // A failed trace keeps its place, whether or not it has been swept.
  if each(true, false) { all.sweep_all() }
  expect all.open(edit tx, fake_rig("team"), "t", one_signal) fails error.Error { status: 409, .. }

  all.mark_deleted(key)
  expect all.open(edit tx, fake_rig("team"), "t", one_signal) fails error.Error { status: 429, .. }

  all.sweep_all()
  _ = all.open(edit tx, fake_rig("team"), "t", one_signal)
  expect all.open(edit tx, fake_rig("team"), "t", one_signal) fails error.Error { status: 409, .. }
}

// ## Violations

test "a team's quota of violations counts only its own traces that have a report to come" {
  var all = Traces()
  for (team, id, chunk, expected) in [
    ("team", "two", "0\n1\n0\n", Outcome.done),
    ("team", "two more", "0\n1\n0\n", :failed(:team_full)),
    ("team", "one more", "0\n", :done),
    ("team", "clean", "1\n", :done),
    ("other team", "two", "0\n1\n0\n", :done),
  ] {
    all.add_uploaded((team, id), chunk)
    all.check_all((team, id), violation_quota: 3)
    expect all.traces.get((team, id))?.outcome == expected
  }

  all.mark_deleted(("team", "two"))
  expect all.team_total("team", row => row.violations_kept()) == 1
}

// Checks a new trace, and returns its problem, or else its status.
fn Traces.ending_of(edit self, id: Str, chunk: Str, violation_quota: Int = 500) -> Text {
  @add_uploaded(("team", id), chunk)
  @check_all(("team", id), violation_quota)
  shown = @show_to_engineer(fake_engineer("team"), id)
  shown.problem?.name else shown.status.name
}

test "a trace that finds no room in its team fails as team_full, and deleting one makes room" {
  ten = "0\n1\n".repeat(10)
  var all = Traces()
  for number in 0..50 {
    abandoned: TraceKey = ("team", "{number}")
    all.add_empty(abandoned)
    all.append(abandoned, Chunk(ten))
    all.check_all(abandoned, violation_quota: 500)
  }

  expect all.ending_of("first", "0\n") == "team_full"
  expect all.whole_report("first", 100) fails e and e.client_code() == "trace_failed"
  expect all.ending_of("clean", "1\n") == "done"

  all.mark_deleted(("team", "0"))
  expect all.ending_of("second", "0\n") == "done" and all.whole_report("second", 100).size == 1
  expect all.ending_of("ten more", ten) == "team_full"
  all.sweep_all()
  expect all.show_to_engineer(fake_engineer("team"), "first").problem?.name == "team_full"
}

type FewViolations = Int where 0 <= it <= 4
data DrawnTrace { violations: FewViolations, ends_badly: Bool, is_then_deleted: Bool }

test "a failed trace's problem is true of it" (drawn: List<DrawnTrace>, quota: FewViolations) {
  var all = Traces(), kept = 0
  for number, trace in drawn {
    chunk = "0\n1\n".repeat(trace.violations) + if trace.ends_badly { "x" } else { "" }
    fits = kept + trace.violations <= quota
    ending = all.ending_of("{number}", chunk, quota)
    expect ending
      == if not fits { "team_full" } else if trace.ends_badly { "bad_line" } else { "done" }
    if trace.is_then_deleted {
      all.mark_deleted(("team", "{number}"))
    } else if ending == "done" {
      kept += trace.violations
    }
  }
}

// ## Bytes

test "a team's unchecked bytes are limited, until its checks catch up" {
  var all = Traces()
  for at in [key, other, ("other team", "trace")] { all.add_empty(at) }
  all.append(key, Chunk("1\n1\n"), byte_quota: 6)
  all.append(other, Chunk("1\n"), byte_quota: 6)
  expect all.append(other, Chunk("1"), byte_quota: 6) fails error.Error { status: 429, .. }
  all.append(("other team", "trace"), Chunk("1\n"), byte_quota: 6)

  all.check_all(key)
  all.append(other, Chunk("1"), byte_quota: 6)
}

test "the bytes of a deleted trace count against the team's limit until they're removed" {
  var all = Traces()
  for at in [key, other] { all.add_empty(at) }
  all.append(key, Chunk("1\n1\n1\n"), byte_quota: 6)
  all.mark_deleted(key)
  expect all.append(other, Chunk("1"), byte_quota: 6) fails error.Error { status: 429, .. }

  all.sweep_all()
  all.append(other, Chunk("1\n1\n1\n"), byte_quota: 6)
}

type Slot = Int where 0 <= it <= 2
type QuotaStep = send_good(Slot) | send_bad(Slot) | delete(Slot) | take_turn(Slot)

test "whatever becomes of its traces, a team stores no more bytes than its limit" (
  steps: List<QuotaStep>,
) {
  keys: List<TraceKey> = [("team", "0"), ("team", "1"), ("team", "2")]
  var all = Traces()
  for at in keys { all.add_empty(at) }
  for step in steps {
    match step {
      :send_good(slot) | :send_bad(slot) => if all.traces.get(keys[slot])?.is_discarded() == false {
        chunk = Chunk(if step is :send_good(_) { "1\n" } else { "x\n" })
        all.append(keys[slot], chunk, byte_quota: 4) catch error.Error { status: 429, .. } {
          // Turns that are still to come will make room.
          expect not all.waiting_in("team").is_empty()
        }
      }
      :delete(slot) => _ = all.traces.update(keys[slot], row => row.delete())
      :take_turn(slot) => match all.next_turn(keys[slot]) {
        some(turn) => all.save_turn(keys[slot], turn.from, turn.check())
        none => all.sweep(keys[slot])
      }
    }

    expect all.pieces.all().values().sum(piece => piece.size) <= 4
  }
}

// ## A short trace beside long ones
// A line stands for 1 MiB here, and a round for the second after which a rig tries again.

const scaled_quota = 1_024 * "1\n".size

type ChunkLines = Int where 1 <= it <= 16

// Returns whether the chunk was taken.
fn Traces.offer(edit self, at: TraceKey, lines: ChunkLines) -> Bool {
  @append(at, Chunk("1\n".repeat(lines)), scaled_quota) catch error.Error { status: 429, .. } {
    return false
  }

  true
}

// Checks a line of each trace. Each long upload then takes all the room that it can get, in chunks
// of its own size, before any other rig has a chance. They never end.
fn Traces.run_round(edit self, long_uploads: [ChunkLines]) {
  for at in @waiting_in("team") {
    if @next_turn(at) is some(turn) and turn.input is :bytes(bytes) {
      @save_turn(at, turn.from, Turn { ..turn, input: :bytes(bytes[..2]) }.check())
    }
  }

  for number, lines in long_uploads {
    long: TraceKey = ("team", "long {number}")
    if not @traces.has(long) { @add_empty(long) }
    while @offer(long, lines) {}
  }
}

test "a short trace is taken at once, however much its team's long ones send" {
  (long_count, short_chunks) = each((1, 1), (3, 2))
  long_uploads = List.filled<ChunkLines>(long_count, 1)
  var all = Traces()
  all.add_empty(key)
  for _ in 0..short_chunks {
    all.run_round(long_uploads)
    expect all.offer(key, 16)
  }

  for _ in 0..16 * short_chunks { all.run_round(long_uploads) }
  expect all.traces.get(key)?.cycles == 16 * short_chunks
}

// Sends a trace beside uploads that never end, and expects it to be checked within `rounds`.
fn Traces.expect_checked(edit self, chunks: [ChunkLines], long_uploads: [ChunkLines], rounds: Int) {
  @add_empty(key)
  var sent = 0
  for _ in 0..rounds {
    while chunks.get(sent) is some(lines) and @offer(key, lines) { sent += 1 }
    @run_round(long_uploads)
    expect @team_total("team", row => row.bytes_waiting()) <= scaled_quota
  }

  expect @traces.get(key)?.cycles == chunks.sum()
}

type LongUploads = List<ChunkLines> where it.size <= 10
type HeadStart = Int where 0 <= it <= 20
type ShortTrace = List<ChunkLines> where 1 <= it.size <= 4

test "beside up to 10 endless uploads, a short trace takes no longer than it would alone" (
  long_uploads: LongUploads,
  head_start: HeadStart,
  chunks: ShortTrace,
) {
  var all = Traces()
  for _ in 0..head_start { all.run_round(long_uploads) }
  all.expect_checked(chunks, long_uploads, rounds: chunks.sum())
}

test "a short trace gets through so many endless uploads that a chunk of each fills the quota" {
  set_time_limit(2m)
  (count, lines) = each((70, 16), (140, 8))
  long_uploads = List.filled<ChunkLines>(count, lines)
  var all = Traces()
  all.run_round(long_uploads)

  // It may have to wait until each of them has sent as much as it will.
  all.expect_checked([16, 16], long_uploads, rounds: 150)
}
