// One trace's record: where it came from, and how far its upload and its check have got.
import error
import json { Json }
import server/store
import ./core/slice { Problem, Slice }

const max_chunks = 100_000

// A team's id and a trace's.
pub type TraceKey = (Text, Text)

pub type Outcome = done | failed(Problem)

pub type Trace {
  pub readonly name: Text,
  pub readonly rig_id: Text,
  pub readonly rig_name: Text,
  pub readonly opened_at: Moment,
  pub readonly chunks: Size = 0,
  pub readonly bytes_received: Size = 0,
  pub readonly is_uploaded: Bool = false,
  pub readonly bytes_checked: Size = 0,
  pub readonly cycles: Size = 0,
  pub readonly violations: Size = 0,
  pub readonly unchecked_groups: Size = 0,  // It's counted when the trace is done.
  pub readonly outcome: Outcome? = none,
  pub readonly is_deleted: Bool = false,
  is_swept: Bool = false,
}
  claim @bytes_checked <= @bytes_received

  // There's no report until the rig has sent every chunk, and every byte has been checked.
  claim if @outcome is some(:done) { @is_uploaded and @bytes_checked == @bytes_received }

pub Trace is store.Row

pub fn Trace.new(name: Str, rig_id: Str, rig_name: Str, now: Moment) -> Trace {
  Trace { name, rig_id, rig_name, opened_at: now }
}

// ## Uploading

fn Trace.has_failed(self) -> Bool { @outcome is some(:failed(_)) }

fn Trace.refuse_if_failed(self) {
  if @has_failed() {
    fail error.conflict("The trace's check has failed.", code: "trace_failed")
  }
}

// Fails unless the chunk `number` may be sent now, either as the next one or as a retry.
pub fn Trace.check_chunk(self, number: Size) {
  claim succeeds
    == (not @has_failed()
      and (number < @chunks or (number == @chunks and number < max_chunks and not @is_uploaded)))

  @refuse_if_failed()
  if number < @chunks { return }
  if @is_uploaded {
    fail error.conflict("The upload has finished.", code: "finished")
  }

  if number > @chunks {
    fail error.conflict("The next chunk is {@chunks}.", code: "out_of_order")
  }

  if number >= max_chunks {
    fail error.conflict("A trace can have {max_chunks} chunks.", code: "too_many_chunks")
  }
}

pub fn Trace.add_chunk(edit self, size: Size) {
  @check_chunk(@chunks)
  @chunks += 1
  @bytes_received += size
}

// The rig says how many chunks it sent, so that a trace whose last one was lost can't pass as
// clean.
pub fn Trace.finish_upload(edit self, chunks_sent: Size) {
  claim succeeds == (chunks_sent == @chunks and not @has_failed())
  claim if succeeds { @is_uploaded }

  @refuse_if_failed()
  if chunks_sent != @chunks {
    fail error.conflict("The number of chunks that have arrived is {@chunks}.", code: "wrong_count")
  }

  @is_uploaded = true
}

pub fn Trace.has_upload_of(self, other: Trace) -> Bool {
  (@chunks, @bytes_received, @is_uploaded)
    == (other.chunks, other.bytes_received, other.is_uploaded)
}

// ## Checking

// Chunks are checked as they arrive. The end of the trace takes one more turn.
pub fn Trace.needs_checking(self) -> Bool {
  // A rig that has finished never waits for good.
  claim if @is_uploaded and not @is_deleted { result == (@outcome is none) }

  @outcome is none and not @is_deleted and (@bytes_checked < @bytes_received or @is_uploaded)
}

pub fn Trace.record_slice(edit self, checked: Slice) {
  require @outcome is none and checked.bytes_read <= @bytes_received - @bytes_checked

  @bytes_checked += checked.bytes_read
  @record_findings(checked)
}

pub fn Trace.record_end(edit self, checked: Slice) {
  require @outcome is none and @bytes_checked == @bytes_received and @is_uploaded

  @record_findings(checked)
  if @outcome is none {
    @outcome = :done
    @unchecked_groups = checked.checker.unchecked_groups()
  }
}

fn Trace.record_findings(edit self, checked: Slice) {
  @cycles = checked.checker.cycles
  @violations = checked.checker.violations
  if checked.problem is some(problem) { @outcome = :failed(problem) }
}

pub fn Trace.has_report(self) -> Bool { @outcome is some(:done) and not @is_deleted }

// Until the end, a run may still grow, and a later line may be bad.
pub fn Trace.require_report(self) {
  claim succeeds == (@outcome is some(:done))

  @refuse_if_failed()
  if @outcome is none {
    fail error.conflict("The check hasn't finished.", code: "not_done")
  }
}

// Whether a trace that had ended still has that outcome and those counts, and a deleted one is
// still deleted. Otherwise a report could be deleted, changed and brought back.
pub fn Trace.keeps_ending_of(self, earlier: Trace) -> Bool {
  (@is_deleted or not earlier.is_deleted)
    and (earlier.outcome is none
      or (@outcome, @cycles, @violations, @unchecked_groups)
        == (earlier.outcome, earlier.cycles, earlier.violations, earlier.unchecked_groups))
}

// ## Removing
// A trace may have too many chunks and violations for one change, so its turns sweep them away.

pub fn Trace.delete(edit self) { @is_deleted = true }

pub fn Trace.is_discarded(self) -> Bool { @is_deleted or @has_failed() }

// A failed trace keeps its record, which says what went wrong.
pub fn Trace.needs_sweeping(self) -> Bool { @is_deleted or (@has_failed() and not @is_swept) }

pub fn Trace.mark_swept(edit self) { @is_swept = true }

// ## What counts against a team's quotas

// Bytes count until they're checked or swept, since a rig can send them faster than either.
pub fn Trace.bytes_waiting(self) -> Int {
  if @is_swept { 0 } else { @bytes_received - @bytes_checked }
}

// A trace has to leave this many bytes of room for each byte that it has waiting.
const room_per_waiting_byte = 16

// A trace counts as short until it has sent one part in this many of the quota, which is 64 MiB.
const short_traces_per_quota = 16

// Whether this trace may take `size` bytes of the `room` that's left in its team's `quota`. It has
// to leave some for shorter traces, or a long upload would take each bit as it came free.
pub fn Trace.may_take(self, size: Size, room: Int, quota: Size) -> Bool {
  // The team stays within its quota, and a trace's first chunk may use all of that.
  claim if result { size <= room }
  claim if @bytes_received == 0 { result == (size <= room) }

  // No chunk is refused if it would leave half of the quota free.
  claim if 2 * (room - size) >= quota { result }

  // A trace that has much waiting loses nothing by a pause, since its check goes on.
  for_backlog = min(room_per_waiting_byte * @bytes_waiting(), quota / 2)

  // Many long uploads can fill the quota though each has little waiting.
  for_length = min(@bytes_received, quota / short_traces_per_quota)
  room - size >= max(for_backlog, for_length)
}

// Violations stop counting at once, since a trace that finds no room for its own fails for good.
pub fn Trace.violations_kept(self) -> Int {
  if @is_discarded() { 0 } else { @violations }
}

// ## What clients are told

pub type Status = uploading | checking | done | failed

pub data TraceView is Json {
  id: Text,
  name: Text,
  rig: Text,
  opened_at: Moment,
  status: Status,
  chunks: Int,
  cycles: Int,
  violations: Int,
  unchecked_groups: Int?,
  problem: Problem?,
}

pub fn Trace.view(self, id: Str) -> TraceView {
  claim if result.status is :done { @is_uploaded and @bytes_checked == @bytes_received }
  claim every problem: Problem {
    (result.problem == some(problem)) == (@outcome == some(:failed(problem)))
  }

  status: Status = match @outcome {
    none => if @is_uploaded { :checking } else { :uploading }
    some(:done) => :done
    some(:failed(_)) => :failed
  }

  TraceView {
    id,
    name: @name,
    rig: @rig_name,
    opened_at: @opened_at,
    status,
    chunks: @chunks,
    cycles: @cycles,
    violations: @violations,
    unchecked_groups: if status is :done { @unchecked_groups } else { none },
    problem: if @outcome is some(:failed(problem)) { problem } else { none },
  }
}
