// One trace's record: where it came from, and how far its upload and its check have got.
import error
import json { Json }
import server/store
import ./access { Rig }

const max_chunks = 100_000

pub type Trace {
  pub readonly name: Text,
  pub readonly rig_id: Text,
  pub readonly rig_name: Text,
  pub readonly opened_at: Moment,
  pub readonly chunks: Size = 0,
  pub readonly is_uploaded: Bool = false,
}

pub Trace is store.Row

pub fn Trace.new(name: Str, rig: Rig, now: Moment) -> Trace {
  Trace { name, rig_id: rig.id, rig_name: rig.name, opened_at: now }
}

// Fails unless the chunk `number` may be sent now, either as the next one or as a retry.
pub fn Trace.check_chunk(self, number: Size) {
  claim succeeds
    == (number < @chunks or (number == @chunks and number < max_chunks and not @is_uploaded))

  if number < @chunks { return }
  if @is_uploaded {
    fail error.conflict("The upload has finished.", code: "finished")
  }

  if number > @chunks {
    fail error.conflict("The next chunk is {@chunks}.", code: "out_of_order")
  }

  if number >= max_chunks {
    fail error.conflict("A trace can have {max_chunks} chunks.", code: "too_many_chunks")
  }
}

pub fn Trace.add_chunk(edit self) {
  @check_chunk(@chunks)
  @chunks += 1
}

// The rig says how many chunks it sent, so that a trace whose last one was lost can't pass as
// clean.
pub fn Trace.finish_upload(edit self, chunks_sent: Size) {
  claim succeeds == (chunks_sent == @chunks)
  claim if succeeds { @is_uploaded }

  if chunks_sent != @chunks {
    fail error.conflict("The number of chunks that have arrived is {@chunks}.", code: "wrong_count")
  }

  @is_uploaded = true
}

pub type Status = uploading | checking

pub fn Trace.status(self) -> Status {
  if @is_uploaded { :checking } else { :uploading }
}

// What clients are told about a trace.
pub data TraceView is Json {
  id: Text,
  name: Text,
  rig: Text,
  opened_at: Moment,
  status: Status,
  chunks: Int,
}

pub fn Trace.view(self, id: Str) -> TraceView {
  TraceView {
    id,
    name: @name,
    rig: @rig_name,
    opened_at: @opened_at,
    status: @status(),
    chunks: @chunks,
  }
}
