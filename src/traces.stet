// The stored traces. Every key begins with a team's id and a trace's.
import error
import server/attachments
import server/saved_state { Tx }
import server/store
import ./access { Engineer, Rig }
import ./core/layout { Layout }
import ./trace { Trace, TraceView }

const max_traces_per_team = 10_000

pub type TraceKey = (Text, Text)

// The hash tells a retry from a different chunk with the same number.
data Chunk { sha256: Text, file: attachments.File? }

pub type Traces {
  traces: store.Table<TraceKey, Trace> = store.Table(),
  layouts: store.Table<TraceKey, Layout, store.OnDisk> = store.Table(),
  chunks: store.Table<(Text, Text, Int), Chunk, store.OnDisk> = store.Table(),  // by number
}

pub Traces is store.Tables

pub fn Traces.new() -> Traces { Traces {} }

// ## For rigs

// A rig sees only the traces that it opened.
pub fn Traces.for_rig(self, rig: Rig, id: Str) -> Trace {
  claim if succeeds { result.rig_id == rig.id }

  found = error.found(@traces.get((rig.team, id)))
  if found.rig_id != rig.id { fail error.not_found() }
  found
}

pub fn Traces.open(edit self, edit tx: Tx, rig: Rig, name: Str, layout: Layout) -> TraceView {
  if @traces.count_under(rig.team) >= max_traces_per_team {
    fail error.conflict("A team can keep {max_traces_per_team} traces.", code: "too_many_traces")
  }

  id = tx.new_id()
  opened = Trace(name, rig, tx.now)
  @traces.insert((rig.team, id), opened)
  @layouts.insert((rig.team, id), layout)
  opened.view(id)
}

pub fn Traces.add_chunk(
  edit self,
  rig: Rig,
  id: Str,
  number: Size,
  file: attachments.File,
) -> TraceView {
  var uploading = @for_rig(rig, id)
  uploading.check_chunk(number)
  if number < uploading.chunks {
    earlier = @chunks.get((rig.team, id, number)) else panic("a chunk's hash is kept")
    if earlier.sha256 != file.sha256 {
      fail error.conflict("That chunk has arrived with other contents.", code: "chunk_differs")
    }
  } else {
    uploading.add_chunk()
    @traces.put((rig.team, id), uploading)
    @chunks.insert((rig.team, id, number), Chunk { sha256: file.sha256, file })
  }

  uploading.view(id)
}

pub fn Traces.finish_upload(edit self, rig: Rig, id: Str, chunks_sent: Size) -> TraceView {
  var uploaded = @for_rig(rig, id)
  uploaded.finish_upload(chunks_sent)
  @traces.put((rig.team, id), uploaded)
  uploaded.view(id)
}

// ## For engineers

pub fn Traces.for_engineer(self, engineer: Engineer, id: Str) -> Trace {
  error.found(@traces.get((engineer.team, id)))
}

// A page of the team's traces, newest first.
pub fn Traces.list(self, engineer: Engineer, cursor: Str, limit: Int) -> store.Page<TraceView> {
  @traces.all().under(engineer.team).reversed().page(cursor, limit, ((_, id), row) => row.view(id))
}
