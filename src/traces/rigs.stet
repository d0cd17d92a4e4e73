// What a rig does: it opens a trace, uploads it, and follows its check.
part of traces

// A rig sees only the traces that it opened.
fn Traces.for_rig(self, rig: Rig, id: Str) -> Trace {
  claim succeeds
    == (@traces.row((rig.team, id)) is some(own) and not own.is_deleted and own.rig_id == rig.id)
  claim if succeeds {
    result.rig_id == rig.id and @traces.row((rig.team, id)) == some(result)
  }

  found = @find(rig.team, id)
  if found.rig_id != rig.id { fail error.not_found() }
  found
}

pub fn Traces.show_to_rig(self, rig: Rig, id: Str) -> TraceView {
  claim succeeds
    == (@traces.row((rig.team, id)) is some(own) and not own.is_deleted and own.rig_id == rig.id)
  claim if succeeds {
    @traces.row((rig.team, id)) is some(own) and @is_view_of(result, (rig.team, id), own)
  }

  @view((rig.team, id), @for_rig(rig, id))
}

pub fn Traces.open(edit self, edit tx: Tx, rig: Rig, name: Str, layout: Layout) -> TraceView {
  claim if succeeds { @differs_only_in(old self, (rig.team, result.id)) }
  claim if succeeds and (old self).has_no_stray_rows() {
    @stands_for((rig.team, result.id), Sent { layout, text: [] })
  }

  // A rig is refused only if the team is full, and for good only if none of its traces is deleted.
  claim succeeds == ((old @traces).count_in(:under(rig.team)) < max_traces_per_team)
  claim if fails error.Error { status: 409, .. } {
    every id: Text { @traces.row((rig.team, id))?.is_deleted != true }
  }

  @require_room_for_trace(rig.team)
  id = tx.new_id()
  opened = Trace(name, rig.id, rig.name, tx.now)
  @traces.insert((rig.team, id), opened)
  @layouts.insert((rig.team, id), layout)
  @checkers.insert((rig.team, id), Checker(layout))
  opened.view(id)
}

// Hashing a chunk takes a while, so it's done before the change that saves it.
pub type Chunk { bytes: [u8], hash: [u8; 32] }

pub fn Chunk.new(bytes: [u8]) -> Chunk { Chunk { bytes, hash: sha256.sha256(bytes) } }

pub fn Traces.add_chunk(edit self, rig: Rig, id: Str, number: Size, chunk: Chunk) -> TraceView {
  claim @differs_only_in(old self, (rig.team, id))

  // The next chunk is counted once, and one that would leave a gap is refused.
  claim if succeeds {
    (old @traces).row((rig.team, id)) is some(earlier)
      and number <= earlier.chunks
      and @traces.row((rig.team, id)) is some(later)
      and later.chunks == max(earlier.chunks, number + 1)
  }

  // The next chunk goes on the end of what was sent, and a retry adds nothing.
  claim every sent: Sent {
    if succeeds and (old self).stands_for((rig.team, id), sent) {
      spec is_next = (old @traces).row((rig.team, id)) is some(earlier) and earlier.chunks == number
      @stands_for((rig.team, id), if is_next { sent.and_then(chunk.bytes) } else { sent })
    }
  }

  uploading = @for_rig(rig, id)
  uploading.check_chunk(number)
  if number < uploading.chunks {
    hash = @chunk_hashes.get((rig.team, id, number)) else panic("a chunk's hash is kept")
    if hash != chunk.hash {
      fail error.conflict("That chunk has arrived with other contents.", code: "chunk_differs")
    }
  } else {
    @append((rig.team, id), chunk)
  }

  @show_to_rig(rig, id)
}

// Only tests pass `byte_quota`, to fill a team with a few bytes.
fn Traces.append(
  edit self,
  key: TraceKey,
  chunk: Chunk,
  byte_quota: Int = max_waiting_bytes_per_team,
) {
  claim @differs_only_in(old self, key)
  claim every sent: Sent {
    if succeeds and (old self).stands_for(key, sent) {
      @stands_for(key, sent.and_then(chunk.bytes))
    }
  }

  (team, id) = key
  var uploading = @find(team, id)
  @require_room_for_chunk(team, uploading, chunk.bytes.size, byte_quota)
  @chunk_hashes.insert((team, id, uploading.chunks), chunk.hash)
  @save_pieces(key, uploading.bytes_received, chunk.bytes)
  uploading.add_chunk(chunk.bytes.size)
  @traces.put(key, uploading)
}

fn Traces.save_pieces(edit self, key: TraceKey, start: Size, bytes: [u8]) {
  claim @differs_only_in(old self, key)
  claim every sent: Sent {
    if sent.text.size == start and (old self).has_pieces_of(key, sent.text) {
      @has_pieces_of(key, sent.text + bytes)
    }
  }

  for at in 0..bytes.size by piece_bytes {
    piece = bytes[at..].first_items(piece_bytes)
    @pieces.insert((key.0, key.1, start + at + piece.size), piece)
  }
}

pub fn Traces.finish_upload(edit self, rig: Rig, id: Str, chunks_sent: Size) -> TraceView {
  claim if succeeds {
    @traces.row((rig.team, id)) is some(own) and own.is_uploaded and own.chunks == chunks_sent
  }

  claim @differs_only_in(old self, (rig.team, id))
  claim every sent: Sent {
    if (old self).stands_for((rig.team, id), sent) { @stands_for((rig.team, id), sent) }
  }

  var uploaded = @for_rig(rig, id)
  uploaded.finish_upload(chunks_sent)
  @traces.put((rig.team, id), uploaded)
  @view((rig.team, id), uploaded)
}
