// The turns that clean up after a failed or deleted trace.
part of traces

const pieces_per_sweep = 8
const rows_per_sweep = 2_000

// Removes a batch of what a failed or deleted trace has left behind.
pub fn Traces.sweep(edit self, key: TraceKey) {
  claim @differs_only_in(old self, key)
  claim every sent: Sent {
    if (old self).stands_for(key, sent) { @stands_for(key, sent) }
  }

  var current = @traces.get(key) else return
  if not current.needs_sweeping() { return }

  removed = @pieces.remove_range(:under(key), limit: pieces_per_sweep).size
    + @chunk_hashes.remove_range(:under(key), limit: rows_per_sweep).size
    + @violations.remove_range(:under(key), limit: rows_per_sweep).size
  if removed > 0 { return }

  @layouts.remove(key)
  @checkers.remove(key)
  @tallies.remove(key)
  current.mark_swept()
  if current.is_deleted { @traces.remove(key) } else { @traces.put(key, current) }
}
