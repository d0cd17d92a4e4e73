// The turns that check a trace. Each reads its place, checks a slice, and saves what it found.
part of traces

// A turn checks one piece, or as many small ones as add up to that. Otherwise a trace in small
// chunks would wait for other teams' turns after each of them.
const piece_bytes = 512 << 10
const pieces_per_turn = 2_000

// What one turn starts from. `from` is how many of the trace's bytes have been checked, and `room`
// is how many violations its team has room for in it.
pub data Turn { from: Size, input: Input, layout: Layout, checker: Checker, room: Int }

pub fn Turn.check(self) -> Slice {
  claim every sent: Sent {
    if @is_part_of(sent) { sent.leads_to(result, @from) }
  }

  // This spells out a trace's limit on purpose, as the claims in slice.stet do.
  claim (result.problem is some(:team_full)) == (@room < result.checker.violations <= 1_000_000)

  slice.check_slice(@layout, @checker, @input, @room)
}

// Returns none if there's nothing to check. Only tests pass `violation_quota`, to fill a team with
// a few violations.
pub fn Traces.next_turn(
  self,
  key: TraceKey,
  violation_quota: Int = max_violations_per_team,
) -> Turn? {
  claim (result is not none) == (@traces.row(key) is some(record) and record.needs_checking())
  claim every sent: Sent {
    if result is some(turn) and @stands_for(key, sent) { turn.is_part_of(sent) }
  }

  current = try @traces.get(key)
  if not current.needs_checking() { return none }

  Turn {
    from: current.bytes_checked,
    input: @next_input(key, current),
    layout: @layout_of(key),
    checker: @checkers.get(key) else panic("a trace has a checker until its check ends"),
    room: @room_for_violations(key.0, current, violation_quota),
  }
}

fn Traces.next_input(self, key: TraceKey, of: Trace) -> Input {
  claim every sent: Sent {
    if sent.text.size == of.bytes_received and @has_pieces_of(key, sent.text) {
      sent.goes_on_with(result, of.bytes_checked)
    }
  }

  if of.bytes_checked == of.bytes_received { return :end_of_trace }

  rest = @pieces.all().under(key).after((key.0, key.1, of.bytes_checked))
  next = rest.through((key.0, key.1, of.bytes_checked + piece_bytes)).limit(pieces_per_turn)
  var bytes = List<u8>()
  for ((_, _, end), piece) in next.to_list() {
    prove @pieces.row((key.0, key.1, end)) == some(piece)
    unread = end - of.bytes_checked - bytes.size
    if not 0 < unread <= piece.size { panic("no piece is skipped") }
    bytes.extend(piece.last_items(unread))
  }

  if bytes.is_empty() { panic("unchecked bytes are kept") }
  :bytes(bytes)
}

// Saves what a turn found, unless the trace has moved on since the turn began at `from`.
pub fn Traces.save_turn(edit self, key: TraceKey, from: Size, checked: Slice) {
  claim @differs_only_in(old self, key)
  claim every sent: Sent {
    if (old self).stands_for(key, sent) and sent.leads_to(checked, from) { @stands_for(key, sent) }
  }

  // A check that ends here is blamed on the design exactly when the trace has too many of its own,
  // and on its team only if that's what the turn found. The limit is spelled out here too.
  claim if (old @traces).row(key) is some(earlier) and @traces.row(key) is some(later) {
    if earlier.outcome is none and later.outcome is some(outcome) {
      (outcome is :failed(:too_many_violations)) == (later.violations > 1_000_000)
        and (outcome is :failed(:team_full)) == (checked.problem is some(:team_full))
    }
  }

  var current = @traces.get(key) else return
  if current.bytes_checked != from or not current.needs_checking() { return }

  if from < current.bytes_received {
    current.record_slice(checked)
    @remove_pieces(key, from, current.bytes_checked)
  } else {
    current.record_end(checked)
  }

  @save_violations(key, checked.found)
  if current.outcome is none { @checkers.put(key, checked.checker) } else { @checkers.remove(key) }
  if current.outcome is some(:done) { @tallies.put(key, checked.checker.tallies) }
  @traces.put(key, current)

  prove every sent: Sent {
    if (old self).stands_for(key, sent) and sent.leads_to(checked, from) { @stands_for(key, sent) }
  } by {
    (so_far, after) = (sent.lines_before(from).rows, sent.lines_after(checked, from).rows)
    what_slice_means(sent, checked, from)
    if checked.problem is none {
      saving_updates_report(old self, self, key, checked.found, sent.layout, so_far, after)
      checker.ends_with_right_counts(checked.checker, sent.layout, sent.lines_after(checked, from))
    }
  }
}

// Removes the pieces that end after the byte `from`, and no later than `to`.
fn Traces.remove_pieces(edit self, key: TraceKey, from: Size, to: Size) {
  claim every at: PieceKey {
    spec (of_team, of_id, piece_end) = at
    identical(@pieces.row(at), (old @pieces).row(at))
      or (@pieces.row(at) is none and (of_team, of_id) == key and piece_end <= to)
  }

  (team, id) = key
  checked = @pieces.all().under(key).after((team, id, from)).through((team, id, to))
  for (_, _, end) in checked.keys() {
    if end > to { panic("a walk stays in its range") }
    @pieces.remove((team, id, end))
  }
}

fn Traces.save_violations(edit self, key: TraceKey, found: [Violation]) {
  claim @has_saved(old self, key, found) and @differs_only_in(old self, key)

  for each in found {
    @violations.put(violation_key(key, each.run.first, each.group), each.run)
  }
}
