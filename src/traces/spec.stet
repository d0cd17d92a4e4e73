// What it means for the tables to be right about a trace, and why saving a turn keeps them so.
// The server runs none of this.
part of traces

// ## What a rig has sent

// A trace's layout, and all of its chunks so far, joined. The tables don't keep this, so each claim
// is about any that they could stand for. It doesn't say where the chunks were cut, so the report
// can't depend on that.
pub spec data Sent { layout: Layout, text: List<u8> }

pub spec fn Sent.and_then(self, chunk: [u8]) -> Sent { Sent { ..self, text: @text + chunk } }
spec fn Sent.lines_before(self, at: Int) -> Lines { lines_of(@text.first_items(max(at, 0))) }
spec fn Sent.whole(self) -> Lines { lines_of(@text).at_end() }
spec fn Sent.is_readable(self) -> Bool { @whole().has_good_rows(@layout.signals.size) }

// Whether `shown` is one of the violations in the whole trace.
pub spec fn Sent.has_violation(self, shown: ViolationView) -> Bool {
  any group in 0..@layout.groups.size {
    any run in runs_of(@layout.groups[group], @whole().rows) {
      shown.describes(@layout, group, run)
    }
  }
}

// ## What the tables hold

// Whether the tables are right for a trace that was sent `sent`. Nothing is said of one that has
// been deleted, or has failed at a limit on violations.
pub spec fn Traces.stands_for(self, key: TraceKey, sent: Sent) -> Bool {
  record = @traces.row(key) else return true
  if record.is_deleted { return true }

  has_layout = identical(@layouts.row(key), some(sent.layout))
  so_far = sent.lines_before(record.bytes_checked)
  match record.outcome {
    none => has_layout
      and record.bytes_received == sent.text.size
      and @has_pieces_of(key, sent.text)
      and (@checkers.row(key) is some(saved) and saved.is_ready_after(sent.layout, so_far))
      and @has_report_of(key, sent.layout, so_far.rows)
    some(:done) => has_layout
      and sent.is_readable()
      and @has_report_of(key, sent.layout, sent.whole().rows)
      and has_counts_of(record, @tallies.row(key) else [], sent.layout, sent.whole().rows)
    some(:failed(:bad_line)) => not sent.is_readable()
    some(:failed(:too_many_violations | :team_full)) => true
  }
}

spec fn Traces.has_pieces_of(self, key: TraceKey, text: [u8]) -> Bool {
  every end: Int {
    if @pieces.row((key.0, key.1, end)) is some(piece) {
      piece.size <= end <= text.size and piece == text[end - piece.size..end]
    }
  }
}

// This spells the key out, so that it doesn't share a mistake with `violation_key`.
spec fn Traces.run_at(self, key: TraceKey, first: Int, group: Int) -> Run? {
  @violations.row((key.0, key.1, first, group))
}

// Whether the trace's saved violations are exactly its groups' runs, each under its own key.
spec fn Traces.has_report_of(self, key: TraceKey, of: Layout, rows: [List<u8>]) -> Bool {
  (every first: Int {
    every group: Int {
      if @run_at(key, first, group) is some(run) {
        0 <= group < of.groups.size
          and run.first == first
          and runs_of(of.groups[group], rows).has(run)
      }
    }
  })
    and every group in 0..of.groups.size {
      every run in runs_of(of.groups[group], rows) { @run_at(key, run.first, group) == some(run) }
    }
}

// Whether a trace that's done has the right counts.
spec fn has_counts_of(record: Trace, tallies: [Tally], of: Layout, rows: [List<u8>]) -> Bool {
  record.cycles == rows.size
    and are_right_or_missing(tallies, of, rows)
    and record.unchecked_groups
      == if is_from_before_summaries(tallies) { 0 } else { count_unchecked(of, rows) }
}

spec fn count_unchecked(of: Layout, rows: [List<u8>]) -> Int {
  of.groups.count(group => tally.is_unchecked(group, rows))
}

// A reset that's stuck can't pass unnoticed.
pub proof fn shown_counts_are_right(
  all: Traces,
  key: TraceKey,
  sent: Sent,
  record: Trace,
  shown: TraceView,
) {
  require all.stands_for(key, sent), all.traces.row(key) == some(record), record.has_report()
  require all.is_view_of(shown, key, record)
  claim shown.cycles == sent.whole().rows.size
  claim shown.unchecked_groups is some(count)
    and count == count_unchecked(sent.layout, sent.whole().rows)

  // So a trace from before summaries has unchecked groups only if it has no cycles.
  prove every group in sent.layout.groups {
    if group.unless.size == 0 { tally.count_excused(group, sent.whole().rows) == 0 }
  } by {
    // The prover can do without this, but it's the reason.
    tally.no_conditions_excuse_nothing(group, sent.whole().rows)
  }
}

// Whether `shown` is the record's own view, but with the count that `unchecked_in` gives.
pub spec fn Traces.is_view_of(self, shown: TraceView, key: TraceKey, record: Trace) -> Bool {
  own = record.view(key.1)
  shown == TraceView { ..own, unchecked_groups: shown.unchecked_groups }
    and match shown.unchecked_groups {
      some(count) => record.outcome is some(:done) and count == @unchecked_in(key, record)
      none => record.outcome is not some(:done)
    }
}

// ## Keeping traces apart

// Whether no piece or violation has outlived its trace, for a new trace to inherit.
pub spec fn Traces.has_no_stray_rows(self) -> Bool {
  (every at: PieceKey {
    (team, id, _) = at
    @pieces.row(at) is none or @traces.row((team, id)) is not none
  })
    and every at: ViolationKey {
      (team, id, _, _) = at
      @violations.row(at) is none or @traces.row((team, id)) is not none
    }
}

pub proof fn starts_without_stray_rows() { claim Traces.new().has_no_stray_rows() }

// Whether every other trace, of any team, has just the rows that it had `before`.
pub spec fn Traces.differs_only_in(self, before: Traces, key: TraceKey) -> Bool {
  (every at: TraceKey {
    at == key
      or (identical(@traces.row(at), before.traces.row(at))
        and identical(@layouts.row(at), before.layouts.row(at))
        and identical(@checkers.row(at), before.checkers.row(at))
        and identical(@tallies.row(at), before.tallies.row(at)))
  })
    and (every at: ChunkKey {
      (team, id, _) = at
      (team, id) == key or identical(@chunk_hashes.row(at), before.chunk_hashes.row(at))
    })
    and (every at: PieceKey {
      (team, id, _) = at
      (team, id) == key or identical(@pieces.row(at), before.pieces.row(at))
    })
    and every at: ViolationKey {
      (team, id, _, _) = at
      (team, id) == key or identical(@violations.row(at), before.violations.row(at))
    }
}

pub proof fn other_traces_stay_right(
  before: Traces,
  after: Traces,
  changed: TraceKey,
  key: TraceKey,
  sent: Sent,
) {
  require key != changed, after.differs_only_in(before, changed), before.stands_for(key, sent)
  claim after.stands_for(key, sent)
}

// ## Turns

pub spec fn Traces.is_waiting(self, key: TraceKey) -> Bool {
  @traces.row(key) is some(record) and (record.needs_checking() or record.needs_sweeping())
}

// Whether `input` is what comes at the byte `from`.
spec fn Sent.goes_on_with(self, input: Input, from: Int) -> Bool {
  match input {
    :bytes(bytes) => 0 <= from < @text.size and bytes.size > 0 and bytes.is_prefix_of(@text[from..])
    :end_of_trace => from == @text.size
  }
}

pub spec fn Turn.is_part_of(self, sent: Sent) -> Bool {
  identical(@layout, sent.layout)
    and @checker.is_ready_after(sent.layout, sent.lines_before(@from))
    and sent.goes_on_with(@input, @from)
}

// Whether `checked` is a right outcome of a turn that began at the byte `from`.
pub spec fn Sent.leads_to(self, checked: Slice, from: Int) -> Bool {
  any input: Input {
    @goes_on_with(input, from) and checked.is_right(@layout, @lines_before(from), input)
  }
}

// A turn is read from the tables as they were `then`, and saved in the tables as they are `now`, as
// in background.stet. The rig may have sent `more` meanwhile, unless it had finished.
pub fn turn_keeps_trace_right(
  then: Traces,
  edit now: Traces,
  key: TraceKey,
  sent: ProofOnly<Sent>,
  more: [u8],
) -> ProofOnly<Bool> {
  proved require then.stands_for(key, sent) and now.stands_for(key, sent.and_then(more))
  proved require more.size == 0 or then.traces.row(key)?.is_uploaded == some(false)
  claim result

  if then.next_turn(key) is some(turn) {
    checked = turn.check()

    // What the rig sent meanwhile comes after all that the turn read.
    prove sent.and_then(more).leads_to(checked, turn.from)
    now.save_turn(key, turn.from, checked)
  }

  proof_only(now.stands_for(key, sent.and_then(more)))
}

// ## Lemmas

spec fn Sent.lines_after(self, checked: Slice, from: Int) -> Lines {
  if from < @text.size { @lines_before(from + checked.bytes_read) } else { @whole() }
}

proof fn what_slice_means(sent: Sent, checked: Slice, from: Int) {
  require sent.leads_to(checked, from)

  spec so_far = sent.lines_before(from)
  spec after = sent.lines_after(checked, from)

  claim if checked.problem is none {
    checked.leads(sent.layout, so_far, after) and so_far.rows.is_prefix_of(after.rows)
  }

  claim if checked.problem is some(:bad_line) { not sent.is_readable() }

  width = sent.layout.signals.size
  prove every input: Input {
    if sent.goes_on_with(input, from) and checked.is_right(sent.layout, so_far, input) {
      (if checked.problem is none {
        checked.leads(sent.layout, so_far, after) and so_far.rows.is_prefix_of(after.rows)
      }) and if checked.problem is some(:bad_line) { not sent.is_readable() }
    }
  } by {
    if input is :bytes(bytes) {
      if checked.problem is none {
        lines.cut_makes_no_difference(Lines {}, sent.text[..from], bytes[..checked.bytes_read])
        lines.rows_only_grow(so_far, bytes[..checked.bytes_read])
      }

      if checked.problem is some(:bad_line) {
        rest = sent.text[from + bytes.size..]
        lines.cut_makes_no_difference(Lines {}, sent.text[..from] + bytes, rest)
        lines.stays_spoiled(so_far.after(bytes), rest, width)
      }
    }
  }
}

// Whether this is `before`, with each of `found` put under its first cycle and its group.
spec fn Traces.has_saved(self, before: Traces, key: TraceKey, found: [Violation]) -> Bool {
  (every each in found {
    @run_at(key, each.run.first, each.group) is some(run)
      and run.first == each.run.first
      and found.has(Violation { group: each.group, run })
  })
    and every first: Int {
      every group: Int {
        @run_at(key, first, group) == before.run_at(key, first, group)
          or any each in found { each.run.first == first and each.group == group }
      }
    }
}

proof fn saving_updates_report(
  before: Traces,
  after: Traces,
  key: TraceKey,
  found: [Violation],
  of: Layout,
  rows_before: [List<u8>],
  rows: [List<u8>],
) {
  require rows_before.is_prefix_of(rows), rows.size <= runs.max_cycles
  require before.has_report_of(key, of, rows_before), is_update(found, of, rows_before, rows)
  require after.has_saved(before, key, found)
  claim after.has_report_of(key, of, rows)

  prove every group in 0..of.groups.size {
    every run in runs_of(of.groups[group], rows) {
      after.run_at(key, run.first, group) == some(run)
    }
  } by {
    // No other run can have taken this one's key.
    if after.run_at(key, run.first, group) is some(saved)
        and runs_of(of.groups[group], rows).has(saved)
        and saved.first == run.first {
      runs.firsts_are_distinct(of.groups[group], rows, run, saved)
    }
  }

  prove every group in 0..of.groups.size {
    every earlier in runs_of(of.groups[group], rows_before) {
      any run in runs_of(of.groups[group], rows) { run.first == earlier.first }
    }
  } by {
    runs.firsts_stay(of.groups[group], rows_before, rows)
  }
}

spec fn Traces.has_row_for(self, shown: ViolationView, key: TraceKey, of: Layout) -> Bool {
  any at: ViolationKey {
    (team, id, _, group) = at
    team == key.0
      and id == key.1
      and @violations.row(at) is some(run)
      and shown.describes(of, group, run)
  }
}

proof fn saved_rows_are_true(all: Traces, key: TraceKey, sent: Sent, shown: ViolationView) {
  require all.has_report_of(key, sent.layout, sent.whole().rows),
    all.has_row_for(shown, key, sent.layout)

  about all.has_row_for(shown, key, sent.layout), sent.has_violation(shown)
  claim sent.has_violation(shown)
}
