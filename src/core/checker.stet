// Checks a trace a line at a time. Its bytes may be cut anywhere, even inside a line, and a Checker
// can be saved between any two calls.
import server/store
import ./before_summaries { are_right_or_missing, is_from_before_summaries }
import ./excuse
import ./group { Group, fault_of }
import ./layout { Layout }
import ./lines { Lines }
import ./runs { Run, runs_of }
import ./tally { Tally }

// The line for the next cycle doesn't have a 0 or a 1 for each signal.
pub data BadLine {}

// `group` is a position in the layout's groups.
pub data Violation { group: Size, run: Run }

pub type Checker {
  pub readonly cycles: Size = 0,
  pub readonly violations: Size = 0,
  unfinished_line: List<u8> = [],
  // These are by group. The last two are empty in a trace from before summaries.
  runs: List<List<Run>>,
  excused_until: List<Size> = [],
  pub readonly tallies: List<Tally> = [],
}

pub Checker is store.Row

// ## What a Checker holds
// It keeps neither the trace nor the whole report, so each claim is about any `History` that it
// could have had.

// All that a Checker has read, and the rows that it had read when it last handed over its runs.
pub spec data History { lines: Lines, rows_handed_over: List<List<u8>> }

pub spec fn History.after(self, bytes: [u8]) -> History {
  History { ..self, lines: @lines.after(bytes) }
}

// Whether it has the end of each group's right report, and has already handed over the rest.
pub spec fn Checker.has_checked(self, layout: Layout, history: History) -> Bool {
  @unfinished_line == history.lines.unfinished
    and history.lines.has_good_rows(layout.signals.size)
    and (@tallies.size == layout.groups.size
      or (is_from_before_summaries(@tallies) and layout.has_no_conditions()))
    and @has_checked_groups(layout, history.lines.rows, history.rows_handed_over)
}

spec fn Checker.has_checked_groups(
  self,
  layout: Layout,
  rows: [List<u8>],
  rows_handed_over: [List<u8>],
) -> Bool {
  @cycles == rows.size and @runs.size == layout.groups.size and every at in 0..@runs.size {
    @has_checked_group(at, layout.groups[at], rows, rows_handed_over)
  }
}

spec fn Checker.has_checked_group(
  self,
  at: Int,
  group: Group,
  rows: [List<u8>],
  rows_handed_over: [List<u8>],
) -> Bool {
  is_right_for(
    group,
    rows,
    rows_handed_over,
    @runs.get(at),
    @excused_until.get(at),
    @tallies.get(at),
  )
}

spec fn is_right_for(
  group: Group,
  rows: [List<u8>],
  rows_handed_over: [List<u8>],
  kept: List<Run>?,
  until: Size?,
  counts: Tally?,
) -> Bool {
  opaque

  (kept is some(end)
      and runs.is_end_of(end, runs_of(group, rows), runs_of(group, rows_handed_over)))
    and (group.unless.size == 0
      or (until is some(cycle) and cycle == excuse.until_after(group.unless, rows)))
    and if counts is some(so_far) { so_far.is_right(group, rows) }
}

// Whether it has read `so_far` and handed over all that it found, as it has between turns.
pub spec fn Checker.is_ready_after(self, layout: Layout, so_far: Lines) -> Bool {
  @has_checked(layout, History { lines: so_far, rows_handed_over: so_far.rows })
}

// ## Checking

pub fn Checker.new(layout: Layout) -> Checker {
  claim result.is_ready_after(layout, Lines {})

  Checker {
    runs: List.filled(layout.groups.size, List<Run>()),
    excused_until: List.filled<Size>(layout.groups.size, 0),
    tallies: List.filled(layout.groups.size, Tally {}),
  }
}

// Reads through the first line break, or all of `bytes` if there's none. Returns how many it read.
pub fn Checker.read_line(edit self, layout: Layout, bytes: [u8]) -> Size {
  claim if succeeds { min(1, bytes.size) <= result <= bytes.size }
  claim every history: History {
    if (old self).has_checked(layout, history) {
      if succeeds {
        @has_checked(layout, history.after(bytes[..result]))
      } else {
        history.lines.after(bytes).is_spoiled(layout.signals.size)
      }
    }
  }

  (part, rest) = bytes.cut('\n')
  proof lines.first_line_of(bytes, part, layout.signals.size)

  // This doesn't wait for the line's end, which may never come. The extra byte is for a CR.
  if @unfinished_line.size + part.size > layout.signals.size + 1 { fail BadLine {} }

  @unfinished_line.extend(part)
  if rest is none { return part.size }
  @end_line(layout)
  part.size + 1
}

// Call this at the end of the trace, whose last line needn't have a line break.
pub fn Checker.end_trace(edit self, layout: Layout) {
  claim every history: History {
    if (old self).has_checked(layout, history) {
      spec ended = history.lines.at_end()
      succeeds == ended.has_good_rows(layout.signals.size)
        and if succeeds { @has_checked(layout, History { ..history, lines: ended }) }
    }
  }

  if not @unfinished_line.is_empty() { @end_line(layout) }
}

fn Checker.end_line(edit self, layout: Layout) {
  claim every history: History {
    if (old self).has_checked(layout, history) {
      spec ended = history.lines.end_line()
      succeeds == ended.has_good_rows(layout.signals.size)
        and if succeeds { @has_checked(layout, History { ..history, lines: ended }) }
    }
  }

  line = replace(edit @unfinished_line, [])
  row = line.strip_suffix("\r") else line[..]
  if row.size != layout.signals.size or not row.all(bit => bit is '0' | '1') { fail BadLine {} }
  @add_cycle(layout, row)
}

fn Checker.add_cycle(edit self, layout: Layout, row: [u8]) {
  require @runs.size == layout.groups.size
  claim @cycles == old @cycles + 1 and @runs.size == layout.groups.size
  claim @tallies.size == old @tallies.size
  claim every history: History {
    if (old self).has_checked_groups(layout, history.lines.rows, history.rows_handed_over) {
      @has_checked_groups(layout, history.lines.rows + [row], history.rows_handed_over)
    }
  }

  for at, group in layout.groups {
    invariant every history: History {
      if @cycles < runs.max_cycles
          and (old self).has_checked_groups(layout, history.lines.rows, history.rows_handed_over) {
        (every i in 0..at {
          @has_checked_group(
            i,
            layout.groups[i],
            history.lines.rows + [row],
            history.rows_handed_over,
          )
        })
          and every i in at..layout.groups.size {
            @has_checked_group(i, layout.groups[i], history.lines.rows, history.rows_handed_over)
          }
      }
    }

    @check_group(at, group, row)
  }

  @cycles += 1
}

fn Checker.check_group(edit self, at: Size, group: Group, row: [u8]) {
  claim @runs.size == old @runs.size and @tallies.size == old @tallies.size
  claim every other: Int {
    other == at
      or (@runs.get(other) == (old @runs).get(other)
        and @excused_until.get(other) == (old @excused_until).get(other)
        and @tallies.get(other) == (old @tallies).get(other))
  }

  claim every history: History {
    spec rows = history.lines.rows
    if rows.size == @cycles < runs.max_cycles
        and (old self).has_checked_group(at, group, rows, history.rows_handed_over) {
      @has_checked_group(at, group, rows + [row], history.rows_handed_over)
    }
  } by {
    excuse.until_is_enough(group.unless, history.lines.rows + [row], @cycles)
    tally.one_more_row(group, history.lines.rows, row)
    runs.row_keeps_end(
      group,
      history.lines.rows,
      row,
      (old @runs)[at],
      runs_of(group, history.rows_handed_over),
    )
  }

  if not group.unless.is_empty() {
    @excused_until[at] = excuse.extend(@excused_until[at], group.unless, @cycles, row)
    if @cycles < @excused_until[at] {
      @tallies[at].excused_cycles += 1
      return
    }
  }

  fault = group.fault_in(row) else return
  count_before = @runs[at].size
  runs.add_fault(edit @runs[at], group, @cycles, fault)
  begins_run = @runs[at].size > count_before
  if begins_run { @violations += 1 }
  if not is_from_before_summaries(@tallies) { @tallies[at].add_broken_cycle(@cycles, begins_run) }
}

pub fn Checker.unchecked_groups(self) -> Size {
  @tallies.count(each => each.verdict(@cycles) is :unchecked)
}

// ## Handing over

// Whether saving `found` turns the report of `rows_before` into that of `rows`. Each one is in the
// new report, and whatever else is in the new report was in the old.
pub spec fn is_update(
  found: [Violation],
  layout: Layout,
  rows_before: [List<u8>],
  rows: [List<u8>],
) -> Bool {
  (every each in found {
    each.group < layout.groups.size and runs_of(layout.groups[each.group], rows).has(each.run)
  })
    and every at in 0..layout.groups.size {
      every run in runs_of(layout.groups[at], rows) {
        found.has(Violation { group: at, run }) or runs_of(layout.groups[at], rows_before).has(run)
      }
    }
}

// Hands over the runs found so far, and keeps just each group's last, which may still grow. So that
// one is handed over again next time, to replace the one with the same group and first cycle.
pub fn Checker.take_violations(edit self) -> List<Violation> {
  claim @cycles == old @cycles and @violations == old @violations
  claim every layout: Layout {
    every history: History {
      if (old self).has_checked(layout, history) {
        is_update(result, layout, history.rows_handed_over, history.lines.rows)
          and @is_ready_after(layout, history.lines)
      }
    }
  }

  var found = List<Violation>()
  for at in 0..@runs.size {
    invariant every each in found { each.group < at and (old @runs)[each.group].has(each.run) }
    invariant every i in 0..at {
      every run in (old @runs)[i] { found.has(Violation { group: i, run }) }
    }

    for run in @runs[at] { found.push(Violation { group: at, run }) }
    @runs[at] = copy @runs[at].last_items(1)
  }

  found
}

// What a trace's summary can rely on at the end.
pub proof fn ends_with_right_counts(checker: Checker, layout: Layout, whole: Lines) {
  require checker.is_ready_after(layout, whole)
  claim checker.cycles == whole.rows.size
    and are_right_or_missing(checker.tallies, layout, whole.rows)
  claim checker.unchecked_groups()
    == if is_from_before_summaries(checker.tallies) {
      0
    } else {
      layout.groups.count(group => tally.is_unchecked(group, whole.rows))
    }

  prove every at in 0..checker.tallies.size {
    (checker.tallies[at].verdict(checker.cycles) is :unchecked)
      == tally.is_unchecked(layout.groups[at], whole.rows)
  } by {
    tally.what_tally_means(checker.tallies[at], layout.groups[at], whole.rows, checker.cycles)
  }
}
