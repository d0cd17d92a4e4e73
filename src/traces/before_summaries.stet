// Works out what a trace from before summaries didn't save. src/core/before_summaries.stet says
// what such a trace is.
part of traces

// ## Its unchecked groups
// With no conditions, every cycle is checked. So its saved count of 0 is right if it has a cycle.

// Any other trace that's done with no cycles has counted all of its groups. This goes by the record
// alone, so that listing traces doesn't read each one's tallies from the disk.
fn is_empty_and_from_before_summaries(record: Trace) -> Bool {
  record.outcome is some(:done) and record.cycles == 0 and record.unchecked_groups == 0
}

fn Traces.view_with_no_group_checked(self, key: TraceKey, of: Trace) -> TraceView {
  TraceView { ..of.view(key.1), unchecked_groups: @layout_of(key).groups.size }
}

// The count that any trace is shown with once it's done, for claims.
spec fn Traces.unchecked_in(self, key: TraceKey, record: Trace) -> Int {
  if record.cycles == 0 and record.unchecked_groups == 0 and @layouts.row(key) is some(of) {
    of.groups.size
  } else {
    record.unchecked_groups
  }
}

// ## Its tallies

fn Traces.tally_violations(self, key: TraceKey, layout: Layout) -> List<Tally> {
  claim result.size == layout.groups.size and every each in result { each.excused_cycles == 0 }
  claim every whole: Lines {
    if @has_report_of(key, layout, whole.rows) {
      every at in 0..result.size {
        result[at].agrees_with(runs_of(layout.groups[at], whole.rows))
      }
    }
  }

  var tallies = List.filled(layout.groups.size, Tally {})
  spec var last = Place { first: Int.min_value() - 1, group: 0 }
  for row in @violations.all().under(key) {
    invariant tallies.size == layout.groups.size
      and every each in tallies { each.excused_cycles == 0 }
    invariant every at: ViolationKey {
      spec (team, id, first_cycle, of_group) = at
      spec is_left = (team, id) == key and last.is_before(first_cycle, of_group)
      identical(_rest.rows_left().get(at), if is_left { @violations.row(at) } else { none })
    }

    invariant every whole: Lines {
      if @has_report_of(key, layout, whole.rows) { have_counted(tallies, layout, whole.rows, last) }
    }

    ((_, _, first, group), run) = (row.key(), row.value())
    spec before = tallies
    spec next = Place { first, group }
    tallies[group].add_run(run)
    prove @comes_next(key, last, next) and @run_at(key, first, group) == some(run)
    prove every whole: Lines {
      if @has_report_of(key, layout, whole.rows) { have_counted(tallies, layout, whole.rows, next) }
    } by {
      counting_goes_on(self, key, layout, whole.rows, before, tallies, last, next, run)
    }

    spec last = next
  }

  prove every whole: Lines {
    if @has_report_of(key, layout, whole.rows) {
      every at in 0..tallies.size {
        tallies[at].agrees_with(runs_of(layout.groups[at], whole.rows))
      }
    }
  } by {
    counting_ends(self, key, layout, whole.rows, tallies, last)
  }

  tallies
}

// ## Why that count is right

// A place in a report, whose order is by first cycle and then by group.
spec data Place { first: Int, group: Int }

spec fn Place.is_before(self, first: Int, group: Int) -> Bool {
  @first < first or (@first == first and @group < group)
}

// Whether `next` is after `last`, and the trace has no violation between them.
spec fn Traces.comes_next(self, key: TraceKey, last: Place, next: Place) -> Bool {
  last.is_before(next.first, next.group) and every first: Int {
    every group: Int {
      if @run_at(key, first, group) is not none and last.is_before(first, group) {
        not Place { first, group }.is_before(next.first, next.group)
      }
    }
  }
}

// Whether each group's tally has just its runs up to `last`.
spec fn have_counted(tallies: [Tally], of: Layout, rows: [List<u8>], last: Place) -> Bool {
  tallies.size == of.groups.size and every group in 0..tallies.size {
    has_counted(tallies[group], runs_of(of.groups[group], rows), group, last)
  }
}

spec fn has_counted(so_far: Tally, found: [Run], group: Int, last: Place) -> Bool {
  so_far.violations <= found.size
    and so_far.agrees_with(found[..so_far.violations])
    and every at in 0..found.size {
      last.is_before(found[at].first, group) == (at >= so_far.violations)
    }
}

proof fn counting_goes_on(
  all: Traces,
  key: TraceKey,
  of: Layout,
  rows: [List<u8>],
  before: [Tally],
  after: [Tally],
  last: Place,
  next: Place,
  run: Run,
) {
  require all.has_report_of(key, of, rows), have_counted(before, of, rows, last)
  require all.comes_next(key, last, next), 0 <= next.group < before.size, next.first == run.first
  require runs_of(of.groups[next.group], rows).has(run)
  require after.size == before.size, after[next.group].adds_run_to(before[next.group], run)
  require every group in 0..after.size { group == next.group or after[group] == before[group] }
  claim have_counted(after, of, rows, next)

  // A group's runs begin in order, so `run` is the first of its group's that's still to count.
  prove every group in 0..after.size {
    has_counted(after[group], runs_of(of.groups[group], rows), group, next)
  }
}

proof fn counting_ends(
  all: Traces,
  key: TraceKey,
  of: Layout,
  rows: [List<u8>],
  tallies: [Tally],
  last: Place,
) {
  require all.has_report_of(key, of, rows), have_counted(tallies, of, rows, last)
  require every first: Int {
    every group: Int {
      all.run_at(key, first, group) is none or not last.is_before(first, group)
    }
  }

  claim every group in 0..tallies.size {
    tallies[group].agrees_with(runs_of(of.groups[group], rows))
  }
}
