// A report's summary by group.
part of traces

// A page of the report's summary, in the groups' order. Fails unless the whole trace has been
// checked.
pub fn Traces.summary_page(
  self,
  engineer: Engineer,
  id: Str,
  cursor: Str,
  limit: Size,
) -> store.Page<GroupView> {
  claim succeeds == (@traces.row((engineer.team, id)) is some(own) and own.has_report())

  // It has the groups from the cursor on, each with the summary of all that the rig sent.
  claim every sent: Sent {
    if succeeds and @stands_for((engineer.team, id), sent) {
      spec first = page_start(cursor, id, sent.layout.groups.size)
      result.items.size == min(limit, sent.layout.groups.size - first)
        and every at in 0..result.items.size {
          result.items[at].describes(sent.layout, first + at, sent.whole().rows)
        }
    }
  }

  checked = @for_engineer(engineer, id)
  checked.require_report()
  layout = @layout_of((engineer.team, id))
  tallies = @tallies_of((engineer.team, id), layout)
  start = page_start(cursor, id, layout.groups.size)
  end = min(start + limit, layout.groups.size)
  store.Page {
    items: List.filled_by(end - start, at => {
      GroupView(layout, start + at, tallies[start + at], checked.cycles)
    }),
    next: if end < layout.groups.size { "{id}-{end}" } else { none },
  }
}

// A trace that was opened before there were summaries wasn't tallied as it was checked. It has no
// conditions, so its violations say all that there is to count.
fn Traces.tallies_of(self, key: TraceKey, layout: Layout) -> List<Tally> {
  claim every whole: Lines {
    if @has_report_of(key, layout, whole.rows)
        and tally.are_right(@tallies.row(key) else [], layout.groups, whole.rows) {
      result.size == layout.groups.size
        and every at in 0..result.size { result[at].is_right(layout.groups[at], whole.rows) }
    }
  }

  if @tallies.get(key) is some(saved) and not saved.is_empty() { return saved }

  @tally_violations(key, layout)
}

fn Traces.tally_violations(self, key: TraceKey, layout: Layout) -> List<Tally> {
  claim result.size == layout.groups.size and every each in result { each.excused_cycles == 0 }
  claim every whole: Lines {
    if @has_report_of(key, layout, whole.rows) {
      every at in 0..result.size {
        result[at].agrees_with(runs_of(layout.groups[at], whole.rows))
      }
    }
  }

  var tallies = List.filled(layout.groups.size, Tally {})
  spec var last = Place { first: Int.min_value() - 1, group: 0 }
  for row in @violations.all().under(key) {
    invariant tallies.size == layout.groups.size
      and every each in tallies { each.excused_cycles == 0 }
    invariant every at: ViolationKey {
      spec (team, id, first_cycle, of_group) = at
      spec is_left = (team, id) == key and last.is_before(first_cycle, of_group)
      identical(_rest.rows_left().get(at), if is_left { @violations.row(at) } else { none })
    }

    invariant every whole: Lines {
      if @has_report_of(key, layout, whole.rows) { have_counted(tallies, layout, whole.rows, last) }
    }

    ((_, _, first, group), run) = (row.key(), row.value())
    spec before = tallies
    spec next = Place { first, group }
    tallies[group].add_run(run)
    prove @comes_next(key, last, next) and @run_at(key, first, group) == some(run)
    prove every whole: Lines {
      if @has_report_of(key, layout, whole.rows) { have_counted(tallies, layout, whole.rows, next) }
    } by {
      counting_goes_on(self, key, layout, whole.rows, before, tallies, last, next, run)
    }

    spec last = next
  }

  prove every whole: Lines {
    if @has_report_of(key, layout, whole.rows) {
      every at in 0..tallies.size {
        tallies[at].agrees_with(runs_of(layout.groups[at], whole.rows))
      }
    }
  } by {
    counting_ends(self, key, layout, whole.rows, tallies, last)
  }

  tallies
}

// As with the store's own pages, a cursor that isn't from this list gets the first page.
fn page_start(cursor: Str, id: Str, group_count: Size) -> Size {
  if cursor.strip_prefix("{id}-")?.to_int() is some(at) and 0 <= at < group_count { at } else { 0 }
}
