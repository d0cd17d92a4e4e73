// A report's summary by group.
part of traces

// A page of the report's summary, in the groups' order. Fails unless the whole trace has been
// checked.
pub fn Traces.summary_page(
  self,
  engineer: Engineer,
  id: Str,
  cursor: Str,
  limit: Size,
) -> store.Page<GroupView> {
  claim succeeds == (@traces.row((engineer.team, id)) is some(own) and own.has_report())

  // It has the groups from the cursor on, each with the summary of all that the rig sent.
  claim every sent: Sent {
    if succeeds and @stands_for((engineer.team, id), sent) {
      spec first = page_start(cursor, id, sent.layout.groups.size)
      result.items.size == min(limit, sent.layout.groups.size - first)
        and every at in 0..result.items.size {
          result.items[at].describes(sent.layout, first + at, sent.whole().rows)
        }
    }
  }

  checked = @for_engineer(engineer, id)
  checked.require_report()
  layout = @layout_of((engineer.team, id))
  tallies = @tallies_of((engineer.team, id), layout)
  start = page_start(cursor, id, layout.groups.size)
  end = min(start + limit, layout.groups.size)
  store.Page {
    items: List.filled_by(end - start, at => {
      GroupView(layout, start + at, tallies[start + at], checked.cycles)
    }),
    next: if end < layout.groups.size { "{id}-{end}" } else { none },
  }
}

fn Traces.tallies_of(self, key: TraceKey, layout: Layout) -> List<Tally> {
  claim every whole: Lines {
    if @has_report_of(key, layout, whole.rows)
        and are_right_or_missing(@tallies.row(key) else [], layout, whole.rows) {
      tally.are_right(result, layout.groups, whole.rows)
    }
  }

  saved = @tallies.get(key) else List<Tally>()
  if is_from_before_summaries(saved) { return @tally_violations(key, layout) }
  saved
}

// As with the store's own pages, a cursor that isn't from this list gets the first page.
fn page_start(cursor: Str, id: Str, group_count: Size) -> Size {
  if cursor.strip_prefix("{id}-")?.to_int() is some(at) and 0 <= at < group_count { at } else { 0 }
}
