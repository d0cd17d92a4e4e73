// A report's list of violations.
part of traces

// A page of the violations that match `filter`. Fails unless the whole trace has been checked, and
// has any group that `filter` names.
pub fn Traces.report_page(
  self,
  engineer: Engineer,
  id: Str,
  filter: Filter,
  cursor: Str,
  limit: Int,
) -> store.Page<ViolationView> {
  spec has_report = @traces.row((engineer.team, id)) is some(own) and own.has_report()
  claim succeeds
    == (has_report
      and @layouts.row((engineer.team, id)) is some(of)
      and not filter.has_unknown_group(of))

  // Whatever group is named, a trace that has no report says just that.
  claim if @traces.row((engineer.team, id)) is some(own) and not own.is_deleted and not has_report {
    fails error.Error { status: 409, .. }
  }

  // Each item is one of the runs of all that the rig sent, and was asked for.
  claim every sent: Sent {
    if succeeds and @stands_for((engineer.team, id), sent) {
      every item in result.items { sent.has_violation(item) and item.is_wanted_by(filter) }
    }
  }

  @for_engineer(engineer, id).require_report()
  layout = @layout_of((engineer.team, id))
  if filter.has_unknown_group(layout) {
    unknown = error.bad_request("The trace has no such group.", code: "unknown_group")
    fail error.with_field(unknown, "group")
  }

  @page_of_violations((engineer.team, id), layout, filter, cursor, limit)
}

fn Traces.page_of_violations(
  self,
  key: TraceKey,
  layout: Layout,
  filter: Filter,
  cursor: Str,
  limit: Int,
) -> store.Page<ViolationView> {
  claim every item in result.items {
    @has_row_for(item, key, layout) and item.is_wanted_by(filter)
  }

  // Runs are kept by their first cycle, and any earlier one may reach into the window. So the walk
  // can stop at the window's end, but can't begin at its start.
  rows = @violations.all().under(key).through((key.0, key.1, filter.end_cycle))
  page = rows.page(cursor, limit, ((_, _, _, group), run) => page_item(layout, filter, group, run))
  prove every item in page.items {
    any at: ViolationKey {
      spec (team, id, _, group) = at
      team == key.0
        and id == key.1
        and @violations.row(at) is some(run)
        and item.describes(layout, group, run)
        and item.is_wanted_by(filter)
    }
  }

  page
}

fn page_item(layout: Layout, filter: Filter, group: Int, run: Run) -> ViolationView? {
  claim if result is some(shown) {
    shown.describes(layout, group, run) and shown.is_wanted_by(filter)
  }

  if not filter.matches(layout.groups[group].name, run) { return none }
  ViolationView(layout, group, run)
}
