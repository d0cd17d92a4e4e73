// The rules that every change to the tables has to keep.
part of traces

pub fn Traces.check_rules(self, before: Traces, edit tx: Tx) {
  // A report is its violations and tallies, the layout that names them, and its trace's outcome.
  report_is_final = @violations.all_changes(before.violations, ((team, id, _, _), _, _) => {
    not (before.traces.get((team, id)) is some(earlier) and earlier.has_report())
  })

  kept_report = tx.keeps_rule("a finished report never changes", report_is_final)
  proved require kept_report

  summary_is_final = @tallies.all_changes(before.tallies, (key, _, _) => {
    not (before.traces.get(key) is some(earlier) and earlier.has_report())
  })

  kept_summary = tx.keeps_rule("a finished summary never changes", summary_is_final)
  proved require kept_summary

  layout_is_fixed = @layouts.all_changes(before.layouts, (key, _, _) => {
    earlier = before.traces.get(key) else return true
    earlier.is_discarded()
  })

  kept_layout = tx.keeps_rule("a trace keeps the layout that it was opened with", layout_is_fixed)
  proved require kept_layout

  outcome_is_final = @traces.all_changes(before.traces, (_, old_row, new_row) => {
    earlier = old_row else return true
    later = new_row else return earlier.is_deleted
    later.keeps_ending_of(earlier)
  })

  kept_outcome = tx.keeps_rule("a trace's outcome stands until it's deleted", outcome_is_final)
  proved require kept_outcome

  nothing_unchecked_is_lost = @pieces.all_changes(before.pieces, ((team, id, end), earlier, _) => {
    owner = @traces.get((team, id)) else return true
    earlier is none or end <= owner.bytes_checked or owner.is_discarded()
  })

  kept_chunks =
    tx.keeps_rule("a chunk is kept as it came until it's been checked", nothing_unchecked_is_lost)
  proved require kept_chunks
}

// Who may change a trace. `teams` is as it was before the change.
pub fn Traces.check_access(self, before: Traces, teams: Teams, edit tx: Tx) {
  deleted_by_insider = @traces.all_changes(before.traces, ((team, _), old_row, new_row) => {
    is_deletion = new_row?.is_deleted == true and old_row?.is_deleted != true
    not is_deletion or teams.has_engineer(team, tx.user_id)
  })

  kept_deletion = tx.keeps_rule("only a team's engineers delete its traces", deleted_by_insider)
  proved require kept_deletion

  // This one isn't proved, since a proof doesn't know that a key's caller is the change's user.
  sent_by_own_rig = @traces.all_changes(before.traces, ((team, _), old_row, new_row) => {
    later = new_row else return true
    is_by_rig = tx.user_id == "key:{later.rig_id}"
    match old_row {
      none =>
        is_by_rig and api_keys.list(tx.members, :team(team)).any(key => key.id == later.rig_id)
      some(earlier) =>
        later.rig_id == earlier.rig_id and (is_by_rig or later.has_upload_of(earlier))
    }
  })

  tx.guard_rule("only a team's rig opens a trace, and only that rig uploads it", sent_by_own_rig)
}
