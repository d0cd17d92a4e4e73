// A trace is *from before summaries* if it was opened by a build that had neither summaries nor
// conditions. Its rows are read as they were saved, so it differs from other traces in these ways:
// - None of its groups has a condition.
// - It has no tallies. Its checker's lists of tallies and of excuses are empty, and stay so. Once
//   it's done, its row of tallies is missing or empty, depending on the build that finished it.
// - Its record's `unchecked_groups` is 0, because that's counted from the tallies.
//
// With no conditions, its violations and its number of cycles say all that a summary needs.
// src/traces/before_summaries.stet works out the rest from those, each time that it's asked for.
import ./layout { Layout }
import ./tally { Tally }

// Any other trace has a tally for each group, and has at least one group.
pub fn is_from_before_summaries(tallies: [Tally]) -> Bool {
  // The code and its claims both call this, so only this claim would notice a mistake in it.
  claim result == (tallies.size == 0)

  tallies.is_empty()
}

// Whether a trace that has these rows may have saved these tallies.
pub spec fn are_right_or_missing(tallies: [Tally], layout: Layout, rows: [List<u8>]) -> Bool {
  if is_from_before_summaries(tallies) {
    layout.has_no_conditions()
  } else {
    tally.are_right(tallies, layout.groups, rows)
  }
}
