// A group's summary as an engineer is shown it, with names in place of positions.
import json { Json }
import ./core/excuse { Level }
import ./core/group { Rule }
import ./core/layout { Layout }
import ./core/tally { Tally, Verdict }

pub data ConditionView { signal: Text, level: Level, settle: Int }
pub ConditionView is Json { level as "is" }

pub data GroupView {
  group: Text,
  rule: Rule,
  verdict: Verdict,
  violations: Int,
  first_broken_cycle: Int?,
  broken_cycles: Int,
  good_cycles: Int,
  excused_cycles: Int,
  unless: List<ConditionView>,
}

pub GroupView is Json { writes_null = true }

// `cycles` is how many the trace has.
pub fn GroupView.new(layout: Layout, group_at: Int, tally: Tally, cycles: Size) -> GroupView {
  counted = layout.groups[group_at]
  GroupView {
    group: counted.name,
    rule: counted.rule,
    verdict: tally.verdict(cycles),
    violations: tally.violations,
    first_broken_cycle: tally.first_broken_cycle,
    broken_cycles: tally.broken_cycles,
    good_cycles: tally.good_cycles(cycles),
    excused_cycles: tally.excused_cycles,
    unless: counted.unless.map(each => ConditionView {
      signal: layout.signals[each.signal],
      level: each.level,
      settle: each.settle,
    }),
  }
}
