// A group's summary as an engineer is shown it, with names in place of positions.
import csv
import json { Json }
import ./core/excuse { Condition, Level, is_excused }
import ./core/group { Rule, obeys }
import ./core/layout { Layout }
import ./core/lines { Lines }
import ./core/runs { runs_of }
import ./core/tally { Tally, Verdict }

pub data ConditionView { signal: Text, level: Level, settle: Int }
pub ConditionView is Json { level as "is" }

pub data GroupView {
  group: Text,
  rule: Rule,
  verdict: Verdict,
  violations: Int,
  first_broken_cycle: Int?,
  broken_cycles: Int,
  good_cycles: Int,
  excused_cycles: Int,
  unless: List<ConditionView>,
}

pub GroupView is Json { writes_null = true }

// Whether this is the summary of a group in a trace that has these rows.
pub spec fn GroupView.describes(self, layout: Layout, group_at: Int, rows: [List<u8>]) -> Bool {
  counted = layout.groups.get(group_at) else return false
  violations = runs_of(counted, rows)
  @group == counted.name
    and @rule == counted.rule
    and @violations == violations.size
    and (match violations.first() {
      some(run) => @first_broken_cycle is some(cycle) and cycle == run.first
      none => @first_broken_cycle is none
    })
    and @broken_cycles == tally.count_broken(counted, rows)
    and @good_cycles == tally.count_good(counted, rows)
    and @excused_cycles == tally.count_excused(counted, rows)
    and @verdict
      == (if @violations > 0 { :broken } else if @good_cycles > 0 { :clean } else { :unchecked })
    and @unless.size == counted.unless.size
    and every at in 0..@unless.size { @unless[at].describes(layout, counted.unless[at]) }
}

spec fn ConditionView.describes(self, layout: Layout, condition: Condition) -> Bool {
  layout.signals.get(condition.signal) == some(@signal)
    and @level == condition.level
    and @settle == condition.settle
}

// What an engineer can take from such a summary.
pub proof fn summary_is_honest(shown: GroupView, layout: Layout, group_at: Int, rows: [List<u8>]) {
  require shown.describes(layout, group_at, rows), rows.size <= runs.max_cycles

  spec counted = layout.groups[group_at]
  claim shown.broken_cycles + shown.good_cycles + shown.excused_cycles == rows.size
  claim shown.broken_cycles == tally.cycles_in(runs_of(counted, rows))
  claim (shown.verdict is :unchecked) == tally.is_unchecked(counted, rows)

  // A group is never called clean unless a cycle was really checked, nor if one that was is broken.
  claim if shown.verdict is :clean {
    (any cycle in 0..rows.size { not is_excused(counted.unless, rows, cycle) })
      and every cycle in 0..rows.size {
        is_excused(counted.unless, rows, cycle) or obeys(counted, rows[cycle])
      }
  }

  tally.counts_add_up(counted, rows)
  tally.runs_have_the_broken_cycles(counted, rows)
}

// `cycles` is how many the trace has.
pub fn GroupView.new(layout: Layout, group_at: Int, counts: Tally, cycles: Size) -> GroupView {
  claim every whole: Lines {
    if whole.rows.size == cycles and counts.is_right(layout.groups[group_at], whole.rows) {
      result.describes(layout, group_at, whole.rows)
    }
  } by {
    if whole.rows.size == cycles and counts.is_right(layout.groups[group_at], whole.rows) {
      tally.what_tally_means(counts, layout.groups[group_at], whole.rows, cycles)
    }
  }

  counted = layout.groups[group_at]
  GroupView {
    group: counted.name,
    rule: counted.rule,
    verdict: counts.verdict(cycles),
    violations: counts.violations,
    first_broken_cycle: counts.first_broken_cycle,
    broken_cycles: counts.broken_cycles,
    good_cycles: counts.good_cycles(cycles),
    excused_cycles: counts.excused_cycles,
    unless: counted.unless.map(each => ConditionView {
      signal: layout.signals[each.signal],
      level: each.level,
      settle: each.settle,
    }),
  }
}

// A name that could run as a formula, or be read as a number, is marked as text.
pub fn sheet_of(groups: [GroupView]) -> csv.Writer {
  var sheet = csv.Writer.for_people(',', [
    :words,
    :general,
    :general,
    :general,
    :general,
    :general,
    :general,
    :general,
    :words,
  ])

  sheet.write_row([
    "group", "rule", "verdict", "violations", "first_broken_cycle", "broken_cycles", "good_cycles",
    "excused_cycles", "unless",
  ])

  for each in groups { each.write_row(edit sheet) }
  sheet
}

fn GroupView.write_row(self, edit sheet: csv.Writer) {
  sheet.write_cell(@group)
  sheet.write_cell(@rule.name)
  sheet.write_cell(@verdict.name)
  sheet.write_cell("{@violations}")
  sheet.write_cell(if @first_broken_cycle is some(cycle) { "{cycle}" } else { "" })
  for count in [@broken_cycles, @good_cycles, @excused_cycles] { sheet.write_cell("{count}") }
  sheet.write_cell(@unless.map(each => "{each.signal}:{each.level.name}+{each.settle}").join(" "))
  sheet.end_row()
}
