// A group's summary as an engineer is shown it, with names in place of positions.
import csv
import json { Json }
import ./core/excuse { Level }
import ./core/group { Rule }
import ./core/layout { Layout }
import ./core/tally { Tally, Verdict }

pub data ConditionView { signal: Text, level: Level, settle: Int }
pub ConditionView is Json { level as "is" }

pub data GroupView {
  group: Text,
  rule: Rule,
  verdict: Verdict,
  violations: Int,
  first_broken_cycle: Int?,
  broken_cycles: Int,
  good_cycles: Int,
  excused_cycles: Int,
  unless: List<ConditionView>,
}

pub GroupView is Json { writes_null = true }

// `cycles` is how many the trace has.
pub fn GroupView.new(layout: Layout, group_at: Int, tally: Tally, cycles: Size) -> GroupView {
  counted = layout.groups[group_at]
  GroupView {
    group: counted.name,
    rule: counted.rule,
    verdict: tally.verdict(cycles),
    violations: tally.violations,
    first_broken_cycle: tally.first_broken_cycle,
    broken_cycles: tally.broken_cycles,
    good_cycles: tally.good_cycles(cycles),
    excused_cycles: tally.excused_cycles,
    unless: counted.unless.map(each => ConditionView {
      signal: layout.signals[each.signal],
      level: each.level,
      settle: each.settle,
    }),
  }
}

// A name that could run as a formula, or be read as a number, is marked as text.
pub fn sheet_of(groups: [GroupView]) -> csv.Writer {
  var sheet = csv.Writer.for_people(',', [
    :words,
    :general,
    :general,
    :general,
    :general,
    :general,
    :general,
    :general,
    :words,
  ])

  sheet.write_row([
    "group", "rule", "verdict", "violations", "first_broken_cycle", "broken_cycles", "good_cycles",
    "excused_cycles", "unless",
  ])

  for each in groups { each.write_row(edit sheet) }
  sheet
}

fn GroupView.write_row(self, edit sheet: csv.Writer) {
  sheet.write_cell(@group)
  sheet.write_cell(@rule.name)
  sheet.write_cell(@verdict.name)
  sheet.write_cell("{@violations}")
  sheet.write_cell(if @first_broken_cycle is some(cycle) { "{cycle}" } else { "" })
  for count in [@broken_cycles, @good_cycles, @excused_cycles] { sheet.write_cell("{count}") }
  sheet.write_cell(@unless.map(each => "{each.signal}:{each.level.name}+{each.settle}").join(" "))
  sheet.end_row()
}
