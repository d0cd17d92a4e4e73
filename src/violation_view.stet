// A violation as an engineer is shown it, with names in place of positions.
import csv
import json { Json }
import ./core/filter { Filter }
import ./core/group { Rule }
import ./core/layout { Layout }
import ./core/runs { Run }

pub type WitnessKind = none_high | both_high

pub data Witness { cycle: Int, kind: WitnessKind, signals: List<Text> }

pub data ViolationView is Json {
  group: Text,
  rule: Rule,
  first_cycle: Int,
  last_cycle: Int,
  witness: Witness,
}

// Whether this shows the run's own cycles, with the names of its group and its witness's signals.
pub spec fn ViolationView.describes(self, layout: Layout, group_at: Int, run: Run) -> Bool {
  broken = layout.groups.get(group_at) else return false
  @group == broken.name
    and @rule == broken.rule
    and (@first_cycle, @last_cycle, @witness.cycle) == (run.first, run.last, run.witness)
    and match run.fault {
      :none_high =>
        @witness.kind is :none_high and are_names(@witness.signals, broken.signals, layout)
      :both_high(a, b) =>
        @witness.kind is :both_high and are_names(@witness.signals, [a, b], layout)
    }
}

// Whether the filter asks for this. It says nothing of a run that ends before it begins.
pub spec fn ViolationView.is_wanted_by(self, filter: Filter) -> Bool {
  if @first_cycle <= @last_cycle { filter.asks_for(@group, @first_cycle, @last_cycle) }
}

spec fn are_names(names: [Text], signals: [Size], layout: Layout) -> Bool {
  names.size == signals.size
    and every at in 0..names.size { layout.signals.get(signals[at]) == some(names[at]) }
}

pub fn ViolationView.new(layout: Layout, group_at: Int, run: Run) -> ViolationView {
  claim result.describes(layout, group_at, run)

  broken = layout.groups[group_at]
  ViolationView {
    group: broken.name,
    rule: broken.rule,
    first_cycle: run.first,
    last_cycle: run.last,
    witness: Witness {
      cycle: run.witness,
      kind: if run.fault is :none_high { :none_high } else { :both_high },
      signals: broken.witness_signals(run.fault).map(signal => layout.signals[signal]),
    },
  }
}

// A spreadsheet with just its header. A name that could run as a formula, or be read as a number,
// is marked as text.
pub fn new_sheet() -> csv.Writer {
  var sheet =
    csv.Writer.for_people(',', [:words, :general, :general, :general, :general, :general, :words])
  sheet.write_row([
    "group", "rule", "first_cycle", "last_cycle", "witness_cycle", "witness_kind",
    "witness_signals",
  ])
  sheet
}

pub fn ViolationView.write_row(self, edit sheet: csv.Writer) {
  sheet.write_cell(@group)
  sheet.write_cell(@rule.name)
  for cycle in [@first_cycle, @last_cycle, @witness.cycle] { sheet.write_cell("{cycle}") }
  sheet.write_cell(@witness.kind.name)
  sheet.write_cell(@witness.signals.join(" "))
  sheet.end_row()
}
