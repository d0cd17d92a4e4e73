// A violation as an engineer is shown it, with names in place of positions.
import json { Json }
import ./core/group { Rule }
import ./core/layout { Layout }
import ./core/runs { Run }

pub type WitnessKind = none_high | both_high

pub data Witness { cycle: Int, kind: WitnessKind, signals: List<Text> }

pub data ViolationView is Json {
  group: Text,
  rule: Rule,
  first_cycle: Int,
  last_cycle: Int,
  witness: Witness,
}

pub fn ViolationView.new(layout: Layout, group_at: Int, run: Run) -> ViolationView {
  broken = layout.groups[group_at]
  ViolationView {
    group: broken.name,
    rule: broken.rule,
    first_cycle: run.first,
    last_cycle: run.last,
    witness: Witness {
      cycle: run.witness,
      kind: if run.fault is :none_high { :none_high } else { :both_high },
      signals: broken.witness_signals(run.fault).map(signal => layout.signals[signal]),
    },
  }
}
