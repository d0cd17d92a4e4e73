// Drawn traces, and a slow, plain report of one, written from the spec's words. The report goes by
// names, and calls none of the code that it's compared with.
import ./core/excuse { Level }
import ./core/group { Rule }
import ./core/layout { NamedCondition, NamedGroup, SignalName }
import ./group_view { ConditionView, GroupView }
import ./violation_view { ViolationView, Witness }

// ## Drawing a trace
// There are few signals, so that groups overlap and break on the same cycles.

pub type Signal = a | b | c | d | e | f

pub type ShortSettle = Int where 0 <= it <= 3
pub data DrawnCondition { signal: Signal, level: Level, settle: ShortSettle }

// With more than this, few cycles would be left to check.
pub type DrawnConditions = List<DrawnCondition> where it.size <= 2

// A signal that's drawn twice for a list is listed once.
pub data DrawnGroup { rule: Rule, first: Signal, others: List<Signal>, unless: DrawnConditions }
pub type DrawnGroups = List<DrawnGroup> where 1 <= it.size <= 5

// A cycle is the signals that are high on it.
pub data Sample {
  extra_signals: List<Signal>,
  groups: DrawnGroups,
  unless: DrawnConditions?,  // It's optional so that many samples have none.
  cycles: List<List<Signal>>,
  is_crlf: Bool,
  ends_with_break: Bool,
}

fn names(signals: [Signal]) -> List<SignalName> {
  Set.of(signals).keys().map(signal => SignalName.of(signal.name) else panic("it's one letter"))
}

fn DrawnGroup.members(self) -> List<Signal> { [@first] + @others }

// The trace's order of signals has nothing to do with a group's.
pub fn Sample.signals(self) -> List<SignalName> {
  conditions = (@unless else []) + @groups.flat_map(each => each.unless)
  members = @groups.flat_map(each => each.members())
  names(@extra_signals + members.reversed() + conditions.map(each => each.signal))
}

fn named_conditions(drawn: [DrawnCondition]) -> List<NamedCondition> {
  Map.of(drawn, each => (each.signal, each)).values().map(each => NamedCondition {
    signal: names([each.signal])[0],
    level: each.level,
    settle: each.settle,
  })
}

pub fn Sample.conditions(self) -> List<NamedCondition> { named_conditions(@unless else []) }

// The names go backward, so that a report sorted by name would be wrong.
pub fn Sample.named_groups(self) -> List<NamedGroup> {
  List.filled_by(@groups.size, at => NamedGroup {
    name: "g{@groups.size - at}",
    rule: @groups[at].rule,
    signals: names(@groups[at].members()),
    unless: named_conditions(@groups[at].unless),
  })
}

pub fn Sample.without_conditions(self) -> Sample {
  Sample { ..self, unless: none, groups: @groups.map(each => DrawnGroup { ..each, unless: [] }) }
}

fn Sample.is_high(self, cycle: Int, name: Str) -> Bool {
  @cycles[cycle].any(signal => signal.name == name)
}

pub fn Sample.text(self) -> Text {
  var text = ""
  for cycle in 0..@cycles.size {
    for name in @signals() {
      text.add(if @is_high(cycle, name) { "1" } else { "0" })
    }

    if cycle + 1 < @cycles.size or @ends_with_break {
      text.add(if @is_crlf { "\r\n" } else { "\n" })
    }
  }

  text
}

// ## Its report

fn Sample.is_excused(self, of: NamedGroup, cycle: Int) -> Bool {
  for condition in @conditions() + of.unless {
    for at in max(cycle - condition.settle, 0)..=cycle {
      if @is_high(at, condition.signal) == (condition.level is :high) { return true }
    }
  }

  false
}

// Returns none if the cycle obeys the rule, is excused, or isn't in the trace.
fn Sample.witness_at(self, of: NamedGroup, cycle: Int) -> Witness? {
  if cycle < 0 or cycle >= @cycles.size or @is_excused(of, cycle) { return none }
  members = of.signals.map(name => Text(name))
  match members.filter(name => @is_high(cycle, name)) {
    [one, other, ..] => Witness { cycle, kind: :both_high, signals: [one, other] }
    [] if of.rule is :one_hot => Witness { cycle, kind: :none_high, signals: members }
    else => none
  }
}

pub fn Sample.report(self) -> List<ViolationView> {
  var report = List<ViolationView>()
  for first_cycle in 0..@cycles.size {
    for of in @named_groups() {
      if @witness_at(of, first_cycle - 1) is not none { continue }
      var witnesses = List<Witness>()
      while @witness_at(of, first_cycle + witnesses.size) is some(next) { witnesses.push(next) }
      witness = witnesses.min_by(each => (each.signals.size, each.cycle)) else continue
      last_cycle = first_cycle + witnesses.size - 1
      report.push(ViolationView { group: of.name, rule: of.rule, first_cycle, last_cycle, witness })
    }
  }

  report
}

// ## Part of its report

pub type EarlyCycle = Int where 0 <= it <= 12

// The ends of a window, in either order, and one of the groups. Any that's none is left out.
pub data DrawnOptions { one_end: EarlyCycle?, other_end: EarlyCycle?, group: u8? }

pub data Options { start_cycle: Int?, end_cycle: Int?, group: Text? }

pub fn DrawnOptions.options(self, of: Sample) -> Options {
  group = @group.map(at => Text(of.named_groups()[Int(at) % of.groups.size].name))
  if @one_end is some(one) and @other_end is some(other) and other < one {
    Options { start_cycle: other, end_cycle: one, group }
  } else {
    Options { start_cycle: @one_end, end_cycle: @other_end, group }
  }
}

fn Options.has_cycle(self, cycle: Int) -> Bool {
  not (@start_cycle is some(start) and cycle < start)
    and not (@end_cycle is some(end) and cycle > end)
}

pub fn Sample.narrowed_report(self, options: Options) -> List<ViolationView> {
  window = List.filled_by(@cycles.size, cycle => cycle).filter(cycle => options.has_cycle(cycle))
  of_group = @report().filter(each => options.group is none or options.group == each.group)
  of_group.filter(each => window.any(cycle => each.first_cycle <= cycle <= each.last_cycle))
}

// ## Its summary

pub fn Sample.summary(self) -> List<GroupView> {
  (report, cycles) = (@report(), List.filled_by(@cycles.size, cycle => cycle))
  @named_groups().map(of => {
    violations = report.count(each => each.group == of.name)
    checked = cycles.filter(cycle => not @is_excused(of, cycle))
    broken = checked.filter(cycle => @witness_at(of, cycle) is not none)
    good = checked.filter(cycle => @witness_at(of, cycle) is none)
    GroupView {
      group: of.name,
      rule: of.rule,
      verdict: if violations > 0 { :broken } else if good.size > 0 { :clean } else { :unchecked },
      violations,
      first_broken_cycle: broken.first(),
      broken_cycles: broken.size,
      good_cycles: good.size,
      excused_cycles: cycles.count(cycle => @is_excused(of, cycle)),
      unless: (@conditions() + of.unless).map(each => {
        ConditionView { signal: each.signal, level: each.level, settle: each.settle }
      }),
    }
  })
}
