// A group of signals, and what it takes to break its rule on one cycle.
//
// A cycle is a row of the characters 0 and 1, and a signal is a position in that row.
import ./excuse { Condition }

pub type Rule = one_hot | mutex

// `unless` has every condition that applies to the group: the trace's, and then its own.
pub data Group { name: Text, rule: Rule, signals: List<Size>, unless: List<Condition> = [] }

// How one cycle breaks a group's rule.
pub type Fault = none_high | both_high(Size, Size)

pub spec fn is_high(row: [u8], signal: Size) -> Bool { row.get(signal) == some('1') }

// The rule itself, in the spec's words.
pub spec fn obeys(group: Group, row: [u8]) -> Bool {
  high = group.signals.count(signal => is_high(row, signal))
  if group.rule is :one_hot { high == 1 } else { high <= 1 }
}

// Whether an engineer who looks at this row will see what the fault says.
pub spec fn shows(group: Group, row: [u8], fault: Fault) -> Bool {
  match fault {
    :none_high => group.rule is :one_hot
      and every signal in group.signals { not is_high(row, signal) }
    :both_high(a, b) => a != b
      and group.signals.has(a)
      and group.signals.has(b)
      and is_high(row, a)
      and is_high(row, b)
  }
}

pub spec fn has_no_repeats(signals: [Size]) -> Bool {
  every j in 0..signals.size {
    every i in 0..j { signals[i] != signals[j] }
  }
}

// The fault that's reported for a row. Where several signals are high, it names the two that the
// group lists first.
pub spec fn fault_of(group: Group, row: [u8]) -> Fault? {
  claim (result is none) == obeys(group, row)
  claim if result is some(fault) and has_no_repeats(group.signals) { shows(group, row, fault) }

  high = group.signals.filter(signal => is_high(row, signal))
  if high.size >= 2 { return :both_high(high[0], high[1]) }
  if high.size == 0 and group.rule is :one_hot { :none_high } else { none }
}

// Returns none if the row obeys the rule.
pub fn Group.fault_in(self, row: [u8]) -> Fault? {
  claim result == fault_of(self, row)

  var first_high: Size? = none
  for at, signal in @signals {
    spec high = @signals[..at].filter(each => is_high(row, each))

    invariant if first_high is some(first) { high == [first] } else { high.size == 0 }

    if row[signal] != '1' { continue }
    if first_high is some(first) { return :both_high(first, signal) }
    first_high = signal
  }

  if first_high is none and @rule is :one_hot { :none_high } else { none }
}

// The signals to look at to see the fault.
pub fn Group.witness_signals(self, fault: Fault) -> List<Size> {
  claim if fault is :both_high(a, b) { result == [a, b] } else { result == @signals }
  claim result.size == @witness_size(fault)

  match fault {
    :none_high => @signals
    :both_high(a, b) => [a, b]
  }
}

pub fn Group.witness_size(self, fault: Fault) -> Size {
  if fault is :none_high { @signals.size } else { 2 }
}
