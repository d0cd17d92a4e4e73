fn mutex(name: Name, signals: SignalNames) -> NamedGroup {
  NamedGroup { name, rule: :mutex, signals }
}

test "groups refer to signals by position, and may share them" {
  layout = Layout(["a", "b", "c"], [mutex("x", ["c", "a"]), mutex("y", ["a", "b"])])
  expect layout.groups.map(each => each.signals) == [[2, 0], [0, 1]]
}

test "a name that's repeated or unknown is refused" {
  expect Layout(["a", "a"], [mutex("x", ["a"])]) fails :repeated_signal(1)
  expect Layout(["a"], [mutex("x", ["a"]), mutex("x", ["a"])]) fails :repeated_group(1)
  expect Layout(["a"], [mutex("x", ["a", "A"])]) fails :unknown_member(:group_signals(0), 1)
  expect Layout(["a", "b"], [mutex("x", ["a", "b", "a"])]) fails :repeated_member(
    :group_signals(0),
    2,
  )
}

test "a group has the trace's conditions and then its own, which may be on the same signal" {
  own = NamedCondition { signal: "b", level: :high, settle: 2 }
  groups = [NamedGroup { ..mutex("x", ["b"]), unless: [own] }, mutex("y", ["a"])]
  layout = Layout(["a", "b"], groups, [NamedCondition { signal: "b", level: :low }])
  shared = Condition { signal: 1, level: :low, settle: 0 }
  expect layout.groups[0].unless == [shared, Condition { signal: 1, level: :high, settle: 2 }]
  expect layout.groups[1].unless == [shared]
}

test "a signal's name may be a path into a design, but has no spaces" {
  expect SignalName.of("top.cpu.state[3]") is not none
  expect SignalName.of(each("", "a b", "a\n")) is none
}

test "a trace has up to 10,000 signals and 1,000 groups, with names of up to 200 characters" {
  extra = each(0, 1)
  fits = extra == 0
  expect (SignalNames.of(List.filled<SignalName>(10_000 + extra, "a")) is not none) == fits
  expect (NamedGroups.of(List.filled(1_000 + extra, mutex("x", ["a"]))) is not none) == fits
  expect (SignalName.of("a".repeat(200 + extra)) is not none) == fits
  expect (Name.of("é".repeat(200 + extra)) is not none) == fits
}
