fn fault(rule: Rule, signals: List<Size>, row: Str) -> Fault? {
  Group { name: "g", rule, signals }.fault_in(row)
}

test "a one-hot group needs exactly one signal high" {
  expect fault(:one_hot, [0, 1, 2], "010") is none
  expect fault(:one_hot, [0, 1, 2], "000") == :none_high
  expect fault(:one_hot, [0, 1, 2], "101") == :both_high(0, 2)
}

test "a mutex group may have none high" {
  expect fault(:mutex, [0, 1, 2], "000") is none
  expect fault(:mutex, [0, 1, 2], "001") is none
  expect fault(:mutex, [0, 1, 2], "011") == :both_high(1, 2)
}

test "signals outside the group don't count" {
  expect fault(:one_hot, [0, 2], "110") is none
  expect fault(:one_hot, [0, 2], "010") == :none_high
}

test "the pair is the first two in the group's order" {
  expect fault(:mutex, [2, 0, 1], "111") == :both_high(2, 0)
}

test "a group of one signal can only be low" {
  expect fault(:one_hot, [0], "0") == :none_high
  expect fault(:mutex, [0], each("0", "1")) is none
}
