// The runs of a one-hot group that has every signal of these rows.
fn runs_in(rows: [Str]) -> List<Run> {
  group = Group { name: "g", rule: :one_hot, signals: List.filled_by<Size>(rows[0].size, i => i) }
  var runs = List<Run>()
  for cycle, row in rows {
    if group.fault_in(row) is some(fault) { add_fault(edit runs, group, cycle, fault) }
  }

  runs
}

test "one good cycle separates two runs" {
  expect runs_in(["110", "011", "100", "000"]) == [
    Run { first: 0, last: 1, witness: 0, fault: :both_high(0, 1) },
    Run { first: 3, last: 3, witness: 3, fault: :none_high },
  ]
}

test "a pair is a smaller witness than three low signals, wherever it is in the run" {
  expect runs_in(["000", "011", "110", "000"])
    == [Run { first: 0, last: 3, witness: 1, fault: :both_high(1, 2) }]
}

test "in a group of two, the earlier witness wins the tie" {
  expect runs_in(["00", "11"]) == [Run { first: 0, last: 1, witness: 0, fault: :none_high }]
  expect runs_in(["11", "00"]) == [Run { first: 0, last: 1, witness: 0, fault: :both_high(0, 1) }]
}
