// Has an x for each cycle that's excused, and a dot for each that isn't.
fn excused(conditions: [Condition], rows: Str) -> Text {
  var until: Size = 0, marks = ""
  for cycle, row in rows.words().list() {
    until = extend(until, conditions, cycle, row)
    marks.add(if cycle < until { "x" } else { "." })
  }

  marks
}

fn low(signal: Size, settle: Settle) -> Condition { Condition { signal, level: :low, settle } }

test "a cycle at the condition's level is excused, and so are the settling ones after it" {
  expect excused([low(0, 0)], "1 0 1 1 1") == ".x..."
  expect excused([low(0, 2)], "1 0 1 1 1") == ".xxx."
  expect excused([Condition { signal: 1, level: :high, settle: 1 }], "10 01 10 10") == ".xx."
}

test "a second reset starts the settling again" {
  expect excused([low(0, 2)], "0 1 0 1 1 1") == "xxxxx."
}

test "a short excuse doesn't cut a long one short, whichever is listed first" {
  conditions = each([low(0, 3), low(1, 0)], [low(1, 0), low(0, 3)])
  expect excused(conditions, "00 10 11 11 11 10 11") == "xxxx.x."
}
