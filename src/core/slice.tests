import ./excuse { Condition }
import ./group { Group }

// Two signals, and this many groups that each have both.
fn pairs(count: Size) -> Layout {
  pair = Group { name: "g", rule: :mutex, signals: [0, 1] }
  Layout { signals: ["a", "b"], groups: List.filled(count, pair) }
}

fn first_slice(of: Layout, text: Str, room: Int = 1_000_000) -> Slice {
  check_slice(of, Checker(of), :bytes(copy text.bytes), room)
}

test "a slice ends once it has 2,000 violations to save" {
  checked = first_slice(pairs(10), "00\n11\n".repeat(300))
  expect checked.found.size == 2_000 and checked.bytes_read == 200 * 6 and checked.problem is none
}

test "a slice of a clean trace ends too, if its groups are costly" {
  expect first_slice(pairs(1_000), "00\n".repeat(3_000)).checker.cycles == 1_999
}

test "a group's conditions count toward a slice's steps" {
  var costly = pairs(1_000)
  for edit group in costly.groups {
    group.unless = List.filled(2, Condition { signal: 0, level: :high, settle: 0 })
  }

  expect first_slice(costly, "00\n".repeat(3_000)).checker.cycles == 1_000
}

test "only violations that aren't excused count toward the limit" {
  var excused = pairs(1)
  excused.groups[0].unless = [Condition { signal: 0, level: :high, settle: 0 }]
  expect first_slice(excused, "11\n00\n11\n", room: 0).problem is none
}

test "a bad line stops the check at that line" {
  checked = first_slice(pairs(1), "11\n00\n1x\n11\n")
  expect checked.problem == :bad_line and checked.checker.cycles == 2
}

test "a trace may have as many violations as its team has room for, and no more" {
  expect first_slice(pairs(1), "11\n00\n11\n", room: 2).problem is none
  over = first_slice(pairs(1), "11\n00\n11\n00\nxx\n", room: 1)
  expect over.problem == :team_full and over.checker.cycles == 3
}

test "a trace has too many violations only past 1,000,000, whatever room its team has" {
  of = pairs(1_000)
  more: Input = :bytes(copy "11\n00\n".bytes)  // This has 1,000 violations.
  var nearly = Checker(of)
  for _ in 0..999 {
    nearly = check_slice(of, nearly, more, room: 1_000_000).checker
  }

  expect check_slice(of, copy nearly, more, room: 999_999).problem == :team_full
  full = check_slice(of, nearly, more, room: 1_000_000)
  expect full.problem is none and full.checker.violations == 1_000_000
  for room in [1_000_000, 1_000_500, 50_000_000] {
    expect check_slice(of, copy full.checker, more, room).problem == :too_many_violations
  }
}

test "the end of the trace checks a last line that has no line break" {
  last = first_slice(pairs(1), "00\n11").checker
  expect check_slice(pairs(1), last, :end_of_trace, 1).found.size == 1
  expect check_slice(pairs(1), last, :end_of_trace, 0).problem == :team_full
  expect check_slice(pairs(1), first_slice(pairs(1), "1").checker, :end_of_trace, 1).problem
    == :bad_line
}
