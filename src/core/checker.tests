import ./excuse { Condition }
import ./group { Fault, Rule }

const layout_of_four = Layout {
  signals: ["a", "b", "c", "d"],
  groups: [
    Group { name: "three", rule: :one_hot, signals: [2, 0, 1] },
    Group { name: "two", rule: :one_hot, signals: [2, 3] },
    Group { name: "one", rule: :one_hot, signals: [3] },
    Group { name: "all", rule: :mutex, signals: [0, 1, 2, 3] },
    Group {
      name: "excused",
      rule: :one_hot,
      signals: [1, 2],
      unless: [
        Condition { signal: 0, level: :high, settle: 2 },
        Condition { signal: 2, level: :low, settle: 0 },
      ],
    },
  ],
}

// This checker as it's read back, if its trace is from before summaries.
pub fn as_saved_before_summaries(checker: Checker) -> Checker {
  Checker { ..checker, excused_until: [], tallies: [] }
}

// Checks the chunks as the server does, putting the violations away after each.
fn report(chunks: [Str]) -> List<Violation> {
  var checker = Checker(layout_of_four), saved = Map<(Size, Size), Violation>()
  for chunk in chunks {
    var at = 0
    while at < chunk.size { at += checker.read_line(layout_of_four, chunk.bytes[at..]) }
    for found in checker.take_violations() { saved[(found.group, found.run.first)] = found }
  }

  checker.end_trace(layout_of_four)
  for found in checker.take_violations() { saved[(found.group, found.run.first)] = found }
  expect checker.violations == saved.size
  saved.values().sorted_by(found => (found.group, found.run.first))
}

// ## A plain model, written from the spec's words

fn high_signals(of: Group, row: [Bool]) -> List<Size> { of.signals.filter(signal => row[signal]) }

fn is_excused_by(condition: Condition, rows: [[Bool; 4]], cycle: Int) -> Bool {
  recent = rows[..cycle + 1].last_items(condition.settle + 1)
  recent.any(row => row[condition.signal] == (condition.level is :high))
}

fn is_broken(of: Group, rows: [[Bool; 4]], cycle: Int) -> Bool {
  row = rows.get(cycle) else return false
  if of.unless.any(condition => is_excused_by(condition, rows, cycle)) { return false }
  count = high_signals(of, row).size
  count >= 2 or (count == 0 and of.rule is :one_hot)
}

fn plain_run(of: Group, rows: [[Bool; 4]], first: Size, last: Size) -> Run {
  var witnesses = List<(Int, Size, Fault)>()
  for cycle in first..=last {
    witnesses.push(match high_signals(of, rows[cycle]) {
      [a, b, ..] => (2, cycle, :both_high(a, b))
      else => (of.signals.size, cycle, :none_high)
    })
  }

  (_, witness, fault) =
    witnesses.min_by(((size, cycle, _)) => (size, cycle)) else panic("no cycles")
  Run { first, last, witness, fault }
}

fn plain_report(rows: [[Bool; 4]]) -> List<Violation> {
  var found = List<Violation>()
  for at, of in layout_of_four.groups {
    for first in 0..rows.size {
      if not is_broken(of, rows, first) or is_broken(of, rows, first - 1) { continue }
      var last: Size = first
      while is_broken(of, rows, last + 1) { last += 1 }
      found.push(Violation { group: at, run: plain_run(of, rows, first, last) })
    }
  }

  found
}

fn trace_text(rows: [[Bool; 4]], line_break: Str, ends_with_break: Bool) -> Text {
  lines = rows.map(row => row.map(bit => Text(if bit { "1" } else { "0" })).join(""))
  lines.join(line_break) + if ends_with_break and rows.size > 0 { line_break } else { "" }
}

type ChunkSize = Int where 0 <= it <= 20

test "the report matches the model, wherever the trace is cut" (
  rows: List<[Bool; 4]>,
  sizes: List<ChunkSize>,
  is_crlf: Bool,
  ends_with_break: Bool,
) {
  text = trace_text(rows, if is_crlf { "\r\n" } else { "\n" }, ends_with_break)
  var chunks = List<Str>(), rest = text[..]
  for size in sizes {
    chunk = rest.first_bytes(size)
    chunks.push(chunk)
    rest = rest[chunk.size..]
  }

  chunks.push(rest)
  expect report(chunks) == plain_report(rows)
}

test "a bad line is refused, wherever it's cut" {
  text =
    each("101\n", "10101\n", "10x1\n", "\n", "1010\n\n", "10\r10\n", "1010\r\r\n", "101", "101010")
  cut = each(0..=text.size)
  expect report([text[..cut], text[cut..]]) fails BadLine {}
}

test "a line that never ends isn't kept in memory" {
  var checker = Checker(layout_of_four)
  expect checker.read_line(layout_of_four, "101010") fails BadLine {}
}
