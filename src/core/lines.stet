// The text format of a trace, for claims. It's defined a byte at a time, so it knows nothing of
// chunks, and shares no code with the reader in checker.stet.

// What some bytes amount to: a row for each line that has ended, and the start of the next.
pub spec data Lines { rows: List<List<u8>> = [], unfinished: List<u8> = [] }

pub spec fn Lines.after(self, bytes: [u8]) -> Lines {
  opaque

  last = bytes.last() else return self
  before = @after(bytes[..bytes.size - 1])
  if last == '\n' {
    before.end_line()
  } else {
    Lines { rows: before.rows, unfinished: before.unfinished + [last] }
  }
}

pub spec fn Lines.end_line(self) -> Lines {
  row = if @unfinished.last() == some('\r') {
    @unfinished[..@unfinished.size - 1]
  } else {
    @unfinished
  }

  Lines { rows: @rows + [row] }
}

// The last line needn't have a line break.
pub spec fn Lines.at_end(self) -> Lines {
  if @unfinished.size == 0 { self } else { @end_line() }
}

pub spec fn lines_of(text: [u8]) -> Lines { Lines {}.after(text) }

// A row has a 0 or a 1 for each signal.
pub spec fn is_good_row(row: [u8], width: Int) -> Bool {
  row.size == width and every bit in row { bit == '0' or bit == '1' }
}

pub spec fn Lines.has_good_rows(self, width: Int) -> Bool {
  every row in @rows { is_good_row(row, width) }
}

// Whether a line is bad, or is already too long to end well.
pub spec fn Lines.is_spoiled(self, width: Int) -> Bool {
  not @has_good_rows(width) or @unfinished.size > width + 1
}

// ## Lemmas

pub proof fn cut_makes_no_difference(lines: Lines, first: [u8], second: [u8]) {
  claim identical(lines.after(first).after(second), lines.after(first + second))

  if second.size > 0 {
    cut_makes_no_difference(lines, first, second[..second.size - 1])
  }
}

pub proof fn stays_on_line(lines: Lines, part: [u8]) {
  require not part.has('\n')
  claim identical(lines.after(part), Lines {
    rows: lines.rows,
    unfinished: lines.unfinished + part,
  })

  if part.size > 0 { stays_on_line(lines, part[..part.size - 1]) }
}

pub proof fn rows_only_grow(lines: Lines, bytes: [u8]) {
  claim lines.rows.is_prefix_of(lines.after(bytes).rows)

  if bytes.size > 0 { rows_only_grow(lines, bytes[..bytes.size - 1]) }
}

// So a check that fails early never refuses a trace that would have turned out well.
pub proof fn stays_spoiled(lines: Lines, bytes: [u8], width: Int) {
  require lines.is_spoiled(width), width >= 0
  claim lines.after(bytes).is_spoiled(width)
  claim not lines.after(bytes).at_end().has_good_rows(width)

  if bytes.size > 0 { stays_spoiled(lines, bytes[..bytes.size - 1], width) }
}

// What reading `part`, which is the first line of `bytes` without its line break, does to any
// Lines.
pub proof fn first_line_of(bytes: [u8], part: [u8], width: Int) {
  require part.is_prefix_of(bytes), not part.has('\n'), width >= 0
  claim every lines: Lines {
    identical(lines.after(part), Lines { rows: lines.rows, unfinished: lines.unfinished + part })
  }

  claim every lines: Lines {
    if bytes.get(part.size) == some('\n') {
      identical(lines.after(bytes[..part.size + 1]), lines.after(part).end_line())
    }
  }

  claim every lines: Lines {
    if lines.after(part).is_spoiled(width) { lines.after(bytes).is_spoiled(width) }
  }

  claim every lines: Lines {
    if bytes.get(part.size) == some('\n')
        and lines.after(bytes[..part.size + 1]).is_spoiled(width) {
      lines.after(bytes).is_spoiled(width)
    }
  }
}

// Reading on from `at` is like having read from the start.
pub proof fn going_on_from(bytes: [u8], at: Int) {
  require 0 <= at <= bytes.size
  claim every lines: Lines {
    identical(lines.after(bytes[..at]).after(bytes[at..]), lines.after(bytes))
  }

  claim every lines: Lines {
    every size in 0..bytes.size - at + 1 {
      identical(
        lines.after(bytes[..at]).after(bytes[at..][..size]),
        lines.after(bytes[..at + size]),
      )
    }
  }
}
