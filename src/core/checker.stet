// Checks a trace a line at a time. Its bytes may be cut anywhere, even inside a line, and a Checker
// can be saved between any two calls.
import server/store
import ./group { Group }
import ./layout { Layout }
import ./runs { Run }

// The line for the next cycle doesn't have a 0 or a 1 for each signal.
pub data BadLine {}

// `group` is a position in the layout's groups.
pub data Violation { group: Size, run: Run }

pub type Checker {
  pub readonly cycles: Size = 0,
  pub readonly violations: Size = 0,
  unfinished_line: List<u8> = [],
  runs: List<List<Run>>,  // by group
}

pub Checker is store.Row

pub fn Checker.new(layout: Layout) -> Checker {
  Checker { runs: List.filled(layout.groups.size, List<Run>()) }
}

// Reads through the first line break, or all of `bytes` if there's none. Returns how many it read.
pub fn Checker.read_line(edit self, layout: Layout, bytes: [u8]) -> Size {
  (part, rest) = bytes.cut('\n')

  // This doesn't wait for the line's end, which may never come. The extra byte is for a CR.
  if @unfinished_line.size + part.size > layout.signals.size + 1 { fail BadLine {} }

  @unfinished_line.extend(part)
  if rest is none { return part.size }
  @end_line(layout)
  part.size + 1
}

// Call this at the end of the trace, whose last line needn't have a line break.
pub fn Checker.end_trace(edit self, layout: Layout) {
  if not @unfinished_line.is_empty() { @end_line(layout) }
}

fn Checker.end_line(edit self, layout: Layout) {
  line = replace(edit @unfinished_line, [])
  row = line.strip_suffix("\r") else line[..]
  if row.size != layout.signals.size or not row.all(bit => bit is '0' | '1') { fail BadLine {} }
  @add_cycle(layout, row)
}

fn Checker.add_cycle(edit self, layout: Layout, row: [u8]) {
  require @runs.size == layout.groups.size
  claim @cycles == old @cycles + 1 and @runs.size == layout.groups.size
  claim every at in 0..@runs.size {
    has_cycle(@runs[at], (old @runs)[at], layout.groups[at], old @cycles, row)
  }

  for at, group in layout.groups {
    fault = group.fault_in(row) else continue
    count_before = @runs[at].size
    runs.add_fault(edit @runs[at], group, @cycles, fault)
    @violations += @runs[at].size - count_before
  }

  @cycles += 1
}

spec fn has_cycle(after: [Run], before: [Run], group: Group, cycle: Size, row: [u8]) -> Bool {
  if group.fault_in(row) is some(fault) {
    after == runs.with_fault(before, group, cycle, fault)
  } else {
    after == before
  }
}

// Hands over the runs found so far, and keeps just each group's last, which may still grow. So that
// one is handed over again next time, to replace the one with the same group and first cycle.
pub fn Checker.take_violations(edit self) -> List<Violation> {
  var found = List<Violation>()
  for at in 0..@runs.size {
    for run in @runs[at] { found.push(Violation { group: at, run }) }
    @runs[at] = copy @runs[at].last_items(1)
  }

  found
}
