// Checks a slice of a trace that's small enough not to keep other teams waiting, whatever its
// groups and however often it breaks them.
import ./checker { BadLine, Checker, Violation }
import ./layout { Layout }

// A slice ends with the line that reaches either of these. A step is a look at one signal.
const max_steps = 4_000_000
const max_new_violations = 2_000

// Why a trace gets no report.
pub type Problem = bad_line | too_many_violations

pub type Input = bytes(List<u8>) | end_of_trace

pub data Slice { checker: Checker, bytes_read: Size, found: List<Violation>, problem: Problem? }

// `max_violations` is for the whole trace. It's tested after each line, so that where a trace
// fails doesn't depend on its chunks either.
pub fn check_slice(
  layout: Layout,
  take checker: Checker,
  input: Input,
  max_violations: Int,
) -> Slice {
  var bytes_read: Size = 0, problem: Problem? = none
  {
    match input {
      :bytes(bytes) => bytes_read = read_lines(layout, edit checker, bytes, max_violations)
      :end_of_trace => checker.end_trace(layout)
    }
  } catch BadLine(_) {
    problem = :bad_line
  }

  if checker.violations > max_violations { problem = :too_many_violations }
  found = checker.take_violations()
  Slice { checker, bytes_read, found, problem }
}

// Returns how many bytes it read.
fn read_lines(layout: Layout, edit checker: Checker, bytes: [u8], max_violations: Int) -> Size {
  // A slice always makes progress, so every check ends.
  claim if succeeds { min(1, bytes.size) <= result <= bytes.size }

  steps_per_line = layout.signals.size + layout.groups.sum(group => group.signals.size)
  enough = min(checker.violations + max_new_violations, max_violations + 1)
  var at: Size = 0, steps = 0
  while at < bytes.size {
    at += checker.read_line(layout, bytes[at..])
    steps += steps_per_line
    if steps >= max_steps or checker.violations >= enough { break }
  }

  at
}
