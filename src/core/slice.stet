// Checks a slice of a trace that's small enough not to keep other teams waiting, whatever its
// groups and however often it breaks them.
import ./checker { BadLine, Checker, History, Violation, is_update }
import ./layout { Layout }
import ./lines { Lines }

// A slice ends with the line that reaches either of these. A step is a look at one signal.
const max_steps = 4_000_000
const max_new_violations = 2_000

// Claims spell this number out on purpose, so that a mistake here fails their proofs.
const max_violations_per_trace = 1_000_000

// Why a trace gets no report.
pub type Problem = bad_line | too_many_violations | team_full

pub type Input = bytes(List<u8>) | end_of_trace

pub type Slice {
  pub readonly checker: Checker,
  pub readonly bytes_read: Size,
  pub readonly found: List<Violation>,
  pub readonly problem: Problem?,
}
  // Only a trace's own violations can be too many.
  claim (@problem is some(:too_many_violations)) == (@checker.violations > 1_000_000)

// Whether this takes a check from `before` to `after`: its checker is right for `after`, and saving
// what it found brings the report up to date.
pub spec fn Slice.leads(self, layout: Layout, before: Lines, after: Lines) -> Bool {
  @checker.is_ready_after(layout, after) and is_update(@found, layout, before.rows, after.rows)
}

// Whether this is a right outcome of checking `input`, in a trace that had `before` so far.
pub spec fn Slice.is_right(self, layout: Layout, before: Lines, input: Input) -> Bool {
  width = layout.signals.size
  match (@problem, input) {
    (none, :bytes(bytes)) => min(1, bytes.size) <= @bytes_read <= bytes.size
      and @leads(layout, before, before.after(bytes[..@bytes_read]))
    (none, :end_of_trace) => @leads(layout, before, before.at_end())
    (some(:bad_line), :bytes(bytes)) => before.after(bytes).is_spoiled(width)
    (some(:bad_line), :end_of_trace) => not before.at_end().has_good_rows(width)
    (some(:too_many_violations | :team_full), _) => true
  }
}

// `room` is how many violations the team has room for in the whole of this trace. The limits are
// tested after each line, so that where a trace fails doesn't depend on its chunks either.
pub fn check_slice(layout: Layout, take checker: Checker, input: Input, room: Int) -> Slice {
  claim every before: Lines {
    if (old checker).is_ready_after(layout, before) { result.is_right(layout, before, input) }
  }

  claim (result.problem is some(:team_full)) == (room < result.checker.violations <= 1_000_000)

  max_violations = min(room, max_violations_per_trace)
  var bytes_read: Size = 0, problem: Problem? = none
  {
    match input {
      :bytes(bytes) => bytes_read = read_lines(layout, edit checker, bytes, max_violations)
      :end_of_trace => checker.end_trace(layout)
    }
  } catch BadLine(_) {
    problem = :bad_line
  }

  // One line may pass both limits, and then making room in the team wouldn't help.
  if checker.violations > max_violations_per_trace {
    problem = :too_many_violations
  } else if checker.violations > room {
    problem = :team_full
  }

  found = checker.take_violations()
  Slice { checker, bytes_read, found, problem }
}

// Returns how many bytes it read.
fn read_lines(layout: Layout, edit checker: Checker, bytes: [u8], max_violations: Int) -> Size {
  // A slice always makes progress.
  claim if succeeds { min(1, bytes.size) <= result <= bytes.size }
  claim every history: History {
    if (old checker).has_checked(layout, history) {
      if succeeds {
        checker.has_checked(layout, history.after(bytes[..result]))
      } else {
        history.lines.after(bytes).is_spoiled(layout.signals.size)
      }
    }
  }

  steps_per_line =
    layout.signals.size + layout.groups.sum(group => group.signals.size + group.unless.size)
  enough = min(checker.violations + max_new_violations, max_violations + 1)
  var at: Size = 0, steps = 0
  while at < bytes.size {
    proof lines.going_on_from(bytes, at)
    at += checker.read_line(layout, bytes[at..])
    steps += steps_per_line
    if steps >= max_steps or checker.violations >= enough { break }
  }

  at
}
