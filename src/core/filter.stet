// Which of a report's violations an engineer asks for.
import ./runs { Run }

// The window includes both of its ends. The defaults leave nothing out.
pub data Filter { start_cycle: Int = 0, end_cycle: Int = Int.max_value() }
  where start_cycle <= end_cycle

// A run matches if any of its cycles is in the window, even if it began long before.
pub fn Filter.matches(self, run: Run) -> Bool {
  run.first <= @end_cycle and @start_cycle <= run.last
}
