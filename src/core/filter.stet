// Which of a report's violations an engineer asks for.
import ./layout { Layout }
import ./runs { Run }

// The window includes both of its ends. The defaults leave nothing out.
pub data Filter { start_cycle: Int = 0, end_cycle: Int = Int.max_value(), group: Text? = none }
  where start_cycle <= end_cycle

pub fn Filter.has_unknown_group(self, layout: Layout) -> Bool {
  @group is some(name) and not layout.groups.any(each => each.name == name)
}

// A run is in the window if any of its cycles is, even if it began long before.
pub fn Filter.matches(self, group_name: Str, run: Run) -> Bool {
  if @group is some(name) and name != group_name { return false }
  run.first <= @end_cycle and @start_cycle <= run.last
}
