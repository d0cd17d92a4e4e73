// Which of a report's violations an engineer asks for.
import ./group { Group }
import ./layout { Layout }
import ./runs { Run, is_broken, runs_of }

// The window includes both of its ends. The defaults leave nothing out.
pub data Filter { start_cycle: Int = 0, end_cycle: Int = Int.max_value(), group: Text? = none }
  where start_cycle <= end_cycle

pub fn Filter.has_unknown_group(self, layout: Layout) -> Bool {
  claim result == not (@group is none or any each in layout.groups { @has_group(each.name) })

  @group is some(name) and not layout.groups.any(each => each.name == name)
}

// A run is in the window if any of its cycles is, even if it began long before.
pub fn Filter.matches(self, group_name: Str, run: Run) -> Bool {
  claim if run.first <= run.last { result == @asks_for(group_name, run.first, run.last) } by {
    overlap_has_cycle(self, run.first, run.last, max(run.first, @start_cycle))
  }

  if @group is some(name) and name != group_name { return false }
  run.first <= @end_cycle and @start_cycle <= run.last
}

// ## What it means

spec fn Filter.has_group(self, name: Str) -> Bool { @group is none or @group == some(Text(name)) }
spec fn Filter.has_cycle(self, cycle: Int) -> Bool { @start_cycle <= cycle <= @end_cycle }

// Whether a violation of that group, on the cycles from `first` through `last`, is wanted.
pub spec fn Filter.asks_for(self, group_name: Str, first: Int, last: Int) -> Bool {
  @has_group(group_name) and any cycle in first..last + 1 { @has_cycle(cycle) }
}

proof fn overlap_has_cycle(filter: Filter, first: Int, last: Int, shared: Int) {
  claim if first <= shared <= last and filter.has_cycle(shared) {
    any cycle in first..last + 1 { filter.has_cycle(cycle) }
  }
}

pub proof fn default_leaves_nothing_out(group_name: Str, run: Run) {
  claim Filter {}.matches(group_name, run)
}

// A window never looks clean where the waveform has a broken cycle.
pub proof fn hides_no_broken_cycle(filter: Filter, of: Group, rows: [List<u8>], cycle: Size) {
  require rows.size <= runs.max_cycles, is_broken(of, rows, cycle)
  require filter.has_group(of.name), filter.has_cycle(cycle)
  claim any run in runs_of(of, rows) {
    run.first <= cycle <= run.last and filter.matches(of.name, run)
  }
}

// An engineer is never sent to look for a violation that the window doesn't show.
pub proof fn match_is_in_view(filter: Filter, of: Group, rows: [List<u8>], run: Run) {
  require rows.size <= runs.max_cycles, runs_of(of, rows).has(run), filter.matches(of.name, run)
  claim any cycle in run.first..run.last + 1 {
    filter.has_cycle(cycle) and is_broken(of, rows, cycle)
  }

  runs.runs_of_is_report(of, rows)
}
