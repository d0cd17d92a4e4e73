// Counts what became of one group's cycles.
import ./excuse { is_excused }
import ./group { Group, obeys }
import ./runs { Run, is_broken, max_cycles, runs_of }

// A good cycle is one that's neither broken nor excused, so those cost nothing to count.
pub data Tally {
  violations: Size = 0,
  first_broken_cycle: Size? = none,
  broken_cycles: Size = 0,
  excused_cycles: Size = 0,
}

pub type Verdict = broken | clean | unchecked

// Adds a broken cycle, which either begins a run or extends the last one.
pub fn Tally.add_broken_cycle(edit self, cycle: Size, begins_run: Bool) {
  if begins_run {
    @violations += 1
    if @first_broken_cycle is none { @first_broken_cycle = cycle }
  }

  @broken_cycles += 1
}

// Adds a whole run, which comes after those that it has.
pub fn Tally.add_run(edit self, run: Run) {
  @violations += 1
  if @first_broken_cycle is none { @first_broken_cycle = run.first }
  @broken_cycles += run.last + 1 - run.first
}

// `cycles` is how many the trace has.
pub fn Tally.good_cycles(self, cycles: Size) -> Int { cycles - @broken_cycles - @excused_cycles }

pub fn Tally.verdict(self, cycles: Size) -> Verdict {
  if @violations > 0 { :broken } else if @good_cycles(cycles) > 0 { :clean } else { :unchecked }
}

// ## What a right tally is

pub spec fn Tally.agrees_with(self, found: [Run]) -> Bool {
  @violations == found.size
    and @first_broken_cycle == found.first()?.first
    and @broken_cycles == cycles_in(found)
}

pub spec fn Tally.adds_run_to(self, before: Tally, run: Run) -> Bool {
  @violations == before.violations + 1
    and @first_broken_cycle == some(before.first_broken_cycle else run.first)
    and @broken_cycles == before.broken_cycles + cycles_in([run])
}

pub spec fn Tally.is_right(self, group: Group, rows: [List<u8>]) -> Bool {
  @agrees_with(runs_of(group, rows)) and @excused_cycles == count_excused(group, rows)
}

pub spec fn cycles_in(found: [Run]) -> Int { found.sum(run => run.last + 1 - run.first) }

pub spec fn count_excused(group: Group, rows: [List<u8>]) -> Int {
  range_list(0, rows.size).count(cycle => is_excused(group.unless, rows, cycle))
}

pub spec fn count_broken(group: Group, rows: [List<u8>]) -> Int {
  range_list(0, rows.size).count(cycle => is_broken(group, rows, cycle))
}

pub spec fn count_good(group: Group, rows: [List<u8>]) -> Int {
  range_list(0, rows.size).count(cycle => is_good(group, rows, cycle))
}

// Whether the cycle was really checked, and obeyed the rule.
pub spec fn is_good(group: Group, rows: [List<u8>], cycle: Int) -> Bool {
  0 <= cycle < rows.size and not is_excused(group.unless, rows, cycle) and obeys(group, rows[cycle])
}

// Whether none of the group's cycles was really checked.
pub spec fn is_unchecked(group: Group, rows: [List<u8>]) -> Bool {
  count_excused(group, rows) == rows.size
}

pub spec fn are_right(tallies: [Tally], groups: [Group], rows: [List<u8>]) -> Bool {
  tallies.size == groups.size
    and every at in 0..groups.size { tallies[at].is_right(groups[at], rows) }
}

// ## Lemmas

pub proof fn one_more_row(group: Group, rows: [List<u8>], row: [u8]) {
  spec longer = rows + [row]
  claim count_excused(group, longer)
    == count_excused(group, rows) + if is_excused(group.unless, longer, rows.size) { 1 } else { 0 }
  claim count_broken(group, longer)
    == count_broken(group, rows) + if is_broken(group, longer, rows.size) { 1 } else { 0 }

  excuse.later_rows_excuse_nothing(group.unless, longer, rows.size)
  prove longer[..rows.size] == rows
}

pub proof fn counts_add_up(group: Group, rows: [List<u8>]) {
  claim count_broken(group, rows) + count_good(group, rows) + count_excused(group, rows)
    == rows.size
}

pub proof fn runs_have_the_broken_cycles(group: Group, rows: [List<u8>]) {
  require rows.size <= max_cycles
  claim cycles_in(runs_of(group, rows)) == count_broken(group, rows)
  claim (runs_of(group, rows).size == 0) == (count_broken(group, rows) == 0)

  if rows.last() is some(row) {
    before = rows[..rows.size - 1]
    prove before + [row] == rows
    runs_have_the_broken_cycles(group, before)
    one_more_row(group, before, row)
  }
}

pub proof fn no_conditions_excuse_nothing(group: Group, rows: [List<u8>]) {
  require group.unless.size == 0
  claim count_excused(group, rows) == 0
}

// What a right tally says of the cycles themselves.
pub proof fn what_tally_means(counts: Tally, group: Group, rows: [List<u8>], cycles: Size) {
  require counts.is_right(group, rows), cycles == rows.size
  claim counts.broken_cycles == count_broken(group, rows)
  claim counts.good_cycles(cycles) == count_good(group, rows)
  claim (counts.verdict(cycles) is :broken) == (count_broken(group, rows) > 0)
  claim (counts.verdict(cycles) is :unchecked) == is_unchecked(group, rows)

  counts_add_up(group, rows)
  runs_have_the_broken_cycles(group, rows)
}
