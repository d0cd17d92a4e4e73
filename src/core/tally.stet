// Counts what became of one group's cycles.
import ./runs { Run }

// A good cycle is one that's neither broken nor excused, so those cost nothing to count.
pub data Tally {
  violations: Size = 0,
  first_broken_cycle: Size? = none,
  broken_cycles: Size = 0,
  excused_cycles: Size = 0,
}

pub type Verdict = broken | clean | unchecked

// Adds a broken cycle, which either begins a run or extends the last one.
pub fn Tally.add_broken_cycle(edit self, cycle: Size, begins_run: Bool) {
  if begins_run { @violations += 1 }
  if @first_broken_cycle is none { @first_broken_cycle = cycle }
  @broken_cycles += 1
}

// Adds a whole run, which comes after those that it has.
pub fn Tally.add_run(edit self, run: Run) {
  @violations += 1
  if @first_broken_cycle is none { @first_broken_cycle = run.first }
  @broken_cycles += run.last + 1 - run.first
}

// `cycles` is how many the trace has.
pub fn Tally.good_cycles(self, cycles: Size) -> Int { cycles - @broken_cycles - @excused_cycles }

pub fn Tally.verdict(self, cycles: Size) -> Verdict {
  if @violations > 0 { :broken } else if @good_cycles(cycles) > 0 { :clean } else { :unchecked }
}
