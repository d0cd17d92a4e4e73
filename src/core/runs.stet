// Joins one group's breaking cycles into maximal runs, each with its minimal witness.
import ./excuse { is_excused }
import ./group { Fault, Group, fault_of, has_no_repeats, obeys, shows }

// The cycles from `first` to `last`, inclusive, all break the rule. `fault` is how the cycle
// `witness` does.
pub data Run { first: Size, last: Size, witness: Size, fault: Fault }

// Adds a breaking cycle, which comes after all those in `runs`. The last run is simply extended, so
// the list is right after every cycle, and the end of a chunk or of the trace needs no handling.
pub fn add_fault(edit runs: List<Run>, group: Group, cycle: Size, fault: Fault) {
  claim runs == with_fault(old runs, group, cycle, fault)

  if edit runs.last() is some(run) and run.last + 1 == cycle {
    run.last = cycle
    if group.witness_size(fault) < group.witness_size(run.fault) {
      run.witness = cycle
      run.fault = fault
    }
  } else {
    runs.push(Run { first: cycle, last: cycle, witness: cycle, fault })
  }
}

// What `add_fault` does, for claims.
pub spec fn with_fault(runs: [Run], group: Group, cycle: Size, fault: Fault) -> [Run] {
  fresh = Run { first: cycle, last: cycle, witness: cycle, fault }
  run = runs.last() else return [fresh]
  if run.last + 1 != cycle { return runs + [fresh] }

  is_smaller = group.witness_size(fault) < group.witness_size(run.fault)
  longer = if is_smaller { Run { ..fresh, first: run.first } } else { Run { ..run, last: cycle } }
  runs[..runs.size - 1] + [longer]
}

// ## What a right report is
// `faults` has an item for each cycle of the trace, which is none if that cycle obeys the rule, or
// is excused.

spec fn breaks(faults: [Fault?], cycle: Int) -> Bool {
  0 <= cycle < faults.size and faults[cycle] is not none
}

spec fn is_maximal(faults: [Fault?], run: Run) -> Bool {
  run.first <= run.last < faults.size
    and not breaks(faults, run.first - 1)
    and not breaks(faults, run.last + 1)
    and every cycle in run.first..run.last + 1 { breaks(faults, cycle) }
}

// No cycle of the run needs fewer signals than the witness, and no earlier one needs as few.
spec fn has_minimal_witness(group: Group, faults: [Fault?], run: Run) -> Bool {
  size = group.witness_size(run.fault)
  run.first <= run.witness <= run.last < faults.size
    and faults[run.witness] == some(run.fault)
    and every cycle in run.first..run.last + 1 {
      if faults[cycle] is some(other) {
        if cycle < run.witness {
          group.witness_size(other) > size
        } else {
          group.witness_size(other) >= size
        }
      }
    }
}

spec fn is_in_order(runs: [Run]) -> Bool {
  every j in 0..runs.size {
    every i in 0..j { runs[i].last < runs[j].first }
  }
}

spec fn covers(runs: [Run], cycle: Int) -> Bool {
  any run in runs { run.first <= cycle <= run.last }
}

pub spec fn is_report(group: Group, faults: [Fault?], runs: [Run]) -> Bool {
  is_in_order(runs)
    and (every run in runs {
      is_maximal(faults, run) and has_minimal_witness(group, faults, run)
    })
    and every cycle in 0..faults.size {
      if breaks(faults, cycle) { covers(runs, cycle) }
    }
}

// ## The report of a trace's rows

// A cycle's number is a Size.
pub const max_cycles = 1 << 56

// Whether the cycle breaks the group's rule, and has no excuse.
pub spec fn is_broken(group: Group, rows: [List<u8>], cycle: Int) -> Bool {
  0 <= cycle < rows.size
    and not is_excused(group.unless, rows, cycle)
    and not obeys(group, rows[cycle])
}

pub spec fn faults_of(group: Group, rows: [List<u8>]) -> [Fault?] {
  range_list(0, rows.size).map(cycle => {
    if is_broken(group, rows, cycle) { fault_of(group, rows[cycle]) } else { none }
  })
}

// The one right report for a group. The other modules' claims compare what they hold with this.
pub spec fn runs_of(group: Group, rows: [List<u8>]) -> [Run] {
  opaque

  if rows.size == 0 or rows.size > max_cycles { return [] }
  cycle = rows.size - 1
  before = runs_of(group, rows[..cycle])
  if is_excused(group.unless, rows, cycle) {
    before
  } else {
    with_row(before, group, cycle, rows[cycle])
  }
}

pub spec fn with_row(runs: [Run], group: Group, cycle: Size, row: [u8]) -> [Run] {
  if fault_of(group, row) is some(fault) { with_fault(runs, group, cycle, fault) } else { runs }
}

// ## Results
// Each of these is proved for its own sake, so it stays even if no other proof calls it.

// Adding cycles one at a time gives a right report.
pub proof fn runs_of_is_report(group: Group, rows: [List<u8>]) {
  require rows.size <= max_cycles
  claim is_report(group, faults_of(group, rows), runs_of(group, rows))

  if rows.size > 0 {
    cycle = rows.size - 1
    (faults, before) = (faults_of(group, rows[..cycle]), runs_of(group, rows[..cycle]))
    runs_of_is_report(group, rows[..cycle])

    // An excuse never reaches back, so the earlier cycles' faults stand.
    excuse.later_rows_excuse_nothing(group.unless, rows, cycle)
    prove faults_of(group, rows)[..cycle] == faults
    if is_broken(group, rows, cycle) and fault_of(group, rows[cycle]) is some(fault) {
      stays_right_if_broken(group, faults, before, cycle, fault)
    } else {
      // The prover can do without this, but it's the other half of the argument.
      stays_right_if_obeyed(group, faults, before)
    }
  }
}

// A trace has only one right report, so there's no room for its chunks to make a difference.
pub proof fn report_is_unique(group: Group, faults: [Fault?], one: [Run], other: [Run], run: Run) {
  require is_report(group, faults, one), is_report(group, faults, other), one.has(run)
  claim other.has(run)
}

// What an engineer who opens the waveform at a reported run will find. This is said of the bits
// themselves, so it doesn't rest on `fault_of` or `is_report` being the right definitions.
pub proof fn run_is_in_waveform(group: Group, rows: [List<u8>], run: Run) {
  require rows.size <= max_cycles, has_no_repeats(group.signals), runs_of(group, rows).has(run)
  claim run.first <= run.witness <= run.last < rows.size
  claim every cycle in run.first..run.last + 1 {
    not obeys(group, rows[cycle]) and not is_excused(group.unless, rows, cycle)
  }

  claim run.first == 0
    or obeys(group, rows[run.first - 1])
    or is_excused(group.unless, rows, run.first - 1)
  claim run.last + 1 == rows.size
    or obeys(group, rows[run.last + 1])
    or is_excused(group.unless, rows, run.last + 1)
  claim shows(group, rows[run.witness], run.fault)
  claim every cycle in run.first..run.last + 1 {
    every other: Fault {
      if shows(group, rows[cycle], other) {
        group.witness_size(run.fault) <= group.witness_size(other)
      }
    }
  }

  runs_of_is_report(group, rows)
}

// A broken cycle is never missed or reported twice, and a good or an excused one is never blamed.
pub proof fn cycle_is_reported_once(group: Group, rows: [List<u8>], cycle: Size) {
  require cycle < rows.size <= max_cycles

  spec runs = runs_of(group, rows)
  claim (obeys(group, rows[cycle]) or is_excused(group.unless, rows, cycle))
    == not covers(runs, cycle)
  claim every j in 0..runs.size {
    every i in 0..j { runs[i].last < runs[j].first }
  }

  runs_of_is_report(group, rows)
}

// ## Steps toward those results

proof fn stays_right_if_obeyed(group: Group, faults: [Fault?], runs: [Run]) {
  require is_report(group, faults, runs)
  claim is_report(group, faults + [none], runs)
}

proof fn stays_right_if_broken(
  group: Group,
  faults: [Fault?],
  runs: [Run],
  cycle: Size,
  fault: Fault,
) {
  require is_report(group, faults, runs), cycle == faults.size
  claim is_report(group, faults + [some(fault)], with_fault(runs, group, cycle, fault))
}

// ## Steps for a check that keeps only the end of a report

// Whether `kept` is the end of `all`, with its last run, and each run before that is in `saved`.
pub spec fn is_end_of(kept: [Run], all: [Run], saved: [Run]) -> Bool {
  min(1, all.size) <= kept.size <= all.size
    and kept == all[all.size - kept.size..]
    and every run in all[..all.size - kept.size] { saved.has(run) }
}

// A check that's resumed needs only the last run, so the earlier ones can be put away.
proof fn only_last_run_matters(group: Group, saved: [Run], kept: [Run], cycle: Size, fault: Fault) {
  require kept.size > 0
  claim with_fault(saved + kept, group, cycle, fault)
    == saved + with_fault(kept, group, cycle, fault)
}

pub proof fn row_keeps_end(group: Group, rows: [List<u8>], row: [u8], kept: [Run], saved: [Run]) {
  require rows.size < max_cycles, is_end_of(kept, runs_of(group, rows), saved)
  claim if is_excused(group.unless, rows + [row], rows.size) {
    is_end_of(kept, runs_of(group, rows + [row]), saved)
  } else {
    is_end_of(with_row(kept, group, rows.size, row), runs_of(group, rows + [row]), saved)
  }

  all = runs_of(group, rows)
  if fault_of(group, row) is some(fault) and kept.size > 0 {
    only_last_run_matters(group, all[..all.size - kept.size], kept, rows.size, fault)
  }
}

// ## Steps for saving a report

// Runs are saved by their first cycle, so a run that has grown takes the place of its older self.
pub proof fn firsts_are_distinct(group: Group, rows: [List<u8>], one: Run, other: Run) {
  require runs_of(group, rows).has(one), runs_of(group, rows).has(other), one.first == other.first
  claim one == other
}

pub proof fn firsts_rise(group: Group, rows: [List<u8>], i: Int, j: Int) {
  require 0 <= i < j < runs_of(group, rows).size

  about runs_of(group, rows)[i], runs_of(group, rows)[j]
  claim runs_of(group, rows)[i].first < runs_of(group, rows)[j].first

  if rows.size <= max_cycles { runs_of_is_report(group, rows) }
}

pub proof fn firsts_stay(group: Group, rows_before: [List<u8>], rows: [List<u8>]) {
  require rows_before.is_prefix_of(rows), rows.size <= max_cycles

  spec before = runs_of(group, rows_before)
  spec after = runs_of(group, rows)
  claim before.size <= after.size
    and every at in 0..before.size { before[at].first == after[at].first }

  if rows_before.size < rows.size { firsts_stay(group, rows_before, rows[..rows.size - 1]) }
}
