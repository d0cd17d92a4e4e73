// Joins one group's breaking cycles into maximal runs, each with its minimal witness.
import ./group { Fault, Group }

// The cycles from `first` to `last`, inclusive, all break the rule. `fault` is how the cycle
// `witness` does.
pub data Run { first: Size, last: Size, witness: Size, fault: Fault }

// Adds a breaking cycle, which comes after all those in `runs`. The last run is simply extended, so
// the list is right after every cycle, and the end of a chunk or of the trace needs no handling.
pub fn add_fault(edit runs: List<Run>, group: Group, cycle: Size, fault: Fault) {
  claim runs == with_fault(old runs, group, cycle, fault)

  if edit runs.last() is some(run) and run.last + 1 == cycle {
    run.last = cycle
    if group.witness_size(fault) < group.witness_size(run.fault) {
      run.witness = cycle
      run.fault = fault
    }
  } else {
    runs.push(Run { first: cycle, last: cycle, witness: cycle, fault })
  }
}

// What `add_fault` does, for claims.
pub spec fn with_fault(runs: [Run], group: Group, cycle: Size, fault: Fault) -> [Run] {
  fresh = Run { first: cycle, last: cycle, witness: cycle, fault }
  run = runs.last() else return [fresh]
  if run.last + 1 != cycle { return runs + [fresh] }

  is_smaller = group.witness_size(fault) < group.witness_size(run.fault)
  longer = if is_smaller { Run { ..fresh, first: run.first } } else { Run { ..run, last: cycle } }
  runs[..runs.size - 1] + [longer]
}

// ## What a right report is
// `faults` has an item for each cycle of the trace, which is none if that cycle obeys the rule.

spec fn breaks(faults: [Fault?], cycle: Int) -> Bool {
  0 <= cycle < faults.size and faults[cycle] is not none
}

spec fn is_maximal(faults: [Fault?], run: Run) -> Bool {
  run.first <= run.last < faults.size
    and not breaks(faults, run.first - 1)
    and not breaks(faults, run.last + 1)
    and every cycle in run.first..run.last + 1 { breaks(faults, cycle) }
}

// No cycle of the run needs fewer signals than the witness, and no earlier one needs as few.
spec fn has_minimal_witness(group: Group, faults: [Fault?], run: Run) -> Bool {
  size = group.witness_size(run.fault)
  run.first <= run.witness <= run.last < faults.size
    and faults[run.witness] == some(run.fault)
    and every cycle in run.first..run.last + 1 {
      if faults[cycle] is some(other) {
        if cycle < run.witness {
          group.witness_size(other) > size
        } else {
          group.witness_size(other) >= size
        }
      }
    }
}

spec fn is_in_order(runs: [Run]) -> Bool {
  every j in 0..runs.size {
    every i in 0..j { runs[i].last < runs[j].first }
  }
}

spec fn covers(runs: [Run], cycle: Int) -> Bool {
  any run in runs { run.first <= cycle <= run.last }
}

pub spec fn is_report(group: Group, faults: [Fault?], runs: [Run]) -> Bool {
  is_in_order(runs)
    and (every run in runs {
      is_maximal(faults, run) and has_minimal_witness(group, faults, run)
    })
    and every cycle in 0..faults.size {
      if breaks(faults, cycle) { covers(runs, cycle) }
    }
}

// ## Why adding cycles one at a time gives it

pub proof fn starts_right(group: Group) { claim is_report(group, [], []) }

pub proof fn stays_right_if_obeyed(group: Group, faults: [Fault?], runs: [Run]) {
  require is_report(group, faults, runs)
  claim is_report(group, faults + [none], runs)
}

pub proof fn stays_right_if_broken(
  group: Group,
  faults: [Fault?],
  runs: [Run],
  cycle: Size,
  fault: Fault,
) {
  require is_report(group, faults, runs), cycle == faults.size
  claim is_report(group, faults + [some(fault)], with_fault(runs, group, cycle, fault))
}

// A check that's resumed needs only the last run, so the earlier ones can be put away.
pub proof fn only_last_run_matters(
  group: Group,
  saved: [Run],
  kept: [Run],
  cycle: Size,
  fault: Fault,
) {
  require kept.size > 0
  claim with_fault(saved + kept, group, cycle, fault)
    == saved + with_fault(kept, group, cycle, fault)
}

// A trace has only one right report, so there's no room for its chunks to make a difference.
pub proof fn report_is_unique(group: Group, faults: [Fault?], one: [Run], other: [Run], run: Run) {
  require is_report(group, faults, one), is_report(group, faults, other), one.has(run)
  claim other.has(run)
}

// No breaking cycle is missed or reported twice, and no good cycle is blamed.
pub proof fn blames_each_cycle_once(group: Group, faults: [Fault?], runs: [Run], cycle: Size) {
  require is_report(group, faults, runs), cycle < faults.size
  claim (faults[cycle] is not none) == runs.any(run => run.first <= cycle <= run.last)
  claim every i in 0..runs.size {
    every j in 0..runs.size {
      if runs[i].first <= cycle <= runs[i].last and runs[j].first <= cycle <= runs[j].last {
        i == j
      }
    }
  }
}
