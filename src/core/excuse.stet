// The conditions that excuse a group from its rule, such as a reset.

pub type Level = high | low

pub type Settle = Int where 0 <= it <= 1_000_000, "must be 0 to 1,000,000"

// `signal` is a position in a cycle's row.
pub data Condition { signal: Size, level: Level, settle: Settle }

pub spec fn Condition.is_met(self, row: [u8]) -> Bool {
  row.get(@signal) == some(if @level is :high { '1' } else { '0' })
}

// The rule itself: a condition excuses each cycle on which it's met, and the `settle` cycles after.
pub spec fn is_excused(conditions: [Condition], rows: [List<u8>], cycle: Int) -> Bool {
  opaque

  any condition in conditions {
    any at in 0..rows.size {
      condition.is_met(rows[at]) and at <= cycle <= at + condition.settle
    }
  }
}

// All that a check has to remember is `until`, the first cycle that's past every excuse so far.
// This returns what that is once `cycle` has been seen.
pub fn extend(until: Size, conditions: [Condition], cycle: Size, row: [u8]) -> Size {
  claim result == extended(until, conditions, cycle, row)

  var latest = until
  for condition in conditions {
    is_met = row[condition.signal] == if condition.level is :high { '1' } else { '0' }
    if is_met { latest = max(latest, cycle + condition.settle + 1) }
  }

  latest
}

// ## Why that one number is enough

// What `extend` does, for claims.
pub spec fn extended(until: Int, conditions: [Condition], cycle: Int, row: [u8]) -> Int {
  last = conditions.last() else return until
  before = extended(until, conditions[..conditions.size - 1], cycle, row)
  if last.is_met(row) { max(before, cycle + last.settle + 1) } else { before }
}

pub spec fn until_after(conditions: [Condition], rows: [List<u8>]) -> Int {
  opaque

  row = rows.last() else return 0
  cycle = rows.size - 1
  extended(until_after(conditions, rows[..cycle]), conditions, cycle, row)
}

proof fn what_extending_adds(
  until: Int,
  conditions: [Condition],
  cycle: Int,
  row: [u8],
  later: Int,
) {
  claim (later < extended(until, conditions, cycle, row))
    == (later < until
      or any each in conditions { each.is_met(row) and later <= cycle + each.settle })

  if conditions.size > 0 {
    what_extending_adds(until, conditions[..conditions.size - 1], cycle, row, later)
  }
}

pub proof fn until_is_enough(conditions: [Condition], rows: [List<u8>], cycle: Int) {
  require cycle >= 0, cycle >= rows.size - 1
  claim is_excused(conditions, rows, cycle) == (cycle < until_after(conditions, rows))

  if rows.last() is some(row) {
    before = rows[..rows.size - 1]
    until_is_enough(conditions, before, cycle)
    what_extending_adds(until_after(conditions, before), conditions, before.size, row, cycle)
  }
}

pub proof fn later_rows_excuse_nothing(conditions: [Condition], rows: [List<u8>], size: Int) {
  require 0 <= size <= rows.size
  claim every cycle in 0..size {
    is_excused(conditions, rows, cycle) == is_excused(conditions, rows[..size], cycle)
  }
}
