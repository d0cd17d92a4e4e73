// The conditions that excuse a group from its rule, such as a reset.

pub type Level = high | low

pub type Settle = Int where 0 <= it <= 1_000_000, "must be 0 to 1,000,000"

// `signal` is a position in a cycle's row.
pub data Condition { signal: Size, level: Level, settle: Settle }

pub spec fn Condition.is_met(self, row: [u8]) -> Bool {
  row.get(@signal) == some(if @level is :high { '1' } else { '0' })
}

// The rule itself, in the ticket's words.
pub spec fn is_excused(conditions: [Condition], rows: [List<u8>], cycle: Int) -> Bool {
  any condition in conditions {
    any at in 0..rows.size {
      condition.is_met(rows[at]) and at <= cycle <= at + condition.settle
    }
  }
}

// All that a check has to remember is `until`, the first cycle that's past every excuse so far.
// This returns what that is once `cycle` has been seen.
pub fn extend(until: Size, conditions: [Condition], cycle: Size, row: [u8]) -> Size {
  var latest = until
  for condition in conditions {
    is_met = row[condition.signal] == if condition.level is :high { '1' } else { '0' }
    if is_met { latest = max(latest, cycle + condition.settle + 1) }
  }

  latest
}
