// What a rig says about a trace: its signals, the groups to check, and when to excuse them.
import json { Json }
import ./excuse { Condition, Level, Settle }
import ./group { Group, Rule }

const max_signals = 10_000
pub const max_groups = 1_000
const max_conditions = 8

pub type Name = Text
  where not it.is_blank() and it.char_count() <= 200, "must have 1 to 200 characters"

// A spreadsheet lists a witness's signals with spaces between them.
pub type SignalName = Text
  where 1 <= it.size <= 200 and it.bytes.all(byte => byte is '!'..='~'),
    "must have 1 to 200 printable ASCII characters, and no spaces"

pub type SignalNames = List<SignalName>
  where 1 <= it.size <= max_signals, "must have 1 to 10,000 signals"

pub data NamedCondition { signal: SignalName, level: Level, settle: Settle = 0 }
pub NamedCondition is Json { level as "is" }

pub type NamedConditions = List<NamedCondition>
  where it.size <= max_conditions, "must have at most 8 conditions"

pub data NamedGroup is Json {
  name: Name,
  rule: Rule,
  signals: SignalNames,
  unless: NamedConditions = [],
}

pub type NamedGroups = List<NamedGroup>
  where 1 <= it.size <= max_groups, "must have 1 to 1,000 groups"

// A group's signals are positions in `signals`, which is also the order of a cycle's bits.
pub data Layout { signals: List<Text>, groups: List<Group> }

pub spec fn Layout.has_no_conditions(self) -> Bool {
  every each in @groups { each.unless.size == 0 }
}

// A list whose members name some of the trace's signals. The number is a group's position.
pub type Listing = group_signals(Int) | group_conditions(Int) | trace_conditions

// The numbers are positions in the lists that were given.
pub type Mistake =
  | repeated_signal(Int)
  | repeated_group(Int)
  | unknown_member(listing: Listing, member: Int)
  | repeated_member(listing: Listing, member: Int)

// Whether no name is listed twice, and each list has only signals that the trace has.
spec fn is_consistent(
  signals: [SignalName],
  named_groups: [NamedGroup],
  unless: [NamedCondition],
) -> Bool {
  are_distinct(signals)
    and are_usable(unless, signals)
    and (every j in 0..named_groups.size {
      every i in 0..j { named_groups[i].name != named_groups[j].name }
    })
    and every named in named_groups {
      are_members(named.signals, signals) and are_usable(named.unless, signals)
    }
}

spec fn are_usable(conditions: [NamedCondition], signals: [SignalName]) -> Bool {
  are_members(conditions.map(each => each.signal), signals)
}

spec fn are_distinct(names: [SignalName]) -> Bool {
  every j in 0..names.size {
    every i in 0..j { names[i] != names[j] }
  }
}

spec fn are_members(names: [SignalName], signals: [SignalName]) -> Bool {
  are_distinct(names) and every name in names { signals.has(name) }
}

// Whether `members` are the positions of `names` among `signals`, in the same order.
spec fn points_to(members: [Size], names: [SignalName], signals: [SignalName]) -> Bool {
  members.size == names.size and every at in 0..members.size {
    members[at] < signals.size and signals[members[at]] == names[at]
  }
}

// Whether `conditions` say what `named` do, in the same order.
spec fn mean(conditions: [Condition], named: [NamedCondition], signals: [Text]) -> Bool {
  conditions.size == named.size and every at in 0..named.size {
    conditions[at].signal < signals.size
      and signals[conditions[at].signal] == named[at].signal
      and (conditions[at].level, conditions[at].settle) == (named[at].level, named[at].settle)
  }
}

spec fn is_resolved(
  resolved: Group,
  named: NamedGroup,
  signals: [SignalName],
  unless: [NamedCondition],
) -> Bool {
  resolved.name == named.name
    and resolved.rule == named.rule
    and points_to(resolved.signals, named.signals, signals)
    and mean(resolved.unless, unless + named.unless, signals)
}

// `unless` applies to every group, besides the group's own.
pub fn Layout.new(
  signals: SignalNames,
  named_groups: NamedGroups,
  unless: NamedConditions = [],
) -> Layout {
  claim succeeds == is_consistent(signals, named_groups, unless)

  // The signals and the groups are those that the rig named, in its order.
  claim if succeeds {
    result.signals.size == signals.size
      and every at in 0..signals.size { result.signals[at] == signals[at] }
  }

  claim if succeeds {
    result.groups.size == named_groups.size and every at in 0..named_groups.size {
      is_resolved(result.groups[at], named_groups[at], signals, unless)
    }
  }

  // A signal that was listed twice would be reported as high together with itself.
  claim if succeeds {
    every each in result.groups { group.has_no_repeats(each.signals) }
  }

  var positions = Map<Text, Size>()
  for position, name in signals {
    invariant are_distinct(signals[..position]) and is_index(positions, signals[..position])

    if positions.has(name) { fail Mistake.repeated_signal(position) }
    positions[name] = position
  }

  shared = find_conditions(positions, unless, :trace_conditions, proof_only(signals))
  var names = Set<Text>(), groups = List<Group>()
  for at, named in named_groups {
    invariant is_consistent(signals, named_groups[..at], unless) and groups.size == at
    invariant every name: Text {
      names.has(name) == any i in 0..at { named_groups[i].name == name }
    }

    if names.has(named.name) { fail Mistake.repeated_group(at) }
    names.add(named.name)
    members = find_members(positions, named.signals, :group_signals(at), proof_only(signals))
    own = find_conditions(positions, named.unless, :group_conditions(at), proof_only(signals))
    groups.push(Group {
      name: named.name,
      rule: named.rule,
      signals: members,
      unless: shared + own,
    })
  }

  Layout { signals: signals.map(name => Text(name)), groups }
}

spec fn is_index(positions: Map<Text, Size>, signals: [SignalName]) -> Bool {
  (every name, position in positions { position < signals.size and signals[position] == name })
    and every name in signals { positions.has(name) }
}

fn find_members(
  positions: Map<Text, Size>,
  names: [SignalName],
  listing: Listing,
  signals: ProofOnly<List<SignalName>>,
) -> List<Size> {
  proved require is_index(positions, signals)
  claim succeeds == are_members(names, signals)
  claim if succeeds {
    points_to(result, names, signals) and group.has_no_repeats(result)
  }

  var members = List<Size>(), seen = Set<Size>()
  for at, name in names {
    invariant group.has_no_repeats(members) and every member in members { seen.has(member) }
    invariant every member in seen { members.has(member) }
    invariant every i in 0..at { positions.get(names[i]) == some(members[i]) }

    position = positions.get(name) else fail Mistake.unknown_member(listing, at)
    if seen.has(position) { fail Mistake.repeated_member(listing, at) }
    seen.add(position)
    members.push(position)
  }

  members
}

fn find_conditions(
  positions: Map<Text, Size>,
  named: [NamedCondition],
  listing: Listing,
  signals: ProofOnly<List<SignalName>>,
) -> List<Condition> {
  proved require is_index(positions, signals)
  claim succeeds == are_usable(named, signals)
  claim if succeeds { mean(result, named, signals) }

  members = find_members(positions, named.map(each => each.signal), listing, signals)
  List.filled_by(named.size, at => Condition {
    signal: members[at],
    level: named[at].level,
    settle: named[at].settle,
  })
}
