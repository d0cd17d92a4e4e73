// What a rig says about a trace: its signals, and the groups to check.
import json { Json }
import ./group { Group, Rule }

const max_signals = 10_000
const max_groups = 1_000

pub type Name = Text
  where not it.is_blank() and it.char_count() <= 200, "must have 1 to 200 characters"

// A spreadsheet lists a witness's signals with spaces between them.
pub type SignalName = Text
  where 1 <= it.size <= 200 and it.bytes.all(byte => byte is '!'..='~'),
    "must have 1 to 200 printable ASCII characters, and no spaces"

pub type SignalNames = List<SignalName>
  where 1 <= it.size <= max_signals, "must have 1 to 10,000 signals"

pub data NamedGroup is Json { name: Name, rule: Rule, signals: SignalNames }

pub type NamedGroups = List<NamedGroup>
  where 1 <= it.size <= max_groups, "must have 1 to 1,000 groups"

// A group's signals are positions in `signals`, which is also the order of a cycle's bits.
pub data Layout { signals: List<Text>, groups: List<Group> }

// The numbers are positions in the lists that were given.
pub type Mistake =
  | repeated_signal(Int)
  | repeated_group(Int)
  | unknown_member(group: Int, member: Int)
  | repeated_member(group: Int, member: Int)

pub fn Layout.new(signals: SignalNames, named_groups: NamedGroups) -> Layout {
  // A signal that was listed twice would be reported as high together with itself.
  claim if succeeds {
    every each in result.groups { group.has_no_repeats(each.signals) }
  }

  var positions = Map<Text, Size>()
  for position, name in signals {
    if positions.has(name) { fail Mistake.repeated_signal(position) }
    positions[name] = position
  }

  var names = Set<Text>(), groups = List<Group>()
  for at, named in named_groups {
    if names.has(named.name) { fail Mistake.repeated_group(at) }
    names.add(named.name)
    members = find_members(positions, named.signals, at)
    groups.push(Group { name: named.name, rule: named.rule, signals: members })
  }

  Layout { signals: signals.map(name => Text(name)), groups }
}

fn find_members(positions: Map<Text, Size>, names: [SignalName], group_at: Int) -> List<Size> {
  claim if succeeds { group.has_no_repeats(result) }

  var members = List<Size>(), seen = Set<Size>()
  for at, name in names {
    invariant group.has_no_repeats(members) and every member in members { seen.has(member) }

    position = positions.get(name) else fail Mistake.unknown_member(group_at, at)
    if seen.has(position) { fail Mistake.repeated_member(group_at, at) }
    seen.add(position)
    members.push(position)
  }

  members
}
