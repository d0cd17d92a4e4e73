// Decides whose turn it is. Work goes in rounds, and each team has one turn in a round, however
// many traces it has waiting and however long they are. A team's own traces share its turns.

// A team's id and a trace's.
pub type TraceKey = (Text, Text)

// The traces that have waited longest are first.
pub type Rota { line: Set<TraceKey> = Set() }

pub fn Rota.new() -> Rota { Rota {} }

// Returns the traces that get a turn now, out of those that are `ready` for one.
pub fn Rota.next_round(edit self, ready: Set<TraceKey>) -> List<TraceKey> {
  claim every key in ready { result.count(each => each.0 == key.0) == 1 }
  claim every key in result { ready.has(key) }

  @line.retain(key => ready.has(key))
  @line.add_all(ready)
  round = first_of_each_team(@line.keys())

  // Those that have had a turn go to the back.
  served = Set.of(round)
  @line.retain(key => not served.has(key))
  @line.extend(round)
  round
}

fn first_of_each_team(keys: [TraceKey]) -> List<TraceKey> {
  claim every key in keys { result.count(each => each.0 == key.0) == 1 }
  claim every key in result { keys.has(key) }

  var teams = Set<Text>(), firsts = List<TraceKey>()
  for at, key in keys {
    invariant every team: Text {
      firsts.count(each => each.0 == team) == if teams.has(team) { 1 } else { 0 }
    }

    invariant every done in keys[..at] { teams.has(done.0) }

    if teams.has(key.0) { continue }
    teams.add(key.0)
    firsts.push(key)
  }

  firsts
}
