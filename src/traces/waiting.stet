// Finds the traces that need a turn, to be checked or to be swept.
part of traces

// The team's traces that need a turn.
pub fn Traces.waiting_in(self, team: Str) -> List<TraceKey> {
  claim every key: TraceKey { result.has(key) == (key.0 == team and @is_waiting(key)) }

  @traces.all_with_key(it => it.waiting, team).keys()
}

// The teams that have such a trace. It reads one row of each, so a long backlog costs no more.
pub fn Traces.waiting_teams(self) -> List<Text> {
  claim every key: TraceKey {
    if @is_waiting(key) { result.has(key.0) }
  }

  var teams = List<Text>()
  while @first_waiting_team(after: teams.last()) is some(team) {
    invariant every key: TraceKey {
      if @is_waiting(key) and teams.last() is some(last) and key.0 <= last { teams.has(key.0) }
    }

    teams.push(team)
  }

  teams
}

fn Traces.first_waiting_team(self, after: Text?) -> Text? {
  claim every key: TraceKey {
    if @is_waiting(key) and not (after is some(last) and key.0 <= last) {
      result is some(team) and team <= key.0
    }
  }

  @traces.all_by(it => it.waiting).after(after).limit(1).keys().first()?.0
}
