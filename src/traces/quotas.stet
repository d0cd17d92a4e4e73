// How much one team's traces may take up together.
part of traces

const max_traces_per_team = 10_000
const max_violations_per_team = 50_000_000
const max_waiting_bytes_per_team = 1 << 30

// Adds up an amount over the team's traces, for a quota.
fn Traces.team_total(self, team: Str, amount: fn(Trace) -> Int) -> Int {
  var total = 0
  for row in @traces.all().under(team) { total += amount(row.value()) }
  total
}
