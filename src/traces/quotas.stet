// How much one team's traces may take up together.
part of traces

const max_traces_per_team = 10_000
const max_violations_per_team = 50_000_000
const max_waiting_bytes_per_team = 1 << 30

// Adds up an amount over the team's traces, for a quota.
fn Traces.team_total(self, team: Str, amount: fn(Trace) -> Int) -> Int {
  var total = 0
  for row in @traces.all().under(team) { total += amount(row.value()) }
  total
}

fn Traces.require_room_for_trace(self, team: Str) {
  if @traces.count_under(team) < max_traces_per_team { return }

  // A deleted trace holds its place until it's swept, or a team could pile them up in memory.
  if @waiting_in(team).any(key => @traces.get(key)?.is_deleted == true) {
    fail error.new(429, "A deleted trace is being removed. Try again later.", code: "busy")
  }

  fail error.conflict("A team can keep {max_traces_per_team} traces.", code: "too_many_traces")
}

// How many violations the team has room for in the whole of this trace. A team has one turn at a
// time, so nothing else can take that room before the turn is saved.
fn Traces.room_for_violations(self, team: Str, of: Trace, violation_quota: Int) -> Int {
  unused = violation_quota - @team_total(team, row => row.violations_kept())
  of.violations + unused
}

fn Traces.require_room_for_chunk(self, team: Str, of: Trace, size: Size, byte_quota: Int) {
  room = byte_quota - @team_total(team, row => row.bytes_waiting())
  if not of.may_take(size, room, byte_quota) {
    fail error.new(429, "The team's checks are behind. Send it again later.", code: "backlog_full")
  }
}

// A long upload never takes the room that a short one needs. Here `short` will have sent up to
// 64 MiB with its next chunk, and no more than `long` already has, and its check has caught up.
pub proof fn leaves_room_for_short(long: Trace, taken: Size, short: Trace, next: Size, room: Int) {
  require short.bytes_received + next <= min(long.bytes_received, 64 << 20)
  require short.bytes_checked == short.bytes_received

  // The sizes are spelled out on purpose, as README.md gives them, so that a mistake in a constant
  // fails the proof.
  claim max_waiting_bytes_per_team == 1 << 30
  claim if long.may_take(taken, room, 1 << 30) { short.may_take(next, room - taken, 1 << 30) }
}
