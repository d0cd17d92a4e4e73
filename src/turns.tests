// These tests run the real scheduler on made-up work, whose turns take simulated time.
import sim

// A trace that comes at the time `arrives`, and needs this many `turns`, each of which `takes` so
// long. Its first `failures` tries fail.
data Job { key: TraceKey, turns: Int, takes: Duration, arrives: Duration = 0s, failures: Int = 0 }

data Taken { key: TraceKey, began: Duration, ended: Duration }

type Ledger { jobs: List<Job>, start: MonotonicTime, taken: List<Taken> = [] }

shared port Work = Ledger { elapsed, waiting, job, record, is_done, history }

fn Ledger.elapsed(self, now: MonotonicTime) -> Duration { now - @start }

fn Ledger.waiting(self, at: Duration) -> List<TraceKey> {
  @jobs.filter(job => job.turns > 0 and job.arrives <= at).map(job => job.key)
}

fn Ledger.job(self, key: TraceKey) -> Job {
  @jobs.first_where(job => job.key == key) else panic("only a job's key gets a turn")
}

fn Ledger.record(edit self, turn: Taken) {
  @taken.push(turn)
  edit job = @jobs.first_where(each => each.key == turn.key) else panic("it had a turn")
  if job.failures > 0 { job.failures -= 1 } else { job.turns -= 1 }
}

fn Ledger.is_done(self) -> Bool { @jobs.all(job => job.turns == 0) }
fn Ledger.history(self) -> List<Taken> { @taken }

fn elapsed() -> Duration { Work.elapsed(Clock.monotonic()) }

type FakeBacklog {}

FakeBacklog is Backlog {
  fn waiting_teams(self) -> List<Text> { Set.of(Work.waiting(elapsed()).map(key => key.0)).keys() }

  fn waiting_in(self, team: Str) -> List<TraceKey> {
    Work.waiting(elapsed()).filter(key => key.0 == team)
  }

  fn wait_for_work(self) {
    while @waiting_teams().is_empty() and tasks.sleep(1ms) is :woke {}
  }

  fn take_turn(self, key: TraceKey) {
    (job, began) = (Work.job(key), elapsed())
    _ = tasks.sleep(job.takes)
    Work.record(Taken { key, began, ended: elapsed() })
    if job.failures > 0 { fail error.unavailable("the disk is full") }
  }
}

// Returns the turns in the order that they ended.
fn run_all(jobs: [Job]) -> List<Taken> {
  sim.set_max_delay(0ms)
  with Work = Ledger { jobs, start: Clock.monotonic() } {
    tasks.cancel_when(
      () => work_through(FakeBacklog {}),
      () => while not Work.is_done() and elapsed() < 10m { _ = tasks.sleep(100ms) },
    ) catch _ {}

    expect Work.is_done()
    Work.history()
  }
}

fn end_of(taken: [Taken], team: Str) -> Duration {
  taken.last_where(turn => turn.key.0 == team)?.ended else panic("the team had a turn")
}

test "a trace whose turn fails is tried again in about 10 seconds, and holds up no other" {
  broken: TraceKey = ("a", "broken")
  taken = run_all([
    Job { key: broken, turns: 1, takes: 1ms, failures: 2 },
    Job { key: ("a", "sound"), turns: 5, takes: 1ms },
    Job { key: ("a", "late"), turns: 5, takes: 1ms, arrives: 3s },
  ])

  tries = taken.filter(turn => turn.key == broken)
  expect tries.size == 3
  for at in 1..3 { expect 10s <= tries[at].began - tries[at - 1].ended <= 11s }
  expect taken.last_where(turn => turn.key != broken) is some(last) and last.ended < 3.1s
}

test "a team's short traces don't wait for another team's slow turns while a worker is free" {
  short = List.filled_by(300, at => Job { key: ("small", "{at}"), turns: 2, takes: 1ms })
  taken = run_all([Job { key: ("big", "trace"), turns: 1_000, takes: 20ms }] + short)
  expect end_of(taken, "small") < 1s
}

test "a team with many traces gets no more turns than a team with one" {
  many = List.filled_by(20, at => Job { key: ("many", "{at}"), turns: 10, takes: 10ms })
  ones = List.filled_by(7, at => Job { key: ("one {at}", "trace"), turns: 50, takes: 10ms })
  taken = run_all(many + ones)
  expect taken[..400].count(turn => turn.key.0 == "many") == 50
}

test "a stream of new traces doesn't starve the team's old one, nor a long one a new one" {
  stream =
    List.filled_by(200, at => Job { key: ("a", "{at}"), turns: 1, takes: 10ms, arrives: 10ms * at })

  long: TraceKey = ("a", "long")
  short: TraceKey = ("b", "short")
  taken = run_all(
    stream + [
      Job { key: long, turns: 5, takes: 10ms },
      Job { key: ("b", "long"), turns: 200, takes: 10ms },
      Job { key: short, turns: 2, takes: 10ms, arrives: 500ms },
    ]
  )

  for key in [long, short] {
    expect taken.last_where(turn => turn.key == key) is some(last) and last.ended < 600ms
  }
}

// ## Drawn teams

type Milliseconds = Int where 1 <= it <= 200
type TurnCount = Int where 1 <= it <= 6
type TurnCounts = List<TurnCount> where 1 <= it.size <= 4

data DrawnTeam { arrives: Milliseconds, turn_takes: Milliseconds, traces: TurnCounts }
type DrawnTeams = List<DrawnTeam> where 1 <= it.size <= 8

test "a team waits only if the workers are all busy, and then for one turn of each other team" (
  teams: DrawnTeams,
) {
  var jobs = List<Job>()
  for at, team in teams {
    (takes, arrives) = (Duration.from_ms(team.turn_takes), Duration.from_ms(team.arrives))
    for id, turns in team.traces {
      jobs.push(Job { key: ("{at}", "{id}"), turns, takes, arrives })
    }
  }

  taken = run_all(jobs)
  for at, team in teams {
    others = teams.sum(each => each.turn_takes) - team.turn_takes
    longest_wait = Duration.from_ms(if teams.size <= 4 { 0 } else { others })
    own = taken.filter(turn => turn.key.0 == "{at}")
    expect own.size == team.traces.sum(turns => turns)
    expect own[0].began <= Duration.from_ms(team.arrives) + 25ms + longest_wait

    // Its turns never overlap, which the quota of violations relies on.
    for next in 1..own.size {
      expect 0s <= own[next].began - own[next - 1].ended <= longest_wait
    }
  }
}
