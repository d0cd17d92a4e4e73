// Shares the workers between the teams that have traces waiting. Each such team has a task that
// queues one turn at a time, however many traces it has and however long they are. The queue takes
// turns in the order that they came, so a team waits only if every worker is busy, and then for no
// more than one turn of each other team.
import error
import queue
import tasks
import server/work_queue
import ./trace { TraceKey }

const worker_count = 4
const retry_delay = 10s

// While there's work, this is how often to look for more. Looking after every save would cost too
// much when many teams are waiting.
const look_interval = 20ms

// The work that's waiting, and how to do it.
pub trait Backlog {
  waiting_teams(self) -> List<Text>

  waiting_in(self, team: Str) -> List<TraceKey>
    claim every key in result { key.0 == team }

  wait_for_work(self) fails error.Error  // Returns at once if any team is waiting.
  take_turn(self, key: TraceKey) fails error.Error
}

locked port Turns = work_queue.Queue<TraceKey, ()>

// The teams that have a task.
shared port Served = TeamSet { has, add, remove }

type TeamSet { teams: Set<Text> = Set() }

fn TeamSet.has(self, team: Text) -> Bool { @teams.has(team) }

// Returns false if the team was already there.
fn TeamSet.add(edit self, team: Text) -> Bool {
  claim result == not (old @teams).has(team)
  claim every each: Text { @teams.has(each) == (each == team or (old @teams).has(each)) }

  is_new = not @teams.has(team)
  @teams.add(team)
  is_new
}

fn TeamSet.remove(edit self, team: Text) {
  claim every each: Text {
    @teams.has(each) == (each != team and (old @teams).has(each))
  }

  _ = @teams.swap_remove(team)
}

// However a team's task ends, the team can get another.
unique type TeamTask { team: Text } cleanup Served.remove(team)

// Runs until it's canceled.
pub fn work_through(backlog: any Backlog) {
  // So `serve_team`'s claims cover every turn.
  claim never uses work_queue.call except [serve_team]
  claim never uses TeamSet.add except [serve_team]
  claim never uses TeamSet.remove except [serve_team]

  // This would queue a turn without waiting for it.
  claim never uses work_queue.add

  with Turns = work_queue.new(tasks.unlimited, reserve: 0), Served = TeamSet {} {
    _ = tasks.all(
      () => tasks.each_index(
        worker_count,
        _ => work_queue.worker(Turns, key => backlog.take_turn(key)),
      ),
      () => serve_teams(backlog),
    )
  }
}

fn serve_teams(backlog: any Backlog) {
  queue.Queue<Text>.new(1).feed_workers(
    max_tasks: tasks.unlimited,
    start => while tasks.sleep(look_interval) is :woke {
      backlog.wait_for_work()
      for team in backlog.waiting_teams() {
        if not Served.has(team) { _ = start(team) }
      }
    },
    team => serve_team(team, backlog),
  ) catch queue.Unfinished(_) {}  // The store still has whatever is left to do.
}

// A team has one turn at a time, however many traces it has, and however often this is called.
fn serve_team(team: Text, backlog: any Backlog) {
  // A turn is queued only by the task that holds its team's place in `Served`, and only once that
  // task has stopped waiting for its last one.
  claim before work_queue.call<TraceKey>(_, job, _) {
    job.0 == team
      and Served.add(team) returned true
      and Served.remove never called
      and has_no_turn_pending()
  }

  // It gives up its own place, once, and never another's.
  claim if succeeds {
    Served.remove.calls.size == (if Served.add(team) returned true { 1 } else { 0 })
      and every Served.remove(leaving) returned _ { leaving == team }
  }

  claim never uses work_queue.call except [try_turn]

  if Served.add(team) { TeamTask { team }.run(backlog) }
}

spec fn has_no_turn_pending() -> Bool {
  every call in try_turn.calls { call.result is not none }
}

// Gives each of the team's traces a turn, again and again until none is waiting.
fn TeamTask.run(self, backlog: any Backlog) {
  // A trace whose turn failed, as on a full disk, sits out until the time that's here.
  var resting = Map<TraceKey, MonotonicTime>()
  while not tasks.is_canceled() {
    waiting = backlog.waiting_in(@team)
    if waiting.is_empty() { return }

    now = Clock.monotonic()
    resting.retain((_, until) => until > now)
    ready = waiting.filter(key => not resting.has(key))
    if ready.is_empty() { _ = tasks.sleep(look_interval) }
    for key in ready {
      if not try_turn(key) { resting[key] = Clock.monotonic() + retry_delay }
    }
  }
}

fn try_turn(key: TraceKey) -> Bool {
  claim work_queue.call.calls.size == 1

  work_queue.call(Turns, key) catch e {
    if not tasks.is_canceled() {
      Log.line("the check of trace {key.1} will be tried again: {e}")
    }

    return false
  }

  true
}
