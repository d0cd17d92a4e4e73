// Shares the workers between the teams that have traces waiting.
import error
import tasks
import server/work_queue
import ./core/rota { Rota, TraceKey }

const worker_count = 4
const max_queued = 256
const retry_delay = 10s

// The work that's waiting, and how to do it.
pub trait Backlog {
  waiting(self) -> List<TraceKey>
  wait_for_change(self, known: [TraceKey], timeout: Duration) fails error.Error
  take_turn(self, key: TraceKey) fails error.Error
}

locked port Turns = work_queue.Queue<TraceKey, ()>

// Runs until it's canceled.
pub fn work_through(backlog: any Backlog) {
  with Turns = work_queue.new(max_queued, reserve: 0) {
    _ = tasks.all(
      () => tasks.each_index(
        worker_count,
        _ => work_queue.worker(Turns, key => backlog.take_turn(key)),
      ),
      () => run_rounds(backlog),
    )
  }
}

fn run_rounds(backlog: any Backlog) {
  // A trace whose turn failed, as on a full disk, sits out until the time that's here.
  var rota = Rota(), resting = Map<TraceKey, MonotonicTime>()
  while not tasks.is_canceled() {
    now = Clock.monotonic()
    resting.retain((_, until) => until > now)
    waiting = backlog.waiting()
    round = rota.next_round(Set.of(waiting.filter(key => not resting.has(key))))
    if round.is_empty() {
      backlog.wait_for_change(waiting, if resting.is_empty() { forever } else { 1s })
    }

    for at, succeeded in tasks.map(round, max_tasks: max_queued, key => try_turn(key)) {
      if not succeeded { resting[round[at]] = Clock.monotonic() + retry_delay }
    }
  }
}

fn try_turn(key: TraceKey) -> Bool {
  work_queue.call(Turns, key) catch e {
    if not tasks.is_canceled() {
      Log.line("the check of trace {key.1} will be tried again: {e}")
    }

    return false
  }

  true
}
