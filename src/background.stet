// Checks traces in the background, a turn at a time. Each turn saves its place along with what it
// found, so the store always says what's left to do, and a restart loses nothing but the queue.
import cores
import error
import tasks
import server/rules
import server/store
import server/work_queue
import ./core/rota { Rota, TraceKey }
import ./state { database }
import ./traces { Turn }

const worker_count = 4
const max_queued = 256
const retry_delay = 10s

locked port Turns = work_queue.Queue<TraceKey, ()>

pub fn run() {
  with Turns = work_queue.new(max_queued, reserve: 0) {
    _ = tasks.all(
      () => tasks.each_index(worker_count, _ => work_queue.worker(Turns, take_turn)),
      () => run_rounds(),
    )
  }
}

fn run_rounds() {
  // A trace whose turn failed, as on a full disk, sits out until the time that's here.
  var rota = Rota(), resting = Map<TraceKey, MonotonicTime>()
  while not tasks.is_canceled() {
    now = Clock.monotonic()
    resting.retain((_, until) => until > now)
    waiting = database.state().traces.waiting()
    round = rota.next_round(Set.of(waiting.filter(key => not resting.has(key))))
    if round.is_empty() {
      news = database.watch(state => state.traces.waiting() != waiting)
      _ = news.key.wait_until(if resting.is_empty() { forever } else { 1s }, () => news.is_due())
    }

    for at, succeeded in tasks.map(round, max_tasks: max_queued, key => try_turn(key)) {
      if not succeeded { resting[round[at]] = Clock.monotonic() + retry_delay }
    }
  }
}

fn try_turn(key: TraceKey) -> Bool {
  work_queue.call(Turns, key) catch e {
    if not tasks.is_canceled() {
      Log.line("the check of trace {key.1} will be tried again: {e}")
    }

    return false
  }

  true
}

fn take_turn(key: TraceKey) {
  match store.read_state(database.state(), state => state.traces.next_turn(key)) {
    some(turn) => check_next_slice(key, turn)
    none => sweep(key)
  }
}

fn sweep(key: TraceKey) {
  database.change(rules.no_caller(), (state, tx) => {
    tx.allow_when_full()
    state.traces.sweep(key)
  })
}

fn check_next_slice(key: TraceKey, turn: Turn) {
  checked = cores.compute(() => turn.check()) else fail error.unavailable("the check was canceled")

  database.change(rules.no_caller(), (state, _) => state.traces.save_turn(key, turn.from, checked))
}
