// Checks traces in the background, a turn at a time. Each turn saves its place along with what it
// found, so the store always says what's left to do, and a restart loses nothing but the queue.
import cores
import error
import server/rules
import server/store
import ./state { database }
import ./trace { TraceKey }
import ./traces { Turn }
import ./turns { Backlog }

pub fn run() { turns.work_through(StoredTraces {}) }

type StoredTraces {}

StoredTraces is Backlog {
  fn waiting_teams(self) -> List<Text> { database.state().traces.waiting_teams() }
  fn waiting_in(self, team: Str) -> List<TraceKey> { database.state().traces.waiting_in(team) }

  fn wait_for_work(self) {
    news = database.watch(state => not state.traces.waiting_teams().is_empty())
    _ = news.key.wait_until(() => news.is_due())
  }

  fn take_turn(self, key: TraceKey) {
    match store.read_state(database.state(), state => state.traces.next_turn(key)) {
      some(turn) => check_next_slice(key, turn)
      none => sweep(key)
    }
  }
}

fn sweep(key: TraceKey) {
  database.change(rules.no_caller(), (state, tx) => {
    tx.allow_when_full()
    state.traces.sweep(key)
  })
}

fn check_next_slice(key: TraceKey, turn: Turn) {
  checked = cores.compute(() => turn.check()) else fail error.unavailable("the check was canceled")

  database.change(rules.no_caller(), (state, _) => state.traces.save_turn(key, turn.from, checked))
}
