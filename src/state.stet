// The stored data. Each part keeps its tables private, and has its own rules about them.
import server/saved_state { Tx }
import server/store
import ./teams { Teams }
import ./traces { Traces }

pub type State { pub teams: Teams = Teams.new(), pub traces: Traces = Traces.new() }
pub State is store.Tables

pub const database = saved_state.Database<State>.new()

pub State is saved_state.Stored {
  keeps_members = true

  fn rules(before: State, after: State, edit tx: Tx) {
    State { teams, traces } = after  // A new part won't compile until it's listed here.
    teams.check_rules(before.teams, edit tx)
    traces.check_rules(before.traces, edit tx)
    traces.check_access(before.traces, before.teams, edit tx)

    // `Traces.open` relies on this, which is proved and never runs. Having such a line here also
    // passes the parts' own on to each change. Without one, they'd have to hold of any two states.
    if not tx.skips_proof {
      proved require if before.traces.has_no_stray_rows() { traces.has_no_stray_rows() }
    }
  }
}
