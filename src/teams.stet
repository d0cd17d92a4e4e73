// Verification teams.
import error
import server/saved_state { Tx }
import server/store

const max_teams_per_founder = 100

pub type TeamName = Text
  where not it.is_blank() and it.char_count() <= 100, "must have 1 to 100 characters"

data Team { name: TeamName, founder: Text }
data TeamIndexes { founder: store.Index<Text> }

TeamIndexes is store.Indexes<Text, Team> {
  fn add_keys(edit self, _id: Text, team: Team) { @founder.add(team.founder) }
}

pub type Teams { teams: store.Table<Text, Team, store.InMemory, TeamIndexes> = store.Table() }
pub Teams is store.Tables

pub fn Teams.new() -> Teams { Teams {} }

// Adds a team for the caller, and returns its id.
pub fn Teams.add(edit self, edit tx: Tx, name: TeamName) -> Text {
  if @teams.count_by(it => it.founder, tx.user_id) >= max_teams_per_founder {
    fail error.conflict("You can create {max_teams_per_founder} teams.", code: "too_many_teams")
  }

  id = tx.new_id()
  @teams.insert(id, Team { name, founder: tx.user_id })
  id
}
