// Verification teams, and the engineers in each.
import error
import server/http { SignedIn }
import server/saved_state { Tx }
import server/store
import ./access { Engineer }

const max_teams_per_founder = 100
const max_engineers_per_team = 1_000

pub type TeamName = Text
  where not it.is_blank() and it.char_count() <= 100, "must have 1 to 100 characters"

data Team { name: TeamName, founder: Text }
data TeamIndexes { founder: store.Index<Text> }

TeamIndexes is store.Indexes<Text, Team> {
  fn add_keys(edit self, _id: Text, team: Team) { @founder.add(team.founder) }
}

// An engineer's place in a team. Its key is the team's id and the engineer's.
data Seat { added_at: Moment }
data SeatIndexes { engineer: store.Index<Text> }

SeatIndexes is store.Indexes<(Text, Text), Seat> {
  fn add_keys(edit self, key: (Text, Text), _seat: Seat) { @engineer.add(key.1) }
}

pub type Teams {
  teams: store.Table<Text, Team, store.InMemory, TeamIndexes> = store.Table(),
  seats: store.Table<(Text, Text), Seat, store.InMemory, SeatIndexes> = store.Table(),
}

pub Teams is store.Tables

pub fn Teams.new() -> Teams { Teams {} }

pub fn Teams.check_rules(self, before: Teams, edit tx: Tx) {
  only_insiders = @seats.all_changes(before.seats, ((team, _), _, _) => {
    before.has_engineer(team, tx.user_id) or not before.teams.has(team)
  })

  kept_insiders = tx.keeps_rule("only a team's engineers change who is in it", only_insiders)
  proved require kept_insiders

  // The rule above would take a removed team for a new one, and let anyone in to its traces.
  none_removed = @teams.all_changes(before.teams, (_, _, later) => later is not none)
  kept_teams = tx.keeps_rule("a team is never removed", none_removed)
  proved require kept_teams

  // Its rigs could go on uploading, and nobody could stop them.
  never_empty = @seats.all_changes(before.seats, ((team, _), _, _) => @seats.count_under(team) > 0)
  tx.guard_rule("a team has an engineer", never_empty, message: "A team needs an engineer.")
}

pub fn Teams.has_engineer(self, team: Str, engineer_id: Str) -> Bool {
  // The checks and the rules both call this, so only this claim would notice a mistake in it.
  claim result == (@seats.row((team, engineer_id)) is not none)

  @seats.has((team, engineer_id))
}

// Adds a team with the caller in it, and returns its id.
pub fn Teams.add(edit self, edit tx: Tx, name: TeamName) -> Text {
  if @teams.count_by(it => it.founder, tx.user_id) >= max_teams_per_founder {
    fail error.conflict("You can create {max_teams_per_founder} teams.", code: "too_many_teams")
  }

  id = tx.new_id()
  @teams.insert(id, Team { name, founder: tx.user_id })
  @seats.insert((id, tx.user_id), Seat { added_at: tx.now })
  id
}

// The id and the name of each team that the caller is in.
pub fn Teams.joined_by(self, caller: SignedIn<Text>) -> List<(Text, Text)> {
  @seats.all_with_key(it => it.engineer, caller.id).keys().map(((id, _)) => {
    team = @teams.get(id) else panic("a team is never removed")
    (id, Text(team.name))
  })
}

pub fn Teams.engineer_ids(self, by: Engineer) -> List<Text> {
  @seats.all().under(by.team).keys().map(((_, id)) => id)
}

pub fn Teams.add_engineer(edit self, by: Engineer, id: Str, now: Moment) {
  if @has_engineer(by.team, id) { fail error.conflict("They're in the team.", code: "in_team") }
  if @seats.count_under(by.team) >= max_engineers_per_team {
    fail error.conflict("A team can have {max_engineers_per_team} engineers.", code: "team_full")
  }

  @seats.insert((by.team, id), Seat { added_at: now })
}

pub fn Teams.remove_engineer(edit self, by: Engineer, id: Str) {
  if not @has_engineer(by.team, id) { fail error.not_found() }
  @seats.remove((by.team, id))
}
