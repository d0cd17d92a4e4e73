// The routes by which a team gives each of its rigs a key. A rig is its key, and has no other row.
import json { Json }
import server/account
import server/api_keys
import server/http { Created, Reply, Request, Response, SignedIn }
import server/members
import server/verbs { Verbs }
import ../access
import ../core/layout { Name }
import ../state { database }

const max_rigs_per_team = 1_000

pub fn add_routes(edit router: http.Router<Text>) {
  router.with(members.slow, group => group.write("POST /teams/:team/rigs", create))
  router.read("GET /teams/:team/rigs", list)
  router.write("DELETE /teams/:team/rigs/:id", revoke)
}

data NewRig is Json { name: Name, password: account.Password? }
data RigView is Json { id: Text, name: Text, created_at: Moment, created_by: Text? }
data RigList is Json { rigs: List<RigView> }

fn view(key: api_keys.Key) -> RigView {
  RigView { id: key.id, name: key.label, created_at: key.created_at, created_by: key.creator }
}

// A key outlasts the session that creates it, so an old session has to send the password.
fn create(caller: SignedIn<Text>, request: Request, team: Str, new: NewRig) -> Response {
  // Checking first keeps a stranger from learning that the team has no room for a key.
  _ = access.engineer(database.state().teams, caller, team)
  api_keys.create(
    request,
    caller,
    new.password,
    new.name,
    database,
    password_grace: 10m,
    (state, tx, key) => {
      _ = access.acting_engineer(state.teams, tx, team)
      Created(view(key)).respond()
    },
    rights: :team(team),
    max_keys: max_rigs_per_team,
    prefix: "rig_",
  )
}

fn list(caller: SignedIn<Text>, team: Str) -> RigList {
  engineer = access.engineer(database.state().teams, caller, team)
  RigList { rigs: api_keys.list(database.members(), :team(engineer.team)).map(view) }
}

fn revoke(caller: SignedIn<Text>, request: Request, team: Str, id: Str) -> Response {
  database.write(request, caller, (state, tx) => {
    engineer = access.acting_engineer(state.teams, tx, team)
    api_keys.revoke(edit tx, :team(engineer.team), id)
    http.empty(204)
  })
}
