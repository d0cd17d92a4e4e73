// The routes by which engineers form teams.
import error
import json { Json }
import server/http { Created, Reply, Request, Response, SignedIn }
import server/verbs { Verbs }
import ../access
import ../state { database }
import ../teams { TeamName }

pub fn add_routes(edit router: http.Router<Text>) {
  router.write("POST /teams", create)
  router.read("GET /teams", list)
  router.write("POST /teams/:team/engineers", add_engineer)
  router.read("GET /teams/:team/engineers", list_engineers)
  router.write("DELETE /teams/:team/engineers/:id", remove_engineer)
}

data NewTeam is Json { name: TeamName }
data NewEngineer is Json { name: Text }
data Named is Json { id: Text, name: Text }
data TeamList is Json { teams: List<Named> }
data EngineerList is Json { engineers: List<Named> }

fn create(caller: SignedIn<Text>, request: Request, new: NewTeam) -> Response {
  database.write(request, caller, (state, tx) => {
    id = state.teams.add(edit tx, new.name)
    Created(Named { id, name: new.name }).respond()
  })
}

fn list(caller: SignedIn<Text>, request: Request) -> TeamList {
  joined = database.read(request, state => state.teams.joined_by(caller))
  TeamList { teams: joined.map(((id, name)) => Named { id, name }) }
}

fn add_engineer(caller: SignedIn<Text>, request: Request, team: Str, new: NewEngineer) -> Response {
  database.write(request, caller, (state, tx) => {
    engineer = access.acting_engineer(state.teams, tx, team)
    member = error.check_field("name", tx.members.by_name(new.name), "nobody has that name")
    state.teams.add_engineer(engineer, member.id, tx.now)
    Created(Named { id: member.id, name: member.name }).respond()
  })
}

fn list_engineers(caller: SignedIn<Text>, request: Request, team: Str) -> EngineerList {
  ids = database.read(request, state => {
    state.teams.engineer_ids(access.engineer(state.teams, caller, team))
  })

  members = database.members()
  engineers = ids.map(id => {
    Named { id, name: members.get(id)?.name else panic("an account is never removed") }
  })

  EngineerList { engineers }
}

fn remove_engineer(caller: SignedIn<Text>, request: Request, team: Str, id: Str) -> Response {
  database.write(request, caller, (state, tx) => {
    state.teams.remove_engineer(access.acting_engineer(state.teams, tx, team), id)
    tx.withhold_stored_responses(id)
    tx.allow_when_full()
    http.empty(204)
  })
}
