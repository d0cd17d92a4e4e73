// The routes by which engineers form teams.
import json { Json }
import server/http { Created, Reply, Request, Response, SignedIn }
import server/verbs { Verbs }
import ../state { database }
import ../teams { TeamName }

pub fn add_routes(edit router: http.Router<Text>) { router.write("POST /teams", create) }

data NewTeam is Json { name: TeamName }
data Named is Json { id: Text, name: Text }

fn create(caller: SignedIn<Text>, request: Request, new: NewTeam) -> Response {
  database.write(request, caller, (state, tx) => {
    id = state.teams.add(edit tx, new.name)
    Created(Named { id, name: new.name }).respond()
  })
}
