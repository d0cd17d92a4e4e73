// Who is asking. The functions that reach a team's rows take one of these checks, which only this
// module can make, and use its team as the first part of each key.
import error
import server/http { SignedIn }
import ./teams { Teams }

// An engineer who is in `team` now. They may do anything there.
pub check Engineer { pub readonly team: Text }

// Someone else's team gets 404, as if it didn't exist.
pub fn engineer(all: Teams, caller: SignedIn<Text>, team: Str) -> Engineer {
  claim succeeds == all.has_engineer(team, caller.id)
  claim if succeeds { result.team == team }

  if not all.has_engineer(team, caller.id) { fail error.not_found() }
  Engineer { team }
}
