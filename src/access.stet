// Who is asking. The functions that reach a team's rows take one of these checks, which only this
// module can make, and use its team as the first part of each key.
import error
import server/api_keys
import server/http { SignedIn }
import server/members { Members }
import server/saved_state { Tx }
import ./teams { Teams }

// An engineer who is in `team` now. They may do anything there.
pub check Engineer { pub readonly team: Text }

// Someone else's team gets 404, as if it didn't exist.
pub fn engineer(all: Teams, caller: SignedIn<Text>, team: Str) -> Engineer {
  claim succeeds == all.has_engineer(team, caller.id)
  claim if succeeds { result.team == team }

  admit(all, caller.id, team)
}

// The same inside a change. It goes by the user that the change is made for, as the rules do, so
// that they can be proved.
pub fn acting_engineer(all: Teams, tx: Tx, team: Str) -> Engineer {
  claim succeeds == all.has_engineer(team, tx.user_id)
  claim if succeeds { result.team == team }

  admit(all, tx.user_id, team)
}

fn admit(all: Teams, engineer_id: Str, team: Str) -> Engineer {
  if not all.has_engineer(team, engineer_id) { fail error.not_found() }
  Engineer { team }
}

// A rig whose key hasn't been revoked. It may upload traces for `team`, and follow their checks.
pub check Rig { pub readonly team: Text, pub readonly id: Text, pub readonly name: Text }

pub fn rig(all: Members, caller: SignedIn<Text>) -> Rig {
  // It's the caller's own key, and acts for the team that the key belongs to.
  claim succeeds == (api_keys.team_of(all, caller) is not none)
  claim if succeeds {
    api_keys.team_of(all, caller) == some(result.team) and caller.id == "key:{result.id}"
  }

  team = api_keys.team_of(all, caller) else fail error.new(401, code: "bad_key")
  key = api_keys.list(all, :team(team)).first_where(each => caller.id == "key:{each.id}")
    else panic("a team's key is in its list")

  Rig { team, id: key.id, name: key.label }
}
