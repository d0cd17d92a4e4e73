// Checks for the tests of other modules, which have no server to sign in to.

pub fn fake_engineer(team: Str) -> Engineer { Engineer { team } }
pub fn fake_rig(team: Str) -> Rig { Rig { team, id: "rig id", name: "rig" } }
