// Each name is a team's letter and then a trace's number.
fn round_of(edit rota: Rota, names: Str) -> Text {
  ready = Set.of(names.words().map<TraceKey>(name => (name[..1], name[1..])))
  rota.next_round(ready).map(((team, id)) => team + id).sorted().join(" ")
}

test "a team with many traces gets no more turns than a team with one" {
  var rota = Rota()
  for expected in ["a1 b1", "a2 b1", "a3 b1", "a1 b1"] {
    expect round_of(edit rota, "a1 a2 a3 b1") == expected
  }
}

test "a stream of new traces doesn't starve the team's old one" {
  var rota = Rota()
  expect round_of(edit rota, "a1 a2") == "a1"
  expect round_of(edit rota, "a1 a2 a3") == "a2"
  expect round_of(edit rota, "a1 a3 a4") == "a1"
  expect round_of(edit rota, "") == ""
}
