fn State.open_for(edit self, household: u32, code: Str, now: Size = 0) {
  join = Join { seq: 1, party: none, name: "Ann", length: 1000 }
  _ = @join(
    join,
    Ticket { join_id: code, party: code, token: "token" },
    :v4(household),
    now,
    has_memory: true,
  )
}

test "one household can't use up the server's parties, and gets idle ones back" {
  var state = State {}
  for i in 0..50 { state.open_for(1, "{i}") }
  expect state.open_for(1, "one more") fails :too_many_parties
  state.open_for(1, "49")
  state.open_for(2, "next door")

  state.forget_idle_parties(900_001)
  state.open_for(1, "one more", now: 900_001)
}

test "forgetting an idle party leaves the others alone" {
  var state = State {}
  state.open_for(1, "idle")
  state.open_for(1, "recent", now: 1)
  state.forget_idle_parties(900_001)
  expect state.parties.keys() == ["recent"]
}
