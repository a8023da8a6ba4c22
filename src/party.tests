const hour = 3_600_000

fn plain_copy() -> Edition { Edition.of(hour, []) else panic("it's valid") }

// Each viewer's token is their name.
fn party_of(names: [Str]) -> Party {
  var party = Party(hour, now: 0)
  for name in names { party.join(name, name, plain_copy()) }
  party
}

test "a repeated or overtaken press does nothing" {
  var party = party_of(["ann", "bob"])
  party.act("ann", 1, :pause)
  party.act("bob", 1, :play)
  party.act("ann", 1, :pause)
  expect not party.playhead.is_paused

  party.act("ann", 3, :play)
  expect party.act("ann", 2, :pause) fails :stale
  expect not party.playhead.is_paused
}
