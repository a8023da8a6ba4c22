import ./edition { Position }

const hour = 3_600_000

fn plain_copy() -> Edition { Edition.of(hour, []) else panic("it's valid") }

// Each viewer's token is their name.
fn party_of(names: [Str]) -> Party {
  var party = Party(hour, now: 0)
  for name in names { party.join(name, name, plain_copy()) }
  party
}

// A report that took no time to arrive, from a player whose clock is the server's.
fn Party.reading(self, position: Position, speed: Int = 1000, buffered: Int = 30_000) -> Report {
  Report { clock: @now, position, speed, buffered, stamp: @now, heard_at: @now }
}

test "a report's time on the way is allowed for" {
  var party = party_of(["ann"])
  party.act("ann", 1, :play)
  party.advance_to(1500)
  late = party.reading(1000)
  _ = party.report("ann", 1, late)
  party.advance_to(1900)
  expect party.report("ann", 2, late).order is :play(steering.Play { speed: 1000 })
}

test "a repeated or overtaken press does nothing" {
  var party = party_of(["ann", "bob"])
  party.act("ann", 1, :pause)
  party.act("bob", 1, :play)
  party.act("ann", 1, :pause)
  expect not party.playhead.is_paused

  party.act("ann", 3, :play)
  expect party.act("ann", 2, :pause) fails :stale
  expect not party.playhead.is_paused
}
