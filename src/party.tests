import ./edition { Position }

const hour = 3_600_000

fn plain_copy() -> Edition { Edition.of(hour, []) else panic("it's valid") }

// Each viewer's token is their name.
fn party_of(names: [Str]) -> Party {
  var party = Party(hour, now: 0)
  for name in names { party.join(name, name, plain_copy()) }
  party
}

// A report that took no time to arrive, from a player whose clock is the server's.
fn Party.reading(self, position: Position, speed: Int = 1000, buffered: Int = 30_000) -> Report {
  Report { clock: @now, position, speed, buffered, stamp: @now, heard_at: @now }
}

test "a report's time on the way is allowed for" {
  var party = party_of(["ann"])
  party.act("ann", 1, :play)
  party.advance_to(1500)
  late = party.reading(1000)
  _ = party.report("ann", 1, late)
  party.advance_to(1900)
  expect party.report("ann", 2, late).order is :play(steering.Play { speed: 1000 })
}

test "a repeated or overtaken press does nothing" {
  var party = party_of(["ann", "bob"])
  party.act("ann", 1, :pause)
  party.act("bob", 1, :play)
  party.act("ann", 1, :pause)
  expect not party.playhead.is_paused

  party.act("ann", 3, :play)
  expect party.act("ann", 2, :pause) fails :stale
  expect not party.playhead.is_paused
}

fn skip(by: Int, seen: Int) -> Action { :skip(Skip { by, seen }) }

// It's paused at 100 s, and the server's clock reads 5000.
fn party_in_the_middle() -> Party {
  var party = party_of(["ann", "bob", "cat"])
  party.act("cat", 1, :seek(Seek { position: 100_000, seen: 0 }))
  party.advance_to(5000)
  party
}

test "two people who skip back at once cause one skip, however late the second arrives" {
  var party = party_in_the_middle()
  party.act("ann", 1, skip(-10_000, seen: 4900))
  party.advance_to(each(5000, 5300, 60_000))
  expect party.act("bob", 1, skip(-10_000, seen: each(4800, 5000))) fails :overtaken
  expect party.playhead.moment == 90_000
}

test "another person's skip counts once they've had a second to see the first" {
  var party = party_in_the_middle()
  party.act("ann", 1, skip(-10_000, seen: 5000))
  party.advance_to(6000)
  expect party.act("bob", 1, skip(-10_000, seen: 5999)) fails :overtaken
  party.act("bob", 2, skip(-10_000, seen: 6000))
  expect party.playhead.moment == 80_000
}

test "one person's two presses skip twice, but a repeated datagram doesn't" {
  var party = party_in_the_middle()
  for seq in [1, 1, 2, 2] { party.act("ann", seq, skip(-10_000, seen: 4900)) }
  expect party.playhead.moment == 80_000
}

test "a skip stops at the ends of the story" {
  var party = party_in_the_middle()
  party.act("ann", 1, skip(-200_000, seen: 5000))
  expect party.playhead.moment == 0
  party.act("ann", 2, skip(2 * hour, seen: 5000))
  expect party.playhead.moment == hour
}
