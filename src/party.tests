import ./edition { Insert, Position }

const hour = 3_600_000

// Each viewer's token is their name.
fn party_of(names: [Str]) -> Party {
  var party = Party(hour, opened_by: :v4(1), now: 0)
  for name in names { party.join_with(name, hour, []) }
  party
}

// A report that took no time to arrive, from a player whose clock is the server's.
fn Party.reading(self, position: Position, speed: Int = 1000, buffered: Int = 30_000) -> Report {
  Report { clock: @now, position, speed, buffered, stamp: @now, heard_at: @now }
}

test "a report's time on the way is allowed for" {
  var party = party_of(["ann"])
  party.act("ann", 1, :play)
  party.advance_to(1500)
  late = party.reading(1000)
  _ = party.report("ann", 1, late)
  party.advance_to(1900)
  expect party.report("ann", 2, late).order is :play(steering.Play { speed: 1000 })
}

test "a repeated or overtaken press does nothing" {
  var party = party_of(["ann", "bob"])
  party.act("ann", 1, :pause)
  party.act("bob", 1, :play)
  party.act("ann", 1, :pause)
  expect not party.playhead.is_paused

  party.act("ann", 3, :play)
  expect party.act("ann", 2, :pause) fails :stale
  expect not party.playhead.is_paused
}

fn skip(by: Int, seen: Int) -> Action { :skip(Skip { by, seen }) }

// It's paused at 100 s, and the server's clock reads 5000.
fn party_in_the_middle() -> Party {
  var party = party_of(["ann", "bob", "cat"])
  party.act("cat", 1, :seek(Seek { position: 100_000, seen: 0 }))
  party.advance_to(5000)
  party
}

test "two people who skip back at once cause one skip, however late the second arrives" {
  var party = party_in_the_middle()
  party.act("ann", 1, skip(-10_000, seen: 4900))
  party.advance_to(each(5000, 5300, 60_000))
  expect party.act("bob", 1, skip(-10_000, seen: each(4800, 5000))) fails :overtaken
  expect party.playhead.moment == 90_000
}

test "another person's skip counts once they've had a second to see the first" {
  var party = party_in_the_middle()
  party.act("ann", 1, skip(-10_000, seen: 5000))
  party.advance_to(6000)
  expect party.act("bob", 1, skip(-10_000, seen: 5999)) fails :overtaken
  party.act("bob", 2, skip(-10_000, seen: 6000))
  expect party.playhead.moment == 80_000
}

test "one person's two presses skip twice, but a repeated datagram doesn't" {
  var party = party_in_the_middle()
  for seq in [1, 1, 2, 2] { party.act("ann", seq, skip(-10_000, seen: 4900)) }
  expect party.playhead.moment == 80_000
}

fn seek(position: Position, seen: Int) -> Action { :seek(Seek { position, seen }) }

test "a seek races with a skip or another seek, and the first to arrive wins" {
  var party = party_in_the_middle()
  party.act("ann", 1, each(seek(90_000, seen: 4900), skip(-10_000, seen: 4900)))
  party.advance_to(each(5000, 60_000))
  second = each(seek(200_000, seen: 5000), skip(10_000, seen: 5000))
  expect party.act("bob", 1, second) fails :overtaken
  expect party.playhead.moment == 90_000
}

test "a skip stops at the ends of the story" {
  var party = party_in_the_middle()
  party.act("ann", 1, skip(-200_000, seen: 5000))
  expect party.playhead.moment == 0
  party.act("ann", 2, skip(2 * hour, seen: 5000))
  expect party.playhead.moment == hour
}

// The viewer reports being at the group's moment, in a plain copy.
fn Party.check_in(edit self, token: Str, buffered: Int = 30_000) -> Status {
  @report_next(token, @reading(@playhead.moment, buffered: buffered))
}

fn Party.report_next(edit self, token: Str, report: Report) -> Status {
  seat = @find(token) else panic("they've joined")
  @report(token, @viewers[seat].last_report + 1, report)
}

// Ann keeps up, and `others` reports for the rest, four times a second. Returns how long the story
// stood still.
fn Party.watch(edit self, time: Int, others: fn(edit Party) fails Refusal) -> Int {
  start = @playhead.moment
  for _ in 0..time / 250 {
    _ = @check_in("ann")
    others(edit self)
    @advance_to(@now + 250)
  }

  time - (@playhead.moment - start)
}

fn playing_party() -> Party {
  var party = party_of(["ann", "bob"])
  party.act("ann", 1, :play)
  expect party.watch(1000, bob_keeps_up) == start_notice
  party
}

fn bob_keeps_up(edit party: Party) { _ = party.check_in("bob") }

fn bob_stalls(edit party: Party) { _ = party.check_in("bob", buffered: 0) }

test "the group holds for a straggler, says who it is, and goes on once they're ready" {
  var party = playing_party()
  expect party.watch(3000, bob_stalls) == 3000
  expect party.check_in("ann") is Status { group: :holding, waiting_for: "bob", .. }
  expect party.watch(3000, bob_keeps_up) == start_notice
  expect party.check_in("ann") is Status { group: :playing, waiting_for: none, .. }
}

test "everyone is told who the group is holding for, whichever seat that is" {
  names = ["Ann", "Bob", "Cat"]
  straggler = each("Ann", "Bob", "Cat")
  var party = party_of(names)
  party.act("Ann", 1, :play)
  for name in names { _ = party.check_in(name) }

  party.advance_to(1000)
  stall = party.reading(party.playhead.moment, speed: 0, buffered: 0)
  _ = party.report_next(straggler, stall)
  for name in names {
    status = if name == straggler { party.report_next(name, stall) } else { party.check_in(name) }
    expect status.group == :holding and status.waiting_for == straggler
  }
}

test "of several stragglers, the one with the longest hold left is named" {
  names = ["Ann", "Bob", "Cat"]
  latest = each("Ann", "Bob", "Cat")
  var party = party_of(names)
  party.act("Ann", 1, :play)
  for name in names {
    if name != latest { _ = party.check_in(name, buffered: 0) }
  }

  party.advance_to(1000)
  _ = party.check_in(latest, buffered: 0)
  for name in names {
    expect party.check_in(name, buffered: 0).waiting_for == latest
  }
}

test "a stalled viewer holds the group for 20 s in all, however the stalls are spaced" {
  var party = playing_party()
  period = each(250, 500, 750, 1000, 7000)
  lost = party.watch(280_000, it => {
    if it.now % period == 0 { bob_stalls(edit it) } else { bob_keeps_up(edit it) }
  })

  expect lost == 20_000
}

test "a silent viewer counts as stalled" {
  var party = playing_party()
  expect party.watch(100_000, _ => {}) == 20_000
}

// They were all playing, and last reported `silence` ago, when the group was at 102,500.
fn party_after_silence(names: [Str], silence: Size) -> Party {
  var party = party_of(names)
  party.act_next("ann", seek(100_000, seen: 0))
  party.act_next("ann", :play)
  while party.playhead.moment < 102_500 {
    party.advance_to(party.now + 250)
    for name in names { _ = party.check_in(name) }
  }

  party.advance_to(party.now + silence)
  party
}

test "the group holds if every line drops at once, even in a party of one" {
  names = ["ann", "bob"][..each(1, 2)]
  var party = party_after_silence(names, 15_000)
  for name in names {
    expect party.stand_at(name, 104_500) is Status { moment: 104_500, order: :wait(_), .. }
  }
}

test "a long silence of everyone uses up their time for stalls, and the film then plays on" {
  var party = party_after_silence(["ann", "bob"], 100_000)
  for name in ["ann", "bob"] {
    expect party.check_in(name, buffered: 0) is Status { group: :playing, moment: 182_500, .. }
  }
}

test "a party whose seats have all lapsed is found paused where it was left" {
  var party = party_after_silence(["ann", "bob"], 125_000)
  party.join_with("cat", hour, [])
  expect party.stand_at("cat", 0) is Status { group: :paused, moment: 102_500, .. }
}

test "patience comes back only after five minutes of watching along" {
  var party = playing_party()
  expect party.watch(900_000, bob_stalls) == 20_000
  expect party.watch(299_000, bob_keeps_up) == 0
  expect party.watch(5000, bob_stalls) == 0
  expect party.watch(1000, bob_keeps_up) == 0
  expect party.watch(60_000, bob_stalls) == 20_000
}

test "a pause uses no patience, and pressing play again gives no more" {
  var party = playing_party()
  expect party.watch(5000, bob_stalls) == 5000
  party.act("ann", 2, :pause)
  expect party.watch(60_000, bob_stalls) == 60_000
  party.act("bob", 1, :play)
  expect party.watch(60_000, bob_stalls) == 15_000
}

type Spell = keeps_up | stalls | is_ahead | is_silent | presses_play
type Seconds = Int where 1 <= it <= 110  // Two minutes of silence would cost Bob his seat.
type Spells = List<(Spell, Seconds)> where it.size <= 12

fn Party.bob_does(edit self, spell: Spell) {
  match spell {
    :keeps_up => bob_keeps_up(edit self)
    :stalls => bob_stalls(edit self)
    :is_ahead => _ = @report_next("bob", @reading(@playhead.moment + 1001))
    :is_silent => {}
    :presses_play => {
      bob_stalls(edit self)
      @act_next("bob", :play)
    }
  }
}

test "whatever a viewer does, they cost 20 s, and 20 s more for each 5 minutes of watching" (
  spells: Spells,
) {
  var party = playing_party(), lost = 0, watched = 500
  for (spell, seconds) in spells {
    time = seconds * 1000
    if spell is :is_silent { bob_stalls(edit party) }
    held = party.watch(time, it => it.bob_does(spell))
    lost += held
    if spell is :keeps_up { watched += time - held }
    expect held <= if spell is :keeps_up { start_notice } else { 20_000 }
    expect lost <= 20_000 * (1 + watched / 300_000)
  }
}

test "a stalled viewer gets no more time by joining again while the film plays" {
  var party = playing_party()
  expect party.watch(60_000, bob_stalls) == 20_000
  if each(false, true) { party.leave("bob") }
  party.join_with("bob", hour, [])
  expect party.watch(60_000, bob_stalls) == 0
}

test "a latecomer isn't waited for until they've watched for 30 s" {
  var party = party_of(["ann"])
  party.act("ann", 1, :play)
  party.join_with("bob", hour, [])
  expect party.watch(10_000, bob_stalls) == start_notice
  expect party.watch(30_000, bob_keeps_up) == 0
  expect party.watch(60_000, bob_stalls) == 20_000
}

test "the group sits out a break that can't be skipped, for up to four minutes" {
  (length, expected) = each((90_000, 90_000 + start_notice), (600_000, 240_000))
  ads = Insert { from: 0, to: length, skippable: false }
  var party = party_of(["ann"])
  party.join_with("bob", hour + length, [ads])
  party.act("ann", 1, :play)
  lost = party.watch(600_000, it => {
    position = if it.now < length { it.now } else { length + it.playhead.moment }
    _ = it.report_next("bob", it.reading(position))
  })

  expect lost == expected
}

test "a line that dies during a break holds the group for 20 s, like any other stall" {
  var party = party_of(["ann"])
  party.join_with("bob", hour + 10_000, [Insert { from: 0, to: 10_000, skippable: false }])
  party.act("ann", 1, :play)
  speed = each(0, 1000)
  lost = party.watch(280_000, it => {
    _ = it.report_next("bob", it.reading(5000, speed, buffered: 0))
  })

  expect lost == 20_000
}

test "a player that slept in its break is told to play it, if its clock kept running" {
  var party = party_of(["ann"])
  party.join_with("bob", hour + 15_000, [Insert { from: 2000, to: 17_000, skippable: false }])
  party.act_next("ann", :play)
  _ = party.watch(5000, it => { _ = it.bob_plays(max(it.now - 500, 0)) })
  before = party.reading(4519)
  _ = party.watch(18_000, _ => {})
  expect party.report_next("bob", Report { ..before, clock: party.now }).order == play_on
}

// The group has just got to Bob's 30 s break at moment 3,000. The clock reads 3,500.
fn party_at_bobs_break() -> Party {
  var party = party_of(["ann", "cat"])
  party.join_with("bob", hour + 30_000, [Insert { from: 3000, to: 33_000, skippable: false }])
  party.act_next("ann", :play)
  expect party.watch(3500, bob_keeps_up) == start_notice
  party
}

// Bob plays his break and then keeps up, while Cat has this much buffered, or is silent.
fn Party.watch_with_bobs_break(edit self, time: Int, cat_has: Int?) -> Int {
  @watch(time, it => {
    _ = it.bob_plays(if it.now < 33_500 { it.now - 500 } else { it.playhead.moment + 30_000 })
    if cat_has is some(buffered) { _ = it.check_in("cat", buffered) }
  })
}

test "a viewer who was silent during someone's break is still waited for afterward" {
  var party = party_at_bobs_break()
  _ = party.watch_with_bobs_break(3000, cat_has: 30_000)
  _ = party.watch_with_bobs_break(24_000, cat_has: none)
  expect party.watch_with_bobs_break(8500, cat_has: 30_000) == 3500
  expect party.watch_with_bobs_break(5000, cat_has: 0) == 5000
  expect party.stand_at("cat", 8000) is Status { moment: 8000, order: :wait(_), .. }
}

test "a viewer who is still stalled when someone's break ends gets their 20 s from then" {
  var party = party_at_bobs_break()
  _ = party.watch_with_bobs_break(2000, cat_has: 30_000)
  expect party.watch_with_bobs_break(100_000, cat_has: 0) == 28_500 + 20_000
}

test "a player is told to start after someone's break and a stall that outlasts it" {
  var party = party_at_bobs_break()
  _ = party.watch_with_bobs_break(1000, cat_has: 0)
  expect party.stand_at("ann", 3000).order == wait(34_000 + 20_000)
  _ = party.watch_with_bobs_break(1000, cat_has: 30_000)
  expect party.stand_at("ann", 3000).order == wait(34_000)
}

type NoExcuse = anothers_stall | anothers_frozen_break | own_break | watched_break

test "any other stall is charged, even while loading after a jump over a watched break" {
  var party = party_with_breaks([movable(0, 15_000)])
  party.act_next("ann", :play)
  case = each(NoExcuse.all)
  if case is :own_break { _ = party.report_next("cat", party.reading(0)) }
  watched: List<Position> = if case is :watched_break { [0] } else { [] }
  cat = if case is :own_break { 0 } else { 15_000 }
  lost = party.watch(30_000, it => {
    if case is :anothers_stall { _ = it.report_next("bob", it.reading(60_000, buffered: 0)) }
    if case is :anothers_frozen_break { _ = it.stand_at("bob", 0) }
    _ = it.report_next("cat", Report { ..it.reading(cat, speed: 0, buffered: 0), watched })
  })

  expect lost == 20_000
}

test "a break that the group has no more time for no longer saves anyone's time" {
  var party = party_of(["ann", "cat"])
  party.join_with("bob", hour + 600_000, [Insert { from: 0, to: 600_000, skippable: false }])
  party.act_next("ann", :play)
  lost = party.watch(600_000, it => {
    _ = it.bob_plays(it.now)
    _ = it.check_in("cat", buffered: 0)
  })

  expect lost == 240_000 + 20_000
}

type ShortSpell = Int where 1 <= it <= 35  // in half seconds, so that six fit in two minutes
type ShortSpells = List<(Spell, ShortSpell)> where it.size <= 6

test "whatever a viewer does in someone's break, early or not, they have their 20 s afterward" (
  spells: ShortSpells,
  is_early: Bool,
  is_seated_first: Bool,
) {
  length = 500 * spells.sum(it => it.1)
  var party = party_of(if is_seated_first { ["bob", "ann"][..] } else { ["ann"][..] })
  from = if is_early { 300_000 } else { 0 }
  party.join_with("cat", hour + length + 1, [movable(from, from + length + 1)])
  party.join_with("bob", hour, [])
  party.act_next("ann", :play)
  for (spell, halves) in spells {
    _ = party.watch(500 * halves, it => {
      _ = if is_early {
        it.cat_plays_early(from + it.now)
      } else {
        it.report_next("cat", it.reading(it.now))
      }

      it.bob_does(spell)
    })
  }

  // The half second before the restart belongs to her break.
  lost = party.watch(30_000, it => {
    position = it.playhead.moment + if is_early { 0 } else { length + 1 }
    _ = it.cat_has_watched([from], position)
    bob_stalls(edit it)
  })

  expect lost == 20_000 + if spells.is_empty() { 0 } else { start_notice }
}

test "nobody is waited for once the story has ended, and the end uses no patience" {
  var party = party_of(["ann"])
  party.join_with("bob", hour + 60_000, [
    Insert { from: hour, to: hour + 60_000, skippable: false },
  ])
  party.act("ann", 1, seek(hour - 1000, seen: 0))
  party.act("ann", 2, :play)
  party.advance_to(1500)

  // Bob is in his closing advertisements, and Ann has a few frames to go.
  _ = party.report_next("bob", party.reading(hour))
  expect party.report_next("ann", party.reading(hour - 200))
    is Status { group: :ended, waiting_for: none, order: :play(_), .. }

  _ = party.watch(60_000, _ => {})
  party.act("ann", 3, seek(0, seen: party.now))
  expect party.watch(60_000, bob_stalls) == 20_000
}

test "one viewer can't use up the party's reactions" {
  var party = party_of(["ann", "bob"])
  wow = Action.react(React { position: 0, text: "wow" })
  for seq in 1..=500 { party.act("ann", seq, wow) }
  expect party.act("ann", 501, wow) fails :too_many_reactions
  party.act("bob", 1, wow)
}

test "the group stops waiting for someone who leaves, and pauses when nobody is left" {
  var party = playing_party()
  expect party.watch(1000, bob_stalls) == 1000
  party.leave("bob")
  expect party.watch(1000, _ => {}) == 0

  moment = party.playhead.moment
  party.advance_to(party.now + 600_000)
  expect party.playhead.is_paused and party.playhead.moment == moment
}

// It's paused at 8,500.
fn paused_party(names: [Str]) -> Party {
  var party = party_of(names)
  party.act(names[0], 1, :seek(Seek { position: 8500, seen: 0 }))
  party
}

fn Party.join_with(edit self, name: Str, length: Position, inserts: [Insert]) {
  _ = @join(name, name, name, Edition.of(length, inserts) else panic("it's valid"))
}

fn Party.act_next(edit self, token: Str, action: Action) {
  seat = @find(token) else panic("they've joined")
  @act(token, @viewers[seat].last_action + 1, action)
}

fn Party.say(edit self, token: Str, position: Position) {
  @act_next(token, :react(React { position, text: "tea?" }))
}

fn Party.stand_at(edit self, token: Str, position: Position) -> Status {
  @report_next(token, @reading(position, speed: 0))
}

// The moments of the reactions that a viewer is sent when they report standing at `position`.
fn Party.heard_at(edit self, token: Str, position: Position) -> List<Int> {
  moments_in(@stand_at(token, position))
}

test "a reaction in a pause reaches a friend who stopped a little earlier, and keeps its moment" {
  var party = paused_party(["ann"])
  party.join_with("bob", hour + 30_000, [Insert { from: 0, to: 30_000, skippable: true }])
  _ = party.stand_at("ann", 8683)
  _ = party.stand_at("bob", 38_601)
  party.say("ann", 8683)
  for (name, stands, shown_at) in [("ann", 8683, 8601), ("bob", 38_601, 38_601)] {
    sent = party.stand_at(name, stands).reactions
    expect sent.map(reaction => (reaction.moment, reaction.position)) == [(8601, shown_at)]
  }

  party.join_with("cat", hour, [])
  expect party.heard_at("cat", 8600) == []
  expect party.heard_at("cat", 8601) == [8601]
}

test "a reaction at the end reaches a friend whose copy is a frame shorter" {
  var party = party_of(["ann"])
  party.join_with("bob", 3_599_960, [])
  party.act("ann", 1, :seek(Seek { position: hour - 1000, seen: 0 }))
  party.act("ann", 2, :play)
  party.advance_to(2000)
  expect party.stand_at("ann", hour).group == :ended
  _ = party.stand_at("bob", 3_599_960)
  party.say("ann", hour)
  expect party.heard_at("ann", hour) == [3_599_960]
  expect party.heard_at("bob", 3_599_960) == [3_599_960]
}

test "a viewer or a reaction that's over a second from the paused group isn't with it" {
  var party = paused_party(["ann", "bob", "cat"])
  _ = party.stand_at("ann", 8683)
  _ = party.stand_at("bob", 7500)
  _ = party.stand_at("cat", 7499)
  party.say("ann", 8683)
  party.say("ann", 9501)
  expect party.heard_at("bob", 7500) == [7500]
  expect party.heard_at("cat", 7499) == []
  expect party.heard_at("ann", 9501) == [9501, 7500]
}

test "a viewer who is moving, silent or in a skippable insert isn't stopped with the group" {
  var party = paused_party(["ann", "bob", "cat"])
  party.join_with("dan", hour + 11_600, [Insert { from: 8400, to: 20_000, skippable: true }])
  _ = party.stand_at("cat", 8550)
  party.advance_to(2001)
  _ = party.stand_at("ann", 8683)
  _ = party.report_next("bob", party.reading(8601, speed: 1000))
  _ = party.stand_at("dan", 9000)
  party.say("ann", 8683)
  expect party.heard_at("ann", 8683) == [8683]
  expect party.heard_at("bob", 8601) == []
  expect party.heard_at("cat", 8550) == []
  expect party.heard_at("dan", 9000) == []
}

test "a reaction in a pause is never moved later" {
  var party = paused_party(["ann", "bob"])
  _ = party.stand_at("ann", 8683)
  _ = party.stand_at("bob", 8601)
  party.say("ann", 8000)
  expect party.heard_at("ann", 8683) == [8000]
  expect party.heard_at("bob", 8601) == [8000]
}

// Ann has pressed play at 10,000, and stands at 10,400. Bob has a break at 10,000, and Cat has a
// movable one later.
fn waiting_party(friends: [Str]) -> Party {
  var party = party_of(["ann"])
  for name in friends {
    inserts: List<Insert> = match name {
      "bob" => [Insert { from: 10_000, to: 70_000, skippable: false }]
      "cat" => [movable(30_000, 45_000)]
      else => []
    }

    party.join_with(name, hour + inserts.sum(insert => insert.to - insert.from), inserts)
  }

  party.act_next("ann", seek(10_000, seen: 0))
  _ = party.stand_at("ann", 10_400)
  party.act_next("ann", :play)
  party
}

fn Party.dan_loads(edit self) -> Status {
  @report_next("dan", @reading(9900, speed: 0, buffered: 0))
}

fn moments_in(status: Status) -> List<Int> { status.reactions.map(reaction => reaction.moment) }

// The moment of what Ann says in a hold for Dan, `age` after Cat reported from `cat`.
fn said_in_dans_hold(cat: Position, speed: Int, age: Size) -> List<Int> {
  var party = waiting_party(["cat", "dan"])
  _ = party.dan_loads()
  _ = party.report_next("cat", party.reading(cat, speed))
  party.advance_to(age)
  _ = party.stand_at("ann", 10_400)
  expect party.dan_loads() is Status { group: :holding, moment: 10_000, .. }

  party.say("ann", 10_400)
  heard = party.heard_at("ann", 10_400)
  expect moments_in(party.dan_loads()) == heard
  expect party.heard_at("cat", cat) == heard.filter(moment => moment <= cat)
  heard
}

test said_in_dans_hold {
  10_200, 0, 1000  => [9900]
  9500, 0, 1000    => [9500]
  9500, 1000, 1000 => [9900]
  9500, 0, 3000    => [9900]
}

test "a reaction is moved until the group begins to play, and no longer" {
  (now, state, moment) = each((499, GroupState.holding, 9900), (500, :playing, 10_400))
  var party = waiting_party(["dan"])
  party.advance_to(now)
  expect party.stand_at("dan", 9900).group == state
  party.say("ann", 10_400)
  expect party.heard_at("ann", 10_400) == [moment]
}

test "a reaction isn't moved while the group is playing" {
  var party = playing_party()
  expect party.stand_at("bob", 400).group == :playing
  party.say("ann", 500)
  expect party.heard_at("bob", 400) == []
  expect party.heard_at("bob", 500) == [500]
}

fn ids_and_moments(status: Status) -> List<(wire.Id, Int)> {
  status.reactions.map(reaction => (reaction.id, reaction.moment))
}

test "friends talk during a break, in a hold or a pause, and nothing is sent again after it" {
  (state, speed) = each((GroupState.holding, 1000), (:paused, 0))
  var party = waiting_party(["bob", "dan"])
  _ = party.bob_plays(20_000)
  party.advance_to(1000)
  if state is :paused { party.act_next("ann", :pause) }
  in_break = party.reading(20_000, speed)
  expect party.report_next("bob", in_break).group == state
  _ = party.stand_at("dan", 10_200)

  party.say("ann", 10_400)
  party.say("dan", 10_200)
  party.say("bob", 20_000)
  said = ids_and_moments(party.report_next("bob", in_break))
  expect said == [(79_992_002, 9999), (79_992_001, 9999), (79_992_000, 9999)]
  expect ids_and_moments(party.stand_at("ann", 10_400)) == said
  expect ids_and_moments(party.stand_at("dan", 10_200)) == said

  _ = party.report_next("bob", Report { ..in_break, got: said.map(it => it.0) })
  expect party.heard_at("bob", 71_000) == []
}

test "a viewer who is playing an early break hears what's said, and plays on" {
  var party = waiting_party(["cat"])
  in_break = Report { ..party.reading(10_100, buffered: 14_000), early: 31_000 }
  _ = party.report_next("cat", in_break)
  party.advance_to(1000)
  party.say("ann", 10_400)
  expect party.heard_at("ann", 10_400) == [10_100]
  status = party.report_next("cat", in_break)
  expect moments_in(status) == [10_100] and status.order == play_on
}

test "a viewer in a closing break hears what's said at the end, even if their story is shorter" {
  end = each(hour, hour - 1000)
  var party = party_of(["ann"])
  party.join_with("bob", end + 60_000, [Insert { from: end, to: end + 60_000, skippable: false }])
  party.act_next("ann", seek(hour, seen: 0))
  party.act_next("ann", :play)
  _ = party.stand_at("ann", hour)
  expect party.bob_plays(3_610_000).group == :ended
  party.say("ann", hour)
  expect party.heard_at("ann", hour) == [end - 1]
  expect moments_in(party.bob_plays(3_610_000)) == [end - 1]
}

test "a viewer in an opening break hears what's said with them, but no reaction to the story" {
  var party = party_with_recap_and_break()
  party.say("ann", 0)
  if each(false, true) { party.act_next("ann", :play) }
  _ = party.bob_plays(35_000)
  party.advance_to(1000)
  party.say("ann", each(0, 1000))
  party.say("bob", 36_000)
  expect moments_in(party.bob_plays(36_000)) == [-1, -1]
  expect party.heard_at("ann", 0) == [-1, -1, 0]
}

// The moment of what Ann says at `own`, while Bob is in his break at 10,000.
fn said_in_bobs_break(group: Position, own: Position, age: Size) -> List<Int> {
  var party = waiting_party(["bob"])
  party.act_next("ann", seek(group, seen: 0))
  _ = party.bob_plays(20_000)
  party.advance_to(age)
  _ = party.stand_at("ann", own)
  party.say("ann", own)
  party.heard_at("ann", own)
}

test said_in_bobs_break {
  10_000, 10_400, 2000 => [9999]
  10_000, 10_400, 2001 => [10_400]
  10_000, 11_001, 0    => [11_001]
  10_000, 9500, 0      => [9500]
  11_000, 11_999, 0    => [9999]
  11_000, 12_000, 0    => [12_000]
  11_001, 11_001, 0    => [11_001]
}

fn jump(to: Int, until: Int?) -> steering.Order { :jump(steering.Jump { to, until }) }
fn wait(until: Int?) -> steering.Order { :wait(steering.Wait { until }) }

// Bob's copy opens with a 30 s recap, and then a 20 s break.
fn party_with_recap_and_break() -> Party {
  var party = party_of(["ann"])
  party.join_with("bob", hour + 50_000, [
    Insert { from: 0, to: 30_000, skippable: true },
    Insert { from: 30_000, to: 50_000, skippable: false },
  ])

  party
}

test "a recap is skipped only as far as the break that follows it, which the group sits out" {
  var party = party_with_recap_and_break()
  party.say("ann", 0)
  expect party.stand_at("bob", 0).order == jump(30_000, none)
  expect party.stand_at("bob", 30_000).order == wait(none)

  party.act_next("ann", :play)
  for position in 30_000..50_000 by 250 {
    status = party.report_next("bob", party.reading(position))
    expect status.order is :play(steering.Play { speed: 1000 }) and status.reactions.is_empty()
    expect party.stand_at("ann", 0) is Status { group: :holding, waiting_for: "bob", moment: 0, .. }
    party.advance_to(party.now + 250)
  }

  expect party.heard_at("bob", 50_000) == [0]
  expect party.stand_at("bob", 50_000).order == wait(20_500)
  expect party.stand_at("ann", 0).order == wait(20_500)
}

test "inserts in a row are skipped together, up to one that can't be" {
  var party = party_of([])
  party.join_with("cat", hour + 45_000, [
    Insert { from: 0, to: 10_000, skippable: true },
    Insert { from: 10_000, to: 20_000, skippable: true },
    Insert { from: 20_000, to: 40_000, skippable: false },
    Insert { from: 40_000, to: 45_000, skippable: true },
  ])

  expect party.stand_at("cat", 0).order == jump(20_000, none)
  expect party.stand_at("cat", 40_000).order == jump(45_000, none)
}

test "a seek from afar lands after all the inserts at its moment" {
  var party = party_with_recap_and_break()
  party.act_next("ann", seek(60_000, seen: 0))
  expect party.stand_at("bob", 0).order == jump(110_000, none)
  party.act_next("ann", seek(0, seen: 0))
  expect party.stand_at("bob", 110_000).order == jump(50_000, none)
}

// How far ahead of the group Bob is told to jump, when he stands there with nothing loaded.
fn Party.lead_from(edit self, position: Position) -> Int? {
  status = @report_next("bob", @reading(position, speed: 0, buffered: 0))
  if status.order is :jump(order) { order.to - status.moment } else { none }
}

// Bob has joined at moment 20,000, and been told to jump to 20,500. The clock reads 20,500.
fn party_with_latecomer() -> Party {
  var party = party_of(["ann"])
  party.act_next("ann", :play)
  party.advance_to(20_500)
  party.join_with("bob", hour, [])
  expect party.lead_from(0) == 500
  party
}

// The group is at 33,000, and Bob has been sent to 41,000. The clock reads 33,500.
fn party_with_bob_ahead() -> Party {
  var party = party_with_latecomer()
  party.advance_to(31_500)
  expect party.lead_from(20_500) == 10_000
  party.advance_to(33_500)
  expect party.bob_stands_ahead().order == wait(41_500)
  party
}

fn Party.bob_stands_ahead(edit self) -> Status {
  @report_next("bob", @reading(41_000, speed: 0, buffered: 2000))
}

test "a pause brings back a player that was sent ahead, and it hears what's said" {
  var party = party_with_bob_ahead()
  party.act_next("ann", :pause)
  status = party.bob_stands_ahead()
  expect status.group == :paused and status.order == jump(33_000, none)

  _ = party.stand_at("bob", 33_000)
  party.say("ann", 33_100)
  expect party.heard_at("bob", 33_000) == [33_000]
}

test "so does a seek, a skip or a brief pause, even if the player misses the countdown" {
  var party = party_with_bob_ahead()
  party.act_next("ann", each(seek(35_000, seen: 33_500), skip(-1000, seen: 33_500), Action.pause))
  party.act_next("ann", :play)
  (delay, lead) = each((0, 0), (1000, 500))
  party.advance_to(party.now + delay)
  expect party.lead_from(41_000) == lead
}

test "a player that was sent ahead stays there while the group holds for someone else" {
  var party = party_with_bob_ahead()
  _ = party.check_in("ann", buffered: 0)
  status = party.bob_stands_ahead()
  expect status.waiting_for == "ann" and status.order == wait(61_500)
}

test "a jump that never reached the player hasn't failed" {
  var party = party_with_latecomer()
  party.advance_to(each(20_750, 40_000))
  expect party.lead_from(0) == 500
}

test "a player that has been away for 10 s jumps, however little it has missed" {
  var party = party_of(["ann"])
  party.act_next("ann", :play)
  party.advance_to(20_500)
  party.join_with("bob", hour, [])
  expect party.lead_from(20_000) is none
  (now, lead) = each((30_500, none), (30_501, some(500)))
  party.advance_to(now)
  expect party.lead_from(28_000) == lead
}

test "a head start that was lost, or wasn't enough, is given again" {
  var party = party_with_bob_ahead()
  party.advance_to(43_000)
  expect party.lead_from(each(20_500, 41_000)) == 10_000
}

test "a failed jump is forgotten once the player is back, but not if it has yet to start" {
  var party = party_with_bob_ahead()
  (speed, lead) = each((1000, 500), (0, 10_000))
  party.advance_to(42_400)
  expect party.report_next("bob", party.reading(41_000, speed)).order is :play(_)
  party.advance_to(60_000)
  expect party.lead_from(41_000) == lead
}

// Bob reports that he's playing here, and the latest status that he has is from `stamp`.
fn Party.bob_plays_on(edit self, position: Position, stamp: Int) -> Status {
  @report_next("bob", Report { ..@reading(position), stamp, heard_at: stamp })
}

test "nor if it has yet to hear that it was told to stop" {
  var party = party_with_latecomer()
  party.advance_to(20_750)
  expect party.lead_from(20_500) is none
  party.advance_to(21_250)
  (stamp, lead) = each((20_750, 500), (20_500, 10_000))
  expect party.bob_plays_on(20_750, stamp).order is :play(_)
  party.advance_to(40_000)
  expect party.lead_from(21_000) == lead
}

test "in a pause, a player that's ready is back, though it's always a few orders behind" {
  var party = party_in_the_middle()
  expect party.lead_from(0) == 0
  for (buffered, stamp) in [(0, 5000), (2000, 5000), (2000, 5250)] {
    party.advance_to(party.now + 250)
    _ = party.report_next("bob", Report { ..party.reading(100_000, 0, buffered), stamp })
    expect (party.viewers[1].absence is none) == (stamp == 5250)
  }
}

test "a report from before a player was sent ahead doesn't bring it back" {
  var party = party_with_latecomer()
  party.advance_to(31_500)
  expect party.lead_from(29_990) == 10_000
  party.advance_to(31_750)
  _ = party.bob_plays_on(30_255, stamp: 31_250)
  party.advance_to(33_500)
  status = party.bob_stands_ahead()
  expect status.group == :playing and status.order == wait(41_500)
}

test "nor does it if the first such order was lost" {
  var party = party_with_latecomer()
  party.advance_to(31_250)
  reports = [(29_990, 31_000), (30_255, 31_250), (30_490, 31_250), (30_755, 31_750)]
  for (position, stamp) in reports {
    party.advance_to(party.now + 250)
    status = party.bob_plays_on(position, stamp)
    expect (status.order is :jump(_)) == (status.moment - position > 1000)
  }

  party.advance_to(33_500)
  expect party.stand_at("bob", 41_500).order == wait(42_000)
}

test "a player that plays on to where it was sent hasn't jumped, unless it has heard the order" {
  var party = party_with_latecomer()
  party.advance_to(31_500)
  (stamp, to) = each((20_499, 31_500), (20_500, 41_000))
  expect party.bob_plays_on(29_000, stamp).order == jump(to, to + 500)
}

test "the group goes on holding for a player that has yet to hear of its jump" {
  var party = party_of(["ann", "bob"])
  party.act_next("ann", :play)
  party.advance_to(20_500)
  expect party.bob_plays_on(18_900, stamp: 20_250).order == jump(20_000, 40_500)
  party.advance_to(20_550)
  expect party.bob_plays_on(18_950, stamp: 20_250).order == jump(20_000, 40_500)
  party.advance_to(20_750)
  expect party.bob_plays_on(19_150, stamp: 20_250).waiting_for == "bob"
  expect party.bob_plays_on(20_000, stamp: 20_500).waiting_for is none
}

type Offset = Int where -1001 <= it <= 1001  // from the group's moment

type Doing =
  | standing
  | standing_after_break
  | in_break(speed: wire.Speed)
  | in_early_break(speed: wire.Speed)
  | in_recap
  | moving
  | silent
  | not_yet_reporting

type Guest { offset: Offset, doing: Doing }
type Guests = List<Guest> where it.size < max_viewers

// Joins with a copy that ends at `moment`, if the story's length allows it. Returns the position.
fn Party.seat_guest(edit self, name: Str, moment: Int, doing: Doing) -> Position {
  story = moment.clamp(hour - 1000, hour + 1000)
  if doing is :standing_after_break | :in_break(_) | :in_recap {
    @join_with(name, story + 500, [
      Insert { from: moment, to: moment + 500, skippable: doing is :in_recap },
    ])
  } else if doing is :in_early_break(_) {
    @join_with(name, story + 500, [movable(0, 500)])
  } else {
    @join_with(name, story, [])
  }

  if doing is :standing_after_break | :in_early_break(_) { moment + 500 } else { moment }
}

test "a reaction reaches all who are stopped with the group, and moves no further than that takes" (
  guests: Guests,
  author: Offset,
) {
  (state, group) = each(
    (GroupState.paused, 300),
    (:paused, 8500),
    (:holding, 8500),
    (:playing, 8500),
    (:ended, hour),
  )
  var party = party_of([])
  party.join_with("ann", hour + 1000, [])
  party.act_next("ann", :seek(Seek { position: group, seen: 0 }))
  moments = guests.map(guest => (group + guest.offset).clamp(0, hour + 1000))

  // The guests are latecomers. When Ann reacts, these reports are 2,001 ms old, and the next 2,000.
  party.act_next("ann", :play)
  var positions = List<Position>()
  for i, guest in guests {
    positions.push(party.seat_guest("{i}", moments[i], guest.doing))
    if guest.doing is not :not_yet_reporting { _ = party.stand_at("{i}", positions[i]) }
  }

  party.act_next("ann", :pause)
  party.advance_to(1)
  for i, guest in guests {
    report = match guest.doing {
      :silent | :not_yet_reporting => continue
      :standing | :standing_after_break | :in_recap => party.reading(positions[i], speed: 0)
      :moving => party.reading(positions[i], speed: 1)
      :in_break(speed) => party.reading(positions[i], speed)
      :in_early_break(speed) => Report { ..party.reading(positions[i], speed), early: 0 }
    }

    _ = party.report_next("{i}", report)
  }

  // Latecomers aren't waited for, so the group is playing once its countdown ends.
  party.advance_to(if state is :playing { 1501 } else { 1502 })
  if state is not :paused { party.act_next("ann", :play) }
  party.advance_to(2001)
  own = (group + author).clamp(0, hour + 1000)
  expect state_of(party.group()) == state
  party.say("ann", own)

  var earliest = own
  is_said_together = state is not :playing and (own - group).abs() <= 1000
  for i, guest in guests {
    shown = match guest.doing {
      :standing | :standing_after_break | :in_early_break(_) => moments[i]
      :in_break(_) => moments[i] - 1
      :in_recap | :moving | :silent | :not_yet_reporting => continue
    }

    if is_said_together and (moments[i] - group).abs() <= 1000 and shown >= own - 2000 {
      expect party.heard_at("{i}", positions[i]).size == 1
      earliest = min(earliest, shown)
    }
  }

  expect party.heard_at("ann", own) == [earliest]
}

// Bob never gets past 5,002. Ann speaks both before and after that.
type Spot = Int where 0 <= it <= 4
type Guess = Int where 0 <= it <= 2

type Move =
  | say(Spot)
  | report(at: Spot, is_reply_lost: Bool)
  | guess(at: Spot, about: Spot?, nth: Guess)

type Moves = List<Move> where it.size <= 500  // Ann may not say more than that.

// What Bob is told in a party where Ann says only what's at or before `last_said`.
fn told_to_bob(moves: [Move], last_said: Int) -> List<Text> {
  var party = party_of(["ann", "bob"]), told = List<Text>(), got = List<wire.Id>()
  for move in moves {
    at = match move {
      :say(at) => {
        if 5000 + at <= last_said { party.say("ann", 5000 + at) }
        continue
      }
      :report(at, is_reply_lost) => {
        if is_reply_lost { got = [] }
        at
      }
      :guess(at, about, nth) => {
        got = [if about is some(spot) { (5000 + spot) * 8000 + nth } else { nth }]
        at
      }
    }

    report = Report { ..party.reading(5000 + min(at, 2)), got }
    status = party.report_next("bob", report) catch reason {
      told.push("{reason}")
      continue
    }

    told.push("{status}")
    got = status.reactions.map(reaction => reaction.id)
  }

  told
}

test "what a viewer is told doesn't depend on reactions that they haven't reached" (moves: Moves) {
  expect told_to_bob(moves, last_said: 5004) == told_to_bob(moves, last_said: 5002)
}

fn movable(from: Position, to: Position) -> Insert {
  Insert { from, to, skippable: false, movable: true }
}

// These are at the moments 30,000 and 600,000.
const two_breaks: List<Insert> = [movable(30_000, 45_000), movable(615_000, 635_000)]

// Bob's copy opens with a minute's break that can't be moved. Nobody has reported yet.
fn party_with_breaks(cats: [Insert] = two_breaks, story: Size = hour) -> Party {
  var party = Party(story, opened_by: :v4(1), now: 0)
  party.join_with("ann", story, [])
  party.join_with("bob", story + 60_000, [Insert { from: 0, to: 60_000, skippable: false }])
  party.join_with("cat", story + cats.sum(insert => insert.to - insert.from), cats)
  party
}

fn Party.add_dan(edit self) { @join_with("dan", hour + 35_000, two_breaks) }

fn Party.cat_has_watched(edit self, watched: wire.Starts, position: Position = 0) -> Status {
  @report_next("cat", Report { ..@reading(position, speed: 0), watched })
}

test "a break that has been watched is skippable from then on, for that seat alone" {
  var party = party_with_breaks()
  party.add_dan()
  party.act_next("ann", seek(30_000, seen: 0))
  expect party.stand_at("cat", 35_000).order == wait(none)
  for _ in 0..each(1, 2) {
    expect party.cat_has_watched([30_000], position: 45_000).order == wait(none)
  }

  expect party.stand_at("cat", 35_000).order == jump(45_000, none)
  expect party.stand_at("dan", 35_000).order == wait(none)
}

test "the group doesn't hold for a watched break after skipping back, but does for the next" {
  var party = party_with_breaks()
  party.act_next("ann", seek(40_000, seen: 0))
  party.act_next("ann", :play)
  _ = party.cat_has_watched([30_000, 30_000], position: 55_000)
  party.act_next("ann", skip(-10_500, seen: 0))
  party.advance_to(1000)

  // A repeat of her join forgets nothing.
  party.join_with("cat", hour + 35_000, two_breaks)
  status = party.report_next("cat", party.reading(30_100))
  expect status.group == :playing and status.order == jump(45_000, 1000)

  party.act_next("ann", seek(600_000, seen: 1000))
  expect party.report_next("cat", party.reading(615_000)).waiting_for == "cat"
}

test "a viewer in a break that they've watched isn't sitting through it" {
  var party = party_with_breaks()
  party.act_next("ann", seek(30_000, seen: 0))
  _ = party.cat_has_watched([30_000], position: 35_000)
  party.say("ann", 30_000)
  expect party.heard_at("ann", 30_000) == [30_000]
}

test "only the start of a movable break can be listed as watched" {
  recap = Insert { from: 5000, to: 6000, skippable: true, movable: true }
  fixed = Insert { from: 7000, to: 8000, skippable: false }
  var party = party_with_breaks([recap, fixed, movable(30_000, 45_000)])
  before = party.viewers[2]
  wrong = each(0, 5000, 7000, 30_001, 45_000, 2 * hour)
  expect party.cat_has_watched([30_000, wrong]) fails :bad_position
  expect party.viewers[2].edition == before.edition and party.viewers[2].last_report == 0
}

// Everyone reports from 0, Ann presses play, and Bob plays his break.
fn Party.begin_bobs_hold(edit self) {
  for token in @viewers.map(viewer => viewer.token) { _ = @stand_at(token, 0) }
  @act_next("ann", :play)
  expect @bob_plays(0) is Status { group: :holding, moment: 0, .. }
}

fn Party.bob_plays(edit self, position: Position) -> Status {
  @report_next("bob", @reading(position))
}

fn Party.cat_plays_early(
  edit self,
  early: Position,
  speed: Int = 1000,
  buffered: Int = 30_000,
) -> Status {
  @report_next("cat", Report { ..@reading(0, speed, buffered), early })
}

const play_on = steering.Order.play(steering.Play { speed: 1000 })

test "an early break holds the group to its end, and nobody else is sent to one for it" {
  var party = party_with_breaks()
  party.add_dan()
  party.begin_bobs_hold()
  _ = party.report_next("dan", party.reading(0, speed: 0, buffered: 0))
  expect party.cat_plays_early(31_000, buffered: 14_000).order == play_on
  expect party.stand_at("bob", 60_000) is Status { group: :holding, moment: 0, .. }

  status = party.stand_at("dan", 0)
  expect status.order == wait(14_500) and status.waiting_for == "cat"

  _ = party.cat_plays_early(44_900, buffered: 100)
  expect party.stand_at("ann", 0).order == wait(600)
}

// How long the group will hold for Cat alone, after a report that took `age` to arrive.
fn early_hold(early: Position, speed: Int, buffered: Int, age: Size) -> Int {
  var party = party_with_breaks()
  party.act_next("ann", :play)
  report = Report { ..party.reading(0, speed, buffered), early }
  _ = party.report_next("cat", report)
  party.advance_to(age)
  expect party.report_next("cat", report).order == play_on
  party.hold()
}

test early_hold {
  30_000, 1000, 500, 0      => 15_500
  30_000, 1000, 499, 0      => 20_000
  30_000, 0, 30_000, 0      => 20_000
  44_900, 1000, 99, 0       => 20_000
  44_999, 1000, 0, 0        => 20_000
  44_999, 1000, 1, 0        => 501
  30_000, 1000, 30_000, 400 => 15_100
  44_900, 1000, 100, 400    => 500
  44_900, 1000, 30_000, 400 => 500
}

test "an early break stops for a pause but not for a seek, and its player rejoins afterward" {
  var party = party_with_breaks()
  party.begin_bobs_hold()
  _ = party.cat_plays_early(31_000)
  party.act_next("ann", :pause)
  expect party.cat_plays_early(31_000).order == wait(none)

  party.act_next("ann", seek(100_000, seen: 0))
  expect party.cat_plays_early(31_000, speed: 0).order == wait(none)
  party.act_next("ann", :play)
  expect party.cat_plays_early(31_000, speed: 0).order == play_on
  expect party.cat_has_watched([30_000]).order is :jump(steering.Jump { to: 115_000, .. })
}

test "a player that stays in an early break is held for only so long, and is sent no spoiler" {
  // Her time for stalls starts after the half second that ends Bob's break.
  (speed, limit) = each((0, start_notice + 20_000), (1000, 240_000))
  var party = party_with_breaks()
  party.say("ann", 20_000)
  party.begin_bobs_hold()
  expect party.cat_plays_early(44_000, speed).reactions.is_empty()

  lost = party.watch(400_000, it => {
    _ = it.bob_plays(60_000 + it.playhead.moment)
    status = it.cat_plays_early(44_000, speed)
    expect status.order == play_on and status.reactions.is_empty()
  })

  expect lost == limit
  expect party.heard_at("cat", 19_999) == []
  expect party.heard_at("cat", 20_000) == [20_000]
}

test "a viewer who is paused in an early break hears what's said" {
  var party = party_with_breaks()
  _ = party.cat_plays_early(31_000, speed: 0)
  party.say("ann", 200)
  expect party.cat_plays_early(31_000, speed: 0).reactions.map(it => it.moment) == [0]
}

test "an early break has to be an unwatched movable one, taken from the story" {
  recap = Insert { from: 5000, to: 6000, skippable: true, movable: true }
  fixed = Insert { from: 7000, to: 8000, skippable: false }
  var party = party_with_breaks([recap, fixed, movable(9000, 10_000)] + two_breaks)
  _ = party.cat_has_watched([9000])
  before = party.viewers[2]
  (position, early) = each(
    (0, 5000),
    (0, 7000),
    (0, 9000),
    (0, 29_999),
    (0, 45_000),
    (0, 615_000),
    (0, 2 * hour),
    (5000, 31_000),
    (9000, 31_000),
    (31_000, 31_000),
  )

  report = Report { ..party.reading(position), early, watched: [615_000] }
  expect party.report_next("cat", report) fails :bad_position
  expect party.viewers[2].edition == before.edition and party.viewers[2].last_report == 1
}

fn take_break(from: Int, to: Int) -> steering.Order { :take_break(steering.Break { from, to }) }

test "in someone's break, a player is given each of its own from the next 10 minutes" {
  (second, expected) = each((615_000, take_break(615_000, 635_000)), (615_001, wait(60_500)))
  var party = party_with_breaks([movable(30_000, 45_000), movable(second, 635_000)])
  party.begin_bobs_hold()

  // The first reply is lost.
  for _ in 0..2 {
    expect party.stand_at("cat", 0).order == take_break(30_000, 45_000)
  }

  expect party.cat_has_watched([30_000]).order == expected
  expect party.cat_has_watched([30_000, second]).order == wait(60_500)
  expect party.stand_at("ann", 0).order == wait(60_500)
}

type Obstacle =
  | pause
  | bob_stalls
  | bob_stands_still
  | bob_is_silent
  | bob_has_left
  | cat_is_loading
  | cat_is_moving
  | cat_is_away

test "no break is given unless another is holding the group, and the player stands ready" {
  var party = party_with_breaks()
  party.begin_bobs_hold()
  var report = party.reading(0, speed: 0)
  match each(Obstacle.all) {
    :pause => party.act_next("ann", :pause)
    :bob_stalls => bob_stalls(edit party)
    :bob_stands_still => _ = party.stand_at("bob", 0)
    :bob_is_silent => party.advance_to(2001)
    :bob_has_left => party.leave("bob")
    :cat_is_loading => report.buffered = 1999
    :cat_is_moving => report.speed = 1
    :cat_is_away => report.position = 1001
  }

  expect party.report_next("cat", report).order is :wait(_) | :jump(_)
}

// What Cat is told at `position`, if she has just this break and Bob has got that far in his.
fn order_in_bobs_hold(
  bob: Position,
  cats: Insert,
  position: Position,
  story: Size,
) -> steering.Order {
  var party = party_with_breaks([cats], story)
  party.begin_bobs_hold()
  _ = party.bob_plays(bob)
  party.stand_at("cat", position).order
}

test order_in_bobs_hold {
  55_500, movable(30_000, 45_000), 0, hour => take_break(30_000, 45_000)
  55_501, movable(30_000, 45_000), 0, hour => wait(4999)
  57_000, movable(30_000, 45_000), 0, hour => wait(3500)
  0, movable(30_000, 269_500), 0, hour     => take_break(30_000, 269_500)
  0, movable(30_000, 269_501), 0, hour     => wait(60_500)
  0, movable(58_999, 75_000), 0, 60_000    => take_break(58_999, 75_000)
  0, movable(59_000, 75_000), 0, 60_000    => wait(60_500)
  0, movable(60_000, 75_000), 0, 60_000    => wait(60_500)
  0, movable(500, 15_500), 499, hour       => take_break(500, 15_500)
  0, movable(500, 15_500), 500, hour       => play_on
  0, movable(500, 15_500), 15_500, hour    => wait(61_000)
}

test "only the next unwatched movable break is given, even if a later one would fit" {
  recap = Insert { from: 5000, to: 6000, skippable: true, movable: true }
  fixed = Insert { from: 7000, to: 8000, skippable: false }
  var party = party_with_breaks([recap, fixed, movable(9000, 300_000), movable(310_000, 311_000)])
  party.begin_bobs_hold()
  expect party.stand_at("cat", 0).order == wait(60_500)
  expect party.cat_has_watched([9000]).order == take_break(310_000, 311_000)
}

test "a latecomer has no time for breaks, and so is given none" {
  var party = party_with_breaks()
  party.begin_bobs_hold()
  party.add_dan()
  expect party.stand_at("dan", 0).order == wait(60_500)
}

test "an early break uses up the time that the next would need" {
  (end, expected) = each((839_000, take_break(615_000, 839_000)), (839_001, wait(60_500)))
  var party = party_with_breaks([movable(30_000, 45_000), movable(615_000, end)])
  party.begin_bobs_hold()
  _ = party.watch(15_500, it => {
    _ = it.bob_plays(it.now)
    _ = if it.now < 15_000 {
      it.cat_plays_early(30_000 + it.now)
    } else {
      it.cat_has_watched([30_000])
    }
  })

  expect party.stand_at("cat", 0).order == expected
}

test "a player that was sent ahead isn't ready, and so is given no break" {
  var party = party_with_breaks([movable(300_000, 315_000)])
  party.act_next("ann", :play)
  _ = party.check_in("cat", buffered: 0)
  party.advance_to(31_000)
  expect party.stand_at("cat", 0).order == jump(11_500, 31_500)
  party.advance_to(35_000)
  expect party.stand_at("cat", 11_500).order == jump(25_000, 45_000)

  expect party.bob_plays(0).waiting_for == "bob"
  expect party.stand_at("cat", 25_000).order == wait(105_500)
}

type Sign = is_ready | stalls | plays_break | plays_early_break | pauses | plays | all_watch_along
type Seat = Int where 0 <= it <= 2
type Quiet = Int where 0 <= it <= 120_000  // Any longer, and every seat might lapse.
type Signs = List<(Seat, Sign, Quiet)> where it.size <= 12

// Anyone who has no seat joins first. Each copy ends with a movable break of 150 s.
fn Party.hear_from(edit self, seat: Seat, sign: Sign) {
  name = "{seat}"
  @join_with(name, hour + 150_000, [movable(hour, hour + 150_000)])
  here = @reading(@playhead.moment)
  _ = @report_next(name, match sign {
    :stalls => Report { ..here, buffered: 0 }
    :plays_break => @reading(hour + seat * 74_000)
    :plays_early_break => Report { ..here, early: hour + seat * 74_000 }
    else => here
  })

  if sign is :pauses { @act_next(name, :pause) }
  if sign is :plays { @act_next(name, :play) }
}

// Nobody is heard from, but the party is brought up to date this often, as a request would do.
fn Party.stay_quiet(edit self, time: Int, tick: Int) {
  end = @now + time
  while @now < end { @advance_to(min(@now + tick, end)) }
}

fn party_after(signs: Signs, tick: Int) -> Party {
  var party = party_of([])
  for seat in 0..2 { party.hear_from(seat, :is_ready) }
  party.hear_from(0, :plays)
  for (seat, sign, quiet) in signs {
    // That's long enough for a latecomer's time to be granted.
    for _ in 0..if sign is :all_watch_along { 20 } else { 0 } {
      for watcher in 0..=2 { party.hear_from(watcher, :is_ready) }
      party.stay_quiet(1700, tick)
    }

    party.hear_from(seat, sign)
    party.stay_quiet(quiet, tick)
  }

  party
}

// The hold, the time left for stalls and for breaks, and how soon that's renewed.
fn times_in(take patience: Patience) -> [Int; 4] {
  hold = patience.hold()
  patience.observe(:stalled)
  [hold, patience.hold(), patience.longest_break(), patience.until_renewal]
}

test "the group waits for everyone just as long, whether or not requests keep coming" (
  signs: Signs,
) {
  (quiet, busy) = (party_after(signs, tick: 120_000), party_after(signs, tick: 250))
  expect quiet.playhead == busy.playhead
  expect quiet.viewers.map(it => times_in(it.patience))
    == busy.viewers.map(it => times_in(it.patience))
}
