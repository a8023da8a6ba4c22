// Whole evenings, with players that obey their orders as README.md says, on a network that delays,
// reorders, repeats and loses datagrams. The players know nothing of the server's clock.
import random { Rng }
import ./edition { Edition, Insert, Position }
import ./party { Party }
import ./wire { Id, React, Report, Skip, Status }

const story = 300_000
const tick = 10

// `left_at` is where the player stood in the story, in microseconds.
type EarlyBreak { end: Int, left_at: Int }

type Friend {
  name: Text,
  inserts: List<Insert> = [],
  longer_by: Int = 0,  // than the party's story
  clock_ahead: Int,
  drift_per_million: Int,
  buffer_size: Int = 15_000,
  download_speed: Int = 3000,  // in thousandths of normal speed
  load_delay: Int = 300,       // after a jump that empties the buffer
  keeps_buffer: Bool = true,   // if a jump lands in it
  delay_out: Int = 0,          // to the server, beyond the network's own
  delay_back: Int = 0,         // and from it
  report_interval: Int = 250,
  micros: Int = 0,  // the position, finely enough for a slight change of speed
  loaded_to: Int = 0,
  loads_from: Int = 0,
  silent_until: Int = 0,
  speed: Int = 0,
  until: Int? = none,
  seq: Int = 0,
  ignores_up_to: Int = 0,
  stamp: Int = 0,
  heard_at: Int = 0,
  got: List<Id> = [],
  jumps: List<Int> = [],  // how far ahead of the group each one aimed
  early: EarlyBreak? = none,
  early_breaks: Int = 0,
  watched: List<Position> = [],  // each break that it has played through, as often as it has
  listed: List<Size> = [],       // how many of those it had watched by each report
  answered: Size = 0,            // and how many the server is known to have heard of
  furthest: Int = 0,
  missed: Int = 0,  // how much story it has jumped over
  seconds_seen: Set<Int> = Set(),
  reactions_seen: Set<Int> = Set(),
}

fn Friend.clock(self, now: Int) -> Int { @clock_ahead + now + now * @drift_per_million / 1_000_000 }

// What's on the screen, which may be an early break.
fn Friend.showing(self) -> Int { @micros / 1000 }

fn Friend.position(self) -> Int { (@early?.left_at else @micros) / 1000 }

fn Friend.length(self) -> Int {
  story + @longer_by + @inserts.sum(insert => insert.to - insert.from)
}

fn Friend.moment(self) -> Int {
  @position() - @inserts.sum(insert => @position().clamp(insert.from, insert.to) - insert.from)
}

fn Friend.is_in_break(self) -> Bool {
  @inserts.any(insert => not insert.skippable and insert.from <= @showing() < insert.to)
}

fn Friend.run(edit self, now: Int) {
  if now >= @loads_from {
    loaded = @download_speed * now / 1000 - @download_speed * (now - tick) / 1000
    @loaded_to =
      min(@loaded_to + loaded, min(@showing() + @buffer_size, @early?.end else @length()))
  }

  before = @showing()
  @micros = min(@micros + @speed * tick, @loaded_to * 1000)
  for insert in @inserts {
    if insert.movable and before < insert.to <= @showing() { @watched.push(insert.from) }
  }

  if @early is some(early) and @showing() == early.end {
    @go_to(early.left_at, now)
    @early = none
    @speed = 0
  }

  @furthest = max(@furthest, @moment())
  if @speed > 0 { @seconds_seen.add(@moment() / 1000) }
  @start_if_due(now)
}

fn Friend.start_if_due(edit self, now: Int) {
  if @until is some(until) and @clock(now) >= until {
    @speed = 1000
    @until = none
  }
}

fn Friend.go_to(edit self, micros: Int, now: Int) {
  if not (@keeps_buffer and @showing() <= micros / 1000 <= @loaded_to) {
    @loaded_to = micros.ceil_div(1000)
    @loads_from = max(@loads_from, now + @load_delay)
  }

  @micros = micros
  @ignores_up_to = @seq
}

fn Friend.report(edit self, now: Int) -> Report {
  @seq += 1
  @listed.push(@watched.size)
  buffered = @loaded_to - @showing()
  Report {
    clock: @clock(now),
    position: @position(),
    speed: if buffered > 0 { @speed } else { 0 },
    buffered,
    stamp: @stamp,
    heard_at: @heard_at,
    got: @got,
    watched: copy @watched[@answered..],
    early: @early.map(_ => @showing()),
  }
}

fn Friend.obey(edit self, status: Status, now: Int) {
  for reaction in status.reactions {
    expect @seconds_seen.any(second => second >= reaction.moment / 1000)
    @reactions_seen.add(reaction.id)
  }

  if status.seq <= @ignores_up_to { return }
  @ignores_up_to = status.seq
  @answered = @listed[status.seq - 1]
  @stamp = status.stamp
  @heard_at = @clock(now)
  @got = status.reactions.map(reaction => reaction.id)
  @speed = 0
  @until = none
  match status.order {
    :play(play) => @speed = play.speed
    :wait(wait) => @until = wait.until
    :take_break(next) => {
      expect @early is none
      if @inserts.any(insert => insert.from <= @position() < insert.to) { return }
      @early = EarlyBreak { end: next.to, left_at: @micros }
      @go_to(next.from * 1000, now)
      @speed = 1000
      @early_breaks += 1
    }
    :jump(jump) => {
      expect @early is none
      @go_to(jump.to * 1000, now)
      @until = jump.until
      @missed += max(@moment() - @furthest, 0)
      @jumps.push(@moment() - status.moment)
    }
  }

  @start_if_due(now)
}

type Message = report(seq: Int, report: Report) | status(Status)
type Packet { arrives: Int, friend: Int, message: Message }

type Evening {
  party: Party,
  rng: Rng?,
  friends: List<Friend> = [],
  network: List<Packet> = [],
  lost_in_20: Int = 1,
}

// With no seed, the network is fast and has no faults.
fn Evening.new(seed: u8?, take friends: List<Friend>) -> Evening {
  party = Party(story, opened_by: :v4(1), now: 0)
  var evening = Evening { party, rng: seed.map(it => random.new(it)) }
  for friend in take friends { evening.join(friend) }
  evening
}

fn Evening.join(edit self, take friend: Friend) {
  edition = Edition.of(friend.length(), friend.inserts) else panic("it's valid")
  _ = @party.join(friend.name, friend.name, friend.name, edition)
  friend.stamp = @party.now
  friend.heard_at = friend.clock(@party.now + friend.delay_back)
  friend.silent_until = @party.now + friend.delay_back
  @friends.push(friend)
}

// Of every 20 datagrams, one is doubled, and usually one is lost.
fn Evening.send(edit self, friend: Int, message: Message) {
  Friend { silent_until, delay_out, delay_back, .. } = @friends[friend]
  if @party.now < silent_until { return }
  leaves = @party.now + if message is :status(_) { delay_back } else { delay_out }
  edit rng = @rng else {
    @network.push(Packet { arrives: leaves + tick, friend, message })
    return
  }

  copies = match rng.below(20) {
    1 => 2
    drawn if drawn <= @lost_in_20 => 0
    else => 1
  }

  for _ in 0..copies {
    delay = 20 + rng.below(if rng.chance(0.1) { 500 } else { 60 })
    @network.push(Packet { arrives: leaves + delay, friend, message })
  }
}

fn Evening.deliver(edit self, packet: Packet) {
  match packet.message {
    :report(seq, report) => {
      status = @party.report(@friends[packet.friend].name, seq, report) catch :stale { return }
      @send(packet.friend, :status(status))
    }
    :status(status) => @friends[packet.friend].obey(status, @party.now)
  }
}

fn Evening.run_for(edit self, time: Int) {
  for _ in 0..time / tick {
    now = @party.now + tick
    @party.advance_to(now)
    for edit friend in @friends { friend.run(now) }

    arrived = @network.filter(packet => packet.arrives <= now)
    @network.retain(packet => packet.arrives > now)
    for packet in arrived { @deliver(packet) }

    for i in 0..@friends.size {
      if (now + i * 70) % @friends[i].report_interval != 0 { continue }
      report = @friends[i].report(now)
      @send(i, :report(@friends[i].seq, report))
    }
  }
}

// Everyone is watching, and no two are more than 80 ms apart, for the next five seconds.
fn Evening.expect_together(edit self) {
  for _ in 0..50 {
    @run_for(100)
    moments = @friends.map(friend => friend.moment()).sorted()
    expect moments[moments.size - 1] - moments[0] <= 80
    expect @friends.all(friend => friend.speed > 0)
  }
}

// Nothing is loaded for this long. If `is_silent`, no datagram gets through either.
fn Evening.cut_line(edit self, friend: Int, time: Int, is_silent: Bool) {
  @friends[friend].loads_from = max(@friends[friend].loads_from, @party.now + time)
  if is_silent { @friends[friend].silent_until = @party.now + time }
}

// The second friend plays within a second of the first for all this time, and never jumps.
fn Evening.expect_back(edit self, time: Int) {
  jumps = @friends[1].jumps.size
  for _ in 0..time / tick {
    expect @friends[1].speed > 0 and @friends[1].jumps.size == jumps
    expect (@friends[1].moment() - @friends[0].moment()).abs() <= 1000
    @run_for(tick)
  }
}

fn ann() -> Friend {
  Friend { name: "ann", clock_ahead: 1_800_000_000_000, drift_per_million: 0 }
}

fn bob() -> Friend {
  recap = Insert { from: 0, to: 40_000, skippable: true }
  ads = Insert { from: 100_000, to: 145_000, skippable: false }
  Friend { name: "bob", inserts: [recap, ads], clock_ahead: 12, drift_per_million: 500 }
}

fn cat() -> Friend {
  ads = Insert { from: 120_000, to: 300_000, skippable: true }
  Friend { name: "cat", inserts: [ads], clock_ahead: 555_555, drift_per_million: -500 }
}

test "friends with different clocks and copies stay together, and nobody misses any story" {
  var evening = Evening(each(1, 2, 3, 4, 5), [ann(), bob(), cat()])
  evening.run_for(1000)
  evening.party.act("ann", 1, :play)
  evening.party.act("ann", 2, :react(React { position: 60_000, text: "after Bob's break" }))
  evening.run_for(5000)
  evening.expect_together()

  evening.run_for(110_000)  // through Bob's break
  evening.expect_together()

  evening.party.act("bob", 1, :skip(Skip { by: -10_000, seen: evening.friends[1].stamp }))
  evening.run_for(7000)
  evening.expect_together()

  evening.run_for(80_000)  // past Cat's break
  evening.expect_together()

  evening.run_for(160_000)
  for friend in evening.friends {
    expect friend.moment() == story and friend.speed == 0
    expect friend.seconds_seen.size == story / 1000 + 1
    expect friend.reactions_seen.size == 1
    expect friend.jumps.size <= 2
  }
}

test "the group sits out a break that follows a recap, and then plays on together" {
  start = each(0, 5000)
  recap = Insert { from: start, to: start + 30_000, skippable: true }
  ads = Insert { from: recap.to, to: recap.to + 20_000, skippable: false }
  var evening = Evening(each(1, 2, 3), [ann(), Friend { ..bob(), inserts: [recap, ads] }])
  evening.run_for(3000)
  evening.party.act("ann", 1, :play)

  // The hold begins once a report from the break gets through.
  evening.run_for(start + 3000)
  held_at = evening.friends[0].moment()
  evening.run_for(16_000)
  expect evening.friends[0].moment() == held_at
  expect ads.from < evening.friends[1].position() < ads.to and evening.friends[1].jumps.size == 1

  evening.run_for(25_000)
  evening.expect_together()
}

test "the group leaves a dead line behind, and that viewer catches up when it's mended" {
  load_delay = each(300, 6000)
  var evening = Evening(each(1, 2, 3), [ann(), Friend { ..cat(), load_delay }])
  evening.run_for(2000)
  evening.party.act("ann", 1, :play)
  evening.run_for(10_000)
  start = evening.friends[0].moment()

  evening.friends[1].download_speed = 0
  evening.run_for(70_000)

  // Cat had to load at the start, so the first notice came out of her 20 s.
  lost = 70_000 - (evening.friends[0].moment() - start)
  expect (lost - 19_500).abs() <= 100

  evening.friends[1].download_speed = 3000
  evening.run_for(30_000)
  evening.expect_together()
}

test "a viewer who is left behind catches up with any buffer" {
  (load_delay, buffer_size) = (each(300, 1500, 6000), each(2000, 12_500))
  straggler = Friend { ..cat(), load_delay, buffer_size, download_speed: 0 }
  var evening = Evening(each(1, 2, 3), [ann(), straggler])
  evening.party.act("ann", 1, :play)
  evening.run_for(40_000)

  evening.friends[1].download_speed = 3000
  evening.run_for(60_000)
  evening.expect_together()
}

fn bob_with(buffer_size: Int, load_delay: Int, download_speed: Int) -> Friend {
  Friend { ..bob(), inserts: [], buffer_size, load_delay, download_speed }
}

// Ann has played for 20 s, and the latecomer has just joined.
fn joined_late(seed: u8?, latecomer: Friend) -> Evening {
  var evening = Evening(seed, [ann()])
  evening.party.act("ann", 1, :play)
  while evening.friends[0].moment() < 20_000 { evening.run_for(tick) }
  evening.join(latecomer)
  evening
}

test "a latecomer with a slow player is with the group in 35 s, and nobody stops for him" {
  slow = each(bob_with(4000, 1500, 4000), bob_with(2000, 6000, 1250))
  var evening = joined_late(each(none, 1, 2), slow)
  evening.run_for(35_000)
  evening.expect_back(60_000)
  expect (evening.friends[0].moment() - 115_000).abs() <= 80
}

test "a slow player whose line was dead is waited for 20 s, and is back 35 s after it's mended" {
  var evening = Evening(each(none, 1, 2), [ann(), bob_with(4000, 1500, 4000)])
  evening.run_for(3000)
  evening.party.act("ann", 1, :play)
  evening.run_for(8000)
  start = evening.friends[0].moment()

  evening.cut_line(1, 57_000, is_silent: each(false, true))
  evening.run_for(92_000)
  evening.expect_back(60_000)
  expect evening.friends[1].jumps.all(lead => lead <= 10_000)

  // Bob had to load at the start, so the first notice came out of his 20 s.
  lost = 152_000 - (evening.friends[0].moment() - start)
  expect (lost - 19_500).abs() <= 100
}

test "a latecomer with a quick player needs one short jump" {
  var evening = joined_late(none, bob_with(4000, 0, 10_000))
  evening.run_for(2000)
  evening.expect_back(60_000)
  expect evening.friends[1].jumps == [500]
}

test "a slow player with a large buffer loads what it missed, and isn't sent ahead" {
  var evening = joined_late(none, bob_with(15_000, 1500, 4000))
  evening.run_for(4000)
  evening.expect_back(60_000)
  expect evening.friends[1].jumps == [500, 500]
}

test "a slow player that falls behind by skipping an insert is back in 35 s" {
  ads = Insert { from: 55_000, to: 100_000, skippable: true }
  var evening =
    joined_late(each(none, 1, 2), Friend { ..bob_with(2000, 6400, 1250), inserts: [ads] })
  evening.run_for(30_000)
  evening.expect_back(4000)
  evening.run_for(36_000)
  evening.expect_back(60_000)
}

// Half of the draws are one of the two ends.
fn draw(edit rng: Rng, low: Int, high: Int) -> Int {
  match rng.below(4) {
    0 => low
    1 => high
    else => low + rng.below(high - low + 1)
  }
}

// It has room for 2 s, has that within 8 s of a jump, and loads 1.25 times as fast as it plays.
fn player_within_limit(edit rng: Rng) -> Friend {
  download_speed = draw(edit rng, 1250, 10_000)
  load_delay = draw(edit rng, 0, 8000 - 2_000_000.ceil_div(download_speed))
  player = bob_with(draw(edit rng, 2000, 15_000), load_delay, download_speed)
  Friend { ..player, keeps_buffer: rng.chance(0.5) }
}

type Setback = joins_late | skip | short_skip | dead_line

fn network_seed(edit rng: Rng) -> u8? {
  if rng.chance(0.5) { u8(rng.below(256)) } else { none }
}

// The group's patience with the player may be used up, or run out partway through the setback.
fn just_after(setback: Setback, player: Friend, seed: u8?, edit rng: Rng) -> Evening {
  if setback is :joins_late { return joined_late(seed, player) }

  var evening = Evening(seed, [ann(), player])
  evening.party.act("ann", 1, :play)
  evening.cut_line(1, draw(edit rng, 0, 20_000), is_silent: false)
  evening.run_for(draw(edit rng, 20_000, 50_000))
  if setback is :skip | :short_skip {
    furthest = if setback is :skip { 20_000 } else { 1500 }
    skip = Skip { by: draw(edit rng, -furthest, furthest), seen: evening.party.now }
    evening.party.act("ann", 2, :skip(skip))
  } else {
    outage = draw(edit rng, 1000, 50_000)
    evening.cut_line(1, outage, is_silent: rng.chance(0.5))
    evening.run_for(outage)

    // It may be as slow to start loading again as it is after a jump.
    evening.cut_line(1, draw(edit rng, 0, player.load_delay), is_silent: false)
  }

  evening
}

test "any player within the limit is back 35 s after any setback, and stays" (seed: u32) {
  var rng = random.new(seed)
  player = player_within_limit(edit rng)
  network = network_seed(edit rng)
  var evening = just_after(each(Setback.all), player, network, edit rng)
  evening.run_for(35_000)
  evening.expect_back(30_000)
}

// No round trip is over 1.5 s, even at the network's slowest. Half of these lines are lopsided.
fn Friend.on_any_line(self, network: u8?, edit rng: Rng) -> Friend {
  slowest = if network is none { tick } else { 520 }
  ticks = draw(edit rng, 0, (1500 - 2 * slowest) / tick)
  out = if rng.chance(0.5) { ticks / 2 } else { draw(edit rng, 0, ticks) }
  Friend { ..self, delay_out: out * tick, delay_back: (ticks - out) * tick }
}

test "that goes for any line within the limit too" (seed: u32) {
  set_time_limit(120s)
  var rng = random.new(seed)
  var player = player_within_limit(edit rng)
  player.report_interval = draw(edit rng, 24, 26) * tick

  // One that starts loading within a round trip can be playing before its orders catch up.
  if each(false, true) { player.load_delay = draw(edit rng, 0, 1500) }
  network = network_seed(edit rng)
  player = player.on_any_line(network, edit rng)
  var evening = just_after(each(Setback.all), player, network, edit rng)
  evening.run_for(35_000)
  evening.expect_back(30_000)
}

const hour = 3_600_000

// Ann is ten minutes into an hour's film, and the latecomer has just joined. A round trip that's an
// odd number of ticks takes one more on the way to the server.
fn joined_from_afar(round_trip: Int, latecomer: Friend) -> Evening {
  var evening = Evening { party: Party(hour, opened_by: :v4(1), now: 0), rng: none }
  evening.join(Friend { ..ann(), longer_by: hour - story })
  evening.party.act("ann", 1, :skip(Skip { by: 595_000, seen: 0 }))
  evening.party.act("ann", 2, :play)
  _ = evening.run_until_ann_reaches(600_000)

  delay_back = round_trip / 2 / tick * tick - tick
  delay_out = round_trip - delay_back - 2 * tick
  evening.join(Friend { ..latecomer, longer_by: hour - story, delay_out, delay_back })
  evening
}

test "the slowest player is back in 35 s with a round trip of 1.5 s, ten minutes into a film" {
  slowest = Friend { ..bob_with(2000, 6400, 1250), report_interval: each(240, 250, 260) }
  var evening = joined_from_afar(1500, slowest)
  evening.run_for(35_000)
  evening.expect_back(120_000)
}

fn Friend.emptied_by_jumps(self) -> Friend { Friend { ..self, keeps_buffer: false } }

// The latecomer is with Ann after `time`, and until two minutes are up. She never stops.
fn Evening.expect_settled_in(edit self, time: Int) {
  for _ in 0..time / tick {
    @run_for(tick)
    expect @friends[0].speed > 0
  }

  @expect_back(120_000 - time)
  expect (@friends[0].moment() - 720_000).abs() <= 80
}

test "a quick player on a distant line is with the group in 35 s, and stays" {
  (round_trip, quick) = each(
    (450, bob_with(8000, 0, 2250).emptied_by_jumps()),
    (600, bob_with(8000, 0, 2000).emptied_by_jumps()),
    (900, bob_with(11_000, 500, 4500).emptied_by_jumps()),
    (1200, bob_with(13_000, 0, 2500).emptied_by_jumps()),
    (1500, bob_with(2500, 400, 7000)),
  )

  var evening = joined_from_afar(round_trip, quick)
  evening.expect_settled_in(35_000)
}

test "it's also back 35 s after its line is mended, and after a skip" {
  var evening = joined_from_afar(900, bob_with(11_000, 500, 4500).emptied_by_jumps())
  evening.run_for(35_000)
  evening.expect_back(60_000)

  start = evening.friends[0].moment()
  evening.cut_line(1, 40_000, is_silent: true)
  evening.run_for(75_000)
  expect (evening.friends[0].moment() - start - 55_000).abs() <= 80
  evening.expect_back(60_000)

  evening.skip(60_000)
  evening.run_for(35_000)
  evening.expect_back(60_000)
}

// Bob has a round trip of 1.5 s, and has watched for long enough to be waited for.
fn settled_far_away(player: Friend) -> Evening {
  var evening = joined_from_afar(1500, player)
  evening.expect_settled_in(35_000)
  evening
}

fn Evening.skip(edit self, by: Int) { @party.act("ann", 3, :skip(Skip { by, seen: @party.now })) }

test "a distant player that's a little early is brought back to the group" {
  var evening = settled_far_away(bob_with(8000, 0, 10_000))
  evening.skip(-200)
  evening.run_for(35_000)
  evening.expect_together()
}

test "a distant player that we held for needs no second jump, even if its start is lost" {
  var evening = settled_far_away(Friend { ..bob_with(8000, 3000, 2000), report_interval: 240 })
  jumps = evening.friends[1].jumps.size
  evening.skip(60_000)
  evening.run_for(3000)
  while not evening.network.any(starts_bob) { evening.run_for(tick) }
  evening.network.retain(packet => not starts_bob(packet))
  evening.run_for(2000)
  evening.expect_back(60_000)
  expect evening.friends[1].jumps.size == jumps + 1
}

fn starts_bob(packet: Packet) -> Bool {
  packet.friend == 1 and packet.message is :status(status) and status.waiting_for is none
}

test "a slow, distant player is back in 35 s even if we hold for most of its 20 s meanwhile" {
  var evening = settled_far_away(bob_with(2000, 6400, 1250).emptied_by_jumps())
  outage = each(2000, 2500, 3000, 3500, 4000)
  evening.cut_line(1, outage, is_silent: true)
  evening.run_for(outage)
  evening.cut_line(1, 6400, is_silent: false)
  evening.run_for(35_000)
  evening.expect_back(60_000)
}

test "on a short line, a quick player needs one short jump" {
  var evening = joined_from_afar(50, bob_with(8000, 0, 2250).emptied_by_jumps())
  evening.expect_settled_in(2000)
  expect evening.friends[1].jumps == [500]
}

test "a slow player on a distant line is sent 10 s ahead, and stays" {
  var evening = joined_from_afar(1000, bob_with(2000, 6000, 1250).emptied_by_jumps())
  evening.expect_settled_in(35_000)
  expect evening.friends[1].jumps == [500, 10_000]
}

test "a clock that's set during the film disturbs nobody" {
  var evening = Evening(each(1, 2, 3), [ann(), cat()])
  evening.party.act("ann", 1, :play)
  evening.run_for(each(10_000, 10_060, 10_120, 10_180, 10_240))
  evening.friends[0].clock_ahead += each(-3_600_000, 3_600_000)
  evening.expect_together()
  expect evening.friends[0].jumps.is_empty()
}

// Everyone reacts where they stand, and soon has all that has been said.
fn Evening.expect_all_heard(edit self, seq: Int, in_all: Int, during_breaks: Bool = false) {
  for friend in @friends {
    expect friend.speed == 0 or (friend.is_in_break() and during_breaks)
    @party.act(friend.name, seq, :react(React { position: friend.position(), text: "tea?" }))
  }

  @run_for(3000)
  for friend in @friends { expect friend.reactions_seen.size == in_all }
}

test "friends hear each other in a pause and at the end, wherever their players stop" (seed: u8) {
  var evening =
    Evening(seed, [ann(), Friend { ..bob(), longer_by: -40 }, Friend { ..cat(), longer_by: 900 }])
  evening.party.act("ann", 1, :play)
  evening.run_for(10_000)
  evening.party.act("ann", 2, :pause)
  evening.run_for(3000)
  evening.expect_all_heard(seq: 3, in_all: 3)

  evening.party.act("ann", 4, :skip(Skip { by: story - 15_000, seen: evening.friends[0].stamp }))
  evening.party.act("ann", 5, :play)
  evening.run_for(20_000)
  expect evening.friends[1].position() == evening.friends[1].length()
  evening.expect_all_heard(seq: 6, in_all: 6)
}

test "a viewer who is behind when the story ends still gets to its end, and hears what's said" {
  trailers = Insert { from: story, to: story + 60_000, skippable: true }
  var evening = Evening(each(1, 2, 3), [ann(), Friend { ..cat(), inserts: [trailers] }])
  evening.party.act("ann", 1, :play)
  while evening.friends[1].loaded_to < story - 5000 { evening.run_for(tick) }

  evening.friends[1].download_speed = 0
  evening.run_for(60_000)
  evening.party.act("ann", 2, :react(React { position: story, text: "what an ending" }))

  evening.friends[1].download_speed = 3000
  evening.run_for(60_000)
  expect evening.friends[1].moment() == story
  expect evening.friends[1].reactions_seen.size == 1
}

fn movable(from: Position, length: Int) -> Insert {
  Insert { from, to: from + length, skippable: false, movable: true }
}

// Ann has just pressed play. Each of the others has a 15 s break at one of these moments. All have
// 2 s loaded 0.2 s after going anywhere, either bit by bit or all at once.
fn evening_with_breaks(seed: u8?, moments: [Int], is_movable: Bool = true) -> Evening {
  (load_delay, download_speed) = each((0, 10_000), (200, 200_000))
  var friends: List<Friend> = [ann(), bob(), cat(), Friend { ..cat(), name: "dan" }]
  for i, moment in moments {
    friends[i + 1].inserts = [Insert { ..movable(moment, 15_000), movable: is_movable }]
  }

  var evening = Evening(seed, friends.map(friend => Friend {
    ..friend,
    load_delay,
    download_speed,
    keeps_buffer: false,
  }))

  evening.run_for(2000)
  evening.party.act("ann", 1, :play)
  evening
}

// Returns how long it took.
fn Evening.run_until_ann_reaches(edit self, moment: Int) -> Int {
  start = @party.now
  while @friends[0].moment() < moment { @run_for(tick) }
  @party.now - start
}

fn break_moments() -> [Int; 3] { each([10_000, 30_000, 50_000], [10_000, 10_600, 11_200]) }

test "one stop serves three movable breaks, and nobody misses any story" {
  var evening = evening_with_breaks(none, break_moments())
  expect evening.run_until_ann_reaches(60_000) <= 82_000
  expect evening.friends.map(friend => friend.early_breaks) == [0, 0, 1, 1]
  for friend in evening.friends {
    expect friend.watched == friend.inserts.map(insert => insert.from) and friend.missed == 0
  }

  evening.expect_together()
}

test "each plays their whole break just once, though a tenth of the datagrams are lost" (seed: u8) {
  var evening = evening_with_breaks(seed, break_moments())
  evening.lost_in_20 = 2
  _ = evening.run_until_ann_reaches(60_000)
  for friend in evening.friends {
    expect friend.watched == friend.inserts.map(insert => insert.from)
  }
}

test "friends hear each other during their breaks, early or not, before the film goes on" {
  var evening = evening_with_breaks(each(none, 1, 2, 3, 4, 5), break_moments())
  evening.run_for(15_000)
  held_at = evening.friends[0].moment()
  evening.expect_all_heard(seq: 2, in_all: 4, during_breaks: true)
  expect evening.friends[0].moment() == held_at
  expect evening.friends[1..].all(friend => friend.is_in_break() and friend.speed > 0)
}

test "breaks that aren't movable are sat out one after another" {
  var evening = evening_with_breaks(none, [10_000, 30_000, 50_000], is_movable: false)
  expect evening.run_until_ann_reaches(60_000) / 1000 == 106
  expect evening.friends.all(friend => friend.early_breaks == 0)
}

test "after skipping back, nobody sits through a movable break again" {
  var evening = evening_with_breaks(each(none, 1, 2), break_moments())
  _ = evening.run_until_ann_reaches(60_000)
  evening.party.act("ann", 2, :skip(Skip { by: -60_000, seen: evening.party.now }))
  evening.run_for(5000)
  expect evening.run_until_ann_reaches(60_000) <= 62_000
  for friend in evening.friends {
    expect friend.watched == friend.inserts.map(insert => insert.from)
  }
}

test "a slow viewer misses no story, whether or not her breaks are movable" {
  is_movable = each(true, false)
  starts: List<Position> = [10_000, 30_000, 50_000, 70_000]
  host = Friend { ..bob(), inserts: [Insert { from: 5000, to: 65_000, skippable: false }] }
  slow = Friend {
    ..cat(),
    inserts: starts.map(from => Insert { ..movable(from, 15_000), movable: is_movable }),
    buffer_size: 4000,
    download_speed: 4000,
    load_delay: 1500,
    loads_from: 1500,
    keeps_buffer: false,
  }

  var evening = Evening(none, [ann(), host, slow])
  evening.run_for(each(0, 3000))
  evening.party.act("ann", 1, :play)
  _ = evening.run_until_ann_reaches(55_000)
  expect evening.friends[2].missed == 0
  expect evening.friends[2].watched == if is_movable { starts } else { [] }
  expect (evening.friends[2].early_breaks > 0) == is_movable
  evening.expect_together()
}

fn expect_back_after_break(seed: u32) {
  var rng = random.new(seed)
  slow = Friend { ..player_within_limit(edit rng), inserts: [movable(200_000, 30_000)] }
  stop = draw(edit rng, 8000, 40_000)
  host = Friend { ..ann(), inserts: [movable(60_000, stop)] }
  var evening = Evening(network_seed(edit rng), [host, slow])

  // This uses up his time for stalls, so the group plays on whenever he's loading.
  evening.party.act("ann", 1, :play)
  evening.cut_line(1, 21_000, is_silent: false)
  while evening.friends[1].watched.is_empty() { evening.run_for(tick) }

  // If he hears of a short stop late, he has to jump back, and may not be ready in time.
  if evening.rng is none or stop >= 20_000 { expect evening.friends[1].early_breaks == 1 }
  evening.run_for(35_000)
  evening.expect_back(30_000)
}

test "any player within the limit is back 35 s after its early break, and stays" (seed: u32) {
  expect_back_after_break(seed)
}

test "so is one that wasn't ready in time, and watched its break in its place" {
  expect_back_after_break(1_304_521_830)
}
