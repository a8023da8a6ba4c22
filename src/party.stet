// One group of friends, and the rules that involve all of them.
part proofs/party

import addr { Addr }
import ./absence { Absence, Attempt }
import ./edition { Edition, Position }
import ./patience { Patience }
import ./playhead { Playhead, start_notice }
import ./reactions { Reactions, delivers, has_reached, last_shown, own_moment, reach }
import ./secrets
import ./seeks { Seeks }
import ./steering { Group }
import ./viewer { Viewer, is_reckoned }
import ./wire { GroupState, Name, React, Refusal, Report, Seek, Seq, Skip, Status }

const max_viewers = 16

// Two encodings of one film may differ by a few frames. More than this means another film, or an
// insert that wasn't declared.
const max_length_difference = 1000

// A viewer or a reaction that's further than this from a stopped group isn't with it.
const max_stopped_gap = 1000
const max_reaction_move = 2000

pub type Action = play | pause | seek(Seek) | skip(Skip) | react(React)

pub spec fn seen_by(press: Action) -> Int? {
  match press {
    :skip(skip) => skip.seen
    :seek(seek) => seek.seen
    :play | :pause | :react(_) => none
  }
}

spec data Total { value: Int }

// A party has no timer. Each request first brings it up to the present, by `advance_to`, which goes
// through all that has happened since the last.
pub type Party {
  pub readonly opened_by: Addr,
  pub readonly now: Size,  // the time of its latest request
  playhead: Playhead,
  seeks: Seeks = Seeks(),
  reactions: Reactions = Reactions(),
  viewers: List<Viewer> = [],
  charged: ProofOnly<Total> = proof_only(Total { value: 0 }),  // to viewers, even those now gone
}
  claim @viewers.size <= 16
  claim every i, a in @viewers {
    every j, b in @viewers { i == j or (a.token != b.token and a.join_id != b.join_id) }
  }
  claim every viewer in @viewers { @reactions.covers(viewer.received) }

  // Whoever has been silent for 2 s is stalled, and nobody keeps a seat for over 2 minutes of it.
  claim every viewer in @viewers {
    0 <= @now - viewer.last_heard <= 120_000
      and if viewer.is_silent(@now) { viewer.patience.is_stalled }
  }

  // The group never waits for someone who was sent ahead to wait for it.
  claim every viewer in @viewers {
    if viewer.is_sent_ahead() { viewer.patience.has_run_out() and not @playhead.is_paused }
  }

  // A press that has been done or overtaken stays so, whatever happens before it arrives again.
  claim every pub method {
    every viewer in @viewers {
      every was in old @viewers { viewer.token != was.token or viewer.follows(was) }
    }
  }
  claim every pub method {
    every token: Text {
      every seen: Int {
        if (old @seeks).is_overtaken(token, seen) { @seeks.is_overtaken(token, seen) }
      }
    }
  }

  // Only a press adds a reaction, and only a report acknowledges one or changes a copy.
  claim every pub method except [act] { identical(@reactions, old @reactions) }
  claim every pub method except [report] {
    every viewer in @viewers {
      every was in old @viewers {
        viewer.token != was.token
          or (identical(viewer.received, was.received) and identical(viewer.edition, was.edition))
      }
    }
  }

  // Nobody else can cost a viewer their seat.
  claim every pub method except [advance_to, leave] {
    every was in old @viewers { @has_viewer(was.token) }
  }

  // Only the passing of time adds to a viewer's totals, and nothing resets them.
  claim every pub method except [advance_to] {
    @now == old @now and every viewer in @viewers {
      every was in old @viewers {
        viewer.token != was.token or viewer.patience.totals == was.patience.totals
      }
    }
  }

pub fn Party.new(story_length: Size, opened_by: Addr, now: Size) -> Party {
  Party { opened_by, now, playhead: Playhead(story_length) }
}

// Says what the passing of time does to a party.
spec fn Party.is_later(self, before: Party) -> Bool {
  elapsed = @now - before.now
  played = @playhead.moment - before.playhead.moment
  lost = elapsed - played

  // Just those who have been silent for two minutes lose their seats, and only an empty party
  // pauses.
  keeps_seats = every was in before.viewers {
    (@now - was.last_heard <= 120_000) == any viewer in @viewers { viewer.token == was.token }
  }

  pauses_if_empty = @playhead.is_paused == (before.playhead.is_paused or @viewers.is_empty())

  // Nobody is charged for time in which the story wouldn't have moved anyway.
  was_stopped = before.playhead.is_paused or before.playhead.moment == @playhead.length
  ages_viewers = every viewer in @viewers {
    any was in before.viewers {
      viewer.is_later(was, before.now, @now, played)
        and if was_stopped { viewer.patience.waited() == was.patience.waited() }
    }
  }

  // Time that a playing story loses is its countdown, which runs out, or is charged to viewers.
  is_paid_for = if not @playhead.is_paused and @playhead.moment < @playhead.length {
    @playhead.countdown == max(before.playhead.countdown - elapsed, 0)
      and lost
        <= before.playhead.countdown - @playhead.countdown + @charged.value - before.charged.value
  }

  // The story doesn't move in a pause, or while it's holding for anyone.
  waits = (if before.playhead.is_paused { played == 0 })
    and every was in before.viewers { lost >= was.least_wait(before.now, @now) }

  // A stall costs nothing while it's holding for a break of someone else who hasn't fallen silent.
  spares_stalls = every viewer in @viewers {
    every was in before.viewers {
      every other in before.viewers {
        spec free = min(other.patience.break_hold(), max(other.last_heard + 2000 - before.now, 0))
        spec used = was.patience.left_for_stalls() - viewer.patience.left_for_stalls()
        was.token != viewer.token or other.token == viewer.token or used <= max(elapsed - free, 0)
      }
    }
  }

  0 <= played <= elapsed
    and @playhead.length == before.playhead.length
    and keeps_seats
    and pauses_if_empty
    and ages_viewers
    and is_paid_for
    and waits
    and spares_stalls
}

pub fn Party.advance_to(edit self, now: Size) {
  require now >= @now
  claim @now == now and @is_later(old self)
  claim identical(@seeks, old @seeks)

  // If every seat lapses, the story stays where the latest request left it.
  if @viewers.all(viewer => viewer.is_gone(now)) { @keep_viewers(_ => false) }
  spec start = self
  while @now < now {
    invariant @now <= now and @is_later(start)

    spec before = self
    @step_to(@next_change(now))
    proof steps_add_up(start, before, self)
  }
}

// When someone next falls silent or loses their seat, or `latest` if that's sooner.
fn Party.next_change(self, latest: Size) -> Size {
  claim result <= latest and @is_steady_until(result)
  claim if @now < latest { @now < result }

  var next = latest
  for viewer in @viewers { next = min(next, viewer.next_change(@now)) }
  next
}

// Says that nobody falls silent or loses their seat before `time`.
spec fn Party.is_steady_until(self, time: Int) -> Bool {
  every viewer in @viewers {
    time <= viewer.last_heard + if @now < viewer.last_heard + 2000 { 2000 } else { 120_001 }
  }
}

fn Party.step_to(edit self, now: Size) {
  proved require @now <= now and @is_steady_until(now)
  claim @now == now and @is_later(old self)

  start = @playhead.moment
  @pass_time(now - @now)
  for edit viewer in @viewers { viewer.watch(@playhead.moment - start, now) }
  spec aged = @viewers
  prove aged.size == old @viewers.size and every i, viewer in aged {
    viewer.is_later((old @viewers)[i], old @now, now, @playhead.moment - start)
  }

  prove every i, was in old @viewers {
    every j, other in old @viewers {
      i == j
        or was.patience.left_for_stalls() - aged[i].patience.left_for_stalls()
          <= max(now - old @now - other.patience.break_hold(), 0)
    }
  }

  @keep_viewers(viewer => not viewer.is_gone(now))
  prove every viewer in @viewers {
    any was in aged { identical(viewer, was) }
  }

  @now = now
}

// The film doesn't play to an empty room, so whoever comes back finds it where it was left.
fn Party.keep_viewers(edit self, keep: fn(Viewer) -> Bool) {
  @viewers.retain(keep)
  if @viewers.is_empty() { @playhead.pause() }
}

fn Party.pass_time(edit self, elapsed: Size) {
  claim 0
    <= @playhead.moment - old @playhead.moment
    <= if @playhead.is_paused { 0 } else { elapsed }
  claim @playhead.is_paused or @playhead.countdown == max(old @playhead.countdown - elapsed, 0)

  // If the story loses more time than the countdown, all of it is charged to viewers.
  claim @charged.value - old @charged.value == waited_for(@viewers) - waited_for(old @viewers)
  claim @charged.value >= old @charged.value
  claim if not @playhead.is_paused and @playhead.moment < @playhead.length {
    spec lost = elapsed - (@playhead.moment - old @playhead.moment)
    lost <= old @playhead.countdown or lost <= @charged.value - old @charged.value
  }

  // The story doesn't move while it's holding for anyone.
  claim every viewer in old @viewers {
    @playhead.moment - old @playhead.moment <= max(elapsed - viewer.patience.hold(), 0)
  }

  // Nobody's time for stalls is used while the group is holding for someone else's break.
  claim every i, was in old @viewers {
    spec used = was.patience.left_for_stalls() - @viewers[i].patience.left_for_stalls()
    every j, other in old @viewers {
      i == j or used <= max(elapsed - other.patience.break_hold(), 0)
    }
  }

  // Otherwise each viewer is charged for as long as the group held for them.
  spec was_stopped = old @playhead.is_paused or old @playhead.moment == old @playhead.length
  claim @viewers.size == old @viewers.size and every i, viewer in @viewers {
    spec was = (old @viewers)[i]
    identical(viewer, Viewer { ..was, patience: viewer.patience })
      and viewer.patience.has_spent(
        was.patience,
        if was_stopped { 0 } else { elapsed },
        (old self).hold_for_others_breaks(i),
      )
  }

  if @playhead.is_paused { return }
  had_ended = @playhead.has_ended()
  @playhead.advance(elapsed, @hold())
  if had_ended { return }
  others_breaks = List.filled_by(@viewers.size, seat => @hold_for_others_breaks(seat))
  for seat, edit viewer in @viewers { viewer.patience.spend(elapsed, others_breaks[seat]) }
  proof charges_add_up(old @viewers, @viewers)
  @charged =
    proof_only(Total { value: @charged.value + waited_for(@viewers) - waited_for(old @viewers) })
}

spec fn waited_for(viewers: [Viewer]) -> Int { viewers.sum(viewer => viewer.patience.waited()) }

fn Party.hold_for_others_breaks(self, seat: Int) -> Size {
  claim every other, viewer in @viewers { other == seat or viewer.patience.break_hold() <= result }
  claim result == 0
    or any other, viewer in @viewers { other != seat and viewer.patience.break_hold() == result }

  var longest: Size = 0
  for other, viewer in @viewers {
    if other != seat { longest = max(longest, viewer.patience.break_hold()) }
  }

  longest
}

// Says that this time covers every hold, and every stall that's waited for after another's break.
spec fn Party.outlasts_holds(self, time: Int) -> Bool {
  every i, viewer in @viewers {
    time >= viewer.patience.hold() and every j, other in @viewers {
      if i != j and viewer.patience.is_stalled {
        time >= other.patience.break_hold() + viewer.patience.left_for_stalls()
      }
    }
  }
}

// Says that it's exactly one of those.
spec fn Party.ends_a_hold(self, time: Int) -> Bool {
  any i, viewer in @viewers {
    time == viewer.patience.hold() or any j, other in @viewers {
      i != j
        and viewer.patience.is_stalled
        and time == other.patience.break_hold() + viewer.patience.left_for_stalls()
    }
  }
}

// How much longer the group will wait for its viewers, unless it hears something new.
fn Party.hold(self) -> Size {
  claim if @playhead.moment == @playhead.length {
    result == 0
  } else {
    @outlasts_holds(result) and (result == 0 or @ends_a_hold(result))
  }

  if @playhead.has_ended() { return 0 }

  var longest: Size = 0
  for seat, viewer in @viewers {
    longest = max(longest, viewer.patience.hold_beside(@hold_for_others_breaks(seat)))
  }

  longest
}

fn Party.slowest(self) -> read Viewer? { @viewers.max_by(viewer => viewer.patience.hold()) }

fn Party.waiting_for(self) -> Name? {
  slowest = try @slowest()
  is_held = not @playhead.has_ended() and slowest.patience.hold() > start_notice
  if is_held { slowest.name } else { none }
}

pub spec fn Party.has_viewer(self, token: Str) -> Bool {
  any viewer in @viewers { viewer.token == token }
}

fn Party.find(self, token: Str) -> Int? {
  claim match result {
    some(seat) => 0 <= seat < @viewers.size and @viewers[seat].token == token
    none => every viewer in @viewers { viewer.token != token }
  }

  @viewers.find_where(viewer => secrets.is_same(token, viewer.token))
}

pub spec fn Party.has_seat(self, join_id: Str, token: Str) -> Bool {
  any viewer in @viewers { viewer.join_id == join_id and viewer.token == token }
}

pub fn Party.has_joined(self, join_id: Str) -> Bool {
  @viewers.any(viewer => viewer.join_id == join_id)
}

// Returns the seat's token. A join that already has a seat changes nothing.
pub fn Party.join(edit self, join_id: Str, token: Str, name: Name, edition: Edition) -> Text {
  require @has_joined(join_id) or @find(token) is none

  // Nobody is told another viewer's token.
  claim if succeeds { @has_seat(join_id, result) }

  claim identical(@playhead, old @playhead) and identical(@reactions, old @reactions)
  claim if fails or (old self).has_joined(join_id) {
    identical(self, old self)
  } else {
    @viewers.last() is some(viewer)
      and identical(@viewers[..@viewers.size - 1], old @viewers[..])
      and viewer.join_id == join_id
      and viewer.token == token
      and viewer.name == name
      and identical(viewer.edition, edition)
      and viewer.patience.hold() == 0
      and (@playhead.is_paused
        or viewer.patience.left() == 0 and viewer.patience.until_renewal == 30_000)
  }

  claim succeeds
    == ((old self).has_joined(join_id)
      or (old @viewers.size < 16
        and (edition.story_before(edition.length) - @playhead.length).abs() <= 1000))

  if @viewers.first_where(it => it.join_id == join_id) is some(seated) { return seated.token }
  if @viewers.size >= max_viewers { fail Refusal.party_full }
  if (edition.story_length() - @playhead.length).abs() > max_length_difference {
    fail Refusal.different_story
  }

  patience = if @playhead.is_paused { Patience.full() } else { Patience.for_latecomer() }
  @viewers.push(Viewer { join_id, token, name, edition, patience, last_heard: @now })
  token
}

pub fn Party.leave(edit self, token: Str) {
  claim if (old self).has_viewer(token) {
    succeeds
  } else {
    fails :not_joined and identical(self, old self)
  }

  claim identical(@viewers, (old @viewers).filter(viewer => viewer.token != token))
  claim identical(@reactions, old @reactions)
    and (@viewers.is_empty() or identical(@playhead, old @playhead))

  if @find(token) is none { fail Refusal.not_joined }
  @keep_viewers(viewer => viewer.token != token)
}

pub fn Party.act(edit self, token: Str, seq: Seq, action: Action) {
  claim if not (old self).has_viewer(token) { fails :not_joined and identical(self, old self) }
  claim if fails { identical(self, old self) }

  // A viewer's new press is refused only for a reason of its own.
  claim if (old self).find(token) is some(presser) and not (old self).has_done(token, seq) {
    spec was = (old @viewers)[presser]
    match action {
      :play | :pause => succeeds
      :react(react) => succeeds
        == (react.position <= was.edition.length
          and was.reactions_sent < 500
          and (old @reactions).moments().size < 8000)
      :seek(_) | :skip(_) => true  // See below.
    }
  }

  // An action that arrives again changes nothing.
  claim if (old self).has_done(token, seq) { identical(self, old self) }
  claim if succeeds { @has_done(token, seq) }

  // A pause, seek or skip forgets every absence, so nobody is left waiting ahead. Nothing else
  // about any viewer changes, so no button gives anyone more time to stall.
  spec gathers = action is :pause | :seek(_) | :skip(_) and not (old self).has_done(token, seq)
  claim @viewers.size == old @viewers.size and every i, viewer in @viewers {
    spec was = (old @viewers)[i]
    identical(viewer, Viewer {
      ..was,
      last_action: viewer.last_action,
      reactions_sent: viewer.reactions_sent,
      absence: if succeeds and gathers { none } else { was.absence },
    }) and viewer.last_action >= was.last_action
  }

  // A skip moves the group by its distance, unless it's overtaken. Then it overtakes any that
  // someone else pressed before hearing of it.
  claim if action is :skip(skip) and not (old self).has_done(token, seq) {
    if (old @seeks).is_overtaken(token, skip.seen) {
      fails and identical(self, old self)
    } else if @find(token) is not none and skip.seen <= @now {
      succeeds
        and @playhead.moment == max(min(old @playhead.moment + skip.by, @playhead.length), 0)
        and every other: Text { other == token or @seeks.is_overtaken(other, @now + 999) }
    }
  }

  // So does a seek, which goes to the moment that the seeker's own copy shows at that position.
  claim if action is :seek(seek)
      and (old self).find(token) is some(seeker)
      and not (old self).has_done(token, seq) {
    spec edition = (old @viewers)[seeker].edition
    if (old @seeks).is_overtaken(token, seek.seen) {
      fails and identical(self, old self)
    } else if seek.seen <= @now and seek.position <= edition.length {
      succeeds
        and @playhead.moment == max(min(edition.story_before(seek.position), @playhead.length), 0)
        and every other: Text { other == token or @seeks.is_overtaken(other, @now + 999) }
    }
  }

  // Neither overtakes anything else.
  claim if action is :seek(_) | :skip(_) and succeeds and not (old self).has_done(token, seq) {
    identical(@seeks, (old @seeks).with_seek(token, @now))
  }

  // No other press moves the group or overtakes anyone, and only play and pause start or stop it.
  claim if action is not :react(_) { identical(@reactions, old @reactions) }
  claim if action is :play | :pause | :react(_) {
    @playhead.moment == old @playhead.moment and identical(@seeks, old @seeks)
  }

  claim if succeeds and not (old self).has_done(token, seq) {
    @playhead.is_paused == (action is :pause or (old @playhead.is_paused and action is not :play))
  }

  // Only a move or a start begins a countdown, so no other press can hold up a playing group.
  claim if succeeds and not (old self).has_done(token, seq) {
    spec starts = action is :seek(_) | :skip(_) or (action is :play and old @playhead.is_paused)
    @playhead.countdown == if starts { 500 } else { old @playhead.countdown }
  }

  // A reaction is attached to the right moment, and the earlier ones stay where they are.
  claim if action is :react(react) and succeeds and not (old self).has_done(token, seq) {
    (old self).find(token) is some(author)
      and @reactions.adds(old @reactions, (old @viewers)[author].name, react.text)
      and @reactions.moments().last() is some(attached)
      and reactions.is_added_at(old @reactions, @reactions, attached)
      and @reactions.moments() == (old @reactions).moments() + [attached]
      and (old self).may_attach(
        max(reach((old @viewers)[author].edition, react.position), 0),
        attached,
      )
  }

  seat = @find(token) else fail Refusal.not_joined
  if seq < @viewers[seat].last_action { fail Refusal.stale }
  if seq == @viewers[seat].last_action { return }

  match action {
    :play => @playhead.play()
    :pause => @playhead.pause()
    :seek(seek) => @move_to(@viewers[seat].moment_at(seek.position), token, seek.seen)
    :skip(skip) => @move_to(@playhead.moment + skip.by, token, skip.seen)
    :react(react) => {
      moment = @reaction_moment(own_moment(@viewers[seat].edition, react.position))
      @viewers[seat].react(react, moment, edit @reactions)
    }
  }

  // This brings back anyone who was sent ahead, and their next jump is a first try.
  if action is :pause | :seek(_) | :skip(_) {
    for edit viewer in @viewers { viewer.absence = none }
  }

  @viewers[seat].last_action = seq
}

fn Party.move_to(edit self, moment: Int, token: Str, seen: Int) {
  if seen > @now { fail Refusal.bad_stamp }
  if @seeks.is_overtaken(token, seen) { fail Refusal.overtaken }
  @seeks = @seeks.with_seek(token, @now)
  @playhead.seek(moment)
}

// Players never stop at quite the same moment, and one that stands still would never reach a later
// one. So what's said while the group is stopped goes back to the earliest of them.
fn Party.reaction_moment(self, own: Int) -> Int {
  claim @may_attach(own, result)

  // No earlier moment has any ids.
  claim if own >= 0 { result >= -1 } by {
    prove every viewer in @viewers { reach(viewer.edition, viewer.stopped_at else 0) >= -1 } by {
      edition.only_story_counts(viewer.edition, 0)
      reactions.stays_reached(viewer.edition, 0, viewer.stopped_at else 0)
    }
  }

  if state_of(@group()) is :playing or not @is_near(own) { return own }

  var earliest = own
  for viewer in @viewers {
    position = viewer.stopped_position(@now) else continue
    if not @is_near(viewer.edition.moment_at(position)) { continue }

    // In a break this is 1 ms earlier still, which can be too far.
    shown = last_shown(viewer.edition, position)
    if own - shown <= max_reaction_move { earliest = min(earliest, shown) }
  }

  earliest
}

fn Party.is_near(self, moment: Int) -> Bool { (moment - @playhead.moment).abs() <= max_stopped_gap }

// Says that the group is paused, has ended, or is holding for a countdown or a viewer.
spec fn Party.is_waiting(self) -> Bool {
  @playhead.is_paused
    or @playhead.moment == @playhead.length
    or @playhead.countdown > 0
    or any viewer in @viewers { viewer.patience.hold() > 0 }
}

spec fn Party.stands_near(self, moment: Int) -> Bool {
  @is_waiting() and (moment - @playhead.moment).abs() <= 1000
}

// Says that the report is from an early break, one that can't be skipped, or a stop in the story.
spec fn says_stopped(report: Report, edition: Edition) -> Bool {
  report.early is not none
    or edition.break_left(report.position) is not none
    or (report.speed == 0 and edition.is_story(report.position))
}

// The viewer's position, if they're stopped with the group.
spec fn Party.stopped_with(self, viewer: Viewer) -> Position? {
  position = try viewer.stopped_at
  is_with = @now - viewer.last_heard <= 2000 and @stands_near(viewer.edition.story_before(position))
  if is_with { position } else { none }
}

// Says that the viewer is in a break a full second behind the group, and that `own` is a full
// second ahead. That reaction would have to move 2,001 ms.
spec fn Party.is_out_of_earshot(self, viewer: Viewer, position: Position, own: Int) -> Bool {
  not viewer.edition.is_story(position)
    and viewer.edition.story_before(position) == @playhead.moment - 1000
    and own == @playhead.moment + 1000
}

// All others who are stopped with the group have reached what's said there. It goes back no further
// than one of them needs, and gives away at most 2 s. Any other reaction keeps its own moment.
spec fn Party.may_attach(self, own: Int, attached: Int) -> Bool {
  if not @stands_near(own) { return attached == own }

  reaches_all = every viewer in @viewers {
    if @stopped_with(viewer) is some(position) and not @is_out_of_earshot(viewer, position, own) {
      has_reached(viewer.edition, position, attached)
    }
  }

  is_at_a_viewer = any viewer in @viewers {
    @stopped_with(viewer) is some(position) and reach(viewer.edition, position) == attached
  }

  reaches_all and (attached == own or is_at_a_viewer) and own - 2000 <= attached <= own
}

// Says that this viewer's copy has reached `moment` when it's at `position`.
pub spec fn Party.has_shown(self, token: Str, position: Position, moment: Int) -> Bool {
  any viewer in @viewers {
    viewer.token == token and has_reached(viewer.edition, position, moment)
  }
}

pub spec fn Party.overtakes(self, token: Str, seen: Int) -> Bool {
  @seeks.is_overtaken(token, seen)
}

// Returns false for a stranger too.
pub fn Party.is_new_press(self, token: Str, seq: Seq) -> Bool {
  claim result == (@has_viewer(token) and not @has_done(token, seq))

  @find(token) is some(seat) and seq > @viewers[seat].last_action
}

pub spec fn Party.has_done(self, token: Str, seq: Seq) -> Bool {
  @find(token) is some(seat) and seq <= @viewers[seat].last_action
}

// Says that someone's break is playing in its own place, with at least 5 s of hold left.
spec fn Party.is_in_long_break(self) -> Bool {
  any viewer in @viewers {
    not viewer.is_in_early_break and viewer.patience.break_hold() >= 5000
  }
}

fn Party.group(self) -> Group {
  claim result.moment == @playhead.moment and (result.starts_in is none) == @playhead.is_paused
  claim result.story_end == @playhead.length
  claim (state_of(result) is not :playing) == @is_waiting()

  // It starts after its countdown, or after the longest hold if that's later.
  claim if result.starts_in is some(delay) {
    delay >= @playhead.countdown
      and (@playhead.moment == @playhead.length or @outlasts_holds(delay))
      and (delay == @playhead.countdown or @ends_a_hold(delay))
  }

  claim result.has_time_for_breaks == @is_in_long_break()
  claim if result.has_time_for_breaks
      and result.starts_in is some(delay)
      and not result.has_ended() {
    delay >= 5000
  }

  // With no story left, nobody is waited for.
  claim if @playhead.moment == @playhead.length { (result.starts_in else 0) <= @playhead.countdown }

  Group {
    moment: @playhead.moment,
    starts_in: @playhead.starts_in(@hold()),
    story_end: @playhead.length,
    has_time_for_breaks: @viewers.any(viewer => viewer.makes_time_for_breaks()),
  }
}

fn state_of(group: Group) -> GroupState {
  delay = group.starts_in else return :paused
  if group.has_ended() { :ended } else if delay > 0 { :holding } else { :playing }
}

pub fn Party.report(edit self, token: Str, seq: Seq, report: Report) -> Status {
  claim if not (old self).has_viewer(token) { fails :not_joined and identical(self, old self) }

  // A viewer's report is answered if it's new and possible.
  claim if (old self).find(token) is some(asker) {
    spec was = (old @viewers)[asker]
    succeeds
      == (seq > was.last_report
        and report.stamp <= @now
        and report.position <= was.edition.length
        and was.has_breaks_for(report)
        and every id in report.got {
          not @reactions.is_unknown(id, reach(was.edition, report.position))
        })
  }

  // From this report on, just the breaks that it lists are added to those that may be skipped.
  // That doesn't change what has been reached.
  claim if succeeds and (old self).find(token) is some(asker) {
    spec (was, edition) = ((old @viewers)[asker].edition, @viewers[asker].edition)
    edition.is_after_watching(was, report.watched)
      and reach(edition, report.position) == reach(was, report.position)
  }

  // This goes by what the player said, and not by where it should be by now.
  claim if succeeds {
    (old self).find(token) is some(asker) and every reaction in result.reactions {
      has_reached((old @viewers)[asker].edition, report.position, reaction.moment)
    }
  }

  // While a viewer is owed any reactions, each status brings the newest of them.
  claim if succeeds {
    (old self).find(token) is some(asker)
      and delivers(
        result.reactions,
        @reactions.owed(@viewers[asker].received, reach(@viewers[asker].edition, report.position)),
        @viewers[asker].edition,
      )
  }

  // Which of them fit is all up to `due`.
  claim if succeeds {
    (old self).find(token) is some(asker)
      and result.reactions
        == @reactions.due(@viewers[asker].received, @viewers[asker].edition, report.position)
  }

  // Only those that the report names stop being owed.
  claim if succeeds {
    (old self).find(token) is some(asker)
      and @reactions.acknowledges(
        (old @viewers)[asker].received,
        @viewers[asker].received,
        report.got,
      )
  }

  // Everyone is shown the moment that a reaction was attached to.
  claim if succeeds {
    every reaction in result.reactions {
      (old @reactions).moment_of(reaction.id) == reaction.moment
    }
  }

  // It's the latest report that says whether a viewer is stopped, and where.
  claim if succeeds {
    (old self).find(token) is some(asker)
      and @viewers[asker].last_heard == @now
      and @viewers[asker].is_in_early_break == (report.early is not none)
      and @viewers[asker].stopped_at
        == if says_stopped(report, @viewers[asker].edition) { report.position } else { none }
  }

  // It also says whether they're ready, and so how long the group will wait for them. But they're
  // stalled until they've heard of a jump.
  claim if succeeds {
    (old self).find(token) is some(asker)
      and last Viewer.hear returned reckoned
      and last Viewer.condition returned found
      and (if report.stamp < ((old @viewers)[asker].absence?.jump_stamp else 0) {
        found is :stalled
      } else {
        steering.is_condition(found, @viewers[asker].edition, reckoned, @playhead.moment)
      })
      and is_reckoned(reckoned, report, (old @viewers)[asker].edition, @now)
      and @viewers[asker].patience.is_for(found)
  }

  // The status is about the group as it is, and its order steers this player to it.
  claim if succeeds {
    result.seq == seq
      and result.stamp == @now
      and result.moment == @playhead.moment
      and (result.group is :paused) == @playhead.is_paused
      and result.group == state_of(@group())
      and (old self).find(token) is some(asker)
      and last Viewer.hear returned reckoned
      and result.order == steering.steer(
        @viewers[asker].edition,
        reckoned,
        @group(),
        (old @viewers)[asker].absence,
        @viewers[asker].patience.longest_break(),
      )
  }

  // A break is given just when the group is holding for a long one, and the player is due its own.
  claim if succeeds and (old self).find(token) is some(asker) {
    spec viewer = @viewers[asker]
    last Viewer.hear returned reckoned
      and (result.order is :take_break(_))
        == (result.group is :holding
          and @is_in_long_break()
          and steering.due_break(
            viewer.edition,
            reckoned,
            @group(),
            viewer.patience.longest_break(),
          ) is not none)
  }

  // So the stop is for someone else, and the viewer has time for all of theirs. It has no story in
  // it, and nothing that they've watched.
  claim if succeeds
      and result.order is :take_break(given)
      and (old self).find(token) is some(asker) {
    spec viewer = @viewers[asker]
    result.group is :holding
      and (any other in old @viewers {
        other.token != token and other.patience.break_hold() >= 5000
      })
      and given.to - given.from <= viewer.patience.longest_break()
      and every shown in given.from..given.to {
        not viewer.edition.is_story(shown) and not viewer.edition.has_watched(shown)
      }
  }

  // Reactions play no part in how a viewer is steered.
  claim if succeeds and (old self).find(token) is some(asker) {
    after_hearing(
      as_steered((old @viewers)[asker]),
      seq,
      report,
      @now,
      (old self).group(),
    ) returns heard
      and identical(heard.0.patience, @viewers[asker].patience)
      and identical(
        after_steering(heard.0, heard.1, @group()),
        (as_steered(@viewers[asker]), result.order),
      )
  }

  // An absence begins and ends with a stall, but goes on while the player has yet to start from
  // behind a playing group, or to hear of a stop.
  claim if succeeds and (old self).find(token) is some(asker) {
    spec edition = @viewers[asker].edition
    spec goal = min(@playhead.moment, edition.story_before(edition.length))
    spec is_late = result.group is :playing
      and report.speed == 0
      and edition.story_before(report.position) < goal
    spec goes_on =
      (old @viewers)[asker].absence is some(away) and (is_late or report.stamp < away.stop_stamp)
    last Viewer.condition returned found
      and (@viewers[asker].absence is not none) == (found is :stalled or goes_on)
  }

  // It remembers when it began, the first jump that was ordered since, and the latest stop and
  // jump. A short jump that's ordered while another is on its way counts only as a stop.
  claim if succeeds and (old self).find(token) is some(asker) {
    spec (was, viewer) = ((old @viewers)[asker], @viewers[asker])
    spec earlier = was.absence else Absence(@playhead.moment)
    spec ordered: Attempt? = if result.order is :jump(jump) {
      Attempt { to: jump.to, stamp: result.stamp }
    } else {
      none
    }

    spec jumps = ordered is some(attempt)
      and (report.stamp >= earlier.jump_stamp
        or viewer.edition.story_before(attempt.to) > @playhead.moment + 1000)
    spec stops = ordered is not none
      or result.order is :wait(wait) and wait.until is none and viewer.patience.is_stalled
    if viewer.absence is some(away) {
      away.first_jump == (earlier.first_jump else ordered)
        and away.since == earlier.since
        and away.jump_stamp == (if jumps { result.stamp } else { earlier.jump_stamp })
        and away.stop_stamp == (if stops { result.stamp } else { earlier.stop_stamp })
    }
  }

  // A viewer counts as sent ahead from such a jump until they're no longer stalled.
  claim if succeeds and (old self).find(token) is some(asker) {
    spec is_sent = result.order is :jump(jump)
      and @viewers[asker].edition.story_before(jump.to) > @playhead.moment + 1000
    last Viewer.condition returned found
      and @viewers[asker].is_sent_ahead()
        == (is_sent or (found is :stalled and (old @viewers)[asker].is_sent_ahead()))
  }

  // The status names a viewer with the longest hold left, unless that's only the notice before a
  // start.
  claim if succeeds {
    spec is_held = @playhead.moment < @playhead.length
      and any viewer in @viewers { viewer.patience.hold() > 500 }
    (result.waiting_for is not none) == is_held
  }

  claim if succeeds and result.waiting_for is some(name) {
    @slowest()?.name == name and any named in @viewers {
      named.name == name
        and every viewer in @viewers { viewer.patience.hold() <= named.patience.hold() }
    }
  }

  // A report changes nothing but its own viewer.
  claim identical(@playhead, old @playhead)
    and identical(@seeks, old @seeks)
    and identical(@reactions, old @reactions)
  claim @viewers.size == old @viewers.size
    and every i, was in old @viewers { was.token == token or identical(@viewers[i], was) }

  seat = @find(token) else fail Refusal.not_joined
  before = @group()
  player = @viewers[seat].hear(seq, report, @now)
  spec condition = @viewers[seat].condition(player, before)
  @viewers[seat].observe(player, before)
  spec observed = @viewers[seat]
  proof hears_alike((old @viewers)[seat], seq, report, @now, before)
  prove after_hearing((old @viewers)[seat], seq, report, @now, before) returns heard
    and identical(heard, (observed, player))
  prove after_hearing(as_steered((old @viewers)[seat]), seq, report, @now, before) returns heard
    and identical(heard, (as_steered(observed), player))
  @viewers[seat].acknowledge(report, @reactions)

  group = @group()
  prove identical(as_steered(@viewers[seat]), as_steered(observed))
  proof steering.steers_alike(
    (old @viewers)[seat].absence,
    condition,
    observed.edition,
    player,
    before,
    group,
    observed.patience.longest_break(),
  )
  order = @viewers[seat].steer(player, group)

  // This is the other half of the claim that reactions play no part.
  prove identical(
    after_steering(as_steered(observed), player, group),
    (as_steered(@viewers[seat]), order),
  )

  viewer = @viewers[seat]
  Status {
    seq,
    stamp: @now,
    group: state_of(group),
    moment: group.moment,
    waiting_for: @waiting_for(),
    order,
    reactions: @reactions.due(viewer.received, viewer.edition, report.position),
  }
}
