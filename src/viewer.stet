// What the server knows about one person and their player.
import ./absence { Absence, Attempt }
import ./clock_offset { ClockOffset, Exchange }
import ./edition { Edition, Position }
import ./patience { Condition, Patience }
import ./reactions { Reactions, Received }
import ./steering { Group, Order, Player, Wait }
import ./wire { Name, React, Refusal, Report, Seq }

const max_silence = 2000
const max_absence = 120_000
const max_reactions_each = 500
const min_hold_for_early_breaks = 5000

pub data Viewer {
  join_id: Text,
  token: Text,
  name: Name,
  edition: Edition,
  patience: Patience,
  last_heard: Size,
  clock: ClockOffset? = none,
  stopped_at: Position? = none,     // by its latest report, if that was standing or in a break
  is_in_early_break: Bool = false,  // by its latest report
  absence: Absence? = none,
  last_report: Int = 0,
  last_action: Int = 0,
  reactions_sent: Int = 0,
  received: Received = Received(),
}

// Says that this may be what has become of `was`.
pub spec fn Viewer.follows(self, was: Viewer) -> Bool {
  @join_id == was.join_id and @edition.follows(was.edition) and @last_action >= was.last_action
}

pub spec fn Viewer.is_silent(self, now: Int) -> Bool {
  @last_report > 0 and now - @last_heard >= 2000
}

// Says what the time from `start` to `now` does to a viewer, if the story `played` for part of it.
// One who has been silent for 2 s is stalled. They've watched only while they were ready, no total
// ever falls, and their time runs down only while the story stands still.
pub spec fn Viewer.is_later(self, was: Viewer, start: Int, now: Int, played: Int) -> Bool {
  (totals, before) = (@patience.totals, was.patience.totals)
  watched = totals.watched - before.watched
  lost = now - start - played
  identical(self, Viewer { ..was, patience: @patience })
    and (if was.is_silent(now) {
      @patience.is_stalled
    } else {
      @patience.is_ready == was.patience.is_ready
        and @patience.is_stalled == was.patience.is_stalled
        and @patience.hold() <= was.patience.hold()
    })
    and (if @patience.is_ready {
      watched == played
    } else if was.patience.is_ready {
      0 <= watched <= min(played, was.last_heard + 2000 - start)
    } else {
      watched == 0
    })
    and before.stalls <= totals.stalls <= before.stalls + lost
    and before.breaks <= totals.breaks <= before.breaks + lost
    and @patience.left_for_stalls() >= was.patience.left_for_stalls() - lost
    and if was.patience.is_stalled or not was.is_silent(now) {
      @patience.hold() >= was.patience.hold() - lost
        and @patience.break_hold() >= was.patience.break_hold() - lost
    }
}

// The least that the group waits for this viewer from `start` to `now`. It holds as their latest
// report asked, and from 2 s after that for as long as they have time for stalls, and a seat.
pub spec fn Viewer.least_wait(self, start: Int, now: Int) -> Int {
  silent_from = max(start, @last_heard + 2000)
  seated_until = min(now, @last_heard + 120_000)
  asked_until = if @patience.is_stalled { seated_until } else { min(now, silent_from) }
  asked = min(@patience.hold(), asked_until - start)
  if @last_report <= 0 { return asked }
  max(asked, min(@patience.left_for_stalls(), seated_until - silent_from))
}

pub spec fn Viewer.is_sent_ahead(self) -> Bool { @absence?.is_sent_ahead == true }

// A player that has never reported isn't waited for.
fn Viewer.has_gone_silent(self, now: Size) -> Bool {
  @last_report > 0 and now - @last_heard >= max_silence
}

// Call this for story that the group has played, up to `now`.
pub fn Viewer.watch(edit self, played: Size, now: Size) {
  @patience.earn(played)
  if @has_gone_silent(now) { @patience.observe(:stalled) }
}

pub fn Viewer.is_gone(self, now: Size) -> Bool { now - @last_heard > max_absence }

// When they'll fall silent, or after that be gone, unless they report.
pub fn Viewer.next_change(self, now: Size) -> Size {
  @last_heard + if now - @last_heard < max_silence { max_silence } else { max_absence + 1 }
}

// An early break never starts another, or we'd be sitting them out one after another again.
pub fn Viewer.makes_time_for_breaks(self) -> Bool {
  not @is_in_early_break and @patience.break_hold() >= min_hold_for_early_breaks
}

fn Viewer.check_position(self, position: Position) {
  if position > @edition.length { fail Refusal.bad_position }
}

pub fn Viewer.moment_at(self, position: Position) -> Int {
  @check_position(position)
  @edition.moment_at(position)
}

pub fn Viewer.stopped_position(self, now: Size) -> Position? {
  if now - @last_heard > max_silence { none } else { @stopped_at }
}

// The story stands still in a break, at any speed. A skippable insert isn't sat through.
fn Viewer.is_stopped(self, report: Report) -> Bool {
  if @edition.insert_at(report.position) is some(insert) { return not insert.skippable }
  report.speed == 0 or report.early is not none
}

pub fn Viewer.react(edit self, react: React, moment: Int, edit reactions: Reactions) {
  @check_position(react.position)
  if @reactions_sent >= max_reactions_each { fail Refusal.too_many_reactions }
  reactions.add(@name, moment, react.text)
  @reactions_sent += 1
}

pub fn Viewer.acknowledge(edit self, report: Report, reactions: Reactions) {
  proved require reactions.covers(@received)

  @received.acknowledge(report.got, reactions, @edition, report.position)
}

// Says that what the report tells of movable breaks may be true.
pub spec fn Viewer.has_breaks_for(self, report: Report) -> Bool {
  (every from in report.watched {
    @edition.insert_at(from) is some(it) and it.from == from and it.movable
  })
    and if report.early is some(early) {
      @edition.insert_at(early) is some(insert)
        and @edition.has_unwatched(insert)
        and not report.watched.has(insert.from)
        and @edition.is_story(report.position)
    }
}

// The player is taken to have played on, at most for as long as it can have had its stamp. In an
// early break, that's only to the break's end, and its position stands still.
pub spec fn is_reckoned(player: Player, report: Report, edition: Edition, now: Int) -> Bool {
  played = report.buffered - player.buffered
  0 <= played <= (now - report.stamp) * report.speed / 1000
    and player.is_moving == (report.speed > 0)
    and player.stamp == report.stamp
    and if report.early is some(early) {
      player.position == report.position
        and player.early_left is some(left)
        and edition.break_left(early) == left + played
    } else {
      player.position == report.position + played and player.early_left is none
    }
}

// How much is left of the early break that the report says is playing, if there is one.
fn Viewer.early_left(self, report: Report) -> Size? {
  early = try report.early
  insert = @edition.insert_at(early) else fail Refusal.bad_position
  is_unwatched = insert.may_be_taken_early() and not report.watched.has(insert.from)
  if not is_unwatched or @edition.insert_at(report.position) is not none {
    fail Refusal.bad_position
  }

  insert.to - early
}

// Takes in a report, and returns what the player should be doing by now.
pub fn Viewer.hear(edit self, seq: Seq, report: Report, now: Size) -> Player {
  claim if succeeds { is_reckoned(result, report, old @edition, now) }
  claim succeeds
    == (seq > old @last_report
      and report.stamp <= now
      and report.position <= old @edition.length
      and (old self).has_breaks_for(report))

  if seq <= @last_report { fail Refusal.stale }
  if report.stamp > now { fail Refusal.bad_stamp }
  @check_position(report.position)
  if not report.watched.all(from => @edition.begins_movable_break(from)) {
    fail Refusal.bad_position
  }

  early_left = @early_left(report)
  @edition.mark_watched(report.watched)
  @last_report = seq
  @last_heard = now
  @stopped_at = if @is_stopped(report) { report.position } else { none }
  @is_in_early_break = early_left is not none

  exchange = Exchange {
    replied: report.stamp,
    heard: report.heard_at,
    reported: report.clock,
    received: now,
  }

  clock = if @clock is some(known) { known.refined(exchange) } else { ClockOffset(exchange) }
  @clock = clock

  // The player went on while its report was on the way, as far as it could.
  age = now - clock.to_server(report.clock)
  room = early_left else (@edition.length - report.position)
  played = min(age * report.speed / 1000, min(report.buffered, room))
  Player {
    position: if early_left is none { report.position + played } else { report.position },
    early_left: early_left.map(left => left - played),
    buffered: report.buffered - played,
    is_moving: report.speed > 0,
    clock: clock.to_player(now),
    stamp: report.stamp,
    round_trip: clock.round_trip(),
  }
}

// However well a player is doing, a jump that's on its way will stop it and may empty its buffer.
pub fn Viewer.condition(self, player: Player, group: Group) -> Condition {
  if @absence?.is_about_to_jump(player.stamp) == true { return :stalled }
  steering.condition(@edition, player, group)
}

pub fn Viewer.observe(edit self, player: Player, group: Group) {
  condition = @condition(player, group)
  @patience.observe(condition)
  @absence = steering.absence_now(@absence, condition, @edition, player, group)
}

pub fn Viewer.steer(edit self, player: Player, group: Group) -> Order {
  order = steering.steer(@edition, player, group, @absence, @patience.longest_break())
  edit away = @absence else return order
  if order is :jump(jump) {
    attempt = Attempt { to: jump.to, stamp: @last_heard }
    away.note_jump(attempt, player.stamp, jump.is_far_ahead(@edition, group))
  } else if order is :wait(Wait { until: none }) and @patience.is_stalled {
    away.note_stop(@last_heard)
  }

  order
}
