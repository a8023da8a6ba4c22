// Decides what one player should do to be at the group's moment. Times are in milliseconds, and
// speeds in thousandths.
import json { Json }
import ./absence { Absence }
import ./edition { Edition, Insert, Position }
import ./patience { Condition }
import ./playhead { start_notice }

const normal_speed = 1000
const max_speed_change = 50
const ignored_gap = 20      // A smaller gap may be only an error in the clocks.
const catch_up_time = 4000  // A change of speed aims to close the gap in this time.
const max_lead = 250        // On a short line, a player that's further ahead stops for a moment.
const max_gap = 1000        // A player that's further away jumps.
const jump_time = 500       // A jump aims at least this far ahead of a moving group.
const head_start = 10_000   // Or this far, for a player that takes longer to load.

// A jump empties the buffer. So a player that's at most this far behind a playing group first loads
// what it missed, or on a slow line it would jump again and again, and never play.
const max_lag_while_loading = 10_000

// It takes more buffer to start than to keep going, so that a slow line doesn't stutter.
const buffer_to_start = 2000
const buffer_to_continue = 500

const max_early_by = 600_000  // A break that's further ahead in the story isn't taken early.
const closing_time = 1000     // Nor is one this near the end, where it may never stop the group.

// What a player is doing now.
pub data Player {
  position: Position,
  early_left: Size? = none,  // of an early break, which `buffered` and `is_moving` then describe
  buffered: Size,
  is_moving: Bool,
  clock: Int,
  stamp: Size = 0,      // of the latest status that it had when it reported
  round_trip: Int = 0,  // of its line, at its quickest
}

// The group will move on from `moment` in `starts_in`, which is none in a pause.
pub data Group {
  moment: Size,
  starts_in: Size?,
  story_end: Size,
  has_time_for_breaks: Bool = false,  // A break in its own place has at least 5 s of hold left.
} where moment <= story_end

pub fn Group.has_ended(self) -> Bool { @moment == @story_end }

fn Group.is_playing(self) -> Bool { @starts_in == 0 and not @has_ended() }

pub type Order = play(Play) | wait(Wait) | jump(Jump) | take_break(Break)

pub Order is Json {
  tag = :member("do")
  take_break as "break"
}

pub data Play { speed: Int }

// Stop. If there's an `until`, play at normal speed once the player's own clock reads that.
pub data Wait { until: Int? }

// Go to this position in the player's own copy, and then wait in the same way.
pub data Jump { to: Int, until: Int? }

// Leave the story, play these positions, go back, and wait.
pub data Break { from: Int, to: Int }

// The group's moment, unless this copy is a few frames shorter and has run out.
fn goal(edition: Edition, group: Group) -> Int { min(group.moment, edition.story_length()) }

// How far the player is ahead of the group.
fn gap(edition: Edition, player: Player, group: Group) -> Int {
  edition.moment_at(player.position) - goal(edition, group)
}

fn can_play_from(position: Int, edition: Edition, player: Player) -> Bool {
  needed = if player.is_moving { buffer_to_continue } else { buffer_to_start }
  player.position + player.buffered >= min(position + needed, edition.length)
}

// A player with enough loaded is waited for if it's going through a break, and otherwise is ready
// if it's within a second of the group. Any other is stalled.
pub spec fn is_condition(
  condition: Condition,
  edition: Edition,
  player: Player,
  moment: Int,
) -> Bool {
  Player { position, early_left, buffered, is_moving, .. } = player
  needed = min(if is_moving { 500 } else { 2000 }, early_left else (edition.length - position))
  if (early_left else edition.break_left(position)) is some(left) {
    return if is_moving and buffered >= needed {
      condition is :in_break(remaining) and remaining == left
    } else {
      condition is :stalled
    }
  }

  distance = edition.story_before(position) - min(moment, edition.story_before(edition.length))
  if distance.abs() <= 1000 and buffered >= needed {
    condition is :ready
  } else {
    condition is :stalled
  }
}

pub fn condition(edition: Edition, player: Player, group: Group) -> Condition {
  claim is_condition(result, edition, player, group.moment)

  // A player that has run out is stalled wherever it is, so it can't use the time for breaks.
  claim if player.buffered == 0
      and (player.early_left else (edition.length - player.position)) > 0 {
    result is :stalled
  }

  // Nobody is waited for to sit through a break that they've watched.
  claim if player.early_left is none and edition.has_watched(player.position) {
    result is not :in_break(_)
  }

  // The player goes back to the story afterward, so it needs nothing past the break's end.
  if player.early_left is some(left) {
    is_playing = player.is_moving and player.buffered >= min(buffer_to_continue, left)
    return if is_playing { :in_break(left) } else { :stalled }
  }

  if not can_play_from(player.position, edition, player) { return :stalled }
  if edition.insert_at(player.position) is some(insert) and not insert.skippable {
    return if player.is_moving { :in_break(insert.to - player.position) } else { :stalled }
  }

  if gap(edition, player, group).abs() <= max_gap { :ready } else { :stalled }
}

// Returns none once the player is back with the group.
pub fn absence_now(
  was: Absence?,
  found: Condition,
  edition: Edition,
  player: Player,
  group: Group,
) -> Absence? {
  if found is :stalled { return was else Absence(group.moment) }

  // One that stands just behind a playing group may be too far behind by the time it starts.
  is_late = group.is_playing() and not player.is_moving and gap(edition, player, group) < 0
  absence = try was
  if is_late or absence.is_about_to_stop(player.stamp) { absence.when_near() } else { none }
}

// What a report does to an absence makes no difference to that report's own order.
pub proof fn steers_alike(
  was: Absence?,
  found: Condition,
  edition: Edition,
  player: Player,
  before: Group,
  group: Group,
  longest_break: Int,
) {
  require before.moment == group.moment
  require found is :stalled or is_condition(found, edition, player, group.moment)

  spec absence = absence_now(was, found, edition, player, before)
  claim steer(edition, player, group, absence, longest_break)
    == steer(edition, player, group, was, longest_break)
}

pub fn Jump.is_far_ahead(self, edition: Edition, group: Group) -> Bool {
  edition.moment_at(@to) - group.moment > max_gap
}

// `lead` is how far the player is ahead, and is negative if it's behind.
fn speed_for(lead: Int) -> Int {
  if lead.abs() <= ignored_gap { return normal_speed }
  normal_speed - (lead * normal_speed / catch_up_time).clamp(-max_speed_change, max_speed_change)
}

// A moving player can't be stopped for less than a round trip. Its `until` would pass on the way,
// or be put off by the reports that it made meanwhile. So it's slowed instead.
fn allowed_lead(player: Player) -> Int {
  if player.is_moving { player.round_trip.clamp(max_lead, max_gap) } else { 0 }
}

// What the player's clock will read when the group gets to `moment`.
fn arrival(moment: Int, edition: Edition, player: Player, group: Group) -> Int? {
  group.starts_in.map(delay => player.clock + delay + moment - goal(edition, group))
}

// This goes to the end of the insert and not to the group, so that nothing else is missed. If a
// break begins there, it's played at once, like any other.
fn skip_insert(edition: Edition, player: Player, group: Group) -> Order {
  to = edition.skip_from(player.position)
  until = if edition.insert_at(to) is none {
    arrival(edition.moment_at(to), edition, player, group)
  } else {
    group.starts_in.map(_ => player.clock)
  }

  :jump(Jump { to, until })
}

fn jump_ahead(lead: Int, edition: Edition, player: Player, group: Group) -> Jump {
  target = min(goal(edition, group) + lead, min(edition.story_length(), group.story_end))
  Jump { to: edition.position_of(target), until: arrival(target, edition, player, group) }
}

// How far the group may get before the player can start. A hold may end with only its notice.
fn short_lead(player: Player, group: Group) -> Int {
  delay = group.starts_in else return 0
  (player.round_trip / 2).clamp(jump_time, max_gap) - min(delay, start_notice)
}

fn rejoin(edition: Edition, player: Player, group: Group, absence: Absence?) -> Order {
  lag = -gap(edition, player, group)
  is_left_behind = group.is_playing() and lag > 0
  is_overdue = absence?.is_overdue(player.stamp, group.moment) == true
  has_failed = is_left_behind and absence?.has_jumped(player.position, player.stamp) == true
  if has_failed and is_overdue { return :jump(jump_ahead(head_start, edition, player, group)) }

  jump = jump_ahead(short_lead(player, group), edition, player, group)
  if is_left_behind
      and not is_overdue
      and lag <= max_lag_while_loading
      and not can_play_from(jump.to, edition, player) {
    return :wait(Wait { until: none })
  }

  :jump(jump)
}

// A player that stands ready in the story is due its next unwatched break, if that's within 10
// minutes, over a second before the end, and short enough.
pub spec fn due_break(
  edition: Edition,
  player: Player,
  group: Group,
  longest_break: Int,
) -> Insert? {
  next = try edition.next_unwatched(player.position)
  is_due = is_condition(:ready, edition, player, group.moment)
    and not player.is_moving
    and edition.is_story(player.position)
    and edition.story_before(next.from) <= group.moment + 600_000
    and edition.story_before(next.from) < group.story_end - 1000
    and next.to - next.from <= longest_break
  if is_due { next } else { none }
}

// Ask this of a player that would otherwise wait in the story for a hold to end.
fn early_break(edition: Edition, player: Player, group: Group, longest_break: Int) -> Break? {
  if not group.has_time_for_breaks or group.has_ended() or player.is_moving { return none }

  // One that was sent ahead waits too, but isn't ready.
  if condition(edition, player, group) is not :ready { return none }
  next = try edition.next_unwatched(player.position)
  moment = edition.moment_at(next.from)
  is_due = moment - group.moment <= max_early_by and group.story_end - moment > closing_time
  if not is_due or next.to - next.from > longest_break { return none }
  Break { from: next.from, to: next.to }
}

pub fn steer(
  edition: Edition,
  player: Player,
  group: Group,
  absence: Absence?,
  longest_break: Int,
) -> Order {
  spec moment = min(group.moment, edition.story_before(edition.length))
  spec distance = edition.story_before(player.position) - moment

  spec is_early = player.early_left is not none
  spec shows_story = not is_early and edition.is_story(player.position)

  // An early break stops for a pause, and for nothing else.
  claim if is_early {
    result
      == if group.starts_in is none {
        Order.wait(Wait { until: none })
      } else {
        :play(Play { speed: 1000 })
      }
  }

  // In a hold of 5 s or more, a break is given just when it's due.
  claim if result is :take_break(given) {
    group.has_time_for_breaks
      and group.starts_in is not none
      and not group.has_ended()
      and due_break(edition, player, group, longest_break) is some(due)
      and given.from == due.from
      and given.to == due.to
  }

  claim if group.has_time_for_breaks
      and (group.starts_in else 0) >= 5000
      and not group.has_ended()
      and due_break(edition, player, group, longest_break) is not none {
    result is :take_break(_)
  }

  // Nobody is told to play a break that they've watched, or to play any story as a break.
  claim if result is :take_break(given) {
    every shown in given.from..given.to {
      not edition.is_story(shown) and not edition.has_watched(shown)
    }
  }

  claim if not is_early and edition.has_watched(player.position) {
    result is :jump(_) | :wait(Wait { until: none })
  }

  // A change of speed is slight.
  claim if result is :play(play) { 950 <= play.speed <= 1050 }

  // Nobody is told to go on with the story while more than a second away from the group.
  claim if result is :play(_) and shows_story {
    (edition.story_before(player.position) - moment).abs() <= 1000
  }

  // A player that's with the group skips all that it may, but no break and none of the story.
  spec is_skipping = not is_early and edition.may_skip(player.position) and distance.abs() <= 1000
  claim if is_skipping {
    result is :jump(jump)
      and player.position < jump.to <= edition.length
      and not edition.may_skip(jump.to)
      and every passed in player.position..jump.to { edition.may_skip(passed) }
  }

  // Any other jump lands in the story, and not past its end. None is over 10 s ahead of the group.
  claim if result is :jump(jump) {
    (is_skipping or edition.is_story(jump.to) and edition.story_before(jump.to) <= group.story_end)
      and -1000 <= edition.story_before(jump.to) - moment <= 10_000
  }

  // It's over a second ahead only if the group plays on, and an earlier jump has left them behind.
  spec has_failed = group.starts_in == 0
    and not group.has_ended()
    and distance < -1000
    and absence?.first_jump is some(tried)
    and player.stamp >= tried.stamp
    and player.position >= tried.to - 1000
  claim if result is :jump(jump) and edition.story_before(jump.to) - moment > 1000 { has_failed }

  // After 10 s of story away, or 10 s since that jump, it gets all the time to load that there is.
  spec is_in_break = is_early or edition.break_left(player.position) is not none
  claim if has_failed
      and not is_in_break
      and absence is some(away)
      and away.first_jump is some(first)
      and max(group.moment - away.since, player.stamp - first.stamp) > 10_000 {
    spec end = min(group.story_end, edition.story_before(edition.length))
    result is :jump(jump) and edition.story_before(jump.to) == min(moment + 10_000, end)
  }

  // A player that's over a second ahead stays there if it was sent ahead, and otherwise comes back.
  // If it stays, it's told when to start, however little it has loaded.
  claim if distance > 1000 and not is_in_break {
    if absence?.is_sent_ahead == true and distance <= 10_000 and edition.is_story(player.position) {
      result is :wait(wait)
        and (wait.until is none) == (group.starts_in is none or group.has_ended())
    } else {
      result is :jump(_)
    }
  }

  // A player is started just when the group gets to where it will stand, or at once in a break.
  claim if group.starts_in is some(delay) {
    spec start = player.clock + delay - moment
    match result {
      :wait(wait) =>
        wait.until is none or wait.until == start + edition.story_before(player.position)
      :jump(jump) if not edition.is_story(jump.to) => jump.until == player.clock
      :jump(jump) => jump.until == start + edition.story_before(jump.to)
      :play(_) | :take_break(_) => true
    }
  }

  // One that's early is slowed and one that's late is hurried, unless it's within 20 ms.
  claim if result is :play(play) and shows_story {
    spec early = edition.story_before(player.position) - moment + (group.starts_in else 0)
    (play.speed < 1000) == (early > 20) and (play.speed > 1000) == (early < -20)
  }

  // A pause stops everyone.
  claim if group.starts_in is none {
    result is :wait(Wait { until: none }) | :jump(Jump { until: none, .. })
  }

  // Outside a pause, nobody is left waiting for what may never come. They're short of the 2 s that
  // any player can load, or are at the end, or the group is moving and will soon be 10 s ahead.
  claim if result is :wait(Wait { until: none }) and group.starts_in is some(delay) {
    spec behind = moment - edition.story_before(player.position)
    player.buffered < min(2000, edition.length - player.position)
      or if group.has_ended() { behind <= 0 } else { delay == 0 and 0 < behind <= 10_000 }
  }

  stop = Order.wait(Wait { until: none })
  insert = edition.insert_at(player.position)
  if player.early_left is not none or insert?.skippable == false {
    return if group.starts_in is none { stop } else { :play(Play { speed: normal_speed }) }
  }

  ahead = gap(edition, player, group)
  is_waiting_ahead = absence?.is_sent_ahead == true and insert is none and 0 < ahead <= head_start
  if ahead.abs() > max_gap and not is_waiting_ahead {
    return rejoin(edition, player, group, absence)
  }

  if insert is not none { return skip_insert(edition, player, group) }

  // One that was sent ahead may have loaded only just in time, too late for a report and an answer.
  if not is_waiting_ahead and not can_play_from(player.position, edition, player) { return stop }
  if group.has_ended() and ahead >= 0 { return stop }

  lead = ahead + (group.starts_in else return stop)
  if lead > allowed_lead(player) {
    if early_break(edition, player, group, longest_break) is some(next) { return :take_break(next) }
    return :wait(Wait { until: player.clock + lead })
  }

  :play(Play { speed: speed_for(lead) })
}
