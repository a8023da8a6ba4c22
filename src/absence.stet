// What has been tried for a player that's away from the group. Times are in milliseconds.
//
// On a long line, several reports arrive that were made before the player heard an order. They say
// nothing of how it turned out, and their stamps show which they are.

// For this long, a player gets only short jumps, and loads what it missed. That's the quickest way
// back for one with a fast line or a large buffer.
const time_for_short_jumps = 10_000

// A player may land on a frame a little before the position that it was given.
const max_landing_error = 1000

// The position that a player was sent to, and the stamp of the status that said so.
pub data Attempt { to: Int, stamp: Size }

pub type Absence {
  pub readonly since: Size,  // the group's moment when it began
  pub readonly first_jump: Attempt? = none,
  pub readonly jump_stamp: Size = 0,         // when its latest jump was ordered
  pub readonly stop_stamp: Size = 0,         // when it was last told to jump, or stop and load
  pub readonly is_sent_ahead: Bool = false,  // to wait for the group
}

pub fn Absence.new(since: Size) -> Absence { Absence { since } }

// Here and below, `heard` is the stamp in the player's report.
pub fn Absence.is_about_to_jump(self, heard: Size) -> Bool { heard < @jump_stamp }

pub fn Absence.is_about_to_stop(self, heard: Size) -> Bool { heard < @stop_stamp }

// A player ignores the answers to reports from before its jump. So a second order that's given
// meanwhile undoes nothing, and mustn't prolong a hold. But it's obeyed if the first was lost.
pub fn Absence.note_jump(edit self, jump: Attempt, heard: Size, is_far_ahead: Bool) {
  if @first_jump is none { @first_jump = jump }
  if is_far_ahead or not @is_about_to_jump(heard) { @jump_stamp = jump.stamp }
  if is_far_ahead { @is_sent_ahead = true }
  @note_stop(jump.stamp)
}

pub fn Absence.note_stop(edit self, stamp: Size) { @stop_stamp = stamp }

// A player that has got near the group is no longer waiting ahead of it.
pub fn Absence.when_near(self) -> Absence { Absence { ..self, is_sent_ahead: false } }

// If the player hasn't heard of its first jump, or hasn't got to where it was sent, the order is
// still on its way or was lost.
pub fn Absence.has_jumped(self, position: Size, heard: Size) -> Bool {
  @first_jump is some(jump) and heard >= jump.stamp and position + max_landing_error >= jump.to
}

// Once the player has jumped, the time in a hold counts too.
pub fn Absence.is_overdue(self, heard: Size, group_moment: Size) -> Bool {
  group_moment - @since > time_for_short_jumps
    or @first_jump is some(jump) and heard - jump.stamp > time_for_short_jumps
}
