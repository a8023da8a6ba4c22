// What has been tried for a player that's away from the group. Times are in milliseconds.

// For this much of the story, a player gets only short jumps, and loads what it missed. That's the
// quickest way back for one with a fast line or a large buffer.
const time_for_short_jumps = 10_000

// A player may land on a frame a little before the position that it was given.
const max_landing_error = 1000

pub type Absence {
  pub readonly since: Size,                  // the group's moment when it began
  pub readonly first_jump: Int? = none,      // a position
  pub readonly is_sent_ahead: Bool = false,  // to wait for the group
}

pub fn Absence.new(since: Size) -> Absence { Absence { since } }

pub fn Absence.note_jump(edit self, to: Int, is_far_ahead: Bool) {
  if @first_jump is none { @first_jump = to }

  // A player ignores the answers to reports from before its jump, so a later one undoes nothing.
  if is_far_ahead { @is_sent_ahead = true }
}

// A player that has got near the group is no longer waiting ahead of it.
pub fn Absence.when_near(self) -> Absence { Absence { ..self, is_sent_ahead: false } }

// Ask this of a player that's behind the group. If it hasn't got to where it was sent, the order
// was lost or is still on its way, and so hasn't failed.
pub fn Absence.needs_head_start(self, position: Size, group_moment: Size) -> Bool {
  has_jumped = @first_jump is some(to) and position + max_landing_error >= to
  has_jumped and group_moment - @since > time_for_short_jumps
}
