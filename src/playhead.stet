// Where the group is in the story. Times and lengths are in milliseconds.

// A start is announced this far ahead, so that every player hears of it in time.
pub const start_notice = 500

pub type Playhead {
  pub readonly length: Size,
  pub readonly moment: Size = 0,
  pub readonly is_paused: Bool = true,
  pub readonly countdown: Size = 0,  // how much of the notice is left
}
  claim @moment <= @length, @countdown <= start_notice

pub fn Playhead.new(length: Size) -> Playhead { Playhead { length } }

pub fn Playhead.has_ended(self) -> Bool { @moment == @length }

pub fn Playhead.pause(edit self) { @is_paused = true }

// Two people who both press play start the film once.
pub fn Playhead.play(edit self) {
  if @is_paused { @countdown = start_notice }
  @is_paused = false
}

// A seek past either end of the story stops there.
pub fn Playhead.seek(edit self, moment: Int) {
  @moment = moment.clamp(0, @length)
  @countdown = start_notice
}

// `hold` is how long the group is to wait for a straggler. The countdown runs meanwhile.
pub fn Playhead.starts_in(self, hold: Size) -> Size? {
  if @is_paused { none } else { max(@countdown, hold) }
}

pub fn Playhead.advance(edit self, elapsed: Size, hold: Size = 0) {
  delay = @starts_in(hold) else return
  @moment = min(@moment + max(elapsed - delay, 0), @length)
  @countdown = max(@countdown - elapsed, 0)
}
