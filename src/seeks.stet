// Settles races between people who seek or skip at about the same time.
//
// Each seek says what its player had `seen`: the stamp of the latest status when the button was
// pressed. It's overtaken if someone else's seek isn't well before that. One person's own seeks
// never overtake each other, so pressing twice goes twice as far.

// Someone whose finger is already moving presses the button even after their picture has jumped.
const reaction_time = 1000

// This is all that's needed to find the latest seek that wasn't a given viewer's.
pub type Seeks {
  latest_by: Text = "",
  latest_at: Size? = none,
  other_at: Size? = none,  // the latest by anyone but `latest_by`
}
  claim if @other_at is some(other) { @latest_at is some(latest) and other <= latest }

pub fn Seeks.new() -> Seeks { Seeks {} }

pub fn Seeks.is_overtaken(self, viewer: Str, seen: Int) -> Bool {
  other_at = if viewer == @latest_by { @other_at } else { @latest_at }
  other_at is some(at) and seen < at + reaction_time
}

pub fn Seeks.with_seek(self, viewer: Str, now: Size) -> Seeks {
  require (@latest_at else 0) <= now

  // This seek overtakes what others press until a second from now, and nothing else. What's once
  // overtaken stays so, however late it arrives.
  claim every other: Text {
    every seen: Int {
      result.is_overtaken(other, seen)
        == (@is_overtaken(other, seen) or (other != viewer and seen < now + 1000))
    }
  }

  other_at = if viewer == @latest_by { @other_at } else { @latest_at }
  Seeks { latest_by: viewer, latest_at: now, other_at }
}
