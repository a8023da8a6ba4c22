// How long the group will wait for one viewer. Times are in milliseconds.
//
// Waiting uses up an allowance, and only watching along with the group restores it. So a viewer who
// stalls again and again gets no more time than one who stalls once.
import ./playhead { start_notice }

const stall_allowance = 20_000
const break_allowance = 240_000
const renewal_time = 300_000
const first_renewal_time = 30_000  // for a latecomer

pub type Condition = ready | stalled | in_break(remaining: Size)

// `hold` is how much longer the group will wait, unless it hears something new.
type Allowance { left: Size, hold: Size = 0 }
  claim @hold <= @left

fn Allowance.ask(edit self, time: Int) { @hold = min(time, @left) }

// The notice before the group starts again is part of the hold, and is paid for too.
fn Allowance.release(edit self) { @hold = min(@hold, start_notice) }

fn Allowance.spend(edit self, elapsed: Size) {
  used = min(elapsed, @hold)
  @hold -= used
  @left -= used
}

pub type Patience {
  stalls: Allowance,
  breaks: Allowance,
  pub readonly is_ready: Bool = false,
  pub readonly until_renewal: Size,
}
  claim @stalls.left <= 20_000, @breaks.left <= 240_000
  claim if @is_ready { @stalls.hold <= 500 and @breaks.hold <= 500 }

pub fn Patience.full() -> Patience {
  Patience {
    stalls: Allowance { left: stall_allowance },
    breaks: Allowance { left: break_allowance },
    until_renewal: renewal_time,
  }
}

// A latecomer starts with none, or a player that kept crashing and rejoining would never run out.
pub fn Patience.for_latecomer() -> Patience {
  Patience {
    stalls: Allowance { left: 0 },
    breaks: Allowance { left: 0 },
    until_renewal: first_renewal_time,
  }
}

pub spec fn Patience.left(self) -> Int { @stalls.left + @breaks.left }

pub fn Patience.hold(self) -> Size {
  claim result <= @left()

  max(@stalls.hold, @breaks.hold)
}

// Says that the group will wait as long as this condition calls for, and the allowances permit.
pub spec fn Patience.is_for(self, condition: Condition) -> Bool {
  @is_ready == (condition is :ready)
    and (if condition is :stalled { @stalls.hold == @stalls.left } else { @stalls.hold <= 500 })
    and if condition is :in_break(remaining) {
      @breaks.hold == min(remaining + 500, @breaks.left)
    } else {
      @breaks.hold <= 500
    }
}

pub fn Patience.observe(edit self, condition: Condition) {
  claim @is_for(condition)

  // Nothing that a player reports gives it more time, and a stall can't use the time for breaks.
  claim @stalls.left == old @stalls.left and @breaks.left == old @breaks.left
  claim @is_ready == (condition is :ready) and @until_renewal == old @until_renewal
  claim if condition is :stalled { @stalls.left <= @hold() <= max(@stalls.left, 500) }
  claim if condition is :ready { @hold() <= 500 }

  @is_ready = condition is :ready
  if condition is :stalled { @stalls.ask(@stalls.left) } else { @stalls.release() }
  if condition is :in_break(remaining) {
    @breaks.ask(remaining + start_notice)
  } else {
    @breaks.release()
  }
}

// Call this for time that passes while the group would like to play.
pub fn Patience.spend(edit self, elapsed: Size) {
  claim @left() <= old @left() - min(elapsed, old @hold())

  @stalls.spend(elapsed)
  @breaks.spend(elapsed)
}

// Call this for story that the group has played.
pub fn Patience.earn(edit self, played: Size) {
  claim if not old @is_ready { identical(self, old self) }
  claim if @left() != old @left() { played >= old @until_renewal and @until_renewal == 300_000 }
  claim @until_renewal >= old @until_renewal - played

  if not @is_ready { return }
  if played < @until_renewal {
    @until_renewal -= played
    return
  }

  @stalls.left = stall_allowance
  @breaks.left = break_allowance
  @until_renewal = renewal_time
}
