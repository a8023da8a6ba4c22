// How long the group will wait for one viewer. Times are in milliseconds.
//
// Waiting uses up an allowance, and only watching along with the group restores it. So a viewer who
// stalls again and again gets no more time than one who stalls once.
import ./playhead { start_notice }

const stall_allowance = 20_000
const break_allowance = 240_000
const renewal_time = 300_000
const first_renewal_time = 30_000  // for a latecomer

pub type Condition = ready | stalled | in_break(remaining: Size)

// `hold` is how much longer the group will wait, unless it hears something new.
type Allowance { left: Size, hold: Size = 0 }
  claim @hold <= @left

fn Allowance.ask(edit self, time: Int) { @hold = min(time, @left) }

// The notice before the group starts again is part of the hold, and is paid for too.
fn Allowance.release(edit self) { @hold = min(@hold, start_notice) }

fn Allowance.spend(edit self, elapsed: Size) {
  used = min(elapsed, @hold)
  @hold -= used
  @left -= used
}

// Totals for a viewer's whole stay, which only proofs keep: how long the group has waited for their
// stalls and their breaks, and how much story they've watched along with it.
pub spec data Totals { stalls: Int, breaks: Int, watched: Int }

pub type Patience {
  stalls: Allowance,
  breaks: Allowance,
  pub readonly is_ready: Bool = false,
  pub readonly is_stalled: Bool = false,
  pub readonly until_renewal: Size,
  pub readonly totals: ProofOnly<Totals> = proof_only(Totals { stalls: 0, breaks: 0, watched: 0 }),
}
  // A viewer costs the group at most 20 s and 4 minutes, and as much again for each 5 minutes
  // watched.
  claim @totals.stalls <= 20_000 * (1 + @totals.watched / 300_000)
  claim @totals.breaks <= 240_000 * (1 + @totals.watched / 300_000)

  // That's because all that's used or left has been granted by a renewal, or on joining.
  claim @until_renewal <= 300_000, @totals.watched >= 0
  claim @totals.stalls + @stalls.left <= 20_000 * ((@totals.watched + @until_renewal) / 300_000)
  claim @totals.breaks + @breaks.left <= 240_000 * ((@totals.watched + @until_renewal) / 300_000)
  claim @stalls.left <= 20_000, @breaks.left <= 240_000
  claim if @is_ready { @stalls.hold <= 500 and @breaks.hold <= 500 }
  claim if @is_stalled {
    not @is_ready and @stalls.hold == @stalls.left and @breaks.hold <= 500
  }

pub fn Patience.full() -> Patience {
  Patience {
    stalls: Allowance { left: stall_allowance },
    breaks: Allowance { left: break_allowance },
    until_renewal: renewal_time,
  }
}

// A latecomer starts with none, or a player that kept crashing and rejoining would never run out.
pub fn Patience.for_latecomer() -> Patience {
  Patience {
    stalls: Allowance { left: 0 },
    breaks: Allowance { left: 0 },
    until_renewal: first_renewal_time,
  }
}

pub spec fn Patience.left(self) -> Int { @stalls.left + @breaks.left }

pub spec fn Patience.left_for_stalls(self) -> Int { @stalls.left }

pub spec fn Patience.waited(self) -> Int { @totals.stalls + @totals.breaks }

// Says that the group plays on without this viewer, and has no time left for their stalls.
pub spec fn Patience.has_run_out(self) -> Bool {
  not @is_ready and @stalls.left == 0 and @hold() == 0
}

pub fn Patience.hold(self) -> Size {
  claim result <= @left()
  claim result >= @stalls.hold and result >= @breaks.hold

  max(@stalls.hold, @breaks.hold)
}

// When the group will stop waiting, if it's holding for others' breaks for this long anyway.
pub fn Patience.hold_beside(self, others_breaks: Size) -> Size {
  if @is_stalled { max(others_breaks + @stalls.hold, @breaks.hold) } else { @hold() }
}

pub fn Patience.break_hold(self) -> Size {
  claim result == @breaks.hold  // The party's claims are stated in terms of this.

  @breaks.hold
}

// The longest break that the group would sit out in full. It's negative if there's no time at all.
pub fn Patience.longest_break(self) -> Int {
  claim result + 500 == @breaks.left

  @breaks.left - start_notice
}

// Says that the group will wait as long as this condition calls for, and the allowances permit.
pub spec fn Patience.is_for(self, condition: Condition) -> Bool {
  @is_ready == (condition is :ready)
    and @is_stalled == (condition is :stalled)
    and (if condition is :stalled { @stalls.hold == @stalls.left } else { @stalls.hold <= 500 })
    and if condition is :in_break(remaining) {
      @breaks.hold == min(remaining + 500, @breaks.left)
    } else {
      @breaks.hold <= 500
    }
}

pub fn Patience.observe(edit self, condition: Condition) {
  claim @is_for(condition)

  // Nothing that a player reports gives it more time, and a stall can't use the time for breaks.
  claim @stalls.left == old @stalls.left and @breaks.left == old @breaks.left
  claim @is_ready == (condition is :ready) and @until_renewal == old @until_renewal
  claim if condition is :stalled { @stalls.left <= @hold() <= max(@stalls.left, 500) }
  claim if condition is :ready { @hold() <= 500 }

  @is_ready = condition is :ready
  @is_stalled = condition is :stalled
  if @is_stalled { @stalls.ask(@stalls.left) } else { @stalls.release() }
  if condition is :in_break(remaining) {
    @breaks.ask(remaining + start_notice)
  } else {
    @breaks.release()
  }
}

// Says that a break was charged for all of its hold, and a stall for the part after others' breaks.
pub spec fn Patience.has_spent(self, was: Patience, elapsed: Int, others_breaks: Int) -> Bool {
  stall_ends = was.stalls.hold + if was.is_stalled { others_breaks } else { 0 }
  for_stalls = max(min(elapsed, stall_ends) - others_breaks, 0)
  @totals.stalls == was.totals.stalls + for_stalls
    and @stalls.left == was.stalls.left - for_stalls
    and @stalls.hold == max(was.stalls.hold - if was.is_stalled { for_stalls } else { elapsed }, 0)
    and @totals.breaks == was.totals.breaks + min(elapsed, was.breaks.hold)
    and @breaks.left == was.breaks.left - min(elapsed, was.breaks.hold)
    and @breaks.hold == max(was.breaks.hold - elapsed, 0)
    and @totals.watched == was.totals.watched
    and @is_ready == was.is_ready
    and @is_stalled == was.is_stalled
}

// Call this for time that passes while the group would like to play. None of the time for stalls is
// used while it's holding for others' breaks.
pub fn Patience.spend(edit self, elapsed: Size, others_breaks: Size) {
  claim @has_spent(old self, elapsed, others_breaks)

  // The notice after a stall runs out meanwhile. A stall that goes on is waited for afterward.
  free = min(elapsed, others_breaks)
  if not @is_stalled { @stalls.hold = max(@stalls.hold - free, 0) }

  @totals = proof_only(
    Totals {
      ..@totals,
      stalls: @totals.stalls + min(elapsed - free, @stalls.hold),
      breaks: @totals.breaks + min(elapsed, @breaks.hold),
    }
  )
  @stalls.spend(elapsed - free)
  @breaks.spend(elapsed)
}

// Call this for story that the group has played.
pub fn Patience.earn(edit self, played: Size) {
  claim if not old @is_ready { identical(self, old self) }
  claim if @left() != old @left() {
    played >= old @until_renewal
      and @until_renewal == 300_000 - (played - old @until_renewal) % 300_000
  }

  claim @until_renewal >= old @until_renewal - played

  // Watching along does earn the allowances back.
  claim if old @is_ready {
    if played < old @until_renewal {
      @until_renewal == old @until_renewal - played
    } else {
      @left() == 260_000
    }
  }

  if not @is_ready { return }
  @totals = proof_only(Totals { ..@totals, watched: @totals.watched + played })
  if played < @until_renewal {
    @until_renewal -= played
    return
  }

  @stalls.left = stall_allowance
  @breaks.left = break_allowance

  // What was played after the renewal counts toward the next.
  @until_renewal = renewal_time - (played - @until_renewal) % renewal_time
}
