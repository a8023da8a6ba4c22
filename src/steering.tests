import ./absence { Attempt }
import ./edition { Insert }

// The story is 600 s long, with a 30 s recap before it and a 60 s break after its first 100 s.
fn broadcast() -> Edition {
  recap = Insert { from: 0, to: 30_000, skippable: true }
  ads = Insert { from: 130_000, to: 190_000, skippable: false }
  Edition.of(690_000, [recap, ads]) else panic("it's valid")
}

// The player's clock reads 7000.
fn order(
  position: Position,
  moment: Size,
  starts_in: Size? = 0,
  is_moving: Bool = true,
  buffered: Size = 30_000,
) -> Order {
  player = Player { position, buffered, is_moving, clock: 7000 }
  steer(
    broadcast(),
    player,
    Group { moment, starts_in, story_end: 600_000 },
    absence: none,
    longest_break: 0,
  )
}

fn play(speed: Int) -> Order { :play(Play { speed }) }
fn wait(until: Int?) -> Order { :wait(Wait { until }) }
fn jump(to: Int, until: Int?) -> Order { :jump(Jump { to, until }) }

test "a small gap is closed by a change of speed" {
  expect order(80_020, 50_000) == play(1000)
  expect order(80_100, 50_000) == play(975)
  expect order(79_900, 50_000) == play(1025)
  expect order(79_000, 50_000) == play(1050)
}

test "a player that's early waits for the group, by its own clock" {
  expect order(80_600, 50_000) == wait(7600)
  expect order(80_000, 50_000, starts_in: 100, is_moving: false) == wait(7100)
  expect order(79_900, 50_000, starts_in: 400) == wait(7300)
  expect order(80_000, 50_000, starts_in: none) == wait(none)
}

test "a distant player jumps to where the group will be, in its own copy" {
  expect order(81_001, 50_000) == jump(80_500, 7500)
  expect order(80_000, 200_000) == jump(290_500, 7500)
  expect order(80_000, 200_000, starts_in: 3000) == jump(290_000, 10_000)
  expect order(80_000, 200_000, starts_in: none) == jump(290_000, none)
}

test "a recap is skipped, and a break that can't be is played through" {
  expect order(0, 0, starts_in: none) == jump(30_000, none)
  expect order(200, 300) == jump(30_000, 6700)
  expect order(140_000, each(0, 100_000, 300_000), starts_in: each(0, 9000)) == play(1000)
  expect order(140_000, 100_000, starts_in: none) == wait(none)
}

test "a player that's short of buffer loads more" {
  expect order(80_000, 50_000, buffered: 499) == wait(none)
  expect order(80_000, 50_000, buffered: 500) == play(1000)
  expect order(80_000, 50_000, is_moving: false, buffered: 1999) == wait(none)
  expect order(77_000, 50_000, is_moving: false, buffered: 5499) == wait(none)
  expect order(77_000, 50_000, is_moving: false, buffered: 5500) == jump(80_500, 7500)
  expect order(69_999, 50_000, is_moving: false, buffered: 0) == jump(80_500, 7500)
}

test "everyone sees the last frames, and then stops" {
  expect order(689_800, 600_000, buffered: 200) == play(1050)
  expect order(690_000, 600_000, buffered: 0) == wait(none)
  expect order(80_000, 600_000) == jump(690_000, 7000)
}

test "a jump stops at the story's end, even if the copy is a few frames longer" {
  player = Player { position: 80_000, buffered: 0, is_moving: false, clock: 7000 }
  group = Group { moment: 599_000, starts_in: 0, story_end: 599_100 }
  expect steer(broadcast(), player, group, absence: none, longest_break: 0) == jump(689_100, 7100)
}

// The player was sent to moment 50,000 as its absence began, and has loaded nothing since.
fn after_failed_jump(position: Position, moment: Size, starts_in: Size?) -> Order {
  var absence = Absence(since: 49_500)
  absence.note_jump(Attempt { to: 80_000, stamp: 0 }, heard: 0, is_far_ahead: false)
  player = Player { position, buffered: 0, is_moving: false, clock: 7000 }
  steer(
    broadcast(),
    player,
    Group { moment, starts_in, story_end: 599_100 },
    absence,
    longest_break: 0,
  )
}

test after_failed_jump {
  80_000, 59_500, 0    => wait(none)
  80_000, 59_501, 0    => jump(99_501, 17_000)
  79_960, 70_000, 0    => jump(110_000, 17_000)
  78_999, 70_000, 0    => jump(100_500, 7500)
  80_000, 70_000, 100  => jump(100_400, 7500)
  80_000, 70_000, none => jump(100_000, none)
  80_000, 90_000, 0    => jump(190_000, 17_000)
  80_000, 595_000, 0   => jump(689_100, 11_100)
}

fn condition_at(position: Position, moment: Size, is_moving: Bool, buffered: Size) -> Condition {
  player = Player { position, buffered, is_moving, clock: 7000 }
  condition(broadcast(), player, Group { moment, starts_in: 0, story_end: 600_000 })
}

test condition_at {
  81_000, 50_000, true, 500      => :ready
  79_000, 50_000, false, 2000    => :ready
  81_001, 50_000, true, 30_000   => :stalled
  78_999, 50_000, true, 30_000   => :stalled
  80_000, 50_000, true, 499      => :stalled
  80_000, 50_000, false, 1999    => :stalled
  689_800, 600_000, false, 200   => :ready
  140_000, 100_000, true, 30_000 => :in_break(50_000)
  140_000, 100_000, true, 500    => :in_break(50_000)
  140_000, 100_000, true, 499    => :stalled
  140_000, 100_000, false, 9000  => :stalled
}
