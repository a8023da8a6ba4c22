# Watch Party Clock

A UDP server that keeps friends at the same moment of a film, though their clocks differ and their
copies have different recaps and breaks. It tells each player to wait, jump or change speed, holds
the group for a straggler, and passes on reactions without spoilers. Parties are kept in memory, so
a restart ends them.

    stet build
    tmp/main --listen 127.0.0.1:9000

To try it, start two pretend players in other terminals. The first prints the party's code. Then
type `play`, `skip -10`, `say wow` or `stall 5` in either. A player that can't join says why in one
line, and exits with 1.

    python3 demo/player.py 127.0.0.1:9000 Ann
    python3 demo/player.py 127.0.0.1:9000 Bob CODE --ads

Once it has joined, a player that gets no answer for 2 s says so once, keeps trying, and goes on
when the line is back. A press counts from when it's typed, however long it waits to be sent. After
2 minutes without an answer, or if its seat or its party is gone, the player says why in one line
and exits with 1. `quit` ends it even without a line, within about 2 s, and drops any unsent press.

To see breaks taken together, add a third before you type `play`. `--movable 60` gives it a movable
15 s break a minute into the story. When Bob's break stops the film at 20 s, Cat takes hers, and at
60 s she jumps over it. Type `say tea?` during the breaks, and all three see it at once.

    python3 demo/player.py 127.0.0.1:9000 Cat CODE --movable 60

## The protocol
Each datagram is one JSON object of at most 8,192 bytes, and gets at most one reply of at most 1,200.
Times are in milliseconds. A *position* is in a player's own copy, and a *moment* is in the story.

Every request has a `type`, a text `cookie` and a number `seq`, which any reply but `retry` or
`invalid` repeats. At first (send `"cookie":""`), and after a change of address, the reply is
`{"type":"retry","cookie":"…"}`, whatever the other fields hold. Ask again with that cookie, and the
request is carried out, or you're told what's wrong. Without its cookie, a datagram gets no reply if
it isn't a request, or is smaller than the 44 bytes of a `retry`.

| Request | Its other fields | Reply |
|-|-|-|
| `join` | `name`, the copy's `length`, its `inserts` in order, as in `[{"from":0,"to":30000,"skippable":true}]` (each may also be `movable`), and a `party` code, or none to open a party | `welcome`, with `party`, `token` and `stamp` |
| `report` | `clock`, `position`, `speed` (1000 is normal, 0 is stopped), `buffered` (after the position), the latest `stamp`, `heard_at` (the clock when it came), `got` (the ids of the reactions that came with it), and for movable breaks, `watched` and `early` | `status` |
| `play`, `pause`, `leave` | | `done` |
| `seek` | `position`, and `seen` (the latest stamp when the button was pressed) | `done` |
| `skip` | `by` (negative to go back) and `seen` | `done` |
| `react` | `position` and `text` | `done` |

Give a join a random `seq`. Every later request has the `party` and the `token`, and counts `seq` up
from 1. Send a report four times a second, even in a pause. Send other requests one at a time, and
repeat each unchanged until it's answered. A request may also be `refused`, with a `reason`
(src/wire.stet lists them), or `invalid`, with a `detail`.

    {"type":"status","seq":7,"stamp":81250,"group":"holding","moment":20000,"waiting_for":"Bob",
     "order":{"do":"wait","until":5512340},
     "reactions":[{"id":20000000,"from":"Ann","moment":2500,"position":32500,"text":"wow"}]}

`group` is `paused`, `holding`, `playing` or `ended`. `waiting_for` names whoever it's holding for,
or in a pause would hold for. A reaction comes again until it's listed in `got`, so show each id
once. Ids aren't consecutive, and may need 40 bits and a sign. Each order replaces the last:

| `do` | The player |
|-|-|
| `play` | plays at `speed` |
| `wait` | stops and goes on loading. If there's an `until`, it plays at normal speed once its own clock reads that |
| `jump` | goes to the position `to`, and then waits in the same way |
| `break` | leaves the story, plays the positions `from` up to `to`, returns to where it stood, and waits |

Ignore a status that's older than one you've obeyed, or that answers a report from before your last
jump. Beginning or ending an early break counts as a jump.

**A player's `clock` must keep running while it sleeps,** as `CLOCK_BOOTTIME` and the time of day
do, and a monotonic clock often doesn't. Otherwise its first report on waking looks as if it had
been on its way all that time, and the player is taken to have played on. It may then be told to
jump out of a break that can't be skipped, or to play far behind the group until its next status.

## How long the group waits
Each viewer has 20 s for stalls and 4 minutes for breaks, renewed after each 5 minutes of watching
along. A pause uses none, nor does the end. A viewer is stalled from 2 s after their latest report,
and is held for within their time, whether or not anyone else sends anything. But if every seat
lapses, after 2 minutes of silence, the party is found paused where it was left.

**While the group is holding anyway for another viewer's break, early or not, a stall uses none of
the 20 s.** Someone who is still stalled when that hold ends gets what they have left. Any other
stall is charged, with the half second before the restart. That includes loading after a jump over a
watched break, loading an early break or the story after it once the others' breaks are over, and
stalling while someone else stalls, even in their break.

## Movable breaks
A break with `"movable":true` may be watched early and passed afterward, so one stop can serve
everyone. That's false by default, and means nothing on a skippable insert.

Once a player has played such a break through, early or in its place, it lists the break's `from` in
`watched` (up to 64 of them) until a status answers. Repeats are harmless. From that report on, the
break is a skippable insert for that seat, even after skipping back.

A player is told `break`, in place of `wait`, just when:

- the group is `holding`, with at least 5 s of hold left for another viewer's break, which needn't
  be movable but is playing in its own place;
- this player is ready, has speed 0, and is outside any insert or early break;
- its next unwatched movable break, which is the one that it's given, is at most 10 minutes of story
  ahead of the group, and more than 1 s before the story's end; and
- its viewer's time left for breaks covers that whole break and half a second more.

So it may take several in one stop, and may outlast the break that stopped the group.

During an early break, reports keep `position` where the player left the story, and add `early`, its
position in the break. `speed` and `buffered` describe the break, and nothing past its end need be
loaded. Holds, stalls, limits and orders are as in any break: `wait` in a pause, otherwise `play`,
and never a jump. Reactions go by `position`.

A report is refused as `bad_position`, and changes nothing, if `watched` lists anything but a movable
break's `from`, if `early` isn't in an unwatched movable break, or if `early` comes with a `position`
in an insert. So if a player has played into an insert by the time `break` arrives, it just waits.

## Slow players
A player is playing with the group within 35 s of joining, of a seek or skip, or of its line coming
back, and then stays with it, without stopping or jumping. That holds whether or not a jump empties
its buffer, so long as:

- it has room for 2 s, and has that loaded within 8 s of any jump;
- it loads at least 1.25 times as fast as it plays;
- its round trip to the server is at most 1.5 s;
- the group plays on.

Nothing is promised for a slower player or line. An insert in its own copy, or an early break, can
leave it behind again, if the group has no time left to wait for it. The 35 s then start when that
ends.

A jump usually aims half a second ahead of a playing group, or half the player's round trip if
that's more, up to 1 s. It has *failed* if the player, having made it, is over 1 s behind again
before it's back. It's *back* at a report that isn't stalled, unless it's standing behind a playing
group, or its `stamp` shows that an order to jump, or to stop and load, was still on its way. **So a
report must carry the latest `stamp`.**

If a jump has failed, the next aims 10 s ahead, or at the story's end, once the group has played for
10 s without the viewer, or the player has a `stamp` from over 10 s after its first jump. The player
stands there and loads, and each `wait` has the `until` at which the group arrives, however little
is loaded. **Its viewer sees a still from a later scene, and is sent the reactions up to it.** A
pause, seek or skip brings it back to the group.

## A reaction's moment
A reaction's own moment is the last that its author has been shown, and it's usually attached there.
But players never stop at quite the same place. So while the group is `holding` (for any reason),
`paused` or `ended`, **a reaction may be attached up to 2 s before its own moment.**

A viewer is then *stopped with the group* if their latest report came at most 2 s ago, has a
`position` whose moment is within 1 s of the group's, and either:

- has speed 0, outside any insert; or
- is from an early break, or from one that can't be skipped, at any speed.

A reaction whose own moment is within 1 s of the group's is attached to the latest moment, up to its
own, that all those viewers have reached. So they're sent it on their next report. That is its one
moment, for everyone and for good. Someone whose latest report was still from before they stopped,
or before their break began, may not be sent it until they play on.

In a break in its own place, a viewer has reached only the moment before it, so what's said during a
break at 10,000 goes to 9,999. This has two effects:

- **During a break before the story, the moment is -1.** Such a reaction has `position` 0, and an id
  from -8,000 to -1, which goes in `got` like any other.
- If a break is exactly 1 s behind the group and a reaction is exactly 1 s ahead, it would have to
  move 2,001 ms. It isn't moved for that viewer, who is sent it once they reach it.

## What's proved
These rules are proved of a party. It's also proved that a request changes the party that it names
by these rules, and that the one datagram sent back is the JSON of the result.

Players are taken at their word. Reactions go by the position that's reported. Orders and holds go
by where the player is *reckoned* to be: that position, plus some or all of what it can have played
since. How much to add, what the player's clock reads, and its round trip, are only tested.

- **No spoilers.** Each reaction in a status is attached to a moment that the player's report has
  reached. What follows a break isn't reached during the break. But a moment that was jumped over
  counts as reached, and what's said while we wait may be attached up to 2 s early.
- **No hints either.** What's been said about moments that a viewer hasn't reached makes no
  difference to the reply to their report or press, ids and refusals included. The exception is a
  reaction to a party that has its 8,000. This is proved of one request at one instant. It leaves
  out joining, leaving, the time between requests, low memory, and how long a reply takes.
- **Reactions arrive.** A viewer is owed every reaction made since they joined, from when they reach
  it until their own report lists it in `got`. While they're owed any, each status starts with the
  newest, with its author and text as they were given. No two have the same id. A latecomer is sent
  the earlier ones too, but that isn't proved, and how many fit in a status is only tested.
- **Heard when stopped.** A reaction within 1 s of a holding, paused or ended group is owed to all
  who are stopped with the group, even in a break, but for the one case of 2,001 ms above. Someone
  whose break is over 1 s from the group isn't stopped with it. The reaction is attached to its own
  moment, or to the last that one of those viewers has been shown, at most 2 s earlier. Any other
  reaction is attached to its own moment. A status shows the moment that was attached.
- **One skip.** A skip moves the group by its distance, and a seek to the moment at that position in
  the seeker's copy, as far as the story's ends. Either makes every other viewer's skip or seek fail
  unless that was pressed with a stamp from at least a second later, however late it arrives.
- **Limited holds.** All the time that a playing story loses, beyond its half-second countdown, is
  charged to viewers that it was holding for. Over their whole stay, a viewer is charged at most
  20 s for stalls and 4 minutes for breaks, and as much again for each 5 minutes of story played
  while they were ready. Nobody is charged in a pause or after the end.
  - *Ready* means that their latest report is under 2 s old, and put them within 1 s of the group,
    with enough loaded, and outside any break that can't be skipped, early or not. A player that has
    run out of buffer is stalled, even in a break. So is one that's told to jump before it's back,
    until its `stamp` shows that it has heard.
  - Someone who leaves and joins again is a new viewer, with no time at first if the film is playing.
    Pauses and seeks aren't limited.
- **I'm waited for, whoever else is silent.** From one request to the next, the story stands still
  for at least as long as a viewer is stalled, or has been silent for 2 s, while they have time for
  stalls and a seat. That it makes no difference at all whether other requests come is only tested,
  and so is where a party is left when every seat lapses.
- **Your break costs me nothing.** No time for stalls is used while the group is holding for another
  viewer's break. That a slow viewer then misses no story is only tested.
- **The right name.** A status has `waiting_for` just when the story hasn't ended and some viewer
  has over half a second of hold left, counting only their own time. It names one with the longest.
- **The same moment.** The map from a copy to the story counts exactly what isn't inserted. An order
  to `play` the story goes only to a player within a second of the group, or of its own end if its
  copy has run out. The speed is within 5% of normal, and any change is toward the group. In a
  pause, no order starts a player. Otherwise an `until` is when the group will get to where the
  player stands, or is now for a jump to a break.
- **Sent ahead only when needed.** A jump lands at most 1 s behind the group and 10 s ahead. It's
  over 1 s ahead only if the group is playing, and the player is over 1 s behind despite an earlier
  jump, ordered since it was last back and since the last pause, seek or skip, and no later than its
  report's `stamp`. After the 10 s above, such a player is sent the full 10 s ahead, or to the end,
  unless it's in a break. The group doesn't hold for it there, and it's told to wait until the group
  arrives. After a pause, seek or skip, it's told to jump back.
- **A failed jump isn't forgotten.** It's remembered until the player is back, as above, or someone
  pauses, seeks or skips. That the player does get back is only tested.
- **Skipping a recap skips nothing else.** A player in a skippable insert, within a second of the
  group, jumps to the next position that isn't in one. So it passes no story, and no break that
  can't be skipped. Any other jump may pass both, but lands in the story, and not past its end.
- **Early breaks only when we're stopped anyway.** A player is told `break` just when the four
  conditions above hold, and is given its next unwatched movable break. So the group is already
  holding for someone else's break, and the viewer has time left for all of theirs.
- **A break is watched once.** A report makes just the breaks that it lists in `watched` skippable,
  for as long as that seat lasts. Such a break is never given early, and is refused in `early`. A
  player in one isn't told to play it, and isn't held for as in a break. It can still stall there.
- **An early break spoils nothing.** The positions in a `break` order have no story in them. During
  it, a player is told only to `wait` in a pause and otherwise to `play`, and is sent only the
  reactions that its `position` has reached. Stopping at the break's end is up to the player.
- **No needless waits.** Outside a pause, a player is told to wait with no `until` only if it has
  under 2 s loaded, is at the end with the group, or is at most 10 s behind a playing group. That
  it then catches up is only tested.
- **One press counts once.** Once a play, pause, seek, skip or reaction has been carried out, no
  press with that `seq` or a lower one is carried out for that seat. That a later seat has another
  token is only tested.
- **No strangers.** A party is joined only by its code. Any other request is refused unless it has
  the token of a viewer in that party. No request changes another party. A viewer loses their seat
  only by leaving or by 2 minutes of silence. Forgetting idle parties is only tested.
- **No floods.** A datagram is carried out only if it has exactly its address's cookie. Without
  that, its reply is no larger than it was. A reply goes only to the sender.
- **Good requests work.** A join, a new report, a new press or a leave is accepted, unless it's
  impossible, overtaken or over a limit. Low memory refuses only a new seat or a new reaction. Three
  parts of this are only tested: opening a party, that a higher `seq` is always taken as new, and
  counting a viewer's 500 reactions.

The proofs stop at the libraries. They trust that a refused change is dropped and any other is kept,
and that nobody can guess an HMAC or a random token. Tests check that cookies and codes are made by
an HMAC, that a change is given the server's time, and that a party's reason for refusing is the one
that's sent.

Also only tested: that simulated players with drifting clocks, on a network that loses and delays
datagrams, stay within 80 ms of each other; that any player within the limit, on any line within it,
is back in 35 s, and stays; that one stop serves several movable breaks, and each is played through
once; the limits on parties and on requests a second; how the JSON is spelled; which characters a
name or a reaction may have; and, on real sockets, the largest party, the fullest server, the
refusal when memory is low, and the pretend player in outages and in sleep (the 2-minute outages are
in slow/, which is run by hand). Arithmetic and indexes are checked at run time, and a failure there
loses just that datagram.
