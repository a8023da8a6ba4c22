# Notes

## Open questions
None.

## Rules that must always hold
1. Nobody is sent a reaction to a moment they haven't reached.
2. Two people skipping back from the same moment at once cause one skip.
3. A stalled viewer can hold up the group only for a limited time.
4. We all see the same moment of the story, whatever our clocks say and whatever our copies insert.
   Nobody is told to play the story more than a second from the group, however far ahead they were
   sent to wait.
5. One press of a button counts once, however often the network repeats it.
6. A stranger can't touch our party, or use the server to flood someone else.
7. What one of us says while we wait, in a hold, in a pause or at the end, reaches all who are
   stopped with us, even those in a break, without the film going on. Someone over 1 s from us
   isn't stopped with us, even in a break. And no reaction moves over 2 s, so one from exactly 1 s
   ahead isn't moved the 2,001 ms to a break that's exactly 1 s behind.
8. A reply gives away nothing about a reaction that its viewer hasn't reached, not even that there
   is one. The exceptions are the refusals when a party has 8,000 reactions, or memory is low.
9. Skipping a recap never takes a player past a break that can't be skipped, or past any story.
10. If my player and my line are within README.md's limit, I get back to my friends and stay with
    them.
11. I'm sent to a break early only while we're already stopped for someone's break, and only if I
    have time left for all of mine.
12. Once I've watched a movable break, the group never holds for me to watch it again.
13. Taking a break early shows me nothing from later in the story, and no reaction to it.
14. The group waits for me just as long, whether or not anyone else's line is up.
15. My time for stalls isn't used while we're holding for someone else's break.
16. I'm sent over a second ahead only after an earlier jump has failed, and the group doesn't wait
    for me there.

## Other rules
- There are no accounts, and nothing is encrypted. Anyone who can reach the port may open a party,
  and anyone who knows a party's code may join it.
- A viewer has reached every moment up to where their player says that it is, even one that was
  skipped. So a latecomer is sent the earlier reactions.
- The group sits out one person's advertising if it can't be skipped, but only for a limited time.
- A party opens paused at the start. A play or a seek starts the story half a second later.
- The first copy sets the story's length. Another may differ by up to 1 s, and lasts at most 24 h.
- Copies only add to the story. One with scenes cut out is refused as a different story.
- A player in a skippable insert, within 1 s of the group, jumps to the next position that isn't in
  one. If a break begins there, it's like any other. A player isn't told to jump while in a break.
- A player that's over 1 s from the group jumps into the story, after all inserts at that moment.
- A movable break that has been watched is a skippable insert for as long as that seat lasts. A new
  seat starts with none watched.
- The 5 s of hold that an early break needs include the half second before the restart. The story's
  end is the party's, even in a copy that's a little longer or shorter.
- If the next unwatched movable break is too long for a viewer's time left, no later one is given.
- An early break is held for, stalls and is charged like any break, even if it wasn't ordered.
- A player that has played into an insert by the time `break` arrives just waits.
- The half second before a start is a hold, so what's said in it may be moved too.
- Seeks race as skips do, in either direction: the first to arrive wins, and the other is refused as
  `overtaken`. One person's own presses all count. For play and pause, the last to arrive wins.
- A viewer is stalled if they're over 1 s from the group, silent for 2 s, or short of buffer, which
  means under 2 s to start and under 0.5 s to keep going. In a break that can't be skipped, the
  distance doesn't count, but standing still does. One who has never reported isn't waited for.
- The half second after a break is part of the hold for it, and so uses nobody else's time.
- `waiting_for` compares what's left of a break with what's left of a stalled viewer's own 20 s.
- Someone who joins outside a pause isn't waited for until they've watched for 30 s.
- A moving player that's early is slowed. It's stopped if it's early by over 250 ms and over its
  round trip, or by over 1 s.
- If half a player's round trip is over 0.5 s, a short jump aims further by the difference, up to
  another 0.5 s. That goes for a hold too, but not for a pause.
- A viewer who is left behind jumps to the group, and misses what's between. Up to 10 s behind, they
  first load that, unless they've been away for long enough to be sent ahead.
- If the group has no time left for a viewer, it plays on through their inserts and early breaks. A
  slow player's 35 s to get back then count from the end of the insert or the early break.
- A viewer is away from their first report that's stalled, and back at the next that isn't, unless
  they're standing behind a playing group, or have yet to hear a jump, or a `wait` with no `until`
  that they were given while stalled. Being back, or anyone's pause, seek or skip, forgets it.
- A viewer who is away, and has been told to jump, is stalled until they've heard that.
- A jump has failed once its player has heard of it, and reports from no more than 1 s before where
  it was sent, and over 1 s behind the group. So an order that's lost on its way to a straggler
  doesn't count.
- A player that was sent ahead stays there while the group holds for someone else.
- In an insert, a reaction's own moment is the one before the insert. Its author is sent it too.
  But in an insert before the story it's 0, so unless it's moved, they're sent it only afterward.
- A reaction's moment may be -1, before the story, and its id is then negative.
- A reaction has the same id for everyone: 8,000 times its moment, plus the number of earlier ones
  at that moment. An unknown id in `got` is refused only if the report has reached its moment.
- Of the reactions that are due, the newest are sent first. A rewind doesn't send any again.
- A viewer who doesn't report for 2 minutes has to join again, and may be waited for until then. An
  empty party is paused where its last request left it, and is forgotten about 15 minutes later.
- A join that's repeated gets the same seat and token. Once that seat is gone, it gets new ones.
- A party has at most 16 viewers and 8,000 reactions. A viewer has at most 64 inserts and 500
  reactions. A name has up to 24 bytes and needn't be unique, and a reaction has up to 280.
- Names and reactions may have the marks U+200E, U+200F and U+061C, which count toward the size and
  are passed on unchanged. Controls, line endings and other changes of direction are `invalid`.
- Limits stay with each seat, since friends in one home share an address. Someone who leaves and
  joins again starts afresh.
- A party's refusal at 8,000 reactions may hint that there are later ones.
- A good request with no text `cookie` is still offered its cookie.
- The server has at most 10,000 parties. An IPv4 address or an IPv6 /64 may have opened 50 of them,
  and may send 2,000 requests a second, beyond which they're dropped.
- Within 4 MB of 70% of its memory limit (`STET_MEMORY`), the server refuses new joins and reactions
  as `server_full`. It still answers a repeat of one that it has carried out, and its parties go on.
