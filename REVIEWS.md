# Reviews

## 2027-01-08, of c53c5e6
All of this was tried on the built server, over real sockets.

- **Input:** emoji, joiners, quotes and the longest texts, broken and oversized JSON, extreme clocks.
- **Callers:** a token from another party, repeats, eight people skipping at once, and a restart.
- **Size:** 16 viewers with 64 inserts and 500 reactions each. One read all 8,000 in 6 s.
- **Whole evenings:** 120 random parties for 5 minutes (438,000 reports), with all kinds of insert,
  presses, stalls and loss. No reaction came early, changed its id or moved over 2 s, and everyone
  who was stopped with the group heard what was said. No watched break was given again, and every
  player got to the end.
- **Outages** of one viewer and of all.
- **Edges of talk:** moment -1, and moves of 2,000 and 2,001 ms, which are all as README.md says.

### Bug: if everyone's line drops at once, the group doesn't hold, and they all miss that part
**Input.** Ann and Bob join a new party, with no inserts, and play. At moment 3,276 neither sends
anything for 15 s, as when they share a Wi-Fi or the server's own line drops. Their players run out
of buffer at about 5,000. Then both report again from there. Neither has stalled before.

**The right answer.** The group is at about 5,300, and they go on from where they stopped. NOTES.md
says that a viewer who is silent for 2 s is stalled, and each has 20 s for stalls. That's what
happens if only Bob is silent: the group holds at 5,279.

**What it did.** The group is at 18,527, and both are told `{"do":"jump","to":18527,…}`. So everyone
misses 13.5 s of the film, with no warning. It's the same for a party of one. After 100 s of silence
the group is at 103,519, where with only Bob silent it's at 83,631.

### For the owner to decide
These follow the written rules, but could hurt a viewer.

1. **A short outage as a break begins cuts that viewer off for all of it.** Bob's reports were lost
   for 1.5 s as his break began at 3,000, so the group stopped at 4,278. Ann's "tea?" reached him
   only once the film was playing again, though the group was holding for him. This is NOTES.md's
   second question, and it takes no seek to get there.
2. **So does an opening break, if the party resumes later in the film.** The group was at 30 minutes,
   and held for Bob's break at position 0. He was sent neither Ann's "tea?" nor his own "sorry".
3. **What's said just as a break begins can miss it.** Bob reported from 9,900, moving, and Ann
   reacted at 10,000 in a hold. His next report, from inside his break at 10,000, didn't get it.
4. **A slow player is sent spoilers.** With the group at 11,828, Bob was sent ahead to 21,577, and
   was given "twist", a reaction to 19,000 that he hadn't watched. SPEC.md says that nobody is sent
   a reaction to a moment they haven't reached, and here the server's own jump did the reaching.
5. **Time for stalls is used up while we're stopped anyway.** Ann was silent for 24 s of Bob's 30 s
   break, as if her phone had locked, and cost the group nothing. When she then stalled for 5 s, the
   group didn't wait at all, and she missed that part.
6. **A reaction to the last frames may never arrive.** Ann reacted 10 ms before the end, while the
   group was playing. Bob's copy is 40 ms shorter, so he wasn't sent it, even once it had `ended`.
7. **Skipping back during a break makes us sit through it twice,** unless it's movable. Ann skipped
   back 2 s during Bob's. He played it out, jumped back, and played it again.
8. **A player that can only land on a frame may never leave its recap in a pause.** Bob's ends at
   30,010. Reporting from 30,000, he was told to jump in every status, and wasn't sent Ann's "hi".
   NOTES.md allows for landing short after other jumps.
9. **Anyone with the code can speak as anyone.** A second "Ann" joined, and her reaction couldn't be
   told from the first one's. A guest can also pause and seek at will, and can't be removed.

## 2027-01-08, of c08de79
This looked where the review above didn't, again on the built server and real sockets.

- **Lines:** quick and slow players, with round trips of 20 ms to 3.2 s, and some slow one way only.
- **Players:** a clock that stops in sleep, a frozen break, breaks that nearly coincide, leaving in
  a hold, stories of 0 and 1 ms, and demo/player.py through outages.
- **Time:** a party played for 17 minutes on a server with 10,000 parties, and another on one filled
  to its memory limit. Both stayed together, and the idle parties were forgotten on time.
- **Strangers:** JSON made to be costly (0.4 ms at worst), 400,000 addresses with memory low, and
  forged source ports. None did harm. IPv6 works, and a second server can't take the port.

### Bug: on a line with a 2 s round trip, a slow player never gets back to the group
**Input.** Ann is playing, 10 minutes in, with no inserts. Bob joins, and his datagrams take about
1 s each way. None is lost. His player has room for 2 s, starts loading 6 s after a jump, and loads
at 1.25 times normal speed, so it has its 2 s in 7.6 s. It reports and obeys as README.md says.

**The right answer.** He's playing with the group within 35 s, and stays. His player is within
README.md's limit, which sets none on the line's delay, so rule 10 of NOTES.md applies.

**What it did.** In three runs of 5 minutes, he jumped 25 or 26 times, and played with the group for
15 to 20 s in all. He's sent ahead, loads, and starts. Then he's told to `wait` with no `until`, in
answer to a report from before he started, and is left behind again. With a round trip of 1.6 s he
was back in 22 s. With 3 s, even a player that has its 2 s in 5 s never settled.

### Bug: with the pretend player, two people skipping back at once can cause two skips
**Input.** The group is paused at 100,000, and Bob runs demo/player.py. His line drops for 1.75 s.
Half a second into that, he types `skip -10`, just as Ann skips back 10 s.

**The right answer.** 90,000, with Bob's skip `overtaken`, as happens with no outage. Both pressed
at once from the same moment, which SPEC.md says is one skip.

**What it did.** The group went to 80,000. His player sent `seen` 279,494, though its latest stamp
when he pressed was 277,490. The server's answer to that was right, but the pretend player says that
it "shows what a real one has to do".

### Bug: a player whose clock stopped while it slept is told to jump out of its break
**Input.** Bob has a break from 2,000 to 17,000 that can't be skipped, and the group is holding for
it. His laptop sleeps for 18 s, and its clock stands still, as a monotonic one often does. On waking
he reports from 4,519, with speed 1000 and 30,000 buffered.

**The right answer.** `play`. NOTES.md says that a player isn't told to jump while in a break.

**What it did.** `{"do":"jump","to":17137,…}`, so he passed the other 12.5 s of it. Likewise, a
latecomer who slept for 10 s in the story was told to `play` at 6,528, with the group at 16,559,
against rule 4. His next status put that right. Such a report looks the same as one that was long on
its way, so the owner may prefer to require a clock that runs in sleep. README.md doesn't today.

### Bug: the pretend player crashes after 10 s without a line
**Input.** Bob runs demo/player.py, and his line drops for 12 s while the film is playing.

**The right answer.** He goes on when it's back. The group was still holding for him, and his seat
lasts for 2 minutes.

**What it did.** It exited with a traceback that ends `TimeoutError: the server doesn't answer`.

### For the owner to decide
These follow the written rules, but could hurt a viewer.

1. **An early break can cost its viewer part of the film.** Cat has a 90 s break at moment 30,000,
   and a movable one of 3 minutes at 360,000. She was sent to the second at 5,000, during Bob's. That
   left her 1 minute for the first, so she missed 30 s of story. With neither movable, her time was
   renewed between them, and she missed nothing.
2. **Breaks at the same moment can be sat through one after another.** Ann and Bob each have 15 s at
   moment 3,200, not movable. Bob was about 200 ms behind after skipping a recap, and was stopped
   12 ms short of his until hers was over. The group waited 31 s, where 15.5 s would do.
3. **The film plays to an empty room if a crashed player still has a seat.** Bob crashed, and Ann
   left at 12,356. When she came back 70 s later, it was playing at 82,608. Coming back after 95 s,
   once his seat had gone, she found it paused at 12,607.
4. **A frozen break holds us for 4 minutes, not 20 s.** In a 15 s break, Bob kept reporting the same
   position, with speed 1000 and 5,000 buffered. The group held for 240 s.
5. **A stranger can keep everyone else from opening a party.** From 200 addresses, it took under a
   second to open all 10,000, and nobody could open one for 15 minutes. With `STET_MEMORY=32M`, one
   address got to `server_full` in 37 s, by reactions.
6. **Small things.** Skipping back 1 s in a pause can leave the picture where it was. If the viewer
   we're holding for leaves, the group starts with no notice: two players were 123 ms apart a second
   later. Hebrew with a right-to-left mark (U+200F) is refused as not printable.
