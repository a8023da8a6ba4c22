# Reviews

## 2027-01-08, of c53c5e6
All of this was tried on the built server, over real sockets.

- **Input:** emoji, joiners, quotes and the longest texts, broken and oversized JSON, extreme clocks.
- **Callers:** a token from another party, repeats, eight people skipping at once, and a restart.
- **Size:** 16 viewers with 64 inserts and 500 reactions each. One read all 8,000 in 6 s.
- **Whole evenings:** 120 random parties for 5 minutes (438,000 reports), with all kinds of insert,
  presses, stalls and loss. No reaction came early, changed its id or moved over 2 s, and everyone
  who was stopped with the group heard what was said. No watched break was given again, and every
  player got to the end.
- **Outages** of one viewer and of all.
- **Edges of talk:** moment -1, and moves of 2,000 and 2,001 ms, which are all as README.md says.

### Bug: if everyone's line drops at once, the group doesn't hold, and they all miss that part
**Input.** Ann and Bob join a new party, with no inserts, and play. At moment 3,276 neither sends
anything for 15 s, as when they share a Wi-Fi or the server's own line drops. Their players run out
of buffer at about 5,000. Then both report again from there. Neither has stalled before.

**The right answer.** The group is at about 5,300, and they go on from where they stopped. NOTES.md
says that a viewer who is silent for 2 s is stalled, and each has 20 s for stalls. That's what
happens if only Bob is silent: the group holds at 5,279.

**What it did.** The group is at 18,527, and both are told `{"do":"jump","to":18527,…}`. So everyone
misses 13.5 s of the film, with no warning. It's the same for a party of one. After 100 s of silence
the group is at 103,519, where with only Bob silent it's at 83,631.

### For the owner to decide
These follow the written rules, but could hurt a viewer.

1. **A short outage as a break begins cuts that viewer off for all of it.** Bob's reports were lost
   for 1.5 s as his break began at 3,000, so the group stopped at 4,278. Ann's "tea?" reached him
   only once the film was playing again, though the group was holding for him. This is NOTES.md's
   second question, and it takes no seek to get there.
2. **So does an opening break, if the party resumes later in the film.** The group was at 30 minutes,
   and held for Bob's break at position 0. He was sent neither Ann's "tea?" nor his own "sorry".
3. **What's said just as a break begins can miss it.** Bob reported from 9,900, moving, and Ann
   reacted at 10,000 in a hold. His next report, from inside his break at 10,000, didn't get it.
4. **A slow player is sent spoilers.** With the group at 11,828, Bob was sent ahead to 21,577, and
   was given "twist", a reaction to 19,000 that he hadn't watched. SPEC.md says that nobody is sent
   a reaction to a moment they haven't reached, and here the server's own jump did the reaching.
5. **Time for stalls is used up while we're stopped anyway.** Ann was silent for 24 s of Bob's 30 s
   break, as if her phone had locked, and cost the group nothing. When she then stalled for 5 s, the
   group didn't wait at all, and she missed that part.
6. **A reaction to the last frames may never arrive.** Ann reacted 10 ms before the end, while the
   group was playing. Bob's copy is 40 ms shorter, so he wasn't sent it, even once it had `ended`.
7. **Skipping back during a break makes us sit through it twice,** unless it's movable. Ann skipped
   back 2 s during Bob's. He played it out, jumped back, and played it again.
8. **A player that can only land on a frame may never leave its recap in a pause.** Bob's ends at
   30,010. Reporting from 30,000, he was told to jump in every status, and wasn't sent Ann's "hi".
   NOTES.md allows for landing short after other jumps.
9. **Anyone with the code can speak as anyone.** A second "Ann" joined, and her reaction couldn't be
   told from the first one's. A guest can also pause and seek at will, and can't be removed.
