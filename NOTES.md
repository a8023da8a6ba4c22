# Notes

## Open questions
- **Who is a subscriber?** SPEC.md names no accounts. So anyone who can reach the port may open a
  party, and anyone who knows a party's code may join it. Nothing is encrypted.
- **Is a moment reached if it was skipped?** We say yes: a viewer has reached every moment up to
  where their player says that it is. So a latecomer is sent the earlier reactions.
- **Should the group sit out one person's advertising?** We say yes, if it can't be skipped, but
  only for a limited time.

## Rules that must always hold
1. Nobody is sent a reaction to a moment they haven't reached.
2. Two people skipping back from the same moment at once cause one skip.
3. A stalled viewer can hold up the group only for a limited time.
4. We all see the same moment of the story, whatever our clocks say and whatever our copies insert.
5. One press of a button counts once, however often the network repeats it.
6. A stranger can't touch our party, or use the server to flood someone else.
