# Notes

## Open questions
None.

## Rules that must always hold
1. A tick never creates a block, loses one or changes its kind, and two blocks are never in the same cell.
2. An anchor never moves.
3. A push moves everything that's attached to its load or in the way of it, or it moves nothing. It never moves more blocks than the pusher's strength.
4. The report tells the truth: its movements are exactly what changed, and each jam has its reason.
5. A pusher that's given N shots fires on just the first N ticks on which it's due, wherever it's carried.
6. Every answer depends only on the blocks that a world has now, and not on how it was made. So the order in which they were added, saving and restoring them, whether they're on an island or the mainland, and what has been remembered make no difference to a tick, a fate or a machine.
7. A world that's said to rest, cycle or crawl really does, if it's left alone. A crawl lasts until the edge of the world that it's heading for.
8. For the ticks watched, a machine that's run alone makes exactly the pushes, jams and moves that its pushers make in the whole world. Asking for machines changes nothing.
9. No block but an anchor is in two machines, and a longer watch never splits a machine.
10. Memory doesn't grow with the ticks. What a world remembers is limited by the most blocks that it has had. The memory for finding machines or a fate has a bound that doesn't depend on the watch or the limit on ticks.

## Other rules
Pushes:
- Pushers don't pull, and have no arm.
- Pushers that work together don't add their strength. Each has to be able to move its whole load.
- Anchors and the pusher itself don't count toward a load, and nor does what lies beyond them.
- A pusher of strength 0 is allowed. It's overloaded by any block in front of it but an anchor, which jams it as `:anchored`.
- When several reasons for a jam apply, the first in README.md's table is given. When several cells would do, the one with the least x, then y, then z is given.
- A jammed pusher's timer runs on as usual, so it tries again a period later.
- A Movement's corner can be any cell, and not only a multiple of 4. How the moved blocks are divided among movements isn't fixed.

Fates:
- A world is known to rest once each pusher that isn't spent has tried and failed by itself. That doesn't wait for a spent pusher's timer, or for a jammed pusher's shots to run out.
- A spent pusher's timer still counts toward the period of a cycle or a crawl.
- A contraption's fate is worked out where it stands, so the edge of the world can stop it. One that slides along an edge crawls, even if it keeps jamming against it.

Machines:
- A machine has all the stops of its pushers, whichever jam was reported.
- A spent pusher makes no ties and has no stops. It's a machine by itself, unless it's in another's load.
