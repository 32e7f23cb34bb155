# Notes

## Open questions
None.

## Rules that must always hold
1. A tick never creates a block, loses one or changes its kind.
2. Two blocks are never in the same cell.
3. An anchor never moves.
4. A push moves everything that's attached to its load or in the way of it, or it moves nothing. It never moves more than the pusher's limit.
5. What happens to each push doesn't depend on the order in which the blocks were added.
6. The report tells the truth: its movements are exactly what changed, and each jam has its reason.
7. A world that's said to rest, cycle or crawl really does, if it's left alone. A crawl lasts until the edge of the world that it's heading for.
8. No answer depends on whether a block is on an island or the mainland, or on what has been remembered.
9. What a world remembers is limited by the most blocks that it has had, and not by how long it has run.
10. For the ticks watched, a machine that's run alone makes exactly the pushes, jams and moves that its pushers make in the whole world.
11. No block but an anchor is in two machines, and a longer watch never splits a machine.
12. A world's machines don't depend on the order in which its blocks were added, and asking for them changes nothing.
13. The time that it takes to find machines may grow with the ticks watched, but the memory may not.
14. A pusher that's given N shots fires on just the first N ticks on which it's due, wherever it's carried.
15. Saving a world at any tick and restoring it changes nothing about what happens next.
16. A fate's answer doesn't depend on how the world was made.
17. The memory that a fate takes has a bound that doesn't depend on the limit on ticks.

## Other rules
The owner has settled these:
- The stronger pusher wins a conflict, and a tie jams both. A push that loses still stops its weaker rivals, so no outcome depends on a chain of other outcomes.
- A sticky block holds on to an anchor, so an anchor pins whatever is glued to it.
- Pushers don't pull, and have no arm.
- Pushers that work together don't add their strength. Each has to be able to move its whole load.
- A contraption is blocks that are near each other. It's judged as if it were alone.
- A load needn't be grown again on every tick. Every load is found by masks, but a small structure's is remembered and reused while it has a shape that has been seen before.
- A machine that sheds a block is `:unknown`, since its whole state never repeats.
- An occasional tick may take longer than a frame when machines meet or need room ahead.
- A machine with many shots or a slow spent passenger is `:unknown` until the limit on ticks is long enough.
- Strength has no limit, and `gap` has none but its type's, even where that takes longer than a frame.

Machines:
- A pusher that fires during the watch is tied to its whole load, as if it had no limit, whether it goes ahead or jams. Two pushers whose pushes conflict are tied. Nothing else makes a tie, and a tie follows its block for the whole watch.
- A machine is a pusher and all that's tied to it. Anchors tie nothing together. Those that its pushers faced, or that their loads were glued to or would have run into, are its stops, whichever jam was reported.
- Machines are in order of their first block that isn't an anchor, and hold their blocks and stops as they are when the world is asked.

Shots:
- A pusher has any number of shots from 0 up, or by default no limit. Each firing uses one, whether it goes ahead, jams or faces an empty cell.
- With none left it's spent, and doesn't fire. It's still glued and carried, and its timer runs on. Reading, listing or removing a pusher gives the shots that it has left.
- Shots are part of the state that has to repeat, so nothing cycles or crawls until each of its pushers that has a limit is spent. A spent pusher's timer still counts toward the period.
- A world is known to rest once each pusher that isn't spent has tried and failed by itself. That doesn't wait for a spent pusher's timer, or for a jammed pusher's shots to run out.
- A spent pusher makes no ties and has no stops. It's a machine by itself, unless it's in another's load.

The rest:
- When several reasons for a jam apply, the first in README.md's table is given. When several cells would do, the one with the least x, then y, then z is given.
- Anchors and the pusher itself don't count toward a load, and nor does what lies beyond them.
- A jammed pusher's timer runs on as usual, so it tries again a period later.
- A pusher of strength 0 is allowed, and is overloaded by any block.
- A contraption's fate is worked out where it stands, so the edge of the world can stop it. One that slides along an edge crawls, even if it keeps jamming against it.
- A Movement's corner can be any cell, and not only a multiple of 4. How the moved blocks are divided among movements isn't fixed.
