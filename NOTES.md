# Notes

## Open questions
SPEC.md is a brief, so these were decided here. The owner may want them otherwise.
- **Who wins a conflict?** The stronger pusher does, and a tie jams both. A push that loses still stops its weaker rivals, so no outcome depends on a chain of other outcomes.
- **Does a sticky block hold on to an anchor?** Yes, so an anchor pins whatever is glued to it.
- **Do pushers pull, or have an arm?** No. An arm would be a block that's created and lost.
- **Do pushers that work together add their strength?** No. Each has to be able to move its whole load.
- **What is one contraption, in a world of many?** Blocks that are near each other. It's judged as if it were alone.
- **Must a load be grown again on every tick?** SPEC.md says that each tick grows it by masks. Every load is still found that way, but a small structure's is remembered and reused while it has a shape that has been seen before.
- **Does a machine that sheds a block crawl?** No, it's `:unknown`, since its whole state never repeats. Once the parts are further apart than `gap`, `contraptions` gives each its own fate. The alternative is a fate that names the part that travels.
- **Must a frame be enough at any strength, and any `gap`?** No. Strength has no limit, and README.md gives the cases that take seconds. The alternatives are to limit both, or to share jammed loads and index wide gaps.

## Rules that must always hold
1. A tick never creates a block, loses one or changes its kind.
2. Two blocks are never in the same cell.
3. An anchor never moves.
4. A push moves everything that's attached to its load or in the way of it, or it moves nothing. It never moves more than the pusher's limit.
5. What happens to each push doesn't depend on the order in which the blocks were added.
6. The report tells the truth: its movements are exactly what changed, and each jam has its reason.
7. A machine that's said to rest, cycle or crawl really does, if it's left alone. A crawl lasts until the edge of the world that it's heading for.
8. No answer depends on whether a block is on an island or the mainland, or on what has been remembered.
9. What a world remembers is limited by the most blocks that it has had, and not by how long it has run.

## Other rules
- When several reasons for a jam apply, the first in README.md's table is given. When several cells would do, the one with the least x, then y, then z is given.
- Anchors and the pusher itself don't count toward a load, and nor does what lies beyond them.
- A jammed pusher's timer runs on as usual, so it tries again a period later.
- A pusher of strength 0 is allowed, and is overloaded by any block.
- A contraption's fate is worked out where it stands, so the edge of the world can stop it. One that slides along an edge crawls, even if it keeps jamming against it.
- A Movement's corner can be any cell, and not only a multiple of 4. How the moved blocks are divided among movements isn't fixed.
