# Inside the engine
This page is for whoever changes the engine. [The package's README.md](../README.md) has the rules as a game sees them, and [NOTES.md](../NOTES.md) has those that must always hold.

## How a world is kept
Space is cut into **bricks** of 4 by 4 by 4 cells, so any set of a brick's cells is one u64, and a load grows by shifts and masks.

A structure that stands apart from the others is an **island**. Its **shape** leaves out where it is and what its timers say, and a **step** is what happens when some of a shape's pushers fire together. The **atlas** remembers each step for every copy of that shape, so its loads are only grown once. An island keeps its blocks and timers in a packed form, and has a box of space to itself, its **territory**.

The rest of the world, the **mainland**, is a Grid, whose loads are grown on every tick. That's whatever has more than 4,096 blocks or 64 pushers, is over 128 cells wide, is near the edge of the world or keeps taking new shapes, and anything that comes close to it. So is a large structure that's mostly scenery, such as a floor with machines on it, unless it has only a few steps to learn. The mainland is searched a little at a time for parts that can be islands again, though a large close-packed crowd stays on it. The answers are the same either way.

`machines` runs everything as mainland. Pushers share the work of tracing a load, unless each is in its own load and only one of any two is in the other's. Then the time grows with the pushers times the blocks of their loads that aren't sticky.

| To change | Start with |
|-|-|
| A whole world, and the steps of its tick | realm.stet |
| What may be an island | choosing.stet |
| Handing blocks between islands and the mainland | zoning.stet and reclaiming.stet |
| The mainland's tick | ticks.stet, then loads.stet, conflicts.stet and carrying.stet |
| The islands' tick | replay.stet, clocks.stet and slack.stet |
| What's remembered | atlas.stet, with rehearsals.stet to learn ahead and selections.stet to forget |
| Contraptions | census.stet and specimens.stet |
| Fates | fates.stet for any Grid, and forecasts.stet for a small contraption or machine |
| Machines | machines.stet and tracing.stet |

## The proofs of the pieces
The package's README.md says what's proved of a whole tick of the mainland, which is in tick_rules.stet. These proofs are of pieces, each taken by itself.

**The stages of that tick.** Islands use the first three as well, but that they give them valid input is only tested.
- A pusher that's tried gets a push or a jam, unless it faces an empty cell.
- A load has all the blocks that are glued to it or in its way, and no others. Its size is true, and so is a jam of `:overloaded`, `:anchored` or `:pushes_itself`. Where several pushers share one large load, it's only proved that nothing is left behind and that no pusher moves more than its strength.
- A push goes ahead if it's stronger than every push that it conflicts with, and otherwise doesn't, whatever their order. If it loses, its jam names a cell that a stronger or an equal rival needs.
- The blocks that move are exactly those of the loads that won.

Which reason and which cell a jam gives when several would do, and `:edge_of_world`, are only tested.

**One timer** (blocks.stet). Over any number of ticks, one with N shots fires on just the first N on which it's due, and keeps the same time as one with no limit.

**The pieces that islands are made of,** if each is given valid input.
- Packing a block keeps its cell, kind and facing. Shifting, moving and merging packed blocks loses and changes none.
- The quick way of putting an island's blocks into bricks gives the same masks as the plain way, and its quick lookup never confuses two bricks.
- The movements that are remembered for an island cover each block that moves once, and no other cell.
- Packed timers count, fire and use shots as plain ones do.
- An island's count of the room around it stays true as it moves, and runs out as soon as a block reaches the outermost cells of its territory.
- The quick test for nearby territories never misses two that overlap.

Putting those pieces together is only tested. That includes remembering, finding and forgetting steps, the index of territories, and keeping timers and shots with their pushers.

**The record of ties that machines are made from** (ties.stet). It starts with each block alone, and a tie joins the groups of its two blocks, splits none and joins no others. Which ties are made, the stops, and turning the groups into worlds are only tested.

## What's checked as it runs
The package would panic, and not go on, if one of these were false.
- No block is put down in a cell that another block of the same island has, or that one of the mainland has when an island joins it.
- An island fits in the territory that it's given, and that's clear of the other territories and the mainland, as far as the index of territories knows. That the mainland clears territories out of its own way is only tested.
- No side of an island moves by more than one cell in a tick, which the proof about its room relies on.

## The tests
Run them all with `stet test --scripts`, and the proofs with `stet prove`. test/readme.sh runs the examples in the package's README.md. In tests/, scenes.tests draws and moves scenes, and generators.tests makes random ones, most of which are also run with pushers that have shots. model.tests has the plain versions, which work a block at a time and must share no logic with the engine.
- Ticks, groups and fates are compared with the plain versions, and the two searches for a fate with each other. A machine that's said to rest, cycle or crawl is also run, to see that it does.
- Beside each edge of the world, fates are compared with a plain search that only counts a repeat if it lasts, and with one that catches a crawl just before an edge ends it. A world that's given up early, because its parts are leaving each other, is run on to see that it doesn't repeat.
- Longer runs, with edits and collisions, are compared with a world that's all mainland, and the territories are checked after every tick.
- Runs of up to 60 ticks check, without the plain tick, that no block is created, lost, stacked or torn off, that anchors stay put, that the report accounts for every firing and every move, and that neither the order of adding blocks nor turning the world changes the outcome.
- The machines that a watch finds are compared with a plain version that grows every load afresh. Without that version, tests check that each machine does alone what it does in the world, that no block but an anchor is in two, that a longer watch splits none and keeps no more in memory, and that the order of adding blocks makes no difference.
- Machines that keep finding new states are checked against the limit on memory, and the densest crowd of islands against a limit on work.
- Each pusher is followed as it's carried, to see that it fires on just the ticks that its shots allow, and worlds are restored from their blocks on every tick.
- In generated worlds, tests/costs.tests limits the work of every tick of fleets and separate floors, and the work and memory of fates.

## The benchmarks
Build one with a command such as `stet build bench/frames.stet -o tmp/frames`. Keep each level's blocks, and the order in which they're placed, so that times and checksums can be compared with earlier ones.

| In bench/ | What it times | The script that checks it |
|-|-|-|
| main.stet | Ticks and fates of 10,000 copies of a design | test/shots.sh, that a typical tick with a million shots fits in a frame |
| frames.stet | The slowest tick of large worlds in which nothing collides | test/frames.sh, that each tick fits in a frame, at its best of up to 4 runs |
| fates.stet | Fates that are a long way off | test/fates.sh, for their answers, time and memory |
| machines.stet | Finding the machines of large levels | test/machines.sh, for their answers and time |
| game.stet | A game of 20,000 mixed contraptions that run into each other | test/game.sh, against checksums from before there were islands |
| odd.stet | Loads that don't suit islands | None |
