# Reviews

## 2027-01-09, after shots were added
No wrong answer, lost block or panic was found. Both bugs are about time.

### What was tried
The callers were built programs, which aren't committed. Times are from one core.
- README.md's two examples, from a project that added the package with `stet add`.
- 106,000 generated worlds, for 17 million ticks, against the plain model in tests/. They had edits and restores between ticks, ships with 7 to 65 pushers, timers and shots around 127 and 255 and at the largest Int, strengths from 0 up to that, and places at and near the corners of the world. Their contraptions, machines and fates were compared too, and some of those were then run and edited as worlds.
- 54 worlds of up to 56,000 blocks, for 1,500 ticks each with bursts of 2,000 edits, against the mainland's proved tick.
- Times and memory for fleets with equal and mixed shots, reloading 20,000 pushers on every tick, restoring a million scattered blocks, long-armed ships, and fates with a large `max_ticks`.

### Bugs
Both use a floor of 460,000 slippery blocks, as README.md's largest level does: y = -1, x from 0 to 919 and z from 0 to 499.

**1. `fate` takes minutes for one small machine on a large floor.**
- Input: the floor, and README.md's crawler at (0,0,0) with 100,000 shots for each pusher. Call `world.contraptions().map(each => each.fate(100_010))`. README.md says to raise `max_ticks` like that to see a crawler stop.
- Right answer: `[:rests(100000)]`, within seconds. The same world runs all of those ticks in 0.035 s, and `machines(100_010)` with its one fate takes 0.15 s. README.md's list of slow cases doesn't have this one.
- What it did: it gave that answer after 208 s.
- A gate that opens once does the same. With just the floor, a slippery block at (1,0,0), and a pusher at (0,0,0) that faces east with 1 shot and a delay of 36,000 (ten minutes of play), `fate(36_010)` took 58 s. The ticks take 0.004 s.

**2. A steady world stalls for five frames or more, and later does it again.**
- Input: the floor, and 10,000 of README.md's crawlers with a million shots, the i-th at (9 * (i % 100), 0, 5 * (i / 100)). Time each of 2,000 ticks, with no edits. Nothing collides or jams.
- Right answer: each tick fits in a frame of 16 ms. SPEC.md says that "thousands of contraptions must run within a frame", and README.md only warns of slower ticks when machines meet or need room ahead, at up to 9 ms.
- What it did: the median was 1.5 ms, but ticks 684 and 1,682 were over a frame in all three runs, and the slower took 88 to 94 ms. With no floor and the fleet at y = -2^31, it's every 132 or 133 ticks, at up to 30 ms. With no floor at y = 0, no tick took over 6 ms.

### For the owner to decide
- **Should `fate` have a limit on its memory?** Asked of a world that was built by `place` or `World.of`, it takes about 80 bytes for each tick that it follows. One crawler with 10 million shots took 820 MB and 4 s, so a player who can choose the shots could use up a game's memory if `max_ticks` follows them. The same crawler from `contraptions()` took under 15 MB and 0.1 s. README.md doesn't mention it.
- **Is `:unknown` what a player should see for a machine with many shots?** NOTES.md says so, but the ticket didn't. At `fate(100)`, a crawler with the largest number of shots is `:unknown`, and so is a deadlocked pair with a million each, which never moves. So is a crawler that carries a spent pusher with a period of 3,600. At `fate(3600)` that one goes 1,800 cells in a period of 3,600, and not 1 in 2.
- **Should README.md warn that long-armed ships are slow near obstacles?** Fifty crawlers, each with three arms of 120 blocks, flew at a line of 7,000 anchors. Nine ticks took over a frame, and up to 29 ms, where the median was 0.13 ms.

## 2027-01-09, a second look
No wrong answer, lost block or panic was found. There are two new bugs, in time and memory. The code hasn't changed since the review above, so its bugs and questions still stand.

### What was tried
The callers were built programs, which aren't committed. Times are from one core.
- 15,000 worlds of large sticky sheets that banks of pushers share and fight over, with strengths at and around the size of the load, for 150 ticks each against the plain model. Their machines were compared with it too.
- 6,200 worlds of up to 36,000 blocks, for 3,000 ticks each with edits, against the mainland's proved tick. They mixed those sheets with machines on floors that are just under or over an island's limits of 4,096 blocks, 64 pushers and 128 cells.
- At random ticks of both kinds: contraptions at gaps of 0 to 2 against a plain search, each fate against that of a restored copy, each machine run alone against the whole world for watches of up to 300, and that contraptions taken earlier hadn't changed.
- From another project: saving `blocks()` as JSON and as bytes and reading it back, a save with a period of 0 or the same blocks twice, running the contraptions of 3,000 crawlers in tasks, and an empty world.
- Times and memory for many small floors, for a fleet that's packed in three dimensions, and for the largest `max_ticks`. Memory stayed level over 40,000 ticks of that fleet.

### Bugs
**1. Machines on many small floors tick over 300 times slower than on one large floor, and keep missing the frame.**
- Input: 300 plots, the p-th with its corner at (70 * (p / 20), 0, 70 * (p % 20)). Each has a slippery floor of 60 by 60 at y = -1, and 32 shuttles, the i-th at (7 * (i % 4), 0, 3 * (i / 4)) from the corner. A shuttle is a pusher that faces east, a slippery block 1 east of it, and a pusher that faces west 3 east of it. Its two pushers have the same period, drawn at random from 20 to 100. Time 10,000 ticks, with no edits. Nothing collides or jams, and there are about 200 pushes a tick.
- Right answer: each tick fits in a frame of 16 ms. SPEC.md says that "thousands of contraptions must run within a frame", and README.md's list of slow cases doesn't have this one. If the floors are joined by lines of 10 slippery blocks from each corner along +x and +z, the same pushes take 0.35 s in all, and no tick takes over 2.1 ms.
- What it did: it took 123 s and 128 s in two runs. About 3,600 of the ticks were over a frame, at up to 61 ms, and the last 500 were hardly quicker than the first.
- With periods from 2 to 9 it comes in spells. In 25,000 ticks there were three, one at the start and then about every 9,000 ticks, with 810 ticks over a frame. Between them a tick took 0.3 ms. Restoring the world from its blocks starts another spell, at about 30 ms a tick.

**2. `fate` with the largest `max_ticks` takes gigabytes for a contraption of 10 blocks.**
- Input: README.md's crawler at (0,0,0), with no limit on shots, and a slippery block behind it at (-1,0,0). Call `world.contraptions()[0].fate(max_ticks)` with 2,147,483,647, which is the largest i32, or with `Int.max_value()`, as a caller might to mean "no limit".
- Right answer: `:unknown`, at once. README.md and NOTES.md say that's the fate of a crawler that leaves a part behind, and with 2,000,000,000 or 2,147,483,644 it gives that answer in 0.1 ms.
- What it did: with 2,147,483,647 it had no answer and held 5 GB after 30 s, when it was stopped. With 2,147,483,645 and with `Int.max_value()` it held 3 GB after 15 s. Unlike in the question on memory above, this world does come from `contraptions()`.

### For the owner to decide
- **Is one missed frame acceptable for a close-packed fleet?** README.md says that 10,000 crawlers took up to 9 ms when they needed room ahead. With 22 by 22 by 22 of them, spaced 9, 3 and 5 apart along x, y and z, and no floor, tick 127 took 26 to 31 ms in all three runs. No other tick of the 3,000 was over a frame, and the mean was 1.6 ms.
