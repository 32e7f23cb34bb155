# Reviews

## 2027-01-09, after shots were added
No wrong answer, lost block or panic was found. Both bugs are about time.

### What was tried
The callers were built programs, which aren't committed. Times are from one core.
- README.md's two examples, from a project that added the package with `stet add`.
- 106,000 generated worlds, for 17 million ticks, against the plain model in tests/. They had edits and restores between ticks, ships with 7 to 65 pushers, timers and shots around 127 and 255 and at the largest Int, strengths from 0 up to that, and places at and near the corners of the world. Their contraptions, machines and fates were compared too, and some of those were then run and edited as worlds.
- 54 worlds of up to 56,000 blocks, for 1,500 ticks each with bursts of 2,000 edits, against the mainland's proved tick.
- Times and memory for fleets with equal and mixed shots, reloading 20,000 pushers on every tick, restoring a million scattered blocks, long-armed ships, and fates with a large `max_ticks`.

### Bugs
Both use a floor of 460,000 slippery blocks, as README.md's largest level does: y = -1, x from 0 to 919 and z from 0 to 499.

**1. `fate` takes minutes for one small machine on a large floor.**
- Input: the floor, and README.md's crawler at (0,0,0) with 100,000 shots for each pusher. Call `world.contraptions().map(each => each.fate(100_010))`. README.md says to raise `max_ticks` like that to see a crawler stop.
- Right answer: `[:rests(100000)]`, within seconds. The same world runs all of those ticks in 0.035 s, and `machines(100_010)` with its one fate takes 0.15 s. README.md's list of slow cases doesn't have this one.
- What it did: it gave that answer after 208 s.
- A gate that opens once does the same. With just the floor, a slippery block at (1,0,0), and a pusher at (0,0,0) that faces east with 1 shot and a delay of 36,000 (ten minutes of play), `fate(36_010)` took 58 s. The ticks take 0.004 s.

**2. A steady world stalls for five frames or more, and later does it again.**
- Input: the floor, and 10,000 of README.md's crawlers with a million shots, the i-th at (9 * (i % 100), 0, 5 * (i / 100)). Time each of 2,000 ticks, with no edits. Nothing collides or jams.
- Right answer: each tick fits in a frame of 16 ms. SPEC.md says that "thousands of contraptions must run within a frame", and README.md only warns of slower ticks when machines meet or need room ahead, at up to 9 ms.
- What it did: the median was 1.5 ms, but ticks 684 and 1,682 were over a frame in all three runs, and the slower took 88 to 94 ms. With no floor and the fleet at y = -2^31, it's every 132 or 133 ticks, at up to 30 ms. With no floor at y = 0, no tick took over 6 ms.

### For the owner to decide
- **Should `fate` have a limit on its memory?** Asked of a world that was built by `place` or `World.of`, it takes about 80 bytes for each tick that it follows. One crawler with 10 million shots took 820 MB and 4 s, so a player who can choose the shots could use up a game's memory if `max_ticks` follows them. The same crawler from `contraptions()` took under 15 MB and 0.1 s. README.md doesn't mention it.
- **Is `:unknown` what a player should see for a machine with many shots?** NOTES.md says so, but the ticket didn't. At `fate(100)`, a crawler with the largest number of shots is `:unknown`, and so is a deadlocked pair with a million each, which never moves. So is a crawler that carries a spent pusher with a period of 3,600. At `fate(3600)` that one goes 1,800 cells in a period of 3,600, and not 1 in 2.
- **Should README.md warn that long-armed ships are slow near obstacles?** Fifty crawlers, each with three arms of 120 blocks, flew at a line of 7,000 anchors. Nine ticks took over a frame, and up to 29 ms, where the median was 0.13 ms.
