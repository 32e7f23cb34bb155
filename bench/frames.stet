// Finds the slowest tick of worlds in which nothing collides. The argument is a level.
import pushers { Placed, World }
import ./designs { crawler, large_floor }

// A tick does the same work in each round, so its least time leaves out the machine's own pauses.
const round_count = 3

type Level =
  // 10,000 crawlers with a million shots, on a floor of 460,000 blocks.
  | floor
  // The same crawlers at the bottom of the world, with no floor.
  | bottom

fn fleet(y: Int) -> List<Placed> {
  List.filled_by(10_000, i => crawler(9 * (i % 100), y, 5 * (i / 100), 1_000_000)).flatten()
}

fn Level.build(self) -> World {
  match self {
    :floor => World.of(large_floor() + fleet(0))
    :bottom => World.of(fleet(-(1 << 31)))
  }
}

fn main() -> u8 {
  level = Level.from_name(Env.args().first() else "") else {
    Log.line("usage: frames LEVEL")
    return 2
  }

  var times = List.filled(2000, forever), pushes = 0, jams = 0
  for _ in 0..round_count {
    var world = level.build()
    (pushes, jams) = (0, 0)
    for edit time in times {
      start = Clock.monotonic()
      report = world.tick()
      time = min(time, Clock.monotonic() - start)
      pushes += report.pushes.size
      jams += report.jams.size
    }
  }

  times.sort()
  (median, slowest) = (times[times.size / 2], times[times.size - 1])
  Console.print("{pushes} pushes and {jams} jams")
  Console.print("median {median.micros()} us, slowest {slowest.micros()} us")
  0
}
