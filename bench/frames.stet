// Finds the slowest tick of worlds in which nothing collides. The arguments are a level, and
// "joined" to link its plots' floors, which mustn't change any push.
import pushers { Placed, World }
import random
import ./designs { crawler, floor, large_floor, shuttle }
import ./figures

// A level that misses a frame is run again, up to this many times in all. A tick does the same work
// in each round, so its least time leaves out the machine's own pauses.
const max_rounds = 4
const frame = 16ms

type Level =
  // 10,000 crawlers with a million shots, on a floor of 460,000 blocks.
  | floor
  // The same crawlers at the bottom of the world, with no floor.
  | bottom
  // 300 plots, each with a floor of 60 by 60 and 32 shuttles, whose periods are from 20 to 100.
  | plots
  // The same, with periods from 2 to 9.
  | quick
  // That world, saved and restored after 2,000 ticks, for 100 more.
  | restored

fn fleet(y: Int) -> List<Placed> {
  List.filled_by(10_000, i => crawler(9 * (i % 100), y, 5 * (i / 100), 1_000_000)).flatten()
}

fn plots(least_period: Int, most_period: Int, is_joined: Bool) -> World {
  var rng = random.new(1), scene = List<Placed>()
  for plot in 0..300 {
    (x, z) = (70 * (plot / 20), 70 * (plot % 20))
    scene.append(floor(x, z, 60, 60))
    if is_joined {
      scene.append(floor(x + 60, z, 10, 1) + floor(x, z + 60, 1, 10))
    }

    for i in 0..32 {
      period = least_period + rng.below(most_period - least_period + 1)
      scene.append(shuttle(x + 7 * (i % 4), z + 3 * (i / 4), period))
    }
  }

  World.of(scene)
}

fn Level.build(self, is_joined: Bool) -> World {
  match self {
    :floor => World.of(large_floor() + fleet(0))
    :bottom => World.of(fleet(-(1 << 31)))
    :plots => plots(20, 100, is_joined)
    :quick => plots(2, 9, is_joined)
    :restored => {
      var world = plots(2, 9, is_joined)
      for _ in 0..2000 { _ = world.tick() }
      World.of(world.blocks())
    }
  }
}

fn main() -> u8 {
  level = Level.from_name(Env.args().first() else "") else {
    Log.line("usage: frames LEVEL [joined]")
    return 2
  }

  var times = List.filled(if level is :restored { 100 } else { 2000 }, forever)
  var pushes = 0, jams = 0, checksum = 0
  for _ in 0..max_rounds {
    var world = level.build(Env.args().has("joined"))
    (pushes, jams, checksum) = (0, 0, 0)
    for now, edit time in times {
      start = Clock.monotonic()
      report = world.tick()
      time = min(time, Clock.monotonic() - start)
      pushes += report.pushes.size
      jams += report.jams.size
      checksum += (now + 1)
        * report.pushes.sum(push => push.pusher.x + 7 * push.pusher.z + push.load)
    }

    if times.all(time => time <= frame) { break }
  }

  times.sort()
  figures.print(level.name, [
    ("pushes", pushes),
    ("jams", jams),
    ("checksum", checksum),
    ("median_us", times[times.size / 2].micros()),
    ("slowest_us", times[times.size - 1].micros()),
  ])

  0
}
