// Times the package on crowded worlds. An argument sets how many contraptions each has.
import pushers { Block, Direction, Placed, Position, Pusher, World }
import ./designs { crawler }
import ./figures

const tick_count = 200

fn pusher(x: Int, z: Int, facing: Direction, strength: Int = 12) -> Placed {
  Placed { at: Position(x, 0, z), block: :pusher(Pusher { facing, strength }) }
}

fn blocks(block: Block, cells: [(Int, Int)]) -> List<Placed> {
  cells.map(((x, z)) => Placed { at: Position(x, 0, z), block })
}

fn shuttle() -> List<Placed> {
  blocks(:sticky, [(1, 0), (1, 1), (1, 2)]) + [pusher(0, 0, :east), pusher(3, 2, :west)]
}

fn standoff() -> List<Placed> {
  blocks(:slippery, [(1, 0), (3, 0)]) + [pusher(0, 0, :east), pusher(4, 0, :west)]
}

// The spacings are odd, so that the copies fall across the bricks' boundaries in every way.
fn copies(design: [Placed], count: Size) -> World {
  var world = World.new()
  for i in 0..count {
    (x, y, z) = (i % 25 * 9, i / 25 % 20 * 5, i / 500 * 7)
    for each in design {
      world.place(Position(each.at.x + x, each.at.y + y, each.at.z + z), each.block)
    }
  }

  world
}

// A solid cube that's pushed back and forth, with about as many blocks as the crawlers have.
fn cube(count: Size) -> World {
  var world = World.new(), width = 1
  while width.pow(3) < 9 * count { width += 1 }
  for i in 0..width.pow(3) {
    world.place(Position(i % width, i / width % width, i / (width * width)), :sticky)
  }

  for each in [pusher(-1, 0, :east, width.pow(3)), pusher(width + 1, 0, :west, width.pow(3))] {
    world.place(each.at, each.block)
  }

  world
}

fn measure(name: Str, take world: World) {
  var times = List<Duration>(), pushes = 0, jams = 0
  for _ in 0..tick_count {
    start = Clock.monotonic()
    report = world.tick()
    times.push(Clock.monotonic() - start)
    pushes += report.pushes.size
    jams += report.jams.size
  }

  times.sort()
  start = Clock.monotonic()
  fates = world.contraptions().map(each => each.fate(100))
  known = fates.count(fate => fate is not :unknown)
  fates_time = Clock.monotonic() - start

  figures.print(name, [
    ("blocks", world.block_count()),
    ("pushes_per_tick", pushes / tick_count),
    ("jams_per_tick", jams / tick_count),
    ("median_us", times[tick_count / 2].micros()),
    ("slowest_us", times[tick_count - 1].micros()),
    ("contraptions", fates.size),
    ("recognized", known),
    ("fates_us", fates_time.micros()),
  ])
}

fn main() -> u8 {
  count = match Env.args() {
    [] => 10_000
    [argument] if argument.to_int() is some(n) and 1 <= n <= 1_000_000 => n
    else => {
      Log.line("usage: bench [CONTRAPTIONS], with 1 to 1000000 of them")
      return 2
    }
  }

  measure("crawlers", copies(crawler(0, 0, 0, order: :frame_first), count))
  measure("crawlers_with_shots", copies(crawler(0, 0, 0, 1_000_000, order: :frame_first), count))
  measure("shuttles", copies(shuttle(), count))
  measure("standoffs", copies(standoff(), count))
  measure("cube", cube(count))
  0
}
