// Times finding the machines of large levels, with their fates. The arguments are a watch, and the
// levels to try if not all of them.
import pushers { Direction, Position, Pusher, World }
import ./designs { crawler, floor }

type Level =
  // 10,000 crawlers on a slippery floor of 460,000 blocks.
  | floor
  // The rest have a sticky wall of 100,000 blocks, which overloads 1,000 pushers. These face it.
  | wall
  // These push it in all six directions.
  | surrounded
  // These are glued to it, so each is in its own load and in all the others'. It carries cargo too.
  | mounted
  // These are in a row that's glued to it by one end, so each load has one more than the last.
  | chained

fn put_pusher(edit world: World, at: Position, facing: Direction) {
  world.place(at, :pusher(Pusher { facing }))
}

fn crawlers_on_floor() -> World {
  var world = World.of(floor(0, 0, 1150, 400))
  for i in 0..10_000 {
    for each in crawler(i / 100 * 11, 0, i % 100 * 4) { world.place(each.at, each.block) }
  }

  world
}

fn Level.build(self) -> World {
  if self is :floor { return crawlers_on_floor() }
  var world = World.new()
  depth = if self is :chained { 2000 } else { 400 }
  height = 100_000 / depth
  for i in 0..100_000 { world.place(Position(0, i / depth, i % depth), :sticky) }
  for i in 0..1000 {
    (y, z) = (i / 40 * 10, i % 40 * 10)
    match self {
      :floor | :wall => put_pusher(edit world, Position(-1, y, z), :east)
      :surrounded => {
        facing = Direction.all[i % 6]
        at = match facing {
          :east | :west => Position(-facing.dx, y, z)
          :up => Position(0, -1, i / 6)
          :down => Position(0, height, i / 6)
          :south => Position(0, i / 6, -1)
          :north => Position(0, i / 6, depth)
        }

        put_pusher(edit world, at, facing)
      }
      :mounted => {
        put_pusher(edit world, Position(-1, y, z), :east)
        world.place(Position(-1, y, z + 1), :sticky)
        for n in 0..100 { world.place(Position(1, y + n / 10, z + n % 10), :slippery) }
      }
      :chained => {
        put_pusher(edit world, Position(-2, 0, 2 * i + 1), :east)
        world.place(Position(-1, 0, 2 * i + 1), :slippery)
        world.place(Position(-2, 0, 2 * i), :sticky)
      }
    }
  }

  if self is :chained { world.place(Position(-1, 0, 0), :sticky) }
  world
}

fn main() -> u8 {
  arguments = Env.args()
  levels =
    arguments.last_items(max(arguments.size - 1, 0)).filter_map(name => Level.from_name(name))
  watch = arguments.first()?.to_int() else -1
  if watch < 0 or levels.size != arguments.size - 1 {
    Log.line("usage: machines WATCH [LEVEL...]")
    return 2
  }

  for level in Level.all {
    if not levels.is_empty() and not levels.has(level) { continue }
    world = level.build()
    start = Clock.monotonic()
    found = world.machines(watch).worlds
    fates = found.map(machine => machine.fate(100))
    time = Clock.monotonic() - start
    (crawling, resting) = (fates.count(it => it is :crawls(_)), fates.count(it => it is :rests(_)))
    blocks = found.sum(machine => machine.block_count())
    Console.print(
      "{level.name}: {found.size} machines of {blocks} blocks, {crawling} crawl and {resting} rest, in {time}"
    )
  }

  0
}
