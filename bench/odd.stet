// Times loads that are unlike the game's, so that tuning for one doesn't ruin the others.
import pushers { Block, Direction, Placed, Position, Pusher, World }
import random
import ./designs { floor }

fn crawler(x: Int, y: Int, z: Int, period: Int = 1) -> List<Placed> {
  designs.crawler(x, y, z, period: period, order: :frame_first)
}

fn fleet(period: Int = 1) -> List<Placed> {
  List
    .filled_by(10_000, i => crawler(i % 20 * 20, i / 20 % 25 * 20, i / 500 * 20, period))
    .flatten()
}

fn count_moves(take world: World, tick_count: Int) -> Int {
  var moves = 0
  for _ in 0..tick_count {
    world.tick().each_move((_, _) => { moves += 1 })
  }

  moves
}

fn tiny_worlds() -> Int {
  design = crawler(0, 0, 0)
  var sum = 0
  for _ in 0..20_000 {
    world = World.of(design)
    sum += Int(world.fate(10) is :crawls(_)) + count_moves(world, 10)
  }

  sum
}

// Cubes that are a fifth full of random blocks.
fn rubble(count: Int, width: Int) -> List<Placed> {
  var rng = random.new(1), scene = List<Placed>()
  for i in 0..count * width.pow(3) {
    if rng.below(5) != 0 { continue }
    block: Block = match rng.below(4) {
      0 => :sticky
      1 => :slippery
      else => :pusher(Pusher { facing: Direction.all[rng.below(6)], period: 1 + rng.below(8) })
    }

    x = i / width.pow(3) * (width + 20) + i / (width * width) % width
    scene.push(Placed { at: Position(x, i / width % width, i % width), block })
  }

  scene
}

// The floor joins all the crawlers into one contraption.
fn crawlers_on_a_floor() -> Int {
  crawlers = List.filled_by(900, i => crawler(i / 30 * 10, 0, i % 30 * 10)).flatten()
  var world = World.of(floor(0, 0, 300, 300) + crawlers)
  var moves = 0
  for now in 0..500 {
    _ = world.remove(Position(now % 300, -1, now / 300))
    moves += world.tick().movements.sum(movement => movement.cells.count_ones())
  }

  moves
}

// Crawlers creep along a slab that's edited on every tick, so it never looks the same twice.
fn busy_slab() -> Int {
  slab = floor(0, 0, 100, 30)
  var world = World.of(slab + List.filled_by(5, i => crawler(0, 0, 6 * i, 30 + i)).flatten())
  var moves = 0
  for now in 0..3000 {
    _ = world.remove(Position(now * 7 % 100, -1, now / 100))
    world.tick().each_move((_, _) => { moves += 1 })
  }

  moves
}

fn shuffled(take scene: List<Placed>) -> List<Placed> {
  var rng = random.new(1), mixed = scene
  rng.shuffle(edit mixed)
  mixed
}

fn count_known_fates(world: World, gap: u8) -> Int {
  world.contraptions(gap).count(each => each.fate(100) is not :unknown)
}

fn time<E>(name: Str, work: fn() -> Int fails E) {
  start = Clock.monotonic()
  answer = work()
  Console.print("{name}: {answer}")
  Log.line("  took {Clock.monotonic() - start}")
}

fn main() {
  time("20,000 tiny worlds", tiny_worlds)
  time("one crawler for long", () => count_moves(World.of(crawler(0, 0, 0)), 1_000_000))
  time("one heap of rubble", () => count_moves(World.of(rubble(1, 60)), 200))
  time("1,000 small heaps", () => count_moves(World.of(rubble(1000, 6)), 200))
  time("their fates", () => count_known_fates(World.of(rubble(1000, 6)), 1))
  time("crawlers on a floor", crawlers_on_a_floor)
  time("a busy slab", busy_slab)
  time("slow timers", () => count_moves(World.of(fleet(300)), 1000))
  time("placing in order of position", () => count_moves(World.of(fleet().sorted_by(p => p.at)), 1))
  time("placing in random order", () => count_moves(World.of(shuffled(fleet())), 1))
  time("a wide gap", () => count_known_fates(World.of(fleet()), 4))
}
