// What the calls may cost. Work is counted in the test runner's steps, which are the same on every
// machine.
import pushers { Block, Count, Direction, Placed, Position, Pusher, World }
import random
import runtime
import tasks
import ../engine/ticks { Workspace }
import ./generators { random_convoy, random_edge_runner }
import ./scenes { against_edge, crawler, drawn, grid_of, oriented, rationed, shifted }

fn work_of(action: fn()) -> Int {
  before = steps_so_far()
  action()
  steps_so_far() - before
}

fn steps_so_far() -> Int { runtime.read(:test_steps) else panic("this is a test") }

// A box of blocks that nothing pushes, well away from the scenes.
fn random_scenery(seed: u64) -> List<Placed> {
  var rng = random.new(seed)
  (length, height) = (20 + rng.below(200), 1 + rng.below(3))
  List.filled_by(2000 + rng.below(2000), i => Placed {
    at: Position(i % length, 5000 + i / length % height, 5000 + i / (length * height)),
    block: [Block.sticky, :slippery, :anchor][rng.below(3)],
  })
}

// It keeps a world from resting or repeating for this many ticks.
fn sleeper(delay: Count) -> List<Placed> {
  [Placed { at: Position(5000, 5000, 4999), block: :pusher(Pusher { facing: :up, delay }) }]
}

test "scenery adds to a fate's work once, and not for each tick" (seed: u64) {
  set_time_limit(120s)
  scene = each(random_convoy(seed), rationed(random_convoy(seed), seed)) + sleeper(1000)
  scenery = random_scenery(seed)
  (bare, furnished) = (World.of(scene + scenery.first_items(1)), World.of(scene + scenery))
  expect work_of(() => { _ = furnished.fate(500) })
    <= 2 * work_of(() => { _ = bare.fate(500) }) + 1000 * scenery.size
}

test "a fate's memory doesn't grow with the ticks that it follows" (seed: u64) {
  set_time_limit(120s)
  scene = each(random_convoy(seed), rationed(random_convoy(seed), seed), random_edge_runner(seed))
  world = World.of(scene + sleeper(Int.max_value()))
  expect tasks.isolated(tasks.Limits { memory: 200_000 }, f: () => world.fate(5000)) == :unknown
}

// A crawler with some blocks behind it, and perhaps a floor, a far anchor or a shuttle. It may be
// against any edge of the world but the one that it's heading for.
fn random_shedder(seed: u64) -> List<Placed> {
  var rng = random.new(seed)
  driver = Pusher { facing: :east, period: 1 + rng.below(3), delay: rng.below(20) }
  left = drawn([["o"], ["o", "oA"], [">o.<"]][rng.below(3)][..])
  extra = match rng.below(3) {
    0 => List<Placed>()
    1 => shifted(drawn(["A"]), -rng.below(1000), 0, 5 + rng.below(1000))
    else => shifted(drawn(List.filled(3, "o".repeat(20 + rng.below(150))[..])), -5, 0, 3)
  }

  forward = Direction.all[rng.below(6)]
  design = crawler(driver) + shifted(left, -5, 0, 0) + extra
  scene = design.map(each => oriented(each, Position(0, 0, 0), forward))
  side = Direction.all[rng.below(6)]
  if side == forward or rng.below(2) == 0 { scene } else { against_edge(scene, side) }
}

type LargeLimit = Int where it >= 1_000_000

test "a crawler that leaves anything behind is soon unknown, however large the limit" (
  seed: u64,
  max_ticks: LargeLimit,
  age: u8,
) {
  var world = World.of(random_shedder(seed))
  for _ in 0..age { _ = world.tick() }
  for asked in world.contraptions(9) + [world] {
    expect work_of(() => { _ = asked.fate(max_ticks) }) <= 50_000_000
  }

  expect world.fate(max_ticks) == :unknown
}

// A bare Grid only works for its pushers and their loads. All else that a world does, to choose
// where to keep its blocks and to remember their steps, has to stay in proportion on every tick.
fn expect_no_stall(scene: [Placed], tick_count: Int, allowance: Int = 0) {
  var grid = grid_of(scene), work = Workspace {}, world = World.of(scene), plain = 0
  for _ in 0..4 {
    plain = max(plain, work_of(() => { _ = ticks.run(edit grid, edit work) }))
  }

  for _ in 0..tick_count {
    expect work_of(() => { _ = world.tick() }) <= 5 * plain + allowance
  }
}

fn floor(length: Size, width: Size) -> List<Placed> {
  List.filled_by(length * width, i => Placed {
    at: Position(i / width, -1, i % width),
    block: :slippery,
  })
}

// Crawlers or shuttles in rows. They're against an edge of the world, or on rails, which the
// crawlers leave.
fn random_fleet(seed: u64) -> List<Placed> {
  var rng = random.new(seed)
  design = if rng.below(3) == 0 { drawn([">#.<", ".#"]) } else { crawler() }
  (row_size, spacing) = (10 + rng.below(30), 8 + rng.below(4))
  fleet = List
    .filled_by(1000, i => shifted(design, spacing * (i % row_size), 0, 5 * (i / row_size)))
    .flatten()
  if rng.below(2) == 0 {
    return against_edge(fleet, [Direction.up, :down][rng.below(2)])
  }

  rails = floor(spacing * row_size, 5 * 1000 / row_size)
    .filter(each => each.at.x == 0 or each.at.z % 10 == 3)
  rails + fleet
}

test "no tick of a steady fleet stalls" (seed: u64) {
  set_time_limit(120s)
  expect_no_stall(random_fleet(seed), 300)
}

// Separate floors of any size, each with its own blemish, and some shuttles or crawlers that have
// all sorts of periods.
fn random_plots(seed: u64) -> List<Placed> {
  var rng = random.new(seed), scene = List<Placed>()
  width = 10 + rng.below(52)
  (columns, rows) = (1 + rng.below(min(width / 9, 4)), 1 + rng.below(min(width / 5, 8)))
  (longest, crawls) = ([3, 9, 40][rng.below(3)], rng.below(3) == 0)
  for plot in 0..60 {
    var design = floor(width, width)
    design.remove(plot)
    for i in 0..columns * rows {
      period = 1 + rng.below(longest)
      legend = [('a', Pusher { facing: :east, period }), ('b', Pusher { facing: :west, period })]
      machine = if crawls and i < rows {
        crawler(Pusher { facing: :east, period })
      } else {
        drawn(["ao.b"], legend)
      }

      design.append(shifted(machine, 9 * (columns - 1 - i / rows), 0, 5 * (i % rows)))
    }

    scene.append(shifted(design, 0, 20 * plot, 0))
  }

  scene
}

test "no tick of machines on separate floors stalls, however they were placed" (seed: u64) {
  set_time_limit(120s)
  scene = random_plots(seed)

  // The allowance is for trying one plot as an island, which a tick may do now and then.
  expect_no_stall(each(scene, scene.sorted_by(placed => placed.at)), 30, allowance: 25_000_000)
}
