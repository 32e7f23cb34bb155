// What the calls may cost. Work is counted in the test runner's steps, which are the same on every
// machine.
import pushers { Block, Count, Placed, Position, Pusher, World }
import random
import runtime
import tasks
import ./scenes { random_convoy, random_edge_runner, rationed }

fn work_of(action: fn()) -> Int {
  before = steps_so_far()
  action()
  steps_so_far() - before
}

fn steps_so_far() -> Int { runtime.read(:test_steps) else panic("this is a test") }

// A box of blocks that nothing pushes, well away from the scenes.
fn random_scenery(seed: u64) -> List<Placed> {
  var rng = random.new(seed)
  (length, height) = (20 + rng.below(200), 1 + rng.below(3))
  List.filled_by(2000 + rng.below(2000), i => Placed {
    at: Position(i % length, 5000 + i / length % height, 5000 + i / (length * height)),
    block: [Block.sticky, :slippery, :anchor][rng.below(3)],
  })
}

// It keeps a world from resting or repeating for this many ticks.
fn sleeper(delay: Count) -> List<Placed> {
  [Placed { at: Position(5000, 5000, 4999), block: :pusher(Pusher { facing: :up, delay }) }]
}

test "scenery adds to a fate's work once, and not for each tick" (seed: u64) {
  set_time_limit(120s)
  scene = each(random_convoy(seed), rationed(random_convoy(seed), seed)) + sleeper(1000)
  scenery = random_scenery(seed)
  (bare, furnished) = (World.of(scene + scenery.first_items(1)), World.of(scene + scenery))
  expect work_of(() => { _ = furnished.fate(500) })
    <= 2 * work_of(() => { _ = bare.fate(500) }) + 1000 * scenery.size
}

test "a fate's memory doesn't grow with the ticks that it follows" (seed: u64) {
  set_time_limit(120s)
  scene = each(random_convoy(seed), rationed(random_convoy(seed), seed), random_edge_runner(seed))
  world = World.of(scene + sleeper(Int.max_value()))
  expect tasks.isolated(tasks.Limits { memory: 200_000 }, f: () => world.fate(5000)) == :unknown
}
