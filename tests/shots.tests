// Pushers that run out of shots, on small scenes whose outcome was worked out by hand.
import pushers {
  Block, Count, Crawl, Cycle, Fate, Jammed, Placed, Position, Push, Pusher, Report, World,
}
import ./model { cells_of }
import ./outcomes { sorted_tick }
import ./scenes { crawler, drawn, laden_crawler, shifted, with_shots }

const origin = Position { x: 0, y: 0, z: 0 }

fn facing_east(shots: Count) -> Block { :pusher(Pusher { facing: :east, shots }) }

fn run(edit world: World, tick_count: Int) {
  for _ in 0..tick_count { _ = world.tick() }
}

fn expect_quiet(edit world: World, tick_count: Int) {
  for _ in 0..tick_count { expect world.tick() == Report {} }
}

fn expect_blocks(world: World, expected: [Placed]) {
  expect cells_of(world.blocks()) == cells_of(expected)
}

test "a gate opens once, and again when it's reloaded" {
  var world = World.of(with_shots(drawn([">o"]), 1))
  _ = world.tick()
  expect_blocks(world, with_shots(drawn([">.o"]), 0))
  expect world.get(origin) == facing_east(0)

  world.place(Position(1, 0, 0), :slippery)
  expect_quiet(edit world, 5)

  expect world.remove(origin) == facing_east(0)
  world.place(origin, facing_east(1))
  _ = world.tick()
  expect_blocks(world, with_shots(drawn([">.oo"]), 0))
}

test "a jam uses a shot, sitting out doesn't, and a spent pusher's timer runs on" {
  pusher = Pusher { facing: :east, period: 3, delay: 2, shots: 2 }
  jam = Jammed { pusher: origin, reason: :anchored(Position(1, 0, 0)) }
  var world = World.of(drawn(["aA"], [('a', pusher)]))
  for now in 1..=13 {
    expect world.tick() == if now is 3 | 6 { Report { jams: [jam] } } else { Report {} }
    if now == 4 {
      expect world.get(origin) == :pusher(Pusher { ..pusher, delay: 1, shots: 1 })
    }
  }

  expect world.get(origin) == :pusher(Pusher { ..pusher, delay: 1, shots: 0 })
}

test "firing at an empty cell uses a shot" {
  var world = World.of(with_shots(drawn([">"]), 2))
  run(edit world, 2)
  expect world.get(origin) == facing_east(0)
  world.place(Position(1, 0, 0), :slippery)
  expect_quiet(edit world, 3)
  expect_blocks(world, with_shots(drawn([">o"]), 0))
}

test "firing out of the world uses a shot, and isn't a jam" {
  at = Position((1 << 31) - 1, 0, 0)
  var world = World.of([Placed { at, block: facing_east(2) }])
  expect_quiet(edit world, 1)
  expect world.get(at) == facing_east(1)
}

test "a crawler goes five cells and stops, even if it's saved and restored on the way" {
  var world = World.of(with_shots(crawler(), 10))
  run(edit world, 4)
  expect_blocks(world, with_shots(shifted(crawler(), 2, 0, 0), 6))

  var restored = World.of(world.blocks())
  for _ in 5..=10 { expect sorted_tick(edit restored) == sorted_tick(edit world) }
  for stopped in [world, restored] {
    var later = copy stopped
    expect_blocks(later, with_shots(shifted(crawler(), 5, 0, 0), 0))
    expect_quiet(edit later, 20)
  }
}

fn crawler_at(x: Int, z: Int, shots: Count?) -> List<Placed> {
  with_shots(shifted(crawler(), x, 0, z), shots)
}

test "copies of one design each keep their own count" {
  var world = World.of(crawler_at(0, 0, 4) + crawler_at(0, 10, 300) + crawler_at(0, 20, none))
  run(edit world, 400)
  expect_blocks(world, crawler_at(2, 0, 0) + crawler_at(150, 10, 0) + crawler_at(200, 20, none))
}

test "a spent pusher is nobody's rival" {
  var world = World.of(drawn([">o.oS"], [('S', Pusher { facing: :west, strength: 20, shots: 0 })]))
  outcome = sorted_tick(edit world)
  expect outcome.moves == [(Position(1, 0, 0), Position(2, 0, 0))] and outcome.jams.is_empty()
}

test "a spent pusher is carried, and is still glued on every side but its front" {
  legend = [('s', Pusher { facing: :south, shots: 0 })]
  var world = World.of(shifted(drawn([".#", ">s", ".#"], legend), 0, 0, -1))
  expect world.tick().pushes == [Push { pusher: origin, direction: :east, load: 2 }]
  expect_blocks(world, shifted(drawn(["..#", ">.s", ".#"], legend), 0, 0, -1))
}

test "a last shot conflicts like any other" {
  var world = World.of(drawn([">o.oa"], [('a', Pusher { facing: :west, shots: 1 })]))
  expect world.tick().jams.count(jam => jam.reason is :deadlocked(_)) == 2
  expect sorted_tick(edit world).moves == [(Position(1, 0, 0), Position(2, 0, 0))]
}

test "any number of shots is counted exactly, on an island or at the edge of the world" {
  shots = each(3, 127, 128, 256, 1 << 16, 1 << 32, Int.max_value())
  x = each(0, -(1 << 31))
  var world = World.of(crawler_at(x, 0, shots))
  run(edit world, 2)
  expect_blocks(world, crawler_at(x + 1, 0, shots - 2))
  expect_blocks(world.contraptions()[0], world.blocks())
  expect world.remove(Position(x + 1, 0, 0)) == facing_east(shots - 2)
}

// Asking a contraption follows remembered steps, and asking a world runs a copy of it.
fn expect_fate(scene: [Placed], max_ticks: Count, expected: Fate) {
  world = World.of(scene)
  expect world.fate(max_ticks) == expected
  expect world.contraptions().map(each => each.fate(max_ticks)) == [expected]
}

test "a crawler that will run out isn't said to crawl, and rests once it's seen to stop" {
  expect_fate(with_shots(crawler(), 10), 9, :unknown)
  expect_fate(with_shots(crawler(), 10), 10, :rests(10))
  expect_fate(with_shots(crawler(), 1_000_000), 3000, :unknown)
}

test "a machine only repeats once its passenger is spent, and then with that one's timer" {
  passenger = Pusher { facing: :up, period: 3, shots: 2 }
  laden = laden_crawler(passenger)
  expect_fate(laden, 10, :crawls(Crawl { after: 4, period: 6, dx: 3, dy: 0, dz: 0 }))
  expect_fate(laden, 9, :unknown)
  expect_fate(drawn([">o.<", "p"], [('p', passenger)]), 10, :cycles(Cycle { after: 4, period: 6 }))
}

test "rest doesn't wait for a spent pusher's timer, or for a jammed pusher's shots" {
  legend = [('s', Pusher { facing: :east, period: 997, delay: Int.max_value(), shots: 0 })]
  expect_fate(drawn(["so"], legend), 0, :rests(0))
  expect_fate(drawn(["so", ">o"], legend), 2, :rests(1))
  expect_fate(with_shots(drawn([">A"]), Int.max_value()), 1, :rests(0))
}

test "a deadlock isn't rest if one side will run out first" {
  scene = drawn([">o.oa"], [('a', Pusher { facing: :west, shots: 20 })])
  expect_fate(scene, 20, :unknown)
  expect_fate(scene, 22, :rests(21))
  expect_fate(with_shots(scene, 20), 20, :rests(0))
}
