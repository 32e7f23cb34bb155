// Pushers that run out of shots, on small scenes whose outcome was worked out by hand.
import pushers { Block, Count, Jammed, Placed, Position, Push, Pusher, Report, World }
import ./model { cells_of }
import ./scenes { crawler, drawn, shifted, with_shots }
import ./ticks { sorted_tick }

const origin = Position { x: 0, y: 0, z: 0 }

fn facing_east(shots: Count) -> Block { :pusher(Pusher { facing: :east, shots }) }

fn run(edit world: World, tick_count: Int) {
  for _ in 0..tick_count { _ = world.tick() }
}

fn expect_quiet(edit world: World, tick_count: Int) {
  for _ in 0..tick_count { expect world.tick() == Report {} }
}

fn expect_blocks(world: World, expected: [Placed]) {
  expect cells_of(world.blocks()) == cells_of(expected)
}

test "a gate opens once, and again when it's reloaded" {
  var world = World.of(with_shots(drawn([">o"]), 1))
  _ = world.tick()
  expect_blocks(world, with_shots(drawn([">.o"]), 0))
  expect world.get(origin) == facing_east(0)

  world.place(Position(1, 0, 0), :slippery)
  expect_quiet(edit world, 5)

  expect world.remove(origin) == facing_east(0)
  world.place(origin, facing_east(1))
  _ = world.tick()
  expect_blocks(world, with_shots(drawn([">.oo"]), 0))
}

test "a jam uses a shot, sitting out doesn't, and a spent pusher's timer runs on" {
  pusher = Pusher { facing: :east, period: 3, delay: 2, shots: 2 }
  jam = Jammed { pusher: origin, reason: :anchored(Position(1, 0, 0)) }
  var world = World.of(drawn(["aA"], [('a', pusher)]))
  for now in 1..=13 {
    expect world.tick() == if now is 3 | 6 { Report { jams: [jam] } } else { Report {} }
    if now == 4 {
      expect world.get(origin) == :pusher(Pusher { ..pusher, delay: 1, shots: 1 })
    }
  }

  expect world.get(origin) == :pusher(Pusher { ..pusher, delay: 1, shots: 0 })
}

test "firing at an empty cell uses a shot" {
  var world = World.of(with_shots(drawn([">"]), 2))
  run(edit world, 2)
  expect world.get(origin) == facing_east(0)
  world.place(Position(1, 0, 0), :slippery)
  expect_quiet(edit world, 3)
  expect_blocks(world, with_shots(drawn([">o"]), 0))
}

test "a crawler goes five cells and stops, even if it's saved and restored on the way" {
  var world = World.of(with_shots(crawler(), 10))
  run(edit world, 4)
  expect_blocks(world, with_shots(shifted(crawler(), 2, 0, 0), 6))

  var restored = World.of(world.blocks())
  for _ in 5..=10 { expect sorted_tick(edit restored) == sorted_tick(edit world) }
  for stopped in [world, restored] {
    var later = copy stopped
    expect_blocks(later, with_shots(shifted(crawler(), 5, 0, 0), 0))
    expect_quiet(edit later, 20)
  }
}

fn crawler_at(x: Int, z: Int, shots: Count?) -> List<Placed> {
  with_shots(shifted(crawler(), x, 0, z), shots)
}

test "copies of one design each keep their own count" {
  var world = World.of(crawler_at(0, 0, 4) + crawler_at(0, 10, 300) + crawler_at(0, 20, none))
  run(edit world, 400)
  expect_blocks(world, crawler_at(2, 0, 0) + crawler_at(150, 10, 0) + crawler_at(200, 20, none))
}

test "a spent pusher is nobody's rival" {
  var world = World.of(drawn([">o.oS"], [('S', Pusher { facing: :west, strength: 20, shots: 0 })]))
  outcome = sorted_tick(edit world)
  expect outcome.moves == [(Position(1, 0, 0), Position(2, 0, 0))] and outcome.jams.is_empty()
}

test "a spent pusher is carried, and is still glued on every side but its front" {
  legend = [('s', Pusher { facing: :south, shots: 0 })]
  var world = World.of(shifted(drawn([".#", ">s", ".#"], legend), 0, 0, -1))
  expect world.tick().pushes == [Push { pusher: origin, direction: :east, load: 2 }]
  expect_blocks(world, shifted(drawn(["..#", ">.s", ".#"], legend), 0, 0, -1))
}

test "a last shot conflicts like any other" {
  var world = World.of(drawn([">o.oa"], [('a', Pusher { facing: :west, shots: 1 })]))
  expect world.tick().jams.count(jam => jam.reason is :deadlocked(_)) == 2
  expect sorted_tick(edit world).moves == [(Position(1, 0, 0), Position(2, 0, 0))]
}

test "any number of shots is counted exactly, on an island or at the edge of the world" {
  shots = each(3, 127, 128, 256, 1 << 16, 1 << 32, Int.max_value())
  x = each(0, -(1 << 31))
  var world = World.of(crawler_at(x, 0, shots))
  run(edit world, 2)
  expect_blocks(world, crawler_at(x + 1, 0, shots - 2))
  expect_blocks(world.contraptions()[0], world.blocks())
  expect world.remove(Position(x + 1, 0, 0)) == facing_east(shots - 2)
}
