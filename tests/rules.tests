// The harms in NOTES.md, checked on what a game would see. None of this runs the model's tick.
import pushers { Direction, Jam, Placed, Position, Pusher, World }
import random
import ./model { a_tick_later, are_glued, cells_of, next_to }
import ./scenes { random_scene }
import ./ticks { sorted_tick }

const tick_count = 8

test "no block is made, lost, stacked or torn off, and no anchor moves" (seed: u64) {
  var world = World.of(random_scene(seed))
  for _ in 0..tick_count {
    before = cells_of(world.blocks())
    outcome = sorted_tick(edit world)
    moves = Map.of_pairs(outcome.moves)
    expect moves.size == outcome.moves.size

    // The report's moves lead from the old world to the new one.
    expect world.blocks().size == before.size and world.block_count() == before.size
    expect Set.of(before.keys().map(at => moves.get(at) else at)).size == before.size
    expect before.all((at, block) => world.get(moves.get(at) else at) == a_tick_later(block))

    for from, to in moves {
      expect before.get(from) is some(block) and block is not :anchor
      heading = Direction.all.first_where(side => next_to(from, side) == to) else panic("it jumped")
      for neighbor in Direction.all.filter_map(side => next_to(from, side)) {
        if are_glued(before, from, neighbor) {
          expect moves.get(neighbor) == next_to(neighbor, heading)
        }
      }
    }

    expect moves.size <= outcome.pushes.sum(push => push.load)
    for push in outcome.pushes {
      expect before.get(push.pusher) is some(:pusher(pusher)) and push.load <= pusher.strength
      expect next_to(push.pusher, push.direction) is some(front) and moves.has(front)
    }
  }
}

test "the order in which blocks were added makes no difference" (seed: u64, order: u64) {
  var scene = random_scene(seed), rng = random.new(order), first = World.of(scene)
  rng.shuffle(edit scene)
  var second = World.of(scene)
  for _ in 0..tick_count {
    expect sorted_tick(edit first) == sorted_tick(edit second)
    expect first.blocks() == second.blocks()
  }
}

// Turns and mirrors a block, and changes where it falls in its brick.
fn turned(placed: Placed) -> Placed {
  at = Position(1 - placed.at.y, placed.at.z + 2, placed.at.x + 3)
  :pusher(pusher) = placed.block else return Placed { ..placed, at }
  way = pusher.facing
  facing = Direction.all.first_where(to => (to.dx, to.dy, to.dz) == (-way.dy, way.dz, way.dx))
  Placed { at, block: :pusher(Pusher { ..pusher, facing: facing else panic("it's a unit step") }) }
}

test "no direction is favored" (seed: u64) {
  scene = random_scene(seed)
  var first = World.of(scene), second = World.of(scene.map(turned))
  for _ in 0..tick_count {
    expect first.tick().jams.size == second.tick().jams.size
    expect cells_of(first.blocks().map(turned)) == cells_of(second.blocks())
  }
}

test "a world that's rebuilt from its blocks carries on as the original does" (seed: u64) {
  var world = World.of(random_scene(seed))
  for _ in 0..tick_count {
    var rebuilt = World.of(world.blocks())
    expect sorted_tick(edit rebuilt) == sorted_tick(edit world)
    expect rebuilt.blocks() == world.blocks()
  }
}

fn kind_of(jam: Jam) -> Str {
  match jam {
    :overloaded => "overloaded"
    :anchored(_) => "anchored"
    :pushes_itself => "pushes itself"
    :edge_of_world => "edge of world"
    :overpowered(_) => "overpowered"
    :deadlocked(_) => "deadlocked"
  }
}

// Without this, the tests above could pass on scenes in which nothing happens.
test "the random scenes have large and shared loads, and every jam but the world's edge" {
  var seen = Map<Text, Int>()
  for seed in 0..100 {
    var world = World.of(random_scene(u64(seed)))
    for _ in 0..tick_count {
      outcome = sorted_tick(edit world)
      for jam in outcome.jams { seen.increment(kind_of(jam.reason)) }
      if outcome.pushes.any(push => push.load > 20) { seen.increment("large") }
      if outcome.pushes.sum(push => push.load) > outcome.moves.size { seen.increment("shared") }
    }
  }

  expect seen.size == 7 and seen.all((_, count) => count >= 10)
}
