// The harms in NOTES.md, checked on what a game would see. None of this runs the model's tick.
import pushers { Direction, Jam, Jammed, Placed, Position, Push, Pusher, World }
import random
import ./generators { random_scene, random_sprawl }
import ./model { Cells, Outcome, a_tick_later, are_glued, cells_of, fires, next_to }
import ./outcomes { sorted_tick }
import ./scenes { rationed }
import ./settings { Setting }

type Moves = Map<Position, Position>

test "no block is made, lost, stacked or torn off, and no anchor moves" (seed: u64) {
  set_time_limit(120s)
  setting = each(Setting.all)
  var world = World.of(setting.scene(seed))
  for _ in 0..setting.tick_count {
    before = cells_of(world.blocks())
    outcome = sorted_tick(edit world)
    moves = Map.of_pairs(outcome.moves)
    expect moves.size == outcome.moves.size

    // The report's moves lead from the old world to the new one.
    expect world.blocks().size == before.size and world.block_count() == before.size
    expect Set.of(before.keys().map(at => moves.get(at) else at)).size == before.size
    expect before.all((at, block) => world.get(moves.get(at) else at) == a_tick_later(block))

    for from, to in moves {
      expect before.get(from) is some(block) and block is not :anchor
      heading = Direction.all.first_where(side => next_to(from, side) == to) else panic("it jumped")
      for neighbor in Direction.all.filter_map(side => next_to(from, side)) {
        if are_glued(before, from, neighbor) or (neighbor == to and before.has(to)) {
          expect moves.get(neighbor) == next_to(neighbor, heading)
        }
      }
    }

    expect moves.size <= outcome.pushes.sum(push => push.load)
    expect_each_firing_reported(before, outcome)
    expect Set.of(outcome.pushes.flat_map(push => moved_by(push, before, moves))).size == moves.size
    for jam in outcome.jams { expect_true_reason(jam, before) }
  }
}

fn expect_each_firing_reported(before: Cells, outcome: Outcome) {
  fired = before.filter_map((at, block) => {
    :pusher(pusher) = block else return none
    if fires(pusher) and before.has(try next_to(at, pusher.facing)) { at } else { none }
  })

  reported = outcome.pushes.map(push => push.pusher) + outcome.jams.map(jam => jam.pusher)
  expect reported.sorted() == fired.sorted()
}

// Follows a push through the blocks that moved, and expects it to account for them truly.
fn moved_by(push: Push, before: Cells, moves: Moves) -> List<Position> {
  expect before.get(push.pusher) is some(:pusher(pusher))
    and push.load <= pusher.strength
    and push.direction == pusher.facing

  var load: List<Position> = [next_to(push.pusher, push.direction) else panic("it has a front")]
  var next = 0
  while load.get(next) is some(at) {
    next += 1
    expect moves.get(at) == next_to(at, push.direction) and at != push.pusher
    for side in Direction.all {
      other = next_to(at, side) else continue
      if are_glued(before, at, other) or (side == push.direction and before.has(other)) {
        load.push_unique(other)
      }
    }
  }

  expect load.size == push.load
  load
}

fn expect_true_reason(jam: Jammed, before: Cells) {
  :pusher(pusher) = before[jam.pusher] else panic("only a pusher jams")
  match jam.reason {
    :overloaded => { expect before.size > pusher.strength + 1 }
    :anchored(at) => { expect before.get(at) == :anchor }
    :overpowered(_) => {
      expect has_rival(before, pusher, other => other > pusher.strength)
    }
    :deadlocked(_) => {
      expect has_rival(before, pusher, other => other == pusher.strength)
    }
    :pushes_itself => {
      sides = Direction.all.filter(side => side != pusher.facing)
      expect sides.any(side => next_to(jam.pusher, side) is some(at) and before.has(at))
    }
    :edge_of_world => panic("these scenes are far from it")
  }
}

fn has_rival(cells: Cells, pusher: Pusher, is_strong_enough: fn(Int) -> Bool) -> Bool {
  cells.any((_, block) => {
    :pusher(other) = block else return false
    fires(other) and other.facing != pusher.facing and is_strong_enough(other.strength)
  })
}

test "the order in which blocks were added makes no difference" (seed: u64, order: u64) {
  set_time_limit(120s)
  setting = each(Setting.all)
  var scene = setting.scene(seed), rng = random.new(order), first = World.of(scene)
  rng.shuffle(edit scene)
  var second = World.of(scene)
  for _ in 0..setting.tick_count {
    expect sorted_tick(edit first) == sorted_tick(edit second)
    expect first.blocks() == second.blocks()
  }
}

// Turns and mirrors a block, and changes where it falls in its brick.
fn turned(placed: Placed) -> Placed {
  at = Position(1 - placed.at.y, placed.at.z + 2, placed.at.x + 3)
  :pusher(pusher) = placed.block else return Placed { ..placed, at }
  way = pusher.facing
  facing = Direction.all.first_where(to => (to.dx, to.dy, to.dz) == (-way.dy, way.dz, way.dx))
  Placed { at, block: :pusher(Pusher { ..pusher, facing: facing else panic("it's a unit step") }) }
}

test "no direction is favored" (seed: u64) {
  set_time_limit(120s)
  setting = each(Setting.all)
  scene = setting.scene(seed)
  var first = World.of(scene), second = World.of(scene.map(turned))
  for _ in 0..setting.tick_count {
    expect first.tick().jams.size == second.tick().jams.size
    expect cells_of(first.blocks().map(turned)) == cells_of(second.blocks())
  }
}

test "a world that's rebuilt from its blocks carries on as the original does" (seed: u64) {
  set_time_limit(120s)
  setting = each(Setting.all)
  var world = World.of(setting.scene(seed))
  for _ in 0..setting.tick_count {
    var rebuilt = World.of(world.blocks())
    expect sorted_tick(edit rebuilt) == sorted_tick(edit world)
    expect rebuilt.blocks() == world.blocks()
  }
}

// This follows each pusher by the reports, and goes by the settings that it was placed with.
test "a pusher with N shots fires on the first N ticks on which it's due, wherever it is" (
  seed: u64,
) {
  set_time_limit(120s)
  setting = each(Setting.all)
  scene = rationed(setting.scene(seed), seed)
  var world = World.of(scene), pushers = Map<Position, Pusher>()
  for Placed { at, block } in scene {
    if block is :pusher(pusher) { pushers[at] = pusher }
  }

  for now in 0..setting.tick_count {
    before = cells_of(world.blocks())
    outcome = sorted_tick(edit world)
    moves = Map.of_pairs(outcome.moves)
    reported = outcome.pushes.map(push => push.pusher) + outcome.jams.map(jam => jam.pusher)
    for at, pusher in pushers {
      waited = now - pusher.delay
      times_due = if waited < 0 { 0 } else { waited / pusher.period + 1 }
      is_due = waited >= 0 and waited % pusher.period == 0
      is_allowed = if pusher.shots is some(limit) { times_due <= limit } else { true }
      has_target = next_to(at, pusher.facing) is some(front) and before.has(front)
      expect reported.has(at) == (is_due and is_allowed and has_target)
      expect world.get(moves.get(at) else at) is some(:pusher(after))
        and after.shots == pusher.shots.map(limit => max(limit - times_due, 0))
    }

    pushers = Map.of_pairs(pushers.map((at, pusher) => (moves.get(at) else at, pusher)))
  }
}

fn kind_of(jam: Jam) -> Str {
  match jam {
    :overloaded => "overloaded"
    :anchored(_) => "anchored"
    :pushes_itself => "pushes itself"
    :edge_of_world => "edge of world"
    :overpowered(_) => "overpowered"
    :deadlocked(_) => "deadlocked"
  }
}

// Without this, the tests above could pass on scenes in which nothing happens.
test "the random scenes have large and shared loads, and every jam but the world's edge" {
  var seen = Map<Text, Int>()
  for seed in 0..100 {
    var world = World.of(random_scene(u64(seed)))
    for _ in 0..Setting.tangle.tick_count {
      outcome = sorted_tick(edit world)
      for jam in outcome.jams { seen.increment(kind_of(jam.reason)) }
      if outcome.pushes.any(push => push.load > 20) { seen.increment("large") }
      if outcome.pushes.sum(push => push.load) > outcome.moves.size { seen.increment("shared") }
    }
  }

  expect seen.size == 7 and seen.all((_, count) => count >= 10)
}

test "in the towns and convoys, machines often meet, and often part" {
  var meetings = 0, partings = 0
  for seed in 0..20 {
    for setting in [Setting.town, :convoy] {
      var world = World.of(setting.scene(u64(seed))), count = world.contraptions(3).size
      for _ in 0..setting.tick_count {
        _ = world.tick()
        before = replace(edit count, world.contraptions(3).size)
        meetings += Int(count < before)
        partings += Int(count > before)
      }
    }
  }

  expect meetings >= 50 and partings >= 50
}

test "in the sprawls, long loads often move" {
  moved = List.filled_by(40, seed => {
    var world = World.of(random_sprawl(u64(seed)))
    List.filled_by(Setting.sprawl.tick_count, _ => world.tick().pushes).flatten()
  })

  expect moved.count(pushes => pushes.any(push => push.load > 32)) >= 10
}

test "in the rationed scenes, last shots are often fired, and spent pushers carried" {
  setting = each(Setting.rationed_tangle, Setting.rationed_town)
  var last_shots = 0, carried = 0
  for seed in 0..50 {
    var world = World.of(setting.scene(u64(seed)))
    for _ in 0..setting.tick_count {
      before = cells_of(world.blocks())
      outcome = sorted_tick(edit world)
      last_shots += outcome.pushes.count(
        push => before[push.pusher] is :pusher(it) and it.shots == 1
      )
      carried += outcome.moves.count(move => before[move.0] is :pusher(it) and it.shots == 0)
    }
  }

  expect last_shots >= 20 and carried >= 20
}
