// Machines in generated worlds: first against the plain model, and then the harms in NOTES.md.
import pushers { Placed, Position, World }
import random
import ./generators { random_knot, random_town, random_yard }
import ./model { Outcome, cells_of, plain_machines }
import ./outcomes { sorted_tick }
import ./scenes { cornered }
import ./settings { Setting }

fn listed(world: World, watch: Int) -> List<List<Placed>> {
  world.machines(watch).worlds.map(machine => machine.blocks())
}

fn expect_same_as_model(world: World, longest: Int) {
  for watch, expected in plain_machines(world.blocks(), longest) {
    if watch <= 3 or watch == longest { expect listed(world, watch) == expected }
  }
}

test "the machines are those that the plain model finds" (seed: u64) {
  set_time_limit(120s)
  setting = each(Setting.all)
  expect_same_as_model(World.of(setting.scene(seed)), setting.watch)
}

// Few knots have a pusher that's the only way to part of another's load, so this tries many.
test "machines match the plain model in knots of pushers that push themselves and each other" (
  seed: u64,
) {
  expect_same_as_model(World.of(random_knot(seed)), 2)
}

test "machines match the plain model in each corner of the world" (seed: u64, is_high: [Bool; 3]) {
  scene = each(Setting.tangle, Setting.yard).scene(seed)
  expect_same_as_model(World.of(cornered(scene, is_high)), 3)
}

test "machines match the plain model in a world that has been run and edited, and its contraptions" (
  seed: u64,
) {
  set_time_limit(120s)
  var world = World.of(random_town(seed))
  for _ in 0..seed % 20 { _ = world.tick() }
  for each in random_yard(seed) {
    if world.remove(each.at) is none { world.place(each.at, each.block) }
  }

  expect_same_as_model(world, 4)
  for each in world.contraptions().first_items(3) { expect_same_as_model(each, 4) }
}

// The part of a tick's outcome that belongs to the blocks in some cells.
fn share_of(outcome: Outcome, has: fn(Position) -> Bool) -> Outcome {
  Outcome {
    pushes: outcome.pushes.filter(push => has(push.pusher)),
    jams: outcome.jams.filter(jam => has(jam.pusher)),
    moves: outcome.moves.filter(move => has(move.0)),
  }
}

test "each machine does alone just what it does in the world, and scenery is still" (seed: u64) {
  set_time_limit(120s)
  setting = each(Setting.all)
  var world = World.of(setting.scene(seed)), found = world.machines(setting.watch)
  var owners = Map.of(world.blocks(), each => (each.at, found.index_at(each.at)))
  for _ in 0..setting.watch {
    outcome = sorted_tick(edit world)
    for index, edit machine in found.worlds {
      expect sorted_tick(edit machine) == share_of(outcome, at => owners[at] == index)
    }

    expect share_of(outcome, at => owners[at] is none)
      == Outcome { pushes: [], jams: [], moves: [] }
    moves = Map.of_pairs(outcome.moves)
    owners = Map.of_pairs(owners.map((at, owner) => (moves.get(at) else at, owner)))
  }
}

test "each pusher is in one machine, no block but an anchor is in two, and a click finds it" (
  seed: u64,
) {
  set_time_limit(120s)
  setting = each(Setting.all)
  scene = setting.scene(seed)
  found = World.of(scene).machines(setting.watch)
  machines = found.worlds.map(machine => cells_of(machine.blocks()))
  for Placed { at, block } in scene {
    count = machines.count(machine => machine.has(at))
    expect block is :anchor or count == 1 or (count == 0 and block is not :pusher(_))
    holder = machines.find_where(machine => machine.has(at))
    expect found.index_at(at) == if block is :anchor { none } else { holder }
  }
}

test "a longer watch never splits a machine" (seed: u64, shorter: u8, extra: u8) {
  set_time_limit(120s)
  world = World.of(each(Setting.all).scene(seed))
  longer = world.machines(shorter % 12 + 1 + extra % 40)
  for blocks in listed(world, shorter % 12) {
    index = blocks.filter_map(each => longer.index_at(each.at)).first() else panic("it's gone")
    expect blocks.all(each => longer.worlds[index].get(each.at) == each.block)
  }
}

test "the order in which blocks were added makes no difference to machines" (seed: u64) {
  set_time_limit(120s)
  setting = each(Setting.all)
  var scene = setting.scene(seed), rng = random.new(seed)
  first = listed(World.of(scene), setting.watch)
  rng.shuffle(edit scene)
  expect listed(World.of(scene), setting.watch) == first
}

// Without this, the tests above could pass on scenes in which nothing happens.
test "the yards often have conflicts over empty cells, and the knots pushers that push themselves" {
  var conflicts = 0, knotted = 0
  for seed in 0..50 {
    var yard = World.of(random_yard(u64(seed))), knot = World.of(random_knot(u64(seed)))
    before = copy yard
    conflicts += yard.tick().jams.count(jam => {
      jam.reason is (:deadlocked(at) | :overpowered(at)) and before.get(at) is none
    })

    knotted += knot.tick().jams.count(jam => jam.reason is :pushes_itself)
  }

  expect conflicts >= 10 and knotted >= 10
}
