import pushers { Coordinate, Placed, Position, Report, World }
import random
import ../engine/ticks { Workspace }
import ./model { Outcome, cells_of, plain_tick }
import ./scenes {
  grid_of, random_platform, random_scene, random_sprawl, random_town, rationed, shifted,
}

pub fn sorted_tick(edit world: World) -> Outcome { outcome_of(world.tick()) }

pub fn outcome_of(report: Report) -> Outcome {
  var moves = List<(Position, Position)>()
  report.each_move((from, to) => moves.push((from, to)))
  Outcome {
    pushes: report.pushes.sorted_by(each => each.pusher),
    jams: report.jams.sorted_by(each => each.pusher),
    moves: moves.sorted(),
  }
}

// A world keeps most small scenes as islands, so each is also run in a bare Grid.
fn expect_same_as_model(scene: [Placed], tick_count: Int) {
  var world = World.of(scene), cells = cells_of(scene), grid = grid_of(scene), work = Workspace {}
  for _ in 0..tick_count {
    expected = plain_tick(edit cells)
    expect sorted_tick(edit world) == expected and cells_of(world.blocks()) == cells
    expect outcome_of(ticks.run(edit grid, edit work)) == expected
      and cells_of(grid.blocks()) == cells
  }
}

test "each tick does what the plain model does" (seed: u64) {
  expect_same_as_model(random_scene(seed), 8)
}

test "it does when banks of pushers share a large load" (seed: u64) {
  expect_same_as_model(random_platform(seed), 6)
}

test "it does when machines run into each other" (seed: u64) {
  expect_same_as_model(random_town(seed), 20)
}

test "it does in shapes that are long on any axis" (seed: u64) {
  expect_same_as_model(random_sprawl(seed), 8)
}

test "it does when pushers run out of shots" (seed: u64) {
  set_time_limit(120s)
  scene = each(random_scene(seed), random_platform(seed), random_town(seed), random_sprawl(seed))
  expect_same_as_model(rationed(scene, seed), 12)
}

// Returns what to add to some coordinates so that they touch an edge of the world.
fn to_edge(coordinates: [Coordinate], is_high: Bool) -> Int {
  if is_high {
    (1 << 31) - 1 - (coordinates.max() else 0)
  } else {
    -(1 << 31) - (coordinates.min() else 0)
  }
}

test "it does in each corner of the world too" (seed: u64, is_high: [Bool; 3]) {
  scene = random_scene(seed)
  x = to_edge(scene.map(each => each.at.x), is_high[0])
  y = to_edge(scene.map(each => each.at.y), is_high[1])
  z = to_edge(scene.map(each => each.at.z), is_high[2])
  expect_same_as_model(shifted(scene, x, y, z), 4)
}

test "it does when blocks are placed and removed between ticks" (seed: u64, other_seed: u64) {
  var world = World.of(random_scene(seed)), cells = cells_of(random_scene(seed))
  var edits = random_scene(other_seed), rng = random.new(seed)
  rng.shuffle(edit edits)
  for batch in edits.chunks(edits.size / 8 + 1) {
    for each in batch {
      if cells.has(each.at) {
        expect world.remove(each.at) == cells.swap_remove(each.at)
      } else {
        world.place(each.at, each.block)
        cells[each.at] = each.block
      }
    }

    expect sorted_tick(edit world) == plain_tick(edit cells)
    expect cells_of(world.blocks()) == cells
  }
}
