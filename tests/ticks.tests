import pushers { Placed, World }
import random
import ../engine/ticks { Workspace }
import ./generators { random_platform, random_scene, random_sprawl, random_town }
import ./model { cells_of, plain_tick }
import ./outcomes { outcome_of, sorted_tick }
import ./scenes { cornered, grid_of, rationed }

// A world keeps most small scenes as islands, so each is also run in a bare Grid.
fn expect_same_as_model(scene: [Placed], tick_count: Int) {
  var world = World.of(scene), cells = cells_of(scene), grid = grid_of(scene), work = Workspace {}
  for _ in 0..tick_count {
    expected = plain_tick(edit cells)
    expect sorted_tick(edit world) == expected and cells_of(world.blocks()) == cells
    expect outcome_of(ticks.run(edit grid, edit work)) == expected
      and cells_of(grid.blocks()) == cells
  }
}

test "each tick does what the plain model does" (seed: u64) {
  expect_same_as_model(random_scene(seed), 8)
}

test "ticks match the plain model when banks of pushers share a large load" (seed: u64) {
  expect_same_as_model(random_platform(seed), 6)
}

test "ticks match the plain model when machines run into each other" (seed: u64) {
  expect_same_as_model(random_town(seed), 20)
}

test "ticks match the plain model in shapes that are long on any axis" (seed: u64) {
  expect_same_as_model(random_sprawl(seed), 8)
}

test "ticks match the plain model when pushers run out of shots" (seed: u64) {
  set_time_limit(120s)
  scene = each(random_scene(seed), random_platform(seed), random_town(seed), random_sprawl(seed))
  expect_same_as_model(rationed(scene, seed), 12)
}

test "ticks match the plain model in each corner of the world" (seed: u64, is_high: [Bool; 3]) {
  expect_same_as_model(cornered(random_scene(seed), is_high), 4)
}

test "ticks match the plain model when blocks are placed and removed between them" (
  seed: u64,
  other_seed: u64,
) {
  var world = World.of(random_scene(seed)), cells = cells_of(random_scene(seed))
  var edits = random_scene(other_seed), rng = random.new(seed)
  rng.shuffle(edit edits)
  for batch in edits.chunks(edits.size / 8 + 1) {
    for each in batch {
      if cells.has(each.at) {
        expect world.remove(each.at) == cells.swap_remove(each.at)
      } else {
        world.place(each.at, each.block)
        cells[each.at] = each.block
      }
    }

    expect sorted_tick(edit world) == plain_tick(edit cells)
    expect cells_of(world.blocks()) == cells
  }
}
