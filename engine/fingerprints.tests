import ./blocks { Placed }
import ./ticks { Workspace }
import ../tests/generators { random_convoy, random_platform, random_scene }
import ../tests/scenes { grid_of, shifted }

fn fingerprint_of(scene: [Placed]) -> u64 {
  grid = grid_of(scene)
  Fingerprinter.of(grid).read(grid)
}

test "a fingerprint that follows the ticks is that of the same blocks, anywhere" (
  seed: u64,
  shift: [i16; 3],
) {
  var grid = grid_of(each(random_scene(seed), random_platform(seed), random_convoy(seed)))
  if grid.block_count == 0 { return }
  var followed = Fingerprinter.of(grid), work = Workspace {}
  [x, y, z] = by_axis(axis => Int(shift[axis]) * 65_001)
  for _ in 0..12 {
    _ = ticks.run(edit grid, edit work)
    followed.follow(grid, work.hold.cargo)
    expect followed.read(grid) == fingerprint_of(shifted(grid.blocks(), x, y, z))
  }
}

test "any change to one block changes the fingerprint" (seed: u64) {
  scene = random_convoy(seed)
  var prints = Set.of([fingerprint_of(scene)]), count = 1
  for index, placed in scene {
    var changes = shifted([placed], 0, 100, 0)
    for block in [
      blocks.Block.sticky,
      :slippery,
      :anchor,
      :pusher(Pusher { facing: :up, delay: 99 }),
    ] {
      if block != placed.block { changes.push(Placed { ..placed, block }) }
    }

    for change in changes {
      prints.add(fingerprint_of(scene[..index] + [change] + scene[index + 1..]))
    }

    count += changes.size
  }

  expect prints.size == count
}
