import pushers { Crawl, Cycle, Placed, Position, World }
import random
import ./generators { random_scene }
import ./scenes { crawler, drawn, shifted }

fn are_near(a: Position, b: Position, gap: Int) -> Bool {
  [a.x - b.x, a.y - b.y, a.z - b.z].all(difference => difference.abs() <= gap + 1)
}

// Each block in turn merges all the groups that it's near.
fn plain_groups(scene: [Placed], gap: Int) -> List<List<Placed>> {
  var groups = List<List<Placed>>()
  for each in scene {
    near = groups.filter(group => group.any(other => are_near(each.at, other.at, gap)))
    groups.retain(group => not near.has(group))
    groups.push((near.flat_map(group => group) + [each]).sorted_by(placed => placed.at))
  }

  groups.sorted_by(group => group[0].at)
}

type Gap = u8 where it <= 9

test "contraptions are the groups that comparing every pair finds" (seed: u64, gap: Gap) {
  // The scene is stretched, so that its blocks are about as far apart as the gap.
  var rng = random.new(seed)
  stretch = Int(gap) + 2
  scene = random_scene(seed).first_items(60).map(each => {
    Position { x, y, z } = each.at
    at = Position(
      x * stretch + rng.below(2),
      y * stretch + rng.below(2),
      z * stretch + rng.below(2),
    )
    Placed { ..each, at }
  })

  expect World.of(scene).contraptions(gap).map(each => each.blocks()) == plain_groups(scene, gap)
}

test "contraptions are found with the widest gap, in the corners of the world" {
  last = (1 << 31) - 1
  scene = [-last - 1, last - 513, last - 256, last].map(n => Placed {
    at: Position(n, n, n),
    block: :anchor,
  })

  expect World.of(scene).contraptions(255).map(each => each.block_count()) == [1, 1, 2]
}

test "each machine in a world has a fate of its own, and the world is left as it was" {
  scene = crawler() + shifted(drawn([">o.<"]), 1, 3, 0) + shifted(drawn([">o"]), 2, 0, 5)
  world = World.of(scene)
  expect world.contraptions().map(each => each.fate(10)) == [
    :crawls(Crawl { after: 0, period: 2, dx: 1, dy: 0, dz: 0 }),
    :cycles(Cycle { after: 0, period: 2 }),
    :rests(1),
  ]

  expect world.fate(10) == :unknown and world.blocks() == World.of(scene).blocks()
  expect World.new().contraptions().is_empty()
}
