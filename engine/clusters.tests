import random
import ../tests/generators { random_scene }
import ../tests/scenes { drawn, shifted }

fn listed(cluster: Cluster) -> List<Placed> {
  var found = List<Placed>()
  cluster.each_block(placed => found.push(placed))
  found
}

fn cluster_of(scene: [Placed]) -> Cluster { Cluster.of(scene) else panic("it's small") }

test "a cluster holds what it's given, however it's put together" (seed: u64) {
  var scene = random_scene(seed).first_items(max_pushers).list(), rng = random.new(seed)
  if scene.size < 2 { return }
  rng.shuffle(edit scene)
  half = scene.size / 2
  var cluster = cluster_of(scene[..half])
  cluster.absorb(cluster_of(scene[half..]))
  expect cluster == cluster_of(scene) and listed(cluster) == scene.sorted_by(each => each.at)

  for each in scene[half..] {
    expect cluster.remove(each.at) == each.block and cluster.get(each.at) is none
  }

  cluster.tighten()
  expect cluster == cluster_of(scene[..half])
}

test "a cluster is cut at a gap on any axis, if that's thick enough" {
  axis = each(0..3)
  by = by_axis(other => 7 * Int(other == axis))
  (near, far) = (drawn([">#o", "A.v", "#.<"]), shifted(drawn(["<o"]), by[0], by[1], by[2]))
  cluster = cluster_of(near + far)
  widths = by_axis(other => cluster.bounds.width(other))
  thickness = if axis == 1 { 6 } else { 4 }
  expect parts.find_gap(cluster.parts, widths, thickness + 1) is none
  expect parts.find_gap(cluster.parts, widths, thickness) is some(gap)
    and cluster.cut(gap) == (cluster_of(near), cluster_of(far))
}

test "blocks that are too far apart, or too many pushers, don't fit" {
  block = drawn(["#"])
  expect Cluster.of(block + shifted(block, 0, 1 - max_width, 0)) is not none
  expect Cluster.of(block + shifted(block, 0, -max_width, 0)) is none
  expect Cluster.of(drawn([">".repeat(max_pushers + 1)])) is none
}
