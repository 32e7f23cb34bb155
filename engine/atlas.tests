import random
import ./blocks { Placed }
import ./clocks { LongClock }
import ../tests/generators { random_platform, random_scene }
import ../tests/model { cells_of, plain_tick }
import ../tests/scenes { crawler, drawn, shifted }

fn Atlas.shape_of(edit self, cluster: Cluster, edit bench: Workbench) -> ShapeId {
  @intern(cluster.parts, cluster.strengths, edit bench)
}

fn expect_steps_match_model(scene: [Placed]) {
  if scene.is_empty() { return }
  var cluster = Cluster.of(scene) else return
  var atlas = Atlas {}, bench = Workbench.new(), cells = cells_of(scene)
  for _ in 0..6 {
    id = atlas.shape_of(cluster, edit bench)
    var clock = LongClock.of(cluster.timers)
    due = clock.fire()
    cluster.timers = List.filled_by(cluster.timers.size, rank => clock.timer(rank))

    leaders = atlas.leaders_of(id, due & atlas.shapes[id].movable)
    if leaders != 0 {
      step_id = atlas.add_step(id, leaders, edit bench)
      expect atlas.find_step(id, leaders) == step_id
      step = atlas.steps[step_id]
      if step.reorders_pushers { reorder(edit cluster.timers, atlas.orders[step_id]) }
      corner = by_axis(axis => cluster.bounds.low[axis] + step.shift[axis])
      cluster = atlas.cluster_of(step.next.shape, corner, cluster.timers)
    }

    _ = plain_tick(edit cells)
    var found = List<Placed>()
    cluster.each_block(placed => found.push(placed))
    expect cells_of(found) == cells
  }
}

test "a step leads to the shape that the plain model reaches" (seed: u64) {
  expect_steps_match_model(random_scene(seed))
  expect_steps_match_model(random_platform(seed))
}

test "a step of a shape that sprawls over many bricks leads where the plain model does" (
  seed: u64,
) {
  var rng = random.new(seed), scene = List<Placed>()
  reach = [3, 3, 12][rng.below(3)]
  for _ in 0..12 {
    [x, y, z] = by_axis(_ => 8 * rng.below(reach + 1) + 4 * rng.below(2))
    machine = shifted(drawn([">#.<"]), x, y, z)
    if not scene.any(each => each.at == machine[0].at) { scene.append(machine) }
  }

  expect_steps_match_model(scene)
}

test "a crawler has two shapes, wherever it is" {
  var atlas = Atlas {}, bench = Workbench.new()
  first = atlas.shape_of(try Cluster.of(crawler()), edit bench)
  expect atlas.shape_of(try Cluster.of(shifted(crawler(), -7, 1, 30)), edit bench) == first
  var id = first
  for _ in 0..2 {
    step = atlas.add_step(id, atlas.shapes[id].movable, edit bench)
    id = atlas.steps[step].next.shape
  }

  expect id == first and atlas.shapes.size == 2
}

test "a shape whose hash is taken is still told apart" {
  var atlas = Atlas {}, bench = Workbench.new()
  first = atlas.intern([0], [], edit bench)
  atlas.shapes[first].hash = hash_of([1], [])
  atlas.by_hash.rebuild(atlas.shapes)
  second = atlas.intern([1], [], edit bench)
  expect second != first and atlas.intern([1], [], edit bench) == second
}
