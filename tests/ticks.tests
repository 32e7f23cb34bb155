import pushers { Placed, World }
import ./model { Outcome, cells_of, plain_tick }
import ./scenes { random_scene }

pub fn sorted_tick(edit world: World) -> Outcome {
  report = world.tick()
  var moves = List<(pushers.Position, pushers.Position)>()
  report.each_move((from, to) => moves.push((from, to)))
  Outcome {
    pushes: report.pushes.sorted_by(each => each.pusher),
    jams: report.jams.sorted_by(each => each.pusher),
    moves: moves.sorted(),
  }
}

fn expect_same_as_model(scene: [Placed], ticks: Int) {
  var world = World.of(scene), cells = cells_of(scene)
  for _ in 0..ticks {
    expect sorted_tick(edit world) == plain_tick(edit cells)
    expect cells_of(world.blocks()) == cells
  }
}

test "each tick does what the plain model does" (seed: u64) {
  expect_same_as_model(random_scene(seed), 8)
}
