// What the public calls can't show: that the bricks stay linked, and that their memory is reused.
import ./engine/grid { void }
import ./engine/masks { brick_width }
import ./tests/scenes { crawler, random_scene, shifted }

fn World.expect_sound_bricks(self) {
  bricks = @grid.bricks
  expect bricks[void].matter.solid == 0 and bricks[void].neighbors.all(id => id == void)
  expect bricks.size == 1 + @grid.by_corner.size + @grid.spare_bricks.size
  expect bricks.all(brick => brick.reached == 0)
  for corner, id in @grid.by_corner {
    expect bricks[id].corner == corner and not bricks[id].is_spare
    for side in Direction.all {
      expect bricks[id].neighbor(side)
        == @grid.find_brick(corner.step(side, brick_width) else continue)
    }
  }
}

test "bricks stay linked as they come and go" (seed: u64) {
  var world = World.of(random_scene(seed) + shifted(crawler(), -24, -2, -2))
  for _ in 0..50 {
    _ = world.tick()
    world.expect_sound_bricks()
  }
}

test "crawlers leave no trail of bricks" {
  fleet = List.filled_by(10, i => shifted(crawler(), i, 3 * i, i)).flat_map(each => each)
  var world = World.of(fleet)
  for _ in 0..2000 { _ = world.tick() }
  expect world.blocks() == World.of(shifted(fleet, 1000, 0, 0)).blocks()
  expect world.grid.bricks.size <= 10 * 5
}

test "nor do blocks that are placed and removed without a tick" {
  var world = World.new()
  for x in 0..1000 {
    world.place(Position(4 * x, 0, 0), :sticky)
    expect world.remove(Position(4 * x, 0, 0)) == :sticky
  }

  world.expect_sound_bricks()
  expect world.grid.bricks.size <= 3
}
