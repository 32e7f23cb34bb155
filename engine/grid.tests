// That the bricks stay linked, and that their memory is reused.
import ./ticks { Workspace }
import ../tests/generators { random_scene }
import ../tests/scenes { crawler, grid_of, shifted }

fn Grid.expect_sound_bricks(self) {
  bricks = @bricks
  expect bricks[void].matter.solid == 0 and bricks[void].neighbors.all(id => id == void)
  expect bricks.size == 1 + @by_corner.size + @spare_bricks.size
  expect bricks.all(brick => brick.reached == 0)
  for corner, id in @by_corner {
    expect bricks[id].corner == corner and not bricks[id].is_spare
    for side in Direction.all {
      expect bricks[id].neighbor(side) == @find_brick(corner.step(side, brick_width) else continue)
    }
  }
}

test "bricks stay linked as they come and go" (seed: u64) {
  var work = Workspace {}, grid = grid_of(random_scene(seed) + shifted(crawler(), -24, -2, -2))
  for _ in 0..50 {
    _ = ticks.run(edit grid, edit work)
    grid.expect_sound_bricks()
  }
}

test "crawlers leave no trail of bricks" {
  fleet = List.filled_by(10, i => shifted(crawler(), i, 3 * i, i)).flat_map(each => each)
  var work = Workspace {}, grid = grid_of(fleet)
  for _ in 0..2000 { _ = ticks.run(edit grid, edit work) }
  expect grid.blocks() == grid_of(shifted(fleet, 1000, 0, 0)).blocks()
  expect grid.bricks.size <= 10 * 5
}

test "blocks that are placed and removed without a tick leave no trail of bricks" {
  var grid = Grid {}
  for x in 0..1000 {
    grid.place(Position(4 * x, 0, 0), :sticky)
    expect grid.remove(Position(4 * x, 0, 0)) == :sticky
  }

  grid.expect_sound_bricks()
  expect grid.bricks.size <= 3
}
