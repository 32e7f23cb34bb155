import ./masks { each_cell, position_of }

test "a mask's box is the one that joining its cells gives" (first: Mask, second: Mask) {
  cells = first & second
  if cells == 0 { return }
  corner = Position(-4, 0, 8)
  var expected = Bounds.of_cell(point_of(position_of(corner, cells.trailing_zeros())))
  each_cell(cells, cell => {
    expected = expected.joined(Bounds.of_cell(point_of(position_of(corner, cell))))
  })

  expect Bounds.of_mask(corner, cells) == expected
}

type Near = Int where -6 <= it <= 6

test "a box that's cut clear of an obstacle keeps its core" (at: [Near; 3], size: u8) {
  core = Bounds { low: [0, 0, 0], high: [1, 0, 2] }
  obstacle = Bounds.of_cell([at[0], at[1], at[2]]).grown(size % 3)
  if core.overlaps(obstacle) { return }
  cut = core.grown(4).clear_of(obstacle, core)
  expect cut.holds(core) and core.grown(4).holds(cut) and not cut.overlaps(obstacle)
}

test "a box has no room once it touches any of the world's six edges" {
  (axis, is_high, room) = (each(0..3), each(false, true), each(0, 5))
  var box = Bounds.of_cell([0, 0, 0])
  if is_high { box.high[axis] = 2_147_483_647 - room } else { box.low[axis] = room - 2_147_483_648 }
  expect box.room_to_edge() == room
  expect whole_world.holds(box.grown(room)) and not whole_world.holds(box.grown(room + 1))
}
