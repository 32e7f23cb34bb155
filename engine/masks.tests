fn positions(corner: Position, mask: Mask) -> List<Position> {
  var found = List<Position>()
  each_cell(mask, cell => found.push(position_of(corner, cell)))
  found
}

test "a step takes each cell to the next position, in this brick or the next" {
  direction = each(Direction.all)
  corner = Position(-4, 0, 8)
  next_corner = corner.step(direction, brick_width) else panic("far from the edge")
  for cell in 0..64 {
    arrived = positions(corner, step_within(only(cell), direction))
      + positions(next_corner, step_across(only(cell), direction))
    expect arrived.size == 1 and arrived.first() == position_of(corner, cell).step(direction)
  }
}

test "cells are visited in the order of their positions" (mask: Mask) {
  found = positions(Position(0, -4, 0), mask)
  expect found.size == mask.count_ones() and found.is_sorted()
}

test "a negative position belongs to the brick below zero" {
  expect corner_of(Position(-1, -4, -5)) == Position(-4, -4, -8)
  expect cell_of(Position(-1, -4, -5)) == 16 * 3 + 3
}
