test "each move is one step from a cell of its movement, anywhere in the world" {
  direction = each(Direction.all)
  n = each(-(1 << 31), -(1 << 31) + 1, -3, (1 << 31) - 5, (1 << 31) - 4)
  corner = Position(n, n, n)
  var cells: Mask = 0, expected = List<(Position, Position)>(), found = List<(Position, Position)>()
  for cell in 0..64 {
    expected.push(
      (position_of(corner, cell), position_of(corner, cell).step(direction) else continue)
    )
    cells |= masks.only(cell)
  }

  report = Report { movements: [Movement { corner, cells, direction }] }
  report.each_move((from, to) => found.push((from, to)))
  expect found == expected
}
