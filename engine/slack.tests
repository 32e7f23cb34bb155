test "slack is out of room just when a side runs out" {
  side = each(0..3)
  inner = Bounds.of_cell([0, 0, 0])
  moved = Bounds.of_cell(by_axis(axis => each(-1, 1) * Int(axis == side)))
  change = slack_between(moved, inner)
  slack = slack_between(inner, inner.grown(1))
  expect not is_out_of_room(slack +% change) and is_out_of_room(slack +% change +% change)
  expect is_out_of_room(slack +% change +% in_pieces)
    and is_out_of_room(slack +% change +% change +% in_pieces)
}
