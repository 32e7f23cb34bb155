import ./parts { part_of }

test "a workbench gives the same answers after it has dropped its bricks" {
  var bench = Workbench.new(), most_bricks = 0
  for y in 0..128 by 4 {
    // The pusher's load is in a nearby brick, and the rest fill a new layer of far ones.
    near = [part_of([0, 0, 0], :pusher(Pusher { facing: :south })), part_of([0, 0, 1], :sticky)]
    far = List.filled_by(400, i => part_of([4 + i / 20 * 4, y, i % 20 * 4], :anchor))
    var notes = List<Note>(), loads = List<u64>()
    bench.survey(near.list() + far, [12], edit notes, edit loads)
    expect notes == [Note { pusher: [0, 0, 0], verdict: :movable(:south, 0) }]
    expect loads == [2, 0, 0, 0, 0, 0, 0]
    most_bricks = max(most_bricks, bench.grid.bricks.size)
  }

  expect max_kept_bricks / 2 < most_bricks <= max_kept_bricks
}

test "each nearby brick has an index of its own" {
  corners = List.filled_by(512, i => part_of([i / 64 * 4, i / 8 % 8 * 4, i % 8 * 4], :anchor))
  expect corners.map(nearby_index) == List.filled_by(512, i => u32(i))
}
