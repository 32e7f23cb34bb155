// Tells early that a world won't repeat, because its parts are leaving each other.
part of fates

// How far something goes in each period, once it has settled.
data Pace { shift: Point, period: Period }

// Whether a run is sure not to rest or repeat by `max_ticks`. That's so if gaps cut it into slabs
// that each rest or repeat alone, that aren't all going at one pace, and that will meet neither
// each other nor an edge. Each slab is followed for longer as the run gets older.
fn is_spreading(run: Run, max_ticks: Count) -> Bool {
  // Until it has had a tick for each block, looking could cost more than the run has.
  if run.last_edge_jam > 0 or run.now < run.grid.block_count { return false }
  trial = run.now.isqrt()

  // A slab that has settled within the trial never strays from its steady pace by more than twice
  // that many cells, and blocks that have two cells between them can't affect each other.
  [0, 1, 2].any(axis => {
    are_parting(slabs_of(run.grid, axis, 4 * trial + 2), axis, trial, max_ticks - run.now)
  })
}

fn are_parting(slabs: [Grid], axis: Int, trial: Count, ticks_left: Count) -> Bool {
  var below: Pace? = none, has_parting = false
  for slab in slabs {
    pace = pace_of(slab, trial, ticks_left) else return false
    if below is some(other) {
      lead = by_axis(each => pace.shift[each] * other.period - other.shift[each] * pace.period)
      if lead[axis] < 0 { return false }
      has_parting = has_parting or lead != [0; 3]
    }

    below = pace
  }

  has_parting
}

// Returns none unless it settles within the trial, and no edge will jam it in the ticks left.
fn pace_of(slab: Grid, trial: Count, ticks_left: Count) -> Pace? {
  pace = match find_fate(slab, trial) {
    :rests(_) | :cycles(_) => Pace { shift: [0; 3], period: 1 }
    :crawls(Crawl { period, dx, dy, dz, .. }) => Pace { shift: [dx, dy, dz], period }
    :unknown => return none
  }

  var run = Run.new(slab)
  run.go_to(trial)
  if run.last_edge_jam > 0 { return none }

  // After that, only an edge that it's heading for is new, and a block moves one cell in a tick.
  for box in boxes_of(slab) {
    for axis in 0..3 {
      way = pace.shift[axis].sign()
      front = if way > 0 { box.high[axis] } else { box.low[axis] }
      if Coordinate.of(i128(front) + way * ticks_left) is none { return none }
    }
  }

  pace
}

// Cuts a grid at the gaps across an axis that are at least so thick, and returns the slabs from the
// lowest up. If there's no such gap, it returns no slabs.
fn slabs_of(grid: Grid, axis: Int, thickness: Int) -> List<Grid> {
  var boxes = boxes_of(grid), cuts = List<Int>()
  boxes.sort_by_int(box => box.low[axis])
  var top = boxes[0].high[axis]
  for box in boxes {
    if box.low[axis] - top > thickness { cuts.push(top) }
    top = max(top, box.high[axis])
  }

  if cuts.is_empty() { return [] }
  var slabs = List.filled(cuts.size + 1, Grid {})
  grid.each_block(each => {
    slabs[cuts.partition_point(cut => cut < point_of(each.at)[axis])].put(each)
  })

  slabs
}

// The box around each brick's blocks.
fn boxes_of(grid: Grid) -> List<Bounds> {
  grid.bricks.filter_map(brick => {
    if brick.matter.solid == 0 { none } else { Bounds.of_mask(brick.corner, brick.matter.solid) }
  })
}
