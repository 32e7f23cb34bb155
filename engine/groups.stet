// Divides a world into contraptions, which are groups of blocks that are near each other.
import ./blocks { Placed }
import ./bounds { by_axis }
import ./grid { BrickId, Grid }
import ./masks { Mask, brick_width, each_cell, only, step_within }
import ./parts { Part, along }
import ./space { Direction, Position }

// Two blocks are in one group if at most `gap` cells lie between them along each axis. The groups
// and their blocks are in order of position.
pub fn groups_of(grid: Grid, gap: u8) -> List<List<Placed>> {
  var ungrouped = grid.bricks.map(brick => brick.matter.solid), groups = List<List<Placed>>()
  var pieces = List<(BrickId, Mask)>()
  for start in 0..grid.bricks.size {
    while ungrouped[start] != 0 {
      seed = only(ungrouped[start].trailing_zeros())
      ungrouped[start] &= ~seed
      pieces.clear()
      pieces.push((u32(start), seed))

      var next = 0, size = 0
      while pieces.get(next) is some((id, cells)) {
        next += 1
        size += cells.count_ones()
        each_nearby(grid.bricks[id].corner, cells, Int(gap) + 1, (corner, nearby) => {
          other = grid.find_brick(corner)
          fresh = nearby & ungrouped[other]
          ungrouped[other] &= ~fresh
          if fresh != 0 { pieces.push((other, fresh)) }
        })
      }

      var group = List<Placed>()
      group.reserve(size)
      for (id, cells) in pieces {
        each_cell(cells, cell => group.push(grid.placed_in(id, cell)))
      }

      group.sort_by(placed => placed.at)
      groups.push(group)
    }
  }

  groups.sort_by(group => group[0].at)
  groups
}

// Visits the cells that are within reach of the given ones, with the corner of each brick they're
// in.
inline fn each_nearby(corner: Position, cells: Mask, reach: Int, visit: fn(Position, Mask)) {
  each_spread(corner, cells, :east, reach, (in_row, row) => {
    each_spread(in_row, row, :up, reach, (in_sheet, sheet) => {
      each_spread(in_sheet, sheet, :south, reach, visit)
    })
  })
}

// The same, but along one axis, in both directions.
inline fn each_spread(
  corner: Position,
  cells: Mask,
  axis: Direction,
  reach: Int,
  visit: fn(Position, Mask),
) {
  farthest = reach.round_up(brick_width)
  for distance in -farthest..=farthest by brick_width {
    var forward = cells, backward = cells, spread: Mask = 0
    for slide in 0..brick_width {
      if (distance + slide).abs() <= reach { spread |= forward }
      if (distance - slide).abs() <= reach { spread |= backward }
      forward = step_within(forward, axis)
      backward = step_within(backward, axis.opposite())
    }

    if spread != 0 { visit(corner.step(axis, distance) else continue, spread) }
  }
}

// Numbers the groups of a small structure from 0. Returns how many there are, and each part's
// number, or none if it's all one group.
pub fn label_parts(all: [Part], gap: u8) -> (Size, List<Size>)? {
  // Most structures are one tree, in which each part but the first is near an earlier one.
  reach = Int(gap) + 1
  var trees = List<Size>()
  for index in 1..all.size {
    parent = find_earlier_neighbor(all, index, reach)
    if parent is none and trees.is_empty() { trees.grow_to(index, 0) }
    if not trees.is_empty() {
      trees.push(if parent is some(other) { trees[other] } else { index })
    }
  }

  if trees.is_empty() { return none }

  // Two trees that touch are found from either side, so one of them, likely the largest, is
  // skipped.
  skipped = trees[all.size / 2]
  var links = copy trees
  for index, part in all {
    if trees[index] == skipped { continue }
    start = all.partition_point(other => along(other, 0) < along(part, 0) - reach)
    for other in start..all.size {
      if along(all[other], 0) > along(part, 0) + reach { break }
      if trees[other] != trees[index] and are_near(part, all[other], reach) {
        (a, b) = (root_of(edit links, index), root_of(edit links, other))
        links[max(a, b)] = min(a, b)
      }
    }
  }

  // Each part links to an earlier one, which by now has been given its group's number.
  var count = 0
  for index in 0..all.size {
    is_root = links[index] == index
    links[index] = if is_root { count } else { links[links[index]] }
    count += Int(is_root)
  }

  if count == 1 { none } else { (count, links) }
}

inline fn find_earlier_neighbor(all: [Part], index: Size, reach: Int) -> Size? {
  for other in reverse 0..index {
    if are_near(all[index], all[other], reach) { return other }
    if along(all[other], 0) < along(all[index], 0) - reach { break }
  }

  none
}

inline fn are_near(a: Part, b: Part, reach: Int) -> Bool {
  [dx, dy, dz] = by_axis(axis => (along(a, axis) - along(b, axis)).abs())
  max(dx, max(dy, dz)) <= reach
}

fn root_of(edit links: [Size], start: Size) -> Size {
  var at = start
  while links[at] != at {
    links[at] = links[links[at]]
    at = links[at]
  }

  at
}
