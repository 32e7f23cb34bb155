// Divides a world into contraptions, which are groups of blocks that are near each other.
import ./blocks { Placed }
import ./grid { BrickId, Grid }
import ./masks { Mask, brick_width, each_cell, only, step_within }
import ./space { Direction, Position }

// Two blocks are in one group if at most `gap` cells lie between them along each axis. The groups
// and their blocks are in order of position.
pub fn groups_of(grid: Grid, gap: u8) -> List<List<Placed>> {
  var ungrouped = grid.bricks.map(brick => brick.matter.solid), groups = List<List<Placed>>()
  var waiting = List<(BrickId, Mask)>()
  for start in 0..grid.bricks.size {
    while ungrouped[start] != 0 {
      seed = only(ungrouped[start].trailing_zeros())
      ungrouped[start] &= ~seed
      waiting.push((u32(start), seed))

      var group = List<Placed>()
      while waiting.pop() is some((id, cells)) {
        each_cell(cells, cell => group.push(grid.placed_in(id, cell)))
        each_nearby(grid.bricks[id].corner, cells, Int(gap) + 1, (corner, nearby) => {
          other = grid.find_brick(corner)
          fresh = nearby & ungrouped[other]
          ungrouped[other] &= ~fresh
          if fresh != 0 { waiting.push((other, fresh)) }
        })
      }

      group.sort_by(placed => placed.at)
      groups.push(group)
    }
  }

  groups.sort_by(group => group[0].at)
  groups
}

// Visits the cells that are within reach of the given ones, with the corner of each brick they're
// in.
inline fn each_nearby(corner: Position, cells: Mask, reach: Int, visit: fn(Position, Mask)) {
  each_spread(corner, cells, :east, reach, (in_row, row) => {
    each_spread(in_row, row, :up, reach, (in_sheet, sheet) => {
      each_spread(in_sheet, sheet, :south, reach, visit)
    })
  })
}

// The same, but along one axis, in both directions.
inline fn each_spread(
  corner: Position,
  cells: Mask,
  axis: Direction,
  reach: Int,
  visit: fn(Position, Mask),
) {
  farthest = reach.round_up(brick_width)
  for distance in -farthest..=farthest by brick_width {
    var forward = cells, backward = cells, spread: Mask = 0
    for slide in 0..brick_width {
      if (distance + slide).abs() <= reach { spread |= forward }
      if (distance - slide).abs() <= reach { spread |= backward }
      forward = step_within(forward, axis)
      backward = step_within(backward, axis.opposite())
    }

    if spread != 0 { visit(corner.step(axis, distance) else continue, spread) }
  }
}
