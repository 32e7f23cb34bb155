// Finds the small crowds of a grid a brick at a time, so that a search can be spread over ticks.
//
// A crowd is the blocks of bricks that are near each other. At least 8 cells lie between crowds.
import ./bounds { Point, by_axis, moved }
import ./clusters
import ./grid { BrickId, Grid }
import ./masks { brick_width, each_cell }

// Bricks are near if they're at most this many apart along each axis.
const reach = 2

// This keeps the search for one crowd to a small part of a frame.
const max_bricks = 256

// Copies the crowd that a brick is in, if that's small and this is its first brick. So asking of
// each brick finds each small crowd once, and nearly always gives up on a large one at once. It
// also returns how many blocks it looked at.
pub fn crowd_from(grid: Grid, first: BrickId) -> (Grid?, Size) {
  if not is_filled(grid, first) { return (none, 0) }
  if grid.bricks[first].neighbors.any(id => id < first and is_filled(grid, id)) { return (none, 0) }

  var members: List<BrickId> = [first], seen = Set.of([first]), next = 0, size = 0
  while members.get(next) is some(member) {
    next += 1
    size += grid.bricks[member].matter.solid.count_ones()
    if size > clusters.max_blocks or members.size > max_bricks { return (none, size) }
    for offset in offsets {
      id = grid.find_brick(moved(grid.bricks[member].corner, offset) else continue)
      if not is_filled(grid, id) or seen.has(id) { continue }
      if id < first { return (none, size) }
      seen.add(id)
      members.push(id)
    }
  }

  var crowd = Grid {}
  for id in members {
    each_cell(grid.bricks[id].matter.solid, cell => crowd.put(grid.placed_in(id, cell)))
  }

  (crowd, size)
}

inline fn is_filled(grid: Grid, id: BrickId) -> Bool { grid.bricks[id].matter.solid != 0 }

// From a brick's corner to those of the bricks that are near it.
const offsets: List<Point> = List.filled_by((2 * reach + 1).pow(3), n => {
  by_axis(axis => (n / (2 * reach + 1).pow(axis) % (2 * reach + 1) - reach) * brick_width)
})
