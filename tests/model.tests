// The rules, a block at a time, with no masks. It shares only plain types with the package.
import ../engine/blocks { Block, Placed, Pusher }
import ../engine/report { Jam }
import ../engine/space { Direction, Position }

pub type Cells = Map<Position, Block>

pub fn cells_of(placed: [Placed]) -> Cells { Map.of(placed, each => (each.at, each.block)) }

pub fn next_to(at: Position, side: Direction) -> Position? {
  (x, y, z) = (at.x + side.dx, at.y + side.dy, at.z + side.dz)
  if [x, y, z].any(n => i32.of(n) is none) { return none }
  Position { x, y, z }
}

fn faces(block: Block, at: Position, other: Position) -> Bool {
  block is :pusher(pusher) and next_to(at, pusher.facing) == other
}

// The two cells are neighbors.
pub fn are_glued(cells: Cells, a: Position, b: Position) -> Bool {
  first = cells.get(a) else return false
  second = cells.get(b) else return false
  if first is :slippery or second is :slippery { return false }
  if faces(first, a, b) or faces(second, b, a) { return false }
  first is :sticky or second is :sticky
}

// Returns the blocks that a pusher would have to move, and why it can't, whatever the others do.
pub fn plain_load(cells: Cells, at: Position, pusher: Pusher) -> (Set<Position>, Jam?) {
  var load = Set<Position>(), obstacles = Set<Position>(), waiting = List<Position>()
  if next_to(at, pusher.facing) is some(front) { waiting.push(front) }
  while waiting.pop() is some(here) {
    block = cells.get(here) else continue
    if block is :anchor or here == at {
      obstacles.add(here)
    } else if not load.has(here) {
      load.add(here)
      for side in Direction.all {
        there = next_to(here, side) else continue
        if side == pusher.facing or are_glued(cells, here, there) { waiting.push(there) }
      }
    }
  }

  if load.size > pusher.strength { return (load, :overloaded) }
  if obstacles.keys().filter(each => each != at).min() is some(anchor) {
    return (load, :anchored(anchor))
  }

  if obstacles.has(at) { return (load, :pushes_itself) }
  (load, none)
}
