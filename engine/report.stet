// What a tick tells its caller.
import ./masks { Mask, brick_width, each_cell, position_of }
import ./space { Direction, Position, max_coordinate, min_coordinate }

// Positions are those from before the tick, and the lists are in no particular order. A pusher that
// fired at an empty cell isn't listed.
pub data Report {
  pushes: List<Push> = [],
  jams: List<Jammed> = [],
  // Each block that moved is in exactly one of these, even if several pushers moved it together.
  movements: List<Movement> = [],
}

// A pusher that moved its load, which had this many blocks.
pub data Push { pusher: Position, direction: Direction, load: Size }

pub data Jammed { pusher: Position, reason: Jam }

// Some blocks that each moved by one cell. They're all within the 4 by 4 by 4 cube that starts at
// the corner, where the block at (x, y, z) from the corner is bit 16x + 4y + z of `cells`.
pub data Movement { corner: Position, cells: Mask, direction: Direction }

// Why a push moved nothing. If several reasons apply, the first of these is given, and if several
// cells would do, the least is.
pub type Jam =
  // The load has more blocks than the pusher's strength.
  | overloaded
  // The load is glued to this anchor, or would run into it.
  | anchored(Position)
  // The load is glued to its own pusher, or would run into it.
  | pushes_itself
  // The load would leave the range of a Coordinate.
  | edge_of_world
  // A stronger push in another direction needs this cell too.
  | overpowered(Position)
  // An equally strong push in another direction needs this cell too.
  | deadlocked(Position)

// Calls visit for each block that moved, with where it was and where it is now. One block often
// takes another's place, so to update a copy of the world, lift them all before you put any down.
pub fn Report.each_move(self, visit: fn(Position, Position)) {
  for movement in @movements {
    Movement { corner, cells, direction } = movement
    Position { x, y, z } = corner

    // Away from the edge of the world, one test here saves nine for each block.
    if has_room_to_step(x) and has_room_to_step(y) and has_room_to_step(z) {
      (dx, dy, dz) = steps[Int(direction)]
      each_cell(cells, cell => {
        from = Position(x + (cell >> 4), y + ((cell >> 2) & 3), z + (cell & 3))
        visit(from, Position(from.x + dx, from.y + dy, from.z + dz))
      })
    } else {
      each_cell(cells, cell => {
        from = position_of(corner, cell)
        visit(from, from.step(direction) else panic("a push at the edge is jammed"))
      })
    }
  }
}

type UnitStep = Int where -1 <= it <= 1

const steps: [(UnitStep, UnitStep, UnitStep); 6] = [
  (1, 0, 0),
  (-1, 0, 0),
  (0, 1, 0),
  (0, -1, 0),
  (0, 0, 1),
  (0, 0, -1),
]

// Whether a movement whose corner has this coordinate stays in the world, whichever way it goes.
inline fn has_room_to_step(corner: Int) -> Bool {
  min_coordinate < corner <= max_coordinate - brick_width
}
